import test_tabs { css, open_tab }
import ../pages

with test_tabs

test "one document fills gaps in two cards, just as its preview said" {
  tab = open_tab("/")
  pages.begin_document(tab, "Courier wages.pdf", "  payroll ", "Puffin Couriers", "2024 to 2026")
  expect tab.is_visible("Jan 2024 – Dec 2026, 36 months")
  expect pages.effects(tab) == [
    "R-1 Three years of payroll records 40 → 34 missing",
    "R-2 Payroll for the earn-out year 3 → 0 missing, goes to In review",
  ]

  expect tab.count(css(".effect:nth-child(1) [data-status=missing]")) == 5
  expect tab.count(css(".effect:nth-child(2) [data-status=missing]")) == 0
  tab.click("Log it")
  expect pages.toast(tab).starts_with("Logged “Courier wages.pdf”. Ready for review: R-2.")
  expect pages.verdict(tab, 1) == "34 of 139 months missing"
  expect pages.columns(tab)[2] == "R-2 R-9 R-3"
  expect pages.figures(tab) == ["247", "432", "6"]
}

test "a gap opens the form with its own subject, company and months" {
  tab = open_tab("/requests/4")
  tab.click("Tern Freight, Jul–Aug 2026: Sent back")
  tab.click("Log what arrived")
  tab.type("Name", "Summer statements")
  tab.press_in("Name", "enter")
  expect pages.blocks(tab, "Tern Freight")[1] == "Jul–Aug 2026: Received"
  expect pages.stage(tab) == "In review"
  expect tab.count(css("dialog, .alert")) == 0
}

test "a half-filled form says what it lacks, and saves nothing" {
  tab = open_tab("/")
  tab.click("Log a document")
  expect pages.problem(tab) == ""
  tab.click("Log it")
  expect pages.problem(tab) == "Give the document a name."
  tab.type("Name", "Scrap")
  expect pages.problem(tab) == "Give the subject, such as Payroll."
  tab.type("Subject", "Pay")
  expect pages.problem(tab) == "Choose at least one company."
  tab.press("escape")
  tab.click("Choose all")
  tab.type("Months", "Jan, Mar 2025")
  expect pages.problem(tab).starts_with("Give one run of months")
  tab.type("Months", "2025")
  expect tab.is_visible(
    "This fills no gap in any request. Check its subject, companies and months."
  )
  tab.click("Cancel")
  expect tab.is_disabled("Undo the last change")
  tab.click("Log a document")
  expect tab.value("Name") == ""
}

test "a document that proves incomplete reopens a closed card, for just those months" {
  tab = open_tab("/requests/8")
  tab.click("Harbourline Holdings, Jan 2024 – Dec 2026: Received")
  tab.click("Report months missing from Board pack.pdf")
  tab.type("What's wrong", "The pages are blank.")
  tab.type("Months", "2023")
  tab.click("Report them")
  expect pages.problem(tab) == "This document is only for Jan 2024 – Dec 2026."
  tab.type("Months", "Nov 2026 to Feb 2027")
  expect pages.effects(tab) == ["R-8 Minutes of the board 0 → 2 missing, goes to Partly answered"]
  tab.click("Report them")
  expect pages.toast(tab).contains("Reopened: R-8.")
  expect tab.is_visible("Reopened. “Board pack.pdf” proved incomplete.")
  expect tab.texts(css(".needed b")) == ["Nov–Dec 2026"]

  pages.choose(tab, "Board pack.pdf", "It does have Harbourline Holdings: Nov–Dec 2026")
  expect pages.stage(tab) == "In review"
}

test "a rejected document covers nothing on any card, until it's accepted" {
  tab = open_tab("/requests/2")
  pages.reject(tab, "Payroll bureau export.xlsx", "")
  expect pages.problem(tab) == "Say why it's rejected."
  tab.type("Reason", "It's another client's.")
  expect pages.effects(tab) == [
    "R-1 Three years of payroll records 40 → 85 missing",
    "R-2 Payroll for the earn-out year 3 → 21 missing",
  ]

  tab.click("Reject it")
  expect pages.blocks(tab, "Puffin Couriers")
    == ["Jan–Sep 2026: Sent back", "Oct–Dec 2026: Missing"]
  pages.choose(tab, "Payroll bureau export.xlsx", "Accept after all")
  expect pages.figures(tab) == ["3", "21", "0"]
}

test "an edit keeps what was reported about a document" {
  tab = open_tab("/requests/4")
  pages.correct(tab, "Bank statements bundle.zip", "Months", "Jan-Nov 2026")
  expect tab.texts(css(".needed b")) == ["Dec 2026", "Jul–Aug 2026, Dec 2026"]
}

test "an edit that loses a month sends a card in review back, though it fills other gaps" {
  tab = open_tab("/requests/3")
  pages.choose(tab, "Consolidation workbook.xlsx", "Edit…")
  tab.type("Months", "Feb 2025 to Dec 2026")
  expect pages.effects(tab)
    == ["R-3 Monthly management accounts 8 → 4 missing, goes to Partly answered"]
  tab.click("Save")
  expect pages.toast(tab).contains("Reopened: R-3.")
  expect pages.stage(tab) == "Partly answered"
  expect tab.is_visible("Reopened. “Consolidation workbook.xlsx” was corrected.")
  expect tab.texts(css(".needed b")) == ["Jan 2025"]
}

test "a form doesn't bring back a document that another tab has deleted" {
  (tab, other) = (open_tab("/requests/8"), open_tab("/requests/8"))
  pages.choose(tab, "Board pack.pdf", "Edit…")
  pages.choose(other, "Board pack.pdf", "Delete")
  tab.click("Save")
  expect pages.problem(tab) == "This has been deleted since the form was opened."
  expect pages.figures(other) == ["36", "0", "0"]
}

test "dropped files each get a form that's filled in from the name, and one can be skipped" {
  tab = open_tab("/")
  names: List<Text> = ["Payroll Puffin Q4 2026.pdf", "Holiday photo.jpg", "Tern insurance 2023.pdf"]
  for name in names { tab.add_file(name, "application/octet-stream", "x".bytes) }
  tab.drop_files(css("h1"), names)
  expect tab.is_visible("2 more files to log") and tab.value("Months") == "Oct–Dec 2026"
  tab.click("Log it")
  expect tab.value("Name") == "Holiday photo.jpg" and tab.value("Months") == ""
  tab.click("Skip this one")
  expect pages.effects(tab)
    == ["R-6 Insurance claims history 175 → 163 missing, goes to Partly answered"]
  tab.click("Log it")
  expect tab.count(css("dialog")) == 0 and pages.figures(tab) == ["238", "441", "6"]
}

test "a double click logs one file, and not the next as well" {
  tab = open_tab("/")
  names: List<Text> = ["Tern insurance 2023.pdf", "Saltmarsh insurance 2024.pdf"]
  for name in names { tab.add_file(name, "application/pdf", "x".bytes) }
  tab.drop_files(css("h1"), names)
  tab.double_click("Log it")
  expect tab.value("Name") == "Saltmarsh insurance 2024.pdf"
}

test "files wait for a form that's half filled, and Cancel drops them all" {
  tab = open_tab("/")
  tab.add_file("Late.pdf", "application/pdf", "x".bytes)
  tab.click("Log a document")
  tab.type("Name", "Half typed")
  tab.drop_files(css("dialog h2"), ["Late.pdf"])
  expect tab.value("Name") == "Half typed" and tab.is_visible("1 more file to log")
  tab.click("Cancel")
  tab.click("Log a document")
  expect not tab.is_visible("1 more file to log")
}

test "rejecting the copy that was reviewed sends a closed card to review" {
  tab = open_tab("/requests/8")
  pages.begin_document(
    tab,
    "Minutes resent.pdf",
    "Minutes",
    "Harbourline Holdings",
    "Jan 2024 to Dec 2026",
  )
  tab.click("Log it")
  expect pages.stage(tab) == "Closed"
  pages.begin_rejection(tab, "Board pack.pdf", "It's unsigned.")
  expect pages.effects(tab) == ["R-8 Minutes of the board 0 → 0 missing, goes to In review"]
  tab.click("Reject it")
  expect pages.toast(tab).starts_with("Rejected “Board pack.pdf”. Reopened for review: R-8.")
  expect tab.is_visible("Reopened. “Board pack.pdf” was rejected.")

  tab.click("Follow-up")
  expect tab.texts(css(".letter h3 a")) == ["R-1", "R-2", "R-3", "R-4", "R-6", "R-7"]
  tab.click("Board")
  mark = css("[data-number='8'] .reopened")
  expect pages.columns(tab)[2..] == ["R-9 R-8 R-3", "R-5"]
  expect pages.verdict(tab, 8) == "36 months received"
  expect tab.texts(mark) == ["Reopened. “Board pack.pdf” was rejected."]
  tab.click("Undo the last change")
  expect pages.columns(tab)[3] == "R-5 R-8" and tab.count(mark) == 0
  tab.click("Redo")
  tab.reload()
  expect tab.count(mark) == 1
  tab.click("Close R-8")
  expect pages.columns(tab)[3] == "R-5 R-8" and tab.count(mark) == 0
}

const warning = "Its last month is after the month in which it was received."
const tick = "It looks ahead, as a budget does"
const needs_tick = "Correct the months or the day of receipt, or tick that it looks ahead."

test "a document covers months after its receipt only once it's ticked as looking ahead" {
  tab = open_tab("/")
  pages.begin_request(tab, "Next year's budget", "Budget", "2027", companies: ["Tern Freight"])
  tab.click("Add it")
  tab.click("Next year's budget")
  pages.begin_document(tab, "Budget.xlsx", "Budget", "Tern Freight", "Jan 2027")
  tab.type("Received on", "2027-01-09")
  expect not tab.is_visible(warning) and not tab.is_visible(tick)
  tab.click("Log it")
  expect pages.figures(tab) == ["11", "1", "0"]

  pages.choose(tab, "Budget.xlsx", "Edit…")
  tab.type("Months", "Jan–Feb 2027")
  expect tab.is_visible(warning)
  tab.click("Save")
  expect pages.problem(tab) == needs_tick and tab.value("Months") == "Jan–Feb 2027"
  expect pages.figures(tab) == ["11", "1", "0"]
  tab.click(tick)
  tab.click("Save")
  expect pages.figures(tab) == ["10", "2", "0"]

  pages.choose(tab, "Budget.xlsx", "Edit…")
  tab.type("Name", "Plan.xlsx")
  expect tab.is_visible(warning) and not tab.is_visible(tick)
  tab.click("Save")
  expect tab.texts(css(".documents b")) == ["Plan.xlsx"]
  tab.click("Follow-up")
  expect tab.texts(css(".letter li")).last() == "Tern Freight: Mar–Dec 2027"
}

test "a day of receipt that's moved to before the last month needs the tick" {
  tab = open_tab("/documents")
  pages.correct(tab, "Tern pay runs.pdf", "Received on", "2026-11-30")
  expect pages.problem(tab) == needs_tick
  tab.click(tick)
  tab.click("Save")
  expect pages.toast(tab).starts_with("Saved “Tern pay runs.pdf”.")
}

test "one file's tick isn't carried over to the next" {
  tab = open_tab("/")
  names: List<Text> = ["Tern payroll 2027.pdf", "Puffin payroll 2027.pdf"]
  for name in names { tab.add_file(name, "application/pdf", "x".bytes) }
  tab.drop_files(css("h1"), names)
  tab.click(tick)
  tab.click("Log it")
  expect tab.value("Name") == "Puffin payroll 2027.pdf" and not tab.is_checked(tick)
}

test "a document is logged for a company whose name was typed and not picked" {
  tab = open_tab("/requests/1")
  pages.begin_document(tab, "Spring wages.pdf", "Payroll", "Tern Freight", "Q2 2025")
  pages.leave_company(tab, "puffin couriers")
  expect pages.effects(tab) == ["R-1 Three years of payroll records 40 → 34 missing"]
  tab.click("Log it")
  expect pages.figures(tab) == ["34", "105", "0"]
}

test "a report takes in a name that was typed and not picked, if its document has that company" {
  tab = open_tab("/requests/9")
  tab.click("Tern Freight, Jan 2025 – Dec 2026: Received")
  tab.click("Report months missing from Workshop job cards.pdf")
  tab.type("Months", "Q4 2026")
  tab.type("What's wrong", "The pages are blank.")
  pages.leave_company(tab, "Kestrel Cold Storage")
  tab.click("Report them")
  expect pages.problem(tab) == pages.not_offered("Kestrel Cold Storage")
  pages.leave_company(tab, "puffin couriers")
  tab.click("Report them")
  expect pages.stage(tab) == "Partly answered"
  expect pages.follow_up_lines(tab, 9) == ["Tern Freight, Puffin Couriers: Oct–Dec 2026"]
}

test "a file's name may have signs around its months, though typed months may not" {
  tab = open_tab("/")
  tab.add_file("Tern_payroll_(2025).pdf", "application/pdf", "x".bytes)
  tab.drop_files(css("h1"), ["Tern_payroll_(2025).pdf"])
  expect tab.value("Months") == "Jan–Dec 2025"
}
