import test_tabs { BrowserTab, css, open_tab }
import ../pages

with test_tabs

test "a new request counts the documents that have already arrived" {
  tab = open_tab("/")
  pages.begin_request(tab, "Bonus runs", "PAYROLL", "Q4 2024")
  expect pages.effects(tab) == ["R-10 Bonus runs 6 missing, goes to Partly answered"]
  tab.click("Add it")
  expect pages.verdict(tab, 10) == "6 of 12 months missing"
}

test "a request for months before its only company existed is refused" {
  tab = open_tab("/")
  pages.begin_request(tab, "Bonus runs", "Payroll", "Q1 2025", companies: ["Puffin Couriers"])
  tab.click("Add it")
  expect pages.problem(tab) == "None of these companies existed in those months."
  tab.type("Months", "H1 2025")
  tab.click("Add it")
  expect pages.verdict(tab, 10) == "3 of 3 months missing"
}

test "a closed request reopens when it asks for more" {
  tab = open_tab("/requests/8")
  pages.choose(tab, "R-8", "Edit the request…")
  tab.type("Months", "2023-2026")
  tab.click("Save")
  expect tab.is_visible("Reopened. The request was changed.")
  expect tab.texts(css(".needed b")) == ["Jan–Dec 2023"]
}

test "a waiver needs a reason, lets a request close, and reopens it if it's withdrawn" {
  tab = open_tab("/requests/2")
  tab.click("Puffin Couriers, Oct–Dec 2026: Missing")
  tab.click("Waive")
  tab.click("Waive them")
  expect pages.problem(tab) == "Say why they're waived."
  tab.type("Reason", "It had no staff.")
  expect pages.effects(tab)
    == ["R-2 Payroll for the earn-out year 3 → 0 missing, goes to In review"]
  tab.click("Waive them")
  tab.click("Closed")
  expect pages.stage(tab) == "Closed"
  expect pages.figures(tab) == ["0", "21", "3"]
  tab.click("Withdraw waiver 1")
  expect tab.is_visible("Reopened. A waiver was withdrawn.")
  expect pages.figures(tab) == ["3", "21", "0"]
}

test "waiving what's left records only the gaps" {
  tab = open_tab("/requests/4")
  pages.choose(tab, "R-4", "Waive what's left…")
  tab.type("Reason", "The account was shut.")
  tab.type("Months", "Q1 2026")
  tab.click("Waive them")
  expect pages.problem(tab) == "None of those months is missing, so there's nothing to waive."
  tab.type("Months", "2026")
  tab.click("Waive them")
  expect tab.texts(css(".waivers b")) == ["Tern Freight: Jul–Aug 2026"]
}

test "a deleted request comes back with Undo, and its number isn't used again" {
  tab = open_tab("/requests/9")
  pages.choose(tab, "R-9", "Delete the request")
  expect pages.columns(tab)[2] == "R-3"
  tab.click("Undo")
  expect pages.columns(tab)[2] == "R-9 R-3"
  tab.click("Redo")
  pages.begin_request(tab, "Bonus runs", "Bonuses", "2026")
  tab.click("Add it")
  expect pages.columns(tab)[0] == "R-6 R-7 R-10"
}

fn edit_minutes(tab: BrowserTab, subject: Str, months: Str) {
  pages.choose(tab, "R-8", "Edit the request…")
  tab.type("Subject", subject)
  tab.type("Months", months)
  tab.click("Save")
}

test "a closed request stays closed if it's narrowed, but not for a new month or a new subject" {
  tab = open_tab("/requests/8")
  edit_minutes(tab, "Minutes", "2025")
  expect pages.stage(tab) == "Closed" and pages.figures(tab) == ["0", "12", "0"]
  pages.choose(tab, "Board pack.pdf", "Report missing months…")
  tab.type("Months", "Mar 2024")
  tab.type("What's wrong", "The pages are blank.")
  tab.click("Report them")
  expect pages.stage(tab) == "Closed" and tab.count(css(".fault")) == 1

  edit_minutes(tab, "Minutes", "Jan 2025 – Dec 2026")
  expect pages.stage(tab) == "In review" and pages.figures(tab) == ["0", "24", "0"]
  tab.click("Closed")
  expect pages.stage(tab) == "Closed"
  edit_minutes(tab, "Payroll", "2025")
  expect pages.stage(tab) == "In review" and pages.figures(tab) == ["0", "12", "0"]
  expect tab.is_visible("Reopened. The request was changed.")
}

test "a new subject drops a request's waivers, as its form says, and they don't come back" {
  tab = open_tab("/requests/5")
  pages.choose(tab, "R-5", "Edit the request…")
  expect tab.has_text(css("dialog"), "A new subject drops its waivers.")
  tab.type("Subject", "Sales tax")
  tab.click("Save")
  expect pages.stage(tab) == "Asked" and pages.figures(tab) == ["91", "0", "0"]

  pages.choose(tab, "R-5", "Edit the request…")
  expect not tab.has_text(css("dialog"), "A new subject drops its waivers.")
  tab.type("Subject", "VAT")
  tab.click("Save")
  expect pages.stage(tab) == "Partly answered" and pages.figures(tab) == ["6", "85", "0"]
  expect pages.follow_up_lines(tab, 5) == ["Saltmarsh Marine: Jan–Jun 2025"]
}

test "withdrawing a waiver sends a closed request to review, even if its months have arrived" {
  tab = open_tab("/requests/5")
  pages.begin_document(tab, "Late VAT.pdf", "VAT", "Saltmarsh Marine", "Jan–Jun 2025")
  tab.click("Log it")
  expect pages.stage(tab) == "Closed" and pages.figures(tab) == ["0", "91", "0"]
  tab.click("Withdraw waiver 1")
  expect pages.stage(tab) == "In review" and pages.figures(tab) == ["0", "91", "0"]
  expect pages.toast(tab).starts_with("Withdrew the waiver. Reopened for review: R-5.")
  expect tab.is_visible("Reopened. A waiver was withdrawn.")
}

test "a request asks a company whose name was typed and not picked" {
  tab = open_tab("/")
  pages.begin_request(tab, "Minutes", "Minutes", "2025", companies: ["Harbourline Holdings"])
  pages.leave_company(tab, "Tern Freight")
  expect pages.effects(tab) == ["R-10 Minutes 12 missing, goes to Partly answered"]
  tab.click("Add it")
  expect pages.columns(tab)[1] == "R-1 R-2 R-4 R-10"
  expect pages.follow_up_lines(tab, 10) == ["Tern Freight: Jan–Dec 2025"]
}

test "a part of a name refuses the request, and the form keeps all that was entered" {
  tab = open_tab("/")
  pages.begin_request(tab, "Minutes", "Minutes", "2025", companies: ["Harbourline Holdings"])
  pages.leave_company(tab, "Tern")
  tab.click("Add it")
  expect pages.problem(tab) == pages.not_offered("Tern")
  expect ["What you're asking for", "Subject", "Companies", "Months"].map(it => tab.value(it))
    == ["Minutes", "Minutes", "Tern", "2025"]
  expect tab.has_text(css("dialog"), "Harbourline Holdings") and pages.verdict(tab, 10) == ""
}

test "a waiver takes in a company whose name was typed and not picked" {
  tab = open_tab("/requests/1")
  tab.click("Tern Freight, Oct 2024 – Jun 2025: Missing")
  tab.click("Waive")
  tab.type("Months", "Q2 2025")
  tab.type("Reason", "They had no staff.")
  pages.leave_company(tab, "puffin couriers")
  tab.click("Waive them")
  expect pages.figures(tab) == ["34", "99", "6"]
}

test "a request for months with only one end is refused" {
  tab = open_tab("/")
  pages.begin_request(tab, "Bonus runs", "Tax", ">2023")
  tab.click("Add it")
  expect pages.problem(tab).starts_with("Give one run of months") and pages.verdict(tab, 10) == ""
}
