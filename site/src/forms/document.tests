import test_tabs { css, open_tab }
import ../pages

with test_tabs

test "one document fills gaps in two cards, just as its preview said" {
  tab = open_tab("/")
  tab.click("Log a document")
  tab.type("Name", "Courier wages.pdf")
  tab.type("Subject", "  payroll ")
  pages.pick_company(tab, "Puffin Couriers")
  tab.type("Months", "2024 to 2026")
  expect tab.is_visible("Jan 2024 – Dec 2026, 36 months")
  expect pages.effects(tab) == [
    "R-1 Three years of payroll records 40 → 34 missing",
    "R-2 Payroll for the earn-out year 3 → 0 missing, goes to In review",
  ]

  tab.click("Log it")
  expect pages.toast(tab).starts_with("Logged “Courier wages.pdf”. Ready for review: R-2.")
  expect pages.verdict(tab, 1) == "34 of 139 months missing"
  expect pages.columns(tab)[2] == "R-2 R-9 R-3"
  expect pages.figures(tab) == ["247", "432", "6"]
}

test "a gap opens the form with its own subject, company and months" {
  tab = open_tab("/requests/4")
  tab.click("Tern Freight, Jul–Aug 2026: Sent back")
  tab.click("Log what arrived")
  tab.type("Name", "Summer statements")
  tab.press_in("Name", "enter")
  expect pages.blocks(tab, "Tern Freight")[1] == "Jul–Aug 2026: Received"
  expect tab.texts(css("[aria-pressed=true]")) == ["In review"]
  expect tab.count(css("dialog, .alert")) == 0
}

test "a half-filled form says what it lacks, and saves nothing" {
  tab = open_tab("/")
  tab.click("Log a document")
  expect pages.problem(tab) == ""
  tab.click("Log it")
  expect pages.problem(tab) == "Give the document a name."
  tab.type("Name", "Scrap")
  expect pages.problem(tab) == "Give the subject, such as Payroll."
  tab.type("Subject", "Pay")
  expect pages.problem(tab) == "Choose at least one company."
  tab.press("escape")
  tab.click("Choose all")
  tab.type("Months", "Jan, Mar 2025")
  expect pages.problem(tab).starts_with("Give one run of months")
  tab.type("Months", "2025")
  expect tab.is_visible(
    "This fills no gap in any request. Check its subject, companies and months."
  )
  tab.click("Cancel")
  expect tab.is_disabled("Undo the last change")
  tab.click("Log a document")
  expect tab.value("Name") == ""
}
