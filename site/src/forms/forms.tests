import test_tabs { open_tab }
import ../pages { choose }

with test_tabs

const changed = "This has been changed since the form was opened. Cancel, and open it again."

test "a form that was left open doesn't put back the months that another tab corrected" {
  (address, menu, item, name_field, months_field, months) = each(
    ("/requests/8", "Board pack.pdf", "Edit…", "Name", "Months", "2024"),
    ("/requests/8", "R-8", "Edit the request…", "What you're asking for", "Months", "2022-2026"),
    ("/companies", "Puffin Couriers", "Edit…", "Name", "Founded in", "Jan 2024"),
  )
  (tab, other) = (open_tab(address), open_tab(address))
  choose(tab, menu, item)
  choose(other, menu, item)
  other.type(months_field, months)
  other.click("Save")
  corrected = other.stored(:unsent, "deal")

  tab.type(name_field, "A better name")
  tab.click("Save")
  expect tab.stored(:unsent, "deal") == corrected and corrected is not none
  expect pages.problem(tab) == changed and tab.value(name_field) == "A better name"
}

test "a waiver that was begun for payroll isn't granted for another subject" {
  (tab, other) = (open_tab("/requests/2"), open_tab("/requests/2"))
  choose(tab, "R-2", "Waive what's left…")
  tab.type("Reason", "It had no staff.")
  choose(other, "R-2", "Edit the request…")
  other.type("Subject", "Tax")
  other.click("Save")
  tab.click("Waive them")
  expect pages.figures(other) == ["24", "0", "0"] and pages.problem(tab) == changed
}
