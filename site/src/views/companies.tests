import test_tabs { open_tab }
import ../pages

with test_tabs

test "each company's missing months are added up over every request" {
  tab = open_tab("/companies")
  expect pages.table_column(tab, 2) == ["Mar 1998", "Jun 2009", "Sep 2024", "Apr 2025", "Feb 2012"]
  expect pages.table_column(tab, 3) == ["–", "–", "–", "–", "Jun 2025"]
  expect pages.table_column(tab, 4) == ["56", "61", "71", "32", "36"]
}

test "a subsidiary that's found late reopens the closed request that's of every company" {
  tab = open_tab("/companies")
  tab.click("New company")
  tab.type("Name", "Gannet Leasing")
  tab.type("Founded in", "Nov 2025")
  tab.click("Add it")
  expect pages.toast(tab).starts_with("Added Gannet Leasing. Reopened: R-3, R-5.")
  tab.click("Board")
  expect pages.verdict(tab, 5) == "2 of 93 months missing"
  expect pages.columns(tab)[3] == "R-8"
}

test "a company needs its own name, and months that make sense" {
  tab = open_tab("/companies")
  tab.click("New company")
  tab.type("Name", "tern  freight")
  tab.click("Add it")
  expect pages.problem(tab) == "There's already a company with this name."
  tab.type("Name", "Gannet")
  tab.type("Founded in", "2025")
  expect pages.problem(tab) == "Give the month and year that it was founded, such as Mar 2019."
  tab.type("Founded in", "May 2025")
  tab.type("Ceased in", "Apr 2025")
  expect pages.problem(tab) == "It can't have ceased before it was founded."
}

test "a corrected founding month changes what's asked for" {
  tab = open_tab("/companies")
  tab.click("Actions for Puffin Couriers")
  tab.click("Edit…")
  tab.type("Founded in", "Jul 2025")
  tab.click("Save")
  expect pages.table_column(tab, 4)[3] == "26"
}

test "a company that's removed owes nothing" {
  tab = open_tab("/companies")
  tab.click("Actions for Tern Freight")
  tab.click("Remove")
  expect pages.toast(tab).starts_with("Removed Tern Freight. Ready for review: R-4.")
  expect pages.table_column(tab, 4) == ["56", "71", "32", "36"]
}
