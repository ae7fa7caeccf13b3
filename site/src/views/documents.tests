import test_tabs { css, open_tab, wait }
import ../pages

with test_tabs

test "the log has the newest document first, with the requests that each one serves" {
  tab = open_tab("/documents")
  expect tab.texts(css("tbody b"))[..2] == ["Tern pay runs.pdf", "Workshop job cards.pdf"]
  expect pages.table_column(tab, 4)[..2] == ["Oct–Dec 2026", "Jan 2025 – Dec 2026"]
  expect pages.table_column(tab, 6)[9..] == ["Counted", "Rejected", "Incomplete"]
  expect pages.table_column(tab, 7)
    == ["R-1, R-2", "R-9", "R-1", "R-3", "R-1, R-2", "R-5", "R-5", "R-1", "R-8", "R-1", "", "R-4"]
}

test "a document that no request needs is marked as unmatched" {
  tab = open_tab("/documents")
  tab.click("Actions for Tern pay runs.pdf")
  tab.click("Edit…")
  tab.type("Months", "Q4 2016")
  tab.click("Save")
  expect (pages.table_column(tab, 6)[0], pages.table_column(tab, 7)[0]) == ("Unmatched", "")
}

test "the search finds a document by its company and its months" {
  tab = open_tab("/documents")
  tab.type(css("input[type=search]"), "saltmarsh oct")
  wait(1s)
  expect tab.texts(css("tbody b")) == ["Consolidation workbook.xlsx"]
}
