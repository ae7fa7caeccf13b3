import test_tabs { BrowserTab, css, open_tab, wait }
import ../pages
import ../rules/backup
import ../rules/example

with test_tabs

test "the log has the newest document first, with the requests that each one serves" {
  tab = open_tab("/documents")
  expect tab.texts(css("tbody b"))[..2] == ["Tern pay runs.pdf", "Workshop job cards.pdf"]
  expect pages.table_column(tab, 4)[..2] == ["Oct–Dec 2026", "Jan 2025 – Dec 2026"]
  expect pages.table_column(tab, 6)[9..] == ["Counted", "Rejected", "Incomplete"]
  expect pages.table_column(tab, 7)
    == ["R-1, R-2", "R-9", "R-1", "R-3", "R-1, R-2", "R-5", "R-5", "R-1", "R-8", "R-1", "", "R-4"]
}

test "a document that no request needs is marked as unmatched" {
  tab = open_tab("/documents")
  pages.correct(tab, "Tern pay runs.pdf", "Months", "Q4 2016")
  expect (pages.table_column(tab, 6)[0], pages.table_column(tab, 7)[0]) == ("Unmatched", "")
}

test "the search finds a document by its company and its months" {
  tab = open_tab("/documents")
  tab.type(css("input[type=search]"), "saltmarsh oct")
  wait(1s)
  expect tab.texts(css("tbody b")) == ["Consolidation workbook.xlsx"]
}

const bundle = "Bank statements bundle.zip"

// Corrects the bundle's months, and returns its status and what it's said to lack.
fn correct_bundle(tab: BrowserTab, months: Str) -> (Text, List<Text>) {
  tab.click("Documents")
  pages.correct(tab, bundle, "Months", months)
  (pages.table_column(tab, 6)[11], tab.texts(css("tbody tr:nth-child(12) .fault")))
}

test "a report shows only for the months that its document now claims" {
  tab = open_tab("/documents")
  expect correct_bundle(tab, "Jan–Jul 2026")
    == ("Incomplete", ["Lacks Tern Freight: Jul 2026. It has only the cover pages."])
  expect correct_bundle(tab, "Jan–Jun 2026") == ("Counted", [])
  tab.click("Follow-up")
  tab.click("Say why documents were sent back")
  expect tab.texts(css(".note"))
    == ["Note: We couldn't accept “Freezer logs.csv”: The readings have no dates."]

  expect correct_bundle(tab, "2026")
    == ("Incomplete", ["Lacks Tern Freight: Jul–Aug 2026. It has only the cover pages."])
  tab.click("Board")
  expect pages.verdict(tab, 4) == "2 of 48 months missing"
}

test "a report that shows in part can be withdrawn, and then all of it is gone" {
  tab = open_tab("/documents")
  _ = correct_bundle(tab, "Jan–Jul 2026")
  pages.choose(tab, bundle, "It does have Tern Freight: Jul 2026")
  expect pages.table_column(tab, 6)[11] == "Counted"
  expect correct_bundle(tab, "2026") == ("Counted", [])
}

test "a Ref is shown and searched as text, and outlasts an edit and a reload" {
  var deal = example.harbourline()
  for (at, ref) in [(10, "3.1"), (11, "3.10")] {
    deal.put_document(Document { ..deal.room.documents[at], ref })
  }

  tab = open_tab("/documents")
  tab.store(:unsent, "deal", backup.write(deal))
  pages.correct(tab, "Tern pay runs.pdf", "Name", "Tern wages.pdf")
  tab.reload()
  expect tab.texts(css(".ref")) == ["Ref 3.10", "Ref 3.1"]
  tab.type(css("input[type=search]"), "3.10")
  wait(1s)
  expect tab.texts(css("tbody b")) == ["Tern wages.pdf"]
}
