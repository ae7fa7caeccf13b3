import test_tabs { BrowserTab, css, open_tab, wait }
import ../pages
import ../rules/backup
import ../rules/example

with test_tabs

test "the log has the newest document first, with the requests that each one serves" {
  tab = open_tab("/documents")
  expect tab.texts(css("tbody b"))[..2] == ["Tern pay runs.pdf", "Workshop job cards.pdf"]
  expect pages.table_column(tab, 4)[..2] == ["Oct–Dec 2026", "Jan 2025 – Dec 2026"]
  expect pages.table_column(tab, 6)[9..] == ["Counted", "Rejected", "Incomplete"]
  expect pages.table_column(tab, 7)
    == ["R-1, R-2", "R-9", "R-1", "R-3", "R-1, R-2", "R-5", "R-5", "R-1", "R-8", "R-1", "", "R-4"]
}

test "a document that no request needs is marked as unmatched" {
  tab = open_tab("/documents")
  pages.correct(tab, "Tern pay runs.pdf", "Months", "Q4 2016")
  expect (pages.table_column(tab, 6)[0], pages.table_column(tab, 7)[0]) == ("Unmatched", "")
}

test "the search finds a document by its company and its months" {
  tab = open_tab("/documents")
  tab.type(css("input[type=search]"), "saltmarsh oct")
  wait(1s)
  expect tab.texts(css("tbody b")) == ["Consolidation workbook.xlsx"]
}

const bundle = "Bank statements bundle.zip"

// A document's status in the log, and what's said to be wrong with it.
fn standing(tab: BrowserTab, name: Str) -> (Text, List<Text>) {
  tab.click("Documents")
  row = "tr:has([aria-label='Actions for {name}'])"
  (tab.texts(css("{row} .badge")).join(""), tab.texts(css("{row} .fault")))
}

// Corrects the bundle's months, and returns its status and what it's said to lack.
fn correct_bundle(tab: BrowserTab, months: Str) -> (Text, List<Text>) {
  tab.click("Documents")
  pages.correct(tab, bundle, "Months", months)
  standing(tab, bundle)
}

test "a report shows only for the months that its document now claims" {
  tab = open_tab("/documents")
  expect correct_bundle(tab, "Jan–Jul 2026")
    == ("Incomplete", ["Lacks Tern Freight: Jul 2026. It has only the cover pages."])
  expect correct_bundle(tab, "Jan–Jun 2026") == ("Counted", [])
  tab.click("Follow-up")
  tab.click("Say why documents were sent back")
  expect tab.texts(css(".note"))
    == ["Note: We couldn't accept “Freezer logs.csv”: The readings have no dates."]

  expect correct_bundle(tab, "2026")
    == ("Incomplete", ["Lacks Tern Freight: Jul–Aug 2026. It has only the cover pages."])
  tab.click("Board")
  expect pages.verdict(tab, 4) == "2 of 48 months missing"
}

test "a report that shows in part can be withdrawn, and then all of it is gone" {
  tab = open_tab("/documents")
  _ = correct_bundle(tab, "Jan–Jul 2026")
  pages.choose(tab, bundle, "It does have Tern Freight: Jul 2026")
  expect pages.table_column(tab, 6)[11] == "Counted"
  expect correct_bundle(tab, "2026") == ("Counted", [])
}

test "a Ref is shown and searched as text, and outlasts an edit and a reload" {
  var deal = example.harbourline()
  for (at, ref) in [(10, "3.1"), (11, "3.10")] {
    deal.put_document(Document { ..deal.room.documents[at], ref })
  }

  tab = open_tab("/documents")
  tab.store(:unsent, "deal", backup.write(deal))
  pages.correct(tab, "Tern pay runs.pdf", "Name", "Tern wages.pdf")
  tab.reload()
  expect tab.texts(css(".ref")) == ["Ref 3.10", "Ref 3.1"]
  tab.type(css("input[type=search]"), "3.10")
  wait(1s)
  expect tab.texts(css("tbody b")) == ["Tern wages.pdf"]
}

test "a rejected document stays rejected through an edit, which counts once it's accepted" {
  tab = open_tab("/documents")
  pages.choose(tab, "Freezer logs.csv", "Edit…")
  tab.type("Name", "Freezer logs v2.csv")
  tab.type("Months", "Sep 2024 to Dec 2026")
  tab.click("Save")
  expect standing(tab, "Freezer logs v2.csv")
    == ("Rejected", ["Rejected. The readings have no dates."])
  expect pages.card(tab, 7) == ("Asked", "28 of 28 months missing")
  expect pages.follow_up_lines(tab, 7) == ["Kestrel Cold Storage: Sep 2024 – Dec 2026"]

  tab.click("Documents")
  pages.choose(tab, "Freezer logs v2.csv", "Accept after all")
  expect pages.card(tab, 7) == ("In review", "28 months received")
}

test "a rejection hides a document's report, which holds again once it's accepted" {
  tab = open_tab("/documents")
  pages.reject(tab, bundle, "It's another client's.")
  expect pages.card(tab, 4) == ("Asked", "48 of 48 months missing")
  expect standing(tab, bundle) == ("Rejected", ["Rejected. It's another client's."])

  pages.choose(tab, bundle, "Accept after all")
  expect standing(tab, bundle)
    == ("Incomplete", ["Lacks Tern Freight: Jul–Aug 2026. It has only the cover pages."])
  expect pages.card(tab, 4) == ("Partly answered", "2 of 48 months missing")
  expect pages.follow_up_lines(tab, 4) == ["Tern Freight: Jul–Aug 2026"]
}

test "a removed company's documents and reports stay in the log, without its name" {
  tab = open_tab("/")
  pages.remove_company(tab, "Tern Freight")
  expect standing(tab, "Tern pay runs.pdf") == ("Unmatched", [])
  expect (tab.texts(css("tbody b"))[0], pages.table_column(tab, 3)[0])
    == ("Tern pay runs.pdf", "A removed company")
  expect standing(tab, bundle)
    == ("Incomplete", ["Lacks A removed company: Jul–Aug 2026. It has only the cover pages."])
  expect pages.card(tab, 4) == ("In review", "36 months received")
}
