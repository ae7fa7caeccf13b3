import test_tabs { BrowserTab, css, open_tab }
import ./pages
import ./rules/records

with test_tabs

// Saves the example without its board pack, as another tab might while this one is frozen.
fn miss_a_change(tab: BrowserTab) -> Text {
  var elsewhere = copy example_deal
  elsewhere.remove_document(records.DocumentId(4))
  text = backup.write(elsewhere)
  tab.store(:local, "deal", text, is_heard: false)
  text
}

test "Undo doesn't erase a change that this tab missed" {
  tab = open_tab("/")
  tab.click("Close R-9")
  _ = miss_a_change(tab)
  tab.click("Undo the last change")
  tab.reload()
  expect pages.verdict(tab, 8) == "36 of 36 months missing"
}

test "a form that can't be saved, for a change that this tab missed, stays open and says so" {
  tab = open_tab("/requests/8")
  tab.click("Actions for Board pack.pdf")
  tab.click("Reject…")
  tab.type("Reason", "It's unsigned.")
  _ = miss_a_change(tab)
  tab.click("Reject it")
  expect tab.count(css("dialog")) == 1 and tab.value("Reason") == "It's unsigned."
  expect pages.problem(tab) == "This has been deleted since the form was opened."
}
