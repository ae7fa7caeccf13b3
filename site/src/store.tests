import test_tabs { BrowserTab, TabStorageArea, css, open_blank_tab, open_tab, role }
import ./pages
import ./rules/records

with test_tabs

fn example_without_board_pack() -> Text {
  var changed = copy example_deal
  changed.remove_document(records.DocumentId(4))
  backup.write(changed)
}

// Saves a deal as another tab might while this one is frozen.
fn miss_a_change(tab: BrowserTab) -> Text {
  text = example_without_board_pack()
  tab.store(:unsent, "deal", text, is_heard: false)
  text
}

test "Undo doesn't erase a change that this tab missed" {
  tab = open_tab("/")
  tab.click("Close R-9")
  _ = miss_a_change(tab)
  tab.click("Undo the last change")
  tab.reload()
  expect pages.verdict(tab, 8) == "36 of 36 months missing"
}

test "a form that can't be saved, for a change that this tab missed, stays open and says so" {
  tab = open_tab("/requests/8")
  tab.click("Actions for Board pack.pdf")
  tab.click("Reject…")
  tab.type("Reason", "It's unsigned.")
  _ = miss_a_change(tab)
  tab.click("Reject it")
  expect tab.count(css("dialog")) == 1 and tab.value("Reason") == "It's unsigned."
  expect pages.problem(tab) == "This has been deleted since the form was opened."
}

// Gets ready to change the deal in one of the page's ways, and returns what to click last.
fn prepare(tab: BrowserTab, way: Str) -> Text {
  match way {
    "undo" | "redo" => {
      tab.click("Close R-9")
      if way == "undo" { return "Undo the last change" }
      tab.click("Undo the last change")
      "Redo"
    }
    "move" => "Close R-9"
    "menu" => {
      tab.click("Minutes of the board")
      tab.click("Actions for R-8")
      "Delete the request"
    }
    "form" => {
      tab.click("Start your own")
      tab.type("The company that's being bought", "Acme")
      "Start it"
    }
    else => {
      tab.click("This deal")
      "Open the example"
    }
  }
}

test "no change is made to a deal other than the one on the screen" {
  tab = open_tab("/")
  last_click = prepare(tab, each("undo", "redo", "move", "menu", "form", "replace"))
  missed = miss_a_change(tab)
  address = tab.address()
  tab.click(last_click)
  expect tab.stored(:unsent, "deal") == missed
  expect pages.toast(tab).starts_with("Another tab had changed the deal")
  expect tab.address() == address
    and pages.figures(tab)[0] == if address == "/" { "292" } else { "36" }
}

test "the browser asks before it drops changes that couldn't be saved, and only then" {
  tab = open_tab("/")
  tab.click("Close R-9")
  tab.reload()
  expect tab.browser_messages().is_empty()

  tab.set_storage_full(true)
  tab.click("Minutes of the board")
  tab.click("In review")
  tab.click("Board")
  expect tab.has_text(css("body"), "couldn't be saved") and tab.browser_messages().is_empty()
  if each(false, true) {
    tab.set_storage_full(false)
    tab.click("Close R-8")
    tab.reload()
    expect tab.browser_messages().is_empty()
  } else {
    tab.reload()
    expect tab.browser_messages() == ["Leave site?"]
  }
}

test "every screen says so if the saved deal can't be read" {
  tab = open_tab("/")
  tab.store(each(TabStorageArea.local, TabStorageArea.unsent), "deal", "damaged")
  tab.visit(each("/", "/requests/1", "/documents", "/follow-up", "/companies"))
  expect tab.texts(role(:alert)).any(text => text.contains("couldn't be read"))
}

test "the warning offers the saved text as a download, exactly as it is" {
  text = each(`{"target":"Acme`, "", "\u{feff} Société\r\n\u{0}")
  tab = open_tab("/")
  area = each(TabStorageArea.local, TabStorageArea.unsent)
  tab.store(:local, "deal", "what an older version saved")
  tab.store(area, "deal", text)
  tab.visit("/follow-up")
  tab.click("Download the saved text")
  expect tab.downloads().map(file => file.text()) == [text]
  expect tab.stored(area, "deal") == text
}

test "a saved deal with no numbers left still opens, and a form says why it can't add to it" {
  tab = open_tab("/")
  text = backup.write(example_deal).replace(`"request":9`, `"request":72057594037927936`)
  tab.store(each(TabStorageArea.local, TabStorageArea.unsent), "deal", text)
  tab.reload()
  expect tab.texts(role(:alert)).is_empty() and pages.figures(tab) == ["256", "423", "6"]
  tab.click("New request")
  tab.type("What you're asking for", "Leases")
  tab.type("Subject", "Leases")
  tab.type("Months", "2025")
  tab.click("Add it")
  expect pages.problem(tab)
    == "This deal has no numbers left to give out. It may have been damaged."
}

// A test's browser can't be killed, so this only checks where the deal is put.
test "the deal is kept in the area that outlasts a crash" {
  tab = open_tab("/")
  tab.click("Close R-9")
  kept = backup.read(tab.stored(:unsent, "deal") else "")
  expect kept?.card(records.RequestId(9))?.stage == Stage.closed
}

test "a deal that an older version saved is carried on from, and left as it was" {
  tab = open_blank_tab()
  tab.store(:local, "deal", example_without_board_pack())
  tab.visit("/")
  other = open_tab("/")
  expect pages.columns(tab) == ["R-6 R-7 R-8", "R-1 R-2 R-4", "R-9 R-3", "R-5"]
  tab.click("Close R-9")
  tab.reload()
  for one in [tab, other] {
    expect pages.columns(one) == ["R-6 R-7 R-8", "R-1 R-2 R-4", "R-3", "R-5 R-9"]
  }

  expect tab.stored(:local, "deal") == example_without_board_pack()
}

test "with nothing to undo or redo, the keys change nothing and say nothing" {
  tab = open_tab("/")
  tab.press(each("ctrl+z", "ctrl+shift+z"))
  expect pages.notices(tab).is_empty() and tab.stored(:unsent, "deal") is none
}
