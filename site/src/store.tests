import test_tabs { BrowserTab, TabStorageArea, css, open_blank_tab, open_tab, role }
import ./pages
import ./rules/backup
import ./rules/records

with test_tabs

fn example_without_board_pack() -> Text {
  var changed = copy example_deal
  changed.remove_document(records.DocumentId(4))
  backup.write(changed)
}

// Saves a deal as another tab might while this one is frozen.
fn miss_a_change(tab: BrowserTab) -> Text {
  text = example_without_board_pack()
  tab.store(:unsent, "deal", text, is_heard: false)
  text
}

test "Undo doesn't erase a change that this tab missed" {
  tab = open_tab("/")
  tab.click("Close R-9")
  _ = miss_a_change(tab)
  tab.click("Undo the last change")
  tab.reload()
  expect pages.verdict(tab, 8) == "36 of 36 months missing"
}

test "a form that can't be saved, for a change that this tab missed, stays open and says so" {
  tab = open_tab("/requests/8")
  pages.begin_rejection(tab, "Board pack.pdf", "It's unsigned.")
  _ = miss_a_change(tab)
  tab.click("Reject it")
  expect tab.count(css("dialog")) == 1 and tab.value("Reason") == "It's unsigned."
  expect pages.problem(tab) == "This has been deleted since the form was opened."
}

// Gets ready to change the deal in one of the page's ways, and returns what to click last.
fn prepare(tab: BrowserTab, way: Str) -> Text {
  match way {
    "undo" | "redo" => {
      tab.click("Close R-9")
      if way == "undo" { return "Undo the last change" }
      tab.click("Undo the last change")
      "Redo"
    }
    "move" => "Close R-9"
    "menu" => {
      tab.click("Minutes of the board")
      tab.click("Actions for R-8")
      "Delete the request"
    }
    "form" => {
      tab.click("Start your own")
      tab.type("The company that's being bought", "Acme")
      "Start it"
    }
    else => {
      tab.click("This deal")
      "Open the example"
    }
  }
}

test "no change is made to a deal other than the one on the screen" {
  tab = open_tab("/")
  last_click = prepare(tab, each("undo", "redo", "move", "menu", "form", "replace"))
  missed = miss_a_change(tab)
  address = tab.address()
  tab.click(last_click)
  expect tab.stored(:unsent, "deal") == missed
  expect pages.toast(tab).starts_with("Another tab had changed the deal")
  expect tab.address() == address
    and pages.figures(tab)[0] == if address == "/" { "292" } else { "36" }
}

test "the browser asks before it drops changes that couldn't be saved, and only then" {
  tab = open_tab("/")
  tab.click("Close R-9")
  tab.reload()
  expect tab.browser_messages().is_empty()

  tab.set_storage_full(true)
  tab.click("Minutes of the board")
  tab.click("In review")
  tab.click("Board")
  expect tab.has_text(css("body"), "couldn't be saved") and tab.browser_messages().is_empty()
  if each(false, true) {
    tab.set_storage_full(false)
    tab.click("Close R-8")
    tab.reload()
    expect tab.browser_messages().is_empty()
  } else {
    tab.reload()
    expect tab.browser_messages() == ["Leave site?"]
  }
}

test "every screen says so if the saved deal can't be read" {
  tab = open_tab("/")
  tab.store(each(TabStorageArea.local, TabStorageArea.unsent), "deal", "damaged")
  tab.visit(each("/", "/requests/1", "/documents", "/follow-up", "/companies"))
  expect tab.texts(role(:alert)).any(text => text.contains("couldn't be read"))
}

test "the warning offers the saved text as a download, exactly as it is" {
  text = each(`{"target":"Acme`, "", "\u{feff} Société\r\n\u{0}")
  tab = open_tab("/")
  area = each(TabStorageArea.local, TabStorageArea.unsent)
  tab.store(:local, "deal", "what an older version saved")
  tab.store(area, "deal", text)
  tab.visit("/follow-up")
  tab.click("Download the saved text")
  expect tab.downloads().map(file => file.text()) == [text]
  expect tab.stored(area, "deal") == text
}

test "a saved deal with no numbers left still opens, and a form says why it can't add to it" {
  tab = open_tab("/")
  text = backup.write(example_deal).replace(`"request":9`, `"request":72057594037927936`)
  tab.store(each(TabStorageArea.local, TabStorageArea.unsent), "deal", text)
  tab.reload()
  expect tab.texts(role(:alert)).is_empty() and pages.figures(tab) == ["256", "423", "6"]
  pages.begin_request(tab, "Leases", "Leases", "2025")
  tab.click("Add it")
  expect pages.problem(tab)
    == "This deal has no numbers left to give out. It may have been damaged."
}

// A test's browser can't be killed, so this only checks where the deal is put.
test "the deal is kept in the area that outlasts a crash" {
  tab = open_tab("/")
  tab.click("Close R-9")
  kept = backup.read(tab.stored(:unsent, "deal") else "")
  expect kept?.card(records.RequestId(9))?.stage == Stage.closed
}

test "a deal that an older version saved is carried on from, and left as it was" {
  tab = open_blank_tab()
  tab.store(:local, "deal", example_without_board_pack())
  tab.visit("/")
  other = open_tab("/")
  expect pages.columns(tab) == ["R-6 R-7 R-8", "R-1 R-2 R-4", "R-9 R-3", "R-5"]
  tab.click("Close R-9")
  tab.reload()
  for one in [tab, other] {
    expect pages.columns(one) == ["R-6 R-7 R-8", "R-1 R-2 R-4", "R-3", "R-5 R-9"]
  }

  expect tab.stored(:local, "deal") == example_without_board_pack()
}

test "with nothing to undo or redo, the keys change nothing and say nothing" {
  tab = open_tab("/")
  tab.press(each("ctrl+z", "ctrl+shift+z"))
  expect pages.notices(tab).is_empty() and tab.stored(:unsent, "deal") is none
}

// Each way to change the deal, with the name that the change goes by.
table Way         | called: Str {
  move            | "The move of R-9 to Closed"
  reorder         | "The move of R-4 within Partly answered"
  log             | "The logging of “Wages.pdf”"
  edit_document   | "The edit of “Board pack.pdf”"
  report          | "The report of months missing from “Board pack.pdf”"
  withdraw_report | "The withdrawal of a report on “Bank statements bundle.zip”"
  reject          | "The rejection of “Board pack.pdf”"
  accept          | "The acceptance of “Freezer logs.csv”"
  delete_document | "The deletion of “Board pack.pdf”"
  ask             | "The new request for “Leases”"
  edit_request    | "The edit of R-8"
  delete_request  | "The deletion of R-8"
  waive           | "The waiver on R-2"
  withdraw_waiver | "The withdrawal of a waiver on R-5"
  add_company     | "The addition of Gannet"
  edit_company    | "The edit of Puffin Couriers"
  remove_company  | "The removal of Tern Freight"
  import_sheet    | "The import of 2 documents"
  rename          | "The renaming of the deal to Acme"
  new_deal        | "The start of a new deal for Acme"
  open_backup     | "The opening of Harbourline Group"
}

fn Way.address(self) -> Str {
  match self {
    :move | :reorder | :log | :ask | :rename | :new_deal | :open_backup => "/"
    :edit_document | :report | :reject | :delete_document | :edit_request | :delete_request =>
      "/requests/8"
    :withdraw_report => "/requests/4"
    :accept => "/requests/7"
    :waive => "/requests/2"
    :withdraw_waiver => "/requests/5"
    :add_company | :edit_company | :remove_company => "/companies"
    :import_sheet => "/documents/import"
  }
}

fn submit(tab: BrowserTab, fields: [(Str, Str)]) {
  for (field, text) in fields { tab.type(field, text) }
  tab.press("enter")
}

fn Way.make(self, tab: BrowserTab) {
  match self {
    :move => tab.click("Close R-9")
    :reorder => for key in ["space", "up", "space"] { tab.press_in("Move R-4", key) }
    :log => {
      pages.begin_document(tab, "Wages.pdf", "Payroll", "Puffin Couriers", "Q4 2026")
      tab.click("Log it")
    }
    :edit_document => {
      pages.choose(tab, "Board pack.pdf", "Edit…")
      submit(tab, [("Months", "2024")])
    }
    :report => {
      pages.choose(tab, "Board pack.pdf", "Report missing months…")
      submit(tab, [("Months", "2024"), ("What's wrong", "The pages are blank.")])
    }
    :withdraw_report =>
      pages.choose(tab, "Bank statements bundle.zip", "It does have Tern Freight: Jul–Aug 2026")
    :reject => {
      pages.begin_rejection(tab, "Board pack.pdf", "It's unsigned.")
      tab.press("enter")
    }
    :accept => pages.choose(tab, "Freezer logs.csv", "Accept after all")
    :delete_document => pages.choose(tab, "Board pack.pdf", "Delete")
    :ask => {
      pages.begin_request(tab, "Leases", "Tax", "2025")
      tab.press("enter")
    }
    :edit_request => {
      pages.choose(tab, "R-8", "Edit the request…")
      submit(tab, [("Months", "2023-2026")])
    }
    :delete_request => pages.choose(tab, "R-8", "Delete the request")
    :waive => {
      pages.choose(tab, "R-2", "Waive what's left…")
      submit(tab, [("Reason", "It had no staff.")])
    }
    :withdraw_waiver => tab.click("Withdraw waiver 1")
    :add_company => {
      pages.begin_company(tab, "Gannet", "Nov 2025")
      tab.press("enter")
    }
    :edit_company => {
      pages.choose(tab, "Puffin Couriers", "Edit…")
      submit(tab, [("Founded in", "Jan 2027")])
    }
    :remove_company => {
      pages.choose(tab, "Tern Freight", "Remove")
      tab.click("Remove it")
    }
    :import_sheet => {
      rows = "a,Insurance,Tern Freight,2025\nb,Payroll,Puffin Couriers,2026\nc,Tax,Nobody,2025"
      tab.paste("Paste the cells", "Name,Subject,Companies,Months\n{rows}")
      tab.click("Add 2 documents")
    }
    :rename | :new_deal => {
      tab.click("This deal")
      tab.click(if self == :rename { "Rename…" } else { "Start a new deal…" })
      submit(tab, [("The company that's being bought", "Acme")])
    }
    :open_backup => pages.open_backup(tab, example_without_board_pack())
  }
}

fn stored_deal(tab: BrowserTab) -> Deal {
  backup.read(tab.stored(:unsent, "deal") else "") else panic("a deal has been saved")
}

// Takes a step through the history, and checks its notice against the deals on either side.
fn expect_notice(tab: BrowserTab, way: Way, verb: Str, travel: fn()) {
  before = stored_deal(tab)
  travel()
  after = stored_deal(tab)
  (opening, some(cards)) = copy pages.notices(tab)[0].cut_text(" was {verb}.")
    else panic("the notice says that something was {verb}")
  expect opening == way.called

  sentences = cards.split('.').list()
  for number in 1..=10 {
    id = records.RequestId(number)
    naming = sentences.filter(it => it.replace(",", " ").words().list().has("R-{number}"))
    if way != :open_backup
        and (before.card(id), after.card(id)) is (some(was), some(now))
        and was.stage != now.stage {
      expect naming.size == 1 and naming[0].ends_with(now.stage.label)
    } else {
      expect naming.is_empty()
    }
  }
}

test "every Undo and Redo names its change, and just the cards whose stage changed" {
  way = each(Way.all)
  tab = open_tab(way.address())
  way.make(tab)
  changed = stored_deal(tab)
  expect_notice(tab, way, "undone", () => tab.click("Undo the last change"))
  expect stored_deal(tab) == example_deal
  expect_notice(tab, way, "redone", () => tab.click("Redo"))
  expect stored_deal(tab) == changed
}

fn from_palette(tab: BrowserTab, command: Str) {
  tab.press("ctrl+k")
  submit(tab, [(css("dialog input"), command)])
}

test "each way to undo and redo has a notice, of the right change in a longer history" {
  tab = open_tab("/")
  ways: List<Way> = [:move, :ask, :log]
  for way in ways { way.make(tab) }
  expect_notice(tab, :log, "undone", () => tab.click("Undo"))
  expect_notice(tab, :ask, "undone", () => tab.press("ctrl+z"))
  expect_notice(tab, :ask, "redone", () => tab.press("ctrl+shift+z"))
  expect_notice(tab, :ask, "undone", () => from_palette(tab, "Undo"))
  Way.rename.make(tab)
  expect_notice(tab, :rename, "undone", () => tab.click("Undo the last change"))
  expect_notice(tab, :move, "undone", () => tab.click("Undo the last change"))
  expect_notice(tab, :move, "redone", () => from_palette(tab, "Redo"))
  expect_notice(tab, :rename, "redone", () => tab.click("Redo"))
}

test "only the notices of the last three Undos show, with the newest on top" {
  tab = open_tab("/documents")
  for name in [
    "Board pack.pdf",
    "Saltmarsh VAT.pdf",
    "Workshop job cards.pdf",
    "Tern pay runs.pdf",
  ] {
    pages.choose(tab, name, "Delete")
  }

  expect pages.card(tab, 8) == ("Asked", "36 of 36 months missing")
  expect tab.texts(css("[data-number='8'] .reopened"))
    == ["Reopened. “Board pack.pdf” was deleted."]
  for _ in 0..4 { tab.click("Undo the last change") }
  expect pages.notices(tab) == [
    "The deletion of “Board pack.pdf” was undone. R-8 is Closed.",
    "The deletion of “Saltmarsh VAT.pdf” was undone. R-5 is Closed.",
    "The deletion of “Workshop job cards.pdf” was undone. R-9 is In review.",
  ]
}
