import test_tabs { css, open_tab }
import ./pages
import ./rules/backup
import ./rules/example
import ./rules/fixtures
import ./rules/records { CompanyId, DocumentId, Extent, Hole, RequestId }
import ./rules/typed_period

with test_tabs

test "the README's example runs as it's shown" {
  tab = open_tab("/")
  expect pages.card(tab, 2).0 == "Partly answered"
  pages.begin_document(tab, "Puffin wages.pdf", "Payroll", "Puffin Couriers", "Q4 2026")
  expect pages.effects(tab) == [
    "R-1 Three years of payroll records 40 → 37 missing",
    "R-2 Payroll for the earn-out year 3 → 0 missing, goes to In review",
  ]

  tab.click("Log it")
  expect pages.card(tab, 2).0 == "In review"
  expect pages.card(tab, 1) == ("Partly answered", "37 of 139 months missing")
  expect pages.follow_up_lines(tab, 2).is_empty()
  expect pages.follow_up_lines(tab, 1) == [
    "Harbourline Holdings: Jul–Dec 2026",
    "Tern Freight: Oct 2024 – Jun 2025",
    "Kestrel Cold Storage: Sep 2024 – Jun 2025, Oct–Dec 2026",
    "Puffin Couriers: Apr–Jun 2025",
    "Saltmarsh Marine: Jan–Jun 2025",
  ]

  tab.click("Documents")
  pages.reject(tab, "Puffin wages.pdf", "It's unsigned.")
  expect pages.follow_up_lines(tab, 2) == ["Puffin Couriers: Oct–Dec 2026"]
  expect pages.card(tab, 2).0 == "Partly answered"
  expect tab.texts(css("[data-number='2'] .reopened"))
    == ["Reopened. “Puffin wages.pdf” was rejected."]
}

test "an address that leads nowhere offers the way back" {
  tab = open_tab("/nowhere")
  tab.click("Back to the board")
  expect tab.is_visible("Harbourline Group")
}

test "the keys undo and redo, but leave a form and a search box alone" {
  tab = open_tab("/")
  tab.click("Close R-9")
  tab.press("ctrl+z")
  expect pages.columns(tab)[3] == "R-5 R-8"
  tab.press("ctrl+shift+z")
  tab.press("l")
  tab.press_in("Log it", "n")
  expect tab.texts(css("dialog h2")) == ["Log a document"]
  tab.press("escape")
  expect pages.columns(tab)[3] == "R-5 R-8 R-9"
  tab.click("Documents")
  tab.press_in(css("input[type=search]"), "n")
  expect tab.count(css("dialog")) == 0
}

test "g and a letter go to each screen, and n opens a new request" {
  tab = open_tab("/")
  for (letter, heading) in [
    ("d", "Documents"), ("f", "Follow-up"), ("c", "Companies"), ("b", "Harbourline Group"),
  ] {
    tab.press("g")
    tab.press(letter)
    expect tab.texts(css("h1")) == [copy heading]
  }

  tab.press("n")
  expect tab.texts(css("dialog h2")) == ["New request"]
}

test "the palette jumps to a request" {
  tab = open_tab("/")
  tab.press("ctrl+k")
  tab.type(css("dialog input"), "freezer")
  tab.press("enter")
  expect tab.texts(css("h1")) == ["Freezer temperature logs"]
}

test "random use never breaks the page" {
  set_time_limit(120s)
  tab = open_tab(each("/", "/requests/1", "/documents", "/companies"))
  tab.run_random_steps(60)
}

test "every screen fits a phone" {
  set_time_limit(120s)
  tab = open_tab("/")
  tab.resize(360, 740)
  for address in ["/", "/requests/1", "/documents", "/follow-up", "/companies"] {
    tab.visit(address)
    expect not tab.overflows_horizontally(css("html"))
  }

  tab.visit("/requests/1")
  expect not tab.overflows_horizontally(css(".timeline"))
  expect tab.bounding_box(css(".name", text: "Harbourline Holdings")).height < 30.0
}

fn extent(company: Int, months: Str) -> Extent {
  period = typed_period.read(months) else panic("that's a period")
  Extent { companies: [CompanyId(company)], period }
}

// R-7 has three waivers, R-2 is next to R-9 in review, and the bank statements have three reports.
// R-7 has other gaps, so a withdrawal doesn't reopen it, which would move its waivers down.
fn deal_with_longer_lists() -> Text {
  var deal = example.harbourline()
  deal.waive(RequestId(2), extent(4, "Q4 2026"), "It had no staff.", fixtures.today)
  for month in ["Oct 2026", "Nov 2026", "Dec 2026"] {
    deal.waive(RequestId(7), extent(3, month), "The freezer was off.", fixtures.today)
  }

  for month in ["Jan 2026", "Feb 2026"] {
    deal.report_hole(DocumentId(1), Hole { extent: extent(2, month), note: "It's blank." })
  }

  backup.write(deal)
}

test "a double click that takes a row out of a list does just what one click does" {
  set_time_limit(120s)
  (address, menu, control) = each(
    ("/requests/7", "", "Withdraw waiver 1"),
    ("/requests/7", "", "Withdraw waiver 2"),
    ("/requests/7", "", "Withdraw waiver 3"),
    ("/requests/4", "Bank statements bundle.zip", "It does have Tern Freight: Jan 2026"),
    ("/requests/1", "Head office payroll.xlsx", "Delete"),
    ("/documents", "Tern pay runs.pdf", "Delete"),
    ("/", "", "Close R-2"),
  )
  start = deal_with_longer_lists()
  deals = ["once", "twice"].map(clicks => {
    tab = open_tab(address, browser: clicks)
    tab.store(:unsent, "deal", start)
    if menu != "" { tab.click("Actions for {menu}") }
    if clicks == "once" { tab.click(control) } else { tab.double_click(control) }
    tab.stored(:unsent, "deal")
  })

  expect deals[0] != start and deals[1] == deals[0]
}
