import test_tabs { BrowserTab, css, open_tab }
import ../pages

with test_tabs

test "a request shows each company's months, and what's still needed" {
  tab = open_tab("/")
  tab.click("Three years of payroll records")
  expect pages.figures(tab) == ["40", "99", "0"]
  expect tab.texts(css(".years span")) == ["2024", "2025", "2026"]
  expect tab.texts(css(".owed"))
    == ["6 missing", "9 missing", "13 missing", "6 missing", "6 missing"]
  expect pages.blocks(tab, "Puffin Couriers") == [
    "Jan 2024 – Mar 2025: Didn't exist",
    "Apr–Jun 2025: Missing",
    "Jul 2025 – Sep 2026: Received",
    "Oct–Dec 2026: Missing",
  ]

  expect tab.texts(css(".needed b")) == [
    "Jul–Dec 2026", "Oct 2024 – Jun 2025", "Sep 2024 – Jun 2025, Oct–Dec 2026",
    "Apr–Jun 2025, Oct–Dec 2026", "Jan–Jun 2025",
  ]
}

test "a request lists the documents for its months, and the other cards that they serve" {
  tab = open_tab("/requests/2")
  expect tab.texts(css(".documents b")) == ["Payroll bureau export.xlsx", "Tern pay runs.pdf"]
  expect tab.texts(css(".documents a")) == ["R-1", "R-1"]
  tab.visit("/requests/7")
  expect tab.texts(css(".documents .fault")) == ["Rejected. The readings have no dates."]
}

test "a block explains itself" {
  tab = open_tab("/requests/5")
  tab.click("Saltmarsh Marine, Jan–Jun 2025: Waived")
  expect tab.is_visible("Waived. It was dormant, and had left the VAT register.")
  tab.press("escape")
  tab.click("Puffin Couriers, Jan 2024 – Mar 2025: Didn't exist")
  expect tab.is_visible("Founded in Apr 2025, so these months are never asked for.")
}

test "a block after a company ceased gives both of its dates" {
  tab = open_tab("/requests/1")
  tab.click("Saltmarsh Marine, Jul 2025 – Dec 2026: Didn't exist")
  expect tab.is_visible(
    "Founded in Feb 2012 and ceased in Jun 2025, so these months are never asked for."
  )
}

test "the stage can be picked, but not Closed while a month is missing" {
  tab = open_tab("/requests/4")
  tab.click("Closed")
  expect pages.toast(tab).starts_with("R-4 can't close with 2 months missing.")
  expect pages.stage(tab) == "Partly answered"
  tab.click("In review")
  expect pages.stage(tab) == "In review"
}

test "a request that doesn't exist says so" {
  expect open_tab("/requests/99").is_visible("There's no request R-99")
}

// Where an element begins and ends along the axis, in months from its start.
fn months_spanned(tab: BrowserTab, selector: Str, months: Int) -> (Int, Int) {
  (axis, box) = (tab.bounding_box(css(".axis")), tab.bounding_box(css(selector)))
  month_width = axis.width / F64(months)
  start = (box.x - axis.x) / month_width
  (
    start.round().to_int_clamped(-1, 99),
    (start + box.width / month_width).round().to_int_clamped(-1, 99),
  )
}

test "each block lies under its own months, and a gap says how many it has" {
  tab = open_tab("/requests/1")
  pages.choose(tab, "R-1", "Edit the request…")
  tab.type("Months", "Oct 2024 to Nov 2026")
  tab.click("Save")
  expect tab.texts(css(".axis .months span")).join("") == "ONDJFMAMJJASONDJFMAMJJASON"
  expect months_spanned(tab, ".years span:nth-child(2)", 26) == (3, 15)

  puffin = ".line[aria-label='Puffin Couriers']"
  expect months_spanned(tab, "{puffin} .block:nth-child(2)", 26) == (6, 9)
  expect months_spanned(tab, "{puffin} .block:nth-child(3)", 26) == (9, 24)
  expect tab.texts(css("{puffin} :is(.size, .source)")) == ["3", "Payroll bureau export.xlsx", "2"]
}

test "the bar has a part for each count" {
  tab = open_tab("/")
  shares = ["received", "waived", "missing"].map(status => {
    tab.attribute(css(".bar [data-status={status}]"), "style") else ""
  })

  expect shares == ["flex-grow: 423;", "flex-grow: 6;", "flex-grow: 256;"]
}

test "companies that owe the same months are named together" {
  tab = open_tab("/requests/6")
  expect tab.texts(css(".needed small")) == [
    "Harbourline Holdings, Tern Freight",
    "Kestrel Cold Storage",
    "Puffin Couriers",
    "Saltmarsh Marine",
  ]
}

fn waive(tab: BrowserTab, months: Str) {
  pages.choose(tab, "R-2", "Waive what's left…")
  tab.type("Months", months)
  tab.type("Reason", "No staff in {months}")
  tab.click("Waive them")
}

test "a double click withdraws only the first of two waivers, and two single clicks take both" {
  tab = open_tab("/requests/2")
  for months in ["Oct 2026", "Nov 2026"] { waive(tab, months) }
  both = tab.texts(css(".waivers li"))
  expect pages.figures(tab)[0] == "1"

  pause = each(80ms, 200ms, 350ms, 1s)
  pages.click_twice(tab, "Withdraw waiver 1", pause)
  if pause == 1s {
    expect pages.figures(tab)[0] == "3"
    return
  }

  expect tab.texts(css(".waivers li")) == both[1..] and pages.figures(tab)[0] == "2"
  tab.click("Undo the last change")
  expect tab.texts(css(".waivers li")) == both
}
