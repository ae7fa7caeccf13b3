import test_tabs { BrowserTab, css, open_tab, wait }
import ../pages

with test_tabs

test "the example's cards are in their columns, with their counts" {
  tab = open_tab("/")
  expect pages.columns(tab) == ["R-6 R-7", "R-1 R-2 R-4", "R-9 R-3", "R-5 R-8"]
  expect tab.texts(css(".column .count")) == ["2", "3", "2", "2"]
  expect List.filled_by(9, at => pages.verdict(tab, at + 1)) == [
    "40 of 139 months missing", "3 of 24 months missing", "8 of 99 months missing",
    "2 of 48 months missing", "85 received, 6 waived", "175 of 175 months missing",
    "28 of 28 months missing", "36 months received", "45 months received",
  ]

  expect pages.figures(tab) == ["256", "423", "6"]
  expect tab.texts(css(".progress p")) == ["62% of 685 months received or waived"]
  expect tab.texts(css(".reopened"))
    == ["Reopened. “Bank statements bundle.zip” proved incomplete."]
}

test "a card's picture has a block for each stretch, as wide as its months" {
  tab = open_tab("/")
  puffin = ".request-card[data-number='2'] .strip:nth-child(2)"
  expect tab.texts(css(".request-card[data-number='2'] .ends span:not(.sr-only)"))
    == ["Jan 2026", "Dec 2026"]
  expect tab.count(css("{puffin} span")) == 2
  expect tab.attribute(css("{puffin} [data-status=received]"), "style") == "flex-grow: 9;"
  expect tab.attribute(css("{puffin} [data-status=missing]"), "style") == "flex-grow: 3;"
}

fn drag(tab: BrowserTab, number: Int, stage: Str) {
  tab.resize(1400, 1100)
  tab.drag(
    css(".request-card[data-number='{number}'] h3 a"),
    css(".column[data-stage={stage}] .cards"),
  )
  wait(1s)
}

test "a complete request closes, stays closed after a reload, and can be dragged back" {
  tab = open_tab("/")
  expect not tab.is_visible("Close R-3")
  tab.click("Close R-9")
  tab.reload()
  expect pages.columns(tab)[2..] == ["R-3", "R-5 R-8 R-9"]
  drag(tab, 9, "in_review")
  expect pages.columns(tab)[2..] == ["R-3 R-9", "R-5 R-8"]
}

test "a card that's dropped where it doesn't belong goes back, with the reason" {
  tab = open_tab("/")
  before = pages.columns(tab)
  for (number, stage, reason) in [
    (2, "closed", "R-2 can't close with 3 months missing."),
    (7, "in_review", "Nothing usable has arrived for R-7."),
    (1, "asked", "Part of R-1 has already arrived"),
    (8, "asked", "R-8 has no gaps."),
  ] {
    drag(tab, number, stage)
    expect pages.toast(tab).starts_with(reason)
    expect pages.columns(tab) == before
  }

  expect tab.is_disabled("Undo the last change")
}

test "a move can be undone from its toast, and redone" {
  tab = open_tab("/")
  tab.click("Close R-9")
  expect pages.toast(tab).starts_with("Moved R-9 to Closed.")
  tab.click("Undo")
  expect pages.columns(tab)[3] == "R-5 R-8"
  tab.click("Redo")
  expect pages.columns(tab)[3] == "R-5 R-8 R-9"
}

test "the keys put a card in a new place, and Escape calls a move off" {
  tab = open_tab("/")
  handle = css("li:has([data-number='4']) > button")
  tab.press_in(handle, "space")
  tab.press("right")
  tab.press("escape")
  expect pages.columns(tab)[1] == "R-1 R-2 R-4" and tab.is_disabled("Undo the last change")
  tab.press_in(handle, "space")
  tab.press("up")
  tab.press("space")
  tab.reload()
  expect pages.columns(tab)[1] == "R-1 R-4 R-2"
}
