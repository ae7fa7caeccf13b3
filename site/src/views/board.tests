import test_tabs { css, open_tab }
import ../pages

with test_tabs

test "the example's cards are in their columns, with their counts" {
  tab = open_tab("/")
  expect pages.columns(tab) == ["R-6 R-7", "R-1 R-2 R-4", "R-9 R-3", "R-5 R-8"]
  expect tab.texts(css(".column .count")) == ["2", "3", "2", "2"]
  expect List.filled_by(9, at => pages.verdict(tab, at + 1)) == [
    "40 of 139 months missing", "3 of 24 months missing", "8 of 99 months missing",
    "2 of 48 months missing", "85 received, 6 waived", "175 of 175 months missing",
    "28 of 28 months missing", "36 months received", "45 months received",
  ]

  expect pages.figures(tab) == ["256", "423", "6"]
  expect tab.texts(css(".progress p")) == ["62% of 685 months received or waived"]
  expect tab.texts(css(".reopened"))
    == ["Reopened. “Bank statements bundle.zip” proved incomplete."]
}

test "a card's picture has a block for each stretch, as wide as its months" {
  tab = open_tab("/")
  puffin = ".request-card[data-number='2'] .strip:nth-child(2)"
  expect tab.count(css("{puffin} span")) == 2
  expect tab.attribute(css("{puffin} [data-status=received]"), "style") == "flex-grow: 9;"
  expect tab.attribute(css("{puffin} [data-status=missing]"), "style") == "flex-grow: 3;"
}
