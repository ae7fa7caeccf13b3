import test_tabs { css, open_tab }

with test_tabs

test "the follow-up names every gap, and nothing that's closed or complete" {
  tab = open_tab("/follow-up")
  expect tab.is_visible("256 months missing from 6 requests, in 13 lines.")
  expect tab.texts(css(".letter h3 a")) == ["R-1", "R-2", "R-3", "R-4", "R-6", "R-7"]
  expect tab.texts(css(".letter li"))[5..] == [
    "Puffin Couriers: Oct–Dec 2026",
    "Harbourline Holdings, Tern Freight, Kestrel Cold Storage, Puffin Couriers: Nov–Dec 2026",
    "Tern Freight: Jul–Aug 2026",
    "Harbourline Holdings, Tern Freight: Jan 2023 – Dec 2026",
    "Kestrel Cold Storage: Sep 2024 – Dec 2026",
    "Puffin Couriers: Apr 2025 – Dec 2026",
    "Saltmarsh Marine: Jan 2023 – Jun 2025",
    "Kestrel Cold Storage: Sep 2024 – Dec 2026",
  ]
}

test "one company's list is copied and downloaded as it's shown" {
  tab = open_tab("/follow-up")
  tab.type("Ask about", "Saltmarsh Marine")
  expect tab.is_visible("36 months missing from 2 requests, in 2 lines.")
  tab.click("Copy the text")
  copied = (tab.copied() else "").lines().filter(line => not line.is_empty())
  shown = tab.texts(css(".letter > :is(h2, p, h3), .letter li"))
  expect copied.map(line => line.replace("- ", "")) == shown
  expect shown[0] == "Saltmarsh Marine: outstanding documents"

  tab.click("Download a spreadsheet")
  expect tab.downloads()[0].text().lines()[1..] == [
    "R-1,Three years of payroll records,Saltmarsh Marine,Jan 2025,Jun 2025,6",
    "R-6,Insurance claims history,Saltmarsh Marine,Jan 2023,Jun 2025,30",
  ]
}

test "the team's own notes stay out of the letter unless they're asked for" {
  tab = open_tab("/follow-up")
  tab.click("Copy the text")
  expect not (tab.copied() else "").contains("cover pages") and tab.count(css(".note")) == 0
  tab.click("Say why documents were sent back")
  expect tab.texts(css(".note")) == [
    "Note: “Bank statements bundle.zip” is incomplete: It has only the cover pages.",
    "Note: We couldn't accept “Freezer logs.csv”: The readings have no dates.",
  ]

  tab.click("Copy the text")
  expect (tab.copied() else "").contains("cover pages")
}

test "a link to a company that has gone shows every company" {
  tab = open_tab("/follow-up?company=99")
  expect tab.is_visible("256 months missing from 6 requests, in 13 lines.")
}
