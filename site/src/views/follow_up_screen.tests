import test_tabs { BrowserTab, becomes_true, css, open_tab, wait }
import ../pages

with test_tabs

test "the follow-up names every gap, and nothing that's closed or complete" {
  tab = open_tab("/follow-up")
  expect tab.is_visible("256 months missing from 6 requests, in 13 lines.")
  expect tab.texts(css(".letter h3 a")) == ["R-1", "R-2", "R-3", "R-4", "R-6", "R-7"]
  expect tab.texts(css(".letter li"))[5..] == [
    "Puffin Couriers: Oct–Dec 2026",
    "Every company except Saltmarsh Marine: Nov–Dec 2026",
    "Tern Freight: Jul–Aug 2026",
    "Harbourline Holdings, Tern Freight: Jan 2023 – Dec 2026",
    "Kestrel Cold Storage: Sep 2024 – Dec 2026",
    "Puffin Couriers: Apr 2025 – Dec 2026",
    "Saltmarsh Marine: Jan 2023 – Jun 2025",
    "Kestrel Cold Storage: Sep 2024 – Dec 2026",
  ]
}

test "one company's list is copied and downloaded as it's shown" {
  tab = open_tab("/follow-up")
  tab.type("Ask about", "Saltmarsh Marine")
  expect tab.is_visible("36 months missing from 2 requests, in 2 lines.")
  tab.click("Copy the text")
  copied = (tab.copied() else "").lines().filter(line => not line.is_empty())
  shown = tab.texts(css(".letter > :is(h2, p, h3), .letter li"))
  expect copied.map(line => line.replace("- ", "")) == shown
  expect shown[0] == "Saltmarsh Marine: outstanding documents"

  tab.click("Download a spreadsheet")
  expect tab.downloads()[0].text().lines()[1..] == [
    "R-1,Three years of payroll records,Saltmarsh Marine,Jan 2025,Jun 2025,6",
    "R-6,Insurance claims history,Saltmarsh Marine,Jan 2023,Jun 2025,30",
  ]
}

test "the team's own notes stay out of the letter unless they're asked for" {
  tab = open_tab("/follow-up")
  tab.click("Copy the text")
  expect not (tab.copied() else "").contains("cover pages") and tab.count(css(".note")) == 0
  tab.click("Say why documents were sent back")
  expect tab.texts(css(".note")) == [
    "Note: “Bank statements bundle.zip” is incomplete: It has only the cover pages.",
    "Note: We couldn't accept “Freezer logs.csv”: The readings have no dates.",
  ]

  tab.click("Copy the text")
  expect (tab.copied() else "").contains("cover pages")
}

test "a name with a comma doesn't read as two companies" {
  tab = open_tab("/companies")
  pages.choose(tab, "Tern Freight", "Edit…")
  tab.type("Name", "Tern Freight, Inc.")
  tab.click("Save")
  tab.click("Follow-up")
  is_alone = each(false, true)
  if is_alone { tab.type("Ask about", "Tern Freight, Inc.") }
  names = if is_alone { "Tern Freight, Inc." } else { "Harbourline Holdings; Tern Freight, Inc." }
  expect tab.texts(css(".letter li")).has("{names}: Jan 2023 – Dec 2026")
  tab.click("Copy the text")
  under_r6 = (tab.copied() else "").cut_text("R-6 Insurance claims history\n").1 else ""
  expect under_r6.lines().first() == "- {names}: Jan 2023 – Dec 2026"
}

test "a link to a company that has gone shows every company" {
  tab = open_tab("/follow-up?company=99")
  expect tab.is_visible("256 months missing from 6 requests, in 13 lines.")
}

// The words of all that shows. `screen` begins with the address, and puts links in brackets.
fn words_shown(tab: BrowserTab) -> List<Text> {
  shown = tab.screen().lines()[1..].join(" ").replace("[", "").replace("]", "")
  shown.words().map(word => copy word)
}

test "the printout has the words of the letter, and nothing else" {
  set_time_limit(120s)
  tab = open_tab("/")
  tab.resize(each(600, 1200), 1000)

  // This leaves a toast, which is no business of the seller's.
  tab.click("Close R-9")
  tab.click("Follow-up")
  if each(false, true) { tab.click("Say why documents were sent back") }
  tab.press_in("Copy the text", "enter")
  expect becomes_true(5s, () => tab.count(css(".toast")) == 2)
  copied = (tab.copied() else "").replace("\n- ", "\n")
  expect copied.contains("Tern Freight: Jul–Aug 2026") and tab.is_visible("Log a document")

  tab.set_printing(true)
  expect words_shown(tab) == copied.words().map(word => copy word)
}

test "a letter that was left open overnight is printed with today's date" {
  tab = open_tab("/follow-up")
  expect tab.has_text(css(".letter"), "As of 1 March 2027")
  wait(24h)
  match each("button", "browser's menu") {
    "button" => tab.click("Print")
    else => tab.set_printing(true)
  }

  expect tab.has_text(css(".letter"), "As of 2 March 2027")
}
