import test_tabs { BrowserTab, becomes_true, css, open_tab, wait }
import ../pages
import ../rules/backup
import ../rules/fixtures { companies_named, forest, payroll_request }

with test_tabs

test "the follow-up names every gap, and nothing that's closed or complete" {
  tab = open_tab("/follow-up")
  expect tab.is_visible("256 months missing from 6 requests, in 13 lines.")
  expect tab.texts(css(".letter h3 a")) == ["R-1", "R-2", "R-3", "R-4", "R-6", "R-7"]
  expect tab.texts(css(".letter li"))[5..] == [
    "Puffin Couriers: Oct–Dec 2026",
    "Every company except Saltmarsh Marine: Nov–Dec 2026",
    "Tern Freight: Jul–Aug 2026",
    "Harbourline Holdings, Tern Freight: Jan 2023 – Dec 2026",
    "Kestrel Cold Storage: Sep 2024 – Dec 2026",
    "Puffin Couriers: Apr 2025 – Dec 2026",
    "Saltmarsh Marine: Jan 2023 – Jun 2025",
    "Kestrel Cold Storage: Sep 2024 – Dec 2026",
  ]
}

test "one company's list is copied and downloaded as it's shown" {
  tab = open_tab("/follow-up")
  tab.type("Ask about", "Saltmarsh Marine")
  expect tab.is_visible("36 months missing from 2 requests, in 2 lines.")
  tab.click("Copy the text")
  copied = (tab.copied() else "").lines().filter(line => not line.is_empty())
  shown = tab.texts(css(".letter > :is(h2, p, h3), .letter li"))
  expect copied.map(line => line.replace("- ", "")) == shown
  expect shown[0] == "Saltmarsh Marine: outstanding documents"

  tab.click("Download a spreadsheet")
  expect tab.downloads()[0].text().lines()[1..] == [
    "R-1,Three years of payroll records,Saltmarsh Marine,Jan 2025,Jun 2025,6",
    "R-6,Insurance claims history,Saltmarsh Marine,Jan 2023,Jun 2025,30",
  ]
}

test "the team's own notes stay out of the letter unless they're asked for" {
  tab = open_tab("/follow-up")
  tab.click("Copy the text")
  expect not (tab.copied() else "").contains("cover pages") and tab.count(css(".note")) == 0
  tab.click("Say why documents were sent back")
  expect tab.texts(css(".note")) == [
    "Note: “Bank statements bundle.zip” is incomplete: It has only the cover pages.",
    "Note: We couldn't accept “Freezer logs.csv”: The readings have no dates.",
  ]

  tab.click("Copy the text")
  expect (tab.copied() else "").contains("cover pages")
}

test "a name with a comma doesn't read as two companies" {
  tab = open_tab("/companies")
  pages.correct(tab, "Tern Freight", "Name", "Tern Freight, Inc.")
  tab.click("Follow-up")
  is_alone = each(false, true)
  if is_alone { tab.type("Ask about", "Tern Freight, Inc.") }
  names = if is_alone { "Tern Freight, Inc." } else { "Harbourline Holdings; Tern Freight, Inc." }
  expect tab.texts(css(".letter li")).has("{names}: Jan 2023 – Dec 2026")
  tab.click("Copy the text")
  under_r6 = (tab.copied() else "").cut_text("R-6 Insurance claims history\n").1 else ""
  expect under_r6.lines().first() == "- {names}: Jan 2023 – Dec 2026"
}

test "a link to a company that has gone shows every company" {
  tab = open_tab("/follow-up?company=99")
  expect tab.is_visible("256 months missing from 6 requests, in 13 lines.")
}

// The words of all that shows. `screen` begins with the address, and puts links in brackets.
fn words_shown(tab: BrowserTab) -> List<Text> {
  shown = tab.screen().lines()[1..].join(" ").replace("[", "").replace("]", "")
  shown.words().map(word => copy word)
}

test "the printout has the words of the letter, and nothing else" {
  set_time_limit(120s)
  tab = open_tab("/")
  tab.resize(each(600, 1200), 1000)

  // This leaves a toast, which is no business of the seller's.
  tab.click("Close R-9")
  tab.click("Follow-up")
  if each(false, true) { tab.click("Say why documents were sent back") }
  tab.press_in("Copy the text", "enter")
  expect becomes_true(5s, () => tab.count(css(".toast")) == 2)
  copied = (tab.copied() else "").replace("\n- ", "\n")
  expect copied.contains("Tern Freight: Jul–Aug 2026") and tab.is_visible("Log a document")
  expect copied.contains("Every company except Saltmarsh Marine: Nov–Dec 2026")

  tab.set_printing(true)
  expect words_shown(tab) == copied.words().map(word => copy word)
}

test "a letter that was left open overnight is printed with today's date" {
  tab = open_tab("/follow-up")
  expect tab.has_text(css(".letter"), "As of 1 March 2027")
  wait(24h)
  match each("button", "browser's menu") {
    "button" => tab.click("Print")
    else => tab.set_printing(true)
  }

  expect tab.has_text(css(".letter"), "As of 2 March 2027")
}

const five: List<Text> = ["Alder", "Birch", "Cedar", "Dogwood", "Elm"]

// R-1 asks every one of the five for its payroll for 2025, and nothing has arrived.
fn open_five() -> BrowserTab {
  deal = forest(companies_named(five), requests: [payroll_request(1, 13, 24)])
  tab = open_tab("/")
  tab.store(:unsent, "deal", backup.write(deal))
  tab
}

fn log_payroll(tab: BrowserTab, companies: [Text], months: Str) {
  pages.begin_document(tab, "Payslips", "Payroll", companies[0], months)
  for name in companies[1..] { pages.pick_company(tab, name) }
  tab.click("Log it")
}

// The lines and notes of the letter that's open, which have to be copied as they're shown.
fn letter_lines(tab: BrowserTab) -> List<Text> {
  shown = tab.texts(css(".letter :is(li, .note)"))
  tab.click("Copy the text")
  copied = (tab.copied() else "").lines()[4..].map(line => copy line)
  expect copied.filter(line => not line.is_empty() and not line.starts_with("R-"))
    == shown.map(line => if line.starts_with("Note: ") { "  {line}" } else { "- {line}" })
  shown
}

// Goes to the follow-up, and reads all of it.
fn open_letter(tab: BrowserTab) -> List<Text> {
  tab.click("Follow-up")
  letter_lines(tab)
}

test "a request that nobody has answered has one line, and a spreadsheet row for each company" {
  tab = open_five()
  expect open_letter(tab) == ["Every company: Jan–Dec 2025"]
  expect tab.is_visible("60 months missing from 1 request, in 1 line.")
  tab.click("Download a spreadsheet")
  expect tab.downloads()[0].text().lines()[1..].map(row => copy row)
    == five.map(name => "R-1,Payroll records,{name},Jan 2025,Dec 2025,12")
}

test "every company is asked for what's left, and a rejection's note follows that line" {
  tab = open_five()
  log_payroll(tab, five, "Q2 2025")
  expect open_letter(tab) == ["Every company: Jan–Mar 2025, Jul–Dec 2025"]
  expect tab.is_visible("45 months missing from 1 request, in 1 line.")

  tab.click("Documents")
  pages.reject(tab, "Payslips", "It won't open.")
  tab.click("Follow-up")
  tab.click("Say why documents were sent back")
  expect letter_lines(tab)
    == ["Every company: Jan–Dec 2025", "Note: We couldn't accept “Payslips”: It won't open."]
}

test "the companies that differ from most are excepted, and follow if they owe something" {
  tab = open_five()
  log_payroll(tab, ["Alder"], "Jan-Jun 2025")
  log_payroll(tab, ["Cedar"], "2025")
  expect open_letter(tab)
    == ["Every company except Alder, Cedar: Jan–Dec 2025", "Alder: Jul–Dec 2025"]
  expect tab.is_visible("42 months missing from 1 request, in 2 lines.")

  tab.click("Companies")
  pages.correct(tab, "Cedar", "Name", "Cedar, Inc.")
  expect open_letter(tab)
    == ["Every company except Alder; Cedar, Inc.: Jan–Dec 2025", "Alder: Jul–Dec 2025"]
}

test "the names stay until more than half of the deal's companies owe the same" {
  tab = open_five()
  log_payroll(tab, ["Alder"], "Jan-Jun 2025")
  log_payroll(tab, ["Cedar"], "2025")
  log_payroll(tab, ["Elm"], "2025")
  by_name: List<Text> = ["Alder: Jul–Dec 2025", "Birch, Dogwood: Jan–Dec 2025"]
  expect open_letter(tab) == by_name
  pages.remove_company(tab, "Elm")
  expect open_letter(tab) == by_name
  pages.remove_company(tab, "Cedar")
  expect open_letter(tab) == ["Every company except Alder: Jan–Dec 2025", "Alder: Jul–Dec 2025"]
}

test "a reopened request excepts the company that owes nothing, and its own screen has the names" {
  tab = open_five()
  log_payroll(tab, five, "2025")
  tab.click("Close R-1")
  tab.click("Documents")
  pages.choose(tab, "Payslips", "Report missing months…")
  tab.click("Remove: Dogwood")
  tab.type("Months", "Mar 2025")
  tab.type("What's wrong", "March is blank.")
  tab.click("Report them")
  expect open_letter(tab) == ["Every company except Dogwood: Mar 2025"]
  tab.click("R-1")
  expect tab.texts(css(".needed :is(b, small)")) == ["Mar 2025", "Alder, Birch, Cedar, Elm"]
}

test "a request that names them all keeps its names, and so does one company's follow-up" {
  tab = open_five()
  pages.begin_request(tab, "VAT returns", "VAT", "2025", companies: five)
  tab.click("Add it")
  expect open_letter(tab)
    == ["Every company: Jan–Dec 2025", "Alder, Birch, Cedar, Dogwood, Elm: Jan–Dec 2025"]
  tab.type("Ask about", "Birch")
  expect letter_lines(tab) == ["Birch: Jan–Dec 2025", "Birch: Jan–Dec 2025"]
}

test "two companies are every company, but one alone is named" {
  tab = open_five()
  for name in five[2..] { pages.remove_company(tab, name) }
  expect open_letter(tab) == ["Every company: Jan–Dec 2025"]
  tab.type("Ask about", "Birch")
  expect letter_lines(tab) == ["Birch: Jan–Dec 2025"]
  pages.remove_company(tab, "Birch")
  expect open_letter(tab) == ["Alder: Jan–Dec 2025"]
}
