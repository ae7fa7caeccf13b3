// Reads all that every screen says about a deal, and compares it with what's said of a plainer one.
import test_tabs { BrowserTab, open_tab }
import ../rules/backup
import ../rules/deal { Deal }
import ../rules/fixtures { ash, birch, cedar, forest, payroll, payroll_request }
import ../rules/records { Company, Document, Extent, Hole }

with test_tabs

// All that the page says about a deal that has one request and one document.
fn everything_shown(tab: BrowserTab, deal: Deal) -> List<Text> {
  tab.store(:unsent, "deal", backup.write(deal))
  var shown = List<Text>()
  for link in ["Companies", "Documents", "Follow-up", "Board", "Payroll records"] {
    tab.click(link)
    if link == "Follow-up" { tab.click("Say why documents were sent back") }
    if link == "Payroll records" { tab.click("Actions for Payroll 1") }
    shown.push(tab.screen())
  }

  tab.press("escape")
  shown
}

fn with_reports(document: Document, extents: [Extent]) -> Deal {
  torn = Document { ..document, holes: extents.map(it => Hole { extent: it, note: "Blank." }) }
  forest([ash, birch], requests: [payroll_request(1, 1, 12)], documents: [torn])
}

test "every screen reads as if only what a document now claims had been reported" {
  set_time_limit(120s)
  (claimed, reported): (List<Company>, List<Company>) =
    each(([ash], [ash, birch]), ([ash, birch], [birch]), ([ash], [birch]))

  // The report is of June to August.
  (first, last) = each((4, 5), (4, 6), (7, 7), (8, 12), (9, 12))
  document = payroll(1, claimed, first, last)
  both = reported.filter(company => claimed.has(company))
  (from, to) = (max(first, 6), min(last, 8))
  left: List<Extent> = if both.is_empty() or from > to {
    []
  } else {
    [fixtures.extent(both, from, to)]
  }

  tab = open_tab("/")
  shown = everything_shown(tab, with_reports(document, [fixtures.extent(reported, 6, 8)]))
  expect shown == everything_shown(tab, with_reports(document, left))
  expect shown.count(screen => screen.contains("Blank.")) == if left.is_empty() { 0 } else { 3 }
}

// All that the page says about Ash, Birch and Cedar, if one of them has a comma in its name. Its
// lists are of all three, or of the first two.
fn shown_with_comma(tab: BrowserTab, name: Str) -> Text {
  var deal = forest([ash, birch, cedar].map(it => {
    if it.name == name { Company { ..it, name: "{name}, Inc." } } else { it }
  }))

  tab.store(:unsent, "deal", backup.write(deal))
  tab.click("Board")
  first_steps = tab.screen()
  deal.put_request(payroll_request(1, 6, 9))
  hole = Hole { extent: fixtures.extent([ash, birch], 7, 7), note: "Blank." }
  deal.put_document(Document { ..payroll(1, [ash, birch, cedar], 6, 9), holes: [hole] })
  first_steps + everything_shown(tab, deal).join("\n")
}

test "on every screen, a list of companies has semicolons just when one of its names has a comma" {
  set_time_limit(120s)
  (name, three, two) = each(
    ("Ash", "Ash, Inc.; Birch; Cedar", "Ash, Inc.; Birch"),
    ("Birch", "Ash; Birch, Inc.; Cedar", "Ash; Birch, Inc."),
    ("Cedar", "Ash; Birch; Cedar, Inc.", "Ash, Birch"),
  )
  tab = open_tab("/")
  plain = shown_with_comma(tab, "").replace("Ash, Birch, Cedar", "<3>").replace("Ash, Birch", "<2>")
  expect plain.contains("<3>") and plain.contains("<2>")
  expect shown_with_comma(tab, name)
    == plain.replace(name, "{name}, Inc.").replace("<3>", three).replace("<2>", two)
}
