import test_tabs { BrowserTab, open_tab }
import ../rules/backup
import ../rules/deal { Deal }
import ../rules/fixtures { ash, birch, payroll, payroll_request }
import ../rules/records { Hole }

with test_tabs

// All that the page says about a deal that has one request and one document.
fn everything_shown(tab: BrowserTab, deal: Deal) -> List<Text> {
  tab.store(:unsent, "deal", backup.write(deal))
  var shown = List<Text>()
  for link in ["Companies", "Documents", "Follow-up", "Board", "Payroll records"] {
    tab.click(link)
    if link == "Follow-up" { tab.click("Say why documents were sent back") }
    if link == "Payroll records" { tab.click("Actions for Payroll 1") }
    shown.push(tab.screen())
  }

  tab.press("escape")
  shown
}

fn with_reports(document: Document, extents: [Extent]) -> Deal {
  var deal = Deal("Forest")
  for company in [ash, birch] { deal.put_company(company) }
  deal.put_request(payroll_request(1, 1, 12))
  deal.put_document(Document {
    ..document,
    holes: extents.map(it => Hole { extent: it, note: "Blank." }),
  })

  deal
}

test "every screen reads as if only what a document now claims had been reported" {
  set_time_limit(120s)
  (claimed, reported): (List<Company>, List<Company>) =
    each(([ash], [ash, birch]), ([ash, birch], [birch]), ([ash], [birch]))

  // The report is of June to August.
  (first, last) = each((4, 5), (4, 6), (7, 7), (8, 12), (9, 12))
  document = payroll(1, claimed, first, last)
  both = reported.filter(company => claimed.has(company))
  (from, to) = (max(first, 6), min(last, 8))
  left: List<Extent> = if both.is_empty() or from > to {
    []
  } else {
    [fixtures.extent(both, from, to)]
  }

  tab = open_tab("/")
  shown = everything_shown(tab, with_reports(document, [fixtures.extent(reported, 6, 8)]))
  expect shown == everything_shown(tab, with_reports(document, left))
  expect shown.count(screen => screen.contains("Blank.")) == if left.is_empty() { 0 } else { 3 }
}
