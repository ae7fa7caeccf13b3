import ./deal { Deal }
import ./fixtures { ash, birch, cedar, extent, forest, payroll, payroll_request, today }
import ./records { Company, CompanyId, Hole, Request, RequestId }

const heading = Heading { target: "Forest", day: today }

// Ash and Birch both lack June and the last quarter. R-2 is complete, and nothing has come for R-3.
fn scrappy() -> Deal {
  var deal = forest([ash, birch, cedar])
  deal.put_request(Request { ..payroll_request(3, 1, 15), title: "Tax returns", subject: "Tax" })
  deal.put_request(payroll_request(1, 1, 12))
  deal.put_request(payroll_request(2, 1, 2))
  hole = Hole { extent: extent([ash, birch], 6, 6), note: "June is blank" }
  deal.put_document(Document { ..payroll(1, [ash, birch, cedar], 1, 9), holes: [hole] })
  deal.put_document(Document { ..payroll(2, [birch], 10, 12), rejection: "It won't open" })
  deal.put_document(Document { ..payroll(3, [ash], 1, 2), rejection: "A duplicate" })
  deal
}

test "a letter names the gaps, and companies with the same gaps share a line" {
  deal = scrappy()
  expect text(heading, follow_up.items(deal, deal.room.companies), []) == """
    Forest: outstanding documents

    As of 9 January 2027, we still need the following. Each range includes its first and last month.

    R-1 Payroll records
    - Every company except Cedar: Jun 2024, Oct–Dec 2024

    R-3 Tax returns
    - Ash: Jan 2024 – Mar 2025
    - Birch: Apr 2024 – Mar 2025
    - Cedar: Jan–Sep 2024
    """
}

// Three companies that are there for all of 2024.
const old_firms: List<Company> = [
  ash,
  Company { ..ash, id: CompanyId(4), name: "Damson" },
  Company { ..ash, id: CompanyId(5), name: "Elder" },
]

// Nothing has arrived for R-1, which asks every company for some months of 2024.
fn unanswered(companies: [Company], first: Int, last: Int) -> Deal {
  forest(companies, requests: [payroll_request(1, first, last)])
}

fn bullets_in(deal: Deal) -> List<Text> {
  letter = text(heading, follow_up.items(deal, deal.room.companies), [])
  letter.lines().filter_map(line => copy try line.strip_prefix("- "))
}

test "with nothing received, no company is asked for months in which it didn't exist" {
  expect bullets_in(unanswered(old_firms, 1, 12)) == ["Every company: Jan–Dec 2024"]
  expect bullets_in(unanswered([birch, cedar] + old_firms, 1, 12)) == [
    "Every company except Birch, Cedar: Jan–Dec 2024",
    "Birch: Apr–Dec 2024",
    "Cedar: Jan–Sep 2024",
  ]

  // Birch existed in none of these months, and still counts as one of the group.
  expect bullets_in(unanswered([ash, birch, cedar], 1, 3))
    == ["Every company except Birch: Jan–Mar 2024"]
  expect bullets_in(unanswered([ash, birch], 1, 3)) == ["Ash: Jan–Mar 2024"]

  // Here it's most of the group that began late.
  late = old_firms.map(it => Company { ..it, founded: birch.founded })
  expect bullets_in(unanswered(late, 1, 12)) == ["Every company: Apr–Dec 2024"]
  expect bullets_in(unanswered([cedar] + late, 1, 12))
    == ["Every company except Cedar: Apr–Dec 2024", "Cedar: Jan–Sep 2024"]
}

test "with nothing received, no company is asked for months that were waived" {
  var deal = unanswered(old_firms, 1, 12)
  deal.waive(RequestId(1), extent([ash], 1, 3), "Dormant", today)
  expect bullets_in(deal) == ["Every company except Ash: Jan–Dec 2024", "Ash: Apr–Dec 2024"]
  deal.waive(RequestId(1), extent(old_firms, 1, 3), "Too old", today)
  expect bullets_in(deal) == ["Every company: Apr–Dec 2024"]
}

test "a company that owes more than the rest is excepted, and the spreadsheet keeps its order" {
  var deal = unanswered(old_firms, 1, 12)
  deal.put_document(payroll(1, old_firms[1..], 1, 9))
  expect bullets_in(deal) == ["Every company except Ash: Oct–Dec 2024", "Ash: Jan–Dec 2024"]
  expect spreadsheet(follow_up.items(deal, deal.room.companies)).lines()[1..] == [
    "R-1,Payroll records,Ash,Jan 2024,Dec 2024,12",
    "R-1,Payroll records,Damson,Oct 2024,Dec 2024,3",
    "R-1,Payroll records,Elder,Oct 2024,Dec 2024,3",
  ]
}

test "if most companies owe nothing, the one that does is named" {
  var deal = unanswered(old_firms, 1, 12)
  deal.put_document(payroll(1, old_firms[1..], 1, 12))
  expect bullets_in(deal) == ["Ash: Jan–Dec 2024"]
}

test "a fault is explained only to those who are asked for its months" {
  deal = scrappy()
  incomplete = "“Payroll 1” is incomplete: June is blank"
  rejected = "We couldn't accept “Payroll 2”: It won't open"
  expect reasons(follow_up.items(deal, [birch])[0], deal.room.documents) == [incomplete, rejected]
  expect reasons(follow_up.items(deal, [ash])[0], deal.room.documents) == [incomplete]
  expect reasons(follow_up.items(deal, [ash])[1], deal.room.documents).is_empty()
}

test "the spreadsheet has a row for each company's each gap" {
  expect spreadsheet(follow_up.items(scrappy(), [birch, cedar])).lines() == [
    "Request,Title,Company,First month,Last month,Months",
    "R-1,Payroll records,Birch,Jun 2024,Jun 2024,1",
    "R-1,Payroll records,Birch,Oct 2024,Dec 2024,3",
    "R-3,Tax returns,Birch,Apr 2024,Mar 2025,12",
    "R-3,Tax returns,Cedar,Jan 2024,Sep 2024,9",
  ]
}

test "the spreadsheet has the mark that tells Excel how to read its accents" {
  var deal = scrappy()
  deal.put_company(Company { ..cedar, name: "Cèdre Société" })
  sheet = spreadsheet(follow_up.items(deal, deal.room.companies))
  expect sheet.starts_with("\u{feff}Request,") and sheet.contains(",Cèdre Société,")
}
