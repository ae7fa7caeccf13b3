import ./deal { Deal }
import ./fixtures { ash, birch, cedar, extent, payroll, payroll_request, today }
import ./records { Company, Hole, Request }

const heading = Heading { target: "Forest", day: today }

// Ash and Birch both lack June and the last quarter. R-2 is complete, and nothing has come for R-3.
fn scrappy() -> Deal {
  var deal = Deal("Forest")
  for company in [ash, birch, cedar] { deal.put_company(company) }
  deal.put_request(Request { ..payroll_request(3, 1, 15), title: "Tax returns", subject: "Tax" })
  deal.put_request(payroll_request(1, 1, 12))
  deal.put_request(payroll_request(2, 1, 2))
  hole = Hole { extent: extent([ash, birch], 6, 6), note: "June is blank" }
  deal.put_document(Document { ..payroll(1, [ash, birch, cedar], 1, 9), holes: [hole] })
  deal.put_document(Document { ..payroll(2, [birch], 10, 12), rejection: "It won't open" })
  deal.put_document(Document { ..payroll(3, [ash], 1, 2), rejection: "A duplicate" })
  deal
}

test "a letter names the gaps, and companies with the same gaps share a line" {
  deal = scrappy()
  expect text(heading, follow_up.items(deal, deal.room.companies), []) == """
    Forest: outstanding documents

    As of 9 January 2027, we still need the following. Each range includes its first and last month.

    R-1 Payroll records
    - Ash, Birch: Jun 2024, Oct–Dec 2024

    R-3 Tax returns
    - Ash: Jan 2024 – Mar 2025
    - Birch: Apr 2024 – Mar 2025
    - Cedar: Jan–Sep 2024
    """
}

test "a fault is explained only to those who are asked for its months" {
  deal = scrappy()
  incomplete = "“Payroll 1” is incomplete: June is blank"
  rejected = "We couldn't accept “Payroll 2”: It won't open"
  expect reasons(follow_up.items(deal, [birch])[0], deal.room.documents) == [incomplete, rejected]
  expect reasons(follow_up.items(deal, [ash])[0], deal.room.documents) == [incomplete]
  expect reasons(follow_up.items(deal, [ash])[1], deal.room.documents).is_empty()
}

test "the spreadsheet has a row for each company's each gap" {
  expect spreadsheet(follow_up.items(scrappy(), [birch, cedar])).lines() == [
    "Request,Title,Company,First month,Last month,Months",
    "R-1,Payroll records,Birch,Jun 2024,Jun 2024,1",
    "R-1,Payroll records,Birch,Oct 2024,Dec 2024,3",
    "R-3,Tax returns,Birch,Apr 2024,Mar 2025,12",
    "R-3,Tax returns,Cedar,Jan 2024,Sep 2024,9",
  ]
}

test "the spreadsheet has the mark that tells Excel how to read its accents" {
  var deal = scrappy()
  deal.put_company(Company { ..cedar, name: "Cèdre Société" })
  sheet = spreadsheet(follow_up.items(deal, deal.room.companies))
  expect sheet.starts_with("\u{feff}Request,") and sheet.contains(",Cèdre Société,")
}
