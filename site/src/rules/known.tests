import ./fixtures { ash, birch, cedar, forest, payroll, payroll_request }

fn deal_with(documents: List<Document>) -> Deal {
  forest([ash, birch], requests: [payroll_request(1, 1, 12)], documents: documents)
}

// What the deal says differently, or "unknown".
fn compared(deal: Deal, row: SheetRow, topic: Topic = :documents) -> Text {
  found = differences(row, keyed_records(deal, topic), deal.room, Roster.of(deal.room.companies))
  (found else return "unknown").map(it => "{it.column.label}: {it.text}").join(", ")
}

test "a document is known by its Ref, or by its name where either side has none" {
  deal = deal_with([Document { ..payroll(1, [ash], 1, 3), ref: "A 3.1" }, payroll(2, [ash], 4, 6)])
  (ref, name, answer) = each(
    (" a  3.1", "PAYROLL\u{a0}1 ", ""),
    ("A 3.1", "", ""),
    ("A 3.1", "Payroll 2", "Name: Payroll 1"),
    ("A 3.10", "Payroll 1", "unknown"),
    ("", "payroll 1", ""),
    ("9", "payroll 2", ""),
    ("", "Payroll 3", "unknown"),
    ("", "", "unknown"),
  )
  expect compared(deal, SheetRow { number: 2, ref, name }) == answer
}

test "a known row differs only in the cells that are filled in, by what they mean" {
  deal = deal_with([payroll(1, [ash, birch, cedar], 3, 3)])
  row = SheetRow { number: 2, name: "Payroll 1" }
  for companies in ["birch; ASH", "Every company"] {
    expect compared(deal, SheetRow { ..row, subject: "payroll", companies, months: "Mar-24" }) == ""
  }

  for (companies, months) in [("Ash", "2024"), ("Ash; Birch; Oak", "soon")] {
    expect compared(deal, SheetRow { ..row, subject: "Tax", companies, months })
      == "Subject: Payroll, Companies: Ash, Birch, Months: Mar 2024"
  }
}

test "a row is compared with the likest of several documents that have its name" {
  first = payroll(1, [ash], 1, 3)
  deal =
    deal_with([first, Document { ..payroll(2, [ash], 1, 3), name: first.name, subject: "Tax" }])
  expect compared(deal, SheetRow { number: 2, name: first.name, subject: each("Payroll", "Tax") })
    == ""
}

test "a request is known by its title, and a list of companies isn't every company" {
  row = SheetRow { number: 2, name: "payroll  RECORDS", companies: "every company" }
  expect compared(deal_with([]), row, topic: :requests) == ""
  expect compared(deal_with([]), SheetRow { ..row, companies: "Ash; Birch" }, topic: :requests)
    == "Companies: Every company"
  expect compared(deal_with([]), row) == "unknown"
}
