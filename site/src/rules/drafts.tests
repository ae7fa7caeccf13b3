import ./fixtures { ash, extent, payroll_request, today }

test "a subject in other capitals is the same subject, for documents and for waivers" {
  request = Request { ..payroll_request(1, 1, 12), subject: "Löhne" }
  var deal = Deal("Forest")
  deal.put_company(ash)
  deal.put_request(request)
  deal.waive(request.id, extent([ash], 12, 12), "Not yet run", today)

  RequestDraft { ..RequestDraft.of(request), subject: "löhne" }.save(edit deal)
  typed = TypedExtent { companies: [ash.id], months: "Q1 2024" }
  DocumentDraft { name: "Wages", subject: "LÖHNE", extent: typed, received: today }.save(edit deal)
  expect coverage.tally(deal.room, deal.cards[0].request)
    == coverage.Tally { received: 3, waived: 1, missing: 8 }
}
