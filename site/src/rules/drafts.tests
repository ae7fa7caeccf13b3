import ./fixtures { ash, extent, payroll_request, today }

test "a subject in other capitals is the same subject, for documents and for waivers" {
  request = Request { ..payroll_request(1, 1, 12), subject: "Löhne" }
  var deal = Deal("Forest")
  deal.put_company(ash)
  deal.put_request(request)
  deal.waive(request.id, extent([ash], 12, 12), "Not yet run", today)

  RequestDraft { ..RequestDraft.of(request), subject: "löhne" }.save(edit deal)
  typed = TypedExtent { companies: [ash.id], months: "Q1 2024" }
  DocumentDraft { name: "Wages", subject: "LÖHNE", extent: typed, received: today }.save(edit deal)
  expect coverage.tally(deal.room, deal.cards[0].request)
    == coverage.Tally { received: 3, waived: 1, missing: 8 }
}

test "a subject or a name that's pasted with a no-break space is the same one" {
  (plain, pasted) = ("Bank statements", "Bank\u{a0}statements")
  (asked, logged) = each((plain, pasted), (pasted, plain))
  var deal = Deal("Forest")
  deal.put_company(Company { ..ash, name: "Ash Holdings" })
  deal.put_request(Request { ..payroll_request(1, 1, 12), subject: asked })

  typed = TypedExtent { companies: [ash.id], months: "2024" }
  DocumentDraft { name: "All", subject: logged, extent: typed, received: today }.save(edit deal)
  expect coverage.is_complete(deal.room, deal.cards[0].request)
  expect CompanyDraft { name: "Ash\u{a0}Holdings", founded: "Jan 2001" }.save(
    edit deal
  ) fails Problem { message: "There's already a company with this name." }
}

test "an edit keeps its subject's spelling, if a saved deal has two" {
  subject = each("Bank statements", "Bank\u{a0}statements")
  var deal = Deal("Forest")
  deal.put_company(ash)
  deal.put_request(Request { ..payroll_request(1, 1, 12), subject: "Bank statements" })
  deal.put_request(Request { ..payroll_request(2, 1, 12), subject: "Bank\u{a0}statements" })
  expect entries.subject(deal, subject) == subject
}
