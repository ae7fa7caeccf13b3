import ./fixtures { ash, birch, extent, forest, payroll, payroll_request, today }
import ./follow_up { Whom }

test "a subject in other capitals is the same subject, for documents and for waivers" {
  request = Request { ..payroll_request(1, 1, 12), subject: "Löhne" }
  var deal = forest([ash], requests: [request])
  deal.waive(request.id, extent([ash], 12, 12), "Not yet run", today)

  RequestDraft { ..RequestDraft.of(request), subject: "löhne" }.save(edit deal)
  typed = TypedExtent { companies: [ash.id], months: "Q1 2024" }
  DocumentDraft { name: "Wages", subject: "LÖHNE", extent: typed, received: today }.save(edit deal)
  expect coverage.tally(deal.room, deal.cards[0].request)
    == coverage.Tally { received: 3, waived: 1, missing: 8 }
}

test "a subject or a name that's pasted with a no-break space is the same one" {
  (plain, pasted) = ("Bank statements", "Bank\u{a0}statements")
  (asked, logged) = each((plain, pasted), (pasted, plain))
  request = Request { ..payroll_request(1, 1, 12), subject: asked }
  var deal = forest([Company { ..ash, name: "Ash Holdings" }], requests: [request])

  typed = TypedExtent { companies: [ash.id], months: "2024" }
  DocumentDraft { name: "All", subject: logged, extent: typed, received: today }.save(edit deal)
  expect coverage.is_complete(deal.room, deal.cards[0].request)
  expect CompanyDraft { name: "Ash\u{a0}Holdings", founded: "Jan 2001" }.save(
    edit deal
  ) fails Problem { message: "There's already a company with this name." }
}

test "an edit keeps its subject's spelling, if a saved deal has two" {
  subject = each("Bank statements", "Bank\u{a0}statements")
  plain = Request { ..payroll_request(1, 1, 12), subject: "Bank statements" }
  pasted = Request { ..payroll_request(2, 1, 12), subject: "Bank\u{a0}statements" }
  deal = forest([ash], requests: [plain, pasted])
  expect Spellings.of(deal).subject(subject) == subject
}

test "a document needs the tick just when its last month is after its month of receipt" {
  (months, received, needs_tick) = each(
    ("2026", "2026-12-01", false),
    ("2026", "2027-01-01", false),
    ("2026", "2026-11-30", true),
    ("Jan 2027", "2026-12-31", true),
    ("2023 to 2062", "2027-01-09", true),
    ("2026", "0026-12-31", true),
    ("Dec 9999", "9999-12-01", false),
  )
  deal = forest([ash])
  typed = TypedExtent { companies: [ash.id], months }
  draft = DocumentDraft {
    name: "Plan",
    subject: "Budget",
    extent: typed,
    received: time.Date.parse(received),
  }

  expect Draft.document(DocumentDraft { ..draft, looks_ahead: true })
      .applied_to(deal).room.documents.size
    == 1
  if needs_tick {
    expect draft.outlook() == :newly_ahead
    expect Draft.document(draft).applied_to(deal) fails Problem { .. }
  } else {
    expect draft.outlook() == :not_ahead
    expect Draft.document(draft).applied_to(deal).room.documents.size == 1
  }
}

test "a saved document that looks ahead needs a tick only for new months or a new day of receipt" {
  (document, request) = (payroll(1, [ash], 1, 48), payroll_request(1, 1, 48))
  deal = forest([ash, birch], requests: [request], documents: [document])

  draft = DocumentDraft.of(document)
  retyped = TypedExtent { companies: [ash.id, birch.id], months: "2024 to 2027" }
  after = Draft.document(DocumentDraft { ..draft, name: "Plan", extent: retyped }).applied_to(deal)
  expect coverage.is_complete(after.room, request)
  for changed in [
    DocumentDraft { ..draft, received: today.with_day(10) },
    DocumentDraft { ..draft, extent: TypedExtent { ..retyped, months: "2025 to 2027" } },
    DocumentDraft { ..draft, extent: TypedExtent { ..retyped, months: "Jan 2024 to Feb 2027" } },
  ] {
    expect Draft.document(changed).applied_to(deal) fails Problem { .. }
  }
}

// Each word, and whether it's the one that the follow-up uses for the group.
const first_words: List<(Text, Bool)> = [
  ("every", true),
  (" \u{a0}EVERY", true),
  ("Everyday", false),
  ("Not every", false),
]

const second_words: List<(Text, Bool)> = [
  ("company", true), ("CoMPANY", true), ("Companies", false), ("Companyhouse", false),
]

test "the company form refuses just the names that the letter would take for the whole group" {
  original = each(none, some(ash))
  deal = forest([ash])
  (first, is_every) = each(first_words)
  (second, is_company) = each(second_words)
  for gap in [" ", "  ", "\u{a0}", "\t"] {
    for rest in ["", " ", " except Ash", ", Inc.", ": Jan 2025", "."] {
      name = "{first}{gap}{second}{rest}"
      form = Draft.company(CompanyDraft { original, name, founded: "Jan 2001" })
      if is_every and is_company {
        expect form.applied_to(deal) fails Problem { .. }
      } else {
        saved = form.applied_to(deal).room.companies.last() else panic("it has a company")
        line = "{Whom.named([saved]).text()} ".lower_ascii()
        expect not line.starts_with("{Whom.every_company_except([]).text()} ".lower_ascii())
      }
    }
  }
}
