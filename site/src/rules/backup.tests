import ./coverage
import ./drafts { CompanyDraft, DocumentDraft, Draft, RequestDraft }
import ./entries { TypedExtent }
import ./example
import ./fixtures { ash, today }

test "a backup reads back as the same deal" {
  expect read(write(example.harbourline())) == example.harbourline()
}

test "a file is refused if it's cut short, or its ids or its periods are unsound" {
  text = write(example.harbourline())
  for damaged in [
    "",
    text.first_bytes(500),
    text.replace(`"id":9,"title"`, `"id":8,"title"`),
    text.replace(`"id":2,"name":"Tern`, `"id":1,"name":"Tern`),
    text.replace(`"id":12,"name"`, `"id":1,"name"`),
    text.replace(`"company":5`, `"company":4`),
    text.replace(`"request":9`, `"request":8`),
    text.replace(`"document":12`, `"document":11`),
    text.replace(`"first":24288`, `"first":30000`),
  ] {
    expect damaged != text and read(damaged) is none
  }
}

// The document looks ahead with no tick, and has a report of months that it no longer claims.
const saved_earlier = [
  `{"target":"Forest","room":{"companies":[{"id":1,"name":"Ash","founded":24012}],`,
  `"documents":[{"id":1,"name":"Wages","subject":"Payroll",`,
  `"extent":{"companies":[1],"period":{"first":24324,"last":24335}},"received":"2027-01-05",`,
  `"holes":[{"extent":{"companies":[1],"period":{"first":24318,"last":24319}},"note":"Blank"}]}]},`,
  `"cards":[{"request":{"id":1,"title":"2027","subject":"Payroll","scope":"every_company",`,
  `"period":{"first":24324,"last":24335},"waivers":[]},"stage":"closed"},`,
  `{"request":{"id":2,"title":"2026 and 2027","subject":"Payroll","scope":"every_company",`,
  `"period":{"first":24312,"last":24335},"waivers":[]},"stage":"in_review"}],`,
  `"last_ids":{"company":1,"document":1,"request":2}}`,
].join("")

test "a deal from an earlier version opens with the same stages and the same missing months" {
  deal = read(saved_earlier) else panic("it opens")
  expect deal.cards.map(card => card.stage) == [:closed, :in_review]
  expect deal.cards.map(card => coverage.gaps(deal.room, card.request, ash).text())
    == ["", "Jan–Dec 2026"]
  expect write(deal) == saved_earlier
}

fn new_record(kind: Str, name: Str) -> Draft {
  extent = TypedExtent { companies: [ash.id], months: "2026" }
  match kind {
    "company" => :company(CompanyDraft { name, founded: "Jan 2026" })
    "document" => :document(DocumentDraft { name, subject: "Tax", extent, received: today })
    else => :request(RequestDraft { title: name, subject: "Tax", extent })
  }
}

test "a backup that opens can be added to without a panic, and its own backups open" {
  (kind, was) = each(("company", 5), ("document", 12), ("request", 9))
  last = each(1 << 31, 1 << 53, 1 << 56) - each(3, 2, 1, 0)
  opened = read(write(example.harbourline()).replace("\"{kind}\":{was}", "\"{kind}\":{last}"))
  expect (opened is none) == (last == 1 << 56)
  var deal = opened else return
  for count in 1..=3 {
    draft = new_record(kind, "Number {count}")
    if last + count < 1 << 56 {
      deal = draft.applied_to(deal)
      expect read(write(deal)) == deal
    } else {
      expect draft.applied_to(deal) fails entries.Problem { .. }
    }
  }
}
