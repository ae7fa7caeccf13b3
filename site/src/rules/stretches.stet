// Cuts a company's row of a request into the blocks that the page draws.
import ./coverage
import ./period { Month, Period }
import ./records { Company, DataRoom, Document, DocumentId, Request }

// A month that's `sent_back` is missing, though a document once claimed to have it.
pub table Status | label: Str {
  received       | "Received"
  waived         | "Waived"
  missing        | "Missing"
  sent_back      | "Sent back"
  not_existing   | "Didn't exist"
}

// Months that are alike. `documents` are those that cover them, or else those that failed to.
pub data Stretch { period: Period, status: Status, documents: List<DocumentId> }

// The stretches follow one another, and fill the request's period.
pub fn of(room: DataRoom, request: Request, company: Company) -> List<Stretch> {
  offered = room.documents.filter(
    it => it.subject == request.subject and it.extent.companies.has(company.id)
  )
  covered = offered.map(it => (it.id, coverage.covered_by(it, company)))
  required = coverage.required(request, company)
  gaps = coverage.gaps(room, request, company)
  edges = required.periods
    + gaps.periods
    + offered.map(it => it.extent.period)
    + covered.flat_map(((_, months)) => months.periods)

  var found = List<Stretch>()
  for period in split(request.period, edges) {
    month = period.first
    covering = covered.filter(((_, months)) => months.has(month)).map(((id, _)) => id)
    claiming = offered.filter(it => it.extent.period.has(month)).map(it => it.id)
    status = status_of(
      required.has(month),
      gaps.has(month),
      not covering.is_empty(),
      not claiming.is_empty(),
    )
    documents: List<DocumentId> = match status {
      :received => covering
      :sent_back => claiming
      else => []
    }

    extend(edit found, Stretch { period, status, documents })
  }

  found
}

table status_of(is_required: Bool, is_gap: Bool, is_covered: Bool, is_claimed: Bool) -> Status {
  false | _     | _     | _     => :not_existing
  true  | true  | _     | true  => :sent_back
  true  | true  | _     | false => :missing
  true  | false | true  | _     => :received
  true  | false | false | _     => :waived
}

// Cuts `whole` wherever one of `others` begins or ends.
fn split(whole: Period, others: [Period]) -> List<Period> {
  cuts = others.flat_map(other => [Int(other.first), other.last + 1]).sorted()
  var parts = List<Period>(), first = whole.first
  for cut in cuts {
    if not first < cut <= whole.last { continue }
    parts.push(Period { first, last: cut - 1 })
    first = cut
  }

  parts + [Period { first, last: whole.last }]
}

fn extend(edit stretches: List<Stretch>, take next: Stretch) {
  if edit stretches.last() is some(last)
      and last.status == next.status
      and last.documents == next.documents {
    last.period = Period { first: last.period.first, last: next.period.last }
  } else {
    stretches.push(next)
  }
}
