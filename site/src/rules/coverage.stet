// Subtracts what has arrived, and what has been waived, from what was requested.
import ./meaning
import ./months { Months }
import ./period { Month, Period }
import ./records { Company, CompanyId, DataRoom, Document, Extent, Request, Waiver }

pub fn required(request: Request, company: Company) -> Months {
  claim every month: Month {
    result.has(month) == meaning.is_required(request, company, month)
  }

  if not request.scope.has(company.id) { return Months.of(none) }
  first = max(request.period.first, company.founded)
  last = min(request.period.last, company.ceased else request.period.last)
  Months.of(Period.between(first, last))
}

fn months_in(extent: Extent, company: CompanyId) -> Months {
  claim every month: Month { result.has(month) == extent.has(company, month) }

  Months.of(if extent.companies.has(company) { extent.period } else { none })
}

pub fn covered_by(document: Document, company: Company) -> Months {
  claim every month: Month {
    result.has(month) == meaning.covers(document, company, month)
  }

  claim if document.rejection is not none {
    every month: Month { not result.has(month) }
  }

  if document.rejection is not none { return Months.of(none) }
  var covered = months_in(document.extent, company.id)
  for hole in document.holes { covered = covered.minus(months_in(hole.extent, company.id)) }

  covered
}

// The required months that no document covers, including any that have been waived.
pub fn uncovered(room: DataRoom, request: Request, company: Company) -> Months {
  claim every month: Month {
    result.has(month)
      == (meaning.is_required(request, company, month)
        and not meaning.is_covered(room, request, company, month))
  }

  var left = required(request, company)
  for document in room.documents {
    if document.subject == request.subject and document.extent.companies.has(company.id) {
      left = left.minus(covered_by(document, company))
    }
  }

  left
}

fn after_waiver(take months: Months, waiver: Waiver, company: Company) -> Months {
  claim every month: Month {
    result.has(month) == (old months.has(month) and not meaning.waives(waiver, company, month))
  }

  var left = months
  for extent in waiver.extents { left = left.minus(months_in(extent, company.id)) }

  left
}

// The months that the company still owes.
pub fn gaps(room: DataRoom, request: Request, company: Company) -> Months {
  claim every month: Month {
    result.has(month) == meaning.is_missing(room, request, company, month)
  }

  var left = uncovered(room, request, company)
  for waiver in request.waivers { left = after_waiver(left, waiver, company) }

  left
}

// The parts of `extent` that are missing.
pub fn gaps_within(room: DataRoom, request: Request, extent: Extent) -> List<Extent> {
  claim every id: CompanyId {
    every month: Month {
      result.any(gap => gap.has(id, month))
        == (extent.has(id, month) and any company in room.companies {
          company.id == id and meaning.is_missing(room, request, company, month)
        })
    }
  }

  room.companies.flat_map(company => company_gaps_within(room, request, company, extent))
}

fn company_gaps_within(
  room: DataRoom,
  request: Request,
  company: Company,
  extent: Extent,
) -> List<Extent> {
  claim every id: CompanyId {
    every month: Month {
      result.any(gap => gap.has(id, month))
        == (company.id == id
          and extent.has(id, month)
          and meaning.is_missing(room, request, company, month))
    }
  }

  if not extent.companies.has(company.id) { return [] }
  missing = gaps(room, request, company).within(extent.period)
  missing.periods.map(period => Extent { companies: [company.id], period })
}

pub fn is_complete(room: DataRoom, request: Request) -> Bool {
  claim result == meaning.nothing_is_missing(room, request)

  room.companies.all(company => gaps(room, request, company).is_empty())
}

pub fn has_answer(room: DataRoom, request: Request) -> Bool {
  claim result == meaning.has_answer(room, request)

  room.documents.any(document => serves(room, document, request))
}

// Whether a change left a month missing that wasn't before. Counts can't tell, since the same
// change may have filled other months.
pub fn has_lost_a_month(
  room: DataRoom,
  request: Request,
  earlier_room: DataRoom,
  earlier_request: Request,
) -> Bool {
  claim result == meaning.has_lost_a_month(room, request, earlier_room, earlier_request)

  now = narrowed_to(room, request.subject)
  earlier = narrowed_to(earlier_room, earlier_request.subject)

  // Most changes are on another subject, and a preview asks this of every card at each key.
  if request == earlier_request and now == earlier { return false }
  room.companies.any(company => {
    not without_owed(gaps(now, request, company), earlier, earlier_request, company.id).is_empty()
  })
}

fn without_owed(take months: Months, room: DataRoom, request: Request, id: CompanyId) -> Months {
  claim every month: Month {
    result.has(month) == (old months.has(month) and not meaning.is_owed(room, request, id, month))
  }

  var left = months
  for company in room.companies {
    if company.id == id { left = left.minus(gaps(room, request, company)) }
  }

  left
}

// Counts of months, in which each company's count separately. A month that was waived and then
// arrived anyway counts as received.
pub data Tally { received: Int = 0, waived: Int = 0, missing: Int = 0 }

pub fn Tally.required(self) -> Int { @received + @waived + @missing }

pub fn total(tallies: [Tally]) -> Tally {
  Tally {
    received: tallies.sum(it => it.received),
    waived: tallies.sum(it => it.waived),
    missing: tallies.sum(it => it.missing),
  }
}

pub fn company_tally(room: DataRoom, request: Request, company: Company) -> Tally {
  not_received = uncovered(room, request, company).count()
  missing = gaps(room, request, company).count()
  received = required(request, company).count() - not_received
  Tally { received, waived: not_received - missing, missing }
}

pub fn tally(room: DataRoom, request: Request) -> Tally {
  narrowed = narrowed_to(room, request.subject)
  total(room.companies.map(company => company_tally(narrowed, request, company)))
}

// Leaves out the documents on other subjects, so that they aren't searched again for each company.
pub fn narrowed_to(room: DataRoom, subject: Str) -> DataRoom {
  claim identical(result.companies, room.companies)
  claim every request: Request {
    every company: Company {
      every month: Month {
        if request.subject == subject {
          meaning.is_covered(result, request, company, month)
            == meaning.is_covered(room, request, company, month)
        }
      }
    }
  }

  DataRoom {
    companies: room.companies,
    documents: room.documents.filter(it => it.subject == subject),
  }
}

// Whether a document covers any month that a request requires.
pub fn serves(room: DataRoom, document: Document, request: Request) -> Bool {
  claim result
    == (document.subject == request.subject and any company in room.companies {
      any month: Month {
        meaning.is_required(request, company, month) and meaning.covers(document, company, month)
      }
    })

  document.subject == request.subject and room.companies.any(company => {
    required(request, company).overlaps(covered_by(document, company))
  })
}

// Whether a document would serve a request, if it had no faults.
pub fn was_offered_for(room: DataRoom, document: Document, request: Request) -> Bool {
  document.subject == request.subject
    and serves(room, Document { ..document, holes: [], rejection: none }, request)
}
