// What the brief's words mean, for one company in one month. These definitions are for claims, and
// never run. The code in coverage.stet subtracts whole periods, and is proved to agree with them.
import time
import ./card { Card, Stage }
import ./period { Month, year_of }
import ./records { Company, CompanyId, DataRoom, Document, DocumentId, Extent, Request, Waiver }

pub spec fn existed(company: Company, month: Month) -> Bool {
  company.founded <= month and if company.ceased is some(last) { month <= last }
}

pub spec fn is_required(request: Request, company: Company, month: Month) -> Bool {
  is_named = match request.scope {
    :every_company => true
    :only(named) => named.has(company.id)
  }

  is_named and request.period.first <= month <= request.period.last and existed(company, month)
}

pub spec fn includes(extent: Extent, company: Company, month: Month) -> Bool {
  extent.companies.has(company.id) and extent.period.first <= month <= extent.period.last
}

pub spec fn covers(document: Document, company: Company, month: Month) -> Bool {
  document.rejection is none
    and includes(document.extent, company, month)
    and every hole in document.holes { not includes(hole.extent, company, month) }
}

// Whether a document still counts for all that it did before a change.
pub spec fn covers_as_much(document: Document, was: Document) -> Bool {
  document.subject == was.subject and every company: Company {
    every month: Month {
      not covers(was, company, month) or covers(document, company, month)
    }
  }
}

// Whether a month hadn't yet begun on a day.
pub spec fn is_after(month: Month, day: time.Date) -> Bool {
  year_of(month) > day.year or (year_of(month) == day.year and month % 12 + 1 > day.month)
}

pub spec fn counts_for(
  document: Document,
  request: Request,
  company: Company,
  month: Month,
) -> Bool {
  document.subject == request.subject and covers(document, company, month)
}

pub spec fn is_covered(room: DataRoom, request: Request, company: Company, month: Month) -> Bool {
  any document in room.documents {
    document.subject == request.subject and covers(document, company, month)
  }
}

pub spec fn waives(waiver: Waiver, company: Company, month: Month) -> Bool {
  any extent in waiver.extents { includes(extent, company, month) }
}

pub spec fn is_waived(request: Request, company: Company, month: Month) -> Bool {
  any waiver in request.waivers { waives(waiver, company, month) }
}

pub spec fn is_missing(room: DataRoom, request: Request, company: Company, month: Month) -> Bool {
  is_required(request, company, month)
    and not is_covered(room, request, company, month)
    and not is_waived(request, company, month)
}

pub spec fn nothing_is_missing(room: DataRoom, request: Request) -> Bool {
  opaque
  every company in room.companies {
    every month: Month { not is_missing(room, request, company, month) }
  }
}

// Whether a document covers any month that a request requires.
pub spec fn has_answer(room: DataRoom, request: Request) -> Bool {
  opaque
  any company in room.companies {
    any month: Month {
      is_required(request, company, month) and is_covered(room, request, company, month)
    }
  }
}

// What each stage says about a card. A review may begin before everything has arrived.
pub spec fn is_true_of(stage: Stage, room: DataRoom, request: Request) -> Bool {
  match stage {
    :asked => not nothing_is_missing(room, request) and not has_answer(room, request)
    :partly_answered => not nothing_is_missing(room, request) and has_answer(room, request)
    :in_review => nothing_is_missing(room, request) or has_answer(room, request)
    :closed => nothing_is_missing(room, request)
  }
}

// A company is known by its id here, since a change may have given it a new name or new dates.
pub spec fn is_owed(room: DataRoom, request: Request, id: CompanyId, month: Month) -> Bool {
  any company in room.companies {
    company.id == id and is_missing(room, request, company, month)
  }
}

// Whether a change left a month missing that wasn't missing before, whatever else it filled.
pub spec fn has_lost_a_month(
  room: DataRoom,
  request: Request,
  earlier_room: DataRoom,
  earlier_request: Request,
) -> Bool {
  opaque
  any company in room.companies {
    any month: Month {
      is_missing(room, request, company, month)
        and not is_owed(earlier_room, earlier_request, company.id, month)
    }
  }
}

pub spec fn was_required(room: DataRoom, request: Request, id: CompanyId, month: Month) -> Bool {
  any company in room.companies { company.id == id and is_required(request, company, month) }
}

// A document is known by its id, since a change may have corrected it.
pub spec fn still_counts(
  id: DocumentId,
  room: DataRoom,
  request: Request,
  company: Company,
  month: Month,
) -> Bool {
  any document in room.documents {
    document.id == id and counts_for(document, request, company, month)
  }
}

// Whether a review from before a change no longer vouches for a request, complete though it may be.
pub spec fn needs_new_review(
  room: DataRoom,
  request: Request,
  earlier_room: DataRoom,
  earlier_request: Request,
) -> Bool {
  opaque
  request.subject != earlier_request.subject or any company in room.companies {
    any month: Month {
      is_new = not was_required(earlier_room, earlier_request, company.id, month)
      lost_a_document = any was in earlier_room.documents {
        counts_for(was, request, company, month)
          and not still_counts(was.id, room, request, company, month)
      }

      lost_a_waiver = any waiver in earlier_request.waivers {
        waives(waiver, company, month) and not request.waivers.has(waiver)
      }

      is_required(request, company, month) and (is_new or lost_a_document or lost_a_waiver)
    }
  }
}

// Where a card belongs after any change but a move. `was` and `earlier` are from before the change.
pub spec fn stage_after(was: Card, earlier: DataRoom, room: DataRoom, request: Request) -> Stage {
  if nothing_is_missing(room, request) {
    stays_closed =
      was.stage == :closed and not needs_new_review(room, request, earlier, was.request)
    if stays_closed { :closed } else { :in_review }
  } else if not has_answer(room, request) {
    :asked
  } else if was.stage == :in_review and not has_lost_a_month(room, request, earlier, was.request) {
    :in_review
  } else {
    :partly_answered
  }
}

// Whether a change takes a card out of Closed or out of review.
pub spec fn is_sent_back(was: Card, earlier: DataRoom, room: DataRoom, request: Request) -> Bool {
  was.stage is :in_review | :closed and stage_after(was, earlier, room, request) != was.stage
}

// The companies are the same, and so are the documents, apart from any that came afterward.
pub spec fn has_grown(room: DataRoom, earlier: DataRoom) -> Bool {
  identical(room.companies, earlier.companies)
    and every document in earlier.documents { room.documents.has(document) }
}

pub proof fn more_documents_lose_nothing(room: DataRoom, earlier: DataRoom, request: Request) {
  require has_grown(room, earlier)
  claim not has_lost_a_month(room, request, earlier, request)
  claim not needs_new_review(room, request, earlier, request)
  claim if has_answer(earlier, request) { has_answer(room, request) }
  claim if nothing_is_missing(earlier, request) { nothing_is_missing(room, request) }
}

// Two lots of documents leave a card in the same stage, whether they're added together or in turn.
pub proof fn together_is_in_turn(was: Card, first: DataRoom, second: DataRoom, third: DataRoom) {
  require has_grown(second, first) and has_grown(third, second)
  require is_true_of(was.stage, first, was.request)
  claim stage_after(was, first, third, was.request) == stage_after(
    Card { ..was, stage: stage_after(was, first, second, was.request) },
    second,
    third,
    was.request,
  )

  more_documents_lose_nothing(second, first, was.request)
  more_documents_lose_nothing(third, second, was.request)
  more_documents_lose_nothing(third, first, was.request)
}
