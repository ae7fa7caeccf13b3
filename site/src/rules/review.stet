// Decides whether a change has overtaken the review that closed a card.
import ./coverage
import ./meaning
import ./period { Month }
import ./records { Company, DataRoom, Document, Request, Waiver }

pub fn is_outdated(
  room: DataRoom,
  request: Request,
  earlier_room: DataRoom,
  earlier_request: Request,
) -> Bool {
  claim result == meaning.needs_new_review(room, request, earlier_room, earlier_request)

  if request.subject != earlier_request.subject { return true }
  changed = changed_documents(room, earlier_room, request.subject)
  withdrawn = earlier_request.waivers.filter(waiver => not request.waivers.has(waiver))
  room.companies.any(company => {
    requires_more(request, company, earlier_room, earlier_request)
      or changed.any(was => stopped_counting(was, room, request, company))
      or withdrawn.any(waiver => applies(waiver, request, company))
  })
}

// The earlier documents on a subject that may have been changed or deleted. A preview asks this of
// each closed card at each key, so a document is looked for only where one change could leave it.
fn changed_documents(room: DataRoom, earlier_room: DataRoom, subject: Str) -> List<Document> {
  claim every was in result { was.subject == subject and earlier_room.documents.has(was) }
  claim every was in earlier_room.documents {
    was.subject != subject or room.documents.has(was) or result.has(was)
  }

  var changed = List<Document>()
  for at, was in earlier_room.documents {
    if was.subject != subject { continue }
    if room.documents.get(at) != was and room.documents.get(at - 1) != was { changed.push(was) }
  }

  changed
}

fn requires_more(
  request: Request,
  company: Company,
  earlier_room: DataRoom,
  earlier_request: Request,
) -> Bool {
  claim result == any month: Month {
    meaning.is_required(request, company, month)
      and not meaning.was_required(earlier_room, earlier_request, company.id, month)
  }

  var added = coverage.required(request, company)
  for done, was in earlier_room.companies {
    invariant every month: Month {
      added.has(month)
        == (meaning.is_required(request, company, month)
          and not any it in earlier_room.companies[..done] {
            it.id == company.id and meaning.is_required(earlier_request, it, month)
          })
    }

    if was.id == company.id { added = added.minus(coverage.required(earlier_request, was)) }
  }

  not added.is_empty()
}

fn stopped_counting(was: Document, room: DataRoom, request: Request, company: Company) -> Bool {
  claim result == any month: Month {
    meaning.is_required(request, company, month)
      and meaning.covers(was, company, month)
      and not meaning.still_counts(was.id, room, request, company, month)
  }

  var lost = coverage.covered_by(was, company)
  for done, now in room.documents {
    invariant every month: Month {
      lost.has(month)
        == (meaning.covers(was, company, month) and not any it in room.documents[..done] {
          it.id == was.id and meaning.counts_for(it, request, company, month)
        })
    }

    if now.id == was.id and now.subject == request.subject {
      lost = lost.minus(coverage.covered_by(now, company))
    }
  }

  lost.overlaps(coverage.required(request, company))
}

fn applies(waiver: Waiver, request: Request, company: Company) -> Bool {
  claim result == any month: Month {
    meaning.is_required(request, company, month) and meaning.waives(waiver, company, month)
  }

  required = coverage.required(request, company)
  waiver.extents.any(
    it => it.companies.has(company.id) and not required.within(it.period).is_empty()
  )
}
