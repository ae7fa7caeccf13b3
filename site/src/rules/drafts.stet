// What each form holds while it's being filled in, and what it does to the deal when it's saved.
import time
import ./coverage
import ./deal { Deal }
import ./entries { Problem, TypedExtent }
import ./meaning
import ./period { Month, month_text }
import ./records { Company, CompanyId, Document, DocumentId, Extent, Hole, Request, RequestId }

// A draft whose `id` is none is of something new.
pub data DocumentDraft {
  id: DocumentId? = none,
  name: Text = "",
  subject: Text = "",
  extent: TypedExtent = TypedExtent {},
  received: time.Date?,
}

pub data HoleDraft { id: DocumentId, extent: TypedExtent, note: Text = "" }
pub data RejectionDraft { id: DocumentId, reason: Text = "" }

pub data RequestDraft {
  id: RequestId? = none,
  title: Text = "",
  subject: Text = "",
  is_of_every_company: Bool = true,
  extent: TypedExtent = TypedExtent {},
}

pub data WaiverDraft { id: RequestId, extent: TypedExtent, reason: Text = "", today: time.Date }

pub data CompanyDraft {
  id: CompanyId? = none,
  name: Text = "",
  founded: Text = "",
  ceased: Text = "",
}

// A new deal takes the place of the one that's open.
pub data DealDraft { target: Text = "", is_new: Bool = false }

pub type Draft =
  | document(DocumentDraft)
  | hole(HoleDraft)
  | rejection(RejectionDraft)
  | request(RequestDraft)
  | waiver(WaiverDraft)
  | company(CompanyDraft)
  | deal(DealDraft)

// Returns the deal as it would be with this draft saved, or fails with what's wrong.
pub fn Draft.applied_to(self, take deal: Deal) -> Deal fails Problem {
  // No form closes a card.
  claim if succeeds {
    every card in result.cards {
      card.stage != :closed or any was in (old deal).cards {
        was.request.id == card.request.id and was.stage == :closed
      }
    }
  }

  match self {
    :document(draft) => draft.save(edit deal)
    :hole(draft) => draft.save(edit deal)
    :rejection(draft) => draft.save(edit deal)
    :request(draft) => draft.save(edit deal)
    :waiver(draft) => draft.save(edit deal)
    :company(draft) => draft.save(edit deal)
    :deal(draft) => draft.save(edit deal)
  }

  deal
}

pub fn DocumentDraft.of(document: Document) -> DocumentDraft {
  Document { id, name, subject, extent, received, .. } = document
  DocumentDraft { id, name, subject, extent: entries.typed(extent), received }
}

fn DocumentDraft.save(self, edit deal: Deal) {
  entries.check_has_companies(deal)
  name = entries.words(@name, "Give the document a name.")
  subject = entries.subject(deal, @subject)
  extent = @extent.read(deal)
  received = @received else fail Problem { message: "Give the day that it was received." }
  if @id is some(id) {
    earlier = deal.document(id) else fail entries.deleted()
    deal.put_document(Document { ..earlier, name, subject, extent, received })
  } else {
    deal.put_document(Document { id: deal.new_document_id(), name, subject, extent, received })
  }
}

fn HoleDraft.save(self, edit deal: Deal) {
  claimed = (deal.document(@id) else fail entries.deleted()).extent.period
  typed = @extent.read(deal)
  period = typed.period.overlap(claimed)
    else fail Problem { message: "This document is only for {claimed.text()}." }
  note = entries.words(@note, "Say what's wrong.")
  deal.report_hole(@id, Hole { extent: Extent { ..typed, period }, note })
}

fn RejectionDraft.save(self, edit deal: Deal) {
  // Once someone has been told that a document is rejected, no card can be resting on it.
  claim if succeeds {
    every document in deal.room.documents {
      every company: Company {
        every month: Month {
          document.id != @id or not meaning.covers(document, company, month)
        }
      }
    }
  }

  if deal.document(@id) is none { fail entries.deleted() }
  reason = entries.words(@reason, "Say why it's rejected.")
  deal.set_rejection(@id, reason)
}

pub fn RequestDraft.of(request: Request) -> RequestDraft {
  Request { id, title, subject, scope, period, .. } = request
  companies: List<CompanyId> = if scope is :only(named) { named } else { [] }
  extent = TypedExtent { companies, months: period.text() }
  RequestDraft { id, title, subject, is_of_every_company: scope == :every_company, extent }
}

fn RequestDraft.save(self, edit deal: Deal) {
  entries.check_has_companies(deal)
  if @id is some(id) and deal.card(id) is none { fail entries.deleted() }
  request = Request {
    id: @id else deal.new_request_id(),
    title: entries.words(@title, "Say what you're asking for."),
    subject: entries.subject(deal, @subject),
    scope: if @is_of_every_company {
      :every_company
    } else {
      :only(entries.companies(deal, @extent.companies))
    },
    period: entries.months(@extent.months),
  }

  if coverage.tally(deal.room, request).required() == 0 {
    fail Problem { message: "None of these companies existed in those months." }
  }

  deal.put_request(request)
}

fn WaiverDraft.save(self, edit deal: Deal) {
  // Nothing is waived without a reason.
  claim identical(deal, old deal)
    or (deal.card(@id) is some(now)
      and now.request.waivers.last() is some(added)
      and not added.reason.is_empty())

  request = (deal.card(@id) else fail entries.deleted()).request
  extent = @extent.read(deal)
  if coverage.gaps_within(deal.room, request, extent).is_empty() {
    fail Problem { message: "None of those months is missing, so there's nothing to waive." }
  }

  deal.waive(@id, extent, entries.words(@reason, "Say why they're waived."), @today)
}

pub fn CompanyDraft.of(company: Company) -> CompanyDraft {
  Company { id, name, founded, ceased } = company
  CompanyDraft { id, name, founded: month_text(founded), ceased: ceased.map(month_text) else "" }
}

fn CompanyDraft.save(self, edit deal: Deal) {
  if @id is some(id) and deal.company(id) is none { fail entries.deleted() }
  name = entries.words(@name, "Give the company's name.")
  if deal.room.companies.any(other => other.id != @id and entries.is_same_name(other.name, name)) {
    fail Problem { message: "There's already a company with this name." }
  }

  founded = entries.month(@founded, "it was founded")
  ceased = if @ceased.is_blank() { none } else { some(entries.month(@ceased, "it ceased")) }
  if ceased is some(last) and last < founded {
    fail Problem { message: "It can't have ceased before it was founded." }
  }

  deal.put_company(Company { id: @id else deal.new_company_id(), name, founded, ceased })
}

fn DealDraft.save(self, edit deal: Deal) {
  target = entries.words(@target, "Give the company's name.")
  if @is_new { deal = Deal(target) } else { deal.rename(target) }
}
