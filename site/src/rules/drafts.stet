// What each form holds while it's being filled in, and what it does to the deal when it's saved.
import time
import ./coverage
import ./deal { Deal, is_usable_id }
import ./entries { Problem, TypedExtent }
import ./meaning
import ./names
import ./period { Month, month_text }
import ./records { Company, CompanyId, Document, Extent, Hole, Request }
import ./spellings { Spellings }
import ./typed_period

// `original` is the record as it was when the form opened, or none if the draft is of a new one.
pub data DocumentDraft {
  original: Document? = none,
  name: Text = "",
  subject: Text = "",
  extent: TypedExtent = TypedExtent {},
  received: time.Date?,
  looks_ahead: Bool = false,  // This is the form's tick, which isn't saved.
}

// Whether a draft's months run past its month of receipt, and if so whether that needs the tick.
pub type Outlook = not_ahead | newly_ahead | ahead_as_before

pub data HoleDraft { original: Document, extent: TypedExtent, note: Text = "" }
pub data RejectionDraft { original: Document, reason: Text = "" }

pub data RequestDraft {
  original: Request? = none,
  title: Text = "",
  subject: Text = "",
  is_of_every_company: Bool = true,
  extent: TypedExtent = TypedExtent {},
}

pub data WaiverDraft { original: Request, extent: TypedExtent, reason: Text = "", today: time.Date }

pub data CompanyDraft {
  original: Company? = none,
  name: Text = "",
  founded: Text = "",
  ceased: Text = "",
}

// A new deal takes the place of the one that's open.
pub data DealDraft { original: Text? = none, target: Text = "" }

pub type Draft =
  | document(DocumentDraft)
  | hole(HoleDraft)
  | rejection(RejectionDraft)
  | request(RequestDraft)
  | waiver(WaiverDraft)
  | company(CompanyDraft)
  | deal(DealDraft)

// Every record is as it was, unless it's the very one that the form was opened on.
spec fn Draft.spares_the_unseen(self, deal: Deal, earlier: Deal) -> Bool {
  companies_are_kept = every company in earlier.room.companies {
    deal.room.companies.has(company) or (self is :company(draft) and draft.original == company)
  }

  documents_are_kept = every document in earlier.room.documents {
    deal.room.documents.has(document) or match self {
      :document(draft) => draft.original == document
      :hole(draft) => draft.original == document
      :rejection(draft) => draft.original == document
      else => false
    }
  }

  requests_are_kept = every card in earlier.cards {
    deal.cards.any(now => now.request == card.request) or match self {
      :request(draft) => draft.original == card.request
      :waiver(draft) => draft.original == card.request
      else => false
    }
  }

  name_is_kept =
    deal.target == earlier.target or (self is :deal(draft) and draft.original == earlier.target)
  companies_are_kept and documents_are_kept and requests_are_kept and name_is_kept
}

// Returns the deal as it would be with this draft saved, or fails with what's wrong.
pub fn Draft.applied_to(self, take deal: Deal) -> Deal fails Problem {
  // No form closes a card.
  claim if succeeds {
    every card in result.cards {
      card.stage != :closed or any was in (old deal).cards {
        was.request.id == card.request.id and was.stage == :closed
      }
    }
  }

  // Once someone has been told that a document is rejected, no card can be resting on it.
  claim if succeeds and self is :rejection(draft) {
    every document in result.room.documents {
      every company: Company {
        every month: Month {
          document.id != draft.original.id or not meaning.covers(document, company, month)
        }
      }
    }
  }

  // No form makes a document claim a month that hadn't begun when it came, without the tick.
  claim if succeeds and self is not :document(DocumentDraft { looks_ahead: true, .. }) {
    every document in result.room.documents {
      not meaning.is_after(document.extent.period.last, document.received)
        or any was in (old deal).room.documents {
          was.id == document.id
            and was.extent.period == document.extent.period
            and was.received == document.received
        }
    }
  }

  // No form counts so far that the deal's backup would be refused.
  claim if succeeds and (old deal).has_usable_ids() { result.has_usable_ids() }

  // No form overwrites what it never showed, such as another tab's work, unless it starts a deal.
  claim if succeeds and self is not :deal(DealDraft { original: none, .. }) {
    @spares_the_unseen(result, old deal)
  }

  @check_original(deal)
  match self {
    :document(draft) => draft.save(edit deal)
    :hole(draft) => draft.save(edit deal)
    :rejection(draft) => draft.save(edit deal)
    :request(draft) => draft.save(edit deal)
    :waiver(draft) => draft.save(edit deal)
    :company(draft) => draft.save(edit deal)
    :deal(draft) => draft.save(edit deal)
  }

  deal
}

// Another tab may have changed the record, or opened a deal in which its id means something else.
fn Draft.check_original(self, deal: Deal) {
  match self {
    :document(DocumentDraft { original: some(was), .. })
      | :hole(HoleDraft { original: was, .. })
      | :rejection(RejectionDraft { original: was, .. }) =>
        check_unchanged(was, deal.document(was.id))
    :request(RequestDraft { original: some(was), .. })
      | :waiver(WaiverDraft { original: was, .. }) =>
        check_unchanged(was, deal.card(was.id)?.request)
    :company(CompanyDraft { original: some(was), .. }) => check_unchanged(was, deal.company(was.id))
    :deal(DealDraft { original: some(was), .. }) => check_unchanged(was, deal.target)
    else => {}
  }
}

fn check_unchanged<T: Equal>(original: T, current: T?) {
  now = current else fail Problem { message: "This has been deleted since the form was opened." }
  if now != original {
    fail Problem {
      message: "This has been changed since the form was opened. Cancel, and open it again.",
    }
  }
}

pub fn check_has_companies(deal: Deal) {
  if deal.room.companies.is_empty() {
    fail Problem { message: "Add a company first, on the Companies screen." }
  }
}

pub fn check_new_id(id: Int) {
  if not is_usable_id(id) {
    fail Problem { message: "This deal has no numbers left to give out. It may have been damaged." }
  }
}

pub fn DocumentDraft.of(document: Document) -> DocumentDraft {
  Document { name, subject, extent, received, .. } = document
  DocumentDraft { original: document, name, subject, extent: entries.typed(extent), received }
}

pub fn DocumentDraft.outlook(self) -> Outlook {
  period = typed_period.read(@extent.months) else return :not_ahead
  received = @received else return :not_ahead

  // This isn't month_of, since a typed date can have any year.
  month_of_receipt = Int(received.year) * 12 + received.month - 1
  if period.last <= month_of_receipt { return :not_ahead }
  is_as_before = @original is some(was) and was.extent.period == period and was.received == received
  if is_as_before { :ahead_as_before } else { :newly_ahead }
}

fn DocumentDraft.save(self, edit deal: Deal) {
  spec is_in_deal = if @original is some(was) { (old deal).document(was.id) is not none }
  claim if succeeds and is_in_deal and (old deal).has_usable_ids() { deal.has_usable_ids() }

  deal.put_document(@read(deal, Spellings.of(deal)))
}

// The document that this form would save.
pub fn DocumentDraft.read(self, deal: Deal, spellings: Spellings) -> Document fails Problem {
  check_has_companies(deal)
  name = entries.required(@name, "Give the document a name.")
  subject = spellings.subject(@subject)
  extent = @extent.read(deal.room.companies)
  received = @received else fail Problem { message: "Give the day that it was received." }
  if @outlook() == :newly_ahead and not @looks_ahead {
    fail Problem {
      message: "Correct the months or the day of receipt, or tick that it looks ahead.",
    }
  }

  if @original is some(original) {
    return Document { ..original, name, subject, extent, received }
  }

  id = deal.new_document_id()
  check_new_id(Int(id))
  Document { id, name, subject, extent, received }
}

pub fn HoleDraft.offered(self, deal: Deal) -> List<Company> {
  deal.room.companies.filter(company => @original.extent.companies.has(company.id))
}

fn HoleDraft.save(self, edit deal: Deal) {
  claimed = @original.extent.period
  typed = @extent.read(@offered(deal))
  period = typed.period.overlap(claimed)
    else fail Problem { message: "This document is only for {claimed.text()}." }
  note = entries.required(@note, "Say what's wrong.")
  deal.report_hole(@original.id, Hole { extent: Extent { ..typed, period }, note })
}

fn RejectionDraft.save(self, edit deal: Deal) {
  reason = entries.required(@reason, "Say why it's rejected.")
  deal.set_rejection(@original.id, reason)
}

pub fn RequestDraft.of(request: Request) -> RequestDraft {
  Request { title, subject, scope, period, .. } = request
  companies: List<CompanyId> = if scope is :only(named) { named } else { [] }
  extent = TypedExtent { companies, months: period.text() }
  RequestDraft {
    original: request,
    title,
    subject,
    is_of_every_company: scope == :every_company,
    extent,
  }
}

fn RequestDraft.save(self, edit deal: Deal) {
  spec is_in_deal = if @original is some(was) { (old deal).card(was.id) is not none }
  claim if succeeds and is_in_deal and (old deal).has_usable_ids() { deal.has_usable_ids() }

  deal.put_request(@read(deal, Spellings.of(deal)))
}

// The request that this form would save.
pub fn RequestDraft.read(self, deal: Deal, spellings: Spellings) -> Request fails Problem {
  check_has_companies(deal)
  request = Request {
    id: @original?.id else deal.new_request_id(),
    title: entries.required(@title, "Say what you're asking for."),
    subject: spellings.subject(@subject),
    scope: if @is_of_every_company {
      :every_company
    } else {
      :only(@extent.read_companies(deal.room.companies))
    },
    period: entries.months(@extent.months),
  }

  if deal.room.companies.all(company => coverage.required(request, company).is_empty()) {
    fail Problem { message: "None of these companies existed in those months." }
  }

  if @original is none { check_new_id(Int(request.id)) }
  request
}

pub fn WaiverDraft.offered(self, deal: Deal) -> List<Company> {
  deal.room.companies_in(@original.scope)
}

fn WaiverDraft.save(self, edit deal: Deal) {
  // Nothing is waived without a reason.
  claim identical(deal, old deal)
    or (deal.card(@original.id) is some(now)
      and now.request.waivers.last() is some(added)
      and not added.reason.is_empty())

  extent = @extent.read(@offered(deal))
  if coverage.gaps_within(deal.room, @original, extent).is_empty() {
    fail Problem { message: "None of those months is missing, so there's nothing to waive." }
  }

  deal.waive(@original.id, extent, entries.required(@reason, "Say why they're waived."), @today)
}

pub fn CompanyDraft.of(company: Company) -> CompanyDraft {
  Company { name, founded, ceased, .. } = company
  CompanyDraft {
    original: company,
    name,
    founded: month_text(founded),
    ceased: ceased.map(month_text) else "",
  }
}

fn CompanyDraft.save(self, edit deal: Deal) {
  name = entries.required(@name, "Give the company's name.")
  if names.begins_with_every_company(name) {
    fail Problem {
      message: "A name can't begin with “{names.every_company}”, which the follow-up uses for the whole group.",
    }
  }

  if deal.room.companies.any(
    other => other.id != @original?.id and names.is_same_name(other.name, name)
  ) {
    fail Problem { message: "There's already a company with this name." }
  }

  founded = entries.month(@founded, "it was founded")
  ceased = if @ceased.is_blank() { none } else { some(entries.month(@ceased, "it ceased")) }
  if ceased is some(last) and last < founded {
    fail Problem { message: "It can't have ceased before it was founded." }
  }

  id = @original?.id else deal.new_company_id()
  if @original is none { check_new_id(Int(id)) }
  deal.put_company(Company { id, name, founded, ceased })
}

fn DealDraft.save(self, edit deal: Deal) {
  target = entries.required(@target, "Give the company's name.")
  if @original is none { deal = Deal(target) } else { deal.rename(target) }
}
