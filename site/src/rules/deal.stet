// A whole deal, and every way in which it can change.
import json { Json }
import time
import ./card { Card, Stage, sorted_by_number }
import ./changes
import ./coverage
import ./meaning
import ./period { Month }
import ./records {
  Company, CompanyId, DataRoom, Document, DocumentId, Extent, Hole, Request, RequestId, Waiver,
}

pub type Deal {
  pub readonly target: Text,  // This is the name of the company that's being bought.
  pub readonly room: DataRoom = DataRoom {},
  pub readonly cards: List<Card> = [],
  last_ids: LastIds = LastIds {},
}
  // These are tested as a deal is read, too, so a file that was edited by hand can't get past them.
  claim every card in @cards {
    card.stage != :closed or coverage.is_complete(@room, card.request)
  }
  claim every card in @cards {
    card.stage.suits(
      coverage.is_complete(@room, card.request),
      coverage.has_answer(@room, card.request),
    )
  }

  // allow(slow-guard): comparing each two ids takes about 10 ms for 1,500 documents.
  claim @last_ids.fits_room(@room) and @last_ids.fits_cards(@cards)

pub Deal is Json { is_saved = true }

// No id is given out twice, so a new company can't inherit the documents of one that was removed.
data LastIds { company: Size = 0, document: Size = 0, request: Size = 0 }

// Each id has been given out, and no two companies or documents share one.
spec fn LastIds.fits_room(self, room: DataRoom) -> Bool {
  companies_fit = every at, company in room.companies {
    Int(company.id) <= @company
      and every earlier in 0..at { room.companies[earlier].id != company.id }
  }

  companies_fit and every at, document in room.documents {
    Int(document.id) <= @document
      and every earlier in 0..at { room.documents[earlier].id != document.id }
  }
}

spec fn LastIds.fits_cards(self, cards: [Card]) -> Bool {
  every at, card in cards {
    Int(card.request.id) <= @request
      and every earlier in 0..at { cards[earlier].request.id != card.request.id }
  }
}

// The brief's first rule, for any deal that can exist.
pub proof fn closed_means_answered(deal: Deal) {
  claim every card in deal.cards {
    if card.stage == :closed { meaning.nothing_is_missing(deal.room, card.request) }
  }
}

// The prover asks for the condition, since any call that builds a list might run out of memory.
pub proof fn every_stage_is_true(deal: Deal) {
  claim every card in deal.cards {
    if coverage.is_complete(deal.room, card.request) returns _
        and coverage.has_answer(deal.room, card.request) returns _ {
      meaning.is_true_of(card.stage, deal.room, card.request)
    }
  }
}

pub fn Deal.new(target: Str) -> Deal { Deal { target } }

pub fn Deal.rename(edit self, target: Str) {
  claim @target == target and identical(@last_ids, old @last_ids)
  claim identical(@room, old @room) and identical(@cards, old @cards)

  @target = target
}

pub fn Deal.new_company_id(self) -> CompanyId {
  claim @company(result) is none

  CompanyId(@last_ids.company + 1)
}

pub fn Deal.new_document_id(self) -> DocumentId {
  claim @document(result) is none

  DocumentId(@last_ids.document + 1)
}

pub fn Deal.new_request_id(self) -> RequestId {
  claim @card(result) is none

  RequestId(@last_ids.request + 1)
}

// The forms stop short of the highest number that LastIds can hold.
pub fn is_usable_id(id: Int) -> Bool { id < Size.largest() }

// Only a deal that was edited by hand has counted further.
pub fn Deal.has_usable_ids(self) -> Bool {
  is_usable_id(max(@last_ids.company, max(@last_ids.document, @last_ids.request)))
}

pub fn Deal.company(self, id: CompanyId) -> Company? {
  @room.companies.first_where(it => it.id == id)
}

pub fn Deal.document(self, id: DocumentId) -> Document? {
  @room.documents.first_where(it => it.id == id)
}

pub fn Deal.card(self, id: RequestId) -> Card? { @cards.first_where(it => it.request.id == id) }

// The requests that a document covers some of, by number.
pub fn Deal.served_by(self, document: Document) -> List<Request> {
  served = @cards.filter(card => coverage.serves(@room, document, card.request))
  sorted_by_number(served).map(card => card.request)
}

// No id that `earlier` had given out can be given out again.
pub spec fn Deal.keeps_name_and_ids(self, earlier: Deal) -> Bool {
  @target == earlier.target
    and @last_ids.company >= earlier.last_ids.company
    and @last_ids.document >= earlier.last_ids.document
    and @last_ids.request >= earlier.last_ids.request
}

// Every change to the companies or the documents comes through here, and settles every card.
// `cause` marks each card that's sent back, and is none for a change that can't send one back.
fn Deal.set_room(edit self, take room: DataRoom, cause: Text?) {
  proved require @last_ids.fits_room(room)
  proved require cause is not none
    or every card in @cards { not meaning.is_sent_back(card, @room, room, card.request) }

  claim identical(@room, old room) and changes.cards_follow(self, old self)

  // A closed card reopens if it now lacks something or needs a new review, and otherwise stays
  // closed.
  claim every at, card in @cards {
    (card.stage == :closed)
      == (old @cards[at].stage == :closed
        and meaning.nothing_is_missing(@room, card.request)
        and not meaning.needs_new_review(@room, card.request, old @room, card.request))
  }

  @cards = @cards.map(card => card.settled(@room, room, card.request, cause))
  @room = room
}

// Adds a company, or replaces the one that has its id.
pub fn Deal.put_company(edit self, company: Company) {
  claim changes.sets_company(self, old self, company.id, company)

  @last_ids.company = max(@last_ids.company, Int(company.id))
  var room = @room
  if room.companies.find_where(it => it.id == company.id) is some(at) {
    room.companies[at] = company
    @set_room(room, "The dates of {company.name} changed.")
  } else {
    room.companies.push(company)
    @set_room(room, "{company.name} was added.")
  }
}

pub fn Deal.remove_company(edit self, id: CompanyId) {
  claim if (old self).company(id) is none {
    identical(self, old self)
  } else {
    changes.sets_company(self, old self, id, none)
  }

  company = @company(id) else return
  companies = @room.companies.filter(it => it.id != id)
  @set_room(DataRoom { ..@room, companies }, "{company.name} was removed.")
}

// Adds a document, or replaces the one that has its id. `cause` is as for `set_room`.
fn Deal.set_document(edit self, document: Document, cause: Text?) {
  proved require cause is not none
    or (@document(document.id) is some(was) and meaning.covers_as_much(document, was))
  claim changes.sets_document(self, old self, document.id, document)

  @last_ids.document = max(@last_ids.document, Int(document.id))
  var room = @room
  if room.documents.find_where(it => it.id == document.id) is some(at) {
    room.documents[at] = document
  } else {
    room.documents.push(document)
  }

  @set_room(room, cause)
}

// Adds a document, or corrects the one that has its id.
pub fn Deal.put_document(edit self, document: Document) {
  claim changes.sets_document(self, old self, document.id, document)

  @set_document(document, "“{document.name}” was corrected.")
}

// Adds documents in order, under new ids. The cards are settled once, and not once for each.
pub fn Deal.add_documents(edit self, documents: [Document]) {
  claim changes.only_adds(self, old self) and changes.cards_follow(self, old self)
  claim @cards.size == old @cards.size
    and @room.documents.size == old @room.documents.size + documents.size
  claim every at, document in documents {
    added = @room.documents[old @room.documents.size + at]
    added == Document { ..document, id: added.id }
  }

  var room = @room, last = @last_ids.document
  for document in documents {
    last += 1
    room.documents.push(Document { ..document, id: DocumentId(last) })
  }

  // More documents can't take anything from a card, so none is sent back.
  prove every card in @cards {
    not meaning.has_lost_a_month(room, card.request, @room, card.request)
      and not meaning.needs_new_review(room, card.request, @room, card.request)
      and if meaning.has_answer(@room, card.request) { meaning.has_answer(room, card.request) }
  }

  @last_ids.document = last
  @set_room(room, none)
}

// Rejects a document for a reason, or accepts it after all if that's none.
pub fn Deal.set_rejection(edit self, id: DocumentId, rejection: Text?) {
  claim if (old self).document(id) is some(was) {
    changes.sets_document(self, old self, id, Document { ..was, rejection })
  } else {
    identical(self, old self)
  }

  document = Document { ..(@document(id) else return), rejection }

  // Accepting a document only gives months back, so no card is sent back.
  @set_document(
    document,
    if rejection is none { none } else { some("“{document.name}” was rejected.") },
  )
}

pub fn Deal.report_hole(edit self, id: DocumentId, hole: Hole) {
  claim if (old self).document(id) is some(was) {
    @document(id) is some(now)
      and now.holes == was.holes + [hole]
      and changes.sets_document(self, old self, id, Document { ..was, holes: now.holes })
  } else {
    identical(self, old self)
  }

  var document = @document(id) else return
  document.holes.push(hole)
  @set_document(document, "“{document.name}” proved incomplete.")
}

pub fn Deal.withdraw_hole(edit self, id: DocumentId, hole: Hole) {
  claim if (old self).document(id) is some(was) {
    @document(id) is some(now)
      and now.holes == was.holes.filter(it => it != hole)
      and changes.sets_document(self, old self, id, Document { ..was, holes: now.holes })
  } else {
    identical(self, old self)
  }

  var document = @document(id) else return
  document.holes.retain(it => it != hole)

  // This only gives months back, so no card is sent back.
  @set_document(document, none)
}

pub fn Deal.remove_document(edit self, id: DocumentId) {
  claim if (old self).document(id) is none {
    identical(self, old self)
  } else {
    changes.sets_document(self, old self, id, none)
  }

  document = @document(id) else return
  documents = @room.documents.filter(it => it.id != id)
  @set_room(DataRoom { ..@room, documents }, "“{document.name}” was deleted.")
}

// `cause` is as for `set_room`.
fn Deal.set_request(edit self, take request: Request, cause: Text?) {
  proved require cause is not none or every card in @cards {
    card.request.id != request.id or not meaning.is_sent_back(card, @room, @room, request)
  }

  claim changes.sets_request(self, old self, old request)

  if @cards.find_where(it => it.request.id == request.id) is some(at) {
    @cards[at] = @cards[at].settled(@room, @room, request, cause)
  } else {
    @last_ids.request = max(@last_ids.request, Int(request.id))
    @cards.push(Card { stage: card.natural_stage(@room, request), request })
  }
}

// Adds a request, or changes what the one with its id asks for. Only `waive` grants a waiver, and
// one that was granted for payroll says nothing about tax, so a new subject drops them.
pub fn Deal.put_request(edit self, request: Request) {
  claim if (old self).card(request.id) is some(was) and was.request.subject == request.subject {
    changes.sets_request(self, old self, Request { ..request, waivers: was.request.waivers })
  } else {
    changes.sets_request(self, old self, Request { ..request, waivers: [] })
  }

  earlier = @card(request.id)?.request
  waivers: List<Waiver> = if earlier is some(it) and it.subject == request.subject {
    it.waivers
  } else {
    []
  }

  @set_request(Request { ..request, waivers }, "The request was changed.")
}

pub fn Deal.remove_request(edit self, id: RequestId) {
  claim @card(id) is none and changes.touches_one_card(self, old self, id)

  @cards.retain(it => it.request.id != id)
}

// Waives just the months of `extent` that are missing now. Any that a document covers stay
// required, so they're asked for again if that document is rejected.
pub fn Deal.waive(edit self, id: RequestId, extent: Extent, reason: Str, today: time.Date) {
  claim if (old self).card(id) is some(was) {
    @card(id) is some(now) and every company in @room.companies {
      every month: Month {
        meaning.is_waived(now.request, company, month)
          == (meaning.is_waived(was.request, company, month)
            or (meaning.includes(extent, company, month)
              and meaning.is_missing(@room, was.request, company, month)))
      }
    }
  }

  // If it does anything, it adds one waiver, with its reason and its date.
  claim identical(self, old self)
    or ((old self).card(id) is some(was)
      and @card(id) is some(now)
      and now.request.waivers.last() is some(added)
      and now.request.waivers == was.request.waivers + [added]
      and added.reason == reason
      and added.granted == today
      and changes.sets_request(self, old self, Request {
        ..was.request,
        waivers: now.request.waivers,
      }))

  var request = (@card(id) else return).request
  extents = coverage.gaps_within(@room, request, extent)
  if extents.is_empty() { return }
  request.waivers.push(Waiver { extents, reason, granted: today })

  // A waiver only fills gaps, so the card can't be sent back.
  @set_request(request, none)
}

pub fn Deal.withdraw_waiver(edit self, id: RequestId, waiver: Waiver) {
  claim if (old self).card(id) is some(was) {
    @card(id) is some(now)
      and now.request.waivers == was.request.waivers.filter(it => it != waiver)
      and changes.sets_request(self, old self, Request {
        ..was.request,
        waivers: now.request.waivers,
      })
  } else {
    identical(self, old self)
  }

  var request = (@card(id) else return).request
  request.waivers.retain(it => it != waiver)
  @set_request(request, "A waiver was withdrawn.")
}

// Moves a card to a stage, and puts it ahead of the card `before`, or else last. Returns the reason
// if it can't go there.
pub fn Deal.move(
  edit self,
  id: RequestId,
  stage: Stage,
  before: RequestId? = none,
) -> card.Refusal? {
  claim if result is not none { identical(self, old self) }
  claim if stage == :closed and (old self).card(id) is some(moved) {
    (result is none) == meaning.nothing_is_missing(@room, moved.request)
  }

  // A move is accepted just when the stage would be true, and then the card is in it.
  claim changes.touches_one_card(self, old self, id)
  claim if (old self).card(id) is some(was) {
    (result is none) == meaning.is_true_of(stage, @room, was.request)
      and @card(id) is some(now)
      and now.request == was.request
      and if result is none { now.stage == stage }
  } else {
    identical(self, old self)
  }

  from = try @cards.find_where(it => it.request.id == id)
  if card.refusal(@room, @cards[from].request, stage) is some(refusal) { return refusal }
  var moved = @cards.remove(from)
  if moved.stage != stage { moved = Card { request: moved.request, stage } }
  @cards.insert(@cards.find_where(it => it.request.id == before) else @cards.size, moved)
  none
}
