// What each kind of change does to a deal, and all that it leaves alone. As in meaning.stet, these
// definitions are for claims, and never run.
import ./card { Card }
import ./deal { Deal }
import ./meaning
import ./records { Company, CompanyId, Document, DocumentId, Request, RequestId }

// The requests are as they were, in the same order, and each card is where it now belongs.
pub spec fn cards_follow(deal: Deal, earlier: Deal) -> Bool {
  deal.keeps_name_and_ids(earlier)
    and deal.cards.size == earlier.cards.size
    and every at, card in deal.cards {
      identical(card.request, earlier.cards[at].request)
        and card.stage
          == meaning.stage_after(earlier.cards[at], earlier.room, deal.room, card.request)
    }
}

// The company with this id is now `wanted`, or has gone if that's none.
pub spec fn sets_company(deal: Deal, earlier: Deal, id: CompanyId, wanted: Company?) -> Bool {
  cards_follow(deal, earlier)
    and identical(deal.room.documents, earlier.room.documents)
    and deal.company(id) == wanted
    and every other: Company {
      other.id == id or deal.room.companies.has(other) == earlier.room.companies.has(other)
    }
}

// The document with this id is now `wanted`, or has gone if that's none.
pub spec fn sets_document(deal: Deal, earlier: Deal, id: DocumentId, wanted: Document?) -> Bool {
  cards_follow(deal, earlier)
    and identical(deal.room.companies, earlier.room.companies)
    and deal.document(id) == wanted
    and every other: Document {
      other.id == id or deal.room.documents.has(other) == earlier.room.documents.has(other)
    }
}

// Whatever was there is as it was, and in its place. No card has closed, or been sent back.
pub spec fn only_adds(deal: Deal, earlier: Deal) -> Bool {
  documents_are_kept = deal.room.documents.size >= earlier.room.documents.size
    and every at, was in earlier.room.documents { identical(deal.room.documents[at], was) }
  cards_are_kept = deal.cards.size >= earlier.cards.size and every at, was in earlier.cards {
    now = deal.cards[at]
    identical(now.request, was.request)
      and (now.stage == :closed) == (was.stage == :closed)
      and (if was.stage == :in_review { now.stage == :in_review })
      and (now.reopened is none or now.reopened == was.reopened)
  }

  deal.keeps_name_and_ids(earlier)
    and identical(deal.room.companies, earlier.room.companies)
    and documents_are_kept
    and cards_are_kept
    and every at in earlier.cards.size..deal.cards.size { deal.cards[at].stage != :closed }
}

// Nothing has changed but the card with this id, and perhaps the order of the cards.
pub spec fn touches_one_card(deal: Deal, earlier: Deal, id: RequestId) -> Bool {
  deal.keeps_name_and_ids(earlier) and identical(deal.room, earlier.room) and every other: Card {
    other.request.id == id or deal.cards.has(other) == earlier.cards.has(other)
  }
}

// The card with this request's id now holds it, and is where it belongs.
pub spec fn sets_request(deal: Deal, earlier: Deal, request: Request) -> Bool {
  was = earlier.card(request.id) else Card { request, stage: :asked }
  touches_one_card(deal, earlier, request.id)
    and deal.card(request.id) is some(now)
    and now.request == request
    and now.stage == meaning.stage_after(was, deal.room, deal.room, request)
}
