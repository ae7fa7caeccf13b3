// What each kind of change does to a deal, and all that it leaves alone. As in meaning.stet, these
// definitions are for claims, and never run.
import ./deal { Deal }
import ./meaning
import ./records { Company, CompanyId, Document, DocumentId }

// The requests are as they were, in the same order, and each card is where it now belongs.
pub spec fn cards_follow(deal: Deal, earlier: Deal) -> Bool {
  deal.keeps_name_and_ids(earlier)
    and deal.cards.size == earlier.cards.size
    and every at, card in deal.cards {
      identical(card.request, earlier.cards[at].request)
        and card.stage == meaning.stage_after(earlier.cards[at], earlier.room, deal.room, card.request)
    }
}

// The company with this id is now `wanted`, or has gone if that's none.
pub spec fn sets_company(deal: Deal, earlier: Deal, id: CompanyId, wanted: Company?) -> Bool {
  cards_follow(deal, earlier)
    and identical(deal.room.documents, earlier.room.documents)
    and deal.company(id) == wanted
    and every other: Company {
      other.id == id or deal.room.companies.has(other) == earlier.room.companies.has(other)
    }
}

// The document with this id is now `wanted`, or has gone if that's none.
pub spec fn sets_document(deal: Deal, earlier: Deal, id: DocumentId, wanted: Document?) -> Bool {
  cards_follow(deal, earlier)
    and identical(deal.room.companies, earlier.room.companies)
    and deal.document(id) == wanted
    and every other: Document {
      other.id == id or deal.room.documents.has(other) == earlier.room.documents.has(other)
    }
}
