// Writes a deal as text, for the browser's storage or a file, and reads it back.
import json
import ./deal { Deal }

pub fn write(deal: Deal) -> Text { json.encode(deal) }

// Returns none for text that isn't a sound deal. It may have been edited by hand.
pub fn read(text: Str) -> Deal? {
  deal = try json.try_decode<Deal>(text)
  companies = deal.room.companies.map(company => Int(company.id))
  documents = deal.room.documents.map(document => Int(document.id))
  requests = deal.cards.map(card => Int(card.request.id))
  is_sound = were_given_out(companies, Int(deal.new_company_id()))
    and were_given_out(documents, Int(deal.new_document_id()))
    and were_given_out(requests, Int(deal.new_request_id()))
  if is_sound { deal } else { none }
}

fn were_given_out(ids: [Int], next: Int) -> Bool {
  Set.of(ids).size == ids.size and ids.all(id => id < next)
}
