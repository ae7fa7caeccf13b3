// The deal that's open, which is saved in the browser.
import storage
import ./rules/deal { Deal }
import ./rules/example

const first_deal = example.harbourline()

live saved = storage.slot("deal", first_deal)

pub live deal: Deal = @saved.value
pub live room = @deal.room
