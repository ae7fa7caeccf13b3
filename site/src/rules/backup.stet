// Writes a deal as text, for the browser's storage or a file, and reads it back.
import json
import ./deal { Deal }

pub fn write(deal: Deal) -> Text { json.encode(deal) }

// Returns none for text that isn't a sound deal. It may have been edited by hand.
pub fn read(text: Str) -> Deal? {
  deal = try read_saved(text)
  if deal.has_usable_ids() { deal } else { none }
}

// The browser's own deal opens even if it has no ids left, since it may be the only copy.
pub fn read_saved(text: Str) -> Deal? { json.try_decode<Deal>(text) }
