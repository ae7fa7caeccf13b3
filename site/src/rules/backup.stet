// Writes a deal as text, for the browser's storage or a file, and reads it back.
import json
import ./deal { Deal }

pub fn write(deal: Deal) -> Text { json.encode(deal) }

// Returns none for text that isn't a sound deal. It may have been edited by hand.
pub fn read(text: Str) -> Deal? { json.try_decode<Deal>(text) }
