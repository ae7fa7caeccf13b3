// The subjects that a deal has, and how each is spelled.
import unicode
import ./deal { Deal }
import ./entries
import ./names

// A deal's subjects by their keys, so that a sheet's rows needn't each search the deal.
pub type Spellings { by_key: Map<Text, List<Text>> = Map() }

pub fn Spellings.of(deal: Deal) -> Spellings {
  var spellings = Spellings {}
  for known in subjects(deal) {
    spellings.by_key.get_or_insert(names.key_of(known), []).push(known)
  }

  spellings
}

// A subject keeps the spelling that it first had, so that "payroll" answers a request for
// "Payroll". If a saved deal has two spellings, an edit that leaves the field alone keeps its own.
fn Spellings.find(self, text: Str) -> Text? {
  same = try @by_key.get(names.key_of(text))
  same.first_where(known => known == text) else try same.first()
}

pub fn Spellings.subject(self, text: Str) -> Text {
  tidy = entries.required(text, "Give the subject, such as Payroll.")
  @find(text) else tidy
}

// Returns a subject's spelling, which is its own from now on if it had none.
pub fn Spellings.adopt(edit self, subject: Str) -> Text {
  if @find(subject) is some(known) { return known }
  @by_key[names.key_of(subject)] = [copy subject]
  subject
}

pub fn subjects(deal: Deal) -> List<Text> {
  var found = Set<Text>()
  for card in deal.cards { found.add(card.request.subject) }
  for document in deal.room.documents { found.add(document.subject) }
  found.keys().sorted_by(name => unicode.name_key(name))
}
