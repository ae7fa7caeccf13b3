// Checks what has been typed in a form's fields, and says what's wrong in a sentence.
import unicode
import ./deal { Deal, is_usable_id }
import ./period { Month, Period }
import ./records { Company, CompanyId, Extent }
import ./typed_period

pub data Problem { message: Text }

// Companies and months, as they stand in a form. `unpicked` is the text beside the picked
// companies.
pub data TypedExtent { companies: List<CompanyId> = [], unpicked: Text = "", months: Text = "" }

pub fn typed(extent: Extent) -> TypedExtent {
  TypedExtent { companies: extent.companies, months: extent.period.text() }
}

pub fn TypedExtent.read(self, offered: [Company]) -> Extent {
  Extent { companies: @read_companies(offered), period: months(@months) }
}

pub fn tidied(text: Str) -> Text { unicode.words(text).join(" ") }

// Returns the text without stray spaces, or fails with `if_blank`.
pub fn words(text: Str, if_blank: Str) -> Text {
  tidy = tidied(text)
  if tidy.is_empty() { fail Problem { message: if_blank } }
  tidy
}

pub fn months(text: Str) -> Period {
  typed_period.read(text) else fail Problem {
    message: "Give one run of months, such as 2025, Q2 2025 or Nov 2024 to Mar 2025.",
  }
}

pub fn month(text: Str, event: Str) -> Month {
  typed_period.read_month(text)
    else fail Problem { message: "Give the month and year that {event}, such as Mar 2019." }
}

pub fn check_has_companies(deal: Deal) {
  if deal.room.companies.is_empty() {
    fail Problem { message: "Add a company first, on the Companies screen." }
  }
}

pub fn check_new_id(id: Int) {
  if not is_usable_id(id) {
    fail Problem { message: "This deal has no numbers left to give out. It may have been damaged." }
  }
}

// `offered` are the field's choices. Another tab may have removed a company since it was picked.
pub fn TypedExtent.read_companies(self, offered: [Company]) -> List<CompanyId> {
  // Text in the field is never ignored: either it's refused, or the company that it names is in.
  claim if succeeds and tidied(@unpicked) != "" {
    any company in offered {
      is_same_name(company.name, @unpicked) and result.has(company.id)
    }
  }

  // No company that was picked is left out, and none is in unless it was picked or named.
  claim if succeeds {
    every company in offered { not @companies.has(company.id) or result.has(company.id) }
  }

  claim if succeeds {
    every id in result {
      any company in offered {
        company.id == id and (@companies.has(id) or is_same_name(company.name, @unpicked))
      }
    }
  }

  var chosen = copy @companies
  text = tidied(@unpicked)
  if not text.is_empty() {
    named = offered.first_where(company => is_same_name(company.name, @unpicked))
      else fail Problem {
        message: "“{text}” isn't one of the companies that you can choose here. Pick one, or clear it.",
      }

    chosen.push(named.id)
  }

  found = offered.map(company => company.id).filter(id => chosen.has(id))
  if found.is_empty() { fail Problem { message: "Choose at least one company." } }
  found
}

// A deal's subjects by their keys, so that a sheet's rows needn't each search the deal.
pub type Spellings { by_key: Map<Text, List<Text>> = Map() }

pub fn Spellings.of(deal: Deal) -> Spellings {
  var spellings = Spellings {}
  for known in subjects(deal) {
    spellings.by_key.get_or_insert(key_of(known), []).push(known)
  }

  spellings
}

// A subject keeps the spelling that it first had, so that "payroll" answers a request for
// "Payroll". If a saved deal has two spellings, an edit that leaves the field alone keeps its own.
fn Spellings.find(self, text: Str) -> Text? {
  same = try @by_key.get(key_of(text))
  same.first_where(known => known == text) else try same.first()
}

pub fn Spellings.subject(self, text: Str) -> Text {
  tidy = words(text, "Give the subject, such as Payroll.")
  @find(text) else tidy
}

// Returns a subject's spelling, which is its own from now on if it had none.
pub fn Spellings.adopt(edit self, subject: Str) -> Text {
  if @find(subject) is some(known) { return known }
  @by_key[key_of(subject)] = [copy subject]
  subject
}

pub fn subjects(deal: Deal) -> List<Text> {
  var found = Set<Text>()
  for card in deal.cards { found.add(card.request.subject) }
  for document in deal.room.documents { found.add(document.subject) }
  found.keys().sorted_by(name => unicode.name_key(name))
}

// Two names have the same key if they differ only in capitals and stray spaces.
pub fn key_of(name: Str) -> Text { unicode.name_key(tidied(name)) }

pub fn is_same_name(a: Str, b: Str) -> Bool { key_of(a) == key_of(b) }

// "Every company, Inc." does, and "Every Companyhouse" doesn't.
pub fn begins_with_every_company(name: Str) -> Bool {
  key_of(name).strip_prefix("every company") is some(rest)
    and unicode.split_prefix_where(rest, unicode.is_word_char).0.is_empty()
}

pub fn check_unchanged<T: Equal>(original: T, current: T?) {
  now = current else fail Problem { message: "This has been deleted since the form was opened." }
  if now != original {
    fail Problem {
      message: "This has been changed since the form was opened. Cancel, and open it again.",
    }
  }
}
