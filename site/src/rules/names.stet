// Says when two names that people typed are the same, whether of companies, subjects or columns.
import unicode

// Takes out stray spaces, of any kind.
pub fn tidied(text: Str) -> Text { unicode.words(text).join(" ") }

// Two names have the same key if they differ only in capitals and stray spaces.
pub fn key_of(name: Str) -> Text { unicode.name_key(tidied(name)) }

pub fn is_same_name(a: Str, b: Str) -> Bool { key_of(a) == key_of(b) }

// The follow-up writes these words for the whole group, and a sheet's cell says them for the same.
// So the company form refuses a name that begins with them.
pub const every_company = "Every company"

const every_company_key = key_of(every_company)

pub fn is_every_company(text: Str) -> Bool { key_of(text) == every_company_key }

// "Every company, Inc." does, and "Every Companyhouse" doesn't.
pub fn begins_with_every_company(name: Str) -> Bool {
  key_of(name).strip_prefix(every_company_key) is some(rest)
    and unicode.split_prefix_where(rest, unicode.is_word_char).0.is_empty()
}
