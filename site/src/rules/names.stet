// Says when two names that people typed are the same, whether of companies, subjects or columns.
import unicode

// Takes out stray spaces, of any kind.
pub fn tidied(text: Str) -> Text { unicode.words(text).join(" ") }

// Two names have the same key if they differ only in capitals and stray spaces.
pub fn key_of(name: Str) -> Text { unicode.name_key(tidied(name)) }

pub fn is_same_name(a: Str, b: Str) -> Bool { key_of(a) == key_of(b) }

// "Every company, Inc." does, and "Every Companyhouse" doesn't.
pub fn begins_with_every_company(name: Str) -> Bool {
  key_of(name).strip_prefix("every company") is some(rest)
    and unicode.split_prefix_where(rest, unicode.is_word_char).0.is_empty()
}
