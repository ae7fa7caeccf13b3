// Reads a period as people write one: "2024", "Q2 2024", "Jan–Mar 2024" or "2023-04 to 2024-03".
import unicode
import ./period { Month, Period, Year, month_names, month_of }
import ./splitting { is_dash, words_and_dashes }

pub type MonthNumber = Int where 1 <= it <= 12

// Some months of a year that isn't known yet. `is_named` is false for a bare number.
data Part { first: MonthNumber, last: MonthNumber, is_named: Bool = true }

type Token = year(Year) | part(Part)

pub fn read(text: Str) -> Period? { read_words(try typed_words(text)) }

// Reads a single month. A whole year won't do, since any month picked from it would be a guess.
pub fn read_month(text: Str) -> Month? {
  period = try read(text)
  if period.size() == 1 { period.first } else { none }
}

// The words of a date that someone typed, or none if it has a sign that splitting would drop and
// that may mean something: ">2023" and "2023..." aren't 2023, and "Jan, Mar 2024" isn't a range.
pub fn typed_words(text: Str) -> List<Text>? {
  unspaced = unicode.words(text).join("")
  for c in unspaced.chars {
    if not (unicode.is_letter(c) or c.is_digit() or is_dash(c) or c is '/' | '.') { return none }
  }

  if unspaced.contains("..") { none } else { words_and_dashes(text) }
}

pub fn is_range_sign(word: Str) -> Bool { word is "-" | "to" | "through" }

pub fn is_date_word(word: Str) -> Bool { is_range_sign(word) or tokens_of(word) is not none }

const whole = Part { first: 1, last: 12 }

// A range needs a sign between its ends, since "Jan/Mar 2024" may be a list. It needs both of them
// too, since "through Mar 2024" isn't just March.
pub fn read_words(date_words: [Text]) -> Period? {
  if is_range_sign(try date_words.first()) or is_range_sign(try date_words.last()) { return none }
  match end_of(date_words) else List<Token>() {
    [:year(year)] => return span(year, whole, year, whole)
    [:part(part), :year(year)] | [:year(year), :part(part)] => return span(year, part, year, part)
    else => {}
  }

  for at, word in date_words {
    if not is_range_sign(word) { continue }
    from = end_of(date_words[..at]) else continue
    to = end_of(date_words[at + 1..]) else continue
    if range(from, to) is some(period) { return period }
  }

  none
}

// One end of a range may have a dash in it, as "2024-03" does, but not a "to".
fn end_of(date_words: [Text]) -> List<Token>? {
  var tokens = List<Token>()
  for word in date_words {
    if word != "-" { tokens += try tokens_of(word) }
  }

  tokens
}

fn range(start: [Token], end: [Token]) -> Period? {
  match (start, end) {
    ([:year(from)], [:year(to)]) => span(from, whole, to, whole)
    // Two bare numbers are a day and a month, as in 2024-03-09, and don't mean March to September.
    // Nor is "Q1-March" a range, since March is in Q1.
    ([:part(a)], [:part(b), :year(year)]) | ([:year(year), :part(a)], [:part(b)]) => {
      if a.is_named and b.is_named and a.last < b.first { span(year, a, year, b) } else { none }
    }
    ([:part(a), :year(from)], [:part(b), :year(to)]) => span(from, a, to, b)
    ([:year(from), :part(a)], [:year(to), :part(b)]) => span(from, a, to, b)
    else => none
  }
}

fn span(first_year: Year, first: Part, last_year: Year, last: Part) -> Period? {
  Period.between(month_of(first_year, first.first), month_of(last_year, last.last))
}

// A year may be joined to what's beside it, as in "2024q1" or "mar2024".
fn tokens_of(word: Str) -> List<Token>? {
  if token(word) is some(only) { return [only] }
  for at in [4, word.size - 4] {
    if not 0 < at < word.size { continue }
    before = token(word.slice(0, at) else continue) else continue
    after = token(word.slice(at, word.size) else continue) else continue
    if before is :part(Part { is_named: true, .. }) or after is :part(Part { is_named: true, .. }) {
      return [before, after]
    }
  }

  none
}

fn token(word: Str) -> Token? {
  if word.parse_digits(10) is some(number) {
    if word.size == 4 { return :year(try Year.of(number)) }
    month = try MonthNumber.of(number)
    return :part(Part { first: month, last: month, is_named: false })
  }

  if named_part(word) is some(part) { return :part(part) }
  month = try named_month(word)
  :part(Part { first: month, last: month })
}

// Reads a word such as "mar" or "sept". January is 1.
pub fn named_month(word: Str) -> MonthNumber? {
  if word.size < 3 { return none }
  1 + try month_names.find_where(name => name.lower_ascii().starts_with(word))
}

table named_part(word: Str) -> Part? {
  "q1" => Part { first: 1, last: 3 }
  "q2" => Part { first: 4, last: 6 }
  "q3" => Part { first: 7, last: 9 }
  "q4" => Part { first: 10, last: 12 }
  "h1" => Part { first: 1, last: 6 }
  "h2" => Part { first: 7, last: 12 }
  else => none
}
