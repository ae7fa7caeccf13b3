// Reads a sheet's cells, or says in a sentence why one can't be read.
import time
import ./entries { Problem }
import ./names
import ./period { Period, month_of }
import ./records { Company, CompanyId, Scope }
import ./typed_period

// The deal's companies, by the keys of their names.
pub type Roster { ids: Map<Text, CompanyId> }

pub fn Roster.of(companies: [Company]) -> Roster {
  Roster { ids: Map.of(companies, it => (names.key_of(it.name), it.id)) }
}

pub fn Roster.scope(self, cell: Str) -> Scope fails Problem {
  if names.is_every_company(cell) { return :every_company }
  var named = List<CompanyId>()
  for name in cell.split(';') {
    key = names.key_of(name)
    if key.is_empty() { continue }
    named.push(@ids.get(key) else fail Problem { message: "No company is named {quoted(name)}." })
  }

  :only(named)
}

pub fn months(cell: Str) -> Period fails Problem {
  typed_period.read(cell) else short_month(cell) else fail Problem {
    message: "{quoted(cell)} isn't one run of months, such as 2025, Q2 2025 or Mar-25.",
  }
}

// Reads "Mar-25". Its year is from 1980 to 2079.
fn short_month(cell: Str) -> Period? {
  (name, some(digits)) = names.tidied(cell).lower_ascii().cut('-') else return none
  year = try digits.parse_digits(10)
  if digits.size != 2 { return none }
  month = month_of(year + if year < 80 { 2000 } else { 1900 }, try typed_period.named_month(name))
  Period { first: month, last: month }
}

pub fn received(cell: Str, today: time.Date) -> time.Date fails Problem {
  if cell.is_empty() { return today }
  time.Date.parse(names.tidied(cell)) else named_day(cell) else fail Problem {
    message: "{quoted(cell)} can't be read as a day. Write it like 2027-01-04 or 4 Jan 2027.",
  }
}

// Reads "4 Jan 2027". The month has to be a name, since "04/01/2027" may be in January or April.
fn named_day(cell: Str) -> time.Date? {
  words = try typed_period.typed_words(cell.replace(",", " "))
  [day, month, year] = words.filter(word => word != "-") else return none
  if year.size != 4 { return none }
  time.Date.of(
    try year.parse_digits(10),
    try typed_period.named_month(month),
    try day.parse_digits(10),
  )
}

pub fn looks_ahead(cell: Str) -> Bool fails Problem {
  match names.key_of(cell) {
    "yes" => true
    "no" | "" => false
    else => fail Problem { message: "Looks ahead has {quoted(cell)}, and not Yes, No or a blank." }
  }
}

fn quoted(cell: Str) -> Text { "“{names.tidied(cell)}”" }
