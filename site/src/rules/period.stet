// Months, and unbroken runs of them. Nothing on the board is finer than a month.
import json { Json }

pub type Year = Int where 1000 <= it <= 9999

// A month is numbered from January of year 0, so the next one is always one more.
pub type Month = Int where 1000 * 12 <= it < 10_000 * 12

// Both ends are included.
pub data Period is Json { first: Month, last: Month } where first <= last

pub const month_names: List<Text> = [
  "January", "February", "March", "April", "May", "June", "July", "August", "September", "October",
  "November", "December",
]

// `number` is 1 for January.
pub fn month_of(year: Year, number: Int) -> Month {
  require 1 <= number <= 12

  year * 12 + number - 1
}

pub fn year_of(month: Month) -> Year { month / 12 }

pub fn short_name(month: Month) -> Text { month_names[month % 12].first_bytes(3) }

pub fn month_text(month: Month) -> Text { "{short_name(month)} {year_of(month)}" }

// Returns none if `last` comes before `first`.
pub fn Period.between(first: Month, last: Month) -> Period? {
  if first <= last { Period { first, last } } else { none }
}

pub fn Period.has(self, month: Int) -> Bool { @first <= month <= @last }

pub fn Period.size(self) -> Int { @last - @first + 1 }

pub fn Period.overlap(self, other: Period) -> Period? {
  claim every month: Month {
    (result is some(shared) and shared.has(month)) == (@has(month) and other.has(month))
  }

  Period.between(max(@first, other.first), min(@last, other.last))
}

// The shortest wording that can't be misread. "2023–2024" could be taken for one financial year, so
// several years are given with their months.
pub fn Period.text(self) -> Text {
  if @first == @last { return month_text(@first) }
  if year_of(@first) != year_of(@last) { return "{month_text(@first)} – {month_text(@last)}" }
  "{short_name(@first)}–{month_text(@last)}"
}
