import unicode

fn reread(text: Str) -> Text { read(text)?.text() else "unreadable" }

test "years, halves, quarters and months are all understood" {
  for (typed, meant) in [
    ("2024", "Jan–Dec 2024"),
    ("2022-2024", "Jan 2022 – Dec 2024"),
    ("2023-2024", "Jan 2023 – Dec 2024"),
    ("2011-12", "Dec 2011"),
    ("h2 2024", "Jul–Dec 2024"),
    ("2024Q2", "Apr–Jun 2024"),
    ("Q3 2023 to Q1 2024", "Jul 2023 – Mar 2024"),
    ("Q1–Q3 2024", "Jan–Sep 2024"),
    ("H1 2024 through Q4 2024", "Jan–Dec 2024"),
    (" SEPT. 2024 ", "Sep 2024"),
    ("march2024", "Mar 2024"),
    ("03/2024", "Mar 2024"),
    ("2023-04 to 2024-03", "Apr 2023 – Mar 2024"),
    ("2024 Feb-May", "Feb–May 2024"),
  ] {
    expect reread(typed) == meant
  }
}

test "whatever could be misread is refused" {
  for typed in [
    "", "March", "Ju 2024", "Mar 24", "13/2024", "2024-03-09", "5 June 2024", "2025-2024",
    "Nov–Feb 2024", "FY2024", "Jan, Mar 2024", "2022 & 2024", "2022 and 2024", "0000", "202403",
  ] {
    expect reread(typed) == "unreadable"
  }
}

test "a range needs both of its ends, and a sign between them" {
  typed = each(
    "through Mar 2024",
    "2024 to Jun",
    "Q1 to 2024",
    "2024 to",
    "2024 -",
    "Jan/Mar 2024",
    "2022 2024",
    "2023/2024",
    "2024-Q1-March",
  )
  expect reread(typed) == "unreadable"
}

test "a year isn't a month" {
  expect read_month("May 2019") == month_of(2019, 5)
  expect read_month("2019") is none
}

test "any period that the page writes can be typed back in" (period: Period) {
  expect read(period.text()) == period
}

test "no text makes it panic" (text: Text) { _ = read(text) }

type Style = year | quarter | name | figures | year_first
type Offset = Int where 0 <= it < 36

// One end of a range, in 2023 to 2025.
data Written { style: Style, offset: Offset }

fn Written.month(self) -> Month { month_of(2023, 1) + @offset }

fn Written.period(self) -> Period {
  size = match @style {
    :year => 12
    :quarter => 3
    else => 1
  }

  first = @month() / size * size
  Period { first, last: first + size - 1 }
}

fn Written.text(self) -> Text {
  (year, number) = (@month() / 12, @month() % 12 + 1)
  match @style {
    :year => "{year}"
    :quarter => "Q{(number + 2) / 3} {year}"
    :name => "{month_names[number - 1]} {year}"
    :figures => "{number}/{year}"
    :year_first => "{year}-{number.zero_pad(2)}"
  }
}

test "two ends are a range just when they're in order, with a range's sign between" (
  from: Written,
  offset: Offset,
) {
  to = Written { ..from, offset }
  meant = Period.between(from.period().first, to.period().last)
  for sign in [" to ", " through ", "-", " - ", "–", " — "] {
    expect read("{from.text()}{sign}{to.text()}") == meant
    expect read("{sign}{to.text()}") is none and read("{from.text()}{sign}") is none
  }

  for sign in [" ", "/", " / ", "_", ". ", " | ", ", ", " & ", " and "] {
    expect read("{from.text()}{sign}{to.text()}") is none
  }
}

test "\"to\" is never read as a part of one month or quarter" (end: Written) {
  expect read(end.text()) == end.period()
  if words_and_dashes(end.text()) is [first, second] { expect read("{first} to {second}") is none }
}

// Every mark of punctuation and every symbol in Unicode, less the dashes, slash and full stop.
fn other_signs() -> List<Text> {
  all = List.filled_by(0x20000, code => code).filter_map(code => Char.of(code))
  all
    .filter(c => unicode.is_punctuation_or_symbol(c) and c is not '-' | '‐'..='―' | '/' | '.')
    .map(c => "{c}")
}

test "no other sign is passed over, wherever it is in the months" {
  for sign in other_signs() + ["..", "...", ". . ."] {
    for typed in ["{sign}2023", "2023{sign}", "Mar{sign} 2024", "2023 {sign}- 2024"] {
      expect reread(typed) == "unreadable"
    }
  }
}

test "spaces, dashes, slashes and single full stops may part a month from its year" {
  for sign in [" ", "\t", "\u{a0}", "\u{202f}", "-", "‑", "–", " — ", "/", " / ", ".", ". "] {
    expect reread("Mar{sign}2024") == "Mar 2024"
  }

  expect reread("Jan. 2024 - Mar. 2024.") == "Jan–Mar 2024"
}
