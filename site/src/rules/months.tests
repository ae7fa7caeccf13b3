import ./period { month_of }

type Offset = Int where 0 <= it < 24

const start = month_of(2024, 1)

fn span(from: Offset, to: Offset) -> Period {
  Period { first: start + min(from, to), last: start + max(from, to) }
}

test "a cut in the middle leaves both ends" {
  left = Months.of(span(0, 23)).without(span(3, 5)).without(span(11, 12)).without(span(23, 23))
  expect left.text() == "Jan–Mar 2024, Jul–Nov 2024, Feb–Nov 2025"
  expect left.count() == 18
  expect left.within(span(2, 7)).text() == "Mar 2024, Jul–Aug 2024"
}

test "subtraction agrees with crossing months off one by one" (cuts: List<(Offset, Offset)>) {
  var left = Months.of(span(0, 23)), is_left = List.filled(24, true)
  for (from, to) in cuts {
    left = left.without(span(from, to))
    for offset in min(from, to)..=max(from, to) { is_left[offset] = false }
  }

  for offset, expected in is_left { expect left.has(start + offset) == expected }
  expect left.count() == is_left.count(it => it)
}
