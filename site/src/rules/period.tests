fn span(year: Year, number: Int, last_year: Year, last_number: Int) -> Period {
  Period { first: month_of(year, number), last: month_of(last_year, last_number) }
}

test "a period is written without repeating its year" {
  expect span(2024, 3, 2024, 3).text() == "Mar 2024"
  expect span(2024, 1, 2024, 12).text() == "Jan–Dec 2024"
  expect span(2024, 12, 2025, 1).text() == "Dec 2024 – Jan 2025"
}

test "a period includes both of its ends" {
  expect span(2024, 1, 2026, 12).size() == 36
  expect span(2024, 1, 2024, 6).overlap(span(2024, 6, 2024, 9)) == span(2024, 6, 2024, 6)
  expect span(2024, 1, 2024, 6).overlap(span(2024, 7, 2024, 9)) is none
}
