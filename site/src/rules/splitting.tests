test "an accented letter stays in its word, and punctuation parts words" {
  name = "«Société»_Q1–Q2\u{a0}“Löhne”…給与.PDF"
  expect words_and_dashes(name) == ["société", "q1", "-", "q2", "löhne", "給与", "pdf"]
  expect words_alone(name) == ["société", "q1", "q2", "löhne", "給与", "pdf"]
}
