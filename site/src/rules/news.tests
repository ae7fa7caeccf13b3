import ./fixtures { ash, payroll, payroll_request }

test "the news names each card that became ready or reopened" {
  var asked = Deal("Forest")
  asked.put_company(ash)
  for number in 1..=3 { asked.put_request(payroll_request(number, 1, number * 4)) }
  var answered = copy asked
  answered.put_document(payroll(1, [ash], 1, 8))
  expect of(asked, answered) == ["Ready for review: R-1, R-2."]
  expect of(answered, asked) == ["Reopened: R-1, R-2."]
  expect of(asked, asked).is_empty()
}
