import ./fixtures { ash, forest, payroll, payroll_request }

test "the news names each card that became ready or reopened" {
  asked = forest([ash], requests: [1, 2, 3].map(number => payroll_request(number, 1, number * 4)))
  var answered = copy asked
  answered.put_document(payroll(1, [ash], 1, 8))
  expect of(asked, answered) == ["Ready for review: R-1, R-2."]
  expect of(answered, asked) == ["Reopened: R-1, R-2."]
  expect of(asked, asked).is_empty()
}

test "a preview has each card whose gaps change, even if it lacks as many months as before" {
  before = forest(
    [ash],
    requests: [payroll_request(1, 1, 12), payroll_request(2, 10, 12)],
    documents: [payroll(1, [ash], 1, 3)],
  )
  var after = copy before
  after.put_document(payroll(1, [ash], 4, 6))
  expect effects(before, after)
    == [Effect { card: after.cards[0], was_missing: 9, missing: 9, new_stage: none }]
}

test "the news tells a closed card that needs a new review from one that has a gap" {
  var before = forest([ash], documents: [payroll(1, [ash], 1, 12), payroll(2, [ash], 1, 8)])
  for number in 1..=3 {
    request = payroll_request(number, 1, number * 4)
    before.put_request(request)
    expect before.move(request.id, :closed) is none
  }

  var after = copy before
  after.put_document(payroll(1, [ash], 1, 4))
  expect of(before, after) == ["Reopened: R-3.", "Reopened for review: R-2."]
}

test "an Undo's notice lists the cards that moved by their new stage, unless the deal was replaced" {
  var asked = forest([ash])
  for number in [3, 1, 2] { asked.put_request(payroll_request(number, 1, number * 4)) }
  asked.put_request(payroll_request(4, 12, 12))
  var answered = copy asked
  answered.put_document(payroll(1, [ash], 1, 8))
  change = Change { name: "It", done: "Did it." }
  expect change.notice("redone", asked, answered)
    == "It was redone. R-3 is Partly answered. R-1, R-2 are In review."
  expect change.notice("undone", answered, asked) == "It was undone. R-1, R-2, R-3 are in Asked."
  expect Change { ..change, reach: :whole_deal }.notice("undone", answered, asked)
    == "It was undone."
}

test "a change is announced with the cards that it moved, unless it's a move or another deal" {
  asked = forest([ash], requests: [payroll_request(1, 1, 12)])
  answered =
    forest([ash], requests: [payroll_request(1, 1, 12)], documents: [payroll(1, [ash], 1, 12)])
  expect Change { name: "It", done: "Did it." }.announcement(asked, answered)
    == "Did it. Ready for review: R-1."
  expect opening(answered).announcement(asked, answered) == "Opened Forest."
  expect move(asked.cards[0], :in_review).announcement(asked, answered) == "Moved R-1 to In review."
  expect move(asked.cards[0], :asked).announcement(asked, asked) is none
}
