import ./fixtures { ash, birch, cedar, extent, forest, in_2024, payroll, payroll_request, today }
import ./records { Hole }

const first = RequestId(1)
const second = RequestId(2)

// Ash is asked for its payroll twice: for all of 2024, and for its first half.
fn two_requests() -> Deal {
  forest([ash], requests: [payroll_request(1, 1, 12), payroll_request(2, 1, 6)])
}

fn both_closed() -> Deal {
  var deal = two_requests()
  deal.put_document(payroll(1, [ash], 1, 12))
  expect deal.move(first, :closed) is none and deal.move(second, :closed) is none
  deal
}

fn stages(deal: Deal) -> List<Stage> { sorted_by_number(deal.cards).map(it => it.stage) }

test "one document moves each card that it serves, but closes none" {
  var deal = two_requests()
  expect stages(deal) == [:asked, :asked]
  deal.put_document(payroll(1, [ash], 1, 6))
  expect stages(deal) == [:partly_answered, :in_review]
}

test "a card can't be moved to a stage that would be untrue" {
  var deal = two_requests()
  expect deal.move(first, :closed) == card.Refusal.months_missing
  expect deal.move(first, :in_review) == card.Refusal.nothing_arrived
  deal.put_document(payroll(1, [ash], 1, 11))
  expect deal.move(first, :closed) == card.Refusal.months_missing
  expect deal.move(first, :asked) == card.Refusal.something_arrived
  expect deal.move(second, :partly_answered) == card.Refusal.nothing_missing
}

test "an early review goes on as documents arrive, until one proves incomplete" {
  var deal = two_requests()
  deal.put_document(payroll(1, [ash], 7, 8))
  expect deal.move(first, :in_review) is none
  deal.put_document(payroll(2, [ash], 9, 10))
  expect stages(deal) == [:in_review, :asked]
  deal.report_hole(DocumentId(2), Hole { extent: extent([ash], 9, 9), note: "" })

  expect stages(deal) == [:partly_answered, :asked]
}

test "a hole reopens only the cards that needed those months" {
  var deal = both_closed()
  deal.report_hole(DocumentId(1), Hole { extent: extent([ash], 7, 7), note: "" })

  expect stages(deal) == [:partly_answered, :closed]
  expect deal.card(first)?.reopened == "“Payroll 1” proved incomplete."
  deal.put_document(payroll(2, [ash], 7, 7))
  expect stages(deal) == [:in_review, :closed] and deal.card(first)?.reopened is none
}

test "a rejection sends a closed card back, but only to review if another document covers it" {
  var deal = both_closed()
  deal.put_document(payroll(2, [ash], 1, 6))
  deal.set_rejection(DocumentId(1), "Unsigned")
  expect stages(deal) == [:partly_answered, :in_review]
  deal.remove_document(DocumentId(2))
  expect stages(deal) == [:asked, :asked]
}

test "a company that's found later reopens the requests that are of every company" {
  var deal = both_closed()
  deal.put_request(Request { ..payroll_request(2, 1, 6), scope: :only([ash.id]) })
  deal.put_company(birch)
  expect stages(deal) == [:partly_answered, :closed]
  expect deal.card(first)?.reopened == "Birch was added."
}

test "a wide waiver doesn't excuse months that were covered when it was granted" {
  var deal = two_requests()
  deal.put_document(payroll(1, [ash], 1, 11))
  deal.waive(first, extent([ash], 1, 12), "Not yet run", today)
  expect deal.move(first, :closed) is none
  deal.set_rejection(DocumentId(1), "Unsigned")
  expect stages(deal) == [:asked, :asked]
  expect coverage.gaps(deal.room, deal.cards[1].request, ash).periods == [in_2024(1, 11)]
}

test "a waiver outlasts a new period, but not a new subject" {
  var deal = two_requests()
  deal.waive(second, extent([ash], 1, 6), "Dormant", today)
  expect stages(deal) == [:asked, :in_review]
  deal.put_request(payroll_request(2, 2, 6))
  expect stages(deal) == [:asked, :in_review]
  deal.put_request(Request { ..payroll_request(2, 2, 6), subject: "Tax" })
  expect stages(deal) == [:asked, :asked]
}

test "the id of a company that was removed isn't given out again" {
  var deal = two_requests()
  deal.put_company(cedar)
  deal.remove_company(cedar.id)
  expect deal.new_company_id() == CompanyId(4)
}

test "a card goes ahead of the one that it was dropped on" {
  var deal = two_requests()
  expect deal.move(second, :asked, before: first) is none
  expect deal.cards.map(it => it.request.id) == [second, first]
}

test "a file can't say that a card is further along than it is" {
  saved = json.encode(two_requests())
  expect json.try_decode<Deal>(saved) == two_requests()
  stage = each(`"partly_answered"`, `"in_review"`, `"closed"`)
  expect json.try_decode<Deal>(saved.replace(`"asked"`, stage)) is none
}

test "a card in review goes back if it loses a month, even if it gains as many or more" {
  var deal = two_requests()
  deal.put_company(birch)
  deal.put_document(payroll(1, [ash], 7, 8))
  expect deal.move(first, :in_review) is none
  match each("later months", "more months", "another company", "a later request") {
    "later months" => deal.put_document(payroll(1, [ash], 8, 9))
    "more months" => deal.put_document(payroll(1, [ash], 8, 12))
    "another company" => deal.put_document(payroll(1, [birch], 7, 8))
    else => deal.put_request(payroll_request(1, 7, 13))
  }

  expect stages(deal) == [:partly_answered, :asked] and deal.card(first)?.reopened is not none
}

test "a card stays in review when a company that owes months is renamed" {
  var deal = two_requests()
  deal.put_document(payroll(1, [ash], 7, 8))
  expect deal.move(first, :in_review) is none
  deal.put_company(Company { ..ash, name: "Rowan" })
  expect stages(deal) == [:in_review, :asked]
}

test "a closed card goes to review, with the cause, when its document stops counting" {
  var deal = both_closed()
  deal.put_document(payroll(2, [ash], 1, 12))
  expect stages(deal) == [:closed, :closed]
  what_happened = each("was corrected", "proved incomplete")
  if what_happened == "was corrected" {
    deal.put_document(payroll(1, [ash], 1, 11))
  } else {
    deal.report_hole(DocumentId(1), Hole { extent: extent([ash], 12, 12), note: "" })
  }

  // The mark outlasts other changes.
  deal.put_document(payroll(3, [ash], 1, 12))
  expect stages(deal) == [:in_review, :closed]
  expect deal.card(first)?.reopened == "“Payroll 1” {what_happened}."
  expect deal.move(first, :closed) is none and deal.card(first)?.reopened is none
}

test "a closed card goes to review if a company's dates take in a month that's already covered" {
  var deal = two_requests()
  deal.put_company(cedar)
  deal.put_document(payroll(1, [ash, cedar], 1, 12))
  expect deal.move(first, :closed) is none and deal.move(second, :closed) is none
  deal.put_company(Company { ..cedar, ceased: none })
  expect stages(deal) == [:in_review, :closed]
  expect deal.card(first)?.reopened == "The dates of Cedar changed."
}

test "a closed card stays closed for a new name, a new day of receipt or fewer months" {
  var deal = both_closed()
  received = today.with_day(1)
  deal.put_document(Document { ..payroll(1, [ash], 1, 12), name: "Wages", received })
  deal.put_company(Company { ..ash, name: "Rowan", ceased: in_2024(11, 11).last })
  deal.put_request(Request { ..payroll_request(1, 2, 12), title: "Wages" })
  deal.put_document(payroll(1, [ash], 1, 11))
  expect stages(deal) == [:closed, :closed]
}
