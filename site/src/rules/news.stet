// Words the notices: what a change did, what its Undo did, and why a move was refused. They name
// the cards that moved, since one document can move several that aren't in sight.
import ./card { Card, Refusal, Stage, sorted_by_number }
import ./coverage
import ./deal { Deal }
import ./records { DataRoom, Request }

// A change to the deal, as the notices tell of it.
pub data Change {
  name: Text,   // Undo and Redo call it this. It begins a sentence, as "The deletion of R-8" does.
  done: Text?,  // This announces it, as "Deleted R-8." does. With none, it's made in silence.
  reach: Reach = :any_card,
}

// Which cards a change can move. With `one_card`, `done` has already said which. A card of another
// deal has nothing to do with this deal's, even if they share a number, so a change of the whole
// deal is never said to have moved one.
pub type Reach = any_card | one_card | whole_deal

pub fn move(card: Card, stage: Stage) -> Change {
  number = card.request.number()
  if stage == card.stage {
    Change { name: "The move of {number} within {stage.label}", done: none, reach: :one_card }
  } else {
    Change {
      name: "The move of {number} to {stage.label}",
      done: "Moved {number} to {stage.label}.",
      reach: :one_card,
    }
  }
}

pub fn opening(other: Deal) -> Change {
  Change {
    name: "The opening of {other.target}",
    done: "Opened {other.target}.",
    reach: :whole_deal,
  }
}

// Says that the change was made, which led from `before` to `after`.
pub fn Change.announcement(self, before: Deal, after: Deal) -> Text? {
  done = try @done
  if @reach == :any_card { ([done] + of(before, after)).join(" ") } else { done }
}

// Each sentence names the cards that moved in one way.
fn of(before: Deal, after: Deal) -> List<Text> {
  var reopened = List<Text>(), to_review = List<Text>(), ready = List<Text>()
  for card in sorted_by_number(after.cards) {
    was = (before.card(card.request.id) else continue).stage
    was_waiting = was is :asked | :partly_answered
    if was_waiting and card.stage == :in_review { ready.push(card.request.number()) }
    if was == :closed and card.stage == :in_review { to_review.push(card.request.number()) }
    if not was_waiting and card.stage is :asked | :partly_answered {
      reopened.push(card.request.number())
    }
  }

  var sentences = List<Text>()
  if not reopened.is_empty() { sentences.push("Reopened: {reopened.join(", ")}.") }
  if not to_review.is_empty() {
    sentences.push("Reopened for review: {to_review.join(", ")}.")
  }

  if not ready.is_empty() { sentences.push("Ready for review: {ready.join(", ")}.") }
  sentences
}

// Says that the change was undone or redone, which led from `before` to `after`.
pub fn Change.notice(self, verb: Str, before: Deal, after: Deal) -> Text {
  var notice = "{@name} was {verb}."
  if @reach == :whole_deal { return notice }
  for stage in Stage.all {
    numbers = moved_to(stage, before, after).map(request => request.number())
    if numbers.is_empty() { continue }
    are = if numbers.size == 1 { "is" } else { "are" }
    notice.add(
      " {numbers.join(", ")} {are} {if stage == :asked { "in " } else { "" }}{stage.label}."
    )
  }

  notice
}

fn moved_to(stage: Stage, before: Deal, after: Deal) -> List<Request> {
  moved = after.cards.filter(card => {
    card.stage == stage and before.card(card.request.id) is some(was) and was.stage != stage
  })

  sorted_by_number(moved).map(card => card.request)
}

// Says why a card can't be moved.
pub fn refusal(reason: Refusal, room: DataRoom, request: Request) -> Text {
  number = request.number()
  match reason {
    :months_missing => {
      missing = coverage.tally(room, request).missing.with_noun("month", "months")
      "{number} can't close with {missing} missing. Log a document, or waive what won't come."
    }
    :nothing_missing =>
      "{number} has no gaps. To send it back, reject a document or report missing months."
    :nothing_arrived =>
      "Nothing usable has arrived for {number}. It moves on when you log a document."
    :something_arrived => "Part of {number} has already arrived, so it counts as partly answered."
  }
}

// How a change would leave one card. `was_missing` is none for a card that's new.
pub data Effect { card: Card, was_missing: Int?, missing: Int, new_stage: Stage? }

// The cards that are new, or whose stage or missing months are different.
pub fn effects(before: Deal, after: Deal) -> List<Effect> {
  var found = List<Effect>()
  for card in sorted_by_number(after.cards) {
    earlier = before.card(card.request.id)
    was_missing = earlier.map(it => coverage.tally(before.room, it.request).missing)
    missing = coverage.tally(after.room, card.request).missing
    new_stage = if card.stage != earlier?.stage { some(card.stage) } else { none }
    is_changed = missing != was_missing
      or new_stage is not none
      or (earlier is some(was)
        and coverage.has_lost_a_month(after.room, card.request, before.room, was.request))
    if is_changed { found.push(Effect { card, was_missing, missing, new_stage }) }
  }

  found
}
