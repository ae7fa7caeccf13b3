// Says what a change did to the cards, since one document can move several that aren't in sight.
import ./card { Card, Stage }
import ./coverage
import ./deal { Deal }
import ./records { Request }

// Each sentence names the cards that moved in one way.
pub fn of(before: Deal, after: Deal) -> List<Text> {
  var reopened = List<Text>(), to_review = List<Text>(), ready = List<Text>()
  for card in after.cards.sorted_by(it => Int(it.request.id)) {
    was = (before.card(card.request.id) else continue).stage
    was_waiting = was is :asked | :partly_answered
    if was_waiting and card.stage == :in_review { ready.push(card.request.number()) }
    if was == :closed and card.stage == :in_review { to_review.push(card.request.number()) }
    if not was_waiting and card.stage is :asked | :partly_answered {
      reopened.push(card.request.number())
    }
  }

  var sentences = List<Text>()
  if not reopened.is_empty() { sentences.push("Reopened: {reopened.join(", ")}.") }
  if not to_review.is_empty() {
    sentences.push("Reopened for review: {to_review.join(", ")}.")
  }

  if not ready.is_empty() { sentences.push("Ready for review: {ready.join(", ")}.") }
  sentences
}

// What Undo and Redo know of a change. `name` begins a sentence, as "The deletion of R-8" does.
pub data Change { name: Text, replaces_deal: Bool = false }

// Says that the change was undone or redone, which led from `before` to `after`.
pub fn Change.notice(self, verb: Str, before: Deal, after: Deal) -> Text {
  var notice = "{@name} was {verb}."

  // Two deals' cards have nothing to do with each other, even if they share their numbers.
  if @replaces_deal { return notice }
  for stage in Stage.all {
    numbers = moved_to(stage, before, after).map(request => request.number())
    if numbers.is_empty() { continue }
    are = if numbers.size == 1 { "is" } else { "are" }
    notice.add(
      " {numbers.join(", ")} {are} {if stage == :asked { "in " } else { "" }}{stage.label}."
    )
  }

  notice
}

fn moved_to(stage: Stage, before: Deal, after: Deal) -> List<Request> {
  moved = after.cards.filter(card => {
    card.stage == stage and before.card(card.request.id) is some(was) and was.stage != stage
  })

  moved.map(card => card.request).sorted_by(request => Int(request.id))
}

// How a change would leave one card. `was_missing` is none for a card that's new.
pub data Effect { card: Card, was_missing: Int?, missing: Int, new_stage: Stage? }

// The cards that are new, or whose stage or missing months are different.
pub fn effects(before: Deal, after: Deal) -> List<Effect> {
  var found = List<Effect>()
  for card in after.cards.sorted_by(it => Int(it.request.id)) {
    earlier = before.card(card.request.id)
    was_missing = earlier.map(it => coverage.tally(before.room, it.request).missing)
    missing = coverage.tally(after.room, card.request).missing
    new_stage = if card.stage != earlier?.stage { some(card.stage) } else { none }
    is_changed = missing != was_missing
      or new_stage is not none
      or (earlier is some(was)
        and coverage.has_lost_a_month(after.room, card.request, before.room, was.request))
    if is_changed { found.push(Effect { card, was_missing, missing, new_stage }) }
  }

  found
}
