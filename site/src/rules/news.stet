// Says what a change did to the cards, since one document can move several that aren't in sight.
import ./deal { Deal }

// Each sentence names the cards that moved in one way.
pub fn of(before: Deal, after: Deal) -> List<Text> {
  var reopened = List<Text>(), ready = List<Text>()
  for card in after.cards.sorted_by(it => Int(it.request.id)) {
    was = (before.card(card.request.id) else continue).stage
    was_waiting = was is :asked | :partly_answered
    if was_waiting and card.stage == :in_review { ready.push(card.request.number()) }
    if not was_waiting and card.stage is :asked | :partly_answered {
      reopened.push(card.request.number())
    }
  }

  var sentences = List<Text>()
  if not reopened.is_empty() { sentences.push("Reopened: {reopened.join(", ")}.") }
  if not ready.is_empty() { sentences.push("Ready for review: {ready.join(", ")}.") }
  sentences
}
