// A request's place on the board, and how that follows the documents.
import json { Json }
import ./coverage
import ./meaning
import ./period { Month }
import ./records { DataRoom, Request }
import ./review

pub table Stage   | label: Str {
  asked           | "Asked"
  partly_answered | "Partly answered"
  in_review       | "In review"
  closed          | "Closed"
}

pub Stage is Json

// `reopened` says why a card was last sent back, until someone moves it to another stage. A card
// that went back to Asked or Partly answered also loses the mark once its last gap is filled. One
// that was reopened for review has no gap, and keeps the mark however many documents arrive.
pub data Card is Json { request: Request, stage: Stage, reopened: Text? = none }

// The board keeps its cards in the order that someone gave them. Every other list goes by number.
pub fn sorted_by_number(cards: [Card]) -> List<Card> {
  cards.sorted_by(card => Int(card.request.id))
}

pub type Refusal = months_missing | nothing_missing | nothing_arrived | something_arrived

// Why a card can't be in a stage, or none if it can. A review may begin before all has arrived.
table objection(stage: Stage, is_complete: Bool, has_answer: Bool) -> Refusal? {
  :closed                        | false | _     => Refusal.months_missing
  :asked or :partly_answered     | true  | _     => Refusal.nothing_missing
  :partly_answered or :in_review | false | false => Refusal.nothing_arrived
  :asked                         | false | true  => Refusal.something_arrived
  _                              | _     | _     => none
}

pub fn Stage.suits(self, is_complete: Bool, has_answer: Bool) -> Bool {
  objection(self, is_complete, has_answer) is none
}

pub fn refusal(room: DataRoom, request: Request, stage: Stage) -> Refusal? {
  claim (result is none) == meaning.is_true_of(stage, room, request)

  objection(stage, coverage.is_complete(room, request), coverage.has_answer(room, request))
}

// Where the documents alone would put a request. Only a person closes one.
pub fn natural_stage(room: DataRoom, request: Request) -> Stage {
  claim result != :closed and meaning.is_true_of(result, room, request)
  claim (result == :in_review) == meaning.nothing_is_missing(room, request)

  if coverage.is_complete(room, request) { return :in_review }
  if coverage.has_answer(room, request) { :partly_answered } else { :asked }
}

// Returns the card as it should be after a change, which led from `earlier` to `room`, and from the
// card's own request to `request`. `cause` is its mark if it's sent back, so only a change that's
// proved not to send it back may give none.
pub fn Card.settled(
  self,
  earlier: DataRoom,
  room: DataRoom,
  request: Request,
  cause: Text?,
) -> Card {
  proved require cause is not none or not meaning.is_sent_back(self, earlier, room, request)
  claim identical(result.request, request)
  claim result.stage == meaning.stage_after(self, earlier, room, request)

  // Whatever that rule says, a card never looks further along than it is.
  claim meaning.is_true_of(result.stage, room, request)
  claim (result.stage == :closed)
    == (@stage == :closed
      and meaning.nothing_is_missing(room, request)
      and not meaning.needs_new_review(room, request, earlier, @request))
  claim if meaning.has_lost_a_month(room, request, earlier, @request) {
    result.stage is :asked | :partly_answered
  }

  // No month of a closed card rests only on what came after its review.
  claim if result.stage == :closed and meaning.nothing_is_missing(earlier, @request) {
    every company in room.companies {
      every month: Month {
        has_its_document = any was in earlier.documents {
          meaning.counts_for(was, @request, company, month)
            and meaning.still_counts(was.id, room, request, company, month)
        }

        has_its_waiver = any waiver in @request.waivers {
          meaning.waives(waiver, company, month) and request.waivers.has(waiver)
        }

        if meaning.is_required(request, company, month) { has_its_document or has_its_waiver }
      }
    }
  }

  // No card leaves Closed without saying why.
  claim if @stage == :closed and result.stage != :closed {
    result.reopened is not none and result.reopened == cause
  }

  if coverage.is_complete(room, request) {
    if @stage is :asked | :partly_answered { return Card { request, stage: :in_review } }
    if @stage == :closed and review.is_outdated(room, request, earlier, @request) {
      return Card { request, stage: :in_review, reopened: cause }
    }

    return Card { ..self, request }
  }

  stage = natural_stage(room, request)
  if @stage is :asked | :partly_answered { return Card { ..self, request, stage } }
  review_goes_on = @stage == :in_review
    and stage == :partly_answered
    and not coverage.has_lost_a_month(room, request, earlier, @request)
  if review_goes_on { Card { ..self, request } } else { Card { request, stage, reopened: cause } }
}
