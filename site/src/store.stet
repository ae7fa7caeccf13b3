// The deal that's open, which is saved in the browser, and the history of its changes.
import locale
import storage
import time
import extra/undo
import widgets/toasts
import ./rules/backup
import ./rules/card { Refusal, Stage }
import ./rules/coverage
import ./rules/deal { Deal }
import ./rules/example
import ./rules/news
import ./rules/records { Request, RequestId }
import ./views/figures

pub const example_deal = example.harbourline()

// Older versions of the page saved here. Their deal stands in until the first change.
live older = storage.slot("deal", example_deal, from_text: backup.read_saved)

// Only :unsent outlasts a crash. An Undo after another tab's change would erase that tab's work.
live saved = storage.slot(
  "deal",
  @older.value,
  from_text: backup.read_saved,
  area: :unsent,
  on.outside_change: forget_history(),
)

var history = undo.History<Deal>.new(max_steps: 100)

pub live deal: Deal = @saved.value
pub live room = @deal.room
pub live is_unreadable = @saved.is_unreadable or (@saved.found is none and @older.is_unreadable)
pub live has_unsaved_changes = @saved.has_failed

// The example can be replaced without asking, until someone has worked on it.
pub live is_untouched = @deal == example_deal
pub live can_undo = @history.can_undo()
pub live can_redo = @history.can_redo()

// The text that `is_unreadable` is about, exactly as it was saved.
pub fn unreadable_text() -> Text? {
  Storage.get(if @saved.is_unreadable { :unsent } else { :local }, "deal")
}

pub fn today() -> time.Date {
  locale.local_date(Clock.now()) else panic("the clock has a date")
}

// Makes a change, and announces it as `done`, along with the cards that it moved. Returns false if
// another tab got there first.
pub fn change(done: Str, make_change: pure fn(edit Deal)) -> ignorable Bool {
  var after = copy @deal
  make_change(edit after)
  take_step(after, ([copy done] + news.of(@deal, after)).join(" "))
}

// The other deal's cards have nothing to do with these, so none is said to have moved.
pub fn replace(done: Str, other: Deal) { _ = take_step(other, done) }

// Saves a deal as a step that can be undone.
fn take_step(after: Deal, done: Text?) -> Bool {
  before = copy @deal
  if not save(after) { return false }
  if after == before { return true }
  @history.record(before)
  if done is some(text) { announce(text) } else { announce.stop() }
  true
}

// Every write comes through here. A tab that was frozen hasn't heard what the others saved, and
// mustn't write over that, or act on an id that may now mean something else.
fn save(after: Deal) -> Bool {
  shown = copy @deal
  was_current = @saved.change(newest => {
    if newest != shown { return false }
    newest = copy after
    true
  })

  if not was_current {
    forget_history()
    toasts.show("Another tab had changed the deal. Check it, and try again.", kind: :warning)
  }

  was_current
}

// Only the latest change has a toast, so its button can't undo any other.
action announce(text: Text) {
  restart if running

  if await toasts.show_with_button(text, "Undo", duration: 7s) { undo() }
}

// No Undo or Redo changes the deal without saying so. Only these two step through the history.
pub fn undo() {
  claim not old @can_undo or toasts.show called

  var earlier = copy @deal
  if @history.undo(edit earlier) { travel_to(earlier) }
}

pub fn redo() {
  claim not old @can_redo or toasts.show called

  var later = copy @deal
  if @history.redo(edit later) { travel_to(later) }
}

fn travel_to(deal: Deal) {
  if save(deal) { announce.stop() }
}

fn forget_history() {
  @history.clear()
  announce.stop()
}

// Moves a card, or says why it can't go there.
pub fn move(id: RequestId, stage: Stage, before: RequestId? = none) {
  moved = copy (@deal.card(id) else return)
  var after = copy @deal
  if after.move(id, stage, before) is some(refusal) {
    toasts.show(explain(refusal, moved.request), kind: :warning)
  } else {
    done = "Moved {moved.request.number()} to {stage.label}."
    _ = take_step(after, if stage != moved.stage { done } else { none })
  }
}

fn explain(refusal: Refusal, request: Request) -> Text {
  number = request.number()
  match refusal {
    :months_missing => {
      missing = figures.months(coverage.tally(@room, request).missing)
      "{number} can't close with {missing} missing. Log a document, or waive what won't come."
    }
    :nothing_missing =>
      "{number} has no gaps. To send it back, reject a document or report missing months."
    :nothing_arrived =>
      "Nothing usable has arrived for {number}. It moves on when you log a document."
    :something_arrived => "Part of {number} has already arrived, so it counts as partly answered."
  }
}
