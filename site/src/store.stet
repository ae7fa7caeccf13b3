// The deal that's open, which is saved in the browser, and the history of its changes.
import locale
import storage
import time
import widgets/toasts
import ./rules/backup
import ./rules/card { Stage }
import ./rules/deal { Deal }
import ./rules/example
import ./rules/history { History, Step }
import ./rules/news { Change }
import ./rules/records { RequestId }

pub const example_deal = example.harbourline()

// Older versions of the page saved here. Their deal stands in until the first change.
live older = storage.slot("deal", example_deal, from_text: backup.read_saved)

// Only :unsent outlasts a crash. An Undo after another tab's change would erase that tab's work.
live saved = storage.slot(
  "deal",
  @older.value,
  from_text: backup.read_saved,
  area: :unsent,
  on.outside_change: forget_history(),
)

var history = History()

pub live deal: Deal = @saved.value
pub live room = @deal.room
pub live is_unreadable = @saved.is_unreadable or (@saved.found is none and @older.is_unreadable)
pub live has_unsaved_changes = @saved.has_failed

// The example can be replaced without asking, until someone has worked on it.
pub live is_untouched = @deal == example_deal
pub live can_undo = @history.can_undo()
pub live can_redo = @history.can_redo()

// The text that `is_unreadable` is about, exactly as it was saved.
pub fn unreadable_text() -> Text? {
  Storage.get(if @saved.is_unreadable { :unsent } else { :local }, "deal")
}

pub fn today() -> time.Date {
  locale.local_date(Clock.now()) else panic("the clock has a date")
}

// Makes a change, as `change_to` does.
pub fn change(made: Change, make_change: pure fn(edit Deal)) -> ignorable Bool {
  var after = copy @deal
  make_change(edit after)
  change_to(made, after)
}

// Saves a deal as a step that can be undone, and announces it. Returns false if another tab got
// there first.
pub fn change_to(made: Change, after: Deal) -> ignorable Bool {
  before = copy @deal
  if not save(after) { return false }
  if after == before { return true }
  if made.announcement(before, after) is some(text) { announce(text) } else { announce.stop() }
  @history.record(before, made)
  true
}

// Moves a card, or says why it can't go there.
pub fn move(id: RequestId, stage: Stage, before: RequestId? = none) {
  moved = copy (@deal.card(id) else return)
  var after = copy @deal
  if after.move(id, stage, before) is some(reason) {
    toasts.show(news.refusal(reason, @room, moved.request), kind: :warning)
  } else {
    change_to(news.move(moved, stage), after)
  }
}

// Every write comes through here. A tab that was frozen hasn't heard what the others saved, and
// mustn't write over that, or act on an id that may now mean something else.
fn save(after: Deal) -> Bool {
  shown = copy @deal
  was_current = @saved.change(newest => {
    if newest != shown { return false }
    newest = copy after
    true
  })

  if not was_current {
    forget_history()
    toasts.show("Another tab had changed the deal. Check it, and try again.", kind: :warning)
  }

  was_current
}

// Only the latest change has a toast, so its button can't undo any other.
action announce(text: Text) {
  restart if running

  if await toasts.show_with_button(text, "Undo", duration: 7s) { undo() }
}

// No Undo or Redo changes the deal without saying so. Only these two step through the history.
pub fn undo() {
  claim not old @can_undo or toasts.show called

  if @history.undo(@deal) is some(step) { travel(step, "undone") }
}

pub fn redo() {
  claim not old @can_redo or toasts.show called

  if @history.redo(@deal) is some(step) { travel(step, "redone") }
}

fn travel(step: Step, verb: Str) {
  notice = step.change.notice(verb, @deal, step.deal)
  if not save(step.deal) { return }
  toasts.show(notice, duration: 7s)
  announce.stop()
}

fn forget_history() {
  @history = History()
  announce.stop()
}
