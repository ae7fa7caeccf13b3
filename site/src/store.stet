// The deal that's open, and the only ways to change it: a change, an Undo and a Redo. Each is saved
// by saving.stet, remembered by rules/history.stet, and put into words by rules/news.stet.
import locale
import time
import widgets/toasts
import ./rules/card { Stage }
import ./rules/deal { Deal }
import ./rules/example
import ./rules/history { History, Step }
import ./rules/news { Change }
import ./rules/records { RequestId }
import ./saving { saved_deal }

pub const example_deal = example.harbourline()

live saved = saved_deal(example_deal, on.outside_change: forget_history())
var history = History()

pub live deal: Deal = @saved.deal
pub live room = @deal.room
pub live is_unreadable = @saved.is_unreadable
pub live has_unsaved_changes = @saved.has_failed

// The example can be replaced without asking, until someone has worked on it.
pub live is_untouched = @deal == example_deal
pub live can_undo = @history.can_undo()
pub live can_redo = @history.can_redo()

pub fn unreadable_text() -> Text? { @saved.unreadable_text() }

pub fn today() -> time.Date {
  locale.local_date(Clock.now()) else panic("the clock has a date")
}

// Makes a change, as `change_to` does.
pub fn change(made: Change, make_change: pure fn(edit Deal)) -> ignorable Bool {
  var after = copy @deal
  make_change(edit after)
  change_to(made, after)
}

// Saves a deal as a step that can be undone, and announces it. Returns false if another tab got
// there first.
pub fn change_to(made: Change, after: Deal) -> ignorable Bool {
  before = copy @deal
  if not save(after) { return false }
  if after == before { return true }
  if made.announcement(before, after) is some(text) { announce(text) } else { announce.stop() }
  @history.record(before, made)
  true
}

// Moves a card, or says why it can't go there.
pub fn move(id: RequestId, stage: Stage, before: RequestId? = none) {
  moved = copy (@deal.card(id) else return)
  var after = copy @deal
  if after.move(id, stage, before) is some(reason) {
    toasts.show(news.refusal(reason, @room, moved.request), kind: :warning)
  } else {
    change_to(news.move(moved, stage), after)
  }
}

// Every write comes through here.
fn save(after: Deal) -> Bool {
  if @saved.save(after) { return true }
  forget_history()
  toasts.show("Another tab had changed the deal. Check it, and try again.", kind: :warning)
  false
}

// Only the latest change has a toast, so its button can't undo any other.
action announce(text: Text) {
  restart if running

  if await toasts.show_with_button(text, "Undo", duration: 7s) { undo() }
}

// No Undo or Redo changes the deal without saying so. Only these two step through the history.
pub fn undo() {
  claim not old @can_undo or toasts.show called

  if @history.undo(@deal) is some(step) { travel(step, "undone") }
}

pub fn redo() {
  claim not old @can_redo or toasts.show called

  if @history.redo(@deal) is some(step) { travel(step, "redone") }
}

fn travel(step: Step, verb: Str) {
  notice = step.change.notice(verb, @deal, step.deal)
  if not save(step.deal) { return }
  toasts.show(notice, duration: 7s)
  announce.stop()
}

// An Undo after another tab's change would erase that tab's work.
fn forget_history() {
  @history = History()
  announce.stop()
}
