// What every form shares: its dialog, its buttons, and a preview of what saving it would do.
import widgets/dialog
import ../rules/deal { Deal }
import ../rules/drafts { Draft }
import ../rules/news { Change, Effect }
import ../store
import ../views/timeline { Thumbnail }
import ./forms

type Outcome = ready(Deal) | not_ready(problem: Text)

fn outcome_of(draft: Draft, deal: Deal) -> Outcome {
  :ready(draft.applied_to(deal) catch problem { return :not_ready(problem.message) })
}

// What a form says about itself. `no_effect` is its preview if no card would change.
pub data Wording { title: Text, button: Text, change: Change, no_effect: Text = "" }

// A click outside does nothing, so that a slip can't lose what has been typed.
pub view Frame(wording: Wording, draft: Draft, children: view()) {
  var has_tried = false
  live outcome = outcome_of(draft, store.deal)

  fn submit() {
    @has_tried = true
    :ready(after) = copy @outcome else return
    if store.change_to(wording.change, after) { forms.go_on() }
  }

  <dialog.AlertDialog class="form-dialog" aria-label={wording.title} on.close={forms.cancel()}>
    <form on.submit={submit()}>
      <h2>{wording.title}</h2>
      children()
      match @outcome {
        :ready(after) => <Preview after={after} no_effect={wording.no_effect}/>
        :not_ready(problem) => if @has_tried { <p class="alert danger" role="alert">{problem}</p> }
      }
      <footer>
        if not forms.waiting_files.is_empty() {
          <span class="waiting">
            "{forms.waiting_files.size.with_noun("more file", "more files")} to log"
          </span>
          <button type="button" on.click={forms.go_on()}>"Skip this one"</button>
        }
        <button type="button" on.click={forms.cancel()}>"Cancel"</button>
        // The second half of a double click mustn't save the next file's form unseen.
        <button class="primary" on.click={if event.click_count > 1 { event.prevent_default() }}>
          {wording.button}
        </button>
      </footer>
    </form>
  </dialog.AlertDialog>
}

// A long list is better without its pictures, which take far more time and room than its words.
pub view Preview(after: Deal, no_effect: Str, is_compact: Bool = false) {
  live effects = news.effects(store.deal, after)

  if @effects.is_empty() {
    if not no_effect.is_empty() { <p class="preview muted">{no_effect}</p> }
  } else {
    <ul class="preview" class.compact={is_compact} aria-label="What this will change">
      for effect in @effects key effect.card.request.id {
        request = effect.card.request
        <li class="effect">
          <p><b>"{request.number()} {request.title}"</b>" "<small>{describe(effect)}</small></p>
          if not is_compact { <Thumbnail room={after.room} request={request}/> }
        </li>
      }
    </ul>
  }
}

fn describe(effect: Effect) -> Text {
  now = effect.missing.with_commas()
  count = if effect.was_missing is some(was) {
    "{was.with_commas()} → {now} missing"
  } else {
    "{now} missing"
  }

  if effect.new_stage is some(stage) { "{count}, goes to {stage.label}" } else { count }
}
