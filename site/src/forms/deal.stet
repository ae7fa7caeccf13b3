// The form that starts a deal, or renames the one that's open.
import ../rules/drafts { DealDraft }
import ../rules/news { Change }
import ../store
import ./frame { Frame, Wording }

fn wording(draft: DealDraft) -> Wording {
  target = draft.target.trim()
  if draft.original is none {
    Wording {
      title: "Start a new deal",
      button: "Start it",
      change: Change { name: "The start of a new deal for {target}", done: "Started a new deal." },
    }
  } else {
    Wording {
      title: "Rename the deal",
      button: "Save",
      change: Change { name: "The renaming of the deal to {target}", done: "Renamed the deal." },
    }
  }
}

pub view DealForm(start: DealDraft) {
  var draft = start

  <Frame wording={wording(@draft)} draft={:deal(@draft)}>
    <label>
      "The company that's being bought"
      <input autofocus autocomplete="off" value={edit @draft.target}/>
    </label>
    if start.original is none and not store.is_untouched {
      <p class="alert warning">
        "This replaces {store.deal.target}. To keep that, download a backup first."
      </p>
    }
  </Frame>
}
