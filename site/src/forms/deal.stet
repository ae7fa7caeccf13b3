// The form that starts a deal, or renames the one that's open.
import ../rules/drafts { DealDraft }
import ../store
import ./frame { Frame }

pub view DealForm(start: DealDraft) {
  var draft = start

  is_new = start.original is none

  <Frame
    title={if is_new { "Start a new deal" } else { "Rename the deal" }}
    button={if is_new { "Start it" } else { "Save" }}
    done={if is_new { "Started a new deal." } else { "Renamed the deal." }}
    change="The {if is_new { "start of a new deal for" } else { "renaming of the deal to" }} {@draft.target.trim()}"
    draft={:deal(@draft)}
  >
    <label>
      "The company that's being bought"
      <input autofocus autocomplete="off" value={edit @draft.target}/>
    </label>
    if is_new and not store.is_untouched {
      <p class="alert warning">
        "This replaces {store.deal.target}. To keep that, download a backup first."
      </p>
    }
  </Frame>
}
