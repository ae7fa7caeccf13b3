// The form that adds a company, or corrects its dates.
import ../rules/drafts { CompanyDraft }
import ./frame { Frame }

pub view CompanyForm(start: CompanyDraft) {
  var draft = start

  is_new = start.original is none

  <Frame
    title={if is_new { "New company" } else { "Edit the company" }}
    button={if is_new { "Add it" } else { "Save" }}
    done="{if is_new { "Added" } else { "Saved" }} {@draft.name.trim()}."
    change="The {if is_new { "addition" } else { "edit" }} of {@draft.name.trim()}"
    draft={:company(@draft)}
  >
    <label>"Name" <input autofocus autocomplete="off" value={edit @draft.name}/></label>
    <div class="pair">
      <label>
        "Founded in" <input aria-label="Founded in" autocomplete="off" value={edit @draft.founded}/>
        <small>"Its first month, such as Mar 2019"</small>
      </label>
      <label>
        "Ceased in" <input aria-label="Ceased in" autocomplete="off" value={edit @draft.ceased}/>
        <small>"Its last month, if it has been wound up"</small>
      </label>
    </div>
  </Frame>
}
