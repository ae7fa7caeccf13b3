// The form that adds a company, or corrects its dates.
import ../rules/drafts { CompanyDraft }
import ../rules/news { Change }
import ./frame { Frame, Wording }

fn wording(draft: CompanyDraft) -> Wording {
  name = draft.name.trim()
  if draft.original is none {
    Wording {
      title: "New company",
      button: "Add it",
      change: Change { name: "The addition of {name}", done: "Added {name}." },
    }
  } else {
    Wording {
      title: "Edit the company",
      button: "Save",
      change: Change { name: "The edit of {name}", done: "Saved {name}." },
    }
  }
}

pub view CompanyForm(start: CompanyDraft) {
  var draft = start

  <Frame wording={wording(@draft)} draft={:company(@draft)}>
    <label>"Name" <input autofocus autocomplete="off" value={edit @draft.name}/></label>
    <div class="pair">
      <label>
        "Founded in" <input aria-label="Founded in" autocomplete="off" value={edit @draft.founded}/>
        <small>"Its first month, such as Mar 2019"</small>
      </label>
      <label>
        "Ceased in" <input aria-label="Ceased in" autocomplete="off" value={edit @draft.ceased}/>
        <small>"Its last month, if it has been wound up"</small>
      </label>
    </div>
  </Frame>
}
