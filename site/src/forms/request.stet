// The forms that make a request, and that waive a part of one.
import ../rules/drafts { RequestDraft, WaiverDraft }
import ../rules/news { Change }
import ../store
import ./fields { CompaniesField, MonthsField, SubjectField }
import ./frame { Frame, Wording }

fn request_wording(draft: RequestDraft) -> Wording {
  title = draft.title.trim()
  if draft.original is some(request) {
    Wording {
      title: "Edit the request",
      button: "Save",
      change: Change { name: "The edit of {request.number()}", done: "Saved “{title}”." },
    }
  } else {
    Wording {
      title: "New request",
      button: "Add it",
      change: Change { name: "The new request for “{title}”", done: "Asked for “{title}”." },
    }
  }
}

pub view RequestForm(start: RequestDraft) {
  var draft = start

  <Frame wording={request_wording(@draft)} draft={:request(@draft)}>
    <label>
      "What you're asking for" <input autofocus autocomplete="off" value={edit @draft.title}/>
    </label>
    <SubjectField subject={edit @draft.subject}>
      "Any document on the same subject counts toward it."
      if start.original is some(request) and not request.waivers.is_empty() {
        " A new subject drops its waivers."
      }
    </SubjectField>
    <label>
      <input type="checkbox" checked={edit @draft.is_of_every_company}/>
      "Every company, including any added later"
    </label>
    if not @draft.is_of_every_company {
      <CompaniesField typed={edit @draft.extent} among={store.room.companies}/>
    }
    <MonthsField months={edit @draft.extent.months}/>
  </Frame>
}

fn waiver_wording(draft: WaiverDraft) -> Wording {
  Wording {
    title: "Waive months",
    button: "Waive them",
    change: Change {
      name: "The waiver on {draft.original.number()}",
      done: "Waived the missing months.",
    },
  }
}

pub view WaiverForm(start: WaiverDraft) {
  var draft = start

  <Frame wording={waiver_wording(@draft)} draft={:waiver(@draft)}>
    <p class="muted">
      "They'll no longer be asked for on this request. Only months that are missing now are waived."
    </p>
    <CompaniesField typed={edit @draft.extent} among={start.offered(store.deal)}/>
    <MonthsField months={edit @draft.extent.months}/>
    <label>"Reason" <input autofocus autocomplete="off" value={edit @draft.reason}/></label>
  </Frame>
}
