// The forms that log a document, and that record what's wrong with one.
import ../rules/drafts { DocumentDraft, HoleDraft, RejectionDraft }
import ../rules/news { Change }
import ../store
import ./fields { CompaniesField, MonthsField, SubjectField }
import ./frame { Frame, Wording }

fn document_wording(draft: DocumentDraft) -> Wording {
  name = draft.name.trim()
  if draft.original is none {
    Wording {
      title: "Log a document",
      button: "Log it",
      change: Change { name: "The logging of “{name}”", done: "Logged “{name}”." },
      no_effect: "This fills no gap in any request. Check its subject, companies and months.",
    }
  } else {
    Wording {
      title: "Edit the document",
      button: "Save",
      change: Change { name: "The edit of “{name}”", done: "Saved “{name}”." },
    }
  }
}

pub view DocumentForm(start: DocumentDraft) {
  var draft = start
  live outlook = @draft.outlook()

  <Frame wording={document_wording(@draft)} draft={:document(@draft)}>
    <label>"Name" <input autofocus autocomplete="off" value={edit @draft.name}/></label>
    <div class="pair">
      <SubjectField subject={edit @draft.subject}/>
      <label>"Received on" <input type="date" value={edit @draft.received}/></label>
    </div>
    <CompaniesField typed={edit @draft.extent} among={store.room.companies}/>
    <MonthsField months={edit @draft.extent.months}/>
    if @outlook != :not_ahead {
      <p class="alert warning" role="status">
        "Its last month is after the month in which it was received."
      </p>
    }
    if @outlook == :newly_ahead {
      <label>
        <input type="checkbox" checked={edit @draft.looks_ahead}/>"It looks ahead, as a budget does"
      </label>
    }
  </Frame>
}

const loses_nothing = "No request would lose a month."

fn hole_wording(draft: HoleDraft) -> Wording {
  Wording {
    title: "Report missing months",
    button: "Report them",
    change: Change {
      name: "The report of months missing from “{draft.original.name}”",
      done: "Reported the missing months.",
    },
    no_effect: loses_nothing,
  }
}

pub view HoleForm(start: HoleDraft) {
  var draft = start

  document = start.original

  <Frame wording={hole_wording(@draft)} draft={:hole(@draft)}>
    <p class="muted">
      "“{document.name}” was logged for {document.extent.period.text()}. What isn't in it? The rest will still count."
    </p>
    <CompaniesField typed={edit @draft.extent} among={start.offered(store.deal)}/>
    <MonthsField months={edit @draft.extent.months} autofocus={true}/>
    <label>"What's wrong" <input autocomplete="off" value={edit @draft.note}/></label>
  </Frame>
}

fn rejection_wording(draft: RejectionDraft) -> Wording {
  name = draft.original.name
  Wording {
    title: "Reject “{name}”",
    button: "Reject it",
    change: Change { name: "The rejection of “{name}”", done: "Rejected “{name}”." },
    no_effect: loses_nothing,
  }
}

pub view RejectionForm(start: RejectionDraft) {
  var draft = start

  <Frame wording={rejection_wording(@draft)} draft={:rejection(@draft)}>
    <p class="muted">
      "A rejected document covers nothing. It stays in the log, and can be accepted later."
    </p>
    <label>"Reason" <input autofocus autocomplete="off" value={edit @draft.reason}/></label>
  </Frame>
}
