// The forms that log a document, and that record what's wrong with one.
import ../rules/drafts { DocumentDraft, HoleDraft, RejectionDraft }
import ../store
import ./fields { CompaniesField, MonthsField, SubjectField }
import ./frame { Frame }

pub view DocumentForm(start: DocumentDraft) {
  var draft = start
  live outlook = @draft.outlook()

  is_new = start.original is none

  <Frame
    title={if is_new { "Log a document" } else { "Edit the document" }}
    button={if is_new { "Log it" } else { "Save" }}
    done="{if is_new { "Logged" } else { "Saved" }} “{@draft.name.trim()}”."
    change="The {if is_new { "logging" } else { "edit" }} of “{@draft.name.trim()}”"
    draft={:document(@draft)}
    no_effect={
      if is_new {
        "This fills no gap in any request. Check its subject, companies and months."
      } else {
        ""
      }
    }
  >
    <label>"Name" <input autofocus autocomplete="off" value={edit @draft.name}/></label>
    <div class="pair">
      <SubjectField subject={edit @draft.subject}/>
      <label>"Received on" <input type="date" value={edit @draft.received}/></label>
    </div>
    <CompaniesField typed={edit @draft.extent} among={store.room.companies}/>
    <MonthsField months={edit @draft.extent.months}/>
    if @outlook != :not_ahead {
      <p class="alert warning" role="status">
        "Its last month is after the month in which it was received."
      </p>
    }
    if @outlook == :newly_ahead {
      <label>
        <input type="checkbox" checked={edit @draft.looks_ahead}/>"It looks ahead, as a budget does"
      </label>
    }
  </Frame>
}

const loses_nothing = "No request would lose a month."

pub view HoleForm(start: HoleDraft) {
  var draft = start

  document = start.original

  <Frame
    title="Report missing months"
    button="Report them"
    done="Reported the missing months."
    change="The report of months missing from “{document.name}”"
    draft={:hole(@draft)}
    no_effect={loses_nothing}
  >
    <p class="muted">
      "“{document.name}” was logged for {document.extent.period.text()}. What isn't in it? The rest will still count."
    </p>
    <CompaniesField typed={edit @draft.extent} among={start.offered(store.deal)}/>
    <MonthsField months={edit @draft.extent.months} autofocus={true}/>
    <label>"What's wrong" <input autocomplete="off" value={edit @draft.note}/></label>
  </Frame>
}

pub view RejectionForm(start: RejectionDraft) {
  var draft = start

  name = start.original.name

  <Frame
    title="Reject “{name}”"
    button="Reject it"
    done="Rejected “{name}”."
    change="The rejection of “{name}”"
    draft={:rejection(@draft)}
    no_effect={loses_nothing}
  >
    <p class="muted">
      "A rejected document covers nothing. It stays in the log, and can be accepted later."
    </p>
    <label>"Reason" <input autofocus autocomplete="off" value={edit @draft.reason}/></label>
  </Frame>
}
