// The forms that log a document, and that record what's wrong with one.
import ../rules/drafts { DocumentDraft }
import ../store
import ./fields { CompaniesField, MonthsField, SubjectField }
import ./frame { Frame }

pub view DocumentForm(start: DocumentDraft) {
  var draft = start

  is_new = start.id is none

  <Frame
    title={if is_new { "Log a document" } else { "Edit the document" }}
    button={if is_new { "Log it" } else { "Save" }}
    done="{if is_new { "Logged" } else { "Saved" }} “{@draft.name.trim()}”."
    draft={:document(@draft)}
    no_effect={
      if is_new {
        "This fills no gap in any request. Check its subject, companies and months."
      } else {
        ""
      }
    }
  >
    <label>"Name" <input autofocus autocomplete="off" value={edit @draft.name}/></label>
    <div class="pair">
      <SubjectField subject={edit @draft.subject}/>
      <label>"Received on" <input type="date" value={edit @draft.received}/></label>
    </div>
    <CompaniesField chosen={edit @draft.extent.companies} among={store.room.companies}/>
    <MonthsField months={edit @draft.extent.months}/>
  </Frame>
}
