// The forms that make a request, and that waive a part of one.
import ../rules/drafts { RequestDraft, WaiverDraft }
import ../store
import ./fields { CompaniesField, MonthsField, SubjectField }
import ./frame { Frame }

pub view RequestForm(start: RequestDraft) {
  var draft = start

  is_new = start.original is none

  <Frame
    title={if is_new { "New request" } else { "Edit the request" }}
    button={if is_new { "Add it" } else { "Save" }}
    done="{if is_new { "Asked for" } else { "Saved" }} “{@draft.title.trim()}”."
    change={
      if start.original is some(request) {
        "The edit of {request.number()}"
      } else {
        "The new request for “{@draft.title.trim()}”"
      }
    }
    draft={:request(@draft)}
  >
    <label>
      "What you're asking for" <input autofocus autocomplete="off" value={edit @draft.title}/>
    </label>
    <SubjectField subject={edit @draft.subject}>
      "Any document on the same subject counts toward it."
      if start.original is some(request) and not request.waivers.is_empty() {
        " A new subject drops its waivers."
      }
    </SubjectField>
    <label>
      <input type="checkbox" checked={edit @draft.is_of_every_company}/>
      "Every company, including any added later"
    </label>
    if not @draft.is_of_every_company {
      <CompaniesField typed={edit @draft.extent} among={store.room.companies}/>
    }
    <MonthsField months={edit @draft.extent.months}/>
  </Frame>
}

pub view WaiverForm(start: WaiverDraft) {
  var draft = start

  <Frame
    title="Waive months"
    button="Waive them"
    done="Waived the missing months."
    change="The waiver on {start.original.number()}"
    draft={:waiver(@draft)}
  >
    <p class="muted">
      "They'll no longer be asked for on this request. Only months that are missing now are waived."
    </p>
    <CompaniesField typed={edit @draft.extent} among={start.offered(store.deal)}/>
    <MonthsField months={edit @draft.extent.months}/>
    <label>"Reason" <input autofocus autocomplete="off" value={edit @draft.reason}/></label>
  </Frame>
}
