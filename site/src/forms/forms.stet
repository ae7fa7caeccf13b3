// Which form is open. There's only ever one, and any screen can open it.
import widgets/menus
import ../rules/drafts { DocumentDraft, Draft, WaiverDraft }
import ../rules/entries { TypedExtent }
import ../rules/records { Extent, RequestId }
import ../store
import ./company { CompanyForm }
import ./document { DocumentForm, HoleForm, RejectionForm }
import ./request { RequestForm, WaiverForm }

// This is the draft that the form began with. What's typed after that is the form's own.
var opened: Draft? = none

pub fn open(draft: Draft) {
  menus.close_popover()
  @opened = draft
}

pub fn close() { @opened = none }

pub fn log_document(subject: Str = "", extent: read Extent? = none) {
  typed = extent.map(it => entries.typed(it)) else TypedExtent {}
  open(:document(DocumentDraft { subject, extent: typed, received: store.today() }))
}

pub fn waive(id: RequestId, extent: Extent) {
  open(:waiver(WaiverDraft { id, extent: entries.typed(extent), today: store.today() }))
}

pub view OpenForm() {
  start = @opened else return

  match start {
    :document(draft) => <DocumentForm start={draft}/>
    :hole(draft) => <HoleForm start={draft}/>
    :rejection(draft) => <RejectionForm start={draft}/>
    :request(draft) => <RequestForm start={draft}/>
    :waiver(draft) => <WaiverForm start={draft}/>
    :company(draft) => <CompanyForm start={draft}/>
  }
}
