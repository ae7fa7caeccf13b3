// Which form is open. There's only ever one, and any screen can open it.
import widgets/menus
import ../rules/drafts { DocumentDraft, Draft, WaiverDraft }
import ../rules/entries { TypedExtent }
import ../rules/guess
import ../rules/records { Extent, Request }
import ../store
import ./company { CompanyForm }
import ./deal { DealForm }
import ./document { DocumentForm, HoleForm, RejectionForm }
import ./request { RequestForm, WaiverForm }

// This is the draft that the form began with. What's typed after that is the form's own.
var opened: Draft? = none

// This is each form's key, so that one which follows another starts afresh.
var opened_count = 0

// The names of dropped files that haven't had their turn yet.
pub var waiting_files: List<Text> = []

pub fn open(draft: Draft) {
  menus.close_popover()
  @opened = draft
  @opened_count += 1
}

pub fn cancel() { (@opened, @waiting_files) = (none, []) }

// Closes the form, and opens one for the next file if there is one.
pub fn go_on() {
  @opened = none
  if @waiting_files.is_empty() { return }
  name = @waiting_files.remove(0)
  guess.Guess { subject, extent } = guess.from_name(store.deal, name)
  open(:document(DocumentDraft { name, subject, extent, received: store.today() }))
}

// Only the files' names are read. They wait for any form that's open.
pub fn log_files(files: [File]) {
  @waiting_files += files.map(file => Files.name(file))
  if @opened is none { go_on() }
}

pub fn log_document(subject: Str = "", extent: read Extent? = none) {
  typed = extent.map(it => entries.typed(it)) else TypedExtent {}
  open(:document(DocumentDraft { subject, extent: typed, received: store.today() }))
}

pub fn waive(request: Request, extent: Extent) {
  open(:waiver(WaiverDraft {
    original: request,
    extent: entries.typed(extent),
    today: store.today(),
  }))
}

pub view OpenForm() {
  if @opened is some(start) { <Form key={@opened_count} start={start}/> }
}

view Form(start: Draft) {
  match start {
    :document(draft) => <DocumentForm start={draft}/>
    :hole(draft) => <HoleForm start={draft}/>
    :rejection(draft) => <RejectionForm start={draft}/>
    :request(draft) => <RequestForm start={draft}/>
    :waiver(draft) => <WaiverForm start={draft}/>
    :company(draft) => <CompanyForm start={draft}/>
    :deal(draft) => <DealForm start={draft}/>
  }
}
