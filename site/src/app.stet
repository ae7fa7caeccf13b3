// The frame round every screen.
import browser
import calls { CallError }
import icons { Icon }
import router
import uploads
import widgets/dialog
import widgets/toasts
import widgets/tooltips
import ./forms/forms
import ./store
import ./views/board
import ./views/commands
import ./views/companies
import ./views/documents
import ./views/follow_up_screen
import ./views/import_screen
import ./views/request

// A link within the page loses nothing, so this isn't router.ask_before_leaving.
fn ask_before_losing_changes(leaving: BeforeUnloadEvent) {
  if store.has_unsaved_changes { leaving.prevent_default() }
}

pub view Layout(children: view()) {
  <uploads.DropZone
    class="whole-page"
    on.files={forms.log_files(value)}
    on.keydown={commands.press(event)}
  >
    <div class="shell" on.mount={window.on_beforeunload(it => ask_before_losing_changes(it))}>
      <header>
        <a class="brand" href="/"><Icon name={icons.chart_no_axes_gantt}/>"Gap Board"</a>
        <Navigation/>
        <div class="row">
          <button
            class="ghost icon"
            aria-label="Find a request or a command"
            data-tip="Find a request or a command"
            data-tip-keys="Ctrl+K"
            on.click={commands.open_palette()}
          >
            <Icon name={icons.search}/>
          </button>
          <HistoryButtons/>
          <button class="primary" aria-label="Log a document" on.click={forms.log_document()}>
            <Icon name={icons.file_plus}/><span class="wide-only">"Log a document"</span>
          </button>
        </div>
      </header>
      if store.is_unreadable { <UnreadableWarning/> }
      children()
      <forms.OpenForm/>
      <commands.Palette/>
      <dialog.ConfirmDialog/>
      <toasts.ToastList/>
      <tooltips.Tooltips/>
    </div>
  </uploads.DropZone>
}

fn download_unreadable() {
  text = store.unreadable_text() else return
  Files.download(File([text], "gap-board-unreadable-{store.today()}.json"))
}

view UnreadableWarning() {
  <p class="alert danger" role="alert">
    <span>
      "The deal that was saved in this browser couldn't be read, so this isn't it. "
      <button class="link" on.click={download_unreadable()}>"Download the saved text"</button>
      " before you change anything, and open a backup if you have one."
    </span>
  </p>
}

view Navigation() {
  section = router.segments().first() else "requests"

  <nav>
    <a href="/" aria-current={if section == "requests" { "page" }}>
      <Icon name={icons.kanban}/>"Board"
    </a>
    <a href="/documents" aria-current={if section == "documents" { "page" }}>
      <Icon name={icons.files}/>"Documents"
    </a>
    <a href="/follow-up" aria-current={if section == "follow-up" { "page" }}>
      <Icon name={icons.send}/>"Follow-up"
    </a>
    <a href="/companies" aria-current={if section == "companies" { "page" }}>
      <Icon name={icons.building_2}/>"Companies"
    </a>
  </nav>
}

view HistoryButtons() {
  <button
    class="ghost icon"
    aria-label="Undo the last change"
    data-tip="Undo"
    disabled={not store.can_undo}
    on.click={store.undo()}
  >
    <Icon name={icons.undo_2}/>
  </button>
  <button
    class="ghost icon"
    aria-label="Redo"
    data-tip="Redo"
    disabled={not store.can_redo}
    on.click={store.redo()}
  >
    <Icon name={icons.redo_2}/>
  </button>
}

view NotFound(_error: CallError) at else in Layout {
  <title>"Not found · Gap Board"</title>
  <main class="flow">
    <div class="empty"><h1>"There's no such page"</h1><a href="/">"Back to the board"</a></div>
  </main>
}
