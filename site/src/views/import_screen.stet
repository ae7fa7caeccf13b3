// The screens that take a spreadsheet of requests or of documents.
import browser
import icons { Icon }
import router
import uploads
import ../app { Layout }
import ../rules/names
import ../rules/sheet { Sheet, Topic }
import ../store
import ./import_preview { ImportPreview }

view ImportRequests() at "/requests/import" in Layout {
  <Import topic={:requests} on.done={router.push("/")}>
    "Row 1 names the columns: Title, Subject, Companies and Months."
  </Import>
}

view ImportDocuments() at "/documents/import" in Layout {
  <Import topic={:documents} on.done={router.push("/documents")}>
    "Row 1 names the columns: Name, and any of Ref, Subject, Companies, Months, Received and Looks ahead."
  </Import>
}

type Reading = nothing_yet | refused(reason: Text) | ready(Sheet)

fn reading_of(text: Str, topic: Topic) -> Reading {
  if text.is_empty() { return :nothing_yet }
  :ready(sheet.read(text, topic) catch problem { return :refused(problem.message) })
}

// `children` says which columns the sheet has.
view Import(topic: Topic, children: view(), on.done) {
  var text = ""
  var file_problem: Text? = none
  var today = store.today()
  live reading = if @file_problem is some(reason) {
    Reading.refused(reason)
  } else {
    reading_of(@text, topic)
  }

  fn use_text(given: Str) {
    (@text, @file_problem, @today) = (given, none, store.today())
  }

  action open_file(file: File) {
    restart if running

    contents = await Files.read_text(file)
    use_text(contents else "")
    if contents is none {
      @file_problem = "That file isn't UTF-8 text. Save it as “CSV UTF-8”, or paste its cells."
    } else if @text.is_empty() {
      @file_problem = "That file is empty."
    }
  }

  <title>"Import {topic.many} · Gap Board"</title>
  <main class="flow">
    <header>
      <hgroup><h1>"Import {topic.many}"</h1><p>children()</p></hgroup>
      <div class="row">
        <button class="ghost" on.click={on.done()}>"Cancel"</button>
        <uploads.FileButton
          accept=".csv"
          multiple={false}
          on.files={for file in value { open_file(file) }}
        >
          <Icon name={icons.folder_open}/>"Choose a CSV file"
        </uploads.FileButton>
      </div>
    </header>
    <div class="panel">
      <label for="cells">"Paste the cells"</label>
      // Excel copies a picture along with its cells, which the page mustn't take for a file to log.
      <textarea
        id="cells"
        autofocus
        spellcheck="false"
        value={@text}
        on.input={use_text(value)}
        on.paste={event.stop_propagation()}
      ></textarea>
      <small class="muted">
        "Companies are whole names between semicolons, or “{names.every_company}”. Nothing is added until you save."
      </small>
    </div>
    match @reading {
      :nothing_yet => {}
      :refused(reason) => <p class="alert danger" role="alert">{reason}</p>
      :ready(read) => <ImportPreview sheet={read} today={@today} on.saved={on.done()}/>
    }
  </main>
}
