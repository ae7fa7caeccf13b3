// The log of everything that has arrived, and the requests that each document serves.
import fields
import icons { Icon }
import locale
import time
import uploads
import extra/data_table { DataTable }
import ../app { Layout }
import ../forms/forms
import ../rules/deal { Deal }
import ../rules/period { Month }
import ../rules/records { Document, DocumentId }
import ../store
import ./document_menu { DocumentMenu }
import ./document_notes { Faults, Ref, RequestLinks }

// The months are sorted by `first_month`, and searched by `months`.
data Row {
  id: Int,
  name: Text,
  ref: Text,
  subject: Text,
  companies: Text,
  first_month: Month,
  months: Text,
  received: time.Date,
  standing: Text,
}

Row is fields.Fields

const columns: List<data_table.Column> = [
  data_table.column("name", "Document", cell_class: "wrap", also_shows: ["ref"]),
  data_table.column("subject", "Subject", filter: true),
  data_table.column("companies", "Companies", cell_class: "wrap"),
  data_table.column("first_month", "Months", searchable: false, also_shows: ["months"]),
  data_table.column("received", "Received"),
  data_table.column("standing", "Status", filter: true),
  data_table.column("serves", "Serves", cell_class: "wrap", has_data: false),
  data_table.actions_column("Actions"),
]

// A document is `unmatched` if nothing is wrong with it, but no request needs it. That's often a
// slip in its subject or its dates.
table Standing | label: Str   | tone: Literal {
  counted      | "Counted"    | "success"
  unmatched    | "Unmatched"  | "muted"
  incomplete   | "Incomplete" | "warning"
  rejected     | "Rejected"   | "danger"
}

fn standing_of(deal: Deal, document: Document) -> Standing {
  match document.fault() {
    some(:rejected(_)) => :rejected
    some(:incomplete(_)) => :incomplete
    none => if deal.served_by(document).is_empty() { :unmatched } else { :counted }
  }
}

fn row_of(deal: Deal, document: Document) -> Row {
  Row {
    id: Int(document.id),
    name: document.name,
    ref: document.ref else "",
    subject: document.subject,
    companies: deal.room.names(document.extent.companies),
    first_month: document.extent.period.first,
    months: document.extent.period.text(),
    received: document.received,
    standing: standing_of(deal, document).label,
  }
}

view Documents() at "/documents" in Layout {
  live rows = store.room.documents.reversed().map(document => row_of(store.deal, document))
  live table = data_table.table(@rows, row => "{row.id}", columns, default_sort: "-received")

  <title>"Documents · Gap Board"</title>
  <main class="flow">
    <header>
      <hgroup>
        <h1>"Documents"</h1>
        <p>"Each is logged once, and counts toward every request on its subject."</p>
      </hgroup>
      <div class="row">
        <small class="muted">"Drop files on any screen. Only their names are read."</small>
        <uploads.FileButton on.files={forms.log_files(value)}>
          <Icon name={icons.folder_open}/>"Log files"
        </uploads.FileButton>
        <a class="button" href="/documents/import"><Icon name={icons.sheet}/>"Import documents"</a>
      </div>
    </header>
    <div class="panel">
      <DataTable table={@table} label="Documents" empty="Nothing has been logged yet.">
        view cell(row, field) {
          <Cell row={row} field={field} text={@table.cell_text(row, field)}/>
        }
      </DataTable>
    </div>
  </main>
}

view Cell(row: Row, field: Text, text: Text) {
  document = store.deal.document(DocumentId(row.id)) else return

  match field {
    "name" => {
      <div><b>{row.name}</b><Ref ref={row.ref}/><Faults document={document}/></div>
    }
    "first_month" => "{row.months}"
    "received" => "{locale.date(row.received)}"
    "standing" => <span class="badge {standing_of(store.deal, document).tone}">{row.standing}</span>
    "serves" => <span><RequestLinks requests={store.deal.served_by(document)}/></span>
    "actions" => <DocumentMenu document={document}/>
    else => "{text}"
  }
}
