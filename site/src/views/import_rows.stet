// A sheet's rows in a table, each with what it's read as and whatever there is to say about it.
import fields
import locale
import extra/data_table { DataTable }
import ../rules/deal { Deal }
import ../rules/imports { Ticks }
import ../rules/known
import ../rules/rows { Kind, Row }
import ../rules/sheet { Topic }
import ../store
import ./document_notes { Ref }

// `at` is the row's position in the list, and `remark` says why it's pointed out.
data Listed { at: Int, number: Int, name: Text, ref: Text, kind: Text, remark: Text, reading: Text }

Listed is fields.Fields

const serves_nothing = "Serves no request"
const differs = "Differs from the deal"

fn columns_for(topic: Topic) -> List<data_table.Column> {
  [
    data_table.column("number", "Row"),
    data_table.column(
      "name",
      if topic == :requests { "Title" } else { "Name" },
      cell_class: "wrap",
      also_shows: ["ref"],
    ),
    data_table.column("kind", "Kind", filter: true),
    data_table.column("reading", "Read as", cell_class: "wrap"),
    data_table.column(
      "remark",
      "Notes",
      options: [serves_nothing, differs].map(it => data_table.FilterOption {
        value: it,
        label: it,
      }),
      cell_class: "wrap",
    ),
  ]
}

fn listed(deal: Deal, at: Int, row: Row) -> Listed {
  remark = match row.verdict {
    :known(differences) if not differences.is_empty() => differs
    else => if row.would_serve_nothing(deal) { serves_nothing } else { "" }
  }

  reading = match row.record() {
    some(:request(it)) =>
      "{it.subject} · {known.scope_text(deal.room, it.scope)} · {it.period.text()}"
    some(:document(it)) =>
      "{it.subject} · {deal.room.names(it.extent.companies)} · {it.extent.period.text()}"
    none => ""
  }

  (number, name, ref) = (row.given.number, row.given.name, row.given.ref)
  Listed { at, number, name, ref, kind: row.kind().label, remark, reading }
}

pub view RowTable(topic: Topic, rows: List<Row>, edit ticks: Ticks) {
  live listing = List.filled_by(rows.size, at => listed(store.deal, at, rows[at]))
  live columns = columns_for(topic)
  live table = data_table.table(@listing, item => "{item.number}", @columns)
  live unserving = @listing.count(item => item.remark == serves_nothing)
  live differing = @listing.count(item => item.remark == differs)

  if @unserving + @differing > 0 {
    <p class="alert warning" role="status">
      if @unserving > 0 {
        "{@unserving.with_noun("document", "documents")} would serve no request. "
      }
      if @differing > 0 {
        "{@differing.with_noun("Known row differs", "Known rows differ")} from the deal, which stays as it is."
      }
    </p>
  }
  <DataTable table={@table} label="Rows" empty="This sheet has no rows below its column names.">
    view cell(item, field) {
      row = rows.get(item.at) else return

      match field {
        "name" => <div><b>{item.name}</b><Ref ref={item.ref}/></div>
        "kind" => <KindCell row={row} is_ticked={@ticks.has(row)} on.tick={@ticks.set(row, value)}/>
        "reading" => {
          <div>
            {item.reading}
            if row.record() is some(:document(it)) {
              <small class="muted">"Received {locale.date(it.received)}"</small>
            }
          </div>
        }
        "remark" => <Notes row={row} remark={item.remark}/>
        else => "{item.number}"
      }
    }
  </DataTable>
}

table tone(kind: Kind) -> Literal {
  :new      => "success"
  :to_check => "warning"
  :held     => "danger"
  :known    => "muted"
}

view KindCell(row: Row, is_ticked: Bool, on.tick: Bool) {
  <div class="kind">
    <span class="badge {tone(row.kind())}">{row.kind().label}</span>
    if row.kind() == :to_check {
      <input
        type="checkbox"
        aria-label="Add row {row.given.number}"
        checked={is_ticked}
        on.change={on.tick(checked)}
      />
    }
  </div>
}

view Notes(row: Row, remark: Str) {
  <div class="notes">
    if not remark.is_empty() { <small class="remark">"{remark}."</small> }
    if row.verdict is :known(differences) {
      for it in differences key it.column {
        <small>"{it.column.label} in the deal: {it.text}"</small>
      }
    }
    for at, doubt in row.doubts() key at { <small>{doubt}</small> }
  </div>
}
