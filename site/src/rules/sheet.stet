// Splits a spreadsheet, pasted or from a CSV file, into its rows and named columns.
import csv
import unicode
import ./csv_text
import ./entries { Problem }
import ./names

pub table Topic | one: Str   | many: Str {
  requests      | "request"  | "requests"
  documents     | "document" | "documents"
}

pub table Column | label: Str {
  title          | "Title"
  ref            | "Ref"
  name           | "Name"
  subject        | "Subject"
  companies      | "Companies"
  months         | "Months"
  received       | "Received"
  looks_ahead    | "Looks ahead"
}

pub fn Topic.columns(self) -> List<Column> {
  match self {
    :requests => [:title, :subject, :companies, :months]
    :documents => [:ref, :name, :subject, :companies, :months, :received, :looks_ahead]
  }
}

fn Topic.column_named(self, heading: Str) -> Column? {
  @columns().first_where(it => names.is_same_name(heading, it.label))
}

fn Topic.required(self) -> List<Column> {
  if self == :requests { @columns() } else { [:name] }
}

// A row's cells by their columns. One that's blank, or whose column isn't there, is empty.
pub data SheetRow {
  number: Int,      // This is the number that a spreadsheet shows beside the row.
  name: Text = "",  // A request's title is here.
  ref: Text = "",   // No form reads this, so it has had its stray spaces taken out here.
  subject: Text = "",
  companies: Text = "",
  months: Text = "",
  received: Text = "",
  looks_ahead: Text = "",
  overflows: Bool = false,   // It has a cell past the last column, so one may have been split.
  written: List<Text> = [],  // These are all its cells, in the sheet's order.
}

pub type Sheet {
  pub readonly topic: Topic,
  headings: List<Text> = [],
  pub readonly rows: List<SheetRow> = [],
}
  // A request is known by its title alone.
  claim @topic == :documents or every row in @rows { row.ref == "" }

pub fn read(text: Str, topic: Topic) -> Sheet fails Problem {
  separator = separators.max_by(it => count_columns(text, it, topic)) else panic("there are three")
  strict = csv_text.readable(text, separator)
  var reader = csv.reader(strict, separator)
  if not advance(edit reader) { fail Problem { message: "This sheet is empty." } }
  headings = copy reader.row
  places = find_columns(headings, topic)

  var rows = List<SheetRow>()
  while advance(edit reader) {
    row = row_of(reader.row_number, reader.row, places, headings.size)
    if not row.is_blank() { rows.push(row) }
  }

  Sheet { topic, headings, rows }
}

// The one that gives the most columns wins. A tab is first, so that a sheet of one column isn't
// split at the commas in its names.
const separators: List<csv.Separator> = ['\t', ',', ';']

fn count_columns(text: Str, separator: csv.Separator, topic: Topic) -> Int {
  strict = csv_text.repaired(text, separator)
  var reader = csv.reader(strict, separator)
  _ = advance(edit reader) catch _ { return 0 }
  topic.columns().count(column => reader.row.any(it => names.is_same_name(it, column.label)))
}

// Moves to the next row that has anything in it, or returns false.
fn advance(edit reader: csv.Reader) -> Bool fails Problem {
  loop {
    has_row = reader.next() catch error {
      fail Problem {
        message: "This sheet can't be read. On line {error.line}, {error.kind.message()}.",
      }
    }

    if not has_row or not reader.row.all(is_blank) { return has_row }
  }
}

fn find_columns(headings: [Text], topic: Topic) -> Map<Column, Int> fails Problem {
  claim if succeeds and topic == :requests { not result.has(:ref) }

  var places = Map<Column, Int>()
  for at, heading in headings {
    column = topic.column_named(heading) else continue
    if places.has(column) {
      fail Problem { message: "This sheet has two columns named {column.label}." }
    }

    places[column] = at
  }

  lacking = topic.required().filter(it => not places.has(it)).map(it => copy it.label)
  if not lacking.is_empty() {
    fail Problem { message: "Row 1 has to name the columns, and it has no {lacking.join(" or ")}." }
  }

  places
}

fn row_of(number: Int, written: [Text], places: Map<Column, Int>, width: Int) -> SheetRow {
  claim places.has(:ref) or result.ref == ""

  var row = SheetRow { number, written }
  for column, at in places {
    cell = unmarked(written.get(at) else continue, column)
    if is_blank(cell) { continue }
    row.written[at] = cell
    match column {
      :title | :name => row.name = cell
      :ref => row.ref = names.tidied(cell)
      :subject => row.subject = cell
      :companies => row.companies = cell
      :months => row.months = cell
      :received => row.received = cell
      :looks_ahead => row.looks_ahead = cell
    }
  }

  row.overflows = written.size > width and not written[width..].all(is_blank)
  row
}

fn is_blank(cell: Str) -> Bool { unicode.words(cell).is_empty() }

// The other columns are ignored, so a row that has only those is blank too.
fn SheetRow.is_blank(self) -> Bool { self == SheetRow { number: @number, written: @written } }

// A spreadsheet would turn 7.10 into 7.1, and a date into its own form, unless a ' comes first.
fn Column.is_code(self) -> Bool { self is :ref | :months | :received }

// Takes off the ' that a download put before a code or a formula. "'24 accounts" keeps its own.
fn unmarked(cell: Str, column: Column) -> Text {
  is_own = cell.strip_prefix("'") is some(rest)
    and not unicode.split_prefix_where(rest, unicode.is_word_char).0.is_empty()
  if is_own and not column.is_code() { cell } else { csv.unescape_formula(cell) }
}

const reason_heading = "Reason not added"

// Writes some of the sheet's rows, each with a reason, as a file that can be mended and read
// again. It gains any columns that the sheet lacked, since that's where a mend may have to go.
pub fn Sheet.write(self, rows: [(SheetRow, Text)]) -> Text {
  kept = List
    .filled_by(@headings.size, at => at)
    .filter(at => not names.is_same_name(@headings[at], reason_heading))
  lacking =
    @topic.columns().filter(it => not @headings.any(heading => @topic.column_named(heading) == it))
  headings = kept.map(at => @headings[at]) + lacking.map(it => copy it.label) + [reason_heading]
  formats: List<csv.ColumnFormat> = headings.map(heading => {
    if @topic.column_named(heading) is some(column) and column.is_code() {
      :codes
    } else {
      :general
    }
  })

  var out = csv.Writer.for_people(',', formats)
  out.write_row(headings)
  for (row, reason) in rows {
    for at in kept { out.write_cell(row.written.get(at) else "") }
    for _ in lacking { out.write_cell("") }
    out.write_cell(reason)
    if row.overflows {
      for cell in row.written[@headings.size..] { out.write_cell(cell) }
    }

    out.end_row()
  }

  csv_text.for_excel(out)
}
