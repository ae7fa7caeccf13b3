// Each row's number and name, or why the sheet is refused.
fn rows_in(text: Str, topic: Topic = :documents) -> Text {
  sheet = read(text, topic) catch problem { return problem.message }
  sheet.rows.map(row => "{row.number}:{row.name}").join(" | ")
}

test "columns are found in any order and capitals, and the others are ignored" {
  sheet =
    read(" MONTHS \tOwner\ttitle\tRef\tCompanies\tsubject\n2025\tHR\tPay\t3.1\tAsh\tTax", :requests)
  expect sheet.rows.map(row => SheetRow { ..row, written: [] })
    == [SheetRow { number: 2, name: "Pay", subject: "Tax", companies: "Ash", months: "2025" }]
}

test "a row has the number that a spreadsheet gives it, whatever is blank or on two lines" {
  expect rows_in("Name\tOwner\na\n\n \t\u{a0}\n\tHR\n\"b\nc\"\nd\n") == "2:a | 6:b\nc | 7:d"
  expect rows_in(",\nName,Owner\na,") == "3:a"
  expect rows_in("Name") == ""
}

test "a file may have commas or semicolons, a byte order mark, and any line endings" {
  (separator, mark, end) = (each(",", ";"), each("", "\u{feff}"), each("\n", "\r\n", "\r"))
  rows = [[`"Name"`, "Companies"], [`"Claims, 2025.pdf"`, `"Ash, Inc.; Birch"`]]
  sheet = read(mark + rows.map(row => row.join(separator) + end).join(""), :documents)
  expect sheet.rows.map(it => (it.number, it.name, it.companies))
    == [(2, "Claims, 2025.pdf", "Ash, Inc.; Birch")]
}

test "pasted cells keep their commas, semicolons, quotation marks and apostrophes" {
  name = each("Claims, 2025; final.pdf", `12" pipe.pdf`, `"Final" draft.pdf`, "'24 accounts.pdf")
  expect rows_in("Name\n{name}") == "2:{name}"
  expect rows_in("Ref\tName\n1\t{name}") == "2:{name}"
}

test "a sheet is refused whole if it's unreadable or lacks a column" {
  expect rows_in(" \n\n") == "This sheet is empty."
  expect rows_in("File,Subject\na,b") == "Row 1 has to name the columns, and it has no Name."
  expect rows_in("Title\tMonths", topic: :requests)
    == "Row 1 has to name the columns, and it has no Subject or Companies."
  expect rows_in("Name,Months,NAME") == "This sheet has two columns named Name."
  for text in ["Name,Months\na,2025\n\"b,2025\nc,2025", "Name\na\n\"b\nc"] {
    expect rows_in(text) == "This sheet can't be read. On line 3, a quote isn't closed."
  }
}

test "a row is marked if it has a cell past the last column" {
  sheet = read("Name;Companies\na;Ash;Birch\nb;Ash;\nc", :documents)
  expect sheet.rows.map(row => row.overflows) == [true, false, false]
}

test "any text is read or refused" (pieces: List<u8>) {
  parts = ["Name", "Ref", "\t", ",", ";", "\"", "'", "\n", "\r", " ", "é", "\u{feff}"]
  text = "Name" + pieces.map(it => parts[it % 12]).join("")
  sheet = read(text, :documents) catch _ { return }
  expect sheet.rows.all(row => row.number >= 2)
}

test "a download has the sheet's own cells, the columns that it lacked, and one column of reasons" {
  sheet = read("Owner;ref;Reason not added;Name\nHR;7.10;Old;=A1", :documents)
  expect sheet.write([(sheet.rows[0], "Why")]).replace("\"", "").split_text("\r\n").list() == [
    "\u{feff}Owner,ref,Name,Subject,Companies,Months,Received,Looks ahead,Reason not added",
    "HR,'7.10,'=A1,,,,,,Why",
    "",
  ]
}

test "a download reads back as the same cells" (pieces: List<u8>, overflows: Bool) {
  parts = ["7.10", "Mar", "\t", ",", ";", "\"", "'", "\n", " ", "é", "=", "-", "+", "@", "24"]
  cell = pieces.map(it => parts[it % 15]).join("")
  if is_blank(cell) { return }
  written = List<Text>.filled(if overflows { 4 } else { 3 }, cell)
  row = SheetRow {
    number: 2,
    ref: names.tidied(cell),
    name: cell,
    months: cell,
    overflows,
    written,
  }

  text = Sheet { topic: :documents, headings: ["Ref", "Name", "Months"] }.write([(row, "Why")])
  expect read(text, :documents).rows.map(it => SheetRow { ..it, written }) == [row]
}

fn takes_in_a_tab(line: Int) -> Text {
  "This sheet can't be read. On line {line}, a quotation mark opens a cell that would take in a tab. If it's a ditto mark, save the sheet as a CSV file, and choose that."
}

test "pasted ditto marks refuse the sheet, whichever columns they're in" {
  table = each(
    "Name|Folder|Months\na|\"|Mar 2025\nb|\"|Q4 2026",
    "Name|Months|Folder\na|Mar 2025|\"\nb|Q4 2026|\"",
    "Name|Folder|Months|Owner\na|\"|Mar 2025|\"\nb|HR|Q4 2026|Ann",
  )
  expect rows_in(table.replace("|", "\t")) == takes_in_a_tab(2)
}

// What a cell holds, and how it comes in a paste. One that isn't sound opens a quoted cell that
// runs on to a tab.
table Cell    | held: Str        | pasted: Str                  | is_sound: Bool {
  plain       | "HR"             | "HR"                         | true
  blank       | ""               | ""                           | true
  inches      | `12" pipe`       | `12" pipe`                   | true
  quoted_word | `"Final" draft`  | `"Final" draft`              | true
  two_lines   | "a \"b\"\n\"c\"" | "\"a \"\"b\"\"\n\"\"c\"\"\"" | true
  ditto       | `"`              | `"`                          | false
  spaced      | ` " `            | ` " `                        | false
  unclosed    | `"Final draft`   | `"Final draft`               | false
  tabbed      | "a\nb\tc"        | "\"a\nb\tc\""                | false
}

// The cells of a sheet that has these two in each row, with one more row after them.
fn grid(drawn: [(Cell, Cell)], write: fn(Cell) -> Str) -> List<List<Text>> {
  var found: List<List<Text>> = [["Ref", "Folder", "Name", "Owner"]]
  for at, (folder, owner) in drawn + [(Cell.plain, Cell.plain)] {
    found.push(["{at}", write(folder), "File {at}", write(owner)])
  }

  found
}

test "a paste gives every row its own cells, or is refused at the line where a quote runs on" (
  drawn: List<(Cell, Cell)>,
  has_crs: Bool,
) {
  end = if has_crs { "\r\n" } else { "\n" }
  text = grid(drawn, cell => cell.pasted).map(row => row.join("\t")).join(end)
  var line = 2
  for (folder, owner) in drawn {
    for cell in [folder, owner] {
      if not cell.is_sound {
        expect rows_in(text) == takes_in_a_tab(line)
        return
      }

      line += cell.pasted.bytes.count(byte => byte == '\n')
    }

    line += 1
  }

  expect read(text, :documents).rows.map(it => it.written) == grid(drawn, cell => cell.held)[1..]
}

test "a CSV file gives every row its own cells, whatever they hold" (drawn: List<(Cell, Cell)>) {
  held = grid(drawn, cell => cell.held)
  var out = csv.Writer.for_programs(each(',', ';'))
  for row in held { out.write_row(row) }
  expect read(out.take_text(), :documents).rows.map(it => it.written) == held[1..]
}

test "a sheet of one column has no tabs between its cells, so one of them may hold a tab" {
  expect rows_in("Name\n\"a\tb\"\nc") == "2:a\tb | 3:c"
}
