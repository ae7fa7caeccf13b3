// Imports sheets on the page, from the paste or the file to the saved deal. The sheets here are
// written with bars between their cells, which `paste` turns into tabs.
import csv
import test_tabs { BrowserTab, css, open_tab, wait }
import ../pages
import ../rules/backup
import ../rules/fixtures { companies_named, forest }

with test_tabs

fn begin_import(tab: BrowserTab, topic: Topic) {
  tab.click(if topic == :requests { "Board" } else { "Documents" })
  tab.click("Import {topic.many}")
}

fn paste(tab: BrowserTab, topic: Topic, table: Str) {
  begin_import(tab, topic)
  tab.paste("Paste the cells", table.replace("|", "\t"))
}

fn choose_file(tab: BrowserTab, contents: [u8]) {
  tab.add_file("index.csv", "text/csv", contents)
  tab.type(css("input[type=file]"), "index.csv")
}

// How many rows are New, To check, Held and Known.
fn counts(tab: BrowserTab) -> Text { tab.texts(css(".totals dd")).join(" ") }

// Each row's number, its kind and its notes.
fn listed(tab: BrowserTab) -> List<Text> {
  kinds = tab.texts(css("tbody .badge"))
  numbers = pages.table_column(tab, 1)
  List.filled_by(kinds.size, at => {
    notes = tab.texts(css("tbody tr:nth-child({at + 1}) .notes small"))
    (["{numbers[at]} {kinds[at]}"] + notes).join(" / ")
  })
}

// How many documents there are, and how many months are missing. It ends on the board.
fn totals(tab: BrowserTab) -> (Int, Text) {
  tab.click("Documents")
  documents = tab.count(css("tbody b"))
  tab.click("Board")
  (documents, pages.figures(tab)[0])
}

fn alert(tab: BrowserTab) -> Text { tab.texts(css("main .alert")).join(" ") }

test "requests are imported, and one of every company takes in a later company" {
  tab = open_tab("/")
  paste(tab, :requests, """
    title|Owner|SUBJECT|Companies|Months
    Pension contributions|HR|Pensions|Every company|2025
    Payroll audit sample|HR|payroll|tern freight; Puffin Couriers|Q3 2025
    minutes of the BOARD|Legal|Minutes|Harbourline Holdings|2023-2026
    Van leases|Legal|Leases|Puffin Couriers|2024
    Fuel cards|Finance|Fuel|Tern|2025
    """)
  expect counts(tab) == "2 0 2 1"
  expect listed(tab) == [
    "2 New",
    "3 New",
    "4 Known / Differs from the deal. / Months in the deal: Jan 2024 – Dec 2026",
    "5 Held / None of these companies existed in those months.",
    "6 Held / No company is named “Tern”.",
  ]
  expect pages.effects(tab) == [
    "R-10 Pension contributions 51 missing, goes to Asked",
    "R-11 Payroll audit sample 0 missing, goes to In review",
  ]

  tab.click("Add 2 requests")
  expect pages.toast(tab).starts_with("Added 2 requests. Not added: 2 Held, 1 Known.")
  expect pages.columns(tab) == ["R-6 R-7 R-10", "R-1 R-2 R-4", "R-9 R-3 R-11", "R-5 R-8"]
  expect [8, 10, 11].map(it => pages.verdict(tab, it))
    == ["36 months received", "51 of 51 months missing", "6 months received"]
  expect tab.is_visible("R-11 · Payroll") and pages.figures(tab)[0] == "307"

  tab.click("Companies")
  pages.add_company(tab, "Gannet", "Jan 2025")
  tab.click("Board")
  expect pages.verdict(tab, 10) == "63 of 63 months missing"
}

const index = """
  Ref|Name|Subject|Companies|Months|Received
  3.1|Puffin Q4.pdf|Payroll|Puffin Couriers|Q4 2026|4 Jan 2027
  3.10|Tern March.pdf|Payroll|Tern Freight|Mar-25|2027-01-05
  4.1|Closing accounts.xlsx|Accounts|Every company|Nov-Dec 2026|
  5.1|freezer logs.csv|Temperature logs|Kestrel Cold Storage|2025|
  6.1|Claims.pdf|Insurence|Tern Freight|2025|
  """

test "documents are previewed, and imported as one step" {
  tab = open_tab("/")
  paste(tab, :documents, index)
  expect counts(tab) == "4 0 0 1" and alert(tab) == "1 document would serve no request."
  expect listed(tab) == ["2 New", "3 New", "4 New", "5 Known", "6 New / Serves no request."]
  expect pages.effects(tab) == [
    "R-1 Three years of payroll records 40 → 36 missing",
    "R-2 Payroll for the earn-out year 3 → 0 missing, goes to In review",
    "R-3 Monthly management accounts 8 → 0 missing",
  ]

  tab.click("Add 4 documents")
  expect pages.toast(tab)
    .starts_with("Added 4 documents. Not added: 1 Known. Ready for review: R-2.")
  tab.type(css("input[type=search]"), "3.10")
  wait(1s)
  expect tab.texts(css("tbody b")) == ["Tern March.pdf"]
  tab.click("Board")
  expect totals(tab) == (16, "241") and pages.verdict(tab, 7) == "28 of 28 months missing"
  tab.click("Undo the last change")
  expect totals(tab) == (12, "256")
}

test "rows stay Known through a rejection, an edit and a backup, unless their Ref changes" {
  tab = open_tab("/")
  paste(tab, :documents, index)
  tab.click("Add 4 documents")
  pages.reject(tab, "Puffin Q4.pdf", "It's unsigned.")
  pages.choose(tab, "Tern March.pdf", "Edit…")
  tab.type("Name", "Tern February.pdf")
  tab.type("Months", "Feb 2025")
  tab.click("Save")
  expect totals(tab) == (16, "247")

  tab.click("This deal")
  tab.click("Download a backup")
  tab.click("Open the example")
  tab.click("Replace it")
  pages.open_backup(tab, tab.downloads()[0].text())

  paste(tab, :documents, index)
  expect listed(tab) == [
    "2 Known",
    "3 Known / Differs from the deal. / Name in the deal: Tern February.pdf / Months in the deal: Feb 2025",
    "4 Known",
    "5 Known",
    "6 Known",
  ]
  expect tab.is_disabled("Nothing to add")

  // The last row is a guess, so that there's a tick for all of those.
  paste(tab, :documents, index.replace("3.1|", "3.2|") + "\n7|Tern VAT 2023")
  expect listed(tab)[0] == "2 To check / Ref 3.1 has the same name, and was rejected."
  tab.click(all_guesses)
  expect tab.is_checked("Add row 7") and not tab.is_checked("Add row 2")
  tab.click("Add row 2")
  tab.click(all_guesses)
  tab.click("Add 1 document")
  expect tab.texts(css("tr:has(.fault) .ref")) == ["Ref 3.1"]
  expect totals(tab) == (17, "241")
}

const all_guesses = "Add every row whose only doubt is a guess"

const names_only = """
  Ref|Name
  3.1.4|3.1.4 Tern payroll Q2 2025.pdf
  3.1.5|Saltmarsh payroll H1 2025.pdf
  3.1.6|Scan 0042.pdf
  """

test "a guess is added only with its tick" {
  tab = open_tab("/")
  paste(tab, :documents, names_only)
  expect listed(tab) == [
    "2 To check / Subject guessed: Payroll. / Companies guessed: Tern Freight. / Months guessed: Apr–Jun 2025.",
    "3 To check / Subject guessed: Payroll. / Companies guessed: Saltmarsh Marine. / Months guessed: Jan–Jun 2025.",
    "4 Held / Its subject, companies and months can't be guessed from its name.",
  ]
  expect tab.is_disabled("Nothing to add")
  tab.click(all_guesses)
  expect pages.effects(tab) == ["R-1 Three years of payroll records 40 → 31 missing"]
  tab.click("Add row 3")
  expect not tab.is_checked(all_guesses)
  tab.click("Add 1 document")
  expect pages.toast(tab).starts_with("Added 1 document. Not added: 1 To check, 1 Held.")
  expect tab.is_visible("3.1.4 Tern payroll Q2 2025.pdf")
  expect totals(tab) == (13, "253") and pages.verdict(tab, 1).starts_with("37 of")
}

test "the rows that won't be added download, and can be mended and imported" {
  tab = open_tab("/")
  paste(tab, :documents, """
    Ref|Name|Subject|Companies|Months|Received|Looks ahead
    7.1|Plan.xlsx|Budget|Tern Freight|2027|2027-01-04|yes
    ||||||
    7.10|Outlook.xlsx|Budget|Tern Freight|2027|2027-01-04|
    7.3|Old plan.xlsx|Budget|Tern Freight|2026|04/01/2027|
    7.1|Plan copy.xlsx|Budget|Tern Freight|2026|2027-01-04|
    """)
  bad_day = "“04/01/2027” can't be read as a day. Write it like 2027-01-04 or 4 Jan 2027."
  expect listed(tab) == [
    "2 New / Serves no request.",
    "4 Held / Its last month is after the month in which it was received. Correct one, or put Yes under Looks ahead.",
    "5 Held / {bad_day}",
    "6 Held / It repeats row 2.",
  ]
  tab.click("Download 3 rows to mend")
  tab.click("Add 1 document")

  var cells = csv.rows(tab.downloads()[0].text(), ',')
  expect cells[3][7] == "It repeats row 2."
  cells[1][6] = "Yes"
  paste(tab, :documents, cells.map(row => row.join("|")).join("\n"))
  expect listed(tab) == [
    "2 New / Serves no request.",
    "3 Held / {bad_day}",
    "4 Known / Differs from the deal. / Name in the deal: Plan.xlsx / Months in the deal: Jan–Dec 2027",
  ]
  tab.click("Add 1 document")
  expect tab.texts(css(".ref")) == ["Ref 7.10", "Ref 7.1"]
}

test "the download has a row that isn't ticked, with its guesses, but none that's Known or added" {
  tab = open_tab("/")
  paste(tab, :documents, names_only + "\n|Board pack.pdf")
  tab.click("Add row 2")
  tab.click("Download 2 rows to mend")
  expect csv.rows(tab.downloads()[0].text(), ',').map(row => "{row[1]}: {row[7]}")[1..] == [
    "Saltmarsh payroll H1 2025.pdf: Subject guessed: Payroll. Companies guessed: Saltmarsh Marine. Months guessed: Jan–Jun 2025.",
    "Scan 0042.pdf: Its subject, companies and months can't be guessed from its name.",
  ]
}

const claims_file = "\u{feff}Name,Subject,Companies,Months\r\n\"Claims, 2025.pdf\",Insurance,\"Tern Freight, Inc.; Puffin Couriers\",2025\r\n"

test "a CSV file may have commas or semicolons" {
  tab = open_tab("/companies")
  pages.correct(tab, "Tern Freight", "Name", "Tern Freight, Inc.")
  begin_import(tab, :documents)
  choose_file(
    tab,
    each(
      claims_file,
      claims_file.replace(",", ";").replace("; 2", ", 2").replace("; I", ", I"),
    ).bytes,
  )
  tab.click("Add 1 document")
  expect tab.is_visible("Claims, 2025.pdf")
  tab.click("Board")
  expect pages.columns(tab)[1].contains("R-6") and pages.verdict(tab, 6).starts_with("154 of")
}

test "a file is refused whole, with the reason" {
  tab = open_tab("/documents/import")
  choose_file(tab, claims_file.bytes)
  expect counts(tab) == "0 0 1 0"
  (contents, reason): (List<u8>, Text) = each(
    (
      claims_file.replace("Name", "File").into_bytes(),
      "Row 1 has to name the columns, and it has no Name.",
    ),
    (
      claims_file.replace("Couriers\"", "Couriers").into_bytes(),
      "This sheet can't be read. On line 2, a quote isn't closed.",
    ),
    (
      concat(["Name\nL", [0xf6], "hne"]),
      "That file isn't UTF-8 text. Save it as “CSV UTF-8”, or paste its cells.",
    ),
    (List<u8>(), "That file is empty."),
  )
  choose_file(tab, contents)
  expect alert(tab) == reason and counts(tab) == ""
}

test "a CSV file that's dropped is logged as a document" {
  tab = open_tab(each("/", "/documents/import"))
  tab.add_file("index.csv", "text/csv", claims_file.bytes)
  tab.drop_files(css("h1"), ["index.csv"])
  expect tab.texts(css("dialog h2")) == ["Log a document"] and tab.value("Name") == "index.csv"
}

test "a document that another tab logged and rejected isn't added again" {
  is_heard = each(true, false)
  (tab, other) =
    (open_tab("/"), open_tab("/documents", browser: if is_heard { "tab" } else { "laptop" }))
  paste(tab, :documents, index)
  pages.begin_document(other, "Puffin Q4.pdf", "Payroll", "Puffin Couriers", "Q4 2026")
  other.click("Log it")
  pages.reject(other, "Puffin Q4.pdf", "It's unsigned.")
  if not is_heard {
    tab.store(:unsent, "deal", other.stored(:unsent, "deal"), is_heard: false)
    tab.click("Add 4 documents")
    expect pages.toast(tab).starts_with("Another tab had changed the deal")
    expect tab.stored(:unsent, "deal") == other.stored(:unsent, "deal")
  }

  expect listed(tab)[0] == "2 Known"
  tab.click("Add 3 documents")
  expect tab.count(css("tbody b", text: "Puffin Q4.pdf")) == 1
  expect tab.texts(css("tr:has(.fault) b")).has("Puffin Q4.pdf")
}

test "a tick is taken off if another tab's change alters its guess" {
  (tab, other) = (open_tab("/"), open_tab("/companies"))
  paste(tab, :documents, names_only)
  tab.click(all_guesses)
  for (was, now) in [("Tern Freight", "Gannet Freight"), ("Puffin Couriers", "Tern Couriers")] {
    pages.correct(other, was, "Name", now)
  }

  expect listed(tab)[0].contains("Companies guessed: Tern Couriers.")
  expect not tab.is_checked("Add row 2") and tab.is_enabled("Add 1 document")
}

test "the preview fits a phone" {
  tab = open_tab("/")
  tab.resize(360, 740)
  paste(tab, :documents, index + "\n7|Tern VAT 2023\n8|Scan 0042.pdf")
  expect counts(tab) == "4 1 1 1" and not tab.overflows_horizontally(css("html"))
}

test "a filter finds the rows that are pointed out, and a tick stays with its row" {
  tab = open_tab("/")
  paste(tab, :documents, index + "\n7|Tern VAT 2023\n8|Tern VAT 2024")
  tab.click("Filter by Notes")
  tab.click("Serves no request")
  tab.press("escape")
  expect pages.table_column(tab, 1) == ["6", "7"]
  tab.click("Add row 7")
  tab.click("Add 5 documents")
  expect tab.is_visible("Tern VAT 2023") and not tab.is_visible("Tern VAT 2024")
}

test "a hundred requests and three thousand documents are imported, and are then all Known" {
  set_time_limit(240s)
  tab = open_tab("/")
  firms = companies_named(List.filled_by(20, at => "Firm {at + 1}"))
  tab.store(:unsent, "deal", backup.write(forest(firms)))
  requests = List.filled_by(100, at => "Request {at}|Subject {at}|Every company|2025")
  paste(tab, :requests, "Title|Subject|Companies|Months\n{requests.join("\n")}")
  tab.click("Add 100 requests")
  expect pages.figures(tab)[0] == "24,000"

  documents = List.filled_by(3000, at => {
    "9.{at}|File {at}.pdf|Subject {at / 80}|Firm {at % 80 / 4 + 1}|Q{at % 4 + 1} 2025"
  })

  large = "Ref|Name|Subject|Companies|Months\n{documents.join("\n")}"
  paste(tab, :documents, large)
  expect counts(tab) == "3,000 0 0 0"
  tab.click("Add 3,000 documents")
  tab.click("Board")
  expect tab.texts(css(".column .count")) == ["62", "1", "37", "0"]
  expect pages.figures(tab)[0] == "15,000"

  tab.reload()
  paste(tab, :documents, large)
  expect counts(tab) == "0 0 0 3,000" and alert(tab) == ""
}

const dittos = """
  Ref|Name|Folder|Subject|Companies|Months
  1|Tern March.pdf|"|Payroll|Tern Freight|Mar 2025
  2|Puffin Q4.pdf|"|Payroll|Puffin Couriers|Q4 2026
  """

test "ditto marks refuse a pasted sheet, and the same cells come in from a CSV file" {
  tab = open_tab("/")
  paste(tab, :documents, dittos)
  expect alert(tab)
    == "This sheet can't be read. On line 2, a quotation mark opens a cell that would take in a tab. If it's a ditto mark, save the sheet as a CSV file, and choose that."
  expect counts(tab) == "" and tab.count(css("main button.primary")) == 0

  choose_file(tab, dittos.replace("|", ",").replace(`"`, `""""`).bytes)
  expect listed(tab) == ["2 New", "3 New"] and tab.count(css("main button.primary")) == 1
  expect pages.table_column(tab, 4).map(it => copy it.cut_text(" Received").0)
    == ["Payroll · Tern Freight · Mar 2025", "Payroll · Puffin Couriers · Oct–Dec 2026"]
}

test "a pasted row may have a quotation mark in its name, and a quoted cell of two lines" {
  tab = open_tab("/")
  paste(tab, :documents, """
    Ref|Name|Folder|Subject|Companies|Months
    1|12" pipe.pdf|"Payroll
    2025"|Payroll|Tern Freight|Mar 2025
    """)
  expect listed(tab) == ["2 New"] and tab.texts(css("tbody b")) == [`12" pipe.pdf`]
}

test "Ctrl+Z on a row's tick says that it undid a rejection, and Redo says that it redid it" {
  tab = open_tab("/documents")
  pages.reject(tab, "Board pack.pdf", "It's unsigned.")
  paste(tab, :documents, "Name\nTern payroll Q2 2025.pdf")
  tab.click("Add row 2")
  tab.press("ctrl+z")
  expect pages.notices(tab) == ["The rejection of “Board pack.pdf” was undone. R-8 is Closed."]
  expect tab.address() == "/documents/import" and tab.is_checked("Add row 2")
  tab.click("Redo")
  expect pages.notices(tab)[0] == "The rejection of “Board pack.pdf” was redone. R-8 is in Asked."
}

test "a row whose months have one end or a doubt is Held, and the usual ways are still read" {
  held: List<Text> = [">2023", "<2025", ">= Mar 2024", "2023...", "2023…", "~2023", "2023?"]
  new: List<Text> = [
    "2023-2024",
    "3/2024",
    "Sept. 2024",
    "Nov 2024 – Mar 2025",
    "Mar-25",
    "'Q2 2025",
  ]

  tab = open_tab("/")
  rows = (held + new).map(months => "Tax for {months}|Tax|Tern Freight|{months}")
  paste(tab, :requests, "Title|Subject|Companies|Months\n{rows.join("\n")}")
  expect tab.texts(css("tbody .badge"))
    == List<Text>.filled(held.size, "Held") + List<Text>.filled(new.size, "New")
  expect listed(tab)[0]
    == "2 Held / “>2023” isn't one run of months, such as 2025, Q2 2025 or Mar-25."
  expect pages.table_column(tab, 4)[held.size..].map(it => it.replace("Tax · Tern Freight · ", ""))
    == [
      "Jan 2023 – Dec 2024",
      "Mar 2024",
      "Sep 2024",
      "Nov 2024 – Mar 2025",
      "Mar 2025",
      "Apr–Jun 2025",
    ]
}
