import ./backup
import ./example
import ./fixtures { today }
import ./records { Document }

const requests = "Title|Subject|Companies|Months"
const documents = "Ref|Name|Subject|Companies|Months|Received|Looks ahead"

// Each row's kind, with its guesses and its reason. The cells have bars between them.
fn judged(lines: [Text], deal: Deal = example.harbourline()) -> List<Text> {
  topic: Topic = if lines[0] == requests { :requests } else { :documents }
  of(deal, sheet.read(lines.join("\n").replace("|", "\t"), topic), today).map(row => {
    kind = match row.verdict {
      :known(_) => "Known"
      :held(reason) => "Held: {reason}"
      :to_check(_) => "To check"
      :new(_) => "New"
    }

    ([kind] + row.guesses.map(it => it.text) + [row.namesake].filter_map(it => it)).join(" / ")
  })
}

test "a row is Known before anything else, even if it can't be read" {
  expect judged([documents, "9|Board pack.pdf||Oak|soon|never|maybe|more", "|board pack.pdf"])
    == ["Known", "Known"]
  expect judged([requests, "Minutes of the board"]) == ["Known"]
}

test "a request is held for whatever its form would refuse, and nothing in it is guessed" {
  expect judged([
    requests,
    "|Payroll|Tern Freight|2025",
    "Tern payroll 2025||Tern Freight|2025",
    "Tern payroll 2025|Payroll||2025",
    "Tern payroll 2025|Payroll|Tern Freight|",
    "Tern payroll 2025|Payroll|Tern Freight|Mar-25",
    "TERN payroll 2025|Tax|Every company|2024",
  ])
    == [
      "Held: Say what you're asking for.",
      "Held: Give the subject, such as Payroll.",
      "Held: Choose at least one company.",
      "Held: Give one run of months, such as 2025, Q2 2025 or Nov 2024 to Mar 2025.",
      "New",
      "Held: It repeats row 6.",
    ]
}

test "a document is held if a cell can't be read or guessed" {
  expect judged([
    documents,
    "1||Payroll|Tern Freight|2025",
    "2|Tern 2025.pdf",
    "3|Tern payroll 2025.pdf||;",
    "4|Tern payroll 2025.pdf|||soon",
    "5|Tern payroll 2027.pdf",
    "6|a|Payroll|Tern Freight|2025|||Puffin Couriers",
  ])
    == [
      "Held: Give the document a name.",
      "Held: Its subject can't be guessed from its name. / Tern Freight / Jan–Dec 2025",
      "Held: Choose at least one company. / Payroll / Jan–Dec 2025",
      "Held: “soon” isn't one run of months, such as 2025, Q2 2025 or Mar-25. / Payroll / Tern Freight",
      "Held: Its last month is after the month in which it was received. Correct one, or put Yes under Looks ahead. / Payroll / Tern Freight / Jan–Dec 2027",
      "Held: It has a cell past the last column. One may have been split in two.",
    ]
  expect judged([documents, "1|a|Tax|Every company|2025"], deal: Deal("Empty"))
    == ["Held: Add a company first, on the Companies screen."]
}

test "a document with several unreadable cells is held for one at a time" {
  expect judged([
    documents,
    "1|a||Oak|soon|never|maybe",
    "2|a||Oak|soon||maybe",
    "3|a||Oak|soon",
    "4|a|||soon",
  ])
    == [
      "Held: “never” can't be read as a day. Write it like 2027-01-04 or 4 Jan 2027.",
      "Held: Looks ahead has “maybe”, and not Yes, No or a blank.",
      "Held: No company is named “Oak”.",
      "Held: “soon” isn't one run of months, such as 2025, Q2 2025 or Mar-25.",
    ]
}

test "a row repeats only an earlier one that's To check or New" {
  cells = "Payroll|Tern Freight|2025"
  expect judged([
    documents,
    "1|a|Payroll|Oak|2025",
    "1|Tern VAT 2025",
    "1|b|{cells}",
    "2|b|{cells}",
    "3|b|{cells}",
    "|B|{cells}",
    "|c|{cells}",
    "4|c|{cells}",
  ])[1..]
    == [
      "To check / VAT / Tern Freight / Jan–Dec 2025",
      "Held: It repeats row 3.",
      "New",
      "New",
      "Held: It repeats row 5.",
      "New",
      "Held: It repeats row 8.",
    ]
}

test "a guess skips the row's own Ref and a space, and fills only the blanks" {
  expect judged([
    documents,
    "a 3.1| A  3.1 Tern payroll 2025|VAT|Puffin Couriers",
    "3.1|3.10 Tern payroll 2025|VAT|Puffin Couriers",
    "2025|2025 Tern payroll|VAT|Puffin Couriers",
  ])
    == ["To check / Jan–Dec 2025"]
      + List<Text>.filled(2, "Held: Its months can't be guessed from its name.")
}

test "the name of a rejected or incomplete document, under another Ref, is To check" {
  var deal = example.harbourline()
  for at in 0..3 {
    deal.put_document(Document { ..deal.room.documents[at], ref: "1.{at}" })
  }

  rest = "Payroll|Tern Freight|2025"
  lines = deal.room.documents[..3].map(it => "2.{Int(it.id)}|{it.name}|{rest}")
  expect judged([documents] + lines, deal: deal) == [
    "To check / Ref 1.0 has the same name, and is incomplete.",
    "To check / Ref 1.1 has the same name, and was rejected.",
    "New",
  ]
}

test "a row is held once the rows above it would use the deal's last number" {
  (heading, counter, last, start) =
    each((requests, "request", 9, ""), (documents, "document", 12, "|"))
  text = backup.write(example.harbourline())
  deal = backup.read(text.replace("\"{counter}\":{last}", "\"{counter}\":{(1 << 56) - 2}"))
    else panic("it opens")
  expect judged([heading] + ["a", "b"].map(it => "{start}{it}|Tax|Every company|2025"), deal: deal)
    == ["New", "Held: This deal has no numbers left to give out. It may have been damaged."]
}
