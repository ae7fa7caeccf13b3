// Fills in a form from a sheet's row, and guesses what the row leaves blank. rows.stet decides what
// then becomes of the row.
import time
import ./cells { Roster }
import ./deal { Deal }
import ./drafts { DocumentDraft, RequestDraft }
import ./entries { Problem, TypedExtent }
import ./guess { Guesser }
import ./known { Detail, Record }
import ./names
import ./records { CompanyId, DataRoom, Document, DocumentId, Request, RequestId }
import ./sheet { SheetRow, Topic }
import ./spellings { Spellings }

// What's worked out from the deal once, for all of a sheet's forms.
pub type Clerk {
  pub readonly topic: Topic,
  pub readonly roster: Roster,
  today: time.Date,
  spellings: Spellings,
  guesser: Guesser,
}

pub fn Clerk.new(deal: Deal, topic: Topic, today: time.Date) -> Clerk {
  Clerk {
    topic,
    roster: Roster.of(deal.room.companies),
    today,
    spellings: Spellings.of(deal),
    guesser: Guesser.of(deal),
  }
}

// Where a field comes from: its own cell, or else a guess, or else nowhere.
type Source<T> = cell(Text) | guess(T) | nowhere

// The sources of the three fields that can be guessed.
pub type Sources { subject: Source<Text>, companies: Source<List<CompanyId>>, months: Source<Text> }

// Only this looks at which cells are blank. Nothing in a request is guessed.
pub fn Clerk.sources(self, row: SheetRow) -> Sources {
  var found = Sources {
    subject: own_cell<Text>(row.subject),
    companies: own_cell<List<CompanyId>>(row.companies),
    months: own_cell<Text>(row.months),
  }

  if @topic == :requests or found.are_all_cells() { return found }
  guessed = @guesser.guess(name_without_ref(row))
  (subject, companies, months) = (guessed.subject, guessed.extent.companies, guessed.extent.months)
  if found.subject is :nowhere and not subject.is_empty() { found.subject = :guess(subject) }
  if found.companies is :nowhere and not companies.is_empty() {
    found.companies = :guess(companies)
  }

  if found.months is :nowhere and not months.is_empty() { found.months = :guess(months) }
  found
}

fn own_cell<T>(cell: Str) -> Source<T> {
  if cell.is_empty() { :nowhere } else { :cell(cell) }
}

// The numbers in "3.1.4 Payroll 2025" aren't months.
fn name_without_ref(row: SheetRow) -> Text {
  name = names.tidied(row.name)
  (words, size) = (name.split(' ').list(), row.ref.words().list().size)
  has_ref = size < words.size and names.is_same_name(words[..size].join(" "), row.ref)
  if has_ref { words[size..].join(" ") } else { name }
}

pub fn Sources.are_all_cells(self) -> Bool {
  @subject is :cell(_) and @companies is :cell(_) and @months is :cell(_)
}

pub fn Sources.guesses(self, room: DataRoom) -> List<Detail> {
  var found = List<Detail>()
  if @subject is :guess(text) { found.push(Detail { column: :subject, text }) }
  if @companies is :guess(ids) {
    found.push(Detail { column: :companies, text: room.names(ids) })
  }

  if @months is :guess(text) { found.push(Detail { column: :months, text }) }
  found
}

fn Sources.check_has_all(self) fails Problem {
  var lacking = List<Text>()
  if @subject is :nowhere { lacking.push("subject") }
  if @companies is :nowhere { lacking.push("companies") }
  if @months is :nowhere { lacking.push("months") }
  last = lacking.pop() else return
  listed = if lacking.is_empty() { last } else { "{lacking.join(", ")} and {last}" }
  fail Problem { message: "Its {listed} can't be guessed from its name." }
}

// Fills in the row's form, and returns what that would save after `ahead` others.
pub fn Clerk.record(self, deal: Deal, row: SheetRow, sources: Sources, ahead: Int) -> Record
    fails Problem {
  if row.overflows {
    fail Problem { message: "It has a cell past the last column. One may have been split in two." }
  }

  drafts.check_has_companies(deal)
  if @topic == :requests {
    request = @request_form(row, sources).read(deal, @spellings)
    drafts.check_new_id(Int(request.id) + ahead)
    return :request(Request { ..request, id: RequestId(0) })
  }

  document = @document_form(deal.room, row, sources).read(deal, @spellings)
  drafts.check_new_id(Int(document.id) + ahead)
  :document(Document {
    ..document,
    id: DocumentId(0),
    ref: if row.ref.is_empty() { none } else { some(row.ref) },
  })
}

fn Clerk.request_form(self, row: SheetRow, sources: Sources) -> RequestDraft fails Problem {
  scope = @roster.scope(row.companies)
  RequestDraft {
    title: row.name,
    subject: sources.subject_field(),
    is_of_every_company: scope == :every_company,
    extent: TypedExtent {
      companies: if scope is :only(named) { named } else { [] },
      months: sources.months_field(),
    },
  }
}

fn Clerk.document_form(self, room: DataRoom, row: SheetRow, sources: Sources) -> DocumentDraft
    fails Problem {
  // A row is held for the first of its cells that can't be read, in this order.
  form = DocumentDraft {
    name: row.name,
    subject: sources.subject_field(),
    received: cells.received(row.received, @today),
    looks_ahead: cells.looks_ahead(row.looks_ahead),
    extent: TypedExtent {
      companies: sources.companies_field(room, @roster),
      months: sources.months_field(),
    },
  }

  // The form would refuse these too, but in the words of its own fields.
  if not row.name.is_empty() { sources.check_has_all() }
  if form.outlook() == :newly_ahead and not form.looks_ahead {
    fail Problem {
      message: "Its last month is after the month in which it was received. Correct one, or put Yes under Looks ahead.",
    }
  }

  form
}

fn Sources.subject_field(self) -> Text {
  match @subject {
    :cell(text) | :guess(text) => text
    :nowhere => ""
  }
}

fn Sources.companies_field(self, room: DataRoom, roster: Roster) -> List<CompanyId> fails Problem {
  match @companies {
    :cell(cell) => room.companies_in(roster.scope(cell)).map(company => company.id)
    :guess(ids) => ids
    :nowhere => []
  }
}

fn Sources.months_field(self) -> Text fails Problem {
  match @months {
    :cell(cell) => cells.months(cell).text()
    :guess(text) => text
    :nowhere => ""
  }
}
