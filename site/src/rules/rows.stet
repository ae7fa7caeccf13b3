// Sorts each of a sheet's rows into one of four kinds. Nothing here changes the deal.
import time
import ./cells { Roster }
import ./coverage
import ./deal { Deal }
import ./drafts { DocumentDraft, RequestDraft }
import ./entries { Problem, TypedExtent }
import ./guess { Guess, Guesser }
import ./known { Detail, KeyedRecord, Identity, Record }
import ./names
import ./records { Document, DocumentId, Request, RequestId }
import ./sheet { SheetRow, Sheet, Topic }
import ./spellings { Spellings }

pub table Kind | label: Str {
  new          | "New"
  to_check     | "To check"
  held         | "Held"
  known        | "Known"
}

// A record has no id until it's added, so another tab's additions don't change its row.
pub type Verdict =
  | known(differences: List<Detail>)
  | held(reason: Text)
  | to_check(Record)
  | new(Record)

// What's made of the sheet's row `given`. `namesake` describes a rejected or incomplete document
// that has this name, under another Ref.
pub data Row {
  given: SheetRow,
  verdict: Verdict,
  guesses: List<Detail> = [],
  namesake: Text? = none,
}

pub fn Row.kind(self) -> Kind {
  match @verdict {
    :known(_) => :known
    :held(_) => :held
    :to_check(_) => :to_check
    :new(_) => :new
  }
}

// Why the row is Held or To check, with each of its guesses.
pub fn Row.doubts(self) -> List<Text> {
  var found = List<Text>()
  if @verdict is :held(reason) { found.push(reason) }
  if @namesake is some(sentence) { found.push(sentence) }
  found + @guesses.map(it => "{it.column.label} guessed: {it.text}.")
}

// What the row would add, if it's To check or New.
pub fn Row.record(self) -> read Record? {
  match @verdict {
    :to_check(record) | :new(record) => record
    else => none
  }
}

pub fn Row.would_serve_nothing(self, deal: Deal) -> Bool {
  @record() is some(:document(document))
    and not deal.cards.any(card => coverage.serves(deal.room, document, card.request))
}

// What a row would add has the row's own name and Ref. If it's New, it had no blank to guess.
pub spec fn Row.is_faithful(self, topic: Topic) -> Bool {
  is_filled_in = @given.subject != "" and @given.companies != "" and @given.months != ""
  (if @verdict is :new(_) { is_filled_in }) and match @record() {
    some(:request(it)) => topic == :requests and it.title == names.tidied(@given.name)
    some(:document(it)) => topic == :documents
      and it.name == names.tidied(@given.name)
      and (it.ref else "") == @given.ref
    none => true
  }
}

pub spec fn Row.adds_nothing_in(self, deal: Deal) -> Bool {
  match @record() {
    some(:request(it)) => known.is_new_request(deal, it)
    some(:document(it)) => known.is_new_document(deal, it)
    none => true
  }
}

// No row that could be added repeats another.
pub spec fn are_distinct(rows: [Row]) -> Bool {
  every at, row in rows {
    every before in 0..at {
      if row.record() is not none and rows[before].record() is not none {
        not known.identity(rows[before].given).matches(known.identity(row.given))
      }
    }
  }
}

// What's worked out from the deal once, for all the rows.
data Judge {
  topic: Topic,
  today: time.Date,
  known: List<KeyedRecord>,
  sent_back: List<KeyedRecord>,
  roster: Roster,
  spellings: Spellings,
  guesser: Guesser,
}

// A row that's To check or New.
data Earlier { identity: Identity, number: Int }

pub fn of(deal: Deal, sheet: Sheet, today: time.Date) -> List<Row> {
  // Each of the sheet's rows has one kind. It's Known just when the deal has it.
  claim result.size == sheet.rows.size and every at, row in result {
    row.given == sheet.rows[at]
      and (row.kind() == :known) == known.is_in(deal, sheet.topic, known.identity(row.given))
  }

  claim are_distinct(result) and every row in result { row.is_faithful(sheet.topic) }

  claim every row in result { row.adds_nothing_in(deal) }

  all = known.keyed_records(deal, sheet.topic)
  judge = Judge {
    topic: sheet.topic,
    today,
    sent_back: all.filter(it => it.record is :document(document) and document.fault() is not none),
    known: all,
    roster: Roster.of(deal.room.companies),
    spellings: Spellings.of(deal),
    guesser: Guesser.of(deal),
  }

  var rows = List<Row>(), earlier = List<Earlier>()
  for given in sheet.rows {
    invariant every done in rows {
      if done.record() is not none { earlier.any(it => it.identity == known.identity(done.given)) }
    }

    invariant every done in rows { done.adds_nothing_in(deal) }

    row = judge.row(deal, given, earlier)
    if row.record() is not none {
      earlier.push(Earlier { identity: known.identity(given), number: given.number })
    }

    rows.push(row)
  }

  rows
}

fn Judge.row(self, deal: Deal, given: SheetRow, earlier: [Earlier]) -> Row {
  claim result.given == given and result.is_faithful(@topic)
  claim (result.kind() == :known) == @known.any(it => it.identity.matches(known.identity(given)))
  claim if result.record() is not none {
    every it in earlier { not it.identity.matches(known.identity(given)) }
  }

  if known.differences(given, @known, deal.room, @roster) is some(differences) {
    return Row { given, verdict: :known(differences) }
  }

  identity = known.identity(given)
  if earlier.first_where(it => it.identity.matches(identity)) is some(first) {
    return Row { given, verdict: :held("It repeats row {first.number}.") }
  }

  guessed = @guess(given)
  guesses = guesses_used(deal, given, guessed)
  record = @read(deal, given, guessed, earlier.size) catch problem {
    return Row { given, verdict: :held(problem.message), guesses }
  }

  namesake = @namesake(identity)
  is_sure = namesake is none and not has_blanks(given)
  Row { given, verdict: if is_sure { :new(record) } else { :to_check(record) }, guesses, namesake }
}

fn has_blanks(given: SheetRow) -> Bool {
  given.subject.is_empty() or given.companies.is_empty() or given.months.is_empty()
}

fn Judge.guess(self, given: SheetRow) -> Guess {
  if @topic == :requests or not has_blanks(given) {
    return Guess { subject: "", extent: TypedExtent {} }
  }

  // The numbers in "3.1.4 Payroll 2025" aren't months.
  name = names.tidied(given.name)
  (words, size) = (name.split(' ').list(), given.ref.words().list().size)
  has_ref = size < words.size and names.is_same_name(words[..size].join(" "), given.ref)
  @guesser.guess(if has_ref { words[size..].join(" ") } else { name })
}

fn guesses_used(deal: Deal, given: SheetRow, guessed: Guess) -> List<Detail> {
  var used = List<Detail>()
  if given.subject.is_empty() and not guessed.subject.is_empty() {
    used.push(Detail { column: :subject, text: guessed.subject })
  }

  if given.companies.is_empty() and not guessed.extent.companies.is_empty() {
    used.push(Detail { column: :companies, text: deal.room.names(guessed.extent.companies) })
  }

  if given.months.is_empty() and not guessed.extent.months.is_empty() {
    used.push(Detail { column: :months, text: guessed.extent.months })
  }

  used
}

// Fills in the row's form, and returns what that would save after `ahead` others.
fn Judge.read(self, deal: Deal, given: SheetRow, guessed: Guess, ahead: Int) -> Record
    fails Problem {
  if given.overflows {
    fail Problem { message: "It has a cell past the last column. One may have been split in two." }
  }

  drafts.check_has_companies(deal)
  if @topic == :requests {
    request = @request_form(given).read(deal, @spellings)
    drafts.check_new_id(Int(request.id) + ahead)
    return :request(Request { ..request, id: RequestId(0) })
  }

  document = @document_form(deal, given, guessed).read(deal, @spellings)
  drafts.check_new_id(Int(document.id) + ahead)
  :document(Document {
    ..document,
    id: DocumentId(0),
    ref: if given.ref.is_empty() { none } else { some(given.ref) },
  })
}

fn Judge.request_form(self, given: SheetRow) -> RequestDraft fails Problem {
  scope = @roster.scope(given.companies)
  RequestDraft {
    title: given.name,
    subject: given.subject,
    is_of_every_company: scope == :every_company,
    extent: TypedExtent {
      companies: if scope is :only(named) { named } else { [] },
      months: if given.months.is_empty() { "" } else { cells.months(given.months).text() },
    },
  }
}

fn Judge.document_form(self, deal: Deal, given: SheetRow, guessed: Guess) -> DocumentDraft
    fails Problem {
  var form = DocumentDraft {
    name: given.name,
    subject: if given.subject.is_empty() { guessed.subject } else { given.subject },
    extent: guessed.extent,
    received: cells.received(given.received, @today),
    looks_ahead: cells.looks_ahead(given.looks_ahead),
  }

  if not given.companies.is_empty() {
    form.extent.companies = deal.room.companies_in(@roster.scope(given.companies)).map(it => it.id)
  }

  if not given.months.is_empty() { form.extent.months = cells.months(given.months).text() }

  // The form would refuse these too, but in the words of its own fields.
  if not given.name.is_empty() { check_guessed(given, form) }
  if form.outlook() == :newly_ahead and not form.looks_ahead {
    fail Problem {
      message: "Its last month is after the month in which it was received. Correct one, or put Yes under Looks ahead.",
    }
  }

  form
}

fn check_guessed(given: SheetRow, form: DocumentDraft) fails Problem {
  var lacking = List<Text>()
  if form.subject.is_empty() { lacking.push("subject") }
  if given.companies.is_empty() and form.extent.companies.is_empty() { lacking.push("companies") }
  if form.extent.months.is_empty() { lacking.push("months") }
  last = lacking.pop() else return
  listed = if lacking.is_empty() { last } else { "{lacking.join(", ")} and {last}" }
  fail Problem { message: "Its {listed} can't be guessed from its name." }
}

// The row isn't Known, so any document with its name has another Ref.
fn Judge.namesake(self, identity: Identity) -> Text? {
  :document(other) =
    (try @sent_back.first_where(it => it.identity.name == identity.name)).record else return none
  match try other.fault() {
    :rejected(_) => "Ref {try other.ref} has the same name, and was rejected."
    :incomplete(_) => "Ref {try other.ref} has the same name, and is incomplete."
  }
}
