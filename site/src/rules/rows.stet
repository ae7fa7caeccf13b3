// Sorts each of a sheet's rows into one of four kinds. Nothing here changes the deal.
import time
import ./coverage
import ./deal { Deal }
import ./known { Detail, Identity, KeyedRecord, Record }
import ./names
import ./row_forms { Clerk }
import ./sheet { Sheet, SheetRow, Topic }

pub table Kind | label: Str {
  new          | "New"
  to_check     | "To check"
  held         | "Held"
  known        | "Known"
}

// A record has no id until it's added, so another tab's additions don't change its row.
pub type Verdict =
  | known(differences: List<Detail>)
  | held(reason: Text)
  | to_check(Record)
  | new(Record)

// What's made of the sheet's row `given`. `namesake` describes a rejected or incomplete document
// that has this name, under another Ref.
pub data Row {
  given: SheetRow,
  verdict: Verdict,
  guesses: List<Detail> = [],
  namesake: Text? = none,
}

pub fn Row.kind(self) -> Kind {
  match @verdict {
    :known(_) => :known
    :held(_) => :held
    :to_check(_) => :to_check
    :new(_) => :new
  }
}

// Why the row is Held or To check, with each of its guesses.
pub fn Row.doubts(self) -> List<Text> {
  var found = List<Text>()
  if @verdict is :held(reason) { found.push(reason) }
  if @namesake is some(sentence) { found.push(sentence) }
  found + @guesses.map(it => "{it.column.label} guessed: {it.text}.")
}

// What the row would add, if it's To check or New.
pub fn Row.record(self) -> read Record? {
  match @verdict {
    :to_check(record) | :new(record) => record
    else => none
  }
}

pub fn Row.would_serve_nothing(self, deal: Deal) -> Bool {
  @record() is some(:document(document))
    and not deal.cards.any(card => coverage.serves(deal.room, document, card.request))
}

// What a row would add has the row's own name and Ref. If it's New, it had no blank to guess.
pub spec fn Row.is_faithful(self, topic: Topic) -> Bool {
  is_filled_in = @given.subject != "" and @given.companies != "" and @given.months != ""
  (if @verdict is :new(_) { is_filled_in }) and match @record() {
    some(:request(it)) => topic == :requests and it.title == names.tidied(@given.name)
    some(:document(it)) => topic == :documents
      and it.name == names.tidied(@given.name)
      and (it.ref else "") == @given.ref
    none => true
  }
}

pub spec fn Row.adds_nothing_in(self, deal: Deal) -> Bool {
  match @record() {
    some(:request(it)) => known.is_new_request(deal, it)
    some(:document(it)) => known.is_new_document(deal, it)
    none => true
  }
}

// No row that could be added repeats another.
pub spec fn are_distinct(rows: [Row]) -> Bool {
  every at, row in rows {
    every before in 0..at {
      if row.record() is not none and rows[before].record() is not none {
        not known.identity(rows[before].given).matches(known.identity(row.given))
      }
    }
  }
}

// What's worked out from the deal once, for all the rows.
data Judge { known: List<KeyedRecord>, sent_back: List<KeyedRecord>, clerk: Clerk }

// A row that's To check or New.
data Earlier { identity: Identity, number: Int }

pub fn of(deal: Deal, sheet: Sheet, today: time.Date) -> List<Row> {
  // Each of the sheet's rows has one kind. It's Known just when the deal has it.
  claim result.size == sheet.rows.size and every at, row in result {
    row.given == sheet.rows[at]
      and (row.kind() == :known) == known.is_in(deal, sheet.topic, known.identity(row.given))
  }

  claim are_distinct(result) and every row in result { row.is_faithful(sheet.topic) }

  claim every row in result { row.adds_nothing_in(deal) }

  all = known.keyed_records(deal, sheet.topic)
  judge = Judge {
    sent_back: all.filter(it => it.record is :document(document) and document.fault() is not none),
    known: all,
    clerk: Clerk(deal, sheet.topic, today),
  }

  var rows = List<Row>(), earlier = List<Earlier>()
  for given in sheet.rows {
    invariant every done in rows {
      if done.record() is not none { earlier.any(it => it.identity == known.identity(done.given)) }
    }

    invariant every done in rows { done.adds_nothing_in(deal) }

    row = judge.row(deal, given, earlier)
    if row.record() is not none {
      earlier.push(Earlier { identity: known.identity(given), number: given.number })
    }

    rows.push(row)
  }

  rows
}

fn Judge.row(self, deal: Deal, given: SheetRow, earlier: [Earlier]) -> Row {
  claim result.given == given and result.is_faithful(@clerk.topic)
  claim (result.kind() == :known) == @known.any(it => it.identity.matches(known.identity(given)))
  claim if result.record() is not none {
    every it in earlier { not it.identity.matches(known.identity(given)) }
  }

  if known.differences(given, @known, deal.room, @clerk.roster) is some(differences) {
    return Row { given, verdict: :known(differences) }
  }

  identity = known.identity(given)
  if earlier.first_where(it => it.identity.matches(identity)) is some(first) {
    return Row { given, verdict: :held("It repeats row {first.number}.") }
  }

  sources = @clerk.sources(given)
  guesses = sources.guesses(deal.room)
  record = @clerk.record(deal, given, sources, earlier.size) catch problem {
    return Row { given, verdict: :held(problem.message), guesses }
  }

  namesake = @namesake(identity)
  is_sure = namesake is none and sources.are_all_cells()
  Row { given, verdict: if is_sure { :new(record) } else { :to_check(record) }, guesses, namesake }
}

// The row isn't Known, so any document with its name has another Ref.
fn Judge.namesake(self, identity: Identity) -> Text? {
  :document(other) =
    (try @sent_back.first_where(it => it.identity.name == identity.name)).record else return none
  match try other.fault() {
    :rejected(_) => "Ref {try other.ref} has the same name, and was rejected."
    :incomplete(_) => "Ref {try other.ref} has the same name, and is incomplete."
  }
}
