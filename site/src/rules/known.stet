// Finds the request or the document that a sheet's row is about, and how the two differ.
import ./cells { Roster }
import ./deal { Deal }
import ./names
import ./period { Period }
import ./records { DataRoom, Document, Request, Scope }
import ./sheet { Column, SheetRow, Topic }

pub type Record = request(Request) | document(Document)

// These are keys, so capitals and stray spaces don't matter. `ref` is empty if there's none.
pub data Identity { name: Text, ref: Text }

fn identity_of(name: Str, ref: Str) -> Identity {
  Identity { name: names.key_of(name), ref: names.key_of(ref) }
}

pub fn identity(row: SheetRow) -> Identity { identity_of(names.tidied(row.name), row.ref) }

pub fn Record.identity(self) -> Identity {
  match self {
    :request(request) => identity_of(request.title, "")
    :document(document) => identity_of(document.name, document.ref else "")
  }
}

pub fn Identity.matches(self, other: Identity) -> Bool {
  claim result
    == ((@ref != "" and @ref == other.ref)
      or ((@ref == "" or other.ref == "") and @name == other.name))

  if @ref.is_empty() or other.ref.is_empty() { @name == other.name } else { @ref == other.ref }
}

pub spec fn is_in(deal: Deal, topic: Topic, wanted: Identity) -> Bool {
  match topic {
    :requests => any card in deal.cards { identity_of(card.request.title, "").matches(wanted) }
    :documents => any it in deal.room.documents {
      identity_of(it.name, it.ref else "").matches(wanted)
    }
  }
}

pub spec fn is_new_request(deal: Deal, request: Request) -> Bool {
  not is_in(deal, :requests, identity_of(request.title, ""))
}

pub spec fn is_new_document(deal: Deal, document: Document) -> Bool {
  not is_in(deal, :documents, identity_of(document.name, document.ref else ""))
}

// A record that's in the deal, with its keys.
pub data KeyedRecord { identity: Identity, record: Record }

pub fn keyed_records(deal: Deal, topic: Topic) -> List<KeyedRecord> {
  claim every wanted: Identity {
    result.any(it => it.identity.matches(wanted)) == is_in(deal, topic, wanted)
  }

  found = match topic {
    :requests => deal.cards.map(card => Record.request(card.request))
    :documents => deal.room.documents.map(document => Record.document(document))
  }

  found.map(record => KeyedRecord { identity: record.identity(), record })
}

// What a record has, or is guessed to have, under one of a sheet's columns.
pub data Detail { column: Column, text: Text }

// Returns none if the deal doesn't have the row, and otherwise what the deal says differently.
// Several documents may share a name, so the row is compared with the one that's most like it.
pub fn differences(
  row: SheetRow,
  known: [KeyedRecord],
  room: DataRoom,
  roster: Roster,
) -> List<Detail>? {
  claim (result is not none) == known.any(it => it.identity.matches(identity(row)))

  wanted = identity(row)
  same = known.filter(it => it.identity.matches(wanted))
  compared = same.map(
    it => (
      it.identity.ref != wanted.ref and not wanted.ref.is_empty(),
      it.record.differences(row, room, roster),
    )
  )
  compared.min_by(((lacks_the_ref, found)) => (lacks_the_ref, found.size))?.1
}

fn Record.differences(self, row: SheetRow, room: DataRoom, roster: Roster) -> List<Detail> {
  (name, subject, scope, period) = match self {
    :request(it) => (it.title, it.subject, copy it.scope, it.period)
    :document(it) => (it.name, it.subject, Scope.only(it.extent.companies), it.extent.period)
  }

  var found = List<Detail>()
  if not row.name.is_empty() and not names.is_same_name(row.name, name) {
    found.push(Detail { column: :name, text: name })
  }

  if not row.subject.is_empty() and not names.is_same_name(row.subject, subject) {
    found.push(Detail { column: :subject, text: subject })
  }

  if not row.companies.is_empty() and not @has_companies(row.companies, room, roster) {
    found.push(Detail { column: :companies, text: scope_text(room, scope) })
  }

  if not row.months.is_empty() and not means_period(row.months, period) {
    found.push(Detail { column: :months, text: period.text() })
  }

  found
}

// A company that has been removed is left out, since no cell can name it.
fn Record.has_companies(self, cell: Str, room: DataRoom, roster: Roster) -> Bool {
  named = roster.scope(cell) catch _ { return false }
  match self {
    :request(it) => (named == :every_company) == (it.scope == :every_company)
      and room.companies.all(company => named.has(company.id) == it.scope.has(company.id))
    :document(it) =>
      room.companies.all(company => named.has(company.id) == it.extent.companies.has(company.id))
  }
}

fn means_period(cell: Str, period: Period) -> Bool {
  period == (cells.months(cell) catch _ { return false })
}

pub fn scope_text(room: DataRoom, scope: Scope) -> Text {
  if scope is :only(ids) { room.names(ids) } else { names.every_company }
}
