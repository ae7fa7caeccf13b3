// Adds a sheet's New rows to the deal, along with those that were ticked.
import time
import ./changes
import ./deal { Deal }
import ./known { Record }
import ./records { Document, Request }
import ./rows { Kind, Row }
import ./sheet { Sheet, Topic }
import ./spellings { Spellings }

// A tick is for a row just as it was shown. It lapses if a change to the deal alters the row's
// guess, or gives it another doubt.
pub type Ticks { by_number: Map<Int, Row> = Map() }

pub fn Ticks.new() -> Ticks { Ticks {} }

pub fn Ticks.has(self, row: Row) -> Bool { @by_number.get(row.given.number) == row }

pub fn Ticks.set(edit self, row: Row, is_ticked: Bool) {
  if is_ticked {
    @by_number[row.given.number] = row
  } else {
    _ = @by_number.swap_remove(row.given.number)
  }
}

pub fn is_only_a_guess(row: Row) -> Bool { row.verdict is :to_check(_) and row.namesake is none }

pub fn Ticks.set_guesses(edit self, rows: [Row], is_ticked: Bool) {
  for row in rows {
    if is_only_a_guess(row) { @set(row, is_ticked) }
  }
}

pub fn is_added(row: Row, ticks: Ticks) -> Bool {
  row.verdict is :new(_) or (row.verdict is :to_check(_) and ticks.has(row))
}

// A record gets its id, and its subject's spelling, as it's added.
spec fn is_request_of(request: Request, row: Row) -> Bool {
  row.record() is some(:request(it))
    and request == Request { ..it, id: request.id, subject: request.subject, waivers: [] }
}

spec fn is_document_of(document: Document, row: Row) -> Bool {
  row.record() is some(:document(it))
    and document == Document { ..it, id: document.id, subject: document.subject }
}

// `rows` are what `rows.of` made of a sheet, for this same deal.
pub fn applied(take deal: Deal, rows: [Row], ticks: Ticks) -> Deal {
  claim changes.only_adds(result, old deal)

  // It gains one record for each row that's New or ticked, and nothing else.
  claim result.cards.size + result.room.documents.size
    == (old deal).cards.size
      + (old deal).room.documents.size
      + rows.count(row => is_added(row, ticks))
  claim every at in (old deal).cards.size..result.cards.size {
    any row in rows {
      is_added(row, ticks) and is_request_of(result.cards[at].request, row)
    }
  }

  claim every at in (old deal).room.documents.size..result.room.documents.size {
    any row in rows {
      is_added(row, ticks) and is_document_of(result.room.documents[at], row)
    }
  }

  var spellings = Spellings.of(deal), documents = List<Document>()
  for done, row in rows {
    invariant changes.only_adds(deal, old deal) and identical(deal.room, (old deal).room)
    invariant deal.cards.size + documents.size
      == (old deal).cards.size + rows[..done].count(it => is_added(it, ticks))
    invariant every at in (old deal).cards.size..deal.cards.size {
      any it in rows {
        is_added(it, ticks) and is_request_of(deal.cards[at].request, it)
      }
    }

    invariant every document in documents {
      any it in rows { is_added(it, ticks) and is_document_of(document, it) }
    }

    if not is_added(row, ticks) { continue }

    // Only now is it known which row is the first to add a subject, and so gives its spelling.
    match row.record() else panic("a row that's added has a record") {
      :request(request) => {
        subject = spellings.adopt(request.subject)
        deal.put_request(Request { ..request, id: deal.new_request_id(), subject })
      }
      :document(document) =>
        documents.push(Document { ..document, subject: spellings.adopt(document.subject) })
    }
  }

  deal.add_documents(documents)
  deal
}

// The harm that an import must never do, from any sheet and with any ticks.
pub proof fn adds_nothing_known_or_unticked(
  deal: Deal,
  sheet: Sheet,
  today: time.Date,
  ticks: Ticks,
) {
  claim if rows.of(deal, sheet, today) returns sorted
      and applied(deal, sorted, ticks) returns after {
    every at in deal.cards.size..after.cards.size {
      known.is_new_request(deal, after.cards[at].request)
    }
  }

  claim if rows.of(deal, sheet, today) returns sorted
      and applied(deal, sorted, ticks) returns after {
    every at in deal.room.documents.size..after.room.documents.size {
      known.is_new_document(deal, after.room.documents[at])
    }
  }

  claim if rows.of(deal, sheet, today) returns sorted
      and applied(deal, sorted, ticks) returns after {
    every at in deal.room.documents.size..after.room.documents.size {
      any row in sorted {
        has_blank = row.given.subject == "" or row.given.companies == "" or row.given.months == ""
        is_document_of(after.room.documents[at], row)
          and if has_blank { ticks.by_number.get(row.given.number) == row }
      }
    }
  }
}

pub fn is_left_to_mend(row: Row, ticks: Ticks) -> Bool {
  row.verdict is not :known(_) and not is_added(row, ticks)
}

pub fn spreadsheet(sheet: Sheet, rows: [Row], ticks: Ticks) -> Text {
  left = rows.filter(row => is_left_to_mend(row, ticks))
  sheet.write(left.map(row => (row.given, row.doubts().join(" "))))
}

pub fn notice(topic: Topic, rows: [Row], ticks: Ticks) -> Text {
  added = rows.count(row => is_added(row, ticks)).with_noun(topic.one, topic.many)
  left_out = Kind.all.filter_map(kind => {
    count = rows.count(row => row.kind() == kind and not is_added(row, ticks))
    if count > 0 { some("{count.with_commas()} {kind.label}") } else { none }
  })

  if left_out.is_empty() {
    "Added {added}."
  } else {
    "Added {added}. Not added: {left_out.join(", ")}."
  }
}
