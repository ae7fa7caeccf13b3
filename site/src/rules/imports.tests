// Imports random sheets, and compares each with a plain model that fills in one form at a time.
import random
import time
import ./drafts { DocumentDraft, Draft, RequestDraft }
import ./entries { TypedExtent }
import ./fixtures { ash, birch, cedar, extent, forest, payroll, payroll_request, today }
import ./records { CompanyId, Hole, RequestId }

// The cards are closed, in review with a gap, reopened and asked. The documents are sound,
// rejected, incomplete and without a Ref.
fn deal_under_way() -> Deal {
  var deal = forest([ash, birch, cedar])
  for (id, first, last) in [(1, 1, 3), (2, 1, 6), (3, 7, 9), (4, 10, 12)] {
    deal.put_request(Request { ..payroll_request(id, first, last), title: "Paper {id}" })
  }

  for (id, first, last) in [(1, 1, 3), (2, 4, 4), (3, 7, 9), (4, 1, 1)] {
    ref = if id < 4 { some("3.{id}") } else { none }
    deal.put_document(Document {
      ..payroll(id, [ash, birch, cedar], first, last),
      name: names[id - 1],
      ref,
    })
  }

  for id in [1, 3] { _ = deal.move(RequestId(id), :closed) }
  deal.report_hole(deal.room.documents[2].id, Hole { extent: extent([ash], 8, 8), note: "Blank" })
  deal.set_rejection(deal.room.documents[1].id, "Unsigned")
  _ = deal.move(RequestId(2), :in_review)
  deal
}

// Only a name with "Ash payroll" in it gives a guess, which is of Ash's payroll for all of 2024.
const names: List<Text> = [
  "Paper 1", "Paper 2", "Ash payroll 2024", "Paper 4", "PAPER  2", "Paper 5", "paper 5", "Paper 6",
  "Ash payroll 2024 copy", "Ash payroll 2024 final", "Paper 7", "",
]

const refs: List<Text> = ["", "", "3.1", "3.10", "3.20", "4", " 4", "5", "6", "7"]
const subjects: List<Text> = ["Payroll", "payroll", "PAYROLL ", "Tax", "TAX", ""]

// Each cell comes with what it means in a form.
const companies: List<(Text, List<Int>)> = [
  ("Every company", [1, 2, 3]), ("cedar; ASH; Birch", [1, 2, 3]), ("Birch", [2]), ("Ash", [1]),
  ("Oak", []), ("", []),
]

const months: List<(Text, Text)> = [
  ("2024", "2024"), ("Q1 2024", "Q1 2024"), ("Aug-24", "August 2024"), ("Q2 2024", "Q2 2024"),
  ("2027", "2027"), ("soon", ""), ("", ""),
]

const days: List<(Text, Text)> = [
  ("", "2027-01-09"), ("4 Jan 2027", "2027-01-04"), ("2024-06-30", "2024-06-30"),
  ("", "2027-01-09"), ("04/01/2027", ""),
]

data Sample {
  ref: Text,
  name: Text,
  subject: Text,
  companies: (Text, List<Int>),
  months: (Text, Text),
  day: (Text, Text),
  looks_ahead: Bool,
  is_ticked: Bool,
}

fn samples(seed: u32, topic: Topic) -> List<Sample> {
  var rng = random.new(seed), found = List<Sample>()
  for _ in 0..12 {
    found.push(Sample {
      ref: if topic == :documents { refs[rng.below(refs.size)] } else { "" },
      name: names[rng.below(names.size)],
      subject: subjects[rng.below(subjects.size)],
      companies: companies[rng.below(companies.size)],
      months: months[rng.below(months.size)],
      day: days[rng.below(days.size)],
      looks_ahead: rng.below(2) == 0,
      is_ticked: rng.below(3) > 0,
    })
  }

  found.filter(it => not it.name.is_empty() or not it.subject.is_empty())
}

fn pasted(samples: [Sample], topic: Topic) -> Text {
  heading = "{if topic == :requests { "Title" } else { "Name" }}\tRef\tSubject\tCompanies\tMonths\tReceived\tLooks ahead"
  lines = samples.map(it => {
    tick = if it.looks_ahead { "Yes" } else { "" }
    "{it.name}\t{it.ref}\t{it.subject}\t{it.companies.0}\t{it.months.0}\t{it.day.0}\t{tick}"
  })

  ([heading] + lines).join("\n")
}

fn plain(text: Str) -> Text { text.lower_ascii().words().list().join(" ") }

fn Sample.is_same(self, name: Str, ref: Str) -> Bool {
  if @ref != "" and ref != "" { plain(@ref) == plain(ref) } else { plain(@name) == plain(name) }
}

fn Sample.form(self, topic: Topic) -> Draft {
  var subject = copy @subject
  var typed = TypedExtent { companies: @companies.1.map(id => CompanyId(id)), months: @months.1 }
  if topic == :requests {
    is_of_every_company = @companies.0 == "Every company"
    return :request(RequestDraft { title: @name, subject, is_of_every_company, extent: typed })
  }

  if @name.starts_with("Ash payroll") {
    if subject == "" { subject = "Payroll" }
    if @companies.0 == "" { typed.companies = [ash.id] }
    if @months.0 == "" { typed.months = "2024" }
  }

  received = time.Date.parse(@day.1)
  :document(DocumentDraft {
    name: @name,
    subject,
    extent: typed,
    received,
    looks_ahead: @looks_ahead,
  })
}

fn Sample.kind(self, deal: Deal, topic: Topic, earlier: [Sample]) -> Kind {
  is_known = match topic {
    :requests => deal.cards.any(card => @is_same(card.request.title, ""))
    :documents => deal.room.documents.any(it => @is_same(it.name, it.ref else ""))
  }

  if is_known { return :known }
  _ = @form(topic).applied_to(deal) catch _ { return :held }
  if earlier.any(it => @is_same(it.name, it.ref)) { return :held }
  has_guess = @subject == "" or @companies.0 == "" or @months.0 == ""
  has_namesake = topic == :documents and plain(@name) is "paper 2" | "ash payroll 2024"
  if has_guess or has_namesake { :to_check } else { :new }
}

const start = deal_under_way()

test "an import leaves the deal as its rows' forms would, and a second adds nothing" (seed: u32) {
  set_time_limit(120s)
  topic = each(Topic.requests, Topic.documents)
  drawn = samples(seed, topic)
  read = sheet.read(pasted(drawn, topic), topic)
  found = rows.of(start, read, today)
  expect found.size == drawn.size

  var model = copy start, earlier = List<Sample>(), ticks = Ticks(), added = List<Int>()
  for at, sample in drawn {
    expected = sample.kind(start, topic, earlier)
    expect found[at].kind() == expected
    ticks.set(found[at], sample.is_ticked)
    if expected is :to_check | :new { earlier.push(sample) }
    if expected == :new or (expected == :to_check and sample.is_ticked) {
      added.push(at)
      model = sample.form(topic).applied_to(model)
      if sample.ref != "" {
        logged = model.room.documents[model.room.documents.size - 1]
        model.put_document(Document { ..logged, ref: plain(sample.ref) })
      }
    }
  }

  after = applied(start, found, ticks)
  expect after == model
  again = rows.of(after, read, today)
  expect added.all(at => again[at].kind() == :known) and applied(after, again, Ticks()) == after
}

test "the model's deal has a card in each stage, and one that was reopened" {
  expect start.cards
      .map(it => (Int(it.request.id), it.stage, it.reopened is not none))
      .sorted_by(it => it.0)
    == [
      (1, :closed, false), (2, :in_review, false), (3, :partly_answered, true), (4, :asked, false),
    ]
}

test "a tick lapses if the row's guess or its doubts change, and not for any other change" {
  read = sheet.read("Ref\tName\n8\tAsh Oak payroll 2024", :documents)
  var ticks = Ticks()
  ticks.set_guesses(rows.of(start, read, today), true)

  var deal = copy start
  other = Document { ..payroll(9, [ash], 1, 1), name: "Ash Oak payroll 2024", ref: "9" }
  deal.put_document(other)
  expect is_added(rows.of(deal, read, today)[0], ticks)
  if each(false, true) {
    deal.set_rejection(other.id, "Unsigned")
  } else {
    deal.put_company(records.Company { ..ash, id: CompanyId(4), name: "Oak" })
  }

  changed = rows.of(deal, read, today)
  expect changed[0].kind() == :to_check and applied(deal, changed, ticks) == deal
}
