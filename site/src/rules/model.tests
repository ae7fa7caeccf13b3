// Runs random histories on a deal and on a plain model, which keeps lists of single months. The
// stages, the figures, the drawing, the letter and the spreadsheet are compared after each step.
import random
import ./backup
import ./card { Stage }
import ./coverage
import ./deal { Deal }
import ./fixtures { forest, in_2024, today }
import ./follow_up
import ./letter
import ./period { Period }
import ./records { Company, CompanyId, Document, DocumentId, Extent, Hole, Request, RequestId }
import ./stretches { Status }
import ./typed_period

const names: List<Text> = ["Ash", "Birch", "Cedar"]

// The months are September 2024 to April 2025, so that they cross the end of a year.
type MonthNumber = Int where 9 <= it <= 16
type Which = Int where 1 <= it <= 3
type Subject = payroll | tax

data Span { from: MonthNumber, to: MonthNumber }

// `left_out` is a company that isn't in the area. A request that leaves none out is of every
// company.
data Area { left_out: Which?, span: Span }
data Life { span: Span, has_ceased: Bool }

type Step =
  | put_company(Which, Life)
  | remove_company(Which)
  | ask(Which, Subject, Area)
  | remove_request(Which)
  | log(Which, Subject, Area)
  | correct(Which, Subject, Area)
  | report_hole(Which, Area)
  | withdraw_first_hole(Which)
  | reject(Which)
  | accept(Which)
  | delete(Which)
  | waive(Which, Area)
  | withdraw_first_waiver(Which)
  | move(Which, Stage)

// A company's number and a month's.
type Cell = (Int, Int)

type Source = document(Int) | waiver(List<Cell>)

data Asked {
  subject: Subject,
  cells: List<Cell>,
  is_of_every_company: Bool = false,
  waivers: List<List<Cell>> = [],
  stage: Stage = :asked,
  is_reopened: Bool = false,
}

data Logged {
  subject: Subject,
  cells: List<Cell>,
  holes: List<List<Cell>> = [],
  is_rejected: Bool = false,
}

data Model {
  companies: Map<Int, Life> = Map(),
  requests: Map<Int, Asked> = Map(),
  documents: Map<Int, Logged> = Map(),
}

fn Span.first(self) -> Int { min(@from, @to) }
fn Span.last(self) -> Int { max(@from, @to) }
fn Span.period(self) -> Period { in_2024(@first(), @last()) }

fn Area.companies(self) -> List<Int> { [1, 2, 3].filter(company => company != @left_out) }

fn Area.cells(self) -> List<Cell> {
  months = [9, 10, 11, 12, 13, 14, 15, 16].filter(month => @span.first() <= month <= @span.last())
  @companies().flat_map(company => months.map(month => (company, month)))
}

fn Area.extent(self) -> Extent {
  Extent { companies: @companies().map(id => CompanyId(id)), period: @span.period() }
}

fn Model.status(self, request: Asked, cell: Cell) -> Status {
  (company, month) = cell
  life = @companies.get(company) else panic("a company that has gone has no cells")
  if month < life.span.first() or (life.has_ceased and month > life.span.last()) {
    return :not_existing
  }

  offered = @documents.values().filter(it => it.subject == request.subject and it.cells.has(cell))
  if offered.any(it => not it.is_rejected and not it.holes.any(hole => hole.has(cell))) {
    return :received
  }

  if request.waivers.any(waiver => waiver.has(cell)) { return :waived }
  if offered.is_empty() { :missing } else { :sent_back }
}

fn Model.cells(self, request: Asked, statuses: [Status]) -> List<Cell> {
  request.cells.filter(cell => @companies.has(cell.0) and statuses.has(@status(request, cell)))
}

fn Model.missing(self, request: Asked) -> List<Cell> { @cells(request, [:missing, :sent_back]) }

fn Model.has_answer(self, request: Asked) -> Bool { not @cells(request, [:received]).is_empty() }

fn Model.allows(self, request: Asked, stage: Stage) -> Bool {
  if @missing(request).is_empty() { return stage is :in_review | :closed }
  if @has_answer(request) { stage is :partly_answered | :in_review } else { stage == :asked }
}

fn Model.required(self, request: Asked) -> List<Cell> {
  @cells(request, [:received, :waived, :missing, :sent_back])
}

// Whether more than half of several companies owe the same, on a request of every company.
fn Model.says_every_company(self, request: Asked) -> Bool {
  missing = @missing(request)
  owed = @companies.keys().map(id => missing.filter(cell => cell.0 == id).map(cell => cell.1))
  request.is_of_every_company
    and owed.size > 1
    and owed.any(months => not months.is_empty() and 2 * owed.count(it => it == months) > owed.size)
}

// Each document and waiver that counts for a cell.
fn Model.sources(self, request: Asked, cell: Cell) -> List<Source> {
  var found = List<Source>()
  for id, it in @documents {
    is_sound = not it.is_rejected and not it.holes.any(hole => hole.has(cell))
    if it.subject == request.subject and it.cells.has(cell) and is_sound {
      found.push(:document(id))
    }
  }

  for waiver in request.waivers {
    if waiver.has(cell) { found.push(:waiver(waiver)) }
  }

  found
}

fn Model.needs_new_review(self, request: Asked, before: Model, was: Asked) -> Bool {
  was_required = before.required(was)
  request.subject != was.subject or @required(request).any(cell => {
    not was_required.has(cell)
      or before.sources(was, cell).any(source => not @sources(request, cell).has(source))
  })
}

fn Model.record(edit self, step: Step) {
  match step {
    :put_company(id, life) => @companies[id] = life
    :remove_company(id) => _ = @companies.swap_remove(id)
    :ask(id, subject, area) => {
      edit request = @requests.get_or_insert(id, Asked { subject, cells: [] })
      if request.subject != subject { request.waivers = [] }
      (request.subject, request.cells) = (subject, area.cells())
      request.is_of_every_company = area.left_out is none
    }
    :remove_request(id) => _ = @requests.swap_remove(id)
    :log(id, subject, area) => @documents[id] = Logged { subject, cells: area.cells() }
    :correct(id, subject, area) => if edit @documents.get(id) is some(document) {
      (document.subject, document.cells) = (subject, area.cells())
    }
    :report_hole(id, area) => if edit @documents.get(id) is some(it) { it.holes.push(area.cells()) }
    :withdraw_first_hole(id) => if edit @documents.get(id) is some(it) {
      it.holes = it.holes.filter(hole => hole != it.holes[0])
    }
    :reject(id) => if edit @documents.get(id) is some(it) { it.is_rejected = true }
    :accept(id) => if edit @documents.get(id) is some(it) { it.is_rejected = false }
    :delete(id) => _ = @documents.swap_remove(id)
    :waive(id, area) => if @requests.get(id) is some(request) {
      waived = @missing(request).filter(cell => area.cells().has(cell))
      if waived.is_empty() { return }
      @requests[id] = Asked { ..request, waivers: request.waivers + [waived] }
    }
    :withdraw_first_waiver(id) => if edit @requests.get(id) is some(request) {
      if not request.waivers.is_empty() { _ = request.waivers.remove(0) }
    }
    :move(id, stage) => if @requests.get(id) is some(request) {
      if stage == request.stage or not @allows(request, stage) { return }
      @requests[id] = Asked { ..request, stage, is_reopened: false }
    }
  }
}

fn Model.run(edit self, step: Step) {
  before = copy self
  @record(step)
  for id, request in copy @requests {
    missing = @missing(request)
    was_missing = before.requests.get(id).map(it => before.missing(it)) else List<Cell>()
    waiting: Stage = if @has_answer(request) { :partly_answered } else { :asked }
    if missing.is_empty() {
      if request.stage is :asked | :partly_answered {
        @requests[id] = Asked { ..request, stage: :in_review, is_reopened: false }
      } else if request.stage == :closed
          and before.requests.get(id) is some(was)
          and @needs_new_review(request, before, was) {
        @requests[id] = Asked { ..request, stage: :in_review, is_reopened: true }
      }
    } else if request.stage is :asked | :partly_answered {
      @requests[id] = Asked { ..request, stage: waiting }
    } else if waiting == :asked or missing.any(cell => not was_missing.has(cell)) {
      @requests[id] = Asked { ..request, stage: waiting, is_reopened: true }
    }
  }
}

fn run(edit deal: Deal, step: Step) {
  match step {
    :put_company(id, life) => {
      Period { first: founded, last } = life.span.period()
      ceased = if life.has_ceased { some(last) } else { none }
      deal.put_company(Company { id: CompanyId(id), name: names[id - 1], founded, ceased })
    }
    :remove_company(id) => deal.remove_company(CompanyId(id))
    :ask(id, subject, area) => deal.put_request(Request {
      id: RequestId(id),
      title: "",
      subject: subject.name,
      scope: if area.left_out is none { :every_company } else { :only(area.extent().companies) },
      period: area.span.period(),
    })
    :remove_request(id) => deal.remove_request(RequestId(id))
    :log(id, subject, area) => deal.put_document(Document {
      id: DocumentId(id),
      name: "",
      subject: subject.name,
      extent: area.extent(),
      received: today,
    })
    :correct(id, subject, area) => if deal.document(DocumentId(id)) is some(document) {
      deal.put_document(Document { ..document, subject: subject.name, extent: area.extent() })
    }
    :report_hole(id, area) =>
      deal.report_hole(DocumentId(id), Hole { extent: area.extent(), note: "" })
    :withdraw_first_hole(id) => if deal.document(DocumentId(id)) is some(document) {
      deal.withdraw_hole(document.id, document.holes.first() else return)
    }
    :reject(id) => deal.set_rejection(DocumentId(id), "")
    :accept(id) => deal.set_rejection(DocumentId(id), none)
    :delete(id) => deal.remove_document(DocumentId(id))
    :waive(id, area) => deal.waive(RequestId(id), area.extent(), "", today)
    :withdraw_first_waiver(id) => if deal.card(RequestId(id)) is some(card) {
      deal.withdraw_waiver(card.request.id, card.request.waivers.first() else return)
    }
    :move(id, stage) => _ = deal.move(RequestId(id), stage)
  }
}

fn cells_of(name: Str, period: Period) -> List<Cell> {
  company = 1 + (names.find_where(it => it == name) else panic("no such company"))
  List.filled_by(period.last - period.first + 1, at => (company, period.first + at - 2024 * 12 + 1))
}

fn typed(text: Str) -> Period { typed_period.read(text) else panic("no such period") }

fn bullets_under(number: Str, text: Str) -> List<Text> {
  var bullets = List<Text>(), is_under_number = false
  for line in text.lines() {
    if line.starts_with("R-") { is_under_number = line.trim() == number }
    if is_under_number { bullets.push(line.strip_prefix("- ") else continue) }
  }

  bullets
}

fn names_meant(whom: Str, group: [Text]) -> List<Text> {
  if whom == "Every company" { return group }
  excepted = whom.strip_prefix("Every company except ")
  listed: List<Text> = (excepted else whom).split(',').map(name => copy name.trim())
  if excepted is none { listed } else { group.filter(name => not listed.has(name)) }
}

// Reads a request's bullets as the seller of a group would, and returns what they ask for.
fn asked_in_letter(bullets: [Text], group: [Text]) -> List<Cell> {
  var cells = List<Cell>()
  for bullet in bullets {
    (whom, some(periods)) = bullet.cut(':') else panic("no colon")
    for name in names_meant(whom, group) {
      for months in periods.split(',') { cells += cells_of(name, typed(months)) }
    }
  }

  cells.sorted()
}

fn asked_in_spreadsheet(text: Str, number: Str) -> List<Cell> {
  var cells = List<Cell>()
  for row in text.lines()[1..] {
    [request, _, name, first, last, count] = row.split(',').list() else panic("a row has six cells")
    asked = cells_of(name, typed("{first} to {last}"))
    expect count.to_int() == asked.size
    if request == number { cells += asked }
  }

  cells.sorted()
}

fn drawn_as(status: Status, deal: Deal, request: Request) -> List<Cell> {
  var cells = List<Cell>()
  for company in deal.room.companies.filter(it => request.scope.has(it.id)) {
    for stretch in stretches.of(deal.room, request, company) {
      if stretch.status == status { cells += cells_of(company.name, stretch.period) }
    }
  }

  cells.sorted()
}

fn compare(deal: Deal, model: Model) {
  items = follow_up.items(deal, deal.room.companies)
  text = letter.text(letter.Heading { target: "Forest", day: today }, items, deal.room.documents)
  spreadsheet = letter.spreadsheet(items)
  expect deal.cards.size == model.requests.size
  for card in deal.cards {
    request = card.request
    expected = model.requests.get(Int(request.id)) else panic("the model has every request")
    expect (card.stage, card.reopened is not none) == (expected.stage, expected.is_reopened)

    missing = model.missing(expected)
    bullets = bullets_under(request.number(), text)
    expect asked_in_letter(bullets, model.companies.keys().map(id => names[id - 1])) == missing
    for at, bullet in bullets {
      expect bullet.starts_with("Every") == (at == 0 and model.says_every_company(expected))
    }

    expect asked_in_spreadsheet(spreadsheet, request.number()) == missing
    expect coverage.tally(deal.room, request) == coverage.Tally {
      received: model.cells(expected, [:received]).size,
      waived: model.cells(expected, [:waived]).size,
      missing: missing.size,
    }

    for status in Status.all {
      expect drawn_as(status, deal, request) == model.cells(expected, [status])
    }
  }
}

// Ash is there throughout, Birch begins in the second month, and Cedar ends before the last.
const founding: List<Step> = [
  :put_company(1, Life { span: Span { from: 9, to: 9 }, has_ceased: false }),
  :put_company(2, Life { span: Span { from: 10, to: 10 }, has_ceased: false }),
  :put_company(3, Life { span: Span { from: 9, to: 15 }, has_ceased: true }),
]

fn compare_history(steps: [Step]) {
  var deal = forest([]), model = Model {}
  for step in founding + steps {
    run(edit deal, step)
    model.run(step)
    compare(deal, model)
  }

  expect backup.read(backup.write(deal)) == deal
}

test "a deal agrees with a plain model" (steps: List<Step>) { compare_history(steps) }

// Steps that are drawn evenly seldom get a card as far as a review. These add more than they
// remove, keep mostly to one subject, and move cards often.
fn busy_step(edit dice: random.Rng) -> Step {
  id = 1 + dice.below(3)
  span = Span { from: 9 + dice.below(8), to: 9 + dice.below(8) }
  area = Area { left_out: Which.of(dice.below(6)), span }
  subject: Subject = if dice.below(8) == 0 { :tax } else { :payroll }
  match dice.below(30) {
    0..=1 => :put_company(id, Life { span, has_ceased: dice.below(2) == 0 })
    2 => :remove_company(id)
    3..=5 => :ask(id, subject, area)
    6 => :remove_request(id)
    7..=9 => :log(id, subject, area)
    10..=11 => :correct(id, subject, area)
    12..=13 => :report_hole(id, area)
    14 => :withdraw_first_hole(id)
    15 => :reject(id)
    16..=17 => :accept(id)
    18 => :delete(id)
    19..=20 => :waive(id, area)
    21 => :withdraw_first_waiver(id)
    22..=25 => :move(id, :in_review)
    26..=28 => :move(id, :closed)
    else => :move(id, Stage.all[dice.below(2)])
  }
}

test "a deal agrees with the model through a long, busy history" (seed: u32) {
  set_time_limit(120s)
  var dice = random.new(seed), steps = List<Step>()
  for _ in 0..80 { steps.push(busy_step(edit dice)) }
  compare_history(steps)
}

// Even a busy history seldom has a closed card that's covered twice over, so this begins with one.
// It has a waiver, there are documents on both subjects, and it's closed again after most steps.
test "a closed card with documents to spare agrees with the model" (seed: u32) {
  set_time_limit(120s)
  everything = Area { left_out: none, span: Span { from: 9, to: 16 } }
  var dice = random.new(seed)
  var steps: List<Step> = [
    :ask(1, :payroll, Area { left_out: none, span: Span { from: 9, to: 14 } }),
    :waive(1, Area { left_out: 1, span: Span { from: 13, to: 14 } }),
    :log(1, :payroll, everything),
    :log(2, :payroll, everything),
    :log(3, :tax, everything),
  ]

  for _ in 0..8 {
    if dice.below(4) > 0 { steps.push(:move(1, :closed)) }
    steps.push(busy_step(edit dice))
  }

  compare_history(steps)
}
