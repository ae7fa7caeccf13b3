// Runs random histories on a deal and on a plain model, which keeps a list of single months. The
// figures, the drawing and the words of the letter are all compared with it after each step.
import ./card { Stage }
import ./coverage
import ./deal { Deal }
import ./fixtures { ash, birch, cedar, in_2024, today }
import ./follow_up
import ./letter
import ./records { Company, CompanyId, Document, DocumentId, Extent, Hole, Request, RequestId }
import ./stretches
import ./typed_period

const companies = [ash, birch, cedar]

// The months are March to October 2024, so that Birch begins and Cedar ends among them.
type MonthNumber = Int where 3 <= it <= 10
type Which = Int where 1 <= it <= 3
type Subject = payroll | tax

// `left_out` is a company that isn't in the area.
data Area { left_out: Which?, from: MonthNumber, to: MonthNumber }

type Step =
  | ask(Which, Subject, Area)
  | log(Which, Subject, Area)
  | report_hole(Which, Area)
  | reject(Which)
  | delete(Which)
  | waive(Which, Area)
  | move(Which, Stage)

// A company's number and a month's.
type Cell = (Int, Int)

data Entry { subject: Subject, cells: List<Cell>, waived: List<Cell> = [], is_closed: Bool = false }
data Model { requests: Map<Int, Entry> = Map(), documents: Map<Int, Entry> = Map() }

fn Area.companies(self) -> List<Int> { [1, 2, 3].filter(company => company != @left_out) }

fn Area.cells(self) -> List<Cell> {
  months = [3, 4, 5, 6, 7, 8, 9, 10].filter(month => min(@from, @to) <= month <= max(@from, @to))
  @companies().flat_map(company => months.map(month => (company, month)))
}

fn Area.extent(self) -> Extent {
  period = in_2024(min(@from, @to), max(@from, @to))
  Extent { companies: @companies().map(id => CompanyId(id)), period }
}

fn Model.has_arrived(self, subject: Subject, cell: Cell) -> Bool {
  @documents.any((_, document) => document.subject == subject and document.cells.has(cell))
}

fn Model.missing(self, request: Entry) -> List<Cell> {
  request.cells.filter(
    cell => not @has_arrived(request.subject, cell) and not request.waived.has(cell)
  )
}

fn Model.run(edit self, step: Step) {
  match step {
    :ask(id, subject, area) => {
      cells = area.cells().filter(cell => cell != (2, 3) and cell != (3, 10))
      edit request = @requests.get_or_insert(id, Entry { subject, cells })
      if request.subject != subject { request.waived = [] }
      (request.subject, request.cells) = (subject, cells)
    }
    :log(id, subject, area) => @documents[id] = Entry { subject, cells: area.cells() }
    :report_hole(id, area) => if edit @documents.get(id) is some(document) {
      document.cells.retain(cell => not area.cells().has(cell))
    }
    :reject(id) | :delete(id) => _ = @documents.swap_remove(id)
    :waive(id, area) => if @requests.get(id) is some(request) {
      waived = request.waived + @missing(request).filter(cell => area.cells().has(cell))
      @requests[id] = Entry { ..request, waived }
    }
    :move(id, stage) => if edit @requests.get(id) is some(request) {
      if stage is :closed | :in_review { request.is_closed = stage == :closed }
    }
  }

  for id, request in copy @requests {
    if not @missing(request).is_empty() { @requests[id] = Entry { ..request, is_closed: false } }
  }
}

fn run(edit deal: Deal, step: Step) {
  match step {
    :ask(id, subject, area) => {
      Extent { companies: named, period } = area.extent()
      deal.put_request(Request {
        id: RequestId(id),
        title: "",
        subject: subject.name,
        scope: :only(named),
        period,
      })
    }
    :log(id, subject, area) => deal.put_document(Document {
      id: DocumentId(id),
      name: "",
      subject: subject.name,
      extent: area.extent(),
      received: today,
    })
    :report_hole(id, area) =>
      deal.report_hole(DocumentId(id), Hole { extent: area.extent(), note: "" })
    :reject(id) => deal.set_rejection(DocumentId(id), "")
    :delete(id) => deal.remove_document(DocumentId(id))
    :waive(id, area) => deal.waive(RequestId(id), area.extent(), "", today)
    :move(id, stage) => _ = deal.move(RequestId(id), stage)
  }
}

fn cells_of(company: Company, first: Int, last: Int) -> List<Cell> {
  List.filled_by(last - first + 1, at => (Int(company.id), (first + at) % 12 + 1))
}

// Reads a letter as the seller would, and returns what it asks for under one request's number.
fn asked_in(text: Str, number: Str) -> List<Cell> {
  var cells = List<Cell>(), is_under_number = false
  for line in text.lines() {
    if line.starts_with("R-") { is_under_number = line.trim() == number }
    if not is_under_number { continue }
    (names, some(periods)) = (line.strip_prefix("- ") else continue).cut(':') else panic("no colon")
    for name in names.split(',') {
      company = companies.first_where(it => it.name == name.trim()) else panic("no such company")
      for typed in periods.split(',') {
        period = typed_period.read(typed) else panic("no such period")
        cells += cells_of(company, period.first, period.last)
      }
    }
  }

  cells.sorted()
}

fn drawn_as_gaps(deal: Deal, request: Request) -> List<Cell> {
  companies.filter(company => request.scope.has(company.id)).flat_map(company => {
    gaps =
      stretches.of(deal.room, request, company).filter(it => it.status is :missing | :sent_back)
    gaps.flat_map(gap => cells_of(company, gap.period.first, gap.period.last))
  })
}

fn compare(deal: Deal, model: Model) {
  heading = letter.Heading { target: "Forest", day: today }
  text = letter.text(heading, follow_up.items(deal, companies), deal.room.documents)
  expect deal.cards.size == model.requests.size
  for card in deal.cards {
    expected = model.requests.get(Int(card.request.id)) else panic("the model has every request")
    missing = model.missing(expected)
    received = expected.cells.count(cell => model.has_arrived(expected.subject, cell))
    waived = expected.cells.size - received - missing.size
    expect coverage.tally(deal.room, card.request)
      == coverage.Tally { received, waived, missing: missing.size }
    expect asked_in(text, card.request.number()) == missing
    expect drawn_as_gaps(deal, card.request) == missing
    expect (card.stage == :closed) == expected.is_closed
    expect (card.stage == :asked) == (received == 0 and not missing.is_empty())
    if card.stage == :partly_answered { expect not missing.is_empty() }
  }
}

test "a deal agrees with a plain model" (steps: List<Step>) {
  var deal = Deal("Forest"), model = Model {}
  for company in companies { deal.put_company(company) }
  for step in steps {
    run(edit deal, step)
    model.run(step)
    compare(deal, model)
  }
}
