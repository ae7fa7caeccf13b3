import ./fixtures { ash, birch, cedar, extent, payroll, payroll_request, today }
import ./records { Hole, Waiver }

const year = payroll_request(1, 1, 12)

fn room_with(documents: List<Document>) -> DataRoom {
  DataRoom { companies: [ash, birch, cedar], documents }
}

fn gap_texts(room: DataRoom, request: Request) -> List<Text> {
  room.companies.map(company => gaps(room, request, company).text())
}

test "a company owes only the months in which it existed" {
  expect gap_texts(room_with([]), year) == ["Jan–Dec 2024", "Apr–Dec 2024", "Jan–Sep 2024"]
  expect gap_texts(room_with([]), payroll_request(2, 1, 3)) == ["Jan–Mar 2024", "", "Jan–Mar 2024"]
  expect tally(room_with([]), year) == Tally { missing: 30 }
}

test "a company that isn't named owes nothing" {
  request = Request { ..year, scope: :only([birch.id]) }
  expect gap_texts(room_with([]), request) == ["", "Apr–Dec 2024", ""]
}

test "months that two documents cover are counted once" {
  room = room_with([payroll(1, [ash, birch], 1, 6), payroll(2, [ash], 5, 8)])
  expect gap_texts(room, year) == ["Sep–Dec 2024", "Jul–Dec 2024", "Jan–Sep 2024"]
  expect tally(room, year) == Tally { received: 11, missing: 19 }
}

test "a document covers nothing if it's rejected, or is on another subject" {
  whole = payroll(1, [ash, birch, cedar], 1, 12)
  expect is_complete(room_with([whole]), year)
  for useless in [Document { ..whole, rejection: "" }, Document { ..whole, subject: "Tax" }] {
    expect tally(room_with([useless]), year) == Tally { missing: 30 }
    expect not serves(room_with([useless]), useless, year)
  }
}

test "another document can fill a hole" {
  hole = Hole { extent: extent([ash], 3, 5), note: "Blank pages" }
  torn = Document { ..payroll(1, [ash, birch, cedar], 1, 12), holes: [hole] }
  expect gap_texts(room_with([torn]), year) == ["Mar–May 2024", "", ""]
  expect gap_texts(room_with([torn, payroll(2, [ash], 4, 4)]), year)[0] == "Mar 2024, May 2024"
}

test "a waived month that arrives counts as received" {
  waiver = Waiver { extents: [extent([cedar], 1, 9)], reason: "Dormant", granted: today }
  request = Request { ..year, waivers: [waiver] }
  room = room_with([payroll(1, [cedar], 1, 2)])
  expect tally(room, request) == Tally { received: 2, waived: 7, missing: 21 }
}

test "a document serves each request that requires some of it" {
  document = payroll(1, [birch], 1, 6)
  room = room_with([document])
  expect serves(room, document, year) and serves(room, document, payroll_request(2, 6, 20))
  expect not serves(room, document, payroll_request(3, 7, 12))
  expect not serves(room, document, payroll_request(4, 1, 3))
}
