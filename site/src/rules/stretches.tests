import ./fixtures { ash, birch, cedar, extent, payroll, payroll_request, today }
import ./records { Hole, Waiver }

fn row(room: DataRoom, request: Request, company: Company) -> List<Text> {
  of(room, request, company).map(it => {
    ids = it.documents.map(id => " #{Int(id)}").join("")
    "{it.period.text()} {it.status.name}{ids}"
  })
}

test "each scrap has a block of its own, and a useless one leaves no seam" {
  hole = Hole { extent: extent([ash], 2, 2), note: "Blank" }
  documents = [
    Document { ..payroll(1, [ash, birch], -5, 6), holes: [hole] },
    payroll(2, [ash], 6, 8),
    Document { ..payroll(3, [ash], 8, 9), rejection: "Unsigned" },
  ]

  room = DataRoom { companies: [ash, birch, cedar], documents }
  waiver = Waiver { extents: [extent([ash], 12, 12)], reason: "Not yet run", granted: today }
  request = Request { ..payroll_request(1, 1, 12), waivers: [waiver] }
  expect row(room, request, ash) == [
    "Jan 2024 received #1", "Feb 2024 sent_back #1", "Mar–May 2024 received #1",
    "Jun 2024 received #1 #2", "Jul–Aug 2024 received #2", "Sep 2024 sent_back #3",
    "Oct–Nov 2024 missing", "Dec 2024 waived",
  ]

  expect row(room, request, birch)
    == ["Jan–Mar 2024 not_existing", "Apr–Jun 2024 received #1", "Jul–Dec 2024 missing"]
  expect row(room, request, cedar) == ["Jan–Sep 2024 missing", "Oct–Dec 2024 not_existing"]
}
