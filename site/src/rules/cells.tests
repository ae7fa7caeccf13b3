import ./fixtures { ash, birch, today }

test "companies are whole names between semicolons, in any capitals" {
  roster = Roster.of([Company { ..ash, name: "Ash Holdings, Inc." }, birch])
  expect roster.scope(" BIRCH ;ash  holdings, inc.;") == :only([birch.id, ash.id])
  expect roster.scope("every  Company") == :every_company
  expect roster.scope("Birch; Ash") fails Problem { message: "No company is named “Ash”." }
  for cell in ["Birch, Ash Holdings, Inc.", "Every company; Birch"] {
    expect roster.scope(cell) fails Problem { .. }
  }
}

test "months are read as in a form, or as a spreadsheet writes one" {
  (cell, meant) = each(
    ("Mar-25", "Mar 2025"),
    (" SEPT-09 ", "Sep 2009"),
    ("Dec-79", "Dec 2079"),
    ("Jan-98", "Jan 1998"),
    ("2011-12", "Dec 2011"),
    ("Nov-Dec 2026", "Nov–Dec 2026"),
  )
  expect months(cell).text() == meant
}

test "months that could mean a day, or several runs, aren't read" {
  cell = each("25-Mar", "Mar 25", "Mar-5", "03-25", "Q1-25", "Mar-25, May-25", "Mar-+5", "Mar-025")
  expect months(cell) fails Problem { .. }
}

test "a day of receipt has its year first or its month by name, and a blank is today" {
  for cell in ["2027-01-04", " 4 Jan 2027", "04 JANUARY 2027", "4-Jan-2027"] {
    expect "{received(cell, today)}" == "2027-01-04"
  }

  expect received("", today) == today
  for cell in [
    "04/01/2027", "13/01/2027", "4 1 2027", "4 Jan 27", "29 Feb 2027", "Jan 2027", "46391",
  ] {
    expect received(cell, today) fails Problem { .. }
  }
}

test "only Yes is the tick for looking ahead" {
  expect looks_ahead(" yES ") and not looks_ahead("No") and not looks_ahead("")
  expect looks_ahead("maybe") fails Problem { .. }
}

test "no sign that could change a cell's months or its day is passed over" {
  sign = each("<", ">", ">=", "~", "?", "+", "*", "(", "..", "…", "›")
  for around in [(sign, ""), ("", sign)] {
    for plain in ["2025", "Q2 2025", "Mar-25"] {
      expect months("{around.0}{plain}{around.1}") fails Problem { .. }
    }

    for plain in ["2027-01-04", "4 Jan 2027"] {
      expect received("{around.0}{plain}{around.1}", today) fails Problem { .. }
    }
  }
}

test "a day of receipt may have a comma or full stops" {
  expect "{received(each("4 Jan, 2027", "4. Jan. 2027"), today)}" == "2027-01-04"
}
