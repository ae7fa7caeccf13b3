import test_tabs { BrowserTab, css, open_tab }
import ../pages
import ../rules/backup
import ../rules/example

with test_tabs

test "each company's missing months are added up over every request" {
  tab = open_tab("/companies")
  expect pages.table_column(tab, 2) == ["Mar 1998", "Jun 2009", "Sep 2024", "Apr 2025", "Feb 2012"]
  expect pages.table_column(tab, 3) == ["–", "–", "–", "–", "Jun 2025"]
  expect pages.table_column(tab, 4) == ["56", "61", "71", "32", "36"]
}

test "a subsidiary that's found late reopens the closed request that's of every company" {
  tab = open_tab("/companies")
  pages.add_company(tab, "Gannet Leasing", "Nov 2025")
  expect pages.toast(tab).starts_with("Added Gannet Leasing. Reopened: R-3, R-5.")
  tab.click("Board")
  expect pages.verdict(tab, 5) == "2 of 93 months missing"
  expect pages.columns(tab)[3] == "R-8"
}

test "a company needs its own name, and months that make sense" {
  tab = open_tab("/companies")
  pages.add_company(tab, "tern  freight", "")
  expect pages.problem(tab) == "There's already a company with this name."
  tab.type("Name", "Gannet")
  tab.type("Founded in", "2025")
  expect pages.problem(tab) == "Give the month and year that it was founded, such as Mar 2019."
  tab.type("Founded in", "May 2025")
  tab.type("Ceased in", "Apr 2025")
  expect pages.problem(tab) == "It can't have ceased before it was founded."
}

test "a corrected founding month changes what's asked for" {
  tab = open_tab("/companies")
  pages.correct(tab, "Puffin Couriers", "Founded in", "Jul 2025")
  expect pages.table_column(tab, 4)[3] == "26"
}

test "a company that's removed owes nothing" {
  tab = open_tab("/companies")
  pages.choose(tab, "Tern Freight", "Remove")
  tab.click("Remove it")
  expect pages.toast(tab).starts_with("Removed Tern Freight. Ready for review: R-4.")
  expect pages.table_column(tab, 4) == ["56", "71", "32", "36"]
}

const advice = "Waiving the months keeps a record, and removing the company doesn't."

fn question(tab: BrowserTab) -> List<Text> { tab.texts(css("dialog :is(h2, p)")) }

test "removing a company asks first, with both counts, and declining changes nothing" {
  tab = open_tab("/companies")
  pages.choose(tab, "Kestrel Cold Storage", "Remove")

  // One of the five is rejected.
  expect question(tab)
    == ["Remove Kestrel Cold Storage?", "71 months are missing, and 5 documents name it. {advice}"]
  if each(false, true) { tab.click("Cancel") } else { tab.press("escape") }
  expect tab.stored(:unsent, "deal") is none and tab.is_disabled("Undo the last change")
  expect pages.table_column(tab, 4) == ["56", "61", "71", "32", "36"]

  pages.choose(tab, "Kestrel Cold Storage", "Remove")
  tab.click("Remove it")
  tab.click("Board")
  expect pages.columns(tab) == ["R-6", "R-1 R-2 R-4", "R-7 R-9 R-3", "R-5 R-8"]
  expect pages.verdict(tab, 1) == "27 of 111 months missing"
}

test "a company that owes nothing and has no documents is removed with no question" {
  tab = open_tab("/companies")
  pages.add_company(tab, "Gannet", "Jan 2030")
  pages.choose(tab, "Gannet", "Remove")
  expect question(tab).is_empty() and pages.toast(tab).starts_with("Removed Gannet.")
  expect pages.table_column(tab, 4) == ["56", "61", "71", "32", "36"]
}

test "missing months alone, or a document alone, are enough for the question" {
  tab = open_tab("/companies")
  counts = if each(false, true) {
    pages.add_company(tab, "Gannet", "Dec 2026")
    "4 months are missing, and 0 documents name it."
  } else {
    pages.add_company(tab, "Gannet", "Jan 2030")
    pages.begin_document(tab, "Charter.pdf", "Charters", "Gannet", "2026")
    tab.click("Log it")
    "0 months are missing, and 1 document names it."
  }

  pages.choose(tab, "Gannet", "Remove")
  expect question(tab) == ["Remove Gannet?", "{counts} {advice}"]
}

test "a company isn't removed if another tab has changed what the question said" {
  (tab, other) = (open_tab("/companies"), open_tab("/companies"))
  pages.choose(tab, "Kestrel Cold Storage", "Remove")
  if each(false, true) {
    pages.correct(other, "Kestrel Cold Storage", "Name", "Merlin")
  } else {
    pages.begin_document(other, "Claims.pdf", "Insurance", "Kestrel Cold Storage", "2026")
    other.click("Log it")
  }

  changed = other.stored(:unsent, "deal")
  tab.click("Remove it")
  expect tab.stored(:unsent, "deal") == changed and changed is not none
  expect pages.toast(tab).starts_with("Another tab has changed Kestrel Cold Storage.")
}

test "a month with only one end is refused as a company's first or last" {
  (field, event) = each(("Founded in", "was founded"), ("Ceased in", "ceased"))
  tab = open_tab("/companies")
  pages.correct(tab, "Tern Freight", field, "<Mar 2024")
  expect pages.problem(tab) == "Give the month and year that it {event}, such as Mar 2019."
}

const reserved_name =
  "A name can't begin with “Every company”, which the follow-up uses for the whole group."

test "a company can't be given a name that begins with Every company" {
  tab = open_tab("/companies")
  if each(false, true) {
    pages.choose(tab, "Tern Freight", "Edit…")
  } else {
    pages.begin_company(tab, "", "Jan 2025")
  }

  for name in ["Every company", "EVERY  COMPANY except Tern Freight"] {
    tab.type("Name", name)
    tab.press("enter")
    expect pages.problem(tab) == reserved_name
  }

  tab.type("Name", "Everyday Company")
  tab.press("enter")
  expect pages.table_column(tab, 1).has("Everyday Company")
}

test "a backup's company that's named Every company saves nothing until it's renamed" {
  tab = open_tab("/")
  text = backup.write(example.harbourline()).replace("Tern Freight", "Every company")
  pages.open_backup(tab, text)
  tab.click("Companies")
  pages.correct(tab, "Every company", "Founded in", "Jul 2009")
  expect pages.problem(tab) == reserved_name and tab.stored(:unsent, "deal") == text
  tab.type("Name", "Tern Freight")
  tab.click("Save")
  expect [1, 2, 4].map(column => pages.table_column(tab, column)[1])
    == ["Tern Freight", "Jul 2009", "61"]
}
