import test_tabs { BrowserTab, css, open_tab }
import ../pages

with test_tabs

type Form = new_request | old_request | new_document | old_document | report | waiver

// Fills in a form so that it could be saved, with Tern Freight alone picked.
fn begin(form: Form, browser: Str) -> BrowserTab {
  tab = open_tab(if form == :new_request { "/" } else { "/requests/2" }, browser: browser)
  match form {
    :new_request => pages.begin_request(tab, "Leases", "Leases", "", companies: ["Tern Freight"])
    :old_request => {
      pages.choose(tab, "R-2", "Edit the request…")
      tab.click("Remove: Puffin Couriers")
    }
    :new_document => pages.begin_document(tab, "Wages.pdf", "Payroll", "Tern Freight", "")
    :old_document => pages.choose(tab, "Tern pay runs.pdf", "Edit…")
    :report => {
      tab.click("Tern Freight, Jan–Sep 2026: Received")
      tab.click("Report months missing from Payroll bureau export.xlsx")
      tab.type("What's wrong", "The pages are blank.")
    }
    :waiver => {
      pages.choose(tab, "Payroll bureau export.xlsx", "Delete")
      tab.click("Tern Freight, Jan–Sep 2026: Missing")
      tab.click("Waive")
      tab.type("Reason", "They had no staff.")
    }
  }

  tab.type("Months", "Q3 2026")
  tab
}

// Returns the deal that's then stored.
fn save(tab: BrowserTab) -> Text? {
  tab.press_in("Months", "enter")
  tab.stored(:unsent, "deal")
}

test "in every form, a whole name that's left in the field does just what picking it does" {
  set_time_limit(120s)
  form = each(Form.all)
  (typing, picking) = (begin(form, "typing"), begin(form, "picking"))
  pages.leave_company(typing, " pUFFIN \u{a0}couriers ")
  pages.pick_company(picking, "Puffin Couriers")
  expect pages.effects(typing) == pages.effects(picking)
  expect save(typing) == save(picking)
  expect typing.count(css("dialog")) == 0
}

test "in every form, any other text in the field refuses the save until it's blank" {
  set_time_limit(120s)
  form = each(Form.all)
  tab = begin(form, "typing")
  before = tab.stored(:unsent, "deal")
  var refused: List<Text> = ["Puffin", "Puffin Couriers Ltd", "Tern Freight; Puffin Couriers", "?"]

  // The document doesn't name it, and the request doesn't ask it.
  if form is :report | :waiver { refused.push("Saltmarsh Marine") }
  for text in refused {
    pages.leave_company(tab, text)
    expect save(tab) == before and pages.problem(tab) == pages.not_offered(text)
  }

  pages.leave_company(tab, " \u{a0}")
  expect save(tab) == save(begin(form, "plain"))
  expect tab.count(css("dialog")) == 0
}

test "text counts only while it's in sight, whether it was picked or hidden" {
  tab = begin(:new_request, "typing")
  pages.leave_company(tab, each("Puffin", "Puffin Couriers"))
  missing = match each("hidden", "shown again", "picked") {
    "hidden" => {
      tab.click(pages.every_company)
      12
    }
    "shown again" => {
      for _ in 0..2 { tab.click(pages.every_company) }
      expect tab.value("Companies") == ""
      3
    }
    else => {
      tab.press_in("Companies", "down")
      tab.press("enter")
      tab.click("Remove: Puffin Couriers")
      3
    }
  }

  _ = save(tab)
  expect pages.verdict(tab, 10) == "{missing} of {missing} months missing"
}
