import test_tabs { BrowserTab, css, open_tab }
import ../pages
import ../rules/example

with test_tabs

fn start_deal(tab: BrowserTab, target: Str) {
  tab.click("Start your own")
  tab.type("The company that's being bought", target)
  tab.click("Start it")
}

test "a new deal goes from nothing to a closed request" {
  tab = open_tab("/")
  start_deal(tab, "Acme")
  expect tab.is_disabled("Add a request") and not tab.is_visible("Start your own")
  pages.begin_company(tab, "Acme Anvils", "May 2025", button: "Add a company")
  tab.click("Add it")
  pages.begin_request(tab, "Leases", "Leases", "2025", button: "Add a request")
  tab.click("Add it")
  tab.click("Follow-up")
  expect tab.texts(css(".letter li")) == ["Acme Anvils: May–Dec 2025"]

  tab.add_file("Acme leases 2025.pdf", "application/pdf", "x".bytes)
  tab.drop_files(css("h1"), ["Acme leases 2025.pdf"])
  tab.click("Log it")
  expect tab.is_visible("There's nothing to chase") and tab.is_disabled("Copy the text")
  tab.click("Board")
  tab.click("Close R-1")
  tab.reload()
  expect pages.columns(tab) == ["", "", "", "R-1"] and pages.figures(tab) == ["0", "8", "0"]
}

test "every screen makes sense with nothing in it" {
  tab = open_tab("/")
  start_deal(tab, "Acme")
  tab.click("Documents")
  expect tab.is_visible("Nothing has been logged yet.")
  tab.click("Follow-up")
  expect tab.is_visible("No month is missing.")
  tab.click("Companies")
  expect tab.is_visible("Add the company that's being bought, and each of its subsidiaries.")
  tab.click("Log a document")
  tab.click("Log it")
  expect pages.problem(tab) == "Add a company first, on the Companies screen."
}

test "a backup carries a deal to another browser, which asks before losing its own" {
  tab = open_tab("/")
  tab.click("Close R-9")
  tab.click("This deal")
  tab.click("Download a backup")
  text = tab.downloads()[0].text()

  other = open_tab("/", browser: "laptop")
  start_deal(other, "Acme")
  pages.open_backup(other, text)
  other.click("Cancel")
  expect other.texts(css("h1")) == ["Acme"]
  pages.open_backup(other, text)
  other.click("Replace it")
  expect pages.columns(other) == pages.columns(tab) and pages.columns(other)[3] == "R-5 R-8 R-9"
}

test "a file that isn't a backup changes nothing" {
  tab = open_tab("/")
  pages.open_backup(tab, "Name,Month")
  expect pages.toast(tab).starts_with("That file isn't a Gap Board backup")
  expect tab.is_disabled("Undo the last change")
}

test "a backup whose last number leaves no room for another is refused as damaged" {
  (counter, last) = each(("request", 9), ("company", 5), ("document", 12))
  sound = backup.write(example.harbourline())
  edited = sound.replace("\"{counter}\":{last}", "\"{counter}\":72057594037927936")
  tab = open_tab("/")
  pages.open_backup(tab, edited)
  expect pages.toast(tab).starts_with("That file isn't a Gap Board backup, or has been damaged.")
  expect tab.stored(:unsent, "deal") is none and pages.figures(tab) == ["256", "423", "6"]
}

test "a saved deal that can't be read is reported, and set aside" {
  tab = open_tab("/")
  tab.store(:unsent, "deal", "damaged")
  tab.reload()
  expect tab.has_text(css(".alert"), "couldn't be read")
  tab.click("Close R-9")
  expect tab.stored(:unsent, "deal.unread") == "damaged"
}

test "two tabs keep each other's work, and neither can undo past the other's" {
  (tab, other) = (open_tab("/"), open_tab("/requests/1"))
  tab.click("Close R-9")
  other.click("In review")
  expect pages.columns(tab) == ["R-6 R-7", "R-2 R-4", "R-3 R-1", "R-5 R-8 R-9"]
  expect tab.is_disabled("Undo the last change") and tab.count(css(".toast")) == 0
}

test "a renamed deal keeps its cards, and the example can be brought back" {
  tab = open_tab("/")
  tab.click("This deal")
  tab.click("Rename…")
  tab.type("The company that's being bought", "Project Gull")
  tab.click("Save")
  expect tab.texts(css("h1")) == ["Project Gull"] and pages.figures(tab) == ["256", "423", "6"]
  tab.click("This deal")
  tab.click("Start a new deal…")
  expect tab.is_visible("This replaces Project Gull. To keep that, download a backup first.")
  tab.click("Cancel")
  tab.click("This deal")
  tab.click("Open the example")
  tab.click("Replace it")
  expect tab.texts(css("h1")) == ["Harbourline Group"]
}

test "a backup that has a company named Every company opens, and is kept through a reload" {
  tab = open_tab("/")
  pages.open_backup(
    tab,
    backup.write(example.harbourline()).replace("Tern Freight", "Every company"),
  )
  tab.visit("/companies")
  expect pages.table_column(tab, 1)[1] == "Every company"
}
