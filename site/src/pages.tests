// What the page's tests share. Their answers were worked out by hand from rules/example.stet.
import test_tabs { BrowserTab, css, role, wait }

// The numbers of the requests in each column, from Asked to Closed.
pub fn columns(tab: BrowserTab) -> List<Text> {
  ["asked", "partly_answered", "in_review", "closed"].map(stage => {
    details = tab.texts(css(".column[data-stage={stage}] .details"))
    details.map(line => copy line.cut(' ').0).join(" ")
  })
}

pub fn verdict(tab: BrowserTab, number: Int) -> Text {
  tab.texts(css(".request-card[data-number='{number}'] .verdict")).join("")
}

// Goes to the board, and reads a card's column and its verdict.
pub fn card(tab: BrowserTab, number: Int) -> (Text, Text) {
  tab.click("Board")
  heading = tab.texts(css(".column:has([data-number='{number}']) h2")).join("")
  count = tab.texts(css(".column:has([data-number='{number}']) .count")).join("")
  ((heading.strip_suffix(count) else heading).trim(), verdict(tab, number))
}

// The months that are missing, received and waived.
pub fn figures(tab: BrowserTab) -> List<Text> { tab.texts(css(".summary dd")) }

// The newest toast.
pub fn toast(tab: BrowserTab) -> Text { tab.texts(css(".toast")).first() else "" }

// The words of each toast, newest first.
pub fn notices(tab: BrowserTab) -> List<Text> { tab.texts(css(".toast > span")) }

// What each block in a company's row of the timeline says that it is.
pub fn blocks(tab: BrowserTab, company: Str) -> List<Text> {
  row = ".line[aria-label='{company}'] .block"
  List.filled_by(tab.count(css(row)), at => {
    label = tab.attribute(css("{row}:nth-child({at + 1}) > button"), "aria-label") else ""
    label.replace("{company}, ", "")
  })
}

pub fn choose(tab: BrowserTab, menu: Str, item: Str) {
  tab.click("Actions for {menu}")
  tab.click(item)
}

// Clicks a control, and then whatever is under the pointer after a pause.
pub fn click_twice(tab: BrowserTab, target: Str, pause: Duration) {
  tab.hover(target)
  for _ in 0..2 {
    tab.pointer_down()
    tab.pointer_up()
    wait(pause)
  }
}

// The stage that a request's own screen shows.
pub fn stage(tab: BrowserTab) -> Text { tab.texts(css("[aria-pressed=true]")).join("") }

// Fills in the form for a new document, without saving it.
pub fn begin_document(tab: BrowserTab, name: Str, subject: Str, company: Str, months: Str) {
  tab.click("Log a document")
  tab.type("Name", name)
  tab.type("Subject", subject)
  pick_company(tab, company)
  tab.type("Months", months)
}

// Fills in the form for a new request, without saving it. With no companies, it's of every one.
pub fn begin_request(
  tab: BrowserTab,
  title: Str,
  subject: Str,
  months: Str,
  companies: List<Text> = [],
  button: Str = "New request",
) {
  tab.click(button)
  tab.type("What you're asking for", title)
  tab.type("Subject", subject)
  tab.type("Months", months)
  if not companies.is_empty() { tab.click(every_company) }
  for name in companies { pick_company(tab, name) }
}

pub fn begin_company(tab: BrowserTab, name: Str, founded: Str, button: Str = "New company") {
  tab.click(button)
  tab.type("Name", name)
  tab.type("Founded in", founded)
}

pub fn add_company(tab: BrowserTab, name: Str, founded: Str) {
  begin_company(tab, name, founded)
  tab.click("Add it")
}

pub fn begin_rejection(tab: BrowserTab, document: Str, reason: Str) {
  choose(tab, document, "Reject…")
  tab.type("Reason", reason)
}

pub fn reject(tab: BrowserTab, document: Str, reason: Str) {
  begin_rejection(tab, document, reason)
  tab.click("Reject it")
}

// Changes one field of a document or a company, and tries to save it.
pub fn correct(tab: BrowserTab, name: Str, field: Str, text: Str) {
  choose(tab, name, "Edit…")
  tab.type(field, text)
  tab.click("Save")
}

pub fn remove_company(tab: BrowserTab, name: Str) {
  tab.click("Companies")
  choose(tab, name, "Remove")
  tab.click("Remove it")
}

pub fn open_backup(tab: BrowserTab, text: Str) {
  tab.add_file("backup.json", "application/json", text.bytes)
  tab.click("This deal")
  tab.type(css("input[type=file]"), "backup.json")
}

pub const every_company = "Every company, including any added later"

pub fn pick_company(tab: BrowserTab, name: Str) {
  tab.type("Companies", name)
  tab.click(role(:option, name))
}

// Types in the Companies field, and leaves it without picking anything.
pub fn leave_company(tab: BrowserTab, text: Str) {
  tab.type("Companies", text)
  tab.press("tab")
}

pub fn not_offered(text: Str) -> Text {
  "“{text}” isn't one of the companies that you can choose here. Pick one, or clear it."
}

// Goes to the follow-up, and reads its lines for one request.
pub fn follow_up_lines(tab: BrowserTab, number: Int) -> List<Text> {
  tab.click("Follow-up")
  tab.texts(css(".letter h3:has(a[href='/requests/{number}']) + ul li"))
}

// What the open form says that saving it would do to each card.
pub fn effects(tab: BrowserTab) -> List<Text> { tab.texts(css(".effect p")) }

pub fn problem(tab: BrowserTab) -> Text { tab.texts(css("dialog [role=alert]")).join("") }

// One column of the table on the screen, counting from 1.
pub fn table_column(tab: BrowserTab, number: Int) -> List<Text> {
  tab.texts(css("tbody td:nth-child({number})"))
}
