// The follow-up, ready to copy into an e-mail, to print, or to send as a spreadsheet.
import browser
import icons { Icon }
import widgets/toasts
import ../app { Layout }
import ../rules/follow_up { Item }
import ../rules/letter { Heading }
import ../rules/records { CompanyId, Document }
import ../store
import ./figures

// `company` narrows the list to what one company owes, for whoever keeps that company's books.
view FollowUp(edit company: Int? = none) at "/follow-up" in Layout {
  var gives_reasons = false

  // The page may have been open since yesterday, so each copy is dated afresh.
  var day = store.today()
  live chosen = @company.map(id => store.deal.company(CompanyId(id))) else none
  live companies = if @chosen is some(only) { [only] } else { store.room.companies }
  live items = follow_up.items(store.deal, @companies)
  live heading = Heading { target: @chosen?.name else store.deal.target, day: @day }
  live explained: List<Document> = if @gives_reasons { store.room.documents } else { [] }

  fn copy_letter() {
    @day = store.today()
    copy_text(letter.text(@heading, @items, @explained))
  }

  <title>"Follow-up · Gap Board"</title>
  <main class="flow" on.mount={window.on_beforeprint(_ => @day = store.today())}>
    <header>
      <hgroup><h1>"Follow-up"</h1><p>{overview(@items)}</p></hgroup>
    </header>
    <div class="desk">
      <aside class="panel">
        <label>
          "Ask about"
          <select value={@chosen.map(it => Int(it.id))} on.change={@company = value}>
            <option value="">"Every company"</option>
            for one in store.room.companies { <option value="{Int(one.id)}">{one.name}</option> }
          </select>
        </label>
        <label>
          <input type="checkbox" checked={edit @gives_reasons}/>"Say why documents were sent back"
        </label>
        <fieldset disabled={@items.is_empty()} aria-label="Send it">
          <button class="primary" on.click={copy_letter()}>
            <Icon name={icons.clipboard_copy}/>"Copy the text"
          </button>
          <button on.click={Files.download(File([letter.spreadsheet(@items)], "follow-up.csv"))}>
            <Icon name={icons.sheet}/>"Download a spreadsheet"
          </button>
          <button
            on.click={
              @day = store.today()
              print()
            }
          >
            <Icon name={icons.printer}/>"Print"
          </button>
        </fieldset>
      </aside>
      if @items.is_empty() {
        <div class="empty">
          <Icon name={icons.circle_check}/><h2>"There's nothing to chase"</h2>
        </div>
      } else {
        <Letter heading={@heading} items={@items} explained={@explained}/>
      }
    </div>
  </main>
}

fn overview(items: [Item]) -> Text {
  if items.is_empty() { return "No month is missing." }
  lines = items.flat_map(item => item.lines)
  months = figures.months(lines.sum(line => line.month_count()))
  "{months} missing from {items.size.with_noun("request", "requests")}, in {lines.size.with_noun("line", "lines")}."
}

action copy_text(text: Text) {
  skip if running

  if await Clipboard.write(text) {
    toasts.show("Copied. Paste it into your e-mail.", kind: :success)
  } else {
    toasts.show("This browser wouldn't copy it. Select the text and copy it by hand.", kind: :error)
  }
}

action print() {
  skip if running

  await next_draw()
  Window.print()
}

view Letter(heading: Heading, items: List<Item>, explained: List<Document>) {
  <article class="letter">
    <h2>{heading.title()}</h2>
    <p>{heading.opening()}</p>
    for item in items key item.request.id {
      <h3>
        <a href="/requests/{Int(item.request.id)}">{item.request.number()}</a>
        " {item.request.title}"
      </h3>
      <ul>
        for at, bullet in item.bullets key at {
          <li>"{bullet.whom.text()}: "<mark>{bullet.months.text()}</mark></li>
        }
      </ul>
      for at, reason in letter.reasons(item, explained) key at {
        <p class="note">"Note: {reason}"</p>
      }
    }
  </article>
}
