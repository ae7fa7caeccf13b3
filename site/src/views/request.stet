// One request: its months in full, what's still needed, and the documents and waivers behind them.
import icons { Icon }
import locale
import router
import widgets/menus
import ../app { Layout }
import ../forms/forms
import ../rules/card { Card, Stage }
import ../rules/coverage
import ../rules/drafts { RequestDraft }
import ../rules/follow_up
import ../rules/news { Change }
import ../rules/records { Extent, Request, RequestId, Waiver }
import ../store
import ./document_menu { DocumentMenu }
import ./document_notes { Faults, RequestLinks }
import ./figures { Summary }
import ./timeline { Legend, Timeline }

view RequestScreen(number: Int) at "/requests/{number}" in Layout {
  <title>"R-{number} · Gap Board"</title>
  <main class="flow">
    <a class="back" href="/"><Icon name={icons.arrow_left}/>"All requests"</a>
    if store.deal.card(RequestId(number)) is some(card) {
      <Details card={card}/>
    } else {
      <div class="empty">
        <h1>"There's no request R-{number}"</h1><p>"It may have been deleted."</p>
      </div>
    }
  </main>
}

view Details(card: Card) {
  request = card.request

  <header>
    <hgroup>
      <h1>{request.title}</h1>
      <p>"{request.number()} · {request.subject} · {request.period.text()}"</p>
    </hgroup>
    <div class="row"><StagePicker card={card}/><RequestMenu request={request}/></div>
  </header>
  if card.reopened is some(cause) { <p class="alert danger">"Reopened. {cause}"</p> }
  <Summary tally={coverage.tally(store.room, request)}/>
  <div class="panel">
    <Timeline request={request}/>
    <Legend/>
  </div>
  <div class="columns">
    <div class="stack"><StillNeeded request={request}/><Waivers request={request}/></div>
    <Documents request={request}/>
  </div>
}

view StagePicker(card: Card) {
  <div class="segmented" role="group" aria-label="Stage">
    for stage in Stage.all {
      <button
        aria-pressed={stage == card.stage}
        on.click={if stage != card.stage { store.move(card.request.id, stage) }}
      >
        {stage.label}
      </button>
    }
  </div>
}

fn waive_the_rest(request: Request) {
  companies = store.room.companies_in(request.scope).map(company => company.id)
  forms.waive(request, Extent { companies, period: request.period })
}

fn delete(request: Request) {
  number = request.number()
  deletion = Change { name: "The deletion of {number}", done: "Deleted {number}." }
  if store.change(deletion, deal => deal.remove_request(request.id)) { router.push("/") }
}

view RequestMenu(request: Request) {
  <menus.Menu class="icon" aria-label="Actions for {request.number()}">
    view label() { <Icon name={icons.ellipsis}/> }
    <menus.MenuItem on.click={forms.open(:request(RequestDraft.of(request)))}>
      "Edit the request…"
    </menus.MenuItem>
    <menus.MenuItem
      disabled={coverage.is_complete(store.room, request)}
      on.click={waive_the_rest(request)}
    >
      "Waive what's left…"
    </menus.MenuItem>
    <menus.MenuItem class="danger" on.click={delete(request)}>"Delete the request"</menus.MenuItem>
  </menus.Menu>
}

view StillNeeded(request: Request) {
  live lines = follow_up.lines(store.room, request, store.room.companies)

  <section class="panel needed">
    <h2>"Still needed"</h2>
    if @lines.is_empty() {
      <p class="muted">"Nothing. Every required month is received or waived."</p>
    }
    <ul class="list">
      for line in @lines key line.names() {
        <li><div><b>{line.months.text()}</b><small>{line.names()}</small></div></li>
      }
    </ul>
  </section>
}

fn withdraw(request: Request, waiver: Waiver) {
  store.change(
    Change {
      name: "The withdrawal of a waiver on {request.number()}",
      done: "Withdrew the waiver.",
    },
    deal => deal.withdraw_waiver(request.id, waiver),
  )
}

const double_click_ms = 500.0

view Waivers(request: Request) {
  // The waiver that was last aimed at, and when.
  var aimed: (Waiver, F64)? = none

  // The next waiver moves up under the pointer, and mustn't get the rest of a double click. A
  // browser counts clicks by its own setting, so their times are compared too.
  fn press(waiver: Waiver, click: PointerEvent) {
    is_too_soon = @aimed is some((other, time))
      and other != waiver
      and click.time_stamp - time < double_click_ms
    if is_too_soon or click.click_count > 1 { return }
    @aimed = (waiver, click.time_stamp)
    withdraw(request, waiver)
  }

  if request.waivers.is_empty() { return }
  <section class="panel waivers">
    <h2>"Waivers"</h2>
    <ul class="list">
      for at, waiver in request.waivers key at {
        <li>
          <div>
            for line, extent in waiver.extents key line {
              <b>{store.room.extent_text(extent)}</b>
            }
            <small>"{locale.date(waiver.granted)} · {waiver.reason}"</small>
          </div>
          <button
            class="ghost small"
            aria-label="Withdraw waiver {at + 1}"
            on.click={press(waiver, event)}
          >
            "Withdraw"
          </button>
        </li>
      }
    </ul>
  </section>
}

view Documents(request: Request) {
  live offered =
    store.room.documents.filter(it => coverage.was_offered_for(store.room, it, request))

  <section class="panel documents">
    <h2>"Documents"</h2>
    if @offered.is_empty() {
      <p class="muted">"Nothing has arrived for these months yet."</p>
    }
    <ul class="list">
      for document in @offered {
        others = store.deal.served_by(document).filter(other => other.id != request.id)
        <li>
          <div>
            <b>{document.name}</b>
            <small>{store.room.extent_text(document.extent)}</small>
            if not others.is_empty() {
              <small>"Also serves " <RequestLinks requests={others}/></small>
            }
            <Faults document={document}/>
          </div>
          <DocumentMenu document={document}/>
        </li>
      }
    </ul>
  </section>
}
