// The first screen: every request, in a column for its stage.
import icons { Icon }
import extra/sortable
import ../app { Layout }
import ../forms/forms
import ../rules/drafts { RequestDraft }
import ../rules/card { Card, Stage }
import ../rules/coverage
import ../rules/period { month_text }
import ../store
import ./deal_menu { DealMenu }
import ./welcome { FirstSteps, Welcome }
import ./figures { Summary }
import ./timeline { Legend, Thumbnail }

view Board() at "/" in Layout {
  live tally =
    coverage.total(store.deal.cards.map(card => coverage.tally(store.room, card.request)))

  <title>"{store.deal.target} · Gap Board"</title>
  <main class="flow">
    <Welcome/>
    <header>
      <hgroup>
        <h1>{store.deal.target}</h1>
        <p>"What we asked for, less what has arrived. Each company's months count separately."</p>
      </hgroup>
      <div class="row">
        <button
          disabled={store.room.companies.is_empty()}
          on.click={forms.open(:request(RequestDraft {}))}
        >
          <Icon name={icons.plus}/>"New request"
        </button>
        <a class="button" href="/requests/import"><Icon name={icons.sheet}/>"Import requests"</a>
        <DealMenu/>
      </div>
    </header>
    if store.deal.cards.is_empty() {
      <FirstSteps/>
    } else {
      <Summary tally={@tally}/>
      <Legend/>
      <Columns/>
    }
  </main>
}

view Columns() {
  live columns = Stage.all.map(stage => store.deal.cards.filter(card => card.stage == stage))
  live board = sortable.board(
    @columns,
    card => card.request.id,
    card => card.request.number(),
    on.move: store.move(value.id, Stage.all[value.to.list], value.before),
  )

  <div class="board">
    for at, stage in Stage.all key stage {
      <section class="column" data-stage={stage}>
        <h2>{stage.label} <span class="count">"{@columns[at].size}"</span></h2>
        <sortable.Column class="cards" board={@board} index={at} label={stage.label}>
          view row(card) { <RequestCard card={card}/> }
        </sortable.Column>
        if @columns[at].is_empty() { <p class="hint">{empty_hint(stage)}</p> }
      </section>
    }
  </div>
}

table empty_hint(stage: Stage) -> Str {
  :asked           => "A request waits here until something arrives."
  :partly_answered => "A request moves here when its first document is logged."
  :in_review       => "A request comes here when its last gap is filled. Drag one in to begin sooner."
  :closed          => "Close a request once every month is received or waived."
}

view RequestCard(card: Card) {
  live tally = coverage.tally(store.room, card.request)

  request = card.request

  <article class="request-card" data-number={Int(request.id)}>
    <h3><a href="/requests/{Int(request.id)}" draggable="false">{request.title}</a></h3>
    <p class="details">"{request.number()} · {request.subject}"</p>
    <Thumbnail room={store.room} request={request}/>
    <p class="ends">
      <span>{month_text(request.period.first)}</span><span class="sr-only">" to "</span>
      <span>{month_text(request.period.last)}</span>
    </p>
    if card.reopened is some(cause) {
      <p class="reopened"><Icon name={icons.rotate_ccw}/><span><b>"Reopened. "</b>{cause}</span></p>
    }
    <footer>
      <span class="verdict" class.has-gaps={@tally.missing > 0}>{verdict(@tally)}</span>
      if card.stage == :in_review and @tally.missing == 0 {
        <button
          class="small"
          aria-label="Close {request.number()}"
          on.click={store.move(request.id, :closed)}
        >
          <Icon name={icons.check}/>"Close"
        </button>
      }
    </footer>
  </article>
}

fn verdict(tally: coverage.Tally) -> Text {
  if tally.required() == 0 { return "No months are required" }
  if tally.missing > 0 {
    return "{tally.missing.with_commas()} of {figures.months(tally.required())} missing"
  }

  if tally.waived > 0 {
    return "{tally.received.with_commas()} received, {tally.waived.with_commas()} waived"
  }

  "{figures.months(tally.received)} received"
}
