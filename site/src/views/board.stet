// The first screen: every request, in a column for its stage.
import icons { Icon }
import ../app { Layout }
import ../rules/card { Card, Stage }
import ../rules/coverage
import ../store
import ./figures { Summary }
import ./timeline { Legend, Thumbnail }

view Board() at "/" in Layout {
  live columns = Stage.all.map(stage => store.deal.cards.filter(card => card.stage == stage))
  live tally =
    coverage.total(store.deal.cards.map(card => coverage.tally(store.room, card.request)))

  <title>"{store.deal.target} · Gap Board"</title>
  <main class="flow board-screen">
    <header>
      <hgroup>
        <h1>{store.deal.target}</h1>
        <p>"What we asked for, less what has arrived. Each company's months count separately."</p>
      </hgroup>
    </header>
    <Summary tally={@tally}/>
    <div class="board">
      for at, stage in Stage.all key stage {
        <section class="column" data-stage={stage}>
          <h2>{stage.label} <span class="count">"{@columns[at].size}"</span></h2>
          <ul>
            for card in @columns[at] key card.request.id { <li><RequestCard card={card}/></li> }
          </ul>
        </section>
      }
    </div>
    <Legend/>
  </main>
}

view RequestCard(card: Card) {
  live tally = coverage.tally(store.room, card.request)

  request = card.request

  <article class="request-card" data-number={Int(request.id)}>
    <h3>{request.title}</h3>
    <p class="details">"{request.number()} · {request.subject} · {request.period.text()}"</p>
    <Thumbnail request={request}/>
    if card.reopened is some(cause) {
      <p class="reopened"><Icon name={icons.rotate_ccw}/><span><b>"Reopened. "</b>{cause}</span></p>
    }
    <footer>
      <span class="verdict" class.has-gaps={@tally.missing > 0}>{verdict(@tally)}</span>
    </footer>
  </article>
}

fn verdict(tally: coverage.Tally) -> Text {
  if tally.required() == 0 { return "No months are required" }
  if tally.missing > 0 {
    return "{tally.missing.with_commas()} of {figures.months(tally.required())} missing"
  }

  if tally.waived > 0 {
    return "{tally.received.with_commas()} received, {tally.waived.with_commas()} waived"
  }

  "{figures.months(tally.received)} received"
}
