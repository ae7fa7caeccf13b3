// Counts of months, in words and as a bar.
import ../rules/coverage { Tally }

pub fn months(count: Int) -> Text { count.with_noun("month", "months") }

// It's rounded down, so that 100% is never shown while a month is missing.
fn percent_settled(tally: Tally) -> Int {
  claim if tally.missing > 0 and tally.received >= 0 and tally.waived >= 0 { result < 100 }
  require tally.required() > 0

  (tally.received + tally.waived) * 100 / tally.required()
}

pub view Summary(tally: Tally) {
  if tally.required() == 0 { return }
  <div class="summary">
    <dl>
      <div class.missing={tally.missing > 0}>
        <dt>"Months missing"</dt><dd>{tally.missing.with_commas()}</dd>
      </div>
      <div><dt>"Received"</dt><dd>{tally.received.with_commas()}</dd></div>
      <div><dt>"Waived"</dt><dd>{tally.waived.with_commas()}</dd></div>
    </dl>
    <div class="progress">
      <p><b>"{percent_settled(tally)}%"</b>" of {months(tally.required())} received or waived"</p>
      <Bar tally={tally}/>
    </div>
  </div>
}

pub view Bar(tally: Tally) {
  <div class="bar" aria-hidden="true">
    if tally.received > 0 {
      <span data-status="received" style.flex-grow={tally.received}></span>
    }
    if tally.waived > 0 {
      <span data-status="waived" style.flex-grow={tally.waived}></span>
    }
    if tally.missing > 0 {
      <span data-status="missing" style.flex-grow={tally.missing}></span>
    }
  </div>
}
