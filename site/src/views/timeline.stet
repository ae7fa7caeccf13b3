// Draws a request as a row of months for each company.
import ../rules/coverage
import ../rules/records { DataRoom, Request }
import ../rules/stretches { Status }
import ../store
import ./axis { Axis }
import ./block { Block }

// The small picture on a card. The card's words say the same, so a screen reader skips it.
pub view Thumbnail(room: DataRoom, request: Request) {
  live narrowed = coverage.narrowed_to(room, request.subject)

  <div class="thumbnail" aria-hidden="true">
    for company in room.companies_in(request.scope) {
      <div class="strip">
        for stretch in stretches.of(@narrowed, request, company) key stretch.period.first {
          <span data-status={stretch.status} style.flex-grow={stretch.period.size()}></span>
        }
      </div>
    }
  </div>
}

pub view Timeline(request: Request) {
  <div class="timeline">
    <div class="line"><span></span><Axis period={request.period}/></div>
    for company in store.room.companies_in(request.scope) {
      missing = coverage.gaps(store.room, request, company).count()
      <div class="line" role="group" aria-label={company.name}>
        <span class="name">{company.name}</span>
        <div class="strip">
          for stretch in stretches.of(store.room, request, company) key stretch.period.first {
            <Block request={request} company={company} stretch={stretch}/>
          }
        </div>
        <span class="owed" class.has-gaps={missing > 0}>
          if missing > 0 { "{missing} missing" } else { "No gaps" }
        </span>
      </div>
    }
  </div>
}

pub view Legend() {
  <ul class="legend" aria-label="Key">
    for status in Status.all {
      <li><span data-status={status}></span>{status.label}</li>
    }
  </ul>
}
