// Draws a request as a row of months for each company.
import ../rules/records { Company, Request }
import ../rules/stretches { Status }
import ../store

fn companies_of(request: Request) -> List<Company> {
  store.room.companies.filter(company => request.scope.has(company.id))
}

// The small picture on a card. The card's words say the same, so a screen reader skips it.
pub view Thumbnail(request: Request) {
  <div class="thumbnail" aria-hidden="true">
    for company in companies_of(request) {
      <div class="strip">
        for stretch in stretches.of(store.room, request, company) key stretch.period.first {
          <span data-status={stretch.status} style.flex-grow={stretch.period.size()}></span>
        }
      </div>
    }
  </div>
}

pub view Legend() {
  <ul class="legend" aria-label="Key">
    for status in Status.all {
      <li><span data-status={status}></span>{status.label}</li>
    }
  </ul>
}
