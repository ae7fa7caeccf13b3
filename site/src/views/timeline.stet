// Draws a request as a row of months for each company.
import widgets/menus
import ../forms/forms
import ../rules/coverage
import ../rules/records { Company, DataRoom, Extent, Request }
import ../rules/stretches { Status, Stretch }
import ../store
import ./axis { Axis }
import ./figures
import ./words

fn companies_of(room: DataRoom, request: Request) -> List<Company> {
  room.companies.filter(company => request.scope.has(company.id))
}

// The small picture on a card. The card's words say the same, so a screen reader skips it.
pub view Thumbnail(room: DataRoom, request: Request) {
  <div class="thumbnail" aria-hidden="true">
    for company in companies_of(room, request) {
      <div class="strip">
        for stretch in stretches.of(room, request, company) key stretch.period.first {
          <span data-status={stretch.status} style.flex-grow={stretch.period.size()}></span>
        }
      </div>
    }
  </div>
}

pub view Timeline(request: Request) {
  <div class="scroller">
    <div class="timeline">
      <div class="line"><span></span><Axis period={request.period}/></div>
      for company in companies_of(store.room, request) {
        missing = coverage.gaps(store.room, request, company).count()
        <div class="line" role="group" aria-label={company.name}>
          <span class="name">{company.name}</span>
          <div class="strip">
            for stretch in stretches.of(store.room, request, company) key stretch.period.first {
              <Block request={request} company={company} stretch={stretch}/>
            }
          </div>
          <span class="owed" class.has-gaps={missing > 0}>
            if missing > 0 { "{missing} missing" } else { "No gaps" }
          </span>
        </div>
      }
    </div>
  </div>
}

view Block(request: Request, company: Company, stretch: Stretch) {
  months = stretch.period.text()
  name = "{company.name}, {months}: {stretch.status.label}"

  <div class="block" data-status={stretch.status} style.flex-grow={stretch.period.size()}>
    <menus.Popover class="plain" aria-label={name} popup_label="{company.name}, {months}">
      view label() { <Caption stretch={stretch}/> }
      <div class="about">
        <hgroup>
          <h3>{months}</h3>
          <p>"{company.name} · {figures.months(stretch.period.size())}"</p>
        </hgroup>
        <Explanation request={request} company={company} stretch={stretch}/>
        if stretch.status is :missing | :sent_back {
          extent = Extent { companies: [company.id], period: stretch.period }
          <div class="row">
            <button class="primary small" on.click={forms.log_document(request.subject, extent)}>
              "Log what arrived"
            </button>
          </div>
        }
      </div>
    </menus.Popover>
  </div>
}

view Caption(stretch: Stretch) {
  match stretch.status {
    :missing | :sent_back => <span class="size">"{stretch.period.size()}"</span>
    :received => {
      names = stretch.documents.filter_map(id => store.deal.document(id)?.name)
      <span class="source">{names.join(" + ")}</span>
    }
    :waived | :not_existing => {}
  }
}

view Explanation(request: Request, company: Company, stretch: Stretch) {
  match stretch.status {
    :not_existing => <p>"{words.lifespan(company)}, so these months are never asked for."</p>
    :missing => <p>"Nothing has arrived for these months."</p>
    :waived => for at, waiver in request.waivers key at {
      if waiver.extents.any(
        it => it.period.overlap(stretch.period) is not none and it.companies.has(company.id)
      ) {
        <p>"Waived. {waiver.reason}"</p>
      }
    }
    :received | :sent_back => for id in stretch.documents {
      document = store.deal.document(id) else continue
      <p>
        <b>{document.name}</b> if stretch.status == :sent_back {
          <words.Faults document={document}/>
        }
      </p>
    }
  }
}

pub view Legend() {
  <ul class="legend" aria-label="Key">
    for status in Status.all {
      <li><span data-status={status}></span>{status.label}</li>
    }
  </ul>
}
