// One block of a timeline, which opens to say what it is and what can be done about it.
import widgets/menus
import ../forms/forms
import ../rules/drafts { HoleDraft }
import ../rules/entries
import ../rules/period { month_text }
import ../rules/records { Company, Document, Extent, Request, Waiver }
import ../rules/stretches { Stretch }
import ../store
import ./document_notes { Faults }
import ./figures

pub view Block(request: Request, company: Company, stretch: Stretch) {
  live documents = stretch.documents.filter_map(id => store.deal.document(id))

  place = "{company.name}, {stretch.period.text()}"
  extent = Extent { companies: [company.id], period: stretch.period }

  <div class="block" data-status={stretch.status} style.flex-grow={stretch.period.size()}>
    <menus.Popover class="plain" aria-label="{place}: {stretch.status.label}" popup_label={place}>
      view label() { <Caption stretch={stretch} documents={@documents}/> }
      <div class="about">
        <hgroup>
          <h3>{stretch.period.text()}</h3>
          <p>"{company.name} · {figures.months(stretch.period.size())}"</p>
        </hgroup>
        match stretch.status {
          :received => for document in @documents { <Source document={document} extent={extent}/> }
          :missing | :sent_back => <Gap request={request} extent={extent} faulty={@documents}/>
          :waived => for at, waiver in request.waivers key at {
            if applies(waiver, company, stretch) { <p>"Waived. {waiver.reason}"</p> }
          }
          :not_existing => <p>"{lifespan(company)}, so these months are never asked for."</p>
        }
      </div>
    </menus.Popover>
  </div>
}

fn lifespan(company: Company) -> Text {
  founded = "Founded in {month_text(company.founded)}"
  if company.ceased is some(last) { "{founded} and ceased in {month_text(last)}" } else { founded }
}

fn applies(waiver: Waiver, company: Company, stretch: Stretch) -> Bool {
  waiver.extents.any(
    it => it.companies.has(company.id) and it.period.overlap(stretch.period) is not none
  )
}

view Caption(stretch: Stretch, documents: List<Document>) {
  match stretch.status {
    :missing | :sent_back => <span class="size">"{stretch.period.size()}"</span>
    :received => <span class="source">{documents.map(it => it.name).join(" + ")}</span>
    :waived => <span class="size">"Waived"</span>
    :not_existing => {}
  }
}

view Source(document: Document, extent: Extent) {
  <p><b>{document.name}</b></p>
  <div class="row">
    <button
      class="small"
      aria-label="Report months missing from {document.name}"
      on.click={forms.open(:hole(HoleDraft { original: document, extent: entries.typed(extent) }))}
    >
      "Report months missing"
    </button>
  </div>
}

view Gap(request: Request, extent: Extent, faulty: List<Document>) {
  if faulty.is_empty() { <p>"Nothing has arrived for these months."</p> }
  for document in faulty {
    <p><b>{document.name}</b><Faults document={document}/></p>
  }
  <div class="row">
    <button class="primary small" on.click={forms.log_document(request.subject, extent)}>
      "Log what arrived"
    </button>
    <button class="small" on.click={forms.waive(request, extent)}>"Waive"</button>
  </div>
}
