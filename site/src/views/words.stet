// Wording that several screens share.
import ../rules/period { month_text }
import ../rules/records { Company, DataRoom, Document, Extent, Request }
import ../store

pub fn extent(room: DataRoom, extent: Extent) -> Text {
  "{room.names(extent.companies)}: {extent.period.text()}"
}

pub fn lifespan(company: Company) -> Text {
  founded = "Founded in {month_text(company.founded)}"
  if company.ceased is some(last) { "{founded} and ceased in {month_text(last)}" } else { founded }
}

pub view RequestLinks(requests: List<Request>) {
  for at, request in requests key request.id {
    if at > 0 { ", " }
    <a href="/requests/{Int(request.id)}" data-tip={request.title}>{request.number()}</a>
  }
}

pub view Ref(ref: Str) {
  if not ref.is_empty() { <small class="ref muted">"Ref {ref}"</small> }
}

pub view Faults(document: Document) {
  if document.rejection is some(reason) {
    <small class="fault">"Rejected. {reason}"</small>
  } else {
    for at, report in document.reports() key at {
      <small class="fault">"Lacks {extent(store.room, report.lacking)}. {report.hole.note}"</small>
    }
  }
}
