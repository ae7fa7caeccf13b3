// What's shown beside a document wherever it's listed: the requests that it serves, its Ref, and
// what's wrong with it.
import ../rules/records { Document, Request }
import ../store

pub view RequestLinks(requests: List<Request>) {
  for at, request in requests key request.id {
    if at > 0 { ", " }
    <a href="/requests/{Int(request.id)}" data-tip={request.title}>{request.number()}</a>
  }
}

pub view Ref(ref: Str) {
  if not ref.is_empty() { <small class="ref muted">"Ref {ref}"</small> }
}

pub view Faults(document: Document) {
  match document.fault() {
    some(:rejected(reason)) => <small class="fault">"Rejected. {reason}"</small>
    some(:incomplete(reports)) => for at, report in reports key at {
      lacking = store.room.extent_text(report.lacking)
      <small class="fault">"Lacks {lacking}. {report.hole.note}"</small>
    }
    none => {}
  }
}
