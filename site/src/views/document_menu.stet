// What can be done to a document, wherever it's listed.
import icons { Icon }
import widgets/menus
import ../forms/forms
import ../rules/drafts { DocumentDraft, HoleDraft, RejectionDraft }
import ../rules/entries { TypedExtent }
import ../rules/news { Change }
import ../rules/records { Document, Hole }
import ../store

pub view DocumentMenu(document: Document) {
  <menus.Menu class="ghost icon small" aria-label="Actions for {document.name}">
    view label() { <Icon name={icons.ellipsis}/> }
    <menus.MenuItem on.click={forms.open(:document(DocumentDraft.of(document)))}>
      "Edit…"
    </menus.MenuItem>
    if document.rejection is none {
      <menus.MenuItem on.click={report_hole(document)}>"Report missing months…"</menus.MenuItem>
      for at, report in document.reports() key at {
        <menus.MenuItem on.click={withdraw_report(document, report.hole)}>
          "It does have {store.room.extent_text(report.lacking)}"
        </menus.MenuItem>
      }
      <menus.MenuItem on.click={forms.open(:rejection(RejectionDraft { original: document }))}>
        "Reject…"
      </menus.MenuItem>
    } else {
      <menus.MenuItem on.click={accept(document)}>"Accept after all"</menus.MenuItem>
    }
    <menus.MenuItem class="danger" on.click={delete(document)}>"Delete"</menus.MenuItem>
  </menus.Menu>
}

fn report_hole(document: Document) {
  extent = TypedExtent { companies: document.extent.companies }
  forms.open(:hole(HoleDraft { original: document, extent }))
}

fn withdraw_report(document: Document, hole: Hole) {
  store.change(
    Change {
      name: "The withdrawal of a report on “{document.name}”",
      done: "Withdrew the report on “{document.name}”.",
    },
    deal => deal.withdraw_hole(document.id, hole),
  )
}

fn accept(document: Document) {
  store.change(
    Change { name: "The acceptance of “{document.name}”", done: "Accepted “{document.name}”." },
    deal => deal.set_rejection(document.id, none),
  )
}

fn delete(document: Document) {
  store.change(
    Change { name: "The deletion of “{document.name}”", done: "Deleted “{document.name}”." },
    deal => deal.remove_document(document.id),
  )
}
