// What each form holds while it's being filled in, and what it does to the deal when it's saved.
import time
import ./deal { Deal }
import ./entries { Problem, TypedExtent }
import ./records { Document, DocumentId, Extent, Hole }

// A draft whose `id` is none is of something new.
pub data DocumentDraft {
  id: DocumentId? = none,
  name: Text = "",
  subject: Text = "",
  extent: TypedExtent = TypedExtent {},
  received: time.Date?,
}

pub data HoleDraft { id: DocumentId, extent: TypedExtent, note: Text = "" }
pub data RejectionDraft { id: DocumentId, reason: Text = "" }

pub type Draft = document(DocumentDraft) | hole(HoleDraft) | rejection(RejectionDraft)

// Returns the deal as it would be with this draft saved, or fails with what's wrong.
pub fn Draft.applied_to(self, take deal: Deal) -> Deal fails Problem {
  match self {
    :document(draft) => draft.save(edit deal)
    :hole(draft) => draft.save(edit deal)
    :rejection(draft) => draft.save(edit deal)
  }

  deal
}

pub fn DocumentDraft.of(document: Document) -> DocumentDraft {
  Document { id, name, subject, extent, received, .. } = document
  DocumentDraft { id, name, subject, extent: entries.typed(extent), received }
}

fn DocumentDraft.save(self, edit deal: Deal) {
  name = entries.words(@name, "Give the document a name.")
  subject = entries.subject(deal, @subject)
  extent = @extent.read(deal)
  received = @received else fail Problem { message: "Give the day that it was received." }
  if @id is some(id) {
    earlier = deal.document(id) else fail entries.deleted()
    deal.put_document(Document { ..earlier, name, subject, extent, received })
  } else {
    deal.put_document(Document { id: deal.new_document_id(), name, subject, extent, received })
  }
}

fn HoleDraft.save(self, edit deal: Deal) {
  claimed = (deal.document(@id) else fail entries.deleted()).extent.period
  typed = @extent.read(deal)
  period = typed.period.overlap(claimed)
    else fail Problem { message: "This document is only for {claimed.text()}." }
  note = entries.words(@note, "Say what's wrong.")
  deal.change_document(@id, it => it.holes.push(Hole { extent: Extent { ..typed, period }, note }))
}

fn RejectionDraft.save(self, edit deal: Deal) {
  if deal.document(@id) is none { fail entries.deleted() }
  reason = entries.words(@reason, "Say why it's rejected.")
  deal.change_document(@id, it => it.rejection = copy reason)
}
