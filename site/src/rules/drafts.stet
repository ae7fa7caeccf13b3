// What each form holds while it's being filled in, and what it does to the deal when it's saved.
import time
import ./deal { Deal }
import ./entries { Problem, TypedExtent }
import ./records { Document, DocumentId }

// A draft whose `id` is none is of something new.
pub data DocumentDraft {
  id: DocumentId? = none,
  name: Text = "",
  subject: Text = "",
  extent: TypedExtent = TypedExtent {},
  received: time.Date?,
}

pub type Draft = | document(DocumentDraft)

// Returns the deal as it would be with this draft saved, or fails with what's wrong.
pub fn Draft.applied_to(self, take deal: Deal) -> Deal fails Problem {
  match self {
    :document(draft) => draft.save(edit deal)
  }

  deal
}

pub fn DocumentDraft.of(document: Document) -> DocumentDraft {
  Document { id, name, subject, extent, received, .. } = document
  DocumentDraft { id, name, subject, extent: entries.typed(extent), received }
}

fn DocumentDraft.save(self, edit deal: Deal) {
  name = entries.words(@name, "Give the document a name.")
  subject = entries.subject(deal, @subject)
  extent = @extent.read(deal)
  received = @received else fail Problem { message: "Give the day that it was received." }
  if @id is some(id) {
    earlier = deal.document(id) else fail entries.deleted()
    deal.put_document(Document { ..earlier, name, subject, extent, received })
  } else {
    deal.put_document(Document { id: deal.new_document_id(), name, subject, extent, received })
  }
}
