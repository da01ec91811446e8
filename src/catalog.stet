// All the documents. Only this module can edit their tables.
import server/store
import ./document { Document, Draft }
import ./names { DocumentId }
import ./rejection { Rejection }

pub type Catalog { pub readonly documents: store.Table<DocumentId, Document> = store.Table() }

pub Catalog is store.Tables

pub fn Catalog.new() -> Catalog { Catalog {} }

pub fn Catalog.submit(edit self, draft: Draft) {
  if @documents.has(draft.id) { fail Rejection.exists }
  @documents.insert(draft.id, Document(draft))
}
