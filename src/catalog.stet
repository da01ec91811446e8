// All the documents. Only this module can edit their tables.
import server/store
import ./document { Document, Draft }
import ./names { DocumentId, Language }
import ./rejection { Rejection }
import ./translation { Translation }

pub type Catalog {
  pub readonly documents: store.Table<DocumentId, Document> = store.Table(),
  translations: store.Table<(DocumentId, Language), Translation, store.OnDisk> = store.Table(),
}

pub Catalog is store.Tables

pub fn Catalog.new() -> Catalog { Catalog {} }

pub fn Catalog.document(self, id: DocumentId) -> Document {
  @documents.get(id) else fail Rejection.not_found
}

// ## What staff change

// Adds a document, or a new revision of one, and returns the revision's number.
pub fn Catalog.submit(edit self, draft: Draft) -> Int {
  replaced = draft.replaces else {
    if @documents.has(draft.id) { fail Rejection.exists }
    @documents.insert(draft.id, Document(draft, 1))
    return 1
  }

  previous = @document(draft.id)
  if replaced != previous.revision { fail Rejection.stale }
  for language in previous.translated { @translations.remove((draft.id, language)) }

  @documents.put(draft.id, Document(draft, replaced + 1))
  replaced + 1
}

pub fn Catalog.translate(edit self, id: DocumentId, revision: Int, translation: Translation) {
  var document = @document(id)
  document.add_translation(revision, translation.language)
  @documents.put(id, document)
  @translations.put((id, translation.language), translation)
}
