// One document, and the rules that don't depend on any other.
import server/store
import ./audience { Times }
import ./names { DocumentId, Language }

const max_languages = 16
const max_citations = 64

pub type RequiredLanguages = List<Language>
  where 1 <= it.size <= max_languages, "must list 1 to 16 languages"

pub type Citations = List<DocumentId>
  where it.size <= max_citations, "must list at most 64 documents"

// A document as staff submit it.
pub data Draft {
  id: DocumentId,
  release: Times,
  languages: RequiredLanguages,
  cites: Citations = [],
}

pub type Document {
  pub readonly times: Times,
  pub readonly required: List<Language>,
  pub readonly cites: List<DocumentId>,
}

pub Document is store.Row

pub fn Document.new(draft: Draft) -> Document {
  Document { times: draft.release, required: draft.languages, cites: draft.cites }
}
