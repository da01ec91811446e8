// What one audience may know of the catalog. Delivery reads the catalog only through a View.
import ./audience { Audience }
import ./catalog { Catalog, Release }
import ./forecast { Forecast }
import ./names { DocumentId, Language }
import ./protocol { DocumentHeading }
import ./translation { Translation }

pub type View { catalog: read Catalog, audience: Audience }

pub fn View.new(catalog: Catalog, audience: Audience) -> View { View { catalog, audience } }

// A document's first line, and the languages of the texts that follow it.
pub data Entry { heading: DocumentHeading, languages: List<Language> }

pub fn View.latest_release(self) -> Int { @catalog.latest_release(@audience) }

pub fn View.release(self, number: Int) -> Release? { @catalog.release(@audience, number) }

pub fn View.has(self, id: DocumentId) -> Bool { @catalog.is_released(id, @audience) }

// When the public will get these documents, which the audience has.
pub fn View.publication(self, ids: [DocumentId]) -> Forecast { Forecast(@catalog, :public, ids) }

// `forecast` is the document's time in `publication`.
pub fn View.entry(self, id: DocumentId, forecast: Moment?) -> Entry? {
  document = try @catalog.documents.get(id)
  if not document.is_released_to(@audience) { return none }
  heading = DocumentHeading {
    id,
    cites: document.cites,
    embargoed: not document.is_released_to(:public),
    public_at: document.embargo_end(forecast),
  }

  Entry { heading, languages: document.translated.sorted() }
}

pub fn View.text(self, id: DocumentId, language: Language) -> Translation? {
  @catalog.released_translation(@audience, id, language)
}
