// Short ways to write times and documents in tests.
import ./audience { Times }
import ./catalog { Catalog }
import ./document { Citations, Draft }
import ./names { DocumentId, Language }
import ./translation { Translation }

pub fn words(language: Language) -> Translation {
  Translation { language, title: "title in {language}", body: "body in {language}" }
}

pub fn hour(number: Int) -> Moment { Moment.epoch() + 1h * number }

pub fn hours(press: Int?, public: Int?) -> Times {
  Times { press: press.map(number => hour(number)), public: public.map(number => hour(number)) }
}

// Adds a document that needs German and French, and only has German.
pub fn add_untranslated(
  edit catalog: Catalog,
  id: DocumentId,
  release: Times,
  cites: Citations = [],
) {
  revision = catalog.submit(Draft { id, release, languages: ["de", "fr"], cites }, hour(0))
  catalog.translate(id, revision, words("de"))
}

pub fn add(edit catalog: Catalog, id: DocumentId, release: Times, cites: Citations = []) {
  add_untranslated(edit catalog, id, release, cites)
  catalog.translate(id, 1, words("fr"))
}
