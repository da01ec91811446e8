// Estimates the memory that the catalog needs, both to keep its rows and to release them. It goes
// by the rows and not by a measurement, so the answer is the same after a restart, and doesn't
// depend on what readers are doing. slow/brim.py checks the numbers against the built broker.
part of catalog

// A release saves its documents' rows again, which for a moment takes twice their footprint.
const release_factor = 2

// No document's footprint is more.
const max_footprint = 9_300

// Withdrawn documents count as if they were pending, since rescheduling one has to work.
pub fn Catalog.memory_needed(self) -> Int {
  unpublished = @footprint_of(:pending) + @footprint_of(:withdrawn)
  largest_release = min(unpublished, max_pending * max_footprint)
  notices = @releases.sum_by(it => it.notices, Audience.press.name)
  @footprint_of(:published) + unpublished + notices + release_factor * largest_release
}

fn Catalog.footprint_of(self, stage: Stage) -> Int { @documents.sum_by(it => it.stage, stage.name) }

// Its row, its index entries, and a release of its own for each audience. Its texts are on disk. A
// required language counts from the start, so a full store still takes what a document waits for.
fn document_footprint(id: DocumentId, document: Document) -> Size {
  languages = document.required + document.translated + document.missing_languages()
  700
    + 8 * id.size
    + document.cites.sum(cited => text_footprint(cited))
    + languages.sum(language => text_footprint(language))
    + (document.corrects.map(original => text_footprint(original)) else 0)
}

fn text_footprint(text: Str) -> Size { 24 + text.size.round_up(16) }

// A release that has notices may have no documents to count its row.
fn notices_footprint(notices: Notices) -> Size? {
  match notices {
    :listed([]) => none
    :listed(ids) => 150 + ids.sum(id => text_footprint(id))
    :marked(_, bits) => 150 + 2 * bits.size
  }
}
