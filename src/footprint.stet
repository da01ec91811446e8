// Estimates the memory that the catalog needs, both to keep its rows and to release them. It goes
// by the rows and not by a measurement, so the answer is the same after a restart, and doesn't
// depend on what readers are doing. slow/brim.py checks the numbers against the built broker.
part of catalog

// A release saves its documents' rows again. For a moment, each takes twice its footprint, and
// this.
const release_overhead = 3 << 10

// No document's footprint is more.
const max_footprint = 10_500

// Withdrawn documents count as if they were pending, since rescheduling one has to work.
pub fn Catalog.memory_needed(self) -> Int {
  unpublished = @footprint_of(:pending) + @footprint_of(:withdrawn)
  count = @count_of(:pending) + @count_of(:withdrawn)
  largest_release =
    2 * min(unpublished, max_pending * max_footprint) + min(count, max_pending) * release_overhead
  notices = @releases.sum_by(it => it.notices, Audience.press.name)
  @footprint_of(:published) + unpublished + notices + largest_release
}

fn Catalog.count_of(self, stage: Stage) -> Int { @documents.count_by(it => it.stage, stage.name) }

fn Catalog.footprint_of(self, stage: Stage) -> Int { @documents.sum_by(it => it.stage, stage.name) }

// Its row, its index entries, and a release of its own for each audience. Its texts are on disk. A
// required language counts from the start, so a full store still takes what a document waits for.
fn document_footprint(id: DocumentId, document: Document) -> Size {
  // A language is in two lists, which unlike the citations are copied along with the row.
  languages = document.translated + document.missing_languages()
  700
    + 8 * id.size
    + document.cites.sum(cited => text_footprint(cited))
    + 3 * languages.sum(language => text_footprint(language))
    + (document.corrects.map(original => text_footprint(original)) else 0)
}

fn text_footprint(text: Str) -> Size { 24 + text.size.round_up(16) }

// A release that has notices may have no documents to count its row.
fn notices_footprint(notices: Notices) -> Size? {
  match notices {
    :listed([]) => none
    :listed(ids) => 150 + ids.sum(id => text_footprint(id))
    :marked(_, bits) => 150 + 2 * bits.size
  }
}
