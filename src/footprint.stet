// Estimates the memory that the catalog needs, both to keep its rows and to release them. It goes
// by the rows and not by a measurement, so the answer is the same after a restart, and doesn't
// depend on what readers are doing.
//
// Sizes are in bytes. The constants were fitted to one version of Stet, with room to spare, and
// slow/capacity_every_shape.py checks them against the built broker. If it fails for only some
// shapes of document, raise the constant for what those have a lot of.
part of catalog

// A document's row, its index entries, and a release of its own for each audience.
const document_overhead = 700

// What each byte of its id adds, since the key, the index entries and the releases all repeat it.
const id_copies = 8

// A language is in two lists, which unlike the citations are copied along with the row.
const language_copies = 3

// A Text takes its own fields, and whole blocks for its bytes.
const text_overhead = 24
const block_size = 16

// The row of a release that has notices, which may have no documents to count it.
const notices_overhead = 150

// What each byte of a release's bits for notices is counted as.
const bits_copies = 2

// A release saves its documents' rows again. For a moment, each takes this many times its footprint
// more, and the overhead whatever its size.
const release_copies = 2
const release_overhead = 3 << 10

// No document's footprint is more. A test checks that, so refit this after the others.
const max_footprint = 10_500

// Withdrawn documents count as if they were pending, since rescheduling one has to work.
pub fn Catalog.memory_needed(self) -> Int {
  unpublished = @footprint_of(:pending) + @footprint_of(:withdrawn)
  count = @count_of(:pending) + @count_of(:withdrawn)
  largest_release = release_copies * min(unpublished, max_pending * max_footprint)
    + release_overhead * min(count, max_pending)
  notices = @releases.sum_by(it => it.notices, Audience.press.name)
  @footprint_of(:published) + unpublished + notices + largest_release
}

fn Catalog.count_of(self, stage: Stage) -> Int { @documents.count_by(it => it.stage, stage.name) }

fn Catalog.footprint_of(self, stage: Stage) -> Int { @documents.sum_by(it => it.stage, stage.name) }

// Its titles and bodies are on disk, and don't count. A required language counts from the start, so
// a full store still takes what a document waits for.
fn document_footprint(id: DocumentId, document: Document) -> Size {
  languages = document.translated + document.missing_languages()
  document_overhead
    + id_copies * id.size
    + document.cites.sum(cited => text_footprint(cited))
    + language_copies * languages.sum(language => text_footprint(language))
    + (document.corrects.map(original => text_footprint(original)) else 0)
}

fn text_footprint(text: Str) -> Size { text_overhead + text.size.round_up(block_size) }

fn notices_footprint(notices: Notices) -> Size? {
  match notices {
    :listed([]) => none
    :listed(ids) => notices_overhead + ids.sum(id => text_footprint(id))
    :marked(_, bits) => notices_overhead + bits_copies * bits.size
  }
}
