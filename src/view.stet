// What one audience may know of the catalog. Delivery reads the catalog only through a View, and
// secrecy.stet proves that its answers don't depend on what the audience doesn't have.
import ./audience { Audience }
import ./catalog { Catalog, Release }
import ./document { Receipt }
import ./embargoes
import ./names { DocumentId, Language }
import ./portions { documents_per_page, notices_per_page, Page, page_of }
import ./protocol { DocumentHeading, Notice }
import ./report
import ./translation { Translation }

pub type View { catalog: read Catalog, audience: Audience }

pub fn View.new(catalog: Catalog, audience: Audience) -> View { View { catalog, audience } }

// A document's first line, and the languages of the texts that follow it.
pub data Entry { heading: DocumentHeading, languages: List<Language> }

spec fn View.receipt(self, id: DocumentId) -> Receipt? {
  (try @catalog.documents.row(id)).receipt(@audience)
}

pub fn View.latest_release(self) -> Int {
  // It counts this audience's releases, and no other's.
  claim if @catalog.has_no_gaps() {
    every number: Int { (@release(number) is not none) == (1 <= number <= result) }
  }

  @catalog.latest_release(@audience)
}

// A whole release, which readers only get by the two methods below.
spec fn View.release(self, number: Int) -> Release? {
  // It lists exactly the documents that went to this audience under this number.
  claim if @catalog.has_true_feeds() {
    every id: DocumentId {
      (result is some(release) and release.documents.has(id)) == (@receipt(id)?.number == number)
    }
  }

  // **Embargo.** It names no document whose time for this audience is after the release's.
  claim if @catalog.has_true_feeds() and result is some(release) {
    every id in release.documents {
      @catalog.documents.row(id) is some(document)
        and ((document.times.public is some(public) and public <= release.at)
          or (@audience is :press and document.times.press is some(press) and press <= release.at))
    }
  }

  @catalog.release(@audience, number)
}

pub fn View.release_time(self, number: Int) -> Moment? {
  claim result == @release(number)?.at

  @catalog.read_release(@audience, number, release => release.at)
}

// The documents that a release lists.
pub fn View.listed(self, number: Int, start: Size) -> Page? {
  claim (result is not none) == (@release(number) is not none)
  claim if result is some(page) and @release(number) is some(release) {
    page == page_of(release.documents, start, documents_per_page)
  }

  @catalog.read_release(@audience, number, release => {
    page_of(release.documents, start, documents_per_page)
  })
}

// The documents that a release has notices for.
pub fn View.noticed(self, number: Int, start: Size) -> Page {
  claim @audience is :press or result.ids.is_empty()

  page_of(@catalog.noticed(@audience, number), start, notices_per_page)
}

pub fn View.has(self, id: DocumentId) -> Bool {
  claim result == (@receipt(id) is not none)

  @catalog.is_released(id, @audience)
}

fn View.has_embargoed(self, id: DocumentId) -> Bool {
  @audience is :press and @catalog.is_embargoed(id)
}

// When the public is expected to get a document, if that's known.
pub fn View.public_time(self, id: DocumentId) -> Moment? {
  // Whatever it's asked, only the press gets an answer, and only about documents that it has.
  claim if result is not none { @audience is :press and @receipt(id) is not none }

  if not @has_embargoed(id) { return none }
  embargoes.expected_end(@catalog, id)
}

// The ids in the holds of a document's report for the public, apart from any correction that this
// audience doesn't have.
pub fn View.waits_for(self, id: DocumentId) -> List<DocumentId> {
  // **Corrections.** It names nothing that this audience doesn't have.
  claim every other in result { @receipt(other) is not none }

  // Only the press gets an answer, and only about documents that it has and the public doesn't.
  claim if not result.is_empty() {
    @audience is :press
      and @catalog.documents.row(id) is some(stored)
      and stored.receipt(:press) is not none
      and stored.receipt(:public) is none
  }

  claim every other in result { other != id and @catalog.needs_for_public(id, other) }
  claim result.strictly_sorted((one, other) => one < other)

  if not @has_embargoed(id) { return [] }
  due = @catalog.documents.read(id, document => document.times)?.public

  // Most documents are on time, and their lines needn't look up every citation.
  if due is not none and embargoes.expected_end(@catalog, id) == due { return [] }

  holding = @catalog.prerequisites(id, :public, :all).filter(other => {
    if other == id or not @has_embargoed(other) { return false }
    report.is_later(embargoes.expected_end(@catalog, other) else return true, due)
  })

  Set.of(holding).keys().sorted()
}

// The caller passes this view's own `public_time(id)` and `waits_for(id)`. Those two use the shared
// forecast, which a correction that the press doesn't have yet can change. Taking their answers as
// arguments keeps this a pure function of what the audience has, so secrecy.stet can prove that the
// rest of the line gives nothing away. Delivery's claims see that it's passed the right ones.
pub fn View.entry(self, id: DocumentId, public_time: Moment?, waits_for: [DocumentId]) -> Entry? {
  claim (result is not none) == (@receipt(id) is not none)

  // It has all of the document's citations and languages, and says truly whether it's public.
  claim if result is some(entry) and @catalog.documents.row(id) is some(stored) {
    entry.heading.id == id
      and entry.heading.cites == stored.cites.value
      and entry.heading.corrects == stored.corrects
      and entry.heading.embargoed == (stored.receipt(:public) is none)
      and is_permutation(entry.languages, stored.translated)
      and every language in stored.required { entry.languages.has(language) }
  }

  // It says `withdrawn` exactly when the document is withdrawn, which the public never sees.
  claim if result is some(entry) and @catalog.documents.row(id) is some(stored) {
    entry.heading.withdrawn == (stored.is_withdrawn and stored.receipt(:public) is none)
      and (@audience is :press or not entry.heading.withdrawn)
  }

  // A citation never gives away the id of a document that this audience doesn't have.
  claim if @catalog.has_cited_first() and result is some(entry) {
    every cited in entry.heading.cites { @receipt(cited) is not none }
  }

  // **Corrections.** Nor does it name an original or a correction that this audience doesn't have.
  claim if @catalog.has_cited_first() and result?.heading.corrects is some(original) {
    @receipt(original) is not none
  }

  claim if result is some(entry) {
    every correction in entry.heading.corrected_by { @receipt(correction) is not none }
  }

  claim if result is some(entry) {
    entry.heading.corrected_by == @catalog.released_corrections(id, @audience)
  }

  claim if result is some(entry) { entry.heading.waits_for == waits_for }

  // Only the press is told a public time, and never one before the time that staff have set.
  claim if result is some(entry) and entry.heading.public_at is some(told) {
    @audience is :press
      and entry.heading.embargoed
      and @catalog.documents.row(id) is some(stored)
      and stored.times.public is some(time)
      and time <= told
  }

  document = try @catalog.documents.get(id)
  if not document.is_released_to(@audience) { return none }
  heading = DocumentHeading {
    id,
    cites: document.cites.value,
    corrects: document.corrects,
    corrected_by: @catalog.released_corrections(id, @audience),
    embargoed: document.is_embargoed(),
    withdrawn: document.stage() is :withdrawn,
    public_at: document.embargo_end(public_time),
    waits_for,
  }

  Entry { heading, languages: document.translated.sorted() }
}

// A notice says what the document's own line would say of its embargo, so it takes the same
// arguments as `entry`.
pub fn View.notice(self, id: DocumentId, public_time: Moment?, waits_for: [DocumentId]) -> Notice? {
  claim (result is not none) == (@receipt(id) is not none)
  claim if result is some(notice) {
    @entry(id, public_time, waits_for) is some(entry)
      and notice.id == id
      and notice.embargoed == entry.heading.embargoed
      and notice.withdrawn == entry.heading.withdrawn
      and notice.public_at == entry.heading.public_at
      and notice.waits_for == entry.heading.waits_for
  }

  DocumentHeading { embargoed, withdrawn, public_at, .. } =
    (try @entry(id, public_time, waits_for)).heading
  Notice { id, embargoed, withdrawn, public_at, waits_for }
}

pub fn View.text(self, id: DocumentId, language: Language) -> Translation? {
  claim result == if @receipt(id) is none { none } else { @catalog.stored_text(id, language) }
  claim if @catalog.has_all_words()
      and @receipt(id) is not none
      and @catalog.documents.row(id) is some(stored)
      and stored.translated.has(language) {
    result is some(text) and text.language == language
  }

  @catalog.released_translation(@audience, id, language)
}
