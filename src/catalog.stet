// All the documents, and what has been released of them. Only this module can edit their tables.
part consistency, corrections, footprint, groups, notices, releasing, terms

import server/store
import ./audience { Audience, Times }
import ./citations
import ./document { Document, Draft, Receipt, Stage }
import ./names { DocumentId, Language }
import ./nodes { Node, Nodes }
import ./rejection { Rejection }
import ./timer { Timer }
import ./translation { Translation }

// They could all go out in one change, which has to stay a size that the store can save.
const max_pending = 5_000

// A time that's further back is taken for a typing mistake, which would publish a document at once.
const max_backdating = 1h

// The documents that went to an audience at one moment. Each audience's releases are numbered from
// 1 by themselves, so that a gap can't tell the public that the press has been given something.
pub data Release { at: Moment, documents: List<DocumentId>, notices: Notices = :listed([]) }

pub data DocumentIndexes {
  press_time: store.Index<Moment>,       // until the press has it
  public_time: store.Index<Moment>,      // until the public has it
  stage: store.Index<Text>,              // with its footprint
  original: store.Index<Text>,           // of a correction
  unsent_correction: store.Index<Text>,  // its stage, until the press has it
}

pub DocumentIndexes is store.Indexes<DocumentId, Document> {
  fn add_keys(edit self, id: DocumentId, document: Document) {
    @stage.add_amount(document.stage().name, document_footprint(id, document))
    if document.waits_until(:press) is some(time) { @press_time.add(time) }
    if document.waits_until(:public) is some(time) { @public_time.add(time) }
    if document.corrects is some(original) {
      @original.add(original)
      if not document.is_released_to(:press) { @unsent_correction.add(document.stage().name) }
    }
  }
}

data ReleaseIndexes { notices: store.Index<Text> }  // their footprint, by audience

ReleaseIndexes is store.Indexes<(Text, Int), Release> {
  fn add_keys(edit self, key: (Text, Int), release: Release) {
    if notices_footprint(release.notices) is some(size) { @notices.add_amount(key.0, size) }
  }
}

pub type Documents = store.Table<DocumentId, Document, store.InMemory, DocumentIndexes>
type Releases = store.Table<(Text, Int), Release, store.InMemory, ReleaseIndexes>

pub type Catalog {
  pub readonly documents: Documents = store.Table(),
  translations: store.Table<(DocumentId, Language), Translation, store.OnDisk> = store.Table(),
  releases: Releases = store.Table(),
  pub readonly timer: Timer = Timer(),
}

pub Catalog is store.Tables

pub fn Catalog.new() -> Catalog { Catalog {} }

// A copy that can be kept across a wait, without keeping an old version of the texts' table alive.
pub fn Catalog.only_documents(self) -> Catalog { Catalog { documents: copy @documents } }

pub fn Catalog.document(self, id: DocumentId) -> Document {
  @documents.get(id) else fail Rejection.not_found
}

pub fn Catalog.is_released(self, id: DocumentId, audience: Audience) -> Bool {
  @documents.read(id, document => document.is_released_to(audience)) == true
}

pub fn Catalog.is_embargoed(self, id: DocumentId) -> Bool {
  @documents.read(id, document => document.is_embargoed()) == true
}

// Leaving out what has been released costs a lookup for each citation, which a forecast can skip.
pub type Scope = all | unreleased

// The documents that this one can't go before: its citations, and the corrections that hold it
// back. One that's unknown, or has gone itself, has none.
pub fn Catalog.prerequisites(
  self,
  id: DocumentId,
  audience: Audience,
  scope: Scope,
) -> List<DocumentId> {
  claim every other: DocumentId {
    result.has(other) == match scope {
      :all => needs(@documents, id, other, audience)
      :unreleased => awaits(@documents, id, other, audience)
    }
  }

  document = @documents.get(id) else return []
  if document.is_released_to(audience) { return [] }
  corrections = @awaited_corrections(id, audience)
  match scope {
    :all => document.cites.value + corrections
    :unreleased => document.cites.filter(cited => not @is_released(cited, audience)) + corrections
  }
}

pub fn Catalog.pending(self) -> List<DocumentId> {
  @documents.all_with_key(it => it.stage, Stage.pending.name).keys()
}

// The number of the audience's latest release, or 0 if it has had none.
pub fn Catalog.latest_release(self, audience: Audience) -> Int {
  @releases.count_under(audience.name)
}

pub fn Catalog.release(self, audience: Audience, number: Int) -> Release? {
  @releases.get((audience.name, number))
}

// Unlike `release`, this doesn't copy a long list of ids.
pub fn Catalog.read_release<T: Owned>(
  self,
  audience: Audience,
  number: Int,
  question: fn(Release) -> T,
) -> T? {
  @releases.read((audience.name, number), question)
}

pub spec fn Catalog.stored_text(self, id: DocumentId, language: Language) -> Translation? {
  @translations.row((id, language))
}

// This is the only way to read a title or a body.
pub fn Catalog.released_translation(
  self,
  audience: Audience,
  id: DocumentId,
  language: Language,
) -> Translation? {
  claim if result is not none {
    @documents.row(id) is some(document) and document.receipt(audience) is not none
  }

  if @is_released(id, audience) { @translations.get((id, language)) } else { none }
}

// Whether every translation that differs from `before` is of a document that nobody had then.
pub fn Catalog.keeps_final_words(self, before: Catalog) -> Bool {
  @translations.all_changes(
    before.translations,
    (key, _, _) => before.documents.get(key.0)?.is_final() != true,
  )
}

// Whether every release in `before` is still as it was.
pub fn Catalog.keeps_releases(self, before: Catalog) -> Bool {
  @releases.all_old_rows(before.releases, _ => false)
}

// ## What staff change

// Adds a document, or a new revision of one, and returns the revision's number.
pub fn Catalog.submit(edit self, draft: Draft, now: Moment) -> Int {
  claim if (old self).has_cited_first() { @has_cited_first() }
  claim if succeeds {
    @documents.row(draft.id) is some(saved)
      and saved.times == draft.release
      and saved.corrects == draft.corrects
      and not saved.is_withdrawn
      and (every language in draft.languages { saved.required.has(language) })
      and every cited in draft.cites { saved.cites.has(cited) }
  }

  claim if succeeds { (old self).allows_correction(draft) }

  spec is_backdated = (old self).would_backdate(draft.id, draft.release, now)
  claim if is_backdated { fails } else { never fails Rejection.past }

  replaced = draft.replaces else {
    if @documents.has(draft.id) { fail Rejection.exists }
    refuse_backdating(Times {}, draft.release, now)
    @check_correction(draft)
    @save(draft.id, Document(draft, 1))
    return 1
  }

  previous = @document(draft.id)
  if previous.is_final() { fail Rejection.released }
  if replaced != previous.revision { fail Rejection.stale }
  refuse_backdating(previous.times, draft.release, now)
  @check_correction(draft)
  for language in previous.translated {
    invariant every key: (DocumentId, Language) {
      key.0 == draft.id or identical(@translations.row(key), (old @translations).row(key))
    }

    @translations.remove((draft.id, language))
  }

  @save(draft.id, Document(draft, replaced + 1))
  replaced + 1
}

pub fn Catalog.translate(edit self, id: DocumentId, revision: Int, translation: Translation) {
  claim if (old self).has_true_feeds() { @has_true_feeds() }
  claim if (old self).has_cited_first() { @has_cited_first() }
  claim if succeeds { @stored_text(id, translation.language) == translation }

  // It only counts toward the revision that was translated, and relaxes none of its conditions.
  claim if succeeds {
    (old @documents).row(id) is some(was)
      and @documents.row(id) is some(saved)
      and was.revision == revision
      and saved.times == was.times
      and saved.is_withdrawn == was.is_withdrawn
      and saved.has_same_needs(was)
  }

  var document = @document(id)
  document.add_translation(revision, translation.language)
  @save(id, document)
  @translations.put((id, translation.language), translation)
}

pub fn Catalog.reschedule(edit self, id: DocumentId, times: Times, now: Moment) {
  claim if (old self).has_true_feeds() { @has_true_feeds() }
  claim if (old self).has_cited_first() { @has_cited_first() }

  // The new times are saved, apart from the press's if it has the document, and no need is dropped.
  claim if succeeds {
    (old @documents).row(id) is some(was)
      and @documents.row(id) is some(saved)
      and saved.times.public == times.public
      and (was.receipt(:press) is not none or saved.times.press == times.press)
      and not saved.is_withdrawn
      and saved.has_same_needs(was)
  }

  claim if succeeds {
    @documents.row(id) is some(saved) and not (old self).would_backdate(id, saved.times, now)
  }

  // Once the press has a document, a public time before the press's is `past` too.
  claim if fails Rejection.past and receipt_of(old @documents, id, :press) is none {
    (old self).would_backdate(id, times, now)
  }

  var document = @document(id)
  previous = document.times
  document.reschedule(times)
  refuse_backdating(previous, document.times, now)
  @save(id, document)
}

pub fn Catalog.withdraw(edit self, id: DocumentId) {
  claim if (old self).has_true_feeds() { @has_true_feeds() }
  claim if (old self).has_cited_first() { @has_cited_first() }

  // No time is left at which it could go to an audience that doesn't have it.
  claim if succeeds {
    (old @documents).row(id) is some(was)
      and @documents.row(id) is some(saved)
      and saved.times.public is none
      and (was.receipt(:press) is not none or saved.times.press is none)
      and saved.is_withdrawn
      and saved.has_same_needs(was)
  }

  var document = @document(id)
  document.withdraw()
  @save(id, document)
}

fn refuse_backdating(previous: Times, wanted: Times, now: Moment) {
  for audience in Audience.all {
    due = wanted.for_audience(audience) else continue
    if now - due > max_backdating and due != previous.for_audience(audience) { fail Rejection.past }
  }
}

// Whether these would give a document a new release time that's more than an hour in the past.
spec fn Catalog.would_backdate(self, id: DocumentId, times: Times, now: Moment) -> Bool {
  had = @documents.row(id)?.times else Times {}
  (times.public is some(public) and public < now - 1h and public != had.public)
    or ((times.press else times.public) is some(press)
      and press < now - 1h
      and press != (had.press else had.public))
}

fn Catalog.save(edit self, id: DocumentId, take document: Document) {
  becomes_pending = document.stage() is :pending and @documents.get(id)?.stage() != :pending
  if becomes_pending and @documents.count_by(it => it.stage, Stage.pending.name) >= max_pending {
    fail Rejection.too_many_pending
  }

  @documents.put(id, document)
}

// Whether this is `was` after an edit of one document that released nothing.
pub spec fn Catalog.differs_only_in(self, was: Catalog, id: DocumentId) -> Bool {
  identical(@releases, was.releases)
    and (every other: DocumentId {
      other == id or identical(@documents.row(other), was.documents.row(other))
    })
    and (every key: (DocumentId, Language) {
      key.0 == id or identical(@translations.row(key), was.translations.row(key))
    })
    and receipt_of(@documents, id, :press) == receipt_of(was.documents, id, :press)
    and receipt_of(@documents, id, :public) == receipt_of(was.documents, id, :public)
}
