// One document, and the rules that don't depend on any other. Its words are kept apart, in the
// catalog, so that nothing which reads a Document can give them away.
import server/store
import ./audience { Audience, is_press_first, RequestedTimes, Times }
import ./names { DocumentId, Language }
import ./rejection { Rejection }

const max_languages = 16
const max_citations = 64

pub type RequiredLanguages = List<Language>
  where 1 <= it.size <= max_languages, "must list 1 to 16 languages"

pub type Citations = List<DocumentId>
  where it.size <= max_citations, "must list at most 64 documents"

// A document as staff submit it.
pub data Draft {
  id: DocumentId,
  release: RequestedTimes,
  languages: RequiredLanguages,
  cites: Citations = [],
  corrects: DocumentId? = none,
  replaces: Int? = none,  // the revision that this one takes the place of
}

// Which of an audience's releases a document went out in.
pub data Receipt { number: Int, at: Moment }

pub type Stage = pending | withdrawn | published

pub type Document {
  pub readonly revision: Int,
  pub readonly times: Times,
  pub readonly required: List<Language>,
  pub readonly cites: Frozen<List<DocumentId>>,  // shared, since a release copies each of its rows
  pub readonly corrects: DocumentId? = none,
  pub readonly translated: List<Language> = [],
  pub readonly is_withdrawn: Bool = false,
  to_press: Receipt? = none,
  to_public: Receipt? = none,
}
  // **Embargo.** A document is never released to an audience before that audience's time.
  claim if @to_public is some(receipt) { @times.public is some(time) and time <= receipt.at }
  claim if @to_press is some(receipt) {
    (@times.press else @times.public) is some(time) and time <= receipt.at
  }

  // **Translations.** A released document is never missing a required language.
  // allow(slow-guard): neither list is longer than `max_languages`.
  claim if @to_press is not none or @to_public is not none {
    every language in @required { @translated.has(language) }
  }

  // A correction cites its original, so it never reaches an audience first.
  claim if @corrects is some(original) { @cites.has(original) }

pub Document is store.Row

// A revision starts with no translations, so that none of an older wording can go out with it.
pub fn Document.new(draft: Draft, revision: Int) -> Document {
  proved require if draft.corrects is some(original) { draft.cites.has(original) }

  // The other claims are about these fields, so they have to be what staff asked for.
  claim result.times == draft.release and result.translated.is_empty() and not result.is_final()
  claim every language: Language {
    result.required.has(language) == draft.languages.has(language)
  }

  claim every id: DocumentId { result.cites.has(id) == draft.cites.has(id) }
  claim result.corrects == draft.corrects

  Document {
    revision,
    times: draft.release,
    required: Set.of(draft.languages).keys(),
    cites: Frozen.of(Set.of(draft.cites).keys()),
    corrects: draft.corrects,
  }
}

pub fn Document.missing_languages(self) -> List<Language> {
  @required.filter(language => not @translated.has(language))
}

pub fn Document.receipt(self, audience: Audience) -> Receipt? {
  match audience {
    :press => @to_press
    :public => @to_public
  }
}

pub fn Document.is_released_to(self, audience: Audience) -> Bool { @receipt(audience) is not none }

// Whether only the press has it.
pub fn Document.is_embargoed(self) -> Bool {
  @is_released_to(:press) and not @is_released_to(:public)
}

pub fn Document.stage(self) -> Stage {
  if @is_released_to(:public) { :published } else if @is_withdrawn { :withdrawn } else { :pending }
}

// Once anyone has a document, its words and citations are final.
pub fn Document.is_final(self) -> Bool {
  claim result == (@to_press is not none or @to_public is not none)

  @is_released_to(:press) or @is_released_to(:public)
}

// Its release time for an audience that doesn't have it yet.
pub fn Document.waits_until(self, audience: Audience) -> Moment? {
  if @is_released_to(audience) { none } else { @times.for_audience(audience) }
}

// Whether nothing but another document could hold it up.
pub fn Document.is_ready(self, audience: Audience, now: Moment) -> Bool {
  spec is_public_time = @times.public is some(public) and public <= now
  spec is_press_time = @times.press is some(press) and press <= now
  spec is_translated = every language in @required { @translated.has(language) }
  claim result == (is_translated and (is_public_time or (audience is :press and is_press_time)))

  time = @times.for_audience(audience) else return false
  time <= now and @required.all(language => @translated.has(language))
}

// When to tell a journalist that the public will get it. Forecasts are only tested, so this
// makes sure that it's never before the document's own time.
pub fn Document.embargo_end(self, forecast: Moment?) -> Moment? {
  if @is_released_to(:public) { none } else { max(try forecast, try @times.public) }
}

// Whether the two are one revision, with the same languages, citations and original.
pub spec fn Document.has_same_needs(self, other: Document) -> Bool {
  @revision == other.revision
    and @required == other.required
    and @cites == other.cites
    and @corrects == other.corrects
}

// Whether the two are the same in all that staff decide, and so differ at most in their receipts.
pub spec fn Document.has_same_terms(self, other: Document) -> Bool {
  @has_same_needs(other)
    and @times == other.times
    and @translated == other.translated
    and @is_withdrawn == other.is_withdrawn
}

pub fn Document.release(edit self, audience: Audience, receipt: Receipt) {
  proved require @is_ready(audience, receipt.at) and not @is_released_to(audience)
  claim @has_same_terms(old self)
  claim every other: Audience {
    @receipt(other) == if other == audience { receipt } else { (old self).receipt(other) }
  }

  match audience {
    :press => @to_press = receipt
    :public => @to_public = receipt
  }
}

pub fn Document.add_translation(edit self, revision: Int, language: Language) {
  if @is_final() { fail Rejection.released }
  if revision != @revision { fail Rejection.stale }
  if @translated.has(language) { return }

  // An optional language mustn't take the room of a required one that has yet to come.
  is_full = @translated.size + @missing_languages().size >= max_languages
  if is_full and not @required.has(language) { fail Rejection.too_many_languages }
  @translated.push(language)
}

// Replaces the times, apart from the press's once the press has the document.
pub fn Document.reschedule(edit self, times: Times) {
  claim if succeeds { @times.public == times.public }
  claim if not (old self).is_final() { succeeds and @times == times }

  if @is_released_to(:public) { fail Rejection.released }
  @times = if @is_released_to(:press) { keep_press_time(@times, times) } else { times }
  @is_withdrawn = false
}

fn keep_press_time(current: Times, wanted: Times) -> Times {
  press = current.for_audience(:press)
  if wanted.press is not none and wanted.press != press { fail Rejection.released }
  if not is_press_first(press, wanted.public) { fail Rejection.past }
  Times { press, public: wanted.public }
}

// Keeps the document from whoever doesn't have it yet, until it's rescheduled.
pub fn Document.withdraw(edit self) {
  claim succeeds == (old @to_public is none)
  claim if succeeds {
    @waits_until(:press) is none and @waits_until(:public) is none
  }

  @reschedule(Times {})
  @is_withdrawn = true
}
