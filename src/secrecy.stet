// Proves that an audience can't tell what staff do with a document that it doesn't have. Nothing
// calls this code. Main imports it so that it's proved.
import ./audience { Audience, Times }
import ./catalog { Catalog }
import ./document { Draft }
import ./names { DocumentId, Language }
import ./portions { Page }
import ./protocol { Notice }
import ./translation { Translation }
import ./view { Entry, View }

// Each of staff's edits of the catalog. Add a case for a new one.
pub type Edit =
  | submit(draft: Draft, now: Moment)
  | translate(id: DocumentId, revision: Int, translation: Translation)
  | reschedule(id: DocumentId, times: Times, now: Moment)
  | withdraw(id: DocumentId)

fn Edit.id(self) -> DocumentId {
  match self {
    :submit(draft, _) => draft.id
    :translate(id, _, _) | :reschedule(id, _, _) | :withdraw(id) => id
  }
}

fn Edit.apply(self, edit catalog: Catalog) {
  claim catalog.differs_only_in(old catalog, @id())

  match self {
    :submit(draft, now) => _ = catalog.submit(draft, now)
    :translate(id, revision, translation) => catalog.translate(id, revision, translation)
    :reschedule(id, times, now) => catalog.reschedule(id, times, now)
    :withdraw(id) => catalog.withdraw(id)
  }
}

// The arguments of a View's methods, and their results. Add a field for a new method. Only
// `public_time`, `waits_for` and `noticed` are left out. They're proved to tell the public nothing,
// and tested for the press.
pub data Question {
  number: Int,
  start: Size,
  id: DocumentId,
  language: Language,
  public_time: Moment?,
  waits_for: List<DocumentId>,
}

data Answer {
  latest: Int,
  release_time: Moment?,
  listed: Page?,
  has: Bool,
  entry: Entry?,
  notice: Notice?,
  text: Translation?,
}

fn answer(view: View, question: Question) -> Answer {
  Answer {
    latest: view.latest_release(),
    release_time: view.release_time(question.number),
    listed: view.listed(question.number, question.start),
    has: view.has(question.id),
    entry: view.entry(question.id, question.public_time, question.waits_for),
    notice: view.notice(question.id, question.public_time, question.waits_for),
    text: view.text(question.id, question.language),
  }
}

// Submitting or editing a document changes no answer for an audience that doesn't have it.
pub fn hidden_edit_changes_no_answer(
  edit catalog: Catalog,
  audience: Audience,
  question: Question,
  change: Edit,
) -> Bool fails nothing {
  claim result

  if catalog.documents.get(change.id())?.receipt(audience) is not none { return true }
  before = answer(View(catalog, audience), question)
  change.apply(edit catalog) catch _ { return true }  // A change that's refused isn't saved.
  after = answer(View(catalog, audience), question)
  proof lists_same_corrections(old catalog, catalog, question.id, audience)
  before == after
}

// The public can't tell that the press has been given a document or a notice.
pub fn release_to_press_changes_no_public_answer(
  edit catalog: Catalog,
  question: Question,
  now: Moment,
  moved: [DocumentId],
) -> ProofOnly<Bool> fails nothing {
  claim result

  spec is_press_only = catalog.holds_all(:public, now)
  before = answer(View(catalog, :public), question)
  catalog.release_due(now, moved)
  after = answer(View(catalog, :public), question)
  proof lists_same_corrections(old catalog, catalog, question.id, :public)
  prove if is_press_only { before.listed == after.listed }
  prove if is_press_only { before.has == after.has }
  prove if is_press_only { before.entry?.heading == after.entry?.heading }
  prove if is_press_only { before.entry == after.entry }
  proof_only(not is_press_only or before == after)
}

// Whether each document that the audience has in either catalog stands the same in both.
spec fn agree_on_released(one: Catalog, other: Catalog, audience: Audience) -> Bool {
  every id: DocumentId {
    (was, now) = (one.documents.row(id), other.documents.row(id))
    was?.receipt(audience) == now?.receipt(audience)
      and (was?.receipt(audience) is none
        or (was?.corrects == now?.corrects and was?.stage() == now?.stage()))
  }
}

proof fn lists_same_corrections(
  before: Catalog,
  after: Catalog,
  id: DocumentId,
  audience: Audience,
) {
  claim if agree_on_released(before, after, audience) {
    before.released_corrections(id, audience) == after.released_corrections(id, audience)
  }

  if agree_on_released(before, after, audience) {
    same_members_sorted(
      before.released_corrections(id, audience),
      after.released_corrections(id, audience),
      (one, other) => before.comes_before(one, other, audience),
    )
  }
}
