// Which documents may be corrected, and which corrections each one has.
part of catalog

const max_corrections = 16

// All that correct this document itself, even those that are withdrawn, in the order of their ids.
fn Catalog.corrections(self, original: DocumentId) -> List<DocumentId> {
  claim every id: DocumentId { result.has(id) == is_correction(@documents, id, original) }
  claim every at, id in result { not result[..at].has(id) }

  @documents.all_with_key(it => it.original, original).keys()
}

// The corrections that an original can't go to this audience without. Only the public waits for
// any, since the press has the original first.
pub fn Catalog.awaited_corrections(
  self,
  original: DocumentId,
  audience: Audience,
) -> List<DocumentId> {
  claim every id: DocumentId {
    result.has(id) == holds_back(@documents, id, original, audience)
  }

  if audience is :press { return [] }
  @corrections(original).filter(id => @documents.read(id, document => document.stage()) == :pending)
}

// The corrections that this audience has and that aren't withdrawn, in the order that it got them.
pub fn Catalog.released_corrections(
  self,
  original: DocumentId,
  audience: Audience,
) -> List<DocumentId> {
  claim every id: DocumentId {
    result.has(id)
      == (@documents.row(id) is some(document)
        and document.corrects == original
        and document.receipt(audience) is not none
        and document.stage() is not :withdrawn)
  }

  claim result.strictly_sorted((one, other) => @comes_before(one, other, audience))

  numbered = @corrections(original).filter_map(id => {
    document = @documents.get(id) else panic("an index only lists rows of its table")
    if document.stage() is :withdrawn { return none }
    ((try document.receipt(audience)).number, id)
  })

  numbered.sorted().map(((_, id)) => id)
}

// The pending corrections, of any original, that the press doesn't have yet.
pub fn Catalog.unsent_corrections(self) -> List<DocumentId> {
  @documents.all_with_key(it => it.unsent_correction, Stage.pending.name).keys()
}

fn Catalog.check_correction(self, draft: Draft) {
  claim if succeeds { @allows_correction(draft) }

  original = draft.corrects else return
  if not @is_released(original, :press) { fail Rejection.not_released }

  has_languages = @document(original).required.all(language => draft.languages.has(language))
  if not has_languages or not draft.cites.has(original) { fail Rejection.bad_correction }

  others = @corrections(original).count(id => id != draft.id)
  if others >= max_corrections { fail Rejection.too_many_corrections }
}

// ## Terms for the claims

spec fn is_correction(documents: Documents, id: DocumentId, original: DocumentId) -> Bool {
  documents.row(id) is some(document) and document.corrects == original
}

spec fn Catalog.allows_correction(self, draft: Draft) -> Bool {
  id = draft.corrects else return true
  @documents.row(id) is some(original)
    and original.receipt(:press) is not none
    and draft.cites.has(id)
    and every language in original.required { draft.languages.has(language) }
}

// The order of an audience's feed, which is by release number and then by id.
pub spec fn Catalog.comes_before(
  self,
  one: DocumentId,
  other: DocumentId,
  audience: Audience,
) -> Bool {
  first = receipt_of(@documents, one, audience)?.number else 0
  second = receipt_of(@documents, other, audience)?.number else 0
  first < second or (first == second and one < other)
}
