// The terms in which the catalog's claims speak of releasing. None of this runs, and it's kept
// apart from the code that it describes, so that one slip can't change both.
part of catalog

// ## One document

spec fn receipt_of(documents: Documents, id: DocumentId, audience: Audience) -> Receipt? {
  (try documents.row(id)).receipt(audience)
}

spec fn has_gone(documents: Documents, id: DocumentId, audience: Audience) -> Bool {
  documents.row(id) is some(document) and document.receipt(audience) is not none
}

spec fn waits_until(documents: Documents, id: DocumentId, audience: Audience) -> Moment? {
  (try documents.row(id)).waits_until(audience)
}

spec fn is_ready(documents: Documents, id: DocumentId, audience: Audience, now: Moment) -> Bool {
  documents.row(id) is some(document)
    and document.is_ready(audience, now)
    and document.receipt(audience) is none
}

// Whether `id` is a correction that the original can't go to this audience without.
spec fn holds_back(
  documents: Documents,
  id: DocumentId,
  original: DocumentId,
  audience: Audience,
) -> Bool {
  audience is :public
    and documents.row(id) is some(document)
    and document.corrects == original
    and not document.is_withdrawn
    and document.receipt(:public) is none
}

// Whether the document has yet to go, and cites `other` or is held back by it as a correction.
spec fn needs(documents: Documents, id: DocumentId, other: DocumentId, audience: Audience) -> Bool {
  documents.row(id) is some(document)
    and document.receipt(audience) is none
    and (document.cites.has(other) or holds_back(documents, other, id, audience))
}

spec fn awaits(
  documents: Documents,
  id: DocumentId,
  other: DocumentId,
  audience: Audience,
) -> Bool {
  needs(documents, id, other, audience) and not has_gone(documents, other, audience)
}

// Whether the public has neither, and `id` cites `other` or has it as a pending correction.
pub spec fn Catalog.needs_for_public(self, id: DocumentId, other: DocumentId) -> Bool {
  // The document can't go without it, whatever the time.
  claim if result {
    every group: List<DocumentId> {
      every now: Moment {
        if group.has(id) and can_go(@documents, group, :public, now) { group.has(other) }
      }
    }
  }

  awaits(@documents, id, other, :public)
}

// ## Groups of documents

// Whether these are all ready, and wait for nothing but one another and what the audience has.
spec fn can_go(documents: Documents, group: [DocumentId], audience: Audience, now: Moment) -> Bool {
  every id in group {
    is_ready(documents, id, audience, now)
      and documents.row(id) is some(document)
      and (every other: DocumentId {
        group.has(other) or not holds_back(documents, other, id, audience)
      })
      and every cited in document.cites { group.has(cited) or has_gone(documents, cited, audience) }
  }
}

// Whether the group can go once `first` has.
spec fn can_follow(
  documents: Documents,
  first: [DocumentId],
  group: [DocumentId],
  audience: Audience,
  now: Moment,
) -> Bool {
  every id in group {
    is_ready(documents, id, audience, now)
      and documents.row(id) is some(document)
      and (every other: DocumentId {
        first.has(other) or group.has(other) or not holds_back(documents, other, id, audience)
      })
      and every cited in document.cites {
        first.has(cited) or group.has(cited) or has_gone(documents, cited, audience)
      }
  }
}

spec fn is_all_held(documents: Documents, audience: Audience, moment: Moment) -> Bool {
  every group: List<DocumentId> {
    group.is_empty() or not can_go(documents, group, audience, moment)
  }
}

pub spec fn Catalog.holds_all(self, audience: Audience, now: Moment) -> Bool {
  is_all_held(@documents, audience, now)
}

// ## What releasing changes

spec fn only_adds_receipts(before: Documents, after: Documents) -> Bool {
  after.has_same_origin(before) and every id: DocumentId {
    match (before.row(id), after.row(id)) {
      (some(was), some(now)) => now.has_same_terms(was)
        and (was.receipt(:press) is none or now.receipt(:press) == was.receipt(:press))
        and (was.receipt(:public) is none or now.receipt(:public) == was.receipt(:public))
      (none, none) => true
      else => false
    }
  }
}

spec fn only_adds_releases(before: Releases, after: Releases) -> Bool {
  after.has_same_origin(before) and every key: (Text, Int) {
    before.row(key) is none or identical(after.row(key), before.row(key))
  }
}

// Whether `after` is the document `before`, but for its first receipt from this audience.
spec fn gains_receipt(
  before: Document?,
  after: Document?,
  audience: Audience,
  number: Int,
  at: Moment,
) -> Bool {
  other: Audience = if audience is :press { :public } else { :press }
  before is some(was)
    and after is some(now)
    and now.has_same_terms(was)
    and now.receipt(other) == was.receipt(other)
    and was.receipt(audience) is none
    and now.receipt(audience) is some(receipt)
    and receipt.number == number
    and receipt.at == at
}

// Whether no document that the public has been given since `before` still has a pending correction.
pub spec fn Catalog.leaves_no_correction_behind(self, before: Catalog) -> Bool {
  every original: DocumentId {
    if has_gone(@documents, original, :public)
        and not has_gone(before.documents, original, :public) {
      every id: DocumentId { not holds_back(@documents, id, original, :public) }
    }
  }
}

spec fn count_for(releases: Releases, audience: Audience) -> Int {
  releases.count_in(:under(audience.name))
}

spec fn Catalog.has_same_releases(self, other: Catalog, audience: Audience) -> Bool {
  count_for(@releases, audience) == count_for(other.releases, audience)
    and (every number: Int {
      identical(@releases.row((audience.name, number)), other.releases.row((audience.name, number)))
    })
    and every id: DocumentId {
      receipt_of(@documents, id, audience) == receipt_of(other.documents, id, audience)
    }
}
