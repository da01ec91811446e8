// What's true of the catalog between changes. None of this runs: `State.rules` has it proved for
// each command and job.
part of catalog

pub proof fn new_catalog_is_consistent() {
  claim Catalog {}.has_all_words()
  claim Catalog {}.has_true_feeds()
  claim Catalog {}.has_no_gaps()
  claim Catalog {}.has_cited_first()
  claim Catalog {}.is_on_schedule()
}

// Each language that a document counts as translated has a text, which is in that language.
pub spec fn Catalog.has_all_words(self) -> Bool {
  every id: DocumentId {
    if @documents.row(id) is some(document) {
      every language in document.translated {
        @translations.row((id, language)) is some(text) and text.language == language
      }
    }
  }
}

pub spec fn Catalog.has_true_feeds(self) -> Bool {
  is_true_feed(@documents, @releases, :press) and is_true_feed(@documents, @releases, :public)
}

// A document is in the release that its receipt names, and in no other. So a follower gets it once,
// and never sees the id of one that the audience doesn't have.
spec fn is_true_feed(documents: Documents, releases: Releases, audience: Audience) -> Bool {
  every id: DocumentId {
    every number: Int {
      if releases.row((audience.name, number)) is some(release) and release.documents.has(id) {
        receipt_of(documents, id, audience) is some(receipt)
          and receipt.number == number
          and receipt.at == release.at
      } else {
        not (receipt_of(documents, id, audience) is some(receipt) and receipt.number == number)
      }
    }
  }
}

// A follower waits for the next number, so a gap would stop them for good.
pub spec fn Catalog.has_no_gaps(self) -> Bool {
  is_numbered(@releases, :press) and is_numbered(@releases, :public)
}

spec fn is_numbered(releases: Releases, audience: Audience) -> Bool {
  every number: Int {
    (releases.row((audience.name, number)) is not none)
      == (1 <= number <= count_for(releases, audience))
  }
}

pub spec fn Catalog.has_cited_first(self) -> Bool {
  is_in_order(@documents, :press, count_for(@releases, :press))
    and is_in_order(@documents, :public, count_for(@releases, :public))
}

// All that a released document cites is in the same release, or in an earlier one.
spec fn is_in_order(documents: Documents, audience: Audience, latest: Int) -> Bool {
  every id: DocumentId {
    if documents.row(id) is some(document) and document.receipt(audience) is some(own) {
      own.number <= latest and every cited in document.cites {
        receipt_of(documents, cited, audience) is some(theirs) and theirs.number <= own.number
      }
    }
  }
}

proof fn release_keeps_order(
  before: Documents,
  after: Documents,
  ids: [DocumentId],
  audience: Audience,
  releases: Releases,
  now: Moment,
) {
  spec latest = count_for(releases, audience)

  require can_go(before, ids, audience, now)
  require every id: DocumentId {
    if ids.has(id) {
      gains_receipt(before.row(id), after.row(id), audience, latest + 1, now)
    } else {
      identical(after.row(id), before.row(id))
    }
  }

  claim if is_in_order(before, audience, latest) { is_in_order(after, audience, latest + 1) }
  claim every other: Audience {
    if other != audience and is_in_order(before, other, count_for(releases, other)) {
      is_in_order(after, other, count_for(releases, other))
    }
  }
}

// If anything could go at some moment, the timer is due by then, to the millisecond. A command that
// edited a document and didn't call `release_due` would break this.
pub spec fn Catalog.is_on_schedule(self) -> Bool {
  every audience: Audience {
    every moment: Moment {
      is_all_held(@documents, audience, moment)
        or (@timer.due() is some(due) and due - moment < 1ms)
    }
  }
}
