// What's true of the catalog between changes. None of this runs: `State.rules` has it proved for
// each command and job.
part of catalog

pub proof fn new_catalog_is_consistent() {
  claim Catalog {}.has_all_words()
  claim Catalog {}.has_true_feeds()
}

// Each language that a document counts as translated has a text, which is in that language.
pub spec fn Catalog.has_all_words(self) -> Bool {
  every id: DocumentId {
    if @documents.row(id) is some(document) {
      every language in document.translated {
        @translations.row((id, language)) is some(text) and text.language == language
      }
    }
  }
}

pub spec fn Catalog.has_true_feeds(self) -> Bool {
  is_true_feed(@documents, @releases, :press) and is_true_feed(@documents, @releases, :public)
}

// A document is in the release that its receipt names, and in no other. So a follower gets it once,
// and never sees the id of one that the audience doesn't have.
spec fn is_true_feed(documents: Documents, releases: Releases, audience: Audience) -> Bool {
  every id: DocumentId {
    every number: Int {
      if releases.row((audience.name, number)) is some(release) and release.documents.has(id) {
        receipt_of(documents, id, audience) is some(receipt)
          and receipt.number == number
          and receipt.at == release.at
      } else {
        not (receipt_of(documents, id, audience) is some(receipt) and receipt.number == number)
      }
    }
  }
}

spec fn receipt_of(documents: Documents, id: DocumentId, audience: Audience) -> Receipt? {
  (try documents.row(id)).receipt(audience)
}
