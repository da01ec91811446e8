// The stored data, and the rules that every change to it has to follow.
import server/saved_state
import server/store
import ./accreditation { Register }
import ./audience { Audience }
import ./catalog { Catalog, Documents }
import ./document { Document }
import ./names { DocumentId }

pub type State { pub catalog: Catalog = Catalog(), pub register: Register = Register() }

pub State is store.Tables

pub const database = saved_state.Database<State>.new()

// This doesn't go by the change's own time, which stands still when the clock is set back a little,
// and could then let a document out up to a minute early.
pub fn State.release_due(edit self, moved: [DocumentId]) {
  claim before Catalog.release_due(_, now, _) { last Clock.now returned now }

  @catalog.release_due(Clock.now(), moved)
}

pub State is saved_state.Stored {
  // This runs after every change, and nothing is saved or sent if a rule is broken.
  fn rules(before: State, after: State, edit tx: saved_state.Tx) {
    documents = after.catalog.documents

    is_kept = documents.all_changes(before.catalog.documents, (_, was, now) => {
      keeps_what_went_out(was else return true, now else return false)
    })

    keeps_documents =
      tx.keeps_rule("what has been released is never changed or released again", is_kept)
    proved require keeps_documents

    is_in_order = documents.all_changes(before.catalog.documents, (_, _, now) => {
      document = now else return true
      follows_citations(documents, document, :press)
        and follows_citations(documents, document, :public)
    })

    tx.guard_rule("a document goes out with or after all that it cites", is_in_order)

    are_times_recent = documents.all_changes(before.catalog.documents, (_, was, now) => {
      gains_no_old_time(was, now else return true, tx.now)
    })

    tx.guard_rule("no document is given a time that's long past", are_times_recent)

    words_are_kept = after.catalog.keeps_final_words(before.catalog)
    keeps_words = tx.keeps_rule("a released document's words never change", words_are_kept)
    proved require keeps_words

    releases_are_kept = after.catalog.keeps_releases(before.catalog)
    keeps_releases = tx.keeps_rule("a release is never changed or removed", releases_are_kept)
    proved require keeps_releases

    if not tx.skips_proof {
      proved require if before.catalog.has_all_words() { after.catalog.has_all_words() }
      proved require if before.catalog.has_true_feeds() { after.catalog.has_true_feeds() }
      proved require if before.catalog.has_no_gaps() { after.catalog.has_no_gaps() }
      proved require if before.catalog.has_cited_first() { after.catalog.has_cited_first() }
      proved require if before.catalog.is_on_schedule() { after.catalog.is_on_schedule() }
      proved require after.catalog.leaves_no_correction_behind(before.catalog)

      // Watchers and the journalists' forecast go by the round, so no edit may leave it as it was.
      proved require identical(documents, before.catalog.documents)
        or after.catalog.timer.stored_round() > before.catalog.timer.stored_round()
    }
  }
}

fn keeps_what_went_out(was: Document, now: Document) -> Bool {
  if not was.is_final() { return true }
  now.cites == was.cites
    and now.corrects == was.corrects
    and now.translated == was.translated
    and (was.receipt(:press) is none or now.receipt(:press) == was.receipt(:press))
    and (was.receipt(:public) is none or now.receipt(:public) == was.receipt(:public))
}

// Staff may go back an hour by the clock, and a change's own time can be a minute ahead of that.
fn gains_no_old_time(was: Document?, now: Document, change_time: Moment) -> Bool {
  Audience.all.all(audience => {
    due = now.times.for_audience(audience) else return true
    change_time - due <= 1h + 1m
      or (was is some(earlier) and earlier.times.for_audience(audience) == due)
  })
}

// If documents cite one another, neither one's number can be higher, so they're in the same
// release.
fn follows_citations(documents: Documents, document: Document, audience: Audience) -> Bool {
  own = document.receipt(audience) else return true
  document.cites.all(id => {
    cited = documents.get(id) else return false
    cited.receipt(audience) is some(theirs) and theirs.number <= own.number
  })
}
