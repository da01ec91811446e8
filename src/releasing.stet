// Marks the documents that can go as released, and sets the timer for the next ones.
part of catalog

// Releases all that can go now, and sets the timer for the next release time. It has to follow each
// of staff's edits. The press gets a notice for each document that the edit `moved`, and for each
// that goes to the public.
pub fn Catalog.release_due(edit self, now: Moment, moved: [DocumentId] = []) {
  claim only_adds_receipts(old @documents, @documents)
  claim only_adds_releases(old @releases, @releases)
  claim if (old self).has_all_words() { @has_all_words() }
  claim if (old self).has_true_feeds() { @has_true_feeds() }
  claim if (old self).has_no_gaps() { @has_no_gaps() }
  claim if (old self).has_cited_first() { @has_cited_first() }
  claim @is_on_schedule()
  claim @leaves_no_correction_behind(old self)
  claim @timer.stored_round() > (old @timer).stored_round()

  // **No needless hold.** Whatever can go does.
  claim every audience: Audience {
    every group: List<DocumentId> {
      if can_go(old @documents, group, audience, now) {
        every id in group { has_gone(@documents, id, audience) }
      }
    }
  }

  // Neither documents nor notices for the press affect the public's releases. The press only gets a
  // release when something goes to either audience, or has moved.
  claim if (old self).holds_all(:public, now) {
    @has_same_releases(old self, :public)
      and if (old self).holds_all(:press, now) and moved.is_empty() {
        @has_same_releases(old self, :press)
      }
  }

  // The timer isn't set for later than any release time that's still to come, to the millisecond.
  claim every audience: Audience {
    every id: DocumentId {
      if waits_until(@documents, id, audience) is some(time) and time > now {
        @timer.due() is some(due) and due - time < 1ms
      }
    }
  }

  press_number = @latest_release(:press) + 1
  public_number = @latest_release(:public) + 1
  if @release(:press, press_number) is not none { panic("releases are numbered with no gaps") }

  _ = @release_to(:press, now)
  spec halfway = @documents

  // What one audience is given makes no difference to what can go to the other.
  prove every group: List<DocumentId> {
    if can_go(halfway, group, :public, now) { can_go(old @documents, group, :public, now) }
  }

  published = @release_to(:public, now)
  @give_notice(moved + published, press_number, public_number, now)
  prove every group: List<DocumentId> {
    if can_go(@documents, group, :press, now) { can_go(halfway, group, :press, now) }
  }

  prove is_all_held(@documents, :press, now)
  prove is_all_held(@documents, :public, now)
  @timer.set(earlier(@next_time(:press, now), @next_time(:public, now)))

  // A group that can only go later has a document whose time is still to come.
  prove every audience: Audience {
    every moment: Moment {
      every group: List<DocumentId> {
        if can_go(@documents, group, audience, moment) {
          can_go(@documents, group, audience, now)
            or (@timer.due() is some(due) and due - moment < 1ms)
        }
      }
    }
  }
}

fn earlier(one: Moment?, other: Moment?) -> Moment? {
  min(one else return other, other else return one)
}

// Returns the documents that it released.
fn Catalog.release_to(edit self, audience: Audience, now: Moment) -> List<DocumentId> {
  // **Citations.** Whatever this releases is ready now, and all that it cites is then released too.
  claim every id: DocumentId {
    if has_gone(@documents, id, audience) and not has_gone(old @documents, id, audience) {
      (old @documents).row(id) is some(document)
        and document.is_ready(audience, now)
        and every cited in document.cites { has_gone(@documents, cited, audience) }
    }
  }

  // **Corrections.** An original doesn't go to the public without those that are pending.
  claim @leaves_no_correction_behind(old self)

  claim every id: DocumentId {
    result.has(id)
      == (has_gone(@documents, id, audience) and not has_gone(old @documents, id, audience))
  }

  // **Together.** All that it releases is in one release, which lists nothing else.
  spec key = (audience.name, (old self).latest_release(audience) + 1)
  claim every id: DocumentId {
    is_listed = (old @releases).row(key) is none
      and @releases.row(key) is some(release)
      and release.documents.has(id)
    is_listed == (has_gone(@documents, id, audience) and not has_gone(old @documents, id, audience))
  }

  // It leaves nothing that could go.
  claim is_all_held(@documents, audience, now)
  claim every group: List<DocumentId> {
    if can_go(old @documents, group, audience, now) {
      every id in group { has_gone(@documents, id, audience) }
    }
  }

  claim if (old @releases).row(key) is none and @releases.row(key) is some(release) {
    release.at == now
  }

  claim if (old self).has_true_feeds() { @has_true_feeds() }
  claim if (old self).has_no_gaps() { @has_no_gaps() }
  claim if (old self).has_cited_first() { @has_cited_first() }
  claim every other: Audience {
    if other != audience or (old self).holds_all(audience, now) {
      @has_same_releases(old self, other)
    }
  }

  // It changes no other release, and nothing else in any document.
  claim @releases.differs_only_at(old @releases, key)
  claim only_adds_releases(old @releases, @releases)
  claim @documents.has_same_origin(old @documents)
  claim every id: DocumentId {
    identical(@documents.row(id), (old @documents).row(id))
      or gains_receipt((old @documents).row(id), @documents.row(id), audience, key.1, now)
  }

  ids = @free_to_go(audience, now)
  if ids.is_empty() { return ids }

  receipt = Receipt { number: @latest_release(audience) + 1, at: now }
  for at, id in ids {
    invariant every other: DocumentId {
      has_gone(@documents, other, audience)
        == (has_gone(old @documents, other, audience) or ids[..at].has(other))
    }

    invariant @documents.has_same_origin(old @documents)
    invariant every other: DocumentId {
      if ids[..at].has(other) {
        gains_receipt((old @documents).row(other), @documents.row(other), audience, key.1, now)
      } else {
        identical(@documents.row(other), (old @documents).row(other))
      }
    }

    _ = @documents.update(id, document => document.release(audience, receipt))
  }

  // A group that could still go would have gone with these.
  prove every group: List<DocumentId> {
    if can_go(@documents, group, audience, now) { group.is_empty() }
  } by {
    prove can_follow(old @documents, ids, group, audience, now)
    if group.first() is some(first) {
      prove ids.has(first)
      prove not has_gone(@documents, first, audience)
    }
  }

  prove is_all_held(@documents, audience, now)
  proof release_keeps_order(old @documents, @documents, ids, audience, @releases, now)
  @releases.insert((audience.name, receipt.number), Release { at: now, documents: ids.sorted() })
  ids
}

fn Catalog.next_time(self, audience: Audience, now: Moment) -> Moment? {
  claim every id: DocumentId {
    if waits_until(@documents, id, audience) is some(time) and time > now {
      result is some(next) and next <= time
    }
  }

  soonest = match audience {
    :press => @documents.all_by(it => it.press_time).after(now).limit(1).values()
    :public => @documents.all_by(it => it.public_time).after(now).limit(1).values()
  }

  prove every id: DocumentId {
    if waits_until(@documents, id, audience) is some(time) and time > now { not soonest.is_empty() }
  }

  prove every document in soonest { document.waits_until(audience) is not none }
  (try soonest.first()).waits_until(audience)
}
