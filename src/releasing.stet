// Finds the documents that can go, and marks them as released.
part of catalog

// Releases all that can go now, and sets the timer for the next release time. It has to follow each
// of staff's edits. The press gets a notice for each document that the edit `moved`, and for each
// that goes to the public.
pub fn Catalog.release_due(edit self, now: Moment, moved: [DocumentId] = []) {
  claim only_adds_receipts(old @documents, @documents)
  claim only_adds_releases(old @releases, @releases)
  claim if (old self).has_all_words() { @has_all_words() }
  claim if (old self).has_true_feeds() { @has_true_feeds() }
  claim if (old self).has_no_gaps() { @has_no_gaps() }
  claim if (old self).has_cited_first() { @has_cited_first() }
  claim @is_on_schedule()
  claim @leaves_no_correction_behind(old self)
  claim @timer.stored_round() > (old @timer).stored_round()

  // **No needless hold.** Whatever can go does.
  claim every audience: Audience {
    every group: List<DocumentId> {
      if can_go(old @documents, group, audience, now) {
        every id in group { has_gone(@documents, id, audience) }
      }
    }
  }

  // Neither documents nor notices for the press affect the public's releases. The press only gets a
  // release when something goes to either audience, or has moved.
  claim if (old self).holds_all(:public, now) {
    @has_same_releases(old self, :public)
      and if (old self).holds_all(:press, now) and moved.is_empty() {
        @has_same_releases(old self, :press)
      }
  }

  // The timer isn't set for later than any release time that's still to come, to the millisecond.
  claim every audience: Audience {
    every id: DocumentId {
      if waits_until(@documents, id, audience) is some(time) and time > now {
        @timer.due() is some(due) and due - time < 1ms
      }
    }
  }

  press_number = @latest_release(:press) + 1
  public_number = @latest_release(:public) + 1
  if @release(:press, press_number) is not none { panic("releases are numbered with no gaps") }

  _ = @release_to(:press, now)
  spec halfway = @documents

  // What one audience is given makes no difference to what can go to the other.
  prove every group: List<DocumentId> {
    if can_go(halfway, group, :public, now) { can_go(old @documents, group, :public, now) }
  }

  published = @release_to(:public, now)
  @give_notice(moved + published, press_number, public_number, now)
  prove every group: List<DocumentId> {
    if can_go(@documents, group, :press, now) { can_go(halfway, group, :press, now) }
  }

  prove is_all_held(@documents, :press, now)
  prove is_all_held(@documents, :public, now)
  @timer.set(earlier(@next_time(:press, now), @next_time(:public, now)))

  // A group that can only go later has a document whose time is still to come.
  prove every audience: Audience {
    every moment: Moment {
      every group: List<DocumentId> {
        if can_go(@documents, group, audience, moment) {
          can_go(@documents, group, audience, now)
            or (@timer.due() is some(due) and due - moment < 1ms)
        }
      }
    }
  }
}

fn earlier(one: Moment?, other: Moment?) -> Moment? {
  min(one else return other, other else return one)
}

// Returns the documents that it released.
fn Catalog.release_to(edit self, audience: Audience, now: Moment) -> List<DocumentId> {
  // **Citations.** Whatever this releases is ready now, and all that it cites is then released too.
  claim every id: DocumentId {
    if has_gone(@documents, id, audience) and not has_gone(old @documents, id, audience) {
      (old @documents).row(id) is some(document)
        and document.is_ready(audience, now)
        and every cited in document.cites { has_gone(@documents, cited, audience) }
    }
  }

  // **Corrections.** An original doesn't go to the public without those that are pending.
  claim @leaves_no_correction_behind(old self)

  claim every id: DocumentId {
    result.has(id)
      == (has_gone(@documents, id, audience) and not has_gone(old @documents, id, audience))
  }

  // **Together.** All that it releases is in one release, which lists nothing else.
  spec key = (audience.name, (old self).latest_release(audience) + 1)
  claim every id: DocumentId {
    is_listed = (old @releases).row(key) is none
      and @releases.row(key) is some(release)
      and release.documents.has(id)
    is_listed == (has_gone(@documents, id, audience) and not has_gone(old @documents, id, audience))
  }

  // It leaves nothing that could go.
  claim is_all_held(@documents, audience, now)
  claim every group: List<DocumentId> {
    if can_go(old @documents, group, audience, now) {
      every id in group { has_gone(@documents, id, audience) }
    }
  }

  claim if (old @releases).row(key) is none and @releases.row(key) is some(release) {
    release.at == now
  }

  claim if (old self).has_true_feeds() { @has_true_feeds() }
  claim if (old self).has_no_gaps() { @has_no_gaps() }
  claim if (old self).has_cited_first() { @has_cited_first() }
  claim every other: Audience {
    if other != audience or (old self).holds_all(audience, now) {
      @has_same_releases(old self, other)
    }
  }

  // It changes no other release, and nothing else in any document.
  claim @releases.differs_only_at(old @releases, key)
  claim only_adds_releases(old @releases, @releases)
  claim @documents.has_same_origin(old @documents)
  claim every id: DocumentId {
    identical(@documents.row(id), (old @documents).row(id))
      or gains_receipt((old @documents).row(id), @documents.row(id), audience, key.1, now)
  }

  ids = @free_to_go(audience, now)
  if ids.is_empty() { return ids }

  receipt = Receipt { number: @latest_release(audience) + 1, at: now }
  for at, id in ids {
    invariant every other: DocumentId {
      has_gone(@documents, other, audience)
        == (has_gone(old @documents, other, audience) or ids[..at].has(other))
    }

    invariant @documents.has_same_origin(old @documents)
    invariant every other: DocumentId {
      if ids[..at].has(other) {
        gains_receipt((old @documents).row(other), @documents.row(other), audience, key.1, now)
      } else {
        identical(@documents.row(other), (old @documents).row(other))
      }
    }

    _ = @documents.update(id, document => document.release(audience, receipt))
  }

  // A group that could still go would have gone with these.
  prove every group: List<DocumentId> {
    if can_go(@documents, group, audience, now) { group.is_empty() }
  } by {
    prove can_follow(old @documents, ids, group, audience, now)
    if group.first() is some(first) {
      prove ids.has(first)
      prove not has_gone(@documents, first, audience)
    }
  }

  prove is_all_held(@documents, audience, now)
  proof release_keeps_order(old @documents, @documents, ids, audience, @releases, now)
  @releases.insert((audience.name, receipt.number), Release { at: now, documents: ids.sorted() })
  ids
}

// The largest group that can go.
fn Catalog.free_to_go(self, audience: Audience, now: Moment) -> List<DocumentId> {
  claim can_go(@documents, result, audience, now)
  claim every at, id in result { not result[..at].has(id) }
  claim every group: List<DocumentId> {
    if can_go(@documents, group, audience, now) {
      every id in group { result.has(id) }
    }
  }

  // Nor does its going set any other free.
  claim every group: List<DocumentId> {
    if can_follow(@documents, result, group, audience, now) {
      every id in group { result.has(id) }
    }
  }

  ready = @ready_for(audience, now)
  waits = @waits_among(ready, audience)
  nodes = citations.free_to_go(waits)
  free: List<DocumentId> = nodes.map(node => copy ready.key_at(node))
  prove every id: DocumentId { free.has(id) == nodes.has(node_of(ready, id)) }
  proof nodes_can_go(@documents, ready, waits, nodes, free, audience, now)
  prove every group: List<DocumentId> {
    if can_follow(@documents, free, group, audience, now) {
      every id in group { free.has(id) }
    }
  } by {
    joined = nodes + group.map(id => node_of(ready, id))
    followers_can_go(@documents, ready, waits, nodes, free, group, audience, now)
    both = waits.keys().filter(node => joined.has(node))
    prove every node: Int { both.has(node) == joined.has(node) }
    prove citations.can_go_together(waits, both)
    prove every node in both { nodes.has(node) }
    prove every id in group { both.has(node_of(ready, id)) }
  }

  prove every group: List<DocumentId> {
    if can_go(@documents, group, audience, now) {
      can_follow(@documents, free, group, audience, now)
    }
  }

  free
}

proof fn nodes_can_go(
  documents: Documents,
  ready: Nodes,
  waits: citations.Ready,
  nodes: [Int],
  free: [DocumentId],
  audience: Audience,
  now: Moment,
) {
  require every id: DocumentId { ready.has(id) == is_ready(documents, id, audience, now) }
  require are_waits(documents, ready, waits, audience)
  require citations.can_go_together(waits, nodes)
  require every id: DocumentId { free.has(id) == nodes.has(node_of(ready, id)) }
  claim can_go(documents, free, audience, now)

  prove every id in free {
    every other: DocumentId {
      if awaits(documents, id, other, audience) { free.has(other) }
    }
  }
}

proof fn followers_can_go(
  documents: Documents,
  ready: Nodes,
  waits: citations.Ready,
  nodes: [Int],
  free: [DocumentId],
  group: [DocumentId],
  audience: Audience,
  now: Moment,
) {
  require every id: DocumentId { ready.has(id) == is_ready(documents, id, audience, now) }
  require are_waits(documents, ready, waits, audience)
  require citations.can_go_together(waits, nodes)
  require every id: DocumentId { free.has(id) == nodes.has(node_of(ready, id)) }
  require can_follow(documents, free, group, audience, now)

  spec both = nodes + group.map(id => node_of(ready, id))
  claim citations.can_go_together(waits, both)
  claim every id in group { both.has(node_of(ready, id)) }

  prove every id in group {
    every other: DocumentId {
      if awaits(documents, id, other, audience) { both.has(node_of(ready, other)) }
    }
  }
}

// Exactly the documents that are ready.
fn Catalog.ready_for(self, audience: Audience, now: Moment) -> Nodes {
  claim every id: DocumentId { result.has(id) == is_ready(@documents, id, audience, now) }

  Set.of(@due_for(audience, now).filter(id => {
    document = @documents.get(id) else panic("an index only lists rows of its table")
    document.is_ready(audience, now) and not document.is_released_to(audience)
  }))
}

// Exactly what each of them still awaits.
fn Catalog.waits_among(self, ready: Nodes, audience: Audience) -> citations.Ready {
  claim are_waits(@documents, ready, result, audience)

  var waits: citations.Ready = Map()
  for node in 0..ready.size {
    waits[node] = @awaited(ready.key_at(node), audience).map(other => node_of(ready, other))
  }

  waits
}

// Whether `waits` has each ready document's number, with the numbers of just those that it awaits.
spec fn are_waits(
  documents: Documents,
  ready: Nodes,
  waits: citations.Ready,
  audience: Audience,
) -> Bool {
  (every node: Int { waits.has(node) == (0 <= node < ready.size) })
    and (every node, awaited in waits {
      every other: DocumentId {
        if awaits(documents, ready.key_at(node), other, audience) {
          awaited.has(node_of(ready, other))
        }
      }
    })
    and every node, awaited in waits {
      every target in awaited {
        any other: DocumentId {
          awaits(documents, ready.key_at(node), other, audience) and target == node_of(ready, other)
        }
      }
    }
}

// All that aren't ready share one node outside the set, since it makes no difference which of them
// is awaited.
fn node_of(ready: Nodes, id: DocumentId) -> Node { ready.position(id) else -1 }

// Those of a document's prerequisites that the audience doesn't have yet.
fn Catalog.awaited(self, id: DocumentId, audience: Audience) -> List<DocumentId> {
  claim every other: DocumentId { result.has(other) == awaits(@documents, id, other, audience) }

  var awaited = @prerequisites(id, audience)
  awaited.retain(other => not @is_released(other, audience))
  awaited
}

fn Catalog.due_for(self, audience: Audience, now: Moment) -> List<DocumentId> {
  claim every id: DocumentId {
    if waits_until(@documents, id, audience) is some(time) and time <= now { result.has(id) }
  }

  match audience {
    :press => @documents.all_by(it => it.press_time).through(now).keys()
    :public => @documents.all_by(it => it.public_time).through(now).keys()
  }
}

fn Catalog.next_time(self, audience: Audience, now: Moment) -> Moment? {
  claim every id: DocumentId {
    if waits_until(@documents, id, audience) is some(time) and time > now {
      result is some(next) and next <= time
    }
  }

  soonest = match audience {
    :press => @documents.all_by(it => it.press_time).after(now).limit(1).values()
    :public => @documents.all_by(it => it.public_time).after(now).limit(1).values()
  }

  prove every id: DocumentId {
    if waits_until(@documents, id, audience) is some(time) and time > now { not soonest.is_empty() }
  }

  prove every document in soonest { document.waits_until(audience) is not none }
  (try soonest.first()).waits_until(audience)
}
