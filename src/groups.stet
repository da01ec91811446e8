// Finds the group of documents that can go. It turns the ready ones into nodes, has citations.stet
// decide among those, and turns the answer back into ids.
part of catalog

// The largest group that can go.
fn Catalog.free_to_go(self, audience: Audience, now: Moment) -> List<DocumentId> {
  claim can_go(@documents, result, audience, now)
  claim every at, id in result { not result[..at].has(id) }
  claim every group: List<DocumentId> {
    if can_go(@documents, group, audience, now) {
      every id in group { result.has(id) }
    }
  }

  // Nor does its going set any other free.
  claim every group: List<DocumentId> {
    if can_follow(@documents, result, group, audience, now) {
      every id in group { result.has(id) }
    }
  }

  ready = @ready_for(audience, now)
  waits = @waits_among(ready, audience)
  free_nodes = citations.free_to_go(waits)
  free: List<DocumentId> = free_nodes.map(node => copy ready.key_at(node))
  prove every id: DocumentId { free.has(id) == free_nodes.has(node_of(ready, id)) }
  proof nodes_can_go(@documents, ready, waits, free_nodes, free, audience, now)
  prove every group: List<DocumentId> {
    if can_follow(@documents, free, group, audience, now) {
      every id in group { free.has(id) }
    }
  } by {
    joined = free_nodes + group.map(id => node_of(ready, id))
    followers_can_go(@documents, ready, waits, free_nodes, free, group, audience, now)
    both = waits.keys().filter(node => joined.has(node))
    prove every node: Node { both.has(node) == joined.has(node) }
    prove citations.can_go_together(waits, both)
    prove every node in both { free_nodes.has(node) }
    prove every id in group { both.has(node_of(ready, id)) }
  }

  prove every group: List<DocumentId> {
    if can_go(@documents, group, audience, now) {
      can_follow(@documents, free, group, audience, now)
    }
  }

  free
}

// Exactly the documents that are ready.
fn Catalog.ready_for(self, audience: Audience, now: Moment) -> Nodes {
  claim every id: DocumentId { result.has(id) == is_ready(@documents, id, audience, now) }

  Set.of(@due_for(audience, now).filter(id => {
    document = @documents.get(id) else panic("an index only lists rows of its table")
    document.is_ready(audience, now) and not document.is_released_to(audience)
  }))
}

fn Catalog.due_for(self, audience: Audience, now: Moment) -> List<DocumentId> {
  claim every id: DocumentId {
    if waits_until(@documents, id, audience) is some(time) and time <= now { result.has(id) }
  }

  match audience {
    :press => @documents.all_by(it => it.press_time).through(now).keys()
    :public => @documents.all_by(it => it.public_time).through(now).keys()
  }
}

// Exactly what each of them still awaits.
fn Catalog.waits_among(self, ready: Nodes, audience: Audience) -> citations.Waits {
  claim are_waits(@documents, ready, result, audience)

  var waits: citations.Waits = Map()
  for node in 0..ready.size {
    awaited = @prerequisites(ready.key_at(node), audience, :unreleased)
    waits[node] = awaited.map(other => node_of(ready, other))
  }

  waits
}

// All that aren't ready share one node outside the set, since it makes no difference which of them
// is awaited.
fn node_of(ready: Nodes, id: DocumentId) -> Node { ready.position(id) else -1 }

// ## Why the answer for the nodes is right for the ids

// Whether `waits` has each ready document's node, with the nodes of just those that it awaits.
spec fn are_waits(
  documents: Documents,
  ready: Nodes,
  waits: citations.Waits,
  audience: Audience,
) -> Bool {
  (every node: Node { waits.has(node) == (0 <= node < ready.size) })
    and (every node, awaited in waits {
      every other: DocumentId {
        if awaits(documents, ready.key_at(node), other, audience) {
          awaited.has(node_of(ready, other))
        }
      }
    })
    and every node, awaited in waits {
      every target in awaited {
        any other: DocumentId {
          awaits(documents, ready.key_at(node), other, audience) and target == node_of(ready, other)
        }
      }
    }
}

proof fn nodes_can_go(
  documents: Documents,
  ready: Nodes,
  waits: citations.Waits,
  free_nodes: [Node],
  free: [DocumentId],
  audience: Audience,
  now: Moment,
) {
  require every id: DocumentId { ready.has(id) == is_ready(documents, id, audience, now) }
  require are_waits(documents, ready, waits, audience)
  require citations.can_go_together(waits, free_nodes)
  require every id: DocumentId { free.has(id) == free_nodes.has(node_of(ready, id)) }
  claim can_go(documents, free, audience, now)

  prove every id in free {
    every other: DocumentId {
      if awaits(documents, id, other, audience) { free.has(other) }
    }
  }
}

proof fn followers_can_go(
  documents: Documents,
  ready: Nodes,
  waits: citations.Waits,
  free_nodes: [Node],
  free: [DocumentId],
  group: [DocumentId],
  audience: Audience,
  now: Moment,
) {
  require every id: DocumentId { ready.has(id) == is_ready(documents, id, audience, now) }
  require are_waits(documents, ready, waits, audience)
  require citations.can_go_together(waits, free_nodes)
  require every id: DocumentId { free.has(id) == free_nodes.has(node_of(ready, id)) }
  require can_follow(documents, free, group, audience, now)

  spec both = free_nodes + group.map(id => node_of(ready, id))
  claim citations.can_go_together(waits, both)
  claim every id in group { both.has(node_of(ready, id)) }

  prove every id in group {
    every other: DocumentId {
      if awaits(documents, id, other, audience) { both.has(node_of(ready, other)) }
    }
  }
}
