// Decides which documents can go to an audience, given what they cite.
import graph
import ./nodes { Node }

// The documents whose time has come and whose translations are in, each with those of its citations
// that the audience doesn't have yet. Here, a correction that it waits for counts as a citation.
pub type Ready = Map<Node, List<Node>>

// Whether these documents are all ready, and wait for nothing but one another.
pub spec fn can_go_together(ready: Ready, group: [Node]) -> Bool {
  every id in group {
    ready.has(id) and every cited in ready[id] { group.has(cited) }
  }
}

// Returns the largest group that can go. It works backwards from what isn't ready, so a ring of
// citations needs no special case: either something holds up all of it, or nothing does.
pub fn free_to_go(ready: Ready) -> List<Node> {
  // No document goes without everything that it cites.
  claim can_go_together(ready, result)
  claim every at, id in result { not result[..at].has(id) }

  // Nothing is held that could go.
  claim every group: List<Node> {
    if can_go_together(ready, group) {
      every id in group { result.has(id) }
    }
  }

  held = held_up(ready)
  prove every group: List<Node> {
    if can_go_together(ready, group) {
      every id in held.keys() { not group.has(id) }
    }
  } by {
    none_can_go(ready, held.keys(), group, held.size)
  }

  free = ready.keys().filter(id => not held.has(id))
  prove every id: Node { free.has(id) == (ready.has(id) and not held.has(id)) }
  free
}

// Returns the cited documents that aren't ready, and all that lead to one of them.
fn held_up(ready: Ready) -> Set<Node> {
  claim has_causes(ready, result.keys())
  claim every id, cites in ready {
    every cited in cites {
      result.has(id) or (ready.has(cited) and not result.has(cited))
    }
  }

  citers = citers_by_document(ready)
  unready = citers.keys().filter(id => not ready.has(id))
  graph.reachable(unready, id => citers.get(id) else [])
}

fn citers_by_document(ready: Ready) -> Map<Node, List<Node>> {
  claim every id, cites in ready {
    every cited in cites { result.has(cited) and result[cited].has(id) }
  }

  claim every cited, ids in result {
    every id in ids { ready.has(id) and ready[id].has(cited) }
  }

  var citers = Map<Node, List<Node>>()
  for id, cites in ready {
    for cited in cites { citers.get_or_insert(cited, []).push(id) }
  }

  citers
}

// Whether each document is either not ready, or cites one that's earlier in the list.
spec fn has_causes(ready: Ready, held: [Node]) -> Bool {
  every at, id in held {
    not ready.has(id) or any earlier in 0..at { ready[id].has(held[earlier]) }
  }
}

proof fn none_can_go(ready: Ready, held: [Node], group: [Node], count: Int) {
  require has_causes(ready, held), 0 <= count <= held.size
  claim if can_go_together(ready, group) {
    every at in 0..count { not group.has(held[at]) }
  }

  if count > 0 { none_can_go(ready, held, group, count - 1) }
}
