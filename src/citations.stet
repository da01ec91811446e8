// Decides which documents can go to an audience, given what they cite.
import graph
import ./nodes { Node }

// Each document that's ready, with those of its citations that the audience doesn't have yet. One
// is ready once its time has come and its translations are in, and any other has no entry. Here, a
// correction that it waits for counts as a citation.
pub type Waits = Map<Node, List<Node>>

// Whether these documents are all ready, and wait for nothing but one another.
pub spec fn can_go_together(waits: Waits, group: [Node]) -> Bool {
  every node in group {
    waits.has(node) and every cited in waits[node] { group.has(cited) }
  }
}

// Returns the largest group that can go. It works backwards from what isn't ready, so a ring of
// citations needs no special case: either something holds up all of it, or nothing does.
pub fn free_to_go(waits: Waits) -> List<Node> {
  // No document goes without everything that it cites.
  claim can_go_together(waits, result)
  claim every at, node in result { not result[..at].has(node) }

  // Nothing is held that could go.
  claim every group: List<Node> {
    if can_go_together(waits, group) {
      every node in group { result.has(node) }
    }
  }

  held = held_up(waits)
  prove every group: List<Node> {
    if can_go_together(waits, group) {
      every node in held.keys() { not group.has(node) }
    }
  } by {
    none_can_go(waits, held.keys(), group, held.size)
  }

  free = waits.keys().filter(node => not held.has(node))
  prove every node: Node { free.has(node) == (waits.has(node) and not held.has(node)) }
  free
}

// Returns the cited documents that aren't ready, and all that lead to one of them.
fn held_up(waits: Waits) -> Set<Node> {
  claim has_causes(waits, result.keys())
  claim every node, cites in waits {
    every cited in cites {
      result.has(node) or (waits.has(cited) and not result.has(cited))
    }
  }

  citers = citers_by_node(waits)
  unready = citers.keys().filter(node => not waits.has(node))
  graph.reachable(unready, node => citers.get(node) else [])
}

fn citers_by_node(waits: Waits) -> Map<Node, List<Node>> {
  claim every node, cites in waits {
    every cited in cites { result.has(cited) and result[cited].has(node) }
  }

  claim every cited, nodes in result {
    every node in nodes { waits.has(node) and waits[node].has(cited) }
  }

  var citers = Map<Node, List<Node>>()
  for node, cites in waits {
    for cited in cites { citers.get_or_insert(cited, []).push(node) }
  }

  citers
}

// Whether each document is either not ready, or cites one that's earlier in the list.
spec fn has_causes(waits: Waits, held: [Node]) -> Bool {
  every at, node in held {
    not waits.has(node) or any earlier in 0..at { waits[node].has(held[earlier]) }
  }
}

proof fn none_can_go(waits: Waits, held: [Node], group: [Node], count: Int) {
  require has_causes(waits, held), 0 <= count <= held.size
  claim if can_go_together(waits, group) {
    every at in 0..count { not group.has(held[at]) }
  }

  if count > 0 { none_can_go(waits, held, group, count - 1) }
}
