// Decides which documents can go to an audience, given what they cite.
import graph
import ./names { DocumentId }

// The documents whose time has come and whose translations are in, each with those of its citations
// that the audience doesn't have yet.
pub type Ready = Map<DocumentId, List<DocumentId>>

// Whether these documents are all ready, and wait for nothing but one another.
pub spec fn can_go_together(ready: Ready, group: [DocumentId]) -> Bool {
  every id in group {
    ready.has(id) and every cited in ready[id] { group.has(cited) }
  }
}

// Returns the largest group that can go. It works backwards from what isn't ready, so a ring of
// citations needs no special case: either something holds up all of it, or nothing does.
pub fn free_to_go(ready: Ready) -> List<DocumentId> {
  // No document goes without everything that it cites.
  tested claim can_go_together(ready, result)

  citers = citers_by_document(ready)
  unready = citers.keys().filter(id => not ready.has(id))
  held = graph.reachable(unready, id => citers.get(id) else [])
  ready.keys().filter(id => not held.has(id))
}

fn citers_by_document(ready: Ready) -> Map<DocumentId, List<DocumentId>> {
  var citers = Map<DocumentId, List<DocumentId>>()
  for id, cites in ready {
    for cited in cites { citers.get_or_insert(cited, []).push(id) }
  }

  citers
}
