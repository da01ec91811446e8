// Finds the documents whose embargo an edit has changed. Forecasting them all at each edit would
// make every request slow, so it only compares those that wait for the edited one.
import graph { Graph }
import ./catalog { Catalog }
import ./document { Stage }
import ./forecast { Forecast }
import ./names { DocumentId }
import ./nodes { Nodes }

// The two catalogs differ by an edit of one document, after which nothing has been released yet.
// Releasing then changes only the embargoes that it ends, since whatever is left behind is held, or
// expected later than all that went.
pub fn moved_by_edit(before: Catalog, after: Catalog, edited: DocumentId) -> List<DocumentId> {
  // An original may have started or stopped waiting for it.
  originals = [before.documents.get(edited)?.corrects, after.documents.get(edited)?.corrects]
  touched = [edited] + originals.filter_map(original => original)
  if not touched.any(id => after.is_embargoed(id)) and not holds_a_correction(after, edited) {
    return []
  }

  ids = with_all_waiting(after, touched).filter(id => after.is_embargoed(id))
  (was, now) = (embargoes(before, ids), embargoes(after, ids))
  ids.filter(id => was[id] != now[id])
}

// The press has all that its documents cite, so only through a correction can they wait for one
// that it doesn't have.
fn holds_a_correction(catalog: Catalog, id: DocumentId) -> Bool {
  forecast.with_all_awaited(catalog, :press, catalog.unsent_corrections()).has(id)
}

// Adds each pending document that the public can't have before one of these, however indirectly.
fn with_all_waiting(catalog: Catalog, goals: [DocumentId]) -> List<DocumentId> {
  nodes: Nodes = Set.of(goals + catalog.pending())
  waits = Graph.filled_by(nodes.size, (edges, node) => {
    needed = catalog.prerequisites(nodes.key_at(node), :public, :all)
    edges.add_all(needed.filter_map(other => nodes.position(other)))
  })

  is_waiting = waits.ancestors(nodes.map(id => goals.has(id)))
  var waiting = List<DocumentId>()
  for node in 0..nodes.size {
    if is_waiting[node] { waiting.push(nodes.key_at(node)) }
  }

  waiting
}

// What each one's line would say. Its stage decides both `embargoed` and `withdrawn`.
fn embargoes(catalog: Catalog, ids: [DocumentId]) -> Map<DocumentId, (Stage, Moment?)> {
  publication = Forecast(catalog, :public, ids)
  Map.of(ids, id => {
    document = catalog.documents.get(id) else panic("the press has each of these")
    (id, (document.stage(), document.embargo_end(publication.expected_time(id))))
  })
}
