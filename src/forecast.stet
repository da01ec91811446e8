// Works out when documents will go to an audience, if nothing changes. It only informs people: what
// really goes is decided by the catalog, when the time comes.
import graph { Graph }
import ./audience { Audience }
import ./catalog { Catalog }
import ./names { DocumentId }

pub type Outlook = released | expected(Moment) | held

// It keeps the graph's numbering, since a second map of ids may not fit when the store is full.
pub type Forecast {
  pub readonly audience: Audience,
  nodes: Map<DocumentId, Int>,
  outlooks: List<Outlook>,
}

// Covers the given documents, and follows what each one that isn't released waits for.
pub fn Forecast.new(catalog: Catalog, audience: Audience, starts: [DocumentId]) -> Forecast {
  ids = graph.reachable(starts, id => awaited(catalog, audience, id)).keys()
  var outlooks = ids.map(id => own_outlook(catalog, audience, id))
  nodes = number_all(ids)
  waits = Graph.of(ids, (edges, id) => {
    for other in awaited(catalog, audience, id) { edges.add(nodes[other]) }
  })

  // Documents that wait for one another share an outlook, and each ring comes after all it awaits.
  for ring in waits.strongly_connected_components().to_lists() {
    var common = Outlook.released
    for node in ring {
      common = later_of(common, outlooks[node])
      for other in waits.successors(node) { common = later_of(common, outlooks[other]) }
    }

    for node in ring { outlooks[node] = common }
  }

  Forecast { audience, nodes, outlooks }
}

pub fn Forecast.outlook(self, id: DocumentId) -> Outlook {
  @outlooks[@nodes.get(id) else panic("the forecast doesn't cover that document")]
}

pub fn Forecast.expected_time(self, id: DocumentId) -> Moment? {
  if @outlook(id) is :expected(time) { time } else { none }
}

// The ids that it covers and that have yet to go, nearest to its starts first.
pub fn Forecast.unreleased(self) -> List<DocumentId> {
  @nodes.keys().filter(id => @outlook(id) is not :released)
}

// Gives each id its position, as a graph's node.
pub fn number_all(ids: [DocumentId]) -> Map<DocumentId, Int> {
  Map.of_pairs(List.filled_by(ids.size, node => (ids[node], Int(node))))
}

// The documents that this one can't go before, or nothing if it has gone.
pub fn awaited(catalog: Catalog, audience: Audience, id: DocumentId) -> List<DocumentId> {
  document = catalog.documents.get(id) else return []
  if document.is_released_to(audience) { return [] }
  document.cites + catalog.awaited_corrections(id, audience)
}

// The outlook that a document would have if it waited for no other.
fn own_outlook(catalog: Catalog, audience: Audience, id: DocumentId) -> Outlook {
  document = catalog.documents.get(id) else return :held
  if document.is_released_to(audience) { return :released }
  if not document.missing_languages().is_empty() { return :held }
  :expected(document.times.for_audience(audience) else return :held)
}

fn later_of(first: Outlook, second: Outlook) -> Outlook {
  match (first, second) {
    (:held, _) | (_, :held) => :held
    (:released, other) | (other, :released) => other
    (:expected(one), :expected(another)) => :expected(max(one, another))
  }
}
