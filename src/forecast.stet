// Works out when documents will go to an audience, if nothing changes. It only informs people: what
// really goes is decided by the catalog, when the time comes.
import graph { Graph }
import ./audience { Audience }
import ./catalog { Catalog }
import ./names { DocumentId }

pub type Outlook = released | expected(Moment) | held

pub type Forecast { pub readonly audience: Audience, outlooks: Map<DocumentId, Outlook> }

// Covers the given documents, and follows citations from each one that isn't released.
pub fn Forecast.new(catalog: Catalog, audience: Audience, starts: [DocumentId]) -> Forecast {
  ids = graph.reachable(starts, id => open_citations(catalog, audience, id)).keys()
  var outlooks = ids.map(id => own_outlook(catalog, audience, id))
  nodes = Map.of_pairs(List.filled_by(ids.size, node => (ids[node], Int(node))))
  citations =
    Graph.of_lists(ids.map(id => open_citations(catalog, audience, id).map(cited => nodes[cited])))

  // Documents that cite one another share an outlook, and each such ring comes after all it cites.
  for ring in citations.strongly_connected_components().to_lists() {
    var common = Outlook.released
    for node in ring {
      common = later_of(common, outlooks[node])
      for cited in citations.successors(node) { common = later_of(common, outlooks[cited]) }
    }

    for node in ring { outlooks[node] = common }
  }

  Forecast { audience, outlooks: Map.of(ids, id => (id, outlooks[nodes[id]])) }
}

pub fn Forecast.outlook(self, id: DocumentId) -> Outlook {
  @outlooks.get(id) else panic("the forecast doesn't cover that document")
}

pub fn Forecast.expected_time(self, id: DocumentId) -> Moment? {
  if @outlook(id) is :expected(time) { time } else { none }
}

// The ids that it covers and that have yet to go, nearest to its starts first.
pub fn Forecast.unreleased(self) -> List<DocumentId> {
  @outlooks.keys().filter(id => @outlook(id) is not :released)
}

fn open_citations(catalog: Catalog, audience: Audience, id: DocumentId) -> List<DocumentId> {
  document = catalog.documents.get(id) else return []
  if document.is_released_to(audience) { [] } else { document.cites }
}

// The outlook that a document would have if it cited nothing.
fn own_outlook(catalog: Catalog, audience: Audience, id: DocumentId) -> Outlook {
  document = catalog.documents.get(id) else return :held
  if document.is_released_to(audience) { return :released }
  if not document.missing_languages().is_empty() { return :held }
  :expected(document.times.for_audience(audience) else return :held)
}

fn later_of(first: Outlook, second: Outlook) -> Outlook {
  match (first, second) {
    (:held, _) | (_, :held) => :held
    (:released, other) | (other, :released) => other
    (:expected(one), :expected(another)) => :expected(max(one, another))
  }
}
