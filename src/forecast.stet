// Works out when documents will go to an audience, if nothing changes. It only informs people: what
// really goes is decided by the catalog, when the time comes.
import graph { Graph }
import ./audience { Audience }
import ./catalog { Catalog }
import ./names { DocumentId }
import ./nodes { Nodes }

pub type Outlook = released | expected(Moment) | held

pub type Forecast {
  pub readonly audience: Audience,
  pub readonly nodes: Frozen<Nodes>,
  outlooks: List<Outlook>,
}

// Covers the given documents, and all that they wait for.
pub fn Forecast.new(catalog: Catalog, audience: Audience, starts: [DocumentId]) -> Forecast {
  forecast_for(catalog, audience, Frozen.of(with_all_awaited(catalog, audience, starts)))
}

// Covers the same documents, which is enough since the press waits for no more than the public.
pub fn Forecast.for_press(self, catalog: Catalog) -> Forecast {
  forecast_for(catalog, :press, @nodes)
}

fn forecast_for(catalog: Catalog, audience: Audience, take nodes: Frozen<Nodes>) -> Forecast {
  var outlooks = nodes.map(id => own_outlook(catalog, audience, id))
  waits = Graph.filled_by(nodes.size, (edges, node) => {
    for other in catalog.prerequisites(nodes.key_at(node), audience, :all) {
      if nodes.position(other) is some(target) {
        edges.add(target)
      } else if not catalog.documents.has(other) {
        outlooks[node] = :held
      }
    }
  })

  // Documents that wait for one another share an outlook, and each ring comes after all it awaits.
  for ring in waits.strongly_connected_components().to_lists() {
    var common = Outlook.released
    for node in ring {
      common = later_of(common, outlooks[node])
      for other in waits.successors(node) { common = later_of(common, outlooks[other]) }
    }

    for node in ring { outlooks[node] = common }
  }

  Forecast { audience, nodes, outlooks }
}

pub fn Forecast.outlook(self, id: DocumentId) -> Outlook {
  @outlooks[@nodes.position(id) else panic("the forecast doesn't cover that document")]
}

pub fn Forecast.expected_time(self, id: DocumentId) -> Moment? {
  if @outlook(id) is :expected(time) { time } else { none }
}

// Numbers these documents, and then each unreleased one that they wait for, nearest first. It
// leaves out ids that are unknown or released, of which there can be 64 for each document.
pub fn with_all_awaited(catalog: Catalog, audience: Audience, starts: [DocumentId]) -> Nodes {
  var nodes = Set.of(starts), node = 0
  while node < nodes.size {
    for other in catalog.prerequisites(nodes.key_at(node), audience, :all) {
      if nodes.has(other) or not catalog.documents.has(other) { continue }
      if not catalog.is_released(other, audience) { nodes.add(other) }
    }

    node += 1
  }

  nodes
}

// The outlook that a document would have if it waited for no other.
fn own_outlook(catalog: Catalog, audience: Audience, id: DocumentId) -> Outlook {
  document = catalog.documents.get(id) else return :held
  if document.is_released_to(audience) { return :released }
  if not document.missing_languages().is_empty() { return :held }
  :expected(document.times.for_audience(audience) else return :held)
}

fn later_of(first: Outlook, second: Outlook) -> Outlook {
  match (first, second) {
    (:held, _) | (_, :held) => :held
    (:released, other) | (other, :released) => other
    (:expected(one), :expected(another)) => :expected(max(one, another))
  }
}
