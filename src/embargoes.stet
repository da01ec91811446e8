// When the public is expected to get each document that the press has. A forecast may follow every
// citation in the catalog, so all journalists share one, which is made again after each change.
import ./catalog { Catalog }
import ./forecast { Forecast }
import ./names { DocumentId }

// The times that were forecast in one round of the catalog's timer. Round 0 has no documents.
pub type Ends { round: Int = 0, times: Map<DocumentId, Moment> = Map() }

pub shared port LatestEnds = Ends { is_of_round, time, replace }

default LatestEnds = Ends {}

pub fn Ends.is_of_round(self, round: Int) -> Bool { @round == round }

pub fn Ends.time(self, id: DocumentId) -> Moment? { @times.get(id) }

pub fn Ends.replace(edit self, take newer: Ends) { self = newer }

pub fn expected_end(catalog: Catalog, id: DocumentId) -> Moment? {
  claim never uses tasks  // so that nobody else can replace the forecast before it's read

  if not LatestEnds.is_of_round(catalog.timer.round()) { LatestEnds.replace(forecast_all(catalog)) }
  LatestEnds.time(id)
}

fn forecast_all(catalog: Catalog) -> Ends {
  embargoed = catalog.pending().filter(id => catalog.is_embargoed(id))
  publication = Forecast(catalog, :public, embargoed)
  var times = Map<DocumentId, Moment>()
  for id in embargoed { times[id] = publication.expected_time(id) else continue }

  Ends { round: catalog.timer.round(), times }
}
