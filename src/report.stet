// What staff are told about a document: where it stands with each audience, and what holds it up.
import json { Json }
import ./catalog { Catalog }
import ./document { Document, Stage }
import ./forecast { Forecast }
import ./names { DocumentId, Language }
import ./rejection { Rejection }

pub data Report {
  id: DocumentId,
  revision: Int,
  stage: Stage,
  corrects: DocumentId?,
  press: Standing,
  public: Standing,
}

pub type Progress = released | expected | held

pub data Standing {
  state: Progress,
  due: Moment?,  // the time that staff gave it
  at: Moment?,   // when it went, or is expected to
  overdue: Bool = false,
  holds: List<Hold> = [],
}

// A hold names only a direct citation or correction, whose own report says what's wrong with it.
pub type Hold =
  | no_time
  | translation(MissingLanguage)
  | missing_citation(Cited)
  | held_citation(Cited)
  | later_citation(Cited)
  | held_correction(Correction)
  | later_correction(Correction)

pub Hold is Json { tag = :member("reason") }

pub data MissingLanguage { language: Language }
pub data Cited { id: DocumentId }
pub data Correction { id: DocumentId }

// What the reports on some documents say at one moment. All of them together can take 100 MB, so
// each is only made when it's asked for. A survey keeps that moment's rows alive, so don't keep it.
pub type Survey {
  catalog: Catalog,
  now: Moment,
  press: Forecast,
  public: Forecast,
  pub readonly size: Size,  // It reports on this many of the forecasts' first documents.
}

// Reports on these documents, of which none may come twice.
pub fn Survey.new(catalog: Catalog, ids: [DocumentId], now: Moment) -> Survey {
  public = Forecast(catalog, :public, ids)
  press = public.for_press(catalog)
  Survey { catalog: catalog.only_documents(), now, press, public, size: ids.size }
}

// Reports on a document, and then on all that it's waiting for, however indirectly.
pub fn explain(catalog: Catalog, id: DocumentId, now: Moment) -> Survey {
  if not catalog.documents.has(id) { fail Rejection.not_found }
  survey = Survey(catalog, [id], now)
  Survey { ..survey, size: survey.public.nodes.size }
}

pub fn Survey.report(self, at: Size) -> Report {
  require at < @size

  id = @public.nodes.key_at(at)
  document = @catalog.documents.get(id) else panic("a survey only covers documents that exist")
  Report {
    id,
    revision: document.revision,
    stage: document.stage(),
    corrects: document.corrects,
    press: standing(@catalog, @press, id, document, @now),
    public: standing(@catalog, @public, id, document, @now),
  }
}

fn standing(
  catalog: Catalog,
  forecast: Forecast,
  id: DocumentId,
  document: Document,
  now: Moment,
) -> Standing {
  due = document.times.for_audience(forecast.audience)
  if document.receipt(forecast.audience) is some(receipt) {
    return Standing { state: :released, due, at: receipt.at }
  }

  var holds = List<Hold>()
  if due is none { holds.push(:no_time) }
  for language in document.missing_languages() {
    holds.push(:translation(MissingLanguage { language }))
  }

  for cited in document.cites {
    if cited != id {
      holds.push(citation_hold(catalog, forecast, cited, due) else continue)
    }
  }

  for correction in catalog.awaited_corrections(id, forecast.audience) {
    holds.push(correction_hold(forecast, correction, due) else continue)
  }

  at = forecast.expected_time(id)
  overdue = due is some(time) and time <= now
  Standing { state: if at is none { :held } else { :expected }, due, at, overdue, holds }
}

fn citation_hold(catalog: Catalog, forecast: Forecast, id: DocumentId, due: Moment?) -> Hold? {
  if not forecast.nodes.has(id) {
    return if catalog.documents.has(id) { none } else { :missing_citation(Cited { id }) }
  }

  match forecast.outlook(id) {
    :held => :held_citation(Cited { id })
    :expected(time) if is_later(time, due) => :later_citation(Cited { id })
    :expected(_) | :released => none
  }
}

fn correction_hold(forecast: Forecast, id: DocumentId, due: Moment?) -> Hold? {
  match forecast.outlook(id) {
    :held => :held_correction(Correction { id })
    :expected(time) if is_later(time, due) => :later_correction(Correction { id })
    :expected(_) | :released => none
  }
}

pub fn is_later(time: Moment, due: Moment?) -> Bool { due is some(wanted) and time > wanted }
