import ./samples { add, add_untranslated, hour, hours }

fn Survey.list(self) -> List<Report> { List.filled_by(@size, at => @report(at)) }

test "an explanation leads from a document to each root cause" {
  var catalog = Catalog()
  add(edit catalog, "summary", hours(8, 10), ["summary", "budget", "law"])
  add(edit catalog, "budget", hours(8, 10), ["tax"])
  add_untranslated(edit catalog, "tax", hours(8, none), ["annex"])
  add(edit catalog, "law", hours(1, 1))
  catalog.release_due(hour(9))

  [summary, budget, tax] = explain(catalog, "summary", hour(9)).list() else panic("wrong documents")
  expect summary.press == Standing {
    state: :held,
    due: hour(8),
    at: none,
    overdue: true,
    holds: [:held_citation(Cited { id: "budget" })],
  }

  expect not summary.public.overdue
  expect budget.press.holds == [:held_citation(Cited { id: "tax" })]
  expect tax.public.holds == [
    :no_time,
    :translation(MissingLanguage { language: "fr" }),
    :missing_citation(Cited { id: "annex" }),
  ]
  expect explain(catalog, "annex", hour(9)) fails :not_found
}

test "a citation with a later time is a hold, and one with the same time isn't" {
  var catalog = Catalog()
  add(edit catalog, "budget", hours(8, 10), ["tax", "audit"])
  add(edit catalog, "tax", hours(8, 10))
  add(edit catalog, "audit", hours(9, 12))
  catalog.release_due(hour(9))

  budget = Survey(catalog, ["budget"], hour(9)).report(0)
  expect budget.press == Standing { state: :released, due: hour(8), at: hour(9) }
  expect budget.public == Standing {
    state: :expected,
    due: hour(10),
    at: hour(12),
    holds: [:later_citation(Cited { id: "audit" })],
  }
}
