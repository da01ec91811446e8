import ./audience { Times }
import ./samples { words }

fn budget(replaces: Int? = none) -> Draft {
  Draft { id: "budget", release: Times {}, languages: ["de", "fr"], replaces }
}

test "a new revision drops the old one's translations, and refuses any that come late" {
  var catalog = Catalog()
  expect catalog.submit(budget()) == 1
  catalog.translate("budget", 1, words("de"))
  expect catalog.document("budget").missing_languages() == ["fr"]

  expect catalog.submit(budget(replaces: 1)) == 2
  expect catalog.translate("budget", 1, words("fr")) fails :stale
  expect catalog.document("budget").missing_languages() == ["de", "fr"]
  expect catalog.translations.size() == 0
}

test "only the current revision can be replaced" {
  var catalog = Catalog()
  expect catalog.submit(budget(replaces: 1)) fails :not_found
  expect catalog.submit(budget()) == 1
  expect catalog.submit(budget()) fails :exists
  expect catalog.submit(budget(replaces: each(0, 2, Int.max_value()))) fails :stale
}

test "optional languages leave room for the required ones" {
  var catalog = Catalog()
  _ = catalog.submit(budget())
  for number in 0..14 { catalog.translate("budget", 1, words("x-{number}")) }

  expect catalog.translate("budget", 1, words("rm")) fails :too_many_languages
  catalog.translate("budget", 1, words("de"))
  catalog.translate("budget", 1, words("fr"))
  expect catalog.document("budget").missing_languages().is_empty()
}
