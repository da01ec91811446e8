import ./samples { add, add_untranslated, hour, hours }

test "a document is expected at the latest time of all that it leads to" {
  var catalog = Catalog()
  add(edit catalog, "summary", hours(1, 20), ["budget"])
  add(edit catalog, "budget", hours(2, 10), ["tax"])
  add(edit catalog, "tax", hours(3, 11), ["budget", "audit"])
  add(edit catalog, "audit", hours(4, 9))
  expect Forecast(catalog, :press, ["summary"]).expected_time("summary") == hour(4)

  public = Forecast(catalog, :public, ["summary"])
  expect public.nodes.keys() == ["summary", "budget", "tax", "audit"]
  expect public.nodes.keys().filter_map(id => public.expected_time(id))
    == [hour(20), hour(11), hour(11), hour(9)]
}

test "no time is expected past a citation that's missing, untranslated or has no time" {
  var catalog = Catalog()
  add_untranslated(edit catalog, "untranslated", hours(1, 2))
  add(edit catalog, "press-only", hours(1, none))
  add(edit catalog, "budget", hours(1, 2), [each("missing", "untranslated", "press-only")])
  add(edit catalog, "summary", hours(1, 2), ["budget"])
  expect Forecast(catalog, :public, ["summary"]).outlook("summary") == :held
}
