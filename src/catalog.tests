import ./audience { Times }
import ./samples { add, add_untranslated, hour, hours, words }

fn budget(replaces: Int? = none) -> Draft {
  Draft { id: "budget", release: Times {}, languages: ["de", "fr"], replaces }
}

test "a new revision drops the old one's translations, and refuses any that come late" {
  var catalog = Catalog()
  expect catalog.submit(budget(), hour(0)) == 1
  catalog.translate("budget", 1, words("de"))
  expect catalog.document("budget").missing_languages() == ["fr"]

  expect catalog.submit(budget(replaces: 1), hour(0)) == 2
  expect catalog.translate("budget", 1, words("fr")) fails :stale
  expect catalog.document("budget").missing_languages() == ["de", "fr"]
  expect catalog.translations.size() == 0
}

test "only the current revision can be replaced" {
  var catalog = Catalog()
  expect catalog.submit(budget(replaces: 1), hour(0)) fails :not_found
  expect catalog.submit(budget(), hour(0)) == 1
  expect catalog.submit(budget(), hour(0)) fails :exists
  expect catalog.submit(budget(replaces: each(0, 2, Int.max_value())), hour(0)) fails :stale
}

test "optional languages leave room for the required ones" {
  var catalog = Catalog()
  _ = catalog.submit(budget(), hour(0))
  for number in 0..14 { catalog.translate("budget", 1, words("x-{number}")) }

  expect catalog.translate("budget", 1, words("rm")) fails :too_many_languages
  catalog.translate("budget", 1, words("de"))
  catalog.translate("budget", 1, words("fr"))
  expect catalog.document("budget").missing_languages().is_empty()
}

// Releases what's due, and returns all of the audience's releases so far, as in "a b | c ~a",
// where "~a" is a notice.
fn Catalog.feed_at(edit self, now: Moment, audience: Audience) -> Text {
  @release_due(now)
  outlines = @releases.all().under(audience.name).map(row => {
    notices = @noticed(audience, row.key().1).map(id => "~{id}")
    (row.value().documents.map(id => "{id}") + notices).join(" ")
  })

  outlines.join(" | ")
}

test "each audience gets a document at its own time, and once" {
  var catalog = Catalog()
  add(edit catalog, "budget", hours(8, 10))
  expect catalog.feed_at(hour(8) - 1us, :press) == ""
  expect catalog.feed_at(hour(8), :press) == "budget"
  expect catalog.feed_at(hour(10) - 1us, :public) == ""
  expect catalog.feed_at(hour(10), :public) == "budget"
  expect catalog.feed_at(hour(11), :public) == "budget"
  expect catalog.feed_at(hour(11), :press) == "budget | ~budget"
}

test "the press falls back on the public's time, but not the public on the press's" {
  var catalog = Catalog()
  add(edit catalog, "briefing", hours(8, none))
  add(edit catalog, "notice", hours(none, 10))
  expect catalog.feed_at(hour(9), :press) == "briefing"
  expect catalog.feed_at(hour(10), :press) == "briefing | notice"
  expect catalog.feed_at(hour(1_000_000), :public) == "notice"
}

test "a missing translation holds up a whole ring, and an optional one doesn't stand in" {
  var catalog = Catalog()
  add(edit catalog, "budget", hours(8, 8), ["tax"])
  add_untranslated(edit catalog, "tax", hours(8, 8), ["budget"])
  catalog.translate("tax", 1, words("it"))
  expect catalog.feed_at(hour(9), :press) == ""

  catalog.translate("tax", 1, words("fr"))
  expect catalog.feed_at(hour(9), :press) == "budget tax"
}

test "a citation that only the press has holds a document back from the public" {
  var catalog = Catalog()
  add(edit catalog, "budget", hours(8, 10), ["audit"])
  add(edit catalog, "audit", hours(7, 12))
  expect catalog.feed_at(hour(7), :press) == "audit"
  expect catalog.feed_at(hour(8), :press) == "audit | budget"
  expect catalog.feed_at(hour(11), :public) == ""
  expect catalog.feed_at(hour(12), :public) == "audit budget"
}

test "what the press has can't be changed" {
  var catalog = Catalog()
  add(edit catalog, "budget", hours(8, 10))
  catalog.release_due(hour(8))
  expect catalog.submit(budget(replaces: 1), hour(8)) fails :released
  expect catalog.translate("budget", 1, words(each("de", "it"))) fails :released
}

test "once the press has a document, only its public time can move" {
  var catalog = Catalog()
  add(edit catalog, "budget", hours(8, 10))
  catalog.release_due(hour(8))
  expect catalog.reschedule("budget", hours(9, 12), hour(8)) fails :released
  expect catalog.reschedule("budget", hours(none, 7), hour(8)) fails :past

  catalog.reschedule("budget", hours(each(none, 8), 12), hour(8))
  expect catalog.feed_at(hour(11), :public) == ""
  expect catalog.feed_at(hour(12), :public) == "budget"
  expect catalog.reschedule("budget", hours(none, 13), hour(12)) fails :released
  expect catalog.withdraw("budget") fails :released
}

test "a withdrawn document holds up what cites it, until it's rescheduled" {
  var catalog = Catalog()
  add(edit catalog, "budget", hours(8, 8), ["audit"])
  add(edit catalog, "audit", hours(8, 8))
  catalog.withdraw("audit")
  expect catalog.feed_at(hour(9), :press) == ""

  catalog.reschedule("audit", hours(9, 9), hour(9))
  expect catalog.feed_at(hour(9), :press) == "audit budget"
}

test "a time may be exactly one hour back" {
  var catalog = Catalog()
  just_over = hour(8) - each(1us, 1ms)
  release = each(Times { public: just_over }, Times { press: just_over, public: hour(12) })
  expect catalog.submit(Draft { ..budget(), release }, hour(9)) fails :past
  expect catalog.submit(Draft { ..budget(), release: hours(none, 8) }, hour(9)) == 1
}

test "an old time is new for the press unless it's the one that the press was due at" {
  var catalog = Catalog()
  add_untranslated(edit catalog, "budget", hours(8, 10))
  expect catalog.reschedule("budget", hours(none, 10), hour(15)) fails :past

  add_untranslated(edit catalog, "notice", hours(none, 10))
  catalog.reschedule("notice", hours(10, 16), hour(15))
}

test "long after the press got a document, its time may be repeated or left out, but not moved" {
  var catalog = Catalog()
  add(edit catalog, "budget", hours(8, 20))
  catalog.release_due(hour(8))
  expect catalog.reschedule("budget", hours(7, 20), hour(15)) fails :released
  expect catalog.reschedule("budget", hours(8, 13), hour(15)) fails :past
  catalog.reschedule("budget", hours(each(none, 8), 14), hour(15))
}

test "a withdrawn document can't come back with the old times that it lost" {
  var catalog = Catalog()
  add(edit catalog, "budget", hours(8, 10))
  catalog.withdraw("budget")
  expect catalog.reschedule("budget", hours(8, 10), hour(15)) fails :past
}

test "a document's room is set aside when it's submitted, whatever staff then do with it" {
  var catalog = Catalog()
  _ = catalog.submit(budget(), hour(0))
  needed = catalog.memory_needed()
  for language in ["de", "fr"] { catalog.translate("budget", 1, words(language)) }
  catalog.withdraw("budget")
  expect catalog.memory_needed() == needed
  catalog.reschedule("budget", hours(1, 1), hour(0))
  expect catalog.memory_needed() == needed

  catalog.release_due(hour(1))
  expect catalog.memory_needed() * 3 + release_overhead == needed
}

test "optional languages and notices take more room" {
  var catalog = Catalog()
  add(edit catalog, "budget", hours(1, 9))
  plain = catalog.memory_needed()
  catalog.translate("budget", 1, words("rm"))
  catalog.release_due(hour(1))
  translated = catalog.memory_needed()
  catalog.release_due(hour(2), moved: ["budget"])
  expect plain < translated < catalog.memory_needed()
}

test "the largest document is within `max_footprint`" {
  cites: document.Citations = List.filled_by(64, number => number.zero_pad(64))
  draft = Draft {
    id: cites[0],
    release: Times {},
    languages: List.filled_by(16, number => number.zero_pad(35)),
    cites,
    corrects: cites[1],
  }

  expect document_footprint(draft.id, Document(draft, 1)) <= max_footprint
}
