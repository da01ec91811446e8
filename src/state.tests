// These tests break each rule in `State.rules` on purpose. No command can do that, so they compare
// two states that were built apart.
import ./document { Draft }
import ./samples { add, hour, hours, words }
import ./translation { Title, Translation }

fn is_allowed(before: State, after: State, now: Moment = hour(9)) -> Bool {
  var tx = saved_state.fake_tx("", now)
  saved_state.run_rules(before, after, edit tx)
  tx.broken_rule is none
}

// A state whose one document is due at 8, and was first looked at at `now`.
fn state_at(now: Moment, title: Title = "Budget") -> State {
  var state = State {}
  add(edit state.catalog, "budget", hours(8, 8))
  state.catalog.translate("budget", 1, Translation { ..words("de"), title })
  state.catalog.release_due(now)
  state
}

test "a release can't be undone or made again" {
  expect is_allowed(state_at(hour(7)), state_at(hour(8)))
  expect not is_allowed(state_at(hour(8)), state_at(hour(7)))
  expect not is_allowed(state_at(hour(8)), state_at(hour(9)))
  expect not is_allowed(state_at(hour(8)), State {})
}

test "a title can change only until it's released" {
  expect is_allowed(state_at(hour(7)), state_at(hour(7), "Deficit"))
  expect not is_allowed(state_at(hour(8)), state_at(hour(8), "Deficit"))
}

test "a document can't be numbered before what it cites" {
  var summary =
    Document(Draft { id: "summary", release: hours(8, 8), languages: ["de"], cites: ["budget"] }, 1)
  summary.add_translation(1, "de")
  number = each(0..3)
  summary.release(:press, document.Receipt { number, at: hour(8) })
  expect follows_citations(state_at(hour(8)).catalog.documents, summary, :press) == (number >= 1)
  expect not follows_citations(state_at(hour(7)).catalog.documents, summary, :press)
}

test "a release can't be given another document" {
  var larger = state_at(hour(7))
  add(edit larger.catalog, "tax", hours(8, 8))
  larger.catalog.release_due(hour(8))
  expect is_allowed(state_at(hour(7)), larger)
  expect not is_allowed(state_at(hour(8)), larger)
}

test "a document's citations can change only until it's released" {
  var citing = State {}
  add(edit citing.catalog, "budget", hours(8, 8), ["budget"])
  citing.catalog.translate("budget", 1, Translation { ..words("de"), title: "Budget" })
  citing.catalog.release_due(hour(8))
  expect is_allowed(state_at(hour(7)), citing)
  expect not is_allowed(state_at(hour(8)), citing)
}

test "a document can keep a time that's long past, but can't be given one" {
  expect is_allowed(State {}, state_at(hour(7)), hour(9) + 1m)
  expect not is_allowed(State {}, state_at(hour(7)), hour(9) + 1m + 1ms)
  expect is_allowed(state_at(hour(7)), state_at(hour(99)), hour(99))

  var other = State {}
  add(edit other.catalog, "budget", each(hours(7, 8), hours(8, 9)))
  expect not is_allowed(other, state_at(hour(7)), hour(99))
}

test "a release can't be given a notice afterwards" {
  var quiet = State {}
  add(edit quiet.catalog, "budget", hours(8, 12))
  add(edit quiet.catalog, "tax", hours(9, 12))
  quiet.catalog.release_due(hour(8))
  earlier = copy quiet
  var noticed = copy quiet
  quiet.catalog.release_due(hour(9))
  noticed.catalog.release_due(hour(9), moved: ["budget"])
  expect is_allowed(earlier, noticed) and not is_allowed(quiet, noticed)
}
