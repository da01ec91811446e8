// Takes the model's steps on the running broker, and compares every line that its followers are
// sent with what the model expects.
import json
import server/scenarios { close, power_loss, start, wait }
import ./audience { Audience, Times }
import ./document { Draft }
import ./model { Delay, Embargo, Model, Name, Plan, Step }
import ./names { DocumentId, Language }
import ./protocol { DocumentHeading, Follow, Following, Message, Notice, ReleaseHeading, Translate }
import ./scene {
  accredit, ask, listen, sign_in, submit, try_reschedule, try_submit, try_withdraw, with_broker,
}
import ./translation { Translation }

with scenarios

type Steps = List<Step> where it.size <= 12

// The steps take time, so the model's hours are shortened to this. The start of the one before then
// stays within a real hour, and the start of the one before that doesn't.
const hour_length = 45m

data Calendar { start: Moment }

fn Calendar.at(self, hour: Int) -> Moment { @start + hour_length * hour }

fn Calendar.times(self, press: Int?, public: Int?) -> Times {
  Times { press: press.map(hour => @at(hour)), public: public.map(hour => @at(hour)) }
}

// The model only knows the hour of a release, so this rounds its time down to that.
fn Calendar.read(self, lines: Str) -> List<Message> {
  lines.lines().map(line => match json.decode<Message>(line) {
    :release(heading) => {
      hour = (heading.at - @start).ms().floor_div(hour_length.ms())
      Message.release(ReleaseHeading { ..heading, at: @at(hour) })
    }
    other => other
  })
}

// No two texts are alike, so one of the wrong document or revision would show.
fn wording(name: Name, revision: Int, language: Language) -> Translation {
  label = "{name.name}, revision {revision}, in {language}"
  Translation { language, title: "title of {label}", body: "body of {label}" }
}

fn translate(name: Name, revision: Int, language: Language) -> Bool {
  Translation { title, body, .. } = wording(name, revision, language)
  ask("staff", :translate(Translate { id: name.name, revision, language, title, body })) == scene.ok
}

// Returns whether the broker accepted the step.
fn take_step(step: Step, expected: Model, calendar: Calendar) -> Bool {
  match step {
    :submit(name, plan, needs_french, cites) | :correct(name, plan, needs_french, cites) => {
      (press, public) = plan.hours_from(expected.now)
      replaces = expected.entries.get(name)?.revision
      draft = Draft {
        id: name.name,
        release: calendar.times(press, public),
        languages: if needs_french { ["de", "fr"] } else { ["de"] },
        cites: [cites.0.name, cites.1.name],
        corrects: step.original()?.name,
        replaces,
      }

      try_submit(draft) == "submitted"
    }
    :translate(name, tongue) =>
      translate(name, expected.entries.get(name)?.revision else 1, tongue.name)
    :reschedule(name, plan) => {
      (press, public) = plan.hours_from(expected.now)
      try_reschedule(name.name, calendar.times(press, public)) == "ok"
    }
    :withdraw(name) => try_withdraw(name.name) == "ok"
    :wait_an_hour => {
      scene.set_clock(calendar.at(expected.now + 1) - 1m)
      wait(1m)
      scene.sign_in_staff("staff")  // Otherwise the broker would close it after five idle minutes.
      true
    }
  }
}

fn corrected_by(expected: Model, audience: Audience, original: Name) -> List<DocumentId> {
  var ids = List<DocumentId>()
  for number in 1..=expected.latest(audience) {
    for name in expected.live_corrections(original) {
      if expected.sent.get((audience, name)) is some((own, _)) and own == number {
        ids.push(name.name)
      }
    }
  }

  ids
}

fn document_lines(
  expected: Model,
  audience: Audience,
  name: Name,
  calendar: Calendar,
) -> List<Message> {
  entry = expected.entries[name]
  var cites: List<DocumentId> = entry.cites.map(cited => cited.name)
  cites.dedup()
  Embargo { embargoed, withdrawn, public_at } = expected.embargo(name)
  var lines: List<Message> = [
    :document(DocumentHeading {
      id: name.name,
      cites,
      corrects: entry.corrects?.name,
      corrected_by: corrected_by(expected, audience, name),
      embargoed,
      withdrawn,
      public_at: public_at.map(hour => calendar.at(hour)),
      waits_for: expected.waits_for(name).map(other => other.name),
    }),
    :text(wording(name, entry.revision, "de")),
  ]

  if entry.has_french { lines.push(:text(wording(name, entry.revision, "fr"))) }
  lines
}

fn notice_line(expected: Model, name: Name, calendar: Calendar) -> Message {
  Embargo { embargoed, withdrawn, public_at } = expected.embargo(name)
  :notice(Notice {
    id: name.name,
    embargoed,
    withdrawn,
    public_at: public_at.map(hour => calendar.at(hour)),
    waits_for: expected.waits_for(name).map(other => other.name),
  })
}

fn feed_lines(
  expected: Model,
  audience: Audience,
  after: Int,
  calendar: Calendar,
) -> List<Message> {
  var lines = List<Message>()
  for number in after + 1..=expected.latest(audience) {
    names = Name.all.filter(
      name => expected.sent.get((audience, name)) is some((own, _)) and own == number
    )
    hour = expected.release_hours[(audience, number)]
    lines.push(:release(ReleaseHeading { number, at: calendar.at(hour) }))
    for name in names { lines += document_lines(expected, audience, name, calendar) }
    for name in expected.notices.get((audience, number)) else [] {
      lines.push(notice_line(expected, name, calendar))
    }

    lines.push(:end)
  }

  lines
}

// Each audience's follower is on a connection with that audience's name.
fn expect_whole_feeds(expected: Model, token: Str, calendar: Calendar) {
  _ = sign_in(Audience.press.name, token)
  for audience in Audience.all {
    greeting: List<Message> = [:following(Following { latest: expected.latest(audience) })]
    expect calendar.read(ask(audience.name, :follow(Follow { audience, after: 0 })))
      == greeting + feed_lines(expected, audience, 0, calendar)
  }
}

// Few random steps would release anything from an empty catalog.
const opening: List<Step> = [
  :submit(:a, Plan { press: 1, lead: 1 }, false, (:a, :a)),
  :submit(:b, Plan { press: 0, lead: 1 }, true, (:c, :b)),
  :submit(:c, Plan { press: 0, lead: 0 }, false, (:b, :b)),
]

const closing: List<Step> = [:translate(:b, :fr), :wait_an_hour]

fn expect_modeled_feeds(steps: [Step]) {
  with_broker(() => {
    token = accredit("rita", 24h)
    calendar = Calendar { start: Clock.now() }
    var expected = Model {}
    expect_whole_feeds(expected, token, calendar)

    for step in model.with_german(steps) {
      before = copy expected
      expect take_step(step, before, calendar) == expected.apply(step)
      expected.release()
      for audience in Audience.all {
        expect calendar.read(listen(audience.name))
          == feed_lines(expected, audience, before.latest(audience), calendar)
      }
    }

    for audience in Audience.all { close(audience.name) }
    power_loss()
    start([])
    expect_whole_feeds(expected, token, calendar)
  })
}

test "followers are sent what the model expects, and again after a power loss" (steps: Steps) {
  expect_modeled_feeds(opening + steps + closing)
}

test "they are also sent what it expects once there's a correction" (steps: Steps) {
  last_citation = Step.submit(:d, Plan { press: 0, lead: 1 }, false, (:d, :d))
  expect_modeled_feeds(model.correction_opening + steps + [last_citation, :wait_an_hour])
}

test "a rewrite's notices and the release that its translation sets off are two moments" {
  rewrite = Step.submit(:c, Plan { press: 0, lead: none }, false, (:a, :b))
  expect_modeled_feeds(model.correction_opening + [rewrite])
}

data Briefing { lead: Delay?, cites: (Name, Name) }

// Each is a new public time for a document, or none to withdraw it.
type Moves = [(Name, Delay?); 4]

// Its id comes before the model's, and its text doesn't fit in the network's buffers.
fn announce_long(release: Times) {
  id = "0-long"
  submit(Draft { id, release, languages: ["de"] })
  scene.translate_as(id, "de", "x".repeat(100_000))
}

test "each line is true when it's made, whatever staff do partway through a release" (
  briefings: [Briefing; 4],
  moves: Moves,
) {
  with_broker(() => {
    token = accredit("rita", 24h)
    calendar = Calendar { start: Clock.now() }
    var expected = Model {}
    expect_whole_feeds(expected, token, calendar)
    announce_long(calendar.times(1, none))

    var steps = Name.all.map(name => {
      Briefing { lead, cites } = briefings[Int(name)]
      Step.submit(name, Plan { press: 1, lead }, false, cites)
    })

    steps.push(:wait_an_hour)
    for (name, lead) in moves {
      plan = Plan { press: none, lead }
      steps.push(if lead is none { :withdraw(name) } else { :reschedule(name, plan) })
    }

    for step in model.with_german(steps) {
      expect take_step(step, expected, calendar) == expected.apply(step)
      expected.release()
    }

    // The first three lines are the release's own and the long document's.
    lines = calendar.read(listen(Audience.press.name))[3..]
    documents = Name.all.flat_map(name => document_lines(expected, :press, name, calendar))
    expect lines == documents + [:end] + feed_lines(expected, :press, 1, calendar)
  })
}
