// Compares the catalog and its reports with a slow, plain model, which is written from the spec's
// words and calls none of the code that it checks.
import json
import ./audience { Audience }
import ./catalog { Catalog }
import ./document { Draft }
import ./moves
import ./report
import ./samples { hour, hours, words }
import ./view { View }

// With so few of each, random steps often meet, and make rings.
pub type Name = a | b | c | d
pub type Tongue = de | fr
pub type Delay = Int where 0 <= it <= 2

// It's counted from `back` hours ago. The public's time is `lead` hours after the press's, or after
// that start if the press has none.
pub data Plan { press: Delay?, lead: Delay?, back: Delay = 0 }

pub type Step =
  | submit(name: Name, plan: Plan, needs_french: Bool, cites: (Name, Name))
  | correct(name: Name, plan: Plan, needs_french: Bool, cites: (Name, Name))  // the first of them
  | translate(name: Name, tongue: Tongue)
  | reschedule(name: Name, plan: Plan)
  | withdraw(name: Name)
  | wait_an_hour

pub fn Step.original(self) -> Name? {
  if self is :correct(_, _, _, cites) { cites.0 } else { none }
}

fn Step.edited(self) -> Name? {
  match self {
    :submit(name, _, _, _) | :correct(name, _, _, _) => name
    :translate(name, _) | :reschedule(name, _) | :withdraw(name) => name
    :wait_an_hour => none
  }
}

// Follows each submission with its German. That's a step of its own, since each request can cause
// notices.
pub fn with_german(steps: [Step]) -> List<Step> {
  var all = List<Step>()
  for step in steps {
    all.push(step)
    if step is :submit(name, _, _, _) | :correct(name, _, _, _) { all.push(:translate(name, :de)) }
  }

  all
}

pub data Entry {
  press: Int?,
  public: Int?,
  needs_french: Bool,
  has_german: Bool = false,
  has_french: Bool = false,
  is_withdrawn: Bool = false,
  cites: List<Name>,
  corrects: Name?,
  revision: Int,
}

pub data Embargo { embargoed: Bool, withdrawn: Bool, public_at: Int? }

pub data Model {
  now: Int = 0,
  entries: Map<Name, Entry> = Map(),
  sent: Map<(Audience, Name), (Int, Int)> = Map(),  // each one's release number and hour
  release_counts: Map<Audience, Int> = Map(),
  release_hours: Map<(Audience, Int), Int> = Map(),
  told: Map<Name, Embargo> = Map(),  // how each of the press's documents stood after the last step
  notices: Map<(Audience, Int), List<Name>> = Map(),
}

// A document can go if its time has come, it's translated, and all that it cites can go too. So
// must each of its corrections that isn't withdrawn.
fn Model.can_go(self, audience: Audience, name: Name, path: [Name]) -> Bool {
  if @sent.has((audience, name)) or path.has(name) { return true }
  entry = @entries.get(name) else return false
  is_public_time = entry.public is some(public) and public <= @now
  is_press_time = entry.press is some(press) and press <= @now
  (is_public_time or (audience is :press and is_press_time))
    and entry.has_german
    and (entry.has_french or not entry.needs_french)
    and entry.cites.all(cited => @can_go(audience, cited, path + [name]))
    and @live_corrections(name).all(correction => @can_go(audience, correction, path + [name]))
}

pub fn Model.live_corrections(self, original: Name) -> List<Name> {
  Name.all.filter(name => {
    @entries.get(name) is some(entry) and entry.corrects == original and not entry.is_withdrawn
  })
}

pub fn Model.release(edit self) {
  number = @latest(:press) + 1
  @send_documents()
  for name in Name.all.filter(name => @sent.has((:press, name))) {
    embargo = @embargo(name)
    if @told.get(name) is some(told) and told != embargo {
      @add_release(:press, number)
      @notices.get_or_insert((:press, number), []).push(name)
    }

    @told[name] = embargo
  }
}

pub fn Model.embargo(self, name: Name) -> Embargo {
  embargoed = not @sent.has((:public, name))
  public_at = if embargoed { @future().sent.get((:public, name)).map(sent => sent.1) } else { none }
  Embargo { embargoed, withdrawn: @entries[name].is_withdrawn, public_at }
}

// Those of its citations and corrections that the press has, and that the public would get after
// its own time, or never.
pub fn Model.waits_for(self, name: Name) -> List<Name> {
  if @sent.has((:public, name)) { return [] }
  (entry, future) = (@entries[name], @future())
  Name.all.filter(other => {
    is_needed = entry.cites.has(other) or @live_corrections(name).has(other)
    if other == name or not is_needed or not @sent.has((:press, other)) { return false }
    (_, at) = future.sent.get((:public, other)) else return true
    entry.public is some(due) and at > due and not @sent.has((:public, other))
  })
}

pub fn Model.latest(self, audience: Audience) -> Int { @release_counts.get(audience) else 0 }

fn Model.add_release(edit self, audience: Audience, number: Int) {
  @release_counts[audience] = number
  @release_hours[(audience, number)] = @now
}

fn Model.send_documents(edit self) {
  for audience in Audience.all {
    going = Name.all.filter(name => not @sent.has((audience, name)) and @can_go(audience, name, []))
    if not going.is_empty() { @add_release(audience, @latest(audience) + 1) }
    for name in going { @sent[(audience, name)] = (@release_counts[audience], @now) }
  }
}

// What would happen if staff did nothing more.
pub fn Model.future(self) -> Model {
  var future = copy self
  for _ in 0..4 {
    future.now += 1
    future.send_documents()
  }

  future
}

// Returns whether the step is allowed.
pub fn Model.apply(edit self, step: Step) -> Bool {
  match step {
    :submit(name, plan, needs_french, cites) | :correct(name, plan, needs_french, cites) => {
      if @sent.has((:press, name)) { return false }
      (press, public) = plan.hours_from(@now)
      if @is_too_early(name, press, public) { return false }
      if step.original() is some(original) {
        if not @sent.has((:press, original)) { return false }
        if @entries[original].needs_french and not needs_french { return false }
      }

      @entries[name] = Entry {
        press,
        public,
        needs_french,
        cites: [cites.0, cites.1],
        corrects: step.original(),
        revision: (@entries.get(name)?.revision else 0) + 1,
      }
    }
    :translate(name, tongue) => {
      if @sent.has((:press, name)) or not @entries.has(name) { return false }
      if tongue is :fr {
        @entries[name].has_french = true
      } else {
        @entries[name].has_german = true
      }
    }
    :reschedule(name, plan) => {
      (press, public) = plan.hours_from(@now)
      return @set_times(name, press, public)
    }
    :withdraw(name) => {
      if not @set_times(name, none, none) { return false }
      @entries[name].is_withdrawn = true
    }
    :wait_an_hour => @now += 1
  }

  true
}

fn Model.set_times(edit self, name: Name, wanted_press: Int?, public: Int?) -> Bool {
  if @sent.has((:public, name)) or not @entries.has(name) { return false }
  var press = wanted_press
  if @sent.has((:press, name)) and @press_due(name) is some(due) {
    if (wanted_press else due) != due or (public else due) < due { return false }
    press = due
  }

  if @is_too_early(name, press, public) { return false }
  @entries[name].press = press
  @entries[name].public = public
  @entries[name].is_withdrawn = false
  true
}

fn Model.press_due(self, name: Name) -> Int? {
  entry = try @entries.get(name)
  entry.press else entry.public
}

// A time that's more than one hour back has to be one that the document has for that audience.
fn Model.is_too_early(self, name: Name, press: Int?, public: Int?) -> Bool {
  ((press else public) is some(first) and first < @now - 1 and @press_due(name) != first)
    or (public is some(second) and second < @now - 1 and @entries.get(name)?.public != second)
}

pub fn Plan.hours_from(self, now: Int) -> (Int?, Int?) {
  start = now - @back
  (@press.map(delay => start + delay), @lead.map(lead => start + (@press else 0) + lead))
}

fn apply(edit catalog: Catalog, step: Step, now: Int) {
  match step {
    :submit(name, plan, needs_french, cites) | :correct(name, plan, needs_french, cites) => {
      (press, public) = plan.hours_from(now)
      draft = Draft {
        id: name.name,
        release: hours(press, public),
        languages: if needs_french { ["de", "fr"] } else { ["de"] },
        cites: [cites.0.name, cites.1.name],
        corrects: step.original()?.name,
        replaces: catalog.documents.get(name.name)?.revision,
      }

      _ = catalog.submit(draft, hour(now))
    }
    :translate(name, tongue) =>
      catalog.translate(name.name, catalog.document(name.name).revision, words(tongue.name))
    :reschedule(name, plan) => {
      (press, public) = plan.hours_from(now)
      catalog.reschedule(name.name, hours(press, public), hour(now))
    }
    :withdraw(name) => catalog.withdraw(name.name)
    :wait_an_hour => {}
  }
}

fn is_accepted(edit catalog: Catalog, step: Step, now: Int) -> Bool {
  apply(edit catalog, step, now) catch _ { return false }
  true
}

// Each report has to say what would really happen if staff did nothing more, and give a reason
// exactly when the document wouldn't go at its own time.
fn expect_true_reports(catalog: Catalog, model: Model) {
  future = model.future()
  for name in model.entries.keys() {
    entry = report.explain(catalog, name.name, hour(model.now)).report(0)
    for audience in Audience.all {
      standing = if audience is :press { entry.press } else { entry.public }
      expect standing.at == future.sent.get((audience, name)).map(sent => hour(sent.1))
      is_on_time = standing.at is not none and standing.at == standing.due
      expect standing.holds.is_empty() == (is_on_time or model.sent.has((audience, name)))
    }
  }
}

// A journalist is told the ids in a document's holds for the public, apart from those they don't
// have.
fn expect_true_waits(catalog: Catalog, model: Model) {
  future = model.future()
  briefed = Name.all.filter(name => model.sent.has((:press, name)))
  for name in briefed {
    holds = json.encode(report.Survey(catalog, [name.name], hour(model.now)).report(0).public.holds)
    awaited = briefed.filter(other => holds.contains(`"id":` + json.quote(other.name)))
    expect View(catalog, :press).waits_for(name.name).join(" ")
      == awaited.map(other => other.name).join(" ")

    // Whatever reports say, the document then misses its own time, and doesn't go before the other.
    (_, at) = future.sent.get((:public, name)) else continue
    for other in awaited {
      expect at != model.entries[name].public
      expect future.sent.get((:public, other)) is some((_, theirs)) and model.now < theirs <= at
    }
  }
}

fn expect_agreement(steps: [Step]) {
  var catalog = Catalog(), model = Model {}
  for step in with_german(steps) {
    before = copy catalog
    expect is_accepted(edit catalog, step, model.now) == model.apply(step)
    moved = step.edited().map(name => moves.moved_by_edit(before, catalog, name.name)) else []
    catalog.release_due(hour(model.now), moved)
    model.release()

    for audience in Audience.all {
      latest = model.latest(audience)
      expect catalog.latest_release(audience) == latest
      expect catalog.noticed(audience, latest).join(" ")
        == (model.notices.get((audience, latest)) else []).map(name => name.name).join(" ")

      for name in Name.all {
        sent = model.sent.get((audience, name))
        expect catalog.is_released(name.name, audience) == (sent is not none)
        (number, at) = sent else continue
        release = catalog.release(audience, number) else panic("a release is missing")
        expect release.at == hour(at) and release.documents.has(name.name)
      }
    }

    expect_true_reports(catalog, model)
    expect_true_waits(catalog, model)
  }
}

test "releases and reports agree with the model" (steps: List<Step>) { expect_agreement(steps) }

// Few random steps would correct anything. After these, the press has `a`, and `b` which cites it.
// The correction `c` holds both back from the public, and waits for `d` to be submitted.
pub const correction_opening: List<Step> = [
  :submit(:a, Plan { press: 0, lead: 1 }, false, (:a, :a)),
  :submit(:b, Plan { press: 0, lead: 2 }, false, (:a, :a)),
  :correct(:c, Plan { press: 0, lead: 1 }, false, (:a, :d)),
]

test "they also agree once there's something to correct" (steps: List<Step>) {
  expect_agreement(correction_opening[..each(1..=3)] + steps)
}
