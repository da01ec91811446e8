// Helpers for the tests that run the real main on a simulated network, disk and clock.
import json
import time
import server/scenarios { write_bytes }
import ./audience { Audience, Times }
import ./document { Citations, Draft }
import ./main
import ./names { DocumentId }
import ./protocol { Follow, Get, Message, OneDocument, Request, Reschedule }
import ./report { Standing }

pub const ok = `{"type":"ok"}`
pub const submit_budget = `{"type":"submit","id":"budget","release":{},"languages":["de"]}`
const staff_token = "0123456789abcdef0123456789abcdef"

pub const settings: List<Text> = [
  "--listen",
  "127.0.0.1:8090",
  "NO_TLS=1",
  "STAFF_TOKENS=anna:{staff_token}",
]

// Starts the broker, and signs in the connection "staff".
pub fn with_broker(scenario: fn()) {
  scenarios.run(main.main, settings: settings, () => {
    sign_in_staff("staff")
    scenario()
  })
}

// Kills the broker, starts it again on the same disk, and signs "staff" back in.
pub fn kill_and_restart() {
  scenarios.close("staff")
  scenarios.kill()
  scenarios.start([])
  sign_in_staff("staff")
}

// Sends a request on the named connection, which stays open, and returns the lines that come back.
pub fn send(connection: Str, request: Str) -> Text {
  write_bytes(connection, "{request}\n", 10s).bytes().utf8_lossy().trim_end()
}

// Returns a text field of a message, or "" if it has none.
pub fn field(line: Str, name: Str) -> Text {
  message = json.parse(line) catch _ { return "" }
  message.at(name).as_text() else ""
}

pub fn error_code(connection: Str, request: Str) -> Text {
  field(send(connection, request), "code")
}

pub fn sign_in(connection: Str, token: Str) -> Text {
  send(connection, json.object().put("type", "sign_in").put("token", token).finish())
}

pub fn sign_in_staff(connection: Str) {
  expect sign_in(connection, staff_token) == `{"type":"signed_in","name":"anna","role":"staff"}`
}

pub fn translate_request(id: Str, language: Str) -> Text {
  json.object()
    .put("type", "translate")
    .put("id", id)
    .put("revision", 1)
    .put("language", language)
    .put("title", "title of {id} in {language}")
    .put("body", "body of {id} in {language}")
    .finish()
}

pub fn translate(id: Str, language: Str) {
  expect send("staff", translate_request(id, language)) == ok
}

pub fn translate_as(id: Str, language: Str, body: Str) {
  request = translate_request(id, language).replace("body of {id} in {language}", body)
  expect send("staff", request) == ok
}

pub fn time_in(delay: Duration) -> Text { time.format(Clock.now() + delay) }

// A time such as "09:00", in UTC, for the tests that set the clock.
pub fn today(time_of_day: Str) -> Moment {
  time.parse("2027-01-08T{time_of_day}:00Z") else panic("that isn't a time of day")
}

pub fn set_clock(now: Moment) { scenarios.move_clock(now - Clock.now()) }

// Returns the journalist's token.
pub fn accredit(name: Str, period: Duration) -> Text {
  request = json.object().put("type", "accredit").put("name", name).put("until", time_in(period))
  field(send("staff", request.finish()), "token")
}

// Accredits a journalist, and signs them in on a connection with their name.
pub fn sign_in_journalist(name: Str, period: Duration = 1h) {
  expect field(sign_in(name, accredit(name, period)), "role") == "journalist"
}

pub fn revoke(name: Str) {
  expect send("staff", json.object().put("type", "revoke").put("name", name).finish()) == ok
}

pub fn ask(connection: Str, request: Request) -> Text { send(connection, json.encode(request)) }

pub fn times_in(press: Duration?, public: Duration?) -> Times {
  now = Clock.now()
  Times { press: press.map(delay => now + delay), public: public.map(delay => now + delay) }
}

// A document that needs German and French, with its times counted from now.
pub fn draft_in(
  id: DocumentId,
  press: Duration?,
  public: Duration?,
  cites: Citations = [],
) -> Draft {
  Draft { id, release: times_in(press, public), languages: ["de", "fr"], cites }
}

// Each `try_` helper returns its reply's outline, such as "ok" or "past". Its plain twin expects
// the request to be accepted.
pub fn try_submit(wanted: Draft, connection: Str = "staff") -> Text {
  outline(ask(connection, :submit(wanted)))
}

pub fn submit(wanted: Draft) {
  revision = (wanted.replaces else 0) + 1
  expect ask("staff", :submit(wanted)) == `{"type":"submitted","revision":` + "{revision}}"
}

// Submits a new document, and each of its required translations.
pub fn announce(wanted: Draft) {
  submit(wanted)
  for language in wanted.languages { translate(wanted.id, language) }
}

pub fn try_reschedule(id: DocumentId, release: Times) -> Text {
  outline(ask("staff", :reschedule(Reschedule { id, release })))
}

pub fn reschedule(id: DocumentId, release: Times) {
  expect ask("staff", :reschedule(Reschedule { id, release })) == ok
}

pub fn try_withdraw(id: DocumentId, connection: Str = "staff") -> Text {
  outline(ask(connection, :withdraw(OneDocument { id })))
}

pub fn withdraw(id: DocumentId) { expect ask("staff", :withdraw(OneDocument { id })) == ok }

pub fn status(id: DocumentId) -> Text { ask("staff", :status(OneDocument { id })) }

// Shortens each message to one word, as in "#1 budget de fr end". A notice is "~budget".
pub fn outline(lines: Str) -> Text { lines.lines().map(line => word_for(line)).join(" ") }

fn word_for(line: Str) -> Text {
  match json.try_decode<Message>(line) else return "cut-off" {
    :release(heading) => "#{heading.number}"
    :document(heading) => heading.id
    :text(translation) => translation.language
    :notice(notice) => "~{notice.id}"
    :report(entry) => "{entry.id}:{standing_word(entry.press)},{standing_word(entry.public)}"
    :error(problem) => problem.code
    else => field(line, "type")
  }
}

fn standing_word(standing: Standing) -> Text {
  standing.state.name + (if standing.overdue { "!" } else { "" })
}

// Returns what arrives within a second.
pub fn listen(connection: Str) -> Text { write_bytes(connection, "", 1s).bytes().utf8_lossy() }

pub fn receive(connection: Str) -> Text { outline(listen(connection)) }

pub fn follow(connection: Str, audience: Audience, after: Size = 0) -> Text {
  outline(ask(connection, :follow(Follow { audience, after })))
}

pub fn get(connection: Str, audience: Audience, id: DocumentId) -> Text {
  ask(connection, :get(Get { audience, id }))
}
