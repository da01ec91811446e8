// The commands with which staff see what is holding documents up.
import sha256
import tasks
import server/listener { Connection, EndReason }
import server/slots
import ./caller { Staff }
import ./memory
import ./names { DocumentId }
import ./protocol { Message }
import ./report { Survey }
import ./state { database }

// A watcher waits this long after a change, so that a burst of them costs one new forecast.
const gathering_time = 250ms

// A digest of the last line that a watcher was sent about each pending document.
type Digests = Map<DocumentId, [u8; 32]>

pub fn status(_member: Staff, edit connection: Connection, id: DocumentId) -> Message {
  survey = report.explain(database.state().catalog, id, Clock.now())
  send_reports(edit connection, survey)
  :end
}

pub fn pending(_member: Staff, edit connection: Connection) -> Message {
  send_reports(edit connection, survey_pending(also: []))
  :end
}

// Reports on each pending document, and again whenever its report changes, until the client sends
// anything. A document's last report says that it was published or withdrawn.
pub fn watch(_member: Staff, edit connection: Connection) -> Message {
  watchers = slots.Limit { name: "watchers", max_per_key: memory.max_watchers() }
  slots.try_run(watchers, "", () => keep_reporting(edit connection)) else fail EndReason.full
}

fn keep_reporting(edit connection: Connection) -> Message {
  var shown: Digests = Map(), is_first = true
  loop {
    round = database.state().catalog.timer.round()
    has_sent = send_changes(edit connection, edit shown)
    if is_first or has_sent { connection.send(Message.end.line()) }
    is_first = false

    connection.mark_idle()
    news = database.watch(state => state.catalog.timer.round() != round)
    if connection.wait_for_input_or(news.key, forever, () => news.is_due()) is :input {
      return :stopped
    }

    if tasks.sleep(gathering_time) is not :woke { return :stopped }
  }
}

// Returns whether there were any.
fn send_changes(edit connection: Connection, edit shown: Digests) -> Bool {
  survey = survey_pending(also: shown.keys().sorted())
  var has_sent = false
  for at in 0..survey.size {
    give_way()
    entry = survey.report(at)
    line = Message.report(entry).line()
    digest = sha256.sha256(line)
    if shown.get(entry.id) == digest { continue }

    if entry.stage is :pending { shown[entry.id] = digest } else { shown.swap_remove(entry.id) }
    connection.send(line)
    has_sent = true
  }

  has_sent
}

fn survey_pending(also: [DocumentId]) -> Survey {
  state = database.state()
  Survey(state.catalog, Set.of(state.catalog.pending() + also).keys(), Clock.now())
}

fn send_reports(edit connection: Connection, survey: Survey) {
  for at in 0..survey.size {
    give_way()
    connection.send(Message.report(survey.report(at)).line())
  }
}

// Making thousands of reports mustn't hold up a release.
fn give_way() {
  if not tasks.yield_now() { fail EndReason.aborted }
}
