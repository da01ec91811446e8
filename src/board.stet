// The commands with which staff see what is holding documents up.
import tasks
import server/listener { Connection, EndReason }
import server/slots
import ./caller { Staff }
import ./memory
import ./names { DocumentId }
import ./protocol { Message }
import ./report { Survey }
import ./state { database }

// A watcher waits this long after a change, so that a burst of them costs one new forecast.
const gathering_time = 250ms

pub fn status(_member: Staff, edit connection: Connection, id: DocumentId) -> Message {
  survey = report.explain(database.state().catalog, id, Clock.now())
  send_reports(edit connection, survey)
  :end
}

pub fn pending(_member: Staff, edit connection: Connection) -> Message {
  send_reports(edit connection, survey_pending())
  :end
}

// Reports on each pending document, and again whenever its report changes, until the client sends
// anything. A document's last report says that it was published or withdrawn.
pub fn watch(_member: Staff, edit connection: Connection) -> Message {
  watchers = slots.Limit { name: "watchers", max_per_key: memory.max_watchers() }
  slots.try_run(watchers, "", () => keep_reporting(edit connection)) else fail EndReason.full
}

fn keep_reporting(edit connection: Connection) -> Message {
  var round = latest_round(), shown = survey_pending()
  send_reports(edit connection, shown)
  connection.send(Message.end.line())
  loop {
    connection.mark_idle()
    news = database.watch(state => state.catalog.timer.round() != round)
    if connection.wait_for_input_or(news.key, forever, () => news.is_due()) is :input {
      return :stopped
    }

    if tasks.sleep(gathering_time) is not :woke { return :stopped }
    round = latest_round()
    current = shown.renewed(database.state().catalog, Clock.now())
    send_changes(edit connection, shown, current)
    shown = current
  }
}

fn latest_round() -> Int { database.state().catalog.timer.round() }

fn survey_pending() -> Survey {
  state = database.state()
  Survey(state.catalog, state.catalog.pending(), Clock.now())
}

fn send_reports(edit connection: Connection, survey: Survey) {
  for at in 0..survey.size {
    give_way()
    connection.send(Message.report(survey.report(at)).line())
  }
}

fn send_changes(edit connection: Connection, shown: Survey, current: Survey) {
  var has_sent = false
  for at in 0..current.size {
    give_way()
    entry = current.report(at)
    if shown.agrees_with(entry) { continue }
    connection.send(Message.report(entry).line())
    has_sent = true
  }

  if has_sent { connection.send(Message.end.line()) }
}

// Making thousands of reports mustn't hold up a release.
fn give_way() {
  if not tasks.yield_now() { fail EndReason.aborted }
}
