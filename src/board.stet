// The commands with which staff see what is holding documents up.
import tasks
import server/listener { Connection }
import server/store
import ./caller { Staff }
import ./names { DocumentId }
import ./protocol { Message }
import ./report { Report }
import ./state { database }

// A watcher waits this long after a change, so that a burst of them costs one new forecast.
const gathering_time = 250ms

pub fn status(_member: Staff, edit connection: Connection, id: DocumentId) -> Message {
  now = Clock.now()
  reports = store.read_state(database.state(), state => report.explain(state.catalog, id, now))
  send_reports(edit connection, reports)
  :end
}

pub fn pending(_member: Staff, edit connection: Connection) -> Message {
  send_reports(edit connection, pending_reports(also: []))
  :end
}

// Reports on each pending document, and again whenever its report changes, until the client sends
// anything. A document's last report says that it was published or withdrawn.
pub fn watch(_member: Staff, edit connection: Connection) -> Message {
  var shown = Map<DocumentId, Report>(), is_first = true
  loop {
    round = database.state().catalog.timer.round()
    reports = pending_reports(also: shown.keys())
    changed = reports.filter(entry => shown.get(entry.id) != entry)
    send_reports(edit connection, changed)
    if is_first or not changed.is_empty() { connection.send(Message.end.line()) }
    shown = Map.of(reports.filter(entry => entry.stage is :pending), entry => (entry.id, entry))
    is_first = false

    connection.mark_idle()
    news = database.watch(state => state.catalog.timer.round() != round)
    if connection.wait_for_input_or(news.key, forever, () => news.is_due()) is :input {
      return :stopped
    }

    if tasks.sleep(gathering_time) is not :woke { return :stopped }
  }
}

fn pending_reports(also: [DocumentId]) -> List<Report> {
  now = Clock.now()
  store.read_state(database.state(), state => {
    report.reports(state.catalog, Set.of(state.catalog.pending() + also).keys(), now)
  })
}

fn send_reports(edit connection: Connection, reports: [Report]) {
  for entry in reports { connection.send(Message.report(entry).line()) }
}
