// The commands with which staff see what is holding documents up.
import server/listener { Connection }
import server/store
import ./caller { Staff }
import ./names { DocumentId }
import ./protocol { Message }
import ./report { Report }
import ./state { database }

pub fn status(_member: Staff, edit connection: Connection, id: DocumentId) -> Message {
  now = Clock.now()
  reports = store.read_state(database.state(), state => report.explain(state.catalog, id, now))
  send_reports(edit connection, reports)
  :end
}

pub fn pending(_member: Staff, edit connection: Connection) -> Message {
  send_reports(edit connection, pending_reports())
  :end
}

fn pending_reports() -> List<Report> {
  now = Clock.now()
  store.read_state(database.state(), state => {
    report.reports(state.catalog, state.catalog.pending(), now)
  })
}

fn send_reports(edit connection: Connection, reports: [Report]) {
  for entry in reports { connection.send(Message.report(entry).line()) }
}
