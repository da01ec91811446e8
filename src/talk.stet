// Handles one connection: it reads each line, parses it, and sends the reply.
import error
import json
import net
import server/config
import server/listener { Connection, EndReason }
import ./board
import ./caller { Caller }
import ./protocol { Message, Problem, Request }
import ./rejection { Rejection }
import ./seats { Section, Visitor }
import ./staff

// Only staff send documents, so nobody else can make the broker hold a long line.
const max_staff_line_size = 4 << 20
const max_reader_line_size = 4 << 10

// This only sets how many connections there can be, since the listener shares out half of the
// memory limit by it: one for each 2 MiB. A reader holds far less, and memory.stet has the room for
// that.
const memory_per_connection = 1 << 20

pub const options: listener.Options = listener.Options {
  idle_timeout: 5m,
  request_read_timeout: 1m,
  shutdown_timeout: 4s,
  files_per_connection: 0,
  memory_per_connection,
}

fn max_line_size(caller: Caller) -> Int {
  if caller is :staff(_) { max_staff_line_size } else { max_reader_line_size }
}

pub fn handle_connection(edit connection: Connection, staff_tokens: config.Tokens) {
  var caller = Caller.anonymous
  visitor = Visitor(connection.socket)
  loop {
    connection.mark_idle()  // A shutdown doesn't wait for a connection that is between requests.
    line = connection.read_line(max_line_size(caller))

    // A bad line closes the connection, since the client may be speaking some other protocol.
    request = json.decode_strict<Request>(line) catch e {
      problem = Problem { code: "bad_request", message: e.public_message() }
      return connection.send(Message.error(problem).line())
    }

    // Signing in decides where someone sits, so that request alone is served before they're seated.
    if request is not :sign_in(_) { find_seat(visitor, caller, request) }
    reply = respond(edit connection, edit caller, request, staff_tokens) catch e {
      match e {
        EndReason(reason) => fail reason
        Rejection(:bad_token) => return connection.send(protocol.refusal(:bad_token).line())
        Rejection(reason) => protocol.refusal(reason)
        error.Error(failure) => {
          Log.line("the store failed: {failure}")
          protocol.refusal(if failure.had_no_effect() { :try_later } else { :unsure })
        }
      }
    }

    if request is :sign_in(_) { find_seat(visitor, caller, request) }
    connection.send(reply.line())
    connection.flush()
  }
}

// Following the public's feed can outlast any accreditation, so it's done from a public seat.
fn find_seat(visitor: Visitor, caller: Caller, request: Request) {
  follows_public = request is :follow(feed) and feed.audience is :public
  section: Section = match caller {
    :staff(_) => :staff
    :journalist(token) if not follows_public and caller.as_reader(:press).is_admitted() =>
      :press(token)
    :journalist(_) | :anonymous => :public
  }

  if not visitor.sit(section) { fail EndReason.full }
}

fn respond(
  edit connection: Connection,
  edit caller: Caller,
  request: Request,
  staff_tokens: config.Tokens,
) -> Message {
  match request {
    :sign_in(given) => :signed_in(caller.sign_in(connection.socket, given.token, staff_tokens))
    :submit(draft) => staff.submit(caller.as_staff(), draft)
    :translate(text) => staff.translate(caller.as_staff(), text)
    :reschedule(plan) => staff.reschedule(caller.as_staff(), plan.id, plan.release)
    :withdraw(document) => staff.withdraw(caller.as_staff(), document.id)
    :status(document) => board.status(caller.as_staff(), edit connection, document.id)
    :pending => board.pending(caller.as_staff(), edit connection)
    :watch => board.watch(caller.as_staff(), edit connection)
    :accredit(journalist) => staff.accredit(caller.as_staff(), journalist)
    :revoke(journalist) => staff.revoke(caller.as_staff(), journalist.name)
    :journalists => staff.list_journalists(caller.as_staff())
    :follow(feed) => caller.as_reader(feed.audience).follow(edit connection, feed.after)
    :get(wanted) => caller.as_reader(wanted.audience).get(edit connection, wanted.id)
  }
}

// The listener calls this whenever a connection ends, unless handle_connection returned normally.
pub fn send_goodbye(socket: net.Conn, reason: EndReason) {
  match reason {
    :full => _ = Net.write(socket, protocol.refusal(:busy).line())
    :too_long => _ = Net.write(socket, protocol.refusal(:too_long).line())
    :draining | :idle | :stopped(_) | :closed | :aborted => {}
  }
}
