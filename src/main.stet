// broker --listen HOST:PORT
//
// Releases official announcements to the press and the public, each at its own time. README.md has
// the settings and the protocol.
import cli
import net
import system
import tasks
import tls { Tls }
import server/config
import server/jobs
import server/listener
import server/saved_state
import server/saved_state_disk
import ./catalog { Catalog }
import ./delivery { Reader }
import ./document { Document }
import ./memory
import ./seats { Seating, Seats }
import ./secrecy
import ./state { database, State }
import ./talk

// Only a reader's request reads a title or a body, and only the clock releases a document.
claim never uses Catalog.released_translation except [Reader.get, Reader.follow]
claim never uses Document.release except [State.release_due]

data Options is cli.Cli {
  listen: net.Address,  // where clients connect
}

fn release_on_time() {
  jobs.when_due(
    database,
    state => state.catalog.timer.times(),
    (state, tx, _) => {
      tx.allow_when_full()
      state.release_due(moved: [])
    },
  )
}

// Sending doesn't rely on this. It makes an expiry final, even if the clock is later set back.
fn remove_expired_accreditations() {
  jobs.when_due(
    database,
    state => state.register.expiries(),
    (state, _, token) => state.register.remove(token),
  )
}

// An older build, or one with more memory, may have accepted more than this one can release.
fn warn_if_store_is_over_limit() {
  excess = database.state().catalog.memory_needed() - memory.room_for_catalog()
  if excess > 0 {
    Log.line("WARNING: the store is {excess >> 10} KiB over its limit. Raise STET_MEMORY")
  }
}

fn serve(address: net.Address, identity: tls.Identity?, staff_tokens: config.Tokens) {
  has_listened = listener.serve(
    address.host,
    address.port,
    talk.options,
    port => Console.line("listening on {address.line_with_port(port)}"),
    connection => {
      if identity is some(certificate) {
        connection.start_tls(socket => Tls.accept(socket, certificate, [], none) is :secured)
      }

      talk.handle_connection(edit connection, staff_tokens)
    },
    talk.send_goodbye,
    background: () => {
      _ = tasks.all(release_on_time, remove_expired_accreditations)
    },
  )
  if not has_listened { tasks.quit(1) }
}

fn main() {
  system.private_file_modes()  // so that this machine's other users can't read what it saves
  options = cli.read<Options>("broker")
  staff_tokens = config.tokens_from_env("STAFF_TOKENS")
  identity = config.identity_from_settings("NO_TLS", "TLS_CERT", "TLS_KEY")
  seating = Seating(talk.options.effective_max_connections())
  with saved_state.Store = saved_state_disk.open(database), Seats = take seating {
    warn_if_store_is_over_limit()
    database.upkeep().run(() => serve(options.listen, identity, staff_tokens))
  }
}
