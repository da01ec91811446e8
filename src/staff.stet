// What staff can do. Each command takes a `Staff`, which only a valid token gives. A change is
// answered once it's on disk.
import net
import server/auth_throttle
import server/config
import server/rules
import ./document { Draft }
import ./protocol { Message }
import ./rejection { Rejection }
import ./state { database }

pub type Staff { pub readonly name: Text }

pub fn sign_in(socket: net.Conn, token: Str, tokens: config.Tokens) -> Staff {
  match auth_throttle.verify_token_text(socket, token, tokens) {
    :valid(name) => Staff { name }
    :invalid => fail Rejection.bad_token
    :try_later => fail Rejection.try_later
  }
}

pub fn Staff.submit(self, draft: Draft) -> Message {
  database.change(rules.no_caller(), (state, tx) => {
    state.catalog.submit(draft)
    tx.log_after_commit("{@name} submitted {draft.id}")
  })

  :ok
}
