// What staff can do. Each command takes a `Staff`, which only a valid token gives. A change is
// answered once it's on disk.
import net
import server/auth_throttle
import server/config
import server/marks
import server/rules
import server/saved_state
import ./catalog { Catalog }
import ./document { Draft }
import ./protocol { Message, Submitted, Translate }
import ./rejection { Rejection }
import ./state { database, State }
import ./translation { Translation }

pub type Staff { pub readonly name: Text }

pub fn sign_in(socket: net.Conn, token: Str, tokens: config.Tokens) -> Staff {
  match auth_throttle.verify_token_text(socket, token, tokens) {
    :valid(name) => Staff { name }
    :invalid => fail Rejection.bad_token
    :try_later => fail Rejection.try_later
  }
}

pub fn Staff.submit(self, draft: Draft) -> Message {
  revision = @edit_catalog("submitted {draft.id}", catalog => catalog.submit(draft))
  :submitted(Submitted { revision })
}

pub fn Staff.translate(self, request: Translate) -> Message {
  Translate { id, revision, language, title, body } = request
  @edit_catalog("translated {id} into {language}", catalog => {
    catalog.translate(id, revision, Translation { language, title, body })
  })

  :ok
}

// Edits the catalog, and in the same change releases whatever that sets free.
fn Staff.edit_catalog<T: Copy + Owned>(
  self,
  action: LogLine,
  apply: pure fn(edit Catalog) -> T fails Rejection allowing marks.InTx,
) -> T {
  @change(action, (state, tx) => {
    outcome = apply(edit state.catalog)
    state.catalog.release_due(tx.now)
    outcome
  })
}

// Saves a change, and logs who made it.
fn Staff.change<T: Copy + Owned>(
  self,
  action: LogLine,
  apply: saved_state.Edit<State, T, Rejection>,
) -> T {
  database.change(rules.no_caller(), (state, tx) => {
    tx.log_after_commit("staff member {@name} {action}")
    apply(edit state, edit tx)
  })
}
