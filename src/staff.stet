// The commands with which staff change things. Each is answered once its change is on disk.
import codec
import server/rules
import server/saved_state
import ./accreditation { Accreditation }
import ./audience { Times }
import ./caller { Staff }
import ./catalog { Catalog }
import ./document { Draft }
import ./memory
import ./moves
import ./names { DocumentId, JournalistName }
import ./protocol { Accredit, Accredited, Journalist, Journalists, Message, Submitted, Translate }
import ./rejection { Rejection }
import ./state { database, State }
import ./translation { Translation }

// ## Documents

pub fn submit(member: Staff, draft: Draft) -> Message {
  revision = edit_unless_store_is_full(member, draft.id, "submitted {draft.id}", (catalog, _) => {
    catalog.submit(draft, Clock.now())
  })

  :submitted(Submitted { revision })
}

pub fn translate(member: Staff, request: Translate) -> Message {
  Translate { id, revision, language, title, body } = request
  edit_unless_store_is_full(member, id, "translated {id} into {language}", (catalog, _) => {
    catalog.translate(id, revision, Translation { language, title, body })
  })

  :ok
}

// The two commands that can stop a release have to work whenever one could happen. So they skip the
// check for a full store, and may use the reserve for a full disk or the runtime's limit.
pub fn reschedule(member: Staff, id: DocumentId, times: Times) -> Message {
  edit_catalog(member, id, "rescheduled {id}", (catalog, tx) => {
    tx.allow_when_full()
    catalog.reschedule(id, times, Clock.now())
  })

  :ok
}

pub fn withdraw(member: Staff, id: DocumentId) -> Message {
  edit_catalog(member, id, "withdrew {id}", (catalog, tx) => {
    tx.allow_when_full()
    catalog.withdraw(id)
  })

  :ok
}

// ## Journalists

pub fn accredit(member: Staff, request: Accredit) -> Message {
  Accredit { name, until } = request
  token = codec.hex(Random.bytes(16))
  change(member, "accredited {name} until {until}", (state, tx) => {
    state.register.accredit(accreditation.hash_token(token), Accreditation { name, until }, tx.now)
  })

  :accredited(Accredited { token })
}

pub fn revoke(member: Staff, name: JournalistName) -> Message {
  change(member, "revoked {name}", (state, tx) => {
    tx.allow_when_full()
    state.register.revoke(name)
  })

  :ok
}

pub fn list_journalists(_member: Staff) -> Message {
  accredited = database.state().register.list(Clock.now())
  journalists = accredited.map(row => Journalist { name: row.name, until: row.until })
  :journalists(Journalists { journalists })
}

// ## Saving

// Refuses an edit if the catalog would then need more memory than it has room for. One that needs
// no more than before is made even if the store is over its limit.
fn edit_unless_store_is_full<T: Copy + Owned>(
  member: Staff,
  id: DocumentId,
  action: LogLine,
  apply: saved_state.Edit<Catalog, T, Rejection>,
) -> T {
  room = memory.room_for_catalog()
  edit_catalog(member, id, action, (catalog, tx) => {
    allowed = max(room, catalog.memory_needed())
    outcome = apply(edit catalog, edit tx)
    if catalog.memory_needed() > allowed {
      Log.line("the store is full, so {id} was refused. Raise STET_MEMORY")
      fail Rejection.try_later
    }

    outcome
  })
}

// Edits one document. The same change releases whatever that sets free, and saves the notices.
fn edit_catalog<T: Copy + Owned>(
  member: Staff,
  id: DocumentId,
  action: LogLine,
  apply: saved_state.Edit<Catalog, T, Rejection>,
) -> T {
  change(member, action, (state, tx) => {
    before = copy state.catalog
    outcome = apply(edit state.catalog, edit tx)
    state.release_due(moves.moved_by_edit(before, state.catalog, id))
    outcome
  })
}

// Saves a change, and logs who made it.
fn change<T: Copy + Owned>(
  member: Staff,
  action: LogLine,
  apply: saved_state.Edit<State, T, Rejection>,
) -> T {
  database.change(rules.no_caller(), (state, tx) => {
    tx.log_after_commit("staff member {member.name} {action}")
    apply(edit state, edit tx)
  })
}
