// Guards each write to a reader, so that nothing of the press's is sent once a journalist's
// accreditation has ended. It knows nothing of what the bytes say.
part of delivery

pub fn Reader.is_admitted(self) -> Bool {
  // The answer is the register's about this reader, and both it and the clock are read afresh.
  claim last Register.admits(register, @audience, @token, now) returned answer
    and result == answer
    and last Clock.now returned now
    and last saved_state.Database<State>.state returned current
    and identical(register, current.register)

  database.state().register.admits(@audience, @token, Clock.now())
}

// A write can wait a long time for room. If the accreditation ends meanwhile, the write fails, and
// the listener resets the connection, which also drops what's queued on this machine.
fn Reader.write_while_admitted(self, edit connection: Connection, output: Str, starts_line: Bool) {
  claim never uses Connection.send except [Reader.write_in_pieces]
  claim before Reader.write_in_pieces(reader, _, written, _) {
    reader == self and written == output
  }

  claim if succeeds { Reader.write_in_pieces returned _ }

  if @audience is :public {
    return @write_in_pieces(edit connection, output, starts_line)
  }

  tasks.cancel_when(
    () => @write_in_pieces(edit connection, output, starts_line),
    () => @wait_until_turned_away(),
  )
}

fn Reader.write_in_pieces(self, edit connection: Connection, output: Str, starts_line: Bool) {
  // **Sending.** Each write follows a check that passed, and that was made after the write before.
  claim before Connection.send { last Reader.is_admitted(self) returned true }
  claim before Connection.send {
    after Connection.flush returned _ { Reader.is_admitted called }
  }

  // Nothing waits between a check and its write, and no write is held back to go with a later one.
  claim never uses tasks except [Connection.send, Connection.flush, saved_state.Store.state]
  claim before Connection.send(_, piece) { piece.size <= 16 << 10 }
  claim before Connection.send {
    after Connection.send returned _ { Connection.flush called }
  }

  claim after Connection.send returned _ { Connection.flush called }

  // A reader who is turned away between two lines can be told why.
  claim if fails and starts_line and Connection.send never called { fails Rejection.not_accredited }
  claim if not starts_line { never fails Rejection.not_accredited }

  for start in 0..output.size by piece_size {
    if not @is_admitted() {
      if starts_line and start == 0 { fail Rejection.not_accredited }
      fail EndReason.aborted  // A refusal can't go in the middle of a line.
    }

    connection.send(output.bytes[start..].first_items(piece_size))
    connection.flush()  // Otherwise the piece could be held back, and sent long after its check.
  }
}

fn Reader.wait_until_turned_away(self) {
  while @is_admitted() and not tasks.is_canceled() {
    now = Clock.now()
    news = database.watch(state => not state.register.admits(@audience, @token, now)) catch _ {
      return  // A write that can't be watched doesn't go on.
    }

    _ = news.key.wait_until(@time_left(now), () => news.is_due())
  }
}

fn Reader.time_left(self, now: Moment) -> Duration {
  if @audience is :public { return forever }
  found = database.state().register.find(@token else return 0s, now) else return 0s
  found.until - now
}
