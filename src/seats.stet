// Shares out the listener's connections, so that neither the public nor one journalist can crowd
// out the press, and nobody can crowd out the staff who would withdraw a document or revoke a
// token.
must only panic explicitly

import net { ConnId }
import ./accreditation { TokenHash }

const max_seats_per_token = 4

pub type Section = public | press(TokenHash) | staff

pub shared port Seats = Seating { sit, leave }

// However a connection ends, dropping this frees its seat.
pub unique type Visitor { connection: ConnId } cleanup Seats.leave(connection)

pub fn Visitor.new(connection: ConnId) -> Visitor { Visitor { connection } }

// Gives up any seat that they had, and returns false if there's none for them.
pub fn Visitor.sit(self, section: Section) -> Bool { Seats.sit(@connection, section) }

pub type Seating {
  slots: Size,
  public: Set<ConnId> = Set(),
  press: Map<ConnId, TokenHash> = Map(),
  readers: Set<ConnId> = Set(),  // the public and the press
}
  claim @public.size <= @slots * 3 / 4 and @readers.size <= @slots * 7 / 8

  // No token holds more than four of the press's seats.
  claim every token: TokenHash { @press.values().count(holder => holder == token) <= 4 }

pub fn Seating.new(slots: Size) -> Seating { Seating { slots } }

// A journalist whose token has all the press's seats that it may is given one of the public's.
pub fn Seating.sit(edit self, connection: ConnId, section: Section) -> Bool {
  // Every reader who is let in is counted, and staff are never turned away.
  claim @readers.has(connection) == (result and section is not :staff)
  claim @public.has(connection) == (@readers.has(connection) and not @press.has(connection))
  claim if @press.get(connection) is some(token) { result and section == :press(token) }
  claim if section is :staff { result }
  claim @seats_others_as(old self, connection)

  // Nobody is turned away while there's a seat that they may have.
  claim if not result and @readers.size < @slots * 7 / 8 { @public.size == @slots * 3 / 4 }
  claim if section is :press(token) and not @press.has(connection) {
    @press.values().count(holder => holder == token) == 4
      or (not result and @readers.size == @slots * 7 / 8)
  }

  @leave(connection)
  if section is :staff { return true }
  if @readers.size >= @slots * 7 / 8 { return false }
  if section is :press(token) and @held_by(token) < max_seats_per_token {
    @press[connection] = token
  } else {
    if @public.size >= @slots * 3 / 4 { return false }
    @public.add(connection)
  }

  @readers.add(connection)
  true
}

pub fn Seating.leave(edit self, connection: ConnId) {
  claim not @readers.has(connection) and not @public.has(connection) and not @press.has(connection)
  claim @seats_others_as(old self, connection)

  @public.swap_remove(connection)
  @press.swap_remove(connection)
  @readers.swap_remove(connection)
}

fn Seating.held_by(self, token: TokenHash) -> Int { @press.count((_, holder) => holder == token) }

spec fn Seating.seats_others_as(self, before: Seating, connection: ConnId) -> Bool {
  @slots == before.slots and every other: ConnId {
    other == connection
      or (@public.has(other) == before.public.has(other)
        and @press.get(other) == before.press.get(other)
        and @readers.has(other) == before.readers.has(other))
  }
}
