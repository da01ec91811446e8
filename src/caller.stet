// Who is at the other end of a connection.
import net
import server/auth_throttle
import server/config
import ./accreditation { TokenHash }
import ./audience { Audience }
import ./delivery { Reader }
import ./protocol { SignedIn }
import ./rejection { Rejection }
import ./state { database }

// Only signing in with a staff token makes one, and every staff command takes one.
pub type Staff { pub readonly name: Text }

// A connection keeps a journalist's token and not their accreditation, which may end while it's
// open.
pub type Caller = anonymous | journalist(TokenHash) | staff(Staff)

pub fn Caller.sign_in(
  edit self,
  socket: net.Conn,
  token: Str,
  staff_tokens: config.Tokens,
) -> SignedIn {
  hash = accreditation.hash_token(token)
  if database.state().register.find(hash, Clock.now()) is some(found) {
    self = :journalist(hash)
    return SignedIn { name: found.name, role: :journalist }
  }

  match auth_throttle.verify_token_text(socket, token, staff_tokens) {
    :valid(name) => {
      self = :staff(Staff { name })
      SignedIn { name, role: :staff }
    }
    :invalid => fail Rejection.bad_token
    :try_later => fail Rejection.try_later
  }
}

pub fn Caller.as_staff(self) -> Staff {
  :staff(member) = self else fail Rejection.staff_only
  member
}

pub fn Caller.as_reader(self, audience: Audience) -> Reader {
  Reader { audience, token: if self is :journalist(token) { token } else { none } }
}
