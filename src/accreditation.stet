// Which journalists are accredited, and until when.
import sha256
import server/store
import ./audience { Audience }
import ./names { JournalistName }
import ./rejection { Rejection }

// Only a token's hash is saved, so a copy of the data doesn't let anyone sign in.
pub type TokenHash = [u8; 32]

pub fn hash_token(token: Str) -> TokenHash { sha256.sha256(token) }

pub data Accreditation { name: JournalistName, until: Moment }

data AccreditationIndexes { name: store.Index<Text>, until: store.Due }

AccreditationIndexes is store.Indexes<TokenHash, Accreditation> {
  fn add_keys(edit self, _token: TokenHash, accreditation: Accreditation) {
    @name.add_unique(accreditation.name)
    @until.add(accreditation.until)
  }
}

pub type Register {
  by_token: store.Table<TokenHash, Accreditation, store.InMemory, AccreditationIndexes> =
    store.Table(),
}

pub Register is store.Tables

pub fn Register.new() -> Register { Register {} }

// Returns the token's accreditation, if it's in force.
pub fn Register.find(self, token: TokenHash, now: Moment) -> Accreditation? {
  accreditation = try @by_token.get(token)
  if now < accreditation.until { accreditation } else { none }
}

// Whether someone with this token, or with none, belongs to the audience.
pub fn Register.admits(self, audience: Audience, token: TokenHash?, now: Moment) -> Bool {
  // **Accreditation.** The press is exactly those whose token is on the register and hasn't
  // expired.
  spec is_accredited =
    token is some(hash) and @by_token.row(hash) is some(entry) and now < entry.until
  claim result == (audience is :public or is_accredited)

  match audience {
    :press => @find(token else return false, now) is not none
    :public => true
  }
}

pub fn Register.list(self, now: Moment) -> List<Accreditation> {
  // Staff are never told that someone is accredited whose time has run out.
  claim every accreditation in result { now < accreditation.until }

  @by_token.all_by(it => it.name).values().filter(accreditation => now < accreditation.until)
}

spec fn Register.holder(self, token: TokenHash) -> JournalistName? { @by_token.row(token)?.name }

// A journalist has one token, so any that they had before stops working.
pub fn Register.accredit(edit self, token: TokenHash, accreditation: Accreditation, now: Moment) {
  claim if succeeds {
    @by_token.row(token) == accreditation
      and every other: TokenHash { other == token or @holder(other) != accreditation.name }
  }

  if accreditation.until <= now { fail Rejection.past }
  if @by_token.find(it => it.name, accreditation.name) is some((previous, _)) { @remove(previous) }
  @by_token.insert(token, accreditation)
}

pub fn Register.revoke(edit self, name: JournalistName) {
  // It ends this journalist's accreditation, and nobody else's.
  claim every hash: TokenHash {
    @by_token.row(hash)
      == if (old self).holder(hash) == name { none } else { (old @by_token).row(hash) }
  }

  (token, _) = @by_token.find(it => it.name, name) else fail Rejection.no_journalist
  @remove(token)
}

pub fn Register.remove(edit self, token: TokenHash) { @by_token.remove(token) }

pub fn Register.expiries(self) -> store.Times<TokenHash> { @by_token.times(it => it.until) }
