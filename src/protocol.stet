// What clients and the broker say to each other. Each line is a JSON object, whose "type" is the
// name of a case here. README.md describes them.
import json { Json }
import ./audience { Audience, RequestedTime, RequestedTimes }
import ./document { Draft }
import ./names { DocumentId, JournalistName, Language }
import ./rejection { Rejection }
import ./report { Report }
import ./translation { Body, Title, Translation }

pub type Request =
  | sign_in(SignIn)
  | submit(Draft)
  | translate(Translate)
  | reschedule(Reschedule)
  | withdraw(OneDocument)
  | status(OneDocument)
  | pending
  | watch
  | accredit(Accredit)
  | revoke(Revoke)
  | journalists
  | follow(Follow)
  | get(Get)

pub Request is Json { tag = :member("type") }

pub data SignIn { token: Text }
pub data Translate { id: DocumentId, revision: Int, language: Language, title: Title, body: Body }
pub data Reschedule { id: DocumentId, release: RequestedTimes }
pub data OneDocument { id: DocumentId }
pub data Accredit { name: JournalistName, until: RequestedTime }
pub data Revoke { name: JournalistName }
pub data Follow { audience: Audience, after: Size? = none }
pub data Get { audience: Audience, id: DocumentId }

pub type Message =
  | ok
  | error(Problem)
  | signed_in(SignedIn)
  | submitted(Submitted)
  | accredited(Accredited)
  | journalists(Journalists)
  | following(Following)
  | release(ReleaseHeading)
  | document(DocumentHeading)
  | text(Translation)
  | notice(Notice)
  | end
  | stopped
  | report(Report)

pub Message is Json { tag = :member("type") }

pub data Problem { code: Text, message: Text }
pub type Role = staff | journalist
pub data SignedIn { name: Text, role: Role }
pub data Submitted { revision: Int }
pub data Accredited { token: Text }
pub data Journalist { name: JournalistName, until: Moment }
pub data Journalists { journalists: List<Journalist> }
pub data Following { latest: Int }
pub data ReleaseHeading { number: Int, at: Moment }

pub data DocumentHeading {
  id: DocumentId,
  cites: List<DocumentId>,
  corrects: DocumentId? = none,
  corrected_by: List<DocumentId> = [],
  embargoed: Bool,
  withdrawn: Bool = false,
  public_at: Moment?,
  waits_for: List<DocumentId> = [],
}

pub DocumentHeading is Json { omits_defaults = true }

pub data Notice {
  id: DocumentId,
  embargoed: Bool,
  withdrawn: Bool = false,
  public_at: Moment?,
  waits_for: List<DocumentId> = [],
}

pub Notice is Json { omits_defaults = true }

pub fn refusal(reason: Rejection) -> Message {
  :error(Problem { code: reason.name, message: reason.message })
}

pub fn Message.line(self) -> Text { json.encode(self) + "\n" }
