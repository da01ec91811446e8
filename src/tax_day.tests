// The scene in which corrections and notices are tested. Its times are those of one day, in UTC.
import server/scenarios { close, wait }
import ./audience { Audience, Times }
import ./document { Draft }
import ./names { DocumentId }
import ./protocol { Request }
import ./scene { announce, ask, sign_in_journalist, today }

// Starts at 09:00, when the press has just been given "tax", which is due to the public at 12:00.
// The journalist "rita" follows the press's feed, and "paul" follows the public's.
pub fn with_tax(scenario: fn()) {
  scene.with_broker(() => {
    scene.set_clock(today("09:00"))
    announce(draft_at("tax", "09:00", "12:00"))
    sign_in_journalist("rita", 24h)
    expect scene.follow("rita", :press) == "following #1 tax de fr end"
    expect scene.follow("paul", :public) == "following"
    scenario()
  })
}

// A short wait isn't skipped, since jobs take seconds to catch up with a small jump of the clock.
pub fn wait_until(time_of_day: Str) {
  goal = today(time_of_day)
  if goal - Clock.now() > 2m { scene.set_clock(goal - 5s) }
  wait(goal - Clock.now())
}

pub fn draft_at(id: DocumentId, press: Str, public: Str) -> Draft {
  Draft {
    id,
    release: Times { press: today(press), public: today(public) },
    languages: ["de", "fr"],
  }
}

pub fn correction(id: DocumentId, original: DocumentId, press: Str, public: Str) -> Draft {
  Draft { ..draft_at(id, press, public), cites: [original], corrects: original }
}

pub fn public_at(time_of_day: Str) -> Times { Times { public: today(time_of_day) } }

// Asks on a new connection, so that the followers aren't stopped.
pub fn ask_as_journalist(request: Request) -> Text {
  sign_in_journalist("visitor")
  reply = ask("visitor", request)
  close("visitor")
  reply
}

// A document's first line.
pub fn heading(audience: Audience, id: DocumentId) -> Text {
  ask_as_journalist(:get(protocol.Get { audience, id })).lines()[0]
}
