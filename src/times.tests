// Which times a request may give.
import json
import time
import server/rules
import server/saved_state
import server/saved_state_disk
import server/scenarios { wait }
import ./accreditation { Accreditation }
import ./audience { Audience, Times }
import ./document { Draft }
import ./main
import ./names { DocumentId }
import ./protocol { Follow, Request }
import ./scene {
  accredit, ask, follow, get, outline, receive, reschedule, send, set_clock, sign_in,
  sign_in_journalist, status, submit, today, translate, try_reschedule, try_submit, with_broker,
}
import ./state { database }

with scenarios

fn moment(text: Str) -> Moment { time.parse(text) else panic("that isn't a time") }

fn german(id: DocumentId, release: Times, replaces: Int? = none) -> Draft {
  Draft { id, release, languages: ["de"], replaces }
}

test "a wrong year is refused, and nothing is changed or released" {
  with_broker(() => {
    set_clock(today("09:00"))
    submit(german("tax", Times { public: moment("2027-01-09T09:00:00Z") }))
    translate("tax", "de")
    before = status("tax")
    expect before.contains(`"revision":1`) and outline(before) == "tax:expected,expected end"

    mistyped = Times { public: moment("2026-01-16T09:00:00Z") }
    expect try_reschedule("tax", mistyped) == "past"
    expect status("tax") == before
    expect try_submit(german("tax", mistyped, replaces: 1)) == "past"
    expect status("tax") == before

    expect outline(get("paul", :public, "tax")) == "not_found"
    token = accredit("rita", 1h)
    for audience in Audience.all {
      _ = sign_in(audience.name, token)
      expect ask(audience.name, :follow(Follow { audience })) == `{"type":"following","latest":0}`
    }

    reschedule("tax", Times { public: today("09:00") })
    expect receive("public") == "#1 tax de end"
  })
}

// A scene's clock runs on while a request is on its way, so catalog.tests has the exact limit.
const travel_time = 5ms

test "a time may be one hour back, and no more" {
  with_broker(() => {
    just_over = today("08:00") - 1ms
    set_clock(today("09:00"))
    expect try_submit(german("a", Times { public: just_over })) == "past"
    expect outline(status("a")) == "not_found"
    set_clock(today("09:00"))
    expect try_submit(german("a", Times { press: just_over, public: today("12:00") })) == "past"
    set_clock(today("09:00") - travel_time)
    submit(german("a", Times { public: today("08:00") }))
    translate("a", "de")
    expect outline(status("a")) == "a:released,released end"
  })
}

test "the hour is counted from the clock, even if that was just set back" {
  step = each(30s, 59s, 61s, 2h)
  with_broker(() => {
    set_clock(today("09:00"))
    submit(german("a", Times {}))
    for _ in 0..3 {
      scenarios.move_clock(-step)
      expect try_reschedule("a", Times { public: Clock.now() - 1h - 1ms }) == "past"
      reschedule("a", Times { public: Clock.now() - 1h + travel_time })
    }
  })
}

test "the other refusals come before `past`" {
  with_broker(() => {
    set_clock(today("09:00"))
    early = Times { public: today("07:00") }
    expect try_submit(german("a", early, replaces: 1)) == "not_found"
    expect try_reschedule("a", early) == "not_found"
    submit(german("a", Times { public: today("09:00") }))
    expect try_submit(german("a", early, replaces: 2)) == "stale"

    translate("a", "de")
    expect try_submit(german("a", early)) == "exists"
    expect try_submit(german("a", early, replaces: 1)) == "released"
    expect try_reschedule("a", early) == "released"
  })
}

test "an overdue document can be rewritten, or have just one of its times moved" {
  with_broker(() => {
    set_clock(today("09:00"))
    sign_in_journalist("rita", 24h)
    _ = follow("rita", :press)
    _ = follow("paul", :public)
    times = Times { press: today("09:10"), public: today("09:20") }
    submit(german("late", times))

    set_clock(today("15:00"))
    submit(german("late", times, replaces: 1))
    expect try_reschedule("late", Times { ..times, public: today("09:10") }) == "past"
    reschedule("late", Times { ..times, public: today("16:00") })

    set_clock(today("15:05"))
    request = scene.translate_request("late", "de").replace(`"revision":1`, `"revision":2`)
    expect send("staff", request) == scene.ok
    expect receive("rita") == "#1 late de end"
    set_clock(today("16:00") - 10s)
    wait(8500ms)
    expect receive("paul") == ""
    expect receive("paul") == "#1 late de end"
  })
}

test "a document whose translation comes days late still goes out" {
  with_broker(() => {
    set_clock(today("09:00"))
    submit(german("late", Times { public: today("09:20") }))
    set_clock(today("09:00") + 72h)
    translate("late", "de")
    expect outline(get("paul", :public, "late")) == "late de end"
  })
}

// Each place in which a request has a time. They need a document called `tax`.
const timed_requests: List<Text> = [
  `{"type":"submit","id":"law","release":{"press":"TIME"},"languages":["de"]}`,
  `{"type":"submit","id":"law","release":{"public":"TIME"},"languages":["de"]}`,
  `{"type":"reschedule","id":"tax","release":{"press":"TIME"}}`,
  `{"type":"reschedule","id":"tax","release":{"public":"TIME"}}`,
  `{"type":"accredit","name":"rita","until":"TIME"}`,
]

fn listings() -> Text {
  send("staff", `{"type":"pending"}`) + send("staff", `{"type":"journalists"}`)
}

test "a time outside the years 0000 to 9999 is a bad request" {
  request = each(timed_requests)
  outside = each("9999-12-31T23:59:59-12:00", "0000-01-01T00:00:00+01:00")
  with_broker(() => {
    submit(german("tax", Times {}))
    expect outline(send("staff", request.replace("TIME", outside))) == "bad_request"
  })
}

test "the last second of 9999 is accepted, and sent back" {
  request = each(timed_requests)
  with_broker(() => {
    submit(german("tax", Times {}))
    expect scene.error_code("staff", request.replace("TIME", "9999-12-31T23:59:59Z")) == ""
    expect listings().contains(`"9999-12-31T23:59:59.000Z"`)
  })
}

type OffsetMinutes = Int where -1439 <= it <= 1439

test "whatever its offset, a time is read exactly if it can be sent back as RFC 3339" (
  offset: OffsetMinutes,
) {
  (hours, minutes) = (offset.abs() / 60, offset.abs() % 60)
  zone = "{if offset < 0 { "-" } else { "+" }}{hours.zero_pad(2)}:{minutes.zero_pad(2)}"
  for day in ["0000-01-01", "9999-12-31"] {
    for time_of_day in ["00:00:00", "00:00:59.999999", "12:00:00", "23:59:00", "23:59:59.999999"] {
      given = "{day}T{time_of_day}{zone}"
      sent_back = json.encode(json.decode<Moment>(json.quote(given)))
      is_rfc_3339 = time.parse(json.decode<Text>(sent_back)) is not none
      for request in timed_requests {
        expect (json.try_decode<Request>(request.replace("TIME", given)) is not none) == is_rfc_3339
      }
    }
  }
}

// No request can do this, but an older build's could.
fn save_times_in_the_year_10000() {
  far = moment("9999-12-31T12:00:00Z") + 24h
  with saved_state.Store = saved_state_disk.open(database) {
    database.change(rules.no_caller(), (state, tx) => {
      _ = state.catalog.submit(Draft { id: "tax", release: Times {}, languages: ["de"] }, tx.now)
      state.catalog.reschedule("tax", Times { press: tx.now, public: far }, tx.now)
      rita = Accreditation { name: "rita", until: far }
      state.register.accredit(accreditation.hash_token("secret"), rita, tx.now)
    })
  }
}

test "a data folder that holds a time outside those years still opens, and serves" {
  scenarios.run(
    () => {
      save_times_in_the_year_10000()
      main.main()
    },
    settings: scene.settings,
    () => {
      scene.sign_in_staff("staff")
      translate("tax", "de")
      expect outline(status("tax")) == "tax:released,expected end"
      expect send("staff", `{"type":"journalists"}`).contains("rita")
      _ = sign_in("rita", "secret")
      expect outline(get("rita", :press, "tax")) == "tax de end"
      reschedule("tax", Times { public: Clock.now() })
      expect outline(get("paul", :public, "tax")) == "tax de end"
    },
  )
}
