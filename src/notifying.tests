// What followers are sent when an embargo changes.
import server/scenarios
import ./document { Draft }
import ./protocol { Follow }
import ./scene {
  announce, kill_and_restart, listen, outline, receive, reschedule, sign_in_journalist, submit,
  withdraw,
}
import ./tax_day { ask_as_journalist, correction, draft_at, public_at, wait_until, with_tax }

with scenarios

// Expects the journalist to be sent just this release, with just these notices.
fn expect_notices(number: Int, notices: [Text]) {
  lines = listen("rita")
  expect outline(lines).starts_with("#{number} ")
  expect lines.lines()[1..].join("\n") == notices.join("\n") + "\n" + `{"type":"end"}`
}

fn notice(id: Str, fields: Str) -> Text { `{"type":"notice","id":"` + id + `",` + fields + "}" }

fn published(id: Str) -> Text { notice(id, `"embargoed":false`) }

fn held(id: Str) -> Text { notice(id, `"embargoed":true`) }

fn withdrawn(id: Str) -> Text { notice(id, `"embargoed":true,"withdrawn":true`) }

fn expected(id: Str, time_of_day: Str) -> Text {
  notice(id, `"embargoed":true,"public_at":"2027-01-08T` + time_of_day + `:00.000Z"`)
}

fn waiting_for_tax(line: Str) -> Text { line.replace("}", `,"waits_for":["tax"]}`) }

test "an embargo that's ended early is news to the press, but not to a revoked journalist" {
  with_tax(() => {
    sign_in_journalist("urs", 24h)
    _ = scene.follow("urs", :press)
    scene.revoke("urs")
    reschedule("tax", public_at("09:00"))
    expect receive("paul") == "#1 tax de fr end"
    expect_notices(2, [`{"type":"notice","id":"tax","embargoed":false}`])
    expect receive("urs") == "not_accredited"
  })
}

test "a document that goes to both audiences at once gets no notice" {
  with_tax(() => {
    announce(draft_at("vote", "12:00", "12:00"))
    wait_until("12:00")
    expect receive("rita") == "#2 vote de fr ~tax end"
    expect receive("paul") == "#1 tax de fr vote de fr end"
  })
}

test "correcting a published original makes no notice for it" {
  with_tax(() => {
    wait_until("13:00")
    expect_notices(2, [published("tax")])
    for id in ["z-fix", "a-fix"] { announce(correction(id, "tax", "13:00", "14:00")) }
    expect receive("rita") == "#3 z-fix de fr end #4 a-fix de fr end"
    wait_until("14:00")
    expect_notices(5, [published("a-fix"), published("z-fix")])
  })
}

test "each change to an embargo makes one notice, and a request that changes nothing makes none" {
  with_tax(() => {
    for _ in 0..2 { reschedule("tax", public_at("14:00")) }
    expect_notices(2, [expected("tax", "14:00")])
    for _ in 0..2 { withdraw("tax") }
    expect_notices(3, [withdrawn("tax")])
    reschedule("tax", public_at("13:00"))
    expect_notices(4, [expected("tax", "13:00")])
    expect ask_as_journalist(:follow(Follow { audience: :public }))
      == `{"type":"following","latest":0}`

    wait_until("13:00")
    expect receive("paul") == "#1 tax de fr end"
    expect_notices(5, [published("tax")])
  })
}

test "notices reach what cites a document, survive a crash, and say what's true when they're read" {
  with_tax(() => {
    announce(Draft { ..draft_at("note", "09:00", "12:00"), cites: ["tax"] })
    announce(Draft { ..draft_at("annex", "09:00", "15:00"), cites: ["tax"] })
    announce(Draft { ..draft_at("secret", "11:00", "12:00"), cites: ["tax"] })
    expect receive("rita") == "#2 note de fr end #3 annex de fr end"
    reschedule("tax", public_at("14:00"))
    expect_notices(4, [waiting_for_tax(expected("note", "14:00")), expected("tax", "14:00")])
    withdraw("tax")
    latest: List<Text> = [
      waiting_for_tax(held("annex")),
      waiting_for_tax(held("note")),
      withdrawn("tax"),
    ]
    expect_notices(5, latest)

    kill_and_restart()
    feed = ask_as_journalist(:follow(Follow { audience: :press, after: 3 }))
    expect feed.starts_with(`{"type":"following","latest":5}`)
    expect outline(feed) == "following #4 ~note ~tax end #5 ~annex ~note ~tax end"
    expect feed.lines().filter(line => line.contains("notice")).join("")
      == (latest[1..] + latest).join("")
  })
}

test "a correction that the press doesn't have moves its original, and nothing more" {
  with_tax(() => {
    submit(correction("tax-fix", "tax", "10:00", "12:00"))
    expect_notices(2, [held("tax")])
    scene.translate("tax-fix", "de")
    expect receive("rita") == ""
    scene.translate("tax-fix", "fr")
    expect_notices(3, [expected("tax", "12:00")])
    wait_until("10:00")
    expect receive("rita") == "#4 tax-fix de fr end"
    wait_until("12:00")
    expect_notices(5, [published("tax"), published("tax-fix")])
  })
}

test "a request and all that it sets free make one release" {
  is_given_up = each(false, true)
  with_tax(() => {
    submit(correction("tax-fix", "tax", "10:00", "12:00"))
    scene.translate("tax-fix", "de")
    wait_until("12:30")
    expect_notices(2, [held("tax")])
    if is_given_up {
      withdraw("tax-fix")
      expect_notices(3, [published("tax")])
      expect receive("paul") == "#1 tax de fr end"
    } else {
      scene.translate("tax-fix", "fr")
      lines = listen("rita")
      expect outline(lines) == "#3 tax-fix de fr ~tax end" and lines.count(`"embargoed":false`) == 2
      expect receive("paul") == "#1 tax de fr tax-fix de fr end"
    }
  })
}

test "withdrawing a correction's correction moves all that waited for it, in one release" {
  with_tax(() => {
    announce(correction("tax-fix", "tax", "09:00", "12:00"))
    announce(correction("tax-fix2", "tax-fix", "09:00", "13:00"))
    expect receive("rita")
      == "#2 ~tax end #3 tax-fix de fr ~tax end "
        + "#4 ~tax ~tax-fix end #5 tax-fix2 de fr ~tax ~tax-fix end"

    withdraw("tax-fix2")
    expect_notices(6, [
      expected("tax", "12:00"),
      expected("tax-fix", "12:00"),
      withdrawn("tax-fix2"),
    ])
  })
}

test "a document that only a hidden correction leads to moves the original" {
  with_tax(() => {
    announce(Draft { ..correction("tax-fix", "tax", "10:00", "12:00"), cites: ["tax", "annex"] })
    announce(Draft { ..draft_at("annex", "10:00", "12:00"), cites: ["table"] })
    expect_notices(2, [held("tax")])
    announce(draft_at("table", "10:00", "13:00"))
    expect_notices(3, [expected("tax", "13:00")])
  })
}

test "a rewrite that corrects another original moves both" {
  with_tax(() => {
    announce(draft_at("vote", "09:00", "15:00"))
    submit(correction("fix", "tax", "10:00", "12:00"))
    expect receive("rita") == "#2 vote de fr end #3 ~tax end"
    submit(Draft { ..correction("fix", "vote", "10:00", "12:00"), replaces: 1 })
    expect_notices(4, [expected("tax", "12:00"), held("vote")])
    submit(Draft { ..draft_at("fix", "10:00", "12:00"), replaces: 2 })
    expect_notices(5, [expected("vote", "15:00")])
  })
}
