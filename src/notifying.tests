// What followers are sent when an embargo changes.
import server/scenarios
import ./scene { listen, outline, receive }
import ./tax_day { announce, correction, draft, reschedule, wait_until, with_tax }

with scenarios

// Expects the journalist to be sent just this release, with just these notices.
fn expect_notices(number: Int, notices: [Text]) {
  lines = listen("rita")
  expect outline(lines).starts_with("#{number} ")
  expect lines.lines()[1..].join("\n") == notices.join("\n") + "\n" + `{"type":"end"}`
}

fn notice(id: Str, fields: Str) -> Text { `{"type":"notice","id":"` + id + `",` + fields + "}" }

fn published(id: Str) -> Text { notice(id, `"embargoed":false`) }

test "an embargo that's ended early is news to the press, but not to a revoked journalist" {
  with_tax(() => {
    _ = scene.sign_in("urs", scene.accredit("urs", 24h))
    _ = scene.follow("urs", :press)
    scene.revoke("urs")
    reschedule("tax", "09:00")
    expect receive("paul") == "#1 tax de fr end"
    expect_notices(2, [`{"type":"notice","id":"tax","embargoed":false}`])
    expect receive("urs") == "not_accredited"
  })
}

test "a document that goes to both audiences at once gets no notice" {
  with_tax(() => {
    announce(draft("vote", "12:00", "12:00"))
    wait_until("12:00")
    expect receive("rita") == "#2 vote de fr ~tax end"
    expect receive("paul") == "#1 tax de fr vote de fr end"
  })
}

test "correcting a published original makes no notice for it" {
  with_tax(() => {
    wait_until("13:00")
    expect_notices(2, [published("tax")])
    for id in ["z-fix", "a-fix"] { announce(correction(id, "tax", "13:00", "14:00")) }
    expect receive("rita") == "#3 z-fix de fr end #4 a-fix de fr end"
    wait_until("14:00")
    expect_notices(5, [published("a-fix"), published("z-fix")])
  })
}
