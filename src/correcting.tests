// What staff and readers see when a document is corrected.
import json
import tasks
import server/scenarios
import ./audience { Audience }
import ./document { Draft }
import ./names { DocumentId }
import ./protocol { Follow, Get }
import ./scene {
  announce, listen, outline, receive, reschedule, status, submit, try_submit, withdraw,
}
import ./tax_day {
  ask_as_journalist, correction, draft_at, heading, public_at, wait_until, with_tax,
}

with scenarios

test "a correction's line and report name its original, and no other's do" {
  with_tax(() => {
    expect not status("tax").contains("corrects")
    announce(correction("tax-fix", "tax", "09:00", "12:00"))
    expect heading(:press, "tax-fix").contains(`"cites":["tax"],"corrects":"tax"`)
    expect scene.field(status("tax-fix").lines()[0], "corrects") == "tax"
    expect not heading(:press, "tax").contains("corrects")
  })
}

test "only what the press has can be corrected, by a document with its citation and languages" {
  with_tax(() => {
    announce(draft_at("draft", "11:00", "12:00"))
    for original in ["draft", "nothing", "fix"] {
      fix = correction("fix", original, "09:00", "12:00")
      expect try_submit(fix) == "not_released"
      expect try_submit(Draft { ..fix, cites: [] }) == "not_released"
      expect try_submit(correction("fix", original, "07:00", "07:00")) == "past"
    }

    rewrite = Draft { ..correction("draft", "tax", "09:00", "12:00"), replaces: 1 }
    before = scene.ask("staff", :pending)
    for fix in [correction("fix", "tax", "09:00", "12:00"), rewrite] {
      expect try_submit(Draft { ..fix, cites: [] }) == "bad_correction"
      expect try_submit(Draft { ..fix, languages: ["de"] }) == "bad_correction"
    }

    expect scene.ask("staff", :pending) == before
    expect receive("rita") == ""
  })
}

fn numbered_fix(number: Int) -> Draft {
  Draft { ..correction("fix-{number}", "tax", "09:00", "12:00"), languages: ["de", "fr", "it"] }
}

test "an original has at most sixteen corrections, counting withdrawn ones" {
  with_tax(() => {
    for number in 1..=16 { submit(numbered_fix(number)) }
    expect receive("rita") == "#2 ~tax end"
    expect try_submit(numbered_fix(17)) == "too_many_corrections"
    expect try_submit(Draft { ..numbered_fix(17), cites: [] }) == "bad_correction"
    withdraw("fix-1")
    expect try_submit(numbered_fix(17)) == "too_many_corrections"

    submit(Draft { ..numbered_fix(2), replaces: 1 })
    submit(Draft { ..numbered_fix(3), replaces: 1, corrects: none })
    submit(numbered_fix(17))
    expect try_submit(Draft { ..numbered_fix(3), replaces: 2 }) == "too_many_corrections"
  })
}

test "of two colleagues who submit the sixteenth correction at once, only one succeeds" {
  with_tax(() => {
    scene.sign_in_staff("colleague")
    for number in 1..=15 { submit(numbered_fix(number)) }
    (one, other) = simulate(only: [], () => {
      tasks.all(() => try_submit(numbered_fix(16)), () => try_submit(numbered_fix(17), "colleague"))
    })

    expect [one, other].sorted() == ["submitted", "too_many_corrections"]
  })
}

// The public's part of a document's own report.
fn public_standing(id: DocumentId) -> Text { json.parse(status(id).lines()[0]).at("public").json() }

test "an original, and what cites it, wait for a correction that's late" {
  is_given_up = each(false, true)
  with_tax(() => {
    announce(Draft { ..draft_at("note", "09:00", "12:00"), cites: ["tax"] })
    submit(correction("tax-fix", "tax", "10:00", "12:00"))
    scene.translate("tax-fix", "de")
    expect outline(status("tax")) == "tax:released,held tax-fix:held,held end"
    expect public_standing("tax").contains(`"holds":[{"reason":"held_correction","id":"tax-fix"}]`)

    wait_until("12:00")
    expect receive("paul") == ""
    expect outline(status("note"))
      == "note:released,held! tax:released,held! tax-fix:held!,held! end"

    wait_until("12:30")
    if is_given_up {
      withdraw("tax-fix")
      expect receive("paul") == "#1 note de fr tax de fr end"
      expect not heading(:public, "tax").contains("corrected_by")
    } else {
      scene.translate("tax-fix", "fr")
      expect receive("paul") == "#1 note de fr tax de fr tax-fix de fr end"
    }
  })
}

test "an original waits for the correction of its correction, until that's withdrawn" {
  with_tax(() => {
    announce(correction("tax-fix", "tax", "09:00", "12:00"))
    announce(correction("tax-fix2", "tax-fix", "09:00", "13:00"))
    for id in ["tax", "tax-fix", "tax-fix2"] {
      expect scene.field(heading(:press, id), "public_at") == "2027-01-08T13:00:00.000Z"
    }

    expect public_standing("tax")
      == `{"state":"expected","due":"2027-01-08T12:00:00.000Z","at":"2027-01-08T13:00:00.000Z",`
        + `"overdue":false,"holds":[{"reason":"later_correction","id":"tax-fix"}]}`

    expect heading(:press, "tax").contains(`"corrected_by":["tax-fix"]`)
    expect heading(:press, "tax-fix").contains(`"corrected_by":["tax-fix2"]`)
    withdraw("tax-fix2")
    expect not heading(:press, "tax-fix").contains("corrected_by")
    wait_until("12:00")
    expect receive("paul") == "#1 tax de fr tax-fix de fr end"
  })
}

test "a withdrawn correction holds its original again once it's rescheduled" {
  with_tax(() => {
    announce(correction("tax-fix", "tax", "09:00", "12:00"))
    withdraw("tax-fix")
    reschedule("tax-fix", public_at("13:00"))
    wait_until("12:00")
    expect receive("paul") == ""
    wait_until("13:00")
    expect receive("paul") == "#1 tax de fr tax-fix de fr end"
  })
}

// All that a journalist can read about "tax" by asking for this audience.
fn tax_and_feed(audience: Audience) -> Text {
  ask_as_journalist(:get(Get { audience, id: "tax" }))
    + ask_as_journalist(:follow(Follow { audience, after: 0 }))
}

test "a correction is named to nobody before its time, and its original keeps its words" {
  with_tax(() => {
    get_tax = protocol.Request.get(Get { audience: :press, id: "tax" })
    texts = ask_as_journalist(get_tax).lines()[1..].join("\n")
    announce(correction("tax-fix", "tax", "10:00", "12:00"))
    wait_until("09:59")
    seen = listen("rita") + listen("paul") + tax_and_feed(:press) + tax_and_feed(:public)
    expect not seen.contains("tax-fix")

    wait_until("10:00")
    expect listen("rita").contains(`"id":"tax-fix","cites":["tax"],"corrects":"tax"`)
    expect heading(:press, "tax").contains(`"cites":[],"corrected_by":["tax-fix"]`)
    expect ask_as_journalist(get_tax).ends_with(texts)

    wait_until("12:00")
    expect receive("paul") == "#1 tax de fr tax-fix de fr end"
  })
}

test "a published original stays published, and lists corrections in each audience's own order" {
  with_tax(() => {
    wait_until("13:00")
    expect receive("paul") == "#1 tax de fr end"
    before = tax_and_feed(:public)
    for id in ["z-fix", "a-fix"] { announce(correction(id, "tax", "13:00", "14:00")) }
    expect heading(:press, "tax").contains(`"corrected_by":["z-fix","a-fix"],"embargoed":false`)
    wait_until("13:59")
    expect tax_and_feed(:public) == before

    wait_until("14:00")
    expect receive("paul") == "#2 a-fix de fr z-fix de fr end"
    expect heading(:public, "tax").contains(`"corrected_by":["a-fix","z-fix"]`)
  })
}
