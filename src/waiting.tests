// What journalists are told that a document is waiting for.
import json
import server/scenarios
import ./document { Draft }
import ./protocol { Follow }
import ./scene { announce, kill_and_restart, listen, receive, reschedule, status, submit, withdraw }
import ./tax_day {
  ask_as_journalist, correction, draft_at, heading, public_at, wait_until, with_tax,
}
import ./names { DocumentId }

with scenarios

// The press also has "note", which cites "tax" and has the same times.
fn with_note(scenario: fn()) {
  with_tax(() => {
    announce(Draft { ..draft_at("note", "09:00", "12:00"), cites: ["tax"] })
    expect waits(listen("rita")) == "#2 note de fr end"
    scenario()
  })
}

// An outline that has each line's `waits_for` as it was sent, as in `#3 ~note["tax"] ~tax end`.
fn waits(lines: Str) -> Text {
  words = lines.lines().map(line => {
    (_, field) = line.cut_text(`"waits_for":`)
    scene.outline(line) + (field else "").trim_suffix("}")
  })

  words.join(" ")
}

test "a line names what was postponed, and a change to that alone makes no notice" {
  with_note(() => {
    for id in ["tax", "note"] { expect waits(heading(:press, id)) == id }
    reschedule("tax", public_at("14:00"))
    lines = listen("rita")
    expect waits(lines) == `#3 ~note["tax"] ~tax end`
    expect lines.lines()[1]
      == `{"type":"notice","id":"note","embargoed":true,`
        + `"public_at":"2027-01-08T14:00:00.000Z","waits_for":["tax"]}`
    expect waits(heading(:press, "note")) == `note["tax"]`

    reschedule("note", public_at("14:00"))
    expect ask_as_journalist(:follow(Follow { audience: :press }))
      == `{"type":"following","latest":3}`
    expect waits(heading(:press, "note")) == "note"
  })
}

test "a line only names what its document waits for directly, even once that's withdrawn" {
  with_note(() => {
    announce(Draft { ..draft_at("annex", "09:00", "15:00"), cites: ["note"] })
    expect waits(listen("rita")) == "#3 annex de fr end"
    withdraw("tax")
    expect waits(listen("rita")) == `#4 ~annex["note"] ~note["tax"] ~tax end`
    withdraw("note")
    lines = listen("rita")
    expect waits(lines) == `#5 ~note["tax"] end`
    expect lines.lines()[1]
      == `{"type":"notice","id":"note","embargoed":true,"withdrawn":true,"waits_for":["tax"]}`
  })
}

test "a withdrawn document has no time, so it doesn't wait for one that's only postponed" {
  with_note(() => {
    withdraw("note")
    reschedule("tax", public_at("14:00"))
    expect waits(heading(:press, "note")) == "note"
  })
}

test "the ids are in order, leave out the document's own, and are gone once it's published" {
  with_note(() => {
    announce(Draft { ..draft_at("summary", "09:00", "10:00"), cites: ["tax", "summary", "note"] })
    lines = listen("rita")
    expect waits(lines) == `#3 summary["note","tax"] de fr end`
    expect scene.field(lines.lines()[1], "public_at") == "2027-01-08T12:00:00.000Z"

    wait_until("12:00")
    expect waits(listen("paul")) == "#1 note de fr summary de fr tax de fr end"
    expect waits(listen("rita")) == "#4 ~note ~summary ~tax end"
  })
}

test "an original waits for a later correction, until that's withdrawn" {
  with_note(() => {
    announce(correction("tax-fix", "tax", "09:00", "13:00"))
    expect waits(listen("rita"))
      == `#3 ~note["tax"] ~tax end #4 tax-fix de fr ~note["tax"] ~tax["tax-fix"] end`
    expect waits(heading(:press, "tax")) == `tax["tax-fix"]`
    expect waits(heading(:press, "note")) == `note["tax"]`
    expect waits(heading(:press, "tax-fix")) == "tax-fix"

    withdraw("tax-fix")
    expect waits(listen("rita")) == "#5 ~note ~tax ~tax-fix end"
  })
}

test "a correction that holds its original up isn't named until the press has it" {
  with_note(() => {
    submit(correction("tax-fix", "tax", "10:00", "13:00"))
    expect status("tax").contains(`{"reason":"held_correction","id":"tax-fix"}`)
    expect waits(listen("rita")) == `#3 ~note["tax"] ~tax end`
    expect waits(heading(:press, "tax")) == "tax"

    for language in ["de", "fr"] { scene.translate("tax-fix", language) }
    expect status("tax").contains(`{"reason":"later_correction","id":"tax-fix"}`)
    expect waits(listen("rita")) == `#4 ~note["tax"] ~tax end`
    expect waits(heading(:press, "tax")) == "tax"

    wait_until("10:00")
    expect receive("rita") == "#5 tax-fix de fr end"
    expect waits(heading(:press, "tax")) == `tax["tax-fix"]`
  })
}

test "documents that cite one another wait for what their reports say" {
  with_note(() => {
    announce(Draft { ..draft_at("law", "09:00", "12:00"), cites: ["decree"] })
    announce(Draft { ..draft_at("decree", "09:00", "13:00"), cites: ["law"] })
    expect waits(listen("rita")) == `#3 decree de fr law["decree"] de fr end`
    withdraw("decree")
    expect waits(listen("rita")) == `#4 ~decree["law"] ~law["decree"] end`
  })
}

fn whole_feed() -> Text {
  waits(ask_as_journalist(:follow(Follow { audience: :press, after: 0 })))
}

test "a journalist who catches up, even after a crash, is told what's awaited now" {
  with_note(() => {
    reschedule("tax", public_at("14:00"))
    kill_and_restart()
    expect whole_feed()
      == `following #1 tax de fr end #2 note["tax"] de fr end #3 ~note["tax"] ~tax end`

    reschedule("tax", public_at("12:00"))
    expect whole_feed()
      == "following #1 tax de fr end #2 note de fr end #3 ~note ~tax end #4 ~note ~tax end"
  })
}

test "a line can name 64 citations and 16 corrections" {
  with_tax(() => {
    ids: List<DocumentId> = List.filled_by(80, number => number.zero_pad(64))
    for id in ids[16..] { announce(draft_at(id, "09:00", "13:00")) }
    announce(Draft { ..draft_at("law", "09:00", "12:00"), cites: ids[16..].reversed() })
    for id in ids[..16] { announce(correction(id, "law", "09:00", "13:00")) }
    expect waits(heading(:press, "law")) == "law" + json.encode(ids)
  })
}
