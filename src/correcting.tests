// What staff and readers see when a document is corrected.
import tasks
import server/scenarios
import ./document { Draft }
import ./scene { outline, receive }
import ./tax_day { announce, correction, draft, heading, status, submit, with_tax, withdraw }

with scenarios

test "a correction's line and report name its original, and no other's do" {
  with_tax(() => {
    expect not status("tax").contains("corrects")
    announce(correction("tax-fix", "tax", "09:00", "12:00"))
    expect heading(:press, "tax-fix").contains(`"cites":["tax"],"corrects":"tax"`)
    expect scene.field(status("tax-fix").lines()[0], "corrects") == "tax"
    expect not heading(:press, "tax").contains("corrects")
  })
}

test "only what the press has can be corrected, by a document with its citation and languages" {
  with_tax(() => {
    announce(draft("draft", "11:00", "12:00"))
    for original in ["draft", "nothing", "fix"] {
      fix = correction("fix", original, "09:00", "12:00")
      expect submit(fix) == "not_released"
      expect submit(Draft { ..fix, cites: [] }) == "not_released"
      expect submit(correction("fix", original, "07:00", "07:00")) == "past"
    }

    rewrite = Draft { ..correction("draft", "tax", "09:00", "12:00"), replaces: 1 }
    before = scene.ask("staff", :pending)
    for fix in [correction("fix", "tax", "09:00", "12:00"), rewrite] {
      expect submit(Draft { ..fix, cites: [] }) == "bad_correction"
      expect submit(Draft { ..fix, languages: ["de"] }) == "bad_correction"
    }

    expect scene.ask("staff", :pending) == before
    expect receive("rita") == ""
  })
}

fn numbered_fix(number: Int) -> Draft {
  Draft { ..correction("fix-{number}", "tax", "09:00", "12:00"), languages: ["de", "fr", "it"] }
}

test "an original has at most sixteen corrections, counting withdrawn ones" {
  with_tax(() => {
    for number in 1..=16 { expect submit(numbered_fix(number)) == "submitted" }
    expect submit(numbered_fix(17)) == "too_many_corrections"
    expect submit(Draft { ..numbered_fix(17), cites: [] }) == "bad_correction"
    withdraw("fix-1")
    expect submit(numbered_fix(17)) == "too_many_corrections"

    expect submit(Draft { ..numbered_fix(2), replaces: 1 }) == "submitted"
    expect submit(Draft { ..numbered_fix(3), replaces: 1, corrects: none }) == "submitted"
    expect submit(numbered_fix(17)) == "submitted"
    expect submit(Draft { ..numbered_fix(3), replaces: 2 }) == "too_many_corrections"
  })
}

test "of two colleagues who submit the sixteenth correction at once, only one succeeds" {
  with_tax(() => {
    scene.sign_in_staff("colleague")
    for number in 1..=15 { expect submit(numbered_fix(number)) == "submitted" }
    (one, other) = simulate(only: [], () => {
      tasks.all(
        () => submit(numbered_fix(16)),
        () => outline(scene.ask("colleague", :submit(numbered_fix(17)))),
      )
    })

    expect [one, other].sorted() == ["submitted", "too_many_corrections"]
  })
}
