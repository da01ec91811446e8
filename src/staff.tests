import json
import tasks
import server/scenarios { wait }
import ./protocol
import ./report { Standing }
import ./scene {
  announce, draft_in, error_code, follow, receive, send, sign_in_staff, status, submit_budget,
  times_in, try_withdraw, with_broker,
}

with scenarios

test "of two colleagues who replace a revision at once, only one succeeds" {
  with_broker(() => {
    sign_in_staff("colleague")
    _ = send("staff", submit_budget)
    replacement = submit_budget.replace(`"id"`, `"replaces":1,"id"`)
    codes = simulate(only: [], () => {
      tasks.map(["staff", "colleague"], connection => error_code(connection, replacement))
    })

    expect codes.sorted() == ["", "stale"]
  })
}

test "a translation needs a document, and can't be blank" {
  with_broker(() => {
    request = scene.translate_request("budget", "de")
    expect error_code("staff", request) == "not_found"
    _ = send("staff", submit_budget)
    scene.translate("budget", "de")
    expect error_code("staff", request.replace("body of budget in de", " ")) == "bad_request"
  })
}

test "a rescheduled document goes at its new time, whether that's earlier or later" {
  first_time = each(5s, 1h)
  with_broker(() => {
    _ = follow("paul", :public)
    announce(draft_in("budget", none, first_time))
    scene.reschedule("budget", times_in(none, 20s))
    wait(18500ms)
    expect receive("paul") == ""
    expect receive("paul") == "#1 budget de fr end"
  })
}

test "a document that's rescheduled with only a press time loses its public time" {
  with_broker(() => {
    announce(draft_in("vote", 1h, 2h))
    release = times_in(30m, none)
    scene.reschedule("vote", release)

    line = status("vote").lines()[0]
    :report(entry) = json.decode<protocol.Message>(line) else panic("that isn't a report")
    expect entry.press == Standing { state: :expected, due: release.press, at: release.press }
    expect entry.public == Standing { state: :held, due: none, at: none, holds: [:no_time] }
  })
}

test "a withdrawal that races the last translation either stops the release or is refused" {
  with_broker(() => {
    sign_in_staff("colleague")
    _ = follow("paul", :public)
    scene.submit(draft_in("budget", 0s, 0s))
    scene.translate("budget", "de")
    (reply, _) = simulate(
      only: [],
      () => tasks.all(
        () => try_withdraw("budget", "colleague"),
        () => scene.translate("budget", "fr"),
      ),
    )

    expect reply is "ok" | "released"
    expect receive("paul") == if reply == "ok" { "" } else { "#1 budget de fr end" }
  })
}
