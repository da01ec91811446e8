import server/scenarios { wait }
import ./document { Citations }
import ./scene {
  announce, draft_in, error_code, outline, receive, send, sign_in_journalist, submit, with_broker,
  withdraw,
}

with scenarios

test "staff see the documents that aren't public yet" {
  with_broker(() => {
    announce(draft_in("law", 0s, 0s))
    announce(draft_in("budget", 0s, 1h))
    submit(draft_in("tax", 0s, 1h))
    expect outline(send("staff", `{"type":"pending"}`))
      == "budget:released,expected tax:held!,held end"
    expect outline(scene.status("law")) == "law:released,released end"
    expect scene.status("tax").contains(`{"reason":"translation","language":"fr"}`)
  })
}

test "a watcher hears when a document falls overdue, and of each change until it's public" {
  with_broker(() => {
    scene.sign_in_staff("desk")
    expect outline(send("desk", `{"type":"watch"}`)) == "end"
    submit(draft_in("draft", none, none))
    expect receive("desk") == "draft:held,held end"
    submit(draft_in("tax", 10s, 20s))
    expect receive("desk") == "tax:held,held end"

    wait(10s)
    expect receive("desk") == "tax:held!,held end"
    for language in ["de", "fr"] { scene.translate("tax", language) }
    expect receive("desk") == "tax:released,expected end"
    wait(10s)
    expect receive("desk") == "tax:released,released end"
    expect outline(send("desk", `{"type":"pending"}`)) == "stopped draft:held,held end"
  })
}

test "a long reply is about one moment, whatever changes while it's being read" {
  request = each(`{"type":"pending"}`, `{"type":"status","id":"039"}`, `{"type":"watch"}`)
  with_broker(() => {
    unknown: Citations = List.filled_by(63, number => number.zero_pad(64))
    for number in 0..40 {
      submit(
        draft_in(number.zero_pad(3), 1h, 1h, cites: unknown + [((number + 1) % 40).zero_pad(3)])
      )
    }

    scene.sign_in_staff("desk")
    _ = scenarios.write_bytes("desk", "{request}\n", 0s)
    wait(1s)
    withdraw("038")

    reply = scene.listen("desk")
    expect reply.count(`"stage":"pending"`) == 40 and outline(reply).ends_with(" end")
    expect receive("desk") == if request.contains("watch") { "038:held,held end" } else { "" }
  })
}

test "neither a journalist nor a stranger may use any staff command" {
  with_broker(() => {
    submit(draft_in("tax", 1h, 2h))
    sign_in_journalist("rita")
    requests: List<Text> = [
      `{"type":"status","id":"tax"}`,
      `{"type":"pending"}`,
      `{"type":"watch"}`,
      `{"type":"submit","id":"tax","release":{},"languages":["de"]}`,
      scene.translate_request("tax", "de"),
      `{"type":"reschedule","id":"tax","release":{}}`,
      `{"type":"withdraw","id":"tax"}`,
      `{"type":"accredit","name":"urs","until":"2999-01-01T00:00:00Z"}`,
      `{"type":"revoke","name":"rita"}`,
      `{"type":"journalists"}`,
    ]
    for request in requests {
      for name in ["rita", "stranger"] { expect error_code(name, request) == "staff_only" }
    }
  })
}
