import server/scenarios
import ./scene { accredit, announce, error_code, outline, send, sign_in, submit, with_broker }

with scenarios

test "staff see the documents that aren't public yet" {
  with_broker(() => {
    announce("law", 0s, 0s)
    announce("budget", 0s, 1h)
    submit("tax", 0s, 1h)
    expect outline(send("staff", `{"type":"pending"}`))
      == "budget:released,expected tax:held!,held end"
    expect outline(send("staff", `{"type":"status","id":"law"}`)) == "law:released,released end"
    expect send("staff", `{"type":"status","id":"tax"}`)
      .contains(`{"reason":"translation","language":"fr"}`)
  })
}

test "neither a journalist nor a stranger may use any staff command" {
  with_broker(() => {
    submit("tax", 1h, 2h)
    _ = sign_in("rita", accredit("rita", 1h))
    requests: List<Text> = [
      `{"type":"status","id":"tax"}`,
      `{"type":"pending"}`,
      `{"type":"submit","id":"tax","release":{},"languages":["de"]}`,
      scene.translate_request("tax", "de"),
      `{"type":"reschedule","id":"tax","release":{}}`,
      `{"type":"withdraw","id":"tax"}`,
      `{"type":"accredit","name":"urs","until":"2999-01-01T00:00:00Z"}`,
      `{"type":"revoke","name":"rita"}`,
      `{"type":"journalists"}`,
    ]
    for request in requests {
      for name in ["rita", "stranger"] { expect error_code(name, request) == "staff_only" }
    }
  })
}
