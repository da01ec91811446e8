// Signing in, bad input, and starting and stopping.
import server/scenarios { checkpoint, power_loss, send_sigterm, start, write_bytes }
import ./scene { error_code, field, send, sign_in_staff, submit_budget, with_broker }

with scenarios

const accepted = `{"type":"submitted","revision":1}`

test "only staff can submit" {
  with_broker(() => {
    expect error_code("stranger", submit_budget) == "staff_only"
    expect send("staff", submit_budget) == accepted
  })
}

test "a wrong token closes the connection" {
  with_broker(() => {
    reply =
      write_bytes("stranger", `{"type":"sign_in","token":"guess"}` + "\n{submit_budget}\n", 1s)
    expect field(reply.bytes().utf8_lossy(), "code") == "bad_token"
    expect reply.is_closed()
  })
}

test "a malformed request closes the connection, and the lines after it aren't run" {
  request = each(
    "hello",
    submit_budget.replace("budget", "Budget"),
    submit_budget.replace(`["de"]`, "[]"),
    submit_budget.replace(`"id"`, `"cite":["law"],"id"`),
    submit_budget.replace(`{}`, `{"pres":"2030-01-01T08:00:00Z"}`),
    submit_budget.replace(`{}`, `{"public":"2030-01-01T08:00:00"}`),
    submit_budget.replace(
      `{}`,
      `{"press":"2030-01-01T08:00:01Z","public":"2030-01-01T09:00:00+01:00"}`,
    ),
  )
  with_broker(() => {
    reply = write_bytes("staff", "{request}\n{submit_budget}\n", 1s)
    expect field(reply.bytes().utf8_lossy(), "code") == "bad_request"
    expect reply.is_closed()
  })
}

test "only staff may send a long line" {
  with_broker(() => {
    padded = submit_budget + " ".repeat(5_000)
    expect error_code("stranger", padded) == "too_long"
    expect send("staff", padded) == accepted
  })
}

test "a confirmed document survives a power failure" {
  with_broker(() => {
    _ = send("staff", submit_budget)
    power_loss()
    start([])
    sign_in_staff("later")
    expect error_code("later", submit_budget) == "exists"
  })
}

test "a shutdown doesn't wait for a client that's idle, following or watching" {
  with_broker(() => {
    expect scene.follow("paul", :public) == "following"
    sign_in_staff("desk")
    expect send("desk", `{"type":"watch"}`) == `{"type":"end"}`

    since = checkpoint()
    send_sigterm()
    expect since.exit_codes() == [0]
    elapsed_ms = checkpoint().at - since.at
    expect elapsed_ms < 1000
  })
}
