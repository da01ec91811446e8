import tasks
import server/scenarios
import ./scene { error_code, send, sign_in_staff, with_broker }

with scenarios

const budget = `{"type":"submit","id":"budget","release":{},"languages":["de"]}`

test "of two colleagues who replace a revision at once, only one succeeds" {
  with_broker(() => {
    sign_in_staff("colleague")
    _ = send("staff", budget)
    replacement = budget.replace(`"id"`, `"replaces":1,"id"`)
    codes = simulate(only: [], () => {
      tasks.map(["staff", "colleague"], connection => error_code(connection, replacement))
    })

    expect codes.sorted() == ["", "stale"]
  })
}

test "a translation needs a document, and can't be blank" {
  with_broker(() => {
    request = scene.translate_request("budget", "de")
    expect error_code("staff", request) == "not_found"
    _ = send("staff", budget)
    scene.translate("budget", "de")
    expect error_code("staff", request.replace("body of budget in de", " ")) == "bad_request"
  })
}
