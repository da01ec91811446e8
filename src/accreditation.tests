import json
import server/scenarios { checkpoint, count_files_containing, move_clock, wait }
import ./protocol
import ./samples { hour }
import ./scene {
  accredit, error_code, field, revoke, send, sign_in, sign_in_journalist, with_broker,
}

test "an accreditation ends at its time, even if it hasn't been removed yet" {
  var register = Register()
  token = hash_token("secret")
  register.accredit(token, Accreditation { name: "rita", until: hour(9) }, hour(8))
  expect register.admits(:press, token, hour(9) - 1us)
  expect not register.admits(:press, token, hour(9))
  expect not register.admits(:press, hash_token("guess"), hour(8))
  expect not register.admits(:press, none, hour(8))
  expect register.admits(:public, none, hour(8))
}

test "a token works until it's replaced or revoked, and isn't saved or logged" with scenarios {
  with_broker(() => {
    since = checkpoint()
    first = accredit("rita", 1h)
    second = accredit("rita", 1h)
    expect field(sign_in("old", first), "code") == "bad_token"
    expect sign_in("new", second) == `{"type":"signed_in","name":"rita","role":"journalist"}`
    expect count_files_containing(second) == 0 and not since.was_logged(second)

    revoke("rita")
    expect field(sign_in("late", second), "code") == "bad_token"
    expect error_code("staff", `{"type":"revoke","name":"rita"}`) == "no_journalist"
    expect since.was_logged("staff member anna revoked rita")
  })
}

test "journalists are listed by name, once each" with scenarios {
  with_broker(() => {
    for name in ["urs", "rita", "urs"] { _ = accredit(name, 1h) }
    reply = json.decode<protocol.Message>(send("staff", `{"type":"journalists"}`))
    :journalists(listed) = reply else panic("that isn't a list")
    expect listed.journalists.map(journalist => journalist.name) == ["rita", "urs"]
  })
}

test "setting the clock back doesn't revive an accreditation" with scenarios {
  with_broker(() => {
    token = accredit("rita", 10s)
    expect send("staff", `{"type":"journalists"}`).contains("rita")
    wait(15s)
    move_clock(-1h)
    expect field(sign_in("rita", token), "code") == "bad_token"
    expect send("staff", `{"type":"journalists"}`) == `{"type":"journalists","journalists":[]}`
  })
}

test "a journalist can't accredit anyone, and staff can't for a time that's past" with scenarios {
  with_broker(() => {
    sign_in_journalist("rita")
    request = `{"type":"accredit","name":"urs","until":"1960-01-01T00:00:00Z"}`
    expect error_code("rita", request) == "staff_only"
    expect error_code("staff", request) == "past"
  })
}

test "staff aren't shown an expired journalist, even while the disk is full" with scenarios {
  with_broker(() => {
    _ = accredit("rita", 10s)
    scenarios.set_disk_fault(:full)
    wait(11s)
    expect send("staff", `{"type":"journalists"}`) == `{"type":"journalists","journalists":[]}`
  })
}
