// What the broker does when the machine, the disk or the clock fails it.
import server/scenarios { move_clock, power_loss, set_disk_fault, start, wait }
import ./document { Citations, Draft }
import ./scene {
  accredit, announce, draft_in, follow, outline, receive, reschedule, send, sign_in,
  sign_in_journalist, sign_in_staff, submit, translate, translate_request, try_submit, try_withdraw,
  with_broker, withdraw,
}

with scenarios

test "a restart releases what fell due meanwhile, and keeps the other times and the tokens" {
  with_broker(() => {
    token = accredit("rita", 1h)
    announce(draft_in("budget", 10s, 30s))
    power_loss()
    wait(20s)
    start([])

    _ = sign_in("rita", token)
    expect follow("rita", :press) == "following #1 budget de fr end"
    expect follow("paul", :public) == "following"
    wait(10s)
    expect receive("paul") == "#1 budget de fr end"
  })
}

test "release times follow the clock when it's set" {
  with_broker(() => {
    _ = follow("paul", :public)
    announce(draft_in("budget", 10s, 10s))
    move_clock(-1h)
    wait(20s)
    expect receive("paul") == ""
    move_clock(1h)
    wait(2s)
    expect receive("paul") == "#1 budget de fr end"
  })
}

test "a clock that's set back a little doesn't let a document out early" {
  with_broker(() => {
    _ = follow("paul", :public)
    submit(draft_in("draft", none, none))
    move_clock(-30s)
    announce(draft_in("budget", 10s, 10s))
    wait(8500ms)
    expect receive("paul") == ""

    // The job still goes by the old time, so it runs too soon, and is retried within a minute.
    wait(1m)
    expect receive("paul") == "#1 budget de fr end"
  })
}

test "a release that can't be saved isn't sent until it can" {
  with_broker(() => {
    _ = follow("paul", :public)
    announce(draft_in("budget", 5s, 5s))
    set_disk_fault(:full)
    wait(10s)
    expect receive("paul") == ""
    set_disk_fault(:ok)
    wait(1m)
    expect receive("paul") == "#1 budget de fr end"
  })
}

test "whatever fails, linked documents go out whole, together and once" {
  with_broker(() => {
    announce(draft_in("budget", 0s, 2s, cites: ["tax"]))
    submit(draft_in("tax", 0s, 1s, cites: ["budget"]))
    translate("tax", "de")
    last_translation = translate_request("tax", "fr")
    reply = simulate(() => {
      answer = send("staff", last_translation)
      wait(2s)
      answer
    })

    // Only a translation that wasn't confirmed is sent again.
    if reply != scene.ok {
      sign_in_staff("retry")
      expect outline(send("retry", last_translation)) is "ok" | "released"
    }

    wait(1m)
    expect follow("paul", :public) == "following #1 budget de fr tax de fr end"
  })
}

test "whatever fails, a confirmed revocation stays in force" {
  with_broker(() => {
    token = accredit("rita", 1h)
    reply = simulate(() => send("staff", `{"type":"revoke","name":"rita"}`))
    if reply == scene.ok { expect outline(sign_in("rita", token)) == "bad_token" }
  })
}

test "whatever fails, a withdrawal and its notice are saved together, or neither is" {
  with_broker(() => {
    token = accredit("rita", 1h)
    announce(draft_in("tax", 0s, 1h))
    reply = simulate(() => try_withdraw("tax"))

    wait(1m)
    _ = sign_in("rita", token)
    is_withdrawn = scene.get("rita", :press, "tax").contains(`"withdrawn":true`)
    expect is_withdrawn or reply != "ok"
    expect follow("rita", :press, after: 1)
      == if is_withdrawn { "following #2 ~tax end" } else { "following" }
  })
}

test "with the disk full, a document that many others wait for can still be moved" {
  (count, id_size) = each((7, 64), (8, 64), (40, 64), (199, 3))
  with_broker(() => {
    sign_in_journalist("rita")
    announce(draft_in("tax", 0s, 1h))
    for number in 0..count {
      announce(draft_in(number.zero_pad(id_size), 0s, 1h, cites: ["tax"]))
    }

    expect follow("rita", :press, after: count + 1) == "following"
    fill_disk()

    notices = List.filled_by(count, number => "~{number.zero_pad(id_size)}").join(" ") + " ~tax"
    withdraw("tax")
    expect receive("rita") == "#{count + 2} {notices} end"
    reschedule("tax", scene.times_in(none, 2h))
    expect receive("rita") == "#{count + 3} {notices} end"
  })
}

// Unlike `set_disk_fault`, this leaves the store the room that it has set aside.
fn fill_disk() {
  scenarios.main_host().edit_disk(disk => disk.free_bytes = 0)
  cites: Citations = List.filled_by(64, number => number.zero_pad(64))
  for number in 0..100 {
    filler = Draft {
      id: "filler-{number}",
      release: scene.times_in(none, none),
      languages: ["de"],
      cites,
    }

    if try_submit(filler) == "try_later" { return }
  }

  panic("the disk never filled up")
}
