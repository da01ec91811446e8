import json
import tasks
import server/scenarios { wait, write_bytes }
import ./audience { Times }
import ./protocol { DocumentHeading, Follow, Get, Request }
import ./scene {
  accredit, announce, draft_in, follow, get, outline, receive, reschedule, revoke, send, sign_in,
  sign_in_journalist, submit, translate, translate_as, with_broker, withdraw,
}

with scenarios

test "the press gets a document at its time, and the public at its own" {
  with_broker(() => {
    sign_in_journalist("rita")
    expect follow("rita", :press) == "following"
    expect follow("paul", :public) == "following"
    announce(draft_in("budget", 10s, 20s))

    wait(8s)
    expect receive("rita") == ""
    expect receive("rita") == "#1 budget de fr end"
    wait(8500ms)
    expect receive("paul") == ""
    expect receive("paul") == "#1 budget de fr end"
    expect receive("rita") == "#2 ~budget end"
  })
}

test "the last translation sets off documents that cite one another, in one release" {
  with_broker(() => {
    _ = follow("paul", :public)
    announce(draft_in("budget", 0s, 0s, cites: ["tax"]))
    submit(draft_in("tax", 0s, 0s, cites: ["budget"]))
    translate("tax", "de")
    expect receive("paul") == ""
    translate("tax", "fr")
    expect receive("paul") == "#1 budget de fr tax de fr end"
  })
}

test "outsiders can't tell that an embargoed document exists" {
  with_broker(() => {
    announce(draft_in("secret", 0s, 1h))
    expect get("paul", :public, "secret") == get("paul", :public, "nothing")
    expect get("paul", :press, "secret") == get("paul", :press, "nothing")
    for after in 0..3 { expect follow("paul", :press, after) == "not_accredited" }
    expect follow("paul", :public, after: 1) == "ahead"

    announce(draft_in("notice", 0s, 0s))
    expect follow("paul", :public) == "following #1 notice de fr end"
  })
}

test "staff can't read an embargoed document" {
  with_broker(() => {
    announce(draft_in("budget", 0s, 24h * 365))
    expect outline(get("staff", :press, "budget")) == "not_accredited"
    expect follow("staff", :press) == "not_accredited"
    expect outline(get("staff", :public, "budget")) == "not_found"
  })
}

test "a journalist can get a document, marked as embargoed" {
  with_broker(() => {
    sign_in_journalist("rita")
    announce(draft_in("tax", 0s, none))
    expect get("rita", :press, "tax").lines() == [
      `{"type":"document","id":"tax","cites":[],"embargoed":true}`,
      `{"type":"text","language":"de","title":"title of tax in de","body":"body of tax in de"}`,
      `{"type":"text","language":"fr","title":"title of tax in fr","body":"body of tax in fr"}`,
      `{"type":"end"}`,
    ]
  })
}

test "a follower is told their own audience's latest release" {
  with_broker(() => {
    sign_in_journalist("rita")
    announce(draft_in("secret", 0s, 1h))
    expect send("rita", `{"type":"follow","audience":"press"}`) == `{"type":"following","latest":1}`
    expect send("paul", `{"type":"follow","audience":"public"}`)
      == `{"type":"following","latest":0}`
  })
}

test "an optional translation goes out with the required ones" {
  with_broker(() => {
    _ = follow("paul", :public)
    submit(draft_in("budget", 0s, 0s))
    for language in ["rm", "fr", "de"] { translate("budget", language) }
    expect receive("paul") == "#1 budget de fr rm end"
    expect outline(get("pia", :public, "budget")) == "budget de fr rm end"
  })
}

test "a document lists what it cites, and isn't embargoed for anyone once it's public" {
  with_broker(() => {
    sign_in_journalist("rita")
    announce(draft_in("law", 0s, 0s))
    announce(draft_in("audit", 0s, 0s))
    announce(draft_in("tax", 0s, 5s, cites: ["law", "audit"]))
    wait(5s)
    for audience in Audience.all {
      expect get("rita", audience, "tax").lines()[0]
        == `{"type":"document","id":"tax","cites":["law","audit"],"embargoed":false}`
    }
  })
}

test "a journalist is told when the public will really get a document" {
  with_broker(() => {
    sign_in_journalist("rita")
    audit_time = scene.time_in(2h)
    announce(draft_in("audit", 0s, 2h))
    announce(draft_in("tax", 0s, 1h, cites: ["audit"]))
    expect scene.field(get("rita", :press, "tax").lines()[0], "public_at") == audit_time
  })
}

test "the press is told that a document is withdrawn, until it's rescheduled" {
  with_broker(() => {
    scene.set_clock(scene.today("09:00"))
    announce(draft_in("decree", 0s, 3h))
    announce(draft_in("note", 0s, 3h, cites: ["decree"]))
    withdraw("decree")

    sign_in_journalist("rita")
    decree = `{"type":"document","id":"decree","cites":[],"embargoed":true,"withdrawn":true}`
    note =
      `{"type":"document","id":"note","cites":["decree"],"embargoed":true,"waits_for":["decree"]}`
    expect get("rita", :press, "decree").lines()[0] == decree
    expect outline(get("rita", :press, "decree")) == "decree de fr end"
    expect get("rita", :press, "note").lines()[0] == note
    feed = scene.ask("rita", :follow(Follow { audience: :press, after: 0 })).lines()
    expect feed.has(decree) and feed.has(note)
    expect outline(get("paul", :public, "decree")) == "not_found"
    expect outline(get("paul", :public, "note")) == "not_found"

    reschedule("decree", Times { public: scene.today("13:00") })
    public_at = `"public_at":"2027-01-08T13:00:00.000Z"`
    expect get("rita", :press, "decree").contains(decree.replace(`"withdrawn":true`, public_at))
    expect get("rita", :press, "note").contains(note.replace("true", "true,{public_at}"))
  })
}

test "a reader can resume after any release, or ask for new ones only" {
  with_broker(() => {
    for id in ["a", "b"] { announce(draft_in(id, 0s, 0s)) }
    expect follow("paul", :public, after: 1) == "following #2 b de fr end"
    expect outline(send("paul", `{"type":"follow","audience":"public"}`)) == "stopped following"
    announce(draft_in("c", 0s, 0s))
    expect receive("paul") == "#3 c de fr end"
  })
}

test "a follower may stay silent for hours" {
  with_broker(() => {
    _ = follow("paul", :public)
    announce(draft_in("budget", 3h, 3h))
    wait(3h, jumps: 10)
    expect receive("paul") == "#1 budget de fr end"
  })
}

type Ending = revoked | replaced | expired

// Ends an accreditation that has at most ten seconds left.
fn end_accreditation(name: Str, ending: Ending) {
  match ending {
    :revoked => revoke(name)
    :replaced => _ = accredit(name, 1h)
    :expired => wait(10s)
  }
}

test "a journalist who is following is turned away as soon as their accreditation ends" {
  ending = each(Ending.all)
  with_broker(() => {
    sign_in_journalist("rita", 10s)
    _ = follow("rita", :press)
    announce(draft_in("budget", 20s, 1h))
    end_accreditation("rita", ending)
    expect receive("rita") == "not_accredited"

    wait(20s)
    expect receive("rita") == ""
    expect outline(get("rita", :press, "budget")) == "not_accredited"
  })
}

test "a journalist whose token is replaced can resume with the new one, and misses nothing" {
  with_broker(() => {
    sign_in_journalist("rita")
    announce(draft_in("audit", 0s, 1h))
    expect follow("rita", :press) == "following #1 audit de fr end"
    token = accredit("rita", 1h)
    announce(draft_in("budget", 0s, 1h))
    expect receive("rita") == "not_accredited"

    expect outline(sign_in("rita", token)) == "signed_in"
    expect follow("rita", :press, after: 1) == "following #2 budget de fr end"
  })
}

test "a new text in one language leaves the other languages alone" {
  with_broker(() => {
    submit(draft_in("tax", none, none))
    for language in ["de", "fr"] { translate_as("tax", language, "5 %") }
    translate_as("tax", "de", "7 %")
    reschedule("tax", scene.times_in(none, 0s))

    reply = get("paul", :public, "tax")
    expect outline(reply) == "tax de fr end"
    expect reply.lines()[1..3].map(line => scene.field(line, "body")) == ["7 %", "5 %"]
  })
}

// Releases a document to the press, with a text that doesn't fit in the network's buffers.
fn announce_long(id: DocumentId) {
  submit(draft_in(id, 0s, 1h))
  translate_as(id, "de", "x".repeat(200_000) + "the last words")
  translate(id, "fr")
}

test "a release of several pages, and a text of several parts, both arrive whole" {
  with_broker(() => {
    ids = List.filled_by(129, number => number.zero_pad(3))
    for id in ids { announce(draft_in(id, 0s, 0s, cites: ["law"])) }
    body = "Zürich ".repeat(30_000)
    submit(draft_in("law", 0s, 0s))
    translate_as("law", "de", body)
    translate("law", "fr")

    feed = scene.ask("paul", :follow(Follow { audience: :public, after: 0 }))
      + "\n"
      + scene.listen("paul")
    documents = ids.map(id => "{id} de fr").join(" ")
    expect outline(feed.trim_end()) == "following #1 {documents} law de fr end"
    expect feed.contains(json.quote(body))
  })
}

// slow/patience.py does the same with a longer text, on real sockets.
test "a reader may stop reading for up to a minute" {
  (pause, is_served) = each((50s, true), (70s, false))
  with_broker(() => {
    submit(draft_in("law", 0s, 0s))
    for language in ["de", "fr"] { translate_as("law", language, "x".repeat(10_000)) }
    whole = get("pia", :public, "law") + "\n"

    request = json.encode(Request.get(Get { audience: :public, id: "law" })) + "\n"
    _ = write_bytes("paul", request.repeat(10), 0s)
    wait(pause)
    rest = write_bytes("paul", "", 1s)
    expect (rest.bytes().utf8_lossy() == whole.repeat(10)) == is_served
    expect rest.is_closed() != is_served
  })
}

const simulated_buffer_size = 64 << 10

test "a journalist who stalls holds up nobody, and can't read on once their accreditation ends" {
  ending = each(Ending.all)
  with_broker(() => {
    for name in ["slow", "quick"] {
      sign_in_journalist(name, 10s)
      _ = follow(name, :press)
    }

    announce_long("budget")
    expect receive("quick") == "#1 budget de fr end"

    end_accreditation("slow", ending)
    rest = write_bytes("slow", "", 1s)
    expect rest.is_closed() and not rest.bytes().contains("the last words")
    expect rest.bytes().size <= simulated_buffer_size
  })
}

test "a release that's stopped between two lines gets a refusal, and no end" {
  ending = each(Ending.all)
  with_broker(() => {
    sign_in_journalist("rita", 10s)
    announce(draft_in("budget", 0s, 1h))
    request = json.encode(Request.follow(Follow { audience: :press, after: 0 })) + "\n"
    (first, _) = simulate(
      only: [],
      () => tasks.all(
        () => write_bytes("rita", request, 10s),
        () => end_accreditation("rita", ending),
      ),
    )

    // An ending that comes during a write, and not between two, cuts the journalist off instead.
    var replies: List<scenarios.Reply> = [first]
    if not first.is_closed() { replies.push(write_bytes("rita", "", 1s)) }
    sent = outline(replies.flat_map(reply => reply.bytes()).utf8_lossy())
    expect sent.ends_with("not_accredited") != replies.any(reply => reply.is_closed())
    expect "following #1 budget de fr end ".starts_with(sent.trim_suffix("not_accredited"))
  })
}

test "a journalist is told of an expiry even while the disk is full" {
  with_broker(() => {
    sign_in_journalist("rita", 10s)
    _ = follow("rita", :press)
    scenarios.set_disk_fault(:full)
    wait(10s)
    expect receive("rita") == "not_accredited"
  })
}

test "a journalist who stalls in a release isn't told a public time that has been called off" {
  delay: Duration? = each(none, 2h)
  moved: DocumentId = each("tax", "budget")
  with_broker(() => {
    sign_in_journalist("rita")
    _ = follow("rita", :press)
    announce(draft_in("tax", 0s, 1h, cites: ["budget"]))
    announce_long("budget")

    release = scene.times_in(none, delay)
    reschedule(moved, release)
    heading = DocumentHeading {
      id: "tax",
      cites: ["budget"],
      embargoed: true,
      public_at: release.public,
      waits_for: if moved == "budget" { [moved] } else { [] },
    }

    expect scene.listen("rita").contains(Message.document(heading).line())
  })
}

test "a text that's waiting for room isn't sent once the journalist's accreditation has ended" {
  ending = each(Ending.all)
  with_broker(() => {
    sign_in_journalist("rita", 10s)
    _ = follow("rita", :press)
    submit(draft_in("budget", 0s, 1h))

    // Each text is one piece, and the fifth is the first that doesn't fit in the buffer.
    for language in ["en", "es", "it", "rm", "de", "fr"] {
      translate_as("budget", language, "x".repeat(15_000) + "the last words in {language}")
    }

    end_accreditation("rita", ending)
    rest = write_bytes("rita", "", 1s)
    expect rest.is_closed() and not rest.bytes().contains("the last words in it")
  })
}

// Six of these are always more than the network's buffers hold.
type BodySize = Int where 11_000 <= it <= 40_000

test "wherever a journalist stalls, not one more byte is sent once their accreditation ends" (
  sizes: [BodySize; 6],
  ending: Ending,
  is_following: Bool,
) {
  with_broker(() => {
    sign_in_journalist("rita", 10s)
    submit(draft_in("budget", 0s, 1h))
    for at, language in ["en", "es", "it", "rm", "de", "fr"] {
      translate_as("budget", language, "x".repeat(sizes[at]))
    }

    request: Request = if is_following {
      :follow(Follow { audience: :press, after: 0 })
    } else {
      :get(Get { audience: :press, id: "budget" })
    }

    first = write_bytes("rita", json.encode(request) + "\n", 0s)
    wait(1s)
    end_accreditation("rita", ending)
    rest = write_bytes("rita", "", 1s)
    expect first.bytes().is_empty() and rest.bytes().size <= simulated_buffer_size
    expect rest.is_closed()
  })
}
