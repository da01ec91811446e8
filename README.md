# Embargoed announcement broker

This TCP server releases a chancellery's announcements to accredited journalists first, and to the public later. Staff submit each document with a release time for each audience, the languages that it requires and the documents that it cites. The broker holds it until its time has come, its translations are in, and everything that it cites can go too. It then sends it to that audience, and tells staff what is holding up the rest.

Start with the example and the warnings. After those come [what's proved](#whats-proved), [the protocol](#the-protocol), [the errors](#errors), [the limits](#limits) and [the code](#the-code).

## Running it

Build the broker, and start it with one member of staff:

```sh
stet build
NO_TLS=1 STAFF_TOKENS=anna:use-32-random-hex-digits tmp/main --listen 127.0.0.1:7000
```

| Setting | Meaning |
|-|-|
| `STAFF_TOKENS` | This has comma-separated `name:token` pairs, and is read at startup. The log names who made each change. |
| `TLS_CERT`, `TLS_KEY` | These PEM files are needed unless `NO_TLS=1`, which sends tokens and embargoed texts in the clear. |
| `DATA` | This folder holds the data. It's `data` by default. |
| `STET_MEMORY` | This is the memory limit, such as `256M`, and should be at least 128 MiB. By default it's the container's or the machine's. |

## An example

Clients send and receive one JSON object on each line. Paste this into a second terminal, while the broker is running on a new data folder. Anna submits a budget that the press may have now and the public in 2099, and the journalist Rita fetches it.

```sh
python3 - <<'EOF'
import json, socket, time

def connect():
    return socket.create_connection(("127.0.0.1", 7000)).makefile("rw", encoding="utf-8")

def ask(connection, kind, **fields):
    print(json.dumps({"type": kind, **fields}), file=connection, flush=True)
    for line in connection:
        print(line, end="")
        reply = json.loads(line)
        if reply["type"] not in ["report", "document", "text"]:
            return reply

anna, rita, public = connect(), connect(), connect()
now, later = time.strftime("%Y-%m-%dT%H:%M:%SZ", time.gmtime()), "2099-01-01T09:00:00Z"

print("# Anna submits the budget, which waits for its French.")
ask(anna, "sign_in", token="use-32-random-hex-digits")
ask(anna, "submit", id="budget", release={"press": now, "public": later}, languages=["de", "fr"])
ask(anna, "translate", id="budget", revision=1, language="de", title="Voranschlag", body="Ja.")
ask(anna, "status", id="budget")

print("# She adds the French, and accredits Rita.")
ask(anna, "translate", id="budget", revision=1, language="fr", title="Budget", body="Adopté.")
token = ask(anna, "accredit", name="rita", until=later)["token"]

print("# Rita gets the budget, and the public doesn't.")
ask(rita, "sign_in", token=token)
ask(rita, "get", audience="press", id="budget")
ask(public, "get", audience="public", id="budget")

print("# Anna ends the embargo early.")
ask(anna, "reschedule", id="budget", release={"public": now})
ask(public, "get", audience="public", id="budget")
ask(public, "follow", audience="public")
EOF
```

It prints this, though with another token and another time for the press:

```text
# Anna submits the budget, which waits for its French.
{"type":"signed_in","name":"anna","role":"staff"}
{"type":"submitted","revision":1}
{"type":"ok"}
{"type":"report","id":"budget","revision":1,"stage":"pending","press":{"state":"held","due":"2027-01-08T09:00:00.000Z","overdue":true,"holds":[{"reason":"translation","language":"fr"}]},"public":{"state":"held","due":"2099-01-01T09:00:00.000Z","overdue":false,"holds":[{"reason":"translation","language":"fr"}]}}
{"type":"end"}
# She adds the French, and accredits Rita.
{"type":"ok"}
{"type":"accredited","token":"5f0c1d2e3a4b59687766554433221100"}
# Rita gets the budget, and the public doesn't.
{"type":"signed_in","name":"rita","role":"journalist"}
{"type":"document","id":"budget","cites":[],"embargoed":true,"public_at":"2099-01-01T09:00:00.000Z"}
{"type":"text","language":"de","title":"Voranschlag","body":"Ja."}
{"type":"text","language":"fr","title":"Budget","body":"Adopté."}
{"type":"end"}
{"type":"error","code":"not_found","message":"there is no such document"}
# Anna ends the embargo early.
{"type":"ok"}
{"type":"document","id":"budget","cites":[],"embargoed":false}
{"type":"text","language":"de","title":"Voranschlag","body":"Ja."}
{"type":"text","language":"fr","title":"Budget","body":"Adopté."}
{"type":"end"}
{"type":"following","latest":1}
```

## Warnings
- `translate` leaves the other languages alone. So a change of meaning needs a rewrite with `replaces`, which drops all the translations.
- A rewrite or a `reschedule` lifts a withdrawal, even a colleague's that its author hasn't seen.
- `watch` may miss a document that comes and goes within a quarter of a second.
- A text that's damaged on disk doesn't hold its document up, and followers then can't get past that release.
- A journal that's cut short after a crash loses what was cut, with only a warning in the log.

## What's proved
The compiler proves these for every input. It assumes that the store and the listener work, that nobody edits the data folder, and that each change has the memory and disk that it needs.

- **Nothing goes early or incomplete.** No document is released to an audience before its time by the machine's clock, without a required language, or before what it cites. No original goes to the public without its pending corrections.
- **Nothing is held needlessly.** Each time that the broker looks, it releases all that can go, and sets its timer for when more can. That it then looks on time is only tested.
- **Releases are final.** Nothing changes a release, or a released document's words or citations. Each audience's releases are numbered with no gaps, and each of its documents is in exactly one.
- **Staff's times, languages and citations are saved as asked,** apart from the press's time once the press has the document. A translation only counts toward the revision that it names, and no new time is more than an hour back. A correction is only accepted if the press has its original, and it cites that and requires its languages.
- **Readers get only their audience's documents.** No line names a document that the audience doesn't have. A release's `end` only comes after all of its documents, languages and notices.
- **A document's line is true** in its `cites`, `corrects`, `corrected_by`, `embargoed` and `withdrawn`. Its `public_at` is never before its own public time, and `waits_for` only names documents that it can't go without. A notice says what that line would.
- **Hidden work stays hidden.** Until something is released, editing a document changes nothing that's sent to an audience that doesn't have it. Nor does a release to the press change what the public is sent. This doesn't cover refusals, reply times, or the press's notices, `public_at` and `waits_for`, which a hidden correction can change.
- **Accreditation is checked at the moment of sending,** before each 16 KiB of the press's feed or documents. Expired, revoked and replaced tokens fail that check.
- **Seats are kept for staff and the press,** in the shares that are under Limits. That each request asks for the right kind of seat, and that staff can connect past a silent crowd, are only tested.

**These are only tested:**
- Requests are read, signed in and passed on correctly, with or without TLS, and get the right refusal, with the hour counted from the machine's clock.
- A follower gets each release once and in order, as whole lines that are up to date.
- Reports, `public_at` and `waits_for` are right, and a release has notices for exactly the documents that changed.
- A release with over eight notices always has them for the same documents.
- A write that's waiting when an accreditation ends is dropped, and a follower is told of the end.
- Releases and withdrawals survive a crash, a power loss, a full disk, a full store and readers who stall.

The tests also compare releases, reports and feeds with a plain model. Before each change is saved, the broker checks that nothing released has changed or gone before what it cites, and that no document has gained a time long past.

## The protocol
Times are RFC 3339 with an offset, in the years 0000 to 9999 in UTC. Ids and journalists' names are 1 to 64 of `a-z`, `0-9`, `-`, `_` and `.`. Language tags are 2 to 35 of `a-z`, `0-9` and `-`, and are compared exactly, so `fr-ch` doesn't count as `fr`. A field marked `?` may be left out. The reply is `ok` where no other is given.

### Readers
Anyone may read the audience `public`, and `press` needs a journalist's token.

| Request | Fields | What it does |
|-|-|-|
| `sign_in` | `token` | Replies `signed_in`, with a `name` and a `role`. Staff use it too. |
| `get` | `audience`, `id` | Sends a `document`, a `text` for each language, and `end`. |
| `follow` | `audience`, `after?` | Sends `following` with the `latest` number, and then each release above `after`, or else each new one. |

A release is all that could go at one moment. It has a `release` line with a `number` and a time `at`, each `document` with its `text` lines, any `notice` lines, and `end`. **Use a release only once its `end` has come.** If the connection breaks or an `error` comes first, follow again after the last whole one. `follow` and `watch` go on until the client closes its sending side, or sends another request, which is answered after a `stopped` line.

Every line says what's true when it's made. Besides `id` and `cites`, a `document` has `embargoed`, which is true until the public has it, and those of these that apply:

| Field | Meaning |
|-|-|
| `public_at` | The public is expected to get it then, allowing for its citations and corrections. |
| `withdrawn` | It's withdrawn itself, though the press keeps what it was given. |
| `waits_for` | These sorted ids are in its report's holds for the public, and the press has them. They may not be the cause, since two documents can wait for each other. |
| `corrects` | It's a correction of this original. |
| `corrected_by` | The audience has these corrections of it, which aren't withdrawn. They're ordered by release number and then by id. |

When `embargoed`, `withdrawn` or `public_at` changes for a document that the press already had, the press's feed gets a `notice` with the `id`, those fields and `waits_for`. The notices of one moment are in one release, ordered by id, which may have no documents. A change to `waits_for` alone makes no notice.

### Staff
| Request | Fields | What it does |
|-|-|-|
| `submit` | `id`, `release`, `languages`, `cites?`, `corrects?`, `replaces?` | Adds a document, and replies `submitted` with its `revision`. `release` has the times `press?` and `public?`. It may cite ids that have yet to be submitted. To rewrite a document, give its current revision as `replaces`. |
| `translate` | `id`, `revision`, `language`, `title`, `body` | Adds or replaces the text in one language, including the original's. |
| `reschedule` | `id`, `release` | Replaces both times, or only the public's if the press has the document. |
| `withdraw` | `id` | Keeps it from whoever doesn't have it yet, until it's rescheduled or rewritten. |
| `status` | `id` | Sends a `report` on it and on each unpublished document that it waits for, however indirectly, and `end`. |
| `pending` | | Sends a `report` on each document that's neither published nor withdrawn, and `end`. |
| `watch` | | Does the same, and then sends the reports that change, with an `end` after each batch. |
| `accredit` | `name`, `until` | Replies `accredited`, with a `token` that replaces any that the journalist had. |
| `revoke` | `name` | Ends an accreditation, even partway through a release. |
| `journalists` | | Lists who is accredited, by name. |

To correct a document that has gone out, submit another whose `corrects` is its id. A rewrite sets that field afresh. An unpublished original waits for each correction that isn't withdrawn, so they reach the public together. A published one stays published.

A report has the document's `revision`, its `stage` (`pending`, `withdrawn` or `published`) and any `corrects`. For each audience, it has a `state` (`released`, `expected` or `held`), the time that it's `due`, the time `at` which it went or is expected to, whether it's `overdue`, and its `holds`:

| `reason` | Meaning |
|-|-|
| `no_time` | It has no release time for this audience. |
| `translation` | The required `language` is missing. |
| `missing_citation` | Nothing has been submitted as the cited `id`. |
| `held_citation`, `held_correction` | The document `id` is held, and its own report says why. |
| `later_citation`, `later_correction` | The document `id` is expected after this one's time. |

## Errors
An `error` has a `code` and a `message`. The connection closes after the first four. Where several of those from `exists` to `too_many_pending` apply to a `submit` or a `reschedule`, the first is given.

| Code | Meaning |
|-|-|
| `bad_request` | The line is malformed, or a field is unknown or out of range. |
| `bad_token` | The token isn't valid. |
| `too_long` | The line is too long. |
| `busy` | There's no seat for this connection, or no room for another watcher. |
| `staff_only` | The request needs a staff token. |
| `not_accredited` | The request needs a journalist's token that's still in force. |
| `ahead` | `after` is above the latest release's number. |
| `no_journalist` | Nobody with that name is accredited. |
| `exists` | A document already has that id. |
| `not_found` | There's no such document, or the reader's audience doesn't have it yet. |
| `released` | The request would change what has already gone out. |
| `stale` | That isn't the document's current revision. |
| `past` | A release time is over an hour back, and isn't already that audience's `due`. Or the public's is before that of the press, which has the document, or `until` has passed. |
| `not_released` | The press doesn't have the correction's original. |
| `bad_correction` | The correction doesn't cite its original, or doesn't require all of the original's required languages. |
| `too_many_corrections` | The original has 16 others, counting withdrawn ones. |
| `too_many_pending` | 5,000 other documents are pending. |
| `too_many_languages` | The document would have over 16, counting required ones that are still to come. |
| `try_later` | The broker can't do that now, as when the store or the disk is full. Nothing was changed. |
| `unsure` | The change may have been saved, as it may if no reply comes. Check with `status` or `journalists`. |

## Limits
**Sizes.** A title can have 1,000 bytes and a body 256 KiB. A document can have 16 languages, 64 citations and 16 corrections. A request can have 4 MiB from staff, and 4 KiB from anyone else. At most 5,000 documents can be pending, so rescheduling a withdrawn one gets `too_many_pending` while 5,000 others are.

**Connections.** The broker takes one for every 2 MiB of memory, or three for every four files that it may open if that's fewer. The public can have three quarters of these seats and all readers seven eighths, which leaves the rest for staff. One token holds at most four of the press's seats. Its further connections count as the public's, as does one that follows the public's feed, but can read all that a journalist may. A connection is closed after five idle minutes outside `follow` and `watch`, or a minute of not reading what it's sent. For each 64 MiB, there can be one watcher, and each audience can fetch one text from the disk at a time.

**Speed.** With 5,000 documents of 64 citations each, a change or a release can take about a second. Readers aren't rationed, so busy ones slow everyone: with 96 fetching a 1 MB document, a release of that size began 1.3 s late and took 13 s to reach a journalist. Reply times may show that the broker is busy, though not with what.

**A full store.** The store keeps enough memory to release any 5,000 of its unpublished documents at once, and is full when it has no more. A `submit` that doesn't fit then gets `try_later`, as does a `translate` into a language that isn't required. Publishing frees some room, and withdrawing frees none. With 128 MiB or more, releases, `reschedule`, `withdraw` and reports still work, whatever the public's connections do.

| About how many documents fit | 128 MiB | 256 MiB | 512 MiB |
|-|-:|-:|-:|
| Unpublished, with 64 citations, ids of 64 characters and one language | 2,700 | 5,400 | 25,000 |
| Unpublished, with no citations, a short id and one language | 18,000 | 42,000 | 190,000 |
| Published, the same, each with one notice | 59,000 | 110,000 | 270,000 |

With 64 such citations, 5,000 documents fit in 256 MiB with up to six languages each.

**A store over its limit.** The broker warns of this when it starts, and releases and withdrawals may fail until `STET_MEMORY` is raised. It has three causes:
- The broker was restarted with less memory.
- An older build wrote the data folder, which may need more memory to release, or even to open if it has over 200,000 documents for each 128 MiB.
- Notices are saved even when the store is full, and take 0.2 to 1.5 KB a change for good. With 128 MiB and a full store, a release of 2,733 documents went out after 60,000 changes that each moved eight embargoes. After 100,000 it hadn't gone 5 s past its time, and `withdraw` was reset.

**Stalled clients.** A reader who stops reading holds about 100 KiB. A staff connection that's partway through thousands of reports holds 1 to 2 MiB, and the old versions of whatever changes meanwhile. If thousands of large documents change twice, it can hold up the second change until it reads on or is closed.

**A full disk.** `reschedule` and `withdraw` still work, if they add under about 2 KiB. A request is saved together with the release that it sets free, so one that frees a large release can get `try_later`. Their notices take a bit for each document that only the press has, counting withdrawn ones.

## The code
NOTES.md has the rules that must always hold. These are the modules in src/:
- **main**, **talk**, **protocol** and **caller** start the server, read requests and sign callers in. **seats** and **memory** share out connections and memory.
- **staff** makes changes, **state** has the rules on every change, and **accreditation** is the register of journalists.
- **catalog** holds each **document**. Its parts **groups** and **releasing** find and release what can go, using **citations** and **timer**. Its other parts are **corrections**, **notices** and **footprint**, with **consistency** and **terms** for the claims.
- **forecast** and **report** work out what's held up, and **board** sends that to staff. **embargoes** keeps the journalists' forecast, **moves** finds what an edit changed in it, and **nodes** numbers documents for these graphs.
- **delivery** sends documents in **portions**, and its part **admission** guards each write. It reads only an audience's **view**, which **secrecy** proves to show nothing else.

`stet prove` checks the proofs, and `stet test --scripts` runs the tests, whose scripts need Python 3 and `openssl`. The scripts in slow/ are run by hand. Run slow/capacity_every_shape.py after a change to what's saved, or to Stet.
