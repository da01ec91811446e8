# Embargoed announcement broker

A TCP server that releases a chancellery's announcements to accredited journalists first, and to the public later. It holds each document until its time has come, its required translations are in, and everything that it cites can go too. It then pushes it to the audience, and tells staff what is holding up the rest. Staff can correct what has gone out, and journalists get a notice when an embargo changes.

## Running it

    stet build
    NO_TLS=1 STAFF_TOKENS=anna:use-32-random-hex-digits tmp/main --listen 127.0.0.1:7000

| Setting | Meaning |
|-|-|
| `STAFF_TOKENS` | Comma-separated `name:token` pairs, read at startup. The log names who made each change. |
| `TLS_CERT`, `TLS_KEY` | PEM files. They're needed unless `NO_TLS=1`, which sends tokens and embargoed texts in the clear. |
| `DATA` | The folder that holds the data, which is `data` by default. |
| `STET_MEMORY` | The memory limit, such as `256M`. Give it at least 128 MiB. By default it's the container's or the machine's. |

## An example

Each line is one JSON object, and `>` marks what the client sends. In place of `NOW`, write the current time, which `date -u +%FT%T.000Z` prints. Both of the budget's times have then passed, so it only waits for its French.

    > {"type":"sign_in","token":"use-32-random-hex-digits"}
    {"type":"signed_in","name":"anna","role":"staff"}
    > {"type":"submit","id":"budget","release":{"press":"NOW","public":"NOW"},"languages":["de","fr"]}
    {"type":"submitted","revision":1}
    > {"type":"translate","id":"budget","revision":1,"language":"de","title":"Voranschlag","body":"Er ist ausgeglichen."}
    {"type":"ok"}
    > {"type":"status","id":"budget"}
    {"type":"report","id":"budget","revision":1,"stage":"pending","press":{"state":"held","due":"NOW","overdue":true,"holds":[{"reason":"translation","language":"fr"}]},"public":{"state":"held","due":"NOW","overdue":true,"holds":[{"reason":"translation","language":"fr"}]}}
    {"type":"end"}
    > {"type":"translate","id":"budget","revision":1,"language":"fr","title":"Budget","body":"Il est équilibré."}
    {"type":"ok"}
    > {"type":"get","audience":"public","id":"budget"}
    {"type":"document","id":"budget","cites":[],"embargoed":false}
    {"type":"text","language":"de","title":"Voranschlag","body":"Er ist ausgeglichen."}
    {"type":"text","language":"fr","title":"Budget","body":"Il est équilibré."}
    {"type":"end"}
    > {"type":"follow","audience":"public"}
    {"type":"following","latest":1}

## The protocol

Times are RFC 3339, with an offset. One that's outside the years 0000 to 9999 in UTC gets `bad_request`. Ids and journalists' names are 1 to 64 of `a-z`, `0-9`, `-`, `_` and `.`. Language tags are lower-case and compared exactly, so `fr-ch` doesn't count as `fr`. A field marked `?` may be left out.

### Readers
`audience` is `public`, which anyone may read, or `press`, which needs a journalist's token.

| Request | Fields | Reply |
|-|-|-|
| `sign_in` | `token` | `signed_in`, with a `name` and a `role` |
| `get` | `audience`, `id` | A `document`, a `text` for each language, and `end`. One that's under embargo is `not_found`, like one that doesn't exist. |
| `follow` | `audience`, `after?` | `following`, and then each release whose number is above `after`. Without `after`, only new ones. |

A release is all the documents that could go at one moment. It's a `release` line with a `number` and a time `at`, then each `document` with its `text` lines, then any `notice` lines, and then `end`. **Use a release only once its `end` has come.** If the connection breaks or an `error` comes first, follow again after the last whole one.

A `document` that the public doesn't have yet is marked `embargoed`. Its `public_at`, if that's known, is when the public is expected to get it, allowing for what it cites and for its corrections.

The press keeps what it was given, but while a document is withdrawn its line has `"withdrawn":true`, in `get` and in any release. Otherwise the field is left out, even if it cites a withdrawn document.

A correction's line has `corrects`, the id of its original. The original's has `corrected_by`: those of its own corrections that the audience has and that aren't withdrawn, by release number and then by id. Both are left out when empty.

An embargoed document's `waits_for` has the ids in its report's holds for the public (see Staff), each once and in order, as in `"waits_for":["note","tax"]`. So it only has what the document waits for directly, and a withdrawn one has it too. A correction is never named until the press has it. The field is left out when empty.

When `embargoed`, `withdrawn` or `public_at` changes for a document that the press already had, for any reason, the press's feed gets a `notice`. It has the `id`, those three fields and `waits_for`, as in `{"type":"notice","id":"tax","embargoed":false}`. The notices of one moment are in one release, ordered by id, and that release may have no documents. Every line says what's true when it's made, so an old notice never gives an outdated time. A change to `waits_for` alone makes no notice, so use `get` for the latest. The public's feed has no notices.

`follow` and `watch` go on until the client closes its sending side, or sends another request, which is answered after a `stopped` line.

### Staff
| Request | Fields | What it does |
|-|-|-|
| `submit` | `id`, `release`, `languages`, `cites?`, `corrects?`, `replaces?` | Adds a document, and replies `submitted` with its `revision`. `release` has the times `press?` and `public?`. It may cite ids that have yet to be submitted. To rewrite a document, give its current revision as `replaces`, which drops all of its translations. |
| `translate` | `id`, `revision`, `language`, `title`, `body` | Adds or replaces the text in one language, including the original's. |
| `reschedule` | `id`, `release` | Replaces both times, or only the public's if the press has the document. |
| `withdraw` | `id` | Keeps it from whoever doesn't have it yet, until it's rescheduled or replaced. |
| `status` | `id` | Sends a `report` on it and on each unpublished document that it waits for, however indirectly, and `end`. |
| `pending` | | Sends a `report` on each document that's neither published nor withdrawn, and `end`. |
| `watch` | | The same, and then the reports that change, with an `end` after each batch. |
| `accredit` | `name`, `until` | Replies `accredited`, with a new `token` that replaces any that the journalist had. |
| `revoke` | `name` | Ends an accreditation, even partway through a release. What's already in the network's buffers can't be called back. |
| `journalists` | | Lists who is accredited. |

The reply is `ok` where no other is given.

`submit` and `reschedule` get `past`, and change nothing, if either audience's time would be more than an hour before the broker's clock. A time that the document already has for that audience (its report's `due`) may be repeated, however old. `exists`, `not_found`, `stale` and `released` come before `past`.

A correction is an ordinary document whose `corrects` is the id of an original, and its report has that too. A rewrite sets it afresh. An original that the public doesn't have yet waits for each of its corrections that isn't withdrawn, so they reach the public together. A published original stays published. These refusals come in this order, after `past` and before `too_many_pending`:

| Code | Meaning |
|-|-|
| `not_released` | The press doesn't have the original, or there's no such document. |
| `bad_correction` | It doesn't cite the original, or doesn't require all of the original's required languages. |
| `too_many_corrections` | The original has 16 others, counting withdrawn ones. |

For each audience, a report has a `state` (`released`, `expected` or `held`), the time that it's `due`, the time `at` which it went or is expected to, whether it's `overdue`, and its `holds`:

| `reason` | Meaning |
|-|-|
| `no_time` | It has no release time for this audience. |
| `translation` | The required `language` is missing. |
| `missing_citation` | Nothing has been submitted as the cited `id`. |
| `held_citation` | The cited `id` is held. Its own report says why. |
| `later_citation` | The cited `id` is expected after this document's time. |
| `held_correction`, `later_correction` | The same two, for a correction `id`. Only the public waits for those. |

### Errors and limits
An `error` has a `code` and a `message`. A malformed line gets `bad_request`, and src/rejection.stet lists the other codes. The connection closes after `bad_request`, `bad_token`, `too_long` and `busy`, or after five idle minutes outside `follow` and `watch`. After `unsure`, or no reply, a change may have been saved, so check with `status` or `journalists`.

The broker takes one connection for every 2 MiB of memory, or three for every four files that it may open if that's fewer. The public can have three quarters of them, and the public and the press together seven eighths, so that the rest are left for staff. A reader's request gets `busy` when their share is taken. A journalist who follows the public's feed counts as one of the public. One token holds at most four of the press's seats. Its further connections count toward the public's share, and can still read all that a journalist may.

Readers' traffic isn't rationed, so busy readers slow everyone: with 96 who kept fetching a 1 MB document, a release of 4,990 documents began 1.3 s late, and a journalist had the last of them after 13 s. Reply times may show that the broker is busy, as with a large release to the press, though not what's in it.

A title can have 1,000 bytes, a body 256 KiB, and a document 16 languages and 64 citations. At most 5,000 documents can be pending, so rescheduling a withdrawn one gets `too_many_pending` while 5,000 others are. If all of those are overdue, with 64 citations each, a change takes about 0.3 s, and releasing them all at once about 1 s. A request can have 4 MiB from staff, and 4 KiB from anyone else.

A request that moves all 5,000, with 64 citations each, takes 0.3 to 0.5 s until a journalist has the last notice, 0.7 to 0.9 s if each then waits for all 64, or 1.3 s if it publishes them all. Any request that could move an embargo looks through the pending documents, which takes 6 ms for about 5,000 with one citation each.

### Memory, and a full store
With 128 MiB or more, what the broker has accepted goes out on time, and staff can stop it and get their reports, whatever the public's connections do. These give way instead:

- **The store keeps room** to release any 5,000 of its unpublished documents at once, counting withdrawn ones, and is full when it has no more than that. A `submit` that doesn't fit gets `try_later`, and so does a `translate` into a language that isn't required. Publishing frees some room, and withdrawing frees none.
- **Watchers** are limited to one for each 64 MiB. A further `watch` gets `busy`.
- **Readers wait their turn** to fetch a text from the disk. Each audience has one fetch at a time for each 64 MiB. A reader who stops reading holds about 100 KiB, and is closed after a minute.

| About how many fit | 128 MiB | 256 MiB | 512 MiB |
|-|-:|-:|-:|
| Unpublished, with 64 citations, ids of 64 characters and one language | 2,700 | 5,400 | 25,000 |
| Unpublished, with no citations, a short id and one language | 18,000 | 42,000 | 190,000 |
| Published, the same, each with one notice | 59,000 | 110,000 | 270,000 |

With 64 citations of the longest ids, 5,000 documents fit in 256 MiB with up to six languages each. An older build's data folder may need more memory, to open or to release: it won't open with much over 200,000 documents for each 128 MiB.

Each notice is kept for good, and a full store still saves them. A change's notices take from 0.2 to 1.5 KB, so many thousands of changes to embargoes can take a full store past its limit. So can an older build, or a restart with less memory. The broker warns of that when it starts, and a large release may then stall until `STET_MEMORY` is raised.

Staff's own connections aren't rationed. One that's partway through thousands of reports takes 1 to 2 MiB, and keeps the old versions of the documents that change meanwhile. So if it stalls while thousands of large ones change twice, as by going to the press and then to the public, it can hold up the second change until it reads on or is closed.

When the store or the disk is full, `reschedule` and `withdraw` still work, however many documents they move. A full disk sets two limits. A request and the release that it sets free are saved together or not at all, so one that sets a large release free can get `try_later`. And a release's notices take a bit for each document that only the press has, counting withdrawn ones, while a full disk takes about 2 KiB a change.

## What's proved
The proofs assume that the store and the listener work, that nobody edits the data folder by hand, and that each change has the memory and disk that it needs. So it's only tested that releases, withdrawals and reports go through when the store is full or readers stall.

**Releasing**
- A document is never marked as released to an audience before that audience's time by the machine's clock, or while a language that staff required is missing.
- Submitting, rescheduling or withdrawing a document leaves it with the times that were asked for, leaving aside the press's once the press has it. Translating, rescheduling or withdrawing it doesn't change its required languages, its citations or what it corrects, and a translation only counts toward the revision that it names.
- Neither submitting nor rescheduling gives a document a new release time that's more than an hour ago. Until the press has the document, nothing else makes them fail with `past`. That the hour is counted from the machine's clock, and which refusal comes first, are only tested.
- All that a released document cites is in the same release or an earlier one. So documents that cite one another share a release.
- A correction is only accepted if the press has its original, and it cites that and requires all of its required languages. That nothing else is refused, the limit of 16 and the order of the refusals are only tested.
- An original never goes to the public without the corrections of it that are pending then.
- Each time that the broker looks, it finds and releases every document that can go. After every change, its timer is set to look again by the time that anything else can go, to the millisecond. That it then does look on time is only tested.
- Nothing changes or removes a release, or a released document's words, citations, original or release number. If a release has over eight notices, it's only tested that they're always for the same documents.
- Each audience's releases are numbered from 1 with no gaps, and each of its documents is in exactly one. Each language that a document counts as translated has a text in that language.

**What readers are sent**
- Each `following`, `release`, `document`, `text` and `notice` line is made only from what the audience that the reader asked for may know. That each line is up to date when it's made is only tested.
- A title or a body is only sent for an audience that the document has been released to, and only by `get` and `follow`.
- A release's `end` only comes after all of its documents, each with all of its languages, required or not, and then all of its notices. The public's releases have no notices. That a long text's parts add up to its whole line, and that a follower gets each release once and in order, are only tested.
- A `document` line has exactly the document's citations, all of which that audience has. It's `embargoed` exactly when the public doesn't have it. Only then can it have a `public_at`, which is never before the document's own public time. That it's the right time is only tested.
- A `document` line says `withdrawn` exactly when the document is withdrawn, and never to the public. Withdrawing sets that mark, rescheduling or replacing clears it, and translating or releasing leaves it alone.
- A `document` line's `corrects` is the document's original. Its `corrected_by` is exactly the document's corrections that this audience has and that aren't withdrawn, by release number and then by id. No line names an original or a correction that the audience doesn't have.
- `waits_for` only names documents that this one can't go to the public without: its own citations and pending corrections, which the press has and the public doesn't. They come once each, in order, and it never names the document itself. It's empty for the public, and for a document that the public has. That it agrees with the report's holds is only tested. A document that it names may not be the cause, since two can wait for each other, as an original and its correction do.
- A `notice` says what its document's line would. That the press has that document is checked before each notice is sent. That a release has notices for exactly the documents that changed, so that a journalist's last line about each is true apart from its `waits_for`, is only tested.
- Until something is released, submitting or editing a document changes nothing that's sent to an audience that doesn't have it. Nor does a release to the press change anything that's sent to the public. There are three gaps:
  - The press's `public_at`, `waits_for` and notices aren't covered, and a correction that the press doesn't have yet does change them: its original's `public_at` can become the correction's own time. That unrelated documents don't change them is only tested.
  - That a refusal gives nothing away is only tested.
  - Nothing covers how long a reply takes.

**Accreditation**
- The press is exactly those whose token is on the register and hasn't expired. Revoking or replacing a journalist's token takes it off the register.
- Releases, documents and notices are sent in pieces of at most 16 KiB, and a journalist's accreditation is checked afresh before each piece of the press's. That a piece which is still waiting for room is dropped when the accreditation ends is only tested.
- The register's list of journalists never has one whose time has run out.

**Connections**
- The public never has more than three quarters of the seats, nor all readers more than seven eighths, and staff need none. A connection only takes a seat at its first request, so it's only tested that staff can connect past a crowd that sends nothing.
- No token holds more than four of the press's seats, and every other reader's seat counts as the public's. A journalist who asks for a press seat is only given a public one when their token holds four, and nobody is refused a seat while there's one that they may have. That each request asks for the right kind of seat, under its own token, is only tested.

**Also checked before each change is saved:** nothing that has been released changes, no document's release number is below that of one it cites, and no document gets a new time that's more than 61 minutes back. (The extra minute allows for a clock that was just set back.)

**Only tested:** reading requests and the years that their times may have, turning messages into JSON and pieces, signing in and which token a connection has, passing each staff request on to the catalog or the register, telling a follower that their accreditation has ended, staff's reports, TLS, and what survives a crash, a power loss, a full disk or full memory. Releases, reports and every line that followers are sent are also compared with a plain model.

## The code
- **main**, **talk**, **protocol** and **caller** start the server, read requests and sign callers in.
- **seats** keeps connections free for the press and staff, and **memory** shares out the memory limit.
- **staff** makes changes, **board** sends reports, and **delivery** sends documents, a **page** of ids at a time.
- **view** is what one audience may know, and **secrecy** proves that it shows nothing else.
- **document**, **citations** and **catalog**, with its part **releasing**, decide what's released, and **timer** says when to look next.
- **corrections** and **notices** are the catalog's parts for those, and **moves** finds the embargoes that an edit changed.
- **footprint** is its part that estimates how much memory it needs.
- **consistency** says what's true of the catalog between changes.
- **forecast** and **report** work out what's held up, and why, and **embargoes** keeps the forecast that journalists share.
- **accreditation** is the register of journalists, and **state** has the rules on every change.

The scripts in test/ run the built server, and need Python 3 and `openssl`. slow/capacity_every_shape.py checks the store's limit with more kinds of document, so run it after a change to what's saved, or to Stet. NOTES.md has the rules.
