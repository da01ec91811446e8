# Reviews

The bugs below have been mended, and the scripts in test/ have their cases. Staff now get reports when memory is full, and for the other questions, the owner has kept the behavior that's described.

## 2027-01-08, at a5bcecf

### Bug: with memory full, one large release stops all releases, and staff can't withdraw anything

**Input.** Start the broker with `STET_MEMORY=128M`, and let T be 100 s from now. Every document requires only `de`, and all but the filler are translated.
1. Submit `tax-0000` to `tax-1999`, with no citations, a press time just past and the public time T. Submit `small` for T + 5 s and `other` for T + 200 s, with only public times.
2. Fill the store as test/full.py does, until `submit` gets `try_later` (about 16,000 withdrawn documents).
3. After T, `get` `small` as the public. As staff, `withdraw` or `reschedule` `other`.

**The right answer.** The 2,000 and `small` go out, as nothing holds them up (NOTES.md, rule 5), and `other` is withdrawn. README.md says "When the store is full, `reschedule` and `withdraw` still work", and none of its three limits applies: the disk has room, the request sets nothing free and makes no notice, and nobody is following the press's feed.

**What it did.**
- Nothing had gone out 210 s after T, when I stopped waiting, nor after a restart with the same memory. `small` was `not_found`, and its report said `expected` and `overdue`, with no holds. Only the log said why: "jobs: due is stuck … it ran out of memory".
- The same `reschedule` that worked before T now had its connection reset, with no reply. So did each `withdraw`, of `other` or of one of the 2,000. In another run, `withdraw` got `try_later`.
- After a restart with 1 GiB, everything went out at once, including `other`, which staff had tried four times to withdraw.

It also happens with 3,000 documents, and with 4,990 at 256 MiB. With 1,000 at 128 MiB, or 4,990 at 512 MiB, all was on time. With 2,000 it's near the edge: in one run, a `withdraw` just after T worked and set the release off.

### For the owner to decide
I saw each of these. They follow the documents, or fall in a gap that those name, but could hurt someone.
1. **Should a journalist be told that a document waits for one that isn't the cause?** The press has `tax` and its correction `fix`, both translated and due at 12:00. Withdraw `tax`, and its line says `"waits_for":["fix"]`, though nothing is wrong with `fix`. This matches the report and the ticket's fifth case, but not the plain sense of rule 15. NOTES.md only warns of documents that cite one another, and it happens to any withdrawn original with a pending correction that the press has.
2. **May the press see the time of a correction that it doesn't have?** The press has `tax`, due at 15:00. Submit and translate a correction for the press at 17:00 and the public at 18:00. `tax` now has a `public_at` of 18:00 and no `waits_for`, so it looks postponed. That's the open question in NOTES.md.
3. **Should staff still get reports when memory is full?** At 256 MiB, with 4,999 embargoed documents of 64 citations and a full store, `pending`, and `status` of the last one, had their connections reset. README.md only warns that journalists are cut off there.
4. **Should a late optional translation be lost?** Once a document has gone out, `translate` into a further language gets `released`.
5. **Is it enough that a revocation stops further writes?** A journalist who had stopped reading could still read 127 KB of an embargoed text, which was sent before they were revoked.
6. **Is a warning enough for a journal that's cut short after a crash?** I killed the broker and cut its journal in half. It logged that it removed 132 bytes, and served with 146 of 300 releases, and a revoked token working again. After a clean stop, it refuses to start on such a file. Both are the store's own behavior.

### What I tried, and found right
- 100 runs of 260 random staff requests, with corrections, rings and kills, against a separate model written from README.md. Releases, notices and `public_at` all agreed with it, and `waits_for` with the reports.
- Odd times (leap seconds, nanoseconds, the years 0000 and 9999), repeated or misspelled fields, deep nesting, bad UTF-8, texts that look like protocol lines, and half-closed connections.
- Four staff and two followers at once through 12 kills: 4,034 documents each arrived once, with their rings, and none early. A second broker on the same folder is refused.
- Crowds that stay silent, trickle bytes or stall in TLS: staff always got in. 1,000 readers fetching a 4 MB document made a release 0.7 s late. An embargoed id and an unknown one were refused within 0.3 µs of each other.
- 4,990 documents of 64 citations and 16 languages, due at once with 256 MiB, and 400 due at once on a simulated full disk.
- Catching up on 22,000 of the press's releases took 8 s, against 2 s for 11,000.

I didn't try a real full disk, or setting the machine's clock.

## 2027-01-08, at 6f12911

A second review of the same code, in the places that the one above left out.

### Bug 1: strangers who stop reading can hold up every release, and keep staff from withdrawing

This ends as the bug above does, but the store is only about a seventh full, and anyone who can connect can bring it about.

**Input.** Start the broker with `STET_MEMORY=256M`, and let T be 30 s from now.
1. Publish `law` in four languages, each with a body of `"1";"2"` and a CRLF, 29,000 times (a table of 261,000 bytes).
2. Submit and translate 4,990 documents for T, with ids of 64 digits, each citing the 64 before it in a ring. Do the same for `small` at T + 5 s and `other` at T + 60 s, with no citations. All require only `de`, and have only public times.
3. From T − 4 s to T + 150 s, keep 96 connections open without signing in, which is the public's share. Each has a 4 KiB receive buffer, sends `{"type":"get","audience":"public","id":"law"}` ten times, reads nothing, and connects afresh after 50 s.
4. From T + 6 s, as staff, `withdraw` `other` four times, 5 s apart.

**The right answer.** The ring goes at T and `small` at T + 5 s (NOTES.md, rule 5), and `other` is withdrawn. That's what happens without step 3. README.md allows that readers slow everyone, by 0.7 s in its example, but not that they stop releases or staff.

**What it did,** in both of two runs. Nothing went out until the strangers left. Each `withdraw` had its connection reset, with no reply. At T + 151 s everything was published, including `other`. The log said "due is stuck … it ran out of memory".

| `law`'s bodies | Memory | Strangers | Due at T | Outcome |
|-|-|-|-|-|
| 259,000 bytes of plain prose | 256 MiB | 96 | 4,990 | 30 s late, and all four withdrawals reset (two runs), or 16 s late with a crowd that didn't reconnect |
| 256 KiB of U+0001, as in test/load.py | 512 MiB, 1 GiB | 192, 384 | 4,990 | stuck until they left, and all four reset |
| U+0001 | 256 MiB | 96 | 2,000 | stuck until they left, and the one withdrawal reset |
| U+0001 | 256 MiB | 96 | 1,000 | on time |
| the table | 256 MiB | 96 | 3,000 | on time |
| the table | 512 MiB | 192 | 4,990 | on time |

### Bug 2: the same strangers can keep a long document from the press

**Input.** With 256 MiB, submit and withdraw 28,000 of test/full.py's fillers. That takes about two thirds of the memory, and the store still accepts changes. Publish `law` with the plain prose, and bring in the 96 strangers. Then let a document with one such body fall due for the press, while a journalist is following.

**The right answer.** The journalist gets it, as they do in 15 ms without the strangers. They have one of the press's own seats, and README.md only warns of a cut for notices of 5,000 documents in a full store.

**What it did.** It reset their connection, and again each of the three times that they resumed. They got the release once the strangers had left. It didn't happen with 24,000 fillers, or with a body of 20,000 bytes.

With an empty store and no stalling, 5 or 6 of 96 public followers were also reset in a release of a U+0001 body, at 256 MiB. None was at 512 MiB or 1 GiB, with the public's share taken.

### Bug 3: with the largest catalog, `watch` is cut off at the first change

**Input.** With 256 MiB, submit 4,990 documents with ids of 64 digits and a public time far ahead, each citing the 64 before it in a ring, and translate none. Send `watch`, and read all that comes. On another connection, submit any other document.

**The right answer.** The new document's report, and `end`. The catalog is within README.md's limits, the store is far from full, and `watch` goes on until the client stops it.

**What it did.** The first batch came whole. At the change, the connection ended with no `error`, and the log said "task stopped: Memory". With 512 MiB, one watcher was fine, but only one of three or four was left. With 4 GiB, ten were fine.

### For the owner to decide
I saw each of these too.
1. **Should a document go out if one of its texts is damaged on disk?** I flipped one bit of a pending document's French in the stopped broker's files. It started, reported no hold, and published the document. Readers get the German and then `try_later`, every time, so a follower who resumes as README.md says never gets past that release. `translate` gets `released`, and only the log names the cause. That goes against rule 2, though README.md assumes that the store works.
2. **Should changing the original's words keep the old translations?** With `de` and `fr` both saying "5 %", `translate` `de` again with "7 %". The two went out together, disagreeing. Only a rewrite with `replaces` drops translations.
3. **Should a rewrite lift a withdrawal that its author hasn't seen?** `withdraw` leaves the revision as it is. So a colleague's `submit` with `replaces` 1 was accepted afterwards, and the document went out once translated.
4. **Should `watch` show a document that comes and goes within a quarter of a second?** One that was submitted, translated and published just after another change was in no batch.

### What I tried, and found right
- Setting a simulated clock back by 5 s to an hour, and forward past an expiry and a release. Nothing went early, and no token came back.
- Real `EIO` and `ENOSPC` from writes and syncs, injected with strace. Nothing unsaved was sent, releases resumed within a second, and `status` after `unsure` still held after a kill. On a simulated full disk: a restart, withdrawing documents of 64 long citations, and 600 reschedules.
- Data folders from b378811 and 9a0cebf open, and take corrections and notices. Those builds refuse the newer folder.
- A data folder that's moved or replaced while in use (changes are refused), a second broker through a link, and malformed settings.
- 150 refused or half-closed connections that go on sending or never read, with and without TLS: staff and journalists always got in.
- Revoking a stalled journalist over TLS, and killing the TLS helper.
- 9,000 followers had a release within a second, over TLS too. Catching up on 44,000 of the press's releases took 20 s, and delayed staff by 10 ms at most.
- Texts of only invisible spaces, and times that are nearly RFC 3339.

I didn't fill a real disk or set the machine's own clock.
