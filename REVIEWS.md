# Reviews

## 2027-01-08, at a5bcecf

### Bug: with memory full, one large release stops all releases, and staff can't withdraw anything

**Input.** Start the broker with `STET_MEMORY=128M`, and let T be 100 s from now. Every document requires only `de`, and all but the filler are translated.
1. Submit `tax-0000` to `tax-1999`, with no citations, a press time just past and the public time T. Submit `small` for T + 5 s and `other` for T + 200 s, with only public times.
2. Fill the store as test/full.py does, until `submit` gets `try_later` (about 16,000 withdrawn documents).
3. After T, `get` `small` as the public. As staff, `withdraw` or `reschedule` `other`.

**The right answer.** The 2,000 and `small` go out, as nothing holds them up (NOTES.md, rule 5), and `other` is withdrawn. README.md says "When the store is full, `reschedule` and `withdraw` still work", and none of its three limits applies: the disk has room, the request sets nothing free and makes no notice, and nobody is following the press's feed.

**What it did.**
- Nothing had gone out 210 s after T, when I stopped waiting, nor after a restart with the same memory. `small` was `not_found`, and its report said `expected` and `overdue`, with no holds. Only the log said why: "jobs: due is stuck … it ran out of memory".
- The same `reschedule` that worked before T now had its connection reset, with no reply. So did each `withdraw`, of `other` or of one of the 2,000. In another run, `withdraw` got `try_later`.
- After a restart with 1 GiB, everything went out at once, including `other`, which staff had tried four times to withdraw.

It also happens with 3,000 documents, and with 4,990 at 256 MiB. With 1,000 at 128 MiB, or 4,990 at 512 MiB, all was on time. With 2,000 it's near the edge: in one run, a `withdraw` just after T worked and set the release off.

### For the owner to decide
I saw each of these. They follow the documents, or fall in a gap that those name, but could hurt someone.
1. **Should a journalist be told that a document waits for one that isn't the cause?** The press has `tax` and its correction `fix`, both translated and due at 12:00. Withdraw `tax`, and its line says `"waits_for":["fix"]`, though nothing is wrong with `fix`. This matches the report and the ticket's fifth case, but not the plain sense of rule 15. NOTES.md only warns of documents that cite one another, and it happens to any withdrawn original with a pending correction that the press has.
2. **May the press see the time of a correction that it doesn't have?** The press has `tax`, due at 15:00. Submit and translate a correction for the press at 17:00 and the public at 18:00. `tax` now has a `public_at` of 18:00 and no `waits_for`, so it looks postponed. That's the open question in NOTES.md.
3. **Should staff still get reports when memory is full?** At 256 MiB, with 4,999 embargoed documents of 64 citations and a full store, `pending`, and `status` of the last one, had their connections reset. README.md only warns that journalists are cut off there.
4. **Should a late optional translation be lost?** Once a document has gone out, `translate` into a further language gets `released`.
5. **Is it enough that a revocation stops further writes?** A journalist who had stopped reading could still read 127 KB of an embargoed text, which was sent before they were revoked.
6. **Is a warning enough for a journal that's cut short after a crash?** I killed the broker and cut its journal in half. It logged that it removed 132 bytes, and served with 146 of 300 releases, and a revoked token working again. After a clean stop, it refuses to start on such a file. Both are the store's own behavior.

### What I tried, and found right
- 100 runs of 260 random staff requests, with corrections, rings and kills, against a separate model written from README.md. Releases, notices and `public_at` all agreed with it, and `waits_for` with the reports.
- Odd times (leap seconds, nanoseconds, the years 0000 and 9999), repeated or misspelled fields, deep nesting, bad UTF-8, texts that look like protocol lines, and half-closed connections.
- Four staff and two followers at once through 12 kills: 4,034 documents each arrived once, with their rings, and none early. A second broker on the same folder is refused.
- Crowds that stay silent, trickle bytes or stall in TLS: staff always got in. 1,000 readers fetching a 4 MB document made a release 0.7 s late. An embargoed id and an unknown one were refused within 0.3 µs of each other.
- 4,990 documents of 64 citations and 16 languages, due at once with 256 MiB, and 400 due at once on a simulated full disk.
- Catching up on 22,000 of the press's releases took 8 s, against 2 s for 11,000.

I didn't try a real full disk, or setting the machine's clock.
