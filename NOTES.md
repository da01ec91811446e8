# Notes

## Rules that must always hold
1. Nobody receives a document, or even its title, before their audience's release time. Nor are they sent the id of a correction that their audience doesn't have.
2. A document goes out with all of its required translations, or not at all.
3. A document never reaches an audience before everything that it cites, so documents that cite one another go out together. Nor does an original go to the public without every correction of it that's pending then.
4. Nothing meant for the press is sent to someone who isn't accredited at that moment. The public's feed has no notices, and none of its lines has `waits_for`.
5. A document that nothing holds up goes out, and staff are told what holds up each of the others.
6. Nothing is sent until its release is on disk. What has gone out is never changed, lost or released a second time, even after a crash. That includes which ids a release has notices for, which is saved together with their cause.
7. Readers can't take the seats that are kept for staff, nor the public those kept for the press, and no token holds more than four of the press's.
8. No request gives a document a new release time that's more than an hour in the past.
9. A `document` line says `withdrawn` exactly when the document is withdrawn. For a journalist who has read the press's whole feed, the last line about each document gives its true `embargoed`, `withdrawn` and `public_at`.
10. A line never says that a document waits for one that isn't holding it up at that moment, according to its report.
11. Neither a full store nor anything that the public's connections do stops a release, or keeps it from a journalist in one of the press's seats who is reading. This needs 128 MiB or more, and a store that isn't over its limit. An older build or a restart with less memory can leave it over, and so can notices, which a full store still saves: with 128 MiB, a release of 2,733 documents went out after 60,000 changes that each moved eight embargoes, but not after 100,000.
12. While the disk has room, staff can always withdraw or reschedule a document that hasn't gone out, and get an answer to `status` and `pending`. This has the same limits as rule 11, so after those 100,000 changes `withdraw` had its connection reset. Also, rescheduling a withdrawn document gets `too_many_pending` while 5,000 others are pending.

## Other rules
**Times**
- There are two audiences only. Journalists are members of the public too, so the press's time can't be later than the public's.
- A document with no time for the press goes to the press at the public's time. So leaving the press's time out of a request moves it there, unless the press has the document, and gets `past` if the public's time is over an hour back and the press's was another.
- A document with no time for the public doesn't go to the public. It stays pending, and counts toward the 5,000, until it's withdrawn, so that one postponed without a date isn't forgotten.
- A release time that has passed means as soon as nothing else holds the document up. Once accepted, it stays good however late that is.
- Times go by the machine's clock. Just after that is set back, or after a full disk has room again, a release can be up to a minute late.
- A time outside the years 0000 to 9999 that's already in the data folder stays in force, and is sent in a form that isn't RFC 3339.

**Documents**
- A translation that isn't required goes out with the others if it's there by the first release, and never holds anything up.
- Withdrawing a document doesn't erase it, and holds up whatever cites it. It drops the document's times, apart from the press's once the press has it, so they count as new if they're given again.
- A correction holds its original back from when it's submitted, even if it has no times or translations yet. While it's withdrawn, neither it nor its own corrections do. Once it's rescheduled or rewritten it does again, unless the public has the original by then.
- Released documents are kept for good.

**Readers**
- Each audience's releases are numbered from 1 with no gaps, so the numbers give nothing away.
- An accredited journalist can read all of the press's releases, including those from before they were accredited.
- The moment of sending is when bytes are handed to the operating system. A journalist whose accreditation ends can still read what was handed over before then, which may be a few hundred KiB if they had stopped reading.
- A journalist who is following is told `not_accredited` as soon as their accreditation ends, or is cut off if a line is being written, as when they have stopped reading.
- A connection's seat is chosen at each request. So a journalist's connection in a public seat stays there until its next request, even if one of the token's four has closed.
- Until the press has a correction, its original looks as if it had been postponed itself: `waits_for` doesn't name the correction, and `public_at` may show the correction's time.
- A change that an older build saved gets no notice afterwards. A journalist who read the document's line before that change has to ask for it again.
- If a long text can't be read from the disk once its line has begun, the reader is cut off.

**Staff**
- Staff can't read embargoed titles or texts through the broker. They see ids, languages and times.
- A reply to `status` or `pending`, or a batch of `watch`, is about one moment, however long it takes to read.
- A report lists the holds for corrections after those for citations, ordered by id.
- The log has documents' ids, but never a title, a text or a token.
