# Notes

## Open questions
- **Must a folder that an older build overfilled work with the same memory?** One that's over today's limit opens, logs a warning and takes no new documents, but rules 17 and 18 only hold once it has more memory. A small document also takes 430 bytes where it took 160, so a folder with over 200,000 documents for each 128 MiB needs more memory before it opens.
- **Must 5,000 documents of 64 citations fit in 256 MiB whatever their languages?** With the longest ids, they fit with up to six languages each. More would leave too little room to be sure of releasing them.
- **May a withdrawn document be rescheduled while 5,000 others are pending?** Rule 18 says always, but it still gets `too_many_pending`, since rule 17 relies on that limit.

## Rules that must always hold
1. Nobody receives a document, or even its title, before their audience's release time.
2. A document goes out with all of its required translations, or not at all.
3. A document never reaches an audience before everything that it cites, so documents that cite one another go out together.
4. Nothing meant for the press is sent to someone who isn't accredited at that moment.
5. A document that nothing holds up goes out, and staff are told what holds up each of the others.
6. What has gone out is never changed, lost or released a second time, even after a crash.
7. Readers can't take the seats that are kept for staff, nor the public those kept for the press.
8. No request gives a document a new release time that's more than an hour in the past.
9. No token holds more than four of the press's seats.
10. A `document` line says `withdrawn` exactly when the document is withdrawn.
11. An original never goes to the public without every correction of it that's pending then.
12. No reader is sent even the id of a correction that their audience doesn't have.
13. For a journalist who has read the press's whole feed, the last line about each document gives its true `embargoed`, `withdrawn` and `public_at`.
14. Which ids a release has notices for is saved together with their cause, and never changes. The public's feed has no notices.
15. A line never says that a document waits for one that isn't holding it up at that moment.
16. No line that the public is sent has `waits_for`.
17. Neither a full store nor anything that the public's connections do stops a release, or keeps it from a journalist in one of the press's seats who is reading.
18. While the disk has room, staff can always withdraw or reschedule a document that hasn't gone out, and get an answer to `status` and `pending`.

## Other rules
- There are two audiences only. Journalists are members of the public too, so the press's time can't be later than the public's.
- Staff can't read embargoed titles or texts through the broker. They see ids, languages and times.
- The moment of sending is when bytes are handed to the operating system. A journalist whose accreditation ends can still read what was handed over before then, which may be a few hundred KiB if they had stopped reading.
- Times go by the machine's clock. Just after that is set back, or after a full disk has room again, a release can be up to a minute late.
- Nothing is sent until its release is on disk.
- A release time that has passed means as soon as nothing else holds the document up. Once accepted, it stays good however late that is.
- Leaving out the press's time moves it to the public's, unless the press has the document. So that gets `past` if the public's time is over an hour back and the press's was another.
- Withdrawing a document drops its times, apart from the press's once the press has it, so they count as new if they're given again.
- A document with no time for the press goes to the press at the public's time. One with no time for the public doesn't go to the public.
- A document with no public time stays pending, and counts toward the 5,000, until it's withdrawn, so that one postponed without a date isn't forgotten.
- A translation that isn't required goes out with the others if it's there by the first release, and never holds anything up.
- Each audience's releases are numbered from 1 with no gaps, so the numbers give nothing away.
- An accredited journalist can read all of the press's releases, including those from before they were accredited.
- A journalist who is following is told `not_accredited` as soon as their accreditation ends, or is cut off if a line is being written, as when they have stopped reading.
- A connection's seat is chosen at each request. So a journalist's connection in a public seat stays there until its next request, even if one of the token's four has closed.
- `public_at`, `withdrawn` and `waits_for` allow for all that staff had done when their line was made, even partway through a release.
- Withdrawing a document doesn't erase it, and holds up whatever cites it. Released documents are kept for good.
- A correction holds its original back from when it's submitted, even if it has no times or translations yet.
- A withdrawn correction that's rescheduled or rewritten holds its original back again, unless the public has that by then. While it's withdrawn, its own corrections don't hold the original back.
- A report lists the holds for corrections after those for citations, ordered by id.
- Until the press has a correction, its original looks as if it had been postponed itself: `waits_for` doesn't name the correction, and `public_at` may show the correction's time.
- A reply to `status` or `pending`, or a batch of `watch`, is about one moment, however long it takes to read.
- If a long text can't be read from the disk once its line has begun, the reader is cut off.
- What holds a document up is what its report says. So documents that cite one another can each be in the other's `waits_for`, even if only one of them is the cause.
- A change that an older build saved gets no notice afterwards. A journalist who read the document's line before that change has to ask for it again.
- A time outside the years 0000 to 9999 that's already in the data folder stays in force, and is still sent in a form that isn't RFC 3339.
- Ids and journalists' names are 1 to 64 of `a-z`, `0-9`, `-`, `_` and `.`. Language tags are lower-case and compared exactly, so `fr-ch` doesn't count as `fr`.
- The log has documents' ids, but never a title, a text or a token.
