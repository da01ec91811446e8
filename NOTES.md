# Notes

## Open questions
- **May `waits_for` name a correction that the press doesn't have yet?** The ticket asks for every id in the report's holds, but rule 12 forbids that one, so it's left out until the press has the correction. Until then, its original looks as if it had been postponed itself. (If documents that cite one another all wait for each other until the same time, a journalist could still guess that there's a correction, though not its id.)

## Rules that must always hold
1. Nobody receives a document, or even its title, before their audience's release time.
2. A document goes out with all of its required translations, or not at all.
3. A document never reaches an audience before everything that it cites, so documents that cite one another go out together.
4. Nothing meant for the press is sent to someone who isn't accredited at that moment.
5. A document that nothing holds up goes out, and staff are told what holds up each of the others.
6. What has gone out is never changed, lost or released a second time, even after a crash.
7. Readers can't take the seats that are kept for staff, nor the public those kept for the press.
8. No request gives a document a new release time that's more than an hour in the past.
9. No token holds more than four of the press's seats.
10. A `document` line says `withdrawn` exactly when the document is withdrawn.
11. An original never goes to the public without every correction of it that's pending then.
12. No reader is sent even the id of a correction that their audience doesn't have.
13. For a journalist who has read the press's whole feed, the last line about each document gives its true `embargoed`, `withdrawn` and `public_at`.
14. Which ids a release has notices for is saved together with their cause, and never changes. The public's feed has no notices.
15. A line never says that a document waits for one that isn't holding it up at that moment.
16. No line that the public is sent has `waits_for`.

## Other rules
- There are two audiences only. Journalists are members of the public too, so the press's time can't be later than the public's.
- Staff can't read embargoed titles or texts through the broker. They see ids, languages and times.
- The moment of sending is when bytes are handed to the operating system. A journalist whose accreditation ends can still read what was handed over before then, which may be a few hundred KiB if they had stopped reading.
- Times go by the machine's clock. Just after that is set back, or after a full disk has room again, a release can be up to a minute late.
- Nothing is sent until its release is on disk.
- A release time that has passed means as soon as nothing else holds the document up. Once accepted, it stays good however late that is.
- Leaving out the press's time moves it to the public's, unless the press has the document. So that gets `past` if the public's time is over an hour back and the press's was another.
- Withdrawing a document drops its times, apart from the press's once the press has it, so they count as new if they're given again.
- A document with no time for the press goes to the press at the public's time. One with no time for the public doesn't go to the public.
- A document with no public time stays pending, and counts toward the 5,000, until it's withdrawn, so that one postponed without a date isn't forgotten.
- A translation that isn't required goes out with the others if it's there by the first release, and never holds anything up.
- Each audience's releases are numbered from 1 with no gaps, so the numbers give nothing away.
- An accredited journalist can read all of the press's releases, including those from before they were accredited.
- A journalist who is following is told `not_accredited` as soon as their accreditation ends, or is cut off if a line is being written, as when they have stopped reading.
- A connection's seat is chosen at each request. So a journalist's connection in a public seat stays there until its next request, even if one of the token's four has closed.
- `public_at`, `withdrawn` and `waits_for` allow for all that staff had done when their line was made, even partway through a release.
- Withdrawing a document doesn't erase it, and holds up whatever cites it. Released documents are kept for good.
- A correction holds its original back from when it's submitted, even if it has no times or translations yet.
- A withdrawn correction that's rescheduled or rewritten holds its original back again, unless the public has that by then. While it's withdrawn, its own corrections don't hold the original back.
- A report lists the holds for corrections after those for citations, ordered by id.
- What holds a document up is what its report says. So documents that cite one another can each be in the other's `waits_for`, even if only one of them is the cause.
- A change that an older build saved gets no notice afterwards. A journalist who read the document's line before that change has to ask for it again.
- A time outside the years 0000 to 9999 that's already in the data folder stays in force, and is still sent in a form that isn't RFC 3339.
- Ids and journalists' names are 1 to 64 of `a-z`, `0-9`, `-`, `_` and `.`. Language tags are lower-case and compared exactly, so `fr-ch` doesn't count as `fr`.
- The log has documents' ids, but never a title, a text or a token.
