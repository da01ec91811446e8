# Notes

## Open questions
- **Are there more audiences than the press and the public?** The spec names only those two, so they are the only ones. Journalists are members of the public too, so the press's time can't be later than the public's.
- **May a document be corrected once the press has it?** Not here: the public gets exactly what the press got. A correction, or a late translation, is a new document.
- **Should journalists be told when a public time moves?** They aren't sent a notice. They see the new time if they ask for the document again, and the public feed shows when its embargo really ends.
- **May staff read what is under embargo?** Not through the broker. They see ids, languages and times, but no title or text.

## Rules that must always hold
1. Nobody receives a document, or even its title, before their audience's release time.
2. A document goes out with all of its required translations, or not at all.
3. A document never reaches an audience before everything that it cites, so documents that cite one another go out together.
4. Nothing meant for the press is sent to someone who isn't accredited at that moment.
5. A document that nothing holds up goes out, and staff are told what holds up each of the others.
6. What has gone out is never changed, lost or released a second time, even after a crash.

## Other rules
- Times go by the machine's clock. Just after that is set back, or after a full disk has room again, a release can be up to a minute late.
- Nothing is sent until its release is on disk.
