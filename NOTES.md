# Notes

## Open questions
- **What do the portals speak?** SPEC.md names none. The watcher expects a sign-in form, a JSON
  notice for each tender, and a size and checksum for each document. A portal that speaks something
  else needs an adapter.
- **When is an amendment complete?** Taken to be when the portal says so, and every document that it
  lists has arrived with the listed size and checksum.
- **Which numbering does the table of answers use, once clauses have moved?** Each row says which
  amendment its number comes from, and the watcher follows the clause from there.
- **Who is affected by a clause that no answer addresses?** No writer is, so it goes on a list of
  its own.

## Rules that must always hold
1. A sign-in page, a partial download or half an amendment is never taken for an amended tender.
2. A clause with a new number and identical wording is reported only as moved.
3. No change goes unreported, and nothing is reported that didn't change.
4. Each real change is on each affected writer's list exactly once, even after a crash.
5. My answer stays tied to its clause, however often that's renumbered.
6. A tender is never checked less often because its closing date has come nearer.
7. A portal that's slow or down doesn't hold up the others.
