# tender-watch

Watches procurement portals for amended tenders, follows each clause through renumbering, and keeps
a list for each writer of the answers that need another look. It keeps a session open with every
portal at once, and checks a tender hourly at first, and every minute as it's about to close.

    tender-watch FOLDER          # watches until it's stopped, which is safe at any time
    tender-watch FOLDER --once   # checks each tender once, and exits with 1 if any isn't up to date
    tender-watch --outline FILE  # prints a document's clauses, to show what to put in a row

It exits with 2 if it can't start, or can't read that file. Problems with a portal go to standard error.

## Try it
`stet build` writes the program to tmp/main. The demo's portal needs Python.

    cp -r demo tmp/demo
    python3 tmp/demo/portal.py tmp/demo/tenders 8090 &
    sleep 1
    tmp/main tmp/demo/bid --once                        # records the tender as it was issued
    mv tmp/demo/amendment-1 tmp/demo/tenders/T-104/1    # the buyer amends it
    tmp/main tmp/demo/bid --once
    cat tmp/demo/bid/lists/bo.txt
    kill $!

Bo's list then reads:

    Tender changes for bo

    == school: amendment 1, closes 2027-03-19 12:00 UTC ==
    Needs another look: Price schedule

    Amendment 1, seen 2027-01-07 11:00 UTC
    - Reworded: spec.txt 2.1, now spec.txt 3.1
        Lay [-clay-][+slate+] tiles, with a guarantee of at least [-10-][+25+] years.
        Answers: Price schedule
    - Only moved: spec.txt 3.1 is now spec.txt 4.1
        Answers: Payment terms

    When an answer is up to date, change its row in answers.csv:
      Price schedule (spec.txt 2.1): amendment 1, spec.txt 3.1
      Payment terms (spec.txt 3.1): amendment 1, spec.txt 4.1

## The folder
demo/bid has examples of the two files that you write.

- **config.json** has each portal's `name`, `url`, `user` and `password`, and its `tenders`, which
  map your name for a tender to the portal's id. Keep it private. It's read when the watcher starts.
- **answers.csv** has the columns `tender,amendment,document,clause,answer,writer`, and can be edited
  at any time. `clause` is the number as it stood in that `amendment`, where 0 is the first issue. It
  covers its subclauses, and an empty one covers the whole document. That includes clauses that are
  added later, even if the document is renamed or the section has no heading. In a spreadsheet,
  format that column as text, or 3.10 becomes 3.1.
- **lists/WRITER.txt** has every change to that writer's clauses since the amendment in their rows.
  Updating a row clears its changes. The watcher rewrites these files, so don't edit them.
  Under a row's advice, "Add a row" names each clause that the row would stop covering, and "Takes on
  an unassigned change" names each change that would leave the unassigned list if you did as advised.
- **lists/_unassigned.txt** has the changes that no answer addresses, such as a new requirement.
  Somebody should read it.
- **saved/** has each tender's history, from which the lists are made.

When a check fails, finds an unfinished amendment or ignores a lower number, every list has this under
that tender's line, until a check succeeds:

    MAY BE OUT OF DATE: check the portal yourself.

If a history is damaged while the watcher runs, its tender is marked NOT WATCHED, and the others carry on.

## Where clauses begin
A sentence can wrap so that a line starts with "10 Working Days" or "4.2. The Contractor". A
numbered line that follows an unfinished sentence doesn't begin a clause if the next clause's number
is higher than that of the clause above, and no higher than the line's own.

**The limit.** Such a line can still be read as a clause, and take the rest of its clause's changes
to another list, if:
- its number fits between its neighbors', as "9 Working Days" does between 8.1 and 9.1 or 10
- it's before a document's first clause, in its last, or in the last before the numbers start again
- it follows a blank line, a full stop, a colon or the like, so that the sentence looks finished
- the next clause could just as well be the wrapped line, as when "9 Working Days" has no full stop
  and is straight above "9 Roof"
- no word in the line above it begins with a small letter, so that it looks like a heading

A list of items 1, 2, 3… inside a clause is part of that clause. Its items can still be read as
clauses if they come before the first clause, or if no colon leads to them and the next clause doesn't
show that the numbers carry on. So can a last item 3 that's between clauses 2.4 and 3.1.

The other way round, a real clause can be read as part of the one above, if:
- it follows an unfinished line, and a number that's repeated or out of order comes next
- it follows an unfinished line, and starts the numbers again, or skips two sections or more without
  the next clause following on from it
- it begins with a small letter or a digit, as "2 24-hour access" does, and either has no full stop in
  its number or follows an unfinished line

A row for the whole document hears of the change in all these cases.

## Moved, or reworded
Identical wording has only moved, with one exception. Wording that passes from under one heading to
under another isn't a move if both clauses could instead be reworded where they stand, each keeping
half its words. So if the roof's guarantee goes from 10 years to 25, and the walls' from 25 to 30, each
writer hears that their own clause was reworded. So they do if two such clauses really swap headings.

A clause's heading is the numbered clause that it's straight under, such as 2 or 2.0 for 2.1. It's
reworded where it stands if it's still under that heading, whatever their numbers now are.

**The limit.** A rewording that leaves one clause reading as another did is still reported as a move, or
not at all if the words keep their number, when:
- the two are under the same heading, or either has none
- either keeps less than half its words
- the clause that had the words is withdrawn, or the one that has them now is new
- either one's other wording, old or new, counts as a move by these limits
- either one's heading isn't recognized after the amendment, or is taken for another

## What a portal has to offer
| Request | Response |
|-|-|
| `POST /login`, with the form fields `user` and `password` | Sets the session's cookies |
| `GET /session` | 200 or 204, and no web page, while the session is open |
| `GET /tenders/ID` | The notice, below |
| `GET /tenders/ID/documents/NAME` | The document |

    {"id": "T-104", "amendment": 1, "complete": true, "closes": "2027-03-19T12:00:00Z",
     "documents": [{"name": "spec.txt", "size": 355, "sha256": "…"}]}

A document is read as UTF-16 if it has that byte-order mark, and otherwise as UTF-8, or failing that as
Windows-1252. It isn't text if it begins as a PDF does, if its name ends in .pdf, .svg, .dxf or .ifc in
either case, or if it has a zero byte and isn't UTF-16.

## What's proved, and what's tested
The proofs are about calls that return. None rules out a panic, or running out of memory.

### Proved
Downloads
- A download is accepted exactly when it has the size and checksum in the notice. An amendment is
  accepted exactly when the notice says that it's complete and every listed document was accepted.
- A file is taken for text just as the section above says, and its clauses are split from the bytes
  that were checked. Any other is one stand-in clause, whose wording changes exactly when its checksum
  does. Decoding UTF-16 and Windows-1252, where a text's clauses begin, and that they keep every word
  are only tested.
- An amendment's clauses are just those of its documents, and no two have the same place: a document,
  a number, and which use of that number it is. Some of the proofs about comparing rest on that. It
  isn't checked again when a saved history is read.

Comparing
- Every clause that isn't in both versions, with the same number and wording, is reported. No clause
  is in more than one change. A move always has identical wording, and a rewording never does.
- A clause with identical wording, which no other clause has, is only moved if its number is new, and
  otherwise isn't reported. The one exception is when the two clauses are under different headings, and
  both are reported as reworded under their own, each keeping half its words. Nothing is reported of a
  document whose clauses are all as they were.
- No wording is reported both as lost from one clause and as gained by another, unless it passes between
  two such rewordings, and one of the two clauses is reworded in that way.
- That the exception goes no further is checked on every comparison that uses it. That it's used
  wherever it should be is only tested, and so are finding a clause's heading, counting shared words,
  which of several clauses that read alike became which, and which one was reworded.
- A file that isn't text is never reported as reworded into or from another document, nor as removed
  while such a file of the same name is added. Which of several identical ones was renamed is only
  tested.

The history
- Recording an amendment keeps its clauses, and adds one revision that holds their comparison with
  the previous ones. It adds none if the number and closing date are the same and nothing is found.
- Seeing the latest notice again, or one with a lower number, adds nothing to a history, and
  recording an amendment never alters the earlier ones.
- A history is only replaced by one that carries on in that way from what was just read from its
  file. That each amendment does get saved, reads back and survives a crash is only tested.

Who hears of what
- A row covers the clause that it names and its subclauses, or its whole document, as they stood in
  its amendment. Each later change to those gets exactly one entry for the row's writer, which names
  the row, however often they're renumbered. Clauses that arrive later, and 3.0 covering 3.1, are only
  tested.
- While a row's own clause stands, the row is given its latest number. If a document uses the number
  twice, that's the first use. The new name of a document, or of a section with no heading, is only
  tested.
- A writer has entries only for the changes that were found for their own rows, after each row's
  amendment. That no more are found than should be is only tested.
- Every change but a move has an entry for a writer, or is settled by a row for its amendment or a
  later one, or else is unassigned, once. Which earlier changes a row settles is only tested.
- A writer's list goes back to the amendment of each of their rows, even one that's NOT WATCHED.
- These proofs end at one tender's entries. Reading the table, picking out a tender's rows,
  marking a row NOT WATCHED, new closing dates, the warning, the lines under a row's advice and printing
  the lists are only tested.

Timing
- The interval that's worked out for a tender is between a minute and an hour, and never grows as
  the closing date nears. Keeping to it is only tested.

### How the rest is tested
Splitting text into clauses, and choosing which clause became which, are judgments, and an odd
document can mislead them.
- Splitting is tried on generated documents, with their lines broken at random, with numbered lists and
  with skipped numbers. Clauses that read alike are tried on examples, on generated boilerplate in
  documents that are renamed, and on lots whose titles, headings and dates are reworded. Figures are
  changed at random, in chains, swaps and repeats, and each has to stay in its own section.
- A model buyer amends several documents at random, and its text goes all the way to the printed lists
  of three writers, who have rows for clauses, sections and documents at any amendment. Their entries
  and advice have to match a model's exactly. The unassigned list has to match too, apart from the
  earlier changes that a later row for a section or a document may have settled. This buyer has no
  titles, drawings or clauses that read alike.
- Those writers then follow each row's printed advice. They have to keep every clause, and clear just
  the unassigned changes that it names.
- That a new clause reaches the writer of its document or section once, that a removal stays off the
  unassigned list once it's dealt with, and that a row isn't marked for deletion while its clauses
  stand together are also tried a row at a time, on generated amendments. NOTES.md gives their limits.
- Sessions, portals that hang, and each change being listed once despite kills, power cuts, a
  failing disk and a second watcher. These run the whole program in a simulation.
- That a list has its warning exactly when the last check failed, in the same way, with two portals that
  misbehave at random and a watcher that's restarted.
- A tender of 20,000 clauses with 5,000 answers. Rewording every clause takes about 5 s and 200 MB, or
  10 s if some wording also passes between headings.
