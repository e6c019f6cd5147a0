# Reviews

## 2027-01-07, of commit 1dd7d2b
Everything here was seen on the built program, with a local portal. Rule numbers are NOTES.md's. Unless
it says otherwise, the document is spec.txt, rows are at amendment 0, and `--once` ran after each version.
In a quoted document, " / " is a line break.

### What I tried
- About 80 tenders by hand: figures that look like clause numbers, repeated boilerplate, ways to write a
  reference, ranges, lots, contents, footers, and most of the limits that README.md names.
- 1,800 generated tenders with boilerplate, which found bugs 2 and 4. Another 2,500 had parts, references
  and no look-alikes. Two of those flagged a reference, each time to a schedule whose title had taken in an
  unnumbered heading that changed.
- With no fault found: a sign-in page, a cut download, a silent portal beside a good one, a second watcher,
  40 kills, a linked table, odd tables, names, sizes and closing dates, and 1,500 histories of random text.
- Large inputs took under 3 s, but for 20,000 clauses that are all numbered 1, which took 26 s each run.

### Bugs, worst first
**1. A changed time or quantity at the start of a line reaches no list.** Ann's row is for 1.1.

    1.1 Tenders must arrive by:

    17.00 on Friday 19 March.

    1.2 Late ones are refused.

Amendment 1 changes 17.00 to 12.00.
- Right: Ann gets "Reworded: spec.txt 1.1" (rules 3 and 4). README.md allows that such a line's changes go
  to another list, but not that they vanish.
- Seen: her list and the unassigned one both say "No changes of wording to look at." So does the list of a
  row for the whole document, above "Only moved: spec.txt 17.00 is now spec.txt 12.00".
- Likewise when 12 becomes 18 in "1.1 Supply the following: / 12 Fire doors / / 2.1 Invoice monthly.", and
  for "6 No. fire doors, painted." after a blank line.

**2. Below a renumbered reference, a row is left on another section's clause.** Ann's row is for 1.3.

    Amendment 0                           Amendment 1
    1 Roof                                1 Walls
    1.1 Fix slates.                       1.1 Lay bricks.
    1.2 Price section 1 as a lump sum.    1.2 Price section 1 as a lump sum.
    1.3 Test the work.                    1.3 Test the work.
                                          2 Roof
                                          2.1 Fix slates.
                                          2.2 Price section 2 as a lump sum.
                                          2.3 Test the work.

Amendment 2 changes 2.3 to "Test the work twice."
- Right: she gets "Only moved: spec.txt 1.3 is now spec.txt 2.3", and then the rewording (rules 4 and 5).
  She does if those clauses say "Price this section", and a renumbered reference is meant to count as
  identical wording. No limit in README.md applies, since her clause has no reference.
- Seen: she hears nothing of either amendment. The roof's 2.3 is on the unassigned list, as added and then
  as reworded, though 1.2 is rightly moved to 2.2.
- The other way round, when Walls is withdrawn, the roof's row for 2.3 gets "Removed" and "delete the row"
  (rules 2 and 10), and the walls' row for 1.3 hears nothing.

**3. After a history is put back from a backup, the lists look current and lack an amendment.** Ann's row is
for "1.1 The guarantee is 10 years." Copy saved/TENDER.json, record amendment 1, which makes it 25, and leave
the watcher running. Cut the file short, so that it's marked as damaged, and then put the copy back.
- Right: the next check records amendment 1 again, or the lists have the warning (rules 3 and 4).
  NOTES.md provides for repairing a history while the watcher runs.
- Seen: the log says "up to date again". After two more checks, each of which fetched amendment 1's notice,
  her list still said "amendment 0" and "No changes of wording to look at.", with no warning. The change
  only came back when the buyer issued amendment 2.
- If the damaged file is deleted instead, her list stays at "not downloaded yet", and amendment 2 then
  becomes the starting point, so its changes are on no list.

**4. When a section is withdrawn, the next one's rewording goes to the wrong writer.** Ann's row is for 1.2,
and Bo's for 2.2.

    Amendment 0                           Amendment 1
    1 Walls                               1 Roof
    1.1 Lay bricks.                       1.1 Fix slates.
    1.2 The guarantee is 5 years.         1.2 The guarantee is 25 years.
    2 Roof
    2.1 Fix slates.
    2.2 The guarantee is 10 years.

- Right: Bo gets "Reworded: spec.txt 2.2, now spec.txt 1.2", and Ann "Removed" (rules 5 and 14). His clause
  is still under its heading and its neighbor. No clause reads as another did, so README.md's limit doesn't
  apply.
- Seen: Bo gets "Removed: spec.txt 2.2" and "delete the row", and never sees the 25. Ann is told that her
  guarantee went from 5 years to 25, and to keep her row, which is now on the roof's clause.

**5. A whole clause that ends most pages is taken for a footer, and its addition is on no list.** There are
three pages, parted by form feeds. Bo's row is for Lot 3.

    Lot 1 / 1 Do job a. / 2 A bond is required.
    Lot 2 / 1 Do job b. / 2 A bond is required.
    Lot 3 / 1 Do job c.

Amendment 1 adds "2 A bond is required." to Lot 3.
- Right: Bo gets "Added: spec.txt Lot 3 2", as he does if the numbers are written "1." and "2.". NOTES.md
  says that a whole numbered clause is never set aside (and see rule 16).
- Seen: no list has a change. The outline has no clause 2 in any lot, and a row for "Lot 1 2" is NOT WATCHED.
- Likewise for a clause of two lines: "1.2 The Contractor shall give a bond / for a tenth of the price."

**6. A line break after a hyphen is a rewording.** "1.1 Each sub-contractor shall be / approved." is wrapped
again as "1.1 Each sub- / contractor shall be approved."
- Right: no entry, since NOTES.md says that line breaks aren't wording (and see rule 3).
- Seen: "Needs another look", with "Each sub-[+ +]contractor shall be approved."

### For the owner to decide
Each of these could hurt a writer. README.md or NOTES.md allows it, unless it's marked as new.

A change that's on no list
- New: a range that loses a section. "Price sections 2 to 4" becomes "2 to 3", as sections 3 and 4 swap. The
  old section 3 is no longer to be priced, and there are only moves. Nor does a range's writer hear when it
  takes in a new section, though that section is listed as added.
- "Section 2 of the Housing Act" or "under clause 1.2, 2 copies" becomes 3, just as the tender's section 2
  does. So does "a steel section 2 x 4", even if the section 2 that moved is in another document.
- A figure in what's taken for contents. That includes a list in the body, such as "1.1 Supply a first aid
  kit. / Contents / Bandages, a tab and 20", whose 20 becomes 50.

A change that misses its writer
- A new section takes the old figure. "1 Roof / 1.1 The guarantee is 10 years." becomes section 2, with 25
  years, and a new "1 Walls" has 10. The roof's row for 1.1 hears nothing, and the 25 is unassigned.
- Guarantees go from 10 to 25 and from 25 to 30, under one heading or under unnumbered ones. The second
  writer reads "Only moved", and the two rows are advised to swap clauses.
- A reference comes to mean other work, and its writer hears nothing. The buyer may have forgotten to update
  it, or its clause may have been replaced outright, as "Fix gutters." by "Remove all asbestos."
- A clause passes from "By others" into a writer's section, or from "Included in the price" to "Excluded".
  It's "Only moved", under "No changes of wording to look at."
- A wrapped "2 Working Days" between 1.1 and 2.1 takes the rest of 1.1's changes to the unassigned list.
  A heading such as "Schedule 2 Rates" can send a schedule's changes to the writer of the clause above.
- New: the buyer posts a revised copy beside the old document, and withdraws the old one in the next
  amendment. Writers first hear nothing, and are then told to delete rows whose clauses stand in the copy.
  A drawing that's revised and renamed, as roof-A.pdf to roof-B.pdf, also gets "delete the row".

Lists that look current
- A mistake in answers.csv or a damaged history stops the watcher from starting, and the lists stay as they
  were, with no warning. If `--once` is run on a timer, one writer's typing slip silences every list.
- One amendment that's misnumbered, such as 11 for 1, makes the watcher ignore amendment 2. The lists do warn.

False alarms
- A renumbered reference is still a rewording in "clauses 2.1 & 2.2", in "clause 2.1 Hours of work", and in
  a schedule's "clause 2.1 of the Conditions" if the schedule has both numbers too.
- Page numbers are wording in contents that begin with a line "Title   Page". A footer without form feeds
  moves from clause to clause, which can even get a short clause reported as removed.
- A stale cache that serves a reissue's earlier text puts the same change on a list twice.

## 2027-01-07, second review, of commit 9a7499c
The code is the same, so the six bugs above stand, and the numbers carry on from them. The same conventions
apply.

### What I tried
- About 50 tenders by hand: a document or lot that's there twice, clauses that leave and come back, split or
  merge, retitled sections, tables, other ways to number a clause, empty files, and odd names and encodings.
- A running watcher, in real time: a download that stalls, a maintenance page, an unfinished amendment that
  disappears, and lists, saved/ and the table being replaced or deleted. Also linked lists and histories.
- With no fault found: the maintenance page, a table with a byte-order mark, names with `/ # ? %`, and piping
  an outline into another. A table with a stray quote or a column twice is refused, with its line.
- 5,000 drawings, a bill of 100,000 lines, and 25 amendments that each renumber 3,300 clauses took under 5 s
  a run. A 77 MB model in text (.stp), amended twice, took 24 s and 3 GB, and made a list of 227 MB.

### Bugs, worst first
**7. A new copy takes the rows of clauses that haven't changed or moved.** Ann's row is for 1.2, and Bo's for
the whole document.

    1.1 The guarantee is 10 years.
    1.2 Invoice monthly.

Amendment 1 makes the 10 into 25, and keeps the superseded text beside it as spec-old.txt. Amendment 2 changes
spec.txt's "monthly" to "yearly".
- Right: Ann has no entry for amendment 1, and gets the rewording in amendment 2 (rules 3 to 5). Her clause
  kept its document, number and wording. README.md's limit allows 1.1 to be called a move, but not 1.2. So
  Bo's row stays on spec.txt, and hears of both changes.
- Seen: both lists say "No changes of wording to look at." Ann gets "Only moved: spec.txt 1.2 is now
  spec-old.txt 1.2", and both are advised to move their rows to spec-old.txt. All of spec.txt is on the
  unassigned list, as added, and so is "yearly".
- Her row is likewise taken by a new form.txt that quotes both clauses under its own title. So is a row for
  Lot 1 1.2, if the clauses are under "Lot 1 - School" and a new "Lot 2 - Library" has the old terms.

**8. One stalled download keeps amendments off the lists past the closing date, with no warning.** Portal A
has tenders T and U, and portal B has V. All close in half an hour, and Ann has a row for each one's "1.1 The
guarantee is 10 years." Amendment 1 makes each 25. T's also adds a plans.pdf of 100 MB, of which A sends the
first 1,000 bytes and then nothing, leaving the connection open. Every other request is answered at once.
- Right: V's change reaches her at once (rule 7). Well before closing, T and U are either checked again or
  have the warning, since README.md promises a check every minute by then.
- Seen: A got no further request for 34 minutes. Until then, which was after closing, T and U read
  "amendment 0" and "No changes of wording to look at.", with no warning and no problem logged. The next try
  at the download succeeded.
- With `--once`, V's part of her list was just as stale for those 34 minutes, though "v: recorded amendment
  1" was printed at the start. A second `--once` was refused, since the first had the folder.

**9. A clause that's reworded where it stands loses its row to a new section.** Ann's row is for 1.2.

    Amendment 0                           Amendment 1
    1 Roof                                1 Roof
    1.1 Fix slates.                       1.1 Fix slates.
    1.2 The guarantee is 10 years.        1.2 The guarantee is 10 years, backed by an insurer.
    1.3 Fix gutters.                      1.3 Fix gutters.
                                          2 Walls
                                          2.1 The guarantee is 5 years.

- Right: she gets "Reworded: spec.txt 1.2", with the insurer, as she does without section 2 (rules 5 and 14).
  Her clause keeps its number, heading, neighbors and every word. Unlike in bug 4, nothing is withdrawn or
  renumbered.
- Seen: she's told that her guarantee fell from 10 years to 5, and to move her row to 2.1. The insurer is
  only on the unassigned list.

**10. A clause that's left out and then put back is lost to its row.** Ann's row is for 1.2 in "1.1 Fix
slates. / 1.2 The guarantee is 10 years." Amendment 1 omits 1.2, amendment 2 restores it exactly, and
amendment 3 makes it 25 years. She leaves her row as it is.
- Right: she hears that it's back and then reworded, and isn't told to delete a row whose clause stands
  (rules 4 and 10).
- Seen: under "amendment 3", her list has only "Removed: spec.txt 1.2" and "delete the row". Its return and
  the 25 are unassigned.
- Likewise for rows for clauses and sections, when one notice omits their document. A row for the whole
  document does hear.
- It needs no slip by the buyer. If reissue 0r1 added 1.2, and her row is at 0r1, one stale reply with the
  earlier text cuts her off from that clause's later changes.

**11. A line break after a clause's number hides the clause.** Ann's row is for 2.1, and Bo's for 1.1, in
"1.1 Fix slates to the whole roof. / 2 Payment / 2.1 Invoice monthly." Amendment 1 only puts each number on
its own line, as text taken from a table does: "1.1 / Fix slates to the whole roof. / 2 / Payment / 2.1 /
Invoice monthly." Amendment 2 changes "monthly" to "yearly".
- Right: amendment 1 has no entry, and Ann gets the rewording (rules 3 and 8). No limit in README.md applies,
  since the numbers are in order and each clause begins with a capital.
- Seen: she gets "Removed: spec.txt 2.1" and "delete the row". The "yearly" goes to Bo alone.
- One such break is enough. "1 Roof / 1.1 / Fix slates." is all read as clause 1.

### For the owner to decide
These aren't in the first review. README.md or NOTES.md allows each, unless it's marked as new.

A change that's on no list
- A mark changes columns in a table that's laid out with tabs, as when the X for "Scaffold" passes from
  "Buyer" to "Builder". Spacing isn't wording, so not even a row for the whole document hears.
- "Prices include scaffolding." ends the pages of Lots 1 and 2, and is added to Lot 3's.

A change that misses its writer
- roof.pdf is revised, and its old bytes are kept as roof-superseded.pdf. Its writer reads "Only moved", and
  hears of neither that revision nor the next. Likewise, a reworded clause is "Only moved" to an addendum
  that quotes its old wording.
- In documents without headings, roof.txt's guarantee goes from 10 years to 25, and walls.txt's from 5 to 10.
  The roof's writer reads "Only moved", and the two rows are advised to swap documents.
- "1 Roof" becomes "2 Roofing", below a new "1 Demolition". The section's row stays on Demolition, and the
  roof's new 2.3 is unassigned. Its writer is told to add rows for 2.1 and 2.2 alone.
- New: two clauses are merged, word for word. The shorter one's writer gets "Removed" and "delete the row".
- Clauses numbered "2.1A", "1A", "A.1", "2.2)" or "Clause 3" are wording of what's above. So an inserted
  "1A Asbestos" goes to the writer of 1.2, and not to the unassigned list.
- A withdrawn roof.stp is "Reworded" into a new drains.stp, since such drawings count as text (see rule 9).

Lists that look current
- After a notice of an unfinished amendment 1, with an earlier closing date, one stale notice of amendment 0
  takes the warning off.
- New: a list is overwritten with its earlier text, as by an editor that had it open, or is deleted. Two checks
  later, the running watcher hadn't put it right. If lists/ is deleted, even a new amendment doesn't bring it
  back, though that's logged.
- New: a list that's a link to another folder, such as the writer's own, is never updated. That's logged.
- New: a tender whose checks have all failed isn't mentioned on the unassigned list.
- A table that's saved as Windows-1252, with one "’" in it, can't be used. A running watcher only logs that,
  so an answer that was handed to Bo in that edit still goes to Ann, and Bo has no list.

False alarms
- An empty file or a sign-in page is taken for the document if the notice has its size and checksum. Every
  clause is then removed, and bug 10 follows when the portal is put right.
- Renumbering the sections makes a row for the whole document need another look, if it has contents (see
  rule 18).
- One stray Windows-1252 byte in a UTF-8 document turns another clause's "£" into "Â£", which is a rewording.
  So is a soft hyphen, though the two wordings look the same on the list.
