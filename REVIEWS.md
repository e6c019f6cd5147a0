# Reviews

## 2027-01-07, of commit 1dd7d2b
Everything here was seen on the built program, with a local portal. Rule numbers are NOTES.md's. Unless
it says otherwise, the document is spec.txt, rows are at amendment 0, and `--once` ran after each version.
In a quoted document, " / " is a line break.

### What I tried
- About 80 tenders by hand: figures that look like clause numbers, repeated boilerplate, ways to write a
  reference, ranges, lots, contents, footers, and most of the limits that README.md names.
- 1,800 generated tenders with boilerplate, which found bugs 2 and 4. Another 2,500 had parts, references
  and no look-alikes. Two of those flagged a reference, each time to a schedule whose title had taken in an
  unnumbered heading that changed.
- With no fault found: a sign-in page, a cut download, a silent portal beside a good one, a second watcher,
  40 kills, a linked table, odd tables, names, sizes and closing dates, and 1,500 histories of random text.
- Large inputs took under 3 s, but for 20,000 clauses that are all numbered 1, which took 26 s each run.

### Bugs, worst first
**1. A changed time or quantity at the start of a line reaches no list.** Ann's row is for 1.1.

    1.1 Tenders must arrive by:

    17.00 on Friday 19 March.

    1.2 Late ones are refused.

Amendment 1 changes 17.00 to 12.00.
- Right: Ann gets "Reworded: spec.txt 1.1" (rules 3 and 4). README.md allows that such a line's changes go
  to another list, but not that they vanish.
- Seen: her list and the unassigned one both say "No changes of wording to look at." So does the list of a
  row for the whole document, above "Only moved: spec.txt 17.00 is now spec.txt 12.00".
- Likewise when 12 becomes 18 in "1.1 Supply the following: / 12 Fire doors / / 2.1 Invoice monthly.", and
  for "6 No. fire doors, painted." after a blank line.

**2. Below a renumbered reference, a row is left on another section's clause.** Ann's row is for 1.3.

    Amendment 0                           Amendment 1
    1 Roof                                1 Walls
    1.1 Fix slates.                       1.1 Lay bricks.
    1.2 Price section 1 as a lump sum.    1.2 Price section 1 as a lump sum.
    1.3 Test the work.                    1.3 Test the work.
                                          2 Roof
                                          2.1 Fix slates.
                                          2.2 Price section 2 as a lump sum.
                                          2.3 Test the work.

Amendment 2 changes 2.3 to "Test the work twice."
- Right: she gets "Only moved: spec.txt 1.3 is now spec.txt 2.3", and then the rewording (rules 4 and 5).
  She does if those clauses say "Price this section", and a renumbered reference is meant to count as
  identical wording. No limit in README.md applies, since her clause has no reference.
- Seen: she hears nothing of either amendment. The roof's 2.3 is on the unassigned list, as added and then
  as reworded, though 1.2 is rightly moved to 2.2.
- The other way round, when Walls is withdrawn, the roof's row for 2.3 gets "Removed" and "delete the row"
  (rules 2 and 10), and the walls' row for 1.3 hears nothing.

**3. After a history is put back from a backup, the lists look current and lack an amendment.** Ann's row is
for "1.1 The guarantee is 10 years." Copy saved/TENDER.json, record amendment 1, which makes it 25, and leave
the watcher running. Cut the file short, so that it's marked as damaged, and then put the copy back.
- Right: the next check records amendment 1 again, or the lists have the warning (rules 3 and 4).
  NOTES.md provides for repairing a history while the watcher runs.
- Seen: the log says "up to date again". After two more checks, each of which fetched amendment 1's notice,
  her list still said "amendment 0" and "No changes of wording to look at.", with no warning. The change
  only came back when the buyer issued amendment 2.
- If the damaged file is deleted instead, her list stays at "not downloaded yet", and amendment 2 then
  becomes the starting point, so its changes are on no list.

**4. When a section is withdrawn, the next one's rewording goes to the wrong writer.** Ann's row is for 1.2,
and Bo's for 2.2.

    Amendment 0                           Amendment 1
    1 Walls                               1 Roof
    1.1 Lay bricks.                       1.1 Fix slates.
    1.2 The guarantee is 5 years.         1.2 The guarantee is 25 years.
    2 Roof
    2.1 Fix slates.
    2.2 The guarantee is 10 years.

- Right: Bo gets "Reworded: spec.txt 2.2, now spec.txt 1.2", and Ann "Removed" (rules 5 and 14). His clause
  is still under its heading and its neighbor. No clause reads as another did, so README.md's limit doesn't
  apply.
- Seen: Bo gets "Removed: spec.txt 2.2" and "delete the row", and never sees the 25. Ann is told that her
  guarantee went from 5 years to 25, and to keep her row, which is now on the roof's clause.

**5. A whole clause that ends most pages is taken for a footer, and its addition is on no list.** There are
three pages, parted by form feeds. Bo's row is for Lot 3.

    Lot 1 / 1 Do job a. / 2 A bond is required.
    Lot 2 / 1 Do job b. / 2 A bond is required.
    Lot 3 / 1 Do job c.

Amendment 1 adds "2 A bond is required." to Lot 3.
- Right: Bo gets "Added: spec.txt Lot 3 2", as he does if the numbers are written "1." and "2.". NOTES.md
  says that a whole numbered clause is never set aside (and see rule 16).
- Seen: no list has a change. The outline has no clause 2 in any lot, and a row for "Lot 1 2" is NOT WATCHED.
- Likewise for a clause of two lines: "1.2 The Contractor shall give a bond / for a tenth of the price."

**6. A line break after a hyphen is a rewording.** "1.1 Each sub-contractor shall be / approved." is wrapped
again as "1.1 Each sub- / contractor shall be approved."
- Right: no entry, since NOTES.md says that line breaks aren't wording (and see rule 3).
- Seen: "Needs another look", with "Each sub-[+ +]contractor shall be approved."

### For the owner to decide
Each of these could hurt a writer. README.md or NOTES.md allows it, unless it's marked as new.

A change that's on no list
- New: a range that loses a section. "Price sections 2 to 4" becomes "2 to 3", as sections 3 and 4 swap. The
  old section 3 is no longer to be priced, and there are only moves. Nor does a range's writer hear when it
  takes in a new section, though that section is listed as added.
- "Section 2 of the Housing Act" or "under clause 1.2, 2 copies" becomes 3, just as the tender's section 2
  does. So does "a steel section 2 x 4", even if the section 2 that moved is in another document.
- A figure in what's taken for contents. That includes a list in the body, such as "1.1 Supply a first aid
  kit. / Contents / Bandages, a tab and 20", whose 20 becomes 50.

A change that misses its writer
- A new section takes the old figure. "1 Roof / 1.1 The guarantee is 10 years." becomes section 2, with 25
  years, and a new "1 Walls" has 10. The roof's row for 1.1 hears nothing, and the 25 is unassigned.
- Guarantees go from 10 to 25 and from 25 to 30, under one heading or under unnumbered ones. The second
  writer reads "Only moved", and the two rows are advised to swap clauses.
- A reference comes to mean other work, and its writer hears nothing. The buyer may have forgotten to update
  it, or its clause may have been replaced outright, as "Fix gutters." by "Remove all asbestos."
- A clause passes from "By others" into a writer's section, or from "Included in the price" to "Excluded".
  It's "Only moved", under "No changes of wording to look at."
- A wrapped "2 Working Days" between 1.1 and 2.1 takes the rest of 1.1's changes to the unassigned list.
  A heading such as "Schedule 2 Rates" can send a schedule's changes to the writer of the clause above.
- New: the buyer posts a revised copy beside the old document, and withdraws the old one in the next
  amendment. Writers first hear nothing, and are then told to delete rows whose clauses stand in the copy.
  A drawing that's revised and renamed, as roof-A.pdf to roof-B.pdf, also gets "delete the row".

Lists that look current
- A mistake in answers.csv or a damaged history stops the watcher from starting, and the lists stay as they
  were, with no warning. If `--once` is run on a timer, one writer's typing slip silences every list.
- One amendment that's misnumbered, such as 11 for 1, makes the watcher ignore amendment 2. The lists do warn.

False alarms
- A renumbered reference is still a rewording in "clauses 2.1 & 2.2", in "clause 2.1 Hours of work", and in
  a schedule's "clause 2.1 of the Conditions" if the schedule has both numbers too.
- Page numbers are wording in contents that begin with a line "Title   Page". A footer without form feeds
  moves from clause to clause, which can even get a short clause reported as removed.
- A stale cache that serves a reissue's earlier text puts the same change on a list twice.
