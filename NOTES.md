# Notes

## Rules that must always hold
Rules 1 to 7 hold within the limits that README.md gives.

1. A sign-in page, a partial download or half an amendment is never taken for an amended tender.
2. A clause with a new number and identical wording is reported only as moved. The exceptions are wording that
   passes from under one heading to under another, where both clauses could instead be reworded where they
   stand, and a move that would break rule 5. Wording counts as identical if only its references have been
   renumbered, and each renumbered range holds the same clauses. So renumbering never makes my answer need
   another look.
3. No change goes unreported, and nothing is reported that didn't change. Each real change is on each affected
   writer's list exactly once, even after a crash. That includes a clause that's reworded where it stands, and
   one that's added to my document or section, even if the document was renamed or the section has no heading.
4. Layout hides no change but a page number's. A change to my clause reaches my list wherever the lines break
   and whatever the clause lists, and where the pages break never changes what's reported.
5. My answer stays tied to its clause, however often that's renumbered. A copy or look-alike never takes my row
   from a clause that still stands, and a new drawing is never passed off as a change to another. My row for the
   body, or a named part, never hears of another part's clause just for having its number.
6. Following my list's advice never drops a clause that I answer, or clears a change that my list didn't name.
   I'm never told to delete a row whose remaining clauses still stand together.
7. A list never looks current when its tender's last check failed or, while the watcher runs, is over
   two minutes late, so long as the disk lets the watcher sync its folders and save the list.
8. A tender is never checked less often because its closing date has come nearer.
9. A portal that's slow or down doesn't hold up the others.

## Other rules
Layout
- "Page 3" may also be "PAGE 3", but not "page 3", which a sentence can wrap to. Alone on a line, it
  counts as a page break for a heading that follows, but only form feeds divide the pages.
- A lone page number is any word of digits in the line. A blank page uses up a number, and a page
  whose running line has no number still counts.
- A running line is only set aside where it's first or last. A line that's both counts once.
- The label in a heading such as "Lot 2" is never taken for a page number.
- A form feed is never a blank line. Blank lines beside it stay, unless they're beside a line that's
  set aside.
- In the contents, "several" is two or more, and "…" is several dots.
- A heading's number is written as a clause's is, such as 2, 2. or 2.1, but may be longer. A Roman
  numeral is in capitals, and only labels a part. "Only capitals" allows digits and punctuation beside
  them. A hyphen that joins the label to a digit or a small letter, as in "A-1", isn't a dash.
- A colon also leads through forms that are listed with a comma or a semicolon after each.
- Closing punctuation is one of `. , ; : ? !`, even inside a last bracket or quotation mark.
- No unnumbered heading comes before a document's first clause or part.

Clauses
- A clause begins at a line that starts with a number such as 3, 3. or 3.2.1, unless that looks like
  a wrapped sentence, a date or a page number. Items such as (a) are part of their clause.
- So are items 1, 2, 3…, if the clause's first paragraph leads to them with a colon, or the clauses'
  numbers carry on after them. Otherwise the numbers have started again, as in a schedule.
- Of the numbered lines that a colon leads to, and the first clause after them, the next clause is the
  lowest that follows on from the colon's. Of two with that number it's the later, within README.md's limits.
- A clause may skip any number of sections, if the next follows on from it and no later one goes back.
- A line is unfinished unless it's blank, or ends in one of `. : ; ? !`, "; and" or "; or". If
  no word in it begins with a small letter, as in "8 Notices", it may be a heading, and a subclause
  straight under it isn't taken for a wrapped line.
- If either of two lines could be the wrapped one, the first keeps its clause, unless it follows
  what can't be a heading, and has the higher number or is the only one with a full stop after its
  number.
- Text before the first clause is compared as one clause, under the document's name.
- A part whose first number is below 2 starts the numbers again, and is read as a document would be.
- A file that isn't text has only moved if its bytes have a new name, unless they're a copy.
- Of several such files with the same bytes, one that keeps its name and bytes hasn't moved, and a
  new name is matched first with a name that has gone.
- A document reads just as another did if it has the same wordings in the same order, whatever their numbers.
  A drawing does if it has the same bytes.
- Clauses that read alike are told apart by their neighbors in their own document, even reworded ones, and
  then by their numbers and their documents' names.
- So when two headings swap, the "General" under each is reported as moved, though each number keeps
  its wording.
- Parts that read alike, and headings with no wording, go with most of the clauses beneath them. So does
  a part that's retitled beside a new one.
- A part or an unnumbered heading is only replaced where it stands by another of its own kind.
- If a document uses a number twice, a row with that number covers both clauses.
- Two clauses share half of their words if those that both have are half of all that each has, on
  average. Case, punctuation and repeats don't count.
- A clause is reworded if it shares half of its words with a new one, or is replaced where it stands.
  Otherwise it's removed, and the new one is added. Two clauses that could each be reworded where they
  stand aren't said to have changed places, even if that would keep more words.

References
- The words "Act" and "Regulations" count in any case, and spaces divide the eight words. They make wording
  of a whole list or a part's name too, as in "sections 2(1) and 3 of the Act" or "Part L of the Regulations".
- The comma in "Schedule A, paragraph 2" may be left out.
- A range holds what stands between its ends in the document, in any order, and what's beneath its last.
  That includes a section with no heading, and no unnumbered heading. A range of parts holds only parts.
- "Clauses 2-4" and "clauses 2 through 4" are ranges too, though their last number is wording.
- A list of numbers carries on past ", and" or "and/or".
- A number that's followed by a common unit of length, weight or time, or by "%", is never a reference.
- A reference follows a clause that's reworded as it moves. One to a section with no heading follows its
  remaining clauses, if they all stand under one new number.
- Clauses that differ only in their references read alike, for rule 2. So if "Price Lot 1" and "Price Lot 2"
  keep their words while the lots swap, each is reported as moved, unless their document is left alone.
- Setting renumbered references aside can change a saved amendment's advice, even to another clause if that
  was taken for its look-alike.

Amendments
- The first version that the watcher sees is its starting point. If it misses an amendment, those
  changes are listed under the next one that it sees.
- A change that's made without raising the number is a reissue, named 2r1, 2r2 and so on. So is a return to
  an amendment's earlier text.

Lists
- A change goes with an answer that's handed to another writer.
- A row for 3 or 3.0 covers 3.1, including one that's added later or moves elsewhere. A row for 3.1
  doesn't hear of a change to 3's own text.
- A row for a whole document, or for a section with no heading, keeps its name while some of its
  clauses still stand there. Otherwise it's given the one document that holds all that remain, or for
  a section, the longest number that they all stand beneath in one document. A lone 3.1 stands
  beneath 3, and so does 3 itself. Only if there's no such name is the writer told to delete the row.
- Such a row hears of each clause that an amendment adds or moves under the name that it's given at
  that amendment, and covers it from then on. While it has no name, it hears only of its own clauses
  and what arrives beneath them. A row for a whole document also hears of what arrives under the name
  that's written in it, but only while it's given no other. So it follows a document that's renamed,
  and a new one that takes the name is unassigned.
- A document that's renamed while a new one takes its name and its title isn't followed, unless it
  still has that title too. The row keeps the old name, and is told to add one for each section that left.
- Clauses of one part stand beneath that part, if they share no number. So does a lone clause 3, for a
  row that named a part.
- A bare number that's in several parts is followed in each. The row is given the first name that's
  left, and told to add a row for each of the others.
- What a bare number covers is decided at the row's own amendment, so it doesn't reach a part that's
  added later.
- A row for 2 doesn't cover "above 2", nor one for Schedule A "above Schedule A".
- Lists quote a row's clause as it's written.
- What arrives under a row's name never changes that name: a new heading 3.1 doesn't make it 3.
- From the amendment that removes its own clause, a row is one for a section with no heading, under
  the number that its clause last had.
- An updated row keeps off the unassigned list what was removed or moved from its document or
  section, under each name that it has had. If several would be given the same name, the row is
  taken for the one that had it already, or whose heading now has it. Failing that, it only keeps off
  what all of them would have heard of. So a removal from a section or document that another absorbs,
  or from clauses that had already left the row's section, comes back to the unassigned list.
- Once a row is deleted, its removals are unassigned, unless a later row covers their section or document.
- A row for a document doesn't settle the changes of an earlier one that gave up its name.
- A row whose clause becomes the text before a document's first clause covers that whole document. A
  row whose clause used to be such text doesn't for that reason settle the document's other changes.
- Each row's advice stands alone. It asks for a new row even if another row of the same answer covers
  that clause, and a change that two rows would take on is named under both.
- A clause that only moved, and that no answer addresses, is on no list.
- A warning outlasts a restart, and the lists are the only record of it. If they've been deleted, each
  tender has the warning until its first check succeeds.
- With `--once`, the lists are brought up to date every 5 seconds while checks go on, and again at the end.
- A history that can't be read counts as damaged. Its line has no warning under it. The mark comes and goes
  within seconds, though one that's put back from a backup also needs the restart that README.md asks for.
- Writers' names ignore case. A writer who has left the table has their list removed. A copy of it
  under another name is left alone.
- A list that can't be saved is logged and tried again, and doesn't hold up the others.

Portals
- A tender is checked at a 200th of the time that's left. From an hour after it closes, that's hourly.
- A check that fails, or finds an unfinished amendment, is repeated after 1, 2, 4… minutes, but never
  later than usual. A Retry-After is obeyed for up to an hour.
- A portal's session is renewed every 10 minutes.
- A request that gets a web page, or a status below 500 other than 200, 204 or 429, may have been turned
  away. The session is checked, and opened again if it has lapsed or its check gets a 500.
- A refused sign-in is tried again after 1, 2, 4… minutes, up to an hour, to spare the account.
- A portal's URL has to be https, unless it's on this machine. Redirects aren't followed.
