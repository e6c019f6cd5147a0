# tender-watch

Buyers often amend a tender while a builder is still writing its bid. This program watches their procurement
portals for you, and follows each clause through any renumbering. You tell it which answer addresses which
clause, and it keeps a list for each writer of the answers that need another look.

## Getting started
This example uses the small portal in demo/, which needs Python. Run its commands in order, in one shell, from
the top of the project.

### Set up a folder
Build the program, copy the demo, and start its portal. The program is written to tmp/main.

    stet build
    rm -rf tmp/demo && cp -r demo tmp/demo
    python3 tmp/demo/portal.py tmp/demo/tenders 8090 &
    sleep 1

The watcher works in a folder with two files that you write. Here that folder is tmp/demo/bid. Its
**config.json** says how to sign in to each portal, and gives your own name to each of that portal's tenders.
It holds passwords, so keep it private.

```json
{
  "portals": [
    {
      "name": "county",
      "url": "http://127.0.0.1:8090",
      "user": "builder",
      "password": "demo",
      "tenders": { "school": "T-104" }
    }
  ]
}
```

Its **answers.csv** has a row for each clause that an answer addresses. A row gives the clause's number as it
stood in one amendment, where 0 is the tender as it was first issued.

```csv
tender,amendment,document,clause,answer,writer
school,0,spec.txt,2,Method statement,ann
school,0,spec.txt,2.1,Price schedule,bo
school,0,spec.txt,3.1,Payment terms,bo
```

The first command below prints a document's clauses, to show what you can put in a row. The second checks the
portal once, and records the tender as it stands.

    tmp/main --outline tmp/demo/tenders/T-104/0/spec.txt
    tmp/main tmp/demo/bid --once

### Read a list
Now play the buyer and publish an amendment. Then check again, and read Bo's list.

    mv tmp/demo/amendment-1 tmp/demo/tenders/T-104/1
    tmp/main tmp/demo/bid --once
    cat tmp/demo/bid/lists/bo.txt

It reads like this, with the time of your own check:

```text
Tender changes for bo

== school: amendment 1, closes 2027-03-19 12:00 UTC ==
Needs another look: Price schedule

Amendment 1, seen 2027-01-07 11:00 UTC
- Reworded: spec.txt 2.1, now spec.txt 3.1
    Lay [-clay-][+slate+] tiles, with a guarantee of at least [-10-][+25+] years.
    Answers: Price schedule
- Only moved: spec.txt 3.1 is now spec.txt 4.1
    Answers: Payment terms

When an answer is up to date, change its row in answers.csv:
  Price schedule (spec.txt 2.1): amendment 1, spec.txt 3.1
  Payment terms (spec.txt 3.1): amendment 1, spec.txt 4.1
```

Words that have gone are marked `[-so-]`, and new ones `[+so+]`. Bo has to price slate instead of clay, but the
payment terms only have a new number. A new closing date would be listed too, for every writer on the tender.

The amendment also adds a section on safeguarding, which no answer addresses. Such changes go in
**lists/_unassigned.txt**, so somebody should read that list as well.

### Update a row
A change stays on a list until its row is updated. Once the price is revised, give its row the amendment and
the clause that the list advises. You'd usually do that in an editor or a spreadsheet.

    sed -i.bak 's/0,spec.txt,2.1,Price/1,spec.txt,3.1,Price/' tmp/demo/bid/answers.csv
    tmp/main tmp/demo/bid --once
    cat tmp/demo/bid/lists/bo.txt
    kill $!

Bo's list now says "No changes of wording to look at.", and has only the move. The last command stops the portal.

### Leave it running
On a real bid, leave out `--once` and run `tmp/main FOLDER`. The watcher then keeps a session open with every
portal at once. It checks a tender hourly at first, and every minute as it's about to close. You can edit
answers.csv while it runs, and it's safe to stop at any time. Restart it after you edit config.json, or put
back anything in saved/.

Two things on a list need your attention:
- **"MAY BE OUT OF DATE: check the portal yourself."** means that the tender's last check failed, found an
  unfinished amendment or ignored a lower number, or that a check hasn't finished two minutes after it was due.
  It stays under that tender's line on every list until a check succeeds.
- **"NOT WATCHED"** means that a row names a tender, an amendment or a clause that the watcher doesn't know, or
  that the tender's history is damaged. The other rows and tenders carry on.

## What's proved, and what's tested
The compiler proves the main rules for every input. Only a complete amendment that matches the portal's notice is
accepted. Every clause that differs is recorded in exactly one change, and each change to a row's clauses gets
exactly one entry for its writer, unless it's set aside as a renumbered reference. Talking to portals, surviving
crashes and printing the lists are only tested.

The proofs take three judgments as given, which are only tested: where a document's clauses begin, what's a
reference, and which clause became which when some are reworded or read alike. If one of those is wrong, a
change can reach the wrong writer, or nobody. The limits further down have examples. No proof rules out a panic,
or running out of memory.

### Proved
Downloads
- A download is accepted exactly when it has the size and checksum in the notice. An amendment is
  accepted exactly when the notice says that it's complete and every listed document was accepted.
- A file is taken for text just as "Text and wording" says, and its clauses come from the bytes that were
  checked. Any other file counts as one clause, which changes exactly when its checksum does. Decoding UTF-16
  and Windows-1252, setting layout aside, that no wording is lost, and the outline are only tested.
- An amendment's clauses are just those of its documents. Each can be told from the others, even if a
  document uses a number twice. That isn't checked again when a saved history is read.

Comparing two versions. This is what the history records, before renumbered references are set aside.
- Every clause that isn't in both versions, with the same number and wording, is in exactly one change.
  A move always has identical wording, and a rewording never does.
- Nothing is recorded of a document whose clauses are all as they were.
- A clause that keeps its wording, which no other clause has, is only moved if its number is new, and
  otherwise has no change. Nor is any wording recorded as both lost from one clause and gained by another.
  Both rules have the exceptions in "Moved, or reworded". Every comparison that uses one checks that a clause
  with the wording is reworded where it stands, and that the wording passes between headings, or is in a
  document with a new name, or is beneath a heading that's new, withdrawn or rewritten outright. That they're
  used just where they should be, so that no copy or look-alike takes a row, is only tested. So are whether a
  document has stayed, finding a clause's headings and counting shared words.
- A file that isn't text is never recorded as reworded into or from another document, nor as removed
  while such a file of the same name is added.

Renumbered references, which are set aside as the lists are made
- Clauses that differ only in their references may first be paired again. Every clause that isn't in both
  versions is then still in a change, a move still has identical wording, and a rewording never does. That
  the other rules of comparing still hold after this is only tested.
- A rewording is then set aside only if it changes nothing but what's read as a reference's number or
  label. It's shown as a move if its own number is new. Every other change is kept.
- Whether a reference has followed its clause, what a range holds, that every renumbering is set aside, and
  working out an amendment's earlier clauses from the history are only tested.

The history
- Recording an amendment keeps its clauses, and adds their comparison with the previous ones. It adds
  nothing if the number and closing date are the same and no change is found.
- Seeing the latest notice again, or one with a lower number, adds nothing to a history, and
  recording an amendment never alters the earlier ones.
- The watcher only replaces a history with one that carries on in that way from what it has just read from
  the file. That each amendment does get saved, reads back and survives a crash is only tested.

Who hears of what, among the changes that are left
- A row covers the clause that it names and its subclauses, or its whole part or document, as they stood
  in its amendment. A bare number that the body lacks covers those in every part. Each later change to
  them gets exactly one entry for the row's writer, which names the row, however often they're
  renumbered. Reading the name in a row, clauses that arrive later, 3.0 covering 3.1, and finding a
  bare 3.0 in the parts are only tested.
- A row for a part or one of its clauses, or for a number that the body has, covers no clause of another
  part in its own amendment. That it never hears of one later, just for having its number, is only tested.
- While a row's own clause stands, the watcher knows its latest number. If a document uses the number
  twice, that's the first use. The new name of a document, of a section with no heading, or of a bare
  number that's found in the parts is only tested.
- Each of a writer's entries is for one of their own rows, and comes after that row's amendment. That it
  really concerns that row's clauses is only tested.
- Every change but a move is on a writer's list, or counts as dealt with by a row for its amendment or a
  later one, or else is on the unassigned list, once. Which changes a row has dealt with is only tested.
- New closing dates are looked for back to the amendment of each of a writer's rows, even one that's
  NOT WATCHED.
- These proofs end at one tender's entries. Reading the table, picking out a tender's rows, marking a row
  NOT WATCHED, listing new closing dates, the warning, all of the advice and printing the lists are only
  tested.

Timing
- The interval that's worked out for a tender is between a minute and an hour, and never grows as
  the closing date nears. Keeping to it is only tested.
- A tender only counts as current if the last check that was recorded succeeded, and the next isn't two minutes
  late. Recording each check, and getting the warning on and off the lists in time, are only tested.

### How the rest is tested
Splitting text into clauses, and choosing which clause became which, are judgments, and an odd
document can mislead them.
- Splitting is tried on generated documents, with their lines broken at random, with numbered lists, with
  figures after a colon and with skipped numbers.
- Clauses that read alike are tried on examples, on generated boilerplate in documents that are renamed, and
  on lots whose titles, headings and dates are reworded, with and without whole or partial copies beside them.
  Figures are changed at random, in chains, swaps and repeats, and each has to stay in its own section.
  So does every clause, while sections and lots with the same or similar clauses come and go around it.
- Documents with contents, parts and each kind of heading are broken into pages at random, under several
  kinds of footer, and their outlines have to be exact. Lots that read alike are added, withdrawn and
  shuffled, and each has to keep its clauses. A row for any name in a document with parts has to hear
  just what a model says, for as long as its own clause stands.
- A buyer adds, withdraws and moves sections, lots and clauses at random, and keeps every reference up to
  date. Within the limits above, each clause has to keep its row and only move, and a reference that's
  turned to any other clause has to be reported. So does a renumbered range, just when it holds other
  clauses, and any new number of an Act or of another part. References between documents are tried on examples.
- A model buyer amends several documents at random, and its text goes all the way to the printed lists
  of three writers, who have rows for clauses, sections and documents at any amendment. Their entries
  and advice have to match a model's exactly. The unassigned list has to match too, apart from the
  earlier changes that a later row for a section or a document may have settled. This buyer has no
  titles, parts, drawings or clauses that read alike.
- Those writers then follow each row's printed advice. They have to keep every clause, and clear just
  the unassigned changes that it names.
- That a new clause reaches the writer of its document or section once, that a removal stays off the
  unassigned list once it's dealt with, and that a row isn't marked for deletion while its clauses
  stand together are also tried a row at a time, on generated amendments. NOTES.md gives their limits.
- Sessions, portals that hang, and each change being listed once despite kills, power cuts, a
  failing disk and a second watcher. These run the whole program in a simulation.
- That a list has its warning exactly when the last check failed, in the same way, with two portals that
  misbehave at random and a watcher that's restarted. That it has one once a check is two minutes late, and
  no sooner, with a portal that's slow at random, and with downloads that stall or take five minutes.
- A tender of 20,000 clauses with 5,000 answers. Rewording every clause takes about 5 s and 230 MB, or
  10 s if some wording also passes between headings. Another has 200 lots on 2,000 pages. In a third, 20,000
  references are renumbered, which takes about 5 s, and then 2 s each time that the lists are made. In a
  fourth, every clause is reworded beside a copy, and then beside new lots with its old terms, in about 7 s each.

The rest of this page gives the details of each of the watcher's jobs, with their limits.

## Running the watcher
With `--once`, the program exits with 1 if any tender isn't up to date. It exits with 2 if it can't start, or
can't read the file for an outline. Problems with a portal go to standard error.

### Rows
A row's `clause` can be any name that the outline shows, in any case, such as `Schedule A` or `Schedule A 2.1`.
It covers its subclauses, and an empty one covers the whole document. That includes clauses that are added
later, even if the document is renamed or the section has no heading. A bare number covers what it names
outside any part or, if that's nothing, in every part.

Under a row's advice, "Add a row" names each clause that the row would stop covering. "Takes on an unassigned
change" names each change that would leave the unassigned list if you did as advised.

**The limit.**
- In a spreadsheet, format the `clause` column as text, or 3.10 becomes 3.1. Save the table as UTF-8, since one
  in Windows-1252 can't be used if it has a character such as "’".
- A table with a mistake stops the watcher from starting, and the lists stay as they were, with no warning. So if
  you run `--once` on a timer, look at its exit code. A running watcher only logs the mistake and uses the last
  good table, so an answer that was handed over in that edit still goes to its old writer.
- A clause that's left out and later put back is lost to its row. The list still says "Removed" and "delete the
  row". Its return and its later changes are unassigned, unless a row covers its document, or a section
  around it that kept other clauses. If a notice omits a document, that happens to all of its rows but those
  for the whole document.

### Lists and histories
Each writer's list is lists/WRITER.txt. The watcher makes the lists from each tender's history, in saved/.

**The limit.**
- A history that's put back from a backup while the watcher runs can leave the lists looking current without an
  amendment. **Restart the watcher,** and it records that amendment again.
- If a history is deleted while the watcher runs, its tender is "not downloaded yet" until the next amendment or
  a restart. What it sees then is its starting point, so the changes up to then are on no list.
- A damaged history stops the watcher from starting, and the lists stay as they were, with no warning.
- Don't edit the lists. The watcher overwrites them, but while it runs, it doesn't notice that one has been
  changed or deleted until it next has a reason to make them. If lists/ itself is deleted, that's logged at the
  next attempt, and it only comes back with a restart.
- A list that's a link to another folder is never updated. That's logged.
- A tender that has never been downloaded is "not downloaded yet" on its writers' lists, with no warning. The
  unassigned list doesn't mention it.
- Some large tenders are slow. With 20,000 clauses that are all numbered 1, a run takes up to about 26 s. A 77 MB
  model in text, amended twice, took 24 s and 3 GB, and made a list of 227 MB.

### Checks
A download fails its check if it sends nothing for a minute, or takes longer than 30 s plus a second for each
50 KB. Warnings and recorded amendments reach the lists within seconds, with `--once` too.

**The limit.**
- One portal's tenders are checked in turn, so a slow download can put the warning on the others too.
- Every tender is due as the watcher starts, and no list changes while it's stopped or the machine sleeps.
- A notice with a lower number than one already recorded is ignored, and logged. So if amendment 1 is misnumbered
  as 11, amendment 2 is ignored, though the lists have the warning.
- A stale reply from a cache is believed. If it has the text from before a reissue, that change is listed as
  undone, and then as made again, and a clause that it added is lost to its row. If it has the last finished
  amendment, it takes off the warning about an unfinished one.
- An empty file or a sign-in page is taken for the document if the notice gives its size and checksum. Every
  clause is then removed, and is lost to its row when the portal is put right.

### What a portal has to offer
A portal that doesn't answer these requests needs an adapter.

| Request | Response |
|-|-|
| `POST /login`, with the form fields `user` and `password` | Sets the session's cookies |
| `GET /session` | 200 or 204, and no web page, while the session is open |
| `GET /tenders/ID` | The notice, below |
| `GET /tenders/ID/documents/NAME` | The document |

    {"id": "T-104", "amendment": 1, "complete": true, "closes": "2027-03-19T12:00:00Z",
     "documents": [{"name": "spec.txt", "size": 355, "sha256": "…"}]}

## How a document is laid out
The outline shows how the watcher reads a document:

    spec.txt: Hillside School T-104 Rev A New roof
    spec.txt 1.1: Replace the roof.
    spec.txt above 2.1: Payment
    spec.txt 2.1: Invoice monthly.
    spec.txt Schedule A: RATES
    spec.txt Schedule A 2.1: Labour is paid at cost.

### Text and wording
A document is read as UTF-16 if it has that byte-order mark, and otherwise as UTF-8, or failing that as
Windows-1252. It isn't text if it begins as a PDF does, if its name ends in .pdf, .svg, .dxf or .ifc in
either case, or if it has a zero byte and isn't UTF-16.

Case and punctuation are wording, and the encoding isn't. Any run of spaces, tabs and line breaks counts as one
space.

**The limit.**
- A line break after a hyphen is a rewording, since "sub-contractor" then reads "sub- contractor". So is a new
  soft hyphen, though the two wordings look the same on the list.
- If a mark changes columns in a table that's laid out with tabs or spaces, as when an X passes from "Buyer" to
  "Builder", no list has the change.
- One stray Windows-1252 byte in a UTF-8 document turns every "£" in it into "Â£", which is a rewording.
- Other drawings that are saved as text count as text, so a withdrawn roof.stp can be "Reworded" into a new
  drains.stp.

### Pages
Form feeds separate pages. A line that's only "Page 3" or "Page 3 of 12" isn't wording. A running line
is first, or last, on more than half the pages that have text, and on two at least. It reads the same on
each, but for such a page number or a lone one that rises by one each page. Lines that then become first
or last count likewise. All these are set aside with the blank lines beside them, and each running line
counts once, at the start of the text before the first clause.

**The limit.** Moving a page break can still change what's reported, if:
- a header or footer isn't a running line, and so stays in the clause that it interrupts. That's so in
  a document of one page or without form feeds, and for one that's only on alternate pages or one part's
- a page number is written another way, such as "iv" or "3/12". Of "3 of 12", the "of 12" is wording
- it puts the same words first or last on most pages, which makes them a running line
- it comes just above a line that reads as a worded heading, such as a sentence's last "Schedule A"
- it takes the place of a blank line, or adds one, between an unfinished line and a numbered one, or in
  a clause that leads to a numbered list. "Where clauses begin" gives the limits of that

Wording that's taken for a running line counts once, however many pages have it. A change to its words
is reported, though for the document and not the clause. But it isn't reported if one more page or one
fewer has it, nor if a figure in it changes and still rises by one each page.

So a sentence that ends most pages is taken for a footer, and so is a clause such as "2 A bond is required.",
or one that wraps onto a second line. Such a clause isn't in the outline, a row for it is NOT WATCHED, and
nobody hears if another page gains it. It's only safe if it's one line that ends in a full stop and has one in
its number, as "1.3 Clean up." does.

### Contents
After a line "Contents" or "Table of contents", in any case, entries run until the first line with text
that isn't one. An entry ends in a page number, after a tab or several dots or spaces. It begins no
clause, and those dots and that number aren't wording.

**The limit.** An entry that wraps, or has no page number in digits, ends the contents, and so does a line
such as "Title   Page". The entries after it can be read as clauses, page numbers and all. A line such as
"Scaffold .... 900" that comes straight after the contents is an entry, so a change to its 900 isn't
reported. That goes for a line "Contents" inside a clause too, as above the quantities in a first aid kit. An
entry's own number is wording, so renumbering the sections makes a row for the whole document need another look.

### Headings and parts
A worded heading follows a blank line, page break or full stop, and doesn't end in `. , ; :`. It has one
of these words in any case, a label, and then nothing, a dash, a colon or only capitals.
- "Section 2" or "Article 2" begins clause 2.
- "Schedule", "Appendix", "Annex", "Part" or "Lot", with a number, capital letter or Roman numeral,
  begins a part. That runs to the next part, and its clauses' numbers may start again.

Such lines stay in their clause if a colon leads to them, directly or through others.

An unnumbered heading is a line of at most six words, between a clause's full stop and the next clause.
It begins with a capital, and has no digit or closing punctuation. It's a clause named as in "above 2.1",
which rows for section 2 or the whole document cover, and a row for 2.1 doesn't.

**The limit.**
- A heading that doesn't fit, such as "Schedule 2 Rates", "Article IV" or two unnumbered lines, is wording
  of the clause above. So is a real one straight after a colon or a list of forms, and a part's clauses
  are then counted with those before it.
- A reference that fits is a heading, as a line "Part B - see the plan" is after a full stop. So is a short
  last sentence with no full stop, so rewrapping one is reported.
- Parts don't nest, so "Part 1" inside a schedule ends the schedule. If two schedules each have one, or a
  part's heading is repeated on its later pages, one name is used twice, and a row for it covers both.
- A part's heading that's only given as a running line begins no part.
- Headings with no wording, such as "Lot 2", are identical. So if one is withdrawn as another is added,
  it has only moved, and its row follows it.

### Histories from before layout was read
Such a history keeps the names that it recorded, so a row for one of its amendments can't name a part,
and one for a number that a schedule used again still covers both clauses. The next amendment shows the
correction once, and the advice then gives the full names. A history that misread a wrapped line, or whether a
file is text, may likewise show one correction.

## Where clauses begin
A sentence can wrap so that a line starts with "10 Working Days" or "4.2. The Contractor". A
numbered line that follows an unfinished sentence doesn't begin a clause if the next clause's number
is higher than that of the clause above, and no higher than the line's own.

**The limit.** Such a line can still be read as a clause, and take the rest of its clause's changes
to another list, if:
- its number fits between its neighbors', as "9 Working Days" does between 8.1 and 9.1 or 10
- it's before the first clause of a document or a part, in a document's last, or in the last before the
  numbers start again
- it follows a blank line, a full stop, a colon or the like, so that the sentence looks finished
- the next clause could just as well be the wrapped line, as when "9 Working Days" has no full stop
  and is straight above "9 Roof"
- no word in the line above it begins with a small letter, so that it looks like a heading

A list of items 1, 2, 3… inside a clause is part of that clause. Its items can still be read as
clauses if they come before the first clause of a document or a part, or if no colon leads to them and the next clause doesn't
show that the numbers carry on. So can a last item 3 that's between clauses 2.4 and 3.1.

Other numbered lines that a colon leads to, such as "17.00 on Friday" or "12 Fire doors", are part of the
colon's clause too. A colon leads through such lines, the lines that they wrap onto, and blank ones. One can
still be read as a clause, if:
- its number fits between those of the colon's clause and the next, as 1.30 does between 1.1 and 2.1, or it
  comes after such a line
- the next clause doesn't follow on, with a higher number that skips one section at most, or there's none
- it's before the first clause of a document or a part, or an unnumbered sentence comes after the colon
- it could be the next clause, and ends in a colon itself or comes before another
- it has the next clause's own number, and reads as a subclause does, as "1.2 Metres" would, or is straight
  above its own first subclause
- it's among lines that start again from 1 and catch up with the next clause, after a later paragraph's colon

If only the number of such a line changes, it has "Only moved", and nobody is asked to look at it.

The other way round, a real clause can be read as part of the one above, if:
- it follows an unfinished line, and a number that's repeated or out of order comes next
- it follows an unfinished line, and starts the numbers again, or skips two sections or more without
  the next clause following on from it
- a colon leads to it, and a later line's number follows on from the colon's clause at least as closely
- it begins with a small letter or a digit, as "2 24-hour access" does, and either has no full stop in
  its number or follows an unfinished line
- its number is written another way, such as "2.1A", "1A", "A.1", "2.2)" or "Clause 3"
- a line break comes straight after its number, as in text that's taken from a table. So an amendment that only
  adds such a break can hide the clause, and its writer is told that it's removed

A row for the whole document hears of a change of words in all these cases.

## Moved, or reworded
Identical wording has only moved, with the exceptions below.

**The limit.**
- A move can change what a clause means. One that passes from under "Included in the price" to under "Excluded"
  has "Only moved", and nobody is asked to look at it.
- If two clauses are merged word for word, the shorter is removed, and its writer is told to delete the row.
- If "1 Roof" becomes "2 Roofing" below a new "1 Demolition", the section's row stays on Demolition. Its writer
  is told to add rows for the roof's old clauses, and any new one is unassigned.

### Wording that passes between headings
Wording that passes from under one heading to under another isn't a move if both clauses could instead be
reworded where they stand, each keeping half its words. So if the roof's guarantee goes from 10 years to 25,
and the walls' from 25 to 30, each writer hears that their own clause was reworded. So they do if two such
clauses really swap headings.

A clause's heading is the numbered clause that it's straight under, such as 2 or 2.0 for 2.1, or else
its part. It's reworded where it stands if it's still under that heading, whatever their numbers now are.

**The limit.** A rewording that leaves one clause reading as another did is still reported as a move, or
not at all if the words keep their number, when:
- the two are under the same heading, or either has none. An unnumbered heading doesn't count, and nor does a
  document's title, so two rows can be advised to swap clauses or documents
- either keeps less than half its words
- the clause that had the words is withdrawn, or the one that has them now is new, except as below
- either one's other wording, old or new, counts as a move by these limits
- either one's heading isn't recognized after the amendment, or is taken for another

### New and withdrawn headings
If a clause is still under its own heading, keeping half its words, neither its old nor its new wording is
paired with a clause anywhere beneath a new or withdrawn heading or part, even an identical one. So if Lot 1's
guarantee goes from 10 years to 25, and a new Lot 2 has 10, Lot 1's is reworded and all of Lot 2 is added.

**The limit.** A look-alike can still take a row, if:
- the clause keeps less than half its words, has no heading, or has passed to another heading
- the look-alike has no heading, or only ones that are in both versions. An unnumbered heading doesn't count
- the clause's heading is taken for the new one. A bare "Lot 1" goes with most of its clauses' old wording, and
  a retitled section goes to a new one that has its old title
- the new heading is taken for a withdrawn one, since it has half that one's words, or stands in its place and
  has a clause like one of its own
- the clause's heading is rewritten outright, and keeps no other clause but boilerplate
- the clause's other wording, old or new, counts as a move, or is as close a rewording of a neighbor

The other way round, a clause that really leaves for a new section is reported as reworded, if a similar one
is added under its old heading. So is one that's withdrawn, if a similar one arrives from a withdrawn section.

### Copies
A document has stayed if its name still holds more than half its clauses, each keeping half its words, unless
it now reads just as another document did. A document with a new name takes none of those clauses, even by
quoting them exactly. So if spec.txt is amended and its old text is posted as spec-old.txt, the rows stay, and
the copy is added. Likewise, a drawing with new bytes is reworded, even if its old ones have a new name.

**The limit.** A clause is still reported as moved to a copy, or from one, if:
- it has been withdrawn from its own document, or keeps less than half its words there, as a retitled
  heading may
- its document hasn't stayed, or the buyer gave the new name to the amended text
- the copy's name isn't new, as when spec-old.txt is replaced or withdrawn in a later amendment
- its new wording counts as a move from another clause

The other way round, a document that's renamed is taken for a copy, if one that's mostly the same takes its
name. So is a drawing, if any new one does. And beside a copy, a clause that really leaves for an existing
document is reported as reworded, if a similar one is added to its own.

If a revised copy is posted beside the old document, which is only withdrawn in a later amendment, its writers
first hear nothing. They're then told to delete their rows, though the clauses stand in the copy. So is the
writer for a drawing that's both revised and renamed, as from roof-A.pdf to roof-B.pdf.

## Renumbered references
A clause whose references have been renumbered, and that's otherwise word for word the same, counts as
having identical wording. So it has only moved, or has no entry if its own number is the same. That goes
for amendments that are already saved too. A reference is one of these, with its word in any case:
- "clause", "section", "article" or "paragraph", or its plural, and then numbers joined by commas, "and",
  "or" or "to", as in "clauses 2.1(a), 2.2 and 3.1". The "(a)" is ordinary wording.
- A part's name, alone, or as in "paragraph 2.1 of Schedule A" or "Schedule A, paragraph 2.1".

One that's followed by "of the" and, within eight more words, "Act" or "Regulations" is ordinary wording.

It has been renumbered if the same amendment gave its new number to the clause that it named. One that now
names another clause is a rewording. A bare number is looked for in the clause's own part, its document's
body, that document's other parts, and then the other documents. The first of those that had the old
number and has the new one decides.

A renumbered range, such as "clauses 2 to 4" or "Lot 1 to Lot 3", is the same wording only if it holds the
same clauses as before, ignoring any that are deeper than both its ends. One that's left as written has no entry.

Clauses that differ only in their references, such as "Price Lot 1" and "Price Lot 2", are told apart by
where they stand and what they refer to. So a clause isn't taken for another that used to read as it does.

**The limit.** A renumbered reference is still reported as a change, if:
- it's written another way, as in "subclause 2.1", "Article IV", "Lots 2 and 3", or the last number of
  "clauses 2.1-2.3", "clauses 2.1 & 2.2" or "clauses 2.1 (Roof) and 2.2"
- it only seems to be a part's or a statute's, as in "for Lot 2, clause 3.1 applies" or "clause 3 of the
  specification and the Act"
- it only seems to be a range, as in "attach Annex A to Annex C", and what's between the two has changed
- its word changes too, as from "Schedule A" to "Annex A", or it's followed by a unit such as "m" or "days",
  even in a title, as in "clause 2.1 Hours of work"
- it's updated in a later amendment than the one that moved its clause
- it names nothing in the outline, or it names or holds a section that has no heading and is split up
- a nearer part or document has both numbers too, or one that's as near has both and didn't renumber them.
  Words such as "of the Conditions" don't say where to look
- its clause is reported as removed, or is taken for another
- its own clause is one of several that differ only in their references, and these refer to themselves or
  each other, swap headings, or lose one as they gain another. A row can then follow the wrong one

The other way round, a changed number goes unreported if it reads as a reference and changes just as a
clause's number did. That can happen to "Housing Act, section 5", "Schedule 2 to the Act", "clause 5 of BS 5534",
a statute with a longer title, the 2 in "under clause 4, 2 copies" or "a steel section 2 x 4", or the 3 in
"Schedule A, paragraph 2 and paragraph 3", even if the clause that moved is in another document.

Only the ends are checked of a range that's written another way, as in "between clauses 2 and 4" or
"paragraph 1 of Lot 1 to paragraph 3 of Lot 2". A clause that's replaced where it stands counts as the same one,
so a reference to it can come to mean other work, and its writer hears nothing. Nor is anything reported of a
reference that the buyer forgot to update, even if its clause has gone, or of a range that's left as written and
takes in a new clause.
