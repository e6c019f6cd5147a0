import json
import ./amendments { Notice }
import ./printed { advice, entries }
import ./samples

fn lists_for(revisions: [Revision], table_rows: Str) -> Map<Text, Text> {
  rows = answers.parse(samples.table_of([table_rows]))
  write_all([Tender { name: "school", revisions }], rows)
}

// Ann's list, when her only row is for this clause of amendment 0.
fn anns_list(revisions: [Revision], clause: Str, document: Str = "spec.txt") -> Text {
  lists_for(revisions, "school,0,{document},{clause},Roof,ann")["ann.txt"]
}

const versions: [Str] = [
  "1 Lay clay tiles, 2 Pay in 30 days, 3 Give a bond",
  "1 Fence the site, 2 Lay slate tiles, 3 Pay in 30 days",
]

test "each list says what changed, and which answers need another look" {
  files = lists_for(samples.revisions_of(versions), """
    school,0,spec.txt,1,Method,ann
    school,0,spec.txt,1,Price,ann
    school,0,spec.txt,3,Surety,ann
    school,0,spec.txt,2,Terms,bo
    """)
  expect files.keys() == ["ann.txt", "bo.txt", "_unassigned.txt"]
  expect files["ann.txt"] == """
    Tender changes for ann

    == school: amendment 1, closes 2027-03-20 12:00 UTC ==
    Needs another look: Method; Price; Surety

    Amendment 1, seen 1970-01-01 00:00 UTC
    - Reworded: spec.txt 1, now spec.txt 2
        Lay [-clay-][+slate+] tiles
        Answers: Method; Price
    - Removed: spec.txt 3
        Give a bond
        Answers: Surety

    When an answer is up to date, change its row in answers.csv:
      Method (spec.txt 1): amendment 1, spec.txt 2
      Price (spec.txt 1): amendment 1, spec.txt 2
      Surety (spec.txt 3): delete the row, or give it another clause

    """
  expect files["bo.txt"] == """
    Tender changes for bo

    == school: amendment 1, closes 2027-03-20 12:00 UTC ==
    No changes of wording to look at.

    Amendment 1, seen 1970-01-01 00:00 UTC
    - Only moved: spec.txt 2 is now spec.txt 3
        Answers: Terms

    When an answer is up to date, change its row in answers.csv:
      Terms (spec.txt 2): amendment 1, spec.txt 3

    """
  expect files["_unassigned.txt"] == """
    Tender changes for clauses that no answer addresses

    == school: amendment 1, closes 2027-03-20 12:00 UTC ==

    Amendment 1, seen 1970-01-01 00:00 UTC
    - Added: spec.txt 1
        Fence the site

    """
}

test "a new closing date is on each writer's list once, or unassigned if there are no writers" {
  var kept = history.start(samples.amendment(0, "1 Scope"), Moment.epoch())
  sooner = Notice { ..kept.notice, amendment: 1, closes: kept.notice.closes - 48h }
  kept.record(samples.amendment_of(sooner, [("spec.txt", "1 Scope")]), Moment.epoch())

  line = "- Closing date: 2027-03-18 12:00 UTC, was 2027-03-20 12:00 UTC\n"
  files = lists_for(kept.revisions, """
    school,0,spec.txt,1,Method,ann
    school,0,spec.txt,1,Price,ann
    school,1,spec.txt,1,Terms,bo
    """)
  expect files.values().map(text => text.count(line)) == [1, 0, 0]
  expect lists_for(kept.revisions, "")["_unassigned.txt"].count(line) == 1
}

test "a new closing date reaches a writer whose row isn't being watched" {
  var kept = history.start(samples.amendment(1, "1 Scope"), Moment.epoch())
  sooner = Notice { ..kept.notice, amendment: 2, closes: kept.notice.closes - 48h }
  kept.record(samples.amendment_of(sooner, [("spec.txt", "1 Scope")]), Moment.epoch())

  files = lists_for(kept.revisions, "school,{each("0,spec.txt,1", "1,spec.txt,9")},Method,ann")
  expect entries(files["ann.txt"])
    == ["Closing date: 2027-03-18 12:00 UTC, was 2027-03-20 12:00 UTC"]
}

test "a writer is told of each row that isn't being watched" {
  text = lists_for(samples.revisions_of(versions), """
    school,0,spec.txt,9,Method,ann
    school,4,spec.txt,1,Price,ann
    schol,0,spec.txt,1,Terms,ann
    """)["ann.txt"]
  expect text.contains("NOT WATCHED: Method, since amendment 0 has no spec.txt 9\n")
  expect text.contains("NOT WATCHED: Price, since the watcher hasn't seen an amendment 4\n")
  expect text.contains("== schol: NOT WATCHED, since config.json has no such tender ==\n")
  expect lists_for([], "school,0,spec.txt,1,Method,ann")["ann.txt"].contains("not downloaded yet")
}

test "a buyer's control codes don't reach a list" {
  revisions = samples.revisions_of(["1 Scope", "1 Scope, 2 Clear\u{1b}[2J"])
  expect lists_for(revisions, "")["_unassigned.txt"].contains("Clear\u{fffd}[2J")
}

table Word | text: Str {
  pay      | "Pay"
  not_word | "not"
  thirty   | "30"
  sixty    | "60"
  days     | "days"
  end      | "days."
}

// What's left of a rewording without the words between one pair of marks, and without the other
// pair.
fn read_without(marked: Str, left_out: Str, kept: Str) -> Text {
  var text = ""
  for at, piece in marked.split_text("[{left_out}").list() {
    text.add(
      if at == 0 {
        piece
      } else {
        piece.cut_text("{left_out}]").1 else panic("a mark is closed")
      }
    )
  }

  text.replace("[{kept}", "").replace("{kept}]", "")
}

test "both wordings can be read from the marks in a rewording" (was: List<Word>, now: List<Word>) {
  (before, after) = (was.map(word => word.text).join(" "), now.map(word => word.text).join(" "))
  marked = marked_up(before, after)
  expect read_without(marked, "+", "-") == before and read_without(marked, "-", "+") == after
}

test "a row hears of both uses of its number, and the list says which has changed" {
  revisions = samples.revisions_of([
    "1 Lay clay tiles., 2 Pay., 1 Draw the old roof.",
    "1 Lay slate tiles., 2 Pay., 1 Draw the new roof.",
  ])
  expect entries(lists_for(revisions, "school,0,spec.txt,1,Method,ann")["ann.txt"])
    == ["Reworded: spec.txt 1", "Reworded: spec.txt 1 (use 2 of that number)"]
}

test "a row only hears of its own tender, and settles nothing in another" {
  revisions = samples.revisions_of(["1 Lay clay tiles", "1 Lay slate tiles"])
  tenders = [Tender { name: "school", revisions }, Tender { name: "depot", revisions }]
  amendment = each(0, 1)
  files = write_all(tenders, [samples.row(amendment, "1")])
  expect entries(files["ann.txt"]).size == 1 - amendment and not files["ann.txt"].contains("depot")

  (school, some(depot)) = files["_unassigned.txt"].cut_text("== depot") else panic("it's listed")
  expect entries(school) == [] and entries(depot) == ["Reworded: spec.txt 1"]
}

test "a row that's up to date with an amendment hears of its reissue, until it names that" {
  var kept = history.start(samples.amendment(0, "1 Lay clay tiles"), Moment.epoch())
  for text in ["1 Lay slate tiles", "2 Lay slate shingles"] {
    kept.record(samples.amendment(1, text), Moment.epoch())
  }

  behind = lists_for(kept.revisions, "school,1,spec.txt,1,Method,ann")["ann.txt"]
  expect entries(behind) == ["Reworded: spec.txt 1, now spec.txt 2"]
  expect behind.ends_with("Method (spec.txt 1): amendment 1r1, spec.txt 2\n")
  updated = lists_for(kept.revisions, "school,1r1,spec.txt,2,Method,ann")
  expect updated.values().flat_map(list => entries(list)) == []
}

// ## What to do with a row

test "a row for a drawing that's renamed is given the new name" {
  revisions = samples.revisions_of_documents([
    [("bid.txt", "1 Scope"), ("roof.pdf", "%PDF-roof")],
    [("bid.txt", "1 Scope"), ("roof-2.pdf", "%PDF-roof")],
  ])
  expect lists_for(revisions, "school,0,roof.pdf,,Roof method,ann")["ann.txt"] == """
    Tender changes for ann

    == school: amendment 1, closes 2027-03-20 12:00 UTC ==
    No changes of wording to look at.

    Amendment 1, seen 1970-01-01 00:00 UTC
    - Only moved: roof.pdf is now roof-2.pdf
        Answers: Roof method

    When an answer is up to date, change its row in answers.csv:
      Roof method (roof.pdf): amendment 1, roof-2.pdf

    """
}

test "a row for a text document that's renamed and reworded is given the new name" {
  revisions = samples.revisions_of_documents([
    [("spec-a.txt", "1 Roof, 1.1 Lay clay tiles., 2 Payment")],
    [("spec-b.txt", "1 Roof, 1.1 Lay slate tiles., 2 Payment")],
  ])
  expect advice(anns_list(revisions, "", "spec-a.txt"))
    == ["  Roof (spec-a.txt): amendment 1, spec-b.txt"]
}

// The first line of advice for section 2, which has no heading, after amendments that leave clause
// 1.1 alone.
fn advice_for_section(amended: [Str]) -> Text {
  texts =
    (["2.1 Lay tiles., 2.2 Fix gutters."] + amended).map(rest => "1.1 Build the hall., {rest}")
  advice(anns_list(samples.revisions_of(texts.map(text => text[..])), "2"))[0]
}

test "a row for a section with no heading is given the number that its clauses stand beneath" {
  expect advice_for_section(["2.1 Wear hard hats., 3.1 Lay tiles., 3.2 Fix gutters."])
    == "  Roof (spec.txt 2): amendment 1, spec.txt 3"
  expect advice_for_section([
    "3.1 Lay tiles., 3.2 Fix gutters.",
    "4.2.1 Lay tiles., 4.2.2 Fix gutters.",
  ]) == "  Roof (spec.txt 2): amendment 2, spec.txt 4.2"
}

test "a row whose clauses are scattered or gone has no new name" {
  expect advice_for_section([each("3.1 Lay tiles., 4.1 Fix gutters.", "")])
    == "  Roof (spec.txt 2): delete the row, or give it another clause"
}

test "a row is added for each clause that has left a section, unless an earlier one covers it" {
  texts: [Str] = [
    "1 Site, 2 Roof, 2.1 Lay tiles., 2.2 Gutters, 2.2.1 Use iron., 2.3 Fence it., 3 Walls",
    "1 Site, 1.1 Fence it., 2 Roof, 2.1 Lay tiles., 3 Walls, 3.2 Gutters, 3.2.1 Use iron.",
  ]
  expect advice(anns_list(samples.revisions_of(texts), "2")) == [
    "  Roof (spec.txt 2): amendment 1, spec.txt 2",
    "    Add a row: amendment 1, spec.txt 1.1",
    "    Add a row: amendment 1, spec.txt 3.2",
  ]
}

test "a row is added for a number's second use" {
  texts: [Str] = [
    "1 Site., 1.1 Build it., 2 Roof., 2.1 Lay tiles., 1 Drawings., 1.1 Draw the hall.",
    "1 Site., 2 Roof., 2.1 Lay tiles., 2.2 Build it., 1 Drawings., 1.1 Draw the hall.",
  ]
  expect advice(anns_list(samples.revisions_of(texts), "1.1")) == [
    "  Roof (spec.txt 1.1): amendment 1, spec.txt 2.2",
    "    Add a row: amendment 1, spec.txt 1.1",
  ]
}

test "a row that's to be deleted gives way to rows for the clauses that remain" {
  texts: [Str] = [
    "2.1 Lay tiles., 2.2 Fix gutters.",
    "3.1 Lay tiles., {each("", "3.2 Add solar panels., ")}4.1 Fix gutters.",
  ]
  expect advice(anns_list(samples.revisions_of(texts), "2")) == [
    "  Roof (spec.txt 2): delete the row, or give it another clause",
    "    Add a row: amendment 1, spec.txt 3.1",
    "    Add a row: amendment 1, spec.txt 4.1",
  ]
}

test "a row that joins a section is told which unassigned changes it takes on" {
  texts: [Str] = [
    "1.1 Build the hall., 2.1 Lay tiles., 3.1 Insure for five million.",
    "1.1 Build the new hall., 3.1 Insure for ten million., 3.2 Lay tiles.",
  ]
  expect advice(anns_list(samples.revisions_of(texts), "2")) == [
    "  Roof (spec.txt 2): amendment 1, spec.txt 3",
    "    Takes on an unassigned change: amendment 1, Reworded: spec.txt 3.1",
  ]
}

test "a change that a row takes on has its own amendment, and comes after the new rows" {
  texts: [Str] = [
    "1 Site, 1.2 Fix plastic gutters., 2 Roof, 2.1 Lay tiles., 2.2 Pay monthly., 3 Terms",
    "1 Site, 1.2 Fix iron gutters., 2 Roof, 2.1 Lay tiles., 2.2 Pay monthly., 3 Terms",
    "1 Site, 2 Roof, 2.1 Fix iron gutters., 2.2 Lay tiles., 3 Terms, 3.1 Pay monthly.",
  ]
  expect advice(anns_list(samples.revisions_of(texts), "2")) == [
    "  Roof (spec.txt 2): amendment 2, spec.txt 2",
    "    Add a row: amendment 2, spec.txt 3.1",
    "    Takes on an unassigned change: amendment 1, Reworded: spec.txt 1.2",
  ]
}

// ## Clauses that arrive in a row's document or section

const roof_row = "school,0,spec.txt,2,Roof,ann"

test "a clause that's added as a document is renamed goes to the document's writer" {
  revisions = samples.revisions_of_documents([
    [("spec.txt", "1 Build a school., 2 Lay clay tiles.")],
    [("spec-b.txt", "1 Build a school., 2 Lay clay tiles., 3 Insure the works.")],
  ])
  files = lists_for(revisions, "school,0,spec.txt,,Method,ann")
  expect entries(files["_unassigned.txt"]).is_empty()
  expect files["ann.txt"] == """
    Tender changes for ann

    == school: amendment 1, closes 2027-03-20 12:00 UTC ==
    Needs another look: Method

    Amendment 1, seen 1970-01-01 00:00 UTC
    - Only moved: spec.txt 1 is now spec-b.txt 1
        Answers: Method
    - Only moved: spec.txt 2 is now spec-b.txt 2
        Answers: Method
    - Added: spec-b.txt 3
        Insure the works.
        Answers: Method

    When an answer is up to date, change its row in answers.csv:
      Method (spec.txt): amendment 1, spec-b.txt

    """
}

test "a row for a renamed document only hears of its old name again if it's left with no other" {
  editions: [List<(Str, Str)>] = [
    [("spec.txt", "1 Lay clay tiles.")],
    [("spec-b.txt", "1 Lay clay tiles.")],
    [("spec-b.txt", "1 Lay clay tiles., 2 Fit gutters."), ("spec.txt", "1 Insure the works.")],
    [("spec.txt", "1 Insure all the works.")],
    [("spec.txt", "1 Insure all the works., 2 Pay monthly.")],
  ]
  revisions = samples.revisions_of_documents(editions)
  expect advice(anns_list(revisions[..3], "")) == ["  Roof (spec.txt): amendment 2, spec-b.txt"]

  files = lists_for(revisions, "school,0,spec.txt,,Method,ann")
  expect entries(files["ann.txt"]) == [
    "Only moved: spec.txt 1 is now spec-b.txt 1",
    "Added: spec-b.txt 2",
    "Removed: spec-b.txt 1",
    "Removed: spec-b.txt 2",
    "Added: spec.txt 2",
  ]
  expect files["ann.txt"].contains("Method (spec.txt): amendment 4, spec.txt\n")
  expect entries(files["_unassigned.txt"]) == ["Added: spec.txt 1", "Reworded: spec.txt 1"]
}

test "a row follows its renamed document, and not a new one that takes the name" {
  revisions = samples.revisions_of_documents([
    [("part-2.txt", "1 Roof, 1.1 Lay tiles.")],
    [
      ("part-2.txt", "1 Safety, 1.1 Wear hard hats."),
      ("part-3.txt", "1 Roof, 1.1 Lay tiles., 2 Insure the works."),
    ],
  ])
  files = lists_for(revisions, "school,0,part-2.txt,,Method,ann")
  expect entries(files["ann.txt"]) == [
    "Only moved: part-2.txt 1 is now part-3.txt 1",
    "Only moved: part-2.txt 1.1 is now part-3.txt 1.1",
    "Added: part-3.txt 2",
  ]
  expect entries(files["_unassigned.txt"]) == ["Added: part-2.txt 1", "Added: part-2.txt 1.1"]
  expect advice(anns_list(revisions, "", "part-2.txt"))
    == ["  Roof (part-2.txt): amendment 1, part-3.txt"]
}

test "a row follows its renamed document past one that begins alike, unless that's mostly the same" {
  (rest, name) =
    each((", 1.2 Fit gutters., 1.3 Sweep., 1.4 Insure.", "part-3.txt"), ("", "part-2.txt"))
  text = "County school, 1 General, 1.1 Lay tiles.{rest}"
  revisions = samples.revisions_of_documents([
    [("part-2.txt", text)],
    [("part-2.txt", "County school, 1 General, 1.1 Lay bricks."), ("part-3.txt", text)],
  ])
  expect lists_for(revisions, "school,0,part-2.txt,,Method,ann")["ann.txt"]
    .ends_with("Method (part-2.txt): amendment 1, {name}\n")
}

test "a row for the new document doesn't settle the changes of the one that had its name" {
  revisions = samples.revisions_of_documents([
    [("part-2.txt", "1 Lay clay tiles., 2 Fit gutters., 3 Give a bond.")],
    [("part-2.txt", "1 Lay slate tiles., 2 Fit gutters., 3 Give a bond.")],
    [("part-2.txt", "1 Wear hard hats."), ("part-3.txt", "1 Lay slate tiles., 2 Fit gutters.")],
  ])
  expect entries(lists_for(revisions, "school,2,part-2.txt,,Safety,bo")["_unassigned.txt"])
    == ["Reworded: part-2.txt 1", "Removed: part-2.txt 3"]
  expect entries(lists_for(revisions, "school,2,part-3.txt,,Roof,ann")["_unassigned.txt"])
    == ["Added: part-2.txt 1"]
}

test "a row for a section's last clause, which now has its number, settles the section's removals" {
  revisions = samples.revisions_of(["2.1 Lay tiles., 2.2 Sweep.", "2.2 Sweep.", "2 Sweep."])
  expect entries(lists_for(revisions, "school,2,spec.txt,2,Method,ann")["_unassigned.txt"])
    .is_empty()
}

test "a clause that's added to a section with no heading goes to the section's writer" {
  revisions = samples.revisions_of([
    "2.1 Lay clay tiles., 2.2 Fit gutters.",
    "2.1 Lay slate tiles., 2.2 Fit gutters., 2.3 Add solar panels.",
  ])
  files = lists_for(revisions, "{roof_row}\nschool,0,spec.txt,2.2,Gutters,bo")
  expect entries(files["ann.txt"]) == ["Reworded: spec.txt 2.1", "Added: spec.txt 2.3"]
  expect entries(files["bo.txt"]).is_empty() and entries(files["_unassigned.txt"]).is_empty()
  expect advice(anns_list(revisions, "2")) == ["  Roof (spec.txt 2): amendment 1, spec.txt 2"]
}

test "a renumbered section covers what's added under its new number, and not its old one" {
  revisions = samples.revisions_of([
    "2.1 Lay clay tiles., 2.2 Fit gutters.",
    "2.1 Wear hard hats., 3.1 Lay clay tiles., 3.2 Fit gutters., 3.3 Add six solar panels.",
    "2.1 Wear hard hats., 3.1 Lay clay tiles., 3.2 Fit gutters., 3.3 Add ten solar panels.",
  ])
  files = lists_for(revisions, roof_row)
  expect entries(files["ann.txt"]) == [
    "Only moved: spec.txt 2.1 is now spec.txt 3.1",
    "Only moved: spec.txt 2.2 is now spec.txt 3.2",
    "Added: spec.txt 3.3",
    "Reworded: spec.txt 3.3",
  ]
  expect entries(files["_unassigned.txt"]) == ["Added: spec.txt 2.1"]
  expect advice(anns_list(revisions, "2")) == ["  Roof (spec.txt 2): amendment 2, spec.txt 3"]
}

test "a clause that's added beside part of a scattered section is unassigned" {
  revisions = samples.revisions_of([
    "2.1 Lay clay tiles., 2.2 Fit gutters.",
    "3.1 Lay clay tiles., 3.2 Add solar panels., 4.1 Fit gutters.",
  ])
  files = lists_for(revisions, roof_row)
  expect entries(files["ann.txt"]) == [
    "Only moved: spec.txt 2.1 is now spec.txt 3.1",
    "Only moved: spec.txt 2.2 is now spec.txt 4.1",
  ]
  expect entries(files["_unassigned.txt"]) == ["Added: spec.txt 3.2"]
  expect advice(anns_list(revisions, "2")) == [
    "  Roof (spec.txt 2): delete the row, or give it another clause",
    "    Add a row: amendment 1, spec.txt 3.1",
    "    Add a row: amendment 1, spec.txt 4.1",
  ]
}

// ## Removals that have been dealt with

test "a removal stays off the unassigned list once its writer's row is updated" {
  revisions = samples.revisions_of_documents([
    [
      ("spec.txt", "2.1 Lay clay tiles., 2.2 Fit gutters., 2.3 Add solar panels."),
      ("terms.txt", "1 Pay monthly., 2 Keep records."),
    ],
    [("spec.txt", "2.1 Lay clay tiles., 2.2 Fit gutters."), ("terms-b.txt", "1 Pay monthly.")],
  ])
  behind = lists_for(revisions, "{roof_row}\nschool,0,terms.txt,,Terms,bo")
  expect entries(behind["ann.txt"]) == ["Removed: spec.txt 2.3"]
  expect entries(behind["bo.txt"]).has("Removed: terms.txt 2")

  updated = lists_for(revisions, "school,1,spec.txt,2,Roof,ann\nschool,1,terms-b.txt,,Terms,bo")
  expect updated.values().flat_map(list => entries(list)) == []
}

test "a removal that no row addressed stays unassigned when another row is updated" {
  revisions = samples.revisions_of([
    "2.1 Lay clay tiles., 2.2 Fit gutters., 2.3 Add solar panels.",
    "2.2 Fit gutters., 3.1 Lay clay tiles.",
  ])
  clause = each("2.2", "3", "3.1")
  expect entries(lists_for(revisions, "school,1,spec.txt,{clause},Tiles,ann")["_unassigned.txt"])
    == ["Removed: spec.txt 2.3"]
}

test "a removal stays settled when its section is renumbered, and gains a clause from another" {
  revisions = samples.revisions_of([
    "1.1 Build it., 1.2 Test it., 2.1 Lay tiles., 2.2 Fit gutters., 2.3 Add solar panels.",
    "1.1 Build it., 1.2 Test it., 2.1 Lay tiles., 2.2 Fit gutters.",
    "1.1 Build it., 3.1 Lay tiles., 3.2 Test it.",
  ])
  expect entries(lists_for(revisions, "school,2,spec.txt,3,Roof,ann")["_unassigned.txt"]) == []
}

test "a removal stays settled when all of a document is replaced, and it's later renamed" {
  revisions = samples.revisions_of_documents([
    [("terms.txt", "1 Keep records., 2 Pay monthly.")],
    [("terms.txt", "7 Insure the works.")],
    [("terms-b.txt", "7 Insure the works.")],
  ])
  expect entries(lists_for(revisions, "")["_unassigned.txt"]).has("Removed: terms.txt 2")
  expect entries(lists_for(revisions, "school,2,terms-b.txt,,Terms,bo")["_unassigned.txt"]) == []
}

test "a removal stays settled when its document is withdrawn, and later comes back" {
  revisions = samples.revisions_of_documents([
    [("bid.txt", "1 Scope"), ("terms.txt", "1 Keep records.")],
    [("bid.txt", "1 Scope")],
    [("bid.txt", "1 Scope"), ("terms.txt", "7 Insure the works.")],
  ])
  expect entries(lists_for(revisions, "school,2,terms.txt,,Terms,bo")["_unassigned.txt"]) == []
}

test "a removal stays settled when its section is split up and then put together again" {
  revisions = samples.revisions_of([
    "2.1 Lay tiles., 2.2 Fit gutters., 2.3 Add solar panels.",
    "{each(2, 4)}.1 Lay tiles., 5.1 Fit gutters.",
    "5.1 Fit gutters., 5.2 Lay tiles.",
  ])
  expect advice(anns_list(revisions, "2")) == ["  Roof (spec.txt 2): amendment 2, spec.txt 5"]
  expect entries(lists_for(revisions, "school,2,spec.txt,5,Roof,ann")["_unassigned.txt"]) == []
}

test "a removal from a section that joins another stays unassigned, since nobody may have seen it" {
  revisions = samples.revisions_of([
    "2.1 Lay tiles., 2.2 Add solar panels., 3.1 Build walls.",
    "3.1 Build walls., 3.2 Lay tiles.",
  ])
  expect entries(lists_for(revisions, "school,1,spec.txt,3,Walls,bo")["_unassigned.txt"])
    == ["Removed: spec.txt 2.2"]
}

test "a row for a clause that used to be a title doesn't settle the rest of its document" {
  revisions = samples.revisions_of([
    "Roof works, 2 Pay in 30 days., 3 Give a bond.",
    "1 Roof works, 2 Pay in 60 days.",
  ])
  expect entries(lists_for(revisions, "school,1,spec.txt,1,Roof,ann")["_unassigned.txt"])
    == ["Reworded: spec.txt 2", "Removed: spec.txt 3"]
}

test "a row for a clause that becomes a title covers the whole document" {
  revisions =
    samples.revisions_of(["1 Roof works, 2 Pay in 30 days.", "Roof works, 2 Pay in 60 days."])
  expect entries(lists_for(revisions, "school,0,spec.txt,1,Method,ann")["ann.txt"])
    == ["Only moved: spec.txt 1 is now spec.txt", "Reworded: spec.txt 2"]
  expect advice(anns_list(revisions, "1")) == ["  Roof (spec.txt 1): amendment 1, spec.txt"]
}

test "a row for a document that takes another's title doesn't settle the other's changes" {
  revisions = samples.revisions_of_documents([
    [("spec.txt", "County school, 1 Lay tiles., 2 Give a bond.")],
    [("cover.txt", "County school, 1 Sign here."), ("spec.txt", "1 Lay tiles.")],
  ])
  expect entries(lists_for(revisions, "school,1,cover.txt,,Form,ann")["_unassigned.txt"])
    == ["Removed: spec.txt 2"]
}

test "a removal stays settled when a document with a title is renamed" {
  revisions = samples.revisions_of_documents([
    [("spec.txt", "County school, 1 Lay tiles., 2 Give a bond.")],
    [("spec-b.txt", "County school{each("", ", 1 Lay tiles.")}")],
  ])
  expect advice(anns_list(revisions, "")) == ["  Roof (spec.txt): amendment 1, spec-b.txt"]
  expect entries(lists_for(revisions, "school,1,spec-b.txt,,Method,ann")["_unassigned.txt"]) == []
}

// ## A section that loses its heading

const losing_heading: [Str] = [
  "1 Build a school., 2 Roof, 2.1 Lay clay tiles., 2.2 Fit gutters.",
  "1 Build a school., 2.1 Lay clay tiles., 2.2 Fit gutters.",
  "1 Build a school., 2.1 Lay clay tiles., 2.2 Fit gutters., 2.3 Add solar panels.",
]

test "a row whose heading is removed keeps its number, and hears of new subclauses" {
  expect advice(anns_list(samples.revisions_of(losing_heading[..2]), "2"))
    == ["  Roof (spec.txt 2): amendment 1, spec.txt 2"]

  revisions = samples.revisions_of(losing_heading)
  files = lists_for(revisions, roof_row)
  expect entries(files["ann.txt"]) == ["Removed: spec.txt 2", "Added: spec.txt 2.3"]
  expect entries(files["_unassigned.txt"]).is_empty()
  expect advice(anns_list(revisions, "2")) == ["  Roof (spec.txt 2): amendment 2, spec.txt 2"]
  expect entries(lists_for(revisions, "school,2,spec.txt,2,Roof,ann")["_unassigned.txt"]) == []
}

test "a row whose heading is removed as its subclauses move is given their number" {
  heading = each("2", "2.0")
  revisions = samples.revisions_of([
    "{heading} Roof, 2.1 Lay clay tiles., 2.2 Fit gutters.",
    "3.1 Lay clay tiles., 3.2 Fit gutters.",
  ])
  expect advice(anns_list(revisions, heading))
    == ["  Roof (spec.txt {heading}): amendment 1, spec.txt 3"]
  expect entries(lists_for(revisions, "school,1,spec.txt,3,Roof,ann")["_unassigned.txt"]) == []
}

test "a row whose heading is removed keeps the number that the heading last had" {
  revisions = samples.revisions_of([
    "2 Roof, 2.1 Lay clay tiles., 2.2 Fit gutters.",
    "3 Roof, 3.1 Lay clay tiles., 3.2 Fit gutters.",
    "3.1 Lay clay tiles., 4.1 Fit gutters.",
  ])
  expect advice(anns_list(revisions, "2"))
    == ["  Roof (spec.txt 2): amendment 2, spec.txt 3", "    Add a row: amendment 2, spec.txt 4.1"]
}

test "a row whose heading and subclauses are all removed is marked for deletion" {
  revisions = samples.revisions_of([losing_heading[0], "1 Build a school."])
  expect advice(anns_list(revisions, "2"))
    == ["  Roof (spec.txt 2): delete the row, or give it another clause"]
}

// ## Parts

test "a row for a part hears of what's added to it, and is told of what has left" {
  texts: [Str] = [
    "1 Site., Lot 1 - Roof, 1 Lay tiles., 2 Fence it.",
    "1 Site., 2 Fence it., Lot 2 - Roof, 1 Lay tiles., 2 Fit gutters.",
  ]
  files = lists_for(samples.revisions_of(texts), "school,0,spec.txt,LOT 1,Roof,ann")
  expect entries(files["ann.txt"]).has("Added: spec.txt Lot 2 2")
  expect advice(anns_list(samples.revisions_of(texts), "Lot 1")) == [
    "  Roof (spec.txt Lot 1): amendment 1, spec.txt Lot 2",
    "    Add a row: amendment 1, spec.txt 2",
  ]
}

test "a row whose part loses its heading is given the name that its clauses stand beneath" {
  (now, name) = each(
    ("Lot 1 - Walls, 1 Paint., 2 Lay tiles., 3 Fit gutters.", "amendment 1, spec.txt Lot 1"),
    ("Lot 1 - Walls, 1 Paint., 2 Lay tiles.", "amendment 1, spec.txt Lot 1"),
    ("Lot 1 - Walls, 1 Paint., 2.1 Lay tiles., 2.2 Fit gutters.", "amendment 1, spec.txt Lot 1 2"),
    ("2 Lay tiles., Lot 1 - Walls, 1 Paint.", "amendment 1, spec.txt 2"),
    (
      "2 Lay tiles., Lot 1 - Walls, 1 Paint., 2 Fit gutters.",
      "delete the row, or give it another clause",
    ),
  )
  before = "Lot 1 - Walls, 1 Paint., Lot 2 - Roof, 1 Lay tiles., 2 Fit gutters."
  expect advice(anns_list(samples.revisions_of([before, now]), "Lot 2"))[0]
    == "  Roof (spec.txt Lot 2): {name}"
}

test "a removal from a part stays settled once its row is updated, and only by that row" {
  revisions = samples.revisions_of([
    "2 Site., Lot 1 - Roof, 2.1 Lay tiles., 2.2 Fence it.",
    "2 Site., Lot 3 - Roof, 2.1 Lay tiles.",
  ])
  (clause, left) = each(("lot 3", 0), ("Lot 3 2", 0), ("Lot 3 2.1", 1), ("2", 1))
  files = lists_for(revisions, "school,1,spec.txt,{clause},Roof,ann")
  expect entries(files["_unassigned.txt"]).size == left
    and not files["ann.txt"].contains("NOT WATCHED")
}

const two_lots =
  "1 Site., Lot 1 - Hall, 1 Strip it., 2.1 Lay tiles., Lot 2 - Gym, 1 Clear it., 2.1 Lay felt."

test "a bare number that the body lacks is followed in every part" {
  texts: [Str] = [
    two_lots,
    "1 Site., 2 Pay., Lot 1 - Hall, 1 Strip it., 2.1 Lay clay tiles., "
      + "Lot 2 - Gym, 1 Clear it., 3.1 Lay felt., 3.2 Fit gutters., Lot 3 - Shed, 2.1 Paint.",
  ]
  files = lists_for(samples.revisions_of(texts), roof_row)
  expect entries(files["ann.txt"]) == [
    "Reworded: spec.txt Lot 1 2.1",
    "Only moved: spec.txt Lot 2 2.1 is now spec.txt Lot 2 3.1",
    "Added: spec.txt Lot 2 3.2",
  ]
  expect advice(anns_list(samples.revisions_of(texts), "2")) == [
    "  Roof (spec.txt 2): amendment 1, spec.txt Lot 1 2",
    "    Add a row: amendment 1, spec.txt Lot 2 3",
  ]
}

test "a bare number isn't marked for deletion while one of its parts still has it" {
  expect advice(
    anns_list(samples.revisions_of([two_lots, two_lots.replace("2.1 Lay tiles., ", "")]), "2.1")
  ) == ["  Roof (spec.txt 2.1): amendment 1, spec.txt Lot 2 2.1"]
}

test "a bare number settles what it covers, and one that the body has stays out of the parts" {
  revisions =
    samples.revisions_of([two_lots, two_lots.replace(" it.", " it all.").replace("Lay", "Lay new")])
  expect entries(lists_for(revisions, "school,1,spec.txt,2,Roof,ann")["_unassigned.txt"])
    == ["Reworded: spec.txt Lot 1 1", "Reworded: spec.txt Lot 2 1"]
  expect entries(lists_for(revisions, "school,0,spec.txt,1,Site,ann")["ann.txt"]) == []

  lost = each("3", "Lot 3", "Lot 1 3", "lot")
  expect lists_for(revisions, "school,0,spec.txt,{lost},Site,ann")["ann.txt"]
    .contains("NOT WATCHED: Site, since amendment 0 has no spec.txt {lost}\n")
}

// ## Unnumbered headings

test "a section takes its unnumbered heading along, or is told to add a row for it" {
  before = "1.1 Build it., Payment, 2.1 Monthly."
  expect advice(
    anns_list(samples.revisions_of([before, "1.1 Build it., Payment, 3.1 Monthly."]), "2")
  ) == ["  Roof (spec.txt 2): amendment 1, spec.txt 3"]
  expect advice(
    anns_list(samples.revisions_of([before, "1.1 Build it., 2.1 Monthly., Payment, 3 Bond."]), "2")
  )
    == [
      "  Roof (spec.txt 2): amendment 1, spec.txt 2",
      "    Add a row: amendment 1, spec.txt above 3",
    ]
}

test "a heading above a section or a part is only covered by what holds both" {
  before = "1 Build it., Payment, 2 Monthly., Forms, Lot 1, 1 Tile it., Finish, 2 Paint it."
  after = before.replace("Payment", "Money").replace("Forms", "Plots").replace("Finish", "Colour")
  (clause, heard) = each(("2", 0), ("Lot 1 2", 0), ("Lot 1", 1), ("above lot 1", 1), ("", 3))
  list = lists_for(
    samples.revisions_of([before, after]),
    "school,0,spec.txt,{clause},Roof,ann",
  )["ann.txt"]
  expect entries(list).size == heard and not list.contains("NOT WATCHED")
}

test "a new unnumbered heading isn't taken for a clause that's withdrawn just above it" {
  texts: [Str] = [
    "1.1 Build it., 1.2 Clean up., 2.1 Monthly.",
    "1.1 Build it., Payment, 2.1 Monthly.",
  ]
  files = lists_for(samples.revisions_of(texts), "{roof_row}\nschool,0,spec.txt,1.2,Cleaning,bo")
  expect entries(files["ann.txt"]) == ["Added: spec.txt above 2.1"]
  expect entries(files["bo.txt"]) == ["Removed: spec.txt 1.2"]
}

// ## Histories from before layout was read

// An earlier release saved this, with the contents as clauses and the headings as wording.
const flat_history: [u8] = embed "golden/flat_history.json"

const laid_out = "Contents\n1 Scope ...... 1\n2 Roof ...... 1\n\n1 Scope\n1.1 Replace the roof.\n"
  + "Coverings\n2 Roof\n2.1 Lay clay tiles.\n\nRev A Page 1\n\u{c}SECTION 3 - PAYMENT\n\n"
  + "3.1 Pay monthly.\n\nSCHEDULE A - RATES\n\n2.1 Labour is paid at cost.\n4.1 Plant is hired.\n\n"
  + "Rev A Page 2\n"

test "an older history is corrected once, and each of its rows keeps its clauses" {
  var kept = json.decode_saved<history.History>(flat_history)
  kept.record(samples.amendment(1, laid_out), Moment.epoch())
  kept.record(samples.amendment(2, laid_out), Moment.epoch())
  expect kept.latest().changes.is_empty()

  changed = laid_out
    .replace("the roof", "the old roof")
    .replace("clay", "slate")
    .replace("monthly", "weekly")
    .replace("at cost", "at net cost")
    .replace("hired", "lent")
  kept.record(samples.amendment(3, changed), Moment.epoch())
  (clause, heard, advised) = each(
    ("1", "1.1", "1"),
    ("2", "2.1, Schedule A 2.1", "2, Schedule A 2.1"),
    ("3", "3.1", "3"),
    ("4.1", "Schedule A 4.1", "Schedule A 4.1"),
  )

  list = lists_for(kept.revisions, "school,0,spec.txt,{clause},Roof,ann")["ann.txt"]
  latest = entries(list.cut_text("Amendment 3").1 else "")
  expect latest.join(", ").replace("Reworded: spec.txt ", "") == heard
  expect list.lines().filter_map(line => line.cut_text("amendment 3, spec.txt ").1).join(", ")
    == advised
}
