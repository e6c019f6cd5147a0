import ./buyer
import ./samples

// What an amendment's lists would ask somebody to look at, apart from new clauses.
fn to_review(before: [(Str, Str)], after: [(Str, Str)]) -> List<Text> {
  samples.revisions_of_documents([copy before, copy after])[1].changes
    .filter(change => change is not :moved(_, _))
    .filter_map(change => change.source()?.name())
}

// Whether clause 1 needs another look, if it goes from citing `was` to citing `now`. Each tender is
// given as the rest of its document.
fn is_reworded(was: Str, before: Str, now: Str, after: Str) -> Bool {
  (earlier, later) = ("1 Do it all as {was} says., {before}", "1 Do it all as {now} says., {after}")
  to_review([("spec", earlier)], [("spec", later)]).has("1")
}

const trades = "2 Roof, 2.1 Lay tiles., 3 Walls, 3.1 Point them."
const renumbered_trades = "2 Site, 3 Roof, 3.1 Lay tiles., 4 Walls, 4.1 Point them."

test "a reference that now names another clause is a rewording" {
  expect is_reworded("clause 2.1", trades, "clause 3.1", trades)
  expect is_reworded("clause 2.1", trades, "clause 4.1", renumbered_trades)
  expect is_reworded("clauses 2.1 and 3.1", trades, "clauses 3.1 and 2", renumbered_trades)
  expect is_reworded("clause 2.1", trades, "clause 3.1", "3 Walls, 3.1 Point them.")
  expect is_reworded("section 8 of the Act", trades, "section 9 of the Act", renumbered_trades)
}

test "any other difference beside a renumbered reference is a rewording" {
  now = each(
    "Clause 3.1(a)",
    "section 3.1(a)",
    "clause 3.1(b)",
    "clause 3.1(a) or 4",
    "clause 3(a)",
  )
  expect is_reworded("clause 2.1(a)", trades, now, renumbered_trades)
}

test "a reference that's left as it was doesn't keep another from being renumbered" {
  rest = each("section 2 of the Act", "section 99", "Annex Z")
  expect not is_reworded("clause 2.1 or {rest}", trades, "clause 3.1 or {rest}", renumbered_trades)
}

test "a reference follows a section with no heading, if its clauses stay together" {
  before = "{each("", "2.0 Roof, ", "2 Roof, ")}2.1 Lay tiles., 2.2 Fix gutters."
  expect not is_reworded("section 2", before, "section 3", "3.1 Lay tiles., 3.2 Fix gutters.")
  expect not is_reworded("section 2", before, "section 3", "3.1 Fix gutters.")
  expect is_reworded("section 2", before, "section 3", "2.1 Lay tiles., 3.1 Fix gutters.")
  expect is_reworded("section 2", before, "section 3.1", "3.1 Fix gutters.")

  after = "2.1 Sweep., 3.1 Lay tiles., 3.2 Fix gutters."
  expect is_reworded("section 2", "{before}, 2.3 Sweep.", "section 3", after)
}

test "a range that's left as written has no entry, even beside a renumbered reference" {
  (before, after) = ("2 Roof, 4 Walls, 5 Doors", "2 Roof, 3 Site, 4 Walls, 6 Doors")
  expect not is_reworded("clauses 2 to 4 and 5", before, "clauses 2 to 4 and 6", after)
}

test "a range whose last number isn't read as a reference can't lose a clause unheard" {
  rest = each("-4", " – 4", " through 4")
  (before, after) = ("2 Roof, 3 Walls, 4 Doors", "2 Site, 3 Roof, 4 Doors")
  expect is_reworded("clauses 2{rest}", before, "clauses 3{rest}", after)
}

test "a figure after a reference doesn't make it a range" {
  rest = each("to 50 residents", "to 3 days", "to the County")
  expect not is_reworded("clause 2 {rest}", trades, "clause 3 {rest}", renumbered_trades)
}

test "a range holds what's as deep as its deeper end" {
  before = "2.0 Roof, 2.1 Lay tiles., 2.2 Sweep., 3.0 Walls, 3.1 Point them., 4.0 Doors"
  after = "3.0 Roof, 3.1 Lay tiles., 4.0 Walls, 4.1 Point them., 5.0 Doors, 5.1 Sweep."
  expect not is_reworded("clauses 2.0 to 3.0", before, "clauses 3.0 to 4.0", after)
  expect is_reworded("clauses 2.0 to 3.1", before, "clauses 3.0 to 4.1", after)
}

test "a range of a part's clauses is looked for in that part" {
  range = each(
    "paragraphs 1 to N of Annex A",
    "paragraph 1 to paragraph N of Annex A",
    "Annex A clauses 1 to N",
  )
  before = "Annex A - Rates, 1 Pay cost., 2 Add tax."
  after = "Annex A - Rates, 1 Pay cost., 2 Add fuel., 3 Add tax."
  (was, now) = (range.replace("N", "2"), range.replace("N", "3"))
  expect is_reworded(was, before, now, after)
  expect not is_reworded(was, before, now, after.replace("2 Add fuel., ", ""))
}

test "a reference to a part has to follow that part, and its clause" {
  before = "2 Roof., Annex A - Rates, 1 Pay cost., 2 Add tax., Annex B - Forms, 1 Sign here."
  after = "2 Roof., Annex B - Rates, 1 Add tax., 2 Pay cost., Annex C - Forms, 1 Sign here."
  expect is_reworded("Annex A", before, "Annex C", after)
  expect is_reworded("clause 1 of Annex A", before, "clause 1 of Annex B", after)
  expect is_reworded("clause 1 of Annex B", before, "clause 2 of Annex B", after)
  expect not is_reworded("clause 1 of Annex A", before, "clause 2 of Annex B", after)
}

test "the body's renumbering doesn't hide a change among a part's own numbers" {
  part = "Annex A - Rates, 1 Pay as clause N says., 2.1 Pay cost., 3.1 Pay double."
  before = "1 Scope, {trades}, {part.replace("N", "2.1")}"
  after = "1 Scope, {renumbered_trades}, {part.replace("N", "3.1")}"
  expect to_review([("spec", before)], [("spec", after)]) == ["Annex A 1"]
}

test "a reference follows another document's clause, unless its own has both numbers" {
  (own, expected): (Str, List<Text>) =
    each(("", []), (", 2.1 Sign.", []), (", 2.1 Sign., 3.1 Seal.", ["1"]))
  (was, now) = ("1 Price clause 2.1 here.{own}", "1 Price clause 3.1 here.{own}")
  renamed = each("spec", "spec-b")
  expect to_review([("form", was), ("spec", trades)], [("form", now), (renamed, renumbered_trades)])
    == expected
}

test "a reference that could be to either of two documents has to be renumbered in both" {
  terms: (Str, Str) = ("terms", "2.1 Sign., 3.1 Seal.")
  expect to_review(
    [("form", "1 Price clause 2.1 here."), ("spec", trades), terms],
    [("form", "1 Price clause 3.1 here."), ("spec", renumbered_trades), terms],
  ) == ["1"]
}

test "a history's earlier clauses are found by undoing its changes" (
  has_heading: Bool,
  amendments: buyer.Amendments,
) {
  editions = buyer.editions(has_heading, amendments).map(edition => edition.values())
  all = buyer.revisions(has_heading, amendments)
  for at in 1..all.size {
    expect undo(all[at].changes, editions[at], all[at - 1].outline) == editions[at - 1]
  }
}

test "changes that don't lead from the outline aren't undone" {
  (one, two) = (Place { document: "spec", number: "1" }, Place { document: "spec", number: "2" })
  after = [Clause { place: two, wording: "Roof" }]
  expect undo([], after, [one]) is none and undo([:moved(two, one)], after, [two]) is none
  expect undo([:removed(after[0])], after, [two]) is none
}
