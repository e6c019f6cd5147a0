import ./samples

// What the lists say of two documents, which are written with a comma between clauses.
fn listed(before: Str, after: Str) -> Text {
  samples.describe(samples.revisions_of([before, after])[1].changes)
}

test "a clause isn't taken for the one that used to have its reference" {
  expect listed(
    "1.1 See clause 2., 1.2 See clause 3., 2 Roof, 3 Walls",
    "1.1 See clause 3., 1.2 See clause 4., 2 Site, 3 Roof, 4 Walls",
  ) == "2 added, 2 moved to 3, 3 moved to 4"
}

test "a clause that's mostly references is recognized beside a new one" {
  expect listed(
    "1 Roof, 2 Walls, 3 Doors, 4 Clauses 1 to 2 or 3.",
    "4 Site, 5 Roof, 6 Walls, 7 Doors, 8 Pay., 9 Clauses 5 to 6 or 7.",
  ) == "4 added, 1 moved to 5, 2 moved to 6, 3 moved to 7, 8 added, 4 moved to 9"
}

test "a range that takes in a clause is reworded, though it now reads as another did" {
  expect listed(
    "1.1 Clauses 2 to 3., 1.2 Clauses 2 to 4., 2 Roof, 3 Walls, 4 Doors",
    "1.1 Clauses 2 to 4., 1.2 Clauses 2 to 5., 2 Roof, 3 Site, 4 Walls, 5 Doors",
  ) == "1.1 reworded as 1.1, 1.2 reworded as 1.2, 3 added, 3 moved to 4, 4 moved to 5"
}

test "a clause isn't taken for a new one that reads as it did" {
  expect listed(
    "1.1 Lay tiles., 1.2 Test clause 1.1.",
    "1.1 Fence it., 1.2 Test clause 1.1., 2.1 Lay tiles., 2.2 Test clause 2.1.",
  ) == "1.1 added, 1.2 added, 1.1 moved to 2.1, 1.2 moved to 2.2"
}

test "it's the withdrawn clause that's removed, though another now reads as it did" {
  expect listed(
    "1.1 Fence it., 1.2 Test clause 1.1., 2.1 Lay tiles., 2.2 Test clause 2.1.",
    "1.1 Lay tiles., 1.2 Test clause 1.1.",
  ) == "2.1 moved to 1.1, 2.2 moved to 1.2, 1.1 removed, 1.2 removed"
}

test "clauses that refer to themselves keep their own rows" {
  expect listed(
    "1.1 Roof., 1.2 This clause 1.2 survives., 2.1 Walls., 2.2 This clause 2.2 survives.",
    "2.1 Roof., 2.2 This clause 2.2 survives., 3.1 Walls., 3.2 This clause 3.2 survives.",
  ) == "1.1 moved to 2.1, 1.2 moved to 2.2, 2.1 moved to 3.1, 2.2 moved to 3.2"
}

test "of two look-alikes, it's the one that's turned to another clause that's reworded" {
  expect listed(
    "1.1 See clause 2., 1.2 See clause 3., 2 Roof, 3 Walls",
    "1.1 See clause 3., 1.2 See clause 1., 2 Site, 3 Roof, 4 Walls",
  ) == "1.2 reworded as 1.2, 2 added, 2 moved to 3, 3 moved to 4"
}

test "identical wording has still only moved, beside a look-alike that's new" {
  expect listed(
    "1.1 See clause 2., 1.2 See clause 3., 2 Roof, 3 Walls",
    "1.1 See clause 3., 1.2 See clause 2., 1.3 See clause 1., 2 Roof, 3 Walls",
  ) == "1.2 moved to 1.1, 1.1 moved to 1.2, 1.3 added"
}

test "figures stay under their own headings while their references are renumbered" {
  text =
    "1 Roof, 1.1 Last A years under clause N., 2 Walls, 2.1 Last B years under clause N., N Bond"
  expect listed(
    text.replace("A", "10").replace("B ", "25 ").replace("N", "3"),
    text.replace("A", "25").replace("B ", each("30 ", "10 ")).replace("N", "4"),
  ) == "1.1 reworded as 1.1, 2.1 reworded as 2.1, 3 moved to 4"
}

const lots = "Lot 1 - Hall, Lot 2 - Gym"

test "look-alikes that stand together are told apart by what they refer to" {
  expect listed("1.1 Price Lot 1., 1.2 Price Lot 2., {lots}", "1.1 Price Lot 1., Lot 1 - Gym")
    == "1.2 moved to 1.1, Lot 2 moved to Lot 1, 1.1 removed, Lot 1 removed"
}

test "look-alikes stay where they are when the clauses that they refer to swap" {
  expect listed(
    "1.1 Price Lot 1., 1.2 Price Lot 2., {lots}",
    "1.1 Price Lot 2., 1.2 Price Lot 1., Lot 1 - Gym, Lot 2 - Hall",
  ) == "Lot 2 moved to Lot 1, Lot 1 moved to Lot 2"
}

test "references that the buyer forgot to update are no change" {
  expect listed(
    "1.1 Price Lot 1., 1.2 Price Lot 2., {lots}",
    "1.1 Price Lot 1., 1.2 Price Lot 2., Lot 2 - Hall, Lot 3 - Gym",
  ) == "Lot 1 moved to Lot 2, Lot 2 moved to Lot 3"
}

test "nothing is reported of a document that's left alone, whatever it refers to" {
  form: (Str, Str) = ("form", "1.1 Price Lot 1., 1.2 Price Lot 2.")
  amended = [form, ("spec", "Lot 1 - Gym, Lot 2 - Hall")]
  found = samples.revisions_of_documents([[form, ("spec", lots)], amended])[1].changes
  expect found.map(change => change.source()?.document) == ["spec", "spec"]
}

test "a copy doesn't take a clause whose references have been renumbered" {
  was = "1.1 Clauses 2 to 3., 1.2 See clause 2., 1.3 See clause 3., 2 Roof, 3 Walls"
  now = "1.1 Clauses 3 to 4., 1.2 See clause 3., 1.3 See clause 4., 3 Roof, 4 Walls"
  found =
    samples.revisions_of_documents([[("spec", was)], [("old", was), ("spec", now)]])[1].changes
  expect found.filter_map(change => change.source()?.number) == ["2", "3"]
  expect found.all(change => change is :added(_) or change.target()?.document == "spec")
}
