import ./samples { revisions_of }

fn row(amendment: Str, clause: Str) -> Row {
  Row { tender: "school", amendment, document: "spec.txt", clause, answer: "Method", writer: "ann" }
}

// Shows each change as its revision, and its clause's numbers before and after.
fn show(revisions: [Revision], ids: [ChangeId]) -> Text {
  ids
    .sorted_by(id => (id.revision, id.position))
    .map(id => {
      change = revisions[id.revision].changes[id.position]
      "{id.revision}:{change.source()?.number else ""}>{change.target()?.number else ""}"
    })
    .join(" ")
}

fn pending(versions: [Str], amendment: Str, clause: Str) -> Text {
  revisions = revisions_of(versions)
  show(revisions, Index(revisions).follow(row(amendment, clause)).pending)
}

const renumbered: [Str] = [
  "1 Lay clay tiles, 2 Pay in 30 days",
  "1 Site, 2 Lay clay tiles, 3 Pay in 30 days",
  "1 Site, 2 Lay slate tiles, 3 Pay in 30 days",
]

test "an answer follows its clause, and not the clause that takes its number" {
  expect pending(renumbered, "0", "1") == "1:1>2 2:2>2"
  expect pending(renumbered, "0", "2") == "1:2>3"
  expect Index(revisions_of(renumbered)).follow(row("0", "2")).now?.number == "3"
}

test "a row is read in the numbering of its own amendment, whose changes are settled" {
  revisions = revisions_of(renumbered)
  trail = Index(revisions).follow(row("1", "2"))
  expect show(revisions, trail.settled) == "1:1>2" and show(revisions, trail.pending) == "2:2>2"
}

test "an answer to a section hears of its subclauses, including new ones and those that left" {
  versions: [Str] = [
    "1 Roof, 1.1 Lay clay tiles, 2 Walls",
    "1 Site, 2 Roof, 2.1 Gutters, 3 Walls, 3.1 Lay clay tiles",
    "1 Site, 1.1 Fence, 2 Roof, 2.1 Gutters and pipes, 3 Walls, 3.1 Lay slate tiles",
  ]
  expect pending(versions, "0", "1") == "1:1>2 1:>2.1 1:1.1>3.1 2:2.1>2.1 2:3.1>3.1"
}

test "a heading that's numbered 1.0 covers clause 1.1" {
  expect pending(["1.0 Roof, 1.1 Clay", "1.0 Roof, 1.1 Slate, 1.2 Gutters"], "0", "1.0")
    == "1:1.1>1.1 1:>1.2"
}

test "a section with no heading is followed by its clauses, and loses its number when they leave" {
  versions: [Str] = ["1.1 Lay clay tiles", "1.1 Lay slate tiles", "1.1 Site, 2.1 Lay slate tiles"]
  expect pending(versions, "0", "1") == "1:1.1>1.1 2:1.1>2.1"
  expect Index(revisions_of(versions[..2])).follow(row("0", "1")).now?.number == "1"
  expect Index(revisions_of(versions)).follow(row("0", "1")).now is none
}

test "clause 1 doesn't cover clause 10 or 11.1" {
  expect pending(["1 Roof, 10 Walls", "1 Roof, 10 Walls too, 11.1 Doors"], "0", "1") == ""
}

test "an answer to a whole document hears of everything in it" {
  expect pending(renumbered, "0", "") == "1:>1 1:1>2 1:2>3 2:2>2"
}

test "a removed clause's number is free for another" {
  versions: [Str] = ["1 Roof, 2 Bond", "1 Roof", "1 Roof, 2 Insurance"]
  expect pending(versions, "0", "2") == "1:2>"
  expect Index(revisions_of(versions)).follow(row("0", "2")).now is none
}

test "a row that names what the watcher never saw is lost" {
  index = Index(revisions_of(renumbered))
  expect index.follow(row("7", "1")) fails Lost.unknown_amendment
  expect index.follow(row("0", "3")) fails Lost.unknown_clause
}
