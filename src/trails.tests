import ./buyer { Amendments, is_under }
import ./changes { Change }
import ./samples { revisions_of, row }

// Shows each change as its revision, and its clause's numbers before and after.
fn show(revisions: [Revision], ids: [ChangeId]) -> Text {
  ids
    .sorted_by(id => (id.revision, id.position))
    .map(id => {
      change = revisions[id.revision].changes[id.position]
      "{id.revision}:{change.source()?.number else ""}>{change.target()?.number else ""}"
    })
    .join(" ")
}

fn pending(versions: [Str], amendment: Int, clause: Str) -> Text {
  revisions = revisions_of(versions)
  show(revisions, Index(revisions).follow(row(amendment, clause)).pending)
}

const renumbered: [Str] = [
  "1 Lay clay tiles, 2 Pay in 30 days",
  "1 Site, 2 Lay clay tiles, 3 Pay in 30 days",
  "1 Site, 2 Lay slate tiles, 3 Pay in 30 days",
]

test "an answer follows its clause, and not the clause that takes its number" {
  expect pending(renumbered, 0, "1") == "1:1>2 2:2>2"
  expect pending(renumbered, 0, "2") == "1:2>3"
  expect Index(revisions_of(renumbered)).follow(row(0, "2")).now?.number == "3"
}

test "a row is read in the numbering of its own amendment, whose changes are settled" {
  revisions = revisions_of(renumbered)
  trail = Index(revisions).follow(row(1, "2"))
  expect show(revisions, trail.settled) == "1:1>2" and show(revisions, trail.pending) == "2:2>2"
}

test "an answer to a section hears of its subclauses, including new ones and those that left" {
  versions: [Str] = [
    "1 Roof, 1.1 Lay clay tiles, 2 Walls",
    "1 Site, 2 Roof, 2.1 Gutters, 3 Walls, 3.1 Lay clay tiles",
    "1 Site, 1.1 Fence, 2 Roof, 2.1 Gutters and pipes, 3 Walls, 3.1 Lay slate tiles",
  ]
  expect pending(versions, 0, "1") == "1:1>2 1:>2.1 1:1.1>3.1 2:2.1>2.1 2:3.1>3.1"
}

test "a heading that's numbered 1.0 covers clause 1.1" {
  expect pending(["1.0 Roof, 1.1 Clay", "1.0 Roof, 1.1 Slate, 1.2 Gutters"], 0, "1.0")
    == "1:1.1>1.1 1:>1.2"
}

test "a section with no heading is followed by its clauses, and is renumbered when they leave" {
  versions: [Str] = ["1.1 Lay clay tiles", "1.1 Lay slate tiles", "1.1 Site, 2.1 Lay slate tiles"]
  expect pending(versions, 0, "1") == "1:1.1>1.1 2:1.1>2.1"
  expect Index(revisions_of(versions[..2])).follow(row(0, "1")).now?.number == "1"
  expect Index(revisions_of(versions)).follow(row(0, "1")).now?.number == "2"
}

test "a section that joins another doesn't hear of a clause that's only reworded there" {
  versions: [Str] = ["1.1 Lay tiles, 2.1 Pay in 30 days", "2.1 Pay in 60 days, 2.2 Lay tiles"]
  expect pending(versions, 0, "1") == "1:1.1>2.2"
}

test "a section that's given a heading as it becomes 3.1 isn't widened to 3" {
  versions: [Str] = [
    "2.1 Lay tiles, 2.2 Fit gutters",
    "3.1 Roof, 3.1.1 Lay tiles, 3.1.2 Fit gutters",
    "3.1 Roof, 3.1.1 Lay tiles, 3.1.2 Fit gutters, 3.2 Walls",
  ]
  expect pending(versions, 0, "2") == "1:>3.1 1:2.1>3.1.1 1:2.2>3.1.2"
  expect Index(revisions_of(versions)).follow(row(0, "2")).now?.number == "3.1"
}

test "clause 1 doesn't cover clause 10 or 11.1" {
  expect pending(["1 Roof, 10 Walls", "1 Roof, 10 Walls too, 11.1 Doors"], 0, "1") == ""
}

test "an answer to a whole document hears of everything in it" {
  expect pending(renumbered, 0, "") == "1:>1 1:1>2 1:2>3 2:2>2"
}

test "a removed clause's number is free for another" {
  versions: [Str] = ["1 Roof, 2 Bond", "1 Roof", "1 Roof, 2 Insurance"]
  expect pending(versions, 0, "2") == "1:2>"
  expect Index(revisions_of(versions)).follow(row(0, "2")).now is none
}

test "a row that names what the watcher never saw is lost" {
  index = Index(revisions_of(renumbered))
  expect index.follow(row(7, "1")) fails Lost.unknown_amendment
  expect index.follow(row(0, "3")) fails Lost.unknown_clause
}

// ## Wherever the buyer puts a row's clauses

table Document | text: Str {
  spec_txt     | "spec.txt"
  terms_txt    | "terms.txt"
}

table Number       | text: Str {
  two              | "2"
  two_one          | "2.1"
  three            | "3"
  three_one        | "3.1"
  three_two        | "3.2"
  three_one_one    | "3.1.1"
  three_one_two    | "3.1.2"
  three_twelve_one | "3.12.1"
  thirty_one       | "30.1"
}

type Fate = removed | stands_at(Document, Number)
type Fates = List<Fate> where 1 <= it.size <= 3

// The tender begins with clauses 2.1, 2.2 and so on of spec.txt, one for each fate.
fn revisions_for(fates: [Fate]) -> List<Revision> {
  before = List.filled_by(fates.size, at => "2.{at + 1} Item{at}").join(", ")
  var after = List.filled(Document.all.size, Text(""))
  for at, fate in fates {
    if fate is :stands_at(document, number) { after[Int(document)].add("{number.text} Item{at}, ") }
  }

  samples.revisions_of_documents([
    [("spec.txt", before)],
    Document.all.map(document => (document.text, after[Int(document)][..])),
  ])
}

fn is_beneath(number: Str, section: Str) -> Bool { number.starts_with("{section}.") }

fn covers(name: Place, clause: Place) -> Bool {
  name.document == clause.document
    and (name.number == ""
      or name.number == clause.number
      or is_beneath(clause.number, name.number))
}

test "a row is only marked for deletion if no name covers what's left of it" (fates: Fates) {
  named = Place { document: "spec.txt", number: each("", "2") }
  revisions = revisions_for(fates)
  remaining = revisions[1].outline
  now = Index(revisions).follow(row(0, named.number)).now
  if remaining.any(clause => covers(named, clause)) {
    expect now == named
    return
  }

  numbers: [Str] = if named.number == "" { [""] } else { ["2", "3", "3.1", "3.12", "30"] }
  fitting = Document.all
    .flat_map(document => numbers.map(number => Place { document: document.text, number }))
    .filter(name => not remaining.is_empty() and remaining.all(clause => covers(name, clause)))
  above_all =
    fitting.filter(name => remaining.all(clause => is_beneath(clause.number, name.number)))
  expect now == (above_all.max_by(name => name.number.size) else fitting.first())
}

// ## Whatever the buyer does, amendment after amendment

// What a row was told of one amendment, when that was the latest.
data Told { revision: Revision, heard: List<Change>, advice: Place? }

fn told_in_turn(revisions: [Revision], followed: Row) -> List<Told> {
  var told = List<Told>()
  for at in 1..revisions.size {
    trail = Index(revisions[..at + 1]).follow(followed)
    ids = trail.pending.filter(id => id.revision == at).sorted_by(id => id.position)
    heard = ids.map(id => revisions[at].changes[id.position])
    told.push(Told { revision: revisions[at], heard, advice: trail.now })
  }

  told
}

// Where the clauses at `places` stand after these changes.
fn after(changes: [Change], places: [Place]) -> List<Place> {
  places.filter_map(place => {
    change = changes.first_where(change => change.source() == place) else return place
    change.target()
  })
}

// The same, with any other clauses that the writer has just heard of.
fn Told.covered(self, before: [Place]) -> List<Place> {
  Set.of(after(@heard, before) + @heard.filter_map(change => change.target())).keys()
}

test "a row hears once of what comes under the name it's given, and of nothing that isn't its own" (
  has_heading: Bool,
  amendments: Amendments,
) {
  named = Place { document: "spec.txt", number: each("", "2") }
  revisions = buyer.revisions(has_heading, amendments)
  var covered = revisions[0].outline.filter(clause => is_under(clause, named))
  for told in told_in_turn(revisions, row(0, named.number)) {
    own = after(told.revision.changes, covered)
    expected = told.revision.changes.filter(change => {
      if change.source() is some(source) and covered.has(source) { return true }
      target = change.target() else return false
      given = if named.number == "" { some(told.advice else named) } else { told.advice }
      (change.source() != target and given is some(name) and is_under(target, name))
        or own.any(clause => is_under(target, clause))
    })

    expect told.heard == expected
    covered = told.covered(covered)
  }
}

test "an amendment that leaves a row's clauses alone doesn't change its advice" (
  has_heading: Bool,
  amendments: Amendments,
) {
  named = Place { document: "spec.txt", number: each("", "2") }
  var advice: Place? = named
  for told in told_in_turn(buyer.revisions(has_heading, amendments), row(0, named.number)) {
    expect not told.heard.is_empty() or told.advice == advice
    advice = told.advice
  }
}

test "a row is never marked for deletion while what's left of it stands together" (
  has_heading: Bool,
  amendments: Amendments,
) {
  named = Place { document: "spec.txt", number: each("", "2", "2.1") }
  revisions = buyer.revisions(has_heading, amendments)
  var covered = revisions[0].outline.filter(clause => is_under(clause, named))
  for told in told_in_turn(revisions, row(0, named.number)) {
    covered = told.covered(covered)
    if told.advice is some(name) {
      expect covered.any(clause => is_under(clause, name))
    } else if covered.first() is some(first) {
      widest = Place {
        ..first,
        number: if named.number == "" { "" } else { first.number.cut('.').0 },
      }

      expect not covered.all(clause => is_under(clause, widest))
    }
  }
}
