import ./buyer
import ./changes { Change }
import ./clauses { Place }
import ./samples

const versions: [Str] = ["1 Lay clay tiles, 2 Pay", "1 Lay slate tiles, 2 Insurance, 3 Pay"]

fn changes_in(brief: Brief) -> List<Int> { brief.entries.map(entry => entry.change.position) }

test "a change is on a list once, however many of the writer's answers it touches" {
  rows = [
    samples.row(0, "1"),
    samples.row(0, "1"),
    samples.row(0, "1", answer: "Price"),
    samples.row(0, "1", answer: "Risks", writer: "bo"),
    samples.row(0, "2", answer: "Terms", writer: "cy"),
  ]
  briefs = prepare(samples.revisions_of(versions), rows)
  expect briefs.by_writer.map((_, brief) => changes_in(brief)) == [[0], [0], [2]]
}

test "a change is unassigned until a row addresses it, and stays off once its writer catches up" {
  revisions = samples.revisions_of(versions)
  expect changes_in(prepare(revisions, []).unassigned) == [0, 1]

  briefs = prepare(revisions, [samples.row(1, "1"), samples.row(1, "2", answer: "Cover")])
  expect briefs.unassigned.entries.is_empty() and briefs.by_writer["ann"].entries.is_empty()
}

test "a row that can't be followed is reported, and doesn't hide a change" {
  briefs = prepare(samples.revisions_of(versions), [samples.row(0, "9")])
  expect briefs.by_writer["ann"].lost.size == 1 and changes_in(briefs.unassigned) == [0, 1]
}

// ## A model in which the buyer knows which clause is which

type Edit = insert(u8) | delete(u8) | reword(u8) | swap(u8, u8)
type Edits = List<Edit> where it.size <= 5
type Amendments = List<Edits> where it.size <= 5

type ModelClause { id: Int, version: Int = 0 }

fn ModelClause.wording(self) -> Text { "Supply a{@id} b{@id} c{@id} d{@id} in v{@version}" }

// An amendment that both inserted and deleted could be read as rewriting a clause outright, so each
// does only one of the two.
fn amend(edit tender: List<ModelClause>, edits: [Edit], edit next_id: Int) {
  inserts = edits.any(step => step is :insert(_))
  for step in edits {
    match step {
      :insert(at) => {
        tender.insert(Int(at) % (tender.size + 1), ModelClause { id: next_id })
        next_id += 1
      }
      :delete(at) => if tender.size > 1 and not inserts { _ = tender.remove(Int(at) % tender.size) }
      :reword(at) => tender[Int(at) % tender.size].version += 1
      :swap(a, b) => tender.swap(Int(a) % tender.size, Int(b) % tender.size)
    }
  }
}

// What happened to a clause in each amendment, such as "2 moved".
fn story_of(id: Int, editions: [List<ModelClause>]) -> List<Text> {
  var story = List<Text>()
  for number in 1..editions.size {
    was = editions[number - 1].find_where(clause => clause.id == id) else break
    now = editions[number].find_where(clause => clause.id == id) else {
      story.push("{number} removed")
      break
    }

    if editions[number - 1][was] != editions[number][now] {
      story.push("{number} reworded")
    } else if was != now {
      story.push("{number} moved")
    }
  }

  story
}

table kind(change: Change) -> Str {
  :moved(_, _)    => "moved"
  :reworded(_, _) => "reworded"
  :added(_)       => "added"
  :removed(_)     => "removed"
}

test "each writer hears just what the buyer did to their clause" (amendments: Amendments) {
  var tender = List.filled_by(4, id => ModelClause { id }), next_id = 4
  var editions: List<List<ModelClause>> = [tender]
  for edits in amendments {
    amend(edit tender, edits, edit next_id)
    editions.push(tender)
  }

  texts = editions.map(edition => {
    List.filled_by(edition.size, at => "{at + 1} {edition[at].wording()}").join(", ")
  })

  revisions = samples.revisions_of(texts.map(text => text[..]))
  briefs =
    prepare(revisions, List.filled_by(4, id => samples.row(0, "{id + 1}", writer: "writer{id}")))
  for id in 0..4 {
    told = briefs.by_writer["writer{id}"].entries.map(entry => {
      ChangeId { revision, position } = entry.change
      "{revision} {kind(revisions[revision].changes[position])}"
    })

    expect told == story_of(id, editions)
  }
}

// ## A writer who updates a row after every amendment

fn row_for(name: Place, amendment: Int) -> Row {
  samples.row(amendment, name.number, name.document)
}

// Where a row that's one amendment behind is told to go.
fn advice_for(name: Place, revisions: [Revision]) -> Place? {
  trail =
    try prepare(revisions, [row_for(name, revisions.size - 2)]).by_writer["ann"].trails.first()
  trail.now
}

// Every row that would be given `name` by the latest amendment.
fn rows_given(name: Place, revisions: [Revision]) -> List<Place> {
  var names = Set<Place>()
  for clause in revisions[revisions.size - 2].outline {
    parts = clause.number.split('.').list()
    for size in 0..=parts.size {
      names.add(Place { ..clause, number: parts[..size].join(".") })
    }
  }

  names.keys().filter(former => advice_for(former, revisions) == name)
}

fn removals(brief: Brief, revisions: [Revision]) -> List<ChangeId> {
  brief.entries
    .map(entry => entry.change)
    .filter(id => revisions[id.revision].changes[id.position] is :removed(_))
}

test "a removal that a writer has dealt with doesn't come back" (
  has_heading: Bool,
  amendments: buyer.Amendments,
) {
  revisions = buyer.revisions(has_heading, amendments)
  var name = Place { document: "spec.txt", number: each("", "2") }, heard = List<ChangeId>()
  for at in 1..revisions.size {
    so_far = revisions[..at + 1]
    heard += removals(prepare(so_far, [row_for(name, at - 1)]).by_writer["ann"], so_far)
    given = advice_for(name, so_far) else break

    // The table doesn't say what a row used to be, so one that could be another's settles less.
    if given != name and rows_given(given, so_far).size > 1 { break }

    name = given
    unassigned = removals(prepare(so_far, [row_for(name, at)]).unassigned, so_far)
    expect heard.filter(id => unassigned.has(id)) == []
  }
}

test "a removal that a writer never heard of isn't cleared by a row that's given another name" (
  has_heading: Bool,
  edits: buyer.Edits,
) {
  revisions = buyer.revisions(has_heading, [edits])
  name = Place { document: "spec.txt", number: each("", "2", "2.1", "4") }
  given = advice_for(name, revisions) else return
  before = removals(prepare(revisions, [row_for(name, 0)]).unassigned, revisions)
  after = removals(prepare(revisions, [row_for(given, 1)]).unassigned, revisions)

  // Once it's updated, the row also addresses its new name, and whatever came to stand under that.
  taken_on = [given] + revisions[1].changes.filter_map(change => {
    if buyer.is_under(try change.target(), given) { change.source() } else { none }
  })

  for id in before {
    removed = revisions[1].changes[id.position].source() else panic("a removal has a source")
    expect after.has(id) or taken_on.any(place => buyer.is_under(removed, place))
  }
}

// ## Documents that change names

// One amendment gives spec.txt another name, and its old one to terms.txt or to a new document.
fn with_new_names(revisions: [Revision], takes_terms: Bool) -> List<Revision> {
  latest = revisions[revisions.size - 1]
  var made = List<Change>(), outline = List<Place>()
  for from in latest.outline {
    document = match from.document {
      "spec.txt" => "part-3.txt"
      "terms.txt" if takes_terms => "spec.txt"
      else => from.document[..]
    }

    outline.push(Place { ..from, document })
    if document != from.document { made.push(:moved(from, Place { ..from, document })) }
  }

  for document in ["spec.txt", "part-3.txt"] {
    outline.push(Place { document, number: "9" })
    made.push(:added(clauses.Clause { place: Place { document, number: "9" }, wording: "New" }))
  }

  revisions + [Revision { ..latest, amendment: revisions.size, outline, changes: made }]
}

test "whichever document takes a renamed one's name, each row keeps to its own" (
  has_heading: Bool,
  amendments: buyer.Amendments,
  takes_terms: Bool,
) {
  earlier = buyer.revisions(has_heading, amendments)
  if not earlier[earlier.size - 1].outline.any(place => place.document == "spec.txt") { return }
  (revisions, at) = (with_new_names(earlier, takes_terms), earlier.size)
  (old_name, new_name) =
    (Place { document: "spec.txt", number: "" }, Place { document: "part-3.txt", number: "" })

  index = trails.Index(revisions)
  trail = index.follow(row_for(old_name, at - 1))
  expect trail.now == new_name
  expect Set.of(trail.pending.filter_map(id => revisions[at].changes[id.position].target()))
    == Set.of(revisions[at].outline.filter(place => place.document == new_name.document))

  // A row for the other document settles nothing that happened to this one in that amendment.
  other = index.follow(row_for(old_name, at))
  expect not trail.pending.any(id => other.settled.has(id))
}
