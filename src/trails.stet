// Follows each answer's clause through a tender's revisions, to find the changes that touch it.
import ./answers { Row }
import ./clauses { Place }
import ./history { Revision }

// A change, by the position of its revision in the history and its own position in that revision.
pub data ChangeId { revision: Size, position: Size }

// `start` is the position of the revision that the row names. The changes in `settled` were made by
// then, so the writer has seen them, and those in `pending` came later. `now` is where the row's
// clause stands in the latest revision, or none if it's gone or scattered.
pub data Trail {
  row: Row,
  start: Size,
  settled: List<ChangeId>,
  pending: List<ChangeId>,
  now: Place?,
}

pub type Lost = unknown_amendment | unknown_clause

// A tender's revisions, arranged so that following a row only costs as much as the row covers.
pub type Index { revisions: List<IndexedRevision> }

type IndexedRevision { label: Text, members: Map<Section, List<Place>>, forward: Step, back: Step }

pub fn Index.new(revisions: [Revision]) -> Index {
  Index { revisions: revisions.map(index_revision) }
}

fn index_revision(revision: Revision) -> IndexedRevision {
  var members = Map<Section, List<Place>>()
  for place in revision.outline {
    for section in sections_of(place) { members.get_or_insert(section, []).push(place) }
  }

  sources = revision.changes.map(change => change.source())
  targets = revision.changes.map(change => change.target())
  IndexedRevision {
    label: revision.label(),
    members,
    forward: Step(sources, targets),
    back: Step(targets, sources),
  }
}

pub fn Index.follow(self, row: Row) -> Trail {
  start = @revisions.find_where(revision => revision.label == row.amendment)
    else fail Lost.unknown_amendment
  section = Section { document: row.document, number: row.clause }
  covered = @revisions[start].members.get(section) else fail Lost.unknown_clause

  var settled = List<ChangeId>(), places = Set.of(covered)
  for revision in reverse 0..=start {
    for position in @revisions[revision].back.carry(edit places, section) {
      settled.push(ChangeId { revision, position })
    }
  }

  named = Place { document: row.document, number: row.clause }
  var pending = List<ChangeId>()
  var now: Place? = named
  places = Set.of(covered)
  for revision in start + 1..@revisions.size {
    step = @revisions[revision].forward
    for position in step.carry(edit places, section) {
      pending.push(ChangeId { revision, position })
    }

    if now is some(place) { now = step.destination(place) }
  }

  // A document, or a section with no heading, has no clause of its own to follow.
  if section.is_document() or not covered.has(named) { now = section.name_for(places.keys()) }

  Trail { row, start, settled, pending, now }
}

// A clause with all of its subclauses, or a whole document if `number` is empty.
type Section { document: Text, number: Text }

fn Section.is_document(self) -> Bool { @number.is_empty() }

// What the section is called, now that its clauses stand at `places`. It keeps its name while some
// of them are still there, and has none if they're gone or scattered.
fn Section.name_for(self, places: [Place]) -> Place? {
  if places.any(place => sections_of(place).has(self)) {
    return Place { document: @document, number: @number }
  }

  first = try places.first()
  if places.any(place => place.document != first.document) { return none }
  if @is_document() { return Place { document: first.document, number: "" } }

  var shared_parts = parent_parts(first)
  for place in places {
    parts = parent_parts(place)
    while not parts.starts_with(shared_parts) { _ = shared_parts.pop() }
  }

  number = shared_parts.join(".")
  if number.is_empty() { none } else { Place { document: first.document, number } }
}

// Clause 3.2.1 stands beneath 3.2. Nothing is above clause 3, so its own number has to do.
fn parent_parts(place: Place) -> List<Str> { place.number.cut_last('.').0.split('.').list() }

// Clause 3.2 is in its document, and in the sections 3.2 and 3, which some buyers write as 3.0.
fn sections_of(place: Place) -> List<Section> {
  var numbers: List<Text> = [""]
  for at, byte in place.number.bytes {
    if byte == '.' {
      numbers.append(["{place.number[..at]}", "{place.number[..at]}.0"])
    }
  }

  numbers.push_unique(place.number)
  numbers.map(number => Section { document: place.document, number })
}

// One revision's changes, to be made or else undone. The maps hold positions in `targets`.
type Step { targets: List<Place?>, leaving: Map<Place, Size>, entering: Map<Section, List<Size>> }

fn Step.new(sources: [Place?], targets: [Place?]) -> Step {
  var step = Step { targets, leaving: Map(), entering: Map() }
  for position, source in sources {
    if source is some(place) { step.leaving[place] = position }
  }

  for position, target in targets {
    place = target else continue
    for section in sections_of(place) { step.entering.get_or_insert(section, []).push(position) }
  }

  step
}

fn Step.destination(self, place: Place) -> Place? {
  if @leaving.get(place) is some(position) { @targets[position] } else { place }
}

// Moves an answer's clauses to their new places, adds those that arrive beneath them, and returns
// the positions of all those changes. `named` is the section in the answer's row.
fn Step.carry(self, edit places: Set<Place>, named: Section) -> Set<Size> {
  var touched = Set.of(places.filter_map(place => @leaving.get(place)))
  places = Set.of(places.filter_map(place => @destination(place)))

  var sections = places.map(place => Section { document: place.document, number: place.number })
  if named.is_document() { sections.push(named) }
  for section in sections {
    for position in @entering.get(section) else continue {
      touched.add(position)
      places.add(@targets[position] else panic("a change that enters a section has a target"))
    }
  }

  touched
}
