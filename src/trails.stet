// Follows each answer's clause through a tender's revisions, to find the changes that touch it.
import ./answers { Row }
import ./clauses { Place }
import ./history { Revision }

// A change, by the position of its revision in the history and its own position in that revision.
pub data ChangeId { revision: Size, position: Size }

// `start` is the position of the revision that the row names. The changes in `settled` were made by
// then, so the writer has seen them, and those in `pending` came later. `now` is where the row's
// clause stands in the latest revision, or none if it's gone or scattered.
pub data Trail {
  row: Row,
  start: Size,
  settled: List<ChangeId>,
  pending: List<ChangeId>,
  now: Place?,
}

pub type Lost = unknown_amendment | unknown_clause

// A tender's revisions, arranged so that following a row only costs as much as the row covers.
pub type Index { revisions: List<IndexedRevision> }

type IndexedRevision { label: Text, members: Map<Section, List<Place>>, forward: Step, back: Step }

pub fn Index.new(revisions: [Revision]) -> Index {
  Index { revisions: revisions.map(index_revision) }
}

fn index_revision(revision: Revision) -> IndexedRevision {
  var members = Map<Section, List<Place>>()
  for place in revision.outline {
    for section in sections_of(place) { members.get_or_insert(section, []).push(place) }
  }

  sources = revision.changes.map(change => change.source())
  targets = revision.changes.map(change => change.target())
  IndexedRevision {
    label: revision.label(),
    members,
    forward: Step(sources, targets),
    back: Step(targets, sources),
  }
}

pub fn Index.follow(self, row: Row) -> Trail {
  start = @revisions.find_where(revision => revision.label == row.amendment)
    else fail Lost.unknown_amendment
  section = Section { document: row.document, number: row.clause }
  covered = @revisions[start].members.get(section) else fail Lost.unknown_clause

  var settled = List<ChangeId>(), places = Set.of(covered)
  for revision in reverse 0..=start {
    for position in @revisions[revision].back.carry(edit places, section) {
      settled.push(ChangeId { revision, position })
    }
  }

  var pending = List<ChangeId>(), course = Course(section, covered)
  for revision in start + 1..@revisions.size {
    for position in course.advance(@revisions[revision].forward) {
      pending.push(ChangeId { revision, position })
    }
  }

  Trail { row, start, settled, pending, now: course.name() }
}

// A row on its way through the amendments. `written` is the section in the table, and `places` are
// where the clauses that it covers now stand.
type Course { written: Section, places: Set<Place>, anchor: Anchor }

// What a row's name comes from. A document, or a section with no heading, has no clause of its own
// to follow.
type Anchor = clause(Place?) | section(Section)

fn Anchor.of(name: Section, places: Set<Place>) -> Anchor {
  if not name.is_document() and places.has(name.place()) {
    :clause(name.place())
  } else {
    :section(name)
  }
}

fn Course.new(written: Section, covered: [Place]) -> Course {
  places = Set.of(covered)
  anchor = Anchor.of(written, places)
  Course { written, places, anchor }
}

// What the row should now say, or none if its clauses are gone or scattered.
fn Course.name(self) -> Place? {
  match @anchor {
    :clause(place) => place
    :section(section) => section.name_for(@places.keys())
  }
}

// Takes the row through one revision, and returns the positions of the changes that it hears of.
fn Course.advance(edit self, step: Step) -> Set<Size> {
  var touched = step.carry(edit @places, @written)
  if @anchor is :clause(own) {
    if own is some(place) { @anchor = :clause(step.destination(place)) }
    return touched
  }

  name = @name() else return touched
  for (position, place) in step.arrivals(Section.at(name)) {
    touched.add(position)
    @places.add(place)
  }

  // What arrives under a name mustn't change it, as a new heading 3.1 would by standing beneath 3.
  // So the row then goes on as if it had been updated.
  if @name() != name { @anchor = Anchor.of(Section.at(name), @places) }

  touched
}

// A clause with all of its subclauses, or a whole document if `number` is empty.
type Section { document: Text, number: Text }

fn Section.at(place: Place) -> Section {
  Section { document: place.document, number: place.number }
}

fn Section.place(self) -> Place { Place { document: @document, number: @number } }

fn Section.is_document(self) -> Bool { @number.is_empty() }

// What the section is called, now that its clauses stand at `places`. It keeps its name while some
// of them are still there, and has none if they're gone or scattered.
fn Section.name_for(self, places: [Place]) -> Place? {
  if places.any(place => sections_of(place).has(self)) { return @place() }

  first = try places.first()
  if places.any(place => place.document != first.document) { return none }
  if @is_document() { return Place { document: first.document, number: "" } }

  var shared_parts = parent_parts(first)
  for place in places {
    parts = parent_parts(place)
    while not parts.starts_with(shared_parts) { _ = shared_parts.pop() }
  }

  number = shared_parts.join(".")
  if number.is_empty() { none } else { Place { document: first.document, number } }
}

// Clause 3.2.1 stands beneath 3.2. Nothing is above clause 3, so its own number has to do.
fn parent_parts(place: Place) -> List<Str> { place.number.cut_last('.').0.split('.').list() }

// Clause 3.2 is in its document, and in the sections 3.2 and 3, which some buyers write as 3.0.
fn sections_of(place: Place) -> List<Section> {
  var numbers: List<Text> = [""]
  for at, byte in place.number.bytes {
    if byte == '.' {
      numbers.append(["{place.number[..at]}", "{place.number[..at]}.0"])
    }
  }

  numbers.push_unique(place.number)
  numbers.map(number => Section { document: place.document, number })
}

// One revision's changes, to be made or else undone. The maps hold positions in `targets`.
type Step { targets: List<Place?>, leaving: Map<Place, Size>, entering: Map<Section, List<Size>> }

fn Step.new(sources: [Place?], targets: [Place?]) -> Step {
  var step = Step { targets, leaving: Map(), entering: Map() }
  for position, source in sources {
    if source is some(place) { step.leaving[place] = position }
  }

  for position, target in targets {
    place = target else continue
    for section in sections_of(place) { step.entering.get_or_insert(section, []).push(position) }
  }

  step
}

fn Step.destination(self, place: Place) -> Place? {
  if @leaving.get(place) is some(position) { @targets[position] } else { place }
}

// The changes that add or move a clause into the section, each with the place that it's given.
fn Step.arrivals(self, section: Section) -> List<(Size, Place)> {
  positions = @entering.get(section) else return []
  positions
    .map(position => (position, @target_of(position)))
    .filter(((position, place)) => @leaving.get(place) != position)
}

fn Step.target_of(self, entering: Size) -> Place {
  @targets[entering] else panic("a change that enters a section has a target")
}

// Moves an answer's clauses to their new places, adds those that arrive beneath them, and returns
// the positions of all those changes. `named` is the section in the answer's row.
fn Step.carry(self, edit places: Set<Place>, named: Section) -> Set<Size> {
  var touched = Set.of(places.filter_map(place => @leaving.get(place)))
  places = Set.of(places.filter_map(place => @destination(place)))

  var sections = places.map(place => Section.at(place))
  if named.is_document() { sections.push(named) }
  for section in sections {
    for position in @entering.get(section) else continue {
      touched.add(position)
      places.add(@target_of(position))
    }
  }

  touched
}
