// Follows each answer's clause through a tender's revisions, to find the changes that touch it.
part trail_facts

import ./answers { Row }
import ./changes
import ./clauses { Place }
import ./history { Revision }
import ./lineage { change_to, is_covered, is_named, whereabouts }
import ./numbering

// A change, by the position of its revision in the history and its own position in that revision.
pub data ChangeId { revision: Size, position: Size }

pub spec fn is_in(revisions: [Revision], change: ChangeId) -> Bool {
  change.revision < revisions.size and change.position < revisions[change.revision].changes.size
}

// Whether `pending` has each change to the clause that's at `place` in revision `start`, from then
// until just before revision `end`.
pub spec fn hears_of(
  pending: [ChangeId],
  place: Place,
  revisions: [Revision],
  start: Size,
  end: Int,
) -> Bool {
  every at in start + 1..min(end, revisions.size) {
    if whereabouts(place, revisions, start, at - 1) is some(was)
        and change_to(was, revisions[at].changes) is some(position) {
      pending.has(ChangeId { revision: at, position })
    }
  }
}

// `start` is the position of the revision that the row names. The changes in `settled` were made by
// then, so the writer has seen them, and those in `pending` came later. `now` is where the row's
// clause stands in the latest revision, or none if it's gone or scattered. `new_rows` names the
// rows that it takes to cover what a row for `now` wouldn't.
pub data Trail {
  row: Row,
  start: Size,
  settled: List<ChangeId>,
  pending: List<ChangeId>,
  now: Place?,
  new_rows: List<Place>,
}

pub type Lost = unknown_amendment | unknown_clause

// A tender's revisions, arranged so that following a row only costs as much as the row covers.
// `order` has each clause's position in the latest.
pub type Index {
  revisions: List<IndexedRevision>,
  order: Map<Place, Size>,
  pub readonly source: ProofOnly<List<Revision>>,
}
  claim @revisions.size == @source.size
  claim every at, indexed in @revisions { indexed.is_of(@source[at]) }

// `formerly` has the documents, and the sections that have no heading to follow through this
// revision, by the name that it gives them. `parts` has the names of each document's parts, in
// order.
type IndexedRevision {
  label: Text,
  members: Members,
  parts: Map<Text, Set<Text>>,
  formerly: Map<Section, List<Section>>,
  forward: Step,
  back: Step,
}

type Members = Map<Section, List<Place>>

pub fn Index.new(revisions: [Revision]) -> Index {
  claim result.source == revisions

  var indexed = List<IndexedRevision>()
  for revision in revisions {
    var next = index_revision(revision)
    if indexed.last() is some(last) { next.formerly = by_next_name(last.members, next.forward) }
    indexed.push(next)
  }

  var order = Map<Place, Size>()
  for at, place in revisions.last()?.outline else [] { order[place] = at }

  Index { revisions: indexed, order, source: proof_only(revisions) }
}

fn index_revision(revision: Revision) -> IndexedRevision {
  claim result.is_of(revision)

  sources = revision.changes.map(change => change.source())
  targets = revision.changes.map(change => change.target())
  IndexedRevision {
    label: revision.label(),
    members: members_of(revision.outline),
    parts: part_names(revision.outline),
    formerly: Map(),
    forward: Step(sources, targets),
    back: Step(targets, sources),
  }
}

fn members_of(outline: [Place]) -> Members {
  claim has_members(result, outline) and has_no_strangers(result, outline)

  var members = Members()
  for at, place in outline {
    invariant has_members(members, outline[..at])
    invariant has_no_strangers(members, outline)

    sections = sections_of(place)
    for position, section in sections {
      invariant has_members(members, outline[..at])
      invariant has_no_strangers(members, outline)
      invariant every done in sections[..position] { is_member(members, done, place) }

      members.get_or_insert(section, []).push(place)
    }
  }

  members
}

fn part_names(outline: [Place]) -> Map<Text, Set<Text>> {
  claim has_parts(result, outline)

  var parts = Map<Text, Set<Text>>()
  for place in outline { parts.get_or_insert(place.document, Set()).add(place.part) }
  parts
}

fn by_next_name(members: Members, step: Step) -> Map<Section, List<Section>> {
  var named = Map<Section, List<Section>>()
  for section, covered in members {
    if section.is_headed(covered) and step.destination(section.place()) is not none { continue }

    // A document that's given no other name lives on in whatever arrives under its own.
    is_refilled = section.is_document() and step.entering.has(section)
    name = step.name_for(section, covered) else if is_refilled { section } else { continue }

    // Section 2.0 is just another way to write section 2, and not a rival for its new name.
    if name == section or not numbering.is_zero_heading(section.number) {
      named.get_or_insert(name, []).push(section)
    }
  }

  named
}

// What a row's name stands for: itself, or for a bare number that the body lacks, that number in
// each part that has it.
fn Index.sections_named(self, start: Size, written: Place) -> List<Section> {
  proved require start < @revisions.size
  spec outline = @source[start].outline
  spec members = @revisions[start].members
  claim every section in result { members.has(section) }
  claim every place in outline {
    if is_named(place, written, outline) {
      any section in result { is_member(members, section, place) }
    }
  }

  claim if outline.has(written) {
    result == [Section.at(written)] and is_member(members, result[0], written)
  }

  // A row for a part, or for something that the body has, starts with no clause from anywhere else.
  claim if not Section.at(written).is_document()
      and (not written.part.is_empty() or any place in outline { is_covered(place, written) }) {
    every section in result {
      every place in members[section] { place.part == written.part }
    }
  }

  (indexed, name) = (@revisions[start], Section.at(written))
  if indexed.members.has(name) { return [name] }
  if not name.part.is_empty() { return [] }

  parts = indexed.parts.get(name.document) else return []
  in_parts = parts.keys().map(part => Section { ..name, part })
  prove every place in outline {
    if is_named(place, written, outline) {
      own = Section { ..name, part: place.part }
      is_covered(place, own.place()) and is_member(members, own, place) and in_parts.has(own)
    }
  }

  in_parts.filter(section => indexed.members.has(section))
}

// What a row may have said before this revision, if it was then updated to `name`.
fn IndexedRevision.names_before(self, name: Section) -> List<Section> {
  sections = @formerly.get(name) else []
  if sections.has(name) { return [name] }
  if name.is_headed(@members.get(name) else [])
      and @back.destination(name.place()) is some(place)
      and not Section.at(place).is_document() {
    return [Section.at(place)]
  }

  sections
}

pub fn Index.follow(self, row: Row) -> Trail {
  // A row is followed if it names a clause of an amendment in the history.
  spec named = @source.find_where(revision => revision.label() == row.amendment)
  claim if named is some(at) {
    outline = @source[at].outline
    if any place in outline { is_named(place, row.place(), outline) } { succeeds }
  }

  claim if succeeds { result.row == row and named == result.start }

  // The row hears of every later change to each of its clauses, however often that's renumbered.
  claim if succeeds {
    every place in @source[result.start].outline {
      if is_named(place, row.place(), @source[result.start].outline) {
        hears_of(result.pending, place, @source, result.start, @source.size)
      }
    }
  }

  // For as long as its own clause stands, the row is told that clause's latest number.
  spec own = row.place()
  claim if succeeds and not own.is_opening() and @source[result.start].outline.has(own) {
    if whereabouts(own, @source, result.start, @source.size - 1) is some(now) { result.now == now }
  }

  // Only later changes are pending, and no later change is settled.
  claim if succeeds {
    (every change in result.pending { change.revision > result.start })
      and (every change in result.settled { change.revision <= result.start })
  }

  start = @revisions.find_where(revision => revision.label == row.amendment)
    else fail Lost.unknown_amendment
  sections = @sections_named(start, row.place())
  if sections.is_empty() { fail Lost.unknown_clause }
  @trail(row, start, sections)
}

// Follows each of a row's sections, and gathers what they hear of.
fn Index.trail(self, row: Row, start: Size, sections: [Section]) -> Trail {
  proved require start < @revisions.size
  spec members = @revisions[start].members
  proved require every section in sections { @revisions[start].members.has(section) }
  claim result.row == row and result.start == start
  claim every change in result.pending { change.revision > start }
  claim every change in result.settled { change.revision <= start }
  claim every section in sections {
    every place in members[section] {
      hears_of(result.pending, place, @source, start, @source.size)
    }
  }

  claim if sections is [only]
      and only.is_headed(members[only])
      and whereabouts(only.place(), @source, start, @source.size - 1) is some(now) {
    result.now == now
  }

  var settled = List<ChangeId>(), pending = List<ChangeId>()
  var names = List<Place>(), places = Set<Place>()
  for at, section in sections {
    invariant every change in pending { change.revision > start }
    invariant every change in settled { change.revision <= start }
    invariant every done in sections[..at] {
      every place in @revisions[start].members[done] {
        hears_of(pending, place, @source, start, @source.size)
      }
    }

    invariant if at == 0 { names.is_empty() }
    invariant if at > 0
        and sections[0].is_headed(@revisions[start].members[sections[0]])
        and whereabouts(sections[0].place(), @source, start, @source.size - 1) is some(now) {
      names.first() == now
    }

    covered = @revisions[start].members[section]
    (course, heard) = @run(start, section, covered)
    settled.append(@settled(start, section, covered))
    pending.append(heard)
    if course.name() is some(name) { names.push(name) }
    places.add_all(course.places)
  }

  Trail {
    row,
    start,
    settled,
    pending: Set.of(pending).keys(),
    now: names.first(),
    new_rows: @new_rows(names, places),
  }
}

// Takes one of a row's sections from revision `start` to the latest, and returns what it hears of.
fn Index.run(self, start: Size, section: Section, covered: [Place]) -> (Course, List<ChangeId>) {
  proved require start < @revisions.size
  claim every change in result.1 { change.revision > start }
  claim every place in covered { hears_of(result.1, place, @source, start, @source.size) }

  spec own = section.place()
  claim if section.is_headed(covered)
      and whereabouts(own, @source, start, @source.size - 1) is some(now) {
    result.0.anchor == :clause(now)
  }

  var pending = List<ChangeId>(), course = Course(section, covered)
  for revision in start + 1..@revisions.size {
    invariant every change in pending { change.revision > start }
    invariant every place in covered { hears_of(pending, place, @source, start, revision) }
    invariant every place in covered {
      if whereabouts(place, @source, start, revision - 1) is some(now) { course.places.has(now) }
    }

    invariant if section.is_headed(covered)
        and whereabouts(own, @source, start, revision - 1) is some(now) {
      course.anchor == :clause(now)
    }

    touched = course.advance(@revisions[revision].forward)
    pending.append(touched.map(position => ChangeId { revision, position }))
  }

  (course, pending)
}

// The clauses at `places` that aren't under the first of the row's `names`, in order, without those
// under an earlier one. Another of the names stands for all that's under it.
fn Index.new_rows(self, names: [Place], places: Set<Place>) -> List<Place> {
  named = Set.of(names.map(name => Section.at(name)))
  strays = places.filter(place => not (names.first() is some(own) and Section.at(own).holds(place)))

  // A saved outline isn't checked against its changes, so a clause that it lacks goes last.
  var added = Set<Section>()
  for place in strays.keys().sorted_by(place => @order.get(place) else @order.size) {
    sections = sections_of(place)
    if sections.any(section => added.has(section)) { continue }
    added.add(sections.first_where(section => named.has(section)) else Section.at(place))
  }

  added.map(section => section.place())
}

// Follows a row backward, to the changes that it would have heard of if it had been kept up to
// date.
fn Index.settled(self, start: Size, written: Section, covered: [Place]) -> List<ChangeId> {
  claim every change in result { change.revision <= start }

  var settled = List<ChangeId>(), places = Set.of(covered), names: List<Section> = [written]
  var owns_name = written.is_document()
  for revision in reverse 1..=start {
    indexed = @revisions[revision]
    var touched = indexed.back.carry(edit places, :stands_alone)

    // All that stood under a document's name was its own, back to when another document gave it up.
    owns_name = owns_name and not @renames(revision, written)
    if owns_name {
      for (position, place) in indexed.back.arrivals(written) {
        touched.add(position)
        places.add(place)
      }
    }

    names = Set.of(names.flat_map(name => indexed.names_before(name))).keys()
    if names.is_empty() and @regathered(revision, written, places) is some(name) {
      names.push(name)
    }

    // Where the row may have had several names, only what's under all of them was surely heard of.
    if names.first() is some(first) {
      for (position, place) in indexed.back.arrivals(first) {
        if names.all(name => name.holds(place)) {
          touched.add(position)
          places.add(place)
        }
      }
    }

    for position in touched { settled.push(ChangeId { revision, position }) }
  }

  settled
}

fn Index.renames(self, revision: Size, document: Section) -> Bool {
  covered = @revisions[revision - 1].members.get(document) else return false
  @revisions[revision].forward.name_for(document, covered) is some(name) and name != document
}

// The section that a revision split up, if all that it left of it came together again in one row.
// `places` are where that row's clauses stood before the revision.
fn Index.regathered(self, revision: Size, written: Section, places: Set<Place>) -> Section? {
  section = Section.at(try written.name_for(places.keys()))
  members = try @revisions[revision - 1].members.get(section)
  step = @revisions[revision].forward
  if members.all(place => places.has(place) or step.destination(place) is none) {
    section
  } else {
    none
  }
}

// A row on its way through the amendments. `written` is the section in the table, and `places` are
// where the clauses that it covers now stand.
type Course { written: Section, places: Set<Place>, anchor: Anchor }

// What a row's name comes from. A document, or a section with no heading, has no clause of its own
// to follow.
type Anchor = clause(Place) | section(Section)

fn Anchor.of(name: Section, places: [Place]) -> Anchor {
  if name.is_headed(places) { :clause(name.place()) } else { :section(name) }
}

fn Course.new(written: Section, covered: [Place]) -> Course {
  Course { written, places: Set.of(covered), anchor: Anchor.of(written, covered) }
}

// What the row should now say, or none if its clauses are gone or scattered.
fn Course.name(self) -> Place? {
  match @anchor {
    :clause(place) => place
    :section(section) => section.name_for(@places.keys())
  }
}

// Takes the row through one revision, and returns the positions of the changes that it hears of.
fn Course.advance(edit self, step: Step) -> Set<Size> {
  claim step.carries(old @places, @places, result)
  claim if old @anchor is :clause(was) and step.destination(was) is some(now) {
    @anchor == :clause(now)
  }

  var touched = step.carry(edit @places, :heads_document)
  if @anchor is :clause(own) {
    if step.destination(own) is some(place) {
      @anchor = :clause(place)
      return touched
    }

    @anchor = :section(Section.at(own))  // Its subclauses may have outlived it.
  }

  // A row for a document goes by the name that's written in it only while it's given no other.
  name = @name() else if @written.is_document() { @written.place() } else { return touched }
  for (position, place) in step.arrivals(Section.at(name)) {
    touched.add(position)
    @places.add(place)
  }

  // What arrives under a name mustn't change it, as a new heading 3.1 would by standing beneath 3.
  // So the row then goes on as if it had been updated.
  if @name() != name { @anchor = Anchor.of(Section.at(name), @places.keys()) }

  touched
}

// A clause with all of its subclauses. If `number` is empty, it's a whole part or else a document.
type Section { document: Text, part: Text = "", number: Text = "", is_above: Bool = false }

fn Section.at(place: Place) -> Section {
  Place { document, part, number, is_above, .. } = place
  Section { document, part, number, is_above }
}

fn Section.place(self) -> Place {
  Place { document: @document, part: @part, number: @number, is_above: @is_above }
}

fn Section.is_document(self) -> Bool { @part.is_empty() and @number.is_empty() }

fn Section.holds(self, place: Place) -> Bool { sections_of(place).has(self) }

// Whether one of the clauses at `places` is the section's own.
fn Section.is_headed(self, places: [Place]) -> Bool { not @is_document() and places.has(@place()) }

// What the section is called, now that its clauses stand at `places`. It keeps its name while some
// of them are still there, and has none if they're gone or scattered.
fn Section.name_for(self, places: [Place]) -> Place? {
  if places.any(place => @holds(place)) { return @place() }

  first = try places.first()
  if places.any(place => place.document != first.document) { return none }
  if @is_document() { return Place.opening(first.document) }

  var shared_levels = @parent_levels(first)
  for place in places {
    levels = @parent_levels(place)
    while not levels.starts_with(shared_levels) { _ = shared_levels.pop() }
  }

  name = Place { ..first, number: shared_levels.join("."), is_above: false, occurrence: 1 }
  stand_together = not name.is_opening() and places.all(place => Section.at(name).holds(place))
  if stand_together { name } else { none }
}

// Clause 3.2.1 stands beneath 3.2. No number is above clause 3, so its own has to do, unless this
// section is a part and can be given the name of another. That won't do for the heading "above 3".
fn Section.parent_levels(self, place: Place) -> List<Str> {
  (parent, last) = place.number.cut_last('.')
  is_for_part = @number.is_empty() and not place.part.is_empty()
  if last is none and (is_for_part or place.is_above) { return [] }
  parent.split('.').list()
}

// What a row can name to cover the clause: its part, any number that heads it, itself or its
// document. So "above 3.2" is covered by all that covers 3.2, apart from 3.2 itself.
fn sections_of(place: Place) -> List<Section> {
  claim every section: Section {
    if is_covered(place, section.place()) { result.has(section) }
  }

  // It's in no others, so a number never reaches from one part into another, or into the body.
  claim every section in result { may_hold(section, place) }

  part = Section { document: place.document, part: place.part }
  var sections: List<Section> = if place.number.is_empty() { [] } else { [part] }
  sections.append(numbering.headings_of(place.number).map(number => Section { ..part, number }))
  sections.push(Section.at(place))
  sections.push_unique(Section { document: place.document })
  sections
}

// One revision's changes, to be made or else undone. The maps hold positions in `targets`.
type Step { targets: List<Place?>, leaving: Map<Place, Size>, entering: Map<Section, List<Size>> }

fn Step.new(sources: [Place?], targets: [Place?]) -> Step {
  claim result.targets == targets
  claim every place: Place {
    result.leaving.get(place) == sources.find_last_where(source => source == place)
  }

  var step = Step { targets, leaving: Map(), entering: Map() }
  for position, source in sources {
    if source is some(place) { step.leaving[place] = position }
  }

  for position, target in targets {
    place = target else continue
    for section in sections_of(place) { step.entering.get_or_insert(section, []).push(position) }
  }

  step
}

fn Step.destination(self, place: Place) -> Place? {
  if @leaving.get(place) is some(position) { @targets[position] } else { place }
}

// What the step leaves a section called, whose clauses stood at `places`.
fn Step.name_for(self, section: Section, places: [Place]) -> Section? {
  Section.at(try section.name_for(places.filter_map(place => @destination(place))))
}

// The changes that add or move a clause into the section, each with the place that it's given.
fn Step.arrivals(self, section: Section) -> List<(Size, Place)> {
  positions = @entering.get(section) else return []
  positions
    .map(position => (position, @target_of(position)))
    .filter(((position, place)) => @leaving.get(place) != position)
}

fn Step.target_of(self, entering: Size) -> Place {
  @targets[entering] else panic("a change that enters a section has a target")
}

// What the text before a document's first clause counts as. A row whose clause becomes that text
// can only name the whole document. But one whose clause used to be that text may never have
// covered the document, so it mustn't settle the rest.
type Opening = heads_document | stands_alone

// Moves an answer's clauses to their new places, adds those that arrive beneath them, and returns
// the positions of all those changes.
fn Step.carry(self, edit places: Set<Place>, opening: Opening) -> Set<Size> {
  claim @carries(old places, places, result)

  var touched = Set.of(places.filter_map(place => @leaving.get(place)))
  places = Set.of(places.filter_map(place => @destination(place)))

  var sections = places.map(place => Section.at(place))
  if opening is :stands_alone { sections.retain(section => not section.is_document()) }
  for section in sections {
    for position in @entering.get(section) else continue {
      touched.add(position)
      places.add(@target_of(position))
    }
  }

  touched
}
