// Decides what each writer has to be told about a tender. That's worked out afresh from the history
// and the table every time, so there's no record of deliveries that a crash could leave wrong.
import ./answers { Row }
import ./clauses { Place }
import ./history { Revision }
import ./lineage
import ./trails { ChangeId, Trail }

// One change on a list, with the rows that it touches.
pub data Entry { change: ChangeId, rows: List<Row> }

// What to do with a row that's behind: give it `name`, or else delete it, and add the `new_rows`.
// That takes the changes in `taken_on` off the unassigned list.
pub data Advice { row: Row, name: Place?, new_rows: List<Place>, taken_on: List<ChangeId> }

// `start` is the position of the earliest revision that the reader has yet to catch up from.
pub data Brief {
  start: Size,
  entries: List<Entry> = [],
  trails: List<Trail> = [],
  lost: List<(Row, trails.Lost)> = [],
  advice: List<Advice> = [],
}

// `unassigned` has the changes that no answer addresses.
pub data Briefs { by_writer: Map<Text, Brief>, unassigned: Brief }

// `rows` are those of one tender.
pub fn prepare(revisions: [Revision], rows: [Row]) -> Briefs {
  require not revisions.is_empty()

  // Each row's trail goes to its own writer, who's told if it has none, and nobody gets another's.
  claim every row in rows {
    is_handed_out(row, trails.Index(revisions), result.by_writer)
  }

  claim every writer, brief in result.by_writer {
    is_own(brief, writer, rows, trails.Index(revisions))
  }

  // Whether or not it has a trail, its writer hears of each closing date that the row may not know.
  claim every row in rows { goes_back_to(row, revisions, result.by_writer) }

  // A row's trail has each later change to the clauses that the row covers.
  claim every row in rows { is_followed(row, revisions, result.by_writer) }

  // A writer's entries are the changes on those trails, once each.
  claim every _, brief in result.by_writer { are_entries_for(brief.entries, brief.trails) }

  // Every change but a move is pending for a writer, settled by a row, or else unassigned once.
  claim every at, revision in revisions {
    every position, change in revision.changes {
      id = ChangeId { revision: at, position }
      times_listed(result.unassigned.entries, id)
        == if change is :moved(_, _) or is_addressed(result.by_writer, id) { 0 } else { 1 }
    }
  }

  claim every entry in result.unassigned.entries { trails.is_in(revisions, entry.change) }

  index = trails.Index(revisions)
  latest = revisions.size - 1
  var by_writer = Map<Text, Brief>(), addressed = Set<ChangeId>()
  for at, row in rows {
    invariant every done in rows[..at] { is_handed_out(done, index, by_writer) }
    invariant every done in rows[..at] { goes_back_to(done, revisions, by_writer) }
    invariant every done in rows[..at] { is_followed(done, revisions, by_writer) }
    invariant every writer, brief in by_writer { is_own(brief, writer, rows, index) }
    invariant every id: ChangeId { addressed.has(id) == is_addressed(by_writer, id) }

    edit brief = by_writer.get_or_insert(row.writer, Brief { start: latest })
    trail = index.follow(row) catch reason {
      // Its writer still has to hear of new closing dates.
      named = revisions.find_where(revision => revision.label() == row.amendment)
      brief.start = min(brief.start, named else 0)
      brief.lost.push((row, reason))
      continue
    }

    addressed.extend(trail.settled)
    addressed.extend(trail.pending)
    brief.start = min(brief.start, trail.start)
    brief.trails.push(trail)
  }

  // A new closing date affects every writer, so it's only unassigned while there are none.
  unassigned = Brief {
    start: if rows.is_empty() { 0 } else { latest },
    entries: unaddressed(revisions, addressed),
  }

  label = revisions[latest].label()
  listed = Set.of(unassigned.entries.map(entry => entry.change))
  for _, edit brief in by_writer {
    brief.entries = entries_for(brief.trails)
    brief.advice = brief.trails.filter_map(trail => advise(trail, label, index, listed))
  }

  Briefs { by_writer, unassigned }
}

// Returns none if the row is up to date. It tries the rows that it advises, to see what they
// settle.
fn advise(trail: Trail, latest: Str, index: trails.Index, unassigned: Set<ChangeId>) -> Advice? {
  if trail.pending.is_empty() { return none }

  var settled = Set<ChangeId>()
  for name in trail.new_rows + [trail.now].filter_map(name => name) {
    row = Row { ..trail.row, amendment: latest, document: name.document, clause: name.name() }
    settled.extend(index.follow(row).settled catch _ { [] })  // A row that's lost settles nothing.
  }

  taken_on = settled.intersection(unassigned).keys().sorted_by(id => (id.revision, id.position))
  Advice { row: trail.row, name: trail.now, new_rows: trail.new_rows, taken_on }
}

// Take any clause that a row covers, and follow it through every renumbering to revision `at`. If
// that changes it, the row's writer has exactly one entry for the change, and the row is in it.
pub proof fn change_reaches_writer(
  revisions: [Revision],
  rows: [Row],
  row: Row,
  start: Size,
  place: Place,
  at: Size,
) {
  require rows.has(row), start < at < revisions.size
  require revisions.find_where(revision => revision.label() == row.amendment) == start
  require revisions[start].outline.has(place)
  require lineage.is_named(place, row.place(), revisions[start].outline)
  claim if prepare(revisions, rows) returns briefs
      and lineage.whereabouts(place, revisions, start, at - 1) is some(was)
      and lineage.change_to(was, revisions[at].changes) is some(position) {
    briefs.by_writer.get(row.writer) is some(brief)
      and names_once(brief.entries, ChangeId { revision: at, position }, row)
  }
}

// Whether the change has exactly one entry, and the row is in it.
spec fn names_once(entries: [Entry], change: ChangeId, row: Row) -> Bool {
  times_listed(entries, change) == 1
    and every entry in entries { entry.change != change or entry.rows.has(row) }
}

spec fn is_handed_out(row: Row, index: trails.Index, by_writer: Map<Text, Brief>) -> Bool {
  brief = by_writer.get(row.writer) else return false
  (if index.follow(row) returns trail { brief.trails.has(trail) and brief.start <= trail.start })
    and (if index.follow(row) fails reason { brief.lost.has((row, reason)) })
}

// Whether the writer's brief leaves out no revision, unless it's no later than one that the row
// names.
spec fn goes_back_to(row: Row, revisions: [Revision], by_writer: Map<Text, Brief>) -> Bool {
  brief = by_writer.get(row.writer) else return false
  brief.start == 0
    or any at, revision in revisions { at >= brief.start and revision.label() == row.amendment }
}

spec fn is_followed(row: Row, revisions: [Revision], by_writer: Map<Text, Brief>) -> Bool {
  start = revisions.find_where(revision => revision.label() == row.amendment) else return true
  every place in revisions[start].outline {
    if lineage.is_named(place, row.place(), revisions[start].outline) {
      by_writer.get(row.writer) is some(brief) and any trail in brief.trails {
        trail.row == row and trails.hears_of(trail.pending, place, revisions, start, revisions.size)
      }
    }
  }
}

spec fn is_own(brief: Brief, writer: Str, rows: [Row], index: trails.Index) -> Bool {
  (every trail in brief.trails {
    any row in rows {
      row.writer == writer and index.follow(row) returns followed and followed == trail
    }
  })
    and (every lost in brief.lost {
      rows.has(lost.0) and lost.0.writer == writer and index.follow(lost.0) fails _
    })
}

spec fn is_addressed(by_writer: Map<Text, Brief>, change: ChangeId) -> Bool {
  any _, brief in by_writer {
    any trail in brief.trails { trail.pending.has(change) or trail.settled.has(change) }
  }
}

spec fn times_listed(entries: [Entry], change: ChangeId) -> Int {
  entries.count(entry => entry.change == change)
}

// Each change on one of the trails has exactly one entry, and no other has any. An entry has the
// rows whose trails it's on, and no others.
spec fn are_entries_for(entries: [Entry], followed: [Trail]) -> Bool {
  (every trail in followed {
    every change in trail.pending { names_once(entries, change, trail.row) }
  }) and (every entry in entries { are_touched(entry.rows, entry.change, followed) })
}

// Gathers the changes on one writer's trails, in the order of the history.
fn entries_for(followed: [Trail]) -> List<Entry> {
  claim are_entries_for(result, followed)

  touched = rows_by_change(followed)
  var entries = touched.map((change, rows) => Entry { change, rows })
  prove entries.all_distinct(entry => entry.change)

  entries.sort_by(entry => (entry.change.revision, entry.change.position))
  entries
}

fn rows_by_change(followed: [Trail]) -> Map<ChangeId, List<Row>> {
  claim every trail in followed { is_gathered(trail.row, trail.pending, result) }
  claim every change, rows in result { are_touched(rows, change, followed) }

  var touched = Map<ChangeId, List<Row>>()
  for at, trail in followed {
    invariant every done in followed[..at] { is_gathered(done.row, done.pending, touched) }
    invariant every change, rows in touched { are_touched(rows, change, followed) }

    for position, change in trail.pending {
      invariant every done in followed[..at] { is_gathered(done.row, done.pending, touched) }
      invariant is_gathered(trail.row, trail.pending[..position], touched)
      invariant every other, rows in touched { are_touched(rows, other, followed) }

      touched.get_or_insert(change, []).push(trail.row)
    }
  }

  touched
}

spec fn is_gathered(row: Row, pending: [ChangeId], touched: Map<ChangeId, List<Row>>) -> Bool {
  every change in pending { touched.get(change) is some(rows) and rows.has(row) }
}

// Whether there are some rows, and the change is on the trail of each.
spec fn are_touched(rows: [Row], change: ChangeId, followed: [Trail]) -> Bool {
  rows.size > 0 and every row in rows {
    any trail in followed { trail.row == row and trail.pending.has(change) }
  }
}

// It leaves out moves, since there's no row to update.
fn unaddressed(revisions: [Revision], addressed: Set<ChangeId>) -> List<Entry> {
  claim every id: ChangeId {
    times_listed(result, id) == if is_left_over(revisions, addressed, id) { 1 } else { 0 }
  }

  claim every entry in result { trails.is_in(revisions, entry.change) }

  var entries = List<Entry>()
  for at, revision in revisions {
    for position, change in revision.changes {
      invariant every id: ChangeId {
        is_done = id.revision < at or (id.revision == at and id.position < position)
        times_listed(entries, id)
          == if is_done and is_left_over(revisions, addressed, id) { 1 } else { 0 }
      }

      id = ChangeId { revision: at, position }
      if change is not :moved(_, _) and not addressed.has(id) {
        entries.push(Entry { change: id, rows: [] })
      }
    }
  }

  entries
}

spec fn is_left_over(revisions: [Revision], addressed: Set<ChangeId>, id: ChangeId) -> Bool {
  trails.is_in(revisions, id)
    and revisions[id.revision].changes[id.position] is not :moved(_, _)
    and not addressed.has(id)
}
