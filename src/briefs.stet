// Decides what each writer has to be told about a tender. That's worked out afresh from the history
// and the table every time, so there's no record of deliveries that a crash could leave wrong.
import ./answers { Row }
import ./history { Revision }
import ./trails { ChangeId, Trail }

// One change on a list, with the rows that it touches.
pub data Entry { change: ChangeId, rows: List<Row> }

// `start` is the position of the earliest revision that the reader has yet to catch up from.
pub data Brief {
  start: Size,
  entries: List<Entry> = [],
  trails: List<Trail> = [],
  lost: List<(Row, trails.Lost)> = [],
}

// `unassigned` has the changes that no answer addresses.
pub data Briefs { by_writer: Map<Text, Brief>, unassigned: Brief }

// `rows` are those of one tender.
pub fn prepare(revisions: [Revision], rows: [Row]) -> Briefs {
  require not revisions.is_empty()

  index = trails.Index(revisions)
  latest = revisions.size - 1
  var by_writer = Map<Text, Brief>(), addressed = Set<ChangeId>()
  for row in rows {
    edit brief = by_writer.get_or_insert(row.writer, Brief { start: latest })
    trail = index.follow(row) catch reason {
      brief.lost.push((row, reason))
      continue
    }

    addressed.extend(trail.settled)
    addressed.extend(trail.pending)
    brief.start = min(brief.start, trail.start)
    brief.trails.push(trail)
  }

  for _, edit brief in by_writer { brief.entries = entries_for(brief.trails) }

  // A new closing date affects every writer, so it's only unassigned while there are none.
  has_writers = by_writer.any((_, brief) => not brief.trails.is_empty())
  unassigned = Brief {
    start: if has_writers { latest } else { 0 },
    entries: unaddressed(revisions, addressed),
  }

  Briefs { by_writer, unassigned }
}

// Gathers the changes on one writer's trails, in the order of the history.
fn entries_for(followed: [Trail]) -> List<Entry> {
  // Each change that touches one of the writer's answers has exactly one entry, and no other has
  // any.
  claim every trail in followed {
    every change in trail.pending { result.count(entry => entry.change == change) == 1 }
  }

  claim every entry in result { is_pending(followed, entry.change) }

  var touched = Map<ChangeId, List<Row>>()
  for at, trail in followed {
    invariant every done in followed[..at] {
      every change in done.pending { touched.has(change) }
    }

    invariant every change, _ in touched { is_pending(followed, change) }

    for position, change in trail.pending {
      invariant every done in followed[..at] {
        every other in done.pending { touched.has(other) }
      }

      invariant every other in trail.pending[..position] { touched.has(other) }

      touched.get_or_insert(change, []).push(trail.row)
    }
  }

  var entries = touched.map((change, rows) => Entry { change, rows })
  entries.sort_by(entry => (entry.change.revision, entry.change.position))
  entries
}

spec fn is_pending(followed: [Trail], change: ChangeId) -> Bool {
  any trail in followed { trail.pending.has(change) }
}

// It leaves out moves, since there's no row to update.
fn unaddressed(revisions: [Revision], addressed: Set<ChangeId>) -> List<Entry> {
  var entries = List<Entry>()
  for at, revision in revisions {
    for position, change in revision.changes {
      id = ChangeId { revision: at, position }
      if change is not :moved(_, _) and not addressed.has(id) {
        entries.push(Entry { change: id, rows: [] })
      }
    }
  }

  entries
}
