// Gives a history's changes as the lists show them, with a renumbered reference counting as the
// same wording. That's done here, and not as they're recorded, so that it goes for every history.
import ./changes { Change }
import ./clauses { Clause, Place }
import ./history { History, Revision }
import ./references
import ./rematching
import ./renumbering { Renumbering, is_only_in_labels }

pub fn revisions(kept: History) -> List<Revision> {
  var all = copy kept.revisions, amended: List<Clause>? = copy kept.clauses
  for at in reverse 1..all.size {
    if amended.take() is some(after)
        and undo(all[at].changes, after, all[at - 1].outline) is some(before) {
      all[at].changes = rematching.rematch(before, after, all[at].changes)
      amended = before
    }

    all[at].changes = without_renumbering(all[at - 1].outline, all[at].outline, all[at].changes)
  }

  all
}

// The clauses that the changes were made to, since a history only keeps the latest. Returns none if
// the changes don't lead from that `outline`, which isn't checked when a history is read.
fn undo(made: [Change], after: [Clause], outline: [Place]) -> List<Clause>? {
  var left = Map.of(after, clause => (clause.place, clause.wording[..]))
  var restored = List<(Place, Str)>()
  for change in made {
    wording = if change.target() is some(place) { try left.swap_remove(place) } else { "" }
    match change {
      :moved(from, _) => restored.push((from, wording))
      :reworded(earlier, _) | :removed(earlier) => restored.push((earlier.place, earlier.wording))
      :added(_) => {}
    }
  }

  if left.size + restored.size != outline.size { return none }
  for (place, wording) in restored { left[place] = wording }

  var before = List<Clause>()
  for place in outline {
    before.push(Clause { place, wording: try left.swap_remove(place) })
  }

  before
}

// A clause whose references alone were renumbered has only moved, or else hasn't changed.
fn without_renumbering(before: [Place], after: [Place], made: [Change]) -> List<Change> {
  // No change is lost that touches anything but a reference's label, and nor is a new number.
  claim every change in made {
    result.has(change)
      or (is_only_in_labels(change) and if as_move(change) is some(move) { result.has(move) })
  }

  // Nothing is made up.
  claim every shown in result {
    any change in made {
      shown == change or (is_only_in_labels(change) and shown == as_move(change))
    }
  }

  if not made.any(rewords_a_reference) { return made }
  renumbered = Renumbering(before, after, made)
  var shown = List<Change>()
  for change in made {
    if not renumbered.explains(change) {
      shown.push(change)
    } else if change is :reworded(earlier, later) and earlier.place != later.place {
      shown.push(:moved(earlier.place, later.place))
    }
  }

  shown
}

spec fn as_move(change: Change) -> Change? {
  :reworded(earlier, later) = change else return none
  if earlier.place == later.place { none } else { :moved(earlier.place, later.place) }
}

fn rewords_a_reference(change: Change) -> Bool {
  change is :reworded(earlier, _) and references.has_any(earlier.wording)
}
