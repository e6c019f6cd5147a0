// Gives a history's changes as the lists show them, with a renumbered reference counting as the
// same wording. That's done here, and not as they're recorded, so that it goes for every history.
import ./changes { Change }
import ./clauses { Place }
import ./history { History, Revision }
import ./references
import ./renumbering { Renumbering, is_only_in_labels }

pub fn revisions(kept: History) -> List<Revision> {
  var all = copy kept.revisions
  for at in 1..all.size {
    all[at].changes = without_renumbering(all[at - 1].outline, all[at].outline, all[at].changes)
  }

  all
}

// A clause whose references alone were renumbered has only moved, or else hasn't changed.
fn without_renumbering(before: [Place], after: [Place], made: [Change]) -> List<Change> {
  // No change is lost that touches anything but a reference's label, and nor is a new number.
  claim every change in made {
    result.has(change)
      or (is_only_in_labels(change) and if as_move(change) is some(move) { result.has(move) })
  }

  // Nothing is made up.
  claim every shown in result {
    any change in made {
      shown == change or (is_only_in_labels(change) and shown == as_move(change))
    }
  }

  if not made.any(rewords_a_reference) { return made }
  renumbered = Renumbering(before, after, made)
  var shown = List<Change>()
  for change in made {
    if not renumbered.explains(change) {
      shown.push(change)
    } else if change is :reworded(earlier, later) and earlier.place != later.place {
      shown.push(:moved(earlier.place, later.place))
    }
  }

  shown
}

spec fn as_move(change: Change) -> Change? {
  :reworded(earlier, later) = change else return none
  if earlier.place == later.place { none } else { :moved(earlier.place, later.place) }
}

fn rewords_a_reference(change: Change) -> Bool {
  change is :reworded(earlier, _) and not references.read(earlier.wording).labels.is_empty()
}
