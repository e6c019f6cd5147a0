// Compares a tender's clauses before and after an amendment.
import ./clauses { Clause, Place }
import ./pairing

pub type Change =
  | moved(from: Place, to: Place)
  | reworded(before: Clause, after: Clause)
  | added(Clause)
  | removed(Clause)

// Returns the changes in the amended tender's order, and then the removals.
pub fn compare(before: [Clause], after: [Clause]) -> List<Change> {
  pairs = pairing.pair(before, after)
  var found = List<Change>()
  for j, later in after {
    if pairs.predecessors[j] is some(i) {
      earlier = before[i]
      if earlier.wording != later.wording {
        found.push(:reworded(earlier, later))
      } else if earlier.place != later.place {
        found.push(:moved(earlier.place, later.place))
      }
    } else {
      found.push(:added(later))
    }
  }

  for i, earlier in before {
    if pairs.successors[i] is none { found.push(:removed(earlier)) }
  }

  found
}

// Where the clause stood before the change.
pub fn Change.source(self) -> Place? {
  match self {
    :moved(from, _) => from
    :reworded(before, _) | :removed(before) => before.place
    :added(_) => none
  }
}

// Where the clause stands after the change.
pub fn Change.target(self) -> Place? {
  match self {
    :moved(_, to) => to
    :reworded(_, after) | :added(after) => after.place
    :removed(_) => none
  }
}
