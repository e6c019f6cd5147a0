// Compares a tender's clauses before and after an amendment.
import ./clauses { Clause, Place }
import ./pairing

pub type Change =
  | moved(from: Place, to: Place)
  | reworded(before: Clause, after: Clause)
  | added(Clause)
  | removed(Clause)

// Returns the changes in the amended tender's order, and then the removals.
pub fn compare(before: [Clause], after: [Clause]) -> List<Change> {
  // Every change is true of the two tenders.
  claim every change in result { is_true(change, before, after) }

  // A clause that isn't in both tenders, with the same number and wording, is always reported.
  claim every clause in before {
    after.has(clause) or any change in result { change.source() == clause.place }
  }

  claim every clause in after {
    before.has(clause) or any change in result { change.target() == clause.place }
  }

  // Identical wording is only ever a move: none is said to go from one place and come to another.
  claim every going in result {
    every coming in result { not is_same_wording(going, coming) }
  }

  // A file that isn't text is never said to have been changed into, or from, another document.
  claim every change in result {
    if change is :reworded(earlier, later) and (earlier.is_binary() or later.is_binary()) {
      earlier.place.document == later.place.document
    }
  }

  // Nor is it said to be removed while a file of the same name is added.
  claim every going in result {
    every coming in result { not is_same_file(going, coming) }
  }

  pairs = pairing.pair(before, after)
  var found = List<Change>()
  for j, later in after {
    invariant every change in found { comes_from(change, pairs, before, after) }
    invariant every done in 0..j {
      if pairs.predecessors[done] is some(i) {
        before[i] == after[done] or any change in found {
          change.source() == before[i].place and change.target() == after[done].place
        }
      } else {
        found.has(:added(after[done]))
      }
    }

    if pairs.predecessors[j] is some(i) {
      earlier = before[i]
      if earlier.wording != later.wording {
        found.push(:reworded(earlier, later))
      } else if earlier.place != later.place {
        found.push(:moved(earlier.place, later.place))
      }
    } else {
      found.push(:added(later))
    }
  }

  spec arrivals = found
  for i, earlier in before {
    invariant every change in found { comes_from(change, pairs, before, after) }
    invariant every change in arrivals { found.has(change) }
    invariant every done in 0..i {
      if pairs.successors[done] is none { found.has(:removed(before[done])) }
    }

    if pairs.successors[i] is none { found.push(:removed(earlier)) }
  }

  found
}

spec fn is_true(change: Change, before: [Clause], after: [Clause]) -> Bool {
  match change {
    :moved(from, to) => from != to and any earlier in before {
      earlier.place == from
        and any later in after { later.place == to and later.wording == earlier.wording }
    }
    :reworded(earlier, later) =>
      before.has(earlier) and after.has(later) and earlier.wording != later.wording
    :added(later) => after.has(later)
    :removed(earlier) => before.has(earlier)
  }
}

// Whether the pairing gives rise to this change.
spec fn comes_from(
  change: Change,
  pairs: pairing.Pairing,
  before: [Clause],
  after: [Clause],
) -> Bool {
  pairs.successors.size == before.size and pairs.predecessors.size == after.size and match change {
    :moved(_, _) => is_true(change, before, after)
    :reworded(earlier, later) => earlier.wording != later.wording
      and any j, predecessor in pairs.predecessors {
        predecessor is some(i) and before[i] == earlier and after[j] == later
      }
    :added(later) => any j, predecessor in pairs.predecessors {
      predecessor is none and after[j] == later
    }
    :removed(earlier) => any i, successor in pairs.successors {
      successor is none and before[i] == earlier
    }
  }
}

spec fn is_same_wording(going: Change, coming: Change) -> Bool {
  going is :removed(earlier) | :reworded(earlier, _)
    and coming is :added(later) | :reworded(_, later)
    and earlier.wording == later.wording
}

spec fn is_same_file(going: Change, coming: Change) -> Bool {
  going is :removed(earlier)
    and coming is :added(later)
    and earlier.is_binary()
    and later.is_binary()
    and earlier.place.document == later.place.document
}

// Where the clause stood before the change.
pub fn Change.source(self) -> Place? {
  match self {
    :moved(from, _) => from
    :reworded(before, _) | :removed(before) => before.place
    :added(_) => none
  }
}

// Where the clause stands after the change.
pub fn Change.target(self) -> Place? {
  match self {
    :moved(_, to) => to
    :reworded(_, after) | :added(after) => after.place
    :removed(_) => none
  }
}
