// Compares a tender's clauses before and after an amendment.
import ./clauses { Clause, Place }
import ./pairing { Headings }
import ./similarity

pub type Change =
  | moved(from: Place, to: Place)
  | reworded(before: Clause, after: Clause)
  | added(Clause)
  | removed(Clause)

// Returns the changes in the amended tender's order, and then the removals.
pub fn compare(before: [Clause], after: [Clause]) -> List<Change> {
  // Every change is true of the two tenders.
  claim every change in result { is_true(change, before, after) }

  // A clause that isn't in both tenders, with the same number and wording, is always reported.
  claim every clause in before {
    after.has(clause) or any change in result { change.source() == clause.place }
  }

  claim every clause in after {
    before.has(clause) or any change in result { change.target() == clause.place }
  }

  // A clause is in one change at most, so one that has moved isn't also removed or added.
  claim if are_tenders(before, after) {
    (every clause in before { times_left(result, clause.place) <= 1 })
      and (every clause in after { times_entered(result, clause.place) <= 1 })
  }

  // A place that no change leaves still has its clause, and no change puts another there. So an
  // answer that's told nothing is still tied to the same words.
  claim if are_tenders(before, after) {
    every clause in before {
      if times_left(result, clause.place) == 0 {
        after.has(clause) and times_entered(result, clause.place) == 0
      }
    }
  }

  // If the wording is identical, and no other clause has it, the clause is only moved. If it has
  // kept its number too, it isn't reported at all. The exceptions are wording that passes from
  // under one heading to under another, between two clauses that are reworded where they stand,
  // and wording that one such clause keeps from an outsider.
  spec headings = Headings(before, after)
  claim if are_tenders(before, after) {
    every earlier in before {
      every later in after {
        if are_sole_match(earlier, later, before, after)
            and not has_exception(earlier.wording, result, before, after, headings) {
          if earlier.place == later.place {
            is_unreported(result, earlier.place)
          } else {
            result.has(:moved(earlier.place, later.place))
          }
        }
      }
    }
  }

  // Nothing is reported of a document that the buyer has left alone, whatever the others say.
  claim if are_tenders(before, after) {
    every clause in before {
      if pairing.is_untouched(clause.place.document, before, after) {
        is_unreported(result, clause.place)
      }
    }
  }

  // With the same exceptions, no wording is said to go from one place and come to another. Even
  // then, one of any two such changes is a rewording where the clause stands.
  claim every going in result {
    every coming in result {
      if shared_wording(going, coming) is some(wording) {
        has_exception(wording, result, before, after, headings)
          and (is_reworded_in_place(going, result, before, after, headings)
            or is_reworded_in_place(coming, result, before, after, headings))
      }
    }
  }

  // A file that isn't text is never said to have been changed into, or from, another document.
  claim every change in result {
    if change is :reworded(earlier, later) and (earlier.is_binary() or later.is_binary()) {
      earlier.place.document == later.place.document
    }
  }

  // Nor is it said to be removed while a file of the same name is added.
  claim every going in result {
    every coming in result { not is_same_file(going, coming) }
  }

  pairs = pairing.pair(before, after)
  found = of_pairing(pairs, before, after)
  prove every i, successor in pairs.successors {
    if successor is some(j) and pairs.is_reworded_under_heading(before, after, headings, i, j) {
      is_reworded_under_heading(i, j, found, before, after, headings)
    }
  }

  prove every earlier in before {
    if pairs.passes_between_headings(before, after, headings, earlier.wording) {
      passes_between_headings(earlier.wording, found, before, after, headings)
    }
  }

  prove every i, successor in pairs.successors {
    if successor is some(j) and pairs.is_reworded_in_document(before, after, i, j) {
      is_reworded_in_document(before[i], after[j], found)
    }
  }

  prove every earlier in before {
    if pairs.is_kept_from_new_document(before, after, earlier.wording) {
      is_kept_from_new_document(earlier.wording, found, before, after)
    }
  }

  prove every earlier in before {
    if pairs.is_kept_from_new_heading(before, after, headings, earlier.wording) {
      is_kept_from_new_heading(earlier.wording, found, before, after, headings)
    }
  }

  prove every earlier in before {
    if pairs.is_kept_from_withdrawn_heading(before, after, headings, earlier.wording) {
      is_kept_from_withdrawn_heading(earlier.wording, found, before, after, headings)
    }
  }

  prove every earlier in before {
    if pairs.has_exception(before, after, headings, earlier.wording) {
      has_exception(earlier.wording, found, before, after, headings)
    }
  }

  prove every i, successor in pairs.successors {
    if successor is some(j) and pairs.is_reworded_in_place(before, after, headings, i, j) {
      is_reworded_in_place(:reworded(before[i], after[j]), found, before, after, headings)
    }
  }

  prove every going in found {
    every coming in found {
      if shared_wording(going, coming) is some(wording) {
        any i, earlier in before {
          any j, later in after {
            earlier.wording == wording
              and (if pairs.successors[i] is some(now) { going == :reworded(earlier, after[now]) })
              and (if pairs.predecessors[j] is some(was) {
                coming == :reworded(before[was], later)
              })
              and pairs.has_exception(before, after, headings, earlier.wording)
              and pairs.is_either_reworded_in_place(before, after, headings, i, j)
          }
        }
      }
    }
  }

  found
}

// The changes that make each earlier clause into its partner.
pub fn of_pairing(pairs: pairing.Pairing, before: [Clause], after: [Clause]) -> List<Change> {
  require pairs.successors.size == before.size, pairs.predecessors.size == after.size
  claim every change in result { comes_from(change, pairs, before, after) }
  claim are_counted(result, pairs, before, after, after.size, before.size)
  claim every j, predecessor in pairs.predecessors {
    if predecessor is some(i) {
      before[i] == after[j] or any change in result { leads(change, before[i], after[j]) }
    } else {
      result.has(:added(after[j]))
    }
  }

  claim every i, successor in pairs.successors {
    if successor is none { result.has(:removed(before[i])) }
  }

  var found = List<Change>()
  for j, later in after {
    invariant are_counted(found, pairs, before, after, j, 0)

    if pairs.predecessors[j] is some(i) {
      earlier = before[i]
      if earlier.wording != later.wording {
        found.push(:reworded(earlier, later))
      } else if earlier.place != later.place {
        found.push(:moved(earlier.place, later.place))
      }
    } else {
      found.push(:added(later))
    }
  }

  for i, earlier in before {
    invariant are_counted(found, pairs, before, after, after.size, i)

    if pairs.successors[i] is none { found.push(:removed(earlier)) }
  }

  found
}

// Every amendment's clauses meet this, as `Amendment.clauses` claims.
spec fn are_tenders(before: [Clause], after: [Clause]) -> Bool {
  clauses.have_own_places(before) and clauses.have_own_places(after)
}

spec fn times_left(found: [Change], place: Place) -> Int {
  found.count(change => change.source() == place)
}

spec fn times_entered(found: [Change], place: Place) -> Int {
  found.count(change => change.target() == place)
}

spec fn is_unreported(found: [Change], place: Place) -> Bool {
  times_left(found, place) == 0 and times_entered(found, place) == 0
}

// Whether these two clauses have the same wording, and no other in either tender has.
spec fn are_sole_match(earlier: Clause, later: Clause, before: [Clause], after: [Clause]) -> Bool {
  earlier.wording == later.wording
    and (every other in before { other == earlier or other.wording != earlier.wording })
    and (every other in after { other == later or other.wording != later.wording })
}

// Whether each clause is in as many changes as the pairing gives it, once the first `arrived` later
// clauses and the first `departed` earlier ones have been looked at.
spec fn are_counted(
  found: [Change],
  pairs: pairing.Pairing,
  before: [Clause],
  after: [Clause],
  arrived: Int,
  departed: Int,
) -> Bool {
  if not are_tenders(before, after) { return true }
  if pairs.successors.size != before.size or pairs.predecessors.size != after.size { return false }

  sources_agree = every i, earlier in before {
    has_left = match pairs.successors[i] {
      some(j) => j < arrived and after[j] != earlier
      none => i < departed
    }

    times_left(found, earlier.place) == if has_left { 1 } else { 0 }
  }

  targets_agree = every j, later in after {
    is_same = pairs.predecessors[j] is some(i) and before[i] == later
    times_entered(found, later.place) == if j < arrived and not is_same { 1 } else { 0 }
  }

  sources_agree and targets_agree
}

// Whether the change says that the one clause became the other.
spec fn leads(change: Change, earlier: Clause, later: Clause) -> Bool {
  if earlier.wording == later.wording {
    change == :moved(earlier.place, later.place)
  } else {
    change == :reworded(earlier, later)
  }
}

pub spec fn is_true(change: Change, before: [Clause], after: [Clause]) -> Bool {
  match change {
    :moved(from, to) => from != to and any earlier in before {
      earlier.place == from
        and any later in after { later.place == to and later.wording == earlier.wording }
    }
    :reworded(earlier, later) =>
      before.has(earlier) and after.has(later) and earlier.wording != later.wording
    :added(later) => after.has(later)
    :removed(earlier) => before.has(earlier)
  }
}

// Whether the pairing gives rise to this change.
spec fn comes_from(
  change: Change,
  pairs: pairing.Pairing,
  before: [Clause],
  after: [Clause],
) -> Bool {
  pairs.successors.size == before.size and pairs.predecessors.size == after.size and match change {
    :moved(_, _) => is_true(change, before, after)
    :reworded(earlier, later) => earlier.wording != later.wording
      and any j, predecessor in pairs.predecessors {
        predecessor is some(i) and before[i] == earlier and after[j] == later
      }
    :added(later) => any j, predecessor in pairs.predecessors {
      predecessor is none and after[j] == later
    }
    :removed(earlier) => any i, successor in pairs.successors {
      successor is none and before[i] == earlier
    }
  }
}

spec fn shared_wording(going: Change, coming: Change) -> Text? {
  if going is :removed(earlier) | :reworded(earlier, _)
      and coming is :added(later) | :reworded(_, later)
      and earlier.wording == later.wording {
    earlier.wording
  } else {
    none
  }
}

// Whether `before[i]` is reported as reworded into `after[j]`, which shares half of its words, and
// is under what its own heading became.
spec fn is_reworded_under_heading(
  i: Size,
  j: Size,
  found: [Change],
  before: [Clause],
  after: [Clause],
  headings: Headings,
) -> Bool {
  i < before.size
    and j < after.size
    and found.has(:reworded(before[i], after[j]))
    and (if similarity.share_half(before[i], after[j]) returns is_alike { is_alike })
    and headings.earlier.get(i) is some(some(above))
    and headings.later.get(j) is some(some(now_above))
    and above < before.size
    and now_above < after.size
    and if before[above] == after[now_above] {
      not are_tenders(before, after) or is_unreported(found, before[above].place)
    } else {
      any change in found { leads(change, before[above], after[now_above]) }
    }
}

// The same, for a clause that's still in its own document.
spec fn is_reworded_in_document(earlier: Clause, later: Clause, found: [Change]) -> Bool {
  found.has(:reworded(earlier, later))
    and (if similarity.share_half(earlier, later) returns is_alike { is_alike })
    and earlier.place.document == later.place.document
}

spec fn is_reworded_in_place(
  change: Change,
  found: [Change],
  before: [Clause],
  after: [Clause],
  headings: Headings,
) -> Bool {
  any i, earlier in before {
    any j, later in after {
      change == :reworded(earlier, later)
        and (is_reworded_under_heading(i, j, found, before, after, headings)
          or is_reworded_in_document(earlier, later, found))
    }
  }
}

spec fn has_exception(
  wording: Str,
  found: [Change],
  before: [Clause],
  after: [Clause],
  headings: Headings,
) -> Bool {
  passes_between_headings(wording, found, before, after, headings)
    or is_kept_from_new_document(wording, found, before, after)
    or is_kept_from_new_heading(wording, found, before, after, headings)
    or is_kept_from_withdrawn_heading(wording, found, before, after, headings)
}

// Whether a clause that's reworded in its document loses the wording, and one with a new name has
// it.
spec fn is_kept_from_new_document(
  wording: Str,
  found: [Change],
  before: [Clause],
  after: [Clause],
) -> Bool {
  (any earlier in before {
    earlier.wording == wording
      and any later in after { is_reworded_in_document(earlier, later, found) }
  })
    and any later in after {
      later.wording == wording and pairing.is_new_name(later.place.document, before)
    }
}

// Whether a clause that's reworded under its heading loses the wording, and a clause has it under a
// heading that's reported as added, or as rewritten outright.
spec fn is_kept_from_new_heading(
  wording: Str,
  found: [Change],
  before: [Clause],
  after: [Clause],
  headings: Headings,
) -> Bool {
  (any i, earlier in before {
    earlier.wording == wording and any now, _ in after {
      is_reworded_under_heading(i, now, found, before, after, headings)
    }
  })
    and any j, later in after {
      later.wording == wording
        and if pairing.headings_above(headings.later, j) returns all {
          any above in all {
            above < after.size
              and (found.has(:added(after[above]))
                or any was in before { is_rewritten(was, after[above], found) })
          }
        }
    }
}

// Whether a clause that's reworded under its heading gains the wording, and a clause had it under a
// heading that's reported as removed, or as rewritten outright.
spec fn is_kept_from_withdrawn_heading(
  wording: Str,
  found: [Change],
  before: [Clause],
  after: [Clause],
  headings: Headings,
) -> Bool {
  (any j, later in after {
    later.wording == wording and any was, _ in before {
      is_reworded_under_heading(was, j, found, before, after, headings)
    }
  })
    and any i, earlier in before {
      earlier.wording == wording
        and if pairing.headings_above(headings.earlier, i) returns all {
          any above in all {
            above < before.size
              and (found.has(:removed(before[above]))
                or any now in after { is_rewritten(before[above], now, found) })
          }
        }
    }
}

spec fn is_rewritten(earlier: Clause, later: Clause, found: [Change]) -> Bool {
  found.has(:reworded(earlier, later)) and pairing.is_rewritten(earlier, later)
}

// Whether one clause that's reworded under its heading loses the wording, and one under another
// heading gains it.
spec fn passes_between_headings(
  wording: Str,
  found: [Change],
  before: [Clause],
  after: [Clause],
  headings: Headings,
) -> Bool {
  any from, earlier in before {
    any to, later in after {
      earlier.wording == wording
        and later.wording == wording
        and (any now, _ in after {
          is_reworded_under_heading(from, now, found, before, after, headings)
        })
        and any was, _ in before {
          is_reworded_under_heading(was, to, found, before, after, headings)
            and headings.earlier.get(from) != headings.earlier.get(was)
        }
    }
  }
}

spec fn is_same_file(going: Change, coming: Change) -> Bool {
  going is :removed(earlier)
    and coming is :added(later)
    and earlier.is_binary()
    and later.is_binary()
    and earlier.place.document == later.place.document
}

// Where the clause stood before the change.
pub fn Change.source(self) -> Place? {
  match self {
    :moved(from, _) => from
    :reworded(before, _) | :removed(before) => before.place
    :added(_) => none
  }
}

// Where the clause stands after the change.
pub fn Change.target(self) -> Place? {
  match self {
    :moved(_, to) => to
    :reworded(_, after) | :added(after) => after.place
    :removed(_) => none
  }
}

// Where one amendment's changes take each clause.
pub type Destinations { by_source: Map<Place?, Place?> }

pub fn Destinations.new(made: [Change]) -> Destinations {
  Destinations { by_source: Map.of(made, change => (change.source(), change.target())) }
}

// Returns none if the clause at `place` was removed.
pub fn Destinations.of(self, place: Place) -> Place? {
  if @by_source.get(place) is some(target) { target } else { place }
}
