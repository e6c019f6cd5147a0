// A recorded comparison goes by the words as they're written. So once "See clause 2" has become
// "See clause 3", it may have been taken for the clause that used to say that, or not been
// recognized at all. This pairs such clauses again.
import ./changes { Change, Destinations }
import ./clauses { Clause, Place }
import ./pairing { Pair, Pairing }
import ./references
import ./renumbering { Renumbering }

// Returns the `recorded` changes, with each renumbered clause as a rewording of itself.
pub fn rematch(before: [Clause], after: [Clause], recorded: [Change]) -> List<Change> {
  // However they're paired, a clause that isn't in both tenders is still in some change.
  claim result == recorded or every clause in before {
    after.has(clause) or any change in result { change.source() == clause.place }
  }

  claim result == recorded or every clause in after {
    before.has(clause) or any change in result { change.target() == clause.place }
  }

  // No change is made up, and a move still has identical wording.
  claim result == recorded or every change in result { changes.is_true(change, before, after) }

  if not before.any(clause => references.has_any(clause.wording)) { return recorded }
  (masked_before, masked_after) = (before.map(masked), after.map(masked))
  by_words = pairing_of(recorded, before, after)
  if not has_look_alikes(by_words, before, masked_before, after, masked_after) { return recorded }

  // Look-alikes are told apart by where they stand, and then by what they refer to. The first comes
  // first because they may refer to each other.
  by_neighbors = mended(by_words, pairing.pair(masked_before, masked_after), before, after)
  expected = as_renumbered(by_neighbors, before, after)
  by_targets = mended(by_neighbors, pairing.pair(expected, after), before, after)
  changes.of_pairing(by_targets, before, after)
}

// Clauses that differ only in their references' labels read alike once they're masked.
fn masked(clause: Clause) -> Clause {
  Clause { place: clause.place, wording: references.read(clause.wording).around.join("#") }
}

// Whether an earlier clause differs only in its labels from a later one that isn't its partner. If
// none does, there's no need to compare the tenders again.
fn has_look_alikes(
  pairs: Pairing,
  before: [Clause],
  masked_before: [Clause],
  after: [Clause],
  masked_after: [Clause],
) -> Bool {
  var groups = Map<Str, Map<Str, List<Size>>>()
  for j, later in after {
    groups.get_or_insert(masked_after[j].wording, Map()).get_or_insert(later.wording, []).push(j)
  }

  for i, earlier in before {
    for wording, positions in groups.get(masked_before[i].wording) else continue {
      if wording != earlier.wording and positions.any(j => pairs.successors[i] != j) { return true }
    }
  }

  false
}

// The earlier clauses as they'd read with their references brought up to date. One that refers to a
// clause that's gone is masked, and a document that the buyer has left alone stays as it is.
fn as_renumbered(pairs: Pairing, before: [Clause], after: [Clause]) -> List<Clause> {
  renumbered = renumbering_of(pairs, before, after)
  touched = pairing.touched_documents(before, after)
  before.map(clause => {
    if not touched.has(clause.place.document) { return clause }
    wording = renumbered.update(clause) else return masked(clause)
    Clause { place: clause.place, wording }
  })
}

fn pairing_of(made: [Change], before: [Clause], after: [Clause]) -> Pairing {
  destinations = Destinations(made)
  var positions = Map<Place, Size>(), pairs = List<Pair>()
  for j, later in after { positions[later.place] = j }
  for i, Clause { place, .. } in before {
    now = destinations.of(place) else continue
    pairs.push((i, positions[now]))
  }

  Pairing.of(before, after, pairs)
}

fn renumbering_of(pairs: Pairing, before: [Clause], after: [Clause]) -> Renumbering {
  Renumbering(
    before.map(clause => clause.place),
    after.map(clause => clause.place),
    changes.of_pairing(pairs, before, after),
  )
}

// Takes the proposal's renumbered clauses, where that clears a change or only makes moves. All else
// is left alone, even if the proposal differs.
fn mended(current: Pairing, proposal: Pairing, before: [Clause], after: [Clause]) -> Pairing {
  claim result.successors.size == before.size and result.predecessors.size == after.size

  renumbered = renumbering_of(proposal, before, after)
  same = Set.of(
    proposal.all().filter(((i, j)) => renumbered.keeps_targets(:reworded(before[i], after[j])))
  )
  var seen = Set<Pair>(), adopted = List<Pair>(), fallbacks = List<Pair>()
  for first in same {
    if seen.has(first) { continue }
    chain = Chain(first, same, current, proposal)
    seen.add_all(chain.links)

    relabeled = chain.links.filter(((i, j)) => before[i].wording != after[j].wording)
    clears_change = relabeled.any(((i, j)) => {
      current.successors[i].map(now => after[now].wording) != before[i].wording
        or current.predecessors[j].map(was => before[was].wording) != after[j].wording
    })

    // An open chain would otherwise make changes out of references that the buyer forgot to update.
    if clears_change or (chain.is_closed and not relabeled.is_empty()) {
      adopted.append(chain.links.keys())
      fallbacks.append(chain.ends)
    }
  }

  Pairing.of(before, after, adopted + current.all() + fallbacks)
}

// Proposed pairs that have to be taken together, since each takes away a partner from the next. It
// `is_closed` if that leaves no clause over. `ends` are the proposed rewordings of those that it
// does.
type Chain { links: Set<Pair>, ends: List<Pair> = [], is_closed: Bool = true }

// Each link is among the proposal's pairs that count as the `same` wording.
fn Chain.new(first: Pair, same: Set<Pair>, current: Pairing, proposal: Pairing) -> Chain {
  var chain = Chain { links: Set.of([first]) }, waiting: List<Pair> = [first]
  while waiting.pop() is some((i, j)) {
    displaced: [Pair?] = [
      pair_from(proposal, current.predecessors[j]),
      pair_to(proposal, current.successors[i]),
    ]

    for next in displaced {
      if next is some(pair) and same.has(pair) {
        if not chain.links.has(pair) { waiting.push(pair) }
        chain.links.add(pair)
      } else {
        chain.is_closed = false
        if next is some(pair) { chain.ends.push(pair) }
      }
    }
  }

  chain
}

fn pair_from(pairs: Pairing, earlier: Size?) -> Pair? {
  i = try earlier
  (i, try pairs.successors[i])
}

fn pair_to(pairs: Pairing, later: Size?) -> Pair? {
  j = try later
  (try pairs.predecessors[j], j)
}
