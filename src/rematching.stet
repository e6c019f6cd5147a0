// A recorded comparison goes by the words as they're written. So once "See clause 2" has become
// "See clause 3", it may have been taken for the clause that used to say that, or not been
// recognized at all. This pairs such clauses again.
import ./changes { Change }
import ./clauses { Clause, Place }
import ./pairing { Guess, Pairing }
import ./references
import ./renumbering { Renumbering }

// Returns the `recorded` changes, with each renumbered clause as a rewording of itself.
pub fn rematch(before: [Clause], after: [Clause], recorded: [Change]) -> List<Change> {
  if not recorded.any(change => wordings_in(change).any(references.has_any)) { return recorded }
  (masked_before, masked_after) = (before.map(masked), after.map(masked))
  if not has_look_alikes(recorded, masked_before, masked_after) { return recorded }

  by_words = pairing_of(recorded, before, after)
  by_neighbors = mended(by_words, pairing.pair(masked_before, masked_after), before, after)
  changes.of_pairing(by_neighbors, before, after)
}

// The wordings that a change loses and gains.
fn wordings_in(change: Change) -> List<Str> {
  match change {
    :moved(_, _) => []
    :reworded(earlier, later) => [earlier.wording, later.wording]
    :added(clause) | :removed(clause) => [clause.wording]
  }
}

// Clauses that differ only in their references' labels read alike once they're masked.
fn masked(clause: Clause) -> Clause {
  Clause { place: clause.place, wording: mask(clause.wording) }
}

fn mask(wording: Str) -> Text { references.read(wording).around.join("#") }

// Whether a changed clause with references reads like any of the masked ones but its own partner.
// If none does, there's no need to compare the tenders again.
fn has_look_alikes(recorded: [Change], before: [Clause], after: [Clause]) -> Bool {
  (earlier, later) = (count_wordings(before), count_wordings(after))
  recorded.any(change => {
    masks = wordings_in(change).filter(references.has_any).map(mask)
    masks.any(one => {
      earlier.get(one) is some(was)
        and later.get(one) is some(now)
        and was + now > masks.count(other => other == one)
    })
  })
}

fn count_wordings(all: [Clause]) -> Map<Str, Int> {
  var counts = Map<Str, Int>()
  for clause in all { counts.increment(clause.wording) }
  counts
}

fn pairing_of(made: [Change], before: [Clause], after: [Clause]) -> Pairing {
  targets = Map.of(made, change => (change.source(), change.target()))
  var positions = Map<Place, Size>(), pairs = List<Guess>()
  for j, later in after { positions[later.place] = j }
  for i, Clause { place, .. } in before {
    now = if targets.get(place) is some(target) { target else continue } else { place }
    pairs.push((i, positions[now]))
  }

  Pairing.of(before, after, pairs)
}

fn renumbering_of(pairs: Pairing, before: [Clause], after: [Clause]) -> Renumbering {
  Renumbering(
    before.map(clause => clause.place),
    after.map(clause => clause.place),
    changes.of_pairing(pairs, before, after),
  )
}

// Takes from the proposal each renumbered clause that `current` reports as changed, and then the
// clauses whose partners that takes away. All else is left alone, even if the proposal differs.
fn mended(current: Pairing, proposal: Pairing, before: [Clause], after: [Clause]) -> Pairing {
  claim result.successors.size == before.size and result.predecessors.size == after.size

  renumbered = renumbering_of(proposal, before, after)
  var waiting = proposal.all().filter(((i, j)) => {
    is_lost = current.successors[i].map(now => after[now].wording) != before[i].wording
    is_gained = current.predecessors[j].map(was => before[was].wording) != after[j].wording
    (is_lost or is_gained)
      and before[i].wording != after[j].wording
      and renumbered.explains(:reworded(before[i], after[j]))
  })

  var adopted = Set<Guess>(), fallbacks = List<Guess>()
  while waiting.pop() is some((i, j)) {
    if adopted.has((i, j)) { continue }
    if not renumbered.explains(:reworded(before[i], after[j])) {
      fallbacks.push((i, j))
      continue
    }

    adopted.add((i, j))
    if current.predecessors[j] is some(was) and proposal.successors[was] is some(now) {
      waiting.push((was, now))
    }

    if current.successors[i] is some(now) and proposal.predecessors[now] is some(was) {
      waiting.push((was, now))
    }
  }

  Pairing.of(before, after, adopted.keys() + current.all() + fallbacks)
}
