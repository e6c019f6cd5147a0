// Decides which clause of an amended tender is which clause of the one before.
import ./clauses { Clause }
import ./similarity

// Clauses are named by their positions, before the amendment and after it. `successors` says what
// each earlier clause became, and `predecessors` what each later clause was.
pub type Pairing { pub readonly successors: List<Size?>, pub readonly predecessors: List<Size?> }
  // No clause is paired with two others.
  claim every i, successor in @successors {
    if successor is some(j) { j < @predecessors.size and @predecessors[j] == i }
  }
  claim every j, predecessor in @predecessors {
    if predecessor is some(i) { i < @successors.size and @successors[i] == j }
  }

pub fn pair(before: [Clause], after: [Clause]) -> Pairing {
  var pairing = Pairing {
    successors: List.filled_by(before.size, _ => none),
    predecessors: List.filled_by(after.size, _ => none),
  }

  // Identical wordings are all paired first, so that a move can't be taken for a rewording.
  before_wordings = before.map(clause => clause.wording)
  after_wordings = after.map(clause => clause.wording)
  pairing.link_unique_keys(before_wordings, after_wordings)
  pairing.link_repeated_wordings(before, after)
  pairing.link_equal_keys(before_wordings, after_wordings)

  pairing.link_similar(before, after)
  pairing.link_replacements(before, after)
  pairing
}

// Pairs two clauses, unless either has a partner already.
fn Pairing.link(edit self, i: Size, j: Size) {
  if @successors[i] is none and @predecessors[j] is none {
    @successors[i] = j
    @predecessors[j] = i
  }
}

// Pairs the free clauses whose keys are equal, in order.
fn Pairing.link_equal_keys<K: Key + Copy>(edit self, before_keys: [K], after_keys: [K]) {
  var waiting = Map<K, List<Size>>()
  for j, key in reverse after_keys {
    if @predecessors[j] is none { waiting.get_or_insert(key, []).push(j) }
  }

  for i, key in before_keys {
    if @successors[i] is not none { continue }
    edit candidates = waiting.get(key) else continue
    if candidates.pop() is some(j) { @link(i, j) }
  }
}

// Pairs the free clauses that have a key which no other free clause has.
fn Pairing.link_unique_keys<K: Key + Copy>(edit self, before_keys: [K], after_keys: [K]) {
  in_before = free_positions(@successors).group_by(i => before_keys[i])
  for key, later in free_positions(@predecessors).group_by(j => after_keys[j]) {
    if later is [j] and in_before.get(key) is some([i]) { @link(i, j) }
  }
}

fn free_positions(partners: [Size?]) -> List<Size> {
  var positions = List<Size>()
  for at, partner in partners {
    if partner is none { positions.push(at) }
  }

  positions
}

// ## Telling look-alikes apart

// The nearest paired clauses above and below a clause, by their positions before the amendment.
type Neighbors { above: Size? = none, below: Size? = none }

// What two clauses with the same wording have in common, from the strongest evidence to the
// weakest. Neighbors count for more than a number, since renumbering can give one "General" the
// number that another had.
table Evidence        | by_above: Bool | by_below: Bool | by_place: Bool {
  neighbors_and_place | true           | true           | true
  neighbors           | true           | true           | false
  clause_above        | true           | false          | false
  clause_below        | false          | true           | false
  place               | false          | false          | true
}

fn Pairing.link_repeated_wordings(edit self, before: [Clause], after: [Clause]) {
  (around_before, around_after) = @neighbors()
  for evidence in Evidence.all {
    @link_equal_keys(evidence.keys(before, around_before), evidence.keys(after, around_after))
  }
}

fn Evidence.keys(
  self,
  all: [Clause],
  around: [Neighbors],
) -> List<(Text, Neighbors, clauses.Place?)> {
  List.filled_by(all.size, at => {
    neighbors = Neighbors {
      above: if @by_above { around[at].above } else { none },
      below: if @by_below { around[at].below } else { none },
    }

    (all[at].wording, neighbors, if @by_place { all[at].place } else { none })
  })
}

// Returns the neighbors of each earlier clause, and those of each later one.
fn Pairing.neighbors(self) -> (List<Neighbors>, List<Neighbors>) {
  paired: List<Size?> = List.filled_by(@successors.size, i => @successors[i].map(_ => i))
  (nearest(paired), nearest(@predecessors))
}

fn nearest(marks: [Size?]) -> List<Neighbors> {
  var found = List.filled(marks.size, Neighbors {})
  for at in 1..marks.size { found[at].above = marks[at - 1] else found[at - 1].above }
  for at in reverse 1..marks.size { found[at - 1].below = marks[at] else found[at].below }
  found
}

// ## Recognizing a clause in new words

fn Pairing.link_similar(edit self, before: [Clause], after: [Clause]) {
  (around_before, around_after) = @neighbors()
  later = free_positions(@predecessors)
  by_neighbor = later.group_by(j => around_after[j].above)
  by_place = Map.of(later, j => (after[j].place, j))

  // A clause is expected as far below its neighbor as it was, or else at its old number.
  sought = free_positions(@successors).map(i => {
    var hints = List<Size>()
    if around_before[i].above is some(above)
        and by_neighbor.get(above)?.get(i - above - 1) is some(j) {
      hints.push(j)
    }

    if by_place.get(before[i].place) is some(j) { hints.push(j) }
    similarity.Sought { position: i, hints }
  })

  for (i, j) in similarity.alike(before, sought, after, later) { @link(i, j) }
}

// A clause that was rewritten outright is known by standing between the same two neighbors, if it
// has kept its number or nothing else stands there.
fn Pairing.link_replacements(edit self, before: [Clause], after: [Clause]) {
  (around_before, around_after) = @neighbors()
  @link_unique_keys(
    List.filled_by(before.size, i => (around_before[i], before[i].place)),
    List.filled_by(after.size, j => (around_after[j], after[j].place)),
  )
  @link_unique_keys(
    List.filled_by(before.size, i => (around_before[i], before[i].place.document)),
    List.filled_by(after.size, j => (around_after[j], after[j].place.document)),
  )
}
