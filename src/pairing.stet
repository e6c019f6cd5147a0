// Decides which clause of an amended tender is which clause of the one before.
part exceptions, in_place, outsiders, pins

import unicode
import ./clauses { Clause, Place }
import ./similarity

// Clauses are named by their positions, before the amendment and after it. `successors` says what
// each earlier clause became, and `predecessors` what each later clause was.
pub type Pairing { pub readonly successors: List<Size?>, pub readonly predecessors: List<Size?> }
  // No clause is paired with two others.
  claim every i, successor in @successors {
    if successor is some(j) { j < @predecessors.size and @predecessors[j] == i }
  }
  claim every j, predecessor in @predecessors {
    if predecessor is some(i) { i < @successors.size and @successors[i] == j }
  }

// The positions of an earlier clause and a later one.
pub type Pair = (Size, Size)

pub fn pair(before: [Clause], after: [Clause]) -> Pairing {
  claim result.successors.size == before.size and result.predecessors.size == after.size

  // Of two clauses with identical wording, at least one has a partner with that wording, unless the
  // wording has an exception and one of the two is reworded where it stands.
  claim result.moves_identical_wording(before, after, Headings(before, after))

  claim result.keeps_untouched_documents(before, after)
  claim result.keeps_binaries_apart(before, after)
  claim result.has_no_free_namesakes(before, after)

  headings = Headings(before, after)
  var pins = Pins(rewordings_between_headings(before, after, headings))

  // This ends, since `widen` only goes on when it defends a pair that it never has, and in between,
  // each `narrow` leaves fewer pins. With no pins, there's no breach.
  loop {
    tried = pair_around(before, after, pins.current)
    if tried.breach(pins.current, before, after, headings) is some(breach) {
      pins.narrow(breach, tried, before, after, headings)
    } else if not pins.widen(tried, before, after, headings) {
      return tried
    }
  }
}

// Takes the `pins` as given, and pairs the rest.
fn pair_around(before: [Clause], after: [Clause], pins: [Pair]) -> Pairing {
  claim result.fits(before.size, after.size)
  claim result.moves_all_but(pins, before, after)
  claim result.keeps_untouched_documents(before, after)
  claim result.keeps_binaries_apart(before, after)
  claim result.has_no_free_namesakes(before, after)

  var pairing = Pairing.of(before, after, [])
  pairing.link_untouched_documents(before, after)
  pairing.link_pins(before, after, pins)

  // Identical wordings are all paired first, so that a move can't be taken for a rewording.
  before_wordings = before.map(clause => clause.wording)
  after_wordings = after.map(clause => clause.wording)
  pairing.link_unique_keys(before_wordings, after_wordings)
  pairing.link_twin_binaries(before, after)
  pairing.link_twin_holders(before, after)
  pairing.link_lone_twins(before, after)
  guesses = pairing.guess_rewordings(before, after)
  pairing.link_repeated_wordings(before, after, guesses)
  pairing.link_equal_keys(before_wordings, after_wordings)

  pairing.link_retitled_parts(before, after, guesses)
  pairing.link_similar(before, after, guesses)
  pairing.link_changed_binaries(before, after)
  pairing.link_replacements(before, after)
  pairing
}

// Of two `pairs` that share a clause, the first is kept.
pub fn Pairing.of(before: [Clause], after: [Clause], pairs: [Pair]) -> Pairing {
  claim result.fits(before.size, after.size)
  claim if pairs.is_empty() {
    every successor in result.successors { successor is none }
  }

  var pairing = Pairing {
    successors: List.filled_by(before.size, _ => none),
    predecessors: List.filled_by(after.size, _ => none),
  }

  for (i, j) in pairs { pairing.link(i, j) }
  pairing
}

pub fn Pairing.all(self) -> List<Pair> {
  positions = List.filled_by(@successors.size, i => i)
  positions.filter_map(i => @successors[i].map(j => (i, j)))
}

// Whether `now` has every pair that `was` has.
spec fn keeps_pairs(was: Pairing, now: Pairing) -> Bool {
  now.successors.size == was.successors.size
    and now.predecessors.size == was.predecessors.size
    and (every i, successor in was.successors {
      successor is none or now.successors[i] == successor
    })
    and (every j, predecessor in was.predecessors {
      predecessor is none or now.predecessors[j] == predecessor
    })
}

// Whether `now` has only gained pairs, and each of those has equal keys.
spec fn gains_equal_pairs<K: Key + Copy>(
  was: Pairing,
  now: Pairing,
  before_keys: [K],
  after_keys: [K],
) -> Bool {
  keeps_pairs(was, now) and every i, successor in now.successors {
    if successor is some(j) and was.successors[i] is none {
      i < before_keys.size and j < after_keys.size and before_keys[i] == after_keys[j]
    }
  }
}

spec fn Pairing.fits(self, before_size: Int, after_size: Int) -> Bool {
  @successors.size == before_size and @predecessors.size == after_size
}

spec fn Pairing.only_has_identical(self, before: [Clause], after: [Clause]) -> Bool {
  @fits(before.size, after.size) and every i, successor in @successors {
    if successor is some(j) { before[i].wording == after[j].wording }
  }
}

// Whether `now` has only gained pairs, and each of those has identical wording.
spec fn gains_identical(was: Pairing, now: Pairing, before: [Clause], after: [Clause]) -> Bool {
  keeps_pairs(was, now)
    and now.fits(before.size, after.size)
    and every i, successor in now.successors {
      if successor is some(j) and was.successors[i] is none {
        before[i].wording == after[j].wording
      }
    }
}

// Whether either of these clauses has a partner with its own wording.
spec fn Pairing.has_twin(self, before: [Clause], after: [Clause], i: Size, j: Size) -> Bool {
  (@successors[i] is some(k) and after[k].wording == before[i].wording)
    or (@predecessors[j] is some(k) and before[k].wording == after[j].wording)
}

// Whether the document has the same clauses in both tenders, under the same numbers.
pub spec fn is_untouched(document: Str, before: [Clause], after: [Clause]) -> Bool {
  (every clause in before { clause.place.document != document or after.has(clause) })
    and (every clause in after { clause.place.document != document or before.has(clause) })
}

// Whether each clause of such a document is paired with itself.
spec fn Pairing.keeps_untouched_documents(self, before: [Clause], after: [Clause]) -> Bool {
  if not @fits(before.size, after.size) { return false }
  if not clauses.have_own_places(before) or not clauses.have_own_places(after) { return true }
  every i, earlier in before {
    if is_untouched(earlier.place.document, before, after) {
      @successors[i] is some(j) and after[j] == earlier
    }
  }
}

// Whether each file that isn't text is only paired with identical bytes, or under its own name.
spec fn Pairing.keeps_binaries_apart(self, before: [Clause], after: [Clause]) -> Bool {
  @fits(before.size, after.size) and every i, successor in @successors {
    if successor is some(j) and (before[i].is_binary() or after[j].is_binary()) {
      before[i].wording == after[j].wording or before[i].place.document == after[j].place.document
    }
  }
}

// Whether, of any two such files with the same name, at least one has a partner.
spec fn Pairing.has_no_free_namesakes(self, before: [Clause], after: [Clause]) -> Bool {
  @fits(before.size, after.size) and every i, earlier in before {
    every j, later in after {
      if @successors[i] is none
          and @predecessors[j] is none
          and earlier.is_binary()
          and later.is_binary() {
        earlier.place.document != later.place.document
      }
    }
  }
}

// Pairs two clauses, unless either has a partner already.
fn Pairing.link(edit self, i: Size, j: Size) {
  if @successors[i] is none and @predecessors[j] is none {
    @successors[i] = j
    @predecessors[j] = i
  }
}

// Pairs the free clauses whose keys are equal, in order.
fn Pairing.link_equal_keys<K: Key + Copy>(edit self, before_keys: [K], after_keys: [K]) {
  proved require @fits(before_keys.size, after_keys.size)
  claim gains_equal_pairs(old self, self, before_keys, after_keys)
  claim every i, earlier in before_keys {
    every j, later in after_keys {
      if @successors[i] is none and @predecessors[j] is none { earlier != later }
    }
  }

  var waiting = Map<K, List<Size>>()
  for j, key in reverse after_keys {
    invariant lists_free_keys(waiting, @predecessors, after_keys, j)

    if @predecessors[j] is none { waiting.get_or_insert(key, []).push(j) }
  }

  for i, key in before_keys {
    invariant gains_equal_pairs(old self, self, before_keys, after_keys)
    invariant lists_free_keys(waiting, @predecessors, after_keys, 0)
    invariant every done in 0..i {
      if @successors[done] is none and waiting.get(before_keys[done]) is some(left) {
        left.is_empty()
      }
    }

    if @successors[i] is not none { continue }
    edit candidates = waiting.get(key) else continue
    if candidates.pop() is some(j) { @link(i, j) }
  }
}

// Whether `waiting` has just the free positions from `start` on, each under its key, highest first.
spec fn lists_free_keys<K: Key + Copy>(
  waiting: Map<K, List<Size>>,
  partners: [Size?],
  keys: [K],
  start: Int,
) -> Bool {
  partners.size == keys.size
    and (every j in max(start, 0)..keys.size {
      if partners[j] is none { waiting.get(keys[j]) is some(listed) and listed.has(j) }
    })
    and (every key, listed in waiting {
      every at, j in listed {
        start <= j < keys.size
          and keys[j] == key
          and partners[j] is none
          and every other in 0..at { listed[other] > j }
      }
    })
}

// Pairs the free clauses that have a key which no other free clause has.
fn Pairing.link_unique_keys<K: Key + Copy>(edit self, before_keys: [K], after_keys: [K]) {
  claim gains_equal_pairs(old self, self, before_keys, after_keys)

  in_before = free_by_key(@successors, before_keys)
  for key, later in free_by_key(@predecessors, after_keys) {
    if later is [j] and in_before.get(key) is some([i]) { @link(i, j) }
  }
}

fn free_by_key<K: Key + Copy>(partners: [Size?], keys: [K]) -> Map<K, List<Size>> {
  claim are_grouped(result, keys)

  var groups = Map<K, List<Size>>()
  for at, key in keys {
    invariant are_grouped(groups, keys)

    if partners[at] is none { groups.get_or_insert(key, []).push(at) }
  }

  groups
}

spec fn are_grouped<K: Key + Copy>(groups: Map<K, List<Size>>, keys: [K]) -> Bool {
  every key, positions in groups {
    every at in positions { at < keys.size and keys[at] == key }
  }
}

fn free_positions(partners: [Size?]) -> List<Size> {
  var positions = List<Size>()
  for at, partner in partners {
    if partner is none { positions.push(at) }
  }

  positions
}

// ## Documents that the buyer has left alone

type Side = before | after

// Only clauses of an untouched document have an identity that the other side's can match.
type Identity = untouched(Clause) | unknown(Side)

fn Pairing.link_untouched_documents(edit self, before: [Clause], after: [Clause]) {
  proved require @fits(before.size, after.size)
  proved require every successor in @successors { successor is none }
  claim @only_has_identical(before, after) and @keeps_untouched_documents(before, after)

  touched = touched_documents(before, after)
  @link_equal_keys(identities(before, :before, touched), identities(after, :after, touched))
}

pub fn touched_documents(before: [Clause], after: [Clause]) -> Set<Text> {
  documents_with_others(before, after).union(documents_with_others(after, before))
}

// The documents that have a clause which isn't among the `known` ones.
fn documents_with_others(all: [Clause], known: [Clause]) -> Set<Text> {
  claim every name in result {
    any clause in all { clause.place.document == name and not known.has(clause) }
  }

  known_set = Set.of(known)
  var names = Set<Text>()
  for clause in all {
    if not names.has(clause.place.document) and not known_set.has(clause) {
      names.add(clause.place.document)
    }
  }

  names
}

fn identities(all: [Clause], side: Side, touched: Set<Text>) -> List<Identity> {
  all.map(clause => if touched.has(clause.place.document) {
    :unknown(side)
  } else {
    :untouched(clause)
  })
}

// ## Telling look-alikes apart

// The nearest paired clauses above and below a clause, by their positions before the amendment.
type Neighbors { above: Size? = none, below: Size? = none }

// What two clauses with the same wording have in common, from the strongest evidence to the
// weakest. Neighbors count for more than a number, since renumbering can give one "General" the
// number that another had.
table Evidence           | by_above: Bool | by_below: Bool | within: Reach {
  neighbors_and_place    | true           | true           | :place
  neighbors_and_document | true           | true           | :document
  neighbors              | true           | true           | :tender
  above_and_place        | true           | false          | :place
  above_and_document     | true           | false          | :document
  clause_above           | true           | false          | :tender
  below_and_place        | false          | true           | :place
  below_and_document     | false          | true           | :document
  clause_below           | false          | true           | :tender
  place                  | false          | false          | :place
  document               | false          | false          | :document
}

type Reach = place | document | tender

fn Reach.around(self, place: Place) -> Place? {
  match self {
    :place => place
    :document => Place.opening(place.document)
    :tender => none
  }
}

// A wording that's repeated elsewhere may be the only one between its neighbors, as a heading that
// every lot has. It's then a neighbor for the look-alikes beneath it.
fn Pairing.link_lone_twins(edit self, before: [Clause], after: [Clause]) {
  proved require @fits(before.size, after.size)
  claim gains_identical(old self, self, before, after)

  (around_before, around_after) = @neighbors_in_documents(before, after)
  for evidence in [Evidence.neighbors_and_document, Evidence.neighbors] {
    @link_unique_keys(evidence.keys(before, around_before), evidence.keys(after, around_after))
  }
}

fn Pairing.link_repeated_wordings(edit self, before: [Clause], after: [Clause], guesses: [Pair]) {
  proved require @fits(before.size, after.size)
  claim gains_identical(old self, self, before, after)

  (around_before, around_after) = @assuming(guesses).neighbors_in_documents(before, after)
  for evidence in Evidence.all {
    @link_equal_keys(evidence.keys(before, around_before), evidence.keys(after, around_after))
  }
}

fn Evidence.keys(self, all: [Clause], around: [Neighbors]) -> List<(Text, Neighbors, Place?)> {
  claim result.size == all.size and every at, key in result { key.0 == all[at].wording }

  List.filled_by(all.size, at => {
    neighbors = Neighbors {
      above: if @by_above { around[at].above } else { none },
      below: if @by_below { around[at].below } else { none },
    }

    (all[at].wording, neighbors, @within.around(all[at].place))
  })
}

// A heading that's reworded still shows which look-alike is beneath it. But it can't be paired
// before they are, or it might take a reworded one from its twin. So it's only guessed at.
fn Pairing.guess_rewordings(self, before: [Clause], after: [Clause]) -> List<Pair> {
  (earlier, later) = (free_positions(@successors), free_positions(@predecessors))
  old_wordings = Set.of(earlier.map(i => before[i].wording))
  new_wordings = Set.of(later.map(j => after[j].wording))
  found = @alike(
    before,
    earlier.filter(i => not new_wordings.has(before[i].wording)),
    after,
    later.filter(j => not old_wordings.has(after[j].wording)),
  )

  // A wrong guess would mislead, so none is made where a document offers a choice.
  of_earlier = found.group_by(((i, j)) => (i, after[j].place.document))
  of_later = found.group_by(((i, j)) => (before[i].place.document, j))
  found.filter(((i, j)) => {
    of_earlier[(i, after[j].place.document)].size == 1
      and of_later[(before[i].place.document, j)].size == 1
  })
}

fn Pairing.assuming(self, guesses: [Pair]) -> Pairing {
  var assumed = copy self
  for (i, j) in guesses { assumed.link(i, j) }
  assumed
}

// Returns the neighbors of each earlier clause, and those of each later one.
fn Pairing.neighbors(self) -> (List<Neighbors>, List<Neighbors>) {
  (nearest(@paired_positions(), _ => true), nearest(@predecessors, _ => true))
}

// The same, from each clause's own document. Documents come in order of name, so renaming one gives
// the others new neighbors, and their titles or boilerplate would be taken for each other's.
fn Pairing.neighbors_in_documents(
  self,
  before: [Clause],
  after: [Clause],
) -> (List<Neighbors>, List<Neighbors>) {
  (nearest_at_home(before, @paired_positions()), nearest_at_home(after, @predecessors))
}

// Only a part's heading looks outside its part, or a new part's boilerplate would have the same
// neighbors as that of the part above.
fn nearest_at_home(all: [Clause], marks: [Size?]) -> List<Neighbors> {
  in_document = nearest(marks, at => all[at - 1].place.document == all[at].place.document)
  in_part = nearest(marks, at => all[at - 1].place.is_beside(all[at].place))
  List.filled_by(all.size, at => if all[at].place.is_part() {
    in_document[at]
  } else {
    in_part[at]
  })
}

fn Pairing.paired_positions(self) -> List<Size?> {
  List.filled_by(@successors.size, i => @successors[i].map(_ => i))
}

// `is_joined` says whether to look from a position to the one above it, and back.
fn nearest(marks: [Size?], is_joined: fn(Size) -> Bool) -> List<Neighbors> {
  var found = List.filled(marks.size, Neighbors {})
  for at in 1..marks.size {
    if is_joined(at) { found[at].above = marks[at - 1] else found[at - 1].above }
  }

  for at in reverse 1..marks.size {
    if is_joined(at) { found[at - 1].below = marks[at] else found[at].below }
  }

  found
}

// ## Headings that are known by the clauses beneath them

// The positions of a clause's part, and of its heading if that has no wording.
type Holders { part: Size?, bare_heading: Size? }

fn holders_of(all: [Clause]) -> List<Holders> {
  var found = List<Holders>()
  for heading in clauses.headings(all) {
    found.push(match heading {
      none => Holders { part: none, bare_heading: none }
      some(at) if all[at].place.is_part() => Holders { part: at, bare_heading: none }
      some(at) => Holders {
        part: found[at].part,
        bare_heading: if all[at].wording.is_empty() { at } else { none },
      }
    })
  }

  found
}

fn Pairing.has_free_holder(self, before: [Clause]) -> Bool {
  free_positions(@successors).any(i => before[i].place.is_part() or before[i].wording.is_empty())
}

// The earlier and later holders that have some of the same clauses, those with the most first.
fn Pairing.shared_holders(self, before: [Clause], after: [Clause]) -> List<Pair> {
  (earlier, later) = (holders_of(before), holders_of(after))
  var shared = Map<Pair, Int>()
  for i, successor in @successors {
    (was, now) = (earlier[i], later[successor else continue])
    for holders in [(was.part, now.part), (was.bare_heading, now.bare_heading)] {
      if holders is (some(from), some(to)) { shared.increment((from, to)) }
    }
  }

  shared.keys().sorted_by(((i, j)) => (-shared[(i, j)], before[i].place != after[j].place))
}

// "Lot 2" and "Lot 3" read alike. If a new lot comes between, they also have the same neighbors.
fn Pairing.link_twin_holders(edit self, before: [Clause], after: [Clause]) {
  proved require @fits(before.size, after.size)
  claim gains_identical(old self, self, before, after)

  if not @has_free_holder(before) { return }
  for (i, j) in @assuming(@guess_rewordings(before, after)).shared_holders(before, after) {
    if before[i].wording == after[j].wording { @link(i, j) }
  }
}

// A part that's retitled where it stands mustn't be taken for a new one that has its letter.
fn Pairing.link_retitled_parts(edit self, before: [Clause], after: [Clause], guesses: [Pair]) {
  proved require @keeps_binaries_apart(before, after)
  claim keeps_pairs(old self, self) and @keeps_binaries_apart(before, after)

  if not @has_free_holder(before) { return }
  assumed = @assuming(guesses)
  (around_before, around_after) = assumed.neighbors()
  for (i, j) in assumed.shared_holders(before, after) {
    are_parts = before[i].place.is_part() and after[j].place.is_part()
    if are_parts and around_before[i] == around_after[j] { @link(i, j) }
  }
}

// ## Files that aren't text

// A part of a key that keeps it from matching the other side's, unless both clauses are binaries.
fn unless_binary(clause: Clause, side: Side) -> Side? {
  if clause.is_binary() { none } else { side }
}

// Among files with the same bytes, one that's still there under its name hasn't moved, and a name
// that has gone is the likeliest source of one that's new.
fn Pairing.link_twin_binaries(edit self, before: [Clause], after: [Clause]) {
  proved require @fits(before.size, after.size)
  claim gains_identical(old self, self, before, after)

  kept_names = document_names(before).intersection(document_names(after))
  @link_equal_keys(twin_keys(before, :before, kept_names), twin_keys(after, :after, kept_names))
}

fn document_names(all: [Clause]) -> Set<Text> { Set.of(all.map(clause => clause.place.document)) }

fn twin_keys(all: [Clause], side: Side, kept_names: Set<Text>) -> List<(Text, Text?, Side?)> {
  all.map(clause => {
    name: Text? = if kept_names.has(clause.place.document) { clause.place.document } else { none }
    (clause.wording, name, unless_binary(clause, side))
  })
}

fn Pairing.link_changed_binaries(edit self, before: [Clause], after: [Clause]) {
  proved require @keeps_binaries_apart(before, after)
  claim keeps_pairs(old self, self) and @keeps_binaries_apart(before, after)
  claim @has_no_free_namesakes(before, after)

  @link_equal_keys(
    before.map(clause => (clause.place.document, unless_binary(clause, :before))),
    after.map(clause => (clause.place.document, unless_binary(clause, :after))),
  )
}

// ## Recognizing a clause in new words

fn Pairing.link_similar(edit self, before: [Clause], after: [Clause], guesses: [Pair]) {
  proved require @keeps_binaries_apart(before, after)
  claim keeps_pairs(old self, self) and @keeps_binaries_apart(before, after)

  (earlier, later) = (free_positions(@successors), free_positions(@predecessors))
  for (i, j) in @assuming(guesses).alike(before, earlier, after, later) { @link(i, j) }
}

// Which of the `earlier` clauses are like which of the `later` ones, the likeliest first.
fn Pairing.alike(
  self,
  before: [Clause],
  earlier: [Size],
  after: [Clause],
  later: [Size],
) -> List<Pair> {
  claim every (i, j) in result { not before[i].is_binary() and not after[j].is_binary() }

  (around_before, around_after) = @neighbors_in_documents(before, after)
  searched = Set.of(later)
  by_place = Map.of(later, j => (after[j].place, j))

  // A clause is expected as far below its neighbor as it was, or else at its old number.
  sought = earlier.map(i => {
    var hints = List<Size>()
    if around_before[i].above is some(above) and @successors[above] is some(now_above) {
      j = now_above + i - above
      if searched.has(j) and around_after[j].above == above { hints.push(j) }
    }

    if by_place.get(before[i].place) is some(j) { hints.push(j) }
    similarity.Sought { position: i, hints }
  })

  // A binary's wording says nothing of what's in it, and is much like any other's.
  found = similarity.alike(before, sought, after, later)
    .filter(((i, j)) => not is_entry_in(before[i], after[j]))
    .filter(((i, j)) => not before[i].is_binary() and not after[j].is_binary())
  near_first(found, (i, j) => match around_before[i].above {
    some(above) => around_after[j].above == above
    none => around_after[j].above is none and before[i].place.document == after[j].place.document
  })
}

// An older history has each entry in the contents as a clause, which is now part of the opening
// text, number and all. If it were reworded into that text, its row would cover the whole document.
fn is_entry_in(earlier: Clause, later: Clause) -> Bool {
  if earlier.place.is_opening() or not later.place.is_opening() { return false }
  word = unicode.split_prefix_where(earlier.wording, unicode.is_letter).0
  ["", "."].any(dot => later.wording.contains(" {earlier.place.name()}{dot} {word}"))
}

// Two dates or prices that both change may each share more words with the other's. So a pair that's
// far apart comes last if both of its clauses could be paired where they stand.
fn near_first(found: [Pair], is_near: fn(Size, Size) -> Bool) -> List<Pair> {
  near = found.filter(((i, j)) => is_near(i, j))
  (earlier, later) = (Set.of(near.map(((i, _)) => i)), Set.of(near.map(((_, j)) => j)))
  found.sorted_by(((i, j)) => earlier.has(i) and later.has(j) and not is_near(i, j))
}

// A clause that was rewritten outright is known by standing between the same two neighbors, if it
// has kept its number or nothing else of its kind stands there.
fn Pairing.link_replacements(edit self, before: [Clause], after: [Clause]) {
  proved require @keeps_binaries_apart(before, after)
  claim keeps_pairs(old self, self) and @keeps_binaries_apart(before, after)

  (around_before, around_after) = @neighbors()
  @link_unique_keys(
    List.filled_by(before.size, i => (around_before[i], before[i].place)),
    List.filled_by(after.size, j => (around_after[j], after[j].place)),
  )
  @link_unique_keys(
    List.filled_by(before.size, i => (around_before[i], kind_of(before[i].place))),
    List.filled_by(after.size, j => (around_after[j], kind_of(after[j].place))),
  )
}

fn kind_of(place: Place) -> (Text, Bool, Bool) { (place.document, place.is_part(), place.is_above) }
