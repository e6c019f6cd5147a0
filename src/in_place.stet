// The first exception to identical wording being a move. Wording that passes from under one heading
// to under another isn't a move if both clauses could instead be reworded under their own headings,
// each keeping half its words.
part of pairing

// The position of each clause's heading, in the earlier tender and in the later one.
pub data Headings { earlier: List<Size?>, later: List<Size?> }

pub fn Headings.new(before: [Clause], after: [Clause]) -> Headings {
  Headings { earlier: clauses.headings(before), later: clauses.headings(after) }
}

// Whether the one clause's heading became the other's.
fn Pairing.keeps_heading(self, headings: Headings, i: Size, j: Size) -> Bool {
  headings.earlier.get(i) is some(some(above))
    and headings.later.get(j) is some(some(now_above))
    and @successors.get(above) is some(some(successor))
    and successor == now_above
}

// ## Finding the rewordings

// The pairs to pin for this exception.
fn rewordings_between_headings(
  before: [Clause],
  after: [Clause],
  headings: Headings,
) -> List<Pair> {
  (earlier, later) = (subclauses(headings.earlier), subclauses(headings.later))
  if earlier.is_empty() or later.is_empty() { return [] }

  // The headings are paired by themselves, or one that every lot has would go along with the
  // wording.
  outline = Pairing.of(
    before,
    after,
    pairs_among(before, outline_of(before, earlier), after, outline_of(after, later), pair),
  )

  rewordings = outline.rewordings_beneath(before, earlier, after, later)
  pins = without_moves(rewordings, Set(), before, after)
  if pins.is_empty() { return pins }

  // The clauses that aren't in question may yet show that it's those headings which changed places.
  (losers, gainers) = (Set.of(pins.map(pin => pin.0)), Set.of(pins.map(pin => pin.1)))
  others = pairs_among(
    before,
    positions(before).filter(i => not losers.has(i)),
    after,
    positions(after).filter(j => not gainers.has(j)),
    pair,
  )

  whole = Pairing.of(before, after, pins + others)
  without_moves(pins.filter(((i, j)) => whole.keeps_heading(headings, i, j)), Set(), before, after)
}

// The clauses that could be reworded under the headings that this pairs, and whose old or new
// wording could instead be taken for a move. `earlier` and `later` have each heading's subclauses.
fn Pairing.rewordings_beneath(
  self,
  before: [Clause],
  earlier: Map<Size, List<Size>>,
  after: [Clause],
  later: Map<Size, List<Size>>,
) -> List<Pair> {
  in_both = wordings(before).intersection(wordings(after))
  var found = List<Pair>()
  for heading, was in earlier {
    now = later.get(@successors[heading] else continue) else continue

    // Most headings neither lose nor gain a wording that could have passed to or from another.
    changed = growth(before, was, after, now)
    if not changed.any((wording, more) => more != 0 and in_both.has(wording)) { continue }

    for (i, j) in pairs_among(before, was, after, now, pair_plainly) {
      is_in_question = in_both.has(before[i].wording) or in_both.has(after[j].wording)
      if is_in_question and is_rewording(before[i], after[j]) { found.push((i, j)) }
    }
  }

  found
}

fn Pairing.rewords(self, before: [Clause], after: [Clause], i: Size, j: Size) -> Bool {
  proved require @fits(before.size, after.size)
  claim if result { @has_rewording(before, after, i, j) }

  @successors[i] == j and is_rewording(before[i], after[j])
}

fn is_rewording(earlier: Clause, later: Clause) -> Bool {
  earlier.wording != later.wording and similarity.share_half(earlier, later)
}

// The clauses that are straight under each heading.
fn subclauses(headings: [Size?]) -> Map<Size, List<Size>> {
  var found = Map<Size, List<Size>>()
  for at, heading in headings {
    if heading is some(above) { found.get_or_insert(above, []).push(at) }
  }

  found
}

// The headings, and the documents' titles.
fn outline_of(all: [Clause], under: Map<Size, List<Size>>) -> List<Size> {
  positions(all).filter(at => under.has(at) or all[at].place.is_opening())
}

fn positions(all: [Clause]) -> List<Size> { List.filled_by(all.size, at => at) }

fn wordings(all: [Clause]) -> Set<Str> { Set.of(all.map(clause => clause.wording[..])) }

// How many more of the `later` clauses have each wording than of the `earlier` ones.
fn growth(before: [Clause], earlier: [Size], after: [Clause], later: [Size]) -> Map<Str, Int> {
  var more = Map<Str, Int>()
  for i in earlier { more.get_or_insert(before[i].wording, 0) -= 1 }
  for j in later { more.get_or_insert(after[j].wording, 0) += 1 }
  more
}

// Pairs the `earlier` clauses with the `later` ones, as if there were no others.
fn pairs_among(
  before: [Clause],
  earlier: [Size],
  after: [Clause],
  later: [Size],
  pair_up: fn([Clause], [Clause]) -> Pairing,
) -> List<Pair> {
  var found = List<Pair>()
  for at, successor in pair_up(earlier.map(i => before[i]), later.map(j => after[j])).successors {
    if successor is some(to) { found.push((earlier[at], later[to])) }
  }

  found
}

fn pair_plainly(before: [Clause], after: [Clause]) -> Pairing { pair_around(before, after, []) }
