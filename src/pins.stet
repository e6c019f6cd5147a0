// A pin is a pair that's settled before identical wordings are paired, since its clause still
// stands. The clause may be reworded, or unchanged and only kept from a copy. Both exceptions to
// identical wording work by pins, which `pair` revises until they hold up.
part of pairing

// `current` has the pins to try next, which are those of the `wanted` ones that haven't been
// dropped. `defended` has every pair that an outsider has come between so far.
type Pins {
  wanted: List<Pair>,
  current: List<Pair>,
  defended: Set<Pair> = Set(),
  outsiders: OutsiderSearch = OutsiderSearch {},
}

fn Pins.new(wanted: [Pair]) -> Pins { Pins { wanted, current: wanted } }

// Drops at least one pin, since some heading has become another after all, or some clause has
// really moved.
fn Pins.narrow(
  edit self,
  breach: Breach,
  tried: Pairing,
  before: [Clause],
  after: [Clause],
  headings: Headings,
) {
  proved require tried.fits(before.size, after.size)

  blameless = @current.filter(((i, j)) => {
    not breach.wordings.has(before[i].wording) and not breach.wordings.has(after[j].wording)
  })

  // If no pin is found at fault, they all go. That's safe, since a pin only makes an exception:
  // without any, all identical wording has moved, and every change is still reported.
  fewer = @upheld(blameless, tried, before, after, headings)
  @current = if fewer.size < @current.size { fewer } else { [] }
}

// Pins the clauses that `tried` gives to outsiders, and gives the pins that were dropped another
// chance beside them. Returns false, and leaves the pins alone, if all have been defended before.
fn Pins.widen(
  edit self,
  tried: Pairing,
  before: [Clause],
  after: [Clause],
  headings: Headings,
) -> Bool {
  taken = @outsiders.taken(tried, before, after, headings)
  if taken.all(pin => @defended.has(pin)) { return false }
  @defended.extend(taken)

  // Such a clause may be the end of a chain of rewordings, which then aren't moves either.
  chained = tried.overruled_by(taken, before, after)
    .rewordings_beneath(before, subclauses(headings.earlier), after, subclauses(headings.later))
  proposed = Set.of(taken + @wanted[..] + chained).keys()
  @wanted = @upheld(proposed, tried.overruled_by(proposed, before, after), before, after, headings)
  @current = @wanted
  true
}

// Those of the `proposed` pins that the `pairing` leaves in place, and that hide no real move.
fn Pins.upheld(
  self,
  proposed: [Pair],
  pairing: Pairing,
  before: [Clause],
  after: [Clause],
  headings: Headings,
) -> List<Pair> {
  proved require pairing.fits(before.size, after.size)

  standing = proposed.filter(((i, j)) => {
    pairing.successors[i] == j
      and (pairing.keeps_heading(headings, i, j) or @outsiders.is_in_stayed_document((i, j)))
  })

  defended = standing.filter(pin => @defended.has(pin))
  exempt = pairing.kept_from_outsiders(defended, before, after, headings)
  without_moves(standing, exempt, before, after)
}

fn Pairing.link_pins(edit self, before: [Clause], after: [Clause], pins: [Pair]) {
  proved require @only_has_identical(before, after)
  claim keeps_pairs(old self, self) and @keeps_binaries_apart(before, after)
  claim every i, successor in @successors {
    if successor is some(j) { before[i].wording == after[j].wording or pins.has((i, j)) }
  }

  for (i, j) in pins {
    are_texts = not before[i].is_binary() and not after[j].is_binary()
    if are_texts or share_name(before[i], after[j]) { @link(i, j) }
  }
}

// ## Leaving real moves alone

// The rewordings that would lose one wording and those that would gain it, and how many more
// clauses have it after the amendment.
type Traffic { growth: Int, losing: Set<Pair> = Set(), gaining: Set<Pair> = Set() }

// The rewordings that can't stand, since the clause at the wording's other end has none.
fn Traffic.overruled(self) -> List<Pair> {
  if @gaining.is_empty() and @losing.size + @growth > 0 { return @losing.keys() }
  if @losing.is_empty() and @gaining.size - @growth > 0 { return @gaining.keys() }
  []
}

// A clause that has really moved can't be pinned, so overruling one rewording may overrule
// the next, all along a chain. A wording that's `exempt` overrules none.
fn without_moves(pins: [Pair], exempt: Set<Text>, before: [Clause], after: [Clause]) -> List<Pair> {
  rewordings = pins.filter(((i, j)) => before[i].wording != after[j].wording)
  if rewordings.is_empty() { return pins }
  var traffic = Map<Str, Traffic>()
  for wording, more in growth(before, positions(before), after, positions(after)) {
    traffic[wording] = Traffic { growth: more }
  }

  for (i, j) in rewordings {
    traffic[before[i].wording].losing.add((i, j))
    traffic[after[j].wording].gaining.add((i, j))
  }

  var unsettled = traffic.keys()
  while unsettled.pop() is some(wording) {
    if exempt.has(wording) { continue }
    for (i, j) in traffic[wording].overruled() {
      traffic[before[i].wording].losing.swap_remove((i, j))
      traffic[after[j].wording].gaining.swap_remove((i, j))
      unsettled.append([before[i].wording[..], after[j].wording[..]])
    }
  }

  pins.filter(((i, j)) => {
    before[i].wording == after[j].wording or traffic[before[i].wording].losing.has((i, j))
  })
}
