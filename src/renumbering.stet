// Tells a reference that has followed its clause to a new number from one that now names another.
import ./changes { Change, Destinations }
import ./clauses { Clause, Place }
import ./numbering
import ./references { Label, Name }

// What one amendment did to the names that a reference can use.
pub type Renumbering { before: Directory, after: Directory, new_names: Map<Place, Place> }

// `before` and `after` are the outlines on either side of the changes.
pub fn Renumbering.new(before: [Place], after: [Place], made: [Change]) -> Renumbering {
  Renumbering {
    before: directory_of(before),
    after: directory_of(after),
    new_names: new_names(before, made),
  }
}

// Whether the change is a rewording that does nothing but renumber references.
pub fn Renumbering.explains(self, change: Change) -> Bool {
  claim if result { is_only_in_labels(change) }

  @keeps_targets(change) and change is :reworded(earlier, later) and @keeps_ranges(earlier, later)
}

// The same, though a range may now hold other clauses between its ends.
pub fn Renumbering.keeps_targets(self, change: Change) -> Bool {
  claim if result { is_only_in_labels(change) }

  :reworded(earlier, later) = change else return false
  (was, now) = (references.read(earlier.wording), references.read(later.wording))
  if was.around != now.around { return false }

  for at, label in was.labels {
    name = now.labels[at].name
    if name != label.name and not @follows(label.name, earlier.place, name, later.place) {
      return false
    }
  }

  true
}

// Whether the change is a rewording that leaves all but its references' labels as they were.
pub spec fn is_only_in_labels(change: Change) -> Bool {
  change is :reworded(earlier, later)
    and references.read(earlier.wording).around == references.read(later.wording).around
}

// Whether what `was` named, in the clause at `from`, is what `now` names in the clause at `to`.
fn Renumbering.follows(self, was: Name, from: Place, now: Name, to: Place) -> Bool {
  later_searches = searches(now, to)
  for at, search in searches(was, from) {
    earlier = @before.named.get(search) else continue
    later = @after.named.get(later_searches[at]) else continue

    // If a clause that had the old name and another that has the new one are both left over, the
    // reference may have been turned from the one to the other.
    followed = earlier.count(place => @new_names.get(place) is some(name) and later.has(name))
    return followed >= min(earlier.size, later.size)
  }

  false
}

// Whether each range that's written anew holds the clauses that it did. The two wordings differ
// only in their labels.
fn Renumbering.keeps_ranges(self, earlier: Clause, later: Clause) -> Bool {
  was = references.read(earlier.wording).labels
  if was.all(label => label.last is none) { return true }

  for at, now in references.read(later.wording).labels {
    if now != was[at] and not @holds_same(was[at], earlier.place, now, later.place) { return false }
  }

  true
}

// The nearest part or document that had both old ends and has both new ones decides. What has no
// ends in either tender isn't a range, as in "send notice under clause 2 to 50 residents".
fn Renumbering.holds_same(self, was: Label, from: Place, now: Label, to: Place) -> Bool {
  old_last = was.last else return true
  new_last = now.last else return false
  later_searches = searches(now.name, to)
  var is_range = false
  for at, search in searches(was.name, from) {
    (earlier, later) =
      (@before.ranges(search, old_last), @after.ranges(later_searches[at], new_last))
    if not earlier.is_empty() or not later.is_empty() { is_range = true }
    if earlier.is_empty() or later.is_empty() { continue }

    followed = earlier.count(held => later.any(holds => @renames(held, holds)))
    return followed >= min(earlier.size, later.size)
  }

  not is_range
}

fn Renumbering.renames(self, held: Set<Place>, holds: Set<Place>) -> Bool {
  held.size == holds.size and Set.of(held.filter_map(place => copy @new_names.get(place))) == holds
}

// The clause's wording, with each reference following the nearest clause that it could mean.
// Returns none if one of those has no new name.
pub fn Renumbering.update(self, clause: Clause) -> Text? {
  cited = references.read(clause.wording)
  var wording = "{cited.around[0]}"
  for at, label in cited.labels {
    name = try @new_name(label.name, clause.place)
    wording.add("{Label { ..label, name }.written()}{cited.around[at + 1]}")
  }

  wording
}

// A name that no clause had, such as that of a section of an Act, stays as it is.
fn Renumbering.new_name(self, name: Name, from: Place) -> Name? {
  for search in searches(name, from) {
    for place in @before.named.get(search) else continue {
      return @new_names.get(place).map(now => Name { part: now.part, number: now.number })
    }
  }

  name
}

// ## What a reference may mean

// A number in one document and part, or in any where that's none. A part's own number is empty.
type Search { document: Text?, part: Text?, number: Text }

// `named` has an outline's clauses and parts, and its sections that have no heading. `extents` has
// the positions in `places` of each one and all that's beneath it.
type Directory { named: Map<Search, Set<Place>>, places: List<Place>, extents: Map<Place, Extent> }

type Extent { start: Size, end: Size }

// Where to look for a name that's in the clause at `from`, nearest first.
fn searches(name: Name, from: Place) -> List<Search> {
  nearest = Search { document: from.document, part: name.part, number: name.number }
  if not name.part.is_empty() { return [nearest, Search { ..nearest, document: none }] }
  [
    Search { ..nearest, part: from.part },
    nearest,
    Search { ..nearest, part: none },
    Search { ..nearest, document: none },
    Search { ..nearest, document: none, part: none },
  ]
}

fn directory_of(outline: [Place]) -> Directory {
  places = outline.filter(place => not place.is_above and not place.is_opening())
  var extents = Map<Place, Extent>()
  for at, place in places { extents[place] = Extent { start: at, end: at + 1 } }
  for at, place in places {
    for section in citable_sections(place) {
      edit extent = extents.get_or_insert(section, Extent { start: at, end: at })
      if extent.end == at { extent.end += 1 }
    }
  }

  var named = Map<Search, Set<Place>>()
  for place, _ in extents {
    for document in [some(place.document), none] {
      for part in [some(place.part), none] {
        named.get_or_insert(Search { document, part, number: place.number }, Set()).add(place)
      }
    }
  }

  Directory { named, places, extents }
}

// What the range holds, in each part or document that has both its ends.
fn Directory.ranges(self, of_first: Search, last: Name) -> List<Set<Place>> {
  firsts = @named.get(of_first) else return []
  firsts.filter_map(first => {
    part = if first.is_part() { last.part } else { first.part }
    @between(first, Place { ..first, part, number: last.number })
  })
}

// A clause that's deeper than both ends only stands for its section, which may have no heading.
fn Directory.between(self, first: Place, last: Place) -> Set<Place>? {
  (start, end) = (@extents[first].start, (try @extents.get(last)).end)
  if end <= start { return none }
  if first.is_part() {
    return Set.of(@places[start..end].filter(place => place.is_part()))
  }

  depth = max(numbering.depth(first.number), numbering.depth(last.number))
  var held = Set<Place>()
  for place in @places[start..end] {
    if numbering.depth(place.number) <= depth {
      held.add(place)
      continue
    }

    section = citable_sections(place).first_where(above => numbering.depth(above.number) <= depth)
      else continue
    heading = Place { ..section, number: numbering.zero_heading(section.number) }
    if not held.has(heading) { held.add(section) }
  }

  held
}

// The sections that a reference can name for holding this clause, nearest first. Unlike a row, it
// can only say 3.0 if a clause has that number, and it never means an unnumbered heading.
fn citable_sections(place: Place) -> List<Place> {
  if place.is_above { return [] }
  var numbers = numbering.sections_above(place.number)
  numbers.reverse()
  numbers.map(number => Place { ..place, number, occurrence: 1 })
}

// A section with no heading left goes with its remaining clauses, if they all go the same way.
fn new_names(before: [Place], made: [Change]) -> Map<Place, Place> {
  destinations = Destinations(made)
  var names = Map<Place, Place>(), offers = Map<Place, Set<Place?>>()
  for place in before {
    now = destinations.of(place) else continue
    names[place] = now

    now_above = citable_sections(now)
    for at, section in citable_sections(place) {
      offers.get_or_insert(section, Set()).add(now_above.get(at))
    }
  }

  for section, offered in offers {
    if not names.has(section) and offered.keys() is [some(only)] { names[section] = only }
  }

  names
}
