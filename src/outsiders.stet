// The second exception to identical wording being a move. A clause that still stands isn't paired
// with an outsider, however alike they read. An outsider is in a document with a new name, if the
// clause's own document has stayed. Or it's under a new or withdrawn heading, if the clause is
// still under its own.
part of pairing

// `in_documents` has the clauses that still stand in a document that has stayed, once there has
// been a reason to look for them.
type OutsiderSearch { in_documents: Set<Pair>? = none }

// The pairs to pin for this exception, since the `pairing` lets an outsider come between them.
fn OutsiderSearch.taken(
  edit self,
  pairing: Pairing,
  before: [Clause],
  after: [Clause],
  headings: Headings,
) -> List<Pair> {
  at_home = @taken_from_documents(pairing, before, after)
  homed = pairing.overruled_by(at_home, before, after)
  at_home + @taken_from_headings(homed, before, after, headings)
}

fn Pairing.overruled_by(self, pairs: [Pair], before: [Clause], after: [Clause]) -> Pairing {
  Pairing.of(before, after, pairs + @all())
}

fn keeps_half(earlier: Clause, later: Clause) -> Bool {
  earlier.wording == later.wording or similarity.share_half(earlier, later)
}

// Those of the `standing` pairs that this pairing has no good reason to part. It has one if it
// makes as close a rewording with another clause that `is_near`, and that would otherwise be left
// over.
fn Pairing.unrivaled(
  self,
  standing: [Pair],
  before: [Clause],
  after: [Clause],
  is_near: fn(Size, Size) -> Bool,
) -> List<Pair> {
  local = Pairing.of(before, after, standing)
  standing.filter(((i, j)) => {
    rivals: [Pair?] = [@predecessors[j].map(was => (was, j)), @successors[i].map(now => (i, now))]
    before[i].wording == after[j].wording or not rivals.any(rival => {
      rival is some((was, now))
        and (local.successors[was] is none or local.predecessors[now] is none)
        and is_near(was, now)
        and similarity.percent_alike(before[was], after[now])
          >= similarity.percent_alike(before[i], after[j])
    })
  })
}

// ## Documents that have stayed

// The pairs in each such document, if the `pairing` gives one of them to a document with a new
// name. They're all pinned, since a copy can also mislead about the clauses that it doesn't take.
fn OutsiderSearch.taken_from_documents(
  edit self,
  pairing: Pairing,
  before: [Clause],
  after: [Clause],
) -> List<Pair> {
  (old_names, new_names) = (document_names(before), document_names(after))
  taken = Set.of(pairing.all().filter_map(((i, j)) => {
    is_taken =
      new_names.has(before[i].place.document) and not old_names.has(after[j].place.document)
    if is_taken { i } else { none }
  }))

  if taken.is_empty() { return [] }
  standing = @in_documents?.keys() else pairs_in_stayed_documents(before, after)
  @in_documents = Set.of(standing)
  sound = pairing.unrivaled(standing, before, after, (i, j) => share_name(before[i], after[j]))
  sound
    .group_by(((i, _)) => before[i].place.document)
    .values()
    .filter(pairs => pairs.any(((i, _)) => taken.has(i)))
    .flat_map(pairs => pairs)
}

fn OutsiderSearch.is_in_stayed_document(self, pin: Pair) -> Bool {
  @in_documents?.has(pin) else false
}

fn share_name(earlier: Clause, later: Clause) -> Bool {
  earlier.place.document == later.place.document
}

// A document has stayed if its name still holds more than half its clauses, each keeping half its
// words, unless it now reads just as another did. A binary's one clause always keeps half its
// words.
fn pairs_in_stayed_documents(before: [Clause], after: [Clause]) -> List<Pair> {
  earlier = positions(before).group_by(i => before[i].place.document)
  later = positions(after).group_by(j => after[j].place.document)
  old_texts = Set.of(earlier.map((_, was) => text_of(before, was)))
  touched = touched_documents(before, after)

  var found = List<Pair>()
  for name, was in earlier {
    now = later.get(name) else continue
    if not touched.has(name) { continue }

    text = text_of(after, now)
    if old_texts.has(text) and text != text_of(before, was) { continue }

    kept =
      pairs_among(before, was, after, now, pair).filter(((i, j)) => keeps_half(before[i], after[j]))
    if 2 * kept.size > was.size { found.append(kept) }
  }

  found
}

fn text_of(all: [Clause], document: [Size]) -> List<Str> { document.map(at => all[at].wording[..]) }

// ## Headings that are new or withdrawn

// The pairs under one heading that the `pairing` parts, for a clause under a new or withdrawn one.
fn OutsiderSearch.taken_from_headings(
  self,
  pairing: Pairing,
  before: [Clause],
  after: [Clause],
  headings: Headings,
) -> List<Pair> {
  (earlier, later) = (subclauses(headings.earlier), subclauses(headings.later))
  outline = pairing.recognized_headings(before, earlier, after, later, headings)

  // The clauses that are paired with outsiders, and their own headings.
  var lost = Set<Size>(), gained = Set<Size>(), in_question = Set<Pair>()
  for (i, j) in pairing.all() {
    if outline.keeps_heading(headings, i, j) { continue }
    if headings.earlier[i] is some(was)
        and outline.successors[was] is some(now)
        and headings_above(headings.later, j).any(above => outline.predecessors[above] is none) {
      lost.add(i)
      in_question.add((was, now))
    }

    if headings.later[j] is some(now)
        and outline.predecessors[now] is some(was)
        and headings_above(headings.earlier, i).any(above => outline.successors[above] is none) {
      gained.add(j)
      in_question.add((was, now))
    }
  }

  // A heading that has gone to a copy mustn't take along the clauses that are kept from it.
  at_home = Pairing.of(before, after, @in_documents?.keys() else [])
  standing = in_question.keys()
    .flat_map(((was, now)) => {
      pairs_among(before, earlier.get(was) else [], after, later.get(now) else [], pair_plainly)
    })
    .filter(((i, j)) => keeps_half(before[i], after[j]))
    .filter(((i, j)) => at_home.successors[i] is none or share_name(before[i], after[j]))
  pairing
    .unrivaled(standing, before, after, (i, j) => outline.keeps_heading(headings, i, j))
    .filter(((i, j)) => lost.has(i) or gained.has(j))
}

// A clause's heading, that one's heading, and so on.
pub fn headings_above(headings: [Size?], at: Size) -> List<Size> {
  var found = List<Size>()
  while headings[found.last() else at] is some(above) { found.push(above) }
  found
}

// The paired headings, without any that's rewritten outright and keeps nothing but boilerplate.
// That one only stands where another did. `earlier` and `later` have each heading's subclauses.
fn Pairing.recognized_headings(
  self,
  before: [Clause],
  earlier: Map<Size, List<Size>>,
  after: [Clause],
  later: Map<Size, List<Size>>,
  headings: Headings,
) -> Pairing {
  uses = positions(before).group_by(i => before[i].wording[..])
  paired = @all().filter(((was, now)) => earlier.has(was) or later.has(now))
  Pairing.of(before, after, paired.filter(((was, now)) => {
    keeps_half(before[was], after[now]) or (earlier.get(was) else []).any(i => {
      @successors[i] is some(j)
        and @keeps_heading(headings, i, j)
        and uses[before[i].wording].size == 1
        and keeps_half(before[i], after[j])
    })
  }))
}
