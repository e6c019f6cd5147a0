// Keeps a clause that still stands from being paired with an outsider, however alike they read. An
// outsider is a clause of a document with a new name, if the clause's own document has stayed.
part of pairing

// `held` has the pairs that an outsider has come between. `in_documents` has the clauses that still
// stand in a document that has stayed, once there has been a reason to look for them.
type Defense { held: Set<Guess> = Set(), in_documents: Set<Guess>? = none }

// Returns the stays to try next, or none if the `pairing` gives no further clause to an outsider.
fn Defense.widen(
  edit self,
  stays: [Guess],
  pairing: Pairing,
  before: [Clause],
  after: [Clause],
  headings: Headings,
) -> List<Guess>? {
  count = @held.size
  @hold_in_documents(pairing, before, after)
  if @held.size == count { return none }

  // A clause that's held may be the end of a chain of rewordings, which then aren't moves either.
  held = @held.keys()
  chained = Pairing.of(before, after, held + pairing.all())
    .rewordings_beneath(before, subclauses(headings.earlier), after, subclauses(headings.later))
  wanted = Set.of(held + stays + chained).keys()
  Pairing.of(before, after, wanted + pairing.all()).upheld(wanted, self, before, after, headings)
}

fn keeps_half(earlier: Clause, later: Clause) -> Bool {
  earlier.wording == later.wording or similarity.share_half(earlier, later)
}

// Those of the `standing` pairs that this pairing has no good reason to part. It has one if it
// makes as close a rewording with another clause that `is_near`, and that would otherwise be left
// over.
fn Pairing.unrivaled(
  self,
  standing: [Guess],
  before: [Clause],
  after: [Clause],
  is_near: fn(Size, Size) -> Bool,
) -> List<Guess> {
  local = Pairing.of(before, after, standing)
  standing.filter(((i, j)) => {
    rivals: [Guess?] = [@predecessors[j].map(was => (was, j)), @successors[i].map(now => (i, now))]
    before[i].wording == after[j].wording or not rivals.any(rival => {
      rival is some((was, now))
        and (local.successors[was] is none or local.predecessors[now] is none)
        and is_near(was, now)
        and similarity.percent_alike(before[was], after[now])
          >= similarity.percent_alike(before[i], after[j])
    })
  })
}

// ## Documents that have stayed

fn Defense.hold_in_documents(edit self, pairing: Pairing, before: [Clause], after: [Clause]) {
  (old_names, new_names) = (document_names(before), document_names(after))
  taken = Set.of(pairing.all().filter_map(((i, j)) => {
    is_taken =
      new_names.has(before[i].place.document) and not old_names.has(after[j].place.document)
    if is_taken { i } else { none }
  }))

  if taken.is_empty() { return }
  standing = @in_documents?.keys() else pairs_in_stayed_documents(before, after)
  @in_documents = Set.of(standing)
  for (i, j) in pairing.unrivaled(
    standing,
    before,
    after,
    (i, j) => share_name(before[i], after[j]),
  ) {
    if taken.has(i) { @held.add((i, j)) }
  }
}

fn Defense.is_in_stayed_document(self, guess: Guess) -> Bool {
  @in_documents?.has(guess) else false
}

fn share_name(earlier: Clause, later: Clause) -> Bool {
  earlier.place.document == later.place.document
}

// A document has stayed if its name still holds more than half its clauses, each keeping half its
// words, unless it now reads just as another did. A binary's one clause always keeps half its
// words.
fn pairs_in_stayed_documents(before: [Clause], after: [Clause]) -> List<Guess> {
  earlier = positions(before).group_by(i => before[i].place.document)
  later = positions(after).group_by(j => after[j].place.document)
  old_texts = Set.of(earlier.map((_, was) => text_of(before, was)))
  touched = touched_documents(before, after)

  var found = List<Guess>()
  for name, was in earlier {
    now = later.get(name) else continue
    if not touched.has(name) { continue }

    text = text_of(after, now)
    if old_texts.has(text) and text != text_of(before, was) { continue }

    kept =
      pairs_among(before, was, after, now, pair).filter(((i, j)) => keeps_half(before[i], after[j]))
    if 2 * kept.size > was.size { found.append(kept) }
  }

  found
}

fn text_of(all: [Clause], document: [Size]) -> List<Str> { document.map(at => all[at].wording[..]) }

// ## Checking that the exception goes no further

pub spec fn is_new_name(document: Str, before: [Clause]) -> Bool {
  every clause in before { clause.place.document != document }
}

// Whether a clause loses the wording as it's reworded in its own document, and a document with a
// new name has it.
pub spec fn Pairing.is_kept_from_outsider(
  self,
  before: [Clause],
  after: [Clause],
  wording: Str,
) -> Bool {
  any i, earlier in before {
    earlier.wording == wording and any later in after {
      later.wording == wording
        and is_new_name(later.place.document, before)
        and @successors[i] is some(now)
        and @has_stay_in_document(before, after, i, now)
    }
  }
}

pub spec fn Pairing.has_stay_in_document(
  self,
  before: [Clause],
  after: [Clause],
  i: Size,
  j: Size,
) -> Bool {
  @has_rewording(before, after, i, j) and before[i].place.document == after[j].place.document
}

// The wordings that these `stays` keep from an outsider.
fn Pairing.kept_from_outsiders(
  self,
  stays: [Guess],
  before: [Clause],
  after: [Clause],
) -> Set<Text> {
  proved require @fits(before.size, after.size)
  claim every wording in result { @is_kept_from_outsider(before, after, wording) }

  old_names = document_names(before)
  in_new_documents = wordings_where(after, j => not old_names.has(after[j].place.document))

  var found = Set<Text>()
  for (i, j) in stays {
    (earlier, later) = (before[i], after[j])
    if in_new_documents.has(earlier.wording)
        and share_name(earlier, later)
        and @rewords(before, after, i, j) {
      found.add(earlier.wording)
    }
  }

  found
}

fn wordings_where(all: [Clause], is_wanted: fn(Size) -> Bool) -> Set<Text> {
  Set.of(positions(all).filter(at => is_wanted(at)).map(at => all[at].wording))
}
