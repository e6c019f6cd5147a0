// Identical wording has only moved, with two exceptions. This says how far they may go, and checks
// a pairing against that. So the searches in in_place.stet and outsiders.stet need no proofs.
part of pairing

// The rule, with its exceptions.
spec fn Pairing.moves_identical_wording(
  self,
  before: [Clause],
  after: [Clause],
  headings: Headings,
) -> Bool {
  @fits(before.size, after.size) and every i, earlier in before {
    every j, later in after {
      if earlier.wording == later.wording and not @has_twin(before, after, i, j) {
        @has_exception(before, after, headings, earlier.wording)
          and @is_either_reworded_in_place(before, after, headings, i, j)
      }
    }
  }
}

// The rule, for the clauses that aren't pinned.
spec fn Pairing.moves_all_but(self, pins: [Pair], before: [Clause], after: [Clause]) -> Bool {
  @fits(before.size, after.size) and every i, earlier in before {
    every j, later in after {
      if earlier.wording == later.wording and not @has_twin(before, after, i, j) {
        any pin in pins { pin.0 == i or pin.1 == j }
      }
    }
  }
}

// ## Clauses that are reworded where they stand

// Whether the one clause is reworded into the other, keeping half its words.
spec fn Pairing.has_rewording(self, before: [Clause], after: [Clause], i: Size, j: Size) -> Bool {
  i < before.size
    and j < after.size
    and @fits(before.size, after.size)
    and @successors[i] == j
    and before[i].wording != after[j].wording
    and (if similarity.share_half(before[i], after[j]) returns is_alike { is_alike })
}

// The same, where the one clause's heading became the other's.
pub spec fn Pairing.is_reworded_under_heading(
  self,
  before: [Clause],
  after: [Clause],
  headings: Headings,
  i: Size,
  j: Size,
) -> Bool {
  @has_rewording(before, after, i, j)
    and headings.earlier.get(i) is some(some(above))
    and headings.later.get(j) is some(some(now_above))
    and above < before.size
    and @successors[above] == now_above
}

// The same, where their documents have one name.
pub spec fn Pairing.is_reworded_in_document(
  self,
  before: [Clause],
  after: [Clause],
  i: Size,
  j: Size,
) -> Bool {
  @has_rewording(before, after, i, j) and before[i].place.document == after[j].place.document
}

pub spec fn Pairing.is_reworded_in_place(
  self,
  before: [Clause],
  after: [Clause],
  headings: Headings,
  i: Size,
  j: Size,
) -> Bool {
  @is_reworded_under_heading(before, after, headings, i, j)
    or @is_reworded_in_document(before, after, i, j)
}

// Whether either of these clauses is reworded in place, with whichever partner it has.
pub spec fn Pairing.is_either_reworded_in_place(
  self,
  before: [Clause],
  after: [Clause],
  headings: Headings,
  i: Size,
  j: Size,
) -> Bool {
  (@successors[i] is some(now) and @is_reworded_in_place(before, after, headings, i, now))
    or (@predecessors[j] is some(was) and @is_reworded_in_place(before, after, headings, was, j))
}

// ## The exceptions

// Whether one clause may lose this wording while another gains it.
pub spec fn Pairing.has_exception(
  self,
  before: [Clause],
  after: [Clause],
  headings: Headings,
  wording: Str,
) -> Bool {
  @passes_between_headings(before, after, headings, wording)
    or @is_kept_from_outsider(before, after, headings, wording)
}

// Whether one clause loses the wording and another gains it, each reworded under a different
// heading.
pub spec fn Pairing.passes_between_headings(
  self,
  before: [Clause],
  after: [Clause],
  headings: Headings,
  wording: Str,
) -> Bool {
  any from, earlier in before {
    earlier.wording == wording
      and @successors[from] is some(now)
      and @is_reworded_under_heading(before, after, headings, from, now)
      and any to, later in after {
        later.wording == wording
          and @predecessors[to] is some(was)
          and @is_reworded_under_heading(before, after, headings, was, to)
          and headings.earlier[from] != headings.earlier[was]
      }
  }
}

spec fn Pairing.is_kept_from_outsider(
  self,
  before: [Clause],
  after: [Clause],
  headings: Headings,
  wording: Str,
) -> Bool {
  @is_kept_from_new_document(before, after, wording)
    or @is_kept_from_new_heading(before, after, headings, wording)
    or @is_kept_from_withdrawn_heading(before, after, headings, wording)
}

// Whether a clause loses the wording as it's reworded in its own document, and a document with a
// new name has it.
pub spec fn Pairing.is_kept_from_new_document(
  self,
  before: [Clause],
  after: [Clause],
  wording: Str,
) -> Bool {
  (any i, earlier in before {
    earlier.wording == wording
      and @successors[i] is some(now)
      and @is_reworded_in_document(before, after, i, now)
  }) and is_in_new_document(before, after, wording)
}

// Whether a clause loses the wording as it's reworded under its heading, and another has it under a
// new or rewritten one.
pub spec fn Pairing.is_kept_from_new_heading(
  self,
  before: [Clause],
  after: [Clause],
  headings: Headings,
  wording: Str,
) -> Bool {
  (any i, earlier in before {
    earlier.wording == wording
      and @successors[i] is some(now)
      and @is_reworded_under_heading(before, after, headings, i, now)
  }) and @is_under_new_heading(before, after, headings, wording)
}

// Whether a clause gains the wording as it's reworded under its heading, and another had it under a
// withdrawn or rewritten one.
pub spec fn Pairing.is_kept_from_withdrawn_heading(
  self,
  before: [Clause],
  after: [Clause],
  headings: Headings,
  wording: Str,
) -> Bool {
  (any j, later in after {
    later.wording == wording
      and @predecessors[j] is some(was)
      and @is_reworded_under_heading(before, after, headings, was, j)
  }) and @was_under_withdrawn_heading(before, after, headings, wording)
}

spec fn is_in_new_document(before: [Clause], after: [Clause], wording: Str) -> Bool {
  any later in after {
    later.wording == wording and is_new_name(later.place.document, before)
  }
}

pub spec fn is_new_name(document: Str, before: [Clause]) -> Bool {
  every clause in before { clause.place.document != document }
}

spec fn Pairing.is_under_new_heading(
  self,
  before: [Clause],
  after: [Clause],
  headings: Headings,
  wording: Str,
) -> Bool {
  any j, later in after {
    later.wording == wording
      and if headings_above(headings.later, j) returns all {
        any above in all {
          above < after.size
            and if @predecessors[above] is some(was) { is_rewritten(before[was], after[above]) }
        }
      }
  }
}

spec fn Pairing.was_under_withdrawn_heading(
  self,
  before: [Clause],
  after: [Clause],
  headings: Headings,
  wording: Str,
) -> Bool {
  any i, earlier in before {
    earlier.wording == wording
      and if headings_above(headings.earlier, i) returns all {
        any above in all {
          above < before.size
            and if @successors[above] is some(now) { is_rewritten(before[above], after[now]) }
        }
      }
  }
}

pub spec fn is_rewritten(earlier: Clause, later: Clause) -> Bool {
  earlier.wording != later.wording
    and if similarity.share_half(earlier, later) returns is_alike { not is_alike }
}

// ## Checking a pairing

// The wordings that are both lost and gained, and have no exception. There may be none, if all
// that's wrong is that a pin is out of place.
type Breach { wordings: Set<Text> }

// Returns none if this pairing, which was made around the `pins`, keeps the rule.
fn Pairing.breach(
  self,
  pins: [Pair],
  before: [Clause],
  after: [Clause],
  headings: Headings,
) -> Breach? {
  proved require @moves_all_but(pins, before, after)
  claim if result is none { @moves_identical_wording(before, after, headings) }

  if pins.is_empty() { return none }
  found = @lacking_exception(pins, before, after, headings)
  if found.is_empty() and @has_in_place(pins, before, after, headings) { return none }
  Breach { wordings: found }
}

// Whether each pin is paired, is still under its heading or in its document, and keeps half its
// words.
fn Pairing.has_in_place(
  self,
  pins: [Pair],
  before: [Clause],
  after: [Clause],
  headings: Headings,
) -> Bool {
  proved require @fits(before.size, after.size)
  claim if result {
    every i, earlier in before {
      every j, later in after {
        if earlier.wording == later.wording
            and not @has_twin(before, after, i, j)
            and (any pin in pins { pin.0 == i or pin.1 == j }) {
          @is_either_reworded_in_place(before, after, headings, i, j)
        }
      }
    }
  }

  for (i, j) in pins {
    if @successors[i] != j { return false }
    if not @keeps_heading(headings, i, j) and not share_name(before[i], after[j]) { return false }
    if before[i].wording != after[j].wording and not @rewords(before, after, i, j) { return false }
  }

  true
}

// The wordings that are both lost and gained, and that no pin gives an exception.
fn Pairing.lacking_exception(
  self,
  pins: [Pair],
  before: [Clause],
  after: [Clause],
  headings: Headings,
) -> Set<Text> {
  proved require @fits(before.size, after.size)
  claim every i, earlier in before {
    every j, later in after {
      if earlier.wording == later.wording and not @has_twin(before, after, i, j) {
        result.has(earlier.wording) or @has_exception(before, after, headings, earlier.wording)
      }
    }
  }

  unmatched(before, @successors, after)
    .intersection(unmatched(after, @predecessors, before))
    .difference(@passed_between(pins, before, after, headings))
    .difference(@kept_from_outsiders(pins, before, after, headings))
}

// The wordings of the clauses that have no partner with the same wording.
fn unmatched(all: [Clause], partners: [Size?], others: [Clause]) -> Set<Text> {
  claim every at, clause in all {
    result.has(clause.wording) or (partners[at] is some(k) and others[k].wording == clause.wording)
  }

  var found = Set<Text>()
  for at, clause in all {
    if not (partners[at] is some(k) and others[k].wording == clause.wording) {
      found.add(clause.wording)
    }
  }

  found
}

// The wordings that pass between two of the pins, from under one heading to under another.
fn Pairing.passed_between(
  self,
  pins: [Pair],
  before: [Clause],
  after: [Clause],
  headings: Headings,
) -> Set<Text> {
  proved require @fits(before.size, after.size)
  claim every wording in result { @passes_between_headings(before, after, headings, wording) }

  reworded = pins.filter(((i, j)) => {
    before[i].wording != after[j].wording and @keeps_heading(headings, i, j)
  })

  gaining = Map.of(reworded, pin => (after[pin.1].wording, pin))
  var found = Set<Text>()
  for from in reworded {
    wording = before[from.0].wording
    to = gaining.get(wording) else continue
    if headings.earlier[from.0] == headings.earlier[to.0] { continue }
    if not @rewords(before, after, from.0, from.1) or not @rewords(before, after, to.0, to.1) {
      continue
    }

    found.add(wording)
  }

  found
}

// The wordings that these `pins` keep from an outsider.
fn Pairing.kept_from_outsiders(
  self,
  pins: [Pair],
  before: [Clause],
  after: [Clause],
  headings: Headings,
) -> Set<Text> {
  proved require @fits(before.size, after.size)
  claim every wording in result { @is_kept_from_outsider(before, after, headings, wording) }

  outside = @outside_wordings(before, after, headings)
  var found = Set<Text>()
  for (i, j) in pins {
    (old_wording, new_wording) = (before[i].wording, after[j].wording)
    is_under_heading = @keeps_heading(headings, i, j)
    outsider_has_old = (is_under_heading and outside.under_new.has(old_wording))
      or (share_name(before[i], after[j]) and outside.in_new_document.has(old_wording))
    outsider_had_new = is_under_heading and outside.under_withdrawn.has(new_wording)
    if outsider_has_old and @rewords(before, after, i, j) { found.add(old_wording) }

    if outsider_had_new and @rewords(before, after, i, j) { found.add(new_wording) }
  }

  found
}

// The wordings that each kind of outsider has.
type OutsideWordings {
  in_new_document: Set<Text>,
  under_new: Set<Text>,
  under_withdrawn: Set<Text>,
}

fn Pairing.outside_wordings(
  self,
  before: [Clause],
  after: [Clause],
  headings: Headings,
) -> OutsideWordings {
  proved require @fits(before.size, after.size)
  claim every wording in result.in_new_document { is_in_new_document(before, after, wording) }
  claim every wording in result.under_new {
    @is_under_new_heading(before, after, headings, wording)
  }

  claim every wording in result.under_withdrawn {
    @was_under_withdrawn_heading(before, after, headings, wording)
  }

  old_names = document_names(before)
  in_new_document = wordings_where(after, j => not old_names.has(after[j].place.document))
  under_new = wordings_where(after, j => headings_above(headings.later, j).any(above => {
    not (@predecessors[above] is some(was) and keeps_half(before[was], after[above]))
  }))

  under_withdrawn = wordings_where(before, i => headings_above(headings.earlier, i).any(above => {
    not (@successors[above] is some(now) and keeps_half(before[above], after[now]))
  }))

  OutsideWordings { in_new_document, under_new, under_withdrawn }
}

fn wordings_where(all: [Clause], is_wanted: fn(Size) -> Bool) -> Set<Text> {
  Set.of(positions(all).filter(at => is_wanted(at)).map(at => all[at].wording))
}
