// Identical wording has only moved, with two exceptions. This says how far they may go, and checks
// a pairing against that. So the searches in in_place.stet and outsiders.stet need no proofs.
part of pairing

// ## Clauses that are reworded where they stand

// Whether the one clause is reworded into the other, keeping half its words.
spec fn Pairing.has_rewording(self, before: [Clause], after: [Clause], i: Size, j: Size) -> Bool {
  i < before.size
    and j < after.size
    and @fits(before.size, after.size)
    and @successors[i] == j
    and before[i].wording != after[j].wording
    and (if similarity.share_half(before[i], after[j]) returns is_alike { is_alike })
}

// The same, where the one clause's heading became the other's.
pub spec fn Pairing.is_reworded_under_heading(
  self,
  before: [Clause],
  after: [Clause],
  headings: Headings,
  i: Size,
  j: Size,
) -> Bool {
  @has_rewording(before, after, i, j)
    and headings.earlier.get(i) is some(some(above))
    and headings.later.get(j) is some(some(now_above))
    and above < before.size
    and @successors[above] == now_above
}

// The same, where their documents have one name.
pub spec fn Pairing.is_reworded_in_document(
  self,
  before: [Clause],
  after: [Clause],
  i: Size,
  j: Size,
) -> Bool {
  @has_rewording(before, after, i, j) and before[i].place.document == after[j].place.document
}

spec fn Pairing.is_reworded_in_place(
  self,
  before: [Clause],
  after: [Clause],
  headings: Headings,
  i: Size,
  j: Size,
) -> Bool {
  @is_reworded_under_heading(before, after, headings, i, j)
    or @is_reworded_in_document(before, after, i, j)
}

// Whether either of these clauses is reworded in place, with whichever partner it has.
spec fn Pairing.is_either_reworded_in_place(
  self,
  before: [Clause],
  after: [Clause],
  headings: Headings,
  i: Size,
  j: Size,
) -> Bool {
  (@successors[i] is some(now) and @is_reworded_in_place(before, after, headings, i, now))
    or (@predecessors[j] is some(was) and @is_reworded_in_place(before, after, headings, was, j))
}

// ## The exceptions

// Whether one clause may lose this wording while another gains it.
spec fn Pairing.has_exception(
  self,
  before: [Clause],
  after: [Clause],
  headings: Headings,
  wording: Str,
) -> Bool {
  @passes_between_headings(before, after, headings, wording)
    or @is_kept_from_outsider(before, after, headings, wording)
}

// Whether one clause loses the wording and another gains it, each reworded under a different
// heading.
pub spec fn Pairing.passes_between_headings(
  self,
  before: [Clause],
  after: [Clause],
  headings: Headings,
  wording: Str,
) -> Bool {
  any from, earlier in before {
    earlier.wording == wording
      and @successors[from] is some(now)
      and @is_reworded_under_heading(before, after, headings, from, now)
      and any to, later in after {
        later.wording == wording
          and @predecessors[to] is some(was)
          and @is_reworded_under_heading(before, after, headings, was, to)
          and headings.earlier[from] != headings.earlier[was]
      }
  }
}

spec fn Pairing.is_kept_from_outsider(
  self,
  before: [Clause],
  after: [Clause],
  headings: Headings,
  wording: Str,
) -> Bool {
  @is_kept_from_new_document(before, after, wording)
    or @is_kept_from_new_heading(before, after, headings, wording)
    or @is_kept_from_withdrawn_heading(before, after, headings, wording)
}

// Whether a clause loses the wording as it's reworded in its own document, and a document with a
// new name has it.
pub spec fn Pairing.is_kept_from_new_document(
  self,
  before: [Clause],
  after: [Clause],
  wording: Str,
) -> Bool {
  (any i, earlier in before {
    earlier.wording == wording
      and @successors[i] is some(now)
      and @is_reworded_in_document(before, after, i, now)
  })
    and any later in after {
      later.wording == wording and is_new_name(later.place.document, before)
    }
}

pub spec fn is_new_name(document: Str, before: [Clause]) -> Bool {
  every clause in before { clause.place.document != document }
}

// Whether a clause loses the wording as it's reworded under its heading, and another has it under a
// new or rewritten one.
pub spec fn Pairing.is_kept_from_new_heading(
  self,
  before: [Clause],
  after: [Clause],
  headings: Headings,
  wording: Str,
) -> Bool {
  (any i, earlier in before {
    earlier.wording == wording
      and @successors[i] is some(now)
      and @is_reworded_under_heading(before, after, headings, i, now)
  })
    and any j, later in after {
      later.wording == wording
        and if headings_above(headings.later, j) returns all {
          any above in all {
            above < after.size
              and if @predecessors[above] is some(was) { is_rewritten(before[was], after[above]) }
          }
        }
    }
}

// Whether a clause gains the wording as it's reworded under its heading, and another had it under a
// withdrawn or rewritten one.
pub spec fn Pairing.is_kept_from_withdrawn_heading(
  self,
  before: [Clause],
  after: [Clause],
  headings: Headings,
  wording: Str,
) -> Bool {
  (any j, later in after {
    later.wording == wording
      and @predecessors[j] is some(was)
      and @is_reworded_under_heading(before, after, headings, was, j)
  })
    and any i, earlier in before {
      earlier.wording == wording
        and if headings_above(headings.earlier, i) returns all {
          any above in all {
            above < before.size
              and if @successors[above] is some(now) { is_rewritten(before[above], after[now]) }
          }
        }
    }
}

pub spec fn is_rewritten(earlier: Clause, later: Clause) -> Bool {
  earlier.wording != later.wording
    and if similarity.share_half(earlier, later) returns is_alike { not is_alike }
}

spec fn Pairing.is_excepted(
  self,
  before: [Clause],
  after: [Clause],
  headings: Headings,
  i: Size,
  j: Size,
) -> Bool {
  @has_exception(before, after, headings, before[i].wording)
    and @is_either_reworded_in_place(before, after, headings, i, j)
}

// ## Checking a pairing

fn Pairing.are_stays(
  self,
  stays: [Pair],
  before: [Clause],
  after: [Clause],
  headings: Headings,
) -> Bool {
  proved require @fits(before.size, after.size)
  claim if result {
    every i, earlier in before {
      every j, later in after {
        if earlier.wording == later.wording
            and not @has_twin(before, after, i, j)
            and (any stay in stays { stay.0 == i or stay.1 == j }) {
          @is_either_reworded_in_place(before, after, headings, i, j)
        }
      }
    }
  }

  for (i, j) in stays {
    if @successors[i] != j { return false }
    if not @keeps_heading(headings, i, j) and not share_name(before[i], after[j]) { return false }
    if before[i].wording != after[j].wording and not @rewords(before, after, i, j) { return false }
  }

  true
}

// The wordings that are both lost and gained, with nothing in the stays to excuse that.
fn Pairing.unexcused(
  self,
  stays: [Pair],
  before: [Clause],
  after: [Clause],
  headings: Headings,
) -> Set<Text> {
  proved require @fits(before.size, after.size)
  claim every i, earlier in before {
    every j, later in after {
      if earlier.wording == later.wording and not @has_twin(before, after, i, j) {
        result.has(earlier.wording) or @has_exception(before, after, headings, earlier.wording)
      }
    }
  }

  unmatched(before, @successors, after)
    .intersection(unmatched(after, @predecessors, before))
    .difference(@passed_between(stays, before, after, headings))
    .difference(@kept_from_outsiders(stays, before, after, headings))
}

// The wordings of the clauses that have no partner with the same wording.
fn unmatched(all: [Clause], partners: [Size?], others: [Clause]) -> Set<Text> {
  claim every at, clause in all {
    result.has(clause.wording) or (partners[at] is some(k) and others[k].wording == clause.wording)
  }

  var found = Set<Text>()
  for at, clause in all {
    if not (partners[at] is some(k) and others[k].wording == clause.wording) {
      found.add(clause.wording)
    }
  }

  found
}

// The wordings that pass between two of the stays, from under one heading to under another.
fn Pairing.passed_between(
  self,
  stays: [Pair],
  before: [Clause],
  after: [Clause],
  headings: Headings,
) -> Set<Text> {
  proved require @fits(before.size, after.size)
  claim every wording in result { @passes_between_headings(before, after, headings, wording) }

  reworded = stays.filter(((i, j)) => {
    before[i].wording != after[j].wording and @keeps_heading(headings, i, j)
  })

  gaining = Map.of(reworded, stay => (after[stay.1].wording, stay))
  var found = Set<Text>()
  for from in reworded {
    wording = before[from.0].wording
    to = gaining.get(wording) else continue
    if headings.earlier[from.0] == headings.earlier[to.0] { continue }
    if not @rewords(before, after, from.0, from.1) or not @rewords(before, after, to.0, to.1) {
      continue
    }

    found.add(wording)
  }

  found
}

// The wordings that these `stays` keep from an outsider.
fn Pairing.kept_from_outsiders(
  self,
  stays: [Pair],
  before: [Clause],
  after: [Clause],
  headings: Headings,
) -> Set<Text> {
  proved require @fits(before.size, after.size)
  claim every wording in result { @is_kept_from_outsider(before, after, headings, wording) }

  old_names = document_names(before)
  in_new_document = wordings_where(after, j => not old_names.has(after[j].place.document))
  under_new = wordings_where(after, j => headings_above(headings.later, j).any(above => {
    not (@predecessors[above] is some(was) and keeps_half(before[was], after[above]))
  }))

  under_withdrawn = wordings_where(before, i => headings_above(headings.earlier, i).any(above => {
    not (@successors[above] is some(now) and keeps_half(before[above], after[now]))
  }))

  var found = Set<Text>()
  for (i, j) in stays {
    (old_wording, new_wording) = (before[i].wording, after[j].wording)
    is_under_heading = @keeps_heading(headings, i, j)
    outsider_has_old = (is_under_heading and under_new.has(old_wording))
      or (share_name(before[i], after[j]) and in_new_document.has(old_wording))
    outsider_had_new = is_under_heading and under_withdrawn.has(new_wording)
    if outsider_has_old and @rewords(before, after, i, j) { found.add(old_wording) }
    if outsider_had_new and @rewords(before, after, i, j) { found.add(new_wording) }
  }

  found
}

fn wordings_where(all: [Clause], is_wanted: fn(Size) -> Bool) -> Set<Text> {
  Set.of(positions(all).filter(at => is_wanted(at)).map(at => all[at].wording))
}
