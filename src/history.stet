// Every version of a tender that the watcher has seen, and what each one changed.
import json { Json }
import ./amendments { Amendment, Notice }
import ./changes { Change }
import ./clauses { Clause, Place }

// A buyer who changes a tender without raising its amendment number has made a `reissue`.
pub data Revision {
  amendment: amendments.Number,
  reissue: Int = 0,
  seen: Moment,
  closes: Moment,
  outline: List<Place>,
  changes: List<Change> = [],
}

// The name by which the lists and the table of answers refer to a revision, such as 2 or 2r1.
pub fn Revision.label(self) -> Text {
  if @reissue == 0 { "{@amendment}" } else { "{@amendment}r{@reissue}" }
}

spec fn Revision.describes(self, amendment: Amendment, seen: Moment) -> Bool {
  @amendment == amendment.notice.amendment
    and @closes == amendment.notice.closes
    and @seen == seen
    and @outline == amendment.clauses().map(clause => clause.place)
}

// `notice` and `clauses` are the latest ones.
pub type History {
  pub readonly notice: Notice,
  pub readonly clauses: List<Clause>,
  pub readonly revisions: List<Revision>,
} where not revisions.is_empty()

pub History is Json { is_saved = true }

// The first version that's seen has nothing to be compared with, so it has no changes.
pub fn start(first: Amendment, now: Moment) -> History {
  claim result.notice == first.notice and result.clauses == first.clauses()
  claim result.revisions is [only]
    and only.describes(first, now)
    and only.reissue == 0
    and only.changes.is_empty()

  all = first.clauses()
  revision = Revision {
    amendment: first.notice.amendment,
    seen: now,
    closes: first.notice.closes,
    outline: all.map(clause => clause.place),
  }

  History { notice: first.notice, clauses: all, revisions: [revision] }
}

pub type Standing = recorded | outdated | new

// A portal's cache can bring back an old notice, which would undo changes and then repeat them.
pub fn History.standing(self, notice: Notice) -> Standing {
  if notice == @notice { return :recorded }
  if notice.amendment < @notice.amendment { :outdated } else { :new }
}

pub fn History.record(edit self, amendment: Amendment, now: Moment) {
  // A notice that's seen again, or is older than the latest, adds nothing. Any other has its
  // clauses kept, for the next amendment to be compared with.
  spec is_stale =
    amendment.notice == old @notice or amendment.notice.amendment < old @notice.amendment
  claim if is_stale {
    self == old self
  } else {
    @notice == amendment.notice and @clauses == amendment.clauses()
  }

  // It makes a revision unless its number, its closing date and its clauses are all as they were.
  spec has_same_number = amendment.notice.amendment == old @notice.amendment
  claim if not is_stale {
    @has_grown_from(old self)
      == (not has_same_number
        or amendment.notice.closes != old @notice.closes
        or not changes.compare(old @clauses, amendment.clauses()).is_empty())
  }

  // That revision holds the comparison of the old clauses with the new.
  claim if @has_grown_from(old self) {
    @latest().changes == changes.compare(old @clauses, amendment.clauses())
      and @latest().describes(amendment, now)
      and @latest().reissue == if has_same_number { (old self).latest().reissue + 1 } else { 0 }
  }

  // So no clause comes, goes or is altered without a change in a new revision to say so.
  claim every clause in old @clauses {
    @clauses.has(clause)
      or (@has_grown_from(old self)
        and any change in @latest().changes { change.source() == clause.place })
  }

  claim every clause in @clauses {
    (old @clauses).has(clause)
      or (@has_grown_from(old self)
        and any change in @latest().changes { change.target() == clause.place })
  }

  // What has been recorded is never changed.
  claim (old @revisions).size <= @revisions.size <= (old @revisions).size + 1
  claim every at, revision in old @revisions { @revisions[at] == revision }

  notice = amendment.notice
  if @standing(notice) is not :new { return }

  amended = amendment.clauses()
  found = changes.compare(@clauses, amended)
  is_reissue = notice.amendment == @notice.amendment
  if not is_reissue or not found.is_empty() or notice.closes != @notice.closes {
    reissue = if is_reissue { @latest().reissue + 1 } else { 0 }
    @revisions.push(Revision {
      amendment: notice.amendment,
      reissue,
      seen: now,
      closes: notice.closes,
      outline: amended.map(clause => clause.place),
      changes: found,
    })
  }

  @notice = notice
  @clauses = amended
}

spec fn History.has_grown_from(self, earlier: History) -> Bool {
  @revisions.size > earlier.revisions.size
}

pub fn History.latest(self) -> read Revision { @revisions[@revisions.size - 1] }
