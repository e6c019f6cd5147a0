// Every version of a tender that the watcher has seen, and what each one changed.
import json { Json }
import ./amendments { Amendment, Notice }
import ./changes { Change }
import ./clauses { Clause, Place }

// A buyer who changes a tender without raising its amendment number has made a `reissue`.
pub data Revision {
  amendment: amendments.Number,
  reissue: Int = 0,
  seen: Moment,
  closes: Moment,
  outline: List<Place>,
  changes: List<Change> = [],
}

// The name by which the lists and the table of answers refer to a revision, such as 2 or 2r1.
pub fn Revision.label(self) -> Text {
  if @reissue == 0 { "{@amendment}" } else { "{@amendment}r{@reissue}" }
}

// `notice` and `clauses` are the latest ones.
pub type History {
  pub readonly notice: Notice,
  pub readonly clauses: List<Clause>,
  pub readonly revisions: List<Revision>,
} where not revisions.is_empty()

pub History is Json { is_saved = true }

// The first version that's seen has nothing to be compared with, so it has no changes.
pub fn start(first: Amendment, now: Moment) -> History {
  all = first.clauses()
  revision = Revision {
    amendment: first.notice.amendment,
    seen: now,
    closes: first.notice.closes,
    outline: all.map(clause => clause.place),
  }

  History { notice: first.notice, clauses: all, revisions: [revision] }
}

pub type Standing = recorded | outdated | new

// A portal's cache can bring back an old notice, which would undo changes and then repeat them.
pub fn History.standing(self, notice: Notice) -> Standing {
  if notice == @notice { return :recorded }
  if notice.amendment < @notice.amendment { :outdated } else { :new }
}

pub fn History.record(edit self, amendment: Amendment, now: Moment) {
  // A notice that's seen again, or is older than the latest, adds nothing.
  claim if amendment.notice == old @notice or amendment.notice.amendment < old @notice.amendment {
    self == old self
  } else {
    @notice == amendment.notice
  }

  // What has been recorded is never changed.
  claim (old @revisions).size <= @revisions.size <= (old @revisions).size + 1
  claim every at, revision in old @revisions { @revisions[at] == revision }

  notice = amendment.notice
  if @standing(notice) is not :new { return }

  amended = amendment.clauses()
  found = changes.compare(@clauses, amended)
  is_reissue = notice.amendment == @notice.amendment
  if not is_reissue or not found.is_empty() or notice.closes != @notice.closes {
    reissue = if is_reissue { @latest().reissue + 1 } else { 0 }
    @revisions.push(Revision {
      amendment: notice.amendment,
      reissue,
      seen: now,
      closes: notice.closes,
      outline: amended.map(clause => clause.place),
      changes: found,
    })
  }

  @notice = notice
  @clauses = amended
}

pub fn History.latest(self) -> read Revision { @revisions[@revisions.size - 1] }
