// Which tenders are known to be up to date. The portals' tasks record that, for the one that writes
// the lists.

pub shared port Checks = Outcomes { record, confirmed, next_lapse }

// How long after it was due a check may still be waiting or running, with no warning.
const grace = 2m

pub type Outcomes { latest: Map<Text, Outcome> }

// With --once, no other check is due after one that succeeds.
pub type Outcome = failed | succeeded(next_due: MonotonicTime?)

// Every tender is due as the watcher starts.
pub fn Outcomes.new(succeeded: Set<Text>, start: MonotonicTime) -> Outcomes {
  Outcomes { latest: Map.of(succeeded.keys(), tender => (tender, Outcome.succeeded(start))) }
}

// Returns whether that changes what's confirmed.
pub fn Outcomes.record(edit self, tender: Str, outcome: Outcome, now: MonotonicTime) -> Bool {
  was_current = @latest.get(tender)?.is_current(now) else false
  @latest[tender] = outcome
  outcome.is_current(now) != was_current
}

// The tenders whose last checks succeeded, and whose next ones aren't late.
pub fn Outcomes.confirmed(self, now: MonotonicTime) -> Set<Text> {
  claim every tender in result {
    @latest.get(tender) is some(:succeeded(next_due))
      and if next_due is some(due) { now < due + 2m }
  }

  Set.of(@latest.keys().filter(tender => @latest[tender].is_current(now)))
}

// When one of those will first be late, unless it's checked by then.
pub fn Outcomes.next_lapse(self, now: MonotonicTime) -> MonotonicTime? {
  @latest.filter_map((_, outcome) => outcome.lapse()).filter(lapse => now < lapse).min()
}

fn Outcome.is_current(self, now: MonotonicTime) -> Bool {
  self is :succeeded(_) and if @lapse() is some(lapse) { now < lapse } else { true }
}

fn Outcome.lapse(self) -> MonotonicTime? {
  if self is :succeeded(some(due)) { due + grace } else { none }
}
