// How long to wait before asking a portal again.

pub const shortest_wait = 1m
pub const longest_wait = 1h

// How often a session is renewed, which is well within the usual time for one to lapse.
pub const keep_alive = 10m

// The longest wait for a tender whose portal has never said when it closes.
pub const unknown_closing_interval = 5m

// The wait between checks of a tender, which is a 200th of the time that's left until it closes.
// A closed tender is still checked, since buyers reopen them.
pub fn poll_interval(time_left: Duration) -> Duration {
  claim 1m <= result <= 1h

  // Until the last minute, there's always another check before the tender closes.
  claim if time_left > 1m { result < time_left }

  if time_left < -longest_wait { return longest_wait }
  min(max(time_left / 200, shortest_wait), longest_wait)
}

pub proof fn nearer_is_never_slower(nearer: Duration, further: Duration) {
  claim if 0s <= nearer <= further { poll_interval(nearer) <= poll_interval(further) }
}

// The wait after a failure, given the wait after the failure before it, if there was one.
pub fn back_off(previous: Duration?, limit: Duration) -> Duration {
  claim result <= limit

  min(if previous is some(wait) { wait * 2 } else { shortest_wait }, limit)
}

expect poll_interval(24h * 30) == 1h
expect poll_interval(100h) == 30m
expect poll_interval(10h) == 3m
expect poll_interval(each(3h, 1s, 0s, -1h)) == 1m
expect poll_interval(-61m) == 1h
expect back_off(none, 1h) == 1m and back_off(4m, 1h) == 8m and back_off(4m, 5m) == 5m
