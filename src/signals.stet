// Lets the portals' tasks wake the one that writes the lists.
import queue
import tasks

// There's `news` when a history or a check's outcome has changed. The checks only end with --once,
// which sends no news.
pub type Signal = news | checks_ended

pub shared port Signals = queue.Queue<Signal> { handle }

// The publisher reads every history, so one piece of news that's waiting stands for any number.
pub fn new_queue() -> queue.Queue<Signal> { queue.Queue<Signal>.new(1) }

pub fn send(signal: Signal) { _ = queue.try_put(handle, signal) }

// Returns none if no signal comes in time, or the task is canceled.
pub fn wait(limit: Duration) -> Signal? {
  if tasks.limit_waits(limit, () => queue.pop(handle)) is :ok(signal) { signal } else { none }
}

fn handle(take request: queue.Request<Signal>) -> queue.Response<Signal> { Signals.handle(request) }
