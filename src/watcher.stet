// Watches all of the portals at once, with a task for each, and one more for the lists.
import tasks
import ./checks { Checks }
import ./config
import ./folder { Folder }
import ./portal { Session }
import ./publisher { Publisher }
import ./schedule
import ./signals { Signals }
import ./watch { Watch }

// Every save is all or nothing, so the program can be stopped at any time.
pub type Mode = once | until_stopped

// Returns false if it ran once, and something isn't up to date.
pub fn run(portals: [config.Portal], files: Folder, mode: Mode) -> Bool {
  posts = portals.map(entry => Post.resume(entry, files))
  var publishing = Publisher.start(files, portals.flat_map(entry => entry.tenders.keys()))
  with Checks = checks.Outcomes(publishing.left_current(files), Clock.monotonic()),
      Signals = signals.new_queue() {
    if mode is :once { return check_once(posts, edit publishing, files) }
    keep_watching(posts, edit publishing, files)
    true
  }
}

// Checks every tender and updates the lists. Returns whether everything is up to date.
fn check_once(posts: [Post], edit publishing: Publisher, files: Folder) -> Bool {
  (_, successes) = tasks.all(
    () => publishing.run_until_checks_end(files),
    () => {
      results = tasks.map(posts, post => (copy post).check_once(files))
      signals.send(:checks_ended)
      results
    },
  )
  publishing.publish(files, Checks.confirmed(Clock.monotonic())) and not successes.has(false)
}

fn keep_watching(posts: [Post], edit publishing: Publisher, files: Folder) {
  _ = tasks.all(
    () => publishing.run_until_stopped(files),
    () => tasks.map(posts, post => (copy post).keep_watching(files)),
  )
}

// One portal's session, and the tenders that are watched through it.
type Post { session: Session, watches: List<Watch> }

fn Post.resume(entry: config.Portal, files: Folder) -> Post {
  Post {
    session: Session(entry.site, entry.user, entry.password),
    watches: entry.tenders.map((name, id) => Watch.resume(files, name, id)),
  }
}

// `report` is given each tender that's checked, and whether its history has news.
fn Post.check_due(edit self, files: Folder, report: fn(Watch, Bool)) {
  for edit tender in @watches {
    if tender.due > Clock.monotonic() { continue }
    has_news = tender.check(edit @session, files)
    report(tender, has_news)
  }
}

// Returns whether the tender's warning has to come or go.
fn record_outcome(tender: Watch, next_due: MonotonicTime?) -> Bool {
  outcome: checks.Outcome = if tender.last_check_succeeded() {
    :succeeded(next_due)
  } else {
    :failed
  }

  Checks.record(tender.name, outcome, Clock.monotonic())
}

// Returns whether every check succeeded.
fn Post.check_once(take self, files: Folder) -> Bool {
  var post = self
  post.check_due(files, (tender, _) => { _ = record_outcome(tender, none) })
  post.watches.all(tender => tender.last_check_succeeded())
}

fn Post.keep_watching(take self, files: Folder) {
  var post = self, renew_at = Clock.monotonic() + schedule.keep_alive
  loop {
    post.check_due(files, (tender, has_news) => {
      if record_outcome(tender, tender.due) or has_news { signals.send(:news) }
    })

    if renew_at <= Clock.monotonic() {
      post.session.keep_open() catch _ {}  // If the problem lasts, the next check reports it.
      renew_at = Clock.monotonic() + schedule.keep_alive
    }

    var wake_at = renew_at
    for tender in post.watches { wake_at = min(wake_at, tender.due) }
    if tasks.sleep(wake_at - Clock.monotonic()) is not :woke { return }
  }
}
