// Watches all of the portals at once, with a task for each, and one more for the lists.
import queue
import tasks
import ./checks { Checks }
import ./config
import ./folder { Folder }
import ./portal { Session }
import ./publisher { Publisher }
import ./schedule
import ./watch { Watch }

// Checks every tender and updates the lists. Returns whether everything is up to date.
pub fn check_once(portals: [config.Portal], files: Folder) -> Bool {
  posts = portals.map(entry => Post.resume(entry, files))
  var publishing = Publisher.start(files, tender_names(portals))
  with Checks = checks.Outcomes(publishing.left_current(files), Clock.monotonic()) {
    (_, are_current) = queue.Queue<Bool>.new(1).with_handle(end => {
      tasks.all(
        () => publishing.keep_up(files, () => queue.pop(end) is :done),
        () => {
          current = tasks.map(posts, post => (copy post).check_once(files))
          queue.close(end)
          current
        },
      )
    })

    publishing.publish(files, Checks.confirmed(Clock.monotonic())) and not are_current.has(false)
  }
}

// Runs until the program is stopped. Every save is all or nothing, so that can happen at any time.
pub fn keep_watching(portals: [config.Portal], files: Folder) {
  var posts = portals.map(entry => Post.resume(entry, files))
  var publishing = Publisher.start(files, tender_names(portals))

  // The publisher reads every history, so one piece of news that's waiting stands for any number.
  with Checks = checks.Outcomes(publishing.left_current(files), Clock.monotonic()) {
    queue.Queue<Bool>.new(1).with_handle(news => {
      _ = tasks.all(
        () => publishing.run(files, () => queue.pop(news) is :ok(_)),
        () => tasks.map(posts, post => (copy post).run(files, () => {
          _ = queue.try_put(news, true)
        })),
      )
    })
  }
}

fn tender_names(portals: [config.Portal]) -> List<Text> {
  portals.flat_map(entry => entry.tenders.keys())
}

// One portal's session, and the tenders that are watched through it.
type Post { session: Session, watches: List<Watch> }

fn Post.resume(entry: config.Portal, files: Folder) -> Post {
  Post {
    session: Session(entry.site, entry.user, entry.password),
    watches: entry.tenders.map((name, id) => Watch.resume(files, name, id)),
  }
}

// `report` is given each tender that's checked, and whether its history has news.
fn Post.check_due(edit self, files: Folder, report: fn(Watch, Bool)) {
  for edit tender in @watches {
    if tender.due > Clock.monotonic() { continue }
    has_news = tender.check(edit @session, files)
    report(tender, has_news)
  }
}

// Returns whether the tender's warning has to come or go.
fn record_outcome(tender: Watch, next_due: MonotonicTime?) -> Bool {
  outcome: checks.Outcome = if tender.is_current() { :succeeded(next_due) } else { :failed }
  Checks.record(tender.name, outcome, Clock.monotonic())
}

// Returns whether every tender is up to date.
fn Post.check_once(take self, files: Folder) -> Bool {
  var post = self
  post.check_due(files, (tender, _) => { _ = record_outcome(tender, none) })
  post.watches.all(tender => tender.is_current())
}

fn Post.run(take self, files: Folder, announce: fn()) {
  var post = self, renew_at = Clock.monotonic() + schedule.keep_alive
  loop {
    post.check_due(files, (tender, has_news) => {
      if record_outcome(tender, tender.due) or has_news { announce() }
    })

    if renew_at <= Clock.monotonic() {
      post.session.keep_open() catch _ {}  // If the problem lasts, the next check reports it.
      renew_at = Clock.monotonic() + schedule.keep_alive
    }

    var wake_at = renew_at
    for tender in post.watches { wake_at = min(wake_at, tender.due) }
    if tasks.sleep(wake_at - Clock.monotonic()) is not :woke { return }
  }
}
