// Checks one tender for amendments, and records each when all of it has arrived.
import cores
import io
import ./amendments { Amendment, Document, Notice }
import ./changes
import ./folder { Folder }
import ./history { History }
import ./portal { Session }
import ./schedule
import ./trouble { Trouble }

// `recorded` is the notice in the saved history, which spares reading that at every check.
// `arrived` keeps the latest notice's documents, so that each is only downloaded once.
// `retry` is the wait that followed the last check, if that didn't bring the tender up to date.
pub type Watch {
  pub readonly name: Text,
  id: Text,
  recorded: Notice?,
  closes: Moment?,
  arrived: List<Document> = [],
  pub readonly due: MonotonicTime,
  retry: Duration? = none,
  trouble: Trouble,
}

type Holdup = unfinished(amendment: Int) | outdated(amendment: Int) | canceled

pub fn Watch.resume(files: Folder, name: Str, id: Str) -> Watch {
  recorded = files.load_history(name).map(kept => kept.notice)
  if recorded is some(notice) and notice.id != id {
    fail folder.Damaged { file: "saved/{name}.json", reason: "it's for the tender {notice.id}" }
  }

  Watch {
    name,
    id,
    recorded,
    closes: recorded?.closes,
    due: Clock.monotonic(),
    trouble: Trouble(name),
  }
}

pub fn Watch.last_check_succeeded(self) -> Bool { @retry is none }

// Checks the tender, and sets when it's next due. Returns whether its saved history has news.
pub fn Watch.check(edit self, edit session: Session, files: Folder) -> Bool {
  // A history is only replaced by one that carries on from what was just read from the same file.
  claim before Folder.save_history(_, name, saved) {
    last Folder.load_history(_, loaded) returned kept
      and loaded == name
      and if kept is some(earlier) { carries_on(earlier, saved) }
  }

  has_news = @catch_up(edit session, files) catch e {
    @trouble.report(match e {
      portal.Problem(problem) => problem.message()
      Holdup(:unfinished(number)) => "waiting for the buyer to finish amendment {number}"
      Holdup(:outdated(number)) => "ignoring amendment {number}, since a later one has been seen"
      Holdup(:canceled) => "the check was canceled"
      folder.Damaged(damage) => "{damage}"
      io.Error(error) => "{error}"
    })

    wait = schedule.back_off(@retry, @interval())
    @retry = wait
    @due = Clock.monotonic() + wait
    return false
  }

  @trouble.clear()
  @retry = none
  @due = Clock.monotonic() + @interval()
  has_news
}

// Whether `later` has all of the earlier revisions, and then at most one, with just what has
// changed.
spec fn carries_on(earlier: History, later: History) -> Bool {
  found = changes.compare(earlier.clauses, later.clauses)
  earlier.revisions.is_prefix_of(later.revisions)
    and match later.revisions.size - earlier.revisions.size {
      0 => found.is_empty()
      1 => later.latest().changes == found
      else => false
    }
}

fn Watch.interval(self) -> Duration {
  closes = @closes else return schedule.unknown_closing_interval
  schedule.poll_interval(closes - Clock.now())
}

fn Watch.catch_up(edit self, edit session: Session, files: Folder) -> Bool {
  notice = session.notice(@id)
  if @recorded == notice {
    @closes = notice.closes
    return false
  }

  kept = files.load_history(@name)
  standing = kept?.standing(notice) else :new
  if standing is :outdated { fail Holdup.outdated(notice.amendment) }

  // A closing date counts for the schedule even before the rest of its amendment has come.
  @closes = notice.closes
  if standing is :new { @record(kept, @download(edit session, notice), files) }
  @recorded = notice
  true
}

fn Watch.record(edit self, kept: History?, amendment: Amendment, files: Folder) {
  proved require if kept is some(earlier) { earlier.standing(amendment.notice) is :new }
  claim before Folder.save_history(_, name, saved) {
    name == old @name and if kept is some(earlier) { carries_on(earlier, saved) }
  }

  now = Clock.now()
  updated = cores.compute(() => with_amendment(kept, amendment, now)) else fail Holdup.canceled

  @recorded = none  // A save that fails may still have replaced the file.
  files.save_history(@name, updated)
  if kept?.revisions.size != updated.revisions.size {
    Console.print("{@name}: recorded amendment {updated.latest().label()}")
  }
}

fn Watch.download(edit self, edit session: Session, notice: Notice) -> Amendment {
  claim if succeeds { result.notice == notice }

  if notice.complete {
    @arrived.retain(document => notice.documents.has(document.listing))
    for listing in notice.documents {
      if @arrived.any(document => document.listing == listing) { continue }
      @arrived.push(session.download(@id, listing))
    }
  }

  amendments.assemble(notice, @arrived) else fail Holdup.unfinished(notice.amendment)
}

fn with_amendment(kept: History?, amendment: Amendment, now: Moment) -> History {
  claim if kept is some(earlier) and earlier.standing(amendment.notice) is :new {
    carries_on(earlier, result)
  }

  var updated = copy kept else return history.start(amendment, now)
  updated.record(amendment, now)
  updated
}
