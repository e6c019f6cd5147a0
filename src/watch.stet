// Checks one tender for amendments, and records each when all of it has arrived.
import cores
import io
import system
import ./amendments { Amendment, Document, Notice }
import ./folder { Folder }
import ./history { History }
import ./portal { Session }

// `recorded` is the notice in the saved history, which spares reading that at every check.
// `arrived` keeps the latest notice's documents, so that each is only downloaded once.
pub type Watch {
  name: Text,
  id: Text,
  recorded: Notice?,
  arrived: List<Document> = [],
  last_problem: Text? = none,
}

type Holdup = unfinished(amendment: Int) | outdated(amendment: Int) | canceled

pub type Outcome = current | behind

pub fn Watch.resume(files: Folder, name: Str, id: Str) -> Watch {
  recorded = files.load_history(name).map(kept => kept.notice)
  if recorded is some(notice) and notice.id != id {
    fail folder.Damaged { file: "saved/{name}.json", reason: "it's for the tender {notice.id}" }
  }

  Watch { name, id, recorded }
}

// A problem is logged when it begins, and not at every check.
pub fn Watch.check(edit self, edit session: Session, files: Folder) -> Outcome {
  @catch_up(edit session, files) catch e {
    problem = match e {
      portal.Problem(problem) => problem.message()
      Holdup(:unfinished(number)) => "waiting for the buyer to finish amendment {number}"
      Holdup(:outdated(number)) => "ignoring amendment {number}, since a later one has been seen"
      Holdup(:canceled) => return :behind
      folder.Damaged(damage) => "{damage}"
      io.Error(error) => "{error}"
    }

    if @last_problem != problem { Log.line(system.unquoted_line("{@name}: {problem}")) }
    @last_problem = problem
    return :behind
  }

  if @last_problem.take() is not none {
    Log.line(system.unquoted_line("{@name}: up to date again"))
  }

  :current
}

fn Watch.catch_up(edit self, edit session: Session, files: Folder) {
  notice = session.notice(@id)
  if @recorded == notice { return }

  kept = files.load_history(@name)
  match kept?.standing(notice) else :new {
    :recorded => {}
    :outdated => fail Holdup.outdated(notice.amendment)
    :new => {
      amendment = @download(edit session, notice)
      now = Clock.now()
      updated = cores.compute(() => with_amendment(kept, amendment, now)) else fail Holdup.canceled

      @recorded = none  // A save that fails may still have replaced the file.
      files.save_history(@name, updated)
      if kept?.revisions.size != updated.revisions.size {
        Console.print("{@name}: recorded amendment {updated.latest().label()}")
      }
    }
  }

  @recorded = notice
}

fn Watch.download(edit self, edit session: Session, notice: Notice) -> Amendment {
  if notice.complete {
    @arrived.retain(document => notice.documents.has(document.listing))
    for listing in notice.documents {
      if @arrived.any(document => document.listing == listing) { continue }
      @arrived.push(session.download(@id, listing))
    }
  }

  amendments.assemble(notice, @arrived) else fail Holdup.unfinished(notice.amendment)
}

fn with_amendment(kept: History?, amendment: Amendment, now: Moment) -> History {
  var updated = copy kept else return history.start(amendment, now)
  updated.record(amendment, now)
  updated
}
