// Keeps the lists in step with the saved histories and the table of answers. It reads the histories
// from their files, so a list never shows a change that hasn't been saved.
import cores
import io
import system
import tasks
import ./checks { Checks }
import ./folder { Folder }
import ./lists
import ./live_table { LiveTable }
import ./rereading
import ./signals
import ./trouble { Trouble }

const check_every = 5s

// `published` is what the lists were made from, unless they have to be made again.
pub type Publisher {
  tenders: List<Text>,
  answer_table: LiveTable,
  trouble: Trouble,
  published: Sources? = none,
}

type Sources { stamps: List<io.Stat?>, confirmed: Set<Text> }

pub fn Publisher.start(files: Folder, take tenders: List<Text>) -> Publisher {
  Publisher { tenders, answer_table: LiveTable.load(files), trouble: Trouble("lists") }
}

// The tenders whose last checks succeeded before the watcher started. The lists are the only record
// of that, so if they can't be read, each tender has the warning until it has been checked.
pub fn Publisher.left_current(self, files: Folder) -> Set<Text> {
  texts = files.read_lists() catch _ { return Set() }
  Set.of(@tenders.filter(name => lists.show_as_current(texts, name)))
}

// Keeps the lists in step with the news, and with edits to the table.
pub fn Publisher.run_until_stopped(edit self, files: Folder) {
  while not tasks.is_canceled() {
    pause = @refresh(files)
    has_news = signals.wait(pause) == :news
    if @answer_table.refresh(files) or has_news { @published = none }
  }
}

// Keeps the lists in step while checks go on. It first waits, so that checks which
// are soon over only have the lists written once, by the caller.
pub fn Publisher.run_until_checks_end(edit self, files: Folder) {
  var pause = check_every
  while signals.wait(pause) != :checks_ended and not tasks.is_canceled() { pause = @refresh(files) }
}

// Makes the lists again if they're out of step. Returns how long to wait before looking again.
fn Publisher.refresh(edit self, files: Folder) -> Duration {
  // A check that finds the same notice doesn't read the history, and so wouldn't see any damage.
  stamps = @tenders.map(name => files.history_stamp(name))
  now = Clock.monotonic()
  (sources, lapse) = (Sources { stamps, confirmed: Checks.confirmed(now) }, Checks.next_lapse(now))
  if @published != sources {
    @published = if @publish(files, sources.confirmed) { sources } else { none }
  }

  if lapse is some(at) { min(max(at - Clock.monotonic(), 0s), check_every) } else { check_every }
}

// `confirmed` has the tenders that are known to be up to date. Returns whether every list is now in
// step with every history.
pub fn Publisher.publish(edit self, files: Folder, confirmed: Set<Text>) -> Bool {
  is_in_step = @save_lists(files, confirmed) catch e {
    @trouble.report("{e}")
    return false
  }

  @trouble.clear()
  is_in_step
}

fn Publisher.save_lists(self, files: Folder, confirmed: Set<Text>) -> Bool {
  // One history that can't be read mustn't keep the other tenders' news from the lists.
  var damage = List<folder.Damaged>()
  var tenders = List<lists.Tender>()
  for name in @tenders {
    kept = files.load_history(name) catch e {
      damage.push(match e {
        folder.Damaged(found) => found
        io.Error(error) => folder.Damaged { file: "saved/{name}.json", reason: "{error.reason}" }
      })

      tenders.push(lists.Tender { name, revisions: [], condition: :damaged })
      continue
    }

    condition: lists.Condition = if confirmed.has(name) { :current } else { :doubtful }
    revisions = cores.compute(() => kept.map(rereading.revisions) else []) else return false
    tenders.push(lists.Tender { name, revisions, condition })
  }

  files.sync()

  texts = cores.compute(() => lists.write_all(tenders, @answer_table.rows)) else return false

  // One list that can't be saved mustn't keep the news from the other writers.
  var failures = List<io.Error>()
  for file_name, text in texts {
    is_written = files.save_list(file_name, text) catch failure {
      failures.push(failure)
      continue
    }

    if is_written {
      Console.line(system.unquoted_line("updated lists/{file_name}"))
    }
  }

  if failures.first() is some(failure) { fail failure }
  files.remove_lists_except(texts.keys())
  if damage.first() is some(found) { fail found }
  true
}
