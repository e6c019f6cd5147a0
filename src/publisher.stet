// Keeps the lists in step with the saved histories and the table of answers. It reads the histories
// from their files, so a list never shows a change that hasn't been saved.
import cores
import io
import system
import tasks
import ./checks { Checks }
import ./folder { Folder }
import ./lists
import ./live_table { LiveTable }
import ./rereading
import ./trouble { Trouble }

const check_every = 5s

pub type Publisher { tenders: List<Text>, answer_table: LiveTable, trouble: Trouble }

pub fn Publisher.start(files: Folder, take tenders: List<Text>) -> Publisher {
  Publisher { tenders, answer_table: LiveTable.load(files), trouble: Trouble("lists") }
}

// The tenders whose last checks succeeded before the watcher started. The lists are the only record
// of that, so if they can't be read, each tender has the warning until it has been checked.
pub fn Publisher.left_current(self, files: Folder) -> Set<Text> {
  texts = files.read_lists() catch _ { return Set() }
  Set.of(@tenders.filter(name => lists.show_as_current(texts, name)))
}

// `wait_for_news` returns true once a history or a check's outcome has changed, and false if it's
// interrupted.
pub fn Publisher.run(edit self, files: Folder, wait_for_news: fn() -> Bool) {
  var is_current = false, published = List<io.Stat?>()
  while not tasks.is_canceled() {
    // A check that finds the same notice doesn't read the history, and so wouldn't see any damage.
    stamps = @tenders.map(name => files.history_stamp(name))
    if not is_current or stamps != published { is_current = @publish(files, Checks.confirmed()) }
    published = stamps

    has_news = tasks.limit_waits(check_every, wait_for_news)
    if @answer_table.refresh(files) or has_news { is_current = false }
  }
}

// `confirmed` has the tenders whose last checks succeeded. Returns whether every list is now in
// step with every history.
pub fn Publisher.publish(edit self, files: Folder, confirmed: Set<Text>) -> Bool {
  is_current = @save_lists(files, confirmed) catch e {
    @trouble.report("{e}")
    return false
  }

  @trouble.clear()
  is_current
}

fn Publisher.save_lists(self, files: Folder, confirmed: Set<Text>) -> Bool {
  // One history that can't be read mustn't keep the other tenders' news from the lists.
  var damage = List<folder.Damaged>()
  var tenders = List<lists.Tender>()
  for name in @tenders {
    kept = files.load_history(name) catch e {
      damage.push(match e {
        folder.Damaged(found) => found
        io.Error(error) => folder.Damaged { file: "saved/{name}.json", reason: "{error.reason}" }
      })

      tenders.push(lists.Tender { name, revisions: [], condition: :damaged })
      continue
    }

    condition: lists.Condition = if confirmed.has(name) { :current } else { :doubtful }
    revisions = cores.compute(() => kept.map(rereading.revisions) else []) else return false
    tenders.push(lists.Tender { name, revisions, condition })
  }

  files.sync()

  texts = cores.compute(() => lists.write_all(tenders, @answer_table.rows)) else return false

  // One list that can't be saved mustn't keep the news from the other writers.
  var failures = List<io.Error>()
  for file_name, text in texts {
    is_written = files.save_list(file_name, text) catch failure {
      failures.push(failure)
      continue
    }

    if is_written {
      Console.line(system.unquoted_line("updated lists/{file_name}"))
    }
  }

  if failures.first() is some(failure) { fail failure }
  files.remove_lists_except(texts.keys())
  if damage.first() is some(found) { fail found }
  true
}
