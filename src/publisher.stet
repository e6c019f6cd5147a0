// Keeps the lists in step with the saved histories and the table of answers. It reads the histories
// from their files, so a list never shows a change that hasn't been saved.
import cores
import io
import system
import tasks
import ./folder { Folder }
import ./lists
import ./live_table { LiveTable }
import ./trouble { Trouble }

const check_every = 5s

pub type Publisher { tenders: List<Text>, answer_table: LiveTable, trouble: Trouble }

pub fn Publisher.start(files: Folder, take tenders: List<Text>) -> Publisher {
  Publisher { tenders, answer_table: LiveTable.load(files), trouble: Trouble("lists") }
}

// `wait_for_news` returns true once a history has changed, and false if it's interrupted.
pub fn Publisher.run(edit self, files: Folder, wait_for_news: fn() -> Bool) {
  var is_current = false
  while not tasks.is_canceled() {
    if not is_current { is_current = @publish(files) }
    has_news = tasks.limit_waits(check_every, wait_for_news)
    if @answer_table.refresh(files) or has_news { is_current = false }
  }
}

// Returns whether every list is now up to date.
pub fn Publisher.publish(edit self, files: Folder) -> Bool {
  is_current = @save_lists(files) catch e {
    @trouble.report("{e}")
    return false
  }

  @trouble.clear()
  is_current
}

fn Publisher.save_lists(self, files: Folder) -> Bool {
  tenders = @tenders.map(name => {
    lists.Tender { name, revisions: files.load_history(name)?.revisions else [] }
  })

  files.sync()

  texts = cores.compute(() => lists.write_all(tenders, @answer_table.rows)) else return false

  // One list that can't be saved mustn't keep the news from the other writers.
  var failures = List<io.Error>()
  for file_name, text in texts {
    is_written = files.save_list(file_name, text) catch failure {
      failures.push(failure)
      continue
    }

    if is_written {
      Console.line(system.unquoted_line("updated lists/{file_name}"))
    }
  }

  if failures.first() is some(failure) { fail failure }
  files.remove_lists_except(texts.keys())
  true
}
