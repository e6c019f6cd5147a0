// Keeps the lists in step with the saved histories and the table of answers. It reads the histories
// from their files, so a list never shows a change that hasn't been saved.
import cores
import system
import ./answers { Row }
import ./folder { Folder }
import ./lists

pub type Publisher { tenders: List<Text>, rows: List<Row> }

pub fn Publisher.start(files: Folder, take tenders: List<Text>) -> Publisher {
  Publisher { tenders, rows: rows_of(files.read_table()) }
}

fn rows_of(table_text: Str) -> List<Row> {
  answers.parse(table_text) catch e {
    fail folder.Damaged { file: "answers.csv", reason: e.reason }
  }
}

// Returns whether every list is now up to date.
pub fn Publisher.publish(self, files: Folder) -> Bool {
  @save_lists(files) catch e {
    Log.line(system.unquoted_line("the lists can't be updated: {e}"))
    false
  }
}

fn Publisher.save_lists(self, files: Folder) -> Bool {
  tenders = @tenders.map(name => {
    lists.Tender { name, revisions: files.load_history(name)?.revisions else [] }
  })

  files.sync()

  texts = cores.compute(() => lists.write_all(tenders, @rows)) else return false
  for file_name, text in texts {
    if files.save_list(file_name, text) {
      Console.line(system.unquoted_line("updated lists/{file_name}"))
    }
  }

  files.remove_lists_except(texts.keys())
  true
}
