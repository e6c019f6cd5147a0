// The table of answers, which people edit while the watcher runs.
import ./answers { Row }
import ./folder { Folder }
import ./trouble { Trouble }

// A table that's half saved can look like a shorter one, so an edit has to stand for this long.
const settle_time = 3s

// `rows` came from `text`. `pending` is a different text that the file has held since that time.
pub type LiveTable {
  pub readonly rows: List<Row>,
  text: Text,
  pending: (Text, MonotonicTime)? = none,
  trouble: Trouble = Trouble("table of answers"),
}

pub fn LiveTable.load(files: Folder) -> LiveTable {
  text = files.read_table()
  LiveTable { rows: rows_of(text), text }
}

// Returns whether the rows have changed. While the file can't be used, the last good ones stay, so
// that a typing mistake doesn't keep an amendment from everybody.
pub fn LiveTable.refresh(edit self, files: Folder) -> Bool {
  @take_edit(files) catch e {
    @trouble.report("using the last good one, since {e}")
    false
  }
}

fn LiveTable.take_edit(edit self, files: Folder) -> Bool {
  text = files.read_table()
  is_edited = text != @text
  if is_edited {
    if not @has_settled(text) { return false }
    @rows = rows_of(text)
    @text = text
  }

  @pending = none
  @trouble.clear()
  is_edited
}

fn LiveTable.has_settled(edit self, text: Str) -> Bool {
  now = Clock.monotonic()
  if @pending is some((seen, since)) and seen == text { return now - since >= settle_time }
  @pending = (text, now)
  false
}

fn rows_of(text: Str) -> List<Row> {
  answers.parse(text) catch e {
    fail folder.Damaged { file: "answers.csv", reason: e.reason }
  }
}
