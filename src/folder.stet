// The files in the watcher's folder.
import io
import json
import ./history { History }
import ./lists

pub type Folder { top: Path }

pub data Damaged { file: Text, reason: Text }

Damaged is Shown {
  fn text(self) -> Text { "{@file} can't be used: {@reason}" }
}

pub fn Folder.open(take top: Path) -> Folder {
  io.make_folders("{top}/saved")
  io.make_folders("{top}/lists")
  Folder { top }
}

// Fails with `busy` if another watcher has the folder.
pub fn Folder.lock(self) -> io.Lock { io.lock("{@top}/saved/", 0s) }

// Returns none if the tender has never been downloaded.
pub fn Folder.load_history(self, tender: Str) -> History? {
  saved = io.read("{@top}/saved/{tender}.json") catch io.Error { reason: :missing, .. } {
    return none
  }

  json.decode_saved<History>(saved) catch e {
    fail Damaged { file: "saved/{tender}.json", reason: "{e}" }
  }
}

// It changes when the history's file does, and is none if that's missing or can't be looked at.
pub fn Folder.history_stamp(self, tender: Str) -> io.Stat? {
  io.stat("{@top}/saved/{tender}.json") catch _ { none }
}

// An amendment's clauses and its changes are in one file, so a crash keeps both or neither.
pub fn Folder.save_history(self, tender: Str, kept: History) {
  io.save("{@top}/saved/{tender}.json", json.encode(kept))
}

// An earlier save may have replaced a file and then failed to sync. Such a file looks up to date,
// so it isn't saved again, but a power cut would still undo it.
pub fn Folder.sync(self) { io.sync_all(["{@top}/saved", "{@top}/lists"]) }

pub fn Folder.read_table(self) -> Text { io.read_text("{@top}/answers.csv") }

// A list that's the same is left alone, so its time shows when it last had news. Returns whether it
// was written.
pub fn Folder.save_list(self, file_name: Str, text: Str) -> Bool {
  if @read_list(file_name) == text.bytes { return false }
  io.save("{@top}/lists/{file_name}", text)
  true
}

// Removes the lists of writers who have left the table, and no file that somebody else has made.
pub fn Folder.remove_lists_except(self, current: [Text]) {
  for entry in io.list("{@top}/lists") {
    if current.has(entry.name) or not entry.name.ends_with(".txt") { continue }
    if entry.stat.kind is :file
        and @read_list(entry.name) is some(contents)
        and lists.is_writers_list(entry.name, contents) {
      io.remove("{@top}/lists/{entry.name}")
    }
  }
}

// The lists as the watcher last left them.
pub fn Folder.read_lists(self) -> List<Text> {
  io.list("{@top}/lists").filter_map(entry => {
    if entry.stat.kind is not :file or not entry.name.ends_with(".txt") { return none }
    contents = try @read_list(entry.name)
    if lists.is_list(entry.name, contents) { contents.utf8_lossy() } else { none }
  })
}

fn Folder.read_list(self, file_name: Str) -> List<u8>? {
  io.read("{@top}/lists/{file_name}") catch io.Error { reason: :missing, .. } { none }
}
