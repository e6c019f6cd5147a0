// The files in the watcher's folder.
import io
import json
import ./history { History }

pub type Folder { top: Path }

pub data Damaged { file: Text, reason: Text }

Damaged is Shown {
  fn text(self) -> Text { "{@file} can't be used: {@reason}" }
}

pub fn Folder.open(take top: Path) -> Folder {
  io.make_folders("{top}/saved")
  Folder { top }
}

// Fails with `busy` if another watcher has the folder.
pub fn Folder.lock(self) -> io.Lock { io.lock("{@top}/saved/", 0s) }

// Returns none if the tender has never been downloaded.
pub fn Folder.load_history(self, tender: Str) -> History? {
  saved = io.read("{@top}/saved/{tender}.json") catch io.Error { reason: :missing, .. } {
    return none
  }

  json.decode_saved<History>(saved) catch e {
    fail Damaged { file: "saved/{tender}.json", reason: "{e}" }
  }
}

// An amendment's clauses and its changes are in one file, so a crash keeps both or neither.
pub fn Folder.save_history(self, tender: Str, kept: History) {
  io.save("{@top}/saved/{tender}.json", json.encode(kept))
}
