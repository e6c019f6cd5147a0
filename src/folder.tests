import system { FakeDisk }
import ./samples

with Fs, Disk, FileInfo, FileControl = FakeDisk.new()

// One name begins with another.
type Writer = ann | anna | bo

fn lists_of(writers: [Writer]) -> Map<Text, Text> {
  lists.write_all([], writers.map(writer => samples.row(0, "1", writer: writer.name)))
}

table CopyName | text: Str {
  shorter      | "an.txt"
  longer       | "ann - Copy.txt"
  backup       | "bo.txt.bak"
  other        | "done.txt"
}

// A u8 picks the list that's copied.
test "only the lists of writers who have left are removed, whatever is copied beside them" (
  was: List<Writer>,
  now: List<Writer>,
  copies: List<(u8, CopyName)>,
) {
  files = Folder.open("bid")
  (before, after) = (lists_of(was), lists_of(now))
  for name, text in before { _ = files.save_list(name, text) }
  for (pick, name) in copies {
    io.save("bid/lists/{name.text}", before.values()[Int(pick) % before.size])
  }

  for name, text in after { _ = files.save_list(name, text) }
  files.remove_lists_except(after.keys())
  expect Set.of(io.list_names("bid/lists"))
    == Set.of(after.keys() + copies.map(((_, name)) => "{name.text}"))
}
