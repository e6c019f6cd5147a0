import io
import system { FakeDisk }
import ./history
import ./samples

with Fs, Disk, FileInfo, FileControl = FakeDisk.new()

table Reader | file_name: Str {
  ann        | "ann.txt"
  bo         | "bo.txt"
  cy         | "cy.txt"
  unassigned | "_unassigned.txt"
}

const answer_table = """
  tender,amendment,document,clause,answer,writer
  school,0,spec.txt,1,Method,ann
  school,0,spec.txt,1,Price,bo
  school,0,spec.txt,1,Terms,cy
  """

test "every list that can be saved is, whichever others can't" (blocked: List<Reader>) {
  files = Folder.open("bid")
  io.save("bid/answers.csv", answer_table)
  for reader in blocked { io.make_folders("bid/lists/{reader.file_name}") }

  var publishing = Publisher.start(files, ["school"])
  expect publishing.publish(files, Set()) == blocked.is_empty()
  for reader in Reader.all {
    expect blocked.has(reader) or io.exists("bid/lists/{reader.file_name}")
  }
}

test "a list doesn't go on looking current once the folder of histories has gone" {
  files = Folder.open("bid")
  io.save("bid/answers.csv", answer_table)
  files.save_history("school", history.start(samples.amendment(0, "1 Scope"), Moment.epoch()))
  var publishing = Publisher.start(files, ["school"])
  expect publishing.publish(files, Set.of([Text("school")]))

  io.remove_tree("bid/saved")
  expect publishing.publish(files, Set())
  expect io.read_text("bid/lists/ann.txt").ends_with("== school: not downloaded yet ==\n")
}
