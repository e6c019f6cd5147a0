import io
import system { FakeDisk }

with Fs, Disk, FileInfo, FileControl = FakeDisk.new()

table Reader | file_name: Str {
  ann        | "ann.txt"
  bo         | "bo.txt"
  cy         | "cy.txt"
  unassigned | "_unassigned.txt"
}

const answer_table = """
  tender,amendment,document,clause,answer,writer
  school,0,spec.txt,1,Method,ann
  school,0,spec.txt,1,Price,bo
  school,0,spec.txt,1,Terms,cy
  """

test "every list that can be saved is, whichever others can't" (blocked: List<Reader>) {
  files = Folder.open("bid")
  io.save("bid/answers.csv", answer_table)
  for reader in blocked { io.make_folders("bid/lists/{reader.file_name}") }

  var publishing = Publisher.start(files, ["school"])
  expect publishing.publish(files, Set()) == blocked.is_empty()
  for reader in Reader.all {
    expect blocked.has(reader) or io.exists("bid/lists/{reader.file_name}")
  }
}
