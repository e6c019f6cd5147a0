// Builds notices, amendments and rows for the tests of other modules, and describes their changes.
import codec
import sha256
import time
import ./amendments { Amendment, Listing, Notice }
import ./answers { Row }
import ./changes { Change }
import ./clauses { Place }
import ./history { Revision }
import ./rereading

pub fn moment(text: Str) -> Moment { time.parse(text) else panic("that's a timestamp") }

pub fn listing(name: Str, body: [u8]) -> Listing {
  Listing { name, size: body.size, sha256: codec.hex(sha256.sha256(body)) }
}

// `files` has each document's name and text.
pub fn notice(number: Int, files: [(Str, Str)]) -> Notice {
  Notice {
    id: "T-1",
    amendment: number,
    complete: true,
    closes: moment("2027-03-20T12:00:00Z"),
    documents: files.map(((name, text)) => listing(name, text)),
  }
}

pub fn amendment_of(published: Notice, files: [(Str, Str)]) -> Amendment {
  arrived = files.filter_map(((name, text)) => amendments.verify(listing(name, text), text))
  amendments.assemble(published, arrived) else panic("every document is there")
}

// An amendment of one document, which is written with a comma between clauses.
pub fn amendment(number: Int, clauses: Str) -> Amendment {
  edition(number, [("spec.txt", clauses)])
}

// The same, for any documents.
fn edition(number: Int, documents: [(Str, Str)]) -> Amendment {
  texts = documents.map(((_, clauses)) => clauses.replace(", ", "\n\n"))
  files = List.filled_by(documents.size, at => (documents[at].0, texts[at][..]))
  amendment_of(notice(number, files), files)
}

// Amendments 0, 1, 2 and so on of one document, as the lists are given them.
pub fn revisions_of(versions: [Str]) -> List<Revision> {
  revisions_of_documents(versions.map(clauses => [("spec.txt", clauses)]))
}

pub fn revisions_of_documents(versions: [List<(Str, Str)>]) -> List<Revision> {
  var kept = history.start(edition(0, versions[0]), Moment.epoch())
  for number in 1..versions.size {
    kept.record(edition(number, versions[number]), Moment.epoch())
  }

  rereading.revisions(kept)
}

pub fn row(
  amendment: Int,
  clause: Str,
  document: Str = "spec.txt",
  answer: Str = "Method",
  writer: Str = "ann",
) -> Row {
  Row { tender: "school", amendment: "{amendment}", document, clause, answer, writer }
}

// The text of answers.csv.
pub fn table_of(rows: [Str]) -> Text {
  "tender,amendment,document,clause,answer,writer\n{rows.join("\n")}"
}

// Returns a text such as "1 added, 1 moved to Lot 2 1, 2 reworded as terms.txt 7".
pub fn describe(made: [Change]) -> Text {
  descriptions = made.map(change => match change {
    :moved(from, to) => "{name_of(from)} moved to {name_of(to)}"
    :reworded(before, after) => "{name_of(before.place)} reworded as {name_of(after.place)}"
    :added(clause) => "{name_of(clause.place)} added"
    :removed(clause) => "{name_of(clause.place)} removed"
  })

  descriptions.join(", ")
}

// Most tests only have spec.txt, so that goes without saying.
fn name_of(place: Place) -> Text {
  if place.is_opening() { return place.document }
  if place.document == "spec.txt" { place.name() } else { "{place.document} {place.name()}" }
}
