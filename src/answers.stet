// The table of which answer addresses which clause, and who is writing it.
import csv
import unicode
import ./clauses { Place }

// `clause` is numbered as it was in `amendment`, and is empty for a whole document.
pub data Row {
  tender: Text,
  amendment: Text,
  document: Text,
  clause: Text,
  answer: Text,
  writer: Text,
}

Row is csv.Csv

pub fn Row.place(self) -> Place { Place.named(@document, @clause) }

pub data BadTable { reason: Text }

// A name becomes part of a file's name, which most disks limit to 255 bytes.
const max_name_bytes = 200

// Whether a writer or a tender can have a file by this name. The watcher's own files begin with
// something other than a letter or a digit.
pub fn is_file_name(name: Str) -> Bool {
  first = name.chars.first() else return false
  (unicode.is_letter(first) or first.is_digit())
    and name.size <= max_name_bytes
    and not name.chars.any(c => c is '/' | '\\' or c.is_unsafe_to_print())
}

// Writers' names are returned in lower case, so that Ann and ann have one list.
pub fn parse(text: Str) -> List<Row> {
  read_rows(text) catch e {
    match e {
      BadTable(bad) => fail bad
      csv.ParseError(problem) => fail BadTable { reason: "{problem}" }
      csv.RecordError(problem) => fail BadTable { reason: "{problem}" }
    }
  }
}

fn read_rows(text: Str) -> List<Row> {
  var reader = csv.named_reader(text, ',')
  reader.rename_columns(name => name.trim().lower_ascii())
  for column in csv.column_names<Row>() {
    if not reader.names.has(column) { fail BadTable { reason: "it has no column named {column}" } }
  }

  var rows = List<Row>()
  while reader.next() {
    if reader.row.all(cell => cell.is_blank()) { continue }
    var row = reader.decode<Row>(csv.RecordOptions { trim_cells: true })
    row.clause = row.clause.trim_suffix(".")
    row.writer = unicode.nfc(unicode.lower(unicode.trim(row.writer)))
    if row.fault() is some(fault) { fail BadTable { reason: "line {reader.line}: {fault}" } }
    rows.push(row)
  }

  rows
}

fn Row.fault(self) -> Str? {
  if [@tender, @amendment, @document, @answer, @writer].any(cell => cell.is_empty()) {
    "only the clause may be left empty"
  } else if not is_file_name(@writer) {
    "a writer's name has to begin with a letter or a digit, and be usable as a file's name"
  } else {
    none
  }
}
