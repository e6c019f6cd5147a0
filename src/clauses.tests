fn outline(text: Str) -> List<Text> {
  split("spec", text).map(clause => "{clause.place.number}|{clause.wording}")
}

test "a document is split at its numbers, and keeps what comes before them" {
  expect outline("School roof\n\n1. Scope\n1.1 Strip the\n  old tiles.\r\n\n2 Materials\n")
    == ["|School roof", "1|Scope", "1.1|Strip the old tiles.", "2|Materials"]
  expect outline("").is_empty() and outline(" \n\n").is_empty()
  expect outline("Dear bidder") == ["|Dear bidder"]
}

test "spacing, a byte-order mark and the encoding of accents aren't wording" {
  expect outline("\u{feff}1.\tThe\u{a0}cafe\u{301}   roof") == outline("1 The caf\u{e9}\nroof\n")
}

test "a quantity, a date or a reference at the start of a line doesn't begin a clause" {
  rest = each("30 days.", "3 weeks.", "2.5 metres.", "3 March.", "2027 Prices.", "2.4.", "7.1. Go.")
  expect outline("2.1 Allow for\n{rest}") == ["2.1|Allow for {rest}"]
}

test "a number is kept as it's written" {
  expect outline("1.0 General\n1.01 Scope") == ["1.0|General", "1.01|Scope"]
}

test "a page number doesn't begin a clause" {
  expect outline("1 Scope.\n\n2\n\nMore") == ["1|Scope. 2 More"]
}

test "the items of a list and the clauses after a gap are found" {
  expect outline("3 Supply:\n3.1 tiles; and\n3.2 nails.\n5 Payment\n5.3 Monthly\n\n9.1\nLast")
    == ["3|Supply:", "3.1|tiles; and", "3.2|nails.", "5|Payment", "5.3|Monthly", "9.1|Last"]
}

test "a number that's used again gets a place of its own" {
  places = split("spec", "1 Scope\n\nAppendix\n\n1 Drawings").map(clause => clause.place)
  expect places.map(place => (place.number, place.occurrence)) == [("1", 1), ("1", 2)]
}

test "wrapping the lines at another width changes nothing" {
  width = each(12..80)
  paragraphs: [Str] = [
    "1 Programme",
    "1.1 Start by 2 March 2027 and finish within 30 days, or 3 weeks after the date in 1.2.",
    "1.2 Keep scaffolds 1.5 metres from the road and 2 m from doors, as in clause 4.1. Tie them.",
  ]

  var wrapped = ""
  for paragraph in paragraphs {
    var line = ""
    for word in paragraph.words() {
      if line.size + word.size > width { wrapped.add("{replace(edit line, "")}\n") }
      line.add("{word} ")
    }

    wrapped.add("{line}\n")
  }

  expect outline(wrapped) == outline(paragraphs.join("\n"))
}

table Piece | text: Str {
  one       | "1 "
  one_one   | "1.1 "
  two       | "2. "
  capital   | "Roof "
  small     | "tiles "
  full_stop | "laid. "
  new_line  | "\n"
}

test "no word is lost, and no two clauses share a place" (pieces: List<Piece>) {
  text = pieces.map(piece => piece.text).join("")
  found = split("spec", text)
  rebuilt = found.map(clause => "{clause.place.number} {clause.wording}").join(" ")
  expect rebuilt.replace("2.", "2").words().list() == text.replace("2.", "2").words().list()
  expect Set.of(found.map(clause => clause.place)).size == found.size
}

test "any text can be split" (text: Text) { _ = split("spec", text) }
