import ./samples

const spec_text = "1 Scope\n2 Pay in 30 days\n"

fn whole(name: Str, body: [u8]) -> Document {
  verify(samples.listing(name, body), body) else panic("it matches its own listing")
}

test "a document that's cut off anywhere is refused" {
  cut = spec_text[..each(0..spec_text.size)]
  expect verify(samples.listing("spec", spec_text), cut) is none
}

test "a sign-in page is refused, even if it has the right size" {
  page = "<html>Sign in".pad_end(spec_text.size)
  expect verify(samples.listing("spec", spec_text), page) is none
}

test "a checksum may be in capitals" {
  listed = samples.listing("spec", spec_text)
  expect verify(Listing { ..listed, sha256: listed.sha256.upper_ascii() }, spec_text) is not none
}

test "a file that isn't plain text is one clause, which changes when the file does" {
  start = each(
    concat(["%PDF-1.7"]),
    concat(["\u{feff}\r\n%PDF-1.7 ", [0xe2]]),
    concat(["a\u{0}"]),
    concat([[0xff, 0]]),
    concat([[0xff, 0xfe, 0, 0]]),
  )
  first = whole("plan", concat([start, "\n1 A\n2 B"])).clauses
  expect first.size == 1 and first != whole("plan", concat([start, "\n1 A\n2 C"])).clauses
}

test "a drawing or a PDF is known by the end of its name, in either case" {
  ending = each(".svg", ".SVG", ".dxf", ".Dxf", ".ifc", ".IFC", ".pdf")
  expect whole("roof{ending}", spec_text).clauses.map(clause => clause.is_binary()) == [true]
  expect whole(each("roof{ending}.txt", "roof{ending[1..]}"), spec_text).clauses.size == 2
}

test "an amendment waits for the portal's word, and for the listed version of every document" {
  notice = samples.notice(1, [("spec", spec_text), ("prices", "1 Fixed")])
  arrived = [whole("spec", spec_text), whole("prices", "1 Fixed")]
  expect assemble(notice, arrived)?.clauses().map(clause => clause.wording)
    == ["Fixed", "Scope", "Pay in 30 days"]
  expect assemble(Notice { ..notice, complete: false }, arrived) is none
  expect assemble(notice, arrived[..1]) is none
  expect assemble(notice, [arrived[0], whole("prices", "1 Older")]) is none
}

test "a notice has to list its documents, once each" {
  listed = json.encode(samples.listing("spec", spec_text))
  start = `{"id":"T-1","amendment":0,"complete":true,"closes":"2027-03-20T12:00:00Z","documents":`
  expect json.try_decode<Notice>("{start}[{listed}]\}") == samples.notice(0, [("spec", spec_text)])
  expect json.try_decode<Notice>("{start}[]\}") is none
  expect json.try_decode<Notice>("{start}[{listed},{listed}]\}") is none
}

// ## Text in other encodings

// `legacy` has a character for each of the piece's bytes in Windows-1252.
table Piece  | text: Str     | legacy: Str {
  first      | "\n1 Roof"    | "\n1 Roof"
  second     | "\r\n2.1 Pay" | "\r\n2.1 Pay"
  pounds     | " £5."        | " \u{a3}5."
  euros      | " €5"         | " \u{80}5"
  quoted     | " “café” "    | " \u{93}caf\u{e9}\u{94} "
  dots       | " so…on"      | " so\u{85}on"
  hard_space | " 5\u{a0}m"   | " 5\u{a0}m"
  last       | " ŸŽ-ÿ"       | " \u{9f}\u{8e}-\u{ff}"
}

fn in_utf16(text: Str, is_big_endian: Bool) -> List<u8> {
  var units = List<u16>(), body = List<u8>()
  units.extend_utf16("\u{feff}{text}")
  for unit in units {
    if is_big_endian { body.put_be16(unit) } else { body.put_le16(unit) }
  }

  body
}

test "a text has the same clauses in every encoding" (pieces: List<Piece>) {
  text = pieces.map(piece => piece.text).join("")
  legacy = pieces.map(piece => piece.legacy).join("").chars.map(c => u8(Int(c)))
  marked = concat(["\u{feff}", text])
  body = each(legacy, marked, in_utf16(text, false), in_utf16(text, true))
  expect whole("spec", body).clauses == whole("spec", text).clauses
}

test "UTF-16 has room for any text" (text: Text, is_big_endian: Bool) {
  written = "1 🏠 {text}"
  expect whole("spec", in_utf16(written, is_big_endian)).clauses == splitting.split("spec", written)
}

test "a change to any byte of Windows-1252 is a change of wording" {
  wordings = List.filled_by(128, at => {
    whole("spec", concat(["1 A", [u8(128 + at)], "z"])).clauses.map(clause => clause.wording)
  })

  expect Set.of(wordings).size == 128 and wordings.all(all => all[0].starts_with("A"))
}

test "a stray byte doesn't cost a text its clauses, whichever byte-order mark it has" {
  stray = each(concat(["\u{feff}1 A\n2 B", [0xa3]]), concat([in_utf16("1 A\n2 B", false), "x"]))
  found = whole("spec", stray).clauses
  expect found.map(clause => clause.place.number) == ["1", "2"] and found[1].wording != "B"
}
