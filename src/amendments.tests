import ./samples

const spec_text = "1 Scope\n2 Pay in 30 days\n"

fn whole(name: Str, body: [u8]) -> Document {
  verify(samples.listing(name, body), body) else panic("it matches its own listing")
}

test "a document that's cut off anywhere is refused" {
  cut = spec_text[..each(0..spec_text.size)]
  expect verify(samples.listing("spec", spec_text), cut) is none
}

test "a sign-in page is refused, even if it has the right size" {
  page = "<html>Sign in".pad_end(spec_text.size)
  expect verify(samples.listing("spec", spec_text), page) is none
}

test "a checksum may be in capitals" {
  listed = samples.listing("spec", spec_text)
  expect verify(Listing { ..listed, sha256: listed.sha256.upper_ascii() }, spec_text) is not none
}

test "a file that isn't plain text is one clause, which changes when the file does" {
  start = each(concat(["%PDF-1.7"]), concat(["a\u{0}"]), List.filled(1, u8(0xff)))
  first = whole("plan", concat([start, "\n1 A\n2 B"])).clauses
  expect first.size == 1 and first != whole("plan", concat([start, "\n1 A\n2 C"])).clauses
}

test "a drawing is known by the end of its name, in either case" {
  ending = each(".svg", ".SVG", ".dxf", ".Dxf", ".ifc", ".IFC")
  expect whole("roof{ending}", spec_text).clauses.map(clause => clause.is_binary()) == [true]
  expect whole(each("roof{ending}.txt", "roof{ending[1..]}"), spec_text).clauses.size == 2
}

test "an amendment waits for the portal's word, and for the listed version of every document" {
  notice = samples.notice(1, [("spec", spec_text), ("prices", "1 Fixed")])
  arrived = [whole("spec", spec_text), whole("prices", "1 Fixed")]
  expect assemble(notice, arrived)?.clauses().map(clause => clause.wording)
    == ["Fixed", "Scope", "Pay in 30 days"]
  expect assemble(Notice { ..notice, complete: false }, arrived) is none
  expect assemble(notice, arrived[..1]) is none
  expect assemble(notice, [arrived[0], whole("prices", "1 Older")]) is none
}

test "a notice has to list its documents, once each" {
  listed = json.encode(samples.listing("spec", spec_text))
  start = `{"id":"T-1","amendment":0,"complete":true,"closes":"2027-03-20T12:00:00Z","documents":`
  expect json.try_decode<Notice>("{start}[{listed}]\}") == samples.notice(0, [("spec", spec_text)])
  expect json.try_decode<Notice>("{start}[]\}") is none
  expect json.try_decode<Notice>("{start}[{listed},{listed}]\}") is none
}
