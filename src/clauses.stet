// A clause, and where it stands in a tender.
import unicode
import ./heading_lines
import ./numbering

// Where a clause stands in a tender. `part` is a name such as "Schedule A", or empty in the body.
// `number` is empty for a part itself, and for whatever comes before a document's first clause.
// An unnumbered heading `is_above` the clause whose part and number it has.
// `occurrence` tells apart the clauses of a document that uses a name more than once.
pub data Place {
  document: Text,
  part: Text = "",
  number: Text,
  is_above: Bool = false,
  occurrence: Int = 1,
}

// The text before a document's first clause, which has the document's own name.
pub fn Place.opening(document: Str) -> Place { Place { document, number: "" } }

pub fn Place.is_opening(self) -> Bool { @part.is_empty() and @number.is_empty() }

pub fn Place.is_part(self) -> Bool {
  not @part.is_empty() and @number.is_empty() and not @is_above
}

// Whether both are in one part, or in the body of one document.
pub fn Place.is_beside(self, other: Place) -> Bool {
  @document == other.document and @part == other.part
}

// What a row calls the clause, such as "2.1", "Schedule A", "Schedule A 2.1" or "above 2.1".
pub fn Place.name(self) -> Text {
  words: [Str] = [if @is_above { "above" } else { "" }, @part, @number]
  words.filter(word => not word.is_empty()).join(" ")
}

// Reads a name in any case. What isn't a name is taken for a number, which no clause has.
pub fn Place.named(document: Str, name: Str) -> Place {
  claim result.document == document and result.occurrence == 1

  all = unicode.words(name)
  is_above = all is [first, _, ..] and first.equals_no_case_ascii("above")
  words = if is_above { all[1..] } else { all[..] }
  if words is [word, label, ..]
      and heading_lines.part_name(word, unicode.upper(label)) is some(part) {
    return Place { document, part, number: words[2..].join(" "), is_above }
  }

  Place { document, number: words.join(" "), is_above }
}

// `wording` leaves out the clause's number and its subclauses, and has one space between words.
pub data Clause { place: Place, wording: Text }

// Changes and answers refer to a clause by its place, so two clauses must never share one.
pub spec fn have_own_places(all: [Clause]) -> Bool { all.all_distinct(clause => clause.place) }

// Saved histories have this wording, and nothing else to show that a file wasn't text.
const binary_prefix = "(not plain text; SHA-256 "

// A drawing has no clauses, but those who rely on it still have to hear that it has changed. So one
// clause stands for the whole of a file that isn't text.
pub fn binary(document: Str, checksum: Str) -> Clause {
  claim result.is_binary() and result.place.document == document

  Clause { place: Place { document, number: "" }, wording: "{binary_prefix}{checksum})" }
}

// Two such files read alike exactly when their checksums are the same, whatever they're called.
pub proof fn checksum_is_wording(name: Str, checksum: Str, other_name: Str, other_checksum: Str) {
  claim (binary(name, checksum).wording == binary(other_name, other_checksum).wording)
    == (checksum == other_checksum)
}

pub fn Clause.is_binary(self) -> Bool {
  @place.is_opening() and @wording.starts_with(binary_prefix)
}

// The position of each clause's heading, which is the nearest clause above that it's a subclause
// of, or else its part. It has neither if another section or part has begun since that.
pub fn headings(all: [Clause]) -> List<Size?> {
  var found = List<Size?>()
  for at, clause in all {
    var above = Size.of(at - 1)
    while above is some(other) and not all[other].place.heads(clause.place) { above = found[other] }
    found.push(above)
  }

  found
}

// Neither an unnumbered heading nor the text before the first clause heads anything.
fn Place.heads(self, other: Place) -> Bool {
  if not @is_beside(other) or @is_above { return false }
  if @is_part() { not other.number.is_empty() } else { numbering.heads(@number, other.number) }
}
