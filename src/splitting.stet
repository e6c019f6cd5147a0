// Splits a document's text into its clauses.
import unicode
import ./clause_starts
import ./clauses { Clause, Place, have_own_places }
import ./contents
import ./heading_lines { begun_part }
import ./pages

// Every word but a page number ends up in a clause, so a misread number can't hide a change.
pub fn split(document: Str, text: Str) -> List<Clause> {
  claim have_own_places(result)
  claim every clause in result { clause.place.document == document }

  var found = List<Clause>(), uses = Map<Place, Int>()
  for Clause { place, wording } in take divide(document, text) {
    invariant have_own_places(found)
    invariant every clause in found { is_counted(clause.place, document, uses) }

    first_use = Place { ..place, document, occurrence: 1 }
    uses.increment(first_use)
    found.push(Clause { place: Place { ..first_use, occurrence: uses[first_use] }, wording })
  }

  found
}

// Whether the place has been given out already.
spec fn is_counted(place: Place, document: Str, uses: Map<Place, Int>) -> Bool {
  place.document == document
    and place.occurrence <= (uses.get(Place { ..place, occurrence: 1 }) else 0)
}

// The document's clauses, before those with the same name are told apart.
fn divide(document: Str, text: Str) -> List<Clause> {
  normalized = unicode.nfc(text.trim_prefix("\u{feff}"))
  unpaged = pages.set_aside(normalized)
  entries = contents.entries(unpaged.lines)

  // An entry in the contents is like a blank line: it begins nothing, and leaves nothing
  // unfinished.
  var lines = unpaged.lines.map(line => line.text)
  for position, _ in entries { lines[position] = "" }
  worded = heading_lines.worded(lines, position => unpaged.lines[position].follows_break)
  starts = Map.of(clause_starts.find(lines, worded), start => (start.position, start))

  // The latest line is `held` back for as long as it could be an unnumbered heading.
  var found = List<Clause>(), held: Str = ""
  var current = Clause { place: Place.opening(document), wording: unpaged.running.join(" ") }
  for position, line in lines {
    next = if starts.get(position) is some(start) {
      Clause { place: Place { ..current.place, number: start.number }, wording: start.rest }
    } else if begun_part(worded, position) is some(heading) {
      Clause { place: Place { document, part: heading.part, number: "" }, wording: heading.title }
    } else {
      words = entries.get(position) else line
      if words.is_empty() { continue }
      add_words(edit current.wording, replace(edit held, ""))
      is_finished = not current.place.is_opening() and current.wording.ends_with(".")
      if is_finished and heading_lines.is_unnumbered(line) {
        held = line
      } else {
        add_words(edit current.wording, words)
      }

      continue
    }

    above = Place { ..next.place, is_above: true }
    found.push(replace(edit current, next))
    if not held.is_empty() {
      found.push(Clause { place: above, wording: replace(edit held, "") })
    }
  }

  add_words(edit current.wording, held)
  found.push(current)
  found.retain(clause => not clause.place.is_opening() or not clause.wording.is_empty())
  found
}

fn add_words(edit wording: Text, words: Str) {
  if not wording.is_empty() and not words.is_empty() { wording.push(' ') }
  wording.add(words)
}
