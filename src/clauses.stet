// Splits a document's text into its numbered clauses.
import time
import unicode

// Where a clause stands in a tender. `number` is empty for whatever comes before a document's first
// clause. `occurrence` tells apart the clauses of a document that uses a number more than once.
pub data Place { document: Text, number: Text, occurrence: Int = 1 }

// `wording` leaves out the clause's number and its subclauses, and has one space between words.
pub data Clause { place: Place, wording: Text }

// A line that begins with something like 3, 3. or 3.2.1, which may or may not begin a clause.
type NumberedLine { number: Str, parts: List<Int>, has_dot: Bool, rest: Str }

const max_part_digits = 3  // A longer number is a year or an amount.
const punctuation = ascii_set(".,;:)")

// Every word of the text ends up in a clause, so a misread number can't hide a change.
pub fn split(document: Str, text: Str) -> List<Clause> {
  var found = List<Clause>(), occurrences = Map<Text, Int>()
  var current = Clause { place: Place { document, number: "" }, wording: "" }
  var current_parts = List<Int>(), line_above = ""

  for raw_line in unicode.nfc(text.trim_prefix("\u{feff}")).lines() {
    line = unicode.words(raw_line).join(" ")
    if numbered_line(line) is some(numbered) and numbered.begins_clause(current_parts, line_above) {
      number = numbered.number
      occurrences.increment(number)
      place = Place { document, number, occurrence: occurrences[number] }
      found.push(replace(edit current, Clause { place, wording: numbered.rest }))
      current_parts = numbered.parts
    } else if not line.is_empty() {
      if not current.wording.is_empty() { current.wording.push(' ') }
      current.wording.add(line)
    }

    line_above = line
  }

  found.push(current)
  found.retain(clause => not clause.place.number.is_empty() or not clause.wording.is_empty())
  found
}

fn numbered_line(line: Str) -> NumberedLine? {
  (first_word, rest) = line.cut(' ')
  number = first_word.trim_suffix(".")
  NumberedLine {
    number,
    parts: try parts_of(number),
    has_dot: first_word.has('.'),
    rest: rest else "",
  }
}

fn parts_of(number: Str) -> List<Int>? {
  var parts = List<Int>()
  for digits in number.split('.') {
    if digits.size > max_part_digits { return none }
    parts.push(Int(try digits.parse_digits(10)))
  }

  parts
}

// A wrapped sentence can put "30 days" or "2.5 metres" at the start of a line, so a number alone
// isn't enough. A clause shows at least two of three signs.
fn NumberedLine.begins_clause(self, previous: [Int], line_above: Str) -> Bool {
  if @has_dot and line_above.is_empty() { return true }

  has_capital = @rest.chars.first() is some(c) and not unicode.is_lower(c) and not c.is_digit()
  is_date = time.month_names.has(@rest.cut(' ').0.trim_chars(punctuation))
  if not @has_dot and (is_date or not has_capital) { return false }

  signs = [has_capital, ends_passage(line_above), comes_soon_after(@parts, previous)]
  signs.count(sign => sign) >= 2
}

const passage_endings: [Str] = [".", ":", ";", "?", "!", "; and", "; or"]

fn ends_passage(line: Str) -> Bool {
  line.is_empty() or passage_endings.any(ending => line.ends_with(ending))
}

// It allows for gaps, which a buyer leaves by deleting a clause without renumbering.
fn comes_soon_after(parts: [Int], previous: [Int]) -> Bool {
  parts > previous and parts[0] <= (previous.first() else 0) + 2
}
