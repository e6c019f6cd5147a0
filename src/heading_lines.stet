// Recognizes the headings that don't begin with a clause's number.
import unicode

// A line such as "SECTION 2 - ROOF", which has a `number`, or "SCHEDULE A - RATES", which has a
// `part`. `title` is what follows its label and any dash or colon.
pub data Worded { part: Text = "", number: Text = "", title: Text }

const section_words: [Str] = ["Section", "Article"]
pub const part_words: [Str] = ["Schedule", "Appendix", "Annex", "Part", "Lot"]

// Returns the worded headings by their positions. `follows_break` says which lines begin a page.
pub fn worded(lines: [Text], follows_break: fn(Size) -> Bool) -> Map<Size, Worded> {
  var found = Map<Size, Worded>(), is_in_list = false
  for position, line in lines {
    if line.is_empty() { continue }
    above = lines[..position].last() else ""
    is_apart = above.is_empty() or above.ends_with(".") or follows_break(position)
    if is_apart and not is_in_list and parse(line) is some(heading) { found[position] = heading }

    is_in_list = line.ends_with(":") or (is_in_list and is_listed_form(line))
  }

  found
}

// The heading at this position, if it begins a part.
pub fn begun_part(headings: Map<Size, Worded>, position: Size) -> read Worded? {
  heading = try headings.get(position)
  if heading.part.is_empty() { none } else { heading }
}

// Forms may be listed with a comma or a semicolon after each.
fn is_listed_form(line: Str) -> Bool {
  not line.ends_with(".") and parse(line.cut(';').0.trim_suffix(",")) is not none
}

// Returns none unless the line reads as a worded heading, whatever is above it.
pub fn parse(line: Str) -> Worded? {
  (word, some(rest)) = line.cut(' ') else return none
  if line.chars.last() is some('.' | ',' | ';' | ':') { return none }

  (written, after) =
    unicode.split_prefix_where(rest, c => unicode.is_letter(c) or c is '0'..='9' | '.')
  label = written.trim_suffix(".")
  if is_number(label) and section_words.any(known => word.equals_no_case_ascii(known)) {
    return Worded { number: label, title: try title_in(after) }
  }

  Worded { part: try part_name(word, label), title: try title_in(after) }
}

// Returns a name such as "Schedule A", whatever case the word is in.
pub fn part_name(word: Str, label: Str) -> Text? {
  known = try part_words.first_where(known => word.equals_no_case_ascii(known))
  is_letter = label.char_count() == 1 and label.chars.all(unicode.is_upper)
  if is_number(label) or is_letter or is_roman(label) { "{known} {label}" } else { none }
}

// The thousands, hundreds, tens and units of a Roman numeral.
const roman_digits: [Str] = [
  "M MM MMM",
  "C CC CCC CD D DC DCC DCCC CM",
  "X XX XXX XL L LX LXX LXXX XC",
  "I II III IV V VI VII VIII IX",
]

// "CIVIL" has only a numeral's letters, but isn't one.
fn is_roman(label: Str) -> Bool {
  var rest = label
  for digits in roman_digits {
    matching = digits.words().filter(digit => rest.starts_with(digit))
    rest = rest.trim_prefix(matching.max_by(digit => digit.size) else "")
  }

  rest.is_empty() and not label.is_empty()
}

pub fn is_number(label: Str) -> Bool {
  label.split('.').all(digits => not digits.is_empty() and digits.bytes.all(b => b.is_digit()))
}

// After a label comes nothing, a dash, a colon or only capitals.
fn title_in(after_label: Str) -> Str? {
  // The hyphen in "A-1" or "2-storey" isn't a dash.
  joined = after_label.strip_prefix("-")?.chars.first()
  if joined is some(c) and (c.is_digit() or unicode.is_lower(c)) { return none }

  rest = after_label.trim_start()
  (mark, title) = unicode.split_prefix_where(rest, c => c is ':' | '-' | '\u{2010}'..='\u{2015}')
  if rest.is_empty() or not mark.is_empty() { return title.trim_start() }

  is_in_capitals = rest.chars.any(unicode.is_upper) and not rest.chars.any(unicode.is_lower)
  if after_label.starts_with(" ") and is_in_capitals { rest } else { none }
}

const max_unnumbered_words = 6

// Whether the line is an unnumbered heading, if it's between a full stop and the next clause.
pub fn is_unnumbered(line: Str) -> Bool {
  unquoted = unicode.split_suffix_where(line, c => c is ')' | ']' | '"' | '\'' | '”' | '’').0
  line.words().count() <= max_unnumbered_words
    and line.chars.first() is some(first)
    and unicode.is_upper(first)
    and not line.chars.any(unicode.is_digit)
    and unquoted.chars.last() is not some('.' | ',' | ';' | ':' | '?' | '!')
}
