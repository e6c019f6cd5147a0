// Finds a clause's references to other clauses and to parts.
import unicode
import ./heading_lines

// What a reference calls its target. Either field is empty if the reference doesn't give it.
pub data Name { part: Text = "", number: Text = "" }

// What renumbering can alter: a clause's number, or the label in a part's name. Both of those in
// "paragraph 2.1 of Schedule A" have the paragraph's name. One that begins a range has its `last`.
pub data Label { name: Name, is_of_part: Bool, last: Name? }

pub fn Label.written(self) -> Str {
  if @is_of_part { @name.part.cut(' ').1 else "" } else { @name.number }
}

// A wording, as its labels and the text before, between and after them.
pub type Cited { pub readonly around: List<Str>, pub readonly labels: List<Label> }

const reference_words: [Str] = ["clause", "section", "article", "paragraph"]

const first_words: List<Text> =
  (reference_words + heading_lines.part_words).map(word => word.lower_ascii())

const joiners: [Str] = [",", "and", "or", "to"]

const range_joiners: [Str] = ["to", "through", "-", "–"]

const statute_words: [Str] = ["Act", "Regulations"]
const max_title_words = 8

// These show that a number is a quantity, as in "a section 1.2 m long" or "under clause 4, 5 days".
const units: [Str] = [
  "%", "percent", "mm", "cm", "m", "m2", "m3", "km", "metre", "meter", "kg", "tonne", "hour", "day",
  "week", "month", "year",
]

const kinds_of_day: [Str] = ["working", "business", "calendar"]

pub fn read(wording: Str) -> Cited {
  // Most clauses have none of the words, and it's much quicker to search for them than to read it.
  lowered = wording.lower_ascii()
  if not first_words.any(word => lowered.contains(word)) {
    return Cited { around: [wording], labels: [] }
  }

  tokens = tokens_of(wording)
  var cited = Cited { around: [], labels: [] }, done = 0, at = 0
  while at < tokens.size {
    found = labels_at(tokens, at)
    for (position, label) in found {
      Token { start, text } = tokens[position]
      cited.around.push(wording[done..start])
      cited.labels.push(label)
      done = start + text.size
    }

    at = (found.last()?.0 else at) + 1
  }

  cited.around.push(wording[done..])
  cited
}

pub fn has_any(wording: Str) -> Bool { not read(wording).labels.is_empty() }

// ## The forms of reference
// Positions count tokens, and an `end` is the position just after what was read.

// Each of the `labels` comes with its position.
type Reference { labels: List<(Int, Label)>, end: Int }

// "Schedule A" has the `word` "Schedule" as it was written, and its `label` is the position of "A".
type PartName { name: Text, word: Str, label: Int, end: Int }

// "Clauses 2 and 3(a)" has the `word` "Clauses", and the `positions` of "2" and "3".
type Numbers { word: Str, positions: List<Int>, end: Int }

// The labels of the reference that begins at this token, if one does and it isn't to a statute.
fn labels_at(tokens: [Token], at: Int) -> List<(Int, Label)> {
  found = reference_at(tokens, at) else return []
  if is_statute_at(tokens, found.end) { [] } else { found.labels }
}

fn reference_at(tokens: [Token], at: Int) -> Reference? {
  if part_at(tokens, at) is some(part) {
    return part_then_numbers(tokens, part) else part_alone(tokens, part)
  }

  numbers = try numbers_at(tokens, at)
  numbers_then_part(tokens, numbers) else numbers_alone(tokens, numbers)
}

// "Schedule A, paragraph 2.1", with or without the comma.
fn part_then_numbers(tokens: [Token], part: PartName) -> Reference? {
  numbers = try numbers_at(tokens, after_word(tokens, part.end, ",") else part.end)

  // In "for Lot 2, paragraph 1 of Annex A", the paragraph isn't the lot's.
  if part_after(tokens, numbers) is not none { return none }

  labels = numbers.labels(tokens, part.name)
  Reference { labels: [part.label_beside(labels)] + labels, end: numbers.end }
}

// "Schedule A", which may begin a range such as "Schedule A to Schedule C".
fn part_alone(tokens: [Token], part: PartName) -> Reference {
  last = heading_lines.part_name(part.word, last_of_range(tokens, part.label, part.word) else "")
  label = Label {
    name: Name { part: part.name },
    is_of_part: true,
    last: last.map(to => Name { part: to }),
  }

  Reference { labels: [(part.label, label)], end: part.end }
}

// "Paragraph 2.1 of Schedule A".
fn numbers_then_part(tokens: [Token], numbers: Numbers) -> Reference? {
  part = try part_after(tokens, numbers)
  labels = numbers.labels(tokens, part.name)
  Reference { labels: labels + [part.label_beside(labels)], end: part.end }
}

// "Clauses 2.1(a), 2.2 and 3 to 5".
fn numbers_alone(tokens: [Token], numbers: Numbers) -> Reference {
  Reference { labels: numbers.labels(tokens, ""), end: numbers.end }
}

fn Numbers.labels(self, tokens: [Token], part: Str) -> List<(Int, Label)> {
  @positions.map(position => {
    name = Name { part, number: tokens[position].text }
    last = last_of_range(tokens, position, @word).map(number => Name { part, number })
    (position, Label { name, is_of_part: false, last })
  })
}

// Beside some of its numbers, a part's label follows the clause that the first of them names.
fn PartName.label_beside(self, of_numbers: [(Int, Label)]) -> (Int, Label) {
  (_, first) = of_numbers[0]
  (@label, Label { name: first.name, is_of_part: true, last: none })
}

// ## The pieces of a reference

fn part_at(tokens: [Token], at: Int) -> PartName? {
  (word, label) = (text_at(tokens, at), at + 1)
  name = try heading_lines.part_name(word, text_at(tokens, label))
  if is_quantity_at(tokens, label) { none } else { PartName { name, word, label, end: label + 1 } }
}

// The part that these numbers are "of".
fn part_after(tokens: [Token], numbers: Numbers) -> PartName? {
  part_at(tokens, try after_word(tokens, numbers.end, "of"))
}

fn numbers_at(tokens: [Token], at: Int) -> Numbers? {
  (word, first) = (text_at(tokens, at), at + 1)
  if not is_number_at(tokens, first) or not is_noun(word, reference_words) { return none }

  // `next` looks ahead past joiners, which only count if a number or an item follows.
  var positions: List<Int> = [first], end = first + 1, next = end
  loop {
    if after_item(tokens, next) is some(after) {
      next = after
      end = next
    } else if is_joiner_at(tokens, next) or is_repeated_at(tokens, next, word) {
      next += 1
    } else if next > end and is_number_at(tokens, next) {
      positions.push(next)
      next += 1
      end = next
    } else {
      return Numbers { word, positions, end }
    }
  }
}

// Whether a range gives its word again here, as in "clause 2 to clause 4".
fn is_repeated_at(tokens: [Token], at: Int, word: Str) -> Bool {
  is_one_of(text_at(tokens, at - 1), ["to"]) and is_one_of(text_at(tokens, at), [word])
}

// The label that ends the range which begins with the one at `first`, if it begins one.
fn last_of_range(tokens: [Token], first: Int, word: Str) -> Text? {
  var joiner = first + 1
  while after_item(tokens, joiner) is some(after) { joiner = after }
  if not is_one_of(text_at(tokens, joiner), range_joiners) { return none }

  var last = joiner + 1
  if is_repeated_at(tokens, last, word) { last += 1 }
  if is_quantity_at(tokens, last) { none } else { "{(try tokens.get(last)).text}" }
}

// Whether "of the" begins here, and leads to a title such as "Health and Safety at Work Act".
fn is_statute_at(tokens: [Token], at: Int) -> Bool {
  article = after_word(tokens, at, "of") else return false
  title = after_word(tokens, article, "the") else return false

  var words = 0
  for next in title..tokens.size {
    follows_space = tokens[next].start > tokens[next - 1].start + tokens[next - 1].text.size
    if follows_space { words += 1 }
    if words > max_title_words { break }
    if is_one_of(tokens[next].text, statute_words) { return true }
  }

  false
}

fn is_number_at(tokens: [Token], at: Int) -> Bool {
  heading_lines.is_number(text_at(tokens, at)) and not is_quantity_at(tokens, at)
}

// Whether the number here begins something like "5 days" or "5 Working Days".
fn is_quantity_at(tokens: [Token], at: Int) -> Bool {
  (next, after_next) = (text_at(tokens, at + 1), text_at(tokens, at + 2))
  heading_lines.is_number(text_at(tokens, at))
    and (is_noun(next, units) or (is_one_of(next, kinds_of_day) and is_noun(after_next, ["day"])))
}

// The position after the item that begins here, if one does. It's written as (a), (12) or (iii).
fn after_item(tokens: [Token], at: Int) -> Int? {
  inside = try after_word(tokens, at, "(")
  mark = text_at(tokens, inside)
  if mark.size > 2 and not mark.bytes.all(b => b is 'i' | 'v' | 'x') { return none }
  after_word(tokens, inside + 1, ")")
}

// The next position, if this word or mark of punctuation is here, in any case.
fn after_word(tokens: [Token], at: Int, word: Str) -> Int? {
  if text_at(tokens, at).equals_no_case_ascii(word) { at + 1 } else { none }
}

fn is_joiner_at(tokens: [Token], at: Int) -> Bool {
  text = text_at(tokens, at)
  is_one_of(text, joiners) or (text == "/" and is_one_of(text_at(tokens, at - 1), ["and"]))
}

fn is_one_of(word: Str, known: [Str]) -> Bool { known.any(one => word.equals_no_case_ascii(one)) }

// Whether the word is one of these, or its plural.
fn is_noun(word: Str, known: [Str]) -> Bool {
  is_one_of(word.strip_suffix("s") else word.trim_suffix("S"), known)
}

// ## Tokens

// A word, a number such as 3.1, or a mark of punctuation. `start` is its offset in the wording.
type Token { start: Size, text: Str }

fn text_at(tokens: [Token], at: Int) -> Str { tokens.get(at)?.text else "" }

fn tokens_of(wording: Str) -> List<Token> {
  var tokens = List<Token>(), start = 0
  while wording.decode_char(start) is some((first, size)) {
    end = if is_in_word(first) { end_of_word(wording, start) } else { start + size }
    if first != ' ' { tokens.push(Token { start, text: wording[start..end] }) }
    start = end
  }

  tokens
}

// A dot between two digits doesn't end a word.
fn end_of_word(wording: Str, start: Size) -> Size {
  var end = start
  while wording.decode_char(end) is some((c, size)) {
    is_in_number =
      c == '.' and wording[end - 1].is_digit() and wording.get(end + 1) is some('0'..='9')
    if not is_in_word(c) and not is_in_number { break }
    end += size
  }

  end
}

fn is_in_word(c: Char) -> Bool { c.is_digit() or unicode.is_letter(c) }
