// Finds a clause's references to other clauses and to parts.
import unicode
import ./heading_lines

// What a reference calls its target. Either field is empty if the reference doesn't give it.
pub data Name { part: Text = "", number: Text = "" }

// What renumbering can alter: a clause's number, or the label in a part's name. Both of those in
// "paragraph 2.1 of Schedule A" have the paragraph's name. One that begins a range has its `last`.
pub data Label { name: Name, is_of_part: Bool, last: Name? }

pub fn Label.written(self) -> Str {
  if @is_of_part { @name.part.cut(' ').1 else "" } else { @name.number }
}

// A wording, as its labels and the text before, between and after them.
pub type Cited { pub readonly around: List<Str>, pub readonly labels: List<Label> }

const clause_words: [Str] = ["clause", "section", "article", "paragraph"]

const first_words: List<Text> =
  (clause_words + heading_lines.part_words).map(word => word.lower_ascii())

const joiners: [Str] = [",", "and", "or", "to"]

const range_joiners: [Str] = ["to", "through", "-", "–"]

const statute_words: [Str] = ["Act", "Regulations"]
const max_title_words = 8

// These show that a number is a quantity, as in "a section 1.2 m long" or "under clause 4, 5 days".
const units: [Str] = [
  "%", "percent", "mm", "cm", "m", "m2", "m3", "km", "metre", "meter", "kg", "tonne", "hour", "day",
  "week", "month", "year",
]

const kinds_of_day: [Str] = ["working", "business", "calendar"]

pub fn read(wording: Str) -> Cited {
  // Most clauses have none of the words, and it's much quicker to search for them than to read it.
  lowered = wording.lower_ascii()
  if not first_words.any(word => lowered.contains(word)) {
    return Cited { around: [wording], labels: [] }
  }

  tokens = tokens_of(wording)
  var cited = Cited { around: [], labels: [] }, done = 0, at = 0
  while at < tokens.size {
    found = reference_at(tokens, at)
    for (position, label) in found {
      Token { start, text } = tokens[position]
      cited.around.push(wording[done..start])
      cited.labels.push(label)
      done = start + text.size
    }

    at = (found.last()?.0 else at) + 1
  }

  cited.around.push(wording[done..])
  cited
}

pub fn has_any(wording: Str) -> Bool { not read(wording).labels.is_empty() }

// The labels of the reference that begins at this token, if one does, each with its position.
fn reference_at(tokens: [Token], at: Int) -> List<(Int, Label)> {
  leading = part_at(tokens, at)
  word = if leading is none { at } else if text_at(tokens, at + 2) == "," { at + 3 } else { at + 2 }
  (numbers, end) = numbers_after(tokens, word) else return lone_part_at(tokens, at)

  // In "for Lot 2, paragraph 1 of Annex A", the paragraph isn't the lot's.
  trailing = if is_one_of(text_at(tokens, end), ["of"]) { part_at(tokens, end + 1) } else { none }
  if leading is not none and trailing is not none { return lone_part_at(tokens, at) }
  if is_statute_at(tokens, if trailing is none { end } else { end + 3 }) { return [] }

  part = leading else trailing else ""
  found = numbers.map(position => {
    last = last_of_range(tokens, position, tokens[word].text).map(number => Name { part, number })
    (
      position,
      Label { name: Name { part, number: tokens[position].text }, is_of_part: false, last },
    )
  })

  if part.is_empty() { return found }
  of_part = Label { name: found[0].1.name, is_of_part: true, last: none }
  if leading is none { found + [(end + 2, of_part)] } else { [(at + 1, of_part)] + found }
}

// The same, for a part's name that has no clause's number with it.
fn lone_part_at(tokens: [Token], at: Int) -> List<(Int, Label)> {
  part = part_at(tokens, at) else return []
  if is_statute_at(tokens, at + 2) { return [] }

  word = tokens[at].text
  last = heading_lines.part_name(word, last_of_range(tokens, at + 1, word) else "")
  [
    (
      at + 1,
      Label { name: Name { part }, is_of_part: true, last: last.map(to => Name { part: to }) },
    ),
  ]
}

// The positions of the numbers that follow a word such as "clauses", and the position after them.
fn numbers_after(tokens: [Token], word: Int) -> (List<Int>, Int)? {
  if not is_number_at(tokens, word + 1) or not is_noun(tokens[word].text, clause_words) {
    return none
  }

  var numbers: List<Int> = [word + 1], end = word + 2, next = end
  loop {
    if is_item_at(tokens, next) {
      next += 3
      end = next
    } else if is_joiner_at(tokens, next) or is_repeated_at(tokens, next, tokens[word].text) {
      next += 1
    } else if next > end and is_number_at(tokens, next) {
      numbers.push(next)
      next += 1
      end = next
    } else {
      return (numbers, end)
    }
  }
}

// Whether a range gives its word again here, as in "clause 2 to clause 4".
fn is_repeated_at(tokens: [Token], at: Int, word: Str) -> Bool {
  is_one_of(text_at(tokens, at - 1), ["to"]) and is_one_of(text_at(tokens, at), [word])
}

// The label that ends the range which begins with the one at `first`, if it begins one.
fn last_of_range(tokens: [Token], first: Int, word: Str) -> Text? {
  var joiner = first + 1
  while is_item_at(tokens, joiner) { joiner += 3 }
  if not is_one_of(text_at(tokens, joiner), range_joiners) { return none }

  last = if is_repeated_at(tokens, joiner + 1, word) { joiner + 2 } else { joiner + 1 }
  if is_quantity_at(tokens, last) { none } else { "{(try tokens.get(last)).text}" }
}

// Whether "of the" begins here, and leads to a title such as "Health and Safety at Work Act".
fn is_statute_at(tokens: [Token], at: Int) -> Bool {
  if not is_one_of(text_at(tokens, at), ["of"]) { return false }
  if not is_one_of(text_at(tokens, at + 1), ["the"]) { return false }

  var words = 0
  for next in at + 2..tokens.size {
    follows_space = tokens[next].start > tokens[next - 1].start + tokens[next - 1].text.size
    if follows_space { words += 1 }
    if words > max_title_words { break }
    if is_one_of(tokens[next].text, statute_words) { return true }
  }

  false
}

fn part_at(tokens: [Token], at: Int) -> Text? {
  part = try heading_lines.part_name(text_at(tokens, at), text_at(tokens, at + 1))
  if is_quantity_at(tokens, at + 1) { none } else { part }
}

fn is_number_at(tokens: [Token], at: Int) -> Bool {
  heading_lines.is_number(text_at(tokens, at)) and not is_quantity_at(tokens, at)
}

fn is_quantity_at(tokens: [Token], at: Int) -> Bool {
  next = text_at(tokens, at + 1)
  heading_lines.is_number(text_at(tokens, at))
    and (is_noun(next, units)
      or (is_one_of(next, kinds_of_day) and is_noun(text_at(tokens, at + 2), ["day"])))
}

// An item is written as (a), (12) or (iii).
fn is_item_at(tokens: [Token], at: Int) -> Bool {
  inside = text_at(tokens, at + 1)
  text_at(tokens, at) == "("
    and text_at(tokens, at + 2) == ")"
    and (inside.size <= 2 or inside.bytes.all(b => b is 'i' | 'v' | 'x'))
}

fn is_joiner_at(tokens: [Token], at: Int) -> Bool {
  text = text_at(tokens, at)
  is_one_of(text, joiners) or (text == "/" and is_one_of(text_at(tokens, at - 1), ["and"]))
}

fn is_one_of(word: Str, known: [Str]) -> Bool { known.any(one => word.equals_no_case_ascii(one)) }

// Whether the word is one of these, or its plural.
fn is_noun(word: Str, known: [Str]) -> Bool {
  is_one_of(word.strip_suffix("s") else word.trim_suffix("S"), known)
}

// A word, a number such as 3.1, or a mark of punctuation. `start` is its offset in the wording.
type Token { start: Size, text: Str }

fn text_at(tokens: [Token], at: Int) -> Str { tokens.get(at)?.text else "" }

fn tokens_of(wording: Str) -> List<Token> {
  var tokens = List<Token>(), start = 0
  while wording.decode_char(start) is some((first, size)) {
    end = if is_in_word(first) { end_of_word(wording, start) } else { start + size }
    if first != ' ' { tokens.push(Token { start, text: wording[start..end] }) }
    start = end
  }

  tokens
}

// A dot between two digits doesn't end a word.
fn end_of_word(wording: Str, start: Size) -> Size {
  var end = start
  while wording.decode_char(end) is some((c, size)) {
    is_in_number =
      c == '.' and wording[end - 1].is_digit() and wording.get(end + 1) is some('0'..='9')
    if not is_in_word(c) and not is_in_number { break }
    end += size
  }

  end
}

fn is_in_word(c: Char) -> Bool { c.is_digit() or unicode.is_letter(c) }
