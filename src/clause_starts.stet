// Guesses which of a document's numbered lines begin clauses.
import time
import unicode
import ./heading_lines { Worded, begun_part }

// The position of a clause's first line, and that line's number and the `rest` of it.
pub data Start { position: Size, number: Str, rest: Str }

// A line that begins with something like 3, 3. or 3.2.1, which may or may not begin a clause.
// One that `is_worded`, such as "Section 3", always does. `part` counts the parts so far, such as
// schedules. `levels` are the 3, 2 and 1 of 3.2.1. `colon` is the position of the line whose colon
// leads to this one.
type NumberedLine {
  position: Size,
  part: Size = 0,
  number: Str,
  levels: List<Int>,
  has_dot: Bool,
  has_final_dot: Bool,
  rest: Str,
  line_above: Str,
  is_worded: Bool = false,
  colon: Size? = none,
}

const max_level_digits = 3   // A longer number is a year or an amount.
const max_label_digits = 18  // After "Section" it isn't, so it only has to fit in an Int.
const punctuation = ascii_set(".,;:)")

// A part that starts the numbers again is read by itself. Any other carries on from the one before,
// so its first clause can show that a line there is only wrapped.
pub fn find(lines: [Text], worded: Map<Size, Worded>) -> List<Start> {
  numbered = numbered_lines(lines, worded)
  var starts = List<NumberedLine>(), from = 0, to = 0
  for in_part in numbered.chunks_by(line => line.part) {
    if in_part.first_where(line => line.begins_clause([])) is some(first) and first.levels < [2] {
      starts.append(starts_among(numbered[from..to], lines))
      from = to
    }

    to += in_part.size
  }

  starts.append(starts_among(numbered[from..], lines))
  starts.map(line => Start { position: line.position, number: line.number, rest: line.rest })
}

fn starts_among(numbered: [NumberedLine], lines: [Text]) -> List<NumberedLine> {
  var starts = Starts {}, at = 0
  while at < numbered.size { at += starts.read(numbered[at..], lines) }
  starts.all
}

// Reads a list, some figures or one line from the front of `rest`. Returns how many lines that was.
fn Starts.read(edit self, rest: [NumberedLine], lines: [Text]) -> Size {
  from rest

  items = @list_size(rest, lines)
  if items > 0 { return items }
  if not @may_take(rest[0], rest[1..]) { return 1 }

  figures = @figures_size(rest, lines)
  if figures > 0 { return figures }

  @add(copy rest[0])
  1
}

// ## The clauses so far, some of which may only be wrapped lines

// Those after the first `settled` each follow an unfinished line, so the next clause may yet show
// that they're only wrapped. Their numbers rise.
type Starts { all: List<NumberedLine> = [], settled: Size = 0 }

// Whether the line could begin the next clause, perhaps in place of some that were only wrapped.
fn Starts.may_take(self, line: NumberedLine, later: [NumberedLine]) -> Bool {
  previous = @all.last()?.levels else []
  line.begins_clause(previous) or line.ends_gap(previous, later) or @lose_any_to(line)
}

fn Starts.add(edit self, take line: NumberedLine) {
  from line

  @all.truncate(@left_standing_by(line))
  if @all.is_empty() or ends_passage(line.line_above) { @settled = @all.size + 1 }
  @all.push(line)
}

fn Starts.lose_any_to(self, line: NumberedLine) -> Bool { @left_standing_by(line) < @all.size }

// How many are left, without those that this line shows to be wrapped.
fn Starts.left_standing_by(self, line: NumberedLine) -> Size {
  lower = @settled + @all[@settled..].partition_point(start => start.levels < line.levels)
  are_wrapped = lower < @all.size and line.shows_wrapped(@all[lower..], @all[lower - 1].levels)
  if are_wrapped { lower } else { @all.size }
}

// A line that follows an unfinished sentence is only wrapped if the next clause's number is higher
// than that of the clause above, and no higher than its own. `suspects` are the lines between the
// clause `above` and this one, whose numbers are no lower than this one's.
fn NumberedLine.shows_wrapped(self, suspects: [NumberedLine], above: [Int]) -> Bool {
  require not suspects.is_empty()

  if @levels <= above or not @begins_clause(above) { return false }
  first = suspects[0]
  is_alone = suspects.size == 1
  is_clause_anyway = @begins_clause(suspects[suspects.size - 1].levels)

  // What looks like a heading may be the start of a sentence, such as "8.1 Within".
  if looks_like_heading(first.line_above) {
    return is_clause_anyway and is_alone and not first.levels.starts_with(above)
  }

  // If this line could be the wrapped one instead, the suspect has to be the odder of the two.
  is_odder = first.levels > @levels or (first.has_final_dot and not @has_final_dot)
  is_clause_anyway or (is_alone and is_odder)
}

fn looks_like_heading(line: Str) -> Bool {
  not line.words().any(word => word.chars.first() is some(c) and unicode.is_lower(c))
}

// ## Reading a numbered line

fn numbered_lines(lines: [Text], worded: Map<Size, Worded>) -> List<NumberedLine> {
  var found = List<NumberedLine>(), part = 0
  colons = leading_colons(lines)
  for position in 0..lines.size {
    if begun_part(worded, position) is not none {
      part += 1
      continue
    }

    numbered = match worded.get(position) {
      some(heading) => worded_line(heading, position)
      none => numbered_line(lines, position)
    }

    // A part's heading leaves no sentence unfinished.
    line = numbered else continue
    is_under_heading = position > 0 and begun_part(worded, position - 1) is not none
    found.push(NumberedLine {
      ..line,
      part,
      line_above: if is_under_heading { "" } else { line.line_above },
      colon: if line.is_worded or is_under_heading { none } else { colons[position] },
    })
  }

  found
}

fn worded_line(heading: Worded, position: Size) -> NumberedLine? {
  NumberedLine {
    position,
    number: heading.number,
    levels: try levels_of(heading.number, max_label_digits),
    has_dot: false,
    has_final_dot: false,
    rest: heading.title,
    line_above: "",
    is_worded: true,
  }
}

fn numbered_line(lines: [Text], position: Size) -> NumberedLine? {
  (first_word, rest) = lines[position].cut(' ')
  number = first_word.trim_suffix(".")
  NumberedLine {
    position,
    number,
    levels: try levels_of(number, max_level_digits),
    has_dot: first_word.has('.'),
    has_final_dot: first_word.ends_with("."),
    rest: rest else "",
    line_above: if position == 0 { "" } else { lines[position - 1] },
  }
}

fn levels_of(number: Str, max_digits: Int) -> List<Int>? {
  var levels = List<Int>()
  for digits in number.split('.') {
    if digits.size > max_digits { return none }
    levels.push(Int(try digits.parse_digits(10)))
  }

  levels
}

// A wrapped sentence can put "30 days" or "2.5 metres" at the start of a line, so a number alone
// isn't enough. A clause shows at least two of three signs.
fn NumberedLine.begins_clause(self, previous: [Int]) -> Bool {
  if @is_worded or (@has_dot and @line_above.is_empty()) { return true }

  has_opening = @has_opening()
  if not @has_dot and not has_opening { return false }

  signs = [has_opening, ends_passage(@line_above), comes_soon_after(@levels, previous)]
  signs.count(sign => sign) >= 2
}

// Whether the words begin as a clause's do: with a capital, and not as a date.
fn NumberedLine.has_opening(self) -> Bool {
  has_capital = @rest.chars.first() is some(c) and not unicode.is_lower(c) and not c.is_digit()
  is_date = time.month_names.has(@rest.cut(' ').0.trim_chars(punctuation))
  @is_worded or (has_capital and (@has_dot or not is_date))
}

// A buyer may skip any number of clauses. The next line then follows on from this one, and none of
// the `later` ones goes back to the numbers that were skipped.
fn NumberedLine.ends_gap(self, previous: [Int], later: [NumberedLine]) -> Bool {
  if @levels <= previous or not @has_opening() { return false }
  next = later.first_where(line => line.has_opening()) else return false
  next.levels > @levels
    and next.levels[0] <= @levels[0] + 1
    and not later.any(line => previous < line.levels <= @levels and line.has_opening())
}

const passage_endings: [Str] = [".", ":", ";", "?", "!", "; and", "; or"]

fn ends_passage(line: Str) -> Bool {
  line.is_empty() or passage_endings.any(ending => line.ends_with(ending))
}

// It allows for gaps, which a buyer leaves by deleting a clause without renumbering.
fn comes_soon_after(levels: [Int], previous: [Int]) -> Bool {
  levels > previous and levels[0] <= (previous.first() else 0) + 2
}

// ## Numbered lists inside a clause

fn NumberedLine.may_open_list(self) -> Bool {
  @levels == [1] and not @is_worded and not @rest.is_empty() and ends_passage(@line_above)
}

// How many of the lines in `rest` are a list inside the latest clause.
fn Starts.list_size(self, rest: [NumberedLine], lines: [Text]) -> Size {
  clause = @all.last() else return 0
  if rest[0].may_open_list() { clause.list_size(rest, lines) } else { 0 }
}

// The same, for this clause, where `rest` begins with an item 1. It's 0 if the numbers start again
// there, as they do in a schedule.
fn NumberedLine.list_size(self, rest: [NumberedLine], lines: [Text]) -> Size {
  require not rest.is_empty()

  var items: List<Size> = [0], next: List<Int>? = none
  for at in 1..rest.size {
    line = rest[at]
    is_like_first =
      not line.is_worded and line.part == @part and line.has_final_dot == rest[0].has_final_dot
    if line.levels == [items.size + 1] and is_like_first {
      items.push(at)
    } else if line.may_open_list() or line.begins_clause(@levels) {
      next = line.levels
      break
    }
  }

  // After two items in clause 2, a 3 is the next clause, unless a later one shows otherwise.
  section = @levels[0]
  if items.size > section and not (next is some(levels) and @levels < levels <= [items.size]) {
    items.truncate(section)
    next = none
  }

  last = items.last() else return 0
  resumes = next is some(levels) and comes_soon_after(levels, @levels) and levels != [items.size, 1]
  if resumes or introduces_list(lines[@position..rest[0].position]) { last + 1 } else { 0 }
}

// Whether a clause's lines so far are one paragraph, which ends in a colon.
fn introduces_list(lines: [Text]) -> Bool {
  last = lines.find_last_where(line => not line.is_empty()) else return false
  lines[last].ends_with(":") and not lines[..last].any(line => line.is_empty())
}

// ## Figures that a colon leads to

// For each line, the position of the one whose colon leads to it. A colon leads through blank
// lines, numbered ones, and the lines that those wrap onto.
fn leading_colons(lines: [Text]) -> List<Size?> {
  var colons = List<Size?>(), colon: Size? = none
  for position, line in lines {
    colons.push(colon)
    if line.ends_with(":") {
      colon = position
    } else if colon is not none and not line.is_empty() and ends_passage(lines[position - 1]) {
      if numbered_line(lines, position) is none { colon = none }
    }
  }

  colons
}

// How many of the lines in `rest` are wording of the latest clause, since its colon leads to
// them, and their numbers don't fit between that clause's and the next one's.
fn Starts.figures_size(self, rest: [NumberedLine], lines: [Text]) -> Size {
  first = rest.first() else return 0
  clause = @all.last() else return 0
  colon = first.colon else return 0
  if colon < clause.position or first.part != clause.part { return 0 }

  size =
    clause.find_next(rest, line => line.reads_as_subclause() and @lose_any_to(line)) else return 0

  last = rest[..size].last() else return 0

  // Under a line such as "Schedule:", numbers that start again soon catch up with the clause's.
  starts_again = first.levels.all(level => level <= 1)
    and first.has_opening()
    and comes_soon_after(rest[size].levels, last.levels)
    and not introduces_list(lines[clause.position..colon + 1])
  if starts_again { return 0 }

  // They stop short of an item 1, since a list that begins there may run on past them.
  rest[1..size].find_where(line => line.may_open_list()).map(at => at + 1) else size
}

// Which of the `rest` is the next clause, among those that a colon leads to and the first clause
// after them. It's the lowest that follows on from this one, or that `shows_wrapped` this one.
fn NumberedLine.find_next(
  self,
  rest: [NumberedLine],
  shows_wrapped: fn(NumberedLine) -> Bool,
) -> Size? {
  var next: Size? = none
  for at, line in rest {
    // From here on, it's the next clause's own colon that leads.
    if next is some(best) and line.colon is some(colon) and colon >= rest[best].position { break }

    begins = line.begins_clause(@levels)
    if ((begins and comes_soon_after(line.levels, @levels)) or shows_wrapped(line))
        and not (next is some(best) and rest[best].outranks(line, rest[best + 1])) {
      next = at
    }

    if begins and (line.colon is none or line.part != @part) { break }
  }

  next
}

// Whether this line is likelier than a `later` one to be the next clause. If they have one number,
// it has to read as a subclause, or have one of its own `below` it.
fn NumberedLine.outranks(self, later: NumberedLine, below: NumberedLine) -> Bool {
  if @levels != later.levels { return @levels < later.levels }
  @reads_as_subclause() or (below.levels == @levels + [1] and below.reads_as_subclause())
}

fn NumberedLine.reads_as_subclause(self) -> Bool { @levels.size > 1 and @has_opening() }
