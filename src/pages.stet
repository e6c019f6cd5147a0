// Sets aside a document's page numbers, headers and footers, so that its sentences run on.
import unicode
import ./heading_lines

// `text` has one space between words, and `written` has the buyer's own spacing.
pub data Line { text: Text, written: Str, page: Size, follows_break: Bool = false }

// `running` has each header and footer once, without its page number, in the order first met.
pub data Unpaged { running: List<Text>, lines: List<Line> }

pub fn set_aside(text: Str) -> Unpaged {
  all = lines_of(text)
  running = running_lines(all)
  var lines = List<Line>(), is_in_margin = false
  for position, line in take all {
    if running.has(position) or is_page_label(line.text) {
      while lines.last()?.text == "" { _ = lines.pop() }
      is_in_margin = true
    } else if not (is_in_margin and line.text.is_empty()) {
      follows_break = is_in_margin or lines.last()?.page != line.page
      lines.push(Line { ..line, follows_break })
      is_in_margin = false
    }
  }

  in_order = running.keys().sorted().map(position => running[position])
  Unpaged { running: Set.of(in_order).keys().filter(words => not words.is_empty()), lines }
}

// A form feed doesn't make a blank line, since a sentence may run over it.
fn lines_of(text: Str) -> List<Line> {
  var lines = List<Line>(), page = 0
  for line in text.lines() {
    pieces = line.split('\u{c}').list()
    for at, piece in pieces {
      if at > 0 { page += 1 }
      trimmed = unicode.trim(piece)
      if trimmed.is_empty() and pieces.size > 1 { continue }
      for written in unicode.split_where(trimmed, is_line_break) {
        lines.push(Line { text: unicode.words(written).join(" "), written, page })
      }
    }
  }

  lines
}

fn is_line_break(c: Char) -> Bool { c is '\r' | '\u{b}' | '\u{85}' | '\u{2028}' | '\u{2029}' }

// ## Page numbers

// A sentence can wrap so that "page 3" is alone on its line, so that isn't one.
const label_words: [(Str, Str)] = [("Page ", " of "), ("PAGE ", " OF ")]

// Whether the text is only "Page 3" or "Page 3 of 12".
fn is_page_label(text: Str) -> Bool { after_label(text) == "" }

// What follows the "Page 3" or "Page 3 of 12" that the text begins with.
fn after_label(text: Str) -> Str? {
  (page, of) = try label_words.first_where(((word, _)) => text.starts_with(word))
  rest = try after_number(text[page.size..])
  after_number(rest.strip_prefix(of) else "") else rest
}

fn after_number(text: Str) -> Str? {
  (digits, rest) = unicode.split_prefix_where(text, c => c.is_digit())
  if digits.is_empty() { none } else { rest }
}

// Returns none if the text has no "Page 3" in it.
fn without_label(text: Str) -> Text? {
  for (at, _) in unicode.char_indices(text) {
    if after_label(text[at..]) is some(rest) {
      return "{text[..at]} {rest}".words().list().join(" ")
    }
  }

  none
}

// The numbers in the line that could be its page's, by their positions among its words.
fn Line.lone_numbers(self) -> List<(Size, Int)> {
  // "Section 1" and "Section 2" may each begin a page.
  has_label = heading_lines.parse(@text) is not none
  var found = List<(Size, Int)>()
  for at, word in @text.words().list() {
    if has_label and at == 1 { continue }
    if Int.of(word.parse_digits(10) else continue) is some(number) { found.push((at, number)) }
  }

  found
}

// How far these lines' page numbers seem to be ahead of their pages. Of more than half the lines,
// some two are neighbors or have just one between them.
fn likeliest_lead(lines: [Line]) -> Int? {
  var votes = Map<Int, Int>()
  for at, line in lines {
    for later in lines[at + 1..].first_items(2) {
      if line.lead_shared_with(later) is some(lead) { votes.increment(lead) }
    }
  }

  votes.entry_list().max_by(entry => entry.value)?.key
}

// Returns none unless the lines' numbers differ in just one, which has risen by one each page.
fn Line.lead_shared_with(self, later: Line) -> Int? {
  var growth = Map<Int, Int>()
  for (_, number) in @lone_numbers() { growth.get_or_insert(number, 0) -= 1 }
  for (_, number) in later.lone_numbers() { growth.get_or_insert(number, 0) += 1 }

  [was] = growth.keys().filter(number => growth[number] < 0) else return none
  [now] = growth.keys().filter(number => growth[number] > 0) else return none
  if was - @page == now - later.page { was - @page } else { none }
}

// How the line might read without a page number, if a lone one is `lead` ahead of its page.
fn Line.readings(self, lead: Int?) -> Set<Text> {
  if without_label(@text) is some(rest) { return Set.of([rest]) }

  var readings = Set.of([@text])
  matching = @lone_numbers().filter(((_, number)) => number - @page == lead)
  for (at, _) in matching.first_items(1) + matching.last_items(1) {
    var words = @text.words().list()
    _ = words.remove(at)
    readings.add(words.join(" "))
  }

  readings
}

// ## Running lines

type Edge = top | bottom

// Returns the positions of the running lines, each with its words apart from the page number.
fn running_lines(lines: [Line]) -> Map<Size, Text> {
  var pages = Map<Size, Deque<Size>>()
  for position, line in lines {
    if line.text.is_empty() { continue }
    edit page = pages.get_or_insert(line.page, Deque())
    if not is_page_label(line.text) { page.push_back(position) }
  }

  needed = max(pages.size / 2 + 1, 2)
  var running = Map<Size, Text>()
  loop {
    known = running.size
    for edge in Edge.all {
      outermost =
        pages.filter_map((_, page) => if edge is :top { page.first() } else { page.last() })
      (words, positions) = shared_reading(lines, outermost, needed) else continue
      for position in positions {
        running[position] = words
        edit page = pages[lines[position].page]
        _ = if edge is :top { page.pop_front() } else { page.pop_back() }
      }
    }

    if running.size == known { return running }
  }
}

// What the most of the `outermost` lines read as, and which those are, if there are enough of them.
fn shared_reading(lines: [Line], outermost: [Size], needed: Int) -> (Text, List<Size>)? {
  candidates = outermost.filter(position => not is_whole_clause(lines[position].text))
  if candidates.size < needed { return none }

  lead = likeliest_lead(candidates.map(position => lines[position]))
  var by_reading = Map<Text, List<Size>>()
  for position in candidates {
    for words in lines[position].readings(lead) {
      by_reading.get_or_insert(words, []).push(position)
    }
  }

  best = try by_reading.entry_list().max_by(entry => entry.value.size)
  if best.value.size >= needed { (best.key, best.value) } else { none }
}

// Each lot's page may end with "1.3 Clean up.". If that were a footer, nobody would hear that one
// lot had lost it.
fn is_whole_clause(text: Str) -> Bool {
  number = text.cut(' ').0
  text.ends_with(".") and number.has('.') and number.bytes.all(b => b.is_digit() or b == '.')
}
