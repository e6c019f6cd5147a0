// Finds the entries in a document's table of contents.
import unicode
import ./pages { Line }

const titles: [Str] = ["Contents", "Table of contents"]

// Returns the position of each entry, with its wording.
pub fn entries(lines: [Line]) -> Map<Size, Text> {
  var found = Map<Size, Text>(), is_in_contents = false
  for position, line in lines {
    if line.text.is_empty() { continue }
    if is_in_contents and entry_wording(line.written) is some(wording) {
      found[position] = wording
    } else {
      is_in_contents = titles.any(title => line.text.equals_no_case_ascii(title))
    }
  }

  found
}

// Returns none unless the line ends in a page number, after a tab or several dots or spaces.
fn entry_wording(written: Str) -> Text? {
  (rest, digits) = unicode.split_suffix_where(unicode.trim(written), c => c.is_digit())
  (title, leader) = unicode.split_suffix_where(rest, c => c is '.' | '…' or c.is_space())
  dots = leader.count(".")
  is_long = dots > 1 or leader.char_count() - dots > 1 or leader.has('\t') or leader.contains("…")
  if digits.is_empty() or title.is_empty() or not is_long { return none }

  full_stop = if has_own_full_stop(leader) { "." } else { "" }
  "{unicode.words(title).join(" ")}{full_stop}"
}

// Whether the first dot stands apart from the others, as in "Rates etc. ....... 4".
fn has_own_full_stop(leader: Str) -> Bool {
  leader.starts_with(".") and match unicode.words(leader) {
    ["."] => true
    [".", others] => others != "."
    else => false
  }
}
