// What a clause's number stands beneath, going by its text alone.
//
// Clause 3.2.1 is in the sections 3 and 3.2, whether or not they have headings. Some buyers write
// 3.0 for the heading of section 3. So 3.0 is in that section, as 3.1 is, but it also heads the
// rest.

// The sections that the number is in, outermost first. For 3.2.1, these are 3 and 3.2.
pub fn sections_above(number: Str) -> List<Str> {
  claim every section in result {
    number.starts_with(section) and number.get(section.size) == '.'
  }

  claim every dot, byte in number.bytes {
    if byte == '.' {
      any section in result { section.bytes == number.bytes[..dot] }
    }
  }

  var sections = List<Str>()
  for at, byte in number.bytes {
    if byte == '.' { sections.push(number[..at]) }
  }

  sections
}

// For section 3, this is 3.0.
pub fn zero_heading(section: Str) -> Text { "{section}.0" }

pub fn is_zero_heading(number: Str) -> Bool { number.ends_with(".0") }

// For both 3 and 3.0, this is 3.
fn section_headed_by(number: Str) -> Str { number.trim_suffix(".0") }

// This is 0 for both 3 and 3.0, and 1 for 3.1.
pub fn depth(number: Str) -> Int { section_headed_by(number).count(".") }

// Whether `heading` is a way to write the heading of a section that the number is in. No number
// heads itself.
pub fn heads(heading: Str, number: Str) -> Bool {
  heading != number and number.strip_prefix(section_headed_by(heading))?.starts_with(".") == true
}

// Every number that `heads` this one, outermost first. For 3.2.1, these are 3, 3.0, 3.2 and 3.2.0.
pub fn headings_of(number: Str) -> List<Text> {
  claim every heading in result {
    heading != number
      and (heading.ends_with(".0")
        or (number.starts_with(heading) and number.get(heading.size) == '.'))
  }

  claim every dot, byte in number.bytes {
    if byte == '.' {
      any heading in result { heading.bytes == number.bytes[..dot] }
    }
  }

  sections = sections_above(number)
  var headings = List<Text>()
  for at, section in sections {
    invariant every done in sections[..at] {
      any heading in headings { heading.bytes == done.bytes }
    }

    headings.push(section)
    with_zero = zero_heading(section)
    if with_zero != number { headings.push(with_zero) }
  }

  headings
}
