// Decides which files are text, and decodes them.

pub spec fn is_text(name: Str, body: [u8]) -> Bool {
  lower = name.lower_ascii()
  is_drawing = lower.ends_with(".svg") or lower.ends_with(".dxf") or lower.ends_with(".ifc")
  is_pdf = lower.ends_with(".pdf") or unmarked(body).trim_start().starts_with("%PDF-")
  is_utf16 = (body.be16(0) == 0xfeff or body.le16(0) == 0xfeff) and body.le32(0) != 0xfeff
  not is_drawing and not is_pdf and (is_utf16 or not body.has(0))
}

// These can be saved as text, but all files of one kind have much the same words.
const other_endings: [Str] = [".svg", ".dxf", ".ifc", ".pdf"]

// Returns none if the file isn't text.
pub fn decode(name: Str, body: [u8]) -> Text? {
  claim (result is not none) == is_text(name, body)
  claim if result is some(text) and is_utf8(body) { text.bytes == body }

  lower = name.lower_ascii()
  if other_endings.any(ending => lower.ends_with(ending)) { return none }
  if unmarked(body).trim_start().starts_with("%PDF-") { return none }

  match body {
    [0xff, 0xfe, 0, 0, ..] => none  // That's the mark of UTF-32.
    [0xff, 0xfe, ..] => from_utf16(body, unit => unit.le16(0))
    [0xfe, 0xff, ..] => from_utf16(body, unit => unit.be16(0))
    _ if body.has(0) => none
    else => if body.utf8() is some(text) { text } else { from_windows_1252(unmarked(body)) }
  }
}

// A file may have kept UTF-8's byte-order mark, whatever follows it.
fn unmarked(body: [u8]) -> [u8] { body.strip_prefix("\u{feff}") else body }

// Half a unit at the end is shown as the replacement character, as half a surrogate pair is.
fn from_utf16(body: [u8], read_unit: fn([u8]) -> u16?) -> Text {
  Text.from_utf16(body.chunks(2).map(unit => read_unit(unit) else 0xfffd))
}

// The characters for the bytes from 0x80 to 0x9f, where Windows-1252 differs from Latin-1. The five
// that it leaves unused keep their numbers, as on Windows, so that no two bytes read alike.
const windows_extras: List<Char> =
  "€\u{81}‚ƒ„…†‡ˆ‰Š‹Œ\u{8d}Ž\u{8f}\u{90}‘’“”•–—˜™š›œ\u{9d}žŸ".char_list()

fn from_windows_1252(body: [u8]) -> Text {
  var text = ""
  for byte in body {
    text.push_char(if byte is 0x80..=0x9f { windows_extras[byte - 0x80] } else { Char(byte) })
  }

  text
}
