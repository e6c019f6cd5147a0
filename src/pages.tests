// The running lines, and then the others, with a bar between lines.
fn unpaged(text: Str) -> (Text, Text) {
  found = set_aside(text)
  (found.running.join("|"), found.lines.map(line => line.text).join("|"))
}

// A page for each of these last lines.
fn with_feet(feet: [Str]) -> Text {
  List.filled_by(feet.size, at => "Item{at}\n\n{feet[at]}\n").join("\u{c}")
}

test "a line that's only a page number goes, with the blank lines beside it" {
  label = each("Page 3", " Page  3 of 12 ", "PAGE 3 OF 12")
  expect unpaged("a\n\nb\n\n\n{label}\n\nc\n\nd") == ("", "a||b|c||d")
}

test "a line that only mentions a page stays" {
  line = each("page 3", "Page 3.", "See Page 3", "Page 3 of the plan", "Page three", "Page", "3")
  expect unpaged("a\n{line}\nb") == ("", "a|{line}|b")
}

test "a form feed isn't a blank line, and doesn't take one away" {
  expect unpaged("a{each("\u{c}", "\n\u{c}", "\u{c}\n", "\n \u{c}\r\n", "\u{c}\u{c}")}b").1 == "a|b"
  expect unpaged("a{each("\n\n\u{c}", "\u{c}\n\n", "\n\u{c}\n\n")}b").1 == "a||b"
}

test "a running line counts once, without its page number" {
  (first, second, third, words) = each(
    ("Rev A", "Rev  A", "Rev A", "Rev A"),
    ("Rev A Page 1 of 2", "Rev A Page 2 of 2", "Rev A Page 1 of 1", "Rev A"),
    ("Rev A", "Page 2 Rev A", "Rev A Page 3", "Rev A"),
    ("Rev A", "8 Rev A", "Rev A 9", "Rev A"),
    ("Rev 2 - 1 - 2027", "Rev 2 - 2 - 2027", "Rev 2 - 3 - 2027", "Rev 2 - - 2027"),
    ("Rev 2", "Rev 2", "Rev 2", "Rev 2"),
    ("7", "8", "9", ""),
  )
  expect unpaged(with_feet([first, second, third])) == (words, "Item0|Item1|Item2")
}

test "a number that doesn't rise by one each page is wording" {
  (first, second, third) = each((7, 9, 11), (9, 8, 7), (1, 3, 2))
  text = with_feet(["Bays: {first}", "Bays: {second}", "Bays: {third}"])
  expect unpaged(text).0 == "" and unpaged(text).1.count("Bays") == 3
}

test "a running line is on more than half the pages that have text, and on two at least" {
  expect unpaged(with_feet(["Rev A", "Rev A", "x", "y"])).0 == ""
  expect unpaged(with_feet(["Rev A"]) + "\u{c}\n\u{c}").0 == ""
  expect unpaged(with_feet(["Rev A", "x", "Rev A"]) + "\u{c}\n\u{c} \n\u{c}")
    == ("Rev A", "Item0|Item1||x|Item2")
  expect unpaged("a\n1\u{c}\u{c}b\n3\u{c}c\n4") == ("", "a|b|c")
}

test "running lines are in the order first met, and are only set aside at a page's edge" {
  text = "Hall\nBid\nHall\na\nRev A\nHall\n\u{c}Hall\nBid\nb\nRev A\nc\nRev A\nHall\n"
  expect unpaged(text) == ("Hall|Bid|Rev A", "Hall|a|b|Rev A|c")
}

test "a whole clause that ends every page isn't a footer" {
  expect unpaged(with_feet(["1.3 Clean up.", "1.3 Clean up."])).0 == ""
  expect unpaged(with_feet(["10 High St.", "10 High St."])).0 == "10 High St."
}

test "a heading's label isn't a page number, though one may follow it" {
  expect unpaged("Section 1\na\u{c}Section 2\nb") == ("", "Section 1|a|Section 2|b")
  expect unpaged(with_feet(["Section 1 - Roof 1", "Section 1 - Roof 2"])).0 == "Section 1 - Roof"
}

test "a page number is found on alternate pages, and among many other numbers" {
  expect unpaged(with_feet(["Rev A 1", "x", "Rev A 3", "y", "Rev A 5"])).0 == "Rev A"

  figures = List.filled_by(20_000, at => "{at}").join(" ")
  expect unpaged("{figures} 7 a\u{c}{figures} 8 a") == ("{figures} a", "")
  expect unpaged("{figures} a\u{c}{figures} b").0 == ""
}

table Token | text: Str {
  word      | "Rev "
  other     | "tiles "
  page      | "Page "
  one       | "1 "
  two       | "2 "
  huge      | "9223372036854775808 "
  new_line  | "\n"
  new_page  | "\u{c}"
}

test "only page numbers are lost, and no word is made up" (tokens: List<Token>) {
  text = tokens.map(token => token.text).join("")
  (running, rest) = unpaged(text)
  kept = Set.of(unicode.words("{running} {rest}".replace("|", " ")).map(word => "{word}"))
  written = Set.of(unicode.words(text).map(word => "{word}"))
  expect written.has_all(kept)
  expect ["Rev", "tiles"].all(word => kept.has(word) == written.has(word))
}
