test "a heading's label is followed by nothing, a dash, a colon or only capitals" {
  (line, number, title) = each(
    ("Section 2", "2", ""),
    ("article 2 -", "2", ""),
    ("SECTION 2 - Roof, and walls", "2", "Roof, and walls"),
    ("Section 2—roof", "2", "roof"),
    ("Section 2-Roof", "2", "Roof"),
    ("Article 2.1: Roof", "2.1", "Roof"),
    ("ARTICLE 2. ROOF & WALLS (2027)", "2", "ROOF & WALLS (2027)"),
    ("SECTION 07310 -- TILES", "07310", "TILES"),
  )
  expect parse(line) == Worded { number, title }
}

test "a part's label is a number, a capital letter or a Roman numeral" {
  word = each("Schedule", "Appendix", "Annex", "Part", "Lot")
  label = each("2", "1001", "2.1", "A", "É", "II", "XLIX", "MCMXCIV")
  expect parse("{word.upper_ascii()} {label}: Rates")
    == Worded { part: "{word} {label}", title: "Rates" }
  expect parse("{word} {each("a", "ii", "AB", "IIII", "CIVIL", "OF", "A-1", "2A", "- A")} WORKS")
    is none
}

test "a sentence or a reference isn't a heading" {
  expect parse(
    each(
      "Section 2 of the Act applies to",
      "Section 2 Roof",
      "Section 2.",
      "Section 2 - Roof,",
      "Section 2 - Roof;",
      "Section 2:",
      "Section 2(A) APPLIES",
      "Section 2-4 apply",
      "Section 2 500",
      "Sections 2 - 4",
      "Section B",
      "Section",
    )
  ) is none
}

fn positions(text: Str) -> List<Size> {
  worded(text.lines().map(line => "{line}"), _ => false).keys()
}

test "a heading is first, or follows a blank line, a full stop or a page break" {
  expect positions("Section 1\nSection 2\n\nSection 3\nPay.\nSection 4\nPay as in\nSection 5")
    == [0, 3, 5]
  expect worded(["Pay on time", "Section 5"], at => at == 1).keys() == [1]
}

test "a colon leads through a list of such lines, until something else comes" {
  ending = each("", " - Rates", ",", " - Rates; and")
  gap = each("\n", "\n\n")
  expect positions("Return:{gap}Section 1{ending}{gap}Section 2{ending}\n\nSection 3") == []
  expect positions("Return:\nSection 1\n{each("Section 2 - Rates.", "Sign it.")}\nSection 3") == [3]
}

test "an unnumbered heading is short, begins with a capital, and has no digit or closing mark" {
  expect is_unnumbered(each("Payment", "Health, safety and welfare (on site)", "Étanchéité"))
  expect not is_unnumbered(
    each(
      "Health, safety and welfare on the site",
      "payment",
      "(Payment)",
      "Cover of 5 million",
      "Payment{each(".", ",", ";", ":", "?", "!", ".)", ".”")}",
      "",
    )
  )
}
