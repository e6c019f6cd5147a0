import sim

fn outline(text: Str) -> List<Text> {
  split("spec", text).map(clause => "{clause.place.name()}|{clause.wording}")
}

test "a document is split at its numbers, and keeps what comes before them" {
  expect outline("School roof\n\n1. Scope\n1.1 Strip the\n  old tiles.\r\n\n2 Materials\n")
    == ["|School roof", "1|Scope", "1.1|Strip the old tiles.", "2|Materials"]
  expect outline("").is_empty() and outline(" \n\n").is_empty()
  expect outline("Dear bidder") == ["|Dear bidder"]
}

test "spacing, a byte-order mark and the encoding of accents aren't wording" {
  expect outline("\u{feff}1.\tThe\u{a0}cafe\u{301}   roof") == outline("1 The caf\u{e9}\nroof\n")
}

test "a quantity, a date or a reference at the start of a line doesn't begin a clause" {
  rest = each("30 days.", "3 weeks.", "2.5 metres.", "3 March.", "2027 Prices.", "2.4.", "7.1. Go.")
  expect outline("2.1 Allow for\n{rest}") == ["2.1|Allow for {rest}"]
}

fn numbers(text: Str) -> Text {
  split("spec", text).map(clause => clause.place.name()).join(" ")
}

test "the next clause shows that a line is wrapped" {
  (text, expected) = each(
    ("8.1 Reply within\n10 Working Days\n9 Roof\n10 Payment", "8.1 9 10"),
    ("8.1 Reply within\n9 Working Days or\n10 Calendar Days.\n9 Roof", "8.1 9"),
    ("8.1 reply within\n10 Working Days; and\n8.2 pay.", "8.1 8.2"),
    ("8 Notices\n8.1 Within\n10 Working Days, reply.\n9 Roof", "8 8.1 9"),
    ("4.1 As in clause\n4.2. The Contractor pays\n4.2 Mend leaks", "4.1 4.2"),
    ("4 As in Clause\n4.1. The Contractor pays.\n4.1 Mend leaks", "4 4.1"),
  )
  expect numbers(text) == expected
}

test "a clause under a heading, after a gap or before a schedule isn't taken for a wrapped line" {
  (text, expected) = each(
    ("8 Notices\n8.1 Reply.\n8.1 Sign it.", "8 8.1 8.1"),
    ("8 Terms of payment\n8.1 Pay as in this clause\n8.1. The County pays.", "8 8.1"),
    ("1 Lay clay tiles\n2 Pay within\n2 Working Days\n3 Give a bond", "1 2 3"),
    ("1 Scope\n3 Pay within\n2 Working Days.\n4 Roof", "1 3 4"),
    ("1 Lay tiles\n2 Pay on time\n3 Keep clear by:\n1.5 metres", "1 2 3"),
    ("1 Lay tiles\n2 Pay on time\n\nSchedule\n\n1 Drawings\n2 Plans", "1 2 1 2"),
    ("1 Scope\n1.1 Lay tiles\n2 Price\n\nSchedule\n\n1.1 Drawings", "1 1.1 2 1.1"),
    ("School roof\n1 Scope.\n\nSchedule\n\n1 Drawings", " 1 above 1 1"),
  )
  expect numbers(text) == expected
}

test "a sentence may run over a page break" {
  expect outline("2.1 Keep\n\u{c}1.5 metres clear.") == ["2.1|Keep 1.5 metres clear."]
}

test "a number is kept as it's written" {
  expect outline("1.0 General\n1.01 Scope") == ["1.0|General", "1.01|Scope"]
}

test "a page number doesn't begin a clause" {
  expect outline("1 Scope.\n\n2\n\nMore") == ["1|Scope. 2 More"]
}

test "the items of a list and the clauses after a gap are found" {
  expect outline("3 Supply:\n3.1 tiles; and\n3.2 nails.\n5 Payment\n5.3 Monthly\n\n9.1\nLast")
    == ["3|Supply:", "3.1|tiles; and", "3.2|nails.", "5|Payment", "5.3|Monthly", "9.1|Last"]
}

test "a number that's used again gets a place of its own" {
  places = split("spec", "1 Scope\n\nAppendix\n\n1 Drawings").map(clause => clause.place)
  expect places.map(place => (place.number, place.occurrence)) == [("1", 1), ("1", 2)]
}

test "wrapping the lines at another width changes nothing" {
  width = each(12..80)
  paragraphs: [Str] = [
    "1 Programme",
    "1.1 Start by 2 March 2027 and finish within 30 days, or 3 weeks after the date in 1.2.",
    "1.2 Keep scaffolds 1.5 metres from the road and 2 m from doors, as in clause 4.1. Tie them.",
  ]

  var wrapped = ""
  for paragraph in paragraphs {
    var line = ""
    for word in paragraph.words() {
      if line.size + word.size > width { wrapped.add("{replace(edit line, "")}\n") }
      line.add("{word} ")
    }

    wrapped.add("{line}\n")
  }

  expect outline(wrapped) == outline(paragraphs.join("\n"))
}

table Piece | text: Str {
  one       | "1 "
  one_one   | "1.1 "
  two       | "2. "
  capital   | "Roof "
  small     | "tiles "
  full_stop | "laid. "
  new_line  | "\n"
}

test "no word is lost, and no two clauses share a place" (pieces: List<Piece>) {
  text = pieces.map(piece => piece.text).join("")
  found = split("spec", text)
  rebuilt = found
    .map(
      clause => "{if clause.place.is_above { "" } else { clause.place.number }} {clause.wording}"
    )
    .join(" ")
  expect rebuilt.replace("2.", "2").words().list() == text.replace("2.", "2").words().list()
  expect Set.of(found.map(clause => clause.place)).size == found.size
}

test "every kind of line break divides a text alike" (pieces: List<Piece>) {
  line_break = each("\r\n", "\r\r\n", "\r", "\u{b}", "\u{85}", "\u{2028}", "\u{2029}")
  text = pieces.map(piece => piece.text).join("")
  expect outline(text.replace("\n", line_break)) == outline(text)
}

test "any text can be split" (text: Text) { _ = split("spec", text) }

// ## A model in which the buyer knows where each clause begins

// How a clause's number follows from the one before.
type Advance = subclause | section | section_after_gap | section_without_heading

// A number in a sentence, which looks like the start of a clause if the line breaks before it.
type Figure = own_clause | next_clause | own_section | later_section(Lead)
type Lead = Int where 1 <= it <= 3

// A clause with no figures is a heading, and has no full stop.
type Draft { advance: Advance, figures: Figures, has_blank_line: Bool }
type Figures = List<Figure> where it.size <= 4
type Drafts = List<Draft> where it.size <= 8

type Number { section: Int, subclause: Int = 0 }
Number is Ordered

fn Number.written(self) -> Text {
  if @subclause == 0 { "{@section}" } else { "{@section}.{@subclause}" }
}

fn Number.then(self, advance: Advance) -> Number {
  match advance {
    :subclause => Number { ..self, subclause: @subclause + 1 }
    :section => Number { section: @section + 1 }
    :section_after_gap => Number { section: @section + 2 }
    :section_without_heading => Number { section: @section + 1, subclause: 1 }
  }
}

// README.md's limit leaves out a number that falls between the clause's own and the next one's.
fn sentence(figure: Figure, own: Number, next: Number) -> Text {
  match figure {
    :own_clause => "See clause {own.written()}. The Contractor pays."
    :next_clause => "See clause {next.written()}. The Contractor pays."
    :own_section => "Reply within {own.section} Working Days."
    :later_section(lead) => "Reply within {next.section + lead} Working Days."
  }
}

test "each word stays in its own clause, wherever the lines break" (drafts: Drafts) {
  var text = "", expected = List<Text>(), own = Number { section: 1 }
  for draft in drafts {
    next = own.then(draft.advance)
    sentences = draft.figures.map(figure => sentence(figure, own, next))
    wording = if sentences.is_empty() { "Roof" } else { sentences.join(" ") }
    expected.push("{own.written()}|{wording}")

    text.add(own.written())
    for at, word in wording.words().list() {
      text.add(if at > 0 and Sim.below(2) == 0 { "\n{word}" } else { " {word}" })
    }

    text.add(if draft.has_blank_line { "\n\n" } else { "\n" })
    own = next
  }

  expect outline("{text}{own.written()} End") == expected + ["{own.written()}|End"]
}

// ## Clauses that have a numbered list

test "a list is known by its colon, or by the clause after it" {
  (text, expected) = each(
    ("3.1 Provide:\n1. A plan.\n2. A bond.", "3.1"),
    ("2 Roof\n\n1. Strip it.\n2. Tile it.\n\n3 Walls", "2 3"),
    ("3.1 Bid.\n\nProvide these.\n\n1. A plan.\n2. A bond.\n3. A fee.\n\n3.2 Sign.", "3.1 3.2"),
    ("3.1 Provide:\n1. A plan.\n\nAnd later:\n1. A bond.\n2. A fee.\n3.2 Sign.", "3.1 3.2"),
    ("3.1 Provide:\n1. A plan within\n10 Working Days.\n2. A bond.\n3.2 Sign.", "3.1 3.2"),
  )
  expect numbers(text) == expected
}

test "a schedule, or a document under its table of contents, isn't taken for a list" {
  (text, expected) = each(
    ("2 Pay.\n\nSchedule:\n\n1 Plans.\n2 Rates.\n3 Forms.", "2 1 2 3"),
    ("2 Pay.\n\nSchedule\n\n1 Plans.\n2 Rates.\n2.1 Tiles.", "2 above 1 1 2 2.1"),
    ("Contents:\n1 Scope\n2 Pay\n\n1 Scope\n1.1 Build.\n2 Pay", " 1 2 1 1.1 2"),
    ("0 Read these:\n1 Scope.\n2 Pay.", "0 1 2"),
  )
  expect numbers(text) == expected
}

type ListDraft { advance: Advance, items: Items, style: ItemStyle, has_blank_lines: Bool }
type Items = Int where 0 <= it <= 5
type ListDrafts = List<ListDraft> where it.size <= 6

table ItemStyle | after_number: Str {
  sentence      | ". Give a bond."
  phrase        | ". A bond"
  small         | ". a bond;"
  like_a_clause | " Give a bond."
}

test "a list's items stay in their clause, whatever their numbers" (drafts: ListDrafts) {
  var text = "", expected = List<Text>(), own = Number { section: 1 }
  for draft in drafts {
    next = own.then(draft.advance)
    var items = List.filled_by(draft.items, at => "{at + 1}{draft.style.after_number}")

    // README.md's limit leaves out a last item whose number falls between this one's and the next.
    last = Number { section: items.size }
    if own < last and last < next { _ = items.pop() }

    lines = [if items.is_empty() { "Sign it." } else { "Provide these:" }] + items
    expected.push("{own.written()}|{lines.join(" ")}")
    gap = if draft.has_blank_lines { "\n\n" } else { "\n" }
    text.add("{own.written()} {lines.join(gap)}{gap}")
    own = next
  }

  expect outline("{text}{own.written()} End") == expected + ["{own.written()}|End"]
}

// ## Figures that a colon leads to

test "a time or a quantity that a colon leads to is wording" {
  expect outline(
    "1.1 Tenders must arrive by:\n\n17.00 on Friday 19 March.\n\n1.2 Late ones are refused.\n"
  ) == ["1.1|Tenders must arrive by: 17.00 on Friday 19 March.", "1.2|Late ones are refused."]

  text = "1.1 Supply the following:\n12 Fire doors\n30 Windows\n\n6 No. hatches, painted.\n\n"
    + "2.1 Invoice monthly.\n"
  expect outline(text) == [
    "1.1|Supply the following: 12 Fire doors 30 Windows 6 No. hatches, painted.",
    "2.1|Invoice monthly.",
  ]
}

test "a colon may also lead to real clauses" {
  text = "1.1 Do the following:\n\n1.1.1 Fix slates.\n1.1.2 Supply these:\n40 Ridge tiles\n\n"
    + "1.2 Price these separately:\n\n1.4 Fix gutters.\n1.5 Clear up.\n\n2 Payment:\n\n"
    + "2.1 Invoice monthly.\n"
  expect outline(text) == [
    "1.1|Do the following:",
    "1.1.1|Fix slates.",
    "1.1.2|Supply these: 40 Ridge tiles",
    "1.2|Price these separately:",
    "1.4|Fix gutters.",
    "1.5|Clear up.",
    "2|Payment:",
    "2.1|Invoice monthly.",
  ]
}

test "real clauses after a colon aren't taken for figures, though a later number is as low" {
  (text, expected) = each(
    ("1.1 Arrive by:\n\n17.1 Fix slates.\n\n17.2 Clear up.", "1.1 17.1 17.2"),
    ("1.1 Supply:\nthe doors.\n\n12 Payment\n\n1.2 Sign.", "1.1 12 1.2"),
    ("2 Payment:\n2.1 Invoice.\n2.2 Wait.\n2.1 Sign.", "2 2.1 2.2 2.1"),
    ("1.1 Do these:\n2 Roof\n2.1 Tile it.\n3 Walls\n\n2 Rates", "1.1 2 2.1 3 2"),
    ("1.1 Name:\n1.3 Address:\n1.1 Name:\n1.2 Phone:", "1.1 1.3 1.1 1.2"),
    ("1.1 Pay.\n\nSchedule:\n\n1 Plans.\n1.1 Draw.\n1.2 Print.", "1.1 1 1.1 1.2"),
    ("8.1 Reply within\n9 Working Days, by:\n8.1.1 Post.\n9 Roof\n9.1 Tile.", "8.1 8.1.1 9 9.1"),
    ("1.1 Pay.\nLot 2\nDo these:\n12 Roof.\n1.2 Walls.", "1.1 Lot 2 Lot 2 12 Lot 2 1.2"),
  )
  expect numbers(text) == expected
}

test "a quantity doesn't show that the clause which lists it is only a wrapped line" {
  expect numbers("1.1 Supply:\n12 Fire doors\n2.1 Supply:\n2 Windows\n2.2 Sign.") == "1.1 2.1 2.2"
}

test "a clause may have more than one colon" {
  expect numbers("1.1 Arrive by:\n\n17.00 today.\n\nOr else by:\n\n9.30 tomorrow.\n\n1.2 Sign.")
    == "1.1 1.2"
}

// A line that begins with a time, a quantity or a clause's number.
type Listed { whole: Whole, fraction: Fraction, style: LineStyle, follows_blank: Bool }
type Whole = Int where 1 <= it <= 17
type Fraction = Int where 0 <= it <= 3
type Listing = List<Listed> where it.size <= 4
type Listings = List<(Advance, Listing)> where it.size <= 5

table LineStyle | after_number: Str          | has_capital: Bool {
  bare          | ""                         | false
  time          | " on Friday 19 March."     | false
  quantity      | " Fire doors"              | true
  sentence      | " No. hatches, painted."   | true
  wrapped       | " Fire doors,\nall glazed" | true
}

test "whatever a colon leads to stays in its clause" (listings: Listings) {
  // Items 1, 2, 3… that count as far as the clause's own number have their own test, above.
  var text = "", expected = List<Text>(), own = Number { section: 5 }
  for (advance, listing) in listings {
    next = own.then(advance)
    var wording = "Supply these:", above = own
    for line in listing {
      // README.md's limit leaves out a number that fits between the two clauses, and lines that
      // read just as the next subclause would, or as the next section and its first.
      figure = Number { section: line.whole, subclause: line.fraction }
      is_like_next = line.style.has_capital
        and figure.subclause > 0
        and (figure == next or (above == next and figure == next.then(:subclause)))
      if (own < figure and figure < next) or is_like_next { continue }

      above = figure
      gap = if line.follows_blank { "\n\n" } else { "\n" }
      wording.add("{gap}{figure.written()}{line.style.after_number}")
    }

    expected.push("{own.written()}|{wording.words().list().join(" ")}")
    text.add("{own.written()} {wording}\n\n")
    own = next
  }

  expect outline("{text}{own.written()} End") == expected + ["{own.written()}|End"]
}

// ## Numbers that the buyer has skipped

test "rising quantities aren't taken for clauses after a gap" {
  expect numbers("3.1 Supply these\nQuantity Item\n10 Doors\n11 Windows\n3.2 Fit them") == "3.1 3.2"
  expect numbers("3.1 Reply within\n10 Working Days or\n14 Calendar Days.") == "3.1"
}

// A section with one subclause or more, which comes this far after the one before.
type FarSection { lead: FarLead, has_heading: Bool, subclauses: Lead, has_full_stops: Bool }
type FarLead = Int where 1 <= it <= 40
type FarSections = List<FarSection> where it.size <= 6

test "clauses that follow on from each other are found, however many are skipped before them" (
  sections: FarSections,
) {
  var expected: List<Text> = ["|School roof"], own = 0
  for section in sections {
    own += section.lead
    wording = if section.has_full_stops { "Lay tiles." } else { "Lay tiles" }
    for subclause in 0..=section.subclauses {
      number = Number {
        section: own,
        subclause: if section.has_heading { subclause } else { subclause + 1 },
      }

      expected.push("{number.written()}|{wording}")
    }
  }

  expect outline(expected.join("\n").replace("|", " ")) == expected
}

// ## Pages and contents

test "headers and footers come once before the first clause, and a sentence runs on past them" {
  header = "Hillside School\nInvitation to tender\n\n"
  text = "{header}New roof\n\n1 Scope\n\n1.1 Replace the roof.\n\n1.2 Answer each query within\n\n"
    + "T-104 Rev A    Page 1 of 3\n\u{c}{header}10 Working Days of receiving it.\n\n2 Roof\n\n"
    + "2.1 Lay clay tiles.\n\nT-104 Rev A    Page 2 of 3\n\u{c}{header}"
    + "2.2 Fix the gutters as shown on page 3\n\nT-104 Rev A    Page 3 of 3\n\u{c}"
  expect outline(text) == [
    "|Hillside School Invitation to tender T-104 Rev A New roof",
    "1|Scope",
    "1.1|Replace the roof.",
    "1.2|Answer each query within 10 Working Days of receiving it.",
    "2|Roof",
    "2.1|Lay clay tiles.",
    "2.2|Fix the gutters as shown on page 3",
  ]
}

test "lone page numbers go, but not a figure above one or a sentence that ends half the pages" {
  text =
    "1.1 Tile the hall.\nThe rate is fixed.\n\n7\n\u{c}1.2 Tile the gym.\nThe rate is fixed.\n\n"
      + "8\n\u{c}1.3 The number of spare tiles is:\n250\n\n9\n\u{c}1.4 Clean up.\n\n10\n"
  expect outline(text) == [
    "1.1|Tile the hall. The rate is fixed.",
    "1.2|Tile the gym. The rate is fixed.",
    "1.3|The number of spare tiles is: 250",
    "1.4|Clean up.",
  ]
}

test "the contents begin no clause, and only they lose their last numbers" {
  text = "TABLE OF CONTENTS\n\n1 Scope ........ 2\n2 Prices\t3\n\nSchedule A - Forms     4\n\n1 Scope\n\n"
    + "1.1 Replace the roof.\n\nPage 2 of 4\n\n2 Prices\n\n2.1 Allow these sums:\nScaffold ........ 900\n"
  expect outline(text) == [
    "|TABLE OF CONTENTS 1 Scope 2 Prices Schedule A - Forms",
    "1|Scope",
    "1.1|Replace the roof.",
    "2|Prices",
    "2.1|Allow these sums: Scaffold ........ 900",
  ]
}

// ## Worded headings

test "a section or an article begins a clause, unless it's in a sentence or a list" {
  text = "SECTION 1 - SCOPE\n1.1 Keep to the Building Act.\nSection 2 of the Act applies to\n"
    + "all of the work.\n1.2 Return these forms:\n\nSchedule A - Rates\n\nSchedule B - Staff\n\n"
    + "1.3 Sign each one.\nArticle 2: Roof coverings\n2.1 Lay tiles.\n\nSection 3\n\n3.1 Pay monthly.\n"
  expect outline(text) == [
    "1|SCOPE",
    "1.1|Keep to the Building Act. Section 2 of the Act applies to all of the work.",
    "1.2|Return these forms: Schedule A - Rates Schedule B - Staff",
    "1.3|Sign each one.",
    "2|Roof coverings",
    "2.1|Lay tiles.",
    "3|",
    "3.1|Pay monthly.",
  ]
}

test "a section ends a list, shows a line to be wrapped, and may follow a page number" {
  (text, expected) = each(
    ("3.1 Provide:\n1 A plan.\n2 A bond.\n\nSection 3 - Fees\n3.2 Sign.", "3.1 3 3.2"),
    ("0.1 Read it.\n\nSection 1 - Scope\n\n0.2 Sign.", "0.1 1 0.2"),
    ("8.1 Reply within\n10 Working Days.\nSection 9\n9.1 Sign.", "8.1 9 9.1"),
    ("1.1 Lay tiles\n\nPage 1\n\nSection 7", "1.1 7"),
    ("1.1 Lay tiles\n\u{c}Section 7", "1.1 7"),
    (
      "1.1 Pay.\nSection 999999999999999999\n2 Go\n\nSection 99999999999999999999",
      "1.1 999999999999999999",
    ),
  )
  expect numbers(text) == expected
}

// ## Parts

test "a part runs to the next one, and its numbers may start again" {
  text = "SECTION 1 - SCOPE\n\n1.1 Replace the roof.\n\nSECTION 2 - ROOF\n\n2.1 Lay clay tiles.\n\n"
    + "SCHEDULE A - RATES\nThese exclude tax.\n\n1 Materials\n\n2 Dayworks\n\n"
    + "2.1 Labour is paid at cost.\n\nANNEX II DRAWINGS\n\n1.1 Use the latest issue.\n"
  expect outline(text) == [
    "1|SCOPE",
    "1.1|Replace the roof.",
    "2|ROOF",
    "2.1|Lay clay tiles.",
    "Schedule A|RATES These exclude tax.",
    "Schedule A 1|Materials",
    "Schedule A 2|Dayworks",
    "Schedule A 2.1|Labour is paid at cost.",
    "Annex II|DRAWINGS",
    "Annex II 1.1|Use the latest issue.",
  ]
  expect split("spec", text).all(clause => clause.place.occurrence == 1)
  expect clauses.headings(split("spec", text)) == [none, 0, none, 2, none, 4, 4, 6, none, 8]
}

test "a part's first clause is found, and isn't taken for an item or to show a wrapped line" {
  (text, expected) = each(
    ("7.1 Pay.\nLot 2\n2.1 lay tiles", "7.1 Lot 2 Lot 2 2.1"),
    ("7.1 Pay.\nLot 2\nThe hall\n1 Roof", "7.1 Lot 2 Lot 2 1"),
    ("7.1 Pay.\nLot 2\nThe hall\n8 Roof", "7.1 Lot 2 Lot 2 8"),
    ("1 Scope\n2 Roof\n\nLot 2\n1.1 Lay tiles.", "1 2 Lot 2 Lot 2 1.1"),
    ("5.1 Give:\n1 A plan.\nLot 2\n2 Roof", "5.1 Lot 2 Lot 2 2"),
    ("1 Pay.\nLot 2\nDo these:\n1 Roof.\n2 Walls.", "1 Lot 2 Lot 2 1 Lot 2 2"),
    ("1 Scope\n5 Pay\n5.1 Sign.\nLot 2\n1 Roof\n2 Walls", "1 5 5.1 Lot 2 Lot 2 1 Lot 2 2"),
  )
  expect numbers(text) == expected
}

test "numbers that carry on into the next part still show a wrapped line or a list" {
  above = each("2 Reply within\n3 Working Days.", "2 Roof\n\n1. Strip it.\n2. Tile it.")
  expect numbers("{above}\n\nPART B\n\n3 Walls") == "2 Part B Part B 3"
}

// ## Unnumbered headings

test "a short line between a full stop and the next clause is a clause of its own" {
  text = "1.1 Lay tiles.\n\nPayment and retention\n\n2.1 Site visit\n\nNot required\n\n"
    + "2.2 Insure the works.\n\nCover of 5 million\n\n2.3 Invoice monthly.\n\n"
    + "Send each invoice to the County's surveyor\n\n2.4 Keep records.\n\nLot 2\n\n"
    + "1.1 Paint the hall.\nColours\n1.2 Use white.\n\nEnd of document\n"
  expect outline(text) == [
    "1.1|Lay tiles.",
    "above 2.1|Payment and retention",
    "2.1|Site visit Not required",
    "2.2|Insure the works. Cover of 5 million",
    "2.3|Invoice monthly. Send each invoice to the County's surveyor",
    "2.4|Keep records.",
    "Lot 2|",
    "Lot 2 1.1|Paint the hall.",
    "above Lot 2 1.2|Colours",
    "Lot 2 1.2|Use white. End of document",
  ]
  expect clauses.headings(split("spec", text)).last_items(4) == [none, 6, 6, 6]
}

test "headings are found at the foot of a page, and at the top of one" {
  text = "1.1 Lay tiles.\n\nPayment\n\nPage 1 of 3\n\u{c}2.1 Invoice monthly, to\nthe County Surveyor\n\n"
    + "Page 2 of 3\n\u{c}Appendix 1\n\n1 Site plan\n\nPage 3 of 3\n\u{c}"
  expect outline(text) == [
    "1.1|Lay tiles.",
    "above 2.1|Payment",
    "2.1|Invoice monthly, to the County Surveyor",
    "Appendix 1|",
    "Appendix 1 1|Site plan",
  ]
}

test "an unnumbered heading is one line, and needs a clause's own full stop above it" {
  (text, expected) = each(
    (
      "1.1 Pay.\nSchedules\n\nLot 2 - Gym\nTile it.\nRoof\n1 Strip.",
      "1.1 above Lot 2 Lot 2 above Lot 2 1 Lot 2 1",
    ),
    ("Dear bidder.\nGeneral\n1.1 Pay.", " 1.1"),
    ("1.\nGeneral\n1.1 Pay.", "1 1.1"),
    ("1.1 Pay.\nTerms\nGeneral\n1.2 Sign.", "1.1 1.2"),
    ("1.1 Pay.\nContents\nRates etc.   2\nForms   3\n1.2 Sign.", "1.1 1.2"),
  )
  expect numbers(text) == expected
}
