// The wording, with what `show` gives in place of each label.
fn filled(wording: Str, show: fn(Label) -> Text) -> Text {
  cited = read(wording)
  var text = "{cited.around[0]}"
  for at, label in cited.labels { text.add("{show(label)}{cited.around[at + 1]}") }
  text
}

// Each label has to be found just where it's in angle brackets.
fn expect_labels(marked: Str) {
  wording = marked.replace("<", "").replace(">", "")
  expect filled(wording, label => "<{label.written()}>") == marked
}

test "a reference is one of four words, in any case or its plural, and then a number" {
  word = each("clause", "Section", "ARTICLE", "paragraph", "Clauses", "SECTIONS", "sub-clause")
  expect_labels("See {word} <{each("3", "3.1", "12.3.4")}>{each("", ".", ", as agreed", "’s end")}")
}

test "more numbers may follow, even after an item" {
  expect_labels(
    each(
      "Clauses <2.1>, <2.2> and <3.1> apply.",
      "Price Sections <2> TO <3>, or <5> and/or <6>.",
      "See paragraph <2.1>(a) or ARTICLE <3>.",
      "See clauses <2.1>(a)(iii) and (b), <2.2> (1) and <3>.",
      "See “clause <2>” (and clause <3>).",
    )
  )
}

test "a part's name is a reference" {
  expect_labels(
    "See {each("Schedule <A>", "lot <2>", "ANNEX <IV>", "Part <2.1>", "Appendix <É>")}."
  )
}

test "other figures are wording" {
  expect_labels(
    each(
      "Fix the battens at 1.2 m centres.",
      "Use a steel section 1.2 m long, in a part 2 metres wide.",
      "Under clause <4>, 5 Working Days or, under clause <5>, 10% is allowed.",
      "Under clause <4> 5 copies, and under clause <4>(a) 6 copies.",
      "Obey this clause. 3 copies are needed.",
      "See subclause 2, clause 3A, clause 3.1a, the plot 2, Lots 2 and 3 and schedule a visit.",
      "See clauses <2.1> (Roof) and 3.1, and clauses <4>-5.",
    )
  )
}

test "numbers that are of a part have its name" {
  labels = read("See clause 1 and paragraphs 2.1 or 2.2(a) of schedule A, and Lot 2.").labels
  expect labels.map(label => "{label.name.part}/{label.name.number}")
    == ["/1", "Schedule A/2.1", "Schedule A/2.2", "Schedule A/2.1", "Lot 2/"]
}

test "a part's name may also come before its numbers" {
  labels = read("See Annex B, clauses 1 and 2 and, for Lot 2, paragraph 3 of Annex A.").labels
  expect labels.map(label => "{label.name.part}/{label.name.number}")
    == ["Annex B/1", "Annex B/1", "Annex B/2", "Lot 2/", "Annex A/3", "Annex A/3"]
}

test "a statute's numbers are wording, if its title has at most eight words" {
  expect_labels(
    each(
      "Under clause <4>, sections 2(1) and 3 of the Act, or Part L of the Building Regulations.",
      "See section 2 of the One Two-fold (Three's Four) Five Six Seven Act, 1974.",
      "See section <2> of the One Two Three Four Five Six Seven Eight Act.",
      "See section <2> of the Contract, and clause <3> of the Action Plan.",
    )
  )
}

table Scrap | text: Str {
  clause    | "clause "
  part      | "Schedule "
  letter    | "A"
  digit     | "2"
  dot       | "."
  comma     | ","
  space     | " "
  joiner    | " and "
  of        | " of "
  item      | "(a)"
  accent    | "é"
}

test "a wording's labels and the text around them are all of it" (scraps: List<Scrap>, end: Text) {
  wording = "{scraps.map(scrap => scrap.text).join("")}{end}"
  expect filled(wording, label => label.written()) == wording
}
