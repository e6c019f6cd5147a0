const header = "tender,amendment,document,clause,answer,writer\n"

test "a table from a spreadsheet is read, with its own columns and blank rows" {
  text = "\u{feff}Writer,Answer,Due,Tender,Amendment,Document,Clause\r\n"
    + "Zoë ,\"Method, part 1\",May,school,0,spec.txt, 3.2.\r\n,,,,,,\r\n"
  expect parse(text) == [
    Row {
      tender: "school",
      amendment: "0",
      document: "spec.txt",
      clause: "3.2",
      answer: "Method, part 1",
      writer: "zoë",
    },
  ]
}

test "a row may leave out its clause, and a table may have no rows" {
  expect parse("{header}school,0,plan.pdf,,Layout,ann")[0].clause == ""
  expect parse(header).is_empty()
}

test "a table that's empty, cut off or short of a column is refused" {
  expect parse(
    each("", "tender,clause\n", "{header}school,0,spec", "{header}\"school")
  ) fails BadTable { .. }
}

test "a row with a gap is refused by its line" {
  expect parse("{header}school,0,spec,1,Method,ann\nschool,,spec,1,Price,bo") fails BadTable {
    reason: "line 3: only the clause may be left empty",
  }
}

test "a writer's name can't choose another file" {
  writer = each("../ann", "a/b", ".ann", "_unassigned", "a\u{1b}", "a".repeat(201))
  expect parse("{header}school,0,spec,1,Method,{writer}") fails BadTable { .. }
}
