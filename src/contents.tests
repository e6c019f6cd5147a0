fn wordings(text: Str) -> List<Text> { entries(pages.set_aside(text).lines).values() }

test "an entry ends in a page number, after a tab or several dots or spaces" {
  title = each("Contents", "CONTENTS", " Table  of Contents")
  leader = each("\t", "..", "  ", " ........ ", ". . . . ", " . . ", "…", "\u{a0} ", "...\t")
  expect wordings("{title}\n\n1  Scope{leader}12 ") == ["1 Scope"]
}

test "an entry keeps a full stop of its own" {
  expect wordings("Contents\nRates etc.{each("   ", "\t", " ....... ")}4") == ["Rates etc."]
}

test "the entries end at the first line with text that isn't one" {
  line = each("1 Scope", "Form 2", "Form. 2", "Rate  2.5", "Scope ....", "   7", "Scope .... ii")
  expect wordings("Contents\nRoof .. 1\n\n\nWalls .. 2\n{line}\nScaffold .. 900")
    == ["Roof", "Walls"]
}

test "entries need their title, and run on over a page break" {
  expect wordings("{each("", "Contents:", "Contents of the van")}\nScaffold .. 900") == []
  expect wordings("Contents\nRoof .. 3\nRev A 1\u{c}Walls .. 4\nRev A 2") == ["Roof", "Walls"]
}
