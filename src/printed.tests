// Cuts a printed list into the pieces that tests look at.

// What the list says after its first tender's line.
pub fn news(list: Str) -> Text { "{list.cut_text(" ==\n").1 else panic("it has a tender")}" }

// The lines that begin its entries.
pub fn entries(list: Str) -> List<Text> {
  list.lines().filter(line => line.starts_with("- ")).map(line => "{line[2..]}")
}

// The lines that say what to do with each row, indented as they're printed.
pub fn advice(list: Str) -> List<Text> {
  (list.cut_text("answers.csv:\n").1 else "").lines().map(line => "{line}")
}
