test "a clause's heading is the nearest above it whose number begins its own" {
  numbers: [Str] = [
    "", "1", "1.1", "1.1.1", "1.2", "11.1", "2.0", "2.1.1", "2.2", "3.1", "1", "1.1",
  ]
  all = numbers.map(number => Clause { place: Place { document: "a", number }, wording: "" })
    + [Clause { place: Place { document: "b", number: "1.2" }, wording: "" }]
  expect headings(all) == [none, none, 1, 2, 1, none, none, 6, 6, none, none, 10, none]
}

test "a name reads back as its place, in any case" {
  place = Place {
    document: "spec",
    part: each("", "Lot 2", "Annex IV", "Schedule 2.1"),
    number: each("", "2", "2.1"),
    is_above: each(false, true),
  }

  if place.is_above and place.is_opening() { return }
  name = place.name()
  expect Place.named("spec", each(name, name.lower_ascii(), name.upper_ascii().replace(" ", "  ")))
    == place
}
