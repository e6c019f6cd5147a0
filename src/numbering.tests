test "a number is in each section that begins it, whose heading can be written two ways" {
  expect sections_above("3.12.1") == ["3", "3.12"] and sections_above("3").is_empty()
  expect headings_of("3.12.1") == ["3", "3.0", "3.12", "3.12.0"]
}

test "3.0 is in section 3, and no deeper than it" {
  expect sections_above("3.0") == ["3"] and headings_of("3.0") == ["3"]
  expect ["3", "3.0", "3.10", "3.1.0", "3.0.1"].map(number => depth(number)) == [0, 0, 1, 1, 2]
}

test "a number's headings are just those that head it" {
  numbers: [Str] = [
    "", "0", "3", "30", "3.0", "3.1", "3.10", "30.1", "3.0.0", "3.0.1", "3.1.0", "3.1.1",
  ]
  for number in numbers {
    for heading in numbers {
      expect heads(heading, number) == headings_of(number).has(heading)
    }
  }
}
