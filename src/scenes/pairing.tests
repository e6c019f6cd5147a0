// A change reaches its own writer, whatever else reads like the clause.
import server/scenarios { Peers }
import /src/fake_portals { Portals }
import /src/samples
import ./bid {
  advice_of, check_once, entries_of, moved, news_of, no_news, with_amended_school,
  with_amended_spec,
}

with scenarios, Peers = Portals {}

// ## Wording that passes between headings

fn guarantees(first_section: Int, roof: Int, walls: Int) -> Text {
  """
    {first_section} Roof
    {first_section}.1 The guarantee is {roof} years.
    {first_section + 1} Walls
    {first_section + 1}.1 The guarantee is {walls} years.
    """
}

const guarantee_rows: [Str] = ["school,0,spec.txt,1.1,Roof,ann", "school,0,spec.txt,2.1,Walls,bo"]

test "a guarantee that now reads as another did is reworded for its own writer" {
  (before, after) = (guarantees(1, 10, 25), guarantees(1, 25, each(30, 10)))
  with_amended_spec(guarantee_rows, before, after, () => {
    expect entries_of("ann") == ["Reworded: spec.txt 1.1"]
    expect entries_of("bo") == ["Reworded: spec.txt 2.1"] and entries_of("_unassigned").is_empty()
  })
}

test "a guarantee is reworded even if renumbering leaves its old number with the same words" {
  (before, after) = (guarantees(1, 10, 25), guarantees(2, 25, each(30, 10)))
  with_amended_spec(guarantee_rows, before, after, () => {
    expect entries_of("ann") == ["Reworded: spec.txt 1.1, now spec.txt 2.1"]
    expect entries_of("bo") == ["Reworded: spec.txt 2.1, now spec.txt 3.1"]
  })
}

test "two clauses that are unalike and swap headings have only moved" {
  before = "1 Roof\n1.1 Lay tiles.\n2 Walls\n2.1 Pay monthly."
  after = "1 Roof\n1.1 Pay monthly.\n2 Walls\n2.1 Lay tiles."
  with_amended_spec(guarantee_rows, before, after, () => {
    expect entries_of("ann") == ["Only moved: spec.txt 1.1 is now spec.txt 2.1"]
    expect entries_of("bo") == ["Only moved: spec.txt 2.1 is now spec.txt 1.1"]
  })
}

// ## Drawings

const drawings: [(Str, Str)] = [
  ("bid.txt", "1 Scope"),
  ("roof.pdf", "%PDF-roof A"),
  ("walls.pdf", "%PDF-walls A"),
]

const drawing_rows: [Str] = ["school,0,roof.pdf,,Roof,ann", "school,0,walls.pdf,,Walls,bo"]

test "a new drawing isn't passed off as a change to another" {
  after: [(Str, Str)] = [
    ("bid.txt", "1 Scope"),
    ("drains.pdf", "%PDF-drains A"),
    ("roof.pdf", "%PDF-roof B"),
    ("walls.pdf", "%PDF-walls B"),
  ]
  with_amended_school(drawing_rows, drawings, after, () => {
    expect entries_of("ann") == ["Reworded: roof.pdf"]
      and entries_of("bo") == ["Reworded: walls.pdf"]
    expect entries_of("_unassigned") == ["Added: drains.pdf"]
  })
}

test "a drawing that's withdrawn isn't taken for one that has changed" {
  after: [(Str, Str)] = [("bid.txt", "1 Scope"), ("walls.pdf", "%PDF-walls B")]
  with_amended_school(drawing_rows, drawings, after, () => {
    expect entries_of("ann") == ["Removed: roof.pdf"]
      and entries_of("bo") == ["Reworded: walls.pdf"]
    expect entries_of("_unassigned").is_empty()
  })
}

test "a new drawing that's saved as text isn't passed off as one that was withdrawn" {
  before: [(Str, Str)] = [("bid.txt", "1 Scope"), ("roof.svg", `<svg><path d="M 0 9"/></svg>`)]
  after: [(Str, Str)] = [("bid.txt", "1 Scope"), ("drains.svg", `<svg><path d="M 0 4"/></svg>`)]
  with_amended_school(["school,0,roof.svg,,Roof,ann"], before, after, () => {
    expect entries_of("ann") == ["Removed: roof.svg"]
    expect entries_of("_unassigned") == ["Added: drains.svg"]
  })
}

// ## Copies and look-alikes

const terms = "1.1 The guarantee is 10 years.\n1.2 Invoice monthly."

test "a superseded copy takes no row from its document" {
  has_title = each(false, true)
  before = if has_title { "Roof specification Rev A\n{terms}" } else { "{terms}" }
  after = before.replace("10", "25").replace("Rev A", "Rev B")
  rows: [Str] = ["school,0,spec.txt,1.2,Terms,ann", "school,0,spec.txt,,Summary,bo"]
  with_amended_school(
    rows,
    [("spec.txt", before)],
    [("spec.txt", after), ("spec-old.txt", before)],
    () => {
      expect news_of("ann") == no_news

      latest = after.replace("monthly", "yearly")
      files: [(Str, Str)] = [("spec.txt", latest), ("spec-old.txt", before)]
      Peers.publish("county", samples.notice(2, files), files)
      expect check_once().exit_code == 0

      names: [Str] = if has_title { ["", " 1.1", " 1.2"] } else { [" 1.1", " 1.2"] }
      expect entries_of("ann") == ["Reworded: spec.txt 1.2"]
      expect entries_of("bo") == names.map(name => "Reworded: spec.txt{name}")
      expect advice_of("bo") == ["  Summary (spec.txt): amendment 2, spec.txt"]
      expect entries_of("_unassigned") == names.map(name => "Added: spec-old.txt{name}")
    },
  )
}

test "a drawing with new bytes is reworded, though its old ones are kept under a new name" {
  after: [(Str, Str)] = [
    ("bid.txt", "1 Scope"),
    ("roof.pdf", "%PDF-roof B"),
    ("roof-superseded.pdf", "%PDF-roof A"),
    ("walls.pdf", "%PDF-walls A"),
  ]
  with_amended_school(drawing_rows, drawings, after, () => {
    expect entries_of("ann") == ["Reworded: roof.pdf"]
    expect entries_of("_unassigned") == ["Added: roof-superseded.pdf"]
  })
}

test "a row follows a renamed document, when one that's mostly different takes its name" {
  other = "1.1 The guarantee is 5 years.\n1.2 Dig trenches."
  after: [(Str, Str)] = [("part-2.txt", other), ("part-3.txt", terms)]
  with_amended_school(["school,0,part-2.txt,,Terms,ann"], [("part-2.txt", terms)], after, () => {
    expect entries_of("ann")
      == ["1.1", "1.2"].map(number => "Only moved: part-2.txt {number} is now part-3.txt {number}")
    expect advice_of("ann") == ["  Terms (part-2.txt): amendment 1, part-3.txt"]
  })
}

test "a clause that's reworded where it stands isn't taken for one in a new section" {
  before = "1 Roof\n1.1 Fix slates.\n1.2 The guarantee is 10 years."
  after = "{before.replace("years", "years, backed by an insurer")}\n2 Walls\n2.1 The guarantee is 5 years."
  rows: [Str] = ["school,0,spec.txt,1.2,Roof,ann"]
  with_amended_spec(rows, before, after, () => {
    expect entries_of("ann") == ["Reworded: spec.txt 1.2"]
    expect entries_of("_unassigned") == ["Added: spec.txt 2", "Added: spec.txt 2.1"]
  })
}

test "a withdrawn section's writer isn't given the next section's rewording" {
  before = "1 Walls\n1.1 Lay bricks.\n1.2 The guarantee is 5 years.\n"
    + "2 Roof\n2.1 Fix slates.\n2.2 The guarantee is 10 years."
  after = "1 Roof\n1.1 Fix slates.\n1.2 The guarantee is 25 years."
  rows: [Str] = ["school,0,spec.txt,2.2,Roof,ann", "school,0,spec.txt,1.2,Walls,bo"]
  with_amended_spec(rows, before, after, () => {
    expect entries_of("ann") == ["Reworded: spec.txt 2.2, now spec.txt 1.2"]
    expect entries_of("bo") == ["Removed: spec.txt 1.2"]
  })
}

test "a new lot with the old terms takes no row from the lot that had them" {
  before = "Lot 1 - School\n{terms}"
  after = "{before.replace("10", "25")}\nLot 2 - Library\n{terms}"
  rows: [Str] = ["school,0,spec.txt,Lot 1 1.1,Roof,ann", "school,0,spec.txt,Lot 1 1.2,Terms,bo"]
  with_amended_spec(rows, before, after, () => {
    expect entries_of("ann") == ["Reworded: spec.txt Lot 1 1.1"] and news_of("bo") == no_news
    expect entries_of("_unassigned")
      == ["", " 1.1", " 1.2"].map(name => "Added: spec.txt Lot 2{name}")
  })
}

test "a clause that really leaves has only moved, though a similar one stays behind" {
  (kept, leaver) =
    ("1 Roof\n1.1 Fix slates.\n1.2 The guarantee is 10 years.", "The guarantee is 5 years.")
  (before, with_section, alone) =
    ("{kept}\n1.3 {leaver}", "{kept}\n2 Walls\n2.1 {leaver}", "2.1 {leaver}")
  (after, document): (List<(Str, Str)>, Str) = each(
    ([("spec.txt", with_section)], "spec.txt"),
    ([("spec.txt", kept), ("walls.txt", alone)], "walls.txt"),
  )
  with_amended_school(["school,0,spec.txt,1,Roof,ann"], [("spec.txt", before)], after, () => {
    expect entries_of("ann") == ["Only moved: spec.txt 1.3 is now {document} 2.1"]
  })
}
