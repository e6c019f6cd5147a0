// A reference that has followed its clause asks nobody to look again, and any other change does.
import server/scenarios { Peers, read_file, set_peer, write_file }
import /src/fake_portals { Portals }
import /src/samples
import ./bid { check_once, entries_of, moved, news_of, no_news, reworded, with_amended_spec }

with scenarios, Peers = Portals {}

// A tender whose roof is the section with this number, after any others that are `inserted`.
fn roofing(roof: Int, inserted: Str) -> Text {
  """
    1 Scope
    1.1 Replace the roof, as clause {roof}.1 describes.
    {inserted}
    {roof} Roof
    {roof}.1 Lay clay tiles.
    {roof}.2 Fix the gutters once the work in clause {roof}.1 is done.
    """
}

const safety = "2 Safety\n2.1 Wear hard hats."
const safety_added: List<Text> = ["Added: spec.txt 2", "Added: spec.txt 2.1"]

const roofing_rows: [Str] = [
  "school,0,spec.txt,1.1,Summary,ann", "school,0,spec.txt,2.2,Gutters,bo",
]

test "a clause whose reference is renumbered has only moved, or has no entry" {
  (before, after) = (roofing(2, ""), roofing(3, safety))
  with_amended_spec(roofing_rows, before, after, () => {
    expect news_of("ann") == no_news and news_of("bo").starts_with(no_news)
    expect entries_of("bo") == ["Only moved: spec.txt 2.2 is now spec.txt 3.2"]
    expect news_of("bo").ends_with("  Gutters (spec.txt 2.2): amendment 1, spec.txt 3.2\n")
    expect entries_of("_unassigned") == safety_added
  })
}

test "a renumbered reference that no answer addresses isn't unassigned" {
  (before, after) = (roofing(2, ""), roofing(3, safety))
  rows: [Str] = ["school,0,spec.txt,2.1,Tiles,ann"]
  with_amended_spec(rows, before, after, () => {
    expect entries_of("ann") == ["Only moved: spec.txt 2.1 is now spec.txt 3.1"]
    expect entries_of("_unassigned") == safety_added
  })
}

test "lists and ranges of references are renumbered too" {
  before = """
    1 Scope
    1.1 Clauses 2.1, 2.2 and 3.1 apply to every building.
    1.2 Price Sections 2 to 3 separately.
    1.3 Send a sample under paragraph 2.1(a) or ARTICLE 3.
    2 Roof
    2.1 Lay: (a) clay tiles; and (b) lead flashing.
    2.2 Fix the gutters.
    3 Walls
    3.1 Repoint the brickwork.
    """
  after = """
    1 Scope
    1.1 Clauses 3.1, 3.2 and 4.1 apply to every building.
    1.2 Price Sections 3 to 4 separately.
    1.3 Send a sample under paragraph 3.1(a) or ARTICLE 4.
    {safety}
    3 Roof
    3.1 Lay: (a) clay tiles; and (b) lead flashing.
    3.2 Fix the gutters.
    4 Walls
    4.1 Repoint the brickwork.
    """
  rows: [Str] = ["school,0,spec.txt,1,Summary,ann"]
  with_amended_spec(rows, before, after, () => {
    expect news_of("ann") == no_news and entries_of("_unassigned") == safety_added
  })
}

test "references to a part, and from one, are renumbered too" {
  before = """
    1 Scope
    1.1 Price the work as Schedule A requires.
    1.2 Overtime is paid under paragraph 1.1 of Schedule A.
    2 Payment
    2.1 The County pays monthly.
    SCHEDULE A - RATES
    1.1 Labour is paid at cost, subject to clause 2.1.
    """
  after = """
    1 Scope
    1.1 Price the work as Schedule B requires.
    1.2 Overtime is paid under paragraph 1.1 of Schedule B.
    {safety}
    3 Payment
    3.1 The County pays monthly.
    SCHEDULE A - DRAWINGS
    1.1 Use the latest issue.
    SCHEDULE B - RATES
    1.1 Labour is paid at cost, subject to clause 3.1.
    """
  rows: [Str] = ["school,0,spec.txt,1,Summary,ann", "school,0,spec.txt,Schedule A,Rates,bo"]
  with_amended_spec(rows, before, after, () => {
    expect news_of("ann") == no_news and news_of("bo").starts_with(no_news)
    expect entries_of("bo") == [
      "Only moved: spec.txt Schedule A is now spec.txt Schedule B",
      "Only moved: spec.txt Schedule A 1.1 is now spec.txt Schedule B 1.1",
    ]
    expect news_of("bo")
      .ends_with("  Rates (spec.txt Schedule A): amendment 1, spec.txt Schedule B\n")
    expect entries_of("_unassigned")
      == safety_added + ["Added: spec.txt Schedule A", "Added: spec.txt Schedule A 1.1"]
  })
}

test "a clause that's reworded too has its references marked with the rest" {
  (before, after) = (roofing(2, ""), roofing(3, safety).replace("done", "done and inspected"))
  with_amended_spec(roofing_rows, before, after, () => {
    expect news_of("ann") == no_news and news_of("bo").starts_with("Needs another look: Gutters\n")
    expect entries_of("bo") == ["Reworded: spec.txt 2.2, now spec.txt 3.2"]
    expect news_of("bo").contains("the work in clause [-2-][+3+].1 is done[+ and inspected+].\n")
  })
}

test "a figure that changes as a clause's number does is still a rewording" {
  before = """
    1.1 Fix the battens at 1.2 m centres.
    1.2 Lay clay tiles.
    1.3 Clear the site after the work in clause 1.2.
    """
  after = """
    1.1 Fix the battens at 1.3 m centres.
    1.2 Wear hard hats.
    1.3 Lay clay tiles.
    1.4 Clear the site after the work in clause 1.3.
    """
  rows: [Str] = ["school,0,spec.txt,1.1,Battens,ann", "school,0,spec.txt,1.3,Clearing,bo"]
  with_amended_spec(rows, before, after, () => {
    expect entries_of("ann") == ["Reworded: spec.txt 1.1"]
    expect entries_of("bo") == ["Only moved: spec.txt 1.3 is now spec.txt 1.4"]
    expect entries_of("_unassigned") == ["Added: spec.txt 1.2"]
  })
}

test "a range that takes in another clause is reworded" {
  before = "1 The fixed price covers clauses 2 to 3.\n2 Lay clay tiles.\n3 Clear the site.\n4 Repaint the gym."
  after = "1 The fixed price covers clauses 2 to 4.\n2 Lay clay tiles.\n3 Repaint the gym.\n4 Clear the site."
  rows: [Str] = ["school,0,spec.txt,1,Price,ann"]
  with_amended_spec(rows, before, after, () => {
    expect entries_of("ann") == ["Reworded: spec.txt 1"] and entries_of("_unassigned").is_empty()
    expect news_of("ann").contains("The fixed price covers clauses 2 to [-3-][+4+].\n")
  })
}

test "a range that gains a new clause, or loses a withdrawn one, is reworded" {
  before = """
    1 The fixed price covers clauses 3 to 4.
    2 Day rates apply to clauses 5 to 8.
    3 Lay clay tiles.
    4 Clear the site.
    5 Mend fences.
    6 Repaint the gym.
    7 Sweep drains.
    8 Plant trees.
    """
  after = """
    1 The fixed price covers clauses 3 to 5.
    2 Day rates apply to clauses 6 to 8.
    3 Lay clay tiles.
    4 Remove all asbestos.
    5 Clear the site.
    6 Mend fences.
    7 Sweep drains.
    8 Plant trees.
    """
  rows: [Str] = ["school,0,spec.txt,1,Price,ann", "school,0,spec.txt,2,Rates,bo"]
  with_amended_spec(rows, before, after, () => {
    expect entries_of("ann") == ["Reworded: spec.txt 1"]
      and entries_of("bo") == ["Reworded: spec.txt 2"]
    expect entries_of("_unassigned") == ["Added: spec.txt 4", "Removed: spec.txt 6"]
  })
}

test "a range of sections is the same wording when one of them gains a clause" {
  before = "1 Price Sections 2 to 4 separately.\n2 Roof\n2.1 Fix slates.\n"
    + "3 Walls\n3.1 Lay bricks.\n4 Drains\n4.1 Dig trenches."
  after = "1 Price Sections 3 to 5 separately.\n2 Wear hard hats.\n3 Roof\n3.1 Fix slates.\n"
    + "4 Walls\n4.1 Lay bricks.\n4.2 Repoint the gable.\n5 Drains\n5.1 Dig trenches."
  rows: [Str] = ["school,0,spec.txt,1,Price,ann"]
  with_amended_spec(rows, before, after, () => {
    expect news_of("ann") == no_news
    expect entries_of("_unassigned") == ["Added: spec.txt 2", "Added: spec.txt 4.2"]
  })
}

const citing_rows: [Str] = ["school,0,spec.txt,1.1,Rates,ann", "school,0,spec.txt,1.2,Price,bo"]

test "a section of an Act doesn't follow the tender's own clause" {
  before = """
    1.1 Comply with Section 2 of the Health and Safety at Work Act.
    1.2 Price clause 2 of the specification.
    2 Lay clay tiles.
    """
  after = before.replace("2 of", "3 of").replace("2 Lay", "2 Wear hard hats.\n3 Lay")
  with_amended_spec(citing_rows, before, after, () => {
    expect entries_of("ann") == ["Reworded: spec.txt 1.1"] and news_of("bo") == no_news
    expect entries_of("_unassigned") == ["Added: spec.txt 2"]
  })
}

test "a number after a part's name follows that part's clause, and not the body's" {
  rates = "Schedule A - Rates\n1 Labour at cost.\n2 Plant by the day.\n3 Scaffold by the week."
  before = """
    1.1 Use the rate in Schedule A, paragraph 2.
    1.2 Sign as Schedule B, clause 1 says.
    2 Lay clay tiles.
    {rates}
    Schedule B - Forms
    1 Two directors sign.
    """
  after = """
    1.1 Use the rate in Schedule A, paragraph 3.
    1.2 Sign as Schedule B, clause 2 says.
    2 Wear hard hats.
    3 Lay clay tiles.
    {rates}
    Schedule B - Forms
    1 Write in black ink.
    2 Two directors sign.
    """
  with_amended_spec(citing_rows, before, after, () => {
    expect entries_of("ann") == ["Reworded: spec.txt 1.1"] and news_of("bo") == no_news
    expect entries_of("_unassigned") == ["Added: spec.txt 2", "Added: spec.txt Schedule B 1"]
  })
}

test "saved amendments are each read with their own renumbering, while the portal is down" {
  (before, after) = (roofing(2, ""), roofing(3, safety))
  with_amended_spec(roofing_rows, before, after, () => {
    access = "3 Access\n3.1 Use the north gate."
    Peers.amend("county", 2, roofing(4, "{safety}\n{access}").replace("clay", "slate"))
    expect check_once().exit_code == 0
    saved = read_file("bid/saved/school.json") else panic("it has been recorded")
    expect saved.count("reworded") == 5  // It's just as an earlier release would have saved it.

    set_peer("county", :down)
    rows = roofing_rows + ["school,1,spec.txt,3.1,Tiles,cy"]
    write_file("bid/answers.csv", samples.table_of(rows))
    expect check_once().exit_code == 1 and read_file("bid/saved/school.json") == saved
    expect news_of("ann").ends_with(no_news) and news_of("bo").contains(no_news)
    expect entries_of("bo") == [
      "Only moved: spec.txt 2.2 is now spec.txt 3.2",
      "Only moved: spec.txt 3.2 is now spec.txt 4.2",
    ]
    expect entries_of("cy") == ["Reworded: spec.txt 3.1, now spec.txt 4.1"]
    expect entries_of("_unassigned") == safety_added + ["Added: spec.txt 3", "Added: spec.txt 3.1"]
  })
}
