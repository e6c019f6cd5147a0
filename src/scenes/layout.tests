// A change reaches its own writer, however the buyer lays out the document.
import server/scenarios { Peers }
import /src/fake_portals { Portals }
import ./bid { advice_of, entries_of, moved, with_amended_spec }

with scenarios, Peers = Portals {}

// ## Where clauses begin

const notices = """
  8 Notices

  8.1 The Contractor shall reply within
  10 Working Days, by post.

  9 Roof

  10 Payment
  """

const notice_rows: [Str] = ["school,0,spec.txt,8.1,Replies,ann", "school,0,spec.txt,10,Terms,bo"]

test "a line that's wrapped before a quantity doesn't take a change from its writer" {
  before = notices.replace("\n\n", each("\n\n", "\n"))
  after = before.replace("post", "email")
  with_amended_spec(notice_rows, before, after, () => {
    expect entries_of("ann") == ["Reworded: spec.txt 8.1"]
    expect entries_of("bo").is_empty() and entries_of("_unassigned").is_empty()
  })
}

test "a line that's wrapped before a reference doesn't take a change from its writer" {
  gap = each("\n\n", "\n")
  before = "4.1 Repairs are as in clause\n4.2. The Contractor pays by post.{gap}4.2 Mend leaks."
  after = before.replace("post", "email")
  rows: [Str] = ["school,0,spec.txt,4.1,Costs,ann", "school,0,spec.txt,4.2,Repairs,bo"]
  with_amended_spec(rows, before, after, () => {
    expect entries_of("ann") == ["Reworded: spec.txt 4.1"]
    expect entries_of("bo").is_empty() and entries_of("_unassigned").is_empty()
  })
}

test "an amendment that only rewraps the lines is on no list" {
  after = notices.replace("within\n10 Working", "within 10\nWorking")
  with_amended_spec(notice_rows, notices, after, () => {
    expect ["ann", "bo", "_unassigned"].all(reader => entries_of(reader).is_empty())
  })
}

test "a numbered list in a clause doesn't take a change from its writer" {
  before = """
    1 Scope
    2 Roof
    3 Bids
    3.1 Provide the following:
    1. Insurance of 5 million.
    2. A bond of 10 percent.
    3.2 Sign the form.
    """
  after = before.replace("10 percent", "20 percent")
  rows: [Str] = ["school,0,spec.txt,3.1,Surety,ann", "school,0,spec.txt,2,Roof,bo"]
  with_amended_spec(rows, before, after, () => {
    expect entries_of("ann") == ["Reworded: spec.txt 3.1"]
    expect entries_of("bo").is_empty() and entries_of("_unassigned").is_empty()
  })
}

test "an earlier deadline on a line of its own reaches its writer" {
  before = "1.1 Tenders must arrive by:\n\n17.00 on Friday 19 March.\n\n1.2 Late ones are refused."
  after = before.replace("17.00", "12.00")
  rows: [Str] = ["school,0,spec.txt,1.1,Delivery,ann"]
  with_amended_spec(rows, before, after, () => {
    expect entries_of("ann") == ["Reworded: spec.txt 1.1"] and entries_of("_unassigned").is_empty()
  })
}

test "clauses that are withdrawn without renumbering don't take the next ones with them" {
  before = "1 Scope\n2 Roof\n3 Walls\n4 Doors\n5 Payment\n5.1 Pay in 30 days\n6 Bond"
  after = before.replace("3 Walls\n4 Doors\n", "")
  rows: [Str] = ["school,0,spec.txt,2,Roof,ann", "school,0,spec.txt,5,Terms,bo"]
  with_amended_spec(rows, before, after, () => {
    expect entries_of("ann").is_empty() and entries_of("bo").is_empty()
    expect entries_of("_unassigned") == ["Removed: spec.txt 3", "Removed: spec.txt 4"]
  })
}

// ## Pages, parts and headings

fn paged(bodies: [Str], footer: Str) -> Text {
  List
    .filled_by(bodies.size, at => {
      "Hillside School\nInvitation to tender\n\n{bodies[at]}\n\n{footer}    Page {at + 1} of {bodies.size}\n\u{c}"
    })
    .join("")
}

test "moving the page breaks changes nothing, and a new footer is one change" {
  three_pages: [Str] = [
    "New roof\n\n1 Scope\n\n1.1 Replace the roof.\n\n1.2 Answer each query within",
    "10 Working Days of receiving it.\n\n2 Roof\n\n2.1 Lay clay tiles.",
    "2.2 Fix the gutters as shown on page 3",
  ]
  four_pages: [Str] = [
    "New roof\n\n1 Scope",
    "1.1 Replace the roof.\n\n1.2 Answer each query within\n10 Working Days of receiving it.",
    "2 Roof\n\n2.1 Lay clay",
    "tiles.\n\n2.2 Fix the gutters as shown on page 3",
  ]
  issue = each("A", "B")
  (before, after) = (paged(three_pages, "T-104 Rev A"), paged(four_pages, "T-104 Rev {issue}"))
  rows: [Str] = ["school,0,spec.txt,1,Scope,ann", "school,0,spec.txt,2,Roof,bo"]
  with_amended_spec(rows, before, after, () => {
    expect entries_of("ann").is_empty() and entries_of("bo").is_empty()
    expect entries_of("_unassigned") == if issue == "A" { [] } else { ["Reworded: spec.txt"] }
  })
}

const scheduled = """
  SECTION 1 - SCOPE

  1.1 Replace the roof.

  SECTION 2 - ROOF

  2.1 Lay clay tiles.

  SCHEDULE A - RATES
  These exclude tax.

  1 Materials

  2 Dayworks

  2.1 Labour is paid at cost.

  ANNEX II DRAWINGS

  1.1 Use the latest issue.
  """

const schedule_rows: [Str] = [
  "school,0,spec.txt,2,Roof,ann",
  "school,0,spec.txt,schedule a,Rates,bo",
]

test "a row for a section doesn't hear of the schedule's clause with its number" {
  after = scheduled
    .replace(
      "SECTION 2 - ROOF\n\n2.1",
      "SECTION 2 - SAFETY\n\n2.1 Wear hats.\n\nSECTION 3 - ROOF\n\n3.1",
    )
    .replace("cost", "cost plus 10%")
  with_amended_spec(schedule_rows, scheduled, after, () => {
    expect entries_of("ann") == [
      "Only moved: spec.txt 2 is now spec.txt 3",
      "Only moved: spec.txt 2.1 is now spec.txt 3.1",
    ]
    expect advice_of("ann") == ["  Roof (spec.txt 2): amendment 1, spec.txt 3"]
    expect entries_of("bo") == ["Reworded: spec.txt Schedule A 2.1"]
    expect entries_of("_unassigned") == ["Added: spec.txt 2", "Added: spec.txt 2.1"]
  })
}

test "relettering a part only moves its clauses" {
  after = scheduled.replace("SCHEDULE A", "SCHEDULE B")
  with_amended_spec(schedule_rows, scheduled, after, () => {
    expect entries_of("bo") == ["", " 1", " 2", " 2.1"].map(number => {
      "Only moved: spec.txt Schedule A{number} is now spec.txt Schedule B{number}"
    })

    expect advice_of("bo") == ["  Rates (spec.txt schedule a): amendment 1, spec.txt Schedule B"]
    expect entries_of("ann").is_empty() and entries_of("_unassigned").is_empty()
  })
}

test "a bare number finds its clause in a part, and is advised the full name" {
  before = "PART A\n1 Fence it.\n2 Strip it.\nPART B\n3 Lay clay tiles.\n4 Clean up."
  after = before.replace("clay", "slate")
  rows: [Str] = ["school,0,spec.txt,3,Roof,ann"]
  with_amended_spec(rows, before, after, () => {
    expect entries_of("ann") == ["Reworded: spec.txt Part B 3"]
    expect advice_of("ann") == ["  Roof (spec.txt 3): amendment 1, spec.txt Part B 3"]
  })
}

const headed = "1.1 Strip it.\n1.2 Lay tiles.\nPayment\n2.1 Monthly."

test "a clause that's added above an unnumbered heading doesn't change the one before" {
  after = headed.replace("Payment", "1.3 Clean up.\nPayment")
  rows: [Str] = ["school,0,spec.txt,1.2,Tiles,ann"]
  with_amended_spec(rows, headed, after, () => {
    expect entries_of("ann").is_empty() and entries_of("_unassigned") == ["Added: spec.txt 1.3"]
  })
}

test "an unnumbered heading is covered by its section, and not by the clause below it" {
  after = headed.replace("Payment", "Retention")
  rows: [Str] = [
    "school,0,spec.txt,{each("2", "", "Above 2.1")},Terms,ann",
    "school,0,spec.txt,2.1,Invoices,bo",
  ]
  with_amended_spec(rows, headed, after, () => {
    expect entries_of("ann") == ["Reworded: spec.txt above 2.1"] and entries_of("bo").is_empty()
  })
}
