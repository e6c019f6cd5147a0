// Histories that an earlier release saved still open, and give just the lists that they did.
import server/scenarios { read_file, run_command }
import /src/main
import /src/samples

with scenarios

// Nothing answers at this address, so each list has the warning.
const config = `{"portals": [{"name": "county", "url": "http://127.0.0.1:1", "user": "builder", `
  + `"password": "demo", "tenders": {"school": "T-104"}}]}`

// The scene begins once the lists have been made, and a second run has left them alone.
fn with_history(saved: [u8], rows: [Str], scene: fn()) {
  files: [(Str, [u8])] = [
    ("bid/config.json", config),
    ("bid/answers.csv", samples.table_of(rows)),
    ("bid/saved/school.json", saved),
  ]
  scenarios.run(main.main, autostart: false, files: files, () => {
    expect run_command("bid --once").exit_code == 1
    again = run_command("bid --once")
    expect again.exit_code == 1 and again.stdout == "" and again.stderr.contains("school")
    scene()
  })
}

const reissue_history: [u8] = embed "../golden/reissue_history.json"

test "a saved history has a new closing date and a reissue" {
  rows: [Str] = [
    "school,0,spec.txt,1,Roof,ann",
    "school,1,spec.txt,2,Terms,bo",
    "school,1r1,spec.txt,2,Cash flow,cy",
  ]
  with_history(reissue_history, rows, () => {
    expect read_file("bid/lists/ann.txt") == """
      Tender changes for ann

      == school: amendment 1r1, closes 2027-03-12 12:00 UTC ==
      MAY BE OUT OF DATE: check the portal yourself.
      Needs another look: Roof

      Amendment 1, seen 2027-01-05 09:00 UTC
      - Closing date: 2027-03-12 12:00 UTC, was 2027-03-19 12:00 UTC
      - Reworded: spec.txt 1
          Lay [-clay-][+slate+] tiles.
          Answers: Roof

      When an answer is up to date, change its row in answers.csv:
        Roof (spec.txt 1): amendment 1r1, spec.txt 1

      """
    expect read_file("bid/lists/bo.txt") == """
      Tender changes for bo

      == school: amendment 1r1, closes 2027-03-12 12:00 UTC ==
      MAY BE OUT OF DATE: check the portal yourself.
      Needs another look: Terms

      Amendment 1r1, seen 2027-01-06 09:00 UTC
      - Reworded: spec.txt 2
          Pay in [-30-][+60+] days.
          Answers: Terms

      When an answer is up to date, change its row in answers.csv:
        Terms (spec.txt 2): amendment 1r1, spec.txt 2

      """
    expect read_file("bid/lists/cy.txt") == """
      Tender changes for cy

      == school: amendment 1r1, closes 2027-03-12 12:00 UTC ==
      MAY BE OUT OF DATE: check the portal yourself.
      No changes of wording to look at.

      """
    expect read_file("bid/lists/_unassigned.txt") == """
      Tender changes for clauses that no answer addresses

      == school: amendment 1r1, closes 2027-03-12 12:00 UTC ==
      MAY BE OUT OF DATE: check the portal yourself.
      No changes of wording to look at.

      """
  })
}

const zero_headings_history: [u8] = embed "../golden/zero_headings_history.json"

test "a saved history has headings such as 2.0" {
  rows: [Str] = [
    "school,0,spec.txt,1.1,Price,ann", "school,0,spec.txt,1.2,Rates,bo",
    "school,0,spec.txt,2.0,Roof,cy",
  ]
  with_history(zero_headings_history, rows, () => {
    expect read_file("bid/lists/ann.txt") == """
      Tender changes for ann

      == school: amendment 1, closes 2027-03-19 12:00 UTC ==
      MAY BE OUT OF DATE: check the portal yourself.
      No changes of wording to look at.

      """
    expect read_file("bid/lists/bo.txt") == """
      Tender changes for bo

      == school: amendment 1, closes 2027-03-19 12:00 UTC ==
      MAY BE OUT OF DATE: check the portal yourself.
      Needs another look: Rates

      Amendment 1, seen 2027-01-05 09:00 UTC
      - Reworded: spec.txt 1.2
          Day rates apply to clauses [-2-][+3+].0 to [-3-][+4+].1.
          Answers: Rates

      When an answer is up to date, change its row in answers.csv:
        Rates (spec.txt 1.2): amendment 1, spec.txt 1.2

      """
    expect read_file("bid/lists/cy.txt") == """
      Tender changes for cy

      == school: amendment 1, closes 2027-03-19 12:00 UTC ==
      MAY BE OUT OF DATE: check the portal yourself.
      Needs another look: Roof

      Amendment 1, seen 2027-01-05 09:00 UTC
      - Only moved: spec.txt 2.0 is now spec.txt 3.0
          Answers: Roof
      - Only moved: spec.txt 2.1 is now spec.txt 3.1
          Answers: Roof
      - Added: spec.txt 3.2
          Fit gutters.
          Answers: Roof

      When an answer is up to date, change its row in answers.csv:
        Roof (spec.txt 2.0): amendment 1, spec.txt 3.0

      """
    expect read_file("bid/lists/_unassigned.txt") == """
      Tender changes for clauses that no answer addresses

      == school: amendment 1, closes 2027-03-19 12:00 UTC ==
      MAY BE OUT OF DATE: check the portal yourself.

      Amendment 1, seen 2027-01-05 09:00 UTC
      - Added: spec.txt 2.0
          Safety

      """
  })
}

const two_lots_history: [u8] = embed "../golden/two_lots_history.json"

test "a saved history has a bare number in two lots" {
  rows: [Str] = ["school,0,spec.txt,2,Finishes,ann", "school,0,spec.txt,1,Site,bo"]
  with_history(two_lots_history, rows, () => {
    expect read_file("bid/lists/ann.txt") == """
      Tender changes for ann

      == school: amendment 1, closes 2027-03-19 12:00 UTC ==
      MAY BE OUT OF DATE: check the portal yourself.
      Needs another look: Finishes

      Amendment 1, seen 2027-01-05 09:00 UTC
      - Reworded: spec.txt Lot 1 2
          Lay [-clay-][+slate+] tiles.
          Answers: Finishes
      - Reworded: spec.txt Lot 2 2
          Paint the walls [-white-][+green+].
          Answers: Finishes

      When an answer is up to date, change its row in answers.csv:
        Finishes (spec.txt 2): amendment 1, spec.txt Lot 1 2
          Add a row: amendment 1, spec.txt Lot 2 2

      """
    expect read_file("bid/lists/bo.txt") == """
      Tender changes for bo

      == school: amendment 1, closes 2027-03-19 12:00 UTC ==
      MAY BE OUT OF DATE: check the portal yourself.
      No changes of wording to look at.

      """
    expect read_file("bid/lists/_unassigned.txt") == """
      Tender changes for clauses that no answer addresses

      == school: amendment 1, closes 2027-03-19 12:00 UTC ==
      MAY BE OUT OF DATE: check the portal yourself.

      Amendment 1, seen 2027-01-05 09:00 UTC
      - Reworded: spec.txt Lot 1 1
          Strip the [-roof-][+porch+].

      """
  })
}

const unnumbered_heading_history: [u8] = embed "../golden/unnumbered_heading_history.json"

test "a saved history has an unnumbered heading" {
  rows: [Str] = [
    "school,0,spec.txt,2,Terms,ann",
    "school,0,spec.txt,2.1,Invoices,bo",
    "school,0,spec.txt,above 2.1,Index,cy",
  ]
  with_history(unnumbered_heading_history, rows, () => {
    expect read_file("bid/lists/ann.txt") == """
      Tender changes for ann

      == school: amendment 1, closes 2027-03-19 12:00 UTC ==
      MAY BE OUT OF DATE: check the portal yourself.
      Needs another look: Terms

      Amendment 1, seen 2027-01-05 09:00 UTC
      - Reworded: spec.txt above 2.1
          [-Payment-][+Retention+]
          Answers: Terms

      When an answer is up to date, change its row in answers.csv:
        Terms (spec.txt 2): amendment 1, spec.txt 2

      """
    expect read_file("bid/lists/bo.txt") == """
      Tender changes for bo

      == school: amendment 1, closes 2027-03-19 12:00 UTC ==
      MAY BE OUT OF DATE: check the portal yourself.
      No changes of wording to look at.

      """
    expect read_file("bid/lists/cy.txt") == """
      Tender changes for cy

      == school: amendment 1, closes 2027-03-19 12:00 UTC ==
      MAY BE OUT OF DATE: check the portal yourself.
      Needs another look: Index

      Amendment 1, seen 2027-01-05 09:00 UTC
      - Reworded: spec.txt above 2.1
          [-Payment-][+Retention+]
          Answers: Index

      When an answer is up to date, change its row in answers.csv:
        Index (spec.txt above 2.1): amendment 1, spec.txt above 2.1

      """
    expect read_file("bid/lists/_unassigned.txt") == """
      Tender changes for clauses that no answer addresses

      == school: amendment 1, closes 2027-03-19 12:00 UTC ==
      MAY BE OUT OF DATE: check the portal yourself.
      No changes of wording to look at.

      """
  })
}

const look_alikes_history: [u8] = embed "../golden/look_alikes_history.json"

test "a saved history has look-alikes that refer to different lots" {
  rows: [Str] = ["school,0,spec.txt,1.1,Hall price,ann", "school,0,spec.txt,1.2,Gym price,bo"]
  with_history(look_alikes_history, rows, () => {
    expect read_file("bid/lists/ann.txt") == """
      Tender changes for ann

      == school: amendment 1, closes 2027-03-19 12:00 UTC ==
      MAY BE OUT OF DATE: check the portal yourself.
      Needs another look: Hall price

      Amendment 1, seen 2027-01-05 09:00 UTC
      - Removed: spec.txt 1.1
          Price Lot 1.
          Answers: Hall price

      When an answer is up to date, change its row in answers.csv:
        Hall price (spec.txt 1.1): delete the row, or give it another clause

      """
    expect read_file("bid/lists/bo.txt") == """
      Tender changes for bo

      == school: amendment 1, closes 2027-03-19 12:00 UTC ==
      MAY BE OUT OF DATE: check the portal yourself.
      No changes of wording to look at.

      Amendment 1, seen 2027-01-05 09:00 UTC
      - Only moved: spec.txt 1.2 is now spec.txt 1.1
          Answers: Gym price

      When an answer is up to date, change its row in answers.csv:
        Gym price (spec.txt 1.2): amendment 1, spec.txt 1.1

      """
    expect read_file("bid/lists/_unassigned.txt") == """
      Tender changes for clauses that no answer addresses

      == school: amendment 1, closes 2027-03-19 12:00 UTC ==
      MAY BE OUT OF DATE: check the portal yourself.

      Amendment 1, seen 2027-01-05 09:00 UTC
      - Removed: spec.txt Lot 1
          Hall
      - Removed: spec.txt Lot 1 1
          Lay tiles.

      """
  })
}
