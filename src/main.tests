// These tests run the real main against two fake portals, on a simulated machine. Each begins on
// 2027-03-01 at 09:00 UTC.
import tasks
import server/scenarios {
  CommandResult, Peers, becomes_true, checkpoint, consistently, peer_address, read_file,
  run_command, set_disk_fault, set_peer, start_command, wait, write_file,
}
import ./amendments { Notice }
import ./fake_portals { Portals }
import ./printed
import ./samples

with scenarios, Peers = Portals {}

const original = "1 Lay clay tiles\n2 Pay in 30 days\n"
const amended = "1 Fence the site\n2 Lay slate tiles\n3 Pay in 30 days\n"

const added = "Added: spec.txt 1"
const reworded = "Reworded: spec.txt 1, now spec.txt 2"
const moved = "Only moved: spec.txt 2 is now spec.txt 3"

const answer_table = """
  tender,amendment,document,clause,answer,writer
  school,0,spec.txt,1,Method,Ann
  school,0,spec.txt,1,Price,ann
  school,0,spec.txt,2,Terms,bo
  depot,0,spec.txt,1,Method,ann
  """

fn portal_entry(peer: Str, tender: Str) -> Text {
  """
    \{"name": "{peer}", "url": "{peer_address(peer)}", "user": "builder",
      "password": "{fake_portals.password}", "tenders": \{"{tender}": "T-1"\}\}
    """
}

// The county's portal has the school, and the city's has the depot.
fn config_text() -> Text {
  "\{\"portals\": [{portal_entry("county", "school")}, {portal_entry("city", "depot")}]\}"
}

fn with_portals(scene: fn()) {
  Peers.amend("county", 0, original)
  Peers.amend("city", 0, original)
  files: [(Str, [u8])] = [("bid/config.json", config_text()), ("bid/answers.csv", answer_table)]
  scenarios.run(main, autostart: false, files: files, scene)
}

fn list_of(reader: Str) -> Text {
  read_file("bid/lists/{reader}.txt") else panic("there's no list for {reader}")
}

fn news_of(reader: Str) -> Text { printed.news(list_of(reader)) }
fn entries_of(reader: Str) -> List<Text> { printed.entries(list_of(reader)) }
fn advice_of(reader: Str) -> List<Text> { printed.advice(list_of(reader)) }

// Once both tenders have been amended, the lists have these entries and no others.
fn expect_each_change_once() {
  expect entries_of("ann") == [reworded, reworded] and entries_of("bo") == [moved]
  expect entries_of("_unassigned") == [added, added]
}

fn check_once() -> CommandResult { run_command("bid --once") }

// The scene begins with both tenders recorded as they were first issued.
fn with_tenders(scene: fn()) {
  with_portals(() => {
    expect check_once().exit_code == 0
    scene()
  })
}

test "an amendment is recorded once, and a tender that's the same isn't downloaded again" {
  with_tenders(() => {
    Peers.amend("county", 1, amended)
    expect check_once() == CommandResult {
      stdout: """
        school: recorded amendment 1
        updated lists/ann.txt
        updated lists/bo.txt
        updated lists/_unassigned.txt

        """,
    }

    expect entries_of("ann") == [reworded] and entries_of("bo") == [moved]
    expect check_once() == CommandResult {}
    expect Peers.sites["county"].downloads == 2 and Peers.sites["city"].downloads == 1
  })
}

test "a sign-in page, part of a document or its old version isn't taken for the amendment" {
  with_tenders(() => {
    before = read_file("bid/saved/school.json")
    served = each(fake_portals.sign_in_page, amended[..17], "", original)
    Peers.publish("county", samples.notice(1, [("spec.txt", amended)]), [("spec.txt", served)])
    expect check_once().exit_code == 1 and read_file("bid/saved/school.json") == before
  })
}

test "a session that ends between the notice and its documents is opened again" {
  with_tenders(() => {
    Peers.amend("county", 1, amended)
    Peers.end_session_after_next_poll("county")
    expect check_once().exit_code == 0 and entries_of("ann") == [reworded]
  })
}

test "an amendment that's unfinished, or older than the latest, isn't recorded" {
  with_tenders(() => {
    files: [(Str, Str)] = [("spec.txt", amended)]
    Peers.publish("county", Notice { ..samples.notice(1, files), complete: false }, files)
    expect check_once().stderr == "school: waiting for the buyer to finish amendment 1\n"

    Peers.amend("county", 1, amended)
    expect check_once().exit_code == 0
    Peers.amend("county", 0, original)
    expect check_once().stderr == "school: ignoring amendment 0, since a later one has been seen\n"
  })
}

test "a wrong password is reported, and no password is logged or saved" {
  with_portals(() => {
    since = checkpoint()
    expect check_once().exit_code == 0
    write_file("bid/config.json", config_text().replace("builder", "stranger"))
    run = check_once()
    expect run.exit_code == 1
    expect run.stderr.contains("school: the portal didn't accept the user and password\n")
    expect not since.was_logged(fake_portals.password)
    expect scenarios.count_files_containing(fake_portals.password) == 1
  })
}

test "a config that's wrong is refused" {
  with_tenders(() => {
    (from, to, message) = each(
      ("depot", "School", "two tenders are named School"),
      ("depot", "../depot", "can't be a tender's name"),
      ("127.0.0.1", "portal.example", "has to be https"),
      ("user", "usr", "usr"),
      ("T-1", "T-2", "saved/school.json can't be used: it's for the tender T-1"),
    )
    write_file("bid/config.json", config_text().replace(from, to))
    run = check_once()
    expect run.exit_code == 2 and run.stderr.contains(message)
  })
}

test "a damaged history is left as it is" {
  with_tenders(() => {
    remnant = each(`{`, `{"notice":`)
    write_file("bid/saved/school.json", remnant)
    run = check_once()
    expect run.exit_code == 2 and run.stdout == "" and run.stderr.contains("school.json")
    expect read_file("bid/saved/school.json") == remnant
  })
}

test "whatever fails, each change reaches each list once" {
  set_time_limit(120s)
  with_tenders(() => {
    Peers.amend("county", 1, amended)
    Peers.amend("city", 1, amended)
    _ = simulate(() => check_once())
    wait(1m)  // A sign-in that was held up could still end the next session.
    expect check_once().exit_code == 0
    expect_each_change_once()
  })
}

test "two watchers in one folder don't repeat a change" {
  set_time_limit(120s)
  with_tenders(() => {
    Peers.amend("county", 1, amended)
    Peers.amend("city", 1, amended)
    runs = simulate(only: [], () => tasks.map_index(2, _ => check_once()))
    expect runs.all(run => run.exit_code == 0 or run.stderr.contains("another watcher"))
    expect runs.count(run => run.stdout.contains("school: recorded")) == 1
    expect_each_change_once()
  })
}

test "an answer that's handed over takes its changes along, and the old list goes" {
  with_tenders(() => {
    Peers.amend("county", 1, amended)
    expect check_once().exit_code == 0
    write_file("bid/lists/notes.txt", "Ring the buyer")
    write_file("bid/answers.csv", answer_table.replace(",bo", ",cy"))
    expect check_once().exit_code == 0 and entries_of("cy") == [moved]
    expect read_file("bid/lists/bo.txt") is none and read_file("bid/lists/notes.txt") is not none
  })
}

test "a writer's own copy of a list is left alone" {
  with_tenders(() => {
    annotated = "{read_file("bid/lists/bo.txt") else panic("bo has a list")}Asked the buyer.\n"
    write_file("bid/lists/bo - Copy.txt", annotated)
    expect check_once().exit_code == 0 and read_file("bid/lists/bo - Copy.txt") == annotated
  })
}

test "a list that can't be written doesn't keep an amendment from the other writers" {
  with_tenders(() => {
    scenarios.remove_file("bid/lists/ann.txt")
    write_file("bid/lists/ann.txt/notes", "A folder is in the way")
    Peers.amend("county", 1, amended)
    run = check_once()
    expect run.exit_code == 1 and run.stderr.contains("ann.txt")
    expect entries_of("bo") == [moved] and entries_of("_unassigned") == [added]
  })
}

test "a table that's wrong is refused" {
  with_portals(() => {
    write_file("bid/answers.csv", "tender,clause\n")
    expect check_once() == CommandResult {
      exit_code: 2,
      stderr: "tender-watch: answers.csv can't be used: it has no column named amendment\n",
    }
  })
}

// ## The outline

fn expect_outline(path: Str, body: [u8], expected: Str) {
  scenarios.run(main, autostart: false, files: [(path, body)], () => {
    expect run_command("--outline {path}") == CommandResult { stdout: expected }
  })
}

test "the outline has each clause as a list would show it, under the file's own name" {
  expect_outline(
    "T-104/spec.txt",
    "Roof\n\n2.1 Lay clay\ntiles.\n\n2.2\n\n2.1 Fix\u{1b} it.",
    """
      spec.txt: Roof
      spec.txt 2.1: Lay clay tiles.
      spec.txt 2.2:
      spec.txt 2.1 (use 2 of that number): Fix\u{fffd} it.

      """,
  )
}

test "the outline keeps a list, a wrapped line and a time in their own clauses" {
  expect_outline(
    "spec.txt",
    """
      3.1 Provide these:
      1. A plan.
      2. A bond.
      3.2 Reply within
      10 Working Days.
      3.3 Deliver by:

      17.00 on Friday.

      3.4 Sign the form.

      3.4 Date it.

      """,
    """
      spec.txt 3.1: Provide these: 1. A plan. 2. A bond.
      spec.txt 3.2: Reply within 10 Working Days.
      spec.txt 3.3: Deliver by: 17.00 on Friday.
      spec.txt 3.4: Sign the form.
      spec.txt 3.4 (use 2 of that number): Date it.

      """,
  )
}

test "a drawing has no clauses in the outline, though it's saved as text" {
  checksum = "94f47ee133ccf9e83f7f8d348b78f8489e81fde36f8e4374236a38d8e83689fa"
  expect_outline(
    "roof.SVG",
    "<svg>\n1 Roof\n</svg>\n",
    "roof.SVG: (not plain text; SHA-256 {checksum})\n",
  )
}

test "the outline reads other encodings, and files that aren't text, as the watcher does" {
  checksum = samples.listing("roof.pdf", "1 Roof").sha256
  (path, body, expected) = each(
    ("spec.txt", concat(["1 Pay ", [0xa3], "6"]), "spec.txt 1: Pay £6\n"),
    ("roof.pdf", concat(["1 Roof"]), "roof.pdf: (not plain text; SHA-256 {checksum})\n"),
    ("empty.txt", concat([""]), ""),
  )
  expect_outline(path, body, expected)
}

test "an outline is refused if its file can't be read, or it's asked for along with watching" {
  with_portals(() => {
    (arguments, message) = each(
      ("--outline missing.txt", "missing.txt"),
      ("--outline bid", "bid"),
      ("--outline bid/answers.csv bid", "either FOLDER or --outline"),
      ("--outline bid/answers.csv --once", "--once can't be used"),
      ("--once", "either FOLDER or --outline"),
    )
    run = run_command(arguments)
    expect run.exit_code == 2 and run.stdout == "" and run.stderr.contains(message)
  })
}

// ## Who hears of what

// Has the watcher record the school's first issue, and then one amendment.
fn with_amended_school(rows: [Str], before: [(Str, Str)], after: [(Str, Str)], scene: fn()) {
  with_portals(() => {
    write_file("bid/answers.csv", samples.table_of(rows))
    Peers.publish("county", samples.notice(0, before), before)
    expect check_once().exit_code == 0
    Peers.publish("county", samples.notice(1, after), after)
    expect check_once().exit_code == 0
    scene()
  })
}

// The same, where the school's only document is spec.txt.
fn with_amended_spec(rows: [Str], before: Str, after: Str, scene: fn()) {
  with_amended_school(rows, [("spec.txt", before)], [("spec.txt", after)], scene)
}

const notices = """
  8 Notices

  8.1 The Contractor shall reply within
  10 Working Days, by post.

  9 Roof

  10 Payment
  """

const notice_rows: [Str] = ["school,0,spec.txt,8.1,Replies,ann", "school,0,spec.txt,10,Terms,bo"]

test "a line that's wrapped before a quantity doesn't take a change from its writer" {
  before = notices.replace("\n\n", each("\n\n", "\n"))
  after = before.replace("post", "email")
  with_amended_spec(notice_rows, before, after, () => {
    expect entries_of("ann") == ["Reworded: spec.txt 8.1"]
    expect entries_of("bo").is_empty() and entries_of("_unassigned").is_empty()
  })
}

test "a line that's wrapped before a reference doesn't take a change from its writer" {
  gap = each("\n\n", "\n")
  before = "4.1 Repairs are as in clause\n4.2. The Contractor pays by post.{gap}4.2 Mend leaks."
  after = before.replace("post", "email")
  rows: [Str] = ["school,0,spec.txt,4.1,Costs,ann", "school,0,spec.txt,4.2,Repairs,bo"]
  with_amended_spec(rows, before, after, () => {
    expect entries_of("ann") == ["Reworded: spec.txt 4.1"]
    expect entries_of("bo").is_empty() and entries_of("_unassigned").is_empty()
  })
}

test "an amendment that only rewraps the lines is on no list" {
  after = notices.replace("within\n10 Working", "within 10\nWorking")
  with_amended_spec(notice_rows, notices, after, () => {
    expect ["ann", "bo", "_unassigned"].all(reader => entries_of(reader).is_empty())
  })
}

test "a numbered list in a clause doesn't take a change from its writer" {
  before = """
    1 Scope
    2 Roof
    3 Bids
    3.1 Provide the following:
    1. Insurance of 5 million.
    2. A bond of 10 percent.
    3.2 Sign the form.
    """
  after = before.replace("10 percent", "20 percent")
  rows: [Str] = ["school,0,spec.txt,3.1,Surety,ann", "school,0,spec.txt,2,Roof,bo"]
  with_amended_spec(rows, before, after, () => {
    expect entries_of("ann") == ["Reworded: spec.txt 3.1"]
    expect entries_of("bo").is_empty() and entries_of("_unassigned").is_empty()
  })
}

test "an earlier deadline on a line of its own reaches its writer" {
  before = "1.1 Tenders must arrive by:\n\n17.00 on Friday 19 March.\n\n1.2 Late ones are refused."
  after = before.replace("17.00", "12.00")
  rows: [Str] = ["school,0,spec.txt,1.1,Delivery,ann"]
  with_amended_spec(rows, before, after, () => {
    expect entries_of("ann") == ["Reworded: spec.txt 1.1"] and entries_of("_unassigned").is_empty()
  })
}

test "clauses that are withdrawn without renumbering don't take the next ones with them" {
  before = "1 Scope\n2 Roof\n3 Walls\n4 Doors\n5 Payment\n5.1 Pay in 30 days\n6 Bond"
  after = before.replace("3 Walls\n4 Doors\n", "")
  rows: [Str] = ["school,0,spec.txt,2,Roof,ann", "school,0,spec.txt,5,Terms,bo"]
  with_amended_spec(rows, before, after, () => {
    expect entries_of("ann").is_empty() and entries_of("bo").is_empty()
    expect entries_of("_unassigned") == ["Removed: spec.txt 3", "Removed: spec.txt 4"]
  })
}

fn guarantees(first_section: Int, roof: Int, walls: Int) -> Text {
  """
    {first_section} Roof
    {first_section}.1 The guarantee is {roof} years.
    {first_section + 1} Walls
    {first_section + 1}.1 The guarantee is {walls} years.
    """
}

const guarantee_rows: [Str] = ["school,0,spec.txt,1.1,Roof,ann", "school,0,spec.txt,2.1,Walls,bo"]

test "a guarantee that now reads as another did is reworded for its own writer" {
  (before, after) = (guarantees(1, 10, 25), guarantees(1, 25, each(30, 10)))
  with_amended_spec(guarantee_rows, before, after, () => {
    expect entries_of("ann") == ["Reworded: spec.txt 1.1"]
    expect entries_of("bo") == ["Reworded: spec.txt 2.1"] and entries_of("_unassigned").is_empty()
  })
}

test "a guarantee is reworded even if renumbering leaves its old number with the same words" {
  (before, after) = (guarantees(1, 10, 25), guarantees(2, 25, each(30, 10)))
  with_amended_spec(guarantee_rows, before, after, () => {
    expect entries_of("ann") == ["Reworded: spec.txt 1.1, now spec.txt 2.1"]
    expect entries_of("bo") == ["Reworded: spec.txt 2.1, now spec.txt 3.1"]
  })
}

test "two clauses that are unalike and swap headings have only moved" {
  before = "1 Roof\n1.1 Lay tiles.\n2 Walls\n2.1 Pay monthly."
  after = "1 Roof\n1.1 Pay monthly.\n2 Walls\n2.1 Lay tiles."
  with_amended_spec(guarantee_rows, before, after, () => {
    expect entries_of("ann") == ["Only moved: spec.txt 1.1 is now spec.txt 2.1"]
    expect entries_of("bo") == ["Only moved: spec.txt 2.1 is now spec.txt 1.1"]
  })
}

const drawings: [(Str, Str)] = [
  ("bid.txt", "1 Scope"),
  ("roof.pdf", "%PDF-roof A"),
  ("walls.pdf", "%PDF-walls A"),
]

const drawing_rows: [Str] = ["school,0,roof.pdf,,Roof,ann", "school,0,walls.pdf,,Walls,bo"]

test "a new drawing isn't passed off as a change to another" {
  after: [(Str, Str)] = [
    ("bid.txt", "1 Scope"),
    ("drains.pdf", "%PDF-drains A"),
    ("roof.pdf", "%PDF-roof B"),
    ("walls.pdf", "%PDF-walls B"),
  ]
  with_amended_school(drawing_rows, drawings, after, () => {
    expect entries_of("ann") == ["Reworded: roof.pdf"]
      and entries_of("bo") == ["Reworded: walls.pdf"]
    expect entries_of("_unassigned") == ["Added: drains.pdf"]
  })
}

test "a drawing that's withdrawn isn't taken for one that has changed" {
  after: [(Str, Str)] = [("bid.txt", "1 Scope"), ("walls.pdf", "%PDF-walls B")]
  with_amended_school(drawing_rows, drawings, after, () => {
    expect entries_of("ann") == ["Removed: roof.pdf"]
      and entries_of("bo") == ["Reworded: walls.pdf"]
    expect entries_of("_unassigned").is_empty()
  })
}

test "a new drawing that's saved as text isn't passed off as one that was withdrawn" {
  before: [(Str, Str)] = [("bid.txt", "1 Scope"), ("roof.svg", `<svg><path d="M 0 9"/></svg>`)]
  after: [(Str, Str)] = [("bid.txt", "1 Scope"), ("drains.svg", `<svg><path d="M 0 4"/></svg>`)]
  with_amended_school(["school,0,roof.svg,,Roof,ann"], before, after, () => {
    expect entries_of("ann") == ["Removed: roof.svg"]
    expect entries_of("_unassigned") == ["Added: drains.svg"]
  })
}

// ## Copies and look-alikes

const terms = "1.1 The guarantee is 10 years.\n1.2 Invoice monthly."

test "a superseded copy takes no row from its document" {
  has_title = each(false, true)
  before = if has_title { "Roof specification Rev A\n{terms}" } else { "{terms}" }
  after = before.replace("10", "25").replace("Rev A", "Rev B")
  rows: [Str] = ["school,0,spec.txt,1.2,Terms,ann", "school,0,spec.txt,,Summary,bo"]
  with_amended_school(
    rows,
    [("spec.txt", before)],
    [("spec.txt", after), ("spec-old.txt", before)],
    () => {
      expect news_of("ann") == no_news

      latest = after.replace("monthly", "yearly")
      files: [(Str, Str)] = [("spec.txt", latest), ("spec-old.txt", before)]
      Peers.publish("county", samples.notice(2, files), files)
      expect check_once().exit_code == 0

      names: [Str] = if has_title { ["", " 1.1", " 1.2"] } else { [" 1.1", " 1.2"] }
      expect entries_of("ann") == ["Reworded: spec.txt 1.2"]
      expect entries_of("bo") == names.map(name => "Reworded: spec.txt{name}")
      expect advice_of("bo") == ["  Summary (spec.txt): amendment 2, spec.txt"]
      expect entries_of("_unassigned") == names.map(name => "Added: spec-old.txt{name}")
    },
  )
}

test "a drawing with new bytes is reworded, though its old ones are kept under a new name" {
  after: [(Str, Str)] = [
    ("bid.txt", "1 Scope"),
    ("roof.pdf", "%PDF-roof B"),
    ("roof-superseded.pdf", "%PDF-roof A"),
    ("walls.pdf", "%PDF-walls A"),
  ]
  with_amended_school(drawing_rows, drawings, after, () => {
    expect entries_of("ann") == ["Reworded: roof.pdf"]
    expect entries_of("_unassigned") == ["Added: roof-superseded.pdf"]
  })
}

test "a row follows a renamed document, when one that's mostly different takes its name" {
  other = "1.1 The guarantee is 5 years.\n1.2 Dig trenches."
  after: [(Str, Str)] = [("part-2.txt", other), ("part-3.txt", terms)]
  with_amended_school(["school,0,part-2.txt,,Terms,ann"], [("part-2.txt", terms)], after, () => {
    expect entries_of("ann")
      == ["1.1", "1.2"].map(number => "Only moved: part-2.txt {number} is now part-3.txt {number}")
    expect advice_of("ann") == ["  Terms (part-2.txt): amendment 1, part-3.txt"]
  })
}

test "a clause that's reworded where it stands isn't taken for one in a new section" {
  before = "1 Roof\n1.1 Fix slates.\n1.2 The guarantee is 10 years."
  after = "{before.replace("years", "years, backed by an insurer")}\n2 Walls\n2.1 The guarantee is 5 years."
  rows: [Str] = ["school,0,spec.txt,1.2,Roof,ann"]
  with_amended_spec(rows, before, after, () => {
    expect entries_of("ann") == ["Reworded: spec.txt 1.2"]
    expect entries_of("_unassigned") == ["Added: spec.txt 2", "Added: spec.txt 2.1"]
  })
}

test "a withdrawn section's writer isn't given the next section's rewording" {
  before = "1 Walls\n1.1 Lay bricks.\n1.2 The guarantee is 5 years.\n"
    + "2 Roof\n2.1 Fix slates.\n2.2 The guarantee is 10 years."
  after = "1 Roof\n1.1 Fix slates.\n1.2 The guarantee is 25 years."
  rows: [Str] = ["school,0,spec.txt,2.2,Roof,ann", "school,0,spec.txt,1.2,Walls,bo"]
  with_amended_spec(rows, before, after, () => {
    expect entries_of("ann") == ["Reworded: spec.txt 2.2, now spec.txt 1.2"]
    expect entries_of("bo") == ["Removed: spec.txt 1.2"]
  })
}

test "a new lot with the old terms takes no row from the lot that had them" {
  before = "Lot 1 - School\n{terms}"
  after = "{before.replace("10", "25")}\nLot 2 - Library\n{terms}"
  rows: [Str] = ["school,0,spec.txt,Lot 1 1.1,Roof,ann", "school,0,spec.txt,Lot 1 1.2,Terms,bo"]
  with_amended_spec(rows, before, after, () => {
    expect entries_of("ann") == ["Reworded: spec.txt Lot 1 1.1"] and news_of("bo") == no_news
    expect entries_of("_unassigned")
      == ["", " 1.1", " 1.2"].map(name => "Added: spec.txt Lot 2{name}")
  })
}

test "a clause that really leaves has only moved, though a similar one stays behind" {
  (kept, leaver) =
    ("1 Roof\n1.1 Fix slates.\n1.2 The guarantee is 10 years.", "The guarantee is 5 years.")
  (before, with_section, alone) =
    ("{kept}\n1.3 {leaver}", "{kept}\n2 Walls\n2.1 {leaver}", "2.1 {leaver}")
  (after, document): (List<(Str, Str)>, Str) = each(
    ([("spec.txt", with_section)], "spec.txt"),
    ([("spec.txt", kept), ("walls.txt", alone)], "walls.txt"),
  )
  with_amended_school(["school,0,spec.txt,1,Roof,ann"], [("spec.txt", before)], after, () => {
    expect entries_of("ann") == ["Only moved: spec.txt 1.3 is now {document} 2.1"]
  })
}

// ## Renumbered references

// A tender whose roof is the section with this number, after any others that are `inserted`.
fn roofing(roof: Int, inserted: Str) -> Text {
  """
    1 Scope
    1.1 Replace the roof, as clause {roof}.1 describes.
    {inserted}
    {roof} Roof
    {roof}.1 Lay clay tiles.
    {roof}.2 Fix the gutters once the work in clause {roof}.1 is done.
    """
}

const safety = "2 Safety\n2.1 Wear hard hats."
const safety_added: List<Text> = ["Added: spec.txt 2", "Added: spec.txt 2.1"]

const roofing_rows: [Str] = [
  "school,0,spec.txt,1.1,Summary,ann", "school,0,spec.txt,2.2,Gutters,bo",
]

const no_news = "No changes of wording to look at.\n"

test "a clause whose reference is renumbered has only moved, or has no entry" {
  (before, after) = (roofing(2, ""), roofing(3, safety))
  with_amended_spec(roofing_rows, before, after, () => {
    expect news_of("ann") == no_news and news_of("bo").starts_with(no_news)
    expect entries_of("bo") == ["Only moved: spec.txt 2.2 is now spec.txt 3.2"]
    expect news_of("bo").ends_with("  Gutters (spec.txt 2.2): amendment 1, spec.txt 3.2\n")
    expect entries_of("_unassigned") == safety_added
  })
}

test "a renumbered reference that no answer addresses isn't unassigned" {
  (before, after) = (roofing(2, ""), roofing(3, safety))
  rows: [Str] = ["school,0,spec.txt,2.1,Tiles,ann"]
  with_amended_spec(rows, before, after, () => {
    expect entries_of("ann") == ["Only moved: spec.txt 2.1 is now spec.txt 3.1"]
    expect entries_of("_unassigned") == safety_added
  })
}

test "lists and ranges of references are renumbered too" {
  before = """
    1 Scope
    1.1 Clauses 2.1, 2.2 and 3.1 apply to every building.
    1.2 Price Sections 2 to 3 separately.
    1.3 Send a sample under paragraph 2.1(a) or ARTICLE 3.
    2 Roof
    2.1 Lay: (a) clay tiles; and (b) lead flashing.
    2.2 Fix the gutters.
    3 Walls
    3.1 Repoint the brickwork.
    """
  after = """
    1 Scope
    1.1 Clauses 3.1, 3.2 and 4.1 apply to every building.
    1.2 Price Sections 3 to 4 separately.
    1.3 Send a sample under paragraph 3.1(a) or ARTICLE 4.
    {safety}
    3 Roof
    3.1 Lay: (a) clay tiles; and (b) lead flashing.
    3.2 Fix the gutters.
    4 Walls
    4.1 Repoint the brickwork.
    """
  rows: [Str] = ["school,0,spec.txt,1,Summary,ann"]
  with_amended_spec(rows, before, after, () => {
    expect news_of("ann") == no_news and entries_of("_unassigned") == safety_added
  })
}

test "references to a part, and from one, are renumbered too" {
  before = """
    1 Scope
    1.1 Price the work as Schedule A requires.
    1.2 Overtime is paid under paragraph 1.1 of Schedule A.
    2 Payment
    2.1 The County pays monthly.
    SCHEDULE A - RATES
    1.1 Labour is paid at cost, subject to clause 2.1.
    """
  after = """
    1 Scope
    1.1 Price the work as Schedule B requires.
    1.2 Overtime is paid under paragraph 1.1 of Schedule B.
    {safety}
    3 Payment
    3.1 The County pays monthly.
    SCHEDULE A - DRAWINGS
    1.1 Use the latest issue.
    SCHEDULE B - RATES
    1.1 Labour is paid at cost, subject to clause 3.1.
    """
  rows: [Str] = ["school,0,spec.txt,1,Summary,ann", "school,0,spec.txt,Schedule A,Rates,bo"]
  with_amended_spec(rows, before, after, () => {
    expect news_of("ann") == no_news and news_of("bo").starts_with(no_news)
    expect entries_of("bo") == [
      "Only moved: spec.txt Schedule A is now spec.txt Schedule B",
      "Only moved: spec.txt Schedule A 1.1 is now spec.txt Schedule B 1.1",
    ]
    expect news_of("bo")
      .ends_with("  Rates (spec.txt Schedule A): amendment 1, spec.txt Schedule B\n")
    expect entries_of("_unassigned")
      == safety_added + ["Added: spec.txt Schedule A", "Added: spec.txt Schedule A 1.1"]
  })
}

test "a clause that's reworded too has its references marked with the rest" {
  (before, after) = (roofing(2, ""), roofing(3, safety).replace("done", "done and inspected"))
  with_amended_spec(roofing_rows, before, after, () => {
    expect news_of("ann") == no_news and news_of("bo").starts_with("Needs another look: Gutters\n")
    expect entries_of("bo") == ["Reworded: spec.txt 2.2, now spec.txt 3.2"]
    expect news_of("bo").contains("the work in clause [-2-][+3+].1 is done[+ and inspected+].\n")
  })
}

test "a figure that changes as a clause's number does is still a rewording" {
  before = """
    1.1 Fix the battens at 1.2 m centres.
    1.2 Lay clay tiles.
    1.3 Clear the site after the work in clause 1.2.
    """
  after = """
    1.1 Fix the battens at 1.3 m centres.
    1.2 Wear hard hats.
    1.3 Lay clay tiles.
    1.4 Clear the site after the work in clause 1.3.
    """
  rows: [Str] = ["school,0,spec.txt,1.1,Battens,ann", "school,0,spec.txt,1.3,Clearing,bo"]
  with_amended_spec(rows, before, after, () => {
    expect entries_of("ann") == ["Reworded: spec.txt 1.1"]
    expect entries_of("bo") == ["Only moved: spec.txt 1.3 is now spec.txt 1.4"]
    expect entries_of("_unassigned") == ["Added: spec.txt 1.2"]
  })
}

test "a range that takes in another clause is reworded" {
  before = "1 The fixed price covers clauses 2 to 3.\n2 Lay clay tiles.\n3 Clear the site.\n4 Repaint the gym."
  after = "1 The fixed price covers clauses 2 to 4.\n2 Lay clay tiles.\n3 Repaint the gym.\n4 Clear the site."
  rows: [Str] = ["school,0,spec.txt,1,Price,ann"]
  with_amended_spec(rows, before, after, () => {
    expect entries_of("ann") == ["Reworded: spec.txt 1"] and entries_of("_unassigned").is_empty()
    expect news_of("ann").contains("The fixed price covers clauses 2 to [-3-][+4+].\n")
  })
}

test "a range that gains a new clause, or loses a withdrawn one, is reworded" {
  before = """
    1 The fixed price covers clauses 3 to 4.
    2 Day rates apply to clauses 5 to 8.
    3 Lay clay tiles.
    4 Clear the site.
    5 Mend fences.
    6 Repaint the gym.
    7 Sweep drains.
    8 Plant trees.
    """
  after = """
    1 The fixed price covers clauses 3 to 5.
    2 Day rates apply to clauses 6 to 8.
    3 Lay clay tiles.
    4 Remove all asbestos.
    5 Clear the site.
    6 Mend fences.
    7 Sweep drains.
    8 Plant trees.
    """
  rows: [Str] = ["school,0,spec.txt,1,Price,ann", "school,0,spec.txt,2,Rates,bo"]
  with_amended_spec(rows, before, after, () => {
    expect entries_of("ann") == ["Reworded: spec.txt 1"]
      and entries_of("bo") == ["Reworded: spec.txt 2"]
    expect entries_of("_unassigned") == ["Added: spec.txt 4", "Removed: spec.txt 6"]
  })
}

test "a range of sections is the same wording when one of them gains a clause" {
  before = "1 Price Sections 2 to 4 separately.\n2 Roof\n2.1 Fix slates.\n"
    + "3 Walls\n3.1 Lay bricks.\n4 Drains\n4.1 Dig trenches."
  after = "1 Price Sections 3 to 5 separately.\n2 Wear hard hats.\n3 Roof\n3.1 Fix slates.\n"
    + "4 Walls\n4.1 Lay bricks.\n4.2 Repoint the gable.\n5 Drains\n5.1 Dig trenches."
  rows: [Str] = ["school,0,spec.txt,1,Price,ann"]
  with_amended_spec(rows, before, after, () => {
    expect news_of("ann") == no_news
    expect entries_of("_unassigned") == ["Added: spec.txt 2", "Added: spec.txt 4.2"]
  })
}

const citing_rows: [Str] = ["school,0,spec.txt,1.1,Rates,ann", "school,0,spec.txt,1.2,Price,bo"]

test "a section of an Act doesn't follow the tender's own clause" {
  before = """
    1.1 Comply with Section 2 of the Health and Safety at Work Act.
    1.2 Price clause 2 of the specification.
    2 Lay clay tiles.
    """
  after = before.replace("2 of", "3 of").replace("2 Lay", "2 Wear hard hats.\n3 Lay")
  with_amended_spec(citing_rows, before, after, () => {
    expect entries_of("ann") == ["Reworded: spec.txt 1.1"] and news_of("bo") == no_news
    expect entries_of("_unassigned") == ["Added: spec.txt 2"]
  })
}

test "a number after a part's name follows that part's clause, and not the body's" {
  rates = "Schedule A - Rates\n1 Labour at cost.\n2 Plant by the day.\n3 Scaffold by the week."
  before = """
    1.1 Use the rate in Schedule A, paragraph 2.
    1.2 Sign as Schedule B, clause 1 says.
    2 Lay clay tiles.
    {rates}
    Schedule B - Forms
    1 Two directors sign.
    """
  after = """
    1.1 Use the rate in Schedule A, paragraph 3.
    1.2 Sign as Schedule B, clause 2 says.
    2 Wear hard hats.
    3 Lay clay tiles.
    {rates}
    Schedule B - Forms
    1 Write in black ink.
    2 Two directors sign.
    """
  with_amended_spec(citing_rows, before, after, () => {
    expect entries_of("ann") == ["Reworded: spec.txt 1.1"] and news_of("bo") == no_news
    expect entries_of("_unassigned") == ["Added: spec.txt 2", "Added: spec.txt Schedule B 1"]
  })
}

test "saved amendments are each read with their own renumbering, while the portal is down" {
  (before, after) = (roofing(2, ""), roofing(3, safety))
  with_amended_spec(roofing_rows, before, after, () => {
    access = "3 Access\n3.1 Use the north gate."
    Peers.amend("county", 2, roofing(4, "{safety}\n{access}").replace("clay", "slate"))
    expect check_once().exit_code == 0
    saved = read_file("bid/saved/school.json") else panic("it has been recorded")
    expect saved.count("reworded") == 5  // It's just as an earlier release would have saved it.

    set_peer("county", :down)
    rows = roofing_rows + ["school,1,spec.txt,3.1,Tiles,cy"]
    write_file("bid/answers.csv", samples.table_of(rows))
    expect check_once().exit_code == 1 and read_file("bid/saved/school.json") == saved
    expect news_of("ann").ends_with(no_news) and news_of("bo").contains(no_news)
    expect entries_of("bo") == [
      "Only moved: spec.txt 2.2 is now spec.txt 3.2",
      "Only moved: spec.txt 3.2 is now spec.txt 4.2",
    ]
    expect entries_of("cy") == ["Reworded: spec.txt 3.1, now spec.txt 4.1"]
    expect entries_of("_unassigned") == safety_added + ["Added: spec.txt 3", "Added: spec.txt 3.1"]
  })
}

// ## Tenders as buyers lay them out

fn paged(bodies: [Str], footer: Str) -> Text {
  List
    .filled_by(bodies.size, at => {
      "Hillside School\nInvitation to tender\n\n{bodies[at]}\n\n{footer}    Page {at + 1} of {bodies.size}\n\u{c}"
    })
    .join("")
}

test "moving the page breaks changes nothing, and a new footer is one change" {
  three_pages: [Str] = [
    "New roof\n\n1 Scope\n\n1.1 Replace the roof.\n\n1.2 Answer each query within",
    "10 Working Days of receiving it.\n\n2 Roof\n\n2.1 Lay clay tiles.",
    "2.2 Fix the gutters as shown on page 3",
  ]
  four_pages: [Str] = [
    "New roof\n\n1 Scope",
    "1.1 Replace the roof.\n\n1.2 Answer each query within\n10 Working Days of receiving it.",
    "2 Roof\n\n2.1 Lay clay",
    "tiles.\n\n2.2 Fix the gutters as shown on page 3",
  ]
  issue = each("A", "B")
  (before, after) = (paged(three_pages, "T-104 Rev A"), paged(four_pages, "T-104 Rev {issue}"))
  rows: [Str] = ["school,0,spec.txt,1,Scope,ann", "school,0,spec.txt,2,Roof,bo"]
  with_amended_spec(rows, before, after, () => {
    expect entries_of("ann").is_empty() and entries_of("bo").is_empty()
    expect entries_of("_unassigned") == if issue == "A" { [] } else { ["Reworded: spec.txt"] }
  })
}

const scheduled = """
  SECTION 1 - SCOPE

  1.1 Replace the roof.

  SECTION 2 - ROOF

  2.1 Lay clay tiles.

  SCHEDULE A - RATES
  These exclude tax.

  1 Materials

  2 Dayworks

  2.1 Labour is paid at cost.

  ANNEX II DRAWINGS

  1.1 Use the latest issue.
  """

const schedule_rows: [Str] = [
  "school,0,spec.txt,2,Roof,ann",
  "school,0,spec.txt,schedule a,Rates,bo",
]

test "a row for a section doesn't hear of the schedule's clause with its number" {
  after = scheduled
    .replace(
      "SECTION 2 - ROOF\n\n2.1",
      "SECTION 2 - SAFETY\n\n2.1 Wear hats.\n\nSECTION 3 - ROOF\n\n3.1",
    )
    .replace("cost", "cost plus 10%")
  with_amended_spec(schedule_rows, scheduled, after, () => {
    expect entries_of("ann") == [
      "Only moved: spec.txt 2 is now spec.txt 3",
      "Only moved: spec.txt 2.1 is now spec.txt 3.1",
    ]
    expect advice_of("ann") == ["  Roof (spec.txt 2): amendment 1, spec.txt 3"]
    expect entries_of("bo") == ["Reworded: spec.txt Schedule A 2.1"]
    expect entries_of("_unassigned") == ["Added: spec.txt 2", "Added: spec.txt 2.1"]
  })
}

test "relettering a part only moves its clauses" {
  after = scheduled.replace("SCHEDULE A", "SCHEDULE B")
  with_amended_spec(schedule_rows, scheduled, after, () => {
    expect entries_of("bo") == ["", " 1", " 2", " 2.1"].map(number => {
      "Only moved: spec.txt Schedule A{number} is now spec.txt Schedule B{number}"
    })

    expect advice_of("bo") == ["  Rates (spec.txt schedule a): amendment 1, spec.txt Schedule B"]
    expect entries_of("ann").is_empty() and entries_of("_unassigned").is_empty()
  })
}

test "a bare number finds its clause in a part, and is advised the full name" {
  before = "PART A\n1 Fence it.\n2 Strip it.\nPART B\n3 Lay clay tiles.\n4 Clean up."
  after = before.replace("clay", "slate")
  rows: [Str] = ["school,0,spec.txt,3,Roof,ann"]
  with_amended_spec(rows, before, after, () => {
    expect entries_of("ann") == ["Reworded: spec.txt Part B 3"]
    expect advice_of("ann") == ["  Roof (spec.txt 3): amendment 1, spec.txt Part B 3"]
  })
}

const headed = "1.1 Strip it.\n1.2 Lay tiles.\nPayment\n2.1 Monthly."

test "a clause that's added above an unnumbered heading doesn't change the one before" {
  after = headed.replace("Payment", "1.3 Clean up.\nPayment")
  rows: [Str] = ["school,0,spec.txt,1.2,Tiles,ann"]
  with_amended_spec(rows, headed, after, () => {
    expect entries_of("ann").is_empty() and entries_of("_unassigned") == ["Added: spec.txt 1.3"]
  })
}

test "an unnumbered heading is covered by its section, and not by the clause below it" {
  after = headed.replace("Payment", "Retention")
  rows: [Str] = [
    "school,0,spec.txt,{each("2", "", "Above 2.1")},Terms,ann",
    "school,0,spec.txt,2.1,Invoices,bo",
  ]
  with_amended_spec(rows, headed, after, () => {
    expect entries_of("ann") == ["Reworded: spec.txt above 2.1"] and entries_of("bo").is_empty()
  })
}

// ## A watcher that keeps running

// Publishes the first issue of a tender, which closes this long after the scene begins.
fn issue_closing_in(peer: Str, time_left: Duration) {
  files: [(Str, Str)] = [("spec.txt", original)]
  closes = samples.moment("2027-03-01T09:00:00Z") + time_left
  Peers.publish(peer, Notice { ..samples.notice(0, files), closes }, files)
}

test "a tender that closes soon is checked more often, and idle sessions stay open" {
  with_portals(() => {
    issue_closing_in("county", 3h)
    issue_closing_in("city", 24h * 30)
    _ = start_command("bid")
    for _ in 0..7 { wait(9m + 30s) }
    expect Peers.sites["county"].polls == 67 and Peers.sites["city"].polls == 2
    expect Peers.sites.all((_, site) => site.sign_ins == 1)
  })
}

test "a closing date that's brought forward counts at once, even if its amendment is unfinished" {
  with_portals(() => {
    _ = start_command("bid")
    wait(1m)

    files: [(Str, Str)] = [("spec.txt", amended)]
    closes = samples.moment("2027-03-01T12:00:00Z")
    notice = Notice { ..samples.notice(1, files), closes, complete: each(true, false) }
    Peers.publish("county", notice, files)
    wait(69m + 30s)

    // The first check was at 09:00, and then there's one each minute from 10:00 to 10:10.
    expect Peers.sites["county"].polls == 12
  })
}

test "a portal that hangs or is down doesn't hold up another, and is caught up with afterward" {
  with_tenders(() => {
    Peers.amend("county", 1, amended)
    Peers.amend("city", 1, amended)
    set_peer("county", each(:stall, :down, :status(500)))
    running = start_command("bid")
    expect becomes_true(2s, () => entries_of("ann") == [reworded])

    wait(5m)
    set_peer("county", :ok)
    wait(9m)
    expect_each_change_once()
    expect running.stderr().lines().size == 2
    expect running.stderr().ends_with("school: up to date again\n")
  })
}

test "a clause that moves between documents isn't reported until both have arrived" {
  with_portals(() => {
    issue_closing_in("county", 3h)
    _ = start_command("bid")
    wait(10s)

    files: [(Str, Str)] = [("spec.txt", "1 Lay clay tiles"), ("terms.txt", "7 Pay in 30 days")]
    notice = Notice { ..samples.notice(1, files), closes: Peers.sites["county"].notice.closes }
    Peers.publish("county", notice, files[..1])
    expect consistently(3m, () => entries_of("bo").is_empty())

    Peers.publish("county", notice, files)
    wait(61s)
    expect entries_of("bo") == ["Only moved: spec.txt 2 is now terms.txt 7"]
    expect Peers.sites["county"].downloads == 3
  })
}

test "a watcher whose disk was full catches up by itself" {
  with_tenders(() => {
    Peers.amend("county", 1, amended)
    Peers.amend("city", 1, amended)
    set_disk_fault(:full)
    _ = start_command("bid")
    wait(30s)
    expect entries_of("ann").is_empty()

    set_disk_fault(:ok)
    wait(1m)
    expect_each_change_once()
  })
}

test "whatever fails while it runs, each change reaches each list once" {
  set_time_limit(120s)
  with_tenders(() => {
    Peers.amend("county", 1, amended)
    Peers.amend("city", 1, amended)
    running = simulate(() => {
      started = start_command("bid")
      wait(1s)
      started
    })

    if running.exit_code() is not none { _ = start_command("bid") }
    wait(5m)
    expect_each_change_once()
  })
}

test "a writer who updates a row has it cleared, and still hears of the next change" {
  with_tenders(() => {
    Peers.amend("county", 1, amended)
    _ = start_command("bid")
    expect becomes_true(2s, () => entries_of("bo") == [moved])

    write_file("bid/answers.csv", answer_table.replace("0,spec.txt,2,Terms", "1,spec.txt,3,Terms"))
    expect becomes_true(11s, () => entries_of("bo").is_empty())

    Peers.amend("county", 2, amended.replace("30", "60"))
    wait(61m)
    expect entries_of("bo") == ["Reworded: spec.txt 3"] and entries_of("ann") == [reworded]
  })
}

test "a table that's half saved or mistyped takes nothing off the lists" {
  with_tenders(() => {
    Peers.amend("county", 1, amended)
    running = start_command("bid")
    wait(2s)

    write_file("bid/answers.csv", answer_table.lines()[0])
    expect consistently(5s, () => entries_of("bo") == [moved])
    write_file("bid/answers.csv", "{answer_table}\nschool,0")
    expect consistently(30s, () => entries_of("bo") == [moved])
    expect running.stderr().count("using the last good one, since answers.csv can't be used") == 1
  })
}

// ## Lists that may be out of date

const warning = "MAY BE OUT OF DATE: check the portal yourself."
const damaged = "== school: NOT WATCHED, since its history is damaged =="

// Both of these have the school and the depot, and Bo's only has the school.
const full_lists: [Str] = ["ann", "_unassigned"]

// Whether the warning is straight under the tender's line.
fn warns(reader: Str, tender: Str) -> Bool {
  list_of(reader).cut_text("\n== {tender}: ").1?.lines().get(1) == warning
}

test "a check that fails puts a warning on its own tender, until one succeeds" {
  with_tenders(() => {
    current = list_of("bo")
    set_peer("county", :status(403))
    expect check_once().stdout
      == "updated lists/ann.txt\nupdated lists/bo.txt\nupdated lists/_unassigned.txt\n"
    expect list_of("bo") == current.replace("==\n", "==\n{warning}\n")
    expect full_lists.all(reader => warns(reader, "school") and not warns(reader, "depot"))

    again = check_once()
    expect again.exit_code == 1 and again.stdout == ""

    set_peer("county", :ok)
    expect check_once().exit_code == 0 and list_of("bo") == current
  })
}

test "the warning comes before rows that aren't watched, and isn't given for tenders that aren't" {
  with_portals(() => {
    rows = "school,0,spec.txt,9,Drains,cy\ndepot,0,spec.txt,1,Walls,cy\nclinic,0,spec.txt,1,Yard,cy"
    write_file("bid/answers.csv", "{answer_table}\n{rows}")
    set_peer("city", :down)
    expect check_once().exit_code == 1
    set_peer("county", :down)
    expect check_once().exit_code == 1
    expect list_of("cy") == """
      Tender changes for cy

      == school: amendment 0, closes 2027-03-20 12:00 UTC ==
      MAY BE OUT OF DATE: check the portal yourself.
      NOT WATCHED: Drains, since amendment 0 has no spec.txt 9
      No changes of wording to look at.

      == depot: not downloaded yet ==

      == clinic: NOT WATCHED, since config.json has no such tender ==

      """
  })
}

test "a history that's damaged while the watcher runs is marked, and doesn't hold up another" {
  with_tenders(() => {
    (saved, current) = (read_file("bid/saved/school.json") else "", list_of("bo"))
    running = start_command("bid")
    wait(10s)
    if each(true, false) {
      write_file("bid/saved/school.json", "\{")
    } else {
      scenarios.remove_file("bid/saved/school.json")
      write_file("bid/saved/school.json/notes", "A folder is in the way")
    }

    expect becomes_true(6s, () => list_of("bo") == "Tender changes for bo\n\n{damaged}\n")

    Peers.amend("city", 1, amended)
    wait(61m)
    expect entries_of("ann") == [reworded] and entries_of("_unassigned") == [added]
    expect full_lists.all(reader => list_of(reader).count(damaged) == 1)
    expect running.stderr().count("school.json") == 1

    if read_file("bid/saved/school.json/notes") is none {
      write_file("bid/saved/school.json", saved)
      expect becomes_true(6s, () => list_of("bo") == current)
    }
  })
}

// What a portal does for an hour.
table Conduct | is_success: Bool {
  steady      | true
  amends      | true
  down        | false
  refuses     | false
  hangs       | false
  unfinished  | false
  goes_back   | false
  cuts_short  | false
}

// If it `restarts`, the watcher is first killed, and started again while both portals hang.
data Hour { county: Conduct, city: Conduct, restarts: Bool }
type Hours = List<Hour> where it.size <= 3

// `latest` is the portal's latest complete amendment.
fn Conduct.begin(self, peer: Str, edit latest: Int) {
  if self is :amends { latest += 1 }
  Peers.amend(peer, latest, original)
  set_peer(peer, :ok)

  text = "{original}3 Sign {latest}"
  files: [(Str, Str)] = [("spec.txt", text)]
  next = samples.notice(latest + 1, files)
  match self {
    :steady | :amends => {}
    :down => set_peer(peer, :down)
    :refuses => set_peer(peer, :status(403))
    :hangs => set_peer(peer, :stall)
    :unfinished => Peers.publish(peer, Notice { ..next, complete: false }, files)
    :goes_back => Peers.amend(peer, latest - 1, original)
    :cuts_short => Peers.publish(peer, next, [("spec.txt", original)])
  }
}

fn warnings() -> List<Bool> {
  full_lists.flat_map(reader => [warns(reader, "school"), warns(reader, "depot")])
}

test "a list has the warning exactly when its tender's last check failed" (hours: Hours) {
  set_time_limit(120s)
  with_portals(() => {
    var county = 1, city = 1
    for peer in ["county", "city"] { Peers.amend(peer, 1, original) }
    expect check_once().exit_code == 0

    var running = start_command("bid")
    wait(1s)
    for hour in hours {
      if hour.restarts {
        before = warnings()
        running.signal(:kill)
        expect running.wait_for_exit(1s) is not none
        for peer in ["county", "city"] { set_peer(peer, :stall) }
        running = start_command("bid")
        expect consistently(5s, () => warnings() == before)
      }

      hour.county.begin("county", edit county)
      hour.city.begin("city", edit city)
      wait(65m)
      (school, depot) = (not hour.county.is_success, not hour.city.is_success)
      expect warnings() == [school, depot, school, depot] and warns("bo", "school") == school
    }
  })
}

// ## Downloads that stall or crawl

// The county's portal also has the clinic, which is checked after the school. All three tenders
// have been recorded, and close in half an hour.
fn with_three_tenders(scene: fn()) {
  with_portals(() => {
    config = config_text().replace(`"school": "T-1"`, `"school": "T-1", "clinic": "T-2"`)
    write_file("bid/config.json", config)
    write_file("bid/answers.csv", "{answer_table}\nclinic,0,spec.txt,1,Method,ann")
    for peer in ["county", "city"] { issue_closing_in(peer, 30m) }
    expect check_once().exit_code == 0
    scene()
  })
}

// Amends all three. The school alone gains the `plans`, of which these `bodies` are served.
fn amend_three_tenders(plans: [amendments.Listing], bodies: [(Str, Str)]) {
  files: [(Str, Str)] = [("spec.txt", amended)]
  notice = Notice { ..samples.notice(1, files), closes: Peers.sites["city"].notice.closes }
  Peers.publish("city", notice, files)
  Peers.publish("county", Notice { ..notice, documents: notice.documents + plans }, files + bodies)
}

fn send_plan_over(time: Duration) {
  behavior = scenarios.Behavior { path: "/tenders/T-1/documents/plan.pdf", send_duration: time }
  scenarios.set_peer_behavior("county", behavior)
}

fn shows_amendment(tender: Str) -> Bool { list_of("ann").contains("\n== {tender}: amendment 1,") }

test "a download that stalls fails its check in a minute, and holds up no other portal" {
  with_three_tenders(() => {
    start = "%PDF-".repeat(200)
    listing = amendments.Listing { ..samples.listing("plan.pdf", start), size: 100_000_000 }
    amend_three_tenders([listing], [("plan.pdf", start)])
    send_plan_over(1000h)

    is_once = each(true, false)
    running = start_command(if is_once { "bid --once" } else { "bid" })
    expect becomes_true(6s, () => shows_amendment("depot") and entries_of("ann") == [reworded])
    wait(50s)
    expect not warns("ann", "school") and running.stderr() == ""

    wait(11s)
    expect warns("ann", "school")
      and running.stderr() == "school: a download sent nothing for a minute\n"
    expect entries_of("ann") == [reworded, reworded] and not warns("ann", "clinic")
    expect running.exit_code() == if is_once { 1 } else { none }
  })
}

test "a download that takes five minutes has the warning after two, and is then recorded" {
  set_time_limit(120s)
  with_three_tenders(() => {
    drawing = "%PDF-".repeat(3_000_000)
    amend_three_tenders([samples.listing("plan.pdf", drawing)], [("plan.pdf", drawing)])
    send_plan_over(5m)

    is_once = each(true, false)
    running = start_command(if is_once { "bid --once" } else { "bid" })
    wait(119s)
    expect not list_of("ann").contains(warning)
    wait(2s)
    expect warns("ann", "school") and warns("ann", "clinic") and not warns("ann", "depot")

    wait(3m)
    expect entries_of("ann") == [reworded, reworded, reworded]
      and not list_of("ann").contains(warning)
    expect running.stderr() == "" and running.exit_code() == if is_once { 0 } else { none }
  })
}

test "a download that's still arriving has no longer than its size allows" {
  with_three_tenders(() => {
    drawing = "%PDF-".repeat(600_000)
    amend_three_tenders([samples.listing("plan.pdf", drawing)], [("plan.pdf", drawing)])
    (time, exit_code) = each((88s, 0), (92s, 1))
    send_plan_over(time)
    expect start_command("bid --once").wait_for_exit(91s) == exit_code
  })
}

// A portal waits this long before each response, and then takes this long to send it.
data Pace { delay: Seconds, sending: Seconds }
type Seconds = Int where 0 <= it <= 35
type PlanCount = Int where 0 <= it <= 9

test "however slow a portal is, no list hides an amendment once its check is two minutes late" (
  pace: Pace,
  plan_count: PlanCount,
  is_once: Bool,
) {
  set_time_limit(120s)
  with_three_tenders(() => {
    // Each check is due as the watcher starts, or else a minute after its first.
    watching = if is_once { none } else { some(start_command("bid")) }
    wait(59s)

    names = List.filled_by(plan_count, n => "plan-{n}.pdf")
    amend_three_tenders(
      names.map(name => samples.listing(name, name)),
      names.map(name => (name[..], name[..])),
    )
    scenarios.set_peer_behavior("county", scenarios.Behavior {
      delay: Duration.from_seconds(pace.delay),
      send_duration: Duration.from_seconds(pace.sending),
    })

    running = watching else start_command("bid --once")
    for elapsed in 7..=210 by 7 {
      output = running.stdout()
      wait(7s)
      for tender in ["school", "clinic", "depot"] {
        if elapsed > 120 { expect shows_amendment(tender) or warns("ann", tender) }
        if output.contains("{tender}: recorded amendment 1") { expect shows_amendment(tender) }
      }

      expect not warns("ann", "depot")
      expect elapsed > 120 or running.stderr() != "" or not list_of("ann").contains(warning)
    }
  })
}
