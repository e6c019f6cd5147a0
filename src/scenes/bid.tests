// A scene runs the real main in a folder named bid, against two fake portals, on a simulated
// machine. Each begins on 2027-03-01 at 09:00 UTC.
import server/scenarios { CommandResult, Peers, peer_address, read_file, run_command, write_file }
import /src/amendments { Notice }
import /src/fake_portals { Portals }
import /src/main
import /src/printed
import /src/samples

with scenarios, Peers = Portals {}

pub const original = "1 Lay clay tiles\n2 Pay in 30 days\n"
pub const amended = "1 Fence the site\n2 Lay slate tiles\n3 Pay in 30 days\n"

pub const added = "Added: spec.txt 1"
pub const reworded = "Reworded: spec.txt 1, now spec.txt 2"
pub const moved = "Only moved: spec.txt 2 is now spec.txt 3"

pub const answer_table = """
  tender,amendment,document,clause,answer,writer
  school,0,spec.txt,1,Method,Ann
  school,0,spec.txt,1,Price,ann
  school,0,spec.txt,2,Terms,bo
  depot,0,spec.txt,1,Method,ann
  """

fn portal_entry(peer: Str, tender: Str) -> Text {
  """
    \{"name": "{peer}", "url": "{peer_address(peer)}", "user": "builder",
      "password": "{fake_portals.password}", "tenders": \{"{tender}": "T-1"\}\}
    """
}

// The county's portal has the school, and the city's has the depot.
pub fn config_text() -> Text {
  "\{\"portals\": [{portal_entry("county", "school")}, {portal_entry("city", "depot")}]\}"
}

pub fn with_portals(scene: fn()) {
  Peers.amend("county", 0, original)
  Peers.amend("city", 0, original)
  files: [(Str, [u8])] = [("bid/config.json", config_text()), ("bid/answers.csv", answer_table)]
  scenarios.run(main.main, autostart: false, files: files, scene)
}

pub fn check_once() -> CommandResult { run_command("bid --once") }

// The scene begins with both tenders recorded as they were first issued.
pub fn with_tenders(scene: fn()) {
  with_portals(() => {
    expect check_once().exit_code == 0
    scene()
  })
}

// Has the watcher record the school's first issue, and then one amendment.
pub fn with_amended_school(rows: [Str], before: [(Str, Str)], after: [(Str, Str)], scene: fn()) {
  with_portals(() => {
    write_file("bid/answers.csv", samples.table_of(rows))
    Peers.publish("county", samples.notice(0, before), before)
    expect check_once().exit_code == 0
    Peers.publish("county", samples.notice(1, after), after)
    expect check_once().exit_code == 0
    scene()
  })
}

// The same, where the school's only document is spec.txt.
pub fn with_amended_spec(rows: [Str], before: Str, after: Str, scene: fn()) {
  with_amended_school(rows, [("spec.txt", before)], [("spec.txt", after)], scene)
}

// Publishes the first issue of a tender, which closes this long after the scene begins.
pub fn issue_closing_in(peer: Str, time_left: Duration) {
  files: [(Str, Str)] = [("spec.txt", original)]
  closes = samples.moment("2027-03-01T09:00:00Z") + time_left
  Peers.publish(peer, Notice { ..samples.notice(0, files), closes }, files)
}

// ## Reading the lists

pub const no_news = "No changes of wording to look at.\n"
pub const warning = "MAY BE OUT OF DATE: check the portal yourself."

pub fn list_of(reader: Str) -> Text {
  read_file("bid/lists/{reader}.txt") else panic("there's no list for {reader}")
}

pub fn news_of(reader: Str) -> Text { printed.news(list_of(reader)) }
pub fn entries_of(reader: Str) -> List<Text> { printed.entries(list_of(reader)) }
pub fn advice_of(reader: Str) -> List<Text> { printed.advice(list_of(reader)) }

// Once both tenders have been amended, the lists have these entries and no others.
pub fn expect_each_change_once() {
  expect entries_of("ann") == [reworded, reworded] and entries_of("bo") == [moved]
  expect entries_of("_unassigned") == [added, added]
}

// Whether the warning is straight under the tender's line.
pub fn warns(reader: Str, tender: Str) -> Bool {
  list_of(reader).cut_text("\n== {tender}: ").1?.lines().get(1) == warning
}
