// These tests run the real main against two fake portals, on a simulated machine. Each begins on
// 2027-03-01 at 09:00 UTC.
import server/scenarios {
  CommandResult, Peers, checkpoint, peer_address, read_file, run_command, set_peer, write_file,
}
import ./amendments { Notice }
import ./fake_portals { Portals }
import ./samples

with scenarios, Peers = Portals {}

const original = "1 Lay clay tiles\n2 Pay in 30 days\n"
const amended = "1 Fence the site\n2 Lay slate tiles\n3 Pay in 30 days\n"

fn portal_entry(peer: Str, tender: Str) -> Text {
  """
    \{"name": "{peer}", "url": "{peer_address(peer)}", "user": "builder",
      "password": "{fake_portals.password}", "tenders": \{"{tender}": "T-1"\}\}
    """
}

// The county's portal has the school, and the city's has the depot.
fn config_text() -> Text {
  "\{\"portals\": [{portal_entry("county", "school")}, {portal_entry("city", "depot")}]\}"
}

fn with_portals(scene: fn()) {
  Peers.amend("county", 0, original)
  Peers.amend("city", 0, original)
  scenarios.run(main, autostart: false, files: [("bid/config.json", config_text())], scene)
}

fn check_once() -> CommandResult { run_command("bid") }

// The scene begins with both tenders recorded as they were first issued.
fn with_tenders(scene: fn()) {
  with_portals(() => {
    expect check_once().exit_code == 0
    scene()
  })
}

test "an amendment is recorded once, and a tender that's the same isn't downloaded again" {
  with_tenders(() => {
    Peers.amend("county", 1, amended)
    expect check_once() == CommandResult { stdout: "school: recorded amendment 1\n" }
    expect check_once() == CommandResult {}
    expect Peers.sites["county"].downloads == 2 and Peers.sites["city"].downloads == 1
  })
}

test "a sign-in page, part of a document or its old version isn't taken for the amendment" {
  with_tenders(() => {
    before = read_file("bid/saved/school.json")
    served = each(fake_portals.sign_in_page, amended[..17], "", original)
    Peers.publish("county", samples.notice(1, [("spec.txt", amended)]), [("spec.txt", served)])
    expect check_once().exit_code == 1 and read_file("bid/saved/school.json") == before
  })
}

test "a session that ends between the notice and its documents is opened again" {
  with_tenders(() => {
    Peers.amend("county", 1, amended)
    Peers.end_session_after_next_poll("county")
    expect check_once() == CommandResult { stdout: "school: recorded amendment 1\n" }
  })
}

test "an amendment that's unfinished, or older than the latest, isn't recorded" {
  with_tenders(() => {
    files: [(Str, Str)] = [("spec.txt", amended)]
    Peers.publish("county", Notice { ..samples.notice(1, files), complete: false }, files)
    expect check_once().stderr == "school: waiting for the buyer to finish amendment 1\n"

    Peers.amend("county", 1, amended)
    expect check_once().exit_code == 0
    Peers.amend("county", 0, original)
    expect check_once().stderr == "school: ignoring amendment 0, since a later one has been seen\n"
  })
}

test "a wrong password is reported, and no password is logged or saved" {
  with_portals(() => {
    since = checkpoint()
    expect check_once().exit_code == 0
    write_file("bid/config.json", config_text().replace("builder", "stranger"))
    run = check_once()
    expect run.exit_code == 1
    expect run.stderr.contains("school: the portal didn't accept the user and password\n")
    expect not since.was_logged(fake_portals.password)
    expect scenarios.count_files_containing(fake_portals.password) == 1
  })
}

test "a config that's wrong is refused" {
  with_tenders(() => {
    (from, to, message) = each(
      ("depot", "School", "two tenders are named School"),
      ("depot", "../depot", "can't be a tender's name"),
      ("127.0.0.1", "portal.example", "has to be https"),
      ("user", "usr", "usr"),
      ("T-1", "T-2", "saved/school.json can't be used: it's for the tender T-1"),
    )
    write_file("bid/config.json", config_text().replace(from, to))
    run = check_once()
    expect run.exit_code == 2 and run.stderr.contains(message)
  })
}

test "a damaged history is left as it is" {
  with_tenders(() => {
    write_file("bid/saved/school.json", "\{")
    expect check_once().exit_code == 2 and read_file("bid/saved/school.json") == "\{"
  })
}
