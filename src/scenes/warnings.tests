// A list says when it may be out of date.
import server/scenarios {
  Peers, becomes_true, consistently, read_file, set_peer, start_command, wait, write_file,
}
import /src/amendments { Notice }
import /src/fake_portals { Portals }
import /src/samples
import ./bid {
  added, amended, answer_table, check_once, config_text, entries_of, issue_closing_in, list_of,
  original, reworded, warning, warns, with_portals, with_tenders,
}

with scenarios, Peers = Portals {}

// ## Checks that fail

const damaged = "== school: NOT WATCHED, since its history is damaged =="

// Both of these have the school and the depot, and Bo's only has the school.
const full_lists: [Str] = ["ann", "_unassigned"]

test "a check that fails puts a warning on its own tender, until one succeeds" {
  with_tenders(() => {
    current = list_of("bo")
    set_peer("county", :status(403))
    expect check_once().stdout
      == "updated lists/ann.txt\nupdated lists/bo.txt\nupdated lists/_unassigned.txt\n"
    expect list_of("bo") == current.replace("==\n", "==\n{warning}\n")
    expect full_lists.all(reader => warns(reader, "school") and not warns(reader, "depot"))

    again = check_once()
    expect again.exit_code == 1 and again.stdout == ""

    set_peer("county", :ok)
    expect check_once().exit_code == 0 and list_of("bo") == current
  })
}

test "the warning comes before rows that aren't watched, and isn't given for tenders that aren't" {
  with_portals(() => {
    rows = "school,0,spec.txt,9,Drains,cy\ndepot,0,spec.txt,1,Walls,cy\nclinic,0,spec.txt,1,Yard,cy"
    write_file("bid/answers.csv", "{answer_table}\n{rows}")
    set_peer("city", :down)
    expect check_once().exit_code == 1
    set_peer("county", :down)
    expect check_once().exit_code == 1
    expect list_of("cy") == """
      Tender changes for cy

      == school: amendment 0, closes 2027-03-20 12:00 UTC ==
      MAY BE OUT OF DATE: check the portal yourself.
      NOT WATCHED: Drains, since amendment 0 has no spec.txt 9
      No changes of wording to look at.

      == depot: not downloaded yet ==

      == clinic: NOT WATCHED, since config.json has no such tender ==

      """
  })
}

test "a history that's damaged while the watcher runs is marked, and doesn't hold up another" {
  with_tenders(() => {
    (saved, current) = (read_file("bid/saved/school.json") else "", list_of("bo"))
    running = start_command("bid")
    wait(10s)
    if each(true, false) {
      write_file("bid/saved/school.json", "\{")
    } else {
      scenarios.remove_file("bid/saved/school.json")
      write_file("bid/saved/school.json/notes", "A folder is in the way")
    }

    expect becomes_true(6s, () => list_of("bo") == "Tender changes for bo\n\n{damaged}\n")

    Peers.amend("city", 1, amended)
    wait(61m)
    expect entries_of("ann") == [reworded] and entries_of("_unassigned") == [added]
    expect full_lists.all(reader => list_of(reader).count(damaged) == 1)
    expect running.stderr().count("school.json") == 1

    if read_file("bid/saved/school.json/notes") is none {
      write_file("bid/saved/school.json", saved)
      expect becomes_true(6s, () => list_of("bo") == current)
    }
  })
}

// What a portal does for an hour.
table Conduct | is_success: Bool {
  steady      | true
  amends      | true
  down        | false
  refuses     | false
  hangs       | false
  unfinished  | false
  goes_back   | false
  cuts_short  | false
}

// If it `restarts`, the watcher is first killed, and started again while both portals hang.
data Hour { county: Conduct, city: Conduct, restarts: Bool }
type Hours = List<Hour> where it.size <= 3

// `latest` is the portal's latest complete amendment.
fn Conduct.begin(self, peer: Str, edit latest: Int) {
  if self is :amends { latest += 1 }
  Peers.amend(peer, latest, original)
  set_peer(peer, :ok)

  text = "{original}3 Sign {latest}"
  files: [(Str, Str)] = [("spec.txt", text)]
  next = samples.notice(latest + 1, files)
  match self {
    :steady | :amends => {}
    :down => set_peer(peer, :down)
    :refuses => set_peer(peer, :status(403))
    :hangs => set_peer(peer, :stall)
    :unfinished => Peers.publish(peer, Notice { ..next, complete: false }, files)
    :goes_back => Peers.amend(peer, latest - 1, original)
    :cuts_short => Peers.publish(peer, next, [("spec.txt", original)])
  }
}

fn warnings() -> List<Bool> {
  full_lists.flat_map(reader => [warns(reader, "school"), warns(reader, "depot")])
}

test "a list has the warning exactly when its tender's last check failed" (hours: Hours) {
  set_time_limit(120s)
  with_portals(() => {
    var county = 1, city = 1
    for peer in ["county", "city"] { Peers.amend(peer, 1, original) }
    expect check_once().exit_code == 0

    var running = start_command("bid")
    wait(1s)
    for hour in hours {
      if hour.restarts {
        before = warnings()
        running.signal(:kill)
        expect running.wait_for_exit(1s) is not none
        for peer in ["county", "city"] { set_peer(peer, :stall) }
        running = start_command("bid")
        expect consistently(5s, () => warnings() == before)
      }

      hour.county.begin("county", edit county)
      hour.city.begin("city", edit city)
      wait(65m)
      (school, depot) = (not hour.county.is_success, not hour.city.is_success)
      expect warnings() == [school, depot, school, depot] and warns("bo", "school") == school
    }
  })
}

// ## Downloads that stall or crawl

// The county's portal also has the clinic, which is checked after the school. All three tenders
// have been recorded, and close in half an hour.
fn with_three_tenders(scene: fn()) {
  with_portals(() => {
    config = config_text().replace(`"school": "T-1"`, `"school": "T-1", "clinic": "T-2"`)
    write_file("bid/config.json", config)
    write_file("bid/answers.csv", "{answer_table}\nclinic,0,spec.txt,1,Method,ann")
    for peer in ["county", "city"] { issue_closing_in(peer, 30m) }
    expect check_once().exit_code == 0
    scene()
  })
}

// Amends all three. The school alone gains the `plans`, of which these `bodies` are served.
fn amend_three_tenders(plans: [amendments.Listing], bodies: [(Str, Str)]) {
  files: [(Str, Str)] = [("spec.txt", amended)]
  notice = Notice { ..samples.notice(1, files), closes: Peers.sites["city"].notice.closes }
  Peers.publish("city", notice, files)
  Peers.publish("county", Notice { ..notice, documents: notice.documents + plans }, files + bodies)
}

fn send_plan_over(time: Duration) {
  behavior = scenarios.Behavior { path: "/tenders/T-1/documents/plan.pdf", send_duration: time }
  scenarios.set_peer_behavior("county", behavior)
}

fn shows_amendment(tender: Str) -> Bool { list_of("ann").contains("\n== {tender}: amendment 1,") }

test "a download that stalls fails its check in a minute, and holds up no other portal" {
  with_three_tenders(() => {
    start = "%PDF-".repeat(200)
    listing = amendments.Listing { ..samples.listing("plan.pdf", start), size: 100_000_000 }
    amend_three_tenders([listing], [("plan.pdf", start)])
    send_plan_over(1000h)

    is_once = each(true, false)
    running = start_command(if is_once { "bid --once" } else { "bid" })
    expect becomes_true(6s, () => shows_amendment("depot") and entries_of("ann") == [reworded])
    wait(50s)
    expect not warns("ann", "school") and running.stderr() == ""

    wait(11s)
    expect warns("ann", "school")
      and running.stderr() == "school: a download sent nothing for a minute\n"
    expect entries_of("ann") == [reworded, reworded] and not warns("ann", "clinic")
    expect running.exit_code() == if is_once { 1 } else { none }
  })
}

test "a download that takes five minutes has the warning after two, and is then recorded" {
  set_time_limit(120s)
  with_three_tenders(() => {
    drawing = "%PDF-".repeat(3_000_000)
    amend_three_tenders([samples.listing("plan.pdf", drawing)], [("plan.pdf", drawing)])
    send_plan_over(5m)

    is_once = each(true, false)
    running = start_command(if is_once { "bid --once" } else { "bid" })
    wait(119s)
    expect not list_of("ann").contains(warning)
    wait(2s)
    expect warns("ann", "school") and warns("ann", "clinic") and not warns("ann", "depot")

    wait(3m)
    expect entries_of("ann") == [reworded, reworded, reworded]
      and not list_of("ann").contains(warning)
    expect running.stderr() == "" and running.exit_code() == if is_once { 0 } else { none }
  })
}

test "a download that's still arriving has no longer than its size allows" {
  with_three_tenders(() => {
    drawing = "%PDF-".repeat(600_000)
    amend_three_tenders([samples.listing("plan.pdf", drawing)], [("plan.pdf", drawing)])
    (time, exit_code) = each((88s, 0), (92s, 1))
    send_plan_over(time)
    expect start_command("bid --once").wait_for_exit(91s) == exit_code
  })
}

// A portal waits this long before each response, and then takes this long to send it.
data Pace { delay: Seconds, sending: Seconds }
type Seconds = Int where 0 <= it <= 35
type PlanCount = Int where 0 <= it <= 9

test "however slow a portal is, no list hides an amendment once its check is two minutes late" (
  pace: Pace,
  plan_count: PlanCount,
  is_once: Bool,
) {
  set_time_limit(120s)
  with_three_tenders(() => {
    // Each check is due as the watcher starts, or else a minute after its first.
    watching = if is_once { none } else { some(start_command("bid")) }
    wait(59s)

    names = List.filled_by(plan_count, n => "plan-{n}.pdf")
    amend_three_tenders(
      names.map(name => samples.listing(name, name)),
      names.map(name => (name[..], name[..])),
    )
    scenarios.set_peer_behavior("county", scenarios.Behavior {
      delay: Duration.from_seconds(pace.delay),
      send_duration: Duration.from_seconds(pace.sending),
    })

    running = watching else start_command("bid --once")
    for elapsed in 7..=210 by 7 {
      output = running.stdout()
      wait(7s)
      for tender in ["school", "clinic", "depot"] {
        if elapsed > 120 { expect shows_amendment(tender) or warns("ann", tender) }
        if output.contains("{tender}: recorded amendment 1") { expect shows_amendment(tender) }
      }

      expect not warns("ann", "depot")
      expect elapsed > 120 or running.stderr() != "" or not list_of("ann").contains(warning)
    }
  })
}
