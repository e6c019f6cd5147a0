// A watcher that keeps running checks on time, and catches up by itself.
import server/scenarios {
  Peers, becomes_true, consistently, set_disk_fault, set_peer, start_command, wait, write_file,
}
import /src/amendments { Notice }
import /src/fake_portals { Portals }
import /src/samples
import ./bid {
  amended, answer_table, entries_of, expect_each_change_once, issue_closing_in, moved, reworded,
  with_portals, with_tenders,
}

with scenarios, Peers = Portals {}

test "a tender that closes soon is checked more often, and idle sessions stay open" {
  with_portals(() => {
    issue_closing_in("county", 3h)
    issue_closing_in("city", 24h * 30)
    _ = start_command("bid")
    for _ in 0..7 { wait(9m + 30s) }
    expect Peers.sites["county"].polls == 67 and Peers.sites["city"].polls == 2
    expect Peers.sites.all((_, site) => site.sign_ins == 1)
  })
}

test "a closing date that's brought forward counts at once, even if its amendment is unfinished" {
  with_portals(() => {
    _ = start_command("bid")
    wait(1m)

    files: [(Str, Str)] = [("spec.txt", amended)]
    closes = samples.moment("2027-03-01T12:00:00Z")
    notice = Notice { ..samples.notice(1, files), closes, complete: each(true, false) }
    Peers.publish("county", notice, files)
    wait(69m + 30s)

    // The first check was at 09:00, and then there's one each minute from 10:00 to 10:10.
    expect Peers.sites["county"].polls == 12
  })
}

test "a portal that hangs or is down doesn't hold up another, and is caught up with afterward" {
  with_tenders(() => {
    Peers.amend("county", 1, amended)
    Peers.amend("city", 1, amended)
    set_peer("county", each(:stall, :down, :status(500)))
    running = start_command("bid")
    expect becomes_true(2s, () => entries_of("ann") == [reworded])

    wait(5m)
    set_peer("county", :ok)
    wait(9m)
    expect_each_change_once()
    expect running.stderr().lines().size == 2
    expect running.stderr().ends_with("school: up to date again\n")
  })
}

test "a clause that moves between documents isn't reported until both have arrived" {
  with_portals(() => {
    issue_closing_in("county", 3h)
    _ = start_command("bid")
    wait(10s)

    files: [(Str, Str)] = [("spec.txt", "1 Lay clay tiles"), ("terms.txt", "7 Pay in 30 days")]
    notice = Notice { ..samples.notice(1, files), closes: Peers.sites["county"].notice.closes }
    Peers.publish("county", notice, files[..1])
    expect consistently(3m, () => entries_of("bo").is_empty())

    Peers.publish("county", notice, files)
    wait(61s)
    expect entries_of("bo") == ["Only moved: spec.txt 2 is now terms.txt 7"]
    expect Peers.sites["county"].downloads == 3
  })
}

test "a watcher whose disk was full catches up by itself" {
  with_tenders(() => {
    Peers.amend("county", 1, amended)
    Peers.amend("city", 1, amended)
    set_disk_fault(:full)
    _ = start_command("bid")
    wait(30s)
    expect entries_of("ann").is_empty()

    set_disk_fault(:ok)
    wait(1m)
    expect_each_change_once()
  })
}

test "whatever fails while it runs, each change reaches each list once" {
  set_time_limit(120s)
  with_tenders(() => {
    Peers.amend("county", 1, amended)
    Peers.amend("city", 1, amended)
    running = simulate(() => {
      started = start_command("bid")
      wait(1s)
      started
    })

    if running.exit_code() is not none { _ = start_command("bid") }
    wait(5m)
    expect_each_change_once()
  })
}

test "a writer who updates a row has it cleared, and still hears of the next change" {
  with_tenders(() => {
    Peers.amend("county", 1, amended)
    _ = start_command("bid")
    expect becomes_true(2s, () => entries_of("bo") == [moved])

    write_file("bid/answers.csv", answer_table.replace("0,spec.txt,2,Terms", "1,spec.txt,3,Terms"))
    expect becomes_true(11s, () => entries_of("bo").is_empty())

    Peers.amend("county", 2, amended.replace("30", "60"))
    wait(61m)
    expect entries_of("bo") == ["Reworded: spec.txt 3"] and entries_of("ann") == [reworded]
  })
}

test "a table that's half saved or mistyped takes nothing off the lists" {
  with_tenders(() => {
    Peers.amend("county", 1, amended)
    running = start_command("bid")
    wait(2s)

    write_file("bid/answers.csv", answer_table.lines()[0])
    expect consistently(5s, () => entries_of("bo") == [moved])
    write_file("bid/answers.csv", "{answer_table}\nschool,0")
    expect consistently(30s, () => entries_of("bo") == [moved])
    expect running.stderr().count("using the last good one, since answers.csv can't be used") == 1
  })
}
