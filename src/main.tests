// Tests of the command and its options. The other tests that run the real main are in scenes/.
import tasks
import server/scenarios {
  CommandResult, Peers, checkpoint, read_file, run_command, wait, write_file,
}
import ./amendments { Notice }
import ./fake_portals { Portals }
import ./samples
import ./scenes/bid {
  added, amended, answer_table, check_once, config_text, entries_of, expect_each_change_once, moved,
  original, reworded, with_portals, with_tenders,
}

with scenarios, Peers = Portals {}

test "an amendment is recorded once, and a tender that's the same isn't downloaded again" {
  with_tenders(() => {
    Peers.amend("county", 1, amended)
    expect check_once() == CommandResult {
      stdout: """
        school: recorded amendment 1
        updated lists/ann.txt
        updated lists/bo.txt
        updated lists/_unassigned.txt

        """,
    }

    expect entries_of("ann") == [reworded] and entries_of("bo") == [moved]
    expect check_once() == CommandResult {}
    expect Peers.sites["county"].downloads == 2 and Peers.sites["city"].downloads == 1
  })
}

test "a sign-in page, part of a document or its old version isn't taken for the amendment" {
  with_tenders(() => {
    before = read_file("bid/saved/school.json")
    served = each(fake_portals.sign_in_page, amended[..17], "", original)
    Peers.publish("county", samples.notice(1, [("spec.txt", amended)]), [("spec.txt", served)])
    expect check_once().exit_code == 1 and read_file("bid/saved/school.json") == before
  })
}

test "a session that ends between the notice and its documents is opened again" {
  with_tenders(() => {
    Peers.amend("county", 1, amended)
    Peers.end_session_after_next_poll("county")
    expect check_once().exit_code == 0 and entries_of("ann") == [reworded]
  })
}

test "an amendment that's unfinished, or older than the latest, isn't recorded" {
  with_tenders(() => {
    files: [(Str, Str)] = [("spec.txt", amended)]
    Peers.publish("county", Notice { ..samples.notice(1, files), complete: false }, files)
    expect check_once().stderr == "school: waiting for the buyer to finish amendment 1\n"

    Peers.amend("county", 1, amended)
    expect check_once().exit_code == 0
    Peers.amend("county", 0, original)
    expect check_once().stderr == "school: ignoring amendment 0, since a later one has been seen\n"
  })
}

test "a wrong password is reported, and no password is logged or saved" {
  with_portals(() => {
    since = checkpoint()
    expect check_once().exit_code == 0
    write_file("bid/config.json", config_text().replace("builder", "stranger"))
    run = check_once()
    expect run.exit_code == 1
    expect run.stderr.contains("school: the portal didn't accept the user and password\n")
    expect not since.was_logged(fake_portals.password)
    expect scenarios.count_files_containing(fake_portals.password) == 1
  })
}

test "a config that's wrong is refused" {
  with_tenders(() => {
    (from, to, message) = each(
      ("depot", "School", "two tenders are named School"),
      ("depot", "../depot", "can't be a tender's name"),
      ("127.0.0.1", "portal.example", "has to be https"),
      ("user", "usr", "usr"),
      ("T-1", "T-2", "saved/school.json can't be used: it's for the tender T-1"),
    )
    write_file("bid/config.json", config_text().replace(from, to))
    run = check_once()
    expect run.exit_code == 2 and run.stderr.contains(message)
  })
}

test "a damaged history is left as it is" {
  with_tenders(() => {
    remnant = each(`{`, `{"notice":`)
    write_file("bid/saved/school.json", remnant)
    run = check_once()
    expect run.exit_code == 2 and run.stdout == "" and run.stderr.contains("school.json")
    expect read_file("bid/saved/school.json") == remnant
  })
}

test "whatever fails, each change reaches each list once" {
  set_time_limit(120s)
  with_tenders(() => {
    Peers.amend("county", 1, amended)
    Peers.amend("city", 1, amended)
    _ = simulate(() => check_once())
    wait(1m)  // A sign-in that was held up could still end the next session.
    expect check_once().exit_code == 0
    expect_each_change_once()
  })
}

test "two watchers in one folder don't repeat a change" {
  set_time_limit(120s)
  with_tenders(() => {
    Peers.amend("county", 1, amended)
    Peers.amend("city", 1, amended)
    runs = simulate(only: [], () => tasks.map_index(2, _ => check_once()))
    expect runs.all(run => run.exit_code == 0 or run.stderr.contains("another watcher"))
    expect runs.count(run => run.stdout.contains("school: recorded")) == 1
    expect_each_change_once()
  })
}

test "an answer that's handed over takes its changes along, and the old list goes" {
  with_tenders(() => {
    Peers.amend("county", 1, amended)
    expect check_once().exit_code == 0
    write_file("bid/lists/notes.txt", "Ring the buyer")
    write_file("bid/answers.csv", answer_table.replace(",bo", ",cy"))
    expect check_once().exit_code == 0 and entries_of("cy") == [moved]
    expect read_file("bid/lists/bo.txt") is none and read_file("bid/lists/notes.txt") is not none
  })
}

test "a writer's own copy of a list is left alone" {
  with_tenders(() => {
    annotated = "{read_file("bid/lists/bo.txt") else panic("bo has a list")}Asked the buyer.\n"
    write_file("bid/lists/bo - Copy.txt", annotated)
    expect check_once().exit_code == 0 and read_file("bid/lists/bo - Copy.txt") == annotated
  })
}

test "a list that can't be written doesn't keep an amendment from the other writers" {
  with_tenders(() => {
    scenarios.remove_file("bid/lists/ann.txt")
    write_file("bid/lists/ann.txt/notes", "A folder is in the way")
    Peers.amend("county", 1, amended)
    run = check_once()
    expect run.exit_code == 1 and run.stderr.contains("ann.txt")
    expect entries_of("bo") == [moved] and entries_of("_unassigned") == [added]
  })
}

test "a table that's wrong is refused" {
  with_portals(() => {
    write_file("bid/answers.csv", "tender,clause\n")
    expect check_once() == CommandResult {
      exit_code: 2,
      stderr: "tender-watch: answers.csv can't be used: it has no column named amendment\n",
    }
  })
}

// ## The outline

fn expect_outline(path: Str, body: [u8], expected: Str) {
  scenarios.run(main, autostart: false, files: [(path, body)], () => {
    expect run_command("--outline {path}") == CommandResult { stdout: expected }
  })
}

test "the outline has each clause as a list would show it, under the file's own name" {
  expect_outline(
    "T-104/spec.txt",
    "Roof\n\n2.1 Lay clay\ntiles.\n\n2.2\n\n2.1 Fix\u{1b} it.",
    """
      spec.txt: Roof
      spec.txt 2.1: Lay clay tiles.
      spec.txt 2.2:
      spec.txt 2.1 (use 2 of that number): Fix\u{fffd} it.

      """,
  )
}

test "the outline keeps a list, a wrapped line and a time in their own clauses" {
  expect_outline(
    "spec.txt",
    """
      3.1 Provide these:
      1. A plan.
      2. A bond.
      3.2 Reply within
      10 Working Days.
      3.3 Deliver by:

      17.00 on Friday.

      3.4 Sign the form.

      3.4 Date it.

      """,
    """
      spec.txt 3.1: Provide these: 1. A plan. 2. A bond.
      spec.txt 3.2: Reply within 10 Working Days.
      spec.txt 3.3: Deliver by: 17.00 on Friday.
      spec.txt 3.4: Sign the form.
      spec.txt 3.4 (use 2 of that number): Date it.

      """,
  )
}

test "a drawing has no clauses in the outline, though it's saved as text" {
  checksum = "94f47ee133ccf9e83f7f8d348b78f8489e81fde36f8e4374236a38d8e83689fa"
  expect_outline(
    "roof.SVG",
    "<svg>\n1 Roof\n</svg>\n",
    "roof.SVG: (not plain text; SHA-256 {checksum})\n",
  )
}

test "the outline reads other encodings, and files that aren't text, as the watcher does" {
  checksum = samples.listing("roof.pdf", "1 Roof").sha256
  (path, body, expected) = each(
    ("spec.txt", concat(["1 Pay ", [0xa3], "6"]), "spec.txt 1: Pay £6\n"),
    ("roof.pdf", concat(["1 Roof"]), "roof.pdf: (not plain text; SHA-256 {checksum})\n"),
    ("empty.txt", concat([""]), ""),
  )
  expect_outline(path, body, expected)
}

test "an outline is refused if its file can't be read, or it's asked for along with watching" {
  with_portals(() => {
    (arguments, message) = each(
      ("--outline missing.txt", "missing.txt"),
      ("--outline bid", "bid"),
      ("--outline bid/answers.csv bid", "either FOLDER or --outline"),
      ("--outline bid/answers.csv --once", "--once can't be used"),
      ("--once", "either FOLDER or --outline"),
    )
    run = run_command(arguments)
    expect run.exit_code == 2 and run.stdout == "" and run.stderr.contains(message)
  })
}
