import ./samples { amendment }

const now = Moment.epoch()

fn history_of(published: [(Int, Str)]) -> History {
  var history = start(amendment(0, "1 Scope"), now)
  for (number, text) in published { history.record(amendment(number, text), now) }
  history
}

// Each revision's label, and how many changes it has.
fn summary(history: History) -> Text {
  history.revisions.map(revision => "{revision.label()}:{revision.changes.size}").join(" ")
}

test "each amendment is compared with the one before, and is recorded once" {
  history = history_of([(1, "1 Site, 2 Scope"), (1, "1 Site, 2 Scope"), (3, "1 Site")])
  expect summary(history) == "0:0 1:2 3:1"
}

test "an old notice that comes back changes nothing" {
  expect summary(history_of([(1, "1 Site"), (0, "1 Scope"), (1, "1 Site")])) == "0:0 1:1"
}

test "a later amendment that restores the old wording is a change" {
  expect summary(history_of([(1, "1 Site"), (2, "1 Scope")])) == "0:0 1:1 2:1"
}

test "a document that's replaced under the same number is a reissue, unless only spacing changed" {
  history = history_of([(0, "1   Scope"), (0, "1 Site"), (0, "1 Roof"), (1, "1 Roof")])
  expect summary(history) == "0:0 0r1:1 0r2:1 1:0"
}

test "a document that's saved again with carriage returns for line breaks hasn't changed" {
  expect summary(history_of([(1, "1 Scope\n2 Roof"), (2, "1 Scope\r2 Roof")])) == "0:0 1:1 2:0"
}

fn amendment_in_bytes(number: Int, body: [u8]) -> Amendment {
  listing = samples.listing("spec.txt", body)
  notice = Notice { ..samples.notice(number, [("spec.txt", "")]), documents: [listing] }
  document = amendments.verify(listing, body) else panic("it matches its own listing")
  amendments.assemble(notice, [document]) else panic("every document is there")
}

test "an amendment that's saved as Windows-1252 or UTF-16 only changes what the buyer did" {
  body = each(
    concat(["1 A\n2 B ", [0xa3], "6"]),
    concat([[0xff, 0xfe], "1\u{0} \u{0}A\u{0}\n\u{0}2\u{0} \u{0}B\u{0} \u{0}", [0xa3, 0, '6', 0]]),
  )
  var history = start(amendment(0, "1 A, 2 B £5"), now)
  history.record(amendment_in_bytes(1, body), now)
  expect history.latest().changes is [:reworded(_, later)] and later.wording == "B £6"
}

test "a new closing date is a revision by itself" {
  var history = history_of([])
  extended = Notice { ..history.notice, closes: history.notice.closes + 48h }
  history.record(samples.amendment_of(extended, [("spec.txt", "1 Scope")]), now)
  expect summary(history) == "0:0 0r1:0" and history.latest().closes == extended.closes
}

test "a history reads back as it was saved" {
  history = history_of([(1, "1 Site, 2 Scope"), (2, "1 Scope of work")])
  expect json.decode_saved<History>(json.encode(history)) == history
}

test "a closing date at the edge of the calendar is refused, or else can be saved" {
  closes =
    each("9999-12-31T23:59:59-23:00", "0000-01-01T00:00:00+23:00", "9999-12-31T23:59:59.9999Z")
  files: [(Str, Str)] = [("spec.txt", "1 Scope")]
  usual = samples.notice(0, files)
  sent = json.encode(usual).replace("{usual.closes}", closes)
  expect sent.contains(closes)
  if json.try_decode<Notice>(sent) is some(notice) {
    history = start(samples.amendment_of(notice, files), now)
    expect json.decode_saved<History>(json.encode(history)) == history
  }
}

// An earlier release saved this, and took the wrapped line "10 Working Days." for a clause.
const misread_history: [u8] = embed "golden/misread_history.json"

test "a history that was misread opens, keeps what it recorded and is corrected once" {
  var history = json.decode_saved<History>(misread_history)
  recorded = copy history.revisions
  files: [(Str, Str)] = [
    ("roof.pdf", "%PDF-1"),
    ("spec.txt", "8.1 The Contractor shall reply within\n10 Working Days.\n9 Roof\n"),
  ]
  for number in 1..=2 {
    history.record(samples.amendment_of(samples.notice(number, files), files), now)
  }

  expect history.revisions.starts_with(recorded) and summary(history) == "0:0 1:2 2:0"
  expect history.revisions[1].changes is [:reworded(_, _), :removed(_)]
}

test "a drawing in an earlier release's history is still known to be one" {
  expect json.decode_saved<History>(misread_history).clauses.map(clause => clause.is_binary())
    == [true, false, false, false]
}
