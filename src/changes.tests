import sim
import ./clauses
import ./samples
import ./splitting

// Each document is written with a comma between clauses. They're compared in order of name.
fn tender(documents: [(Str, Str)]) -> List<Clause> {
  documents
    .sorted_by(((name, _)) => name)
    .flat_map(((name, text)) => splitting.split(name, text.replace(", ", "\n\n")))
}

fn document(text: Str) -> List<Clause> { tender([("spec.txt", text)]) }

fn tender_summary(before: [(Str, Str)], after: [(Str, Str)]) -> Text {
  samples.describe(compare(tender(before), tender(after)))
}

fn summary(before: Str, after: Str) -> Text {
  tender_summary([("spec.txt", before)], [("spec.txt", after)])
}

test "clauses that an insertion or a deletion renumbers have only moved" {
  expect summary("1 Scope, 2 Price", "1 Safety, 2 Scope, 3 Price")
    == "1 added, 1 moved to 2, 2 moved to 3"
  expect summary("1 Safety, 2 Scope, 3 Price", "1 Scope, 2 Price")
    == "2 moved to 1, 3 moved to 2, 1 removed"
}

test "clauses that swap numbers have only moved" {
  expect summary("1 Scope, 2 Price", "1 Price, 2 Scope") == "2 moved to 1, 1 moved to 2"
}

test "a clause can move to another document" {
  expect compare(splitting.split("a", "1 Scope"), splitting.split("b", "1 Scope"))
    == [:moved(Place { document: "a", number: "1" }, Place { document: "b", number: "1" })]
}

test "a repeated wording stays with its heading, even if its twin takes its number" {
  expect summary(
    "1 Roof, 1.1 General, 2 Walls, 2.1 General",
    "1 Site, 2 Roof, 2.1 General, 3 Walls, 3.1 General",
  ) == "1 added, 1 moved to 2, 1.1 moved to 2.1, 2 moved to 3, 2.1 moved to 3.1"
}

test "when one of two twins goes, it's the right one that's reported" {
  expect summary("1 Roof, 1.1 General, 2 Walls, 2.1 General", "1 Walls, 1.1 General")
    == "2 moved to 1, 2.1 moved to 1.1, 1 removed, 1.1 removed"
  expect summary("1 Unused, 2 Unused", "2 Unused") == "1 removed"
}

test "the smallest change of wording isn't a move" {
  now = each("Pay in 60 days", "Pay in 30 Days", "Pay in 30 days.", "Pay not in 30 days")
  expect summary("1 Pay in 30 days", "1 Scope, 2 {now}") == "1 added, 1 reworded as 2"
}

test "a reworded clause is found by its words, and not by its old number" {
  expect summary(
    "1 Lay clay tiles on the roof, 2 Paint the doors blue",
    "1 Paint the doors green, 2 Lay slate tiles on the roof",
  ) == "2 reworded as 1, 1 reworded as 2"
}

test "when one of two twins is reworded, it's the right one that's reported" {
  expect summary("1 Unused, 2 Unused", "1 Insurance, 2 Unused") == "1 reworded as 1"
  expect summary(
    "1 Test it all, 2 Walls, 3 Test it all",
    "1 Site, 2 Roof, 3 Test it all, 4 Walls, 5 Test it all twice",
  ) == "1 added, 2 added, 1 moved to 3, 2 moved to 4, 3 reworded as 5"
}

test "two dates that are both put back stay in their own sections" {
  expect summary(
    "1 Roof, 1.1 Finish by 1 May, 2 Walls, 2.1 Finish by 15 June",
    "1 Roof, 1.1 Finish by 8 June, 2 Walls, 2.1 Finish by 1 July",
  ) == "1.1 reworded as 1.1, 2.1 reworded as 2.1"
}

test "a clause that's rewritten outright is known by where it stands" {
  expect summary("1 Scope, 2 Materials, 2.1 Clay", "1 Site, 2 Scope, 3 Products, 3.1 Clay")
    == "1 added, 1 moved to 2, 2 reworded as 3, 2.1 moved to 3.1"
}

test "a new clause isn't taken for one that was removed somewhere else" {
  expect summary("1 Bond, 2 Scope", "1 Scope, 2 Insurance") == "2 moved to 1, 2 added, 1 removed"
}

test "a word that's replaced throughout a renumbered tender leaves each clause recognizable" {
  before = List.filled_by(200, n => "{n + 1} The Builder shall supply item{n}")
  after = List.filled_by(200, n => "{n + 2} The Supplier shall supply item{n}")
  expect summary(before.join(", "), after.join(", "))
    == List.filled_by(200, n => "{n + 1} reworded as {n + 2}").join(", ")
}

test "a reworded clause is found even if it has no rare word" {
  words = List.filled_by(400, n => "a{n % 4} b{n / 4 % 4} c{n / 16 % 5} d{n / 80}")
  before = List.filled_by(400, n => "{n + 1} Builder {words[n]}")
  after = List.filled_by(400, n => "{n + 2} Supplier {words[n]}")
  expect summary(before.join(", "), after.join(", "))
    == List.filled_by(400, n => "{n + 1} reworded as {n + 2}").join(", ")
}

test "twins that are all reworded and renumbered stay with their headings" {
  before = List.filled_by(30, n => "{n + 1} Trade{n}, {n + 1}.1 The Builder shall test it")
  after = List.filled_by(30, n => "{n + 2} Trade{n}, {n + 2}.1 The Supplier shall test it")
  expected = List.filled_by(30, n => "{n + 1} moved to {n + 2}, {n + 1}.1 reworded as {n + 2}.1")
  expect summary(before.join(", "), after.join(", ")) == expected.join(", ")
}

table Wording | text: Str {
  general     | "General"
  clay        | "Lay clay tiles on the roof"
  slate       | "Lay slate tiles on the roof"
  price       | "Prices are fixed"
}

fn numbered(wordings: [Wording]) -> List<Clause> {
  List.filled_by(wordings.size, at => Clause {
    place: Place { document: "spec", number: "{at + 1}" },
    wording: wordings[at].text,
  })
}

test "a tender that's the same has no changes" (wordings: List<Wording>) {
  expect compare(numbered(wordings), numbered(wordings)).is_empty()
}

test "shuffling the clauses only moves them" (wordings: List<Wording>) {
  shuffled = wordings.sorted_by(_ => Sim.below(100))
  expect compare(numbered(wordings), numbered(shuffled)).all(change => change is :moved(_, _))
}

test "making the changes by hand gives the amended tender" (
  was: List<Wording>,
  now: List<Wording>,
) {
  earlier = Map.of(numbered(was), clause => (clause.place, clause.wording))
  var kept = copy earlier, arrived = List<Clause>()
  for change in compare(numbered(was), numbered(now)) {
    match change {
      :moved(from, to) => {
        expect from != to and kept.swap_remove(from) is not none
        arrived.push(Clause { place: to, wording: earlier[from] })
      }
      :reworded(before, after) => {
        expect kept.swap_remove(before.place) == before.wording and before.wording != after.wording
        arrived.push(after)
      }
      :added(clause) => arrived.push(clause)
      :removed(clause) => expect kept.swap_remove(clause.place) == clause.wording
    }
  }

  for clause in arrived {
    expect not kept.has(clause.place)
    kept[clause.place] = clause.wording
  }

  expect kept == Map.of(numbered(now), clause => (clause.place, clause.wording))
}

// ## Documents that share a wording

test "renaming one document changes nothing in another that begins alike" {
  untouched: (Str, Str) = ("b", "1 General, 2 Price")
  expect tender_summary(
    [("a", "1 General, 2 Scope"), untouched],
    [("c", "1 General, 2 Scope"), untouched],
  ) == "a 1 moved to c 1, a 2 moved to c 2"
}

test "renaming one document doesn't take the first clause from another that's amended" {
  expect tender_summary(
    [("a", "1 General, 2 Scope"), ("b", "1 General, 2 Price")],
    [("c", "1 General, 2 Scope"), ("b", "1 General, 2 Price, 3 Bond")],
  ) == "b 3 added, a 1 moved to c 1, a 2 moved to c 2"
}

test "a document has only stayed if its name holds more than half its clauses" {
  (was, now) = ("1 Last 10 years, 2 Scope, 3 Price, 4 Bond", "1 Last 25 years, 2 Scope")
  expect tender_summary([("a", was)], [("a", now), ("b", was)]).contains("a 1 moved to b 1")
  expect tender_summary([("a", was)], [("a", "{now}, 3 Price"), ("b", was)])
    == "a 1 reworded as a 1, b 1 added, b 2 added, b 3 added, a 4 moved to b 4"
}

test "a document hasn't stayed if it now reads just as another did" {
  (roof, walls) = ("1 Last 10 years, 2 Price", "1 Last 25 years, 2 Price")
  expect tender_summary([("a", roof), ("b", walls)], [("b", roof), ("c", walls)])
    == "a 1 moved to b 1, a 2 moved to b 2, b 1 moved to c 1, b 2 moved to c 2"

  before = [clauses.binary("a", "1"), clauses.binary("b", "2")]
  after = [clauses.binary("b", "1"), clauses.binary("c", "2")]
  expect compare(before, after).all(change => change is :moved(_, _))
}

test "two documents keep their clauses from their copies, though one now has the other's figure" {
  (roof, walls) = ("1 Last 10 years, 2 Roof", "1 Last 5 years, 2 Walls")
  expect tender_summary(
    [("a", roof), ("b", walls)],
    [
      ("a", "1 Last 25 years, 2 Roof"),
      ("b", "1 Last 10 years, 2 Walls"),
      ("c", roof),
      ("d", walls),
    ],
  ) == "a 1 reworded as a 1, b 1 reworded as b 1, c 1 added, c 2 added, d 1 added, d 2 added"
}

test "a new document doesn't take a clause just for sharing more of its words" {
  expect tender_summary(
    [("a", "1 Last 10 years")],
    [("a", "1 Last 10 years from the day of sale"), ("b", "1 Last 5 years")],
  ) == "a 1 reworded as a 1, b 1 added"
}

test "a clause can leave for a new document while its look-alike is reworded" {
  expect tender_summary(
    [("a", "1 Roof, 2 Last 5 years, 3 Last 10 years")],
    [("a", "1 Roof, 2 Last 25 years"), ("b", "1 Last 5 years")],
  ) == "a 3 reworded as a 2, a 2 moved to b 1"
}

test "a twin that keeps its number and one of its neighbors isn't reported" {
  expect summary(
    "1 Roof, 1.1 Unused, 1.2 Unused, 2 Walls, 3 Doors",
    "1 Roof, 1.2 Unused, 2 Doors, 3 Walls",
  ) == "3 moved to 2, 2 moved to 3, 1.1 removed"
  expect summary(
    "1 Site, 2 Roof, 3 Unused, 4 Unused, 5 Doors",
    "1 Walls, 2 Site, 4 Unused, 5 Doors, 6 Roof",
  ) == "1 added, 1 moved to 2, 2 moved to 6, 3 removed"
}

test "twins follow their headings when those swap, though each number keeps its wording" {
  expect summary(
    "1 Roof, 1.1 General, 2 Walls, 2.1 General, 3 Doors",
    "1 Walls, 1.1 General, 2 Roof, 2.1 General, 3 Doors",
  ) == "2 moved to 1, 2.1 moved to 1.1, 1 moved to 2, 1.1 moved to 2.1"
}

test "a twin stays with its heading when that's reworded too" {
  expect summary(
    "1 Roof, 1.1 Insure for 10 years, 2 Outer walls, 2.1 Insure for 10 years",
    "1 Site, 2 Roof, 2.1 Insure for 25 years, 3 Outer brick walls, 3.1 Insure for 10 years",
  ) == "1 added, 1 moved to 2, 1.1 reworded as 2.1, 2 reworded as 3, 2.1 moved to 3.1"
}

test "a change to one lot's boilerplate isn't given to another lot" {
  (old_title, new_title) = each(("", ""), ("Lot N issue A, ", "Lot N issue B, "))
  found = tender_summary(
    [
      ("a", "{old_title.replace("N", "one")}1 Pay in 30 days"),
      ("b", "{old_title.replace("N", "two")}1 Pay in 30 days"),
    ],
    [
      ("a", "{new_title.replace("N", "one")}1 Fence it, 2 Pay in 60 days"),
      ("b", "{new_title.replace("N", "two")}1 Fence it, 2 Pay in 30 days"),
    ],
  )
  expect found.contains("a 1 reworded as a 2") and found.contains("b 1 moved to b 2")
}

type Boilerplate = List<Wording> where it.size <= 5

// Each document has the same boilerplate around one clause of its own. Its next name is another's,
// and it may gain a clause.
test "boilerplate stays in its own document, however the documents are renamed" (
  opening: Boilerplate,
  closing: Boilerplate,
) {
  names = FileName.all.map(name => "{name.text}")
  new_names = names.sorted_by(_ => Sim.below(100))
  texts = List.filled_by(names.size, own => {
    wordings = opening.map(wording => "{wording.text}")
      + ["Item{own}"]
      + closing.map(wording => "{wording.text}")
    List.filled_by(wordings.size, at => "{at + 1} {wordings[at]}").join(", ")
  })

  amended = List.filled_by(names.size, own => "{texts[own]}{sim.one_of(["", ", 99.1 Extra{own}"])}")
  before = tender(List.filled_by(names.size, own => (names[own][..], texts[own][..])))
  after = tender(List.filled_by(names.size, own => (new_names[own][..], amended[own][..])))
  found = compare(before, after)
  for clause in before {
    own = names.find(clause.place.document) else panic("it's in one of the documents")
    place = Place { ..clause.place, document: new_names[own] }
    expect found.filter(change => change.source() == clause.place)
      == if place == clause.place { [] } else { [:moved(clause.place, place)] }
  }
}

test "a document that's left alone is in no change" (
  kept: List<Wording>,
  was: List<(FileName, List<Wording>)>,
  now: List<(FileName, List<Wording>)>,
) {
  found = compare(tender_around(kept, was), tender_around(kept, now))
  expect found
    .flat_map(change => [change.source(), change.target()])
    .all(place => place?.document != "quantities")
}

// The name "quantities" comes in the middle of the others.
fn tender_around(kept: [Wording], others: [(FileName, List<Wording>)]) -> List<Clause> {
  var documents = Map.of(others, ((name, wordings)) => ("{name.text}", wordings))
  documents["quantities"] = copy kept
  documents.keys().sorted().flat_map(document => numbered(documents[document]).map(clause => {
    Clause { ..clause, place: Place { ..clause.place, document } }
  }))
}

// ## A model in which the buyer knows which look-alike is which

// Each lot is a document, with a section for each trade. The buyer may reword any of it, change its
// dates, and put a new section above any trade. The lots may share their headings too.
type Lot { title: Fate?, trades: Trades }

type Trade {
  follows_new_section: Bool,
  heading: Fate,
  insurance: Fate,
  testing: Fate,
  due: (Day, Day)?,
}

type Day { day: Small, month: Small }
type Small = Int where 1 <= it <= 3
type Fate = kept | reworded
type Lots = List<Lot> where it.size <= 3
type Trades = List<Trade> where it.size <= 3

// A clause before and after the amendment. A new one has no `was`.
type Story { was: Clause?, now: Clause }

fn Fate.choose(self, kept: Str, reworded: Str) -> Text {
  if self is :kept { "{kept}" } else { "{reworded}" }
}

// There are few days, so a trade's new one is often the one that another trade had.
fn Day.wording(self) -> Text { "Finish the work by day{@day} month{@month}" }

fn clause_at(document: Str, number: Str, wording: Str) -> Clause {
  Clause { place: Place { document, number }, wording }
}

// Each of the trade's clauses as the end of its number, its wording, and its next wording.
fn Trade.clauses(self, id: Int) -> List<(Text, Text, Text)> {
  heading = "Trade{id} part{id}"
  (insurance, testing) = ("Insure for 10 years", "Test it all on site")
  var all: List<(Text, Text, Text)> = [
    ("", heading, @heading.choose(heading, "{heading} revised")),
    (".1", insurance, @insurance.choose(insurance, "Insure for 25 years")),
    (".2", testing, @testing.choose(testing, "Test it all off site")),
  ]
  if @due is some((was, now)) { all.push((".3", was.wording(), now.wording())) }
  all
}

fn Lot.stories(self, lot: Int, shares_headings: Bool) -> List<Story> {
  var stories = List<Story>(), section = 0
  (document, title) = ("lot{lot}", "Tender{lot} lot{lot}")
  if @title is some(fate) {
    now = clause_at(document, "", fate.choose(title, "{title} revised"))
    stories.push(Story { was: clause_at(document, "", title), now })
  }

  for at, trade in @trades {
    id = 10 * lot + at
    if trade.follows_new_section {
      section += 1
      stories.push(Story { was: none, now: clause_at(document, "{section}", "Extra{id}") })
    }

    section += 1
    for (ending, was, now) in trade.clauses(if shares_headings { at } else { id }) {
      stories.push(Story {
        was: clause_at(document, "{at + 1}{ending}", was),
        now: clause_at(document, "{section}{ending}", now),
      })
    }
  }

  stories
}

fn stories_of(lots: [Lot], share_headings: Bool) -> List<Story> {
  List.filled_by(lots.size, lot => lots[lot].stories(lot, share_headings)).flat_map(all => all)
}

fn expect_own_stories(lots: [Lot], share_headings: Bool) {
  expect_stories(stories_of(lots, share_headings))
}

fn expect_stories(stories: [Story]) {
  found = compare(stories.filter_map(story => story.was), stories.map(story => story.now))
  expect found.map(change => (change.source(), change.target()))
    == stories
      .filter(story => story.was != story.now)
      .map(story => (story.was?.place, some(story.now.place)))
}

test "a clause that's like others stays in its own section, whatever else is reworded" (
  lots: Lots,
  share_headings: Bool,
) {
  expect_own_stories(lots, share_headings)
}

test "a date that now reads as the next one does doesn't take a heading to another lot" {
  found = tender_summary(
    [
      ("a", "1 Roof, 1.1 General, 1.2 Finish it by 1 May, 2 Walls"),
      ("b", "1 Roof, 1.1 General, 1.2 Finish it by 1 June, 2 Walls, 2.1 Finish it by 8 May"),
    ],
    [
      ("a", "1 Site, 2 Roof, 2.1 General, 2.2 Finish it by 8 June, 3 Outer walls"),
      ("b", "1 Roof, 1.1 General, 1.2 Finish it by 8 May, 2 Outer walls, 2.1 Finish it by 8 May"),
    ],
  )
  expect found
    == "a 1 added, a 1 moved to a 2, a 1.1 moved to a 2.1, a 1.2 reworded as a 2.2, "
      + "a 2 reworded as a 3, b 1.2 reworded as b 1.2, b 2 reworded as b 2"
}

test "a date that's left alone isn't taken for others that now read as it does" {
  reworded = Trade {
    follows_new_section: false,
    heading: :reworded,
    insurance: :reworded,
    testing: :reworded,
    due: (Day { day: 1, month: 1 }, Day { day: 1, month: 2 }),
  }

  kept = Trade { ..reworded, heading: :kept, insurance: :kept, testing: :kept }
  (may, june) = (Day { day: 1, month: 1 }, Day { day: 1, month: 2 })
  first = [Trade { ..reworded, heading: :kept }, Trade { ..reworded, due: (june, june) }]
  second = [Trade { ..kept, due: (may, Day { day: 2, month: 1 }) }, reworded]
  expect_own_stories(
    [Lot { title: none, trades: first }, Lot { title: none, trades: second }],
    true,
  )
}

// A new document that has a lot's old text or its new, apart from the clauses at some positions.
type Quotation { lot: u8, is_of_old: Bool, left_out: List<u8>, comes_first: Bool }
type Quotations = List<Quotation> where it.size <= 2

test "a new document that copies or quotes another takes none of its clauses" (
  lots: Lots,
  quotations: Quotations,
) {
  var stories = stories_of(lots, false)
  for at, quotation in quotations {
    if lots.is_empty() { break }
    lot = Int(quotation.lot) % lots.size
    document = "{if quotation.comes_first { "copy" } else { "old" }}{at}"
    own = lots[lot].stories(lot, false)
    for position, story in own {
      if quotation.left_out.any(pick => Int(pick) % own.size == position) { continue }
      quoted = (if quotation.is_of_old { story.was } else { some(story.now) }) else continue
      stories.push(Story {
        was: none,
        now: clause_at(document, quoted.place.number, quoted.wording),
      })
    }
  }

  expect_stories(stories.sorted_by(story => story.now.place.document[..]))
}

// ## Figures that pass from under one heading to under another

test "figures stay in their sections when the headings are reworded, or are numbered 1.0" {
  expect summary(
    "1.0 Roof, 1.1 Last 10 years, 2.0 Walls, 2.1 Last 25 years",
    "1.0 {each("Roof works", "Covering")}, 1.1 Last 25 years, 2.0 Walls, 2.1 Last 30 years",
  ) == "1.0 reworded as 1.0, 1.1 reworded as 1.1, 2.1 reworded as 2.1"
}

test "figures stay in their sections when a new section has the same one" {
  expect summary(
    "1 Roof, 1.1 Last 10 years, 2 Walls, 2.1 Last 25 years",
    "1 Roof, 1.1 Last 25 years, 2 Walls, 2.1 Last 30 years, 3 Doors, 3.1 Last 25 years",
  ) == "1.1 reworded as 1.1, 2.1 reworded as 2.1, 3 added, 3.1 added"
}

test "clauses that swap headings are reworded only if each keeps half of its words" {
  expect summary(
    "1 A, 1.1 Lay tiles, 2 B, 2.1 Lay bricks",
    "1 A, 1.1 Lay bricks, 2 B, 2.1 Lay tiles",
  ) == "1.1 reworded as 1.1, 2.1 reworded as 2.1"
  expect summary(
    "1 A, 1.1 Lay tiles, 2 B, 2.1 Lay red bricks",
    "1 A, 1.1 Lay red bricks, 2 B, 2.1 Lay tiles",
  ) == "2.1 moved to 1.1, 1.1 moved to 2.1"
}

test "figures that swap under one heading, or under none, have only moved" {
  (heading, second) = each(("1 Roof, ", "1.2"), ("", "2.1"))
  expect summary(
    "{heading}1.1 Last 10 years, {second} Last 25 years",
    "{heading}1.1 Last 25 years, {second} Last 10 years",
  ) == "{second} moved to 1.1, 1.1 moved to {second}"
}

test "wording has only moved if a clause at either end couldn't be reworded where it stands" {
  before = "1 Roof, 1.1 Last 10 years, 2 Walls, 2.1 Last 25 years, 3 Doors, 3.1 Last 30 years"
  expect summary(before, "1 Roof, 1.1 Last 25 years, 2 Walls, 2.1 Last 30 years, 3 Doors")
    == "2.1 moved to 1.1, 3.1 moved to 2.1, 1.1 removed"
  expect summary(
    before,
    "1 Roof, 1.1 Last 10 years, 1.2 Last 25 years, 2 Walls, 2.1 Last 40 years, 3 Doors, 3.1 Last 30 years",
  ) == "2.1 moved to 1.2, 2.1 added"
}

test "lots with the same headings that swap names take their figures along" {
  (school, depot) = (
    "1 Scope, 1.1 School, 2 Roof, 2.1 Last 10 years",
    "1 Scope, 1.1 Depot, 2 Roof, 2.1 Last 25 years",
  )
  expect tender_summary([("a", school), ("b", depot)], [("a", depot), ("b", school)])
    == "b 1 moved to a 1, b 1.1 moved to a 1.1, b 2 moved to a 2, b 2.1 moved to a 2.1, "
      + "a 1 moved to b 1, a 1.1 moved to b 1.1, a 2 moved to b 2, a 2.1 moved to b 2.1"
}

test "sections that change places take their figures along" (figures: List<Figure>) {
  sections = List.filled_by(figures.size, at => "N Trade{at}, N.1 Last {figures[at]} years")
  editions = [sections, sections.sorted_by(_ => Sim.below(100))].map(all => {
    document(List.filled_by(all.size, at => all[at].replace("N", "{at + 1}")).join(", "))
  })

  expect compare(editions[0], editions[1]).all(change => change is :moved(_, _))
}

type Figure = Int where 1 <= it <= 4
type Figures = List<(Figure, Figure)> where it.size <= 5

// Where each trade's figure stands. It may have boilerplate beneath it, or be under a subheading
// that every trade has.
table Layout | clauses: Str {
  alone      | "N.1 FIGURE"
  above      | "N.1 FIGURE, N.2 General, N.2.1 Cover partT"
  nested     | "N.1 General, N.1.1 FIGURE"
  heading    | "N.1 FIGURE, N.1.1 Cover partT, N.1.2 Reply within FIGURE_DAYS"
}

fn trades(layout: Layout, figures: [Int], first_section: Int) -> List<Clause> {
  texts = List.filled_by(figures.size, at => {
    "N Trade{at}, {layout.clauses}"
      .replace("FIGURE_DAYS", "{figures[at]} days")
      .replace("FIGURE", "The guarantee is {figures[at]} years")
      .replace("partT", "part{at}")
      .replace("N", "{first_section + at}")
  })

  document(texts.join(", "))
}

test "each trade keeps its own clauses, whichever figures the buyer changes" (
  layout: Layout,
  figures: Figures,
  is_renumbered: Bool,
) {
  before = trades(layout, figures.map(figure => figure.0), 1)
  after = trades(layout, figures.map(figure => figure.1), if is_renumbered { 2 } else { 1 })
  expect before.size == after.size
  expect compare(before, after).map(change => (change.source(), change.target()))
    == List
      .filled_by(before.size, at => (before[at], after[at]))
      .filter(((was, now)) => was != now)
      .map(((was, now)) => (some(was.place), some(now.place)))
}

// ## Sections that come and go

test "a clause can leave for a new section while its look-alike is reworded" {
  expect summary(
    "1 Roof, 1.1 Last 5 years, 1.2 Last 10 years",
    "1 Roof, 1.1 Last 25 years, 2 Walls, 2.1 Last 5 years",
  ) == "1.2 reworded as 1.1, 2 added, 1.1 moved to 2.1"
}

test "a clause has only moved from a withdrawn section, if none could be reworded into it" {
  expect summary("1 Roof, 1.1 Tile it, 2 Walls, 2.1 Last 5 years", "1 Roof, 1.1 Last 5 years")
    == "2.1 moved to 1.1, 1.1 removed, 2 removed"
}

test "a clause isn't held under a heading that only stands where its own did" {
  found = summary(
    "1 Roof, 1.1 Fix slates, 1.2 Last 10 years",
    "1 Demolition, 1.1 Last 5 years, 2 Roofing, 2.1 Fix slates, 2.2 Last 10 years",
  )
  expect found.contains("1.1 moved to 2.1, 1.2 moved to 2.2")
}

test "a clause has left for a new section if another has moved into its place" {
  expect summary(
    "1 Roof, 1.1 Last 10 years, 2 Walls, 2.1 Last 25 years",
    "1 Roof, 1.1 Last 25 years, 2 Walls, 3 Doors, 3.1 Last 10 years",
  ) == "2.1 moved to 1.1, 3 added, 1.1 moved to 3.1"
}

test "a heading that's only left in a copy doesn't take its clauses there" {
  was = "1 Roof, 1.1 Fix slates, 1.2 Last 10 years"
  expect tender_summary(
    [("a", was)],
    [("a", "1 Covering, 1.1 Fix slates, 1.2 Last 25 years"), ("b", was)],
  ) == "a 1 added, a 1.2 reworded as a 1.2, a 1 moved to b 1, b 1.1 added, b 1.2 added"
}

// Any two of these share half their words, though some share more than others.
table Guarantee | text: Str {
  five          | "The guarantee is 5 years."
  ten           | "The guarantee is 10 years."
  twenty        | "The guarantee is 20 years."
  insured       | "The guarantee is 10 years backed by an insurer."
}

// `#` is a section's label, and `@` is something that only it has.
table Frame  | clauses: Str {
  bare       | "# Trade@, #.1 GUARANTEE"
  section    | "# Trade@, #.1 Item@., #.2 GUARANTEE, #.3 Invoice monthly."
  subsection | "# Trade@, #.1 General, #.1.1 GUARANTEE, #.1.2 Invoice monthly."
  lot        | "Lot # - Site@, 1.1 GUARANTEE, 1.2 Invoice monthly."
  headed_lot | "Lot # - Site@, 1 Roof, 1.1 GUARANTEE, 2 Payment, 2.1 Invoice monthly."
}

type Career = stays(was: Guarantee, now: Guarantee) | comes(Guarantee) | goes(Guarantee)
type Careers = List<Career> where it.size <= 5

fn Career.was(self) -> Guarantee? {
  if self is :stays(was, _) | :goes(was) { was } else { none }
}

fn Career.now(self) -> Guarantee? {
  if self is :stays(_, now) | :comes(now) { now } else { none }
}

// Whether one of these sections loses a guarantee that another gains.
fn hand_over(careers: [Career]) -> Bool {
  changed = careers.filter(career => career.was() != career.now())
  changed.any(from => from.was() is not none and changed.any(to => to.now() == from.was()))
}

// Each section's clauses, by its position among the `guarantees`.
fn Frame.sections(self, guarantees: [Guarantee?]) -> Map<Int, List<Clause>> {
  var sections = Map<Int, List<Clause>>()
  for id, guarantee in guarantees {
    text = @clauses.replace("GUARANTEE", guarantee?.text else continue)
    label = sections.size + 1
    sections[id] = document(text.replace("#", "{label}").replace("@", "{id}"))
  }

  sections
}

fn expect_own_sections(frame: Frame, careers: [Career], has_copy: Bool) {
  before = frame.sections(careers.map(career => career.was()))
  after = frame.sections(careers.map(career => career.now()))
  earlier = before.values().flat_map(all => all)
  has_stayed = 2 * careers.count(career => career is :stays(_, _)) > before.size
  copied = earlier.filter(_ => has_copy and has_stayed).map(clause => {
    Clause { ..clause, place: Place { ..clause.place, document: "old" } }
  })

  found = compare(earlier, copied + after.values().flat_map(all => all))
  for id, was in before {
    for at, now in after.get(id) else continue {
      expect found.filter(change => change.source() == was[at].place).map(change => change.target())
        == if was[at] == now { [] } else { [some(now.place)] }
    }
  }
}

test "a section keeps its own clauses, whatever look-alikes come and go around it" (
  frame: Frame,
  careers: Careers,
  has_copy: Bool,
) {
  // README.md's limit leaves out wording that passes between two sections that stay, if another
  // really moves.
  if hand_over(careers.filter(career => career is :stays(_, _)))
      and hand_over(careers.filter(career => career is not :stays(_, _))) {
    return
  }

  expect_own_sections(frame, careers, has_copy)
}

test "a subheading that every section has doesn't take a clause to another section" {
  careers: List<Career> = each(
    [:comes(:ten), :stays(:twenty, :five), :goes(:five)],
    [:comes(:insured), :stays(:ten, :twenty), :comes(:five), :goes(:twenty)],
    [:stays(:twenty, :ten), :goes(:insured), :stays(:ten, :five), :comes(:insured)],
    [
      :goes(:insured),
      :stays(:ten, :insured),
      :comes(:twenty),
      :stays(:ten, :five),
      :stays(:twenty, :insured),
    ],
  )
  expect_own_sections(:subsection, careers, each(false, true))
}

// ## Files that aren't text

table FileName | text: Str {
  drains       | "drains"
  plan         | "plan"
  roof         | "roof"
  walls        | "walls"
}

// With so few contents, two files are often twins. The note reads much like a drawing's clause.
table Contents | body: Str                     | is_text: Bool {
  first        | "%PDF-1"                      | false
  second       | "%PDF-2"                      | false
  third        | "\u{0}3"                      | false
  scope        | "1 Scope"                     | true
  note         | "Not plain text: see SHA-256" | true
}

fn clauses_of(folder: Map<Text, Contents>) -> List<Clause> {
  files = [("bid", "1 Price")] + folder.keys().map(name => (name[..], folder[name].body))
  samples.amendment_of(samples.notice(0, files), files).clauses()
}

test "a file that isn't text is known by its bytes or else by its name" (
  was: List<(FileName, Contents)>,
  now: List<(FileName, Contents)>,
) {
  before = Map.of(was, ((name, contents)) => ("{name.text}", contents))
  after = Map.of(now, ((name, contents)) => ("{name.text}", contents))
  found = compare(clauses_of(before), clauses_of(after))
  for name, contents in before {
    if contents.is_text { continue }
    own = found.filter(change => change.source()?.document == name)
    if after.get(name) == contents {
      expect own.is_empty()
      continue
    }

    expect own.size == 1
    match own[0] {
      :moved(_, to) => expect after[to.document] == contents
      :reworded(_, later) => expect later.place.document == name
      else => {
        // A name that has gone is only removed if there aren't enough new names for its bytes.
        new_names = after.count((other, body) => body == contents and not before.has(other))
        gone_names = before.count((other, body) => body == contents and not after.has(other))
        expect after.has(name) or gone_names > new_names
      }
    }
  }
}

test "a file that gets bytes which no other had is reworded, whatever new names have its old ones" (
  was: List<(FileName, Small)>,
  copies: List<Small>,
) {
  checksums = Map.of(was, ((name, bytes)) => ("{name.text}", "{bytes}"))
  before = checksums.map((name, checksum) => clauses.binary(name, checksum))
  revised = checksums.map((name, _) => clauses.binary(name, name))
  added = List.filled_by(copies.size, at => clauses.binary("z{at}", "{copies[at]}"))
  expect_stories(
    List.filled_by(before.size, at => Story { was: before[at], now: revised[at] })
      + added.map(now => Story { was: none, now })
  )
}

test "files with the same bytes are told apart by their names" {
  before = [clauses.binary("east", "1"), clauses.binary("west", "1")]
  after = [clauses.binary("east", "2"), clauses.binary("west-2", "1")]
  expect compare(before, after)
    == [:reworded(before[0], after[0]), :moved(before[1].place, after[1].place)]

  now_text = splitting.split("east", "1 Scope") + [after[1]]
  expect compare(before, now_text).has(:moved(before[1].place, after[1].place))
}

test "a file with both a new name and new bytes is added, and the old one is removed" {
  (was, now) = (clauses.binary("roof", "1"), clauses.binary("roof-2", "2"))
  expect compare([was], [now]) == [:added(now), :removed(was)]
}

// ## Parts, and headings with no wording

test "a part that's retitled and relettered isn't taken for the new one that has its letter" {
  expect summary(
    "1 Scope., Schedule A - Rates, 1 Pay cost.",
    "1 Scope., Schedule A - Forms, 1 Sign here., Schedule B - Prices, 1 Pay cost.",
  )
    == "Schedule A added, Schedule A 1 added, Schedule A reworded as Schedule B, "
      + "Schedule A 1 moved to Schedule B 1"
}

test "a lot that's reworded isn't taken for a withdrawn one that stood where it now does" {
  expect summary(
    "Lot 1, 1 Lay clay tiles., Lot 2, 1 Paint., Lot 3, 1 Fence.",
    "Lot 1, 1 Paint., Lot 2, 1 Lay slate tiles.",
  )
    == "Lot 2 moved to Lot 1, Lot 2 1 moved to Lot 1 1, Lot 1 moved to Lot 2, "
      + "Lot 1 1 reworded as Lot 2 1, Lot 3 removed, Lot 3 1 removed"
}

test "a lot's boilerplate isn't taken for that of a new lot which has its number" {
  expect summary(
    "Lot 2 - Hall, 1 Paint., 2 General",
    "Lot 1 - Hall, 1 Paint., 2 General, Lot 2 - Gym, 1 Fence., 2 General",
  )
    == "Lot 2 moved to Lot 1, Lot 2 1 moved to Lot 1 1, Lot 2 2 moved to Lot 1 2, Lot 2 added, "
      + "Lot 2 1 added, Lot 2 2 added"
}

test "lots with one title keep their clauses when it's reworded and they're relabeled" {
  expect summary(
    "Lot 1 - Roof works, 1 Paint., Lot 2 - Roof works, 1 Fence.",
    "Lot 2 - Roof repairs, 1 Paint., Lot 3 - Roof repairs, 1 Fence.",
  )
    == "Lot 1 reworded as Lot 2, Lot 1 1 moved to Lot 2 1, Lot 2 reworded as Lot 3, "
      + "Lot 2 1 moved to Lot 3 1"
}

test "parts that read alike and have no clauses are told apart by their neighbors" {
  expect summary(
    "Lot 2 - Unused, Lot 3 - Hall, Lot 4 - Unused",
    "Lot 4 - Unused, Lot 5 - Hall, Lot 6 - Unused",
  ) == "Lot 2 moved to Lot 4, Lot 3 moved to Lot 5, Lot 4 moved to Lot 6"
}

test "a clause that moves to another lot doesn't take its lot's heading along" {
  expect summary(
    "Lot 1, 1 Fence., 2 Tile., Lot 2, 1 Paint.",
    "Lot 1, 2 Tile., Lot 2, 1 Fence., 2 Paint.",
  ) == "Lot 1 1 moved to Lot 2 1, Lot 2 1 moved to Lot 2 2"
}

test "a new part isn't taken for a clause that's withdrawn just above it" {
  expect summary("1 Scope., 2 Bond.", "1 Scope., Annex A - Plans") == "Annex A added, 2 removed"
}

test "figures stay in their own parts" {
  title = each("", " - Roof")
  expect summary(
    "Lot 1{title}, 1 Last 10 years, Lot 2{title}, 1 Last 25 years",
    "Lot 1{title}, 1 Last 25 years, Lot 2{title}, 1 Last 30 years",
  ) == "Lot 1 1 reworded as Lot 1 1, Lot 2 1 reworded as Lot 2 1"
}

// `N` is the heading's label. Each heading has one clause of its own, and a part may have
// boilerplate.
table Style    | heading: Str    | prefix: Str {
  bare_lot     | "Lot N"         | ""
  titled_lot   | "Lot N - Works" | ""
  bare_section | "Section N"     | "N."
}

type Plot = kept | reworded | new | withdrawn
type Plots = List<Plot> where it.size <= 5

fn plot_clauses(style: Style, label: Int, own: Str, has_boilerplate: Bool) -> List<Clause> {
  boilerplate = if has_boilerplate and style is not :bare_section { ", 2 General" } else { "" }
  document("{style.heading}, {style.prefix}1 {own}{boilerplate}".replace("N", "{label}"))
}

test "headings that read alike go with their own clauses, however they're relabeled" (
  style: Style,
  plots: Plots,
  has_boilerplate: Bool,
  is_shuffled: Bool,
) {
  // One that's withdrawn while another is added would be a move, having the same wording.
  has_new = plots.has(:new)
  ids = List.filled_by(plots.size, id => id)
  was = ids.filter(id => plots[id] is not :new)
  now = ids
    .filter(id => has_new or plots[id] is not :withdrawn)
    .sorted_by(id => if is_shuffled { Sim.below(100) } else { id })
  before = List.filled_by(was.size, at => {
    plot_clauses(style, at + 1, "Item{was[at]} part{was[at]}", has_boilerplate)
  })

  after = List.filled_by(now.size, at => {
    more = if plots[now[at]] is :reworded { " again" } else { "" }
    plot_clauses(style, at + 1, "Item{now[at]} part{now[at]}{more}", has_boilerplate)
  })

  found = compare(before.flat_map(all => all), after.flat_map(all => all))
  for at, id in was {
    for position, clause in before[at] {
      change = found.first_where(change => change.source() == clause.place)
      expect (if change is some(made) { made.target() } else { some(clause.place) })
        == now.find(id).map(to => after[to][position].place)
    }
  }
}

// An earlier release read the contents as clauses, and a row follows a number's first use.
test "an entry in the contents isn't taken for the text before the first clause" {
  dot = each("", ".")
  entry = clause_at("spec", "2", "Prices....3 Schedule A - Forms 4")
  before = [clause_at("spec", "", "Contents"), entry]
  after = [clause_at("spec", "", "Contents 2{dot} Prices Schedule A - Forms")]
  expect compare(before, after) == [:reworded(before[0], after[0]), :removed(entry)]
}
