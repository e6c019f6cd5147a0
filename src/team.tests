// From a buyer's documents to a team's lists. The buyer's text is checked, split, compared and
// recorded, and the printed lists are compared with a model that knows which clause is which. The
// model follows README.md and NOTES.md, and uses none of the program's logic.
import ./answers { Row }
import ./buyer { Edition, is_under }
import ./clauses { Place }
import ./lists
import ./printed { advice }
import ./samples

// ## The tender

// A clause that's added where another is removed counts as a rewording, so an amendment that does
// both is published as two, with its removals first.
fn published(has_heading: Bool, amendments: [buyer.Edits]) -> List<Edition> {
  var editions = List<Edition>()
  for after in buyer.editions(has_heading, amendments) {
    if editions.last() is some(before) and after.any((id, _) => not before.has(id)) {
      var kept = copy before
      kept.retain((id, _) => after.has(id))
      if kept.size < before.size { editions.push(kept) }
    }

    editions.push(after)
  }

  editions
}

// There's always a form, since a notice can't be without documents.
fn documents_of(edition: Edition) -> Map<Text, Text> {
  var texts = Map<Text, Text>()
  texts["form.txt"] = "1 Sign here"
  for clause in edition.values().sorted_by(clause => clause.place.number[..]) {
    texts.get_or_insert(clause.place.document, "").add("{clause.place.number} {clause.wording}, ")
  }

  texts
}

fn lists_for(editions: [Edition], rows: [Row]) -> Map<Text, Text> {
  texts = editions.map(edition => documents_of(edition).entry_list())
  versions = texts.map(all => all.map(document => (document.key[..], document.value[..])))
  tender = lists.Tender { name: "school", revisions: samples.revisions_of_documents(versions) }
  lists.write_all([tender], rows)
}

// What an amendment did to the clause with this id.
data Event { amendment: Int, id: Int }

fn events_of(editions: [Edition], amendment: Int) -> List<Event> {
  (before, after) = (editions[amendment - 1], editions[amendment])
  Set.of(before.keys() + after.keys())
    .filter(id => before.get(id) != after.get(id))
    .map(id => Event { amendment, id })
}

fn Event.headline(self, editions: [Edition]) -> Text {
  match (editions[@amendment - 1].get(@id), editions[@amendment].get(@id)) {
    (some(was), none) => "Removed: {shown(was.place)}"
    (none, some(now)) => "Added: {shown(now.place)}"
    (some(was), some(now)) if was.wording == now.wording =>
      "Only moved: {shown(was.place)} is now {shown(now.place)}"
    (some(was), some(now)) if was.place == now.place => "Reworded: {shown(was.place)}"
    (some(was), some(now)) => "Reworded: {shown(was.place)}, now {shown(now.place)}"
    (none, none) => panic("an event has a clause")
  }
}

fn Event.is_move(self, editions: [Edition]) -> Bool {
  editions[@amendment - 1].get(@id)?.wording == editions[@amendment].get(@id)?.wording
}

fn shown(place: Place) -> Text { "{"{place.document} {place.number}".trim()}" }

// ## The rows

type Writer = ann | bo | cy
type Answer = method | price | risks

// The numbers pick an amendment, one of its clauses, and how many parts of that one's number to
// name.
data Assignment { writer: Writer, answer: Answer, amendment: u8, clause: u8, parts: u8 }
type Assignments = List<Assignment> where it.size <= 5

// `covered` has ids. `heading` is the id of the row's own clause while it has one, and otherwise
// the row goes by `section`.
type ModelRow {
  row: Row,
  start: Int,
  written: Place,
  section: Place,
  heading: Int? = none,
  covered: List<Int>,
  heard: List<Event> = [],
}

fn ModelRow.of(assignment: Assignment, editions: [Edition]) -> ModelRow? {
  start = Int(assignment.amendment) % editions.size
  edition = editions[start]
  if edition.is_empty() { return none }
  place = edition.values()[Int(assignment.clause) % edition.size].place
  parts = place.number.split('.').list()
  written = Place { ..place, number: parts[..Int(assignment.parts) % (parts.size + 1)].join(".") }
  row = samples.row(
    start, written.number, written.document, assignment.answer.name, assignment.writer.name,
  )

  var model = ModelRow {
    row,
    start,
    written,
    section: written,
    covered: ids_under(written, edition),
  }

  model.go_by(written, edition)
  for amendment in start + 1..editions.size { model.advance(editions, amendment) }
  model
}

fn ids_under(name: Place, edition: Edition) -> List<Int> {
  edition.keys().filter(id => is_under(edition[id].place, name))
}

fn ModelRow.go_by(edit self, name: Place, edition: Edition) {
  @section = name
  @heading = @covered.first_where(id => edition[id].place == name)
}

fn ModelRow.advance(edit self, editions: [Edition], amendment: Int) {
  (before, after) = (editions[amendment - 1], editions[amendment])
  events = events_of(editions, amendment)
  above = @covered.filter_map(id => after.get(id)?.place)
  for event in events {
    is_beneath =
      after.get(event.id) is some(clause) and above.any(name => is_under(clause.place, name))
    if @covered.has(event.id) or is_beneath { @hear(event) }
  }

  @covered.retain(id => after.has(id))
  if @heading is some(id) {
    if after.has(id) { return }
    @section = before[id].place
    @heading = none
  }

  // A row for a document that's given no other name still has the one that's written in it.
  if @name(after) is none and @written.number != "" { return }
  name = @name(after) else @written
  for event in events {
    place = after.get(event.id)?.place else continue
    if is_under(place, name) and before.get(event.id)?.place != place { @hear(event) }
  }

  if @name(after) != name { @go_by(name, after) }
}

fn ModelRow.hear(edit self, event: Event) {
  @heard.push_unique(event)
  @covered.push_unique(event.id)
}

// It tries every name that the buyer can use, the longest first.
fn ModelRow.name(self, edition: Edition) -> Place? {
  if @heading is some(id) { return edition[id].place }
  places = @covered.map(id => edition[id].place)
  if places.any(place => is_under(place, @section)) { return @section }

  first = try places.first()
  parts = first.number.split('.').list()
  (fewest, most) = if @section.number == "" { (0, 0) } else { (1, parts.size) }
  for size in reverse fewest..=most {
    name = Place { ..first, number: parts[..size].join(".") }
    if places.all(place => is_under(place, name) and (place != name or size == 1)) { return name }
  }

  none
}

fn ModelRow.advice(self, editions: [Edition]) -> Text {
  latest = editions.size - 1
  update = if @name(editions[latest]) is some(name) {
    "amendment {latest}, {shown(name)}"
  } else {
    "delete the row, or give it another clause"
  }

  "{@row.answer} ({shown(@written)}): {update}"
}

// Whether the event was over by the row's amendment, and was to a clause that it then covered.
fn ModelRow.surely_settles(self, event: Event, editions: [Edition]) -> Bool {
  event.amendment <= @start and ids_under(@written, editions[@start]).has(event.id)
}

// A row settles nothing after its amendment. One for a clause that has never had a subclause
// settles only what happened to that clause, unless the clause was in a section with the row's
// name.
fn ModelRow.may_settle(self, event: Event, editions: [Edition]) -> Bool {
  if event.amendment > @start { return false }
  issue = editions[@start]
  own = issue.keys().first_where(id => issue[id].place == @written) else return true
  event.id == own or editions[..@start + 1].any(edition => {
    edition.get(own) is some(clause)
      and (ids_under(clause.place, edition).size > 1
        or (clause.place != @written and is_under(clause.place, @written)))
  })
}

// ## The lists, as they're printed

data Listed { amendment: Int, headline: Text, answers: List<Text> = [] }
Listed is Ordered

data Printed { to_review: List<Text> = [], entries: List<Listed> = [], advice: List<Text> = [] }

fn read_list(text: Str) -> Printed {
  var printed = read_in_order(text)
  printed.entries.sort()
  printed
}

fn read_in_order(text: Str) -> Printed {
  var printed = Printed {}, amendment = 0
  for line in text.lines() {
    if line.strip_prefix("Needs another look: ") is some(names) {
      printed.to_review = names_in(names)
    } else if line.strip_prefix("Amendment ") is some(rest) {
      amendment = rest.cut(',').0.to_int() else panic("no amendment here is reissued")
    } else if line.strip_prefix("- ") is some(headline) {
      printed.entries.push(Listed { amendment, headline })
    } else if line.strip_prefix("    Answers: ") is some(names) {
      printed.entries[printed.entries.size - 1].answers = names_in(names)
    } else if line.starts_with("  ") and not line.starts_with("    ") {
      printed.advice.push(line.trim())
    }
  }

  printed
}

fn names_in(line: Str) -> List<Text> { line.split(';').map(name => "{name.trim()}").sorted() }

fn expected_list(rows: [ModelRow], editions: [Edition]) -> Printed {
  events = Set.of(rows.flat_map(model => model.heard)).keys()
  entries = events.map(event => Listed {
    amendment: event.amendment,
    headline: event.headline(editions),
    answers: answers_of(rows.filter(model => model.heard.has(event))),
  })

  Printed {
    to_review: answers_of(
      rows.filter(model => model.heard.any(event => not event.is_move(editions)))
    ),
    entries: entries.sorted(),
    advice: rows.filter(model => not model.heard.is_empty()).map(model => model.advice(editions)),
  }
}

fn answers_of(rows: [ModelRow]) -> List<Text> {
  Set.of(rows.map(model => model.row.answer)).keys().sorted()
}

test "each writer's list has just what the buyer did to the clauses of that writer's rows" (
  has_heading: Bool,
  amendments: buyer.Amendments,
  assignments: Assignments,
) {
  editions = published(has_heading, amendments)
  models = assignments.filter_map(assignment => ModelRow.of(assignment, editions))
  files = lists_for(editions, models.map(model => model.row))
  for writer, own in models.group_by(model => model.row.writer) {
    expect read_list(files["{writer}.txt"]) == expected_list(own, editions)
  }
}

test "a real change is unassigned once, unless a writer hears of it or a row has settled it" (
  has_heading: Bool,
  amendments: buyer.Amendments,
  assignments: Assignments,
) {
  editions = published(has_heading, amendments)
  models = assignments.filter_map(assignment => ModelRow.of(assignment, editions))
  var left =
    read_list(lists_for(editions, models.map(model => model.row))["_unassigned.txt"]).entries
  for amendment in 1..editions.size {
    for event in events_of(editions, amendment) {
      is_addressed =
        models.any(model => model.heard.has(event) or model.surely_settles(event, editions))
      if is_addressed or event.is_move(editions) { continue }

      if left.find(Listed { amendment, headline: event.headline(editions) }) is some(at) {
        _ = left.remove(at)
      } else {
        expect models.any(model => model.may_settle(event, editions))
      }
    }
  }

  expect left == []
}

// ## Writers who do just as their lists say

// `rows` take the place of the row that's advised. The first has its new name, unless it's deleted.
data Advised { rows: List<Row> = [], taken_on: List<Listed> = [] }

// Makes a row of advice such as "amendment 1, spec.txt 3".
fn row_as_told(told: Str, row: Row) -> Row {
  ["amendment", amendment, document, ..] = told.words().list() else panic("it names a document")
  Row {
    ..row,
    amendment: amendment.trim_suffix(","),
    document,
    clause: told.words().get(3) else "",
  }
}

// What a list says under the `nth` of the rows that it gives advice for, which is `row`.
fn read_advice(list: Str, nth: Int, row: Row) -> Advised {
  var advised = Advised {}, at = -1
  for line in advice(list) {
    if not line.starts_with("    ") { at += 1 }
    if at != nth { continue }

    (kind, some(told)) = line.cut_text(": ") else panic("each line of advice has a colon")
    if kind == "    Takes on an unassigned change" {
      (amendment, some(headline)) = told.cut_text(", ") else panic("it names a change")
      number = amendment.trim_prefix("amendment ").to_int() else panic("it names an amendment")
      advised.taken_on.push(Listed { amendment: number, headline })
    } else if not told.starts_with("delete the row") {
      advised.rows.push(row_as_told(told, row))
    }
  }

  advised
}

// The row's new name, and then each of its clauses that's under no earlier name.
fn ModelRow.names_needed(self, edition: Edition) -> List<Place> {
  var names = [@name(edition)].filter_map(name => name)
  places = @covered.map(id => edition[id].place)
  for place in places.sorted_by(place => (place.document[..], place.number[..])) {
    if not names.any(name => is_under(place, name)) { names.push(place) }
  }

  names
}

fn unassigned(editions: [Edition], rows: [Row]) -> List<Listed> {
  read_in_order(lists_for(editions, rows)["_unassigned.txt"]).entries
}

test "following the advice keeps every clause, and clears just the changes that it names" (
  has_heading: Bool,
  amendments: buyer.Amendments,
  assignments: Assignments,
) {
  editions = published(has_heading, amendments)
  latest = editions[editions.size - 1]
  models = assignments.filter_map(assignment => ModelRow.of(assignment, editions))
  rows = models.map(model => model.row)
  (files, before) = (lists_for(editions, rows), unassigned(editions, rows))
  for at, model in models {
    if model.heard.is_empty() { continue }
    writer = model.row.writer
    nth = models[..at].count(other => other.row.writer == writer and not other.heard.is_empty())
    advised = read_advice(files["{writer}.txt"], nth, model.row)

    names = advised.rows.map(row => Place { document: row.document, number: row.clause })
    expect model.covered.all(id => names.any(name => is_under(latest[id].place, name)))
    expect names == model.names_needed(latest)
    expect advised.rows.all(row => row.amendment == "{editions.size - 1}")

    after = unassigned(editions, rows[..at] + advised.rows + rows[at + 1..])
    expect before.filter(change => not after.has(change)) == advised.taken_on
  }
}
