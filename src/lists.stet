// Writes each writer's list, and a document's outline, as text.
import diff
import printf
import time
import ./answers { Row }
import ./briefs { Advice, Brief }
import ./changes { Change }
import ./clauses { Clause, Place }
import ./history { Revision }
import ./trails { ChangeId }

// A watched tender. It has no revisions until it has first been downloaded, or while it's damaged.
pub data Tender { name: Text, revisions: List<Revision>, condition: Condition = :current }

// A tender is only `current` if its last check succeeded, and the next isn't late.
pub type Condition = current | doubtful | damaged

const warning = "MAY BE OUT OF DATE: check the portal yourself."

fn heading(reader: Str) -> Text { "Tender changes for {reader}\n" }

// A writer's list names them in its heading too, which tells it from a copy or any other file.
pub fn is_writers_list(file_name: Str, contents: [u8]) -> Bool {
  file_name.strip_suffix(".txt") is some(writer) and contents.starts_with(heading(writer))
}

// No writer's name can begin with an underscore.
const unassigned_file = "_unassigned.txt"

pub fn is_list(file_name: Str, contents: [u8]) -> Bool {
  file_name == unassigned_file or is_writers_list(file_name, contents)
}

// Whether some of these lists give the tender's amendment, and none of them has the warning.
pub fn show_as_current(texts: [Text], tender: Str) -> Bool {
  sections = texts.filter_map(text => text.cut_text("\n== {tender}: amendment ").1)
  not sections.is_empty() and sections.all(section => section.split('\n').get(1) != warning)
}

// Returns each list by the name of its file.
pub fn write_all(tenders: [Tender], rows: [Row]) -> Map<Text, Text> {
  var pages = Map.of(rows, row => (row.writer, Page(row.writer)))
  var unassigned = Page("clauses that no answer addresses")
  for tender in tenders {
    if tender.condition is :damaged { unassigned.add_damage(tender) }
    if tender.revisions.is_empty() { continue }
    prepared = briefs.prepare(tender.revisions, rows.filter(row => row.tender == tender.name))
    for writer, brief in prepared.by_writer { pages[writer].add_brief(tender, brief) }
    unassigned.add_brief(tender, prepared.unassigned)
  }

  for (writer, name), _ in rows.group_by(row => (row.writer, row.tender)) {
    tender = tenders.first_where(tender => tender.name == name) else {
      pages[writer].add_paragraph("== {name}: NOT WATCHED, since config.json has no such tender ==")
      continue
    }

    if tender.condition is :damaged {
      pages[writer].add_damage(tender)
    } else if tender.revisions.is_empty() {
      pages[writer].add_paragraph("== {name}: not downloaded yet ==")
    }
  }

  var files = Map<Text, Text>()
  for writer, page in pages { files["{writer}.txt"] = page.text }
  files[unassigned_file] = unassigned.text
  files
}

pub fn outline(all: [Clause]) -> Text {
  var page = Page { text: "" }
  for clause in all {
    page.add_line("{name_of(clause.place)}: {clause.wording}".trim_end())
  }

  page.text
}

type Page { text: Text }

fn Page.new(reader: Str) -> Page { Page { text: heading(reader) } }

// A buyer's text can't add a line to a list, or send codes to the terminal that shows it.
fn Page.add_line(edit self, line: Str) { @text.add("{printf.replace_control_chars(line)}\n") }

fn Page.add_paragraph(edit self, first_line: Str) {
  @add_line("")
  @add_line(first_line)
}

fn Page.add_damage(edit self, tender: Tender) {
  @add_paragraph("== {tender.name}: NOT WATCHED, since its history is damaged ==")
}

fn Page.add_brief(edit self, tender: Tender, brief: Brief) {
  revisions = tender.revisions
  latest = revisions[revisions.size - 1]
  @add_paragraph("== {tender.name}: amendment {latest.label()}, closes {minute(latest.closes)} ==")
  if tender.condition is not :current { @add_line(warning) }
  for (row, reason) in brief.lost {
    @add_line("NOT WATCHED: {row.answer}, {why_lost(row, reason)}")
  }

  real = brief.entries.filter(entry => change_of(entry.change, revisions) is not :moved(_, _))
  to_review = answer_names(real.flat_map(entry => entry.rows))
  if not to_review.is_empty() {
    @add_line("Needs another look: {to_review}")
  } else if real.is_empty() {
    @add_line("No changes of wording to look at.")
  }

  by_revision = brief.entries.group_by(entry => entry.change.revision)
  for at, revision in revisions {
    entries = by_revision.get(at) else []
    has_new_date = at > brief.start and revision.closes != revisions[at - 1].closes
    if entries.is_empty() and not has_new_date { continue }

    @add_paragraph("Amendment {revision.label()}, seen {minute(revision.seen)}")
    if has_new_date {
      @add_line("- Closing date: {minute(revision.closes)}, was {minute(revisions[at - 1].closes)}")
    }

    for entry in entries { @add_change(change_of(entry.change, revisions), entry.rows) }
  }

  if not brief.advice.is_empty() {
    @add_paragraph("When an answer is up to date, change its row in answers.csv:")
    for advice in brief.advice { @add_advice(advice, revisions) }
  }
}

fn Page.add_change(edit self, change: Change, rows: [Row]) {
  @add_line("- {headline(change)}")
  match change {
    :moved(_, _) => {}
    :reworded(before, after) => @add_line("    {marked_up(before.wording, after.wording)}")
    :added(clause) | :removed(clause) => @add_line("    {clause.wording}")
  }

  if not rows.is_empty() { @add_line("    Answers: {answer_names(rows)}") }
}

fn headline(change: Change) -> Text {
  match change {
    :moved(from, to) => "Only moved: {name_of(from)} is now {name_of(to)}"
    :reworded(before, after) => {
      new_place = if before.place == after.place { "" } else { ", now {name_of(after.place)}" }
      "Reworded: {name_of(before.place)}{new_place}"
    }
    :added(clause) => "Added: {name_of(clause.place)}"
    :removed(clause) => "Removed: {name_of(clause.place)}"
  }
}

fn Page.add_advice(edit self, advice: Advice, revisions: [Revision]) {
  latest = revisions[revisions.size - 1]
  named = name_of(Place { document: advice.row.document, number: advice.row.clause })
  update = advice.name.map(place => row_for(place, latest))
    else "delete the row, or give it another clause"
  @add_line("  {advice.row.answer} ({named}): {update}")

  for place in advice.new_rows { @add_line("    Add a row: {row_for(place, latest)}") }
  for id in advice.taken_on {
    change = "amendment {revisions[id.revision].label()}, {headline(change_of(id, revisions))}"
    @add_line("    Takes on an unassigned change: {change}")
  }
}

// A row can't say which use of a number it means.
fn row_for(place: Place, revision: Revision) -> Text {
  "amendment {revision.label()}, {name_of(Place { ..place, occurrence: 1 })}"
}

fn change_of(id: ChangeId, revisions: [Revision]) -> read Change {
  revisions[id.revision].changes[id.position]
}

fn answer_names(rows: [Row]) -> Text { Set.of(rows.map(row => row.answer)).keys().join("; ") }

fn why_lost(row: Row, reason: trails.Lost) -> Text {
  match reason {
    :unknown_amendment => "since the watcher hasn't seen an amendment {row.amendment}"
    :unknown_clause => {
      place = Place { document: row.document, number: row.clause }
      "since amendment {row.amendment} has no {name_of(place)}"
    }
  }
}

fn name_of(place: Place) -> Text {
  if place.is_opening() { return place.document }
  repeat = if place.occurrence == 1 { "" } else { " (use {place.occurrence} of that number)" }
  "{place.document} {place.name()}{repeat}"
}

// Shows the words that went as [-old-], and those that came as [+new+].
fn marked_up(before: Str, after: Str) -> Text {
  diff.words(before, after)
    .map(segment => match segment.kind {
      :same | :collapsed => "{segment.text}"
      :removed => "[-{segment.text}-]"
      :added => "[+{segment.text}+]"
    })
    .join("")
}

fn minute(moment: Moment) -> Text {
  clock = time.time_of_day(moment)
  "{time.date(moment)} {clock.hour.zero_pad(2)}:{clock.minute.zero_pad(2)} UTC"
}
