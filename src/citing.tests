// A buyer who adds, withdraws and moves clauses, and keeps every reference up to date. The model
// knows which clause is which, and uses none of the program's logic.
import ./samples

// `N` is a section's number, and `M` a clause's within it.
table Style | heading: Str    | prefix: Str | name: Str | section: Str | clause: Str {
  headed    | "N TITLE"       | "N.M"       | "N.M"     | "section N"  | "clause N.M"
  headless  | ""              | "N.M"       | "N.M"     | "section N"  | "clause N.M"
  lots      | "Lot N - TITLE" | "M"         | "Lot N M" | "Lot N"      | "paragraph M of Lot N"
}

// A clause with a `target` cites the section or clause that has that id. A `plain` one has no words
// of its own, so it differs from the other plain ones only in its reference.
data Item { id: Int, target: Int? = none, is_plain: Bool = false }

// A section's first clause cites nothing, and stays with it.
data Section { id: Int, items: List<Item> }

// A u8 picks a position, or a target.
type Edit =
  | add_section(u8)
  | move_section(u8, u8)
  | remove_section(u8)
  | add_clause(section: u8, at: u8, target: u8, is_plain: Bool)
  | move_clause(section: u8, at: u8, to_section: u8, to: u8)
  | remove_clause(section: u8, at: u8)

type Edits = List<Edit> where it.size <= 4
type Citations = List<(u8, u8, u8, Bool)> where it.size <= 6

// `cited_plainly` keeps two plain clauses from having one target, since they'd be real twins.
data Tender { sections: List<Section> = [], next_id: Int = 0, cited_plainly: Set<Int> = Set() }

fn Tender.first_issue(citations: Citations) -> Tender {
  var tender = Tender {}
  for _ in 0..3 { tender.apply(:add_section(0)) }
  for (section, at, target, is_plain) in citations {
    tender.apply(:add_clause(section, at, target, is_plain))
  }

  tender
}

fn Tender.ids(self) -> List<Int> {
  @sections.flat_map(section => [section.id] + section.items.map(item => item.id))
}

fn Tender.items(self) -> List<Item> { @sections.flat_map(section => section.items) }

// An edit that would leave a reference with no target is left out.
fn Tender.apply(edit self, step: Edit) {
  var next = Tender { ..self, next_id: @next_id + 2 }
  size = @sections.size
  match step {
    :add_section(at) => {
      section = Section { id: @next_id, items: [Item { id: @next_id + 1 }] }
      next.sections.insert(Int(at) % (size + 1), section)
    }
    :move_section(from, to) => {
      section = next.sections.remove(Int(from) % size)
      next.sections.insert(Int(to) % size, section)
    }
    :remove_section(at) => if size > 1 { _ = next.sections.remove(Int(at) % size) }
    :add_clause(section, at, pick, is_plain) => {
      targets = @ids() + [@next_id]
      target = targets[Int(pick) % targets.size]
      if is_plain and @cited_plainly.has(target) { return }
      if is_plain { next.cited_plainly.add(target) }
      next.insert(section, at, Item { id: @next_id, target, is_plain })
    }
    :move_clause(section, at, to_section, to) => if next.remove(section, at) is some(item) {
      next.insert(to_section, to, item)
    }
    :remove_clause(section, at) => _ = next.remove(section, at)
  }

  if next.items().all(item => next.ids().has(item.target else item.id)) { self = next }
}

fn Tender.insert(edit self, section: u8, at: u8, item: Item) {
  edit items = @sections[Int(section) % @sections.size].items
  items.insert(1 + Int(at) % items.size, item)
}

fn Tender.remove(edit self, section: u8, at: u8) -> Item? {
  edit items = @sections[Int(section) % @sections.size].items
  if items.size == 1 { none } else { items.remove(1 + Int(at) % (items.size - 1)) }
}

fn filled(form: Str, section: Int, clause: Int) -> Text {
  form.replace("N", "{section + 1}").replace("M", "{clause + 1}")
}

// Each section and clause by its id, in one of these forms.
fn Tender.names(self, of_section: Str, of_clause: Str) -> Map<Int, Text> {
  var names = Map<Int, Text>()
  for n, section in @sections {
    names[section.id] = filled(of_section, n, 0)
    for m, item in section.items { names[item.id] = filled(of_clause, n, m) }
  }

  names
}

// There are enough of these that no other clause shares half of the words, whatever it cites.
fn own_words(id: Int) -> Text { List.filled_by(10, n => "Item{id}x{n}").join(" ") }

fn Tender.text(self, style: Style) -> Text {
  references = @names(style.section, style.clause)
  var lines = List<Text>()
  for n, section in @sections {
    lines.push(filled(style.heading, n, 0).replace("TITLE", "Trade{section.id}"))
    for m, item in section.items {
      words = if item.is_plain { "See" } else { own_words(item.id) }
      reference = item.target.map(id => " {references[id]}") else ""
      lines.push("{filled(style.prefix, n, m)} {words}{reference}.")
    }
  }

  lines.join(", ")
}

// Each of the earlier clauses that the lists mention, with its new name and whether it only moved.
fn reported(style: Style, before: Tender, after: Tender) -> Map<Text, (Text?, Bool)> {
  (was, now) = (before.text(style), after.text(style))
  Map.of_pairs(samples.revisions_of([was, now])[1].changes.filter_map(change => {
    ((try change.source()).name(), (change.target()?.name(), change is :moved(_, _)))
  }))
}

// Whether a plain clause cites a plain one, or a section that has one and may lack its heading.
fn Tender.has_plain_target(self, may_lack_heading: Bool) -> Bool {
  @sections.any(section => section.items.any(item => {
    item.is_plain
      and (@cited_plainly.has(item.id) or (may_lack_heading and @cited_plainly.has(section.id)))
  }))
}

// Whether this is a section that has lost a clause to another. One that's withdrawn counts if
// anything is added, since that could be taken for its rewording.
fn is_scattered(id: Int, before: Tender, after: Tender) -> Bool {
  was = before.sections.first_where(section => section.id == id) else return false
  now = after.sections.first_where(section => section.id == id) else return false
  has_new = after.ids().any(other => not before.ids().has(other))
  was.items.any(item => not now.items.has(item) and (has_new or after.items().has(item)))
}

// How many sections both lose a plain clause and gain one.
fn count_exchanges(before: Tender, after: Tender) -> Int {
  before.sections.count(was => after.sections.any(now => {
    now.id == was.id
      and was.items.any(item => item.is_plain and not now.items.has(item))
      and now.items.any(item => item.is_plain and not was.items.has(item))
  }))
}

// Keeps within README.md's limits, or returns none.
fn Tender.amended(self, style: Style, edits: [Edit]) -> Tender? {
  // Look-alikes that refer to each other are only known by where they stand.
  are_circular =
    @has_plain_target(style is :headless or edits.any(step => step is :remove_section(_)))
  var after = copy self
  for step in edits {
    if not are_circular or step is :add_section(_) { after.apply(step) }
  }

  // A reference can't follow a section that has no heading and is split up. Under headings, clauses
  // that share half their words are reworded if they swap, or if one is replaced as it leaves for a
  // new section, or by one from a withdrawn section.
  is_beyond_limits = if style is :headless {
    @items().any(item => item.target is some(id) and is_scattered(id, self, after))
  } else {
    has_outsider = @has_plain_outsider(after) or after.has_plain_outsider(self)
    count_exchanges(self, after) >= if has_outsider { 1 } else { 2 }
  }

  // If one look-alike goes as another comes, the same words may all be there, and so only moved.
  is_replaced = @has_plain_beyond(after) and after.has_plain_beyond(self)
  if is_beyond_limits or is_replaced { none } else { after }
}

// Whether the other tender has one of these plain clauses, but not its section.
fn Tender.has_plain_outsider(self, other: Tender) -> Bool {
  ids = other.ids()
  @sections.any(section => {
    not ids.has(section.id) and section.items.any(item => item.is_plain and ids.has(item.id))
  })
}

fn Tender.has_plain_beyond(self, other: Tender) -> Bool {
  @items().any(item => item.is_plain and not other.ids().has(item.id))
}

test "renumbering clauses along with their references only moves them" (
  style: Style,
  citations: Citations,
  edits: Edits,
) {
  before = Tender.first_issue(citations)
  after = before.amended(style, edits) else return
  found = reported(style, before, after)
  (was, now) = (before.names("", style.name), after.names("", style.name))
  for item in before.items() {
    name = now.get(item.id) else {
      expect found.get(was[item.id]) is some((_, false))
      continue
    }

    expect found.get(was[item.id]) == if name == was[item.id] { none } else { (some(name), true) }
  }
}

test "a reference that's turned to another clause is reported, whatever else is renumbered" (
  style: Style,
  citations: Citations,
  edits: Edits,
  pick: u8,
) {
  var before = Tender.first_issue(citations)
  (id, targets) = (before.next_id, before.ids())
  before.apply(:add_clause(pick, 0, u8(Int(pick) % targets.size), false))
  var after = before.amended(style, edits) else return
  if not after.ids().has(id) { return }

  // One that reads as it did is identical wording, whatever it now names.
  (old_references, references) =
    (before.names(style.section, style.clause), after.names(style.section, style.clause))
  old_target = targets[Int(pick) % targets.size]
  target = each(after.ids().filter(other => {
    other != old_target and references[other] != old_references[old_target]
  }))

  for edit section in after.sections {
    for edit item in section.items {
      if item.id == id { item.target = target }
    }
  }

  expect reported(style, before, after).get(before.names("", style.name)[id]) is some((_, false))
}

test "a copy of the old text takes no clause, however its references are renumbered" (
  style: Style,
  citations: Citations,
  edits: Edits,
) {
  before = Tender.first_issue(citations)
  after = before.amended(style, edits) else return
  if not Set.of(after.ids()).has_all(Set.of(before.ids())) { return }

  (was, now) = (before.text(style), after.text(style))
  found =
    samples.revisions_of_documents([[("spec", was)], [("old", was), ("spec", now)]])[1].changes
  expect found.all(change => change is :added(_) or change.target()?.document == "spec")
}

// ## What a citation covers

// Whether a clause above both tenders needs another look, if it goes from citing `was` to `now`.
fn needs_look(style: Style, before: Tender, was: Str, after: Tender, now: Str) -> Bool {
  earlier = "0.1 {own_words(-1)} {was}., {before.text(style)}"
  later = "0.1 {own_words(-1)} {now}., {after.text(style)}"
  samples.revisions_of([earlier, later])[1].changes.any(change => change.source()?.number == "0.1")
}

// `A` and `B` are the ends of a range, which holds either clauses and their headings, or sections.
table Span          | style: Style | holds_clauses: Bool | form: Str {
  sections          | :headed      | false               | "sections A to B"
  repeated_word     | :headed      | false               | "Section A to Section B"
  headless_sections | :headless    | false               | "sections A to B"
  lots              | :lots        | false               | "Lot A to Lot B"
  clauses           | :headed      | true                | "clauses A(a) to B"
  headless_clauses  | :headless    | true                | "clauses A to B"
}

// The range between two ids as it's written, and the ids that it holds.
fn Tender.range(self, span: Span, first: Int, last: Int) -> (Text, Set<Int>)? {
  all = if not span.holds_clauses {
    @sections.map(section => section.id)
  } else if span.style is :headless {
    @items().map(item => item.id)
  } else {
    @ids()
  }

  (from, to) = (try all.find(first), try all.find(last))
  if from >= to { return none }
  names = @names("N", "N.M")
  (span.form.replace("A", names[first]).replace("B", names[last]), Set.of(all[from..to + 1]))
}

test "a range that's written anew needs another look exactly when it holds other clauses" (
  span: Span,
  citations: Citations,
  edits: Edits,
  picks: (u8, u8),
) {
  before = Tender.first_issue(citations)
  after = before.amended(span.style, edits) else return

  // What's withdrawn may count as rewritten, if something new stands in its place. And README.md's
  // limit leaves out a section that has no heading and is split up.
  (old_ids, new_ids) = (Set.of(before.ids()), Set.of(after.ids()))
  if not old_ids.has_all(new_ids) and not new_ids.has_all(old_ids) { return }
  if span is :headless_sections and old_ids.any(id => is_scattered(id, before, after)) { return }

  ends = if span.holds_clauses {
    before.items().map(item => item.id)
  } else {
    before.sections.map(section => section.id)
  }

  (one, other) = (Int(picks.0) % ends.size, Int(picks.1) % ends.size)
  (first, last) = (ends[min(one, other)], ends[max(one, other)])
  (was, held) = before.range(span, first, last) else return
  (now, holds) = after.range(span, first, last) else return
  expect needs_look(span.style, before, was, after, now) == (was != now and held != holds)
}

// `N` is a number that isn't one of the tender's own sections or lots, though one may have it too.
table Foreign   | style: Style | form: Str {
  act           | :headed      | "section N of the Act"
  capitals      | :headed      | "SECTION N OF THE SAFETY ACT 1974"
  subsection    | :headed      | "section N(1) of the Employers' Liability (Compulsory Insurance) Act"
  listed        | :headed      | "articles N and 9 of the Work at Height Regulations"
  long_title    | :headed      | "section N of the Control of Lead at Work (Sub-contractors) Amendment Regulations"
  part_of_act   | :lots        | "Lot N of the Building Regulations"
  within_part   | :lots        | "paragraph 1 of Lot N of the Housing Act"
  after_part    | :lots        | "Lot N,\nparagraph 1 of the Housing Act"
  schedule      | :headed      | "Schedule A,\nparagraph N"
  schedule_list | :headed      | "Schedule A clauses 9 or N"
}

test "a number that's cited from elsewhere never passes for the tender's own" (
  foreign: Foreign,
  edits: Edits,
  pick: u8,
) {
  before = Tender.first_issue([])
  after = before.amended(foreign.style, edits) else return
  id = before.sections[Int(pick) % before.sections.size].id
  (was, now) = (before.names("N", ""), after.names("N", ""))
  if not now.has(id) { return }

  (earlier, later) =
    (foreign.form.replace(" N", " {was[id]}"), foreign.form.replace(" N", " {now[id]}"))
  expect needs_look(foreign.style, before, earlier, after, later) == (earlier != later)
}
