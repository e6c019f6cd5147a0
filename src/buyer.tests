// A buyer who amends a tender at random, for the tests of other modules. It knows which clause is
// which, so its histories don't depend on how clauses are paired.
import ./changes { Change }
import ./clauses { Clause, Place }
import ./history { Revision }

pub table Document | text: Str {
  spec_txt         | "spec.txt"
  spec_b_txt       | "spec-b.txt"
  terms_txt        | "terms.txt"
}

pub table Section | text: Str {
  two             | "2"
  three           | "3"
  four            | "4"
  three_one       | "3.1"
}

// The section's heading if it's 0, and otherwise that subclause.
pub type Part = Int where 0 <= it <= 3

// A u8 picks one of the tender's clauses.
pub type Edit =
  | add(Document, Section, Part)
  | remove(u8)
  | reword(u8)
  | move(u8, Document, Section, Part)
  | renumber(Section, Section)
  | rename(Document, Document)

pub type Edits = List<Edit> where it.size <= 4
pub type Amendments = List<Edits> where it.size <= 4

// The tender's clauses, by ids that stay with them.
pub type Edition = Map<Int, Clause>

pub fn revisions(has_heading: Bool, amendments: [Edits]) -> List<Revision> {
  all = editions(has_heading, amendments)
  List.filled_by(all.size, at => revision(at, all[max(at - 1, 0)], all[at]))
}

// The first issue has section 2 of spec.txt, a lone clause in section 4, and a second document.
pub fn editions(has_heading: Bool, amendments: [Edits]) -> List<Edition> {
  var edition = Edition(), next_id = 0
  first_issue: [Edit] = [
    :add(:spec_txt, :two, if has_heading { 0 } else { 3 }),
    :add(:spec_txt, :two, 1),
    :add(:spec_txt, :two, 2),
    :add(:spec_txt, :four, 1),
    :add(:terms_txt, :three, 1),
  ]
  for step in first_issue { apply(edit edition, step, edit next_id) }

  var made: List<Edition> = [edition]
  for edits in amendments {
    for step in edits { apply(edit edition, step, edit next_id) }
    made.push(edition)
  }

  made
}

// Whether the clause is the one named, one of its subclauses, or in the document that's named.
pub fn is_under(clause: Place, name: Place) -> Bool {
  name.document == clause.document
    and (name.number == "" or "{clause.number}.".starts_with("{name.number}."))
}

// An edit that would give two clauses one number is left out.
fn apply(edit edition: Edition, step: Edit, edit next_id: Int) {
  var amended = copy edition
  ids = edition.keys()
  match step {
    :add(document, section, part) => {
      amended[next_id] = Clause { place: place(document, section, part), wording: "Item{next_id}" }
      next_id += 1
    }
    :remove(pick) => if not ids.is_empty() { _ = amended.swap_remove(ids[Int(pick) % ids.size]) }
    :reword(pick) => if not ids.is_empty() {
      id = ids[Int(pick) % ids.size]
      amended[id].wording += " more{id}"  // Two that shared words couldn't be told to have swapped.
    }
    :move(pick, document, section, part) => if not ids.is_empty() {
      amended[ids[Int(pick) % ids.size]].place = place(document, section, part)
    }
    :renumber(from, to) => for _, edit clause in amended {
      if is_under(clause.place, Place { ..clause.place, number: from.text }) {
        clause.place.number = "{to.text}{clause.place.number.trim_prefix(from.text)}"
      }
    }
    :rename(from, to) => for _, edit clause in amended {
      if clause.place.document == from.text { clause.place.document = to.text }
    }
  }

  if Set.of(amended.map((_, clause) => clause.place)).size == amended.size { edition = amended }
}

fn place(document: Document, section: Section, part: Part) -> Place {
  suffix = if part == 0 { "" } else { ".{part}" }
  Place { document: document.text, number: "{section.text}{suffix}" }
}

fn revision(number: Int, before: Edition, after: Edition) -> Revision {
  var made = List<Change>()
  for id, later in after {
    match before.get(id) {
      none => made.push(:added(later))
      some(earlier) if earlier.wording != later.wording => made.push(:reworded(earlier, later))
      some(earlier) if earlier.place != later.place => made.push(:moved(earlier.place, later.place))
      else => {}
    }
  }

  for id, earlier in before {
    if not after.has(id) { made.push(:removed(earlier)) }
  }

  Revision {
    amendment: number,
    seen: Moment.epoch(),
    closes: Moment.epoch(),
    outline: after.map((_, clause) => clause.place),
    changes: made,
  }
}
