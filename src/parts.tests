// From a document with parts and headings to one writer's list. The buyer numbers its items by
// their order, so one edit renames many. The model uses none of the program's logic.
import ./lists
import ./printed
import ./samples

// ## The document

type Kind = part | section | subclause | unnumbered
data Item { id: Int, kind: Kind, version: Int = 0 }

// A u8 picks a position.
type Edit = insert(u8, Kind) | remove(u8) | reword(u8) | move(u8, u8)
type Edits = List<Edit> where it.size <= 4

// `path` has the item's part, section and subclause, as far as it has them.
data Named { item: Item, path: List<Int>, is_above: Bool = false }
type Edition = Map<Int, Named>

const first_kinds: [Kind] = [
  :section,
  :subclause,
  :part,
  :section,
  :subclause,
  :unnumbered,
  :section,
  :subclause,
  :part,
  :section,
  :subclause,
  :section,
  :subclause,
  :unnumbered,
  :subclause,
]

// Each edit is one amendment. One that leaves an unnumbered heading where it isn't one is left out.
fn editions_of(edits: [Edit]) -> List<Edition> {
  var items = List.filled_by(first_kinds.size, id => Item { id, kind: first_kinds[id] })
  var editions: List<Edition> = [named(items)]
  for at, step in edits {
    var next = copy items
    size = items.size
    match step {
      :insert(to, kind) =>
        next.insert(Int(to) % (size + 1), Item { id: first_kinds.size + at, kind })
      :remove(from) => _ = next.remove(Int(from) % size)
      :reword(pick) => next[Int(pick) % size].version += 1
      :move(from, to) => {
        item = next.remove(Int(from) % size)
        next.insert(Int(to) % size, item)
      }
    }

    if not has_stray_heading(next) {
      items = next
      editions.push(named(items))
    }
  }

  editions
}

fn has_stray_heading(items: [Item]) -> Bool {
  List.filled_by(items.size, at => at).any(at => {
    items[at].kind is :unnumbered
      and (items.get(at - 1)?.kind != :subclause or at + 1 == items.size)
  })
}

// The body is part 0.
fn named(items: [Item]) -> Edition {
  var edition = Edition(), counts: List<Int> = [0, 0, 0]
  for at, item in items {
    if item.kind is :unnumbered { continue }
    depth = Int(item.kind)
    counts = counts[..depth] + [counts[depth] + 1] + List.filled(2 - depth, 0)
    path = copy counts[..depth + 1]
    if items.get(at - 1) is some(above) and above.kind is :unnumbered {
      edition[above.id] = Named { item: above, path, is_above: true }
    }

    edition[item.id] = Named { item, path }
  }

  edition
}

fn Named.number(self) -> Text { @path[1..].map(count => "{count}").join(".") }

fn Named.name(self) -> Text {
  part = if @path[0] == 0 { "" } else { "Lot {@path[0]}" }
  "{if @is_above { "above" } else { "" }} {part} {@number()}".words().list().join(" ")
}

fn Named.covers(self, other: Named) -> Bool {
  self == other
    or (not @is_above and other.path.size > @path.size and other.path.starts_with(@path))
}

fn Named.line(self) -> Text {
  own = Char(u8('a' + @item.id))
  words = "Item{own} of{own} work{own} {own}{Char(u8('a' + @item.version))}"
  match @item.kind {
    :part => "LOT {@path[0]} - {words}"
    :section => "Section {@number()}: {words}"
    :subclause => "{@number()} {words}."
    :unnumbered => words
  }
}

fn list_for(editions: [Edition], amendment: Int, clause: Str) -> Text {
  texts = editions.map(edition => edition.values().map(item => item.line()).join("\n\n"))
  revisions = samples.revisions_of(texts.map(text => text[..]))
  row = samples.row(amendment, clause)
  lists.write_all([lists.Tender { name: "school", revisions }], [row])["ann.txt"]
}

// ## The row

// The ids of the items that a row for this one's number names, without its part.
fn with_bare_number(item: Named, edition: Edition) -> List<Int> {
  alike = edition.values()
    .filter(other => other.path[1..] == item.path[1..] and other.is_above == item.is_above)
  in_body = alike.filter(other => other.path[0] == 0)
  (if in_body.is_empty() { alike } else { in_body }).map(other => other.item.id)
}

fn beneath(ids: [Int], edition: Edition) -> List<Int> {
  edition.keys().filter(id => ids.any(own => edition.get(own)?.covers(edition[id]) == true))
}

fn headline(was: Named?, now: Named?) -> Text? {
  (from, to) = ("spec.txt {was?.name() else ""}", "spec.txt {now?.name() else ""}")
  if was is none { return "Added: {to}" }
  if now is none { return "Removed: {from}" }
  if was?.item == now?.item {
    return if from == to { none } else { "Only moved: {from} is now {to}" }
  }

  if from == to { "Reworded: {from}" } else { "Reworded: {from}, now {to}" }
}

test "a row hears of just its own part's clauses, and its advice keeps them all" (
  edits: Edits,
  amendment: u8,
  pick: u8,
  is_bare: Bool,
) {
  all = editions_of(edits)
  start = Int(amendment) % all.size
  item = all[start].values()[Int(pick) % all[start].size]
  (clause, own): (Text, List<Int>) = if is_bare and item.path.size > 1 {
    (Named { ..item, path: [0] + item.path[1..] }.name(), with_bare_number(item, all[start]))
  } else {
    (item.name().lower_ascii(), [item.item.id])
  }

  // A row that has lost its own clause goes by the rules that team.tests has.
  end = all.find_last_where(edition => own.all(id => edition.has(id))) else panic("it had them")
  var covered = beneath(own, all[start]), expected = List<Text>()
  for at in start + 1..=end {
    (before, after) = (all[at - 1], all[at])
    arrived =
      beneath(covered, after).filter(id => headline(before.get(id), after.get(id)) is not none)
    heard = Set.of(covered + arrived).keys()
    expected += heard.filter_map(id => headline(before.get(id), after.get(id)))
    covered = heard.filter(id => after.has(id))
  }

  list = list_for(all[..end + 1], start, clause)
  expect not list.contains("NOT WATCHED")
  expect printed.entries(list).sorted() == expected.sorted()
  if expected.is_empty() { return }

  advised = list.lines().filter_map(line => line.cut_text(": amendment {end}, spec.txt ").1)
  ids = all[end].keys().filter(id => advised.has(all[end][id].name()))
  expect advised.first() == all[end][own[0]].name()
  expect ids.size == advised.size and ids.all(id => covered.has(id))
  expect Set.of(beneath(ids, all[end])).has_all(Set.of(covered))
}
