// A buyer who knows each clause of a document, and lays it out at random. The model follows the
// rules for pages, contents, headings and parts, and uses none of the program's logic.
import sim
import ./splitting

type Draft = part(Titling) | section(Titling) | subclause(Body) | headed_subclause(Body)
type Drafts = List<Draft> where it.size <= 8
type Titling = bare | dash | colon | capitals

// `#` is something that only this clause has, and `|` is where a line may break.
table Body | text: Str {
  plain    | "Lay tiles#|on roof#."
  figure   | "Reply to query# within|40 Working Days of notice#."
  page     | "Fix gutters# as shown on|page 3|of plan#."
  forms    | "Return forms#:\n\nSchedule A - Rates#\n\nLot 9 - Staff#\n\nSign form#."
  sums     | "Allow sums#:\nScaffold# ........ 900\nNothing more#."
  act      | "Keep to law#.\nSection 2 of Act#|applies to work#."
}

// `N` is the page's number, and `M` is how many there are.
table Footer | text: Str          | words: Str {
  nothing    | ""                 | ""
  label      | "Page N of M"      | ""
  lone       | "N"                | ""
  labeled    | "Rev 2    Page N"  | "Rev 2"
  numbered   | "Rev 2   N   Hall" | "Rev 2 Hall"
  two_lines  | "Rev A\n\nN"       | "Rev A"
}

data Style { footer: Footer, has_header: Bool, has_contents: Bool, numbers_carry_on: Bool }

// A clause as the outline names it, and its lines.
data Known { name: Text, wording: Text, lines: List<Text> }

fn heading(word: Str, label: Int, titling: Titling, own: Str) -> (Text, Text) {
  match titling {
    :bare => ("{word} {label}", "")
    :dash => ("{word} {label} - Works of {own}", "Works of {own}")
    :colon => ("{word.lower_ascii()} {label}: Works of {own}", "Works of {own}")
    :capitals => ("{word} {label} {own}".upper_ascii(), own.upper_ascii())
  }
}

fn known_clauses(drafts: [Draft], style: Style) -> List<Known> {
  var known = List<Known>(), part = "", lots = 0, section = 1, subclause = 0

  // README.md's limit leaves out a wrapped figure in a last clause, so each draft has one after it.
  for at, draft in drafts.flat_map(draft => [draft, :subclause(:plain)]) {
    own = "q{Char(u8('a' + at))}"
    match draft {
      :part(titling) => {
        lots += 1
        (part, section, subclause) =
          ("Lot {lots} ", if style.numbers_carry_on { section + 1 } else { 1 }, 0)
        (line, wording) = heading("Lot", lots, titling, own)
        known.push(Known { name: part.trim(), wording, lines: [line] })
      }
      :section(titling) => {
        (section, subclause) = (section + 1, 0)
        (line, wording) = heading("Section", section, titling, own)
        known.push(Known { name: "{part}{section}", wording, lines: [line] })
      }
      :subclause(body) | :headed_subclause(body) => {
        subclause += 1
        name = "{part}{section}.{subclause}"
        if draft is :headed_subclause(_) and at > 0 {
          wording = "Terms of {own}"
          known.push(Known { name: "above {name}", wording, lines: [wording] })
        }

        text = body.text.replace("#", own)
        var written = "{section}.{subclause}"
        for position, piece in text.split('|').list() {
          written.add(if position > 0 and Sim.below(2) == 0 { "\n{piece}" } else { " {piece}" })
        }

        wording = text.replace("|", " ").words().list().join(" ")
        known.push(Known { name, wording, lines: written.lines().map(line => "{line}") })
      }
    }
  }

  known
}

// Each page has some text. A break may come before any line, and may swallow a blank one.
fn pages_of(lines: [Text]) -> List<Text> {
  var pages: List<Text> = [""]
  for at, line in lines {
    is_break = at == 1 or (at > 0 and Sim.below(3) == 0)
    if is_break and not line.is_empty() { pages.push("") }
    pages[pages.size - 1].add("{line}\n")
  }

  pages
}

test "the outline is the buyer's own, wherever the pages break" (drafts: Drafts, style: Style) {
  known = known_clauses(drafts, style)
  entries = if style.has_contents { known.filter(clause => not clause.name.has('.')) } else { [] }
  var lines: List<Text> = ["New roof", "Contents"]
  for clause in entries { lines.push("{clause.lines[0]} ..... {1 + Sim.below(9)}") }
  for clause in known { lines.append([""] + clause.lines) }

  bodies = pages_of(lines)
  header = if style.has_header { "Hillside School\nTender\n\n" } else { "" }
  text = List
    .filled_by(bodies.size, at => {
      footer = style.footer.text.replace("N", "{at + 5}").replace("M", "{bodies.size}")
      "{header}{bodies[at]}{if footer.is_empty() { "" } else { "\n" }}{footer}\u{c}"
    })
    .join("")

  opening = "{header} {style.footer.words} New roof Contents {entries.map(entry => entry.lines[0]).join(" ")}"
  expect splitting.split("spec", text).map(clause => (clause.place.name(), clause.wording))
    == [("", opening.words().list().join(" "))] + known.map(clause => (clause.name, clause.wording))
}
