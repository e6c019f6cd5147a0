// Finds the clauses that share most of their words, without comparing every clause with every
// other.
import unicode
import ./clauses { Clause }

// A clause is only compared with this many others, which are those that share its rarest words.
const max_candidates = 64

// The share of two clauses' words that both have to contain.
const min_percent = 50

type Likeness { earlier: Size, later: Size, percent: Int, is_same_place: Bool }

// Returns pairs of positions in `before` and `after`, the most alike first. It only considers the
// positions that `earlier` and `later` list.
pub fn alike(
  before: [Clause],
  earlier: [Size],
  after: [Clause],
  later: [Size],
) -> List<(Size, Size)> {
  var vocabulary = Vocabulary {}
  var later_words = Map<Size, List<Size>>(), holders = Map<Size, List<Size>>()
  for j in later {
    later_words[j] = vocabulary.words_of(after[j].wording)
    for word in later_words[j] { holders.get_or_insert(word, []).push(j) }
  }

  by_place = Map.of(later, j => (after[j].place, j))
  var found = List<Likeness>()
  for i in earlier {
    words = vocabulary.words_of(before[i].wording)
    same_place = by_place.get(before[i].place)
    var candidates = sharing_rare_words(words, holders)
    if same_place is some(j) { candidates.add(j) }

    for j in candidates {
      percent = percent_shared(words, later_words[j])
      if percent >= min_percent {
        found.push(Likeness { earlier: i, later: j, percent, is_same_place: same_place == j })
      }
    }
  }

  found.sort_by(likeness => (-likeness.percent, not likeness.is_same_place))
  found.map(likeness => (likeness.earlier, likeness.later))
}

// Gives each word a number.
type Vocabulary { numbers: Map<Text, Size> = Map() }

// Returns the numbers of a wording's words, sorted and without repeats.
fn Vocabulary.words_of(edit self, wording: Str) -> List<Size> {
  var words = List<Size>()
  for word in unicode.split_where(unicode.lower(wording), is_separator) {
    if word.is_empty() { continue }
    next_number = @numbers.size
    words.push(@numbers.get_or_insert(word, next_number))
  }

  words.sort()
  words.dedup()
  words
}

fn is_separator(c: Char) -> Bool { not unicode.is_letter(c) and not unicode.is_digit(c) }

fn sharing_rare_words(words: [Size], holders: Map<Size, List<Size>>) -> Set<Size> {
  var candidates = Set<Size>()
  for word in words.filter(word => holders.has(word)).sorted_by(word => holders[word].size) {
    for holder in holders[word] {
      if candidates.size == max_candidates { return candidates }
      candidates.add(holder)
    }
  }

  candidates
}

// Both lists are sorted.
fn percent_shared(a: [Size], b: [Size]) -> Int {
  if a.is_empty() or b.is_empty() { return 0 }
  var in_both = 0, at = 0
  for word in a {
    while at < b.size and b[at] < word { at += 1 }
    if b.get(at) == word { in_both += 1 }
  }

  200 * in_both / (a.size + b.size)
}
