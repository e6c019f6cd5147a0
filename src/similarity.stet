// Finds the clauses that share most of their words, without comparing every clause with every
// other.
import unicode
import ./clauses { Clause }

// A clause's rarest words each vote for the clauses that contain them, until this many votes have
// been cast. It's then compared in full with the few that have the most.
const max_votes = 2000
const max_candidates = 16

// The share of two clauses' words that both have to contain.
const min_percent = 50

// A clause that has no partner yet. `hints` are the later clauses that stand where it might be
// expected, the likeliest first. They settle ties, and have to be among those that are searched.
pub data Sought { position: Size, hints: List<Size> }

type Likeness { earlier: Size, later: Size, percent: Int, hint_rank: Int }

// Returns pairs of positions in `before` and `after`, the most alike first. It only searches the
// positions that `later` lists.
pub fn alike(
  before: [Clause],
  sought: [Sought],
  after: [Clause],
  later: [Size],
) -> List<(Size, Size)> {
  var vocabulary = Vocabulary {}
  var later_words = Map<Size, List<Size>>(), holders = Map<Size, List<Size>>()
  for j in later {
    later_words[j] = vocabulary.words_of(after[j].wording)
    for word in later_words[j] { holders.get_or_insert(word, []).push(j) }
  }

  var found = List<Likeness>()
  for Sought { position, hints } in sought {
    words = vocabulary.words_of(before[position].wording)
    for j in Set.of(hints + sharing_rare_words(words, holders)) {
      percent = percent_shared(words, later_words[j])
      hint_rank = hints.find(j) else Int.max_value()
      if percent >= min_percent {
        found.push(Likeness { earlier: position, later: j, percent, hint_rank })
      }
    }
  }

  found.sort_by(likeness => (-likeness.percent, likeness.hint_rank))
  found.map(likeness => (likeness.earlier, likeness.later))
}

pub fn share_half(earlier: Clause, later: Clause) -> Bool {
  percent_alike(earlier, later) >= min_percent
}

// The share of their words that both clauses have.
pub fn percent_alike(earlier: Clause, later: Clause) -> Int {
  var vocabulary = Vocabulary {}
  words = vocabulary.words_of(earlier.wording)
  percent_shared(words, vocabulary.words_of(later.wording))
}

// Gives each word a number.
type Vocabulary { numbers: Map<Text, Size> = Map() }

// Returns the numbers of a wording's words, sorted and without repeats.
fn Vocabulary.words_of(edit self, wording: Str) -> List<Size> {
  var words = List<Size>()
  for word in unicode.split_where(unicode.lower(wording), is_separator) {
    if word.is_empty() { continue }
    next_number = @numbers.size
    words.push(@numbers.get_or_insert(word, next_number))
  }

  words.sort()
  words.dedup()
  words
}

fn is_separator(c: Char) -> Bool { not unicode.is_letter(c) and not unicode.is_digit(c) }

fn sharing_rare_words(words: [Size], holders: Map<Size, List<Size>>) -> List<Size> {
  var votes = Map<Size, Int>(), votes_left = max_votes
  for word in words.filter(word => holders.has(word)).sorted_by(word => holders[word].size) {
    chosen = holders[word].first_items(votes_left)
    for holder in chosen { votes.increment(holder) }
    votes_left -= chosen.size
  }

  var ranked = votes.entry_list()
  ranked.sort_by_int(entry => -entry.value)
  ranked.first_items(max_candidates).map(entry => entry.key)
}

// Both lists are sorted.
fn percent_shared(a: [Size], b: [Size]) -> Int {
  if a.is_empty() or b.is_empty() { return 0 }
  var in_both = 0, at = 0
  for word in a {
    while at < b.size and b[at] < word { at += 1 }
    if b.get(at) == word { in_both += 1 }
  }

  200 * in_both / (a.size + b.size)
}
