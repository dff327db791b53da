// Reads the phrases that a parent has pasted, and finds their words on the board. This looks only
// at the grid, so a phrase is said with the same squares however they're grouped.
import unicode
import ./grid { Grid }
import ./word { is_spoken, terms }

pub const max_times = 999

// A word that has no square is kept as it was typed.
pub type Part = square(Int) | missing(Text)

// `times` is how often the phrase is said in a day.
pub data Phrase { text: Text, times: Int, parts: List<Part> }

pub spec fn squares_of(parts: [Part]) -> [Int] {
  parts.flat_map(part => if part is :square(square) { [square] } else { [] })
}

pub fn Phrase.squares(self) -> List<Int> {
  claim result == squares_of(@parts)

  @parts.filter_map(part => if part is :square(square) { some(square) } else { none })
}

// Whether any of its words are on the board.
pub fn Phrase.can_be_said(self) -> Bool { not @squares().is_empty() }

pub fn Phrase.missing(self) -> List<Text> {
  @parts.filter_map(part => if part is :missing(term) { some(term) } else { none })
}

// Each line is a phrase, and may end with how often it's said, as in "more juice x5". Lines that
// have the same words are added together.
pub fn read_phrases(text: Str, grid: Grid) -> List<Phrase> {
  vocabulary = Vocabulary(grid)
  var phrases = Map<List<Part>, Phrase>()
  for line in text.lines() {
    (said, times) = split_times(unicode.trim(line))
    parts = vocabulary.spell(said)
    if parts.is_empty() { continue }
    key = parts.map(part => if part is :missing(term) {
      :missing(unicode.lower(term))
    } else {
      part
    })

    phrases.get_or_insert(key, Phrase { text: said, times: 0, parts }).times += times
  }

  phrases.values()
}

// The words that phrases need and the board lacks, each once.
pub fn missing_words(phrases: [Phrase]) -> List<Text> {
  var found = Map<Text, Text>()
  for phrase in phrases {
    for term in phrase.missing() { _ = found.get_or_insert(unicode.lower(term), term) }
  }

  found.values()
}

fn split_times(line: Str) -> (Str, Int) {
  before_number = unicode.split_suffix_where(line, c => c.is_digit()).0
  times = line[before_number.size..].to_int() else return (line, 1)
  if not 1 <= times <= max_times { return (line, 1) }

  // An x needs a space before it, or "box 2" would be "bo" said twice.
  for sign in [" x", " X", "\tx", "×"] {
    if before_number.trim().strip_suffix(sign) is some(said) { return (said.trim(), times) }
  }

  (line, 1)
}

// The square for each word's key, and the most terms in any key.
type Vocabulary { squares: Map<List<Text>, Int>, longest: Int }

fn Vocabulary.new(grid: Grid) -> Vocabulary {
  squares = grid.index()
  Vocabulary { squares, longest: squares.keys().map(key => key.size).max() else 1 }
}

// The best way to say a phrase from some term to its end, which begins with `part`.
data Reading { part: Part, term_count: Int, missing: Int, squares: Int }

// Leaves as few words unsaid as it can, and then uses as few squares as it can. Taking the longest
// match each time wouldn't do: with "I", "I want" and "want more", it would strand "more".
fn Vocabulary.spell(self, text: Str) -> List<Part> {
  wanted = @terms_to_say(terms(text))
  end = Reading { part: :missing(""), term_count: 0, missing: 0, squares: 0 }
  var best = List.filled(wanted.size + 1, end)
  for at in reverse 0..wanted.size { best[at] = @best_reading(wanted[at..], best[at..]) }

  var parts = List<Part>(), at = 0
  while at < wanted.size {
    parts.push(best[at].part)
    at += best[at].term_count
  }

  parts
}

// Leaves out punctuation and other symbols, apart from those that have a square, as "?" or ":)"
// may.
fn Vocabulary.terms_to_say(self, typed: [Text]) -> List<Text> {
  var kept = List<Text>(), kept_until = 0
  for at, term in typed {
    if at >= kept_until and not is_spoken(term) { kept_until = at + @longest_match(typed[at..]) }
    if at < kept_until or is_spoken(term) { kept.push(term) }
  }

  kept
}

// The most terms at the start of `typed` that have one square between them.
fn Vocabulary.longest_match(self, typed: [Text]) -> Int {
  for term_count in reverse 1..=min(@longest, typed.size) {
    if @square_for(typed[..term_count]) is not none { return term_count }
  }

  0
}

fn Vocabulary.square_for(self, typed: [Text]) -> Int? {
  @squares.get(typed.map(term => unicode.lower(term)))
}

// `later[n]` is the best reading of what's left after `n` of the terms.
fn Vocabulary.best_reading(self, wanted: [Text], later: [Reading]) -> Reading {
  var best = Reading {
    part: :missing(wanted[0]),
    term_count: 1,
    missing: later[1].missing + 1,
    squares: later[1].squares,
  }

  for term_count in 1..=min(@longest, wanted.size) {
    square = @square_for(wanted[..term_count]) else continue
    (missing, squares) = (later[term_count].missing, later[term_count].squares + 1)
    if (missing, squares) <= (best.missing, best.squares) {
      best = Reading { part: :square(square), term_count, missing, squares }
    }
  }

  best
}
