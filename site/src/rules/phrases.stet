// Reads the phrases that a parent has pasted, and finds their words on the board. This looks only
// at the grid, so a phrase is said with the same squares however they're grouped.
import unicode
import ./grid { Grid }
import ./lines { read_line }
import ./marks { Term, with_marks }
import ./vocabulary { Vocabulary, is_reading_of, is_true_to, lowered, spells }
import ./word { Word, is_word, terms }

// A word that has no square is kept as it was typed.
pub type Part = square(Int) | missing(Text)

// `times` is how often the phrase is said in a day.
pub data Phrase { text: Text, times: Int, parts: List<Part> }

pub spec fn squares_of(parts: [Part]) -> [Int] {
  parts.flat_map(part => if part is :square(square) { [square] } else { [] })
}

pub fn Phrase.squares(self) -> List<Int> {
  claim result == squares_of(@parts)

  @parts.filter_map(part => if part is :square(square) { some(square) } else { none })
}

// Whether any of its words are on the board.
pub fn Phrase.can_be_said(self) -> Bool { not @squares().is_empty() }

pub fn Phrase.missing(self) -> List<Text> {
  @parts.filter_map(part => if part is :missing(term) { some(term) } else { none })
}

// Each line is a phrase. Lines that have the same words are added together.
pub fn read_phrases(text: Str, grid: Grid) -> List<Phrase> {
  claim every phrase in result { phrase.is_as_typed(grid.squares) }

  // No line is lost, or is added to one that has other words.
  claim every line in text.lines() {
    if read_line(line, grid) returns (said, _)
        and with_marks(terms(said)) returns typed
        and typed.any(term => is_word(term.text)) {
      any phrase in result { is_reading_of(phrase.parts, typed, grid.squares) }
    }
  }

  vocabulary = Vocabulary(grid)
  var phrases = Map<List<Part>, Phrase>()
  lines = text.lines()
  for at, line in lines {
    invariant every key, phrase in phrases {
      key == phrase.parts.map(part => folded(part)) and phrase.is_as_typed(grid.squares)
    }

    invariant every done in lines[..at] {
      if read_line(done, grid) returns (said, _)
          and with_marks(terms(said)) returns typed
          and typed.any(term => is_word(term.text)) {
        any _, phrase in phrases { is_reading_of(phrase.parts, typed, grid.squares) }
      }
    }

    (said, times) = read_line(line, grid)
    parts = vocabulary.spell(with_marks(terms(said)))
    if parts.is_empty() { continue }
    key = parts.map(part => if part is :missing(term) {
      :missing(unicode.lower(term))
    } else {
      part
    })

    prove key == parts.map(part => folded(part))
    prove every spoken: List<Term> {
      if phrases.get(key) is some(same) and spells(parts, spoken, grid.squares) {
        spells(same.parts, spoken, grid.squares)
      }
    } by {
      if phrases.get(key) is some(same) { case_is_ignored(parts, same.parts, spoken, grid.squares) }
    }

    phrases.get_or_insert(key, Phrase { text: said, times: 0, parts }).times += times
    prove phrases.get(key) is some(phrase)
      and if with_marks(terms(said)) returns typed {
        is_reading_of(phrase.parts, typed, grid.squares)
      }
  }

  phrases.values()
}

// A phrase has all the words of its text, in order, each as its own square or as missing.
spec fn Phrase.is_as_typed(self, words: [Word?]) -> Bool {
  @times >= 1
    and (every part in @parts { is_true_to(part, words) })
    and if with_marks(terms(@text)) returns typed { is_reading_of(@parts, typed, words) }
}

// The words that phrases need and the board lacks, each once.
pub fn missing_words(phrases: [Phrase]) -> List<Text> {
  var found = Map<Text, Text>()
  for phrase in phrases {
    for term in phrase.missing() { _ = found.get_or_insert(unicode.lower(term), term) }
  }

  found.values()
}

spec fn folded(part: Part) -> Part {
  if part is :missing(term) { :missing(lowered(term)) } else { part }
}

proof fn case_is_ignored(one: [Part], other: [Part], said: [Term], words: [Word?]) {
  require one.map(part => folded(part)) == other.map(part => folded(part))
  claim if spells(one, said, words) { spells(other, said, words) }

  if one.is_empty() { return }
  (start, other_start) = (one[..one.size - 1], other[..other.size - 1])
  prove every cut in 0..said.size {
    if spells(start, said[..cut], words) { spells(other_start, said[..cut], words) }
  } by {
    case_is_ignored(start, other_start, said[..cut], words)
  }
}
