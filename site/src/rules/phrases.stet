// Reads the phrases that a parent has pasted, and finds their words on the board. This looks only
// at the grid, so a phrase is said with the same squares however they're grouped.
import unicode
import ./grid { Grid }
import ./marks { Term, with_marks }
import ./vocabulary { Vocabulary, is_reading_of, is_true_to, lowered, spells }
import ./word { Word, is_word, terms }

pub const max_times = 999

// A word that has no square is kept as it was typed.
pub type Part = square(Int) | missing(Text)

// `times` is how often the phrase is said in a day.
pub data Phrase { text: Text, times: Int, parts: List<Part> }

pub spec fn squares_of(parts: [Part]) -> [Int] {
  parts.flat_map(part => if part is :square(square) { [square] } else { [] })
}

pub fn Phrase.squares(self) -> List<Int> {
  claim result == squares_of(@parts)

  @parts.filter_map(part => if part is :square(square) { some(square) } else { none })
}

// Whether any of its words are on the board.
pub fn Phrase.can_be_said(self) -> Bool { not @squares().is_empty() }

pub fn Phrase.missing(self) -> List<Text> {
  @parts.filter_map(part => if part is :missing(term) { some(term) } else { none })
}

// Each line is a phrase, which may have a list's number before it and how often it's said after it,
// as in "1. more juice x5". Lines that have the same words are added together.
pub fn read_phrases(text: Str, grid: Grid) -> List<Phrase> {
  claim every phrase in result { phrase.is_as_typed(grid.squares) }

  // No line is lost, or is added to one that has other words.
  claim every line in text.lines() {
    if split_line(line, grid) returns (said, _)
        and with_marks(terms(said)) returns typed
        and typed.any(term => is_word(term.text)) {
      any phrase in result { is_reading_of(phrase.parts, typed, grid.squares) }
    }
  }

  vocabulary = Vocabulary(grid)
  var phrases = Map<List<Part>, Phrase>()
  lines = text.lines()
  for at, line in lines {
    invariant every key, phrase in phrases {
      key == phrase.parts.map(part => folded(part)) and phrase.is_as_typed(grid.squares)
    }

    invariant every done in lines[..at] {
      if split_line(done, grid) returns (said, _)
          and with_marks(terms(said)) returns typed
          and typed.any(term => is_word(term.text)) {
        any _, phrase in phrases { is_reading_of(phrase.parts, typed, grid.squares) }
      }
    }

    (said, times) = split_line(line, grid)
    parts = vocabulary.spell(with_marks(terms(said)))
    if parts.is_empty() { continue }
    key = parts.map(part => if part is :missing(term) {
      :missing(unicode.lower(term))
    } else {
      part
    })

    prove key == parts.map(part => folded(part))
    prove every spoken: List<Term> {
      if phrases.get(key) is some(same) and spells(parts, spoken, grid.squares) {
        spells(same.parts, spoken, grid.squares)
      }
    } by {
      if phrases.get(key) is some(same) { case_is_ignored(parts, same.parts, spoken, grid.squares) }
    }

    phrases.get_or_insert(key, Phrase { text: said, times: 0, parts }).times += times
    prove phrases.get(key) is some(phrase)
      and if with_marks(terms(said)) returns typed {
        is_reading_of(phrase.parts, typed, grid.squares)
      }
  }

  phrases.values()
}

// A phrase has all the words of its text, in order, each as its own square or as missing.
spec fn Phrase.is_as_typed(self, words: [Word?]) -> Bool {
  @times >= 1
    and (every part in @parts { is_true_to(part, words) })
    and if with_marks(terms(@text)) returns typed { is_reading_of(@parts, typed, words) }
}

// The words that phrases need and the board lacks, each once.
pub fn missing_words(phrases: [Phrase]) -> List<Text> {
  var found = Map<Text, Text>()
  for phrase in phrases {
    for term in phrase.missing() { _ = found.get_or_insert(unicode.lower(term), term) }
  }

  found.values()
}

// Gives what a line says, and how many times a day.
fn split_line(line: Str, grid: Grid) -> (Str, Int) {
  claim 1 <= result.1 <= max_times

  split_times(without_number(unicode.trim(line), grid))
}

// The number stays if the line begins with a square that has it, such as "1." or "1. Mai".
fn without_number(line: Str, grid: Grid) -> Str {
  (number, rest) = split_number(line) else return line
  if rest.is_empty() { return line }

  for square in grid.squares {
    word = square else continue
    (written, _) = split_number(word.text) else continue
    if written == number and Word { text: line }.key().starts_with(word.key()) { return line }
  }

  rest
}

// Gives a number such as "1." or "2)" that's at the start and stands apart, and the text after it.
fn split_number(text: Str) -> (Str, Str)? {
  (digits, after_digits) = unicode.split_prefix_where(text, c => unicode.is_digit(c))
  if digits.is_empty() { return none }
  after_mark = after_digits.strip_prefix(".") else try after_digits.strip_prefix(")")
  rest = unicode.trim(after_mark)
  if not rest.is_empty() and rest.size == after_mark.size { return none }
  (text[..digits.size + 1], rest)
}

fn split_times(line: Str) -> (Str, Int) {
  claim 1 <= result.1 <= max_times

  counted = line.strip_suffix(".") else line
  split_bracketed_count(counted) else (split_count(counted) else (line, 1))
}

fn split_bracketed_count(line: Str) -> (Str, Int)? {
  (before, some(inside)) = (try line.strip_suffix(")")).cut_last('(') else return none
  said = unicode.trim(before)
  (others, times) = try split_count(unicode.trim(inside), is_set_apart: true)
  if said.is_empty() or not others.is_empty() { none } else { (said, times) }
}

fn split_count(line: Str, is_set_apart: Bool = false) -> (Str, Int)? {
  before_number = unicode.split_suffix_where(line, c => c.is_digit()).0
  times = try line[before_number.size..].to_int()
  if not 1 <= times <= max_times { return none }

  for sign in ["x", "X", "×"] {
    before_sign = unicode.trim(before_number).strip_suffix(sign) else continue
    said = unicode.trim(before_sign)

    // An x needs a space or a bracket before it, or "box 2" would be "bo" said twice.
    if is_set_apart or sign == "×" or said.size < before_sign.size { return (said, times) }
  }

  none
}

spec fn folded(part: Part) -> Part {
  if part is :missing(term) { :missing(lowered(term)) } else { part }
}

proof fn case_is_ignored(one: [Part], other: [Part], said: [Term], words: [Word?]) {
  require one.map(part => folded(part)) == other.map(part => folded(part))
  claim if spells(one, said, words) { spells(other, said, words) }

  if one.is_empty() { return }
  (start, other_start) = (one[..one.size - 1], other[..other.size - 1])
  prove every cut in 0..said.size {
    if spells(start, said[..cut], words) { spells(other_start, said[..cut], words) }
  } by {
    case_is_ignored(start, other_start, said[..cut], words)
  }
}
