// Finds the squares that say a phrase's words.
import unicode
import ./grid { Grid }
import ./marks { Mark, Term }
import ./phrases { Part }
import ./word { Word, is_spoken, is_word }

// `squares` has the square for each word's key. `copied` has it for the word as it's written, with
// those of its symbols that count in a phrase. No key of either has more than `longest` terms.
pub type Vocabulary {
  squares: Map<List<Text>, Int>,
  copied: Map<List<Text>, Int> = Map(),
  longest: Int,
  pub readonly words: List<Word?>,
}
  claim every key, square in @squares {
    key.size <= @longest and @words.get(square) is some(some(word)) and is_key(key, word)
  }
  claim every key, square in @copied {
    key.size <= @longest and @words.get(square) is some(some(word)) and is_copy(key, word)
  }
  claim every square in @words {
    if square is some(word) and word.key() returns key { @squares.has(key) }
  }

pub fn Vocabulary.new(grid: Grid) -> Vocabulary {
  claim result.words == grid.squares

  squares = grid.index()
  prove every key, square in squares { grid.squares[square] is some(word) and is_key(key, word) }
  var vocabulary = Vocabulary {
    squares,
    longest: squares.keys().map(key => key.size).max() else 1,
    words: grid.squares,
  }

  for square in grid.filled() { vocabulary.learn_copies(grid.word(square), square) }

  vocabulary
}

fn Vocabulary.learn_copies(edit self, word: Word, square: Int) {
  proved require @words.get(square) == some(some(word))
  claim @words == old @words

  for written in word.copies() {
    kept = @terms_to_say(written).map(term => term.text)
    @longest = max(@longest, kept.size)
    @copied[kept] = square
  }
}

// The best way to say a phrase from some term to its end, which begins with `part`.
data Reading { part: Part, term_count: Int, missing: Int, squares: Int }

// Leaves as few words unsaid as it can, and then uses as few squares as it can. Taking the longest
// match each time wouldn't do: with "I", "I want" and "want more", it would strand "more".
pub fn Vocabulary.spell(self, typed: [Term]) -> List<Part> {
  claim is_reading_of(result, typed, @words)
  claim if typed.any(term => is_word(term.text)) { not result.is_empty() }
  claim every part in result { is_true_to(part, @words) }

  wanted = @terms_to_say(typed)
  end = Reading { part: :missing(""), term_count: 0, missing: 0, squares: 0 }
  var best = List.filled(wanted.size + 1, end)
  for at in reverse 0..wanted.size {
    invariant every later in at..wanted.size {
      @begins(best[later], wanted[later..]) and is_true_to(best[later].part, @words)
    }

    best[at] = @best_reading(wanted[at..], best[at..])
  }

  var parts = List<Part>(), at = 0
  while at < wanted.size {
    invariant 0 <= at <= wanted.size and spells(parts, wanted[..at], @words)

    spec said = wanted[..at + best[at].term_count]
    prove said[..at] == wanted[..at] and said[at..] == wanted[at..][..best[at].term_count]
    parts.push(best[at].part)
    at += best[at].term_count
  }

  parts
}

// Leaves out punctuation, unless it has a square, as "?" or ":)" may.
fn Vocabulary.terms_to_say(self, typed: [Term]) -> List<Term> {
  claim keeps_every_word(result, typed)

  var kept = List<Term>(), kept_until = 0
  for at, term in typed {
    if at >= kept_until and not is_spoken(term.text) {
      kept_until = at + @longest_match(typed[at..])
    }

    if at < kept_until or is_word(term.text) { kept.push(term) }
  }

  kept
}

// The most terms at the start of `typed` that have one square between them.
fn Vocabulary.longest_match(self, typed: [Term]) -> Int {
  for term_count in reverse 1..=min(@longest, typed.size) {
    if @squares.has(typed[..term_count].map(term => unicode.lower(term.text))) { return term_count }
  }

  0
}

fn Vocabulary.square_for(self, typed: [Term]) -> Int? {
  claim if result is some(square) { is_spelling(typed, :square(square), @words) }
  claim if result is none and typed.size == 1 { not @squares.has(key_of(typed)) }

  key = typed.map(term => unicode.lower(term.text))
  square = @squares.get(key) else try @copied.get(key)
  word = @words[square] else panic("this square is a gap")
  if may_join(word, typed) { square } else { none }
}

// Whether the word's square may say all of these terms, given the marks between them.
fn may_join(word: Word, typed: [Term]) -> Bool {
  claim if result { is_unparted(typed, word) }
  claim if typed.size <= 1 { result }

  said = typed.filter(term => is_word(term.text))
  if every at in 1..said.size { said[at].marks.is_empty() } { return true }
  for copied in word.copies() {
    written = copied.filter(term => is_word(term.text))
    if written.map(term => term.text) == said.map(term => unicode.lower(term.text))
        and every at in 1..said.size { said[at].marks.all(mark => written[at].marks.has(mark)) } {
      return true
    }
  }

  false
}

// `later[n]` is the best reading of what's left after `n` of the terms.
fn Vocabulary.best_reading(self, wanted: [Term], later: [Reading]) -> Reading {
  claim @begins(result, wanted) and is_true_to(result.part, @words)

  var best = Reading {
    part: :missing(wanted[0].text),
    term_count: 1,
    missing: later[1].missing + 1,
    squares: later[1].squares,
  }

  for term_count in 1..=min(@longest, wanted.size) {
    invariant @begins(best, wanted)
    invariant is_true_to(best.part, @words) or (term_count == 1 and best.missing > later[1].missing)

    square = @square_for(wanted[..term_count]) else continue
    (missing, squares) = (later[term_count].missing, later[term_count].squares + 1)
    if (missing, squares) <= (best.missing, best.squares) {
      best = Reading { part: :square(square), term_count, missing, squares }
    }
  }

  best
}

// Whether a reading's first part says just the terms that it uses up.
spec fn Vocabulary.begins(self, reading: Reading, wanted: [Term]) -> Bool {
  1 <= reading.term_count <= wanted.size
    and is_spelling(wanted[..reading.term_count], reading.part, @words)
}

// The parts spell out every word that was typed, in order, and nothing else but its punctuation.
pub spec fn is_reading_of(parts: [Part], typed: [Term], words: [Word?]) -> Bool {
  any kept: List<Term> { keeps_every_word(kept, typed) and spells(parts, kept, words) }
}

// A square is never a gap, and a word is only called missing if it has no square.
pub spec fn is_true_to(part: Part, words: [Word?]) -> Bool {
  match part {
    :square(square) => 0 <= square < words.size and words[square] is not none
    :missing(term) => every square in words {
      if square is some(word) and word.key() returns key { key != [lowered(term)] }
    }
  }
}

spec fn keeps_every_word(kept: [Term], typed: [Term]) -> Bool {
  words_in(kept) == words_in(typed) and every term in kept { typed.has(term) }
}

spec fn words_in(terms: [Term]) -> [Term] { terms.filter(term => must_be_kept(term.text)) }

spec fn key_of(terms: [Term]) -> [Text] { terms.map(term => lowered(term.text)) }

// A proof's text may be of any size, and code's may not.
spec fn must_be_kept(term: Text) -> Bool { term.size <= Size.max_items() and is_word(term) }

// Whether these terms can be cut into a spelling of each part in turn.
pub spec fn spells(parts: [Part], said: [Term], words: [Word?]) -> Bool {
  last = parts.last() else return said.is_empty()
  any cut in 0..said.size {
    spells(parts[..parts.size - 1], said[..cut], words) and is_spelling(said[cut..], last, words)
  }
}

// A square is spelled by its key, or by a copy of it that may leave out punctuation.
spec fn is_spelling(said: [Term], part: Part, words: [Word?]) -> Bool {
  match part {
    :missing(term) => key_of(said) == [lowered(term)]
    :square(square) => words.get(square) is some(some(word))
      and (is_key(key_of(said), word) or is_copy(key_of(said), word))
      and is_unparted(said, word)
  }
}

// Any mark that the parent put between two of these words is between the same two on the square.
spec fn is_unparted(typed: [Term], word: Word) -> Bool {
  opaque
  said = words_in(typed)
  every at in 1..said.size {
    every mark in said[at].marks { is_written_before(mark, at, key_of(said), word) }
  }
}

spec fn is_written_before(mark: Mark, at: Int, said: [Text], word: Word) -> Bool {
  if word.copies() returns copies {
    return any copied in copies {
      words_in(copied).map(term => term.text) == said and words_in(copied)[at].marks.has(mark)
    }
  }

  false
}

spec fn is_key(said: [Text], word: Word) -> Bool {
  if word.key() returns key { return said == key }
  false
}

spec fn is_copy(said: [Text], word: Word) -> Bool {
  opaque
  if word.copies() returns copies {
    return any written in copies {
      any kept: List<Term> {
        keeps_every_word(kept, written) and said == kept.map(term => term.text)
      }
    }
  }

  false
}

// A proof can't take it that code returns, so this has an answer even if it doesn't.
pub spec fn lowered(term: Text) -> Text {
  opaque
  if term.size <= Size.max_items() and unicode.lower(term) returns lower { return lower }
  term
}
