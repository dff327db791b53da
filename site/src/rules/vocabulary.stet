// Finds the squares that say a phrase's words.
import unicode
import ./grid { Grid }
import ./phrases { Part }
import ./word { Word, is_spoken, is_word }

// `squares` has the square for each word's key. `copied` has it for the word as it's written, with
// those of its symbols that count in a phrase. No key of either has more than `longest` terms.
pub type Vocabulary {
  squares: Map<List<Text>, Int>,
  copied: Map<List<Text>, Int> = Map(),
  longest: Int,
  pub readonly words: ProofOnly<List<Word?>>,
}
  claim every key, square in @squares {
    key.size <= @longest and is_spelling(key, :square(square), @words)
  }
  claim every key, square in @copied {
    key.size <= @longest and is_spelling(key, :square(square), @words)
  }
  claim every square in @words {
    if square is some(word) and word.key() returns key { @squares.has(key) }
  }

pub fn Vocabulary.new(grid: Grid) -> Vocabulary {
  claim result.words == grid.squares

  squares = grid.index()
  prove every key, square in squares { grid.squares[square] is some(word) and is_key(key, word) }
  var vocabulary = Vocabulary {
    squares,
    longest: squares.keys().map(key => key.size).max() else 1,
    words: proof_only(grid.squares),
  }

  for square in grid.filled() { vocabulary.learn_copies(grid.word(square), square) }

  vocabulary
}

fn Vocabulary.learn_copies(edit self, word: Word, square: Int) {
  proved require @words.get(square) == some(some(word))
  claim @words == old @words

  for written in word.copies() {
    kept = @terms_to_say(written)
    @longest = max(@longest, kept.size)
    @copied[kept] = square
  }
}

// The best way to say a phrase from some term to its end, which begins with `part`.
data Reading { part: Part, term_count: Int, missing: Int, squares: Int }

// Leaves as few words unsaid as it can, and then uses as few squares as it can. Taking the longest
// match each time wouldn't do: with "I", "I want" and "want more", it would strand "more".
pub fn Vocabulary.spell(self, typed: [Text]) -> List<Part> {
  claim is_reading_of(result, typed, @words)
  claim if typed.any(term => is_word(term)) { not result.is_empty() }
  claim every part in result { is_true_to(part, @words) }

  wanted = @terms_to_say(typed)
  end = Reading { part: :missing(""), term_count: 0, missing: 0, squares: 0 }
  var best = List.filled(wanted.size + 1, end)
  for at in reverse 0..wanted.size {
    invariant every later in at..wanted.size {
      @begins(best[later], wanted[later..]) and is_true_to(best[later].part, @words)
    }

    best[at] = @best_reading(wanted[at..], best[at..])
  }

  var parts = List<Part>(), at = 0
  while at < wanted.size {
    invariant 0 <= at <= wanted.size
      and spells(parts, wanted[..at].map(term => lowered(term)), @words)

    spec said = wanted[..at + best[at].term_count].map(term => lowered(term))
    prove said[..at] == wanted[..at].map(term => lowered(term))
    prove said[at..] == wanted[at..][..best[at].term_count].map(term => lowered(term))
    parts.push(best[at].part)
    at += best[at].term_count
  }

  parts
}

// Leaves out punctuation, unless it has a square, as "?" or ":)" may.
fn Vocabulary.terms_to_say(self, typed: [Text]) -> List<Text> {
  claim keeps_every_word(result, typed)

  var kept = List<Text>(), kept_until = 0
  for at, term in typed {
    if at >= kept_until and not is_spoken(term) { kept_until = at + @longest_match(typed[at..]) }
    if at < kept_until or is_word(term) { kept.push(term) }
  }

  kept
}

// The most terms at the start of `typed` that have one square between them.
fn Vocabulary.longest_match(self, typed: [Text]) -> Int {
  for term_count in reverse 1..=min(@longest, typed.size) {
    if @squares.has(typed[..term_count].map(term => unicode.lower(term))) { return term_count }
  }

  0
}

fn Vocabulary.square_for(self, typed: [Text]) -> Int? {
  spec said = typed.map(term => lowered(term))
  claim if result is some(square) {
    is_spelling(said, :square(square), @words)
  } else {
    not @squares.has(said)
  }

  key = typed.map(term => unicode.lower(term))
  @squares.get(key) else try @copied.get(key)
}

// `later[n]` is the best reading of what's left after `n` of the terms.
fn Vocabulary.best_reading(self, wanted: [Text], later: [Reading]) -> Reading {
  claim @begins(result, wanted) and is_true_to(result.part, @words)

  var best = Reading {
    part: :missing(wanted[0]),
    term_count: 1,
    missing: later[1].missing + 1,
    squares: later[1].squares,
  }

  for term_count in 1..=min(@longest, wanted.size) {
    invariant @begins(best, wanted)
    invariant is_true_to(best.part, @words) or (term_count == 1 and best.missing > later[1].missing)

    square = @square_for(wanted[..term_count]) else continue
    (missing, squares) = (later[term_count].missing, later[term_count].squares + 1)
    if (missing, squares) <= (best.missing, best.squares) {
      best = Reading { part: :square(square), term_count, missing, squares }
    }
  }

  best
}

// Whether a reading's first part says just the terms that it uses up.
spec fn Vocabulary.begins(self, reading: Reading, wanted: [Text]) -> Bool {
  1 <= reading.term_count <= wanted.size
    and is_spelling(wanted[..reading.term_count].map(term => lowered(term)), reading.part, @words)
}

// The parts spell out every word that was typed, in order, and nothing else but its punctuation.
pub spec fn is_reading_of(parts: [Part], typed: [Text], words: [Word?]) -> Bool {
  any kept: List<Text> {
    keeps_every_word(kept, typed) and spells(parts, kept.map(term => lowered(term)), words)
  }
}

// A square is never a gap, and a word is only called missing if it has no square.
pub spec fn is_true_to(part: Part, words: [Word?]) -> Bool {
  match part {
    :square(square) => 0 <= square < words.size and words[square] is not none
    :missing(term) => every square in words {
      if square is some(word) and word.key() returns key { key != [lowered(term)] }
    }
  }
}

spec fn keeps_every_word(kept: [Text], typed: [Text]) -> Bool {
  kept.filter(term => must_be_kept(term)) == typed.filter(term => must_be_kept(term))
    and every term in kept { typed.has(term) }
}

// A proof's text may be of any size, and code's may not.
spec fn must_be_kept(term: Text) -> Bool { term.size <= Size.max_items() and is_word(term) }

// Whether these terms can be cut into a spelling of each part in turn.
pub spec fn spells(parts: [Part], said: [Text], words: [Word?]) -> Bool {
  last = parts.last() else return said.is_empty()
  any cut in 0..said.size {
    spells(parts[..parts.size - 1], said[..cut], words) and is_spelling(said[cut..], last, words)
  }
}

// A square is spelled by its key, or by a copy of it that may leave out punctuation.
spec fn is_spelling(said: [Text], part: Part, words: [Word?]) -> Bool {
  match part {
    :missing(term) => said == [lowered(term)]
    :square(square) =>
      words.get(square) is some(some(word)) and (is_key(said, word) or is_copy(said, word))
  }
}

spec fn is_key(said: [Text], word: Word) -> Bool {
  if word.key() returns key { return said == key }
  false
}

spec fn is_copy(said: [Text], word: Word) -> Bool {
  opaque
  if word.copies() returns copies {
    return copies.any(written => keeps_every_word(said, written))
  }

  false
}

// A proof can't take it that code returns, so this has an answer even if it doesn't.
pub spec fn lowered(term: Text) -> Text {
  opaque
  if term.size <= Size.max_items() and unicode.lower(term) returns lower { return lower }
  term
}
