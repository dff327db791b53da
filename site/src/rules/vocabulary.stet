// Finds the squares that say a phrase's words.
import unicode
import ./grid { Grid }
import ./phrases { Part }
import ./word { Word, is_spoken }

// The square for each word's key, and the most terms in any key.
pub type Vocabulary {
  squares: Map<List<Text>, Int>,
  longest: Int,
  pub readonly words: ProofOnly<List<Word?>>,
}
  claim every key, square in @squares {
    key.size <= @longest
      and spelling(:square(square), @words) == key
      and is_true_to(:square(square), @words)
  }
  claim every square in @words {
    if square is some(word) and word.key() returns key { @squares.has(key) }
  }

pub fn Vocabulary.new(grid: Grid) -> Vocabulary {
  claim result.words == grid.squares

  squares = grid.index()
  Vocabulary {
    squares,
    longest: squares.keys().map(key => key.size).max() else 1,
    words: proof_only(grid.squares),
  }
}

// The best way to say a phrase from some term to its end, which begins with `part`.
data Reading { part: Part, term_count: Int, missing: Int, squares: Int }

// Leaves as few words unsaid as it can, and then uses as few squares as it can. Taking the longest
// match each time wouldn't do: with "I", "I want" and "want more", it would strand "more".
pub fn Vocabulary.spell(self, typed: [Text]) -> List<Part> {
  claim is_reading_of(result, typed, @words)
  claim if typed.any(term => is_spoken(term)) { not result.is_empty() }
  claim every part in result { is_true_to(part, @words) }

  wanted = @terms_to_say(typed)
  end = Reading { part: :missing(""), term_count: 0, missing: 0, squares: 0 }
  var best = List.filled(wanted.size + 1, end)
  for at in reverse 0..wanted.size {
    invariant every later in at..wanted.size {
      @begins(best[later], wanted[later..]) and is_true_to(best[later].part, @words)
    }

    best[at] = @best_reading(wanted[at..], best[at..])
  }

  var parts = List<Part>(), at = 0
  while at < wanted.size {
    invariant 0 <= at <= wanted.size
      and spelled(parts, @words) == wanted[..at].map(term => lowered(term))

    parts.push(best[at].part)
    at += best[at].term_count
  }

  parts
}

// Leaves out punctuation and other symbols, apart from those that have a square, as "?" or ":)"
// may.
fn Vocabulary.terms_to_say(self, typed: [Text]) -> List<Text> {
  claim keeps_every_word(result, typed)

  var kept = List<Text>(), kept_until = 0
  for at, term in typed {
    if at >= kept_until and not is_spoken(term) { kept_until = at + @longest_match(typed[at..]) }
    if at < kept_until or is_spoken(term) { kept.push(term) }
  }

  kept
}

// The most terms at the start of `typed` that have one square between them.
fn Vocabulary.longest_match(self, typed: [Text]) -> Int {
  for term_count in reverse 1..=min(@longest, typed.size) {
    if @square_for(typed[..term_count]) is not none { return term_count }
  }

  0
}

fn Vocabulary.square_for(self, typed: [Text]) -> Int? {
  claim result == @squares.get(typed.map(term => lowered(term)))

  @squares.get(typed.map(term => unicode.lower(term)))
}

// `later[n]` is the best reading of what's left after `n` of the terms.
fn Vocabulary.best_reading(self, wanted: [Text], later: [Reading]) -> Reading {
  claim @begins(result, wanted) and is_true_to(result.part, @words)

  var best = Reading {
    part: :missing(wanted[0]),
    term_count: 1,
    missing: later[1].missing + 1,
    squares: later[1].squares,
  }

  for term_count in 1..=min(@longest, wanted.size) {
    invariant @begins(best, wanted)
    invariant is_true_to(best.part, @words) or (term_count == 1 and best.missing > later[1].missing)

    square = @square_for(wanted[..term_count]) else continue
    (missing, squares) = (later[term_count].missing, later[term_count].squares + 1)
    if (missing, squares) <= (best.missing, best.squares) {
      best = Reading { part: :square(square), term_count, missing, squares }
    }
  }

  best
}

// Whether a reading's first part says just the terms that it uses up.
spec fn Vocabulary.begins(self, reading: Reading, wanted: [Text]) -> Bool {
  1 <= reading.term_count <= wanted.size
    and spelling(reading.part, @words) == wanted[..reading.term_count].map(term => lowered(term))
}

// The parts spell out every word that was typed, in order, and nothing else but symbols from it.
pub spec fn is_reading_of(parts: [Part], typed: [Text], words: [Word?]) -> Bool {
  any kept: List<Text> {
    keeps_every_word(kept, typed) and spelled(parts, words) == kept.map(term => lowered(term))
  }
}

// A square is never a gap, and a word is only called missing if it has no square.
pub spec fn is_true_to(part: Part, words: [Word?]) -> Bool {
  match part {
    :square(square) => 0 <= square < words.size and words[square] is not none
    :missing(term) => every square in words {
      if square is some(word) and word.key() returns key { key != [lowered(term)] }
    }
  }
}

spec fn keeps_every_word(kept: [Text], typed: [Text]) -> Bool {
  kept.filter(term => is_spoken(term)) == typed.filter(term => is_spoken(term))
    and every term in kept { typed.has(term) }
}

pub spec fn spelled(parts: [Part], words: [Word?]) -> [Text] {
  parts.flat_map(part => spelling(part, words))
}

// A proof can't take it that code returns, so this and `lowered` have an answer even if it doesn't.
spec fn spelling(part: Part, words: [Word?]) -> [Text] {
  opaque
  if part is :missing(term) { return [lowered(term)] }
  if part is :square(square) and words.get(square) is some(some(word)) and word.key() returns key {
    return key
  }

  []
}

pub spec fn lowered(term: Text) -> Text {
  opaque
  if term.size <= Size.max_items() and unicode.lower(term) returns lower { return lower }
  term
}
