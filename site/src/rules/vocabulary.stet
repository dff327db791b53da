// Finds the squares that say a phrase's words.
import unicode
import ./grid { Grid }
import ./marks { Mark, Term }
import ./phrases { Part }
import ./word { Word, is_bullet, has_letter_or_digit, is_word, plain_form }

// `squares` has the square for each word's key. `copied` has it for the word as it's written, with
// those of its symbols that count in a phrase. No key of either has more than `longest` terms.
// `pictures` has each square's picture, in its plain form.
pub type Vocabulary {
  squares: Map<List<Text>, Int>,
  copied: Map<List<Text>, Int> = Map(),
  longest: Int,
  pictures: List<Text?>,
  pub readonly words: List<Word?>,
}
  claim every key, square in @squares {
    key.size <= @longest and @words.get(square) is some(some(word)) and is_key(key, word)
  }
  claim every key, square in @copied {
    key.size <= @longest and @words.get(square) is some(some(word)) and is_copy(key, word)
  }
  claim every square in @words {
    if square is some(word) and word.key() returns key { @squares.has(key) }
  }
  claim @longest >= 1 and @pictures == @words.map(square => picture_on(square))

pub fn Vocabulary.new(grid: Grid) -> Vocabulary {
  claim result.words == grid.squares

  squares = grid.index()
  prove every key, square in squares { grid.squares[square] is some(word) and is_key(key, word) }
  var vocabulary = Vocabulary {
    squares,
    longest: max(1, squares.keys().map(key => key.size).max() else 1),
    pictures: grid.squares.map(square => {
      if square is some(word) and not word.picture.is_empty() {
        plain_form(word.picture)
      } else {
        none
      }
    }),
    words: grid.squares,
  }

  for square in grid.filled() { vocabulary.learn_copies(grid.word(square), square) }

  vocabulary
}

fn Vocabulary.learn_copies(edit self, word: Word, square: Int) {
  proved require @words.get(square) == some(some(word))
  claim @words == old @words

  for written in word.copies() {
    kept = @terms_to_say(written)
    key = kept.map(term => plain_form(term.text))
    prove keeps_every_word(kept, written) and key == plain_key_of(kept)
    prove is_copy(key, word)
    @longest = max(@longest, key.size)
    @copied[key] = square
  }
}

// The best way to say a phrase from some term to its end, which begins with `part`.
data Reading {
  part: Part,
  term_count: Int,
  lone_pictures: Int = 0,
  missing: Int = 0,
  squares: Int = 0,
}

fn Reading.cost(self) -> (Int, Int, Int) { (@lone_pictures, @missing, @squares) }

// Keeps each picture with its word, then leaves as few words unsaid as it can, and then uses as few
// squares as it can. Taking the longest match each time wouldn't do: with "I", "I want" and "want
// more", it would strand "more".
pub fn Vocabulary.spell(self, typed: [Term]) -> List<Part> {
  claim is_reading_of(result, typed, @words)
  claim if typed.any(term => is_word(term.text)) { not result.is_empty() }
  claim every part in result { is_true_to(part, @words) }

  wanted = @terms_to_say(typed)
  end = Reading { part: :missing(""), term_count: 0 }
  var best = List.filled(wanted.size + 1, end)
  for at in reverse 0..wanted.size {
    invariant every later in at..wanted.size {
      @begins(best[later], wanted[later..]) and is_true_to(best[later].part, @words)
    }

    best[at] = @best_reading(wanted[at..], best[at..])
  }

  var parts = List<Part>(), at = 0
  while at < wanted.size {
    invariant 0 <= at <= wanted.size and spells(parts, wanted[..at], @words)

    parts.push(best[at].part)
    at += best[at].term_count
  }

  parts
}

// Leaves out punctuation, unless it has a square, as "?" or ":)" may. Leaves out a bullet too,
// unless it's one square's picture, as "▶" may be.
fn Vocabulary.terms_to_say(self, typed: [Term]) -> List<Term> {
  claim keeps_every_word(result, typed)

  var kept = List<Term>(), kept_until = 0
  for at, term in typed {
    if at >= kept_until and not has_letter_or_digit(term.text) {
      kept_until = at + @longest_match(typed[at..])
    }

    is_bullet_for_a_square =
      term.text.chars.all(c => is_bullet(c)) and @square_with_picture(term.text) is not none
    if at < kept_until or is_bullet_for_a_square or is_word(term.text) { kept.push(term) }
  }

  kept
}

// The most terms at the start of `typed` that have one square between them.
fn Vocabulary.longest_match(self, typed: [Term]) -> Int {
  for term_count in reverse 1..=min(@longest, typed.size) {
    if @squares.has(typed[..term_count].map(term => unicode.lower(term.text))) { return term_count }
  }

  0
}

fn Vocabulary.square_for(self, typed: [Term]) -> Int? {
  claim if result is some(square) { is_spelling(typed, :square(square), @words) }
  claim if result is none and typed is [only] { is_true_to(:missing(only.text), @words) }

  if @square_with_words(typed) is some(square) {
    word = @words[square] else panic("this square is a gap")
    return if may_join(word, typed) { square } else { none }
  }

  if typed is [only] { @square_with_picture(plain_form(only.text)) } else { none }
}

fn Vocabulary.square_with_words(self, typed: [Term]) -> Int? {
  key = typed.map(term => unicode.lower(term.text))
  @squares.get(key) else try @copied.get(typed.map(term => plain_form(term.text)))
}

// A picture that several squares share stands for none of them.
fn Vocabulary.square_with_picture(self, picture: Text) -> Int? {
  square = try @pictures.find(picture)
  if @pictures[square + 1..].has(picture) { none } else { square }
}

// Whether the word's square may say all of these terms, given the marks between them.
fn may_join(word: Word, typed: [Term]) -> Bool {
  claim if result { is_unparted(typed, word) }
  claim if typed.size <= 1 { result }

  said = typed.filter(term => is_word(term.text))
  if every at in 1..said.size { said[at].marks.is_empty() } { return true }
  for copied in word.copies() {
    written = copied.filter(term => is_word(term.text))
    if written.map(term => plain_form(term.text)) == said.map(term => plain_form(term.text))
        and every at in 1..said.size { said[at].marks.all(mark => written[at].marks.has(mark)) } {
      prove plain_key_of(words_in(copied)) == plain_key_of(words_in(typed))
      prove written == words_in(copied) and said == words_in(typed)
      return true
    }
  }

  false
}

// `later[n]` is the best reading of what's left after `n` of the terms.
fn Vocabulary.best_reading(self, wanted: [Term], later: [Reading]) -> Reading {
  claim @begins(result, wanted) and is_true_to(result.part, @words)

  starts_with_a_picture = @pictures.has(plain_form(wanted[0].text))
  unsaid = Reading {
    part: :missing(wanted[0].text),
    term_count: 1,
    lone_pictures: later[1].lone_pictures + if starts_with_a_picture { 1 } else { 0 },
    missing: later[1].missing + 1,
    squares: later[1].squares,
  }

  var best = unsaid
  for term_count in 1..=min(@longest, wanted.size) {
    invariant if term_count == 1 { best == unsaid } else { is_true_to(best.part, @words) }

    square = @square_for(wanted[..term_count]) else continue
    rest = later[term_count]
    reading = Reading {
      part: :square(square),
      term_count,
      lone_pictures: if term_count == 1 { unsaid.lone_pictures } else { rest.lone_pictures },
      missing: rest.missing,
      squares: rest.squares + 1,
    }

    if reading.cost() <= best.cost() { best = reading }
  }

  best
}

// Whether a reading's first part says just the terms that it uses up.
spec fn Vocabulary.begins(self, reading: Reading, wanted: [Term]) -> Bool {
  1 <= reading.term_count <= wanted.size
    and is_spelling(wanted[..reading.term_count], reading.part, @words)
}

// The parts spell out every word that was typed, in order, and nothing else but its punctuation.
pub spec fn is_reading_of(parts: [Part], typed: [Term], words: [Word?]) -> Bool {
  any kept: List<Term> { keeps_every_word(kept, typed) and spells(parts, kept, words) }
}

// A square is never a gap. A word is only called missing if it has no square, and isn't the picture
// on just one.
pub spec fn is_true_to(part: Part, words: [Word?]) -> Bool {
  match part {
    :square(square) => 0 <= square < words.size and words[square] is not none
    :missing(term) => has_no_square(term, words)
      and every square in 0..words.size { not is_only_picture(term, square, words) }
  }
}

spec fn has_no_square(term: Text, words: [Word?]) -> Bool {
  every square in words {
    if square is some(word) and word.key() returns key { key != [lowered(term)] }
  }
}

// Whether this square has the term as its picture, and no other does.
spec fn is_only_picture(term: Text, square: Int, words: [Word?]) -> Bool {
  0 <= square < words.size and every other in 0..words.size {
    (picture_on(words[other]) == some(plainly(term))) == (other == square)
  }
}

spec fn picture_on(square: Word?) -> Text? {
  if square is some(word) and not word.picture.is_empty() { plainly(word.picture) } else { none }
}

spec fn keeps_every_word(kept: [Term], typed: [Term]) -> Bool {
  words_in(kept) == words_in(typed) and every term in kept { typed.has(term) }
}

spec fn words_in(terms: [Term]) -> [Term] { terms.filter(term => must_be_kept(term.text)) }

spec fn key_of(terms: [Term]) -> [Text] { terms.map(term => lowered(term.text)) }

spec fn plain_key_of(terms: [Term]) -> [Text] { terms.map(term => plainly(term.text)) }

// A proof's text may be of any size, and code's may not.
spec fn must_be_kept(term: Text) -> Bool { term.size <= Size.max_items() and is_word(term) }

// Whether these terms can be cut into a spelling of each part in turn.
pub spec fn spells(parts: [Part], said: [Term], words: [Word?]) -> Bool {
  last = parts.last() else return said.is_empty()
  any cut in 0..said.size {
    spells(parts[..parts.size - 1], said[..cut], words) and is_spelling(said[cut..], last, words)
  }
}

// A square is spelled by its key, by a copy of it that may leave out punctuation, or by its picture
// alone, if that has no square of its own.
spec fn is_spelling(said: [Term], part: Part, words: [Word?]) -> Bool {
  match part {
    :missing(term) => key_of(said) == [lowered(term)]
    :square(square) => words.get(square) is some(some(word))
      and is_unparted(said, word)
      and (is_key(key_of(said), word)
        or is_copy(plain_key_of(said), word)
        or (said is [only]
          and is_only_picture(only.text, square, words)
          and has_no_square(only.text, words)))
  }
}

// Any mark that the parent put between two of these words is between the same two on the square.
spec fn is_unparted(typed: [Term], word: Word) -> Bool {
  opaque
  said = words_in(typed)
  every at in 1..said.size {
    every mark in said[at].marks { is_written_before(mark, at, plain_key_of(said), word) }
  }
}

spec fn is_written_before(mark: Mark, at: Int, said: [Text], word: Word) -> Bool {
  if word.copies() returns copies {
    return any copied in copies {
      plain_key_of(words_in(copied)) == said and words_in(copied)[at].marks.has(mark)
    }
  }

  false
}

spec fn is_key(said: [Text], word: Word) -> Bool {
  if word.key() returns key { return said == key }
  false
}

spec fn is_copy(said: [Text], word: Word) -> Bool {
  opaque
  if word.copies() returns copies {
    return any written in copies {
      any kept: List<Term> {
        keeps_every_word(kept, written) and said == plain_key_of(kept)
      }
    }
  }

  false
}

// A proof can't take it that code returns, so this has an answer even if it doesn't.
pub spec fn lowered(term: Text) -> Text {
  opaque
  if term.size <= Size.max_items() and unicode.lower(term) returns lower { return lower }
  term
}

spec fn plainly(term: Text) -> Text {
  opaque
  if term.size <= Size.max_items() and plain_form(term) returns plain { return plain }
  term
}
