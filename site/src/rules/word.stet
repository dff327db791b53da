// A word on the board, and how it's recognized in a phrase.
import unicode
import ./marks { Term, with_marks }

// `text` may be several words that are said together, such as "all done". `picture` is an emoji,
// or is empty.
pub data Word { text: Text, picture: Text = "" }

// Reads what a parent typed for one square, such as "🧃 drink". A blank square has no word.
pub fn Word.parse(typed: Str) -> Word? {
  text = unicode.words(typed).join(" ")
  if text.is_empty() { return none }

  first = unicode.first_graphemes(text, 1)
  rest = text[first.size..].trim()
  if can_be_a_picture(first) and not rest.is_empty() { return Word { text: rest, picture: first } }
  Word { text }
}

pub fn Word.typed(self) -> Text {
  if @picture.is_empty() { @text } else { "{@picture} {@text}" }
}

// Two words with the same key are the same word. Punctuation only counts in a word that has
// nothing else, so "Help!" is "help", while "?" can still have a square of its own.
pub fn Word.key(self) -> List<Text> {
  all = terms(@text).map(term => unicode.lower(term))
  if all.any(term => has_letter_or_digit(term)) {
    all.filter(term => has_letter_or_digit(term))
  } else {
    all
  }
}

// The ways that a phrase may copy this word: with its symbols or as its key, and with its picture
// on either side, both or neither. Each has the marks that are written between its words.
pub fn Word.copies(self) -> List<List<Term>> {
  written = terms(@text)
  unsigned = written.filter(term => has_letter_or_digit(term) or not is_word(term))
  var sides: List<List<Text>> = [[]], copies = List<List<Term>>()
  if not @picture.is_empty() { sides.push([@picture]) }
  for before in sides {
    for after in sides {
      copies.push(between(before, written, after))
      if has_letter_or_digit(@text) {
        copies.push(between(before, unsigned, after).filter(term => is_word(term.text)))
      }
    }
  }

  copies
}

fn between(before: [Text], middle: [Text], after: [Text]) -> List<Term> {
  with_marks(before + middle + after)
}

// Leaves out a term's case, and the unseen selector that only some keyboards put after an emoji.
// That stays if it's all that tells the emoji from a bullet.
pub fn plain_form(term: Str) -> Text {
  lower = unicode.lower(term)
  if not lower.contains("\u{fe0f}") { return lower }
  bare = lower.replace("\u{fe0f}", "")
  if is_word(bare) { bare } else { lower }
}

// Splits text into words and single symbols. An apostrophe inside a word is part of it,
// since "we're" and "were" are different words.
pub fn terms(text: Str) -> List<Text> {
  plain = unicode.nfc(text).replace("’", "'")
  var found = List<Text>(), word = ""
  for grapheme in unicode.graphemes("{plain} ") {
    if has_letter_or_digit(grapheme) or (grapheme == "'" and not word.is_empty()) {
      word.add(grapheme)
      continue
    }

    if not word.is_empty() { found.push(unicode.trim_where(word, c => c == '\'')) }
    word.clear()
    if not unicode.trim(grapheme).is_empty() { found.push(grapheme) }
  }

  found
}

pub fn has_letter_or_digit(term: Str) -> Bool {
  term.chars.any(c => unicode.is_letter(c) or unicode.is_digit(c))
}

// Whether leaving a term out of a phrase would change what it says, as with "not", "🚫" or "&".
pub fn is_word(term: Str) -> Bool { has_letter_or_digit(term) or term.chars.any(c => is_sign(c)) }

fn is_sign(c: Char) -> Bool {
  if c is '&' | '%' | '@' | '#' | '\u{fe0f}' { return true }

  // A bullet is left out, unless a selector makes it an emoji.
  if is_bullet(c) { return false }

  // These are symbols, numbers such as "½", and any emoji that's newer than the tables.
  unicode.category(c).label is "So" | "Sm" | "Sc" | "No" | "Nl" | "Cn"
}

// The symbols that are taken for a pasted list's bullets. Others, such as "•", are punctuation.
pub fn is_bullet(c: Char) -> Bool { c is '■'..='◿' | '➢' | '➤' | '❖' | '✓' | '☐' | '∙' | '⦁' }

// Symbols begin at the arrows, and one before that is an emoji only if a selector follows it.
fn can_be_a_picture(grapheme: Str) -> Bool {
  grapheme.contains("\u{fe0f}") or (not has_letter_or_digit(grapheme) and grapheme >= "←")
}
