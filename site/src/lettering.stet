// Estimates the room that a word needs, so that the style sheet can fit it in its square without
// anything being measured. Widths are in tenths of an ordinary letter.
import unicode
import ./rules/word { is_word }

// In its smallest type, a tile holds this many lines of this width.
const most_lines = 4
const least_width = 70

// A break inside a word leaves this many letters on each side.
const least_letters = 3

// Lines of this `width` hold the word without breaking it between letters, and it takes `lines`.
// If a small tile's lines are too short for it even when it's broken, it has a `condensed_width`.
// It's then set in lines of that width, and narrowed to fit.
pub data Lettering { width: Int, lines: Int, letters: Int, condensed_width: Int? = none }

pub fn Lettering.of(text: Str) -> Lettering {
  runs = text.words().map(run => width_of(run))
  parts = text.words().list().flat_map(run => parts_of(run))
  unbreakable = parts.map(part => unbreakable_width(part)).max() else 10

  // What can't be broken gets a tenth to spare.
  width = max(runs.max() else 10, max(width_of(text).ceil_div(20) * 10, unbreakable * 11 / 10))

  // Digits and symbols take room too, though a few of them don't make a word long.
  letters = max(text.chars.list().count(c => unicode.is_letter(c)), text.char_count().ceil_div(2))

  // Past 16 letters the type gets smaller, so a line holds more.
  small_line = least_width * max(letters, 16) / 16
  broken = parts.map(part => widths_between_breaks(part))
  var needed = max(small_line, unbreakable)
  while line_count(broken, needed) > most_lines { needed += needed / 50 }

  Lettering {
    width,
    lines: line_count(runs.map(run => [run]), width),
    letters,
    condensed_width: if needed > small_line { needed } else { none },
  }
}

expect Lettering.of("potty") == Lettering { width: 55, lines: 1, letters: 5 }
expect Lettering.of("bathroom") == Lettering { width: 84, lines: 1, letters: 8 }
expect Lettering.of("go to the toilet") == Lettering { width: 80, lines: 3, letters: 13 }
expect Lettering.of("A WOMANLY MEMORIAL").condensed_width == 90
expect Lettering.of("WWWWW").condensed_width == 75
expect Lettering.of("I need the bathroom").condensed_width is none

// A line never ends inside a piece that `is_tied`.
pub data Piece { text: Text, is_tied: Bool = false }

// Cuts up a square's text, so that the browser breaks its words only where that leaves enough.
pub fn pieces(text: Str) -> List<Piece> {
  var found = List<Piece>()
  for run in text.words() {
    if not found.is_empty() { found.push(Piece { text: " " }) }
    for part in parts_of(run) { found.append(pieces_of(part)) }
  }

  found
}

fn pieces_of(part: [Text]) -> List<Piece> {
  // Without a dash, a short word is broken only if its font is so wide that it would be cut off.
  if part.size < 2 * least_letters {
    return [Piece { text: part.join(""), is_tied: part.any(letter => has_dash(letter)) }]
  }

  end = part.size - least_letters
  [
    Piece { text: part[..least_letters].join(""), is_tied: true },
    Piece { text: part[least_letters..end].join("") },
    Piece { text: part[end..].join(""), is_tied: true },
  ]
}

// A line may end at a dash that has enough letters on each side, so that starts a new part. A part
// is a list of letters, each with any punctuation that follows it.
fn parts_of(run: Str) -> List<List<Text>> {
  letters = letters_of(run)
  var parts = List<List<Text>>(), start = 0
  for end in 1..=letters.size - least_letters {
    if end - start >= least_letters and has_dash(letters[end - 1]) {
      parts.push(letters[start..end])
      start = end
    }
  }

  parts.push(letters[start..])
  parts
}

fn letters_of(run: Str) -> List<Text> {
  var letters = List<Text>(), letter = "", has_begun = false
  for grapheme in unicode.graphemes(run) {
    if is_word(grapheme) {
      if has_begun { letters.push(replace(edit letter, "")) }
      has_begun = true
    }

    letter.add(grapheme)
  }

  letters.push(letter)
  letters
}

fn has_dash(letter: Str) -> Bool { letter.chars.any(c => unicode.category(c).label == "Pd") }

// Five letters can't be broken, and a line that holds any five never has to end with too few.
fn unbreakable_width(part: [Text]) -> Int {
  count = min(part.size, 2 * least_letters - 1)
  List.filled_by(part.size - count + 1, at => width_of(part[at..at + count].join(""))).max() else 0
}

fn widths_between_breaks(part: [Text]) -> List<Int> {
  widths = part.map(letter => width_of(letter))
  if part.size < 2 * least_letters { return [widths.sum()] }

  end = part.size - least_letters
  [widths[..least_letters].sum()] + widths[least_letters..end] + [widths[end..].sum()]
}

// A run that doesn't fit starts a new line, and is broken only if it's too wide for that. Each is
// given as the widths between the places where it may be broken.
fn line_count(runs: [List<Int>], width: Int) -> Int {
  var lines = 0, room = 0
  for run in runs {
    if run.sum() > room { room = 0 }
    for unbroken in run {
      if unbroken > room { (lines, room) = (lines + 1, width) }
      room -= unbroken
    }

    room -= width_of(" ")
  }

  lines
}

fn width_of(text: Str) -> Int { text.chars.list().sum(c => char_width(c)) }

// The capitals are Latin, Greek and Cyrillic. Chinese, Japanese, Korean and emoji come after
// U+2E80.
table char_width(c: Char) -> Int {
  'M' or 'W' or 'Ж' or 'Ш' or 'Щ' or 'Ю' => 15
  'm' or 'w' or 'ж' or 'ш' or 'щ' or 'ю' => 14
  'A'..='Z' or 'À'..='Þ' or 'Α'..='Ω' or 'А'..='Я' => 12
  '\u{2e80}'..='\u{10ffff}'              => 16
  else                                   => 10
}
