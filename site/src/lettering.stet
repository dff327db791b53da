// Estimates the room that a word needs, so that the style sheet can fit it in its square without
// anything being measured. Widths are in tenths of an ordinary letter.
import unicode

// In its smallest type, a tile holds this many lines of this width.
const most_lines = 4
const least_width = 70

// Lines of this `width` hold the word without breaking it between letters, and it takes `lines`.
// It `is_packed` if a small tile has no room to end those lines at its spaces.
pub data Lettering { width: Int, lines: Int, letters: Int, is_packed: Bool = false }

pub fn Lettering.of(text: Str) -> Lettering {
  runs = text.words().map(run => width_of(run))
  width = max(runs.max() else 10, width_of(text).ceil_div(20) * 10)

  // Digits and symbols take room too, though a few of them don't make a word long.
  letters = max(text.chars.list().count(c => unicode.is_letter(c)), text.char_count().ceil_div(2))

  // Past 16 letters the type gets smaller, so a line holds more.
  is_packed = line_count(runs, least_width * max(letters, 16) / 16) > most_lines
  Lettering { width, lines: line_count(runs, width), letters, is_packed }
}

expect Lettering.of("potty") == Lettering { width: 50, lines: 1, letters: 5 }
expect Lettering.of("Mom's") == Lettering { width: 59, lines: 1, letters: 4 }
expect Lettering.of("go to the toilet") == Lettering { width: 80, lines: 3, letters: 13 }
expect Lettering.of("A WOMANLY MEMORIAL").is_packed
expect not Lettering.of("I need the bathroom").is_packed

// A run that doesn't fit starts a new line, and is broken only if it's too wide for that.
fn line_count(runs: [Int], width: Int) -> Int {
  var lines = 0, room = 0
  for run in runs {
    if run > room {
      lines += run.ceil_div(width)
      room = run.ceil_div(width) * width
    }

    room -= run + width_of(" ")
  }

  lines
}

fn width_of(text: Str) -> Int { text.chars.list().sum(c => char_width(c)) }

// Chinese, Japanese, Korean and emoji come after U+2E80.
table char_width(c: Char) -> Int {
  'M' or 'W'                => 15
  'm' or 'w'                => 14
  'A'..='Z'                 => 12
  '\u{2e80}'..='\u{10ffff}' => 16
  else                      => 10
}
