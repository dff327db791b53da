// Reads one pasted line, which may have a list's number before its phrase and a count after it, as
// in "1. more juice x5".
import unicode
import ./grid { Grid }
import ./word { Word }

pub const max_times = 999

// Gives what a line says, and how many times a day.
pub fn read_line(line: Str, grid: Grid) -> (Str, Int) {
  claim 1 <= result.1 <= max_times

  phrase_and_times(without_list_number(unicode.trim(line), grid))
}

// The number stays if the line begins with a square that has it, such as "1." or "1. Mai".
fn without_list_number(line: Str, grid: Grid) -> Str {
  (number, rest) = cut_list_number(line) else return line
  if rest.is_empty() { return line }

  for square in grid.squares {
    word = square else continue
    (written, _) = cut_list_number(word.text) else continue
    if written == number and Word { text: line }.key().starts_with(word.key()) { return line }
  }

  rest
}

// Gives a number such as "1." or "2)" that's at the start and stands apart, and the text after it.
fn cut_list_number(text: Str) -> (Str, Str)? {
  (digits, after_digits) = unicode.split_prefix_where(text, c => unicode.is_digit(c))
  if digits.is_empty() { return none }
  after_mark = after_digits.strip_prefix(".") else try after_digits.strip_prefix(")")
  rest = unicode.trim(after_mark)
  if not rest.is_empty() and rest.size == after_mark.size { return none }
  (text[..digits.size + 1], rest)
}

// A line that has no count is said once.
fn phrase_and_times(line: Str) -> (Str, Int) {
  claim 1 <= result.1 <= max_times

  counted = line.strip_suffix(".") else line
  read_bracketed_count(counted) else (read_bare_count(counted) else (line, 1))
}

// Reads a line such as "yes (x5)".
fn read_bracketed_count(line: Str) -> (Str, Int)? {
  (before, some(inside)) = (try line.strip_suffix(")")).cut_last('(') else return none
  said = unicode.trim(before)
  count = try Count.at_end_of(unicode.trim(inside))
  if said.is_empty() or not count.before.is_empty() { none } else { (said, count.times) }
}

// Reads a line such as "yes x5".
fn read_bare_count(line: Str) -> (Str, Int)? {
  count = try Count.at_end_of(line)
  said = unicode.trim(count.before)

  // An x needs a space before it, or "box 2" would be "bo" said twice.
  if count.sign == "×" or said.size < count.before.size { (said, count.times) } else { none }
}

// A sign and a number, such as "x5", and all the text that comes `before` them.
data Count { before: Str, sign: Str, times: Int }

fn Count.at_end_of(text: Str) -> Count? {
  before_number = unicode.split_suffix_where(text, c => c.is_digit()).0
  times = try text[before_number.size..].to_int()
  if not 1 <= times <= max_times { return none }

  for sign in ["x", "X", "×"] {
    before = unicode.trim(before_number).strip_suffix(sign) else continue
    return Count { before, sign, times }
  }

  none
}
