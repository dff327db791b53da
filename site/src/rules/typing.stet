// A grid as a parent types it: a line for each row, with commas between the words.
import unicode
import ./grid { Grid, first_repeat, max_columns, max_rows }
import ./word { Word, has_letter_or_digit }

const gap = "-"

pub type Mistake = no_words | too_many_rows(Int) | too_wide(row: Int, squares: Int) | repeated(Text)

pub fn Mistake.explanation(self) -> Text {
  match self {
    :no_words => "Type at least one word."
    :too_many_rows(rows) => "That's {rows} rows, and a board can have {max_rows}."
    :too_wide(row, squares) => "Row {row} has {squares} squares, and a row can have {max_columns}."
    :repeated(word) => "“{word}” is there twice. Each word has one place and one group."
  }
}

// A short row is filled out with gaps.
pub fn read_grid(text: Str) -> Grid fails Mistake {
  has_separators = text.has(',') or text.has('\t')
  rows = text.lines().map(line => read_row(line, has_separators)).filter(row => not row.is_empty())
  if rows.size > max_rows { fail Mistake.too_many_rows(rows.size) }
  if rows.find_where(row => row.size > max_columns) is some(index) {
    fail Mistake.too_wide(index + 1, rows[index].size)
  }

  columns = rows.map(row => row.size).max() else 0
  squares = rows.flat_map(row => row + List<Word?>.filled(columns - row.size, none))
  if squares.all(square => square is none) { fail Mistake.no_words }
  if first_repeat(squares) is some(word) { fail Mistake.repeated(word.text) }
  Grid { columns, squares }
}

pub fn write_grid(grid: Grid) -> Text {
  // Without any commas, "all done" would be read back as two squares.
  ending = if grid.columns == 1 { "," } else { "" }
  typed = grid.squares.map(square => square?.typed() else gap)
  typed.chunks(grid.columns).map(row => row.join(", ") + ending).join("\n")
}

// A row that comes from a spreadsheet has tabs, and a hurried typist uses only spaces.
fn read_row(line: Str, has_separators: Bool) -> List<Word?> {
  var cells = if has_separators { separated_cells(line) } else { spaced_cells(line) }
  while cells.last() == "" { _ = cells.pop() }

  cells.map(cell => if cell == gap { none } else { Word.parse(cell) })
}

// A comma in a spreadsheet's cell has to go, since `write_grid` couldn't write it.
fn separated_cells(line: Str) -> List<Text> {
  with_commas = if line.has('\t') { line.replace(",", " ").replace("\t", ",") } else { copy line }
  with_commas.split(',').map(cell => copy unicode.trim(cell))
}

fn spaced_cells(line: Str) -> List<Text> {
  var cells = List<Text>()
  for typed in unicode.words(line) {
    if edit cells.last() is some(before) and is_picture_for(before, typed) {
      before.add(" {typed}")
    } else {
      cells.push(typed)
    }
  }

  cells
}

fn is_picture_for(picture: Str, text: Str) -> Bool {
  has_letter_or_digit(text)
    and Word.parse(text) == Word { text }
    and Word.parse("{picture} {text}") == Word { text, picture }
}
