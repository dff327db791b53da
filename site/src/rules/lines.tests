// Phrases that are pasted as a list, with its numbers, bullets and counts.
import ./phrases { read_phrases }
import ./typing { read_grid }

const board = "I, want, 🍪 more, all done\n1, 2, 12, x2"

// Each phrase as its squares' words, with a missing one in brackets, and then its times a day.
fn read(lines: Str, words: Str = board) -> List<Text> {
  grid = read_grid(words) catch _ { panic("the board has a mistake") }
  read_phrases(lines, grid).map(phrase => {
    said = phrase.parts.map(part => match part {
      :square(square) => copy grid.word(square).text
      :missing(term) => "[{term}]"
    })

    "{said.join("|")} ×{phrase.times}"
  })
}

table Said  | text: Str {
  i         | "I"
  want      | "want"
  cookie    | "🍪"
  all_done  | "all done!"
  one       | "1"
  fraction  | "2.12"
  box       | "box"
  bracketed | "(more)"
}

table Bullet | text: Str {
  dot        | "•"
  arrowhead  | "➢"
  dart       | "➤"
  diamond    | "❖"
  tick       | "✓"
  box        | "☐"
  operator   | "∙"
  spot       | "⦁"
}

table Space | text: Str {
  plain     | " "
  tab       | "\t"
  wide      | "  \t"
  unbroken  | "\u{a0}"
}

table CountShape | before: Str | after: Str {
  bare           | " x"        | ""
  bracketed      | " (x"       | ")"
  tight          | "(×"        | ")"
  loose          | " ( X "     | " )"
  period         | " x"        | "."
  both           | " (x"       | ")."
}

type Marker = nothing | bullet(Bullet) | period(u8) | bracket(u8)
type Times = Int where 1 <= it <= 999
type Words = List<Said> where 1 <= it.size <= 4

data Item {
  is_indented: Bool,
  marker: Marker,
  space: Space,
  words: Words,
  count: (CountShape, Times)?,
}

fn Marker.text(self) -> Text {
  match self {
    :nothing => ""
    :bullet(bullet) => copy bullet.text
    :period(number) => "{number}."
    :bracket(number) => "{number})"
  }
}

test "however phrases are numbered, bulleted and counted, they're read as the plain ones are" (
  items: List<Item>,
) {
  var listed = "", plain = ""
  for item in items {
    phrase = item.words.map(word => copy word.text).join(" ")
    listed.add(
      "{if item.is_indented { "  " } else { "" }}{item.marker.text()}{item.space.text}{phrase}"
    )
    plain.add(phrase)
    if item.count is some((count, times)) {
      listed.add("{count.before}{times}{count.after}")
      plain.add(" x{times}")
    }

    listed.add("\r\n")
    plain.add("\n")
  }

  expect read(listed) == read(plain)
}

test "digits that aren't a list's number are still words" {
  expect read("2 more\n2.\n2.12 more\n2.more\n(2) I\nI 2. more\n• 1. more\n1. 2. want")
    == ["2|more ×2", "2 ×1", "2|12|more ×1", "2|I ×1", "I|2|more ×1", "1|more ×1", "2|want ×1"]
}

test "what follows a list's number is read as a line of its own would be" {
  expect read("1. x2\n2. ?\n١. I\n2) ➢ want") == ["x2 ×1", "I ×1", "want ×1"]
}

test "a number stays just when the line begins with a square that's written with it" {
  words = "1., 2), 3. Mai, 4.5\nmore, Mai, 3, 5"
  expect read("1. more\n2)\tmore\n3. MAI more (x2)", words)
    == ["1.|more ×1", "2)|more ×1", "3. Mai|more ×2"]
  expect read("1) more\n2. more\n3. more\n11. more\n3) Mai\n4. 5\n1) 3. Mai", words)
    == ["more ×4", "Mai ×1", "5 ×1", "3. Mai ×1"]
}

test "a bullet is said if it has a square, or is the picture on just one" {
  bullet = each(Bullet.all[1..]).text
  expect read("{bullet} go", "{bullet}, go") == ["{bullet}|go ×1"]
  expect read("{bullet} go\n{bullet} yes", "{bullet} yes, go") == ["yes|go ×1", "yes ×1"]
  expect read("{bullet} go", "{bullet} yes, {bullet} no, go") == ["go ×1"]
}

test "brackets or a period don't make a count of anything else" {
  ending = each(
    " (2)",
    " (box 2)",
    " (I x2)",
    " x2)",
    " (x2",
    " [x2]",
    " x2...",
    " x2!",
    " (x0)",
    " x1000.",
    " box 2.",
  )
  phrase = read("more{ending}")[0]
  expect phrase.starts_with("more|") and phrase.ends_with("×1")
  expect read("(x2)\nx2.") == ["x2 ×2"]
}

test "a line can say how often it's used" {
  expect phrase_and_times("more x5") == ("more", 5)
  expect phrase_and_times("more × 12") == ("more", 12)
  expect phrase_and_times("more×999") == ("more", 999)
  for line in ["box 2", "I am 5", "more x0", "more x1000", "more x99999999999999999999", "x5"] {
    expect phrase_and_times(line) == (line, 1)
  }
}

test "any kind of space may come before the x, and after it" {
  (space, sign) = (each(" ", "\t", "\u{a0}", "\u{202f}", "\u{3000}"), each("x", "X", "×"))
  expect phrase_and_times("more{space}{sign}5") == ("more", 5)
  expect phrase_and_times("more{space}{sign}{space}5") == ("more", 5)
}
