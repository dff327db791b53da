import ./grid { first_repeat }
import ./word { Word, has_letter_or_digit }

fn grid_of(words: [Str]) -> Grid {
  Grid { columns: words.size, squares: words.map(text => Word.parse(text)) }
}

fn parts_of(phrase: Str, words: [Str]) -> List<Part> {
  read_phrases(phrase, grid_of(words))[0].parts
}

test "words are found whatever their case and punctuation" {
  expect parts_of("“MORE,” i want!", ["I", "want", "🍪 more"])
    == [:square(2), :square(0), :square(1)]
}

test "a square with several words is used where it fits" {
  expect parts_of("all done", ["all", "done", "all done"]) == [:square(2)]
}

test "a long match is passed over if it would strand a word" {
  expect parts_of("I want more", ["I", "I want", "want more"]) == [:square(0), :square(2)]
}

test "a sign that's read aloud is a word, and a list's bullet isn't" {
  sign = each("&", "+", "=", "$", "%", "½", "❤", "❤️", "▶️", "👍🏽", "🇫🇷")
  bullet = each("", "-", "*", "•", "●", "▪", "\u{f0b7}")
  expect parts_of("{bullet} Mom {sign} Dad", ["Mom", "Dad"])
    == [:square(0), :missing(sign), :square(1)]
}

test "a square's picture may be copied with its word, or stand for it" {
  expect parts_of("more 🍪 cookie", ["more", "🍪 cookie"]) == [:square(0), :square(1)]
  expect parts_of("more ❓ ?", ["more", "❓ ?"]) == [:square(0), :square(1)]
  expect parts_of("more 🍪", ["more", "🍪 cookie"]) == [:square(0), :square(1)]
}

test "punctuation counts only if it has a square" {
  expect parts_of("what?!", ["what", "?"]) == [:square(0), :square(1)]
}

test "a square of several symbols is found, and other punctuation is still left out" {
  expect parts_of("I :)", ["I", ":)"]) == [:square(0), :square(1)]
  expect parts_of("(I): I", ["I", ":)"]) == [:square(0), :square(0)]
  expect parts_of("no!!! no!", ["no", "!!"]) == [:square(0), :square(1), :square(0)]
  expect parts_of("what?!?", ["what", "?", "?!"]) == [:square(0), :square(2), :square(1)]
}

test "a square is found even if the punctuation in it has a square too" {
  expect parts_of("I want Mr. Bean.", ["I", "want", "Mr. Bean", "."])
    == [:square(0), :square(1), :square(2), :square(3)]
  expect parts_of("what?", ["what?", "?"]) == [:square(0)]
  expect parts_of("go?❤️", ["go?❤️", "?❤️"]) == [:square(0)]
}

test "a word that isn't on the board is reported once, and the rest still count" {
  phrases = read_phrases("more Juice\njuice now", grid_of(["more"]))
  expect phrases.map(phrase => phrase.squares()) == [[0], []]
  expect missing_words(phrases) == ["Juice", "now"]
}

test "repeated lines add up, and blank ones are skipped" {
  phrases = read_phrases("More! x2\r\n\n  ...\ngo\nmore", grid_of(["more", "go"]))
  expect phrases.map(phrase => (phrase.text, phrase.times)) == [("More!", 3), ("go", 1)]
}

test "lines are the same phrase even if a missing word's case differs" {
  expect read_phrases("Juice\njuice x2", grid_of(["more"])).map(phrase => phrase.times) == [3]
}

test "any text can be pasted" (text: Text) {
  grid = grid_of(["a", "", "b c", "?"])
  for phrase in read_phrases(text, grid) {
    expect phrase.times >= 1 and phrase.squares().all(square => grid.has_word(square))
  }
}

// The board has "I", "want", "I want" and "want more", so "more" can only be said after "want".
type Spoken = i | want | more | juice
type Gap = space | comma | dash | quote
type FewTimes = Int where 1 <= it <= 3
type Typed = List<(Spoken, Bool, Gap)> where 1 <= it.size <= 6

table Gap.text(self) -> Str {
  :space => " "
  :comma => ", "
  :dash  => "-"
  :quote => "’ ‘"
}

test "pasted lines agree with a plain count of their words" (lines: List<(Typed, FewTimes)>) {
  var text = "", model = Map<Text, Int>()
  for (typed, times) in lines {
    for (word, is_shouted, gap) in typed {
      text.add("{if is_shouted { word.name.upper_ascii() } else { word.name }}{gap.text()}")
    }

    text.add(if times == 1 { "\n" } else { " x{times}\r\n" })

    // A plus joins the words of one square.
    plain = typed.map(word => "{word.0.name}{if word.2 == :comma { ", " } else { " " }}").join("")
    squares = plain.replace("want more", "WANT+MORE").replace("i want", "i+want")
    model.get_or_insert(squares.replace(",", "").trim().lower_ascii(), 0) += times
  }

  words = ["i", "want", "i want", "want more"]
  phrases = read_phrases(text, grid_of(words))
  expect phrases.map(phrase => phrase.times) == model.values()
  for index, said in model.keys() {
    read_back = phrases[index].parts.map(part => match part {
      :square(square) => words[square].replace(" ", "+")
      :missing(term) => term.lower_ascii()
    })

    unsaid = said.words().filter(word => word is "more" | "juice")
    expect read_back.join(" ") == said
    expect phrases[index].missing().map(term => term.lower_ascii()).join(" ") == unsaid.join(" ")
  }
}

table Piece | text: Str {
  go        | "go"
  on        | "On"
  space     | " "
  stop      | "."
  question  | "?"
  bracket   | ")"
  plus      | "+"
  heart     | "❤️"
  ban       | "🚫"
}

type Pieces = List<Piece> where 1 <= it.size <= 5
type Labels = List<Pieces> where it.size <= 10

fn joined(pieces: [Piece]) -> Text { pieces.map(piece => copy piece.text).join("") }

// Leaves out any label that's blank, or that the board has already.
fn grid_with(labels: [Pieces]) -> Grid {
  var squares: List<Word?> = [Word { text: "I" }]
  for label in labels {
    word = Word.parse(joined(label)) else continue
    if first_repeat(squares + [some(word)]) is none { squares.push(word) }
  }

  Grid { columns: squares.size, squares }
}

test "what's written on a square is said by that square, whatever the others have" (
  labels: Labels,
) {
  grid = grid_with(labels)
  for square in grid.filled() {
    word = grid.word(square)
    expect read_phrases(word.text, grid)[0].parts == [:square(square)]

    // A picture and a symbol together could be just what's written on another square.
    if has_letter_or_digit(word.text) {
      expect read_phrases(word.typed(), grid)[0].parts == [:square(square)]
    }
  }
}

test "a phrase's emoji and signs are each on a square that says it, or marked" (
  labels: Labels,
  line: Pieces,
) {
  grid = grid_with(labels)
  parts = read_phrases(joined(line), grid).flat_map(phrase => copy phrase.parts)

  // A picture may be on both sides of its word.
  shown = parts.map(part => match part {
    :square(square) => grid.word(square).typed() + grid.word(square).picture
    :missing(term) => copy term
  })

  for sign in [Piece.plus, Piece.heart, Piece.ban] {
    expect shown.join("").split_text(sign.text).size - 1 >= line.count(piece => piece == sign)
  }
}

// What may come between two words, and the marks in it that part them.
table Between | text: Str | marks: Str {
  space       | " "       | ""
  hyphen      | "-"       | ""
  quotes      | "” “"     | ""
  apostrophes | "’ ‘"     | ""
  comma       | ", "      | ","
  wide_comma  | "，"      | ","
  period      | "."       | "."
  semicolon   | "; "      | ";"
  colon       | " : "     | ":"
  question    | "?” "     | "?"
  exclamation | "!! "     | "!"
  both        | "?! "     | "?!"
  ellipsis    | "… "      | "…"
  dots        | "... "    | "…"
}

test "a square says its words just when each mark between them is written there on it" (
  written: (Between, Between),
  typed: (Between, Between),
  outside: (Between, Between),
) {
  label = "no{written.0.text}more{written.1.text}now"
  line = "{outside.0.text}No{typed.0.text}more{typed.1.text}now{outside.1.text}"
  is_whole = typed.0.marks.chars.all(mark => written.0.marks.chars.any(c => c == mark))
    and typed.1.marks.chars.all(mark => written.1.marks.chars.any(c => c == mark))

  expect read_phrases(line, grid_of(["no", "more", label]))[0].parts
    == if is_whole { [:square(2)] } else { [:square(0), :square(1), :missing("now")] }
}

test "every mark parts two words, unless their square has that very mark" {
  (written, typed) = (each(Between.all), each(Between.all))
  is_whole = typed.marks.chars.all(mark => written.marks.chars.any(c => c == mark))
  expect parts_of("no{typed.text}more", ["no{written.text}more"])
    == if is_whole { [:square(0)] } else { [:missing("no"), :missing("more")] }
}

test "a mark parts emoji and signs as it does words, even when it has a square itself" {
  expect parts_of("Mom, & Dad", ["Mom & Dad", "Mom", "Dad"])
    == [:square(1), :missing("&"), :square(2)]
  expect parts_of("+, +", ["+ +", "+"]) == [:square(1), :square(1)]
  expect parts_of("Mr., Bean", ["Mr. Bean", "."]) == [:missing("Mr"), :square(1), :missing("Bean")]
  expect parts_of("Mr. Mrs. Bean", ["Mr. & Mrs. Bean"]) == [:square(0)]
  expect parts_of("no, ¿qué?", ["no", "¿qué?", "¿"]) == [:square(0), :square(1)]
}

table Emoji | text: Str {
  cookie    | "🍪"
  thumb     | "👍"
  tan_thumb | "👍🏽"
}

// Each square has one of three words and perhaps a picture, or has an emoji as its whole text.
type Noun = cat | dog | fox
type Token = word(Noun) | emoji(Emoji)
type Tokens = List<(Token, Bool)> where 1 <= it.size <= 6

fn Token.text(self) -> Text {
  match self {
    :word(noun) => copy noun.name
    :emoji(emoji) => copy emoji.text
  }
}

// A token's Bool is whether a comma comes after it.
test "emoji are read as a plain model of the rules for pictures reads them" (
  pictures: (Emoji?, Emoji?, Emoji?),
  whole: Emoji?,
  line: Tokens,
) {
  on: List<Emoji?> = [pictures.0, pictures.1, pictures.2]
  var squares = Noun.all.map(noun => {
    some(Word { text: noun.name, picture: on[Int(noun)]?.text else "" })
  })

  if whole is some(emoji) { squares.push(Word { text: emoji.text }) }

  var expected = List<Part>()
  for at, (token, is_parted) in line {
    match token {
      :word(noun) => expected.push(:square(Int(noun)))
      :emoji(emoji) => {
        var beside = List<Token>()
        if at > 0 and not line[at - 1].1 { beside.push(line[at - 1].0) }
        if at + 1 < line.size and not is_parted { beside.push(line[at + 1].0) }
        if beside.any(other => other is :word(noun) and on[Int(noun)] == emoji) { continue }

        expected.push(
          if whole == emoji {
            :square(3)
          } else if on.count(picture => picture == emoji) == 1 and on.find(emoji) is some(square) {
            :square(square)
          } else {
            :missing(emoji.text)
          }
        )
      }
    }
  }

  text = line.map(((token, is_parted)) => "{token.text()}{if is_parted { "," } else { "" }}")
  expect read_phrases(text.join(" "), Grid { columns: squares.size, squares })[0].parts == expected
}

test "a picture joins its word however the word is spelled, on either side or both" {
  (before, after) = each(("🧸 ", ""), ("", " 🧸"), ("🧸", "🧸"))
  (label, word) = each(
    ("Mr. Bean", "Mr. Bean"),
    ("Mr. Bean", "mr bean"),
    ("Mom & Dad", "Mom & Dad"),
    ("Mom & Dad", "Mom Dad"),
    ("¡hola!", "¡hola!"),
    ("+", "+"),
  )

  expect parts_of("{before}{word}{after}", ["🧸 {label}", "🧸 teddy", "."]) == [:square(0)]
}

test "a picture stays with its word, even if a longer square could have that word" {
  board = ["👎 no", "➕ more", "no more", "more juice", "I ➕ more"]
  expect parts_of("no more ➕", board) == [:square(0), :square(1)]
  expect parts_of("👎 no more", board) == [:square(0), :square(1)]
  expect parts_of("➕ more juice", board) == [:square(1), :missing("juice")]
  expect parts_of("I ➕ more", board) == [:square(4)]
}

// Keyboards differ in whether they put a selector after an emoji, and it looks the same.
test "a picture is found with or without its selector" {
  (picture, typed) = (each("⚽", "⚽\u{fe0f}"), each("⚽", "⚽\u{fe0f}"))
  expect parts_of("{typed} go play {typed}", ["go", "{picture} play"])
    == [:square(1), :square(0), :square(1)]
  expect parts_of(typed, ["⚽ play", "⚽\u{fe0f} ball"]) == [:missing(typed)]
  expect parts_of(typed, ["{typed} play", picture]) == [:square(1)]
}

test "a bullet or a face made of punctuation isn't a picture" {
  expect parts_of("▶ go :(", ["go", "▶️ play", "😢 sad"]) == [:square(0)]
  expect parts_of("「go」", ["go", "「stop」"]) == [:square(0)]
}

test "any symbol that's the picture on just one square is said, even if it could be a bullet" {
  picture = each("▶", "◾", "■", "▲", "●", "◿", "→", "★", "⌚", "▶️", "‼️", "1️⃣", "🇫🇷", "👩‍🦽")
  board = ["music", "{picture} play"]
  expect parts_of("{picture} music", board) == [:square(1), :square(0)]
  expect parts_of("{picture} play music", board) == [:square(1), :square(0)]
  expect parts_of("music play {picture}", board) == [:square(0), :square(1)]
}

test "a bullet that was pasted onto several squares is still a bullet" {
  expect parts_of("● music", ["music", "● play", "● stop"]) == [:square(0)]
}
