fn key_of(text: Str) -> List<Text> { Word { text }.key() }

test "an emoji in front of a word becomes its picture" {
  expect Word.parse(" 🧃  apple   juice ") == Word { text: "apple juice", picture: "🧃" }
  expect Word.parse("👩‍🦽wheelchair") == Word { text: "wheelchair", picture: "👩‍🦽" }
  expect Word.parse("🧸") == Word { text: "🧸" }
  expect Word.parse("¿qué?") == Word { text: "¿qué?" }
  expect Word.parse("水 please") == Word { text: "水 please" }
  expect Word.parse(" \u{a0}") is none
}

test "case, punctuation and the shape of an apostrophe don't make a different word" {
  expect key_of("All-done!") == ["all", "done"]
  expect key_of("DON’T") == ["don't"]
  expect key_of("'more'") == ["more"]
  expect key_of("cafe\u{301}") == key_of("Café")
  expect key_of("we're") != key_of("were")
  expect key_of("?") == ["?"]
}

fn letters_of(text: Str) -> List<Char> {
  text.chars.list().filter(c => unicode.is_letter(c) or unicode.is_digit(c))
}

// What's proved of a phrase starts from its terms, so they mustn't lose anything.
test "splitting any text keeps each of its letters and digits, in order" (text: Text) {
  expect letters_of(terms(text).join(" ")) == letters_of(unicode.nfc(text))
}
