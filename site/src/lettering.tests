fn tied(text: Str) -> Text {
  pieces(text).map(piece => if piece.is_tied { "[{piece.text}]" } else { copy piece.text }).join("")
}

test "a word's first and last three letters are tied, with their punctuation" {
  expect tied("my wheelchair") == "my [whe]elch[air]"
  expect tied("“grandmother's!”") == "[“gra]ndmoth[er's!”]"
  expect tied("toilet") == "[toi][let]"
}

test "a line may end at a dash only if that leaves three letters on each side" {
  expect tied("T-rex") == "[T-rex]"
  expect tied("merry-go-round") == "[merry-][go-r]o[und]"
  expect tied("homework-ok") == "[hom]ewor[k-ok]"
}

test "any text is drawn in full, and can be fitted" (text: Text) {
  expect pieces(text).map(piece => piece.text).join("") == text.words().list().join(" ")
  expect Lettering.of(text).width > 0
}
