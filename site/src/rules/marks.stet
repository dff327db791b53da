// The punctuation that parts two words, so that one square doesn't say both.
import unicode
import ./word { is_word }

pub type Mark = comma | period | semicolon | colon | question | exclamation | ellipsis

// A word has the `marks` that come between it and the word before it. Punctuation has none.
pub data Term { text: Text, marks: List<Mark> = [] }

pub fn with_marks(texts: [Text]) -> List<Term> {
  claim result.map(term => term.text) == texts

  var found = List<Term>(), between = ""
  for text in texts {
    if is_word(text) {
      found.push(Term { text, marks: marks_in(between) })
      between.clear()
    } else {
      found.push(Term { text })
      between.add(text)
    }
  }

  found
}

// The normal form makes "，" a comma, and "…" three periods.
fn marks_in(punctuation: Str) -> List<Mark> {
  unicode.nfkc(punctuation).replace("...", "…").chars.list().filter_map(c => mark_for(c))
}

// After the usual one come those of Spanish, Chinese and Japanese, Arabic, Urdu and Hindi.
table mark_for(c: Char) -> Mark? {
  ',' or '、' or '\u{60c}'        => :comma
  '.' or '。' or '\u{6d4}' or '।' => :period
  ';' or '\u{61b}'                => :semicolon
  ':'                             => :colon
  '?' or '¿' or '\u{61f}'         => :question
  '!' or '¡'                      => :exclamation
  '…' or '⋯'                      => :ellipsis
  else                            => none
}

expect marks_in("”, “") == [:comma] and marks_in("-’‘()") == []
expect marks_in("....") == [:ellipsis, :period] and marks_in("⁉") == [:exclamation, :question]
