// Matches what has been said in a trial with the whole phrase, including the words that the board
// lacks, which the trial itself knows nothing of.
import ./phrases { Part }

// A word of the phrase, and the wrong words that were said on the way to it.
pub data Place { part: Part, strays: List<Int> = [], is_said: Bool = false }

// The squares that a place shows as said.
spec fn Place.spoken(self) -> [Int] {
  if @is_said and @part is :square(square) { @strays + [square] } else { @strays }
}

spec fn is_word_for_word(parts: [Part], said: [Int]) -> Bool {
  parts.size == said.size and every i, square in said { parts[i] == :square(square) }
}

// Whether each word was said in its turn, perhaps with wrong words in between.
spec fn is_said_in_order(parts: [Part], said: [Int]) -> Bool {
  // Each time that a word comes in the phrase, it has to be said again.
  claim if result {
    every square: Int {
      parts.count(part => part == :square(square)) <= said.count(word => word == square)
    }
  }

  wanted = parts.first() else return true
  word = said.first() else return false
  is_said_in_order(if wanted == :square(word) { parts[1..] } else { parts }, said[1..])
}

pub fn places(parts: [Part], said: [Int]) -> List<Place> {
  // Every word of the phrase is there, in order.
  claim result.size == parts.size and every i, part in parts { result[i].part == part }

  // A missing word is never shown as said.
  claim every place in result {
    if place.is_said { place.part is :square(_) }
  }

  // What's shown as said really was, in that order.
  claim any count in 0..=said.size { result.flat_map(place => place.spoken()) == said[..count] }

  // A phrase that was said word for word gets full credit.
  claim if is_word_for_word(parts, said) {
    every place in result { place.is_said }
  }

  claim result.all(place => place.is_said) == is_said_in_order(parts, said)

  var found = List<Place>(), at = 0
  for i, part in parts {
    invariant 0 <= at <= said.size and found.flat_map(place => place.spoken()) == said[..at]
    invariant if is_word_for_word(parts, said) {
      at == i and every place in found { place.is_said }
    }

    invariant is_said_in_order(parts, said)
      == (found.all(place => place.is_said) and is_said_in_order(parts[i..], said[at..]))

    proof strays_are_skipped(parts[i..], said[at..])
    var place = Place { part }
    if part is :square(square) {
      end = at + (said[at..].find(square) else said.size - at)
      place = Place { part, strays: said[at..end], is_said: end < said.size }
      at = if place.is_said { end + 1 } else { end }
    }

    found.push(place)
  }

  found
}

pub fn is_all_said(parts: [Part], said: [Int]) -> Bool {
  claim result == is_said_in_order(parts, said)

  // Nobody is told that a phrase was said if one of its words wasn't.
  claim if result {
    every part in parts { part is :square(square) and said.has(square) }
  }

  claim if is_word_for_word(parts, said) { result }

  places(parts, said).all(place => place.is_said)
}

proof fn strays_are_skipped(parts: [Part], said: [Int]) {
  require parts.size > 0
  claim is_said_in_order(parts, said)
    == (parts[0] is :square(square)
      and said.find(square) is some(at)
      and is_said_in_order(parts[1..], said[at + 1..]))

  if said.size > 0 { strays_are_skipped(parts, said[1..]) }
}

expect is_all_said([:square(1), :square(1)], [0, 1, 2, 1])
expect not is_all_said([:square(1), :square(1)], [1, 2])
expect not is_all_said([:square(1), :square(2)], [2, 1])
