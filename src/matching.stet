// Decides which spellings a search finds. Everything here is in squares, and a position counts them
// from 1 in reading order.
import json { Json }
import ./alphabet { Spelling, Square }

// The word that's already in the grid, and which of its squares is to be crossed. `position` is
// where that square has to be in the word that's found, or none if it may be anywhere.
pub data Crossing { word: Spelling, at: Int, position: Int? = none } where 1 <= at <= word.size

// A range that includes both of its ends. A single length is a range whose ends are the same.
pub data Lengths { shortest: Int, longest: Int }

pub fn Lengths.only(length: Int) -> Lengths { Lengths { shortest: length, longest: length } }

pub Lengths is Shown, FromText {
  misfit = "has to be an integer, or a range from shorter to longer, such as 4..7"

  fn text(self) -> Text {
    if @shortest == @longest { "{@shortest}" } else { "{@shortest}..{@longest}" }
  }

  fn read(text: Str) -> Lengths? {
    (first, rest) = text.cut_text("..")
    last = rest else return Lengths.only(try text.to_int())

    // An end may be too large for an Int. No spelling is that long, so the largest Size finds the
    // same, but it takes the digits to say which end is greater.
    if first.pad_start(last.size, '0') > last.pad_start(first.size, '0') { return none }
    Lengths {
      shortest: try first.bytes.parse_size_clamped(),
      longest: try last.bytes.parse_size_clamped(),
    }
  }
}

// One spelling has to meet every condition that's given.
pub data Query {
  lengths: Lengths? = none,
  pattern: List<Square?>? = none,
  anagram: Spelling? = none,
  crossing: Crossing? = none,
}

// The only length that its anagram or its pattern leaves a match, if it has either.
pub fn Query.implied_length(self) -> Int? { @anagram?.size else @pattern?.size }

// `crosses_at` is the positions at which this spelling can cross, and is empty in other searches.
pub data Match is Json { squares: Spelling, length: Int, crosses_at: List<Int> }

spec fn has_known_squares(squares: [Square], pattern: [Square?]) -> Bool {
  squares.size == pattern.size and every i in 0..pattern.size {
    if pattern[i] is some(known) { squares[i] == known }
  }
}

spec fn crosses(squares: [Square], position: Int, crossing: Crossing) -> Bool {
  1 <= position <= squares.size
    and squares[position - 1] == crossing.word[crossing.at - 1]
    and (crossing.position is none or crossing.position == position)
}

spec fn is_wanted(squares: [Square], query: Query) -> Bool {
  (if query.lengths is some(range) { range.shortest <= squares.size <= range.longest })
    and (if query.pattern is some(pattern) { has_known_squares(squares, pattern) })
    and (if query.anagram is some(letters) { is_permutation(squares, letters) })
    and (if query.crossing is some(crossing) {
      any position in 1..=squares.size { crosses(squares, position, crossing) }
    })
}

fn fits(squares: [Square], pattern: [Square?]) -> Bool {
  claim result == has_known_squares(squares, pattern)

  if squares.size != pattern.size { return false }
  for i, wanted in pattern {
    if wanted is some(known) and squares[i] != known { return false }
  }

  true
}

fn is_anagram(squares: [Square], letters: [Square]) -> Bool {
  claim result == is_permutation(squares, letters)

  squares.sorted() == letters.sorted()
}

fn Crossing.positions_in(self, squares: [Square]) -> List<Int> {
  claim every position in result { crosses(squares, position, self) }
  claim every position in 1..=squares.size {
    if crosses(squares, position, self) { result.has(position) }
  }

  shared = @word[@at - 1]
  var positions = List<Int>()
  for i, square in squares {
    if square == shared and (@position else i + 1) == i + 1 { positions.push(i + 1) }
  }

  positions
}

fn Query.wants(self, squares: [Square]) -> Bool {
  claim result == is_wanted(squares, self)

  if @lengths is some(range) and not (range.shortest <= squares.size <= range.longest) {
    return false
  }

  if @pattern is some(pattern) and not fits(squares, pattern) { return false }
  if @anagram is some(letters) and not is_anagram(squares, letters) { return false }
  if @crossing is some(crossing) and crossing.positions_in(squares).is_empty() { return false }
  true
}

fn Query.try_spelling(self, squares: [Square]) -> Match? {
  claim (result is not none) == is_wanted(squares, self)
  claim if result is some(found) { found.squares == squares and found.length == squares.size }

  if not @wants(squares) { return none }

  crosses_at: List<Int> = if @crossing is some(crossing) {
    crossing.positions_in(squares)
  } else {
    []
  }

  Match { squares, length: squares.size, crosses_at }
}

// Returns those of one entry's spellings that the query finds.
pub fn Query.matches(self, spellings: [Spelling]) -> List<Match> {
  // It finds every spelling that's wanted, and no other.
  claim every found in result {
    spellings.has(found.squares) and is_wanted(found.squares, self)
  }

  claim every squares in spellings {
    if is_wanted(squares, self) {
      any found in result { found.squares == squares }
    }
  }

  claim every found in result { found.length == found.squares.size }

  // A setter who writes in both words never has to put two things in one square.
  claim if @crossing is some(crossing) {
    every found in result {
      not found.crosses_at.is_empty() and every position in found.crosses_at {
        1 <= position <= found.squares.size
          and found.squares[position - 1] == crossing.word[crossing.at - 1]
      }
    }
  }

  // Nor is a position left out, or offered when another was asked for.
  claim if @crossing is some(crossing) {
    every found in result {
      every position in 1..=found.squares.size {
        found.crosses_at.has(position) == crosses(found.squares, position, crossing)
      }
    }
  }

  spellings.filter_map(squares => @try_spelling(squares))
}

spec fn Query.with_only(self, length: Int) -> Query {
  Query { ..self, lengths: Lengths.only(length) }
}

// A range wants whatever a search for any one of its lengths does, and nothing else.
pub proof fn a_range_is_its_lengths(query: Query, squares: [Square]) {
  claim if query.lengths is some(range) {
    is_wanted(squares, query) == any length in range.shortest..=range.longest {
      is_wanted(squares, query.with_only(length))
    }
  }

  claim every length: Int {
    if is_wanted(squares, query.with_only(length)) { squares.size == length }
  }
}

// The length at which a range lists an entry, or none if it doesn't find it.
pub fn Query.longest_match(self, spellings: [Spelling]) -> Int? {
  claim if result is some(length) {
    any squares in spellings { squares.size == length and is_wanted(squares, self) }
  }

  claim every squares in spellings {
    if is_wanted(squares, self) { result is some(length) and squares.size <= length }
  }

  var longest: Int? = none
  for squares in spellings {
    if longest is some(length) and squares.size <= length { continue }
    if @wants(squares) { longest = squares.size }
  }

  longest
}
