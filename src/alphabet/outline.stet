// Where a word's squares and signs are, in reading order. A sign is an ignored character that isn't
// a mark, such as a digit, a space or a hyphen. It takes no square, but a rule may name it.
import unicode

// A stretch of an outline.
pub data Place { start: Size, end: Size }

// These are invisible, so they're never in a word that's been read.
pub const whole_square = '\u{2060}'
const letter_of_square = '\u{2061}'

// `chars` has each sign with the marks that are on it, and `whole_square` for each square. But a
// square that has signs between its letters, like the IJ of ski-jas, has `letter_of_square` for
// each of those, and they're in `letters` with their positions.
pub type Outline {
  pub readonly chars: List<Char> = [],
  pub readonly squares: List<Place> = [],
  letters: List<(Size, Text)> = [],
}

pub fn Outline.new() -> Outline { Outline {} }

pub fn Outline.add_signs(edit self, signs: [Char]) { @chars.extend(signs) }

pub fn Outline.add_whole_square(edit self) {
  start = @chars.size
  @chars.push(whole_square)
  @squares.push(Place { start, end: @chars.size })
}

// `signs` has those that come between each of `letters` and the next.
pub fn Outline.add_parted_square(edit self, letters: [Text], signs: [List<Char>]) {
  start = @chars.size
  for i, letter in letters {
    if i > 0 { @add_signs(signs[i - 1]) }
    @letters.push((@chars.size, letter))
    @chars.push(letter_of_square)
  }

  @squares.push(Place { start, end: @chars.size })
}

pub fn Outline.has_signs(self) -> Bool { @chars.size > @squares.size }

// Whether there are signs between the letters of the nth square, counting from 0.
pub fn Outline.is_parted(self, n: Size) -> Bool { @chars[@squares[n].start] == letter_of_square }

// How many squares begin before a position.
pub fn Outline.squares_before(self, at: Size) -> Size {
  @squares.partition_point(square => square.start < at)
}

// Whether a position is between the letters of a square.
pub fn Outline.is_inside_square(self, at: Size) -> Bool {
  @squares.get(@squares_before(at) - 1) is some(square) and at < square.end
}

// The letters in part of a square.
pub fn Outline.letters_in(self, part: Place) -> Text {
  @letters
    .filter_map(((at, letter)) => if part.start <= at < part.end { letter } else { none })
    .join("")
}

// If the outline goes on from `start` with the characters of `wanted`, returns where they end,
// which is after the marks on the last.
pub fn Outline.end_of(self, wanted: Str, start: Size) -> Size? {
  var at = start
  for c in wanted.chars { at = Size((try @find_next(c, at, 1)) + 1) }
  while @chars.get(at) is some(c) and is_mark(c) { at += 1 }
  at
}

// Whether the characters of `wanted` come just before `end`.
pub fn Outline.has_before(self, wanted: Str, end: Size) -> Bool {
  var at: Int = end
  for c in reverse wanted.char_list() { at = @find_next(c, at - 1, -1) else return false }
  true
}

// Where `wanted` is, if it's the first thing that can be seen from here on in one direction.
fn Outline.find_next(self, wanted: Char, from: Int, step: Int) -> Int? {
  var at = from
  loop {
    c = try @chars.get(at)
    if c == wanted { return at }
    if not is_passed_over(c) { return none }
    at += step
  }
}

// Only marks and invisible characters may come between those that a rule names.
pub fn is_passed_over(c: Char) -> Bool {
  is_mark(c) or unicode.category(c) is :control | :line_separator | :paragraph_separator
}

pub fn is_mark(c: Char) -> Bool {
  unicode.category(c) is :nonspacing_mark | :spacing_mark | :enclosing_mark
}
