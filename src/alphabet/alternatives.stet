// Finds the places in a word where an alternative applies, and its conditions allow it.
part of alphabet

// One way to spell the word's outline from some position up to `end`: the squares that are `kept`
// as they're written, and then a rule's `also`. An addition may follow them for `spare_marks`,
// which the last square of that place had.
data Choice { end: Size, kept: Spelling = [], also: [Square] = [], spare_marks: List<Char> = [] }

// The choices at each position in the word's outline, in the order of their rules.
fn Alphabet.choices(self, word: LinedWord) -> List<List<Choice>> {
  outline = word.outline
  var choices = List.filled(outline.chars.size, List<Choice>())
  for rule in @alternatives {
    match rule.written() {
      :squares(written) => for first, square in outline.squares {
        if rule.choice_of_squares(written, word, first) is some(it) {
          choices[square.start].push(it)
        }
      }
      :only_signs(signs) => for start in 0..outline.chars.size {
        if rule.choice_of_signs(signs, word, start) is some(it) { choices[start].push(it) }
      }
      :old_marks(marks) => rule.add_old_choices(marks, word, edit choices)
    }
  }

  choices
}

// The choice that begins at a square, which has `first` before it.
fn Alternative.choice_of_squares(
  self,
  written: WrittenSquares,
  word: LinedWord,
  first: Size,
) -> Choice? {
  if not word.has(written, first) { return none }

  (start, last) = (word.outline.squares[first].start, written.size() - 1)
  end = match written.signs {
    some(signs) => try word.outline.end_of(signs, start)
    none => word.outline.squares[first + last].end
  }

  if not @conditions.allow(word, Place { start, end }) { return none }

  spare_marks = without(word.cells[first + last].marks, written.cells[last].marks)
  Choice { end, also: @squares, spare_marks }
}

fn Alternative.choice_of_signs(self, signs: Str, word: LinedWord, start: Size) -> Choice? {
  // `end_of` would look past a mark, but the place has to begin just here.
  if signs.decode_char(0)?.0 != word.outline.chars[start] { return none }

  end = try word.outline.end_of(signs, start)
  if not @conditions.allow(word, Place { start, end }) { return none }
  Choice { end, also: @squares }
}

fn without(marks: [Char], taken: [Char]) -> List<Char> { marks.filter(mark => not taken.has(mark)) }

// An addition that applies to one square. If it names the signs after that, it takes their place.
data Offer { marks: List<Char>, squares: Spelling, signs: Place? }

fn Addition.offer(self, word: LinedWord, at: Size) -> Offer? {
  if not word.has(self, at) { return none }

  square = word.outline.squares[at]
  signs: Place? = match @signs_after() {
    some(named) => Place { start: square.end, end: try word.outline.end_of(named, square.end) }
    none => none
  }

  place = Place { start: square.start, end: signs?.end else square.end }
  if not @conditions.allow(word, place) { return none }
  Offer { marks: @marks, squares: @squares, signs }
}

// Whether a rule may apply at a place.
fn Conditions.allow(self, word: LinedWord, place: Place) -> Bool {
  if self == Conditions {} { return true }

  around = Surroundings(word, place)
  is_stopped = @not_on.any(text => around.lies(:on, text))
    or @not_before.any(text => around.lies(:before, text))
    or @not_after.any(text => around.lies(:after, text))
  not is_stopped
}

// A place in a word. It has `size` squares, and there are `first` before it.
type Surroundings {
  word: read LinedWord,
  place: Place,
  first: Size,
  size: Int,
  is_inside_square: Bool,
}

fn Surroundings.new(word: LinedWord, place: Place) -> Surroundings {
  first = word.outline.squares_before(place.start)
  Surroundings {
    word,
    place,
    first,
    size: word.outline.squares_before(place.end) - first,
    is_inside_square: word.outline.is_inside_square(place.start),
  }
}

type Side = on | before | after

// Whether the place lies on this text, or just before or after it.
fn Surroundings.lies(self, side: Side, text: Condition) -> Bool {
  // No whole square is next to a place that's inside one.
  if @is_inside_square and text.size > 0 { return false }

  first = match side {
    :on => if text.size == @size { @first } else { return false }
    :before => @first + @size
    :after => @first - text.size
  }

  if not @word.has(text, first) { return false }

  signs = text.named_signs() else return true
  outline = @word.outline
  match side {
    // A text may go on past the place's squares, but with no squares it has to end with the place.
    :on => outline.end_of(signs, @place.start) is some(end) and (@size > 0 or end == @place.end)
    :before => outline.end_of(signs, @place.end) is not none
    :after => outline.has_before(signs, @place.start)
  }
}
