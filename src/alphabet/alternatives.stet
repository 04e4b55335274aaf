// Finds the places in a word where an alternative applies, and its conditions allow it.
part of alphabet

fn Cell.has_marks(self, marks: [Char]) -> Bool { marks.all(mark => @marks.has(mark)) }

fn Cell.has_form(self, form: Str) -> Bool { form.is_empty() or @form == form }

fn Cell.matches(self, wanted: Cell) -> Bool {
  @text == wanted.text and @has_form(wanted.form) and @has_marks(wanted.marks)
}

// What one of a rule's texts needs of a word's squares. Beside it go the text's `signs`, which are
// its outline if it names any. For `:marks`, they're those that follow the square.
type Trigger = cells(List<Cell>) | marks(List<Char>)

data Alternative {
  trigger: Trigger,
  squares: Spelling,
  conditions: Conditions = Conditions {},
  signs: Text = "",
}

// An alternative that begins with ignored marks. `squares` may follow a square that has them.
data Addition {
  marks: List<Char>,
  squares: Spelling,
  conditions: Conditions = Conditions {},
  signs: Text = "",
}

data Conditions {
  not_on: List<Condition> = [],
  not_before: List<Condition> = [],
  not_after: List<Condition> = [],
}

// One text of a condition, which matches `size` squares. An alphabet may have 12,000 of these and
// is read by every search, so its cells are packed. `squares` is as `lined` writes it, and lists
// none if the text is only marks. `marks` has each square's in turn, with a `gap` between, and
// `forms` has a line for each. `signs` is its whole outline, if it names any.
data Condition { size: Size, squares: Text, marks: Text, forms: Text = "", signs: Text = "" }

// This is invisible, so it's never among a cell's marks.
const gap = '\u{ad}'

// `squares` may take the place of the word's outline from some position up to `end`. An addition
// may follow them for `spare_marks`, which the last square of that place had.
data Choice { end: Size, squares: Spelling, spare_marks: List<Char> = [] }

// This alternative's choice at a position in the outline, which has `first` squares before it.
fn Alternative.choice(self, word: Reading, start: Size, first: Size) -> Choice? {
  rest = word.cells[first..]
  is_at_square = word.outline.squares.get(first)?.start == start
  match @trigger {
    :marks(marks) => @old_choice(marks, word, start, first)
    :cells(wanted) => {
      if wanted.is_empty() {
        if @signs.decode_char(0)?.0 != word.outline.chars[start] { return none }
      } else if not is_at_square or wanted.size > rest.size {
        return none
      }

      for i, cell in wanted {
        if not rest[i].matches(cell) { return none }
      }

      last = wanted.size - 1
      end = if @signs.is_empty() {
        word.outline.squares[first + last].end
      } else {
        try word.outline.end_of(@signs, start)
      }

      if not @conditions.allow(word, Place { start, end }) { return none }
      if wanted.is_empty() { return Choice { end, squares: @squares } }

      Choice { end, squares: @squares, spare_marks: without(rest[last].marks, wanted[last].marks) }
    }
  }
}

// An addition that applies to one square. If it names the signs after that, it takes their place.
data Offer { marks: List<Char>, squares: Spelling, signs: Place? }

fn Addition.offer(self, word: Reading, at: Size) -> Offer? {
  if not word.cells[at].has_marks(@marks) { return none }

  square = word.outline.squares[at]
  end = try word.outline.end_of(@signs, square.end)
  if not @conditions.allow(word, Place { start: square.start, end }) { return none }

  signs: Place? = if @signs.is_empty() { none } else { Place { start: square.end, end } }
  Offer { marks: @marks, squares: @squares, signs }
}

// Whether a rule may apply at a place.
fn Conditions.allow(self, word: Reading, place: Place) -> Bool {
  if self == Conditions {} { return true }

  // No whole square is next to a place that's inside one.
  outline = word.outline
  cells = if outline.is_inside_square(place.start) { word.cells[..0] } else { word.cells[..] }
  start = min(outline.squares_before(place.start), cells.size)
  end = min(outline.squares_before(place.end), cells.size)

  (before, on, after) = (lined(cells[..start]), lined(cells[start..end]), lined(cells[end..]))
  is_on = @not_on.any(it => {
    it.size == end - start
      and on.starts_with(it.squares)
      and it.fits(cells[start..end])
      and outline.end_of(it.signs, place.start) is some(at)
      and (it.size > 0 or at == place.end)
  })

  is_before = @not_before.any(it => {
    it.size <= cells.size - end
      and after.starts_with(it.squares)
      and it.fits(cells[end..])
      and outline.end_of(it.signs, place.end) is not none
  })

  is_after = @not_after.any(it => {
    it.size <= start
      and before.ends_with(it.squares)
      and it.fits(cells[start - it.size..])
      and outline.has_before(it.signs, place.start)
  })

  not (is_on or is_before or is_after)
}

// Whether the first of `cells` have the marks and the form that this text needs in each.
fn Condition.fits(self, cells: [Cell]) -> Bool {
  var at = 0
  for c in @marks.chars {
    if c == gap { at += 1 } else if not cells[at].marks.has(c) { return false }
  }

  if @forms.is_empty() { return true }

  at = 0
  for form in @forms.split('\n') {
    if not cells[at].has_form(form) { return false }
    at += 1
  }

  true
}

fn without(marks: [Char], taken: [Char]) -> List<Char> { marks.filter(mark => not taken.has(mark)) }
