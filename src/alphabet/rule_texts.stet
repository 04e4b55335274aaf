// A rule's texts, which are its `written` and its conditions. This file reads them, has the shapes
// that they're saved in, and matches them with a word's squares.
//
// There are three shapes. Alternatives and additions have had theirs since before there were signs,
// and saved alphabets still have to be read. Conditions are packed, for memory and speed. All three
// save an empty text or list for what a rule doesn't name, and only this file has to know that.
part of alphabet

// `signs` is none unless the text names any. Then it's the outline that a word has to have.
type ParsedText =
  | squares(cells: List<SavedCell>, signs: Text?)
  | only_signs(Text)
  | marks(marks: List<Char>, signs_after: Text?)  // any one square that has these ignored marks

fn Alphabet.parse_text(self, text: Str, field: Str) -> ParsedText {
  chars = visible_chars(text)
  first = chars.first() else fail BadRule { field, fault: :no_letters }

  // No square of a word begins with one of these, so the rule wouldn't do what it says.
  if not chars.all(c => @ignores(c)) and (@ignores(first) or joins_letter_before("{first}")) {
    fail BadRule { field, fault: :stray_mark }
  }

  Reading { cells, outline } = @read(text)
  signs: Text? = if outline.has_signs() { text_from(outline.chars) } else { none }
  marks = chars[..(chars.find_where(c => not (is_mark(c) and @ignores(c))) else chars.size)]
  if not marks.is_empty() { return :marks(copy marks, signs) }
  if cells.is_empty() {
    return :only_signs(signs else panic("a text with no squares or marks has signs"))
  }

  var saved = List<SavedCell>()
  saved.reserve(cells.size)
  for cell in take cells {
    saved.push(SavedCell.of(cell, outline.is_parted(saved.size)))
  }

  :squares(saved, signs)
}

fn ParsedText.spelling(self) -> Spelling {
  if self is :squares(cells, _) { cells.map(cell => cell.text) } else { [] }
}

fn text_from(chars: [Char]) -> Text { chars.map(c => "{c}").join("") }

fn unless_empty(text: Str) -> Str? {
  if text.is_empty() { none } else { text }
}

// A word that rules are matched with. Its Lines are made once, for all of their conditions.
type LinedWord { cells: List<Cell>, outline: Outline, lines: Lines }

fn LinedWord.new(take reading: Reading) -> LinedWord {
  Reading { cells, outline } = take reading
  LinedWord { lines: Lines.of(cells.map(cell => cell.square[..])), cells, outline }
}

// Squares with a line break on both sides of each. No square has one, so one such text is in
// another only by whole squares. `starts` has the place of each break.
type Lines { text: Text = "\n", starts: List<Size> = [0] }

fn Lines.of(squares: [Str]) -> Lines {
  var lines = Lines {}
  lines.starts.reserve(squares.size)
  for square in squares {
    lines.text.add(square)
    lines.starts.push(lines.text.size)
    lines.text.push('\n')
  }

  lines
}

// One thing that a text needs at one of a word's squares. `lines` is the text of the Lines that
// have to begin there, which compares many squares at once.
type Need = square(Str) | form(Str) | mark(Char) | lines(Str)

fn LinedWord.meets(self, at: Size, need: Need) -> Bool {
  match need {
    :square(square) => @cells[at].square == square
    :form(form) => @cells[at].form == form
    :mark(mark) => @cells[at].marks.has(mark)
    :lines(text) => @lines.text.bytes[@lines.starts[at]..].starts_with(text)
  }
}

// A text in any of its shapes. It takes `size` squares, and `all_needs` asks `is_met` about each
// thing that it needs, with the number of the square, counting from 0.
trait SavedText {
  size(self) -> Size
  all_needs(self, is_met: fn(Size, Need) -> Bool) -> Bool
}

// Whether a text matches the word's squares from `first` on. The caller looks for its signs.
fn LinedWord.has(self, text: any SavedText, first: Int) -> Bool {
  0 <= first <= @cells.size - text.size() and text.all_needs((at, need) => @meets(first + at, need))
}

// Adds a rule, in the shape that its `written` calls for. `squares` is its `also`.
fn Alphabet.save_rule(edit self, written: ParsedText, squares: Spelling, conditions: Conditions) {
  match written {
    :squares(cells, signs) => @alternatives.push_unique(Alternative {
      trigger: :cells(cells),
      squares,
      conditions,
      signs: signs else "",
    })
    :only_signs(signs) =>
      @alternatives.push_unique(Alternative { trigger: :cells([]), squares, conditions, signs })
    :marks(marks, signs) =>
      @additions.push_unique(Addition { marks, squares, conditions, signs: signs else "" })
  }
}

// A rule whose `squares` may replace what's written. Read `trigger` and `signs` by `written`.
data Alternative {
  trigger: Trigger,
  squares: Spelling,
  conditions: Conditions = Conditions {},
  signs: Text = "",
}

type Trigger = cells(List<SavedCell>) | marks(List<Char>)

// One square of a text. `form` is empty if any of that square's forms will do.
data SavedCell { text: Text, marks: List<Char>, form: Text = "" }

// A square's own text stands for all of its forms, unless signs part its letters.
fn SavedCell.of(take cell: Cell, is_parted: Bool) -> SavedCell {
  is_any_form = cell.form == cell.square and not is_parted
  Cell { square, form, marks } = take cell
  SavedCell { text: square, marks, form: if is_any_form { "" } else { form } }
}

// `old_marks` is for revisions.stet.
type Written = squares(WrittenSquares) | only_signs(Str) | old_marks([Char])

// It has at least one cell.
data WrittenSquares { cells: [SavedCell], signs: Str? }

fn Alternative.written(self) -> Written {
  match @trigger {
    :cells([]) => :only_signs(@signs)
    :cells(cells) => :squares(WrittenSquares { cells, signs: unless_empty(@signs) })
    :marks(marks) => :old_marks(marks)
  }
}

WrittenSquares is SavedText {
  fn size(self) -> Size { @cells.size }

  fn all_needs(self, is_met: fn(Size, Need) -> Bool) -> Bool {
    for at, cell in @cells {
      if not is_met(at, :square(cell.text)) { return false }
      if unless_empty(cell.form) is some(form) and not is_met(at, :form(form)) { return false }
      if not cell.marks.all(mark => is_met(at, :mark(mark))) { return false }
    }

    true
  }
}

// A rule that begins with ignored marks. Its `squares` may follow a square that has them.
data Addition {
  marks: List<Char>,
  squares: Spelling,
  conditions: Conditions = Conditions {},
  signs: Text = "",
}

fn Addition.signs_after(self) -> Str? { unless_empty(@signs) }

Addition is SavedText {
  fn size(self) -> Size { 1 }

  fn all_needs(self, is_met: fn(Size, Need) -> Bool) -> Bool {
    @marks.all(mark => is_met(0, :mark(mark)))
  }
}

data Conditions {
  not_on: List<Condition> = [],
  not_before: List<Condition> = [],
  not_after: List<Condition> = [],
}

// One text of a condition. An alphabet may have 12,000 of these and is read by every search, and as
// lists of cells they didn't fit in a request's memory. `squares` is the text of their Lines, and
// lists none if the text is only marks. `marks` has each square's in turn, with a `gap` between,
// and `forms` has a line for each. `signs` is the whole outline.
data Condition { size: Size, squares: Text, marks: Text, forms: Text = "", signs: Text = "" }

// This is invisible, so it's never among a cell's marks.
const gap = '\u{ad}'

fn Condition.of(text: ParsedText) -> Condition {
  match text {
    :squares(cells, signs) => Condition {
      size: cells.size,
      squares: Lines.of(cells.map(cell => cell.text[..])).text,
      marks: packed(cells.map(cell => text_from(cell.marks)), gap),
      forms: packed(cells.map(cell => cell.form), '\n'),
      signs: signs else "",
    }
    :only_signs(signs) => Condition { size: 0, squares: Lines {}.text, marks: "", signs }
    :marks(marks, signs_after) => Condition {
      size: 1,
      squares: Lines {}.text,
      marks: text_from(marks),
      signs: signs_after.map(signs => "{whole_square}{signs}") else "",
    }
  }
}

fn packed(texts: [Text], separator: Char) -> Text {
  last = texts.find_last_where(text => not text.is_empty()) else return ""
  texts[..=last].join("{separator}")
}

fn Condition.named_signs(self) -> Str? { unless_empty(@signs) }

Condition is SavedText {
  fn size(self) -> Size { @size }

  fn all_needs(self, is_met: fn(Size, Need) -> Bool) -> Bool {
    if not is_met(0, :lines(@squares)) { return false }

    var at = 0
    for c in @marks.chars {
      if c == gap { at += 1 } else if not is_met(at, :mark(c)) { return false }
    }

    at = 0
    for line in (unless_empty(@forms) else return true).split('\n') {
      if unless_empty(line) is some(form) and not is_met(at, :form(form)) { return false }
      at += 1
    }

    true
  }
}
