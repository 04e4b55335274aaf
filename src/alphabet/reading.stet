// Reads text into squares.
//
// Text is decomposed (NFD), the characters that the alphabet ignores are set aside, and the rest is
// split into letters, each with the marks that still count. Then the letters are grouped into
// squares. Unicode keeps text in reading order in every script, so nothing here knows of direction.
part of alphabet

fn Alphabet.ignores(self, c: Char) -> Bool {
  if @lists(c) { return true }
  @ignores_case and [capital(c), unicode.fold_char(c)].any(other => other != c and @lists(other))
}

fn Alphabet.lists(self, c: Char) -> Bool { @ignored.any(range => range.first <= c <= range.last) }

// One character for one, so that ignoring case never changes a length. The only mark that has a
// capital, the Greek iota subscript, stays a mark.
fn capital(c: Char) -> Char {
  if unicode.is_letter(c) { unicode.upper_char(unicode.fold_char(c)) } else { c }
}

fn Alphabet.cased(self, c: Char) -> Char {
  if @ignores_case { capital(c) } else { c }
}

// Invisible characters, such as direction marks, come along when text is pasted.
fn visible_chars(text: Str) -> List<Char> {
  unicode.nfd(text).char_list().filter(c => not unicode.is_default_ignorable(c))
}

// The marks on a modifier letter, such as the Arabic tatweel, belong to the letter before it.
fn has_own_marks(c: Char) -> Bool {
  unicode.is_letter(c) and unicode.category(c) is not :modifier_letter
}

// What an ignored character is to the word. A mark on a sign is on the letter before it too. But an
// ignored letter takes its marks with it, so those count only as signs.
table Role     | is_on_letter: Bool | is_in_outline: Bool {
  mark         | true               | false
  sign         | false              | true
  mark_on_sign | true               | true
}

// `at` is the size of what was kept before it.
data Ignored { char: Char, role: Role, at: Size }

// A text in NFD, with what the alphabet ignores set aside.
data Sifted { kept: Text = "", ignored: List<Ignored> = [] }

// What a mark would be on, if it came next.
type Base = letter | sign | ignored_letter

fn Alphabet.sift(self, text: Str) -> Sifted {
  var sifted = Sifted {}, base = Base.letter
  for c in visible_chars(text) {
    if not @ignores(c) and not (base is :ignored_letter and is_mark(c)) {
      sifted.kept.push_char(@cased(c))
      if base is not :letter and not is_mark(c) { base = :letter }
      continue
    }

    role: Role = match base {
      :letter if is_mark(c) => :mark
      :sign if is_mark(c) => :mark_on_sign
      else => :sign
    }

    sifted.set_aside(@cased(c), role)
    if role is :sign and base is not :ignored_letter {
      base = if has_own_marks(c) { :ignored_letter } else { :sign }
    }
  }

  sifted
}

fn Sifted.set_aside(edit self, char: Char, role: Role) {
  @ignored.push(Ignored { char, role, at: @kept.size })
}

// `text` has the marks that count, and `marks` the ignored ones.
data Letter { text: Text, marks: List<Char> = [], signs_after: List<Char> = [] }

data Letters { signs_before: List<Char>, all: List<Letter> }

fn Alphabet.letters(self, text: Str) -> Letters {
  Sifted { kept, ignored } = if @sifts_the_old_way() { @old_sift(text) } else { @sift(text) }
  var next = ignored.partition_point(it => it.at == 0)
  signs_before =
    ignored[..next].filter_map(it => if it.role.is_in_outline { it.char } else { none })

  var all = List<Letter>(), end = 0
  for grapheme in unicode.graphemes(kept) {
    end += grapheme.size
    var letter = Letter { text: unicode.nfc(grapheme) }
    while ignored.get(next) is some(it) and it.at <= end {
      if it.role.is_on_letter { letter.marks.push(it.char) }
      if it.role.is_in_outline { letter.signs_after.push(it.char) }
      next += 1
    }

    all.push(letter)
  }

  Letters { signs_before, all }
}

fn joined(letters: [Letter]) -> Text { letters.map(letter => letter.text).join("") }

// One of a word's squares, with the letters that filled it and the ignored marks that are on them.
data Cell { square: Square, form: Text, marks: List<Char> }

// A word as it's written, with one cell for each square.
data Reading { cells: List<Cell>, outline: Outline }

fn Alphabet.read(self, word: Str) -> Reading {
  Letters { signs_before, all } = @letters(word)
  var cells = List<Cell>(), outline = Outline(), at = 0
  outline.add_signs(signs_before)
  while at < all.size {
    (square, size) = @first_square(all[at..])
    letters = all[at..at + size]
    if letters[..size - 1].all(letter => letter.signs_after.all(is_passed_over)) {
      outline.add_whole_square()
    } else {
      outline.add_parted_square(letters.map(it => it.text), letters.map(it => it.signs_after))
    }

    outline.add_signs(letters[size - 1].signs_after)
    cells.push(Cell { square, form: joined(letters), marks: letters.flat_map(it => it.marks) })
    at += size
  }

  Reading { cells, outline }
}

// A form of one letter, in NFD, to which a word may add marks. In the grid they go on `shown`,
// which is its square, or that square's first form of one letter if the square has several.
data Stem { letter: Text, shown: Text }

// Returns the square that `letters` begin with, and how many of them it takes. The longest form
// wins.
fn Alphabet.first_square(self, letters: [Letter]) -> (Square, Size) {
  require not letters.is_empty()
  claim 1 <= result.1 <= letters.size

  longest = min(@longest_form, letters.size)
  if longest > 1 {
    var form = joined(letters[..longest])
    for size in reverse 2..longest + 1 {
      if @forms.get(form) is some(square) { return (square, size) }
      form.truncate(form.size - letters[size - 1].text.size)
    }
  }

  (@square_of(letters[0].text), 1)
}

// Letters that share a square still do when they carry the same marks, as a final and an ordinary
// kaf do with a sheva.
fn Alphabet.square_of(self, letter: Str) -> Square {
  if @forms.get(letter) is some(square) { return square }

  decomposed = unicode.nfd(letter)
  if @split_stem(decomposed) is some((shown, marks)) { return @with_marks(shown, marks) }

  (base, size) = decomposed.decode_char(0) else panic("a letter isn't empty")
  if @forms.get("{base}") is some(shared) and shared.char_count() == 1 {
    return @with_marks(shared, decomposed[size..])
  }

  letter
}

// Some or all of the marks may make `letter` into a form of another square.
fn Alphabet.with_marks(self, letter: Str, marks: Str) -> Square {
  var marked = unicode.nfc("{letter}{marks}"), spare_bytes = marks.size
  while not @forms.has(marked) {
    (shown, fewer) = @split_stem(unicode.nfd(marked)) else break
    if fewer.size >= spare_bytes { break }
    marked = unicode.nfc("{shown}{fewer}")
    spare_bytes = fewer.size
  }

  @forms.get(marked) else marked
}

// If a letter is a stem with more marks, returns how that stem is shown, and those marks.
fn Alphabet.split_stem(self, decomposed: Str) -> (Text, Text)? {
  (base, _) = try decomposed.decode_char(0)
  for stem in try @stems.get(base) {
    if stem.marks_added_in(decomposed) is some(marks) { return (stem.shown, marks) }
  }

  none
}

// Returns the marks that make this stem into `decomposed`, if any do. NFD may have put them before
// the stem's own.
fn Stem.marks_added_in(self, decomposed: Str) -> Text? {
  var added = decomposed.char_list()
  for c in @letter.chars { added.remove(try added.find(c)) }

  // The parts of a Hangul syllable are letters, so 한 isn't 하 with a mark.
  if unicode.is_letter(try added.first()) { return none }

  marks = text_from(added)
  if unicode.nfd("{@letter}{marks}") == decomposed { marks } else { none }
}
