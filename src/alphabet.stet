// How writing turns into grid squares.
//
// Text is decomposed (NFD), the characters that the alphabet ignores are set aside, and the rest is
// split into letters, each with the marks that still count. Then the letters are grouped into
// squares. Unicode keeps text in reading order in every script, so nothing here knows of direction.
import json { Json }
import unicode

// A square is known by its text, in NFC. Two squares match if their texts are equal.
pub type Square = Text

// A word's squares, in reading order.
pub type Spelling = List<Square>

pub type RuleText = Text where it.size <= 120

// An alphabet as its editor wrote it. Each item of `ignore` is a character, or a range like "0..9".
pub data Rules is Json {
  ignore_case: Bool = true,
  ignore: List<RuleText> where it.size <= 200 = [],
  squares: List<SquareRule> where it.size <= 200 = [],
}

// `square` and each of `forms` fill one square, which is shown as `square`. Any of them may have
// several letters, like the Dutch IJ.
pub data SquareRule { square: RuleText, forms: List<RuleText> where it.size <= 20 = [] }

// `field` is a path into the Rules, such as "squares[2].forms[0]".
pub data BadRule { field: Text, fault: Fault }

pub table Fault   | message: Str {
  not_a_character | "must be one character, or a range such as 0..9"
  composed        | "is an accented letter or a variant. List the mark or the plain character instead"
  no_letters      | "must have a letter"
  has_ignored     | "has a character that this alphabet ignores"
  two_squares     | "is already a form of another square"
}

data CharRange { first: Char, last: Char }

// Rules that have been checked, in the form that's quickest to apply.
pub type Alphabet {
  ignores_case: Bool,
  ignored: List<CharRange>,
  forms: Map<Text, Square> = Map(),
  longest_form: Size = 1,  // in letters
}

pub fn Alphabet.new(rules: Rules) -> Alphabet {
  var alphabet = Alphabet { ignores_case: rules.ignore_case, ignored: [] }
  for i, item in rules.ignore { alphabet.ignored.push(parse_range(item, "ignore[{i}]")) }
  for i, rule in rules.squares {
    square = alphabet.add_form(rule.square, none, "squares[{i}].square")
    for j, form in rule.forms {
      _ = alphabet.add_form(form, square, "squares[{i}].forms[{j}]")
    }
  }

  alphabet
}

fn parse_range(item: Str, field: Str) -> CharRange {
  match item.char_list() {
    // Words are decomposed before anything is ignored, so a composed character would never be met.
    [_] if unicode.nfd(item) != item => fail BadRule { field, fault: :composed }
    [only] => CharRange { first: only, last: only }
    [first, '.', '.', last] if first <= last => CharRange { first, last }
    else => fail BadRule { field, fault: :not_a_character }
  }
}

// Makes `written` a form of `square`, or a square of its own if that's none. Returns the square.
fn Alphabet.add_form(edit self, written: Str, square: Square?, field: Str) -> Square {
  // With the diaeresis ignored, a rule about Ö would quietly become one about every O.
  if unicode.nfd(written).chars.any(c => @ignores(c)) {
    fail BadRule { field, fault: :has_ignored }
  }

  letters = @letters(written)
  if letters.is_empty() { fail BadRule { field, fault: :no_letters } }

  form = letters.join("")
  wanted = square else copy form
  if @forms.get_or_insert(form, wanted) != wanted { fail BadRule { field, fault: :two_squares } }

  @longest_form = max(@longest_form, letters.size)
  wanted
}

fn Alphabet.ignores(self, c: Char) -> Bool {
  @lists(c) or (@ignores_case and (@lists(capital(c)) or @lists(unicode.fold_char(c))))
}

fn Alphabet.lists(self, c: Char) -> Bool { @ignored.any(range => range.first <= c <= range.last) }

// One character for one, so that ignoring case never changes a length. The only mark that has a
// capital, the Greek iota subscript, stays a mark.
fn capital(c: Char) -> Char {
  if unicode.is_letter(c) { unicode.upper_char(unicode.fold_char(c)) } else { c }
}

fn Alphabet.letters(self, text: Str) -> List<Text> {
  var kept = ""
  for c in unicode.nfd(text).chars {
    // Invisible characters, such as direction marks, come along when text is pasted.
    if unicode.is_default_ignorable(c) or @ignores(c) { continue }
    kept.push_char(if @ignores_case { capital(c) } else { c })
  }

  unicode.graphemes(kept).map(letter => unicode.nfc(letter))
}

// The squares of a word just as it's written.
pub fn Alphabet.as_written(self, word: Str) -> Spelling {
  letters = @letters(word)
  var squares = List<Square>(), at = 0
  while at < letters.size {
    (square, size) = @first_square(letters[at..])
    squares.push(square)
    at += size
  }

  squares
}

// Returns the square that `letters` begin with, and how many of them it takes. The longest form
// wins.
fn Alphabet.first_square(self, letters: [Text]) -> (Square, Size) {
  require not letters.is_empty()
  claim 1 <= result.1 <= letters.size

  for size in reverse 2..min(@longest_form, letters.size) + 1 {
    if @forms.get(letters[..size].join("")) is some(square) { return (square, size) }
  }

  (@square_of(letters[0]), 1)
}

// Letters that share a square still do when they carry the same marks, as a final and an ordinary
// kaf do with a sheva.
fn Alphabet.square_of(self, letter: Str) -> Square {
  if @forms.get(letter) is some(square) { return square }

  decomposed = unicode.nfd(letter)
  (base, size) = decomposed.decode_char(0) else panic("a letter isn't empty")
  if @forms.get("{base}") is some(shared) and shared.char_count() == 1 {
    marked = unicode.nfc("{shared}{decomposed[size..]}")
    return @forms.get(marked) else marked
  }

  letter
}

// Reads squares that a setter has typed, where | keeps two letters out of one square.
pub fn Alphabet.typed(self, text: Str) -> Spelling {
  text.split('|').list().flat_map(part => @as_written(part))
}

// The same, where each ? is a square that isn't known.
pub fn Alphabet.pattern(self, text: Str) -> List<Square?> {
  var pattern = List<Square?>()
  for i, part in text.split('?').list() {
    if i > 0 { pattern.push(none) }
    for square in @typed(part) { pattern.push(square) }
  }

  pattern
}
