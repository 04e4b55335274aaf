// How writing turns into grid squares.
//
// Text is decomposed (NFD), the characters that the alphabet ignores are set aside, and the rest is
// split into letters, each with the marks that still count. Then the letters are grouped into
// squares. Unicode keeps text in reading order in every script, so nothing here knows of direction.
import json { Json }
import unicode
import server/store
import ./outline { Outline, Place, is_mark, is_passed_over, whole_square }

// A square is known by its text, in NFC. Two squares match if their texts are equal.
pub type Square = Text

// A word's squares, in reading order.
pub type Spelling = List<Square>

// Each optional change can double a word's spellings, or make them far longer, so there have to be
// limits. The longest word has half this many squares as it's written.
const max_spellings = 64
const max_squares = 400

pub type RuleText = Text where it.size <= 120
pub type Form = Text where it.size <= 40
pub type ConditionTexts = List<RuleText> where it.size <= 20

// An alphabet as its editor wrote it. Each item of `ignore` is a character, or a range like "0..9".
pub data Rules is Json {
  ignore_case: Bool = true,
  ignore: List<RuleText> where it.size <= 200 = [],
  squares: List<SquareRule> where it.size <= 200 = [],
  alternatives: List<AlternativeRule> where it.size <= 200 = [],
}

// `square` and each of `forms` fill one square, which is shown as `square`. Any of them may have
// several letters, like the Dutch IJ.
pub data SquareRule { square: Form, forms: List<Form> where it.size <= 20 = [] }

// Wherever a word has `written`, the grid may have `also` instead. A mark in `written` has to be in
// the word too, even if it's ignored. If `written` is only ignored marks, `also` may be added after
// any square that has them. A square's own text stands for all of its forms, and any other form
// only for itself. A text that names a sign (see outline.stet) needs its characters together and in
// order, and any other text looks past signs.
//
// It doesn't apply where a text of `not_on` matches just the squares of the place, one of
// `not_before` those that come next, or one of `not_after` those that end just before it.
pub data AlternativeRule {
  written: RuleText,
  also: RuleText,
  not_on: ConditionTexts = [],
  not_before: ConditionTexts = [],
  not_after: ConditionTexts = [],
}

// `field` is a path into the Rules, such as "squares[2].forms[0]".
pub data BadRule { field: Text, fault: Fault }

pub table Fault   | message: Literal {
  not_a_character | "must be one character, or a range such as 0..9"
  composed        | "is an accented letter or a variant. List the mark or the plain character instead"
  no_letters      | "must have a letter"
  part_of_letter  | "must begin with a letter, since a mark is part of the letter before it"
  has_ignored     | "has a character that this alphabet ignores"
  stray_mark      | "must begin with a letter, or be only marks that this alphabet ignores"
  no_change       | "fills the same squares as what is written"
  two_squares     | "is already a form of another square"
}

data CharRange { first: Char, last: Char }

// Every alphabet ignores control characters and line breaks, which come along with a file's words.
const controls: List<CharRange> = [
  CharRange { first: '\u{0}', last: '\u{1f}' },
  CharRange { first: '\u{7f}', last: '\u{9f}' },
  CharRange { first: '\u{2028}', last: '\u{2029}' },
]

// A letter or a square, with the ignored marks that are on it.
// `form` is the letters that filled a square, or is empty if they're its own text, unparted.
data Cell { text: Text, marks: List<Char>, form: Text = "" }

fn Cell.has_marks(self, marks: [Char]) -> Bool { marks.all(mark => @marks.has(mark)) }

fn Cell.has_form(self, form: Str) -> Bool { form.is_empty() or @form == form }

fn Cell.matches(self, wanted: Cell) -> Bool {
  @text == wanted.text and @has_form(wanted.form) and @has_marks(wanted.marks)
}

// What one of a rule's texts needs of a word's squares. Beside it go the text's `signs`, which are
// its outline if it names any. For `:marks`, they're those that follow the square.
type Trigger = cells(List<Cell>) | marks(List<Char>)

data Alternative {
  trigger: Trigger,
  squares: Spelling,
  conditions: Conditions = Conditions {},
  signs: Text = "",
}

// An alternative that begins with ignored marks. `squares` may follow a square that has them.
data Addition {
  marks: List<Char>,
  squares: Spelling,
  conditions: Conditions = Conditions {},
  signs: Text = "",
}

data Conditions {
  not_on: List<Condition> = [],
  not_before: List<Condition> = [],
  not_after: List<Condition> = [],
}

// One text of a condition, which matches `size` squares. An alphabet may have 12,000 of these and
// is read by every search, so its cells are packed. `squares` is as `lined` writes it, and lists
// none if the text is only marks. `marks` has each square's in turn, with a `gap` between, and
// `forms` has a line for each. `signs` is its whole outline, if it names any.
data Condition { size: Size, squares: Text, marks: Text, forms: Text = "", signs: Text = "" }

// This is invisible, so it's never among a cell's marks.
const gap = '\u{ad}'

// A form of one letter, in NFD, to which a word may add marks. In the grid they go on `shown`,
// which is its square, or that square's first form of one letter if the square has several.
data Stem { letter: Text, shown: Text }

// Raise this in any release that spells a word differently, so that saved alphabets are outdated.
// They have to go on spelling as their indexes do, so make the change depend on `revision` too.
const spelling_revision = 2

// Rules that have been checked, in the form that's quickest to apply.
pub type Alphabet {
  ignores_case: Bool,
  ignored: List<CharRange>,
  forms: Map<Text, Square> = Map(),
  longest_form: Size = 1,  // in letters
  alternatives: List<Alternative> = [],
  additions: List<Addition> = [],

  // The stems that have marks of their own, or whose square has several characters. They're under
  // their first character, with the most marked first.
  stems: Map<Char, List<Stem>> = Map(),

  // Whether an ignored letter takes its marks with it. This is false only in an alphabet that an
  // earlier release saved, which has to go on spelling as its index does.
  drops_whole_letters: Bool = false,

  // How the release that made this alphabet spelled. The defaults are for those that were saved
  // without these, so they must never change.
  revision: Int = 1,
  unicode_version: Text = "17.0.0",
}

pub Alphabet is store.Row

// Whether it was made by a release that spelled differently from this one. The releases before
// revision 1 are known by their lack of `drops_whole_letters`.
pub fn Alphabet.is_outdated(self) -> Bool {
  not @drops_whole_letters or @revision != spelling_revision or @unicode_version != unicode.version
}

pub fn Alphabet.new(rules: Rules) -> Alphabet {
  claim if succeeds { not result.is_outdated() }

  var alphabet = Alphabet {
    ignores_case: rules.ignore_case,
    ignored: controls,
    drops_whole_letters: true,
    revision: spelling_revision,
    unicode_version: unicode.version,
  }

  for i, item in rules.ignore { alphabet.add_ignored(item, "ignore[{i}]") }
  for i, rule in rules.squares {
    square = alphabet.add_form(rule.square, none, "squares[{i}].square")
    for j, form in rule.forms {
      _ = alphabet.add_form(form, square, "squares[{i}].forms[{j}]")
    }
  }

  alphabet.stems = stems_of(alphabet.forms)
  for i, rule in rules.alternatives { alphabet.add_alternative(rule, "alternatives[{i}]") }

  // An addition that takes the place of the signs after a square has to follow that square's
  // others.
  alphabet.additions.sort_by(addition => not addition.signs.is_empty())
  alphabet
}

// Words are decomposed before anything is ignored, so a composed character would never be met. One
// may end a range only if its parts are left out.
fn Alphabet.add_ignored(edit self, item: Str, field: Str) {
  range = match item.char_list() {
    [_] if unicode.nfd(item) != item => fail BadRule { field, fault: :composed }
    [only] => CharRange { first: only, last: only }
    [first, '.', '.', last] if first <= last => CharRange { first, last }
    else => fail BadRule { field, fault: :not_a_character }
  }

  @ignored.push(range)
  if [range.first, range.last].any(end => not @letters("{end}").0.is_empty()) {
    fail BadRule { field, fault: :composed }
  }
}

// Makes `written` a form of `square`, or a square of its own if that's none. Returns the square.
fn Alphabet.add_form(edit self, written: Str, square: Square?, field: Str) -> Square {
  // With the diaeresis ignored, a rule about Ö would quietly become one about every O.
  if unicode.nfd(written).chars.any(c => @ignores(c)) {
    fail BadRule { field, fault: :has_ignored }
  }

  (letters, _) = @letters(written)
  if letters.is_empty() { fail BadRule { field, fault: :no_letters } }

  form = joined(letters)
  if joins_letter_before(form) { fail BadRule { field, fault: :part_of_letter } }

  wanted = square else copy form
  if @forms.get_or_insert(form, wanted) != wanted { fail BadRule { field, fault: :two_squares } }

  @longest_form = max(@longest_form, letters.size)
  wanted
}

// A mark does, and so do a few letters, such as the Thai vowel ำ.
fn joins_letter_before(text: Str) -> Bool { unicode.first_graphemes("a{text}", 1) != "a" }

fn stems_of(forms: Map<Text, Square>) -> Map<Char, List<Stem>> {
  var stems = Map<Char, List<Stem>>(), first_forms = Map<Square, Text>()
  for form, square in forms {
    if unicode.grapheme_count(form) != 1 { continue }

    stem = Stem { letter: unicode.nfd(form), shown: first_forms.get_or_insert(square, form) }
    chars = stem.letter.char_list()
    if chars.size == 1 and square.char_count() == 1 { continue }

    edit others = stems.get_or_insert(chars[0], [])
    others.insert(others.partition_point(it => it.letter.char_count() >= chars.size), stem)
  }

  stems
}

fn Alphabet.add_alternative(edit self, rule: AlternativeRule, field: Str) {
  (trigger, signs) = @parse_trigger(rule.written, "{field}.written")
  squares = @typed(rule.also)
  changes_nothing = match trigger {
    :cells(cells) => cells.map(cell => cell.text) == squares
    :marks(_) => squares.is_empty()
  }

  if changes_nothing { fail BadRule { field: "{field}.also", fault: :no_change } }

  conditions = Conditions {
    not_on: @parse_conditions(rule.not_on, "{field}.not_on"),
    not_before: @parse_conditions(rule.not_before, "{field}.not_before"),
    not_after: @parse_conditions(rule.not_after, "{field}.not_after"),
  }

  match trigger {
    :cells(_) => @alternatives.push_unique(Alternative { trigger, squares, conditions, signs })
    :marks(marks) => @additions.push_unique(Addition { marks, squares, conditions, signs })
  }
}

fn Alphabet.parse_conditions(self, texts: ConditionTexts, field: Str) -> List<Condition> {
  List.filled_by(texts.size, i => match @parse_trigger(texts[i], "{field}[{i}]") {
    (:cells(cells), signs) => Condition {
      size: cells.size,
      squares: lined(cells),
      marks: packed(cells.map(cell => text_from(cell.marks)), gap),
      forms: packed(cells.map(cell => cell.form), '\n'),
      signs,
    }
    (:marks(marks), signs) => Condition {
      size: 1,
      squares: lined([]),
      marks: text_from(marks),
      signs: if signs.is_empty() { "" } else { "{whole_square}{signs}" },
    }
  })
}

// Puts a line break on both sides of each square. No square has one, so one such text begins or
// ends with another only by whole squares.
fn lined(cells: [Cell]) -> Text {
  var text = "\n"
  for cell in cells {
    text.add(cell.text)
    text.push('\n')
  }

  text
}

fn packed(texts: [Text], separator: Char) -> Text {
  last = texts.find_last_where(text => not text.is_empty()) else return ""
  texts[..=last].join("{separator}")
}

fn text_from(chars: [Char]) -> Text { chars.map(c => "{c}").join("") }

fn Alphabet.parse_trigger(self, written: Str, field: Str) -> (Trigger, Text) {
  chars = visible_chars(written)
  first = chars.first() else fail BadRule { field, fault: :no_letters }

  // No square of a word begins with one of these, so the rule wouldn't do what it says.
  if not chars.all(c => @ignores(c)) and (@ignores(first) or joins_letter_before("{first}")) {
    fail BadRule { field, fault: :stray_mark }
  }

  Reading { cells, outline } = @read(written)
  marks = chars[..(chars.find_where(c => not (is_mark(c) and @ignores(c))) else chars.size)]
  signs: Text = if outline.has_signs() { text_from(outline.chars) } else { "" }
  (if marks.is_empty() { :cells(cells) } else { :marks(copy marks) }, signs)
}

fn Alphabet.ignores(self, c: Char) -> Bool {
  if @lists(c) { return true }
  @ignores_case and [capital(c), unicode.fold_char(c)].any(other => other != c and @lists(other))
}

fn Alphabet.lists(self, c: Char) -> Bool { @ignored.any(range => range.first <= c <= range.last) }

// One character for one, so that ignoring case never changes a length. The only mark that has a
// capital, the Greek iota subscript, stays a mark.
fn capital(c: Char) -> Char {
  if unicode.is_letter(c) { unicode.upper_char(unicode.fold_char(c)) } else { c }
}

fn Alphabet.cased(self, c: Char) -> Char {
  if @ignores_case { capital(c) } else { c }
}

// Invisible characters, such as direction marks, come along when text is pasted.
fn visible_chars(text: Str) -> List<Char> {
  unicode.nfd(text).char_list().filter(c => not unicode.is_default_ignorable(c))
}

// The marks on a modifier letter, such as the Arabic tatweel, belong to the letter before it.
fn has_own_marks(c: Char) -> Bool {
  unicode.is_letter(c) and unicode.category(c) is not :modifier_letter
}

// Returns a text's letters, and the signs before each of them and after the last. A mark on a sign
// is on the letter before it too, unless the sign is a letter itself.
fn Alphabet.letters(self, text: Str) -> (List<Cell>, List<List<Char>>) {
  // Each mark and sign has the size of what was kept before it.
  var kept = "", marks = Deque<(Int, Char)>(), signs = Deque<(Int, Char)>()
  var is_in_ignored_letter = false, is_on_sign = false
  for c in visible_chars(text) {
    if @ignores(c) or (is_in_ignored_letter and is_mark(c)) {
      if @drops_whole_letters and has_own_marks(c) { is_in_ignored_letter = true }
      if not is_mark(c) { is_on_sign = true }
      if is_on_sign { signs.push_back((kept.size, @cased(c))) }

      // Revision 1 took whatever was ignored for a mark, and its rules name signs as marks.
      is_on_letter = if @revision == 1 {
        @ignores(c)
      } else {
        is_mark(c) and not is_in_ignored_letter
      }

      if is_on_letter and not kept.is_empty() { marks.push_back((kept.size, @cased(c))) }
    } else {
      kept.push_char(@cased(c))
      is_in_ignored_letter = false
      is_on_sign = is_on_sign and is_mark(c)
    }
  }

  var letters = List<Cell>(), between: List<List<Char>> = [take_through(edit signs, 0)], end = 0
  for grapheme in unicode.graphemes(kept) {
    end += grapheme.size
    letters.push(Cell { text: unicode.nfc(grapheme), marks: take_through(edit marks, end) })
    between.push(take_through(edit signs, end))
  }

  (letters, between)
}

fn take_through(edit chars: Deque<(Int, Char)>, end: Int) -> List<Char> {
  var taken = List<Char>()
  while chars.first() is some((at, c)) and at <= end {
    taken.push(c)
    _ = chars.pop_front()
  }

  taken
}

fn joined(letters: [Cell]) -> Text { letters.map(letter => letter.text).join("") }

// A word as it's written, with one cell for each square.
data Reading { cells: List<Cell>, outline: Outline }

fn Alphabet.read(self, word: Str) -> Reading {
  (letters, signs) = @letters(word)
  var cells = List<Cell>(), outline = Outline(), at = 0
  outline.add_signs(signs[0])
  while at < letters.size {
    (square, size) = @first_square(letters[at..])
    (own, inner_signs) = (letters[at..at + size], signs[at + 1..at + size])
    is_whole = inner_signs.all(chars => chars.all(is_passed_over))
    if is_whole {
      outline.add_whole_square()
    } else {
      outline.add_parted_square(own.map(letter => letter.text), inner_signs)
    }

    form = joined(own)
    cells.push(Cell {
      form: if is_whole and form == square { "" } else { form },
      text: square,
      marks: own.flat_map(letter => letter.marks),
    })

    at += size
    outline.add_signs(signs[at])
  }

  Reading { cells, outline }
}

// The squares of a word just as it's written.
pub fn Alphabet.as_written(self, word: Str) -> Spelling { @read(word).cells.map(cell => cell.text) }

// Returns the square that `letters` begin with, and how many of them it takes. The longest form
// wins.
fn Alphabet.first_square(self, letters: [Cell]) -> (Square, Size) {
  require not letters.is_empty()
  claim 1 <= result.1 <= letters.size

  longest = min(@longest_form, letters.size)
  if longest > 1 {
    var form = joined(letters[..longest])
    for size in reverse 2..longest + 1 {
      if @forms.get(form) is some(square) { return (square, size) }
      form.truncate(form.size - letters[size - 1].text.size)
    }
  }

  (@square_of(letters[0].text), 1)
}

// Letters that share a square still do when they carry the same marks, as a final and an ordinary
// kaf do with a sheva.
fn Alphabet.square_of(self, letter: Str) -> Square {
  if @forms.get(letter) is some(square) { return square }

  decomposed = unicode.nfd(letter)
  if @split_stem(decomposed) is some((shown, marks)) { return @with_marks(shown, marks) }

  (base, size) = decomposed.decode_char(0) else panic("a letter isn't empty")
  if @forms.get("{base}") is some(shared) and shared.char_count() == 1 {
    return @with_marks(shared, decomposed[size..])
  }

  letter
}

// Some or all of the marks may make `letter` into a form of another square.
fn Alphabet.with_marks(self, letter: Str, marks: Str) -> Square {
  var marked = unicode.nfc("{letter}{marks}"), spare_bytes = marks.size
  while not @forms.has(marked) {
    (shown, fewer) = @split_stem(unicode.nfd(marked)) else break
    if fewer.size >= spare_bytes { break }
    marked = unicode.nfc("{shown}{fewer}")
    spare_bytes = fewer.size
  }

  @forms.get(marked) else marked
}

// If a letter is a stem with more marks, returns how that stem is shown, and those marks.
fn Alphabet.split_stem(self, decomposed: Str) -> (Text, Text)? {
  (base, _) = try decomposed.decode_char(0)
  for stem in try @stems.get(base) {
    if stem.marks_added_in(decomposed) is some(marks) { return (stem.shown, marks) }
  }

  none
}

// Returns the marks that make this stem into `decomposed`, if any do. NFD may have put them before
// the stem's own.
fn Stem.marks_added_in(self, decomposed: Str) -> Text? {
  var added = decomposed.char_list()
  for c in @letter.chars { added.remove(try added.find(c)) }

  // The parts of a Hangul syllable are letters, so 한 isn't 하 with a mark.
  if unicode.is_letter(try added.first()) { return none }

  marks = text_from(added)
  if unicode.nfd("{@letter}{marks}") == decomposed { marks } else { none }
}

// Reads squares that a setter has typed, where | keeps two letters out of one square.
pub fn Alphabet.typed(self, text: Str) -> Spelling {
  text.split('|').list().flat_map(part => @as_written(part))
}

// The same, where each ? is a square that isn't known.
pub fn Alphabet.pattern(self, text: Str) -> List<Square?> {
  var pattern = List<Square?>()
  for i, part in text.split('?').list() {
    if i > 0 { pattern.push(none) }
    for square in @typed(part) { pattern.push(square) }
  }

  pattern
}

// The different ways to put a word in a grid, beginning with the way that it's written. A word
// whose every character is ignored has none. If its alternatives pass `max_spellings` or
// `max_squares`, it has only the written one, and `has_too_many` is true.
pub data Spellings { all: List<Spelling>, has_too_many: Bool = false }

// Each place where an alternative applies is a separate choice. The places that are chosen don't
// overlap, and what one alternative puts in isn't changed by another. Each of a square's ignored
// marks is a place of its own. Conditions look only at the word as it's written.
pub fn Alphabet.spell(self, word: Str) -> Spellings {
  reading = @read(word)
  written = reading.cells.map(cell => cell.text)
  if written.is_empty() { return Spellings { all: [] } }

  choices = List.filled_by(reading.outline.chars.size, start => {
    first = reading.outline.squares_before(start)
    @alternatives.filter_map(it => it.choice(reading, start, first))
  })

  offers = List.filled_by(written.size, at => @additions.filter_map(it => it.offer(reading, at)))
  if offers.all(here => here.is_empty()) and choices.all(here => here.is_empty()) {
    return Spellings { all: [written] }
  }

  match @combine(reading, choices, offers) {
    some(all) => Spellings { all }
    none => Spellings { all: [written], has_too_many: true }
  }
}

// The different spellings that an exception's texts make, in order. Each is read as a search's is,
// and one with no squares is skipped.
pub fn Alphabet.spell_as(self, texts: [Text]) -> Spellings {
  claim not result.has_too_many
  claim every spelling in result.all {
    not spelling.is_empty() and any text in texts { @typed(text) == spelling }
  }

  claim every text in texts { @typed(text).is_empty() or result.all.has(@typed(text)) }

  var all = List<Spelling>()
  for text in texts {
    spelling = @typed(text)
    if not spelling.is_empty() { all.push_unique(spelling) }
  }

  Spellings { all }
}

// `squares` may take the place of the word's outline from some position up to `end`. An addition
// may follow them for `spare_marks`, which the last square of that place had.
data Choice { end: Size, squares: Spelling, spare_marks: List<Char> = [] }

// This alternative's choice at a position in the outline, which has `first` squares before it.
fn Alternative.choice(self, word: Reading, start: Size, first: Size) -> Choice? {
  rest = word.cells[first..]
  is_at_square = word.outline.squares.get(first)?.start == start
  match @trigger {
    // Only an alphabet that an earlier release saved has these in place of `additions`.
    :marks(marks) => {
      if not (is_at_square and rest[0].has_marks(marks)) { return none }
      Choice { end: word.outline.squares[first].end, squares: [rest[0].text] + @squares }
    }
    :cells(wanted) => {
      if wanted.is_empty() {
        if @signs.decode_char(0)?.0 != word.outline.chars[start] { return none }
      } else if not is_at_square or wanted.size > rest.size {
        return none
      }

      for i, cell in wanted {
        if not rest[i].matches(cell) { return none }
      }

      last = wanted.size - 1
      end = if @signs.is_empty() {
        word.outline.squares[first + last].end
      } else {
        try word.outline.end_of(@signs, start)
      }

      if not @conditions.allow(word, Place { start, end }) { return none }
      if wanted.is_empty() { return Choice { end, squares: @squares } }

      Choice { end, squares: @squares, spare_marks: without(rest[last].marks, wanted[last].marks) }
    }
  }
}

// An addition that applies to one square. If it names the signs after that, it takes their place.
data Offer { marks: List<Char>, squares: Spelling, signs: Place? }

fn Addition.offer(self, word: Reading, at: Size) -> Offer? {
  if not word.cells[at].has_marks(@marks) { return none }

  square = word.outline.squares[at]
  end = try word.outline.end_of(@signs, square.end)
  if not @conditions.allow(word, Place { start: square.start, end }) { return none }

  signs: Place? = if @signs.is_empty() { none } else { Place { start: square.end, end } }
  Offer { marks: @marks, squares: @squares, signs }
}

// Whether a rule may apply at a place.
fn Conditions.allow(self, word: Reading, place: Place) -> Bool {
  if self == Conditions {} { return true }

  // No whole square is next to a place that's inside one.
  outline = word.outline
  cells = if outline.is_inside_square(place.start) { word.cells[..0] } else { word.cells[..] }
  start = min(outline.squares_before(place.start), cells.size)
  end = min(outline.squares_before(place.end), cells.size)

  (before, on, after) = (lined(cells[..start]), lined(cells[start..end]), lined(cells[end..]))
  is_on = @not_on.any(it => {
    it.size == end - start
      and on.starts_with(it.squares)
      and it.fits(cells[start..end])
      and outline.end_of(it.signs, place.start) is some(at)
      and (it.size > 0 or at == place.end)
  })

  is_before = @not_before.any(it => {
    it.size <= cells.size - end
      and after.starts_with(it.squares)
      and it.fits(cells[end..])
      and outline.end_of(it.signs, place.end) is not none
  })

  is_after = @not_after.any(it => {
    it.size <= start
      and before.ends_with(it.squares)
      and it.fits(cells[start - it.size..])
      and outline.has_before(it.signs, place.start)
  })

  not (is_on or is_before or is_after)
}

// Whether the first of `cells` have the marks and the form that this text needs in each.
fn Condition.fits(self, cells: [Cell]) -> Bool {
  var at = 0
  for c in @marks.chars {
    if c == gap { at += 1 } else if not cells[at].marks.has(c) { return false }
  }

  if @forms.is_empty() { return true }

  at = 0
  for form in @forms.split('\n') {
    if not cells[at].has_form(form) { return false }
    at += 1
  }

  true
}

fn without(marks: [Char], taken: [Char]) -> List<Char> { marks.filter(mark => not taken.has(mark)) }

// Returns what may follow a choice, beginning with nothing, and where each leaves off. It's none if
// there are too many ways to choose. Additions go in the order of their rules, and no mark is used
// twice.
fn Choice.additions(self, offers: [Offer]) -> Set<(Spelling, Size)>? {
  var ways: List<(Spelling, List<Char>, Size)> = [([], @spare_marks, @end)]
  for offer in offers {
    for i in 0..ways.size {
      (added, spare, end) = ways[i]
      if offer.marks.all(mark => spare.has(mark)) and (offer.signs?.start else end) == end {
        ways.push_unique(
          ((copy added) + offer.squares, without(spare, offer.marks), offer.signs?.end else end)
        )
      }
    }

    if ways.size > max_spellings { return none }
  }

  Set.of(ways.map(((added, _, end)) => (added, end)))
}

// The choices at a position that begin with what's written there. A choice between the letters of a
// square parts them, and those on each side are then read on their own.
fn Alphabet.written_choices(
  self,
  word: Reading,
  choices: [List<Choice>],
  start: Size,
) -> List<Choice> {
  at = word.outline.squares_before(start + 1) - 1
  if at < 0 or start >= word.outline.squares[at].end {
    return [Choice { end: start + 1, squares: [] }]
  }

  (square, cell) = (word.outline.squares[at], word.cells[at])
  squares: Spelling = if start == square.start {
    [cell.text]
  } else {
    @as_written(word.outline.letters_in(Place { start, end: square.end }))
  }

  var all: List<Choice> = [Choice { end: square.end, squares, spare_marks: cell.marks }]
  for cut in start + 1..square.end {
    if choices[cut].is_empty() { continue }

    part = @as_written(word.outline.letters_in(Place { start, end: cut }))
    all += choices[cut].map(choice => Choice { ..choice, squares: (copy part) + choice.squares })
  }

  all
}

// Squares by their places in a set. Every ending of a word is copied and compared once for each
// choice before it, which is far quicker with numbers than with texts.
type Numbered = List<u16>

fn numbered(edit known: Set<Square>, squares: [Square]) -> Numbered {
  squares.map(square => {
    known.add(square)
    u16(known.position(square) else panic("it was just added"))
  })
}

// Returns every spelling that the choices at each position and the offers on each square allow, or
// none if there are too many.
fn Alphabet.combine(
  self,
  word: Reading,
  choices: [List<Choice>],
  offers: [List<Offer>],
) -> List<Spelling>? {
  // `endings[at]` is the ways to spell the word from that position, and the written way is the
  // first.
  outline = word.outline
  var endings = List.filled(outline.chars.size + 1, List<Numbered>()), known = Set<Square>()
  endings[outline.chars.size].push([])
  for at in reverse 0..outline.chars.size {
    // A spelling only goes on from inside a square after a choice there.
    if outline.is_inside_square(at) and not choices.any(here => here.any(it => it.end == at)) {
      continue
    }

    before = outline.squares_before(at)
    var found = Set<Numbered>()
    for choice in @written_choices(word, choices, at) + choices[at] {
      chosen = numbered(edit known, choice.squares)
      offered = if choice.spare_marks.is_empty() {
        []
      } else {
        offers[outline.squares_before(choice.end) - 1][..]
      }

      for (added, end) in try choice.additions(offered) {
        start = (copy chosen) + numbered(edit known, added)
        for ending in endings[end] {
          if before + start.size + ending.size > max_squares { return none }
          found.put(start + ending)
        }
      }

      // The whole word has at least as many spellings as any ending of it, so it's safe to stop.
      // But a spelling needs a square.
      count = if before == 0 and found.has(Numbered()) { found.size - 1 } else { found.size }
      if count > max_spellings { return none }
    }

    endings[at] = found.keys()
  }

  squares = known.keys()
  endings[0]
    .filter(spelling => not spelling.is_empty())
    .map(spelling => spelling.map(number => squares[number]))
}
