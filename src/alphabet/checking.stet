// Checks an editor's rules, and makes an Alphabet of them.
part of alphabet

// `field` is a path into the Rules, such as "squares[2].forms[0]".
pub data BadRule { field: Text, fault: Fault }

pub table Fault   | message: Literal {
  not_a_character | "must be one character, or a range such as 0..9"
  composed        | "is an accented letter or a variant. List the mark or the plain character instead"
  no_letters      | "must have a letter"
  part_of_letter  | "must begin with a letter, since a mark is part of the letter before it"
  has_ignored     | "has a character that this alphabet ignores"
  stray_mark      | "must begin with a letter, or be only marks that this alphabet ignores"
  no_change       | "fills the same squares as what is written"
  two_squares     | "is already a form of another square"
}

// Every alphabet ignores control characters and line breaks, which come along with a file's words.
const controls: List<CharRange> = [
  CharRange { first: '\u{0}', last: '\u{1f}' },
  CharRange { first: '\u{7f}', last: '\u{9f}' },
  CharRange { first: '\u{2028}', last: '\u{2029}' },
]

pub fn Alphabet.new(rules: Rules) -> Alphabet {
  claim if succeeds { not result.is_outdated() }

  var alphabet = Alphabet.of_this_revision(rules.ignore_case, controls)
  for i, item in rules.ignore { alphabet.add_ignored(item, "ignore[{i}]") }
  for i, rule in rules.squares {
    square = alphabet.add_form(rule.square, none, "squares[{i}].square")
    for j, form in rule.forms {
      _ = alphabet.add_form(form, square, "squares[{i}].forms[{j}]")
    }
  }

  alphabet.stems = stems_of(alphabet.forms)
  for i, rule in rules.alternatives { alphabet.add_alternative(rule, "alternatives[{i}]") }

  // An addition that takes the place of the signs after a square has to follow that square's
  // others.
  alphabet.additions.sort_by(addition => addition.signs_after() is not none)
  alphabet
}

// Words are decomposed before anything is ignored, so a composed character would never be met. One
// may end a range only if its parts are left out.
fn Alphabet.add_ignored(edit self, item: Str, field: Str) {
  range = match item.char_list() {
    [_] if unicode.nfd(item) != item => fail BadRule { field, fault: :composed }
    [only] => CharRange { first: only, last: only }
    [first, '.', '.', last] if first <= last => CharRange { first, last }
    else => fail BadRule { field, fault: :not_a_character }
  }

  @ignored.push(range)
  if [range.first, range.last].any(end => not @letters("{end}").all.is_empty()) {
    fail BadRule { field, fault: :composed }
  }
}

// Makes `written` a form of `square`, or a square of its own if that's none. Returns the square.
fn Alphabet.add_form(edit self, written: Str, square: Square?, field: Str) -> Square {
  // With the diaeresis ignored, a rule about Ö would quietly become one about every O.
  if unicode.nfd(written).chars.any(c => @ignores(c)) {
    fail BadRule { field, fault: :has_ignored }
  }

  letters = @letters(written).all
  if letters.is_empty() { fail BadRule { field, fault: :no_letters } }

  form = joined(letters)
  if joins_letter_before(form) { fail BadRule { field, fault: :part_of_letter } }

  wanted = square else copy form
  if @forms.get_or_insert(form, wanted) != wanted { fail BadRule { field, fault: :two_squares } }

  @longest_form = max(@longest_form, letters.size)
  wanted
}

// A mark does, and so do a few letters, such as the Thai vowel ำ.
fn joins_letter_before(text: Str) -> Bool { unicode.first_graphemes("a{text}", 1) != "a" }

fn stems_of(forms: Map<Text, Square>) -> Map<Char, List<Stem>> {
  var stems = Map<Char, List<Stem>>(), first_forms = Map<Square, Text>()
  for form, square in forms {
    if unicode.grapheme_count(form) != 1 { continue }

    stem = Stem { letter: unicode.nfd(form), shown: first_forms.get_or_insert(square, form) }
    chars = stem.letter.char_list()
    if chars.size == 1 and square.char_count() == 1 { continue }

    edit others = stems.get_or_insert(chars[0], [])
    others.insert(others.partition_point(it => it.letter.char_count() >= chars.size), stem)
  }

  stems
}

fn Alphabet.add_alternative(edit self, rule: AlternativeRule, field: Str) {
  written = @parse_text(rule.written, "{field}.written")
  squares = @typed(rule.also)
  if written.spelling() == squares { fail BadRule { field: "{field}.also", fault: :no_change } }

  conditions = Conditions {
    not_on: @parse_conditions(rule.not_on, "{field}.not_on"),
    not_before: @parse_conditions(rule.not_before, "{field}.not_before"),
    not_after: @parse_conditions(rule.not_after, "{field}.not_after"),
  }

  @save_rule(written, squares, conditions)
}

fn Alphabet.parse_conditions(self, texts: ConditionTexts, field: Str) -> List<Condition> {
  List.filled_by(texts.size, i => Condition.of(@parse_text(texts[i], "{field}[{i}]")))
}
