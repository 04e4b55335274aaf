// How writing turns into grid squares.
//
// This file has an alphabet's types and what the rest of the program asks of one. Each of its parts
// has one job:
// - checking makes an Alphabet of an editor's rules, or refuses them
// - reading turns text into squares
// - rule_texts saves the texts that rules look for, and matches them with squares
// - alternatives finds the places in a word where it may be spelled another way
// - combining makes whole spellings of those choices
// - revisions has all that's kept for the alphabets that earlier releases saved.
part alphabet/checking, alphabet/reading, alphabet/rule_texts
part alphabet/alternatives, alphabet/combining, alphabet/revisions

import json { Json }
import unicode
import server/store
import ./alphabet/outline { Outline, Place, is_mark, is_passed_over, whole_square }

// A square is known by its text, in NFC. Two squares match if their texts are equal.
pub type Square = Text

// A word's squares, in reading order.
pub type Spelling = List<Square>

pub type RuleText = Text where it.size <= 120
pub type Form = Text where it.size <= 40
pub type ConditionTexts = List<RuleText> where it.size <= 20

// An alphabet as its editor wrote it. Each item of `ignore` is a character, or a range like "0..9".
pub data Rules is Json {
  ignore_case: Bool = true,
  ignore: List<RuleText> where it.size <= 200 = [],
  squares: List<SquareRule> where it.size <= 200 = [],
  alternatives: List<AlternativeRule> where it.size <= 200 = [],
}

// `square` and each of `forms` fill one square, which is shown as `square`. Any of them may have
// several letters, like the Dutch IJ.
pub data SquareRule { square: Form, forms: List<Form> where it.size <= 20 = [] }

// Wherever a word has `written`, the grid may have `also` instead. A mark in `written` has to be in
// the word too, even if it's ignored. If `written` is only ignored marks, `also` may be added after
// any square that has them. A square's own text stands for all of its forms, and any other form
// only for itself. A text that names a sign (see outline.stet) needs its characters together and in
// order, and any other text looks past signs.
//
// It doesn't apply where a text of `not_on` matches just the squares of the place, one of
// `not_before` those that come next, or one of `not_after` those that end just before it.
pub data AlternativeRule {
  written: RuleText,
  also: RuleText,
  not_on: ConditionTexts = [],
  not_before: ConditionTexts = [],
  not_after: ConditionTexts = [],
}

data CharRange { first: Char, last: Char }

// Rules that have been checked, in the form that's quickest to apply.
pub type Alphabet {
  ignores_case: Bool,
  ignored: List<CharRange>,
  forms: Map<Text, Square> = Map(),
  longest_form: Size = 1,  // in letters
  alternatives: List<Alternative> = [],
  additions: List<Addition> = [],

  // The stems that have marks of their own, or whose square has several characters. They're under
  // their first character, with the most marked first.
  stems: Map<Char, List<Stem>> = Map(),

  // How the release that made this alphabet spelled, which only revisions.stet looks at. The
  // defaults are for alphabets that were saved without these, so they must never change.
  is_past_revision_0: Bool = false,
  revision: Int = 1,
  unicode_version: Text = "17.0.0",
}

pub Alphabet is store.Row { is_past_revision_0 as "drops_whole_letters" }

// The squares of a word just as it's written.
pub fn Alphabet.as_written(self, word: Str) -> Spelling {
  @read(word).cells.map(cell => cell.square)
}

// Reads squares that a setter has typed, where | keeps two letters out of one square.
pub fn Alphabet.typed(self, text: Str) -> Spelling {
  text.split('|').list().flat_map(part => @as_written(part))
}

// The same, where each ? is a square that isn't known.
pub fn Alphabet.pattern(self, text: Str) -> List<Square?> {
  var pattern = List<Square?>()
  for i, part in text.split('?').list() {
    if i > 0 { pattern.push(none) }
    for square in @typed(part) { pattern.push(square) }
  }

  pattern
}

// The different ways to put a word in a grid, beginning with the way that it's written. A word
// whose every character is ignored has none. If its alternatives pass `max_spellings` or
// `max_squares`, it has only the written one, and `has_too_many` is true.
pub data Spellings { all: List<Spelling>, has_too_many: Bool = false }

// Each place where an alternative applies is a separate choice. The places that are chosen don't
// overlap, and what one alternative puts in isn't changed by another. Each of a square's ignored
// marks is a place of its own. Conditions look only at the word as it's written.
pub fn Alphabet.spell(self, text: Str) -> Spellings {
  reading = @read(text)
  written = reading.cells.map(cell => cell.square)
  if written.is_empty() { return Spellings { all: [] } }
  if @alternatives.is_empty() and @additions.is_empty() { return Spellings { all: [written] } }

  word = LinedWord(reading)
  choices = @choices(word)
  offers = List.filled_by(written.size, at => @additions.filter_map(it => it.offer(word, at)))
  if offers.all(here => here.is_empty()) and choices.all(here => here.is_empty()) {
    return Spellings { all: [written] }
  }

  match @combine(word, choices, offers) {
    some(all) => Spellings { all }
    none => Spellings { all: [written], has_too_many: true }
  }
}

// The different spellings that an exception's texts make, in order. Each is read as a search's is,
// and one with no squares is skipped.
pub fn Alphabet.spell_as(self, texts: [Text]) -> Spellings {
  claim not result.has_too_many
  claim every spelling in result.all {
    not spelling.is_empty() and any text in texts { @typed(text) == spelling }
  }

  claim every text in texts { @typed(text).is_empty() or result.all.has(@typed(text)) }

  var all = List<Spelling>()
  for text in texts {
    spelling = @typed(text)
    if not spelling.is_empty() { all.push_unique(spelling) }
  }

  Spellings { all }
}
