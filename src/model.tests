// A slow, plain reading of what README.md and NOTES.md say about alphabets, for tests to compare
// the program with. It calls none of the program's code, and only knows the characters below.
import unicode
import ./alphabet { AlternativeRule, Rules, Spelling, Spellings, SquareRule }

// What drawn words are made of. There are few, so that words and rules often meet.
pub table Piece   | written: Str {
  a               | "a"
  b               | "b"
  c               | "c"
  capital_a       | "A"
  ab              | "ab"
  a_umlaut        | "\u{e4}"
  mem             | "מ"
  final_mem       | "ם"
  mem_with_dagesh | "\u{fb3e}"
  umlaut          | "\u{308}"
  qubuts          | "\u{5bb}"
  dagesh          | "\u{5bc}"
  dash            | "-"
  direction_mark  | "\u{200f}"
}

pub type DrawnWord = List<Piece> where 1 <= it.size <= 7

pub fn text_of(pieces: [Piece]) -> Text { pieces.map(piece => piece.written).join("") }

// What drawn alphabets are made of.
pub type Rule =
  | keep_case
  | ignore_dash
  | ignore_umlaut
  | ignore_points
  | ignore_c
  | final_mem_is_mem
  | c_is_a
  | a_umlaut_is_b
  | ab_is_one
  | aba_is_one
  | ba_is_ab
  | b_may_go
  | a_may_be_bb
  | a_umlaut_may_be_ab
  | ab_may_split
  | mem_a_may_turn
  | final_mem_may_be_b
  | qubuts_may_add_mem
  | both_points_may_add_b
  | dagesh_may_add_a
  | b_may_be_mem_in_places
  | qubuts_may_add_a_in_places

pub fn with_rule(take rules: Rules, rule: Rule) -> Rules {
  match rule {
    :keep_case => rules.ignore_case = false
    :ignore_dash => rules.ignore.push_unique("-")
    :ignore_umlaut => rules.ignore.push_unique("\u{308}")
    :ignore_points => rules.ignore.push_unique("\u{5bb}..\u{5bc}")
    :ignore_c => rules.ignore.push_unique("C")
    :final_mem_is_mem => add_square(edit rules, "מ", ["ם"])
    :c_is_a => add_square(edit rules, "a", ["c"])
    :a_umlaut_is_b => add_square(edit rules, "b", ["\u{e4}"])
    :ab_is_one => add_square(edit rules, "ab", [])
    :aba_is_one => add_square(edit rules, "aba", ["ba"])
    :ba_is_ab => add_square(edit rules, "ab", ["ba"])
    :b_may_go => add_alternative(edit rules, "b", "")
    :a_may_be_bb => add_alternative(edit rules, "a", "bb")
    :a_umlaut_may_be_ab => add_alternative(edit rules, "\u{e4}", "ab")
    :ab_may_split => add_alternative(edit rules, "ab", "a|b")
    :mem_a_may_turn => add_alternative(edit rules, "מa", "aם")
    :final_mem_may_be_b => add_alternative(edit rules, "ם", "b")
    :qubuts_may_add_mem => add_alternative(edit rules, "\u{5bb}", "ם")
    :both_points_may_add_b => add_alternative(edit rules, "\u{5bc}\u{5bb}", "b")
    :dagesh_may_add_a => add_alternative(edit rules, "\u{5bc}", "a")
    :b_may_be_mem_in_places => rules.alternatives.push_unique(AlternativeRule {
      written: "b",
      also: "מ",
      not_before: ["b"],
      not_after: ["a", "ם"],
    })
    :qubuts_may_add_a_in_places => rules.alternatives.push_unique(AlternativeRule {
      written: "\u{5bb}",
      also: "a",
      not_on: ["מ"],
      not_before: ["\u{5bc}", "b"],
    })
  }

  rules
}

fn add_square(edit rules: Rules, square: alphabet.Form, forms: List<alphabet.Form>) {
  rules.squares.push_unique(SquareRule { square, forms })
}

fn add_alternative(edit rules: Rules, written: alphabet.RuleText, also: alphabet.RuleText) {
  rules.alternatives.push_unique(AlternativeRule { written, also })
}

// Leaves out each rule that can't go with those before it.
pub fn rules_of(drawn: [Rule]) -> Rules {
  var rules = Rules {}
  for rule in drawn {
    more = with_rule(rules, rule)
    if makes_sense(more) { rules = more }
  }

  rules
}

// Whether each of these rules can mean what it says.
pub fn makes_sense(rules: Rules) -> Bool {
  for rule in rules.squares {
    written = unicode.nfd("{rule.square}{rule.forms.join("")}")
    if written.chars.any(c => is_ignored(rules, c)) { return false }
  }

  all = forms(rules)
  if all.any(a => all.any(b => a.letters == b.letters and a.square != b.square)) { return false }

  rules.alternatives.all(rule => {
    written = squares(rules, rule.written)
    written != typed(rules, rule.also)
      and not written.any(square => square.chars.all(is_mark))
      and (rule.not_on + rule.not_before + rule.not_after).all(text => can_be_matched(rules, text))
  })
}

// It has to begin with a letter that counts, or be only what's ignored.
fn can_be_matched(rules: Rules, text: Str) -> Bool {
  chars = visible(text)
  first = chars.first() else return false
  chars.all(c => is_ignored(rules, c)) or not (is_mark(first) or is_ignored(rules, first))
}

fn visible(text: Str) -> List<Char> { unicode.nfd(text).char_list().filter(c => c != '\u{200f}') }

fn is_mark(c: Char) -> Bool { c is '\u{308}' | '\u{5bb}' | '\u{5bc}' }

fn cased(rules: Rules, text: Str) -> Text {
  if rules.ignore_case { text.upper_ascii() } else { text }
}

// The only range here has nothing between its ends.
fn is_ignored(rules: Rules, c: Char) -> Bool {
  rules.ignore.any(item => cased(rules, item).contains(cased(rules, "{c}")))
}

// A letter or a square, and the ignored characters from there up to the next. A square's `form` is
// the letters that filled it.
data Unit { text: Text, form: Text = "", ignored: List<Char> = [] }

fn texts(units: [Unit]) -> List<Text> { units.map(unit => unit.text) }

fn letters(rules: Rules, text: Str) -> List<Unit> {
  var found = List<Unit>(), has_lost_letter = false
  for c in visible(text) {
    last = found.size - 1
    if is_ignored(rules, c) {
      if last >= 0 { found[last].ignored.push(c) }
      if unicode.is_letter(c) { has_lost_letter = true }
    } else if is_mark(c) and has_lost_letter {
      continue
    } else if is_mark(c) and last >= 0 {
      found[last].text = unicode.nfc("{found[last].text}{c}")
    } else {
      found.push(Unit { text: cased(rules, "{c}") })
      has_lost_letter = false
    }
  }

  found
}

data Form { letters: List<Text>, square: Text }

fn forms(rules: Rules) -> List<Form> {
  rules.squares.flat_map(rule => ([rule.square] + rule.forms).map(form => Form {
    letters: texts(letters(rules, form)),
    square: texts(letters(rules, rule.square)).join(""),
  }))
}

// The square of a single letter. If it's a form with more marks, they go on that form's
// square, and the form with the most marks of its own wins. That goes on while it uses up marks.
fn marked_square(all: [Form], letter: Str, spare: Str) -> Text {
  var ways = List<(Text, Text)>()
  for form in all {
    stem = unicode.nfd(form.letters.join(""))
    var marks = unicode.nfd(letter)
    for c in stem.chars {
      (before, after) = marks.cut_text("{c}")
      marks = "{before}{after else ""}"
    }

    if unicode.nfc("{stem}{marks}") == letter and marks.size < spare.size {
      ways.push((form.square, marks))
    }
  }

  (square, fewest) = ways.min_by(((_, marks)) => marks.size) else return letter
  marked_square(all, unicode.nfc("{square}{fewest}"), fewest)
}

fn units(rules: Rules, text: Str) -> List<Unit> {
  all = forms(rules)
  var rest = letters(rules, text), found = List<Unit>()
  while not rest.is_empty() {
    fitting = all.filter(form => texts(rest.first_items(form.letters.size)) == form.letters)
    longest = fitting.max_by(form => form.letters.size)
    size = longest?.letters.size else 1
    found.push(Unit {
      text: longest?.square else marked_square(all, rest[0].text, unicode.nfd(rest[0].text)),
      form: texts(rest[..size]).join(""),
      ignored: rest[..size].flat_map(letter => letter.ignored),
    })

    rest.remove_range(0, size)
  }

  found
}

// A word's squares just as it's written.
pub fn squares(rules: Rules, word: Str) -> Spelling { texts(units(rules, word)) }

// No form has a | or a ?, so each is a square that keeps its neighbors apart, unless a mark that
// counts has joined it. Such a mark has no letter, and is left in a square of its own.
fn squares_and_signs(rules: Rules, text: Str) -> Spelling {
  squares(rules, text).flat_map(square => {
    parts: List<Text> = if square.size > 1 and square[0] is '|' | '?' {
      [square[..1], square[1..]]
    } else {
      [square]
    }

    parts
  })
}

pub fn typed(rules: Rules, text: Str) -> Spelling {
  squares_and_signs(rules, text).filter(square => square != "|")
}

pub fn pattern(rules: Rules, text: Str) -> List<Text?> {
  typed(rules, text).map(square => if square == "?" { none } else { some(square) })
}

// Tries every choice in turn, beginning with what's written.
fn respelled(rules: Rules, word: [Unit], at: Int) -> List<Spelling> {
  rest = word[at..]
  first = rest.first() else return [[]]
  var ways: List<(Spelling, Int, List<Char>)> = [([first.text], 1, first.ignored)]
  for rule in rules.alternatives {
    written = units(rules, rule.written)
    if not written.is_empty()
        and begins_with(rest, written)
        and is_allowed(rules, rule, word, at, at + written.size) {
      last = written.size - 1
      left = rest[last].ignored.filter(c => not written[last].ignored.has(c))
      ways.push((typed(rules, rule.also), written.size, left))
    }
  }

  about_marks = rules.alternatives.filter(rule => units(rules, rule.written).is_empty())
  var found = Set<Spelling>()
  for (start, size, marks) in ways {
    end = at + size
    allowed = about_marks.filter(rule => is_allowed(rules, rule, word, end - 1, end))
    endings = respelled(rules, word, end)
    for added in additions(rules, allowed, marks) {
      for ending in endings { _ = found.add(start + added + ending) }
    }
  }

  found.keys()
}

// Tries each of the rule's texts on every run of squares that it could be about.
fn is_allowed(rules: Rules, rule: AlternativeRule, word: [Unit], start: Size, end: Size) -> Bool {
  next = List.filled_by(Size(word.size - end), more => (Int(end), end + 1 + more))
  earlier = List.filled_by(start, from => (from, Int(start)))
  not rule.not_on.any(text => matches_any(rules, text, word, [(start, end)]))
    and not rule.not_before.any(text => matches_any(rules, text, word, next))
    and not rule.not_after.any(text => matches_any(rules, text, word, earlier))
}

// Whether a condition's text matches just the squares of one of these runs.
fn matches_any(rules: Rules, text: Str, word: [Unit], runs: [(Int, Int)]) -> Bool {
  wanted = units(rules, text)
  runs.any(((from, to)) => if wanted.is_empty() {
    to - from == 1 and visible(text).all(c => word[from].ignored.has(c))
  } else {
    to - from == wanted.size and begins_with(word[from..to], wanted)
  })
}

// Tries every set of the rules about marks, and keeps those that use each of `marks` at most once.
fn additions(rules: Rules, about_marks: [AlternativeRule], marks: [Char]) -> List<Spelling> {
  var found = List<Spelling>()
  for set in 0..(1 << about_marks.size) {
    var used = List<Char>(), added = List<Text>()
    for i, rule in about_marks {
      if ((set >> i) & 1) == 0 { continue }
      used += rule.written.char_list()
      added += typed(rules, rule.also)
    }

    if used.all(c => marks.has(c)) and Set.of(used).size == used.size { found.push(added) }
  }

  found
}

// A square's own text matches all of its forms, and any other form only itself.
fn begins_with(word: [Unit], start: [Unit]) -> Bool {
  wanted = start.first() else return true
  first = word.first() else return false
  (first.text == wanted.form or first.form == wanted.form)
    and wanted.ignored.all(c => first.ignored.has(c))
    and begins_with(word[1..], start[1..])
}

pub fn spell(rules: Rules, word: Str) -> Spellings {
  all = respelled(rules, units(rules, word), 0).filter(spelling => not spelling.is_empty())
  if all.size > 64 { Spellings { all: [all[0]], has_too_many: true } } else { Spellings { all } }
}

// What an exception's texts make.
pub fn spell_as(rules: Rules, texts: [Text]) -> Spellings {
  all = texts.map(text => typed(rules, text)).filter(spelling => not spelling.is_empty())
  Spellings { all: Set.of(all).keys() }
}
