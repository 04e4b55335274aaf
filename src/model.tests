// A slow, plain reading of what README.md and NOTES.md say about alphabets, for tests to compare
// the program with. It calls none of the program's code, and only knows the characters below.
import unicode
import ./alphabet { AlternativeRule, Rules, Spelling, Spellings, SquareRule }

// What drawn words are made of. There are few, so that words and rules often meet.
pub table Piece   | written: Str {
  a               | "a"
  b               | "b"
  c               | "c"
  capital_a       | "A"
  ab              | "ab"
  a_umlaut        | "\u{e4}"
  mem             | "מ"
  final_mem       | "ם"
  mem_with_dagesh | "\u{fb3e}"
  umlaut          | "\u{308}"
  qubuts          | "\u{5bb}"
  dagesh          | "\u{5bc}"
  dash            | "-"
  direction_mark  | "\u{200f}"
}

pub type DrawnWord = List<Piece> where 1 <= it.size <= 7

pub fn text_of(pieces: [Piece]) -> Text { pieces.map(piece => piece.written).join("") }

// What drawn alphabets are made of.
pub type Rule =
  | keep_case
  | ignore_dash
  | ignore_umlaut
  | ignore_points
  | ignore_c
  | final_mem_is_mem
  | c_is_a
  | a_umlaut_is_b
  | ab_is_one
  | aba_is_one
  | ba_is_ab
  | b_may_go
  | a_may_be_bb
  | a_umlaut_may_be_ab
  | ab_may_split
  | mem_a_may_turn
  | final_mem_may_be_b
  | qubuts_may_add_mem
  | both_points_may_add_b
  | dagesh_may_add_a
  | dash_may_be_a
  | dashes_may_be_b
  | a_dash_may_be_mem
  | a_dash_b_may_be_bb
  | c_umlaut_may_be_mem
  | qubuts_dash_may_add_b
  | b_may_be_mem_in_places
  | qubuts_may_add_a_in_places

pub fn with_rule(take rules: Rules, rule: Rule) -> Rules {
  match rule {
    :keep_case => rules.ignore_case = false
    :ignore_dash => rules.ignore.push_unique("-")
    :ignore_umlaut => rules.ignore.push_unique("\u{308}")
    :ignore_points => rules.ignore.push_unique("\u{5bb}..\u{5bc}")
    :ignore_c => rules.ignore.push_unique("C")
    :final_mem_is_mem => add_square(edit rules, "מ", ["ם"])
    :c_is_a => add_square(edit rules, "a", ["c"])
    :a_umlaut_is_b => add_square(edit rules, "b", ["\u{e4}"])
    :ab_is_one => add_square(edit rules, "ab", [])
    :aba_is_one => add_square(edit rules, "aba", ["ba"])
    :ba_is_ab => add_square(edit rules, "ab", ["ba"])
    :b_may_go => add_alternative(edit rules, "b", "")
    :a_may_be_bb => add_alternative(edit rules, "a", "bb")
    :a_umlaut_may_be_ab => add_alternative(edit rules, "\u{e4}", "ab")
    :ab_may_split => add_alternative(edit rules, "ab", "a|b")
    :mem_a_may_turn => add_alternative(edit rules, "מa", "aם")
    :final_mem_may_be_b => add_alternative(edit rules, "ם", "b")
    :qubuts_may_add_mem => add_alternative(edit rules, "\u{5bb}", "ם")
    :both_points_may_add_b => add_alternative(edit rules, "\u{5bc}\u{5bb}", "b")
    :dagesh_may_add_a => add_alternative(edit rules, "\u{5bc}", "a")
    :dash_may_be_a => add_alternative(edit rules, "-", "a")
    :dashes_may_be_b => add_alternative(edit rules, "--", "b")
    :a_dash_may_be_mem => add_alternative(edit rules, "a-", "מ")
    :a_dash_b_may_be_bb => add_alternative(edit rules, "a-b", "bb")
    :c_umlaut_may_be_mem => add_alternative(edit rules, "c\u{308}", "מ")
    :qubuts_dash_may_add_b => add_alternative(edit rules, "\u{5bb}-", "b")
    :b_may_be_mem_in_places => rules.alternatives.push_unique(AlternativeRule {
      written: "b",
      also: "מ",
      not_before: ["b"],
      not_after: ["a", "ם"],
    })
    :qubuts_may_add_a_in_places => rules.alternatives.push_unique(AlternativeRule {
      written: "\u{5bb}",
      also: "a",
      not_on: ["מ"],
      not_before: ["\u{5bc}", "b"],
    })
  }

  rules
}

fn add_square(edit rules: Rules, square: alphabet.Form, forms: List<alphabet.Form>) {
  rules.squares.push_unique(SquareRule { square, forms })
}

fn add_alternative(edit rules: Rules, written: alphabet.RuleText, also: alphabet.RuleText) {
  rules.alternatives.push_unique(AlternativeRule { written, also })
}

// Leaves out each rule that can't go with those before it.
pub fn rules_of(drawn: [Rule]) -> Rules {
  var rules = Rules {}
  for rule in drawn {
    more = with_rule(rules, rule)
    if makes_sense(more) { rules = more }
  }

  rules
}

// Whether each of these rules can mean what it says.
pub fn makes_sense(rules: Rules) -> Bool {
  for rule in rules.squares {
    written = unicode.nfd("{rule.square}{rule.forms.join("")}")
    if written.chars.any(c => is_ignored(rules, c)) { return false }
  }

  all = forms(rules)
  if all.any(a => all.any(b => a.letters == b.letters and a.square != b.square)) { return false }

  rules.alternatives.all(rule => {
    all_texts = [rule.written] + rule.not_on + rule.not_before + rule.not_after
    squares(rules, rule.written) != typed(rules, rule.also)
      and all_texts.all(text => can_be_matched(rules, text))
  })
}

// It has to begin with a letter that counts, or be only what's ignored.
fn can_be_matched(rules: Rules, text: Str) -> Bool {
  chars = visible(text)
  first = chars.first() else return false
  chars.all(c => is_ignored(rules, c)) or not (is_mark(first) or is_ignored(rules, first))
}

fn visible(text: Str) -> List<Char> { unicode.nfd(text).char_list().filter(c => c != '\u{200f}') }

fn is_mark(c: Char) -> Bool { c is '\u{308}' | '\u{5bb}' | '\u{5bc}' }

fn cased(rules: Rules, text: Str) -> Text {
  if rules.ignore_case { text.upper_ascii() } else { text }
}

// The only range here has nothing between its ends.
fn is_ignored(rules: Rules, c: Char) -> Bool {
  rules.ignore.any(item => cased(rules, item).contains(cased(rules, "{c}")))
}

// A letter, a square, or an ignored character that isn't a mark, with the ignored marks that are on
// it. A square's `form` is the letters that filled it. If something ignored came between those,
// `parts` has all of them.
data Unit {
  text: Text,
  is_ignored: Bool = false,
  marks: List<Char> = [],
  form: Text = "",
  parts: List<Unit> = [],
}

fn counted(units: [Unit]) -> List<Unit> { units.filter(unit => not unit.is_ignored) }

fn texts(units: [Unit]) -> List<Text> { counted(units).map(unit => unit.text) }

// An ignored letter takes its marks with it. Those on a dash are the last letter's too.
fn letters(rules: Rules, text: Str) -> List<Unit> {
  var found = List<Unit>(), has_lost_letter = false
  for c in visible(text) {
    letter = found.find_last_where(unit => not unit.is_ignored)
    if is_mark(c) and (is_ignored(rules, c) or has_lost_letter) {
      if found.last()?.is_ignored == true { found[found.size - 1].marks.push(c) }
      if letter is some(at) and not has_lost_letter { found[at].marks.push(c) }
    } else if is_mark(c) and letter is some(at) {
      found[at].text = unicode.nfc("{found[at].text}{c}")
    } else {
      found.push(Unit { text: cased(rules, "{c}"), is_ignored: is_ignored(rules, c) })
      has_lost_letter = is_ignored(rules, c) and (has_lost_letter or unicode.is_letter(c))
    }
  }

  found
}

data Form { letters: List<Text>, square: Text }

fn forms(rules: Rules) -> List<Form> {
  rules.squares.flat_map(rule => ([rule.square] + rule.forms).map(form => Form {
    letters: texts(letters(rules, form)),
    square: texts(letters(rules, rule.square)).join(""),
  }))
}

// The square of a single letter. If it's a form with more marks, they go on that form's
// square, and the form with the most marks of its own wins. That goes on while it uses up marks.
fn marked_square(all: [Form], letter: Str, spare: Str) -> Text {
  var ways = List<(Text, Text)>()
  for form in all {
    stem = unicode.nfd(form.letters.join(""))
    var marks = unicode.nfd(letter)
    for c in stem.chars {
      (before, after) = marks.cut_text("{c}")
      marks = "{before}{after else ""}"
    }

    if unicode.nfc("{stem}{marks}") == letter and marks.size < spare.size {
      ways.push((form.square, marks))
    }
  }

  (square, fewest) = ways.min_by(((_, marks)) => marks.size) else return letter
  marked_square(all, unicode.nfc("{square}{fewest}"), fewest)
}

fn units(rules: Rules, text: Str) -> List<Unit> {
  all = forms(rules)
  var rest = letters(rules, text), found = List<Unit>()
  while not rest.is_empty() {
    if rest[0].is_ignored {
      found.push(rest.remove(0))
      continue
    }

    fitting = all.filter(form => texts(rest).first_items(form.letters.size) == form.letters)
    longest = fitting.max_by(form => form.letters.size)
    var parts = List<Unit>()
    while counted(parts).size < (longest?.letters.size else 1) { parts.push(rest.remove(0)) }

    form = texts(parts).join("")
    found.push(Unit {
      text: longest?.square else marked_square(all, form, unicode.nfd(form)),
      marks: counted(parts).flat_map(letter => letter.marks),
      form,
      parts: if parts.any(part => part.is_ignored) { parts } else { [] },
    })
  }

  found
}

// A word's squares just as it's written.
pub fn squares(rules: Rules, word: Str) -> Spelling { texts(units(rules, word)) }

// No form has a | or a ?, so each is a square that keeps its neighbors apart, unless a mark that
// counts has joined it. Such a mark has no letter, and is left in a square of its own.
fn squares_and_signs(rules: Rules, text: Str) -> Spelling {
  squares(rules, text).flat_map(square => {
    parts: List<Text> = if square.size > 1 and square[0] is '|' | '?' {
      [square[..1], square[1..]]
    } else {
      [square]
    }

    parts
  })
}

pub fn typed(rules: Rules, text: Str) -> Spelling {
  squares_and_signs(rules, text).filter(square => square != "|")
}

pub fn pattern(rules: Rules, text: Str) -> List<Text?> {
  typed(rules, text).map(square => if square == "?" { none } else { some(square) })
}

// The units that a rule's text needs. If it begins with marks, the first is any square with those.
fn wanted_by(rules: Rules, text: Str) -> List<Unit> {
  chars = visible(text)
  marks = chars[..(chars.find_where(c => not is_mark(c)) else chars.size)]
  if marks.is_empty() {
    units(rules, text)
  } else {
    [Unit { text: "", marks }] + units(rules, text)
  }
}

// Whether a rule's text names an ignored character that isn't a mark.
fn names_ignored(wanted: [Unit]) -> Bool {
  wanted.any(unit => unit.is_ignored or not unit.parts.is_empty())
}

// Whether a text matches all of `run`. Unless it names what's ignored, it looks past that.
fn matches(wanted: [Unit], run: [Unit]) -> Bool {
  is_exact = names_ignored(wanted)
  seen: List<Unit> = if is_exact { run } else { counted(run) }
  if seen.size != wanted.size { return false }

  for i, want in wanted {
    has = seen[i]
    if has.is_ignored != want.is_ignored or not want.marks.all(c => has.marks.has(c)) {
      return false
    }

    if want.text.is_empty() { continue }

    // A square's own text matches all of its forms, and any other form only itself.
    if has.text != want.text or (want.form != want.text and want.form != has.form) { return false }
    if is_exact and has.parts.map(part => part.text) != want.parts.map(part => part.text) {
      return false
    }
  }

  true
}

// Where each place ends that begins at `start`, and at which the rule applies.
fn places(rules: Rules, rule: AlternativeRule, word: [Unit], start: Int) -> List<Int> {
  wanted = wanted_by(rules, rule.written)
  var ends = List<Int>()
  for end in start + 1..=word.size {
    is_trimmed = names_ignored(wanted) or not (word[start].is_ignored or word[end - 1].is_ignored)
    if is_trimmed
        and matches(wanted, word[start..end])
        and is_allowed(rules, rule, word, start, end) {
      ends.push(end)
    }
  }

  ends
}

// Tries each of the rule's texts on every run that it could be about.
fn is_allowed(rules: Rules, rule: AlternativeRule, word: [Unit], start: Int, end: Int) -> Bool {
  place = texts(word[start..end])
  for to in start + 1..=word.size {
    is_on = if place.is_empty() { to == end } else { texts(word[start..to]) == place }
    if is_on and matches_any(rules, rule.not_on, word[start..to]) { return false }
    if to > end and matches_any(rules, rule.not_before, word[end..to]) { return false }
  }

  for from in 0..start {
    if matches_any(rules, rule.not_after, word[from..start]) { return false }
  }

  true
}

fn matches_any(rules: Rules, conditions: [alphabet.RuleText], run: [Unit]) -> Bool {
  conditions.any(text => matches(wanted_by(rules, text), run))
}

fn is_about_marks(rule: AlternativeRule) -> Bool { is_mark(visible(rule.written)[0]) }

// `squares` may stand for a word's units up to `end`, and leaves `marks` on the last of its
// squares.
data Way { squares: Spelling, end: Int, marks: List<Char> = [] }

// Tries every choice in turn, beginning with what's written.
fn respelled(rules: Rules, word: [Unit], at: Int) -> List<Spelling> {
  first = word.get(at) else return [[]]
  var ways: List<Way> = []
  for squares in [texts([first])] + parted(rules, first.parts, 0) {
    ways.push(Way { squares, end: at + 1, marks: counted([first]).flat_map(it => it.marks) })
  }

  for rule in rules.alternatives.filter(rule => not is_about_marks(rule)) {
    named = counted(units(rules, rule.written)).last()?.marks else []
    for end in places(rules, rule, word, at) {
      marks = counted(word[at..end]).last()?.marks else []
      ways.push(Way {
        squares: typed(rules, rule.also),
        end,
        marks: marks.filter(c => not named.has(c)),
      })
    }
  }

  var found = Set<Spelling>()
  for way in ways.flat_map(way => with_additions(rules, word, way)) {
    for ending in respelled(rules, word, way.end) { _ = found.add(way.squares + ending) }
  }

  found.keys()
}

// The ways to spell a square's `parts[from..]` that spell out something between its letters. No
// whole square is next to such a place, so a condition sees only what's ignored there.
fn parted(rules: Rules, parts: [Unit], from: Int) -> List<Spelling> {
  var found = List<Spelling>()
  for start in from..parts.size {
    if not parts[start].is_ignored { continue }

    first = (parts[..start].find_last_where(part => not part.is_ignored) else -1) + 1
    last = start + (parts[start..].find_where(part => not part.is_ignored) else 0)
    before = squares(rules, texts(parts[from..start]).join(""))
    for rule in rules.alternatives {
      for end in places(rules, rule, parts[first..last], start - first) {
        rest = squares(rules, texts(parts[first + end..]).join(""))
        for ending in [rest] + parted(rules, parts, first + end) {
          found.push(before + typed(rules, rule.also) + ending)
        }
      }
    }
  }

  found
}

// Tries every set of the rules about marks, and keeps those that use each mark at most once. A rule
// that also names what follows its marks uses that up too, so it comes last.
fn with_additions(rules: Rules, word: [Unit], way: Way) -> List<Way> {
  at = word[..way.end].find_last_where(unit => not unit.is_ignored) else return [way]
  offers = rules.alternatives.filter(is_about_marks)
    .flat_map(rule => places(rules, rule, word, at).map(end => (rule, end)))
    .sorted_by(((_, end)) => end > at + 1)

  var found = List<Way>()
  for set in 0..(1 << offers.size) {
    var more = way, used = List<Char>(), overlaps = false
    for i, (rule, end) in offers {
      if ((set >> i) & 1) == 0 { continue }
      used += wanted_by(rules, rule.written)[0].marks
      more.squares += typed(rules, rule.also)
      if end > at + 1 {
        overlaps = overlaps or more.end > at + 1
        more.end = end
      }
    }

    if not overlaps and used.all(c => way.marks.has(c)) and Set.of(used).size == used.size {
      found.push(more)
    }
  }

  found
}

pub fn spell(rules: Rules, word: Str) -> Spellings {
  if squares(rules, word).is_empty() { return Spellings { all: [] } }

  all = respelled(rules, units(rules, word), 0).filter(spelling => not spelling.is_empty())
  if all.size > 64 { Spellings { all: [all[0]], has_too_many: true } } else { Spellings { all } }
}

// What an exception's texts make.
pub fn spell_as(rules: Rules, texts: [Text]) -> Spellings {
  all = texts.map(text => typed(rules, text)).filter(spelling => not spelling.is_empty())
  Spellings { all: Set.of(all).keys() }
}
