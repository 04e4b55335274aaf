import error
import server/saved_state
import server/scenarios { becomes_true }
import ./alphabet { Alphabet, AlternativeRule, Rules, Spellings, SquareRule }
import ./clients { add_alphabet, add_word, import_words, new_bank, set_rules, sign_up, with_server }
import ./histories { History, ModelEntry, Paper, Step }
import ./samples { definition, hebrew }
import ./state { Definition, Entry }

test "a change reports the entries that became identical or changed length" with scenarios {
  with_server(() => {
    ann = sign_up("ann")
    bank = new_bank(ann)
    ids = import_words(ann, bank, ["סֵפֶר", "בית ספר", "סַפָּר", "שלום", "שלום"])
    paper = add_alphabet(ann, bank, `{}`)
    expect ann.get("{paper}/report").int_at("entries.size") == 0

    _ = set_rules(ann, paper, hebrew)
    report = ann.get("{paper}/report")
    expect report.int_at("version") == 2 and report.int_at("entries.size") == 3
    expect report.text_at("entries.0.became_identical_to.0.word") == "סַפָּר"
    expect report.text_at("entries.2.became_identical_to.0.id") == ids[0]
    expect report.json_at("entries.0.changed_length") == "false"
    expect report.json_at("entries.1.lengths_before") == "[7]"
    expect report.json_at("entries.1.lengths") == "[6]"

    // Sending the same rules again, adding a clue and adding a word all leave it as it was.
    _ = set_rules(ann, paper, hebrew)
    _ = ann.post("{bank}/entries/{ids[0]}/clues", `{"clue":"Book"}`)
    _ = add_word(ann, bank, "ספר")
    expect ann.get("{paper}/report").body == report.body

    _ = ann.delete("{bank}/entries/{ids[2]}")
    expect ann.get("{paper}/report").int_at("entries.size") == 1
  })
}

test "a word with too many spellings is reported, whenever it came" with scenarios {
  with_server(() => {
    ann = sign_up("ann")
    bank = new_bank(ann)
    paper = add_alphabet(ann, bank, `{"alternatives":[{"written":"A","also":"B"}]}`)
    _ = import_words(ann, bank, ["aaaaaa", "aaaaaaa"])
    report = ann.get("{paper}/report")
    expect report.int_at("entries.size") == 1 and report.text_at("entries.0.word") == "aaaaaaa"
    expect report.json_at("entries.0.too_many_spellings") == "true"
    expect report.json_at("entries.0.lengths_before") == "null"
  })
}

test "a large bank's report waits for its rebuild, and has each of many twins" with scenarios {
  with_server(() => {
    ann = sign_up("ann")
    bank = new_bank(ann)
    paper = add_alphabet(ann, bank, `{"ignore_case":false}`)
    for _ in 0..4 { _ = import_words(ann, bank, List.filled(500, "x")) }
    last = add_word(ann, bank, "X")

    expect set_rules(ann, paper, `{}`).status() == 202
    expect becomes_true(1m, () => {
      early = ann.get("{paper}/report")
      expect early.status() == 409 or early.int_at("version") == 2
      early.status() == 200
    })

    report = ann.get("{paper}/report?limit=200")
    expect report.text_at("entries.199.became_identical_to.0.id") == last

    var after = report.text_at("next")
    for _ in 0..9 {
      after = ann.get("{paper}/report?limit=200&after={after}").text_at("next")
    }

    end = ann.get("{paper}/report?after={after}")
    expect end.int_at("entries.size") == 1
      and end.int_at("entries.0.became_identical_to.size") == 20
    expect end.json_at("entries.0.has_more_identical") == "true"
  })
}

type Symbol = a | b | c | dash
type Short = List<Symbol> where it.size <= 2

fn text_of(symbols: [Symbol]) -> Text {
  symbols.map(symbol => if symbol is :dash { "-" } else { symbol.name }).join("")
}

data Toggles {
  ignores_dash: Bool,
  c_is_a: Bool,
  ab_is_one: Bool,
  b_may_go: Bool,
  a_may_be_bb: Bool,
}

fn Toggles.rules(self) -> Rules {
  var rules = Rules {}
  if @ignores_dash { rules.ignore = ["-"] }
  if @c_is_a { rules.squares.push(SquareRule { square: "A", forms: ["C"] }) }
  if @ab_is_one { rules.squares.push(SquareRule { square: "AB" }) }
  if @b_may_go {
    rules.alternatives.push(AlternativeRule { written: "B", also: "" })
  }

  if @a_may_be_bb {
    rules.alternatives.push(AlternativeRule { written: "A", also: "BB" })
  }

  rules
}

test "the report agrees with comparing every pair" (
  from: Toggles,
  to: Toggles,
  drawn: List<(Symbol, Short)>,
) {
  if from == to { return }

  words = drawn.first_items(12).map(((first, rest)) => text_of([first] + rest))

  var state = State(), tx = saved_state.fake_tx("ed", Moment.epoch())
  ids = words.map(_ => tx.new_id())
  key: (Text, Text) = ("words", "daily")
  state.add_style(tx, key, definition(from.rules()))
  state.continue_rebuild(edit tx, key)
  for i, word in words {
    if i == words.size / 2 {
      _ = state.redefine_style(edit tx, key, definition(to.rules()))
    }

    state.save_entries("words", [(ids[i], Entry { word })])
  }

  state.continue_rebuild(edit tx, key)
  current = state.styles.get(key)?.current else panic("there are no current rules")
  items = report_page(state, "words", current.index_id, paging.Wanted {}).items

  before = words.map(word => Alphabet(from.rules()).spell(word).all)
  after = words.map(word => Alphabet(to.rules()).spell(word).all)
  var expected = List<(Text, Bool, List<Text>)>()
  for i, id in ids {
    var twins = List<Text>()
    for j, other in ids {
      was_same = Set.of(before[i]).has_any(Set.of(before[j]))
      if i != j and not was_same and Set.of(after[i]).has_any(Set.of(after[j])) {
        twins.push(other)
      }
    }

    (was, now) = (before[i].map(it => it.size), after[i].map(it => it.size))
    resized = was.first() != now.first() or Set.of(was) != Set.of(now)
    if resized or not twins.is_empty() { expected.push((id, resized, twins.sorted())) }
  }

  expect items.map(item => {
    (copy item.id, item.changed_length, item.became_identical_to.map(twin => twin.id).sorted())
  }) == expected
}

// The ways in which many words can be alike. Each gives the nth word's ending.
type Likeness =
  | copies
  | anagrams
  | same_long_start
  | same_but_for_dashes
  | same_but_for_optional_letters
  | same_but_for_replaceable_letters

fn Likeness.ending(self, n: Size) -> Text {
  match self {
    :copies => "0"
    :anagrams => "{"0".repeat(n)}1{"0".repeat(100 - n)}"
    :same_long_start => "{"ש".repeat(110)}ת{n}"
    :same_but_for_dashes => "0{"-".repeat(n)}"
    :same_but_for_optional_letters => "0{optional[n / 10]}{optional[n % 10]}"
    :same_but_for_replaceable_letters => "0{replaceable[n / 10]}{replaceable[n % 10]}"
  }
}

const optional = "DEFGHIJKLM".char_list()
const replaceable = "NOPQRSTUVW".char_list()

fn with_loose_letters(toggles: Toggles) -> Definition {
  var rules = toggles.rules()
  for c in optional {
    rules.alternatives.push(AlternativeRule { written: "{c}", also: "" })
  }

  for c in replaceable {
    rules.alternatives.push(AlternativeRule { written: "{c}", also: "X" })
  }

  definition(rules)
}

type Crowd = Int where 40 <= it <= 100

test "however alike the words are, an entry is compared with few but the twins that it names" (
  from: Toggles,
  to: Toggles,
  start: Short,
  likeness: Likeness,
  size: Crowd,
) {
  if from == to { return }

  var state = State(), tx = saved_state.fake_tx("ed", Moment.epoch())
  key: (Text, Text) = ("words", "daily")
  state.add_style(tx, key, with_loose_letters(from))
  state.continue_rebuild(edit tx, key)
  for n in 0..size {
    word = "{text_of(start)}{likeness.ending(n)}"
    state.save_entries("words", [(tx.new_id(), Entry { word })])
  }

  _ = state.redefine_style(edit tx, key, with_loose_letters(to))
  state.continue_rebuild(edit tx, key)
  current = state.styles.get(key)?.current else panic("there are no current rules")
  changes = state.index.all().under(current.index_id).values().filter_map(row => respelling(row))
  expect changes.size == size

  var finder = TwinFinder { index_id: current.index_id }, allowed = 0
  for change in changes {
    // An entry also meets itself, one twin that shows there are more, and one to spare.
    allowed += change.after.size * (min(finder.twins(state, change).size, max_twins + 2) + 1)
  }

  expect finder.compared <= allowed
}

fn model_lengths(spellings: Spellings) -> List<Int> {
  var lengths = List<Int>()
  for spelling in spellings.all { lengths.push_unique(spelling.size) }
  lengths
}

fn are_new_twins(a: ModelEntry, b: ModelEntry) -> Bool {
  a.id != b.id
    and a.before is some(a_was)
    and b.before is some(b_was)
    and not Set.of(a_was.all).has_any(Set.of(b_was.all))
    and Set.of(a.spellings.all).has_any(Set.of(b.spellings.all))
}

fn model_item(paper: Paper, entry: ModelEntry) -> Item? {
  lengths = model_lengths(entry.spellings)
  lengths_before = entry.before.map(it => model_lengths(it))
  changed_length = lengths_before is some(was)
    and (was.first() != lengths.first() or was.sorted() != lengths.sorted())
  twins = paper.entries.filter(other => are_new_twins(entry, other))
  if not (changed_length or twins.size > 0 or entry.spellings.has_too_many) { return none }

  Item {
    id: entry.id,
    word: entry.word,
    changed_length,
    lengths_before,
    lengths,
    became_identical_to: twins.first_items(20).map(twin => Twin { id: twin.id, word: twin.word }),
    has_more_identical: twins.size > 20,
    too_many_spellings: entry.spellings.has_too_many,
  }
}

fn expect_report_as_in_model(state: State, paper: Paper) {
  if paper.asked is not none {
    expect report_for(
      state,
      histories.owner,
      histories.bank,
      paper.id,
      paging.Wanted {},
    ) fails error.Error { status: 409, .. }
    return
  }

  expected = paper.entries.filter_map(entry => model_item(paper, entry))
  var after = ""
  for start in 0..max(expected.size, 1) by 2 {
    page = report_for(state, histories.owner, histories.bank, paper.id, paging.Wanted {
      after,
      limit: 2,
    })

    expect page.entries == expected[start..].first_items(2)
    expect (page.next is none) == (start + 2 >= expected.size)
    after = page.next else ""
  }
}

test "whatever happens around a rebuild, the report's pages agree with the model" (
  history: History,
) {
  history.replay(expect_report_as_in_model)
}

test "the report's pages agree with the model through a busy rebuild" {
  each(histories.busy(), histories.busy_with_exceptions()).replay(expect_report_as_in_model)
}

test "an entry's twins are in the order that they were added, whichever spelling they share" {
  History {
    choices: [[:a_may_be_bb, :c_is_a], []],
    words: [[:a], [:b, :b], [:c]],
    steps: [],
  }.replay(expect_report_as_in_model)
}

test "an entry has more twins only past the twentieth" {
  steps = List.filled(each(19, 20, 21, 22), Step.add([:c]))
  History { choices: [[:c_is_a], []], words: [[:a]], steps }.replay(expect_report_as_in_model)
}
