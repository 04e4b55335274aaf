// These tests break each rule in `State.rules` on purpose. The routes never do, so nothing else
// would notice if a rule were weakened or removed.

import json
import ./histories { History, Paper }
import ./samples { definition }

// Ann owns the bank "words", where Ed is an editor and Sam is a setter.
fn sample_state() -> State {
  var state = State {}
  add_bank(edit state, "words", "ann")
  set_role(edit state, "ed", :editor)
  set_role(edit state, "sam", :setter)
  add_word(edit state, "tea")
  add_style(edit state, "daily", "ed")
  state
}

fn add_bank(edit state: State, id: Str, owner: Str) {
  state.banks.put(id, Bank { name: "Words", owner })
}

fn set_role(edit state: State, person: Str, role: Role) {
  _ = state.banks.update("words", bank => { bank.people[person] = role })
}

// The word is also its entry's id.
fn add_word(edit state: State, word: Word) { state.save_entries("words", [(word, Entry { word })]) }

fn tx_of(user_id: Str) -> Tx { saved_state.fake_tx(user_id, Moment.epoch()) }

fn add_style(edit state: State, id: Str, editor: Str) {
  var tx = tx_of(editor)
  state.add_style(tx, ("words", id), definition(Rules {}))
  state.continue_rebuild(edit tx, ("words", id))
}

fn finish_cleanups(edit state: State) {
  var tx = tx_of("")
  while state.cleanups.all().keys().first() is some(id) { state.clean_up(edit tx, id) }
}

// Returns whether the rules let `user_id` make this edit to the sample.
fn is_allowed(user_id: Str, make_edit: fn(edit State)) -> Bool {
  is_allowed_from(sample_state(), user_id, make_edit)
}

fn is_allowed_from(before: State, user_id: Str, make_edit: fn(edit State)) -> Bool {
  var after = copy before, tx = saved_state.fake_tx(user_id, Moment.epoch())
  make_edit(edit after)
  saved_state.run_rules(before, after, edit tx)
  tx.broken_rule is none
}

test "only its owner changes a bank" {
  expect is_allowed("ann", state => state.banks.remove("words"))
  expect not is_allowed("bo", state => state.banks.remove("words"))
  expect not is_allowed("bo", state => add_bank(edit state, "words", "bo"))
  expect not is_allowed("bo", state => add_bank(edit state, "more", "ann"))
}

test "a bank's other people may only leave it" {
  expect is_allowed("sam", state => state.remove_person("words", "sam"))
  expect not is_allowed("sam", state => state.remove_person("words", "ed"))
  expect not is_allowed("sam", state => set_role(edit state, "sam", :editor))
  expect not is_allowed("bo", state => set_role(edit state, "bo", :setter))
}

test "someone who leaves a bank can't change it on their way out" {
  expect not is_allowed("sam", state => {
    state.remove_person("words", "sam")
    match each(0..5) {
      0 => state.remove_person("words", "ed")
      1 => set_role(edit state, "ed", :setter)
      2 => set_role(edit state, "bo", :setter)
      3 => _ = state.banks.update("words", bank => { bank.name = "Renamed" })
      else => _ = state.banks.update("words", bank => { bank.owner = "sam" })
    }
  })
}

test "only a bank's people change its entries" {
  expect is_allowed("sam", state => add_word(edit state, "milk"))
  expect not is_allowed("bo", state => add_word(edit state, "milk"))
  expect not is_allowed("bo", state => state.remove_entry("words", "tea"))
  expect not is_allowed("ann", state => state.save_entries("gone", [("a", Entry { word: "a" })]))
}

test "only its editor or the bank's owner changes an alphabet" {
  for user in ["ann", "ed", "sam", "bo"] {
    may = user == "ann" or user == "ed"
    expect is_allowed(user, state => state.styles.remove(("words", "daily"))) == may
    expect is_allowed(user, state => add_style(edit state, "weekly", user)) == may
  }

  expect not is_allowed("ed", state => add_style(edit state, "weekly", "sam"))
  var tx = tx_of("")
  for new in [definition(Rules {}, "Renamed"), definition(Rules { ignore_case: false })] {
    expect not is_allowed("", state => _ = state.redefine_style(edit tx, ("words", "daily"), new))
  }
}

test "a rebuild can't bring in rules that the editor didn't ask for" {
  key: (Text, Text) = ("words", "daily")
  var before = sample_state(), tx = tx_of("ed")
  _ = before.redefine_style(edit tx, key, definition(Rules { ignore: ["-"] }))
  expect is_allowed_from(before, "", state => state.continue_rebuild(edit tx, key))

  other = Alphabet(Rules { ignore: ["+"] })
  expect not is_allowed_from(before, "", state => {
    _ = state.styles.update(key, style => if edit style.current is some(it) { it.alphabet = other })
  })

  expect not is_allowed_from(before, "", state => {
    _ = state.styles.update(key, style => {
      if edit style.rebuild is some(it) { it.edition.alphabet = other }
    })
  })
}

test "an index that's searched has every entry" {
  expect not is_allowed("ann", state => state.entries.put(("words", "milk"), Entry {
    word: "milk",
  }))

  expect not is_allowed("ann", state => state.entries.remove(("words", "tea")))
  expect not is_allowed("ann", state => {
    state.add_style(tx_of("ann"), ("words", "weekly"), definition(Rules {}))
    _ = state.styles.update(("words", "weekly"), style => { style.current = style.latest() })
  })
}

test "no index keeps a word's old spellings, even one that's being rebuilt" {
  key: (Text, Text) = ("words", "daily")
  var before = sample_state(), tx = tx_of("ed")
  add_word(edit before, "water")
  _ = before.redefine_style(edit tx, key, definition(Rules { ignore: ["-"] }))
  before.continue_rebuild(edit tx, key, batch_size: 1)

  row_key: (Int, Text) = (each(1, 2), "tea")
  stale = before.index.get(row_key) else panic("both indexes have the first entry")
  (is_deleted, is_stale) = (each(false, true), each(false, true))
  expect is_stale != is_allowed_from(before, "sam", state => {
    if is_deleted {
      state.remove_entry("words", "tea")
    } else {
      state.save_entries("words", [("tea", Entry { word: "milk" })])
    }

    if is_stale { state.index.put(row_key, stale) }
  })
}

const tea_in_daily: ExceptionKey = ("words", "daily", "tea")

fn state_with_exception() -> State {
  var state = sample_state()
  state.save_exception(tea_in_daily, Exception { texts: ["tee"] })
  state
}

test "only an alphabet's editor or the bank's owner sets, changes or deletes an exception" {
  user = each("ann", "ed", "rival", "sam", "bo", "")
  var before = each(sample_state(), state_with_exception())
  set_role(edit before, "rival", :editor)
  exception: Exception? = each(none, some(Exception { texts: ["chai"] }))
  expect is_allowed_from(before, user, state => state.save_exception(tea_in_daily, exception))
    == (user == "ann" or user == "ed" or before.exceptions.get(tea_in_daily) == exception)
}

test "an exception goes with its word, whoever changes or deletes that" {
  (is_deleted, is_kept) = (each(false, true), each(false, true))
  expect is_kept != is_allowed_from(state_with_exception(), "sam", state => {
    if is_deleted {
      state.remove_entry("words", "tea")
    } else {
      state.save_entries("words", [("tea", Entry { word: "milk" })])
    }

    if is_kept {
      state.exceptions.put(tea_in_daily, Exception { texts: ["tee"] })
    }
  })
}

test "a deleted alphabet's exceptions go too, and no other's do" {
  var state = state_with_exception(), tx = tx_of("ed")
  add_style(edit state, "daily too", "ed")
  state.save_exception(("words", "daily too", "tea"), Exception { texts: ["chai"] })
  for i in 0..2_500 {
    add_word(edit state, "{i}")
    state.save_exception(("words", "daily", "{i}"), Exception { texts: ["x"] })
  }

  state.remove_style(edit tx, ("words", "daily"))
  expect is_allowed_from(state, "", after => finish_cleanups(edit after))
  finish_cleanups(edit state)
  expect state.exceptions.all().keys() == [("words", "daily too", "tea")]

  state.remove_bank(edit tx, "words")
  finish_cleanups(edit state)
  expect state.exceptions.size() == 0
}

test "a bank has at most 20 alphabets" {
  expect is_allowed("ed", state => for i in 1..20 { add_style(edit state, "{i}", "ed") })
  expect not is_allowed("ed", state => for i in 1..21 { add_style(edit state, "{i}", "ed") })
}

test "a bank has at most 100 people" {
  expect is_allowed("ann", state => for i in 3..100 { set_role(edit state, "{i}", :setter) })
  expect not is_allowed("ann", state => for i in 3..101 { set_role(edit state, "{i}", :setter) })
}

test "a member owns at most 20 banks" {
  expect is_allowed("ann", state => for i in 1..20 { add_bank(edit state, "{i}", "ann") })
  expect not is_allowed("ann", state => for i in 1..21 { add_bank(edit state, "{i}", "ann") })
}

test "a removed member's banks are deleted, and nobody else's are" {
  var state = sample_state(), tx = saved_state.fake_tx("ann", Moment.epoch())
  add_bank(edit state, "other", "bo")
  state.save_entries("other", [("a", Entry { word: "a" })])
  for i in 0..2_500 { add_word(edit state, "{i}") }
  state.remove_member(edit tx, "ann")
  finish_cleanups(edit state)
  expect state.banks.all().keys() == ["other"] and state.entries.all().keys() == [("other", "a")]
  expect state.styles.size() == 0 and state.index.size() == 0
}

type Slot = Int where 0 <= it < 6
type Choice = Int where 0 <= it < 4
type Step = save(Slot, Choice) | remove(Slot) | redefine(Choice) | batch

const sample_words: List<Word> = ["a-b", "Ab", "-", "ba"]

fn sample_rules(choice: Choice) -> Rules {
  json.decode<Rules>(
    [
      `{}`,
      `{"ignore": ["-"]}`,
      `{"ignore_case": false, "squares": [{"square": "Ab"}]}`,
      `{"alternatives": [{"written": "B", "also": "CD"}]}`,
    ][choice]
  ) catch _ {
    panic("the rules aren't JSON")
  }
}

test "whatever happens during a rebuild, searches see every entry under one set of rules" (
  steps: List<Step>,
) {
  var state = sample_state()
  var words: Map<Text, Text> = Map.of_pairs([("tea", "tea")])
  var asked = Rules {}
  var tx = tx_of("ed")
  key: (Text, Text) = ("words", "daily")
  for step in steps + List.filled(4, Step.batch) {
    match step {
      :save(slot, choice) => {
        words["{slot}"] = sample_words[choice]
        state.save_entries("words", [("{slot}", Entry { word: sample_words[choice] })])
      }
      :remove(slot) => {
        _ = words.swap_remove("{slot}")
        state.remove_entry("words", "{slot}")
      }
      :redefine(choice) => {
        asked = sample_rules(choice)
        _ = state.redefine_style(edit tx, key, definition(asked))
      }
      :batch => state.continue_rebuild(edit tx, key, batch_size: 2)
    }

    current = state.styles.get(key)?.current else panic("there are no current rules")
    rows = state.index.all().under(current.index_id).to_list()
    afresh = Alphabet(current.rules)
    expect Map.of(rows, (((_, id), row)) => (id, row.spellings))
      == Map.of_pairs(words.map((id, word) => (copy id, afresh.spell(word))))
  }

  // The last rules have taken effect, and no other index is left behind.
  finish_cleanups(edit state)
  expect state.styles.get(key)?.current?.rules == asked and state.index.size() == words.size
}

test "a version never stands for two sets of rules" (steps: List<Step>) {
  var state = sample_state(), tx = tx_of("ed"), seen = Map<Int, Rules>()
  key: (Text, Text) = ("words", "daily")
  for step in steps {
    match step {
      :redefine(choice) => _ = state.redefine_style(edit tx, key, definition(sample_rules(choice)))
      :batch => state.continue_rebuild(edit tx, key)
      else => {}
    }

    style = state.styles.get(key) else panic("the alphabet has gone")
    for edition in style.editions() {
      expect seen.get_or_insert(edition.version, edition.rules) == edition.rules
    }
  }
}

fn expect_index_as_in_model(state: State, paper: Paper) {
  style = state.styles.get((histories.bank, paper.id)) else panic("the alphabet has gone")
  current = style.current else panic("there are no current rules")
  expect current.rules == paper.rules and style.rebuild?.edition.rules == paper.asked

  rows = state.index.all().under(current.index_id).to_list()
  expect rows.map((((_, id), row)) => (id, row.spellings, row.before))
    == paper.entries.map(entry => (entry.id, entry.spellings, entry.before))

  exceptions = state.exceptions.all().under((histories.bank, paper.id)).to_list()
  expect exceptions.map(((key, exception)) => (key.2, exception.texts.map(text => "{text}")))
    == paper.entries.filter_map(entry => (entry.id, try entry.exception))
}

test "each index has its entries' spellings under its own rules, and those before" (
  history: History,
) {
  history.replay(expect_index_as_in_model)
}

test "each index agrees with the model through a busy rebuild" {
  each(histories.busy(), histories.busy_with_exceptions()).replay(expect_index_as_in_model)
}
