// These tests break each rule in `State.rules` on purpose. The routes never do, so nothing else
// would notice if a rule were weakened or removed.

// Ann owns the bank "words", where Ed is an editor and Sam is a setter.
fn sample_state() -> State {
  var state = State {}
  add_bank(edit state, "words", "ann")
  set_role(edit state, "ed", :editor)
  set_role(edit state, "sam", :setter)
  add_word(edit state, "tea")
  add_style(edit state, "daily", "ed")
  state
}

fn add_bank(edit state: State, id: Str, owner: Str) {
  state.banks.put(id, Bank { name: "Words", owner })
}

fn set_role(edit state: State, person: Str, role: Role) {
  _ = state.banks.update("words", bank => { bank.people[person] = role })
}

// The word is also its entry's id.
fn add_word(edit state: State, word: Word) { state.save_entries("words", [(word, Entry { word })]) }

fn add_style(edit state: State, id: Str, editor: Str) {
  edition = Edition {
    version: 1,
    rules: Rules {},
    alphabet: Alphabet(Rules {}) catch _ { panic("no rules are bad") },
  }

  state.styles.put(("words", id), HouseStyle { name: "Paper", editor, edition })
}

// Returns whether the rules let `user_id` make this edit to the sample.
fn is_allowed(user_id: Str, make_edit: fn(edit State)) -> Bool {
  before = sample_state()
  var after = copy before, tx = saved_state.fake_tx(user_id, Moment.epoch())
  make_edit(edit after)
  saved_state.run_rules(before, after, edit tx)
  tx.broken_rule is none
}

test "only its owner changes a bank" {
  expect is_allowed("ann", state => state.banks.remove("words"))
  expect not is_allowed("bo", state => state.banks.remove("words"))
  expect not is_allowed("bo", state => add_bank(edit state, "words", "bo"))
  expect not is_allowed("bo", state => add_bank(edit state, "more", "ann"))
}

test "a bank's other people may only leave it" {
  expect is_allowed("sam", state => state.remove_person("words", "sam"))
  expect not is_allowed("sam", state => state.remove_person("words", "ed"))
  expect not is_allowed("sam", state => set_role(edit state, "sam", :editor))
  expect not is_allowed("bo", state => set_role(edit state, "bo", :setter))
}

test "only a bank's people change its entries" {
  expect is_allowed("sam", state => add_word(edit state, "milk"))
  expect not is_allowed("bo", state => add_word(edit state, "milk"))
  expect not is_allowed("bo", state => state.remove_entry("words", "tea"))
}

test "only its editor or the bank's owner changes an alphabet" {
  for user in ["ann", "ed", "sam", "bo"] {
    may = user == "ann" or user == "ed"
    expect is_allowed(user, state => state.styles.remove(("words", "daily"))) == may
    expect is_allowed(user, state => add_style(edit state, "weekly", user)) == may
  }

  expect not is_allowed("ed", state => add_style(edit state, "weekly", "sam"))
}

test "a bank has at most 20 alphabets" {
  expect is_allowed("ed", state => for i in 1..20 { add_style(edit state, "{i}", "ed") })
  expect not is_allowed("ed", state => for i in 1..21 { add_style(edit state, "{i}", "ed") })
}

test "a bank has at most 100 people" {
  expect is_allowed("ann", state => for i in 3..100 { set_role(edit state, "{i}", :setter) })
  expect not is_allowed("ann", state => for i in 3..101 { set_role(edit state, "{i}", :setter) })
}

test "a member owns at most 20 banks" {
  expect is_allowed("ann", state => for i in 1..20 { add_bank(edit state, "{i}", "ann") })
  expect not is_allowed("ann", state => for i in 1..21 { add_bank(edit state, "{i}", "ann") })
}

test "a removed member's banks are deleted, and nobody else's are" {
  var state = sample_state(), tx = saved_state.fake_tx("ann", Moment.epoch())
  add_bank(edit state, "other", "bo")
  state.remove_member(edit tx, "ann")
  expect state.banks.all().keys() == ["other"]
}
