// The stored data, and the rules that every change to it follows.
part cleanups, in_step, indexing

import runtime
import system
import xxh
import server/jobs
import server/saved_state { Tx }
import server/store
import ./alphabet { Alphabet, Rules, Spelling, Spellings, Square }

pub type Name = Text where 1 <= it.size <= 200

pub type Role = editor | setter

// `people` has everyone but the owner, by their member ids.
pub data Bank { name: Name, owner: Text, people: Map<Text, Role> = Map() }

pub fn Bank.admits(self, user_id: Str) -> Bool { @owner == user_id or @people.has(user_id) }

// Whether a user may define an alphabet whose editor is `editor_id`.
pub fn Bank.lets_define(self, user_id: Str, editor_id: Str) -> Bool {
  @owner == user_id or (@people.get(user_id) is some(:editor) and editor_id == user_id)
}

pub data BankIndexes { owner: store.Index<Text>, person: store.Index<Text> }

pub BankIndexes is store.Indexes<Text, Bank> {
  fn add_keys(edit self, _id: Text, bank: Bank) {
    claim every id: Text { @owner.has(id) == ((old @owner).has(id) or id == bank.owner) }

    @owner.add(bank.owner)
    @person.add(bank.owner)
    for id, _ in bank.people { @person.add(id) }
  }
}

// A word is stored as it was typed. It's never trimmed or normalized.
pub type Word = Text
  where not it.is_blank() and it.char_count() <= 200, "must have 1 to 200 characters"

pub type Clue = Text where 1 <= it.size <= 1_000
pub type Clues = List<Clue> where it.size <= 100
pub type FieldName = Text where 1 <= it.size <= 100
pub type FieldValue = Text where it.size <= 1_000
pub type Fields = Map<FieldName, FieldValue> where it.size <= 50
pub data Entry { word: Word, clues: Clues = [], fields: Fields = Map() }

// Unlike a word, one of these may be blank, since a space can take a square.
pub type ExceptionText = Text where it.char_count() <= 200, "must have at most 200 characters"
pub type ExceptionTexts = List<ExceptionText> where 1 <= it.size <= 64

// The texts that an entry is spelled by under one alphabet, in place of its word. They're stored as
// they were sent, so that each edition can read them afresh.
pub data Exception { texts: ExceptionTexts }

// The ids of a bank, one of its alphabets and one of its entries.
pub type ExceptionKey = (Text, Text, Text)

// How an alphabet spells an entry, given its exception there if it has one.
fn spell_entry(alphabet: Alphabet, word: Word, exception: Exception?) -> Spellings {
  if exception is some(it) { alphabet.spell_as(it.texts) } else { alphabet.spell(word) }
}

// One version of an alphabet's rules, which has an index of its own.
pub data Edition { version: Int, rules: Rules, alphabet: Alphabet, index_id: Int }

// Whether its index already spells as a new one for these rules would.
fn Edition.serves(self, rules: Rules) -> Bool { @rules == rules and not @alphabet.is_outdated() }

// An edition whose index has every entry up to the id `done_through`, and maybe some after it.
pub data Rebuild { edition: Edition, done_through: Text, due: Moment }

// A publication's alphabet. `editor` is the id of the member who made it. Searches use `current`,
// which is none until the first index is complete. `abandoned_version` is that of the last rebuild
// to be given up, so that it isn't used again.
pub data HouseStyle {
  name: Name,
  editor: Text,
  current: Edition?,
  rebuild: Rebuild?,
  abandoned_version: Int = 0,
}

// The rules that the editor last asked for.
pub fn HouseStyle.latest(self) -> Edition {
  @rebuild?.edition else @current else panic("an alphabet has rules")
}

fn HouseStyle.editions(self) -> List<Edition> { [@current, @rebuild?.edition].filter_map(it => it) }

fn HouseStyle.index_ids(self) -> List<Int> {
  [@current?.index_id, @rebuild?.edition.index_id].filter_map(id => id)
}

pub data StyleIndexes { rebuilds: store.Due }

pub StyleIndexes is store.Indexes<(Text, Text), HouseStyle> {
  fn add_keys(edit self, _key: (Text, Text), style: HouseStyle) {
    @rebuilds.add(style.rebuild?.due)
  }
}

// Entries and styles are keyed by their bank and their id, and `index` by an index's id and an
// entry's. Those three and the exceptions have to agree, so only this module's methods can change
// them.
pub type State {
  pub banks: store.Table<Text, Bank, store.InMemory, BankIndexes> = store.Table(),
  pub readonly entries: store.Table<(Text, Text), Entry> = store.Table(),
  pub readonly styles: store.Table<(Text, Text), HouseStyle, store.InMemory, StyleIndexes> =
    store.Table(),
  pub readonly exceptions: store.Table<ExceptionKey, Exception> = store.Table(),
  pub readonly index: store.Table<(Int, Text), Indexed, store.InMemory, IndexKeys> = store.Table(),
  indexes_made: Int = 0,
  pub readonly cleanups: store.Table<Text, Cleanup, store.InMemory, CleanupIndexes> = store.Table(),
}

pub State is store.Tables

pub fn State.new() -> State { State {} }

pub const database = saved_state.Database<State>.new()

pub fn State.remove_bank(edit self, edit tx: Tx, bank_id: Str) {
  claim @banks.row(bank_id) is none and @banks.differs_only_at(old @banks, bank_id)
  claim every key: (Text, Text) {
    if key.0 == bank_id {
      @styles.row(key) is none
    } else {
      identical(@styles.row(key), (old @styles).row(key))
    }
  }

  // A new table won't compile until it's listed here.
  State { banks: _, entries: _, styles: _, exceptions: _, index: _, indexes_made: _, cleanups: _ } =
    self
  @banks.remove(bank_id)
  @discard(edit tx, :entries_of_bank(bank_id))
  keys = @styles.keys_in(:under(bank_id))
  for key in keys {
    invariant every other: (Text, Text) {
      other.0 == bank_id or identical(@styles.row(other), (old @styles).row(other))
    }

    @remove_style(edit tx, key)
  }
}

// When long work takes its next step, which is after the other work that's waiting.
fn next_turn(due: Moment, now: Moment) -> Moment { max(now, due + 1ms) }

pub fn State.remove_person(edit self, bank_id: Str, person_id: Str) {
  claim @banks.differs_only_at(old @banks, bank_id)
  claim if (old @banks).row(bank_id) is some(was) {
    @banks.row(bank_id) is some(now) and has_only_left(person_id, was, now)
  } else {
    @banks.row(bank_id) is none
  }

  _ = @banks.update(bank_id, bank => bank.people.retain((id, _) => id != person_id))
}

// Deletes a removed member's banks, and takes them out of the others. The library calls it as that
// member.
pub fn State.remove_member(edit self, edit tx: Tx, _member_id: Str) {
  for id in @banks.all_with_key(it => it.owner, tx.user_id).keys() {
    // The only alphabets to go are in the banks that they owned.
    invariant every key: (Text, Text) {
      identical(@styles.row(key), (old @styles).row(key))
        or (@styles.row(key) is none and (old @banks).row(key.0)?.owner == tx.user_id)
    }

    @remove_bank(edit tx, id)
  }

  for id in @banks.all_with_key(it => it.person, tx.user_id).keys() {
    @remove_person(id, tx.user_id)
  }
}

// Whether `now` is `was` without this person, and is otherwise the same.
fn has_only_left(person_id: Str, was: Bank, now: Bank) -> Bool {
  (now.name, now.owner) == (was.name, was.owner)
    and now.people.all((id, role) => id != person_id and was.people.get(id) == role)
    and was.people.all((id, _) => id == person_id or now.people.has(id))
}

// Its owner may change a bank in any way but giving it away, and anyone else may only leave it.
fn may_change_bank(user_id: Str, before: Bank?, after: Bank?) -> Bool {
  match (before, after) {
    (some(was), some(now)) if was.owner != user_id => has_only_left(user_id, was, now)
    else => (before?.owner else user_id) == user_id and (after?.owner else user_id) == user_id
  }
}

// A rebuild runs for nobody, and may move on as long as it leaves alone what the editor asked for.
// Searches go on using the rules that they did, or take up those.
fn is_only_progress(before: HouseStyle?, after: HouseStyle?) -> Bool {
  before is some(was)
    and after is some(now)
    and (was.name, was.editor) == (now.name, now.editor)
    and was.latest() == now.latest()
    and (now.current == was.current or now.current == was.latest())
}

fn may_change_style(user_id: Str, bank: Bank, before: HouseStyle?, after: HouseStyle?) -> Bool {
  bank.lets_define(user_id, before?.editor else user_id)
    and bank.lets_define(user_id, after?.editor else user_id)
}

// The banks whose entries or alphabets have changed. An import changes many rows of one bank, and a
// rule about the whole bank needs to be tested only once.
fn changed_banks(before: State, after: State) -> Set<Text> {
  var ids = Set<Text>()
  _ = after.entries.all_changes(before.entries, ((id, _), _, _) => {
    _ = ids.add(id)
    true
  })

  _ = after.styles.all_changes(before.styles, ((id, _), _, _) => {
    _ = ids.add(id)
    true
  })

  ids
}

// Whether each index that the bank's searches use has as many rows as the bank has entries.
fn State.is_fully_indexed(self, bank_id: Str) -> Bool {
  size = @entries.count_under(bank_id)
  index_ids = @styles.all().under(bank_id).map(row => row.value().current?.index_id)
  index_ids.filter_map(id => id).all(id => @index.count_under(id) == size)
}

// Whether each of the bank's indexes has the spellings of `word` for this entry, or no row for it
// if that's none, and no alphabet has an exception for it.
fn State.is_indexed_as(self, bank_id: Str, id: Str, word: Text?) -> Bool {
  @styles.all().under(bank_id).to_list().all((((_, style_id), style)) => {
    not @exceptions.has((bank_id, style_id, id)) and style.editions().all(edition => {
      @index.get((edition.index_id, id))?.spellings == word.map(it => edition.alphabet.spell(it))
    })
  })
}

// Whether a user may set or delete the exception with this key.
fn State.lets_except(self, user_id: Str, key: ExceptionKey) -> Bool {
  @banks.get(key.0) is some(bank)
    and @styles.get((key.0, key.1)) is some(style)
    and bank.lets_define(user_id, style.editor)
}

// Whether the word or the alphabet that an exception was for has gone.
fn has_lapsed(before: State, after: State, key: ExceptionKey) -> Bool {
  not after.styles.has((key.0, key.1))
    or before.entries.get((key.0, key.2))?.word != after.entries.get((key.0, key.2))?.word
}

pub State is saved_state.Stored {
  keeps_members = true

  // This runs after every change, whichever route or job made it. If a rule is broken, nothing is
  // saved. A rule with a message is one that a request may break, and it gets 409.
  fn rules(before: State, after: State, edit tx: Tx) {
    // A new table won't compile until it's listed here.
    State { banks, entries, styles, exceptions, index: _, indexes_made: _, cleanups: _ } = after

    by_owner =
      banks.all_changes(before.banks, (_, was, now) => may_change_bank(tx.user_id, was, now))
    kept_by_owner = tx.keeps_rule("only its owner changes a bank", by_owner)
    proved require kept_by_owner

    by_its_people = entries.all_changes(before.entries, ((bank_id, _), _, now) => {
      if banks.get(bank_id) is some(bank) { bank.admits(tx.user_id) } else { now is none }
    })

    kept_by_its_people = tx.keeps_rule("only a bank's people change its entries", by_its_people)
    proved require kept_by_its_people

    by_its_editor = styles.all_changes(before.styles, ((bank_id, _), was, now) => {
      is_only_progress(was, now)
        or (before.banks.get(bank_id) is some(bank)
          and may_change_style(tx.user_id, bank, was, now))
    })

    kept_by_its_editor =
      tx.keeps_rule("only its editor or the bank's owner changes an alphabet", by_its_editor)
    proved require kept_by_its_editor

    set_by_its_editor = exceptions.all_changes(before.exceptions, (key, _, now) => {
      now is none or before.lets_except(tx.user_id, key)
    })

    kept_set_by_its_editor = tx.keeps_rule(
      "only an alphabet's editor or the bank's owner sets an exception",
      set_by_its_editor,
    )
    proved require kept_set_by_its_editor

    is_rightly_dropped = exceptions.all_changes(before.exceptions, (key, _, now) => {
      now is not none or has_lapsed(before, after, key) or before.lets_except(tx.user_id, key)
    })

    tx.guard_rule(
      "anyone else drops an exception only with its word or alphabet",
      is_rightly_dropped,
    )

    changed = changed_banks(before, after)
    is_indexed = changed.all(bank_id => after.is_fully_indexed(bank_id))
    tx.guard_rule("an index that's searched has every entry", is_indexed)

    // New entries are left out, since spelling them again would double an import's work.
    is_respelled = entries.all_changes(before.entries, ((bank_id, id), was, now) => {
      was is none or was?.word == now?.word or after.is_indexed_as(bank_id, id, now?.word)
    })

    tx.guard_rule("no index or exception keeps a word's old spellings", is_respelled)
    if not tx.skips_proof {
      proved require if before.is_in_step() { after.is_in_step() }
    }

    tx.guard_rule(
      "a bank has at most 20 alphabets",
      changed.all(bank_id => styles.count_under(bank_id) <= 20),
      message: "A bank can have at most 20 alphabets.",
    )

    tx.guard_rule(
      "a bank has at most 500,000 entries",
      changed.all(bank_id => entries.count_under(bank_id) <= 500_000),
      message: "A bank can have at most 500,000 entries.",
    )

    tx.guard_rule(
      "a bank has at most 100 people",
      banks.all_new_values(before.banks, bank => bank.people.size, others => others < 100),
      message: "A bank can have at most 100 people.",
    )

    tx.guard_rule(
      "a member owns at most 20 banks",
      banks.count_by(it => it.owner, tx.user_id) <= 20,
      message: "A member can own at most 20 banks.",
    )
  }
}
