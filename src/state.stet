// The stored data, and the rules that every change to it follows.
import server/saved_state { Tx }
import server/store
import ./alphabet { Alphabet, Rules }

pub type Name = Text where 1 <= it.size <= 200

pub type Role = editor | setter

// `people` has everyone but the owner, by their member ids.
pub data Bank { name: Name, owner: Text, people: Map<Text, Role> = Map() }

pub fn Bank.admits(self, user_id: Str) -> Bool { @owner == user_id or @people.has(user_id) }

// Whether a user may define an alphabet whose editor is `editor_id`.
pub fn Bank.lets_define(self, user_id: Str, editor_id: Str) -> Bool {
  @owner == user_id or (@people.get(user_id) is some(:editor) and editor_id == user_id)
}

pub data BankIndexes { owner: store.Index<Text>, person: store.Index<Text> }

pub BankIndexes is store.Indexes<Text, Bank> {
  fn add_keys(edit self, _id: Text, bank: Bank) {
    @owner.add(bank.owner)
    @person.add(bank.owner)
    for id, _ in bank.people { @person.add(id) }
  }
}

// A word is stored as it was typed. It's never trimmed or normalized.
pub type Word = Text
  where not it.is_blank() and it.char_count() <= 200, "must have 1 to 200 characters"

pub type Clue = Text where 1 <= it.size <= 1_000
pub type Clues = List<Clue> where it.size <= 100
pub type FieldName = Text where 1 <= it.size <= 100
pub type FieldValue = Text where it.size <= 1_000
pub type Fields = Map<FieldName, FieldValue> where it.size <= 50
pub data Entry { word: Word, clues: Clues = [], fields: Fields = Map() }

// One version of an alphabet's rules.
pub data Edition { version: Int, rules: Rules, alphabet: Alphabet }

// A publication's alphabet. `editor` is the id of the member who made it.
pub data HouseStyle { name: Name, editor: Text, edition: Edition }

pub type State {
  pub banks: store.Table<Text, Bank, store.InMemory, BankIndexes> = store.Table(),
  pub readonly entries: store.Table<(Text, Text), Entry> = store.Table(),  // by bank and id
  pub styles: store.Table<(Text, Text), HouseStyle> = store.Table(),       // by bank and id
}

pub State is store.Tables

pub const database = saved_state.Database<State>.new()

// Adds or replaces each entry, which comes with its id.
pub fn State.save_entries(edit self, bank_id: Str, entries: [(Text, Entry)]) {
  for (id, entry) in entries { @entries.put((bank_id, id), entry) }
}

pub fn State.remove_entry(edit self, bank_id: Str, id: Str) { @entries.remove((bank_id, id)) }

pub fn State.remove_bank(edit self, bank_id: Str) {
  // A new table won't compile until it's listed here.
  State { banks: _, entries: _, styles: _ } = self
  @banks.remove(bank_id)
  _ = @entries.remove_range(:under(bank_id))
  _ = @styles.remove_range(:under(bank_id))
}

pub fn State.remove_person(edit self, bank_id: Str, person_id: Str) {
  _ = @banks.update(bank_id, bank => bank.people.retain((id, _) => id != person_id))
}

// Deletes a removed member's banks, and takes them out of the others. The library calls it as that
// member.
pub fn State.remove_member(edit self, edit tx: Tx, _member_id: Str) {
  for id in @banks.all_with_key(it => it.owner, tx.user_id).keys() { @remove_bank(id) }
  for id in @banks.all_with_key(it => it.person, tx.user_id).keys() {
    @remove_person(id, tx.user_id)
  }
}

// Its owner may change a bank in any way but giving it away, and anyone else may only leave it.
fn may_change_bank(user_id: Str, before: Bank?, after: Bank?) -> Bool {
  match (before, after) {
    (some(was), some(now)) if was.owner != user_id => now
      == Bank { ..was, people: was.people.filter((id, _) => id != user_id) }
    else => (before?.owner else user_id) == user_id and (after?.owner else user_id) == user_id
  }
}

pub State is saved_state.Stored {
  keeps_members = true

  // This runs after every change, whichever route or job made it. If a rule is broken, nothing is
  // saved. A rule with a message is one that a request may break, and it gets 409.
  fn rules(before: State, after: State, edit tx: Tx) {
    State { banks, entries, styles } = after  // A new table won't compile until it's listed here.

    by_owner =
      banks.all_changes(before.banks, (_, was, now) => may_change_bank(tx.user_id, was, now))
    tx.guard_rule("only its owner changes a bank", by_owner)

    by_its_people = entries.all_changes(before.entries, ((bank_id, _), _, _) => {
      before.banks.get(bank_id) is some(bank) and bank.admits(tx.user_id)
    })

    tx.guard_rule("only a bank's people change its entries", by_its_people)

    by_its_editor = styles.all_changes(before.styles, ((bank_id, _), was, now) => {
      before.banks.get(bank_id) is some(bank)
        and bank.lets_define(tx.user_id, was?.editor else tx.user_id)
        and bank.lets_define(tx.user_id, now?.editor else tx.user_id)
    })

    tx.guard_rule("only its editor or the bank's owner changes an alphabet", by_its_editor)

    tx.guard_rule(
      "a bank has at most 20 alphabets",
      styles.all_changes(before.styles, ((bank_id, _), _, _) => styles.count_under(bank_id) <= 20),
      message: "A bank can have at most 20 alphabets.",
    )

    tx.guard_rule(
      "a bank has at most 500,000 entries",
      entries.all_changes(
        before.entries,
        ((bank_id, _), _, _) => entries.count_under(bank_id) <= 500_000,
      ),
      message: "A bank can have at most 500,000 entries.",
    )

    tx.guard_rule(
      "a bank has at most 100 people",
      banks.all_new_values(before.banks, bank => bank.people.size, others => others < 100),
      message: "A bank can have at most 100 people.",
    )

    tx.guard_rule(
      "a member owns at most 20 banks",
      banks.count_by(it => it.owner, tx.user_id) <= 20,
      message: "A member can own at most 20 banks.",
    )
  }
}
