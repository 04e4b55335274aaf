// The stored data, and the rules that every change to it follows.
import server/saved_state { Tx }
import server/store

pub type Name = Text where 1 <= it.size <= 200

pub data Bank { name: Name, owner: Text }
pub data BankIndexes { owner: store.Index<Text> }

pub BankIndexes is store.Indexes<Text, Bank> {
  fn add_keys(edit self, _id: Text, bank: Bank) { @owner.add(bank.owner) }
}

pub type State { pub banks: store.Table<Text, Bank, store.InMemory, BankIndexes> = store.Table() }
pub State is store.Tables

pub const database = saved_state.Database<State>.new()

// Deletes a removed member's banks. The library calls it as that member.
pub fn State.remove_member(edit self, edit tx: Tx, _member_id: Str) {
  State { banks: _ } = self  // A new table won't compile until it's listed here.
  for id in @banks.all_with_key(it => it.owner, tx.user_id).keys() { @banks.remove(id) }
}

pub State is saved_state.Stored {
  keeps_members = true

  // This runs after every change, whichever route or job made it. If a rule is broken, nothing is
  // saved. A rule with a message is one that a request may break, and it gets 409.
  fn rules(before: State, after: State, edit tx: Tx) {
    State { banks } = after  // A new table won't compile until it's listed here.

    by_owner = banks.all_old_rows(before.banks, bank => bank.owner == tx.user_id)
      and banks.all_new_values(before.banks, bank => bank.owner, owner => owner == tx.user_id)
    tx.guard_rule("only its owner changes a bank", by_owner)

    tx.guard_rule(
      "a member owns at most 20 banks",
      banks.count_by(it => it.owner, tx.user_id) <= 20,
      message: "A member can own at most 20 banks.",
    )
  }
}
