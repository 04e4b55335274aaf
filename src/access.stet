// Who may do what. A handler reaches a bank's rows only by the id in a Seat.
import error
import settings
import sha256
import ./state { Bank, ExceptionKey, State, database }

// The code that the service's owner hands out to new members. With none, nobody can join.
pub type JoinCode { secret: settings.Secret? }

pub fn JoinCode.from_settings() -> JoinCode {
  secret = settings.secret("JOIN_CODE")
  if secret is some(code) and code.expose().char_count() < 16 {
    fail settings.invalid("JOIN_CODE", "must have at least 16 characters")
  }

  JoinCode { secret }
}

pub fn JoinCode.admits(self, sent: Str) -> Bool {
  claim result == (@secret is some(code) and code.expose().bytes == sent.bytes)

  @secret is some(code) and sha256.constant_time_eq(code.expose(), sent)
}

// Someone's place in a bank. Anyone who has one may read and search the bank, and edit its entries.
pub check Seat { pub readonly bank_id: Text, pub readonly bank: Bank, user_id: Text }

// Someone else's bank gets 404, as if it didn't exist.
pub fn seat(state: State, user_id: Str, bank_id: Str) -> Seat {
  claim succeeds
    == (state.banks.row(bank_id) is some(bank)
      and (bank.owner == user_id or bank.people.has(user_id)))
  claim if succeeds { result.bank_id == bank_id and result.user_id == user_id }

  bank = error.found(state.banks.get(bank_id))
  if not bank.admits(user_id) { fail error.not_found() }
  Seat { bank_id, bank, user_id }
}

// A retry gets its stored reply without running its change, and so without the `seat` that's asked
// for there. So a write in a bank calls this first.
pub fn require_seat(user_id: Str, bank_id: Str) { _ = seat(database.state(), user_id, bank_id) }

// The key of one of the bank's rows.
pub fn Seat.key(self, id: Str) -> (Text, Text) { (@bank_id, id) }

pub fn Seat.exception_key(self, alphabet_id: Str, entry_id: Str) -> ExceptionKey {
  (@bank_id, alphabet_id, entry_id)
}

pub fn Seat.require_owner(self) {
  claim succeeds == (@user_id == @bank.owner)

  if @user_id != @bank.owner { fail error.forbidden("only the bank's owner can do that") }
}

// For making, changing or deleting an alphabet whose editor is `editor_id`, or one of its
// exceptions.
pub fn Seat.require_editor_of(self, editor_id: Str) {
  claim if @user_id == @bank.owner {
    succeeds
  } else {
    succeeds == (editor_id == @user_id and @bank.people.get(@user_id) is some(:editor))
  }

  if not @bank.lets_define(@user_id, editor_id) {
    fail error.forbidden("only an alphabet's editor or the bank's owner can define it")
  }
}

// Anyone may leave, and the owner may remove anyone.
pub fn Seat.require_may_remove(self, person_id: Str) {
  if person_id != @user_id { @require_owner() }
}
