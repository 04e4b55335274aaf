// The routes for word banks and their people.
import error
import json { Json }
import server/http { Created, Reply, Request, Response, SignedIn }
import server/verbs { Verbs }
import ./access
import ./paging
import ./state { Bank, Name, Role, database }

pub fn add_routes(edit router: http.Router<Text>) {
  router.write("POST /banks", create)
  router.read("GET /banks", list)
  router.read("GET /banks/:bank", show)
  router.write("DELETE /banks/:bank", delete)
  router.write("POST /banks/:bank/people", add_person)
  router.write("DELETE /banks/:bank/people/:id", remove_person)
}

data NewBank is Json { name: Name }
data BankSummary is Json { id: Text, name: Text }

fn create(caller: SignedIn<Text>, request: Request, new: NewBank) -> Response {
  database.write(request, caller, (state, tx) => {
    id = tx.new_id()
    state.banks.insert(id, Bank { name: new.name, owner: tx.user_id })
    Created(BankSummary { id, name: new.name }).respond()
  })
}

data BankPage { banks: List<BankSummary>, next: Text? }
BankPage is Json { writes_null = true }

fn list(caller: SignedIn<Text>, request: Request, wanted: paging.Wanted) -> BankPage {
  database.read(request, state => {
    rows = state.banks.all_with_key(it => it.person, caller.id).after(wanted.after)
    page = rows.page("", wanted.limit, (id, bank) => BankSummary { id, name: bank.name })
    BankPage { next: paging.next(page, bank => bank.id), banks: page.items }
  })
}

data Person is Json { id: Text, name: Text, role: Text }
data BankView is Json { id: Text, name: Text, people: List<Person> }

fn show(caller: SignedIn<Text>, bank: Str) -> BankView {
  seat = access.seat(database.state(), caller.id, bank)
  roles = [(seat.bank.owner, "owner")] + seat.bank.people.map((id, role) => (id, "{role.name}"))

  // Someone who has just deleted their account is still in the bank for a moment.
  members = database.members()
  people = roles.filter_map(((id, role)) => Person { id, name: (try members.get(id)).name, role })
  BankView { id: bank, name: seat.bank.name, people }
}

// The reply is empty, so a retry can have it although the bank has gone.
fn delete(caller: SignedIn<Text>, request: Request, bank: Str) -> Response {
  database.write(request, caller, (state, tx) => {
    access.seat(state, tx.user_id, bank).require_owner()
    state.remove_bank(edit tx, bank)
    http.empty(204)
  })
}

data NewPerson is Json { name: Name, role: Role }

// Adds a member to the bank, or changes their role.
fn add_person(caller: SignedIn<Text>, request: Request, bank: Str, new: NewPerson) -> Response {
  // Nothing confirms a name that looks like an email address, so `by_name` would never find one.
  found = database.members().any_by_name(new.name)
  access.require_seat(caller.id, bank)
  database.write(request, caller, (state, tx) => {
    seat = access.seat(state, tx.user_id, bank)
    seat.require_owner()
    member = error.check_field("name", found, "isn't a member's name")
    if member.id == seat.bank.owner { fail error.conflict("the owner already has every role") }

    _ = state.banks.update(bank, row => { row.people[member.id] = new.role })
    http.json_of(200, Person { id: member.id, name: member.name, role: new.role.name })
  })
}

fn remove_person(caller: SignedIn<Text>, request: Request, bank: Str, id: Str) -> Response {
  // Someone who leaves can retry that, and get its empty reply again.
  if id != caller.id { access.require_seat(caller.id, bank) }
  database.write(request, caller, (state, tx) => {
    seat = access.seat(state, tx.user_id, bank)
    seat.require_may_remove(id)
    if id == seat.bank.owner {
      fail error.conflict("the owner can't leave, but can delete the bank")
    }

    if not seat.bank.people.has(id) { fail error.not_found() }

    state.remove_person(bank, id)
    http.empty(204)
  })
}
