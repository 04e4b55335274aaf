// The routes by which editors define alphabets, and anyone in the bank reads or tries them.
import error
import json { Json }
import server/http { Created, Reply, Request, Response, SignedIn }
import server/verbs { Verbs }
import ./access { Seat }
import ./alphabet { Alphabet, Rules, Spellings }
import ./state { Edition, HouseStyle, Name, State, Word, database }

pub fn add_routes(edit router: http.Router<Text>) {
  router.write("POST /banks/:bank/alphabets", create)
  router.read("GET /banks/:bank/alphabets", list)
  router.read("GET /banks/:bank/alphabets/:id", show)
  router.write("PUT /banks/:bank/alphabets/:id", replace_rules)
  router.write("DELETE /banks/:bank/alphabets/:id", delete)
  router.read("GET /banks/:bank/alphabets/:id/spellings", spell)
}

pub fn find(state: State, seat: Seat, id: Str) -> HouseStyle {
  error.found(state.styles.get(seat.key(id)))
}

data AlphabetView is Json { id: Text, name: Text, editor: Text, version: Int, rules: Rules }

fn view(id: Str, style: HouseStyle) -> AlphabetView {
  AlphabetView {
    id,
    name: style.name,
    editor: style.editor,
    version: style.edition.version,
    rules: style.edition.rules,
  }
}

data Definition is Json { name: Name, rules: Rules }

fn Definition.alphabet(self) -> Alphabet {
  Alphabet(@rules) catch bad {
    fail error.with_field(error.bad_request("{bad.fault.message}"), "rules.{bad.field}")
  }
}

fn create(caller: SignedIn<Text>, request: Request, bank: Str, new: Definition) -> Response {
  alphabet = new.alphabet()
  database.write(request, caller, (state, tx) => {
    seat = access.seat(state, tx.user_id, bank)
    seat.require_editor_of(tx.user_id)
    id = tx.new_id()
    edition = Edition { version: 1, rules: new.rules, alphabet }
    state.styles.insert(seat.key(id), HouseStyle { name: new.name, editor: tx.user_id, edition })
    Created(view(id, find(state, seat, id))).respond()
  })
}

data AlphabetList is Json { alphabets: List<AlphabetView> }

fn list(caller: SignedIn<Text>, request: Request, bank: Str) -> AlphabetList {
  database.read(request, state => {
    seat = access.seat(state, caller.id, bank)
    styles = state.styles.all().under(seat.bank_id).to_list()
    AlphabetList { alphabets: styles.map((((_, id), style)) => view(id, style)) }
  })
}

fn show(caller: SignedIn<Text>, request: Request, bank: Str, id: Str) -> AlphabetView {
  database.read(request, state => view(id, find(state, access.seat(state, caller.id, bank), id)))
}

fn replace_rules(
  caller: SignedIn<Text>,
  request: Request,
  bank: Str,
  id: Str,
  new: Definition,
) -> Response {
  alphabet = new.alphabet()
  database.write(request, caller, (state, tx) => {
    seat = access.seat(state, tx.user_id, bank)
    style = find(state, seat, id)
    seat.require_editor_of(style.editor)
    edition = Edition { version: style.edition.version + 1, rules: new.rules, alphabet }
    state.styles.put(seat.key(id), HouseStyle { ..style, name: new.name, edition })
    http.json_of(200, view(id, find(state, seat, id)))
  })
}

fn delete(caller: SignedIn<Text>, request: Request, bank: Str, id: Str) -> Response {
  database.write(request, caller, (state, tx) => {
    seat = access.seat(state, tx.user_id, bank)
    seat.require_editor_of(find(state, seat, id).editor)
    state.styles.remove(seat.key(id))
    http.empty(204)
  })
}

data Sample is http.Query { word: Word }
data SpellingsView is Json { word: Text, spellings: List<List<Text>>, too_many_spellings: Bool }

// Shows how any word would go in a grid, whether or not it's in the bank.
fn spell(
  caller: SignedIn<Text>,
  request: Request,
  bank: Str,
  id: Str,
  sample: Sample,
) -> SpellingsView {
  database.read(request, state => {
    style = find(state, access.seat(state, caller.id, bank), id)
    Spellings { all, has_too_many } = style.edition.alphabet.spell(sample.word)
    SpellingsView { word: sample.word, spellings: all, too_many_spellings: has_too_many }
  })
}
