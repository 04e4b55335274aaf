// The routes by which editors define alphabets, and anyone in the bank reads or tries them.
import error
import json { Json }
import server/http { Created, Reply, Request, Response, SignedIn }
import server/jobs
import server/saved_state { Tx }
import server/verbs { Verbs }
import ./access { Seat }
import ./alphabet { Alphabet, Rules, Spellings }
import ./state { Definition, Edition, HouseStyle, Name, State, Word, database }

pub fn add_routes(edit router: http.Router<Text>) {
  // The largest rules take 1.7 MB, or three times that if their letters are sent as \u escapes.
  router.with(http.Options { max_body: 6 << 20 }, group => {
    group.write("POST /banks/:bank/alphabets", create)
    group.write("PUT /banks/:bank/alphabets/:id", redefine)
  })

  router.read("GET /banks/:bank/alphabets", list)
  router.read("GET /banks/:bank/alphabets/:id", show)
  router.write("DELETE /banks/:bank/alphabets/:id", delete)
  router.read("GET /banks/:bank/alphabets/:id/spellings", spell)
  router.background(() => jobs.when_due(database, s => s.styles.times(it => it.rebuilds), rebuild))
}

fn rebuild(edit state: State, edit tx: Tx, key: (Text, Text)) {
  state.continue_rebuild(edit tx, key)
}

pub fn find(state: State, seat: Seat, id: Str) -> HouseStyle {
  error.found(state.styles.get(seat.key(id)))
}

// The rules that searches use now.
pub fn current(state: State, seat: Seat, id: Str) -> Edition {
  find(state, seat, id).current
    else fail error.conflict("this alphabet's first index is still being built", code: "rebuilding")
}

// The rules that the editor last asked for, once their index is complete.
pub fn finished(state: State, seat: Seat, id: Str) -> Edition {
  style = find(state, seat, id)
  if style.rebuild is not none {
    fail error.conflict("this alphabet's index is still being rebuilt", code: "rebuilding")
  }

  style.latest()
}

data Progress is Json { indexed: Int, entries: Int }

// `version`, `rules` and `outdated` are the latest. Searches use them once `rebuilding` is null.
data AlphabetView {
  id: Text,
  name: Text,
  editor: Text,
  version: Int,
  rules: Rules,
  outdated: Bool,
  rebuilding: Progress?,
}

AlphabetView is Json { writes_null = true }

fn view(state: State, seat: Seat, id: Str) -> AlphabetView {
  style = find(state, seat, id)
  Edition { version, rules, alphabet, .. } = style.latest()
  rebuilding = style.rebuild.map(it => Progress {
    indexed: state.index.count_under(it.edition.index_id),
    entries: state.entries.count_under(seat.bank_id),
  })

  outdated = alphabet.is_outdated()
  AlphabetView { id, name: style.name, editor: style.editor, version, rules, outdated, rebuilding }
}

data NewAlphabet is Json { name: Name, rules: Rules }

fn NewAlphabet.checked(self) -> Definition {
  alphabet = Alphabet(@rules) catch bad {
    fail error.with_field(error.bad_request("{bad.fault.message}"), "rules.{bad.field}")
  }

  Definition { name: @name, rules: @rules, alphabet }
}

// This and `redefine` index the first batch themselves, so a small bank is ready by their reply.
fn create(caller: SignedIn<Text>, request: Request, bank: Str, new: NewAlphabet) -> Response {
  definition = request.compute(() => new.checked())
  access.require_seat(caller.id, bank)
  database.write(request, caller, (state, tx) => {
    seat = access.seat(state, tx.user_id, bank)
    seat.require_editor_of(tx.user_id)
    id = tx.new_id()
    state.add_style(tx, seat.key(id), definition)
    state.continue_rebuild(edit tx, seat.key(id))
    Created(view(state, seat, id)).respond()
  })
}

data AlphabetList is Json { alphabets: List<AlphabetView> }

fn list(caller: SignedIn<Text>, request: Request, bank: Str) -> AlphabetList {
  database.read(request, state => {
    seat = access.seat(state, caller.id, bank)
    keys = state.styles.keys_in(:under(seat.bank_id))
    AlphabetList { alphabets: keys.map(((_, id)) => view(state, seat, id)) }
  })
}

fn show(caller: SignedIn<Text>, request: Request, bank: Str, id: Str) -> AlphabetView {
  database.read(request, state => view(state, access.seat(state, caller.id, bank), id))
}

fn redefine(
  caller: SignedIn<Text>,
  request: Request,
  bank: Str,
  id: Str,
  new: NewAlphabet,
) -> Response {
  definition = request.compute(() => new.checked())
  access.require_seat(caller.id, bank)
  database.write(request, caller, (state, tx) => {
    seat = access.seat(state, tx.user_id, bank)
    seat.require_editor_of(find(state, seat, id).editor)
    redefined = state.redefine_style(edit tx, seat.key(id), definition)

    // Giving up a rebuild is the way out of a full memory, so it has to work then. That index may
    // still be taking the room that a batch needs, so the first batch is left to the background.
    if redefined.gave_up_rebuild {
      tx.allow_when_full()
    } else {
      state.continue_rebuild(edit tx, seat.key(id))
    }

    shown = view(state, seat, id)
    http.json_of(if shown.rebuilding is none { 200 } else { 202 }, shown)
  })
}

fn delete(caller: SignedIn<Text>, request: Request, bank: Str, id: Str) -> Response {
  access.require_seat(caller.id, bank)
  database.write(request, caller, (state, tx) => {
    seat = access.seat(state, tx.user_id, bank)
    seat.require_editor_of(find(state, seat, id).editor)
    state.remove_style(edit tx, seat.key(id))
    http.empty(204)
  })
}

data Sample is http.Query { word: Word }
data SpellingsView is Json { word: Text, spellings: List<List<Text>>, too_many_spellings: Bool }

// Shows how any word would go in a grid, whether or not it's in the bank.
fn spell(
  caller: SignedIn<Text>,
  request: Request,
  bank: Str,
  id: Str,
  sample: Sample,
) -> SpellingsView {
  database.read(request, state => {
    edition = current(state, access.seat(state, caller.id, bank), id)
    Spellings { all, has_too_many } = edition.alphabet.spell(sample.word)
    SpellingsView { word: sample.word, spellings: all, too_many_spellings: has_too_many }
  })
}
