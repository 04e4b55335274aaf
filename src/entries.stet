// The routes for a bank's entries: words, with their clues and custom fields.
import error
import json { Json }
import server/http { Created, Reply, Request, Response, SignedIn }
import server/verbs { Verbs }
import ./access { Seat }
import ./paging
import ./state { Clue, Clues, Entry, FieldName, FieldValue, Fields, State, Word, database }

pub fn add_routes(edit router: http.Router<Text>) {
  router.write("POST /banks/:bank/entries", create)
  router.read("GET /banks/:bank/entries", list)
  router.read("GET /banks/:bank/entries/:id", show)
  router.write("PATCH /banks/:bank/entries/:id", change)
  router.write("DELETE /banks/:bank/entries/:id", delete)
  router.write("POST /banks/:bank/entries/:id/clues", add_clue)
  router.with(http.Options { max_body: 4 << 20 }, group => {
    group.write("POST /banks/:bank/imports", create_many)
  })
}

pub data EntryView is Json { id: Text, word: Text, clues: List<Text>, fields: Map<Text, Text> }

pub fn view(id: Str, entry: Entry) -> EntryView {
  claim result.word == entry.word

  EntryView {
    id,
    word: entry.word,
    clues: entry.clues.map(clue => "{clue}"),
    fields: Map.of(entry.fields.entry_list(), field => ("{field.key}", "{field.value}")),
  }
}

data NewEntry is Json { word: Word, clues: Clues = [], fields: Fields = Map() }

fn NewEntry.entry(self) -> Entry {
  claim result.word == @word

  Entry { word: @word, clues: @clues, fields: @fields }
}

fn create(caller: SignedIn<Text>, request: Request, bank: Str, new: NewEntry) -> Response {
  access.require_seat(caller.id, bank)
  database.write(request, caller, (state, tx) => {
    seat = access.seat(state, tx.user_id, bank)
    id = tx.new_id()
    state.save_entries(seat.bank_id, [(id, new.entry())])
    Created(view(id, new.entry())).respond()
  })
}

data Import is Json { entries: List<NewEntry> where it.size <= 500 }
data Imported is Json { ids: List<Text> }

fn create_many(caller: SignedIn<Text>, request: Request, bank: Str, batch: Import) -> Response {
  access.require_seat(caller.id, bank)
  database.write(request, caller, (state, tx) => {
    seat = access.seat(state, tx.user_id, bank)
    entries = batch.entries.map(new => (tx.new_id(), new.entry()))
    state.save_entries(seat.bank_id, entries)
    Created(Imported { ids: entries.map(((id, _)) => id) }).respond()
  })
}

data EntryPage { entries: List<EntryView>, next: Text? }
EntryPage is Json { writes_null = true }

fn list(caller: SignedIn<Text>, request: Request, bank: Str, wanted: paging.Wanted) -> EntryPage {
  database.read(request, state => {
    seat = access.seat(state, caller.id, bank)
    rows = state.entries.all().under(seat.bank_id).after(seat.key(wanted.after))
    page = rows.page("", wanted.limit, ((_, id), entry) => view(id, entry))
    EntryPage { next: paging.next(page, entry => entry.id), entries: page.items }
  })
}

fn show(caller: SignedIn<Text>, request: Request, bank: Str, id: Str) -> EntryView {
  database.read(request, state => {
    seat = access.seat(state, caller.id, bank)
    view(id, error.found(state.entries.get(seat.key(id))))
  })
}

// What's left out stays as it is. `fields` is merged with the entry's, and a null removes one.
data Changes is Json {
  word: Word? = none,
  clues: Clues? = none,
  fields: Map<FieldName, FieldValue?> = Map(),
}

fn Changes.applied_to(self, entry: Entry) -> Entry {
  claim if succeeds { result.word == (@word else entry.word) }

  var fields: Map<FieldName, FieldValue> = copy entry.fields
  for name, value in @fields {
    if value is some(text) { fields[name] = text }
  }

  fields.retain((name, _) => @fields.get(name) is not some(none))
  Entry {
    word: @word else entry.word,
    clues: @clues else entry.clues,
    fields: Fields.of(fields) else fail error.conflict("an entry can have at most 50 fields"),
  }
}

fn change(
  caller: SignedIn<Text>,
  request: Request,
  bank: Str,
  id: Str,
  changes: Changes,
) -> Response {
  access.require_seat(caller.id, bank)
  database.write(request, caller, (state, tx) => {
    seat = access.seat(state, tx.user_id, bank)
    entry = changes.applied_to(error.found(state.entries.get(seat.key(id))))
    state.save_entries(seat.bank_id, [(id, entry)])
    http.json_of(200, view(id, entry))
  })
}

data NewClue is Json { clue: Clue }

// Unlike a PATCH of the whole list, this can't lose a clue that someone else has just added.
fn add_clue(
  caller: SignedIn<Text>,
  request: Request,
  bank: Str,
  id: Str,
  new: NewClue,
) -> Response {
  access.require_seat(caller.id, bank)
  database.write(request, caller, (state, tx) => {
    seat = access.seat(state, tx.user_id, bank)
    var entry = error.found(state.entries.get(seat.key(id)))
    entry.clues = Clues.of(entry.clues + [new.clue])
      else fail error.conflict("an entry can have at most 100 clues")
    state.save_entries(seat.bank_id, [(id, entry)])
    http.json_of(200, view(id, entry))
  })
}

fn delete(caller: SignedIn<Text>, request: Request, bank: Str, id: Str) -> Response {
  access.require_seat(caller.id, bank)
  database.write(request, caller, (state, tx) => {
    seat = access.seat(state, tx.user_id, bank)
    if not state.entries.has(seat.key(id)) { fail error.not_found() }
    state.remove_entry(seat.bank_id, id)
    http.empty(204)
  })
}
