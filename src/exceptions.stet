// The routes for exceptions, each of which gives one entry its own spellings under one alphabet.
import error
import json { Json }
import server/http { Request, Response, SignedIn }
import server/verbs { Verbs }
import ./access
import ./alphabet { Alphabet, Spelling }
import ./alphabets
import ./paging
import ./state { Exception, ExceptionKey, ExceptionTexts, State, database }

pub fn add_routes(edit router: http.Router<Text>) {
  router.write("PUT /banks/:bank/alphabets/:id/exceptions/:entry", set)
  router.write("DELETE /banks/:bank/alphabets/:id/exceptions/:entry", delete)

  // These read every text afresh, and one exception may have 12,800 letters.
  router.with(http.Options { slow: :finish }, group => {
    group.read("GET /banks/:bank/alphabets/:id/exceptions", list)
    group.read("GET /banks/:bank/alphabets/:id/exceptions/:entry", show)
  })
}

// `spellings` is the texts as they were sent, and `squares` is what they make under the latest
// rules.
data ExceptionView is Json { id: Text, word: Text, spellings: List<Text>, squares: List<Spelling> }

fn view(state: State, latest: Alphabet, key: ExceptionKey, exception: Exception) -> ExceptionView {
  (bank_id, _, id) = key
  ExceptionView {
    id,
    word: state.indexed_entry(bank_id, id).word,
    spellings: exception.texts.map(text => "{text}"),
    squares: latest.spell_as(exception.texts).all,
  }
}

data NewException is Json { spellings: ExceptionTexts }

fn NewException.checked(self, latest: Alphabet) -> Exception {
  if @spellings.find_where(text => latest.typed(text).is_empty()) is some(i) {
    fail error.with_field(error.bad_request("has no squares in this alphabet"), "spellings[{i}]")
  }

  Exception { texts: @spellings }
}

fn set(
  caller: SignedIn<Text>,
  request: Request,
  bank: Str,
  id: Str,
  entry: Str,
  new: NewException,
) -> Response {
  access.require_seat(caller.id, bank)
  database.write(request, caller, (state, tx) => {
    seat = access.seat(state, tx.user_id, bank)
    style = alphabets.find(state, seat, id)
    seat.require_editor_of(style.editor)
    if not state.entries.has(seat.key(entry)) { fail error.not_found() }

    (key, latest) = (seat.exception_key(id, entry), style.latest().alphabet)
    exception = new.checked(latest)
    state.save_exception(key, exception)
    http.json_of(200, view(state, latest, key, exception))
  })
}

fn show(caller: SignedIn<Text>, request: Request, bank: Str, id: Str, entry: Str) -> ExceptionView {
  database.read(request, state => {
    seat = access.seat(state, caller.id, bank)
    latest = alphabets.find(state, seat, id).latest().alphabet
    key = seat.exception_key(id, entry)
    view(state, latest, key, error.found(state.exceptions.get(key)))
  })
}

data ExceptionPage { entries: List<ExceptionView>, next: Text? }
ExceptionPage is Json { writes_null = true }

fn list(
  caller: SignedIn<Text>,
  request: Request,
  bank: Str,
  id: Str,
  wanted: paging.Wanted,
) -> ExceptionPage {
  database.read(request, state => {
    seat = access.seat(state, caller.id, bank)
    latest = alphabets.find(state, seat, id).latest().alphabet
    rows = state.exceptions.all().under(seat.key(id)).after(seat.exception_key(id, wanted.after))
    page = rows.page("", wanted.limit, (key, exception) => view(state, latest, key, exception))
    ExceptionPage { next: paging.next(page, item => item.id), entries: page.items }
  })
}

fn delete(caller: SignedIn<Text>, request: Request, bank: Str, id: Str, entry: Str) -> Response {
  access.require_seat(caller.id, bank)
  database.write(request, caller, (state, tx) => {
    seat = access.seat(state, tx.user_id, bank)
    seat.require_editor_of(alphabets.find(state, seat, id).editor)
    key = seat.exception_key(id, entry)
    if not state.exceptions.has(key) { fail error.not_found() }
    state.save_exception(key, none)
    http.empty(204)
  })
}
