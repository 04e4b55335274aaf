// Searching a bank under one of its alphabets.
import error
import json { Json }
import server/http { Request, SignedIn }
import server/store
import server/verbs { Verbs }
import ./access
import ./alphabet { Alphabet }
import ./alphabets
import ./entries
import ./matching { Crossing, Lengths, Match, Query }
import ./paging { Cursor, PageSize }
import ./state { Indexed, State, database, squares_key }

pub fn add_routes(edit router: http.Router<Text>) {
  // A crossing of any length that finds little has to look at the whole bank.
  router.with(http.Options { slow: :finish }, group => {
    group.read("GET /banks/:bank/alphabets/:id/search", search)
  })
}

type Typed = Text where it.size <= 2_000
type Count = Int where it >= 1

data Wanted is http.Query {
  length: Count? = none,
  pattern: Typed? = none,
  anagram: Typed? = none,
  crosses: Typed? = none,
  at: Count? = none,
  position: Count? = none,
  after: Cursor = "",
  limit: PageSize = 50,
}

fn Wanted.query(self, alphabet: Alphabet) -> Query {
  query = Query {
    lengths: @length.map(length => Lengths.only(length)),
    pattern: @pattern.map(text => alphabet.pattern(text)),
    anagram: @anagram.map(text => alphabet.typed(text)),
    crossing: @crossing(alphabet),
  }

  if query == Query {} {
    fail error.bad_request("give a length, pattern, anagram or crosses")
  }

  query
}

fn Wanted.crossing(self, alphabet: Alphabet) -> Crossing? {
  if @crosses is none and @at is none and @position is none { return none }

  word = alphabet.typed(error.check_field("crosses", @crosses, "is needed with at or position"))
  at = error.check_field("at", @at, "is needed with crosses")
  if at > word.size {
    fail error.with_field(error.bad_request("is past the word's {word.size} squares"), "at")
  }

  Crossing { word, at, position: @position }
}

data Hit is Json {
  id: Text,
  word: Text,
  clues: List<Text>,
  fields: Map<Text, Text>,
  matches: List<Match>,
}

data Results { version: Int, entries: List<Hit>, next: Text? }
Results is Json { writes_null = true }

fn search(caller: SignedIn<Text>, request: Request, bank: Str, id: Str, wanted: Wanted) -> Results {
  database.read(request, state => results_for(state, caller.id, bank, id, wanted))
}

fn results_for(state: State, user_id: Str, bank: Str, id: Str, wanted: Wanted) -> Results {
  seat = access.seat(state, user_id, bank)
  edition = alphabets.current(state, seat, id)
  query = wanted.query(edition.alphabet)
  page = candidates(state, edition.index_id, query, wanted, (entry_id, row) => {
    matches = query.matches(row.spellings.all)
    if matches.is_empty() { return none }

    entries.EntryView { word, clues, fields, .. } =
      entries.view(entry_id, state.indexed_entry(seat.bank_id, entry_id))
    Hit { id: entry_id, word, clues, fields, matches }
  })

  Results { version: edition.version, next: paging.next(page, hit => hit.id), entries: page.items }
}

// Makes a page from the fewest rows that are sure to include every match. An entry has one row, and
// each walk is under a single key, so no entry is met twice.
fn candidates(
  state: State,
  index_id: Int,
  query: Query,
  wanted: Wanted,
  to_hit: fn(Str, Indexed) -> Hit?,
) -> store.Page<Hit> {
  rows = if query.anagram is some(letters) {
    state.index.all_with_key(it => it.squares, (index_id, squares_key(letters)))
  } else if (wanted.length else query.pattern?.size) is some(length) {
    state.index.all_with_key(it => it.length, (index_id, length))
  } else {
    all = state.index.all().under(index_id).after((index_id, wanted.after))
    return all.page("", wanted.limit, ((_, id), row) => to_hit(id, row))
  }

  rows.after((index_id, wanted.after)).page("", wanted.limit, ((_, id), row) => to_hit(id, row))
}
