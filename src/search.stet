// Searching a bank under one of its alphabets. A range of lengths is paged by ranges.stet.
import error
import server/http { Request, SignedIn }
import server/store
import server/verbs { Verbs }
import ./access
import ./alphabet { Alphabet }
import ./alphabets
import ./hits { Hit, Results }
import ./matching { Crossing, Lengths, Query }
import ./paging { Cursor, PageSize }
import ./ranges { Stretch }
import ./state { Indexed, State, database }

pub fn add_routes(edit router: http.Router<Text>) {
  // A crossing of any length that finds little has to look at the whole bank.
  router.with(http.Options { slow: :finish }, group => {
    group.read("GET /banks/:bank/alphabets/:id/search", search)
  })
}

type Typed = Text where it.size <= 2_000
type Count = Int where it >= 1
type WantedLengths = Lengths where it.shortest >= 1, "must be at least 1"

data Terms is http.Query {
  length: WantedLengths? = none,
  pattern: Typed? = none,
  anagram: Typed? = none,
  crosses: Typed? = none,
  at: Count? = none,
  position: Count? = none,
  after: Cursor = "",
  limit: PageSize = 50,
}

fn Terms.query(self, alphabet: Alphabet) -> Query {
  query = Query {
    lengths: @length,
    pattern: @pattern.map(text => alphabet.pattern(text)),
    anagram: @anagram.map(text => alphabet.typed(text)),
    crossing: @crossing(alphabet),
  }

  if query == Query {} {
    fail error.bad_request("give a length, pattern, anagram or crosses")
  }

  query
}

fn Terms.crossing(self, alphabet: Alphabet) -> Crossing? {
  if @crosses is none and @at is none and @position is none { return none }

  word = alphabet.typed(error.check_field("crosses", @crosses, "is needed with at or position"))
  at = error.check_field("at", @at, "is needed with crosses")
  if at > word.size {
    fail error.with_field(error.bad_request("is past the word's {word.size} squares"), "at")
  }

  Crossing { word, at, position: @position }
}

fn search(caller: SignedIn<Text>, request: Request, bank: Str, id: Str, terms: Terms) -> Results {
  database.read(request, state => results_for(state, caller.id, bank, id, terms))
}

fn results_for(state: State, user_id: Str, bank: Str, id: Str, terms: Terms) -> Results {
  seat = access.seat(state, user_id, bank)
  edition = alphabets.current(state, seat, id)
  query = terms.query(edition.alphabet)
  if Stretch.asked_for(edition, query, terms.after, terms.limit) is some(stretch) {
    return stretch.page(state, seat.bank_id)
  }

  if ranges.is_cursor(terms.after) {
    fail error.with_field(error.bad_request("is a range's next, but this isn't a range"), "after")
  }

  page = candidates(state, edition.index_id, query, terms, (entry_id, row) => {
    matches = query.matches(row.spellings.all)
    if matches.is_empty() { none } else { Hit(state, seat.bank_id, entry_id, matches) }
  })

  Results { version: edition.version, next: paging.next(page, hit => hit.id), entries: page.items }
}

// Makes a page from the fewest rows that are sure to include every match. The query has at most one
// length.
fn candidates(
  state: State,
  index_id: Int,
  query: Query,
  terms: Terms,
  to_hit: fn(Str, Indexed) -> Hit?,
) -> store.Page<Hit> {
  if (query.lengths?.longest else query.implied_length()) is some(length) {
    rows = state.rows_for(index_id, length, query.anagram).after((index_id, terms.after))
    return rows.page("", terms.limit, ((_, id), row) => to_hit(id, row))
  }

  all = state.index.all().under(index_id).after((index_id, terms.after))
  all.page("", terms.limit, ((_, id), row) => to_hit(id, row))
}
