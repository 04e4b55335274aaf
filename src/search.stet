// Searching a bank under one of its alphabets.
import error
import json { Json }
import server/http { Request, SignedIn }
import server/store
import server/verbs { Verbs }
import ./access
import ./alphabet { Alphabet }
import ./alphabets
import ./entries
import ./matching { Crossing, Lengths, Match, Query }
import ./paging { Cursor, PageSize }
import ./state { Edition, Indexed, State, database, squares_key }

pub fn add_routes(edit router: http.Router<Text>) {
  // A crossing of any length that finds little has to look at the whole bank.
  router.with(http.Options { slow: :finish }, group => {
    group.read("GET /banks/:bank/alphabets/:id/search", search)
  })
}

type Typed = Text where it.size <= 2_000
type Count = Int where it >= 1
type WantedLengths = Lengths where it.shortest >= 1, "must be at least 1"

data Wanted is http.Query {
  length: WantedLengths? = none,
  pattern: Typed? = none,
  anagram: Typed? = none,
  crosses: Typed? = none,
  at: Count? = none,
  position: Count? = none,
  after: Cursor = "",
  limit: PageSize = 50,
}

fn Wanted.query(self, alphabet: Alphabet) -> Query {
  query = Query {
    lengths: @length,
    pattern: @pattern.map(text => alphabet.pattern(text)),
    anagram: @anagram.map(text => alphabet.typed(text)),
    crossing: @crossing(alphabet),
  }

  if query == Query {} {
    fail error.bad_request("give a length, pattern, anagram or crosses")
  }

  query
}

fn Wanted.crossing(self, alphabet: Alphabet) -> Crossing? {
  if @crosses is none and @at is none and @position is none { return none }

  word = alphabet.typed(error.check_field("crosses", @crosses, "is needed with at or position"))
  at = error.check_field("at", @at, "is needed with crosses")
  if at > word.size {
    fail error.with_field(error.bad_request("is past the word's {word.size} squares"), "at")
  }

  Crossing { word, at, position: @position }
}

data Hit is Json {
  id: Text,
  word: Text,
  clues: List<Text>,
  fields: Map<Text, Text>,
  matches: List<Match>,
}

data Results { version: Int, entries: List<Hit>, next: Text? }
Results is Json { writes_null = true }

fn search(caller: SignedIn<Text>, request: Request, bank: Str, id: Str, wanted: Wanted) -> Results {
  database.read(request, state => results_for(state, caller.id, bank, id, wanted))
}

fn results_for(state: State, user_id: Str, bank: Str, id: Str, wanted: Wanted) -> Results {
  seat = access.seat(state, user_id, bank)
  edition = alphabets.current(state, seat, id)
  query = wanted.query(edition.alphabet)
  if query.lengths is some(range) and range.shortest < range.longest {
    return longest_first(state, seat.bank_id, edition, query, range, wanted)
  }

  page = candidates(state, edition.index_id, query, wanted, (entry_id, row) => {
    matches = query.matches(row.spellings.all)
    if matches.is_empty() { none } else { hit_for(state, seat.bank_id, entry_id, matches) }
  })

  Results { version: edition.version, next: paging.next(page, hit => hit.id), entries: page.items }
}

fn hit_for(state: State, bank_id: Str, id: Str, take matches: List<Match>) -> Hit {
  entries.EntryView { word, clues, fields, .. } = entries.view(id, state.indexed_entry(bank_id, id))
  Hit { id, word, clues, fields, matches }
}

// Makes a page from the fewest rows that are sure to include every match. An entry has one row, and
// each walk is under a single key, so no entry is met twice.
fn candidates(
  state: State,
  index_id: Int,
  query: Query,
  wanted: Wanted,
  to_hit: fn(Str, Indexed) -> Hit?,
) -> store.Page<Hit> {
  rows = if query.anagram is some(letters) {
    state.index.all_with_key(it => it.squares, (index_id, squares_key(letters)))
  } else if (query.lengths?.longest else query.pattern?.size) is some(length) {
    state.index.all_with_key(it => it.length, (index_id, length))
  } else {
    all = state.index.all().under(index_id).after((index_id, wanted.after))
    return all.page("", wanted.limit, ((_, id), row) => to_hit(id, row))
  }

  rows.after((index_id, wanted.after)).page("", wanted.limit, ((_, id), row) => to_hit(id, row))
}

// Where a range goes on from, which is after this id among the entries of this length. It doesn't
// need that entry to still be there. Its length only means anything under this version of the
// rules.
data Bookmark { version: Int, length: Int, id: Text }

fn Bookmark.cursor(self) -> Text { "{@version}.{@length}.{@id}" }

fn Bookmark.from_cursor(cursor: Str) -> Bookmark? {
  [version, length, id] = cursor.split('.').list() else return none
  Bookmark { version: try version.to_int(), length: try length.to_int(), id }
}

fn Wanted.bookmark(self, version: Int, range: Lengths) -> Bookmark {
  if @after.is_empty() { return Bookmark { version, length: range.longest, id: "" } }

  bookmark = error.check_field("after", Bookmark.from_cursor(@after), "has to be a range's next")
  if bookmark.version != version {
    fail error.conflict(
      "the alphabet has changed, so search again from the start",
      code: "rules_changed",
    )
  }

  bookmark
}

// As in the store's own pages, large entries end a page early.
const max_page_bytes = 1 << 20

// Walks one length at a time. A row is met at each length that it has, but is listed at just one.
fn longest_first(
  state: State,
  bank_id: Str,
  edition: Edition,
  query: Query,
  range: Lengths,
  wanted: Wanted,
) -> Results {
  Edition { version, index_id, .. } = edition
  start = wanted.bookmark(version, range)
  var hits = List<Hit>(), page_bytes = 0, last = copy start
  for length in lengths_to_try(state, index_id, query, range).filter(it => it <= start.length) {
    rows = if query.anagram is some(letters) {
      state.index.all_with_key(it => it.squares, (index_id, squares_key(letters)))
    } else {
      state.index.all_with_key(it => it.length, (index_id, length))
    }

    for row in rows.after((index_id, if length == start.length { start.id[..] } else { "" })) {
      if not row.read(it => query.lists_at(it.spellings.all, length)) { continue }
      if hits.size == wanted.limit or page_bytes >= max_page_bytes {
        return Results { version, entries: hits, next: last.cursor() }
      }

      last = Bookmark { version, length, id: row.key().1 }
      hit = hit_for(state, bank_id, last.id, row.read(it => query.matches(it.spellings.all)))
      page_bytes += json.encode(hit).size
      hits.push(hit)
    }
  }

  Results { version, entries: hits, next: none }
}

// The lengths that a match could have, longest first. However wide a range is, the index has few.
fn lengths_to_try(state: State, index_id: Int, query: Query, range: Lengths) -> List<Int> {
  if (query.anagram?.size else query.pattern?.size) is some(only) { return [only] }

  var lengths = List<Int>(), at_most = range.longest
  loop {
    rows = state.index
      .all_by(it => it.length)
      .from((index_id, range.shortest))
      .through((index_id, at_most))
    length = rows.reversed().limit(1).map(row => row.walk_key().1).first() else return lengths
    lengths.push(length)
    at_most = length - 1
  }
}
