// Searching a bank under one of its alphabets.
import error
import json { Json }
import server/http { Request, SignedIn }
import server/store
import server/verbs { Verbs }
import ./access
import ./alphabet { Alphabet }
import ./alphabets
import ./entries
import ./matching { Crossing, Lengths, Match, Query }
import ./paging { Cursor, PageSize }
import ./ranges { Rank, Stretch }
import ./state { Edition, Indexed, State, database, squares_key }

pub fn add_routes(edit router: http.Router<Text>) {
  // A crossing of any length that finds little has to look at the whole bank.
  router.with(http.Options { slow: :finish }, group => {
    group.read("GET /banks/:bank/alphabets/:id/search", search)
  })
}

type Typed = Text where it.size <= 2_000
type Count = Int where it >= 1
type WantedLengths = Lengths where it.shortest >= 1, "must be at least 1"

data Wanted is http.Query {
  length: WantedLengths? = none,
  pattern: Typed? = none,
  anagram: Typed? = none,
  crosses: Typed? = none,
  at: Count? = none,
  position: Count? = none,
  after: Cursor = "",
  limit: PageSize = 50,
}

fn Wanted.query(self, alphabet: Alphabet) -> Query {
  query = Query {
    lengths: @length,
    pattern: @pattern.map(text => alphabet.pattern(text)),
    anagram: @anagram.map(text => alphabet.typed(text)),
    crossing: @crossing(alphabet),
  }

  if query == Query {} {
    fail error.bad_request("give a length, pattern, anagram or crosses")
  }

  query
}

fn Wanted.crossing(self, alphabet: Alphabet) -> Crossing? {
  if @crosses is none and @at is none and @position is none { return none }

  word = alphabet.typed(error.check_field("crosses", @crosses, "is needed with at or position"))
  at = error.check_field("at", @at, "is needed with crosses")
  if at > word.size {
    fail error.with_field(error.bad_request("is past the word's {word.size} squares"), "at")
  }

  Crossing { word, at, position: @position }
}

data Hit is Json {
  id: Text,
  word: Text,
  clues: List<Text>,
  fields: Map<Text, Text>,
  matches: List<Match>,
}

data Results { version: Int, entries: List<Hit>, next: Text? }
Results is Json { writes_null = true }

fn search(caller: SignedIn<Text>, request: Request, bank: Str, id: Str, wanted: Wanted) -> Results {
  database.read(request, state => results_for(state, caller.id, bank, id, wanted))
}

fn results_for(
  state: State,
  user_id: Str,
  bank: Str,
  id: Str,
  wanted: Wanted,
  max_visits: Int = ranges.usual_max_visits,
) -> Results {
  seat = access.seat(state, user_id, bank)
  edition = alphabets.current(state, seat, id)
  query = wanted.query(edition.alphabet)
  if query.lengths is some(range) and range.shortest < range.longest {
    start = wanted.start(edition.version, range)
    stretch = Stretch { index_id: edition.index_id, query, range, start, count: wanted.limit + 1 }
    ranks = stretch.ranks(state, max_visits)
    return range_page(state, seat.bank_id, edition, query, ranks, wanted.limit)
  }

  if read_cursor(wanted.after) is not none {
    fail error.with_field(error.bad_request("is a range's next, but this isn't a range"), "after")
  }

  page = candidates(state, edition.index_id, query, wanted, (entry_id, row) => {
    matches = query.matches(row.spellings.all)
    if matches.is_empty() { none } else { hit_for(state, seat.bank_id, entry_id, matches) }
  })

  Results { version: edition.version, next: paging.next(page, hit => hit.id), entries: page.items }
}

fn hit_for(state: State, bank_id: Str, id: Str, take matches: List<Match>) -> Hit {
  entries.EntryView { word, clues, fields, .. } = entries.view(id, state.indexed_entry(bank_id, id))
  Hit { id, word, clues, fields, matches }
}

// Makes a page from the fewest rows that are sure to include every match. An entry has one row, and
// each walk is under a single key, so no entry is met twice. The query has at most one length.
fn candidates(
  state: State,
  index_id: Int,
  query: Query,
  wanted: Wanted,
  to_hit: fn(Str, Indexed) -> Hit?,
) -> store.Page<Hit> {
  rows = if query.anagram is some(letters) {
    state.index.all_with_key(it => it.squares, (index_id, squares_key(letters)))
  } else if (query.lengths?.longest else query.pattern?.size) is some(length) {
    state.index.all_with_key(it => it.length, (index_id, length))
  } else {
    all = state.index.all().under(index_id).after((index_id, wanted.after))
    return all.page("", wanted.limit, ((_, id), row) => to_hit(id, row))
  }

  rows.after((index_id, wanted.after)).page("", wanted.limit, ((_, id), row) => to_hit(id, row))
}

// A rank only means anything under one version of the rules, so a range's cursor has both.
fn cursor_for(version: Int, rank: Rank) -> Text { "{version}.{rank.length}.{rank.id}" }

fn read_cursor(cursor: Str) -> (Int, Rank)? {
  [version, length, id] = cursor.split('.').list() else return none
  (try version.to_int(), Rank { length: try length.to_int(), id })
}

fn Wanted.start(self, version: Int, range: Lengths) -> Rank {
  if @after.is_empty() { return Rank { length: range.longest, id: "" } }

  (earlier, rank) = error.check_field("after", read_cursor(@after), "has to be a range's next")
  if earlier != version {
    fail error.conflict(
      "the alphabet has changed, so search again from the start",
      code: "rules_changed",
    )
  }

  rank
}

// As in the store's own pages, large entries end a page early.
const max_page_bytes = 1 << 20

// Makes a page from the first of these ranks. If any is left over, there's another page.
fn range_page(
  state: State,
  bank_id: Str,
  edition: Edition,
  query: Query,
  ranks: [Rank],
  limit: PageSize,
) -> Results {
  var hits = List<Hit>(), page_bytes = 0
  for rank in ranks {
    if hits.size == limit or page_bytes >= max_page_bytes { break }

    matches = query.matches(state.indexed(edition, rank.id).spellings.all)
    hit = hit_for(state, bank_id, rank.id, matches)
    page_bytes += json.encode(hit).size
    hits.push(hit)
  }

  next: Text? = if hits.size < ranks.size {
    cursor_for(edition.version, ranks[hits.size - 1])
  } else {
    none
  }

  Results { version: edition.version, entries: hits, next }
}
