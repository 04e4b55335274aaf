// Searches for a range of lengths, which have their own order, cursors and pages. The longest
// entries come first, and those of one length are in the order of their ids. An entry's length is
// that of its longest match.
import error
import json
import ./hits { Hit, Results }
import ./matching { Lengths, Query }
import ./paging { PageSize }
import ./state { Edition, State }

// Where an entry comes in that order. It's still somewhere to go on from once the entry is deleted.
data Rank { length: Int, id: Text }

// A rank only means anything under one version of the rules, so a cursor has both.
fn cursor_for(version: Int, rank: Rank) -> Text { "{version}.{rank.length}.{rank.id}" }

fn read_cursor(cursor: Str) -> (Int, Rank)? {
  [version, length, id] = cursor.split('.').list() else return none
  (try version.to_int(), Rank { length: try length.to_int(), id })
}

pub fn is_cursor(text: Str) -> Bool { read_cursor(text) is not none }

fn rank_to_go_on_from(after: Str, version: Int, range: Lengths) -> Rank {
  if after.is_empty() { return Rank { length: range.longest, id: "" } }

  (earlier, rank) = error.check_field("after", read_cursor(after), "has to be a range's next")
  if earlier != version {
    fail error.conflict(
      "the alphabet has changed, so search again from the start",
      code: "rules_changed",
    )
  }

  rank
}

// Asks for a page of up to `limit` entries after `start`. `range` is the query's.
pub type Stretch {
  edition: read Edition,
  query: read Query,
  range: Lengths,
  start: Rank,
  limit: PageSize,

  // How many rows `ranks` walks before it scans instead. This is a tenth of the largest bank.
  pub max_visits: Int = 50_000,
}

// It's none unless the query has a range whose ends differ.
pub fn Stretch.asked_for(edition: Edition, query: Query, after: Str, limit: PageSize) -> Stretch? {
  range = try query.lengths
  if range.shortest >= range.longest { return none }

  Stretch { edition, query, range, start: rank_to_go_on_from(after, edition.version, range), limit }
}

// As in the store's own pages, large entries end a page early.
const max_page_bytes = 1 << 20

pub fn Stretch.page(self, state: State, bank_id: Str) -> Results {
  // If a rank is left over, there's another page.
  ranks = @ranks(state, @limit + 1)
  var found = List<Hit>(), page_bytes = 0
  for rank in ranks {
    if found.size == @limit or page_bytes >= max_page_bytes { break }

    matches = @query.matches(state.indexed(@edition, rank.id).spellings.all)
    hit = Hit(state, bank_id, rank.id, matches)
    page_bytes += json.encode(hit).size
    found.push(hit)
  }

  next: Text? = if found.size < ranks.size {
    cursor_for(@edition.version, ranks[found.size - 1])
  } else {
    none
  }

  Results { version: @edition.version, entries: found, next }
}

// The first `count` ranks after `start`. Walking one length at a time usually fills a page at once.
// But it meets a row again at each length that the row has, so if `max_visits` rows aren't enough,
// it's quicker to read every row once.
fn Stretch.ranks(self, state: State, count: Int) -> List<Rank> {
  (index_id, lengths) = (@edition.index_id, @lengths_to_try(state))
  var ranks = List<Rank>(), visits = 0
  for length in lengths {
    rows = state.rows_for(index_id, length, @query.anagram)
    for row in rows.after((index_id, if length == @start.length { @start.id[..] } else { "" })) {
      visits += 1
      if visits > @max_visits and lengths.size > 1 { return @ranks_by_scan(state, count) }
      if row.read(it => @query.longest_match(it.spellings.all)) != length { continue }

      ranks.push(Rank { length, id: row.key().1 })
      if ranks.size == count { return ranks }
    }
  }

  ranks
}

// The lengths that are left for a match to have, longest first. However wide a range is, the index
// has few.
fn Stretch.lengths_to_try(self, state: State) -> List<Int> {
  var lengths = List<Int>(), at_most = min(@range.longest, @start.length)
  if @query.implied_length() is some(only) {
    return if @range.shortest <= only <= at_most { [only] } else { [] }
  }

  index_id = @edition.index_id
  loop {
    rows = state.index.all_by(it => it.length).from((index_id, @range.shortest))
    longest = rows.through((index_id, at_most)).reversed().limit(1).map(row => row.walk_key().1)
    length = longest.first() else return lengths
    lengths.push(length)
    at_most = length - 1
  }
}

fn Stretch.ranks_by_scan(self, state: State, count: Int) -> List<Rank> {
  var ranks = List<Rank>()
  for row in state.index.all().under(@edition.index_id) {
    length = row.read(it => @query.longest_match(it.spellings.all)) else continue
    if length > @start.length or (length == @start.length and row.key().1 <= @start.id) { continue }

    // Rows come in the order of their ids, so this one goes after the others of its length.
    at = ranks.partition_point(rank => rank.length >= length)
    if at < count {
      ranks.insert(at, Rank { length, id: row.key().1 })
      ranks.truncate(count)
    }
  }

  ranks
}
