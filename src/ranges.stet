// Finds the entries for a page of a range of lengths. The longest come first, and those of one
// length are in the order of their ids. An entry's length is that of its longest match.
import ./matching { Lengths, Query }
import ./state { State, squares_key }

// Where an entry comes in that order. It's still somewhere to go on from once the entry is deleted.
pub data Rank { length: Int, id: Text }

// Asks for the first `count` ranks after `start`. `range` is the query's.
pub data Stretch { index_id: Int, query: Query, range: Lengths, start: Rank, count: Int }

// A tenth of the largest bank.
pub const usual_max_visits = 50_000

// Walking one length at a time usually fills a page at once. But it meets a row again at each
// length that the row has, so if `max_visits` rows aren't enough, it's quicker to read every row
// once.
pub fn Stretch.ranks(self, state: State, max_visits: Int) -> List<Rank> {
  lengths = @lengths_to_try(state)
  var ranks = List<Rank>(), visits = 0
  for length in lengths {
    rows = if @query.anagram is some(letters) {
      state.index.all_with_key(it => it.squares, (@index_id, squares_key(letters)))
    } else {
      state.index.all_with_key(it => it.length, (@index_id, length))
    }

    for row in rows.after((@index_id, if length == @start.length { @start.id[..] } else { "" })) {
      visits += 1
      if visits > max_visits and lengths.size > 1 { return @ranks_by_scan(state) }
      if row.read(it => @query.longest_match(it.spellings.all)) != length { continue }

      ranks.push(Rank { length, id: row.key().1 })
      if ranks.size == @count { return ranks }
    }
  }

  ranks
}

// The lengths that are left for a match to have, longest first. However wide a range is, the index
// has few.
fn Stretch.lengths_to_try(self, state: State) -> List<Int> {
  var lengths = List<Int>(), at_most = min(@range.longest, @start.length)
  if (@query.anagram?.size else @query.pattern?.size) is some(only) {
    return if @range.shortest <= only <= at_most { [only] } else { [] }
  }

  loop {
    rows = state.index.all_by(it => it.length).from((@index_id, @range.shortest))
    longest = rows.through((@index_id, at_most)).reversed().limit(1).map(row => row.walk_key().1)
    length = longest.first() else return lengths
    lengths.push(length)
    at_most = length - 1
  }
}

fn Stretch.ranks_by_scan(self, state: State) -> List<Rank> {
  var ranks = List<Rank>()
  for row in state.index.all().under(@index_id) {
    length = row.read(it => @query.longest_match(it.spellings.all)) else continue
    if length > @start.length or (length == @start.length and row.key().1 <= @start.id) { continue }

    // Rows come in the order of their ids, so this one goes after the others of its length.
    at = ranks.partition_point(rank => rank.length >= length)
    if at < @count {
      ranks.insert(at, Rank { length, id: row.key().1 })
      ranks.truncate(@count)
    }
  }

  ranks
}
