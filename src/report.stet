// The report on an alphabet's last change. Each row of its index remembers how the entry was
// spelled before, so the report is read from there, and an entry leaves it when it's deleted or
// respelled.
import json { Json }
import sha256
import server/http { Request, SignedIn }
import server/store
import server/verbs { Verbs }
import ./access
import ./alphabets
import ./comparing { Respelling }
import ./paging
import ./state { Indexed, State, database, origin_key, spelling_key }

pub fn add_routes(edit router: http.Router<Text>) {
  // A page may have to look at the whole bank, which takes seconds in the largest.
  router.with(http.Options { slow: :finish }, group => {
    group.read("GET /banks/:bank/alphabets/:id/report", show)
  })
}

// An entry names only this many of those that it became identical to. Each has its own item too.
const max_twins = 20

data Twin is Json { id: Text, word: Text }

data Item {
  id: Text,
  word: Text,
  changed_length: Bool,
  lengths_before: List<Int>?,
  lengths: List<Int>,
  became_identical_to: List<Twin>,
  has_more_identical: Bool,
  too_many_spellings: Bool,
}

Item is Json { writes_null = true }

data Report { version: Int, entries: List<Item>, next: Text? }
Report is Json { writes_null = true }

fn show(
  caller: SignedIn<Text>,
  request: Request,
  bank: Str,
  id: Str,
  wanted: paging.Wanted,
) -> Report {
  database.read(request, state => report_for(state, caller.id, bank, id, wanted))
}

fn report_for(state: State, user_id: Str, bank: Str, id: Str, wanted: paging.Wanted) -> Report {
  seat = access.seat(state, user_id, bank)
  edition = alphabets.finished(state, seat, id)
  page = report_page(state, seat.bank_id, edition.index_id, wanted)
  Report { version: edition.version, next: paging.next(page, item => item.id), entries: page.items }
}

fn report_page(
  state: State,
  bank_id: Str,
  index_id: Int,
  wanted: paging.Wanted,
) -> store.Page<Item> {
  var finder = TwinFinder { index_id }
  rows = state.index.all().under(index_id).after((index_id, wanted.after))
  rows.page("", wanted.limit, ((_, id), row) => {
    change = respelling(row)
    changed_length = change?.changed_length() else false
    twins = if change is some(it) { finder.twins(state, it).filter(twin => twin != id) } else { [] }
    if not changed_length and twins.is_empty() and not row.spellings.has_too_many { return none }

    Item {
      id,
      word: state.indexed_entry(bank_id, id).word,
      changed_length,
      lengths_before: change.map(it => comparing.lengths(it.before)),
      lengths: comparing.lengths(row.spellings.all),
      became_identical_to: twins.first_items(max_twins)
        .map(twin => Twin { id: twin, word: state.indexed_entry(bank_id, twin).word }),
      has_more_identical: twins.size > max_twins,
      too_many_spellings: row.spellings.has_too_many,
    }
  })
}

fn respelling(row: Indexed) -> Respelling? {
  Respelling { before: (try row.before).all, after: row.spellings.all }
}

// `known` has the answers so far. Without it, many entries for one word would each be compared with
// all the rest. They're under a hash of the change, since a page may need one for most of the bank.
type TwinFinder { index_id: Int, known: Map<[u8; 32], List<Text>> = Map(), compared: Int = 0 }

// Returns the ids of the entries that became identical to one with this change, which may include
// that entry. They're in order, and it looks for no more of the earliest than an item needs.
fn TwinFinder.twins(edit self, state: State, change: Respelling) -> List<Text> {
  digest = sha256.sha256(json.encode([change.before, change.after]))
  if @known.get(digest) is some(ids) { return ids }

  var ids = List<Text>()
  for spelling in change.after {
    // Usually, every entry that has this spelling was identical to this one already.
    key = (@index_id, spelling_key(spelling))
    sharers = state.index.count_by(it => it.spelling, key)
    if origin_key(spelling, change.before) is some(origin)
        and state.index.count_by(it => it.origin, (@index_id, origin)) == sharers {
      continue
    }

    for row in state.index.all_with_key(it => it.spelling, key) {
      id = row.key().1
      at = ids.partition_point(earlier => earlier < id)
      if at > max_twins + 1 { break }
      if ids.get(at) == id { continue }

      @compared += 1
      if respelling(row.value()) is some(other) and comparing.became_identical(change, other) {
        ids.insert(at, id)
      }
    }
  }

  @known[digest] = ids
  ids
}
