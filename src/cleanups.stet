// Removes, in the background, the rows of a deleted bank or alphabet and of an index that's no
// longer used. This is also how a full memory comes back, so every batch has to work when it's
// full.
part of state

// Rows that nothing leads to any more. There may be too many to remove in one change.
pub type Leftovers = index(Int) | entries_of_bank(Text) | exceptions_of_style((Text, Text))
pub data Cleanup { leftovers: Leftovers, due: Moment }
pub data CleanupIndexes { due: store.Due }

pub CleanupIndexes is store.Indexes<Text, Cleanup> {
  fn add_keys(edit self, _id: Text, cleanup: Cleanup) { @due.add(cleanup.due) }
}

fn State.discard(edit self, edit tx: Tx, leftovers: Leftovers) {
  @cleanups.insert(tx.new_id(), Cleanup { leftovers, due: tx.now })
}

// Runs for as long as the server does.
pub fn run_cleanups() {
  memory_limit = runtime.read(:memory_limit) else system.no_limit
  jobs.when_due(
    database,
    s => s.cleanups.times(it => it.due),
    (state, tx, id) => state.clean_up(edit tx, id, memory_limit),
  )
}

const max_removals = 1_000

// Removes the next batch of a cleanup's rows. `memory_limit` is the server's, in bytes.
pub fn State.clean_up(edit self, edit tx: Tx, id: Str, memory_limit: Int = system.no_limit) {
  tx.allow_when_full()
  cleanup = @cleanups.get(id) else panic("a row that's due is there")
  is_done = match cleanup.leftovers {
    :index(index_id) => {
      batch_size = @rows_to_remove(index_id, memory_limit)
      @index.remove_range(:under(index_id), batch_size).size < batch_size
    }
    :entries_of_bank(bank_id) => {
      if @banks.has(bank_id) { panic("a bank is deleted before its entries are") }
      @entries.remove_range(:under(bank_id), max_removals).size < max_removals
    }
    :exceptions_of_style(key) => {
      if @styles.has(key) { panic("an alphabet is deleted before its exceptions are") }
      @exceptions.remove_range(:under(key), max_removals).size < max_removals
    }
  }

  if is_done {
    @cleanups.remove(id)
  } else {
    @cleanups.put(id, Cleanup { ..cleanup, due: next_turn(cleanup.due, tx.now) })
  }
}

// Each spelling has keys all over the index's table, and removing those takes about this much
// memory before it frees any. test/full_memory.py checks that it's enough.
const bytes_per_spelling = 2_000

// The memory that one batch may take. Once the memory is full, a change that needs about 1/150 of
// the limit is stopped every time, so a batch gets 1/400, which is less than half of that.
fn room_for_batch(memory_limit: Int) -> Int { memory_limit / 400 }

// How many of an index's first rows are safe to remove in one change, which is at least one.
fn State.rows_to_remove(self, index_id: Int, memory_limit: Int) -> Int {
  var room = room_for_batch(memory_limit), count = 0
  for row in @index.all().under(index_id).limit(max_removals) {
    room -= bytes_per_spelling * row.read(it => max(it.spellings.all.size, 1))
    if room < 0 { return max(count, 1) }
    count += 1
  }

  max_removals
}
