// Keeps each alphabet's index in step with its bank's entries.
//
// A bank can be too large to spell in one change. So new rules get a new index, which is filled in
// batches while searches go on using the old one, and takes its place in the change that completes
// it. Meanwhile a change to an entry is written to both.
part of state

// How one entry is spelled in one index. `before` is how it was spelled under the rules that these
// replaced, and is none if the word has come since, or there were no earlier rules.
pub data Indexed { spellings: Spellings, before: Spellings? = none }

// Each key begins with the index's id. A row has a key once, however many spellings give it.
// The last two are for the report, so they have only the rows that have a `before`.
pub data IndexKeys {
  length: store.Index<(Int, Int)>,
  squares: store.Index<(Int, Text)>,
  spelling: store.Index<(Int, u64)>,
  origin: store.Index<(Int, u64)>,
}

pub IndexKeys is store.Indexes<(Int, Text), Indexed> {
  fn add_keys(edit self, key: (Int, Text), row: Indexed) {
    for spelling in row.spellings.all {
      @length.add((key.0, spelling.size))
      @squares.add((key.0, squares_key(spelling)))
      if row.before is some(before) {
        @spelling.add((key.0, spelling_key(spelling)))
        if origin_key(spelling, before.all) is some(origin) { @origin.add((key.0, origin)) }
      }
    }
  }
}

// Different spellings seldom have the same key, even if they're anagrams or begin alike.
pub fn spelling_key(spelling: [Square]) -> u64 { xxh.xxh64(spelling.join("|")) }

// Rows with the same key share this spelling, and shared one before. The last of those is used,
// since it has every alternative applied, and so is the likeliest to be shared.
pub fn origin_key(spelling: [Square], before: [Spelling]) -> u64? {
  xxh.xxh64((try before.last()).join("|"), seed: spelling_key(spelling))
}

// Spellings with the same squares in any order have the same key. A few others do too, so a row
// that's found by it still has to be tested.
pub fn squares_key(spelling: [Square]) -> Text { spelling.sorted().join("").first_bytes(200) }

// An anagram search looks under one key, so it mustn't miss a spelling that's filed under another.
pub proof fn anagrams_share_a_key(a: [Square], b: [Square]) {
  claim if is_permutation(a, b) { squares_key(a) == squares_key(b) }
}

type IndexRows = store.Iter<(Int, Text), Indexed, store.InMemory, store.ByIndex<(Int, Text)>>

// The fewest rows of an index that are sure to include each entry with a spelling of this length,
// which is made of `anagram`'s squares if that's given. They're under one key, so none comes twice.
pub fn State.rows_for(self, index_id: Int, length: Int, anagram: Spelling?) -> IndexRows {
  from self

  match anagram {
    some(squares) => @index.all_with_key(it => it.squares, (index_id, squares_key(squares)))
    none => @index.all_with_key(it => it.length, (index_id, length))
  }
}

spec fn State.only_drops_exceptions_of(self, before: State) -> Bool {
  every key: ExceptionKey {
    @exceptions.row(key) is none or identical(@exceptions.row(key), before.exceptions.row(key))
  }
}

// Adds or replaces each entry, which comes with its id. One whose word changes loses its
// exceptions.
pub fn State.save_entries(edit self, bank_id: Str, entries: [(Text, Entry)]) {
  claim if (old self).is_in_step() { @is_in_step() }
  claim every key: (Text, Text) {
    key.0 == bank_id or identical(@entries.row(key), (old @entries).row(key))
  }

  claim @only_drops_exceptions_of(old self)

  styles = @styles.all().under(bank_id).to_list()
  for (id, entry) in entries {
    invariant if (old self).is_in_step() { @is_in_step() }
    invariant @only_drops_exceptions_of(old self)
    invariant every key: (Text, Text) {
      key.0 == bank_id or identical(@entries.row(key), (old @entries).row(key))
    }

    is_new_word = @entries.get((bank_id, id))?.word != entry.word
    @entries.put((bank_id, id), entry)
    if not is_new_word { continue }

    for done, ((_, style_id), style) in styles {
      invariant if (old self).is_in_step() { @keeps_indexes_apart() }
      invariant @only_drops_exceptions_of(old self)

      // The only stale rows are this entry's, in the styles that are still to come.
      invariant if (old self).is_in_step() {
        every key: (Text, Text) {
          every at: (Int, Text) {
            @is_fresh(key, at)
              or (key.0 == bank_id and at.1 == id and every i in 0..done { key != styles[i].0 })
          }
        }
      }

      @exceptions.remove((bank_id, style_id, id))
      @index_word(style, id, entry.word, none)
    }
  }
}

// Sets or replaces an entry's exception in one style, or deletes it if `exception` is none. To that
// style's indexes, it's a new word.
pub fn State.save_exception(edit self, key: ExceptionKey, exception: Exception?) {
  claim if (old self).is_in_step() { @is_in_step() }
  claim @exceptions.row(key) == exception and @exceptions.differs_only_at(old @exceptions, key)

  if @exceptions.get(key) == exception { return }

  (bank_id, style_id, id) = key
  style = @styles.get((bank_id, style_id)) else panic("the caller has found this alphabet")
  entry = @entries.get((bank_id, id)) else panic("the caller has found this entry")
  if exception is some(it) { @exceptions.put(key, it) } else { @exceptions.remove(key) }
  @index_word(style, id, entry.word, exception)
}

fn State.index_word(edit self, style: HouseStyle, id: Str, word: Word, exception: Exception?) {
  claim every at: (Int, Text) {
    if at.1 == id and style.alphabet_of(at.0) is some(alphabet) {
      @index.row(at) is some(row) and is_spelled(alphabet, word, exception, row.spellings)
    } else {
      identical(@index.row(at), (old @index).row(at))
    }
  }

  if style.current is some(current) {
    @index.put((current.index_id, id), Indexed {
      spellings: spell_entry(current.alphabet, word, exception),
    })
  }

  if style.rebuild is some(rebuild) {
    @index_anew(style.current, rebuild.edition, id, word, exception)
  }
}

fn State.index_anew(
  edit self,
  current: Edition?,
  next: Edition,
  id: Str,
  word: Word,
  exception: Exception?,
) {
  claim @index.differs_only_at(old @index, (next.index_id, id))
  claim @index.row((next.index_id, id)) is some(saved)
    and is_spelled(next.alphabet, word, exception, saved.spellings)

  var row = Indexed { spellings: spell_entry(next.alphabet, word, exception) }
  if current is some(edition) { row.before = @indexed(edition, id).spellings }
  @index.put((next.index_id, id), row)
}

pub fn State.indexed(self, current: Edition, id: Str) -> Indexed {
  @index.get((current.index_id, id)) else panic("a current index has every entry")
}

// The entry that an exception, or a row of one of the bank's indexes, is for.
pub fn State.indexed_entry(self, bank_id: Str, id: Str) -> Entry {
  @entries.get((bank_id, id)) else panic("a deleted entry has no exception and no row in an index")
}

pub fn State.remove_entry(edit self, bank_id: Str, id: Str) {
  claim if (old self).is_in_step() { @is_in_step() }
  claim @entries.row((bank_id, id)) is none
    and @entries.differs_only_at(old @entries, (bank_id, id))

  @entries.remove((bank_id, id))
  styles = @styles.all().under(bank_id).to_list()
  for done, ((_, style_id), style) in styles {
    invariant every key: ExceptionKey {
      (key.0, key.2) == (bank_id, id) or identical(@exceptions.row(key), (old @exceptions).row(key))
    }

    invariant every at: (Int, Text) {
      @index.row(at) is none or identical(@index.row(at), (old @index).row(at))
    }

    invariant every i in 0..done {
      every at: (Int, Text) {
        if at.1 == id and styles[i].1.alphabet_of(at.0) is not none { @index.row(at) is none }
      }
    }

    @exceptions.remove((bank_id, style_id, id))
    if style.current is some(current) { @index.remove((current.index_id, id)) }
    if style.rebuild is some(rebuild) { @index.remove((rebuild.edition.index_id, id)) }
  }
}

// What an editor sends, once its rules have been checked.
pub data Definition { name: Name, rules: Rules, alphabet: Alphabet }

pub fn State.add_style(edit self, tx: Tx, key: (Text, Text), new: Definition) {
  rebuild = @begin_rebuild(tx, new, 1)
  @styles.insert(key, HouseStyle { name: new.name, editor: tx.user_id, current: none, rebuild })
}

pub data Redefined { gave_up_rebuild: Bool }

// New rules replace any that are still being indexed. The current rules need no new index unless
// they're outdated, so a new name, or a request that's sent twice, keeps the last change's report.
pub fn State.redefine_style(
  edit self,
  edit tx: Tx,
  key: (Text, Text),
  new: Definition,
) -> Redefined {
  claim if (old self).is_in_step() { @is_in_step() }
  claim @styles.differs_only_at(old @styles, key)
  claim @styles.row(key) is some(now) and now.editor == (old @styles).row(key)?.editor
  claim @styles.row(key) is some(now)
    and now.latest().rules == new.rules
    and (new.alphabet.is_outdated() or not now.latest().alphabet.is_outdated())

  var style = @styles.get(key) else panic("the caller has found this alphabet")
  style.name = new.name
  latest = style.latest()
  var gave_up_rebuild = false
  if not latest.serves(new.rules) {
    if style.rebuild is some(abandoned) {
      @discard(edit tx, :index(abandoned.edition.index_id))
      style.abandoned_version = abandoned.edition.version
      gave_up_rebuild = true
    }

    style.rebuild = if style.current is some(current) and current.serves(new.rules) {
      none
    } else {
      @begin_rebuild(tx, new, max(latest.version, style.abandoned_version) + 1)
    }
  }

  prove if style.current is some(kept) { (old self).has_index(key, kept.index_id) }
  @styles.put(key, style)

  // New rules get an index id that has never been used, so it has no rows yet.
  proof restyling_stays_in_step(old self, self, key)
  Redefined { gave_up_rebuild }
}

fn State.begin_rebuild(edit self, tx: Tx, new: Definition, version: Int) -> Rebuild {
  @indexes_made += 1
  edition = Edition { version, rules: new.rules, alphabet: new.alphabet, index_id: @indexes_made }
  Rebuild { edition, done_through: "", due: tx.now }
}

// Other writers wait for a batch, and some words take far longer to spell than others.
const batch_time = 50ms

// Indexes the next batch of entries, if the alphabet is being rebuilt.
pub fn State.continue_rebuild(edit self, edit tx: Tx, key: (Text, Text), batch_size: Size = 1_000) {
  claim if (old self).is_in_step() { @is_in_step() }
  claim @styles.differs_only_at(old @styles, key)
  claim if (old @styles).row(key)?.rebuild is none {
    identical(@styles, old @styles)
  } else {
    is_only_progress((old @styles).row(key), @styles.row(key))
  }

  var style = @styles.get(key) else panic("the caller has found this alphabet")
  var rebuild = style.rebuild else return
  (bank_id, _) = key
  rebuild.done_through = @index_batch(key, style.current, rebuild, batch_size)
  spec indexed = self
  if @entries_after(bank_id, rebuild.done_through, 1).is_empty() {
    if style.current is some(replaced) { @discard(edit tx, :index(replaced.index_id)) }
    style.current = rebuild.edition
    style.rebuild = none
  } else {
    rebuild.due = next_turn(rebuild.due, tx.now)
    style.rebuild = rebuild
  }

  @styles.put(key, style)
  proof restyling_stays_in_step(indexed, self, key)
}

// Returns the id of the last entry that's been indexed.
fn State.index_batch(
  edit self,
  key: (Text, Text),
  current: Edition?,
  rebuild: Rebuild,
  batch_size: Size,
) -> Text {
  proved require identical(@styles.row(key)?.rebuild, some(rebuild))
  claim if (old self).is_in_step() { @is_in_step() }

  (bank_id, style_id) = key
  deadline = Clock.monotonic() + batch_time
  var last = rebuild.done_through
  for (_, id) in @entries_after(bank_id, rebuild.done_through, batch_size) {
    invariant every at: (Int, Text) {
      identical(@index.row(at), (old @index).row(at))
        or (at.0 == rebuild.edition.index_id and @is_fresh(key, at))
    }

    entry = @entries.get((bank_id, id)) else panic("that key was just listed")
    @index_anew(current, rebuild.edition, id, entry.word, @exceptions.get((bank_id, style_id, id)))
    last = id
    if Clock.monotonic() >= deadline { break }
  }

  prove (old self).has_index(key, rebuild.edition.index_id)
  prove if (old self).is_in_step() { @keeps_indexes_apart() }
  last
}

fn State.entries_after(self, bank_id: Str, id: Str, limit: Size) -> List<(Text, Text)> {
  @entries.all().under(bank_id).after((bank_id, id)).limit(limit).keys()
}

pub fn State.remove_style(edit self, edit tx: Tx, key: (Text, Text)) {
  claim @styles.row(key) is none and @styles.differs_only_at(old @styles, key)

  style = @styles.get(key) else panic("the caller has found this alphabet")
  for index_id in style.index_ids() { @discard(edit tx, :index(index_id)) }
  @discard(edit tx, :exceptions_of_style(key))
  @styles.remove(key)
}
