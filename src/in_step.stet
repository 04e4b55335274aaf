// What it means for the indexes to be in step with the banks. `State.rules` has it proved that
// every route and job keeps them so. None of this runs.
part of state

// Whether these are the spellings that the alphabet gives the exception's texts, or the word if it
// has no exception.
pub spec fn is_spelled(
  alphabet: Alphabet,
  word: Word,
  exception: Exception?,
  spellings: Spellings,
) -> Bool {
  opaque
  match exception {
    some(it) => if alphabet.spell_as(it.texts) returns expected { spellings == expected }
    none => if alphabet.spell(word) returns expected { spellings == expected }
  }
}

// The alphabet of the style's index with this id, whether that's searched or still being built.
spec fn HouseStyle.alphabet_of(self, index_id: Int) -> Alphabet? {
  if @rebuild is some(it) and it.edition.index_id == index_id { return it.edition.alphabet }
  if @current is some(it) and it.index_id == index_id { return it.alphabet }
  none
}

spec fn State.has_index(self, key: (Text, Text), index_id: Int) -> Bool {
  @styles.row(key) is some(style) and style.alphabet_of(index_id) is not none
}

// If the style has an index with this row, it's for one of the bank's entries, and has the
// spellings of the word that's there now, or of its exception in this style.
spec fn State.is_fresh(self, key: (Text, Text), at: (Int, Text)) -> Bool {
  if @styles.row(key) is some(style)
      and style.alphabet_of(at.0) is some(alphabet)
      and @index.row(at) is some(row) {
    @entries.row((key.0, at.1)) is some(entry)
      and is_spelled(alphabet, entry.word, @exceptions.row((key.0, key.1, at.1)), row.spellings)
  }
}

// No two styles have the same index, and an id that hasn't been given out has no style and no rows.
spec fn State.keeps_indexes_apart(self) -> Bool {
  (every key: (Text, Text) {
    every index_id: Int {
      if @has_index(key, index_id) {
        index_id <= @indexes_made
          and every other: (Text, Text) { other == key or not @has_index(other, index_id) }
      }
    }
  }) and every at: (Int, Text) { @index.row(at) is none or at.0 <= @indexes_made }
}

spec fn HouseStyle.rebuilds_apart(self) -> Bool {
  if @rebuild is some(it) { @current?.index_id != it.edition.index_id }
}

// A deleted bank's entries are removed without looking at any index, so it mustn't have a style.
spec fn State.has_sound_styles(self) -> Bool {
  every key: (Text, Text) {
    if @styles.row(key) is some(style) { @banks.row(key.0) is not none and style.rebuilds_apart() }
  }
}

pub spec fn State.is_in_step(self) -> Bool {
  @keeps_indexes_apart() and @has_sound_styles() and every key: (Text, Text) {
    every at: (Int, Text) { @is_fresh(key, at) }
  }
}

pub proof fn a_new_state_is_in_step() { claim State {}.is_in_step() }

// A style may drop an index, or take a new one. Any that it keeps has to keep its alphabet.
proof fn restyling_stays_in_step(before: State, after: State, key: (Text, Text)) {
  require identical(after.banks, before.banks), identical(after.entries, before.entries)
  require identical(after.index, before.index), before.indexes_made <= after.indexes_made
  require identical(after.exceptions, before.exceptions)
  require after.styles.differs_only_at(before.styles, key)
  require if before.is_in_step() {
    before.styles.row(key) is some(was)
      and after.styles.row(key) is some(now)
      and now.rebuilds_apart()
      and every id: Int {
        now.alphabet_of(id) is none
          or identical(now.alphabet_of(id), was.alphabet_of(id))
          or before.indexes_made < id <= after.indexes_made
      }
  }

  claim if before.is_in_step() { after.is_in_step() }
}
