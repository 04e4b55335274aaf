// What a search replies with.
import json { Json }
import ./entries
import ./matching { Match }
import ./state { State }

// An entry, with its spellings that matched.
pub data Hit is Json {
  id: Text,
  word: Text,
  clues: List<Text>,
  fields: Map<Text, Text>,
  matches: List<Match>,
}

pub fn Hit.new(state: State, bank_id: Str, id: Str, take matches: List<Match>) -> Hit {
  entries.EntryView { word, clues, fields, .. } = entries.view(id, state.indexed_entry(bank_id, id))
  Hit { id, word, clues, fields, matches }
}

pub data Results { version: Int, entries: List<Hit>, next: Text? }
Results is Json { writes_null = true }
