// Takes a bank through drawn edits and changes of rules, beside a plain record of what its people
// should then find. The index, searches and the report are each compared with that.
import server/saved_state { Tx }
import ./alphabet { Rules, Spellings }
import ./model { Piece, Rule }
import ./samples { definition }
import ./state { Bank, Entry, Exception, State }

pub type Slot = Int where 0 <= it < 6
pub type Choice = Int where 0 <= it < 3
pub type PaperId = daily | weekly

// Short words are likelier to become identical.
pub type ShortWord = List<Piece> where 1 <= it.size <= 3

// An exception's texts, each in parts that have a | between.
pub type Parts = List<ShortWord> where 1 <= it.size <= 2
pub type DrawnTexts = List<Parts> where 1 <= it.size <= 3

pub type Step =
  | add(ShortWord)
  | add_longer(Slot, Piece)
  | reword(Slot, ShortWord)
  | add_clue(Slot)
  | remove(Slot)
  | except(PaperId, Slot, DrawnTexts)
  | resend_exception(PaperId, Slot)
  | delete_exception(PaperId, Slot)
  | redefine(PaperId, Choice)
  | batch(PaperId)
  | finish(PaperId)
  | clean_up

// Both papers begin with no rules, and the daily one is being rebuilt when the steps begin.
pub data History {
  choices: [List<Rule>; 2],
  words: List<ShortWord> where it.size <= 6,
  steps: List<Step> where it.size <= 24,
}

// `before` is none if the last change of rules didn't cover this word.
pub data ModelEntry {
  id: Text,
  word: Text,
  spellings: Spellings,
  before: Spellings? = none,
  exception: List<Text>? = none,
}

fn ModelEntry.spelled_under(self, rules: Rules) -> Spellings {
  if @exception is some(texts) { model.spell_as(rules, texts) } else { model.spell(rules, @word) }
}

// The bank as one paper should see it. `asked` is the rules that are still being indexed.
pub data Paper {
  id: Text,
  rules: Rules = Rules {},
  asked: Rules? = none,
  entries: List<ModelEntry> = [],
}

pub const owner = "ann"
pub const bank = "words"

type World { state: State, tx: Tx, papers: List<Paper> = [] }

// Calls `check` on each paper after each step, and once more when its last rebuild has ended.
pub fn History.replay<E>(self, check: fn(State, Paper) fails E) {
  var world = World()
  start: List<Step> = @words.map(word => Step.add(word)) + [Step.redefine(:daily, 0)]
  end: List<Step> = [:finish(:daily), :finish(:weekly), :clean_up]
  for i, step in start + @steps + end {
    before = copy world.state
    world.apply(step, @choices)
    saved_state.run_rules(before, world.state, edit world.tx)
    expect world.tx.broken_rule is none
    if start.size <= i < start.size + @steps.size {
      for paper in world.papers { check(world.state, paper) }
    }
  }

  for paper in world.papers { check(world.state, paper) }

  // No other index is left behind, and the other bank's still has its row.
  expect world.state.index.size() == world.papers.sum(paper => paper.entries.size) + 1
}

fn World.new() -> World {
  var world = World { state: State(), tx: saved_state.fake_tx(owner, Moment.epoch()) }
  for id in [bank, "other"] { world.state.banks.put(id, Bank { name: "Words", owner }) }
  world.state.save_entries("other", [(world.tx.new_id(), Entry { word: "a" })])
  world.add_style(("other", "daily"))
  for id in PaperId.all {
    world.add_style((bank, id.name))
    world.papers.push(Paper { id: id.name })
  }

  world
}

fn World.add_style(edit self, key: (Text, Text)) {
  @state.add_style(@tx, key, definition(Rules {}))
  @state.continue_rebuild(edit @tx, key)
}

fn World.apply(edit self, step: Step, choices: [List<Rule>]) {
  match step {
    :add(word) => @save(@tx.new_id(), Entry { word: model.text_of(word) })
    :add_longer(slot, piece) => if @entry(slot) is some(entry) {
      @save(@tx.new_id(), Entry { word: "{entry.word}{piece.written}" })
    }
    :reword(slot, word) => if @entry(slot) is some(entry) {
      @save(entry.id, Entry { word: model.text_of(word) })
    }
    :add_clue(slot) => if @entry(slot) is some(entry) {
      @save(entry.id, Entry { word: entry.word, clues: ["A clue"] })
    }
    :remove(slot) => if @entry(slot) is some(entry) {
      @state.remove_entry(bank, entry.id)
      for edit paper in @papers { paper.entries.retain(it => it.id != entry.id) }
    }
    :except(id, slot, texts) => {
      @except(id, slot, texts.map(parts => parts.map(part => model.text_of(part)).join("|")))
    }
    :resend_exception(id, slot) => if @entry(slot, id) is some(entry) {
      @except(id, slot, entry.exception)
    }
    :delete_exception(id, slot) => @except(id, slot, none)
    :redefine(id, choice) => {
      rules = model.rules_of(choices.get(choice) else [])
      redefined = @state.redefine_style(edit @tx, (bank, id.name), definition(rules))
      edit paper = @papers[Int(id)]
      expect redefined.gave_up_rebuild == (paper.asked is some(earlier) and earlier != rules)
      paper.asked = if rules == paper.rules { none } else { rules }
    }
    :batch(id) => @index_batch(id)
    :finish(id) => {
      for _ in 0..=@papers[0].entries.size { @index_batch(id) }
      expect @papers[Int(id)].asked is none
    }
    :clean_up => for id in @state.cleanups.all().keys() { @state.clean_up(edit @tx, id) }
  }
}

fn World.entry(self, slot: Slot, id: PaperId = :daily) -> ModelEntry? {
  entries = @papers[Int(id)].entries
  if entries.is_empty() { none } else { entries[slot % entries.size] }
}

fn World.save(edit self, id: Text, entry: Entry) {
  @state.save_entries(bank, [(id, entry)])
  for edit paper in @papers {
    saved = ModelEntry { id, word: entry.word, spellings: model.spell(paper.rules, entry.word) }
    match paper.entries.find_where(it => it.id == id) {
      some(at) => if paper.entries[at].word != entry.word { paper.entries[at] = saved }
      none => paper.entries.push(saved)
    }
  }
}

fn World.except(edit self, id: PaperId, slot: Slot, texts: List<Text>?) {
  edit paper = @papers[Int(id)]
  if paper.entries.is_empty() { return }

  edit entry = paper.entries[slot % paper.entries.size]
  exception = texts.map(all => Exception { texts: all.map(text => state.ExceptionText(text)) })
  @state.save_exception((bank, id.name, entry.id), exception)
  if entry.exception == texts { return }

  entry.exception = texts
  entry.spellings = entry.spelled_under(paper.rules)
  entry.before = none
}

// It's up to the program which batch is the last. The new rules take effect with that one.
fn World.index_batch(edit self, id: PaperId) {
  key: (Text, Text) = (bank, id.name)
  @state.continue_rebuild(edit @tx, key, batch_size: 2)
  if @state.styles.get(key)?.rebuild is not none { return }

  edit paper = @papers[Int(id)]
  rules = paper.asked.take() else return
  paper.rules = rules
  for edit entry in paper.entries {
    entry.before = entry.spellings
    entry.spellings = entry.spelled_under(rules)
  }
}

// Changes, deletes and adds words on both sides of a rebuild's place in the bank, and then does so
// again in a rebuild that replaces it. Drawn histories seldom have all of that.
pub fn busy() -> History {
  edits: List<Step> = [
    :batch(:daily),
    :reword(0, [:c, :dash]),
    :reword(4, [:a, :b]),
    :remove(1),
    :remove(2),
    :add_longer(0, :dash),
    :add([:a]),
    :add_clue(0),
  ]
  History {
    choices: [[:ab_is_one, :a_may_be_bb], [:ignore_dash, :c_is_a, :b_may_go]],
    words: [[:b], [:a], [:b, :c], [:c], [:dash], [:a, :dash, :b]],
    steps: edits + [Step.redefine(:daily, 1), :reword(0, [:mem])] + edits + [
      Step.finish(:daily),
      :add([:c]),
      :reword(0, [:a]),
      :redefine(:daily, 0),
      :batch(:daily),
      :redefine(:daily, 1),
    ],
  }
}

// The same with exceptions, which the two papers give to some of the same entries. Once dashes are
// ignored, one of the first entry's texts has no squares, and the fifth is left with no spelling.
pub fn busy_with_exceptions() -> History {
  History {
    ..busy(),
    steps: [
      :except(:daily, 0, [[[:dash]], [[:a], [:b]], [[:a, :b]]]),
      :except(:weekly, 0, [[[:c]]]),
      :except(:weekly, 1, [[[:c]]]),
      :batch(:daily),
      :except(:daily, 1, [[[:b, :dash]], [[:b]]]),
      :except(:daily, 4, [[[:dash]]]),
      :except(:daily, 5, [[[:c]]]),
      :add_clue(0),
      :redefine(:daily, 1),
      :batch(:daily),
      :reword(1, [:mem]),
      :except(:daily, 1, [[[:a]]]),
      :except(:daily, 2, [[[:a]]]),
      :delete_exception(:daily, 1),
      :remove(5),
      :finish(:daily),
      :resend_exception(:daily, 0),
      :except(:daily, 4, [[[:a, :dash]]]),
      :redefine(:daily, 0),
      :batch(:daily),
      :delete_exception(:daily, 0),
      :redefine(:daily, 1),
    ],
  }
}
