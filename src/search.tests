import json
import tasks
import server/scenarios { TestClient, becomes_true }
import ./clients {
  add_alphabet, add_word, import_words, new_bank, set_exception, set_rules, sign_up, with_server,
  words,
}
import ./alphabet { Rules, Spelling }
import ./histories { History, ModelEntry, Paper }
import ./hits { Results }
import ./matching { Match }
import ./model { DrawnWord, Rule }
import ./samples { hebrew }

fn ask(setter: TestClient, alphabet: Str, terms: [(Str, Str)]) -> scenarios.Reply {
  query = terms.map(((name, value)) => "{name}={value.percent_encode()}").join("&")
  setter.get("{alphabet}/search?{query}")
}

test "one bank gives each paper its own answers" with scenarios {
  with_server(() => {
    ann = sign_up("ann")
    bank = new_bank(ann)
    shared_finals = add_alphabet(ann, bank, hebrew)
    _ = import_words(ann, bank, ["שָׁלוֹם", "מֶלֶךְ", "מושל", "בֵּית סֵפֶר"])
    own_finals = add_alphabet(ann, bank, `{"ignore":["\u0591..\u05c7"]}`)

    expect words(ask(ann, shared_finals, [("pattern", "???מ")])) == ["שָׁלוֹם"]
    expect words(ask(ann, own_finals, [("pattern", "???מ")])).is_empty()
    expect words(ask(ann, shared_finals, [("anagram", "לשמו")])) == ["שָׁלוֹם", "מושל"]
    expect words(ask(ann, own_finals, [("anagram", "לשמו")])) == ["מושל"]
    expect words(ask(ann, shared_finals, [("length", "6")])) == ["בֵּית סֵפֶר"]
    expect words(ask(ann, own_finals, [("length", "7")])) == ["בֵּית סֵפֶר"]

    // The fourth square of the pointed word is its final mem.
    crossing = [("crosses", "שָׁלוֹם"), ("at", "4")]
    expect words(ask(ann, own_finals, crossing)) == ["שָׁלוֹם"]
    expect words(ask(ann, shared_finals, crossing)) == ["שָׁלוֹם", "מֶלֶךְ", "מושל"]
    expect ask(ann, shared_finals, [
      ("crosses", "שָׁלוֹם"),
      ("at", "4"),
      ("position", "1"),
      ("length", "3"),
    ]).json_at("entries.0.matches") == `[{"squares":["מ","ל","כ"],"length":3,"crosses_at":[1]}]`
  })
}

test "an entry appears once, however many of its spellings match" with scenarios {
  with_server(() => {
    ann = sign_up("ann")
    bank = new_bank(ann)
    rules = `{"alternatives":[{"written":"AB","also":"BA"},{"written":"C","also":"CC"}]}`
    paper = add_alphabet(ann, bank, rules)
    ids = import_words(ann, bank, ["abc", "cab"])
    for terms in [
      [("pattern", "???"), ("at", "")],
      [("anagram", "abc"), ("at", "")],
      [("crosses", "a"), ("at", "1")],
    ] {
      first = ask(ann, paper, terms + [("limit", "1")])
      expect words(first) == ["abc"] and first.int_at("entries.0.matches.size") >= 2
      second = ask(ann, paper, terms + [("limit", "1"), ("after", first.text_at("next")[..])])
      expect words(second) == ["cab"] and second.json_at("next") == "null"
    }

    // Nor is it repeated if the alphabet changes between two pages.
    _ = set_rules(ann, paper, `{}`)
    expect words(ask(ann, paper, [("pattern", "???"), ("after", ids[0])])) == ["cab"]
  })
}

test "a crossing word is read just as it's typed" with scenarios {
  with_server(() => {
    ann = sign_up("ann")
    bank = new_bank(ann)
    paper = add_alphabet(ann, bank, `{"alternatives":[{"written":"Ä","also":"AE"}]}`)
    _ = import_words(ann, bank, ["Tal", "Käse"])
    expect words(ask(ann, paper, [("crosses", "Bär"), ("at", "2")])) == ["Käse"]
    expect words(ask(ann, paper, [("crosses", "Baer"), ("at", "2")])) == ["Tal", "Käse"]
  })
}

test "a Turkish alphabet keeps the dotted and the dotless I apart" with scenarios {
  with_server(() => {
    ann = sign_up("ann")
    bank = new_bank(ann)
    paper = add_alphabet(ann, bank, `
      {"ignore_case": false,
       "squares": [{"square": "İ", "forms": ["i"]}, {"square": "I", "forms": ["ı"]}]}
      `)
    _ = import_words(ann, bank, ["sır", "sir"])
    expect words(ask(ann, paper, [("pattern", "sIr")])) == ["sır"]
    expect words(ask(ann, paper, [("pattern", "sİr")])) == ["sir"]
    expect words(ask(ann, paper, [("crosses", "ılık"), ("at", "1")])) == ["sır"]
  })
}

test "a ? is unknown only in a pattern, and a search ignores terms that it doesn't know"
    with scenarios {
  with_server(() => {
    ann = sign_up("ann")
    bank = new_bank(ann)
    paper = add_alphabet(ann, bank, `{}`)
    _ = import_words(ann, bank, ["at", "tea", "at?"])
    expect words(ask(ann, paper, [("anagram", "TA?")])) == ["at?"]
    expect words(ask(ann, paper, [("crosses", "?E"), ("at", "1")])) == ["at?"]
    expect words(ask(ann, paper, [("pattern", "???")])) == ["tea", "at?"]
    expect words(ask(ann, paper, [("length", "3"), ("patern", "x")])) == ["tea", "at?"]
  })
}

test "a search follows changes to entries" with scenarios {
  with_server(() => {
    ann = sign_up("ann")
    bank = new_bank(ann)
    paper = add_alphabet(ann, bank, `{}`)
    entry = "{bank}/entries/{add_word(ann, bank, "tea")}"
    _ = ann.patch(entry, `{"word":"milk","clues":["White"]}`)
    expect words(ask(ann, paper, [("anagram", "eat")])).is_empty()
    expect ask(ann, paper, [("pattern", "m???")]).text_at("entries.0.clues.0") == "White"
    _ = ann.delete(entry)
    expect words(ask(ann, paper, [("pattern", "m???")])).is_empty()
  })
}

test "a search that makes no sense is refused" with scenarios {
  with_server(() => {
    ann = sign_up("ann")
    paper = add_alphabet(ann, new_bank(ann), `{"squares":[{"square":"IJ"}]}`)
    for query in [
      "", "at=1", "crosses=ijs", "crosses=ijs&at=0", "crosses=ijs&at=3", "length=3&position=1",
    ] {
      expect ann.get("{paper}/search?{query}").status() == 400
    }
  })
}

test "searches and edits during a rebuild never meet a half-built index" with scenarios {
  set_time_limit(5m)
  with_server(() => {
    ann = sign_up("ann")
    bank = new_bank(ann)
    paper = add_alphabet(ann, bank, `{}`)

    // One of these is in the rebuild's first batch, and one in its last.
    _ = add_word(ann, bank, "a-b")
    for _ in 0..4 { _ = import_words(ann, bank, List.filled(500, "x")) }
    _ = add_word(ann, bank, "b-a")

    _ = simulate(only: [], () => tasks.map_index(3, task => match task {
      0 => expect set_rules(ann, paper, `{"ignore":["-"]}`).status() == 202
      1 => _ = add_word(ann, bank, "c-d")
      else => for _ in 0..3 {
        reply = ask(ann, paper, [("anagram", "ab")])
        expected: List<Text> = if reply.int_at("version") == 1 { [] } else { ["a-b", "b-a"] }
        expect words(reply) == expected
      }
    }))

    expect becomes_true(
      1m,
      () => words(ask(ann, paper, [("length", "2")])) == ["a-b", "b-a", "c-d"],
    )
  })
}

// Each page's words, going on from `after`.
fn pages(setter: TestClient, alphabet: Str, query: Str, after: Str = "") -> List<Text> {
  var found = List<Text>(), cursor = "{after}"
  loop {
    page = setter.get("{alphabet}/search?{query}&after={cursor}")
    found.push(words(page).join(" "))
    if page.json_at("next") == "null" { return found }
    cursor = page.text_at("next")
  }
}

const seven_words: List<Text> = ["tea", "planet", "stone", "at", "toast", "pear", "painter"]

test "a range finds the longest entries first, alone or with other terms" with scenarios {
  with_server(() => {
    ann = sign_up("ann")
    bank = new_bank(ann)
    paper = add_alphabet(ann, bank, `{}`)
    _ = import_words(ann, bank, seven_words)
    all = "painter planet stone toast pear tea at"
    for (query, expected) in [
      ("length=4..6", "planet stone toast pear"),
      ("length=5..5", "stone toast"),
      ("length=1..1000000", all),
      ("length=1..99999999999999999999", all),
      ("length=006..10", "painter planet"),
      ("length=8..9", ""),
      ("crosses=cat&at=3&length=2..6", "planet stone toast tea at"),
      ("crosses=cat&at=3&length=2..6&position=2", "stone at"),
      ("crosses=cat&at=3", "tea planet stone at toast painter"),
      ("pattern=t??&length=3..5", "tea"),
      ("pattern=t??&length=4..5", ""),
      ("anagram=notes&length=4..6", "stone"),
      ("anagram=notes&length=2..4", ""),
    ] {
      expect pages(ann, paper, query) == [expected]
    }

    crossing = ann.get("{paper}/search?crosses=cat&at=3&length=2..6")
    expect crossing.json_at("entries.2.matches.0.crosses_at") == "[1,5]"
    expect crossing.json_at("entries.2")
      == ann.get("{paper}/search?crosses=cat&at=3&length=5").json_at("entries.1")
  })
}

test "a range's pages aren't disturbed by entries that come and go" with scenarios {
  with_server(() => {
    ann = sign_up("ann")
    bank = new_bank(ann)
    paper = add_alphabet(ann, bank, `{}`)
    ids = import_words(ann, bank, seven_words)
    query = "length=3..6&limit=2"
    expect pages(ann, paper, query) == ["planet stone", "toast pear", "tea"]

    next = ann.get("{paper}/search?{query}").text_at("next")
    expect ann.delete("{bank}/entries/{ids[2]}").status() == 204
    _ = add_word(ann, bank, "oat")
    expect pages(ann, paper, query, next) == ["toast pear", "tea oat"]

    // Nor does it matter if a longer word comes, and none is left of the last page's length.
    expect ann.delete("{bank}/entries/{ids[4]}").status() == 204
    _ = add_word(ann, bank, "plants")
    expect pages(ann, paper, query, next) == ["pear tea", "oat"]
  })
}

test "an entry that's respelled between a range's pages moves to its new length" with scenarios {
  with_server(() => {
    ann = sign_up("ann")
    bank = new_bank(ann)
    paper = add_alphabet(ann, bank, `{}`)
    ids = import_words(ann, bank, seven_words)
    query = "length=2..7&limit=2"
    first = ann.get("{paper}/search?{query}")
    expect words(first) == ["painter", "planet"]

    // So planet comes again, and tea not at all.
    expect ann.patch("{bank}/entries/{ids[1]}", `{"word":"plan"}`).status() == 200
    expect set_exception(ann, paper, ids[0], ["teatime"]).status() == 200
    expect pages(ann, paper, query, first.text_at("next")) == ["stone toast", "plan pear", "at"]
  })
}

test "a range or a cursor that makes no sense is refused" with scenarios {
  with_server(() => {
    ann = sign_up("ann")
    paper = add_alphabet(ann, new_bank(ann), `{}`)
    huge = "9".repeat(20)
    for length in [
      "7..4",
      "0..3",
      "4..",
      "..7",
      "4..x",
      "2..3..4",
      "..",
      "0..0",
      "-1..3",
      "1...3",
      "1.5..3",
      "10..9",
      "10..009",
      "1 ..3",
      "é..3",
      "{huge}9..{huge}"[..],
      "0",
      "x",
    ] {
      refusal = ask(ann, paper, [("length", length)])
      expect refusal.status() == 400 and refusal.text_at("field") == "length"
    }

    expect ask(ann, paper, [("length", "0")]).text_at("message") == "length: it must be at least 1"
    refusal = ask(ann, paper, [("length", "3..4"), ("after", "x")])
    expect refusal.status() == 400 and refusal.text_at("field") == "after"
  })
}

test "a range's next is refused by a search that isn't paged as a range" with scenarios {
  with_server(() => {
    ann = sign_up("ann")
    bank = new_bank(ann)
    paper = add_alphabet(ann, bank, `{}`)
    _ = import_words(ann, bank, seven_words)
    next = ann.get("{paper}/search?length=2..7&limit=2").text_at("next")
    for term in [("length", "5"), ("length", "5..5"), ("pattern", "?????")] {
      refusal = ask(ann, paper, [term, ("after", next[..])])
      expect refusal.status() == 400 and refusal.text_at("field") == "after"
    }

    expect pages(ann, paper, "length=2..7", next) == ["stone toast pear tea at"]
  })
}

test "a range counts squares, and doesn't go on once their rules have changed" with scenarios {
  with_server(() => {
    ann = sign_up("ann")
    bank = new_bank(ann)
    _ = import_words(ann, bank, ["ijs", "sla", "bijl", "bijna"])
    ij = `{"squares":[{"square":"IJ"}]}`
    (dutch, plain) = (add_alphabet(ann, bank, ij), add_alphabet(ann, bank, `{}`))
    expect pages(ann, dutch, "length=3..4") == ["bijna sla bijl"]
    expect pages(ann, plain, "length=3..4") == ["bijl ijs sla"]

    // Going on would give bijl again, and miss bijna.
    next = ann.get("{plain}/search?length=3..4&limit=2").text_at("next")
    _ = set_rules(ann, plain, ij)
    refusal = ann.get("{plain}/search?length=3..4&after={next}")
    expect refusal.status() == 409 and refusal.text_at("error") == "rules_changed"

    // The same rules are no change.
    again = ann.get("{plain}/search?length=3..4&limit=2").text_at("next")
    _ = set_rules(ann, plain, ij)
    expect pages(ann, plain, "length=3..4", again) == ["bijl"]
  })
}

test "an entry with several lengths comes once in a range, at its longest match" with scenarios {
  with_server(() => {
    ann = sign_up("ann")
    bank = new_bank(ann)
    paper = add_alphabet(ann, bank, `{"alternatives":[{"written":"Ä","also":"AE"}]}`)
    _ = import_words(ann, bank, ["Tal", "Bär", "Käse", "Säle", "Hose"])
    expect pages(ann, paper, "length=3..5&limit=1") == ["Käse", "Säle", "Bär", "Hose", "Tal"]
    expect pages(ann, paper, "length=3..4") == ["Bär Käse Säle Hose Tal"]
    expect pages(ann, paper, "length=3..5&crosses=%C3%A4&at=1") == ["Käse Säle Bär"]

    matches = ann.get("{paper}/search?length=3..5").json_at("entries.0.matches")
    expect json.decode<List<Match>>(matches).map(it => it.length) == [4, 5]
  })
}

// A search whose terms are made from one of the bank's spellings, or else from some other word, so
// that it often finds something. Each bit of `unknown` puts a ? in the pattern.
data DrawnSearch {
  source: Source,
  terms: List<Term> where 1 <= it.size <= 3,
  limit: Int where 1 <= it <= 3,
}

type Source = spelling(u8) | word(u8) | other(DrawnWord)
type Place = Int where 1 <= it <= 4

type Term =
  | length(Place)
  | range(Place, Place)
  | pattern(unknown: u8)
  | anagram
  | crossing(at: u8, position: Place?)

fn DrawnSearch.terms_for(self, paper: Paper) -> Terms {
  spellings = paper.entries.flat_map(entry => entry.spellings.all)
  keys: List<Text> = match @source {
    :spelling(n) if spellings.size > 0 => spellings[Int(n) % spellings.size].map(it => "{it}|")
    :word(n) if spellings.size > 0 =>
      paper.entries[Int(n) % paper.entries.size].word.char_list().map(c => "{c}")
    :other(pieces) => pieces.map(piece => "{piece.written}")
    else => ["a"]
  }

  var terms = Terms { limit: @limit }
  size = model.typed(paper.rules, keys.join("")).size
  for term in @terms {
    match term {
      :length(length) => terms.length = Lengths.only(length)
      :range(shortest, more) => terms.length = Lengths { shortest, longest: shortest + more }
      :pattern(unknown) => {
        terms.pattern = List
          .filled_by(keys.size, i => if ((unknown >> (i % 8)) & 1) == 1 {
            "?"
          } else {
            "{keys[i]}"
          })
          .join("")
      }
      :anagram => terms.anagram = keys.reversed().join("")
      :crossing(at, position) => {
        terms.crosses = "{keys.join("")}|b"
        terms.at = Int(at) % (size + 1) + 1
        terms.position = position
      }
    }
  }

  terms
}

fn model_match(rules: Rules, terms: Terms, squares: Spelling) -> Match? {
  if terms.length is some(range) {
    if squares.size < range.shortest or squares.size > range.longest { return none }
  }

  if terms.pattern is some(text) {
    pattern = model.pattern(rules, text)
    if pattern.size != squares.size { return none }
    if List.filled_by(squares.size, i => pattern[i] else squares[i]) != squares { return none }
  }

  if terms.anagram is some(text) {
    var left = model.typed(rules, text)
    for square in squares { left.remove(try left.find(square)) }
    if not left.is_empty() { return none }
  }

  var crosses_at = List<Int>()
  if terms.crosses is some(text) and terms.at is some(at) {
    shared = model.typed(rules, text)[at - 1]
    for position in 1..=squares.size {
      if squares[position - 1] == shared { crosses_at.push(position) }
    }

    if terms.position is some(only) { crosses_at.retain(position => position == only) }
    if crosses_at.is_empty() { return none }
  }

  Match { squares, length: squares.size, crosses_at }
}

// `page_for` has to give, a page at a time, just what looking at every entry finds.
fn expect_as_in_scan<E>(paper: Paper, take terms: Terms, page_for: fn(Terms) -> Results fails E) {
  var expected = paper.entries.filter_map(entry => {
    matches = entry.spellings.all.filter_map(squares => model_match(paper.rules, terms, squares))
    if matches.is_empty() { none } else { some((copy entry.id, copy entry.word, matches)) }
  })

  // The sort is stable, so those of one length stay in the order that they were added.
  if terms.length is not none {
    expected.sort_by(((_, _, matches)) => matches.map(it => -it.length).sorted()[0])
  }

  var seen = 0
  loop {
    page = page_for(terms)
    expect page.entries.map(hit => (copy hit.id, copy hit.word, copy hit.matches))
      == expected[seen..].first_items(terms.limit)
    seen += page.entries.size
    expect (page.next is none) == (seen == expected.size)
    terms.after = page.next else break
  }
}

// These banks are small, so it takes a low `max_visits` to make a range give up its walk.
fn page_of_range(state: State, paper: Paper, terms: Terms, max_visits: Int) -> Results {
  edition = state.styles.get((histories.bank, paper.id))?.current else panic("it has no rules")
  query = terms.query(edition.alphabet)
  var stretch =
    Stretch.asked_for(edition, query, terms.after, terms.limit) else panic("not a range")
  stretch.max_visits = max_visits
  stretch.page(state, histories.bank)
}

fn expect_searches_as_in_scan(history: History, searches: [DrawnSearch], max_visits: Int? = none) {
  history.replay(
    (state, paper) => for drawn in searches {
      expect_as_in_scan(paper, drawn.terms_for(paper), terms => match max_visits {
        some(few) => page_of_range(state, paper, terms, few)
        none => results_for(state, histories.owner, histories.bank, paper.id, terms)
      })
    }
  )
}

type Searches = List<DrawnSearch> where 1 <= it.size <= 6

test "at every step of a bank's history, a search's pages agree with a plain scan" (
  history: History,
  searches: Searches,
) {
  expect_searches_as_in_scan(history, searches)
}

test "each way through the index agrees with a plain scan, in a busy rebuild" {
  term = each(Term.length(1), :pattern(2), :anagram, :crossing(0, none), :crossing(0, 2))
  searches =
    List.filled_by(6, n => DrawnSearch { source: :spelling(u8(n)), terms: [term], limit: 1 })
  expect_searches_as_in_scan(each(histories.busy(), histories.busy_with_exceptions()), searches)
}

test "a range agrees with a plain scan, alone and with each other term" {
  range = each(Term.range(1, 1), :range(1, 4), :range(2, 2))
  term = each(range, :pattern(2), :anagram, :crossing(0, none), :crossing(0, 2))
  searches =
    List.filled_by(6, n => DrawnSearch { source: :spelling(u8(n)), terms: [range, term], limit: 1 })
  history = each(histories.busy(), histories.busy_with_exceptions())
  expect_searches_as_in_scan(history, searches, each(some(0), none))
}

type FewVisits = Int where 0 <= it <= 3

test "a range that gives up its walk, at once or part of the way, agrees with a plain scan" (
  history: History,
  searches: Searches,
  range: (Place, Place),
  max_visits: FewVisits,
) {
  in_range =
    searches.map(it => DrawnSearch { ..it, terms: [it.terms[0], :range(range.0, range.1)] })
  expect_searches_as_in_scan(history, in_range, max_visits)
}

fn is_paged_as_range(terms: Terms) -> Bool {
  terms.length is some(range) and range.shortest != range.longest
}

test "one search's next is taken by another just if both or neither are paged as ranges" (
  first: DrawnSearch,
  others: Searches,
) {
  History { choices: [[], []], words: [[:a], [:a], [:a, :b], [:ab]], steps: [] }.replay(
    (state, paper) => {
      earlier = Terms { ..first.terms_for(paper), limit: 1 }
      next = results_for(state, histories.owner, histories.bank, paper.id, earlier).next else return
      for other in others {
        terms = Terms { ..other.terms_for(paper), after: next }
        if is_paged_as_range(terms) == is_paged_as_range(earlier) {
          expect results_for(state, histories.owner, histories.bank, paper.id, terms) succeeds
        } else {
          expect results_for(
            state, histories.owner, histories.bank, paper.id, terms,
          ) fails error.Error { status: 400, .. }
        }
      }
    }
  )
}

fn query_string(terms: Terms) -> Text {
  fields: List<(Str, Text?)> = [
    ("length", terms.length.map(n => "{n}")),
    ("pattern", terms.pattern),
    ("anagram", terms.anagram),
    ("crosses", terms.crosses),
    ("at", terms.at.map(n => "{n}")),
    ("position", terms.position.map(n => "{n}")),
    ("after", terms.after),
    ("limit", "{terms.limit}"),
  ]
  fields.filter_map(((name, value)) => "{name}={(try value).percent_encode()}").join("&")
}

type Words = List<DrawnWord> where 1 <= it.size <= 8

test "the server's searches agree with a plain scan" (
  drawn: List<Rule>,
  bank_words: Words,
  searches: Searches,
) with scenarios {
  with_server(() => {
    ann = sign_up("ann")
    bank = new_bank(ann)
    rules = model.rules_of(drawn)
    path = add_alphabet(ann, bank, json.encode(rules))
    texts = bank_words.flat_map(word => [model.text_of(word), model.text_of(word.reversed())])
    var paper = Paper { id: path, rules }
    for i, id in import_words(ann, bank, texts) {
      paper.entries.push(ModelEntry { id, word: texts[i], spellings: model.spell(rules, texts[i]) })
    }

    for each_search in searches {
      expect_as_in_scan(paper, each_search.terms_for(paper), terms => {
        json.decode<Results>(ann.get("{path}/search?{query_string(terms)}").body)
      })
    }
  })
}

test "long anagrams are told apart past the end of their index key" with scenarios {
  with_server(() => {
    ann = sign_up("ann")
    bank = new_bank(ann)
    paper = add_alphabet(ann, bank, hebrew)
    start = "א".repeat(150)
    _ = import_words(ann, bank, ["{start}ם", "{start}ת", "מ{start}"])
    expect words(ask(ann, paper, [("anagram", "{start}מ"[..])])) == ["{start}ם", "מ{start}"]
  })
}
