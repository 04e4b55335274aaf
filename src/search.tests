import tasks
import server/scenarios { TestClient, becomes_true }
import ./clients {
  add_alphabet, add_word, hebrew, import_words, new_bank, set_rules, sign_up, with_server,
}

with scenarios

fn ask(setter: TestClient, alphabet: Str, terms: [(Str, Str)]) -> scenarios.Reply {
  query = terms.map(((name, value)) => "{name}={value.percent_encode()}").join("&")
  setter.get("{alphabet}/search?{query}")
}

fn words(reply: scenarios.Reply) -> List<Text> {
  List.filled_by(Size(reply.int_at("entries.size")), i => reply.text_at("entries.{i}.word"))
}

test "one bank gives each paper its own answers" {
  with_server(() => {
    ann = sign_up("ann")
    bank = new_bank(ann)
    shared_finals = add_alphabet(ann, bank, hebrew)
    _ = import_words(ann, bank, ["שָׁלוֹם", "מֶלֶךְ", "מושל", "בֵּית סֵפֶר"])
    own_finals = add_alphabet(ann, bank, `{"ignore":["\u0591..\u05c7"]}`)

    expect words(ask(ann, shared_finals, [("pattern", "???מ")])) == ["שָׁלוֹם"]
    expect words(ask(ann, own_finals, [("pattern", "???מ")])).is_empty()
    expect words(ask(ann, shared_finals, [("anagram", "לשמו")])) == ["שָׁלוֹם", "מושל"]
    expect words(ask(ann, own_finals, [("anagram", "לשמו")])) == ["מושל"]
    expect words(ask(ann, shared_finals, [("length", "6")])) == ["בֵּית סֵפֶר"]
    expect words(ask(ann, own_finals, [("length", "7")])) == ["בֵּית סֵפֶר"]

    // The fourth square of the pointed word is its final mem.
    crossing = [("crosses", "שָׁלוֹם"), ("at", "4")]
    expect words(ask(ann, own_finals, crossing)) == ["שָׁלוֹם"]
    expect words(ask(ann, shared_finals, crossing)) == ["שָׁלוֹם", "מֶלֶךְ", "מושל"]
    expect ask(ann, shared_finals, [
      ("crosses", "שָׁלוֹם"),
      ("at", "4"),
      ("position", "1"),
      ("length", "3"),
    ]).json_at("entries.0.matches") == `[{"squares":["מ","ל","כ"],"length":3,"crosses_at":[1]}]`
  })
}

test "an entry appears once, however many of its spellings match" {
  with_server(() => {
    ann = sign_up("ann")
    bank = new_bank(ann)
    rules = `{"alternatives":[{"written":"AB","also":"BA"},{"written":"C","also":"CC"}]}`
    paper = add_alphabet(ann, bank, rules)
    ids = import_words(ann, bank, ["abc", "cab"])
    for terms in [
      [("pattern", "???"), ("at", "")],
      [("anagram", "abc"), ("at", "")],
      [("crosses", "a"), ("at", "1")],
    ] {
      first = ask(ann, paper, terms + [("limit", "1")])
      expect words(first) == ["abc"] and first.int_at("entries.0.matches.size") >= 2
      second = ask(ann, paper, terms + [("limit", "1"), ("after", first.text_at("next")[..])])
      expect words(second) == ["cab"] and second.json_at("next") == "null"
    }

    // Nor is it repeated if the alphabet changes between two pages.
    _ = set_rules(ann, paper, `{}`)
    expect words(ask(ann, paper, [("pattern", "???"), ("after", ids[0])])) == ["cab"]
  })
}

test "a crossing word is read just as it's typed" {
  with_server(() => {
    ann = sign_up("ann")
    bank = new_bank(ann)
    paper = add_alphabet(ann, bank, `{"alternatives":[{"written":"Ä","also":"AE"}]}`)
    _ = import_words(ann, bank, ["Tal", "Käse"])
    expect words(ask(ann, paper, [("crosses", "Bär"), ("at", "2")])) == ["Käse"]
    expect words(ask(ann, paper, [("crosses", "Baer"), ("at", "2")])) == ["Tal", "Käse"]
  })
}

test "a search follows changes to entries" {
  with_server(() => {
    ann = sign_up("ann")
    bank = new_bank(ann)
    paper = add_alphabet(ann, bank, `{}`)
    entry = "{bank}/entries/{add_word(ann, bank, "tea")}"
    _ = ann.patch(entry, `{"word":"milk","clues":["White"]}`)
    expect words(ask(ann, paper, [("anagram", "eat")])).is_empty()
    expect ask(ann, paper, [("pattern", "m???")]).text_at("entries.0.clues.0") == "White"
    _ = ann.delete(entry)
    expect words(ask(ann, paper, [("pattern", "m???")])).is_empty()
  })
}

test "a search that makes no sense is refused" {
  with_server(() => {
    ann = sign_up("ann")
    paper = add_alphabet(ann, new_bank(ann), `{"squares":[{"square":"IJ"}]}`)
    for query in [
      "", "at=1", "crosses=ijs", "crosses=ijs&at=0", "crosses=ijs&at=3", "length=3&position=1",
    ] {
      expect ann.get("{paper}/search?{query}").status() == 400
    }
  })
}

test "searches and edits during a rebuild never meet a half-built index" {
  set_time_limit(5m)
  with_server(() => {
    ann = sign_up("ann")
    bank = new_bank(ann)
    paper = add_alphabet(ann, bank, `{}`)

    // One of these is in the rebuild's first batch, and one in its last.
    _ = add_word(ann, bank, "a-b")
    for _ in 0..4 { _ = import_words(ann, bank, List.filled(500, "x")) }
    _ = add_word(ann, bank, "b-a")

    _ = simulate(only: [], () => tasks.map_index(3, task => match task {
      0 => expect set_rules(ann, paper, `{"ignore":["-"]}`).status() == 202
      1 => _ = add_word(ann, bank, "c-d")
      else => for _ in 0..3 {
        reply = ask(ann, paper, [("anagram", "ab")])
        expected: List<Text> = if reply.int_at("version") == 1 { [] } else { ["a-b", "b-a"] }
        expect words(reply) == expected
      }
    }))

    expect becomes_true(
      1m,
      () => words(ask(ann, paper, [("length", "2")])) == ["a-b", "b-a", "c-d"],
    )
  })
}
