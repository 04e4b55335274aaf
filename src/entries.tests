import tasks
import server/scenarios { kill, start }
import ./clients { add_word, import_words, invite, new_bank, sign_up, with_server }

with scenarios

test "a word comes back exactly as it was typed, even after a crash" {
  with_server(() => {
    ann = sign_up("ann")
    bank = new_bank(ann)

    // Normalizing or trimming would change each of these.
    words = ["ש\u{5c1}\u{5b8}לו\u{5b9}ם", "\u{fb2a}", "e\u{301}", " a\u{200f} "]
    ids = words.map(word => add_word(ann, bank, word))
    kill()
    start([])
    for i, id in ids {
      expect ann.get("{bank}/entries/{id}").text_at("word") == words[i]
    }
  })
}

test "a change to an entry keeps what it leaves out" {
  with_server(() => {
    ann = sign_up("ann")
    bank = new_bank(ann)
    body = `{"word":"tea","clues":["Brew"],"fields":{"score":"50","theme":"food"}}`
    entry = "{bank}/entries/{ann.post("{bank}/entries", body).text_at("id")}"

    changed = ann.patch(entry, `{"fields":{"score":null,"source":"OED"}}`)
    expect changed.json_at("fields") == `{"theme":"food","source":"OED"}`
    expect changed.text_at("word") == "tea" and changed.json_at("clues") == `["Brew"]`
    expect ann.patch(entry, `{"word":"Tee","clues":[]}`).text_at("fields.theme") == "food"
    expect ann.get(entry).text_at("word") == "Tee" and ann.get(entry).int_at("clues.size") == 0
    expect ann.delete(entry).status() == 204 and ann.get(entry).status() == 404
  })
}

test "clues that two setters add at once are both kept" {
  with_server(() => {
    setters = [sign_up("ann"), sign_up("bo")]
    bank = new_bank(setters[0])
    _ = invite(setters[0], bank, setters[1], "setter")
    entry = "{bank}/entries/{add_word(setters[0], bank, "tea")}"
    _ = simulate(only: [], () => {
      tasks.map_index(2, i => setters[i].post("{entry}/clues", `{"clue":"Brew"}`))
    })

    expect setters[0].get(entry).int_at("clues.size") == 2
  })
}

test "an entry's limits hold however it's reached" {
  with_server(() => {
    ann = sign_up("ann")
    bank = new_bank(ann)
    for word in ["", " ", "א".repeat(201)] {
      expect ann.post("{bank}/entries", json.object().put("word", word).finish()).status() == 400
    }

    fields = Map.of_pairs(List.filled_by(50, i => ("{i}", "x")))
    full = json.object()
      .put("word", "a")
      .put("clues", List.filled_by(100, i => "{i}"))
      .put("fields", fields)
    entry = "{bank}/entries/{ann.post("{bank}/entries", full.finish()).text_at("id")}"
    expect ann.post("{entry}/clues", `{"clue":"More"}`).status() == 409
    expect ann.patch(entry, `{"fields":{"more":"x"}}`).status() == 409
    expect ann.patch(entry, `{"fields":{"more":"x","0":null}}`).status() == 200
  })
}

test "an import saves all of its entries in order, or none" {
  with_server(() => {
    ann = sign_up("ann")
    bank = new_bank(ann)
    expect ann.post("{bank}/imports", `{"entries":[{"word":"a"},{"word":""}]}`).status() == 400
    ids = import_words(ann, bank, ["c", "a", "b"])
    first = ann.get("{bank}/entries?limit=2")
    expect first.text_at("entries.0.word") == "c" and first.text_at("next") == ids[1]

    second = ann.get("{bank}/entries?after={ids[1]}")
    expect second.int_at("entries.size") == 1 and second.json_at("next") == "null"
  })
}
