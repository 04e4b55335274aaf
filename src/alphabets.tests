import json
import server/scenarios { becomes_true, power_loss, start }
import ./clients {
  add_alphabet, add_word, import_words, invite, new_bank, set_rules, sign_up, with_server,
}
import ./samples { full_spelling, hebrew }

with scenarios

test "an alphabet shows how a word goes in the grid" {
  with_server(() => {
    ann = sign_up("ann")
    paper = add_alphabet(ann, new_bank(ann), hebrew)
    tried = "{paper}/spellings?word={"שָׁלוֹם".percent_encode()}"
    expect ann.get(tried).json_at("spellings") == `[["ש","ל","ו","מ"]]`

    expect set_rules(ann, paper, `{"ignore":["\u0591..\u05c7"]}`).int_at("version") == 2
    expect ann.get(tried).json_at("spellings") == `[["ש","ל","ו","ם"]]`
    expect ann.delete(paper).status() == 204 and ann.get(tried).status() == 404
  })
}

test "a bad rule is refused by its place, and changes nothing" {
  with_server(() => {
    ann = sign_up("ann")
    paper = add_alphabet(ann, new_bank(ann), hebrew)
    refusal = set_rules(ann, paper, `{"ignore":["-","é"]}`)
    expect refusal.status() == 400 and refusal.text_at("field") == "rules.ignore[1]"
    expect ann.get(paper).int_at("version") == 1
  })
}

test "a bad condition is refused by its place, and changes nothing" {
  with_server(() => {
    ann = sign_up("ann")
    paper = add_alphabet(ann, new_bank(ann), full_spelling)
    shown = ann.get(paper).body
    refusal = set_rules(ann, paper, full_spelling.replace(`["א", "ה"]`, `[""]`))
    expect refusal.status() == 400
      and refusal.text_at("field") == "rules.alternatives[0].not_before[0]"

    twenty = List.filled(20, `"א"`).join(",")
    expect set_rules(ann, paper, full_spelling.replace(`"א"`, twenty)).status() == 400
    expect ann.get(paper).body == shown
    expect set_rules(ann, paper, full_spelling.replace(`"א", "ה"`, twenty)).status() == 200
  })
}

test "adding conditions is a change of rules like any other" {
  with_server(() => {
    ann = sign_up("ann")
    bank = new_bank(ann)
    without = full_spelling
      .replace(`, "not_on": ["ו"], "not_before": ["א", "ה"]`, "")
      .replace(`, "not_before": ["י", "\u05b0"]`, "")
    paper = add_alphabet(ann, bank, without)
    _ = add_word(ann, bank, "שָׁלוֹם")
    expect ann.get("{paper}/search?length=5").int_at("entries.size") == 1

    for _ in 0..2 {
      changed = set_rules(ann, paper, full_spelling)
      expect changed.int_at("version") == 2
        and changed.json_at("rules.alternatives.0.not_on") == `["ו"]`
      report = ann.get("{paper}/report")
      expect report.text_at("entries.0.word") == "שָׁלוֹם"
      expect report.json_at("entries.0.lengths_before") == "[4,5]"
        and report.json_at("entries.0.lengths") == "[4]"
    }

    expect ann.get("{paper}/search?length=5").int_at("entries.size") == 0
  })
}

test "an alternative for a form that no word has changes nothing" {
  with_server(() => {
    ann = sign_up("ann")
    bank = new_bank(ann)
    squares = `"squares": [{"square": "O", "forms": ["Ö", "Ø"]}]`
    paper = add_alphabet(ann, bank, "\{{squares}}")
    _ = import_words(ann, bank, ["pot", "poet"])

    alternatives = `"alternatives": [{"written": "Ö", "also": "OE"}]`
    expect set_rules(ann, paper, "\{{squares}, {alternatives}}").int_at("version") == 2
    expect ann.get("{paper}/report").json_at("entries") == "[]"
    expect ann.get("{paper}/search?pattern=POET").int_at("entries.size") == 1
  })
}

test "an alphabet is changed only by its own editor, or the bank's owner" {
  with_server(() => {
    (ann, ed, rival, sam) = (sign_up("ann"), sign_up("edna"), sign_up("rival"), sign_up("sam"))
    bank = new_bank(ann)
    for editor in [ed, rival] { _ = invite(ann, bank, editor, "editor") }
    _ = invite(ann, bank, sam, "setter")
    paper = add_alphabet(ed, bank, hebrew)

    stranger = sign_up("stranger")
    expect stranger.post("{bank}/alphabets", `{"name":"Mine","rules":{}}`).status() == 404
    expect sam.get("{bank}/alphabets").text_at("alphabets.0.rules.squares.0.square") == "כ"
    expect sam.post("{bank}/alphabets", `{"name":"Mine","rules":{}}`).status() == 403
    for other in [rival, sam] {
      expect set_rules(other, paper, `{}`).status() == 403 and other.delete(paper).status() == 403
    }

    expect set_rules(ed, paper, `{}`).status() == 200
    _ = invite(ann, bank, ed, "setter")
    expect set_rules(ed, paper, hebrew).status() == 403
    expect set_rules(ann, paper, hebrew).status() == 200
  })
}

test "a large bank is indexed in the background, even across a power failure" {
  with_server(() => {
    ann = sign_up("ann")
    bank = new_bank(ann)
    paper = add_alphabet(ann, bank, `{}`)
    for _ in 0..5 { _ = import_words(ann, bank, List.filled(500, "a-b")) }

    begun = set_rules(ann, paper, `{"ignore":["-"]}`)
    expect begun.status() == 202
      and begun.json_at("rebuilding") == `{"indexed":1000,"entries":2500}`
    power_loss()
    start([])
    expect becomes_true(1m, () => ann.get(paper).json_at("rebuilding") == "null")
    expect ann.get("{paper}/spellings?word=a-b").json_at("spellings") == `[["A","B"]]`
  })
}

test "a new alphabet answers nothing until it's indexed, and its rules can be replaced meanwhile" {
  with_server(() => {
    ann = sign_up("ann")
    bank = new_bank(ann)
    var ids = List<Text>()
    for _ in 0..24 { ids += import_words(ann, bank, List.filled(500, "a-b")) }

    made = ann.post("{bank}/alphabets", `{"name":"Paper","rules":{}}`)
    expect made.status() == 201
    paper = "{bank}/alphabets/{made.text_at("id")}"
    for path in ["search?length=3", "spellings?word=a", "report"] {
      early = ann.get("{paper}/{path}")
      expect early.status() == 409 and early.text_at("error") == "rebuilding"
    }

    replaced = set_rules(ann, paper, `{"ignore":["-"]}`)
    expect replaced.status() == 202
    expect replaced.int_at("version") == 2 and replaced.int_at("rebuilding.indexed") == 0
    expect becomes_true(1m, () => ann.get(paper).json_at("rebuilding") == "null")

    var found = List<Text>(), after: Text? = ""
    while after is some(cursor) {
      page = json.parse(ann.get("{paper}/search?pattern=AB&limit=200&after={cursor}").body)
      for hit in page.at("entries").items() { found.push(hit.at("id").text()) }
      after = page.at("next").opt_text()
    }

    expect found == ids and ann.get("{paper}/report").json_at("entries") == "[]"
  })
}

test "rules that were withdrawn don't share their version with the next" {
  with_server(() => {
    ann = sign_up("ann")
    bank = new_bank(ann)
    paper = add_alphabet(ann, bank, `{}`)
    for _ in 0..10 { _ = import_words(ann, bank, List.filled(500, "a-b")) }

    expect set_rules(ann, paper, `{"ignore":["-"]}`).int_at("version") == 2
    expect set_rules(ann, paper, `{}`).int_at("version") == 1
    expect set_rules(ann, paper, `{"ignore":["a"]}`).int_at("version") == 3
  })
}
