import tasks
import server/scenarios { Reply, TestClient, becomes_true, kill, start, wait }
import ./clients {
  add_alphabet, add_word, import_words, invite, new_bank, set_exception, set_rules, sign_up,
  with_server, words,
}
import ./samples { full_spelling }

with scenarios

fn found(setter: TestClient, alphabet: Str, query: Str) -> List<Text> {
  words(setter.get("{alphabet}/search?{query}"))
}

test "an exception respells one entry under one alphabet, until it's deleted" {
  with_server(() => {
    ann = sign_up("ann")
    bank = new_bank(ann)
    dutch = `{"squares":[{"square":"IJ"}]}`
    (first, second) = (add_alphabet(ann, bank, dutch), add_alphabet(ann, bank, dutch))
    id = add_word(ann, bank, "bijectie")
    expect ann.get("{first}/exceptions/{id}").status() == 404

    reply = set_exception(ann, first, id, ["bi|jectie"])
    expect reply.status() == 200 and reply.body == ann.get("{first}/exceptions/{id}").body
    expect reply.body
      == `{"id":"ID","word":"bijectie","spellings":["bi|jectie"],"squares":[["B","I","J","E","C","T","I","E"]]}`.replace(
        "ID",
        id,
      )

    queries = ["length=8", "length=7", "crosses=ijs&at=1"]
    expect queries.map(it => found(ann, first, it)) == [["bijectie"], [], []]
    expect queries.map(it => found(ann, second, it)) == [[], ["bijectie"], ["bijectie"]]
    for paper in [first, second] {
      expect ann.get("{paper}/spellings?word=bijectie").int_at("spellings.0.size") == 7
    }

    // As a crossing word, it still has its IJ.
    expect found(ann, first, "crosses=bijectie&at=2").is_empty()

    expect ann.delete("{first}/exceptions/{id}").status() == 204
    expect queries.map(it => found(ann, first, it)) == [[], ["bijectie"], ["bijectie"]]
    expect ann.get(first).int_at("version") == 1
    expect ann.delete("{first}/exceptions/{id}").status() == 404
  })
}

test "an exception's texts replace all of an entry's spellings" {
  with_server(() => {
    ann = sign_up("ann")
    bank = new_bank(ann)
    paper = add_alphabet(ann, bank, full_spelling)
    ids = import_words(ann, bank, ["כל", "כלב", "עִם"])
    pattern = "pattern={"ע??".percent_encode()}"
    expect found(ann, paper, pattern) == ["עִם"]
    _ = set_exception(ann, paper, ids[2], ["עם"])
    expect found(ann, paper, pattern).is_empty()

    reply = set_exception(ann, paper, ids[0], ["כל", "כול", "כָּל"])
    expect reply.json_at("spellings") == `["כל","כול","כָּל"]`
    expect reply.json_at("squares") == `[["כ","ל"],["כ","ו","ל"]]`

    crossing = ann.get("{paper}/search?crosses={"כף".percent_encode()}&at=1")
    expect words(crossing) == ["כל", "כלב"]
    expect crossing.int_at("entries.0.matches.size") == 2
      and crossing.int_at("entries.1.matches.size") == 1

    expect words(ann.get("{paper}/exceptions")) == ["כל", "עִם"]
    page = ann.get("{paper}/exceptions?limit=1")
    expect page.json_at("entries") == "[{reply.body}]"
    last = ann.get("{paper}/exceptions?limit=1&after={page.text_at("next")}")
    expect words(last) == ["עִם"] and last.json_at("next") == "null"

    // No alternative applies to a text.
    expect set_exception(ann, paper, ids[2], ["עִם"]).json_at("squares") == `[["ע","מ"]]`
  })
}

test "the report compares an exception's spellings, until that's changed" {
  with_server(() => {
    ann = sign_up("ann")
    bank = new_bank(ann)
    paper = add_alphabet(ann, bank, `{}`)
    ids = import_words(ann, bank, ["NY", "newyork"])
    _ = set_exception(ann, paper, ids[0], ["new york"])
    _ = set_rules(ann, paper, `{"ignore":[" "]}`)

    report = ann.get("{paper}/report")
    expect words(report) == ["NY", "newyork"]
    for i in 0..2 {
      expect report.text_at("entries.{i}.became_identical_to.0.id") == ids[1 - i]
    }

    expect report.json_at("entries.0.lengths_before") == "[8]"
      and report.json_at("entries.0.lengths") == "[7]"

    expect set_exception(ann, paper, ids[0], ["new york"]).status() == 200
    expect ann.get("{paper}/report").body == report.body

    _ = set_exception(ann, paper, ids[0], ["NYC"])
    expect ann.get("{paper}/report").body == `{"version":2,"entries":[],"next":null}`
  })
}

test "an entry with an exception never has too many spellings" {
  with_server(() => {
    ann = sign_up("ann")
    bank = new_bank(ann)
    paper = add_alphabet(ann, bank, `{"alternatives":[{"written":"A","also":"B"}]}`)
    id = add_word(ann, bank, "aaaaaaa")
    texts = List.filled_by(64, n => "aaaaaaa{n}")
    expect set_exception(ann, paper, id, texts).int_at("squares.size") == 64
    expect words(ann.get("{paper}/report")).is_empty()

    _ = ann.delete("{paper}/exceptions/{id}")
    expect ann.get("{paper}/report").json_at("entries.0.too_many_spellings") == "true"
  })
}

test "a text that later rules leave with no squares is skipped, and kept" {
  with_server(() => {
    ann = sign_up("ann")
    bank = new_bank(ann)
    paper = add_alphabet(ann, bank, `{}`)
    id = add_word(ann, bank, "tea")
    expect set_exception(ann, paper, id, [" ", "--"]).status() == 200

    for (ignored, squares) in [
      (`" "`, `[["-","-"]]`),
      (`" ","-"`, "[]"),
      ("", `[[" "],["-","-"]]`),
    ] {
      _ = set_rules(ann, paper, "\{\"ignore\":[{ignored}]}")
      shown = ann.get("{paper}/exceptions/{id}")
      expect shown.json_at("spellings") == `[" ","--"]` and shown.json_at("squares") == squares
      expect found(ann, paper, "length=2").is_empty() == (squares == "[]")
      expect found(ann, paper, "length=3").is_empty()
      expect set_exception(ann, paper, id, [" ", "--"]).status()
        == if ignored == "" { 200 } else { 400 }
    }
  })
}

test "a bad exception is refused, and changes nothing" {
  with_server(() => {
    ann = sign_up("ann")
    bank = new_bank(ann)
    paper = add_alphabet(ann, bank, `{"ignore":["-"]}`)
    id = add_word(ann, bank, "tea")
    longest = set_exception(ann, paper, id, ["ש".repeat(200)])
    bad: List<List<Text>> = [
      [],
      ["tea", "-"],
      List.filled(65, "tea"),
      [""],
      ["|"],
      ["ש".repeat(201)],
    ]
    for texts in bad { expect set_exception(ann, paper, id, texts).status() == 400 }
    expect set_exception(ann, paper, id, ["tea", "-"]).text_at("field") == "spellings[1]"

    expect set_exception(ann, paper, add_word(ann, new_bank(ann), "tea"), ["tee"]).status() == 404
    expect set_exception(ann, "{bank}/alphabets/none", id, ["tee"]).status() == 404
    expect ann.get("{paper}/exceptions").json_at("entries") == "[{longest.body}]"
  })
}

test "only the alphabet's editor or the bank's owner changes an exception, and the bank may read it" {
  with_server(() => {
    (ann, ed, rival, sam) = (sign_up("ann"), sign_up("edna"), sign_up("rival"), sign_up("sam"))
    bank = new_bank(ann)
    for editor in [ed, rival] { _ = invite(ann, bank, editor, "editor") }
    _ = invite(ann, bank, sam, "setter")
    paper = add_alphabet(ed, bank, `{"ignore":["-"]}`)
    id = add_word(sam, bank, "color")
    path = "{paper}/exceptions/{id}"
    expect set_exception(ed, paper, id, ["colour"]).status() == 200

    for (other, read, write) in [
      (sam, 200, 403),
      (rival, 200, 403),
      (sign_up("stranger"), 404, 404),
    ] {
      expect other.get(path).status() == read and other.get("{paper}/exceptions").status() == read
      expect set_exception(other, paper, id, ["hue"]).status() == write
      expect other.delete(path).status() == write
    }

    _ = invite(ann, bank, ed, "setter")
    expect ed.delete(path).status() == 403 and ann.delete(path).status() == 204
  })
}

test "an exception lasts as long as its entry's word, and its alphabet" {
  with_server(() => {
    (ann, sam) = (sign_up("ann"), sign_up("sam"))
    bank = new_bank(ann)
    _ = invite(ann, bank, sam, "setter")
    papers = [add_alphabet(ann, bank, `{"ignore":["-"]}`), add_alphabet(ann, bank, `{}`)]
    ids = import_words(ann, bank, ["color", "gray", "ax"])
    for paper in papers {
      for i, text in ["colour", "grey", "axes"] { _ = set_exception(ann, paper, ids[i], [text]) }
    }

    entry = "{bank}/entries/{ids[0]}"
    for body in [`{"clues":["Tint"]}`, `{"fields":{"score":"50"}}`, `{"word":"color"}`] {
      expect sam.patch(entry, body).status() == 200
    }

    expect sam.post("{entry}/clues", `{"clue":"Shade"}`).status() == 200
    for paper in papers {
      expect sam.get("{paper}/exceptions/{ids[0]}").status() == 200
      expect found(sam, paper, "length=6") == ["color"]
    }

    expect sam.patch(entry, `{"word":"hue"}`).status() == 200
    expect sam.delete("{bank}/entries/{ids[1]}").status() == 204
    for paper in papers {
      expect sam.get("{paper}/exceptions/{ids[0]}").status() == 404
      expect found(sam, paper, "length=6").is_empty() and found(sam, paper, "length=3") == ["hue"]
      expect words(sam.get("{paper}/exceptions")) == ["ax"]
    }

    expect ann.delete(papers[0]).status() == 204
    expect sam.get("{papers[0]}/exceptions/{ids[2]}").status() == 404
    expect sam.get("{papers[1]}/exceptions/{ids[2]}").status() == 200
  })
}

test "an alphabet and its exceptions outlast their editor's account" {
  with_server(() => {
    (ann, ed) = (sign_up("ann"), sign_up("edna"))
    bank = new_bank(ann)
    id = add_word(ann, bank, "color")
    _ = invite(ann, bank, ed, "editor")
    paper = add_alphabet(ed, bank, `{}`)
    expect set_exception(ed, paper, id, ["colour"]).status() == 200
    expect ed.delete("/me").status() == 204
    wait(10s)  // for him to be taken out of the bank

    expect found(ann, paper, "length=6") == ["color"]
    expect set_rules(ann, paper, `{"ignore":["U"]}`).status() == 200
    expect found(ann, paper, "pattern=COLOR") == ["color"]
  })
}

// Returns the paper, and the ids of "a-b", which is in a rebuild's first batch, and "c-d", in its
// last.
fn set_up_large_bank(ann: TestClient, bank: Str) -> (Text, Text, Text) {
  paper = add_alphabet(ann, bank, `{}`)
  first = add_word(ann, bank, "a-b")
  for _ in 0..24 { _ = import_words(ann, bank, List.filled(500, "x")) }
  (paper, first, add_word(ann, bank, "c-d"))
}

test "an exception takes effect at once in a rebuild, and outlasts that and a restart" {
  with_server(() => {
    ann = sign_up("ann")
    (paper, first, last) = set_up_large_bank(ann, new_bank(ann))
    expect set_rules(ann, paper, `{"ignore":["-"]}`).status() == 202
    expect set_exception(ann, paper, last, ["-"]).status() == 400
    expect set_exception(ann, paper, first, ["qqq", "q-"]).json_at("squares")
      == `[["Q","Q","Q"],["Q"]]`
    _ = set_exception(ann, paper, last, ["zzz"])

    // Searches read the texts under the rules that they still use.
    early = ann.get("{paper}/search?pattern=q-")
    expect early.int_at("version") == 1
      and early.json_at("entries.0.matches.0.squares") == `["Q","-"]`

    for stage in 0..3 {
      if stage == 1 {
        expect becomes_true(1m, () => ann.get(paper).json_at("rebuilding") == "null")
      }

      if stage == 2 {
        kill()
        start([])
      }

      expect ["qqq", "zzz", "a-b", "c-d"].map(it => found(ann, paper, "pattern={it}"))
        == [["a-b"], ["c-d"], [], []]
    }

    expect found(ann, paper, "pattern=q") == ["a-b"] and ann.get(paper).int_at("version") == 2
  })
}

test "whatever fails or races, searches agree with the exception that's shown" {
  set_time_limit(5m)
  with_server(() => {
    (ann, sam) = (sign_up("ann"), sign_up("sam"))
    bank = new_bank(ann)
    _ = invite(ann, bank, sam, "setter")
    paper = add_alphabet(ann, bank, `{}`)
    id = add_word(ann, bank, "tea")
    calls = [
      ann.new_request("PUT", "{paper}/exceptions/{id}", `{"spellings":["q-q"]}`),
      sam.new_request("PATCH", "{bank}/entries/{id}", `{"word":"milk"}`),
      ann.new_request("PUT", paper, `{"name":"Paper","rules":{"ignore":["-"]}}`),
    ]
    replies = simulate(() => tasks.map_index(3, i => calls[i].send()))

    word = ann.get("{bank}/entries/{id}").text_at("word")
    shown = ann.get("{paper}/exceptions/{id}")
    has_exception = shown.status() == 200

    // One that was acknowledged is there just if it was for the word that's there now.
    if replies[0].end is :status(200) {
      expect has_exception == (replies[0].text_at("word") == word)
    }

    expect found(ann, paper, "pattern={word}").is_empty() == has_exception
    expect found(ann, paper, "pattern=q-q").is_empty() != has_exception
  })
}
