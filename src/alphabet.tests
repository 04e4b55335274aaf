fn alphabet(rules: Str) -> Alphabet { Alphabet(json.decode_strict<Rules>(rules)) }

fn squares(rules: Str, word: Str) -> Text { alphabet(rules).as_written(word).join(" ") }

const hebrew = `
  {"ignore": ["\u0591..\u05c7", " "],
   "squares": [{"square": "כ", "forms": ["ך"]}, {"square": "מ", "forms": ["ם"]}]}
  `

test "Hebrew loses its points, and keeps its reading order" {
  expect alphabet(hebrew).as_written("שָׁלוֹם") == ["ש", "ל", "ו", "מ"]
  expect alphabet(hebrew).as_written("בֵּית סֵפֶר") == ["ב", "י", "ת", "ס", "פ", "ר"]
  expect alphabet(hebrew).as_written("\u{fb2a}") == ["ש"]  // a shin and its dot in one character
}

test "a mark that isn't ignored stays in its letter's square" {
  expect alphabet("\{}").as_written("שָׁלוֹם").size == 4
  expect squares("\{}", "שָׁלוֹם") != squares("\{}", "שלום")
  expect squares(`{"ignore": ["\u0301"]}`, "añejó") == "A Ñ E J O"
  expect alphabet("\{}").as_written("한글") == ["한", "글"]
}

test "letters that share a square still do with the same marks" {
  rules = `{"squares": [{"square": "כ", "forms": ["ך"]}]}`
  expect squares(rules, "ך\u{5b0}") == "כ\u{5b0}"
  expect squares(`{"squares": [{"square": "Е", "forms": ["Ё"]}]}`, "ёжей") == "Е Ж Е Й"
}

test "invisible characters never take a square" {
  expect squares(hebrew, "\u{200f}של\u{200d}ום\u{200e}") == squares(hebrew, "שלום")
}

test "case is ignored unless the alphabet says otherwise" {
  expect squares("\{}", "Straße") == "S T R A ß E"
  expect squares("\{}", "σοφός") == "Σ Ο Φ Ό Σ"
  expect squares("\{}", "\u{1fb3}") == "\u{1fbc}"
  expect squares(`{"ignore_case": false}`, "Aa") == "A a"
  expect squares(`{"ignore": ["ь"]}`, "ДЕНЬ") == "Д Е Н"
}

test "the longest form fills a square, from the word's start" {
  rules = `{"squares": [{"square": "dz"}, {"square": "dzs"}, {"square": "zs"}, {"square": "ll"}]}`
  expect squares(rules, "dzsem") == "DZS E M"
  expect squares(rules, "edz") == "E DZ"
  expect squares(rules, "lll") == "LL L"
  expect squares(`{"squares": [{"square": "IJ", "forms": ["ĳ", "Y"]}]}`, "ĳsvrijy")
    == "IJ S V R IJ IJ"
}

test "a pattern has one item for each square" {
  dutch = alphabet(`{"ignore": ["?"], "squares": [{"square": "IJ"}]}`)
  expect dutch.pattern("?ij??") == [none, some("IJ"), none, none]
  expect dutch.pattern("i|j") == [some("I"), some("J")]
  expect alphabet(hebrew).pattern("שָׁ??ם") == [some("ש"), none, none, some("מ")]
}

test "a rule that can't mean what it says is refused" {
  expect alphabet(`{"ignore": ["-", "ab"]}`) fails BadRule {
    field: "ignore[1]",
    fault: :not_a_character,
  }

  expect alphabet(`{"ignore": ["z..a"]}`) fails BadRule { fault: :not_a_character, .. }
  expect alphabet(`{"ignore": ["é"]}`) fails BadRule { fault: :composed, .. }
  expect alphabet(`{"squares": [{"square": ""}]}`) fails BadRule { fault: :no_letters, .. }
  expect alphabet(
    `{"ignore": ["\u0308"], "squares": [{"square": "Q", "forms": ["Ö"]}]}`
  ) fails BadRule { field: "squares[0].forms[0]", fault: :has_ignored }
  expect alphabet(`{"squares": [{"square": "A", "forms": ["b"]}, {"square": "B"}]}`) fails BadRule {
    field: "squares[1].square",
    fault: :two_squares,
  }
}

test "how a word's accents were typed makes no difference" (word: Text, is_hebrew: Bool) {
  rules = if is_hebrew { hebrew } else { "\{}" }
  expect squares(rules, unicode.nfc(word)) == squares(rules, unicode.nfd(word))
}

test "any rules are either refused or can read any word" (rules: Rules, word: Text) {
  made = Alphabet(rules) catch _ { return }
  expect made.as_written(word).all(square => not square.is_empty())
}
