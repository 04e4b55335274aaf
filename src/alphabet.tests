import xxh
import server/saved_state
import ./model { DrawnWord, Piece, Rule }
import ./samples { definition, full_spelling, hebrew }
import ./state { Bank, Definition, Entry, State }

fn alphabet(rules: Str) -> Alphabet { Alphabet(json.decode_strict<Rules>(rules)) }

fn squares(rules: Str, word: Str) -> Text { alphabet(rules).as_written(word).join(" ") }

test "Hebrew loses its points, and keeps its reading order" {
  expect alphabet(hebrew).as_written("שָׁלוֹם") == ["ש", "ל", "ו", "מ"]
  expect alphabet(hebrew).as_written("בֵּית סֵפֶר") == ["ב", "י", "ת", "ס", "פ", "ר"]
  expect alphabet(hebrew).as_written("\u{fb2a}") == ["ש"]  // a shin and its dot in one character
}

test "a mark that isn't ignored stays in its letter's square" {
  expect alphabet("\{}").as_written("שָׁלוֹם").size == 4
  expect squares("\{}", "שָׁלוֹם") != squares("\{}", "שלום")
  expect squares(`{"ignore": ["\u0301"]}`, "añejó") == "A Ñ E J O"
  expect alphabet("\{}").as_written("한글") == ["한", "글"]
}

test "letters that share a square still do with the same marks" {
  rules = `{"squares": [{"square": "כ", "forms": ["ך"]}]}`
  expect squares(rules, "ך\u{5b0}") == "כ\u{5b0}"
  expect squares(`{"squares": [{"square": "Е", "forms": ["Ё"]}]}`, "ёжей") == "Е Ж Е Й"
}

test "any two letters that share a square still do with the same marks" {
  letters: List<Form> = ["Е", "Ё", "Y", "ĳ", "ס", "ש\u{5c2}", "ב", "ב\u{5bc}"]
  (first, second) = (each(letters), each(letters))
  made =
    Alphabet(Rules { squares: [SquareRule { square: each(first, "IJ"), forms: [first, second] }] })
  for marks in ["\u{301}", "\u{5b8}", "\u{5b8}\u{591}"] {
    marked = made.as_written("{first}{marks}")
    expect marked == made.as_written("{second}{marks}") and marked != made.as_written(first)
    expect made.typed(marked[0]) == marked
  }
}

test "a letter takes a form's square only if it's that form with more marks" {
  rules = `
    {"squares": [{"square": "X", "forms": ["U"]}, {"square": "Y", "forms": ["Ü"]},
                 {"square": "Z", "forms": ["Ǖ"]}, {"square": "가", "forms": ["하"]}]}
    `
  expect squares(rules, "u\u{323}ü\u{323}ǖ\u{323}") == "X\u{323} \u{1ef4} \u{1e92}"
  expect squares(rules, "u\u{304}\u{308}") == "X\u{304}\u{308}"  // Ǖ has these the other way up.
  expect squares(rules, "하한") == "가 한"
}

test "marks can make a letter's square into a form of another" {
  rules = `{"squares": [{"square": "B", "forms": ["Ä"]}, {"square": "A", "forms": ["C"]}]}`
  expect squares(rules, "cc\u{308}c\u{308}\u{308}") == "A B B\u{308}"
}

test "an alphabet that was saved without stems goes on spelling as its index does" {
  saved = Alphabet { ..alphabet(`{"squares": [{"square": "Е", "forms": ["Ё"]}]}`), stems: Map() }
  expect saved.as_written("ёё\u{301}") == ["Е", "Ё\u{301}"]
}

test "an ignored letter takes its marks with it" {
  vowelless = `{"ignore": ["A", "E", "I", "O", "U"]}`
  expect squares(vowelless, "Éclair") == "C L R" and squares(vowelless, "café") == "C F"
  expect squares(`{"ignore": ["ו"]}`, "סוּס") == "ס ס"

  // A tatweel only stretches the letter before it, so its marks are that letter's.
  expect squares(`{"ignore": ["\u0640"]}`, "ه\u{640}\u{670}ذا") == "ه\u{670} ذ ا"
}

test "an alphabet of revision 0 leaves an ignored letter's marks on the letter before it" {
  saved = Alphabet { ..alphabet(`{"ignore": ["O"]}`), is_past_revision_0: false }
  expect saved.as_written("nó") == ["Ń"]
}

test "invisible characters never take a square" {
  expect squares(hebrew, "\u{200f}של\u{200d}ום\u{200e}") == squares(hebrew, "שלום")
}

test "a line ending that came with a word from a file takes no square" {
  expect squares("\{}", each("tea\r", "tea\n", "tea\r\n")) == "T E A"
}

// Every character of the scripts up to Japanese, with the punctuation and symbols among them.
fn common_chars() -> List<Char> {
  List.filled_by(0x3100, n => Char.of(u32(n))).filter_map(c => c)
}

test "no control character or line break takes a square, under any rules" (drawn: List<Rule>) {
  made = Alphabet(model.rules_of(drawn))
  for c in common_chars() {
    if unicode.category(c) is :control | :line_separator | :paragraph_separator {
      expect made.spell("{c}a{c}b{c}") == made.spell("ab")
    }
  }
}

test "case is ignored unless the alphabet says otherwise" {
  expect squares("\{}", "Straße") == "S T R A ß E"
  expect squares("\{}", "σοφός") == "Σ Ο Φ Ό Σ"
  expect squares("\{}", "\u{1fb3}") == "\u{1fbc}"
  expect squares(`{"ignore_case": false}`, "Aa") == "A a"
  expect squares(`{"ignore": ["ь"]}`, "ДЕНЬ") == "Д Е Н"
}

test "the longest form fills a square, from the word's start" {
  rules = `{"squares": [{"square": "dz"}, {"square": "dzs"}, {"square": "zs"}, {"square": "ll"}]}`
  expect squares(rules, "dzsem") == "DZS E M"
  expect squares(rules, "edz") == "E DZ"
  expect squares(rules, "lll") == "LL L"
  expect squares(`{"squares": [{"square": "IJ", "forms": ["ĳ", "Y"]}]}`, "ĳsvrijy")
    == "IJ S V R IJ IJ"
}

test "a form of several letters matches only as it's listed, marks included" {
  expect squares(`{"squares": [{"square": "יי"}]}`, "ווייַן") == "ו ו י יַ ן"
  for rules in [
    `{"squares": [{"square": "יי", "forms": ["ייַ"]}]}`,
    `{"squares": [{"square": "יי"}], "ignore": ["\u05b7"]}`,
  ] {
    expect squares(rules, each("וויין", "ווייַן")) == "ו ו יי ן"
  }
}

test "a pattern has one item for each square" {
  dutch = alphabet(`{"ignore": ["?"], "squares": [{"square": "IJ"}]}`)
  expect dutch.pattern("?ij??") == [none, some("IJ"), none, none]
  expect dutch.pattern("i|j") == [some("I"), some("J")]
  expect alphabet(hebrew).pattern("שָׁ??ם") == [some("ש"), none, none, some("מ")]
}

test "a rule that can't mean what it says is refused" {
  expect alphabet(`{"ignore": ["-", "ab"]}`) fails BadRule {
    field: "ignore[1]",
    fault: :not_a_character,
  }

  expect alphabet(`{"ignore": ["z..a"]}`) fails BadRule { fault: :not_a_character, .. }
  expect alphabet(`{"ignore": ["é"]}`) fails BadRule { fault: :composed, .. }
  expect alphabet(`{"squares": [{"square": ""}]}`) fails BadRule { fault: :no_letters, .. }
  expect alphabet(
    `{"ignore": ["\u0308"], "squares": [{"square": "Q", "forms": ["Ö"]}]}`
  ) fails BadRule { field: "squares[0].forms[0]", fault: :has_ignored }
  expect alphabet(`{"squares": [{"square": "A", "forms": ["b"]}, {"square": "B"}]}`) fails BadRule {
    field: "squares[1].square",
    fault: :two_squares,
  }
}

test "a rule that would never apply is refused" {
  rules = each(
    `{"squares": [{"square": "\u05b8", "forms": ["\u05b7"]}]}`,
    `{"alternatives": [{"written": "\u0940", "also": "\u093f"}]}`,
    `{"ignore": ["À..Å"]}`,
  )
  expect alphabet(rules) fails BadRule { .. }
}

test "a rule about any character is refused, or applies to it in a word" {
  var accepted = 0
  for c in common_chars() {
    (text, word) = ("{c}", "字{c}")
    if Alphabet(Rules { squares: [SquareRule { square: "方", forms: [text] }] }) returns made {
      expect made.as_written(word) == ["字", "方"]
      accepted += 1
    }

    if Alphabet(Rules {
      alternatives: [AlternativeRule { written: text, also: "方" }],
    }) returns made {
      expect made.spell(word).all.has(["字", "方"])
      accepted += 1
    }

    if Alphabet(Rules { ignore: ["{c}..{c}"] }) returns made {
      expect made.as_written(word) == ["字"]
      accepted += 1
    }
  }

  // Most characters are neither marks nor accented.
  expect accepted > 3 * 10_000
}

test "a range to ignore is refused just when one of its ends wouldn't be left out" {
  for range in ["À..ÿ", "¡..À", "가..힣"] {
    expect Alphabet(Rules { ignore: [range] }) fails BadRule {
      field: "ignore[0]",
      fault: :composed,
    }
  }

  for range in ["1..À", "A..ÿ", "а..ё", "\u{300}..\u{36f}", "\u{2000}..\u{200a}"] {
    expect Alphabet(Rules { ignore: [range] }) succeeds
  }
}

test "how a word's accents were typed makes no difference" (word: Text, is_hebrew: Bool) {
  rules = if is_hebrew { hebrew } else { "\{}" }
  expect squares(rules, unicode.nfc(word)) == squares(rules, unicode.nfd(word))
}

test "any rules are either refused or can read any word" (rules: Rules, word: Text) {
  made = Alphabet(rules) catch _ { return }
  expect made.as_written(word).all(square => not square.is_empty())
  expect made.spell(word).all.all(spelling => not spelling.is_empty())
}

fn spellings(rules: Str, word: Str) -> List<Text> {
  alphabet(rules).spell(word).all.map(spelling => spelling.join(" "))
}

test "each place where an alternative applies is a separate choice" {
  rules = `{"alternatives": [{"written": "ä", "also": "ae"}, {"written": "ß", "also": "ss"}]}`
  expect spellings(rules, "mäß") == ["M Ä ß", "M Ä S S", "M A E ß", "M A E S S"]
  expect spellings(rules, "mae") == ["M A E"]
}

test "an alternative can depend on a mark that's ignored" {
  german = `{"ignore": ["\u0308"], "alternatives": [{"written": "ö", "also": "oe"}]}`
  expect spellings(german, "Öko") == ["O K O", "O E K O"]

  full = `{"ignore": ["\u05b0..\u05c7"], "alternatives": [{"written": "\u05bb", "also": "ו"}]}`
  expect alphabet(full).spell("סֻכָּה").all == [["ס", "כ", "ה"], ["ס", "ו", "כ", "ה"]]
  expect alphabet(full).spell("סכה").all == [["ס", "כ", "ה"]]
}

test "a letter and its mark are separate choices" {
  full = `
    {"ignore": ["\u05b0..\u05c7"],
     "alternatives": [{"written": "ו", "also": "וו"}, {"written": "\u05b4", "also": "י"}]}
    `
  expect spellings(full, "הַוִּכּוּחַ").has("ה ו ו י כ ו ח")

  // A mark that one alternative has replaced isn't there for another.
  german = `
    {"ignore": ["\u0308"],
     "alternatives": [{"written": "ö", "also": "oe"}, {"written": "\u0308", "also": "e"}]}
    `
  expect spellings(german, "Öl") == ["O L", "O E L"]
}

test "two marks on one square are separate choices, and add in the order of their rules" {
  rules = `
    {"ignore": ["\u0301..\u0302"],
     "alternatives": [{"written": "\u0302", "also": "e"}, {"written": "\u0301", "also": "s"}]}
    `
  expect spellings(rules, "ế") == ["E", "E E", "E S", "E E S"]
}

test "a square with over 64 ways to add to it has too many, even if some come to the same" {
  marks = "\u{300}\u{301}\u{302}\u{303}\u{304}\u{305}\u{306}".char_list()
  var rules = Rules { ignore: ["\u{300}..\u{306}"] }
  for mark in marks {
    rules.alternatives.push(AlternativeRule { written: "{mark}", also: "B" })
  }

  word = "A{marks[..6].map(mark => "{mark}").join("")}"
  expect Alphabet(rules).spell(word).all.size == 7
  expect Alphabet(rules).spell("{word}{marks[6]}") == Spellings { all: [["A"]], has_too_many: true }
}

test "an alphabet that was saved without additions goes on spelling as its index does" {
  var saved = alphabet(`{"ignore": ["-"], "alternatives": [{"written": "A", "also": "B"}]}`)
  saved.revision = 1
  saved.alternatives.push(Alternative { trigger: :marks(['-']), squares: ["C"] })
  expect saved.spell("a-").all == [["A"], ["B"], ["A", "C"]]
}

test "an alternative sees through points and final forms" {
  var rules = json.decode<Rules>(hebrew)
  rules.alternatives = [AlternativeRule { written: "ימ", also: "יימ" }]
  expect Alphabet(rules).spell("מַיִם").all == [["מ", "י", "מ"], ["מ", "י", "י", "מ"]]
}

// The spellings of each word, with their squares run together.
fn grids(rules: Str, words: [Str]) -> List<Text> {
  words.map(word => spellings(rules, word).map(it => it.replace(" ", "")).sorted().join(" "))
}

fn with_forms_of_o(alternative: Str) -> Text {
  `{"squares": [{"square": "O", "forms": ["Ö", "Ø"]}], "alternatives": [RULE]}`.replace(
    "RULE",
    alternative,
  )
}

test "a square's own text stands for all of its forms, and another form only for itself" {
  words = ["rot", "søn", each("schön", "scho\u{308}n", "SCHÖN")]
  expect grids(with_forms_of_o(`{"written": "Ö", "also": "OE"}`), words)
    == ["ROT", "SON", "SCHOEN SCHON"]
  expect grids(with_forms_of_o(`{"written": "Ø", "also": "OE"}`), words)
    == ["ROT", "SOEN SON", "SCHON"]
  expect grids(with_forms_of_o(`{"written": "O", "also": "OU"}`), words)
    == ["ROT ROUT", "SON SOUN", "SCHON SCHOUN"]
}

test "a condition that names a form matches only that form" {
  rules = with_forms_of_o(`{"written": "S", "also": "Z", "not_after": ["Ö"]}`)
  expect grids(rules, ["los", "lös"]) == ["LOS LOZ", "LOS"]
}

test "an alternative about a final letter doesn't apply inside a word" {
  rules = `
    {"squares": [{"square": "מ", "forms": ["ם"]}, {"square": "נ", "forms": ["ן"]}],
     "alternatives": [{"written": "ים", "also": "ין"}]}
    `
  expect grids(rules, ["מלכים", "סימן"]) == ["מלכימ מלכינ", "סימנ"]
}

test "an alternative can split a square, and never applies to part of one" {
  rules = `
    {"squares": [{"square": "IJ"}],
     "alternatives": [{"written": "IJ", "also": "I|J"}, {"written": "I", "also": "Y"}]}
    `
  expect spellings(rules, "ijs") == ["IJ S", "I J S"]
}

test "a | in an alternative's written is a plain character" {
  rules = `{"squares": [{"square": "IJ"}], "alternatives": [{"written": "I|J", "also": "Y"}]}`
  expect spellings(rules, "bijl") == ["B IJ L"]
  expect spellings(rules, "bi|jl") == ["B I | J L", "B Y L"]
}

test "a mark that begins an also gets a square to itself, unless its letter is named too" {
  expect spellings(ignoring(["\u{302}"], [("\u{302}", "\u{304}")]), "kyô")
    == ["K Y O", "K Y O \u{304}"]
  expect spellings(ignoring(["\u{302}"], [("Ô", "Ō")]), "Tôkyô")
    == ["T O K Y O", "T O K Y Ō", "T Ō K Y O", "T Ō K Y Ō"]
}

fn ignoring(ignore: List<RuleText>, alternatives: [(RuleText, RuleText)]) -> Text {
  json.encode(Rules {
    ignore,
    alternatives: alternatives.map(((written, also)) => AlternativeRule { written, also }),
  })
}

test "ignored digits are spelled out only where they're together and in order" {
  rules = ignoring(["0..9", " "], [("11", "ELEVEN"), ("13", "THIRTEEN")])
  expect grids(rules, ["Formula 1", "Route 31", "Route 1 3", "Route 123"])
    == ["FORMULA", "ROUTE", "ROUTE", "ROUTE"]
  expect grids(rules, ["Apollo 13", "13 days", "13"])
    == ["APOLLO APOLLOTHIRTEEN", "DAYS THIRTEENDAYS", ""]
  expect grids(rules, ["a111", "a113"]) == ["A AELEVEN", "A AELEVEN ATHIRTEEN"]
}

test "each ignored digit or symbol is a choice, just where it is" {
  expect grids(ignoring(["0..9", " "], [("1", "ONE"), ("2", "TWO")]), ["Century 21"])
    == ["CENTURY CENTURYONE CENTURYTWO CENTURYTWOONE"]
  expect grids(ignoring(["&", "@", "+"], [("&", "AND"), ("@", "AT"), ("+", "PLUS")]), [
    "R&B", "@home", "C++",
  ]) == ["RANDB RB", "ATHOME HOME", "C CPLUS CPLUSPLUS"]
}

test "only marks and invisible characters may come between the signs that a rule names" {
  rules = ignoring(["0..9", "-", "\u{301}"], [("13", "X"), ("A-B", "Y"), ("\t", "T")])
  expect grids(rules, ["a1\u{301}3", "a1\u{200f}3", "a1\r\n3", "a1\t3"])
    == ["A AX", "A AX", "A AX", "A AT AX"]
  expect grids(rules, ["a-b", "á-\nb", "ab", "a--b", "a-1b", "ab-"])
    == ["AB Y", "AB Y", "AB", "AB", "AB", "AB"]
}

test "a rule that names no signs looks past them, and takes their place" {
  rules = ignoring(["-"], [("AB", "X"), ("-", "Y")])
  expect grids(rules, ["a-b", "-ab-"]) == ["AB AYB X", "AB ABY X XY YAB YABY YX YXY"]
}

test "a rule may name a sign with a mark before it, or on it" {
  rules = ignoring(["-", "E", "\u{301}"], [("\u{301}-", "X"), ("\u{301}", "S"), ("É", "Y")])
  expect grids(rules, ["á-b", "a-b", "áb-", "ae", "aé"])
    == ["AB ASB AXB", "AB", "AB ASB", "A", "A AY"]
}

test "a sign that's spelled out inside a square parts that square's letters" {
  rules = `
    {"ignore": ["&", "-"], "squares": [{"square": "CH"}, {"square": "IJ"}],
     "alternatives": [{"written": "&", "also": "AND"}, {"written": "I-J", "also": "I|J"},
                      {"written": "I-", "also": "X"}, {"written": "IJ-", "also": "Y"}]}
    `
  expect spellings(rules, "C&H") == ["CH", "C A N D H"]
  expect spellings(rules, "ski-jas") == ["S K IJ A S", "S K I J A S"]
  expect spellings(rules, "rij-") == ["R IJ", "R Y"]
}

test "the limit on spellings is the same when a word begins with what's ignored" {
  shrinking = alphabet(ignoring(["-"], [("A", ""), ("-", "B")]))
  expect shrinking.spell("\t{"A".repeat(64)}").all.size == 64
  expect shrinking.spell("\t{"A".repeat(65)}").has_too_many
  expect shrinking.spell("-a").all == [["A"], ["B", "A"], ["B"]]
}

test "an ignored letter's marks set off no alternative on the letter before it" {
  expect grids(ignoring(["E", "\u{308}"], [("Ö", "OU")]), ["Zoë", "Zöe"]) == ["ZO", "ZO ZOU"]
  expect grids(ignoring(["א", "\u{591}..\u{5c7}"], [("\u{5b4}", "י")]), ["מְאִיר"]) == ["מיר"]
}

test "a word with no squares has no spelling" {
  expect spellings(hebrew, " \u{5b0}").is_empty()
  expect spellings(`{"alternatives": [{"written": "A", "also": ""}]}`, "AA") == ["A A", "A"]
}

test "a word with too many spellings keeps the written one, and says so" {
  doubling = alphabet(`{"alternatives": [{"written": "A", "also": "B"}]}`)
  expect doubling.spell("A".repeat(6)).all.size == 64
  for size in [7, 200] {
    word = "A".repeat(size)
    expect doubling.spell(word)
      == Spellings { all: [doubling.as_written(word)], has_too_many: true }
  }

  // Choices that come to the same squares count once.
  shrinking = alphabet(`{"alternatives": [{"written": "A", "also": ""}]}`)
  expect shrinking.spell("A".repeat(64)).all.size == 64
  expect shrinking.spell("A".repeat(65)).has_too_many
}

test "a word whose alternatives make it too long has too many spellings" {
  growing =
    Alphabet(Rules { alternatives: [AlternativeRule { written: "A", also: "B".repeat(100) }] })
  expect growing.spell("AAAA").all.size == 16 and growing.spell("AAAAC").has_too_many
}

test "an alternative that can't mean what it says is refused" {
  expect alphabet(`{"alternatives": [{"written": "", "also": "A"}]}`) fails BadRule {
    field: "alternatives[0].written",
    fault: :no_letters,
  }

  expect alphabet(`{"alternatives": [{"written": "\u05bb", "also": "ו"}]}`) fails BadRule {
    fault: :stray_mark,
    ..,
  }

  expect alphabet(
    `{"ignore": ["-"], "alternatives": [{"written": "-A", "also": "B"}]}`
  ) fails BadRule { fault: :stray_mark, .. }
  expect alphabet(`{"alternatives": [{"written": "a", "also": "A"}]}`) fails BadRule {
    field: "alternatives[0].also",
    fault: :no_change,
  }
}

test "conditions keep Hebrew full spelling to real words" {
  for word in ["שָׁלוֹם", "רֹאשׁ", "שִׁיר", "מִכְתָּב", "מִיקְרוֹבִּיוֹלוֹגִיָּה"] {
    expect alphabet(full_spelling).spell(word)
      == Spellings { all: [alphabet(full_spelling).as_written(word)] }
  }

  expect spellings(full_spelling, "חֹדֶשׁ") == ["ח ד ש", "ח ו ד ש"]
  expect spellings(full_spelling, "סִפּוּר") == ["ס פ ו ר", "ס י פ ו ר"]
}

test "a condition looks at the word as it's written" {
  rules = `
    {"alternatives": [{"written": "A", "also": "E"},
                      {"written": "B", "also": "P", "not_after": ["E"]}]}
    `
  expect spellings(rules, "ab") == ["A B", "A P", "E B", "E P"]
  expect spellings(rules, "eb") == ["E B"]
  expect spellings(rules, "beb") == ["B E B", "P E B"]
}

test "a condition matches whole squares, and needs its marks" {
  rules = `
    {"ignore": ["\u0301"], "squares": [{"square": "IJ", "forms": ["Y"]}],
     "alternatives": [{"written": "A", "also": "B", "not_before": ["I", "tét"], "not_after": ["J", "ty"]}]}
    `
  for word in ["aij", "ija", "atet", "até", "at\u{301}et", "stija"] {
    expect spellings(rules, word).size == 2
  }

  for word in ["ai", "ja", "atéts", "at\u{301}ét", "stya"] {
    expect spellings(rules, word).size == 1
  }
}

fn s_to_z(condition: Str) -> Text {
  `{"ignore": [" ", "-"], "alternatives": [{"written": "S", "also": "Z", CONDITION}]}`.replace(
    "CONDITION",
    condition,
  )
}

test "a condition that names an ignored character needs it right next to the place" {
  expect grids(s_to_z(`"not_before": [" "]`), ["as if", "so far", "as\r if", "as- if"])
    == ["ASIF", "SOFAR ZOFAR", "ASIF", "ASIF AZIF"]
  expect grids(s_to_z(`"not_after": [" "]`), ["is so", " so", "a -so"])
    == ["ISSO IZSO", "SO", "ASO AZO"]
  expect grids(s_to_z(`"not_before": ["A-"]`), ["sa-", "s a-", "sa -"]) == ["SA", "SA ZA", "SA ZA"]
  expect grids(s_to_z(`"not_before": ["A"]`), ["is all"]) == ["ISALL"]
}

test "a rule about a mark is stopped by an ignored space only right next to its place" {
  rules = `
    {"ignore": [" ", "\u0591..\u05c7"],
     "alternatives": [{"written": "\u05b9", "also": "ו", "not_on": ["ו"], "not_before": [" "]}]}
    `
  expect grids(rules, ["כֹּל טוֹב", "כֹּה", "כֹּ ה"]) == ["כולטוב כלטוב", "כה כוה", "כה"]
}

test "a rule about an ignored digit has its conditions at that digit" {
  rules = `
    {"ignore": ["0..9", " "],
     "alternatives": [{"written": "1", "also": "X", "not_before": ["3", "B"], "not_after": ["2", "C"]}]}
    `
  expect grids(rules, ["a13", "a1 b", "a21", "c 1"]) == ["A", "AB", "A", "C"]
  expect grids(rules, ["a1 3", "a31", "a12", "1c"]) == ["A AX", "A AX", "A AX", "C XC"]
}

test "not_on has to match the whole place" {
  rules = `
    {"ignore": ["\u0301..\u0302"],
     "alternatives": [{"written": "AE", "also": "X", "not_on": ["A", "aé", "AEB", "\u0302"]},
                      {"written": "O", "also": "X", "not_on": ["\u0301\u0302"]}]}
    `
  for word in ["ae", "aeb", "âe", "aê", "ó"] { expect spellings(rules, word).size == 2 }
  for word in ["aé", "ố"] { expect spellings(rules, word).size == 1 }
}

test "a rule about a mark looks at that mark's square, even after another rule's letters" {
  rules = `
    {"ignore": ["\u0301"],
     "alternatives": [{"written": "AE", "also": "X"}, {"written": "AO", "also": "X"},
                      {"written": "\u0301", "also": "S", "not_on": ["O", "X"], "not_after": ["BA"]}]}
    `
  expect spellings(rules, "aé") == ["A E", "A E S", "X", "X S"]
  expect spellings(rules, "aó") == ["A O", "X"]
  expect spellings(rules, "baé") == ["B A E", "B X"]
}

test "rules that differ only in their conditions each apply where they may" {
  rules = `
    {"alternatives": [{"written": "A", "also": "X", "not_before": ["B", "C"]},
                      {"written": "A", "also": "X", "not_before": ["C"]}]}
    `
  expect spellings(rules, "abac") == ["A B A C", "X B A C"]
}

test "the limit on spellings counts only those that the conditions leave" {
  made = alphabet(`{"alternatives": [{"written": "A", "also": "B", "not_after": ["A"]}]}`)
  expect made.spell("AAA-".repeat(6)).all.size == 64 and made.spell("AAA-".repeat(7)).has_too_many
}

test "a condition's text is refused as what's written would be" {
  list = each("not_on", "not_before", "not_after")
  (text, fault) = each(("", Fault.no_letters), ("\u{5bb}", :stray_mark), ("-A", :stray_mark))
  rules =
    `{"ignore": ["-"], "alternatives": [{"written": "A", "also": "B", "LIST": ["-", "TEXT"]}]}`
  _ = alphabet(rules.replace("LIST", list).replace("TEXT", text)) catch BadRule(bad) {
    expect bad == BadRule { field: "alternatives[0].{list}[1]", fault }
    return
  }

  panic("it was accepted")
}

type PlainLetter = a | b | c
type Few = List<PlainLetter> where it.size <= 2

fn text_of(letters: [PlainLetter]) -> Text {
  letters.map(letter => letter.name.upper_ascii()).join("")
}

// Tries every choice in turn, for an alphabet in which each letter is a square.
fn model_spellings(rules: [AlternativeRule], word: Str) -> Set<Text> {
  if word.is_empty() { return Set.of([""]) }

  var found = Set<Text>()
  for rule in rules + [AlternativeRule { written: word[..1], also: word[..1] }] {
    rest = word.strip_prefix(rule.written) else continue
    for ending in model_spellings(rules, rest) { _ = found.add("{rule.also}{ending}") }
  }

  found
}

test "spellings agree with a plain model" (
  pairs: List<(PlainLetter, Few, Few)>,
  letters: List<PlainLetter>,
) {
  alternatives = pairs.first_items(4)
    .map(((first, rest, also)) => AlternativeRule {
      written: text_of([first] + rest),
      also: text_of(also),
    })
    .filter(rule => rule.written != rule.also)
  word = text_of(letters.first_items(7))
  expected = model_spellings(alternatives, word).filter(text => not text.is_empty())

  spelled = Alphabet(Rules { alternatives }).spell(word)
  found = spelled.all.map(spelling => spelling.join(""))
  expect spelled.has_too_many == (expected.size > 64)
  expect word.is_empty() or found[0] == word
  if not spelled.has_too_many { expect found.sorted() == expected.keys().sorted() }
}

test "rules are refused just when the model says that they make no sense" (drawn: List<Rule>) {
  set_time_limit(120s)
  for last in Rule.all {
    rules = model.with_rule(model.rules_of(drawn), last)
    if model.makes_sense(rules) {
      expect Alphabet(rules) succeeds
    } else {
      expect Alphabet(rules) fails BadRule { .. }
    }
  }
}

fn expect_as_in_model(rules: Rules, words: [Text]) {
  made = Alphabet(rules)
  for word in words {
    expect made.as_written(word) == model.squares(rules, word)
    expect made.spell(word) == model.spell(rules, word)
  }
}

test "marks, shared squares and alternatives together agree with the model" (
  drawn: List<Rule>,
  words: List<DrawnWord>,
) {
  expect_as_in_model(model.rules_of(drawn), words.map(word => model.text_of(word)))
}

// Drawn alphabets tend to have few rules. These have all that fit, and each rule is first in one.
test "every pair of pieces agrees with the model under crowded alphabets" {
  set_time_limit(120s)
  pairs = Piece.all.flat_map(a => Piece.all.map(b => model.text_of([a, b])))
  first = each(0..Rule.all.size)
  drawn = (Rule.all[first..] + Rule.all[..first]).filter(rule => first == 0 or rule != :keep_case)
  expect_as_in_model(model.rules_of(drawn), pairs + pairs.map(pair => "a{pair}a"))
}

type ShortText = List<Piece> where 1 <= it.size <= 2
data DrawnCondition { rule: u8, side: Side, text: ShortText }
type DrawnConditions = List<DrawnCondition> where it.size <= 8

fn with_condition(take rules: Rules, condition: DrawnCondition) -> Rules {
  edit rule = rules.alternatives[Int(condition.rule) % rules.alternatives.size]
  text = model.text_of(condition.text)
  match condition.side {
    :on => rule.not_on.push(text)
    :before => rule.not_before.push(text)
    :after => rule.not_after.push(text)
  }

  rules
}

// A rule about one square, one about two, one about a mark, which may follow either, and one about
// a dash, which may be ignored.
const one_of_each: List<Rule> = [
  :ignore_points,
  :a_may_be_bb,
  :mem_a_may_turn,
  :dagesh_may_add_a,
  :dash_may_be_a,
]

test "conditions are checked and applied as in the model" (
  drawn: List<Rule>,
  conditions: DrawnConditions,
  words: List<DrawnWord>,
) {
  var rules = model.rules_of(one_of_each + drawn)
  var texts = words.first_items(4).map(word => model.text_of(word))
  for condition in conditions {
    more = with_condition(rules, condition)
    if not model.makes_sense(more) {
      expect Alphabet(more) fails BadRule { .. }
      continue
    }

    // A drawn word seldom has the text beside a place where its rule applies.
    text = model.text_of(condition.text)
    place = rules.alternatives[Int(condition.rule) % rules.alternatives.size].written
    texts += ["b{text}{place}", "b{place}{text}", "b{text}b{place}b{text}"]
    rules = more
  }

  expect_as_in_model(rules, texts)
}

test "each piece agrees with the model as a condition, on each side of each kind of rule" {
  drawn = each(one_of_each, one_of_each + [Rule.ignore_dash])
  rules = with_condition(model.rules_of(drawn), DrawnCondition {
    rule: each(0, 1, 2, 3),
    side: each(Side.all),
    text: [each(Piece.all)],
  })

  if not model.makes_sense(rules) { return }
  words =
    Piece.all.map(it => it.written).flat_map(it => ["{it}מa\u{5bc}{it}", "b{it}a\u{5bc}b{it}"])
  expect_as_in_model(rules, words)
}

// Drawn words seldom have several ignored characters together, or inside a square.
test "every short word of letters and what's ignored agrees with the model" {
  set_time_limit(120s)
  var rules = model.rules_of(
    [Rule.ignore_dash, :ignore_c, :ignore_points, :ab_is_one] + each(
      [Rule.dash_may_be_a, :dashes_may_be_b, :a_dash_may_be_mem, :a_dash_b_may_be_bb, :b_may_go],
      [Rule.qubuts_dash_may_add_b, :qubuts_may_add_mem, :dash_may_be_a, :a_dash_may_be_mem],
    )
  )
  if each(false, true) {
    for edit rule in rules.alternatives {
      rule.not_on = ["b\u{5bb}-"]
      rule.not_before = ["c", "b-"]
      rule.not_after = ["--", "b"]
    }
  }

  var words: List<Text> = [""]
  for _ in 0..4 {
    words = words.flat_map(word => ["a", "b", "c", "-", "\u{5bb}"].map(piece => "{word}{piece}"))
  }

  expect_as_in_model(rules, words + words.map(word => "a{word}"))
}

type Keystroke = piece(Piece) | unknown | bar

test "a typed pattern agrees with the model" (drawn: List<Rule>, keys: List<Keystroke>) {
  rules = model.rules_of(drawn)
  text = keys
    .map(key => match key {
      :piece(piece) => piece.written
      :unknown => "?"
      :bar => "|"
    })
    .join("")

  expect Alphabet(rules).pattern(text) == model.pattern(rules, text)

  known = text.replace("?", "")
  expect Alphabet(rules).typed(known) == model.typed(rules, known)
}

// The rest don't use the model's answers, in case it shares a mistake with the code.
test "what an alphabet ignores never changes a word's squares, wherever it's put" (
  drawn: List<Rule>,
  word: DrawnWord,
) {
  made = Alphabet(model.rules_of([Rule.ignore_dash, :ignore_points] + drawn))
  for at in 0..=word.size {
    for extra in [Piece.dash, :qubuts, :dagesh, :direction_mark] {
      expect made.as_written(model.text_of(word[..at] + [extra] + word[at..]))
        == made.as_written(model.text_of(word))
    }
  }
}

type Mark = Int where 0x300 <= it <= 0x33f

test "an ignored letter never changes a word's squares, whatever marks it has" (
  drawn: List<Rule>,
  word: DrawnWord,
  marks: List<Mark>,
) {
  letter: RuleText = each("o", "ь", "ו", "か", "क")
  var rules = model.rules_of(drawn), marked = "{letter}"
  rules.ignore.push(letter)
  for mark in marks {
    marked.push_char(Char.of(u32(mark)) else panic("a mark is a character"))
  }

  made = Alphabet(rules)
  text = "a{model.text_of(word)}"
  expect made.as_written("{marked}{text}{marked}{text}{marked}") == made.as_written("{text}{text}")
}

test "a rule about a mark can add to every spelling of the letter that has it" (
  drawn: List<Rule>,
  word: DrawnWord,
) {
  var rules = model.rules_of(drawn)
  without = Alphabet(rules).spell("{model.text_of(word)}a")
  rules.ignore.push("\u{301}")
  rules.alternatives.push(AlternativeRule { written: "\u{301}", also: "Z" })
  marked = Alphabet(rules).spell("{model.text_of(word)}a\u{301}")
  expect marked.has_too_many == (without.has_too_many or without.all.size > 32)
  if marked.has_too_many { return }

  expect Set.of(marked.all) == Set.of(without.all + without.all.map(it => it + ["Z"]))
}

test "a condition never adds a spelling, nor takes away the written one" (
  drawn: List<Rule>,
  condition: DrawnCondition,
  word: DrawnWord,
) {
  rules = model.rules_of(one_of_each + drawn)
  text = "{model.text_of(word)}a\u{5bc}{model.text_of(condition.text)}"
  without = Alphabet(rules).spell(text)
  narrowed = (Alphabet(with_condition(rules, condition)) catch _ { return }).spell(text)
  expect narrowed.all[0] == without.all[0]
  if without.has_too_many { return }

  expect not narrowed.has_too_many and Set.of(without.all).has_all(Set.of(narrowed.all))
}

type FormId = Int where 0 <= it < 5
type FormIds = List<FormId> where 1 <= it.size <= 6

test "wherever a rule names a form, it finds that form, or all of them if it's the square's own" (
  named: FormId,
  word: FormIds,
) {
  forms: List<Form> = ["o", "ö", "ø", "au", "ם"]
  text: RuleText = "{forms[named]}"
  squares = [SquareRule { square: forms[0], forms }]
  has_it = word.map(form => named == 0 or form == named)
  (rule, places) = each(
    (AlternativeRule { written: text, also: "x" }, has_it.count(it => it)),
    (AlternativeRule { written: "o", also: "x", not_on: [text] }, has_it.count(it => not it)),
    (
      AlternativeRule { written: "o", also: "x", not_before: [text] },
      word.size - has_it[1..].count(it => it),
    ),
    (
      AlternativeRule { written: "o", also: "x", not_after: [text] },
      word.size - has_it[..word.size - 1].count(it => it),
    ),
  )

  written = word.map(form => forms[form]).join("")
  typed = each(written, unicode.nfd(written), unicode.upper(written))
  expect Alphabet(Rules { squares, alternatives: [rule] }).spell(typed).all.size == 1 << places
}

type Digit = Int where 1 <= it <= 3
type Digits = List<Digit> where 1 <= it.size <= 2
type DigitsAndLetters = List<Digit?> where it.size <= 6

test "ignored digits have the same places as digits that take squares" (
  written: Digits,
  condition: Digits,
  drawn: DigitsAndLetters,
) {
  text: RuleText = condition.map(digit => "{digit}").join("")
  rule = AlternativeRule { written: written.map(digit => "{digit}").join(""), also: "x" }
  alternatives = [
    each(
      rule,
      AlternativeRule { ..rule, written: "a{rule.written}" },
      AlternativeRule { ..rule, not_on: [text] },
      AlternativeRule { ..rule, not_before: [text] },
      AlternativeRule { ..rule, not_after: [text] },
      AlternativeRule { ..rule, written: "a", not_before: [text], not_after: ["a{text}"] },
    ),
  ]

  body = drawn.map(it => if it is some(digit) { "{digit}" } else { "a" }).join("")
  word = each("{body}b", "b{body}")
  counted = Alphabet(Rules { alternatives }).spell(word).all
  expect Set.of(Alphabet(Rules { ignore: ["0..9"], alternatives }).spell(word).all)
    == Set.of(counted.map(squares => squares.filter(square => square.to_int() is none)))
}

test "a setter can type any spelling that they're shown" (drawn: List<Rule>, word: DrawnWord) {
  made = Alphabet(model.rules_of(drawn))
  for spelling in made.spell(model.text_of(word)).all {
    expect made.typed(spelling.join("|")) == spelling
  }
}

type HebrewLetter = Int where 0 <= it < 22
type Point = Int where 0x5b0 <= it <= 0x5c2
data Pointed { letter: HebrewLetter, is_final: Bool, points: List<Point> }

test "a Hebrew word's nth square is its nth letter, however that's written" (word: List<Pointed>) {
  ordinary = "אבגדהוזחטיכלמנסעפצקרשת".char_list()
  var written = ""
  for Pointed { letter, is_final, points } in word {
    plain = "{ordinary[letter]}"
    written.add(if is_final { plain.replace("כ", "ך").replace("מ", "ם") } else { plain })
    for point in points {
      written.push_char(Char.of(u32(point)) else panic("a point is a character"))
    }
  }

  for text in [written, unicode.nfc(written)] {
    expect alphabet(hebrew).as_written(text) == word.map(it => "{ordinary[it.letter]}")
  }
}

const crowded = `
  {"ignore": ["-", "O", "\u0640", "\u05b0..\u05c7"],
   "squares": [{"square": "IJ", "forms": ["Y"]}, {"square": "Е", "forms": ["Ё"]},
               {"square": "מ", "forms": ["ם"]}],
   "alternatives": [{"written": "ו", "also": "וו"}, {"written": "\u05b4", "also": "י"},
                    {"written": "\u05bb", "also": "ו"}, {"written": "IJ", "also": "I|J"},
                    {"written": "J", "also": ""}]}
  `

const with_forms_and_signs = `
  {"ignore": ["-", " ", "O", "\u0301", "\u05b4"], "squares": [{"square": "IJ", "forms": ["Y"]}],
   "alternatives": [{"written": "Y", "also": "I", "not_before": [" "]}, {"written": "--", "also": "A"},
                    {"written": "-", "also": "B", "not_after": ["Y"]}, {"written": "J ", "also": "C"},
                    {"written": "Ó", "also": "D"}, {"written": "\u05b4 ", "also": "E"}]}
  `

fn hash_of_spellings(alphabets: [Alphabet]) -> u64 {
  pieces = "ijyoёםו- \r\u{301}\u{5b4}\u{5bb}\u{640}\u{200d}".char_list()
  var spelled = List<Spellings>()
  for made in alphabets {
    for c in common_chars() { spelled.push(made.spell("y{c}\u{301}")) }
    for a in pieces {
      for size in [6, 7] { spelled.push(made.spell("{a}".repeat(size))) }
      for b in pieces { spelled += pieces.map(c => made.spell("{a}{b}{c}")) }
    }
  }

  xxh.xxh64(json.encode(spelled.map(it => it.all)))
}

// If this fails, saved alphabets no longer spell as new ones do. Raise `spelling_revision`, unless
// it's the Unicode tables that have changed, and only then record the new hash here.
test "spelling changes only with its revision" {
  hash = hash_of_spellings(
    [crowded, `{"ignore_case": false}`, with_forms_and_signs].map(rules => alphabet(rules))
  )
  expect (spelling_revision, unicode.version, hash) == (2, "17.0.0", 11_789_602_434_708_664_065)
}

// These rules name no signs or other forms, so revision 1 saved them just as they're made now.
test "an alphabet of revision 1 goes on spelling as its index does" {
  saved =
    [crowded, `{"ignore_case": false}`].map(rules => Alphabet { ..alphabet(rules), revision: 1 })
  expect hash_of_spellings(saved) == 9_078_959_597_526_381_138
}

// The rest are about saved alphabets, and are here because only this file can make an old one.
type Release = first | other_revision | other_unicode | this
type RulesId = Int where 0 <= it < 3
type Step = send(RulesId) | batch

// The first releases kept control characters, and an ignored letter's marks.
fn saved_by(release: Release, choice: RulesId) -> Definition {
  var saved = definition([Rules {}, Rules { ignore: ["O"] }, Rules { ignore: ["-"] }][choice])
  edit made = saved.alphabet
  match release {
    :first => {
      made = Alphabet { ..made, ignored: made.ignored[controls.size..], is_past_revision_0: false }
    }
    :other_revision => made.revision += 1
    :other_unicode => made.unicode_version = "16.0.0"
    :this => {}
  }

  expect made.is_outdated() == (release != :this)
  saved
}

test "once rules are sent, an alphabet spells as a new one does, whichever release saved it" (
  first: (RulesId, Release),
  being_built: (RulesId, Release)?,
  steps: List<Step>,
  last: RulesId,
) {
  words: List<state.Word> = ["tea\r", "tea", "nó", "a-b"]
  key: (Text, Text) = ("words", "daily")
  var saved = State(), tx = saved_state.fake_tx("ann", Moment.epoch())
  saved.banks.put("words", Bank { name: "Words", owner: "ann" })
  saved.save_entries("words", words.map(word => (tx.new_id(), Entry { word })))
  saved.add_style(tx, key, saved_by(first.1, first.0))
  if each(true, false) { saved.continue_rebuild(edit tx, key) }
  if being_built is some((choice, release)) {
    _ = saved.redefine_style(edit tx, key, saved_by(release, choice))
  }

  var versions = Map<Int, Alphabet>()
  for step in steps + [Step.send(last)] + List.filled(words.size, Step.batch) {
    before = saved.styles.get(key) else panic("the alphabet has gone")
    match step {
      :send(choice) => _ = saved.redefine_style(edit tx, key, saved_by(:this, choice))
      :batch => saved.continue_rebuild(edit tx, key, batch_size: 1)
    }

    after = saved.styles.get(key) else panic("the alphabet has gone")
    if step is :send(choice) {
      wanted = saved_by(:this, choice).alphabet
      expect after.latest().alphabet == wanted and after.current == before.current

      // Rules that already spell as they should need no new version.
      if before.latest().alphabet == wanted {
        expect after == before
      } else if before.current?.alphabet == wanted {
        expect after.rebuild is none
      }
    }

    for edition in [before.latest(), after.latest()] {
      expect versions.get_or_insert(edition.version, edition.alphabet) == edition.alphabet
    }

    // When new rules take effect, the report compares them with what searches were finding.
    if after.current is some(now) and after.current != before.current {
      rows = saved.index.all().under(now.index_id).values()
      expect rows.map(row => (row.spellings, row.before))
        == words.map(word => (now.alphabet.spell(word), before.current?.alphabet.spell(word)))
    }
  }

  expect saved.styles.get(key)?.current?.alphabet == saved_by(:this, last).alphabet
}
