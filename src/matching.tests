fn squares(text: Str) -> Spelling { text.words().map(word => copy word) }

fn found(query: Query, spellings: [Str]) -> List<Text> {
  query.matches(spellings.map(text => squares(text))).map(it => it.squares.join(" "))
}

test "a pattern needs the same length and each known square" {
  query = Query { pattern: [some("IJ"), none] }
  expect found(query, ["IJ S", "I J S", "S IJ", "IJ", "IJ S T"]) == ["IJ S"]
}

test "an anagram needs each square as many times" {
  query = Query { anagram: squares("A A LL") }
  expect found(query, ["A LL A", "A LL LL", "A L L A", "AA LL", "A LL"]) == ["A LL A"]
}

test "a crossing gives each position that has the shared square" {
  crossing = Crossing { word: squares("LL A N"), at: 1 }
  spellings = [squares("LL E LL"), squares("L L")]
  expect Query { crossing }.matches(spellings).map(it => it.crosses_at) == [[1, 3]]
  for (position, expected) in [(3, 1), (2, 0), (4, 0)] {
    expect Query { crossing: Crossing { ..crossing, position } }.matches(spellings).size == expected
  }
}

test "two conditions aren't met by two different spellings" {
  query = Query { lengths: Lengths.only(3), crossing: Crossing { word: ["E"], at: 1 } }
  expect found(query, ["B Ä R", "B A E R"]).is_empty()
}

test "a range includes both of its ends" {
  query = Query { lengths: Lengths { shortest: 2, longest: 3 } }
  expect found(query, ["A", "A B C", "IJ S", "I J S T"]) == ["A B C", "IJ S"]
}

test "an entry is listed at the length of its longest spelling that matches" {
  spellings = ["A B", "A B C D E", "A B C", "B C D E"].map(text => squares(text))
  query = Query {
    lengths: Lengths { shortest: 1, longest: 4 },
    crossing: Crossing { word: ["A"], at: 1 },
  }

  expect query.longest_match(spellings) == 3 and query.longest_match(spellings[3..]) is none
}
