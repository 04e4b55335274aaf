// Combines the choices that a word's alternatives give it into whole spellings.
part of alphabet

// Each optional change can double a word's spellings, or make them far longer, so there have to be
// limits. The longest word has half this many squares as it's written.
const max_spellings = 64
const max_squares = 400

// Returns what may follow a choice, beginning with nothing, and where each leaves off. It's none if
// there are too many ways to choose. Additions go in the order of their rules, and no mark is used
// twice.
fn Choice.additions(self, offers: [Offer]) -> Set<(Spelling, Size)>? {
  var ways: List<(Spelling, List<Char>, Size)> = [([], @spare_marks, @end)]
  for offer in offers {
    for i in 0..ways.size {
      (added, spare, end) = ways[i]
      if offer.marks.all(mark => spare.has(mark)) and (offer.signs?.start else end) == end {
        ways.push_unique(
          ((copy added) + offer.squares, without(spare, offer.marks), offer.signs?.end else end)
        )
      }
    }

    if ways.size > max_spellings { return none }
  }

  Set.of(ways.map(((added, _, end)) => (added, end)))
}

// The choices at a position that begin with what's written there. A choice between the letters of a
// square parts them, and those on each side are then read on their own.
fn Alphabet.written_choices(
  self,
  word: LinedWord,
  choices: [List<Choice>],
  start: Size,
) -> List<Choice> {
  at = word.outline.squares_before(start + 1) - 1
  if at < 0 or start >= word.outline.squares[at].end { return [Choice { end: start + 1 }] }

  (square, cell) = (word.outline.squares[at], word.cells[at])
  kept: Spelling = if start == square.start {
    [cell.square]
  } else {
    @as_written(word.outline.letters_in(Place { start, end: square.end }))
  }

  var all: List<Choice> = [Choice { end: square.end, kept, spare_marks: cell.marks }]
  for cut in start + 1..square.end {
    if choices[cut].is_empty() { continue }

    part = @as_written(word.outline.letters_in(Place { start, end: cut }))
    all += choices[cut].map(choice => Choice { ..choice, kept: (copy part) + choice.kept })
  }

  all
}

// Squares by their places in a set. Every ending of a word is copied and compared once for each
// choice before it, which is far quicker with numbers than with texts.
type Numbered = List<u16>

fn numbered(edit known: Set<Square>, squares: [Square]) -> Numbered {
  squares.map(square => {
    known.add(square)
    u16(known.position(square) else panic("it was just added"))
  })
}

// Returns every spelling that the choices at each position and the offers on each square allow, or
// none if there are too many.
fn Alphabet.combine(
  self,
  word: LinedWord,
  choices: [List<Choice>],
  offers: [List<Offer>],
) -> List<Spelling>? {
  // `endings[at]` is the ways to spell the word from that position, and the written way is the
  // first.
  outline = word.outline
  var endings = List.filled(outline.chars.size + 1, List<Numbered>()), known = Set<Square>()
  endings[outline.chars.size].push([])
  for at in reverse 0..outline.chars.size {
    // A spelling only goes on from inside a square after a choice there.
    if outline.is_inside_square(at) and not choices.any(here => here.any(it => it.end == at)) {
      continue
    }

    before = outline.squares_before(at)
    var found = Set<Numbered>()
    for choice in @written_choices(word, choices, at) + choices[at] {
      chosen = numbered(edit known, choice.kept) + numbered(edit known, choice.also)
      offered = if choice.spare_marks.is_empty() {
        []
      } else {
        offers[outline.squares_before(choice.end) - 1][..]
      }

      for (added, end) in try choice.additions(offered) {
        start = (copy chosen) + numbered(edit known, added)
        for ending in endings[end] {
          if before + start.size + ending.size > max_squares { return none }
          found.put(start + ending)
        }
      }

      // The whole word has at least as many spellings as any ending of it, so it's safe to stop.
      // But a spelling needs a square.
      count = if before == 0 and found.has(Numbered()) { found.size - 1 } else { found.size }
      if count > max_spellings { return none }
    }

    endings[at] = found.keys()
  }

  squares = known.keys()
  endings[0]
    .filter(spelling => not spelling.is_empty())
    .map(spelling => spelling.map(number => squares[number]))
}
