# Reviews

Of the bugs below, only the second review's fourth is still open, and it's a question in NOTES.md. The
first review's second is a limit in README.md, and the rest are fixed. The owner has settled all of the
questions as the program had them, except that other searches now refuse a range's `next`.

## 2027-01-07, at 84f6655

I ran the built server, on four cores, and tried:
- some 40 alphabets, in Hebrew, Arabic, Latin, Greek, Cyrillic, Indic, Thai and East Asian scripts, and
  odd ranges, cursors and bodies
- every role, a stranger, deleted accounts, and retries at the same time and across a restart
- five callers editing 40,000 entries through rebuilds and three kills, and then ranges and reports
  against a model of my own
- the largest entries, banks of 500,000 pointed words, and a server that runs out of memory.

I found no fault in ranges, access or retries, and lost no data.

### Bugs, worst first

**1. An alternative for an accented letter applies to the plain letter, if the two share a square.**
- Input: the words `rot`, `pot` and `poet`, and these rules, which say that Ö may go in the grid as O or OE:

      {"squares": [{"square": "O", "forms": ["Ö"]}],
       "alternatives": [{"written": "Ö", "also": "OE"}]}

- Right: `pattern=ROET` finds nothing, or else the rules get 400. README.md says "A mark in `written` must
  be in the word", and `rot` has no diaeresis. It's right when the mark is ignored in place of the form.
- Seen: the rules are accepted, and every O may be OE. `pattern=ROET` finds `rot`, `length=4` finds all
  three, and `crosses=tee&at=2&position=3` offers `rot`. If the alternative is added by a PUT, the report
  says that `pot` and `poet` became identical.
- Likewise, with Ё as a form of Е and Ё to ЙО, лес may be ЛЙОС. Conditions do it too: with Ö as a form of O,
  `"not_after": ["Ö"]` stops S to Z in `los`, though a condition is said to need its marks.

**2. A large bank's report can't be had at all, if its words have many spellings and few are listed.**
- Input: README.md's Hebrew full spelling rules, and 499,998 random words of 4 to 15 letters. Each letter
  has one of sheva, hiriq, tsere, segol, patah, qamats, holam and qubuts, all equally likely, and a word
  has at most six of hiriq, holam and qubuts. That's 14 spellings a word on average, and none has too
  many. Add `תל-אביב` and `תל אביב` last. Add `-` to `ignore`, wait for the rebuild, and GET the report.
- Right: it lists those two, even if that takes several pages (rule 6 in NOTES.md). The bank is within
  every limit, and isn't the slow case that README.md names.
- Seen: 504 after 30 s, all three times, on an idle server and with `limit=1` too. There's no `next` to go
  on from. This takes a heavy bank: at 2.5 spellings a word the page took 7 s, and at 5 it took 12 s.

**3. Withdrawing rules that filled the memory can leave everyone unable to write.**
- Input: `STET_MEMORY=400M`, an alphabet with no rules, and 200,000 random words of 5 to 15 letters from
  a to z. PUT seven alternatives, from each of A, E, I, O, U, Y and S to itself followed by E. The rebuild
  stops at about 56,000 entries for want of memory. PUT `"rules": {}` again, which gets 200.
- Right: the abandoned index goes, and writes work again. What's left fits in about 110 MB.
- Seen, in both of two runs: another member adding a word to their own bank still got 507. In the longer
  run that went on for all of 150 s, with the log repeating `jobs: due is stuck … it ran out of memory`.
  A restart ended it, and in the other run, deleting the alphabet did. With 1G and 500,000 words, the
  server recovered by itself.

**4. An ignored letter leaves its ignored marks on the letter before it, where they set off alternatives.**
- Input: `{"ignore": ["E", "\u0308"], "alternatives": [{"written": "Ö", "also": "OU"}]}`, and the word `Zoë`.
- Right: just ZO. NOTES.md says "An ignored letter takes its marks with it", and the word has no Ö.
- Seen: ZO and ZOU, and `pattern=ZOU` finds it. Likewise, with א and the points ignored and hiriq to י,
  מְאִיר may be מייר, though its מ has no hiriq.

### For the owner to decide
- **Should one change of rules be able to stop everyone's writes?** In bug 3 the PUT got 202, and then every
  member's new words got 507. The editor sees only a `rebuilding` count that doesn't move. Trusting members
  doesn't cover it, since she can't tell what her rules will cost.
- **Is the slow report that README.md names acceptable?** It can fail outright. Give 100 letters two
  alternatives each, to nothing and to the letter followed by E. Add words that are `x` and two of those
  letters, and then ignore `-`. The empty report took 16 s for 3,000 words, and got 504 for 10,000. I found
  no natural word list that does this.
- **Are these times acceptable?** README.md's 11 s for a rebuild and 4 s for a report leave out
  alternatives. These are for 500,000 pointed words, under its own Hebrew rules alone. The ticket asks for
  about a second for a range's page.

  | Spellings a word | A wide range whose crossing finds nothing | Rebuild | Memory just after it | A report with two entries |
  |-|-|-|-|-|
  | 2.5 | 0.4 s | 46 s | 0.7 GB | 7 s |
  | 5 | 0.9 s | 87 s | 2.2 GB | 12 s |
  | 14 | 1.8 s | 227 s | 9.4 GB | 504 |

- **Should an alternative tell a square's forms apart, apart from their marks?** With ם as a form of מ,
  ים to ין also applies inside סימן. With Y as a form of IJ, Y to I lets `ijs` be IS. A test shows that it's
  meant for final letters, but README.md says "wherever a word has `written`".
- **Should two letters fill one square across an ignored space or hyphen?** With the square IJ, `ski-jas`
  is S K IJ A S, and `mini jurk` has an IJ too. Each such entry needs an exception.
- **Should a setter be able to remove an editor's exception?** Changing the word and changing it back does
  so, as README.md says, and nobody is told.
- **Should a search refuse what it doesn't understand?** `length=4..6&patern=x` ignores the misspelled
  term. `length=5` or `5..5` with a range's `next` as its `after` gets 200 and no entries.
- **Should guesses at the join code be limited?** 3,000 wrong ones took under a second, and each got 403.

## 2027-01-07, second review, at 422bfb2

The code is the same as above, so that review's bugs and questions are still open. I looked elsewhere, and
tried these on the built server:
- rules about ignored digits, symbols and spaces, odd `also` texts, and case in Greek, Turkish and German
- members' names, odd JSON, empty search terms, and adding a member just as they delete their account
- data from five earlier releases, each with 60 drawn alphabets and killed during a rebuild. Spellings,
  searches, reports and retries were the same afterwards, but for the order of twins since the first release
- a data file that's cut short, changed, missing, replaced in use or reached by a link, a disk that takes
  no more, and a second server on the same data
- deleting thousands of the largest entries, the largest rules on 300,000 words, and one member's work
  while another runs twelve slow reads.

I found no fault in upgrades, storage or cleanups.

### Bugs, worst first

**1. A member whose name is an email address can never be added to a bank.**
- Input: join as `bo@example.com`. A bank's owner then POSTs `{"name": "bo@example.com", "role": "setter"}`
  to `/banks/B/people`.
- Right: 200, since "the owner adds a member by name" (NOTES.md). Or else the sign-up refuses that name.
- Seen: joining and logging in get 200, and Bo can make banks, which show him under that name. But adding
  him gets 400, "name: isn't a member's name", and so does adding him by id. No route changes a name, so he
  needs a second account to work with anyone. `dj@home` fails too, while `@sara` works.

**2. An alternative for ignored digits or symbols is used in words that don't have it, and missed in some
that do.**
- Input: the words `Formula 1`, `Route 31`, `Apollo 13` and `Apollo eleven`, and rules that keep digits out
  of the grid but let a number be spelled out:

      {"ignore": ["0..9", " "],
       "alternatives": [{"written": "11", "also": "ELEVEN"}, {"written": "13", "also": "THIRTEEN"}]}

- Right: only `Apollo 13` gains a spelling, APOLLOTHIRTEEN, or else the rules get 400. An alternative
  applies "wherever a word has `written`" (README.md), and nowhere else (rule 12). It's right when digits
  aren't ignored. README.md's other reading is for "ignored marks", and a digit isn't a mark.
- Seen: `pattern=FORMULAELEVEN` finds `Formula 1`, and `ROUTETHIRTEEN` finds `Route 31`. If the alternatives
  are added by a PUT, the report says that `Apollo 13` and `Apollo eleven` became identical.
- Likewise, with `&`, `@` and `+` ignored, and alternatives to AND, AT and PLUS, `R&B` may be RANDB, but
  `pattern=ATHOME` doesn't find `@home`, nor `CPLUSPLUS` `C++`. With 1 to ONE and 2 to TWO, `Century 21` may
  be CENTURYONETWO, but never CENTURYTWOONE.

**3. `not_before` a space looks one square too far, if spaces are ignored.**
- Input: the words `as if` and `so far`, and these rules:

      {"ignore": [" "], "alternatives": [{"written": "S", "also": "Z", "not_before": [" "]}]}

- Right: ZOFAR and no AZIF, or else the rules get 400. The S of `as if` is before a space, and that of
  `so far` isn't. It's right when spaces aren't ignored, and `not_after` a space is right either way.
- Seen: just the reverse. `pattern=AZIF` finds `as if`, and `pattern=ZOFAR` finds nothing. That's how
  README.md says a mark is matched, but nothing tells an editor that a space counts as a mark on the letter
  before it.

**4. A mark in `also` can get a square to itself.**
- Input: `{"ignore": ["\u0302"], "alternatives": [{"written": "\u0302", "also": "\u0304"}]}`, which is to let
  a circumflex be a macron, and the word `Tôkyô`.
- Right: TŌKYŌ in five squares, or else 400, as for a form or a `written` that begins with a mark that
  counts. Lengths never count marks (rule 2).
- Seen: the rules are accepted, `pattern=TŌKYŌ` finds nothing, and the word has `lengths` 5, 6 and 7. Its
  `squares` have a bare macron after the O.

### For the owner to decide
- **What should `?` mean in `crosses` and `anagram`?** It's a plain character there. `crosses=?E?A&at=2`
  finds words with an E, as a setter with a half-filled grid would hope. But if the alphabet ignores `?`, it
  finds those with an A, with no warning, and `anagram=TA?` finds `at`.
- **Should `|` work in `written`, or get 400?** `{"written": "I|J", "also": "Y"}` is accepted, and never
  applies to `bijl`. It does work in `also`.
- **Should README.md say how to back up?** It doesn't mention backups. After a kill, I cut the data file in
  half, and the server started without the later 520 entries and the alphabet, with just a line in its log.
  After a clean stop it refuses such a file.
