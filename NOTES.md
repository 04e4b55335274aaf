# Notes

These are the rules that must always hold, and the others that neither SPEC.md nor README.md gives. There are
no open questions about the spec.

## Rules that must always hold
1. A word comes back exactly as I typed it, whatever an alphabet does to it.
2. Lengths and positions count grid squares in reading order, never bytes, marks or screen columns. The
   owner accepts one limit, in README.md: a mark that begins an `also` gets a square to itself.
3. Two words are offered as crossing only if their shared square matches under that alphabet.
4. A search finds every entry that fits and no other, and each just once, however many of its
   spellings match.
5. A search never uses a half-built index, or one that has missed a change to the bank.
6. After an alphabet changes, its report has every entry that became identical to another or changed
   length.
7. Only a bank's people can see or change it, and only its editor or the bank's owner can change an
   alphabet, or set or delete its exceptions.
8. Nobody becomes a member without the code, and the code is never in a reply, a log or the saved data.
9. An alphabet that isn't outdated spells every word just as a new one with the same rules does, once
   any rebuild is done. A release never rebuilds one by itself.
10. A retry never does a write twice, and never shows a bank to someone who isn't in it.
11. Under an alphabet, an entry with an exception is found by just those spellings, through edits, rebuilds
    and restarts. No other entry or alphabet spells differently for it.
12. An alternative is used wherever the word really has its `written` and its conditions allow, and
    nowhere else.
13. A range of lengths finds whatever a search for any one of its lengths would find, and nothing else.
14. A range's results run from longest to shortest, through all of their pages.
15. Anyone who can log in can be added to a bank by that name.
16. Once rules are withdrawn, the memory that their index took can be used again.

## Other rules that a user would notice

### Members and banks
- A name that looks like an email address is just a name. Nothing checks that the address is theirs.
- The join code has to match exactly, case and spaces included. A sign-up without it gets the same 403
  whatever else it has, even a name that's taken or a body that can't be read.
- The owner adds a member without asking them. An alphabet and its exceptions stay when its editor goes.
- A retry gets its first reply while its sender is in that bank, whatever happens in any other, and even
  if they were out of it in between. A deleted bank has nobody in it. But a retry of leaving a bank, or of
  deleting it, gets its empty 204 again, and one of making a bank still gets its id and the name that was sent.
- A key is forgotten after its day, and the same request is then a new write. A reply of over about 1 MB,
  such as an alphabet with thousands of long conditions, isn't remembered, so its retry gets 409 `already_done`.

### Squares
- Invisible characters, such as direction marks, joiners, tabs and line endings, never take a square.
  Spaces and hyphens do, unless they're ignored.
- An ignored letter takes its marks with it, so ignoring E leaves out É too, and they set off no rule about
  the letter before it. The marks on an Arabic tatweel, or on an ignored digit, symbol or space, go to the
  letter before it. If they're ignored, one rule may use them there, and another with the character itself.
- It makes no difference whether an accent was typed as part of its letter or after it. Letters that share
  a square still do when they carry the same marks, but a rule that names the marked letter itself comes first.
- A rule that can't mean what it says gets 400, such as a form of two squares, one with a mark that's
  ignored, one that begins with a mark, or ignoring À..Å. That goes for outdated rules that are sent again.
  An accented letter inside a range is left out only if its plain letter is.

### Alternatives
- Alternatives apply to entries, and not to what's typed in a search, even a crossing word. They go one way,
  they match whole squares, and one's result isn't changed by another.
- What a rule about a mark adds may also follow another rule's `also`, if the mark is on the last square
  of that rule's `written`, and isn't named in it. Its conditions still look at the word as it was typed.
  Additions to one square go in the order of their rules.
- A text that begins with ignored marks, and goes on to other ignored characters, needs a square that has
  those marks, and then those characters. As a `written`, its `also` follows that square's other additions.
- An ignored character that's spelled out inside a square parts it, so with the square CH and & to AND,
  `C&H` is CH or C A N D H. No rule applies to the letters that it parts, and only a condition about ignored
  characters can stop it. With the square IJ, a `written` of `I-J` matches `ski-jas`, but `I-` doesn't.
- A condition that can never match is accepted, and none matches past either end of the word. A `not_on`
  text with letters may go on to name ignored characters after the place's squares. A place of only ignored
  characters is stopped only by a `not_on` that matches just those.
- If alternatives would give a word over 64 spellings, one of over 400 squares, or over 64 ways to add to
  one square, it's found only as it was typed. Only what the conditions allow is counted. The report
  always lists such words, with `too_many_spellings`, unless they have an exception.

### Exceptions
- An exception's text may be just spaces if those take squares, and a `?` in it is a square like any other.
- An exception is checked and shown under the latest rules, though during a rebuild searches read its texts
  under the old. If those leave one of its texts with no squares, sending it again gets 400 and changes
  nothing. If they leave all of them with none, the entry isn't found under that alphabet.

### Searches and lists
- The same word may be added twice. Lists, reports and searches other than ranges are in the order that
  entries were added. A page of large entries may have fewer than `limit`, so only a null `next` ends them.
- A search can't name a square that's `|`, nor a pattern one that's `?`, unless it has another form.
- A range's ends are plain digits, of any size, and its `after` gets 400 unless it's a range's `next`. An
  entry's `matches` are in their usual order, and not the longest first. A range whose ends are the same is
  just a single length, and is paged as one, even across a change of rules.
- Adding or deleting an entry between a range's pages doesn't disturb the others. One whose word or
  exception changes meanwhile moves to its new length, so it may come again, or not at all.

### Changing rules
- The report covers the entries that were in the bank when the last change took effect, until they're
  deleted, their word is changed, or their exception in that alphabet is set, changed or deleted. Sending
  the same rules again keeps it, unless they're outdated.
- In the report, the first of `lengths` is the word's as it was typed. An entry names the first 20 that it
  became identical to, and `has_more_identical` says if there are more.
- New rules replace a rebuild that's under way, and the report then compares them with the rules that
  searches were using. Going back to those keeps their `version`, which no other rules ever get. If
  they're outdated, going back is a change like any other.
- Rules that replace a rebuild are taken even if the memory is full, and get 202 with nothing indexed yet.
  But rules whose rebuild has finished keep their index until the next is complete. If there's no room for
  both, delete the alphabet and make it again.
- `outdated` is about the release, even if the fix touches none of an alphabet's words. Newer Unicode
  tables count as a fix. It's false as soon as a PUT is accepted, though searches wait for the rebuild.

### Sizes
- A member owns at most 20 banks. A bank has at most 500,000 entries, 20 alphabets and 100 people.
- A word has at most 200 characters, 100 clues and 50 fields. A clue or a field's value has at most
  1,000 bytes, a field's name 100, and a bank's or an alphabet's name 200.
- An alphabet has at most 200 rules of each kind, and is sent in at most 6 MiB. A square has at most 20
  forms, of 40 bytes each, and each side of an alternative at most 120 bytes, as has each text of its
  conditions.
- An import has at most 500 entries and 4 MiB. One that takes over about a second to spell gets 422, or
  413 if its spellings fill its memory first. It saves nothing, so send it in smaller parts. Thousands of
  long conditions in many of a bank's alphabets can do the same to a single long word.
