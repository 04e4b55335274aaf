# Notes

## Rules that must always hold
1. A word comes back exactly as I typed it, whatever an alphabet does to it.
2. Lengths and positions count grid squares in reading order, never bytes, marks or screen columns. The
   owner accepts one limit, in README.md: a mark that begins an `also` gets a square to itself.
3. Two words are offered as crossing only if their shared square matches under that alphabet.
4. A search finds every entry that fits and no other, and each just once, however many of its
   spellings match.
5. A search never uses a half-built index, or one that has missed a change to the bank.
6. After an alphabet changes, its report has every entry that became identical to another or changed
   length.
7. Only a bank's people can see or change it, and only its editor or the bank's owner can change an
   alphabet, or set or delete its exceptions.
8. Nobody becomes a member without the code, and the code is never in a reply, a log or the saved data.
9. An alphabet that isn't outdated spells every word just as a new one with the same rules does, once
   any rebuild is done. A release never rebuilds one by itself.
10. A retry never does a write twice, and never shows a bank to someone who isn't in it.
11. Under an alphabet, an entry with an exception is found by just those spellings, through edits, rebuilds
    and restarts. No other entry or alphabet spells differently for it.
12. An alternative is used wherever the word really has its `written` and its conditions allow, and
    nowhere else.
13. A range of lengths finds whatever a search for any one of its lengths would find, and nothing else.
14. A range's results run from longest to shortest, through all of their pages.
15. Anyone who can log in can be added to a bank by that name.
16. Once rules are withdrawn, the memory that their index took can be used again.

## Other rules that a user would notice
- A name that looks like an email address is just a name. Nothing checks that the address is theirs.
- A sign-up without the right code gets the same 403 whatever else it has, even a name that's taken or a
  body that can't be read. The code has to match exactly, case and spaces included.
- Everyone in a bank may add, change and delete any of its entries, and search under any alphabet.
- A bank is private to its owner and the people they add, as editors or as setters. The owner adds a
  member by name, without asking them, and they may leave. An editor can change only the alphabets that
  they made, and an alphabet stays when its editor goes.
- A key is remembered for a day. After that, the same request is a new write and not a retry.
- A reply of over about 1 MB, such as an alphabet with thousands of long conditions, isn't remembered. Its
  retry gets 409 `already_done`.
- A retry gets its first reply while its sender is in that bank, whatever happens in any other, and even
  if they were out of it in between. Otherwise it gets 404, as it does once the bank is deleted. But a
  retry of leaving a bank, or of deleting it, gets its empty 204 again, and one of making a bank still gets
  its id and the name that was sent.
- The same word may be added twice. Lists, searches and reports are in the order that entries were added,
  though a range goes by length first.
- In a range, an entry comes once, at the length of its longest spelling that matches. Its `matches` has
  the shorter ones too, in their usual order.
- Adding or deleting an entry between a range's pages doesn't disturb the others. One whose word or
  exception changes meanwhile moves to its new length, so it may come again, or not at all.
- A range's ends are plain digits, of any size. Its `after` gets 400 unless it's a range's `next`. But one
  whose ends are the same is just a single length, and is paged as one, even across a change of rules.
- Invisible characters, such as direction marks, joiners, tabs and line endings, never take a square.
  Spaces and hyphens do, unless they're ignored. A word whose every character is ignored is never found.
- An ignored letter takes its marks with it, so ignoring E leaves out É too, and they set off no rule about
  the letter before it. The marks on an Arabic tatweel, or on an ignored digit, symbol or space, go to the
  letter before it. If they're ignored, one rule may use them there, and another with the character itself.
- It makes no difference whether an accent was typed as part of its letter or after it.
- Letters that share a square still do when they carry the same marks. A rule that names the marked
  letter itself comes first.
- A form of several letters matches only as it's listed, with any marks that count. So DŽ isn't DZ.
- Alternatives are an alphabet's rules, and apply to every entry that has no exception. So כל to כול also
  turns כלב into כולב, unless a condition stops it.
- A condition looks at the word as it's written, with all of its marks, whatever other alternatives do to
  it. That's so even where a rule about a mark adds to another rule's `also`. Past either end of the word,
  no text matches. A condition that can never match is accepted.
- A `not_on` text that's only marks matches one square, so it never stops a rule whose place is several.
  One with letters needs just the place's squares, and may go on to name ignored characters after them. A
  place of only ignored characters is stopped only by a `not_on` that matches just those.
- A text that begins with ignored marks, and goes on to other ignored characters, needs a square that has
  those marks, and then those characters. As a `written`, its `also` follows that square's other additions.
- An ignored character that's spelled out inside a square parts it, so with the square CH and & to AND,
  `C&H` is CH or C A N D H. No rule applies to the letters that it parts, and only a condition about ignored
  characters can stop it. With the square IJ, a `written` of `I-J` matches `ski-jas`, but `I-` doesn't.
- A crossing word is read just as it's typed, without its alternatives, since it's already in the grid.
- Two entries are identical when they share any one spelling.
- Alternatives apply to entries, and not to what's typed in a search. They go one way, each place is a
  separate choice, and one's result isn't changed by another. They match whole squares.
- What a rule about a mark adds may also follow another rule's `also`, if the mark is on the last square
  of that rule's `written`, and isn't named in it. Additions to one square go in the order of their rules.
- If alternatives would give a word over 64 spellings, one of over 400 squares, or over 64 ways to add to
  one square, it's found only as it's written. Only what the conditions allow is counted. The report
  always lists such words, with `too_many_spellings`, unless they have an exception.
- An exception's text may be just spaces if those take squares, and a `?` in it is a square like any other.
  If later rules leave all of its texts with no squares, the entry isn't found under that alphabet.
- An exception's texts get 400 when they're sent again, if one has no squares under the latest rules. The
  exception stays as it was.
- During a rebuild, an exception is checked and shown under the new rules, while searches read its texts
  under the old.
- A rule that can't mean what it says gets 400, such as a form of two squares, one with a mark that's
  ignored, one that begins with a mark, or ignoring À..Å. An accented letter inside a range is left out
  only if its plain letter is.
- The report is about the last change of rules alone. It covers the entries that were in the bank when
  that took effect, until they're deleted, their word is changed, or their exception in that alphabet is
  set, changed or deleted. Sending the same rules again keeps it, unless they're outdated.
- A search can't name a square that's `|`, nor a pattern one that's `?`, unless it has another form.
- A page of large entries may have fewer than `limit`. Only a null `next` means that it's the last.
- In the report, an entry has changed length if it gained or lost a possible length, or has another as
  it's written, which is the first of `lengths`. It names the first 20 entries that it became identical
  to, and `has_more_identical` says if there are more.
- New rules replace a rebuild that's under way, and the report then compares them with the rules that
  searches were using. Going back to those keeps their `version`, which no other rules ever get. If
  they're outdated, going back is a change like any other. Rules that replace a rebuild are taken even if
  the memory is full, and get 202 with nothing indexed yet.
- `outdated` is about the release, even if the fix touches none of an alphabet's words. Newer Unicode
  tables count as a fix. It's false as soon as a PUT is accepted, though searches wait for the rebuild.
- Rules whose rebuild has finished keep their index until the next is complete. If there's no room for
  both, delete the alphabet and make it again.
- Outdated rules that would be refused today get 400 when they're sent again, and have to be mended.
- A member owns at most 20 banks. A bank has at most 500,000 entries, 20 alphabets and 100 people.
- A word has at most 200 characters, 100 clues and 50 fields. A clue or a field's value has at most
  1,000 bytes, a field's name 100, and a bank's or an alphabet's name 200.
- An alphabet has at most 200 rules of each kind. A square has at most 20 forms, of 40 bytes each, and
  each side of an alternative at most 120 bytes, as has each text of its conditions.
- An import has at most 500 entries and 4 MiB. One that takes over about a second to spell gets 422, or
  413 if its spellings fill its memory first. It saves nothing, so send it in smaller parts.
- Thousands of long conditions in many of a bank's alphabets can do the same to a single long word. Rules
  are sent in at most 6 MiB.
