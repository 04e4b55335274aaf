# Notes

## Open questions about the spec
- **Who shares a word bank?** The spec doesn't say. Here a bank is private to its owner and the
  people they add, as editors or as setters. An editor can change only the alphabets that they made,
  so one paper can't change another's house style.
- **Are alternative spellings rules or exceptions?** Here they're an alphabet's rules, which apply
  to every word. An exception for one word is a rule that spells out that word.
- **When are two entries identical, if each has several spellings?** Here, when they share any one.
- **Does a crossing word bring its alternative spellings?** Here it doesn't. It's already in the
  grid, so it's read just as it's typed.

## Rules that must always hold
1. A word comes back exactly as I typed it, whatever an alphabet does to it.
2. Lengths and positions count grid squares in reading order, never bytes, marks or screen columns.
3. Two words are offered as crossing only if their shared square matches under that alphabet.
4. A search finds every entry that fits and no other, and each just once, however many of its
   spellings match.
5. A search never uses a half-built index, or one that has missed a change to the bank.
6. After an alphabet changes, its report has every entry that became identical to another or changed
   length.
7. Only a bank's people can see or change it, and only its editor or the bank's owner can change an
   alphabet.
