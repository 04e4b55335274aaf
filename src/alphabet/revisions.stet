// Says which release's spelling an alphabet has, and keeps the old ways of spelling. A saved
// alphabet has to go on spelling as its index does until its rules are sent again, and a new one
// never uses anything here that's called old.
//
// - Revision 0 left an ignored letter's marks behind, on the letter before it.
// - Revision 1 dropped them. But like 0, it had no signs, and took whatever was ignored for a mark.
// - Revision 2 is today's.
//
// Their other differences need no code, since they're in what was saved. An old alphabet may have
// no `stems`, may not ignore control characters, and has no forms or signs in its rules' texts.
part of alphabet

// Raise this in any release that spells a word differently, so that saved alphabets are outdated.
// Then keep the old way in this file, for the alphabets of earlier revisions.
const spelling_revision = 2

fn Alphabet.of_this_revision(ignores_case: Bool, ignored: List<CharRange>) -> Alphabet {
  Alphabet {
    ignores_case,
    ignored,
    is_past_revision_0: true,
    revision: spelling_revision,
    unicode_version: unicode.version,
  }
}

// Revisions 0 and 1 were first told apart by a flag, and `revision` came later.
fn Alphabet.saved_revision(self) -> Int {
  if @is_past_revision_0 { @revision } else { 0 }
}

// Whether it was made by a release that spelled differently from this one.
pub fn Alphabet.is_outdated(self) -> Bool {
  @saved_revision() != spelling_revision or @unicode_version != unicode.version
}

fn Alphabet.sifts_the_old_way(self) -> Bool { @saved_revision() <= 1 }

// `sift`, as revisions 0 and 1 did it.
fn Alphabet.old_sift(self, text: Str) -> Sifted {
  var sifted = Sifted {}, is_in_ignored_letter = false
  for c in visible_chars(text) {
    if @ignores(c) {
      sifted.set_aside(@cased(c), :mark)
      if @saved_revision() == 1 and has_own_marks(c) { is_in_ignored_letter = true }
    } else if not (is_in_ignored_letter and is_mark(c)) {
      sifted.kept.push_char(@cased(c))
      is_in_ignored_letter = false
    }
  }

  sifted
}

// Before there were `additions`, a rule about marks was saved as an alternative. It replaces a
// square that has those marks with that square and its `also`.
fn Alternative.add_old_choices(
  self,
  marks: [Char],
  word: LinedWord,
  edit choices: List<List<Choice>>,
) {
  from self

  for at, square in word.outline.squares {
    if marks.all(mark => word.meets(at, :mark(mark))) {
      choices[square.start].push(Choice {
        end: square.end,
        kept: [word.cells[at].square],
        also: @squares,
      })
    }
  }
}
