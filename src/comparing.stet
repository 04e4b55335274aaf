// What a change of rules did to an entry, or to a pair of them.
import ./alphabet { Spelling }

// One entry's spellings under the old rules and the new. The written spelling is first in each.
pub data Respelling { before: List<Spelling>, after: List<Spelling> }

spec fn share_a_spelling(a: [Spelling], b: [Spelling]) -> Bool {
  any i in 0..a.size {
    any j in 0..b.size { a[i] == b[j] }
  }
}

fn are_identical(a: [Spelling], b: [Spelling]) -> Bool {
  claim result == share_a_spelling(a, b)

  a.any(spelling => b.has(spelling))
}

// Whether two entries can now fill the same squares, and couldn't before.
pub fn became_identical(a: Respelling, b: Respelling) -> Bool {
  claim result == (share_a_spelling(a.after, b.after) and not share_a_spelling(a.before, b.before))

  are_identical(a.after, b.after) and not are_identical(a.before, b.before)
}

// If one entry of a pair is reported, so is the other.
pub proof fn becoming_identical_is_mutual(a: Respelling, b: Respelling) {
  claim became_identical(a, b) == became_identical(b, a)
}

spec fn has_every_length(a: [Spelling], b: [Spelling]) -> Bool {
  every j in 0..b.size {
    any i in 0..a.size { a[i].size == b[j].size }
  }
}

fn fits_every_slot(a: [Spelling], b: [Spelling]) -> Bool {
  claim result == has_every_length(a, b)

  b.all(wanted => a.any(spelling => spelling.size == wanted.size))
}

// Whether the word has another length as it's written, or has gained or lost a length that it could
// have.
pub fn Respelling.changed_length(self) -> Bool {
  claim result
    == not (has_every_length(@before, @after)
      and has_every_length(@after, @before)
      and (@before.size == 0 or @before[0].size == @after[0].size))

  @before.first()?.size != @after.first()?.size
    or not fits_every_slot(@before, @after)
    or not fits_every_slot(@after, @before)
}

// Each length once, beginning with the written spelling's.
pub fn lengths(spellings: [Spelling]) -> List<Int> {
  Set.of(spellings.map(spelling => Int(spelling.size))).keys()
}
