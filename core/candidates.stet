// What the user is offered for some letters: a phrase, or a sentence of several.

import ./phrases { Phrase }
import ./spelling { add_word, stands_for }

pub data Candidate {
  text: Text,
  // The phrases that it's made of.
  words: List<Phrase>,
  // Where each of its syllables ends in what was typed.
  ends: List<Size>,
  // How much of what was typed it stands for, with any apostrophes after its last syllable.
  covered: Size,
}

// Whether it's spelled by exactly what was typed from `start` up to `covered`.
pub spec fn Candidate.reads(self, typed: [Ascii], start: Int) -> Bool {
  0 <= start < @covered <= typed.size and stands_for(@text, @words, typed[start..@covered])
}

// Puts the candidate for the letters just before this one's in front of it.
pub fn Candidate.prepend(edit self, earlier: Candidate) {
  @text.insert(0, earlier.text)
  @words = earlier.words + @words
  @ends = earlier.ends + @ends
}

// Two candidates in a row are spelled by their letters in a row.
pub proof fn reads_in_a_row(earlier: Candidate, later: Candidate, typed: [Ascii], start: Int) {
  require earlier.reads(typed, start), later.reads(typed, earlier.covered)
  claim stands_for(
    earlier.text.bytes + later.text.bytes,
    earlier.words + later.words,
    typed[start..later.covered],
  )

  add_word(
    typed[start..earlier.covered],
    earlier.words.flat_map(word => word.spelling.bytes),
    typed[earlier.covered..later.covered],
    later.words.flat_map(word => word.spelling.bytes),
  )
}
