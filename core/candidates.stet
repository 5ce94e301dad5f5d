// What the user is offered for some letters: a phrase, or a sentence of several.

import ./phrases { Phrase }
import ./spelling { stands_for }

pub data Candidate {
  text: Text,
  // The phrases that it's made of.
  words: List<Phrase>,
  // Where each of its syllables ends in what was typed.
  ends: List<Size>,
  // How much of what was typed it stands for, with any apostrophes after its last syllable.
  covered: Size,
}

// Whether it's spelled by exactly what was typed from `start` up to `covered`.
pub spec fn Candidate.reads(self, typed: [Ascii], start: Int) -> Bool {
  0 <= start < @covered <= typed.size and stands_for(@text, @words, typed[start..@covered])
}
