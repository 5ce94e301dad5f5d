// Finds the candidates for some letters, and puts them in order.

part proofs/ranking

import ./candidates { Candidate }
import ./phrases { Phrase }
import ./readings { Reading }
import ./sentences
import ./spelling { add_word }
import ./syllables { Splits, skip_apostrophes }
import ./vocabulary { Vocabulary }

// Returns the candidates for the start of what was typed, best first.
pub fn rank(splits: Splits, vocabulary: Vocabulary) -> List<Candidate> {
  // **Apostrophe.**
  claim every candidate in result { candidate.reads(splits.typed, 0) }

  first = skip_apostrophes(splits.typed, 0)
  found = readings.all_at(splits, first, vocabulary)
  var offers = List<Offer>()
  for reading in found {
    invariant every offer in offers { offer.reads(splits.typed, first) }

    for phrase in reading.phrases() { offers.push(Offer { reading, phrase }) }
  }

  offers.sort_by(offer => offer.order())

  var candidates = List<Candidate>(), listed = Set<Text>()
  if choose_sentence(splits, offers, vocabulary) is some(sentence)
      and sentence.words.size > 1
      and not found.any(reading => outranks(reading, sentence)) {
    listed.add(sentence.text)
    candidates.push(as_phrase(sentence, offers) else sentence)
  }

  for offer in offers {
    invariant every candidate in candidates { candidate.reads(splits.typed, first) }

    if listed.add(offer.phrase.text) { candidates.push(offer.candidate()) }
  }

  prove every candidate in candidates { candidate.reads(splits.typed, 0) } by {
    reads_leading_apostrophes(candidate, splits.typed, first)
  }

  candidates
}

// A sentence is only the engine's opinion, so it gives way to a phrase that covers more, or that
// covers as much without a guess.
fn outranks(reading: Reading, sentence: Candidate) -> Bool {
  reading.next > sentence.covered or (reading.next == sentence.covered and not reading.is_guess)
}

data Offer { reading: read Reading, phrase: read Phrase }

// What covers more letters comes first, then what isn't a guess, then what the user has chosen
// most, and then what's most common.
fn Offer.order(self) -> (Int, Bool, Int, Int, Str) {
  (-@reading.next, @reading.is_guess, -@phrase.times_chosen, -@phrase.weight, @phrase.spelling[..])
}

fn Offer.candidate(self) -> Candidate { @reading.candidate(@phrase) }

// Returns the phrase that has a sentence's text and letters, if there is one. The user can't tell
// them apart, and choosing the sentence would teach its words in place of the phrase.
fn as_phrase(sentence: Candidate, offers: [Offer]) -> Candidate? {
  offers
    .first_where(
      offer => offer.reading.next == sentence.covered and offer.phrase.text == sentence.text
    )
    .map(offer => offer.candidate())
}

// Returns the likeliest sentence, which may be a single word. But if whole syllables were typed and
// can make a sentence as they are, only a single phrase may change one of them.
fn choose_sentence(splits: Splits, offers: [Offer], vocabulary: Vocabulary) -> Candidate? {
  likeliest = try sentences.likeliest(splits, vocabulary)
  if likeliest.has_guess
      and splits.is_whole
      and as_phrase(likeliest.candidate, offers) is none
      and sentences.likeliest_exact(splits, vocabulary) is some(exact) {
    return exact.candidate
  }

  likeliest.candidate
}
