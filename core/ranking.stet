// Puts the candidates for some letters in order: at most one leader, and then the phrases.

part proofs/ranking

import ./candidates { Candidate }
import ./phrases { Phrase }
import ./readings { Reading }
import ./sentences
import ./spelling { add_word }
import ./syllables { Splits, skip_apostrophes }
import ./vocabulary { Vocabulary }

// Returns the candidates for the start of what was typed, best first.
pub fn rank(splits: Splits, vocabulary: Vocabulary) -> List<Candidate> {
  // **Apostrophe.**
  claim every candidate in result { candidate.reads(splits.typed, 0) }

  first = skip_apostrophes(splits.typed, 0)
  found = readings.all_at(splits, first, vocabulary)
  var offers = List<Offer>()
  for reading in found {
    invariant every offer in offers { offer.reads(splits.typed, first) }

    for phrase in reading.phrases() { offers.push(Offer { reading, phrase }) }
  }

  offers.sort_with((a, b) => a.comes_before(b))

  var candidates = List<Candidate>(), listed = Set<Text>()
  if leader(splits, offers, vocabulary) is some(candidate) {
    listed.add(candidate.text)
    candidates.push(candidate)
  }

  for offer in offers {
    invariant every candidate in candidates { candidate.reads(splits.typed, first) }

    if listed.add(offer.phrase.text) { candidates.push(offer.candidate()) }
  }

  prove every candidate in candidates { candidate.reads(splits.typed, 0) } by {
    reads_leading_apostrophes(candidate, splits.typed, first)
  }

  candidates
}

// Returns the candidate that goes ahead of the sorted offers, or none if the first of them leads.
fn leader(splits: Splits, offers: [Offer], vocabulary: Vocabulary) -> Candidate? {
  likeliest = try sentences.likeliest(splits, vocabulary)

  // If whole syllables can make a sentence as they are, only a single phrase may change one.
  is_overruled = likeliest.has_guess
    and splits.has_only_whole_syllables
    and not offers.any(offer => offer.looks_like(likeliest.candidate))
  exact = if is_overruled { sentences.likeliest_exact(splits, vocabulary) } else { none }
  sentence = (exact else likeliest).candidate

  // A single word takes its place among the phrases. A longer sentence is only the engine's
  // opinion, so it gives way to a phrase that fits the letters as well.
  if sentence.words.size == 1 or (offers.first() is some(best) and best.outranks(sentence)) {
    return none
  }

  // A phrase that looks the same leads in its place, or choosing it would teach only its words.
  if offers.first_where(offer => offer.looks_like(sentence)) is some(offer) {
    offer.candidate()
  } else {
    sentence
  }
}

// A phrase, with the reading that found it.
data Offer { reading: read Reading, phrase: read Phrase }

fn Offer.candidate(self) -> Candidate { @reading.candidate(@phrase) }

// What covers more letters comes first, then what isn't a guess, then what the user has chosen
// most, and then what's most common.
fn Offer.comes_before(self, other: Offer) -> Bool {
  if @reading.next != other.reading.next { return @reading.next > other.reading.next }
  if @reading.is_guess != other.reading.is_guess { return not @reading.is_guess }
  if @phrase.standing() != other.phrase.standing() {
    return @phrase.standing() > other.phrase.standing()
  }

  @phrase.spelling < other.phrase.spelling
}

// Whether it covers more letters than the sentence, or as many without a guess.
fn Offer.outranks(self, sentence: Candidate) -> Bool {
  @reading.next > sentence.covered or (@reading.next == sentence.covered and not @reading.is_guess)
}

// Whether it has the sentence's text and letters, so that the user can't tell them apart.
fn Offer.looks_like(self, sentence: Candidate) -> Bool {
  @reading.next == sentence.covered and @phrase.text == sentence.text
}
