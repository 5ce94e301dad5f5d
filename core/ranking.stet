// Finds the candidates for some letters, and puts them in order.

part proofs/ranking

import ./candidates { Candidate }
import ./phrases { Phrase }
import ./readings { Reading }
import ./spelling { add_word, stands_for }
import ./syllables { Splits, skip_apostrophes }
import ./vocabulary { Vocabulary }

// Returns the candidates for the start of what was typed, best first.
pub fn rank(splits: Splits, vocabulary: Vocabulary) -> List<Candidate> {
  // **Apostrophe.**
  claim every candidate in result { candidate.reads(splits.typed, 0) }

  first = skip_apostrophes(splits.typed, 0)
  found = readings.all_at(splits, first, vocabulary)
  var offers = List<Offer>()
  for reading in found {
    invariant every offer in offers { offer.reads(splits.typed, first) }

    for phrase in reading.phrases() { offers.push(Offer { reading, phrase }) }
  }

  offers.sort_by(offer => offer.order())

  var candidates = List<Candidate>(), listed = Set<Text>()
  if choose_sentence(splits, offers, vocabulary) is some(sentence)
      and sentence.words.size > 1
      and not found.any(reading => outranks(reading, sentence)) {
    listed.add(sentence.text)
    candidates.push(as_phrase(sentence, offers) else sentence)
  }

  for offer in offers {
    invariant every candidate in candidates { candidate.reads(splits.typed, first) }

    if listed.add(offer.phrase.text) { candidates.push(offer.candidate()) }
  }

  prove every candidate in candidates { candidate.reads(splits.typed, 0) } by {
    reads_leading_apostrophes(candidate, splits.typed, first)
  }

  candidates
}

// A sentence is only the engine's opinion, so it gives way to a phrase that covers more, or that
// covers as much without a guess.
fn outranks(reading: Reading, sentence: Candidate) -> Bool {
  reading.next > sentence.covered or (reading.next == sentence.covered and not reading.is_guess)
}

data Offer { reading: read Reading, phrase: read Phrase }

// What covers more letters comes first, then what isn't a guess, then what the user has chosen
// most, and then what's most common.
fn Offer.order(self) -> (Int, Bool, Int, Int, Str) {
  (-@reading.next, @reading.is_guess, -@phrase.times_chosen, -@phrase.weight, @phrase.spelling[..])
}

fn Offer.candidate(self) -> Candidate { @reading.candidate(@phrase) }

// Returns the phrase that has a sentence's text and letters, if there is one. The user can't tell
// them apart, and choosing the sentence would teach its words in place of the phrase.
fn as_phrase(sentence: Candidate, offers: [Offer]) -> Candidate? {
  offers
    .first_where(
      offer => offer.reading.next == sentence.covered and offer.phrase.text == sentence.text
    )
    .map(offer => offer.candidate())
}

// A sentence's words start within this many letters, and the rest of a longer line is offered once
// that sentence is selected. Otherwise each repeat of a stuck key would search more than the last.
const sentence_horizon = 64

// The search goes on for this many more letters, and the words that start there are left out. Its
// last word is whichever reaches furthest, however unlikely, so that one mustn't be offered.
const lookahead = 16

// How likely a guess is, beside the same phrase typed in full.
const guess_likelihood = 0.02

// The last word of the likeliest sentence that ends at some position.
data Step {
  start: Size,
  word: Candidate,
  log_likelihood: F64,
  // Whether this word or an earlier one is a guess.
  has_guess: Bool,
}

// `has_guess` covers the words in the lookahead too, since the others were chosen to suit them.
data Sentence { candidate: Candidate, has_guess: Bool }

// Returns the likeliest sentence, which may be a single word. But if whole syllables were typed and
// can make a sentence as they are, only a single phrase may change one of them.
fn choose_sentence(splits: Splits, offers: [Offer], vocabulary: Vocabulary) -> Candidate? {
  likeliest = try best_sentence(splits, vocabulary, may_guess: true)
  if likeliest.has_guess
      and splits.is_whole
      and as_phrase(likeliest.candidate, offers) is none
      and best_sentence(splits, vocabulary, may_guess: false) is some(exact) {
    return exact.candidate
  }

  likeliest.candidate
}

// Returns the likeliest row of words among those that reach furthest. If it may not guess, that has
// to get through all the letters that are searched.
fn best_sentence(splits: Splits, vocabulary: Vocabulary, may_guess: Bool) -> Sentence? {
  claim if result is some(sentence) {
    sentence.candidate.reads(splits.typed, skip_apostrophes(splits.typed, 0))
  }

  first = skip_apostrophes(splits.typed, 0)
  horizon = first + sentence_horizon
  search_end = min(horizon + lookahead, splits.typed.size)
  var best = Map<Int, Step>()
  for start in first..search_end {
    invariant leads_back(best, splits.typed, first, splits.typed.size)

    so_far = if start == first { 0.0 } else { best.get(start)?.log_likelihood else continue }
    follows_a_guess = best.get(start)?.has_guess else false
    for reading in readings.along_splits(splits, start, vocabulary) {
      invariant leads_back(best, splits.typed, first, splits.typed.size)
      invariant start == first or best.has(start)

      if reading.is_guess and not may_guess { continue }
      phrase = reading.phrases().max_by(phrase => phrase.standing())
        else panic("a reading that was found spells a phrase")

      offer = Offer { reading, phrase }
      log_likelihood = so_far + whole_log(offer.likelihood(vocabulary))
      if best.get(reading.next) is some(rival) and rival.log_likelihood >= log_likelihood {
        continue
      }

      has_guess = follows_a_guess or reading.is_guess
      best[reading.next] = Step { start, word: offer.candidate(), log_likelihood, has_guess }
    }
  }

  var at = try best.keys().max()
  if at < search_end and not may_guess { return none }
  has_guess = (try best.get(at)).has_guess
  while best.get(at) is some(step) and step.start >= horizon {
    decreases at
    invariant best.has(at)

    at = step.start
  }

  var words = List<Candidate>()
  spec end = at
  while best.swap_remove(at) is some(step) {
    decreases best.size
    invariant leads_back(best, splits.typed, first, at) and (at == first or best.has(at))
    invariant 0 <= at <= end <= splits.typed.size and row_stands_for(words, splits.typed[at..end])
    invariant end == (words.last()?.covered else at) and (words.is_empty() or at < end)

    proof row_reads_one_more_word(step.word, words, splits.typed, step.start, end)
    at = step.start
    words.insert(0, step.word)
  }

  covered = (try words.last()).covered
  prove at == first
  proof texts_join(words)
  candidate = Candidate {
    text: words.map(word => word.text).join(""),
    words: words.flat_map(word => word.words),
    ends: words.flat_map(word => word.ends),
    covered,
  }

  Sentence { candidate, has_guess }
}

// The logarithm in millionths. Whole numbers add up exactly, so a tie stays one in any order.
fn whole_log(likelihood: F64) -> F64 { (likelihood.ln() * 1e6).round() }

fn Offer.likelihood(self, vocabulary: Vocabulary) -> F64 {
  as_typed = vocabulary.likelihood(@phrase)
  if @reading.is_guess { as_typed * guess_likelihood } else { as_typed }
}
