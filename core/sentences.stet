// Searches for the likeliest row of words that some letters can stand for.

import ./candidates { Candidate, reads_in_a_row }
import ./readings
import ./syllables { Splits, skip_apostrophes }
import ./vocabulary { Vocabulary }

// A sentence's words start within this many letters, and the rest of a longer line is offered once
// that sentence is selected. Otherwise each repeat of a stuck key would search more than the last.
const horizon = 64

// The search goes on for this many more letters, and the words that start there are left out. Its
// last word is whichever reaches furthest, however unlikely, so that one mustn't be offered.
const lookahead = 16

// How likely a guess is, beside the same phrase typed in full.
const guess_likelihood = 0.02

// A sentence may be a single word. `has_guess` covers the words in the lookahead too, since the
// others were chosen to suit them.
pub data Sentence { candidate: Candidate, has_guess: Bool }

// Returns the likeliest sentence among those that reach furthest.
pub fn likeliest(splits: Splits, vocabulary: Vocabulary) -> Sentence? {
  claim if result is some(sentence) {
    sentence.candidate.reads(splits.typed, skip_apostrophes(splits.typed, 0))
  }

  Search.run(splits, vocabulary, may_guess: true).sentence()
}

// Returns the likeliest sentence with no guess, if one gets through all the letters that are
// searched.
pub fn likeliest_exact(splits: Splits, vocabulary: Vocabulary) -> Sentence? {
  claim if result is some(sentence) {
    sentence.candidate.reads(splits.typed, skip_apostrophes(splits.typed, 0))
  }

  search = Search.run(splits, vocabulary, may_guess: false)
  if (try search.furthest()) < search.end { none } else { search.sentence() }
}

// The likeliest row of words to each position that one reaches. Words were tried at the positions
// from `first` up to `end`.
type Search { typed: [Ascii], first: Size, end: Size, best: Map<Int, Step> }
  claim leads_back(@best, @typed, @first)

// The last word of a row. The word before it is the one that ends at `start`.
data Step {
  start: Size,
  word: Candidate,
  log_likelihood: F64,
  // Whether this word or an earlier one is a guess.
  has_guess: Bool,
}

// Each step reads its own letters, and starts at `first` or at another's end.
spec fn leads_back(best: Map<Int, Step>, typed: [Ascii], first: Int) -> Bool {
  every end, step in best {
    step.word.covered == end
      and step.word.reads(typed, step.start)
      and first <= step.start
      and (step.start == first or best.has(step.start))
  }
}

fn Search.run(splits: Splits, vocabulary: Vocabulary, may_guess: Bool) -> Search {
  claim result.typed == splits.typed and result.first == skip_apostrophes(splits.typed, 0)

  first = skip_apostrophes(splits.typed, 0)
  end = min(first + horizon + lookahead, splits.typed.size)
  var best = Map<Int, Step>()
  for start in first..end {
    invariant leads_back(best, splits.typed, first)

    so_far = if start == first { 0.0 } else { best.get(start)?.log_likelihood else continue }
    follows_a_guess = best.get(start)?.has_guess else false
    for reading in readings.along_splits(splits, start, vocabulary) {
      invariant leads_back(best, splits.typed, first)
      invariant start == first or best.has(start)

      if reading.is_guess and not may_guess { continue }
      phrase = reading.phrases().max_by(phrase => phrase.standing())
        else panic("a reading that was found spells a phrase")

      log_likelihood = so_far + log_of(vocabulary.likelihood(phrase), reading.is_guess)
      if best.get(reading.next) is some(rival) and rival.log_likelihood >= log_likelihood {
        continue
      }

      has_guess = follows_a_guess or reading.is_guess
      best[reading.next] = Step {
        start,
        word: reading.candidate(phrase),
        log_likelihood,
        has_guess,
      }
    }
  }

  Search { typed: splits.typed, first, end, best }
}

// The logarithm in millionths. Whole numbers add up exactly, so a tie stays one in any order.
fn log_of(as_typed: F64, is_guess: Bool) -> F64 {
  likelihood = if is_guess { as_typed * guess_likelihood } else { as_typed }
  (likelihood.ln() * 1e6).round()
}

fn Search.furthest(self) -> Int? { @best.keys().max() }

// Returns the row that reaches furthest, without its words in the lookahead.
fn Search.sentence(self) -> Sentence? {
  claim if result is some(sentence) { sentence.candidate.reads(@typed, @first) }

  furthest = try @furthest()
  has_guess = (try @best.get(furthest)).has_guess
  Sentence { candidate: try @row_to(@cut_back(furthest)), has_guess }
}

// Returns where the row to `end` stops, once the words that start beyond the horizon are left out.
fn Search.cut_back(self, end: Int) -> Int {
  var at = end
  while @best.get(at) is some(step) and step.start >= @first + horizon {
    decreases at

    at = step.start
  }

  at
}

// Joins the words of the row that ends at a position, if one does.
fn Search.row_to(self, end: Int) -> Candidate? {
  claim if result is some(row) { row.reads(@typed, @first) }

  last = try @best.get(end)
  var row = copy last.word, start = last.start
  while @best.get(start) is some(step) {
    decreases start
    invariant row.reads(@typed, start) and (start == @first or @best.has(start))

    proof reads_in_a_row(step.word, row, @typed, step.start)
    row.prepend(step.word)
    start = step.start
  }

  row
}
