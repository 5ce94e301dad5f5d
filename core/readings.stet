// Finds the ways in which some letters can be read as the start of a known phrase.

import ./candidates { Candidate }
import ./lexicon { Branch }
import ./phrases { Phrase }
import ./spelling { spells }
import ./syllables { Piece, Splits, is_unbroken, whole_pieces_at }
import ./umlauts { respelled_completion }
import ./vocabulary { Vocabulary }

// One way to read some of the letters, and the phrases that begin that way.
pub data Reading {
  branch: Branch,
  is_learned: Bool,
  // Where the letters that it hasn't read begin.
  next: Size,
  // Where each of its syllables ends in what was typed.
  ends: List<Size> = [],
  // Whether a whole syllable was read as the start of a longer one.
  is_guess: Bool = false,
}

// Whether the letters from `start` up to `next` spell the syllables that it has so far.
spec fn Reading.reads(self, typed: [Ascii], start: Int) -> Bool {
  0 <= start <= @next <= typed.size and spells(typed[start..@next], @branch.prefix)
}

// Whether it has read some letters from `start`, and they spell at least one phrase.
pub spec fn Reading.is_found_at(self, typed: [Ascii], start: Int) -> Bool {
  @reads(typed, start) and start < @next and not @phrases().is_empty()
}

// Returns the phrases that have just the syllables that were read.
pub fn Reading.phrases(self) -> [Phrase] { @branch.finished() }

// Returns one of its phrases as a candidate.
pub fn Reading.candidate(self, phrase: Phrase) -> Candidate {
  Candidate { text: phrase.text, words: [phrase], ends: @ends, covered: @next }
}

// Readings with the same place have the same phrases, and can go on in the same ways.
data Place { prefix: List<u8>, is_learned: Bool, next: Size, is_guess: Bool }

fn Reading.place(self) -> Place {
  Place { prefix: @branch.prefix, is_learned: @is_learned, next: @next, is_guess: @is_guess }
}

// Returns the readings from `start` that follow the best splits, and those that take all the rest
// of the letters exactly. The best splits can miss one of those, as ji'er'men does jie'r'men.
pub fn all_at(splits: Splits, start: Size, vocabulary: Vocabulary) -> List<Reading> {
  require start <= splits.typed.size
  claim every reading in result { reading.is_found_at(splits.typed, start) }

  // One that both searches find is kept once, or all of its homophones would be sorted twice.
  split = along_splits(splits, start, vocabulary)
  missed = in_full(splits.typed, start, vocabulary)
    .filter(reading => not split.any(known => known.place() == reading.place()))
  split + missed
}

// Returns each reading of the letters from `start` that follows the best splits to a phrase.
pub fn along_splits(splits: Splits, start: Size, vocabulary: Vocabulary) -> List<Reading> {
  require start <= splits.typed.size
  claim every reading in result { reading.is_found_at(splits.typed, start) }

  // Two splits can reach the same branch at the same letter. Following both could take
  // exponential time.
  var pending = roots(start, vocabulary), found = List<Reading>(), seen = Set<Place>()
  while pending.pop() is some(reading) {
    invariant every waiting in pending { waiting.reads(splits.typed, start) }
    invariant every done in found { done.is_found_at(splits.typed, start) }

    if not seen.put(reading.place()) { continue }
    if splits.pieces.get(reading.next) is some(pieces) {
      for piece in pieces {
        for branch in follow(reading.branch, piece) {
          proof reads_one_more_piece(reading, splits.typed, start, piece, branch)
          pending.push(reading.extended(piece, branch))
        }
      }
    }

    if reading.next > start and not reading.phrases().is_empty() { found.push(reading) }
  }

  found
}

// Returns each reading of a phrase whose pinyin is exactly the letters from `start` on.
fn in_full(typed: [Ascii], start: Size, vocabulary: Vocabulary) -> List<Reading> {
  require start <= typed.size
  claim every reading in result { reading.is_found_at(typed, start) }

  // Whole syllables reach each branch in only one way, so no place is visited twice.
  var pending = roots(start, vocabulary), found = List<Reading>()
  while pending.pop() is some(reading) {
    invariant every waiting in pending { waiting.reads(typed, start) }

    for piece in whole_pieces_at(typed, reading.next) {
      for branch in follow(reading.branch, piece) { pending.push(reading.extended(piece, branch)) }
    }

    if start < typed.size and reading.next == typed.size and not reading.phrases().is_empty() {
      found.push(reading)
    }
  }

  found
}

// A search takes the last one first. That's the dictionary's, so that a learned count of 0 never
// wins a tie with it.
fn roots(start: Size, vocabulary: Vocabulary) -> List<Reading> {
  [
    Reading { branch: vocabulary.learned.root(), is_learned: true, next: start },
    Reading { branch: vocabulary.dictionary.root(), is_learned: false, next: start },
  ]
}

fn follow(branch: Branch, piece: Piece) -> List<Branch> {
  from branch
  claim every child in result {
    piece.fit is not :stray and (piece.letters.has(' ') or child.is_child_of(branch, piece.letters))
  }

  match piece.fit {
    :whole => if branch.child(piece.letters) is some(child) { [child] } else { [] }
    :whole_or_longer | :shortened => {
      var children = branch.children(piece.letters)
      if respelled_completion(piece.letters) is some(syllable)
          and branch.child(syllable) is some(child) {
        children.push(child)
      }

      children
    }
    :stray => []
  }
}

fn Reading.extended(self, piece: Piece, branch: Branch) -> Reading {
  from branch

  is_longer = branch.prefix.size - @branch.prefix.size > piece.letters.size + 1
  Reading {
    branch,
    is_learned: @is_learned,
    next: piece.next,
    ends: @ends + [piece.end],
    is_guess: @is_guess or (piece.fit is :whole_or_longer and is_longer),
  }
}

proof fn reads_one_more_piece(
  reading: Reading,
  typed: [Ascii],
  start: Int,
  piece: Piece,
  child: Branch,
) {
  require reading.reads(typed, start), is_unbroken(typed, reading.next, piece)
  require child.is_child_of(reading.branch, piece.letters)
  claim spells(typed[start..piece.next], child.prefix)
}
