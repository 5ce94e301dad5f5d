// Splits a run of letters into syllables. Where several splits are equally good, as with fang'an
// and fan'gan, all of them are kept, and the ranking of phrases decides.

import ./phrases { Phrase, max_syllable_size }
import ./spelling { with_v }
import ./umlauts { respelled_completion, standard_form }

// The syllables that a dictionary uses, with every prefix of each.
pub type Syllabary { prefixes: Map<Text, Prefix> }
  claim every start, _ in @prefixes { not start.has(' ') }

// Whether a prefix is a syllable itself, as "ha" is and "zho" isn't.
type Prefix = syllable | unfinished

pub fn Syllabary.new(dictionary: [Phrase]) -> Syllabary {
  var syllables = Set<Text>(), prefixes = Map<Text, Prefix>()
  for phrase in dictionary {
    invariant every known in syllables { not known.has(' ') }

    for syllable in phrase.spelling.words() { syllables.add(syllable) }
  }

  for syllable in syllables {
    invariant every known, _ in prefixes { not known.has(' ') }

    for size in 1..=syllable.size {
      start = syllable.first_bytes(size)
      prefixes[start] = if syllables.has(start) { :syllable } else { :unfinished }
    }
  }

  Syllabary { prefixes }
}

// Which syllables some letters may stand for.
pub type Fit =
  // Just the one that they spell.
  | whole
  // The one that they spell or, as a guess, a longer one, like "ha" on the way to "hao".
  | whole_or_longer
  // Any that they begin, like "h" or "zhon".
  | shortened
  // None.
  | stray

// Some letters that are read as one syllable.
pub data Piece {
  letters: Text,
  fit: Fit,
  end: Size,
  // Where the next piece starts, which is after any apostrophes.
  next: Size,
} where 1 <= letters.size <= max_syllable_size

// The best splits of what was typed, as the pieces that start at each position, shortest first.
pub type Splits {
  pub readonly typed: List<Ascii>,
  pub readonly pieces: List<List<Piece>>,
  pub readonly has_only_whole_syllables: Bool,
}
  claim @pieces.size == @typed.size
  // Any letters can be split, however badly they're spelled.
  claim every start, options in @pieces { options.is_empty() == (@typed[start] == '\'') }
  // **Apostrophe.** No split has a syllable that reaches across one.
  claim every start, options in @pieces {
    every piece in options { is_unbroken(@typed, start, piece) }
  }

// The piece covers only letters, and just the apostrophes after it are skipped. Those are the
// letters that are looked up, and they can't match more than one syllable of a spelling.
pub spec fn is_unbroken(typed: [Ascii], start: Int, piece: Piece) -> Bool {
  0 <= start < piece.end <= piece.next <= typed.size
    and (every at in start..piece.end { typed[at] != '\'' })
    and (every at in piece.end..piece.next { typed[at] == '\'' })
    and typed.get(piece.next) != '\''
    and piece.letters.bytes == with_v(typed[start..piece.end])
    and (piece.fit is :stray or not piece.letters.has(' '))
}

pub fn Syllabary.split(self, typed: [Ascii]) -> Splits {
  claim result.typed == typed

  var pieces = List.filled(typed.size, List<Piece>())

  // For each position, the flaws in the best split of everything from there on.
  var flaws = List.filled(typed.size + 1, 0)
  for start in reverse 0..typed.size {
    invariant every count in flaws { 0 <= count <= max_syllable_size * (typed.size - start) }

    if typed[start] == '\'' { continue }
    options = pieces_at(typed, start, (letters, following) => @fit(letters, following))
    fewest = options.map(piece => piece.flaws() + flaws[piece.next]).min()
      else panic("a letter always starts a piece")

    pieces[start] = options.filter(piece => piece.flaws() + flaws[piece.next] == fewest)
    flaws[start] = fewest
  }

  Splits { typed, pieces, has_only_whole_syllables: flaws[skip_apostrophes(typed, 0)] == 0 }
}

// Returns each run of letters from `start` as a whole syllable, however bad a split that would
// make.
pub fn whole_pieces_at(typed: [Ascii], start: Size) -> List<Piece> {
  claim every piece in result { is_unbroken(typed, start, piece) }

  pieces_at(typed, start, (letters, _) => if is_lowercase(letters) { :whole } else { :stray })
}

// Returns the pieces that begin at `start`, shortest first. `fit_of` is given each run of letters
// and what follows it. Only a single letter makes a stray piece.
fn pieces_at(typed: [Ascii], start: Size, fit_of: fn(Str, Ascii?) -> Fit) -> List<Piece> {
  claim every piece in result { is_unbroken(typed, start, piece) }
  claim if start < typed.size and typed[start] != '\'' { not result.is_empty() }

  var pieces = List<Piece>(), written = ""
  for last in start..min(start + max_syllable_size, typed.size) {
    if typed[last] == '\'' { break }
    end = last + 1
    written.push(typed[last])
    letters = standard_form(written)
    fit = fit_of(letters, typed.get(end))
    if fit is not :stray or last == start {
      pieces.push(Piece { letters, fit, end, next: skip_apostrophes(typed, end) })
    }
  }

  pieces
}

// An initial may stand for a syllable anywhere. Any more of one is taken as unfinished only where
// the letters stop, or else "nihao" would match every phrase from nian'hao to niu'hao.
fn Syllabary.fit(self, letters: Str, following: Ascii?) -> Fit {
  if not @begins_a_syllable(letters) { return :stray }

  // A dictionary may have "n" or "m" as a syllable, but they're nearly always typed as initials.
  if not has_vowel(letters) { return :shortened }

  may_be_longer = letters.size == 1 or following is none
  if @prefixes.get(letters) == :syllable {
    return if may_be_longer { :whole_or_longer } else { :whole }
  }

  if may_be_longer or following == '\'' { :shortened } else { :stray }
}

fn Syllabary.begins_a_syllable(self, letters: Str) -> Bool {
  @prefixes.has(letters) or (respelled_completion(letters) is some(whole) and @prefixes.has(whole))
}

// An initial counts for each of its letters, so that "sh" is as good as s'h, for Shanghai.
fn Piece.flaws(self) -> Int {
  match @fit {
    :whole | :whole_or_longer => 0
    :shortened => if has_vowel(@letters) { 1 } else { @letters.size }
    :stray => 3
  }
}

fn is_lowercase(letters: Str) -> Bool { letters.bytes.all(c => c is 'a'..='z') }

fn has_vowel(letters: Str) -> Bool { letters.bytes.any(c => is_vowel(c)) }

fn is_vowel(letter: u8) -> Bool { letter is 'a' | 'e' | 'i' | 'o' | 'u' | 'v' }

pub fn skip_apostrophes(typed: [Ascii], start: Size) -> Size {
  var at = start
  while at < typed.size and typed[at] == '\'' { at += 1 }
  at
}

// Returns where the syllables end in one likely split of the letters from `start` on. It takes long
// syllables, but follows written pinyin in not leaving a vowel to begin the next one.
pub fn Splits.likely_ends(self, start: Size) -> List<Size> {
  var ends = List<Size>(), at = skip_apostrophes(@typed, start)
  while at < @typed.size {
    piece = @pieces[at].max_by(piece => (not @is_vowel_at(piece.end), piece.end))
      else panic("a letter always starts a piece")

    ends.push(piece.end)
    at = piece.next
  }

  ends
}

fn Splits.is_vowel_at(self, at: Size) -> Bool { @typed.get(at) is some(c) and is_vowel(c) }
