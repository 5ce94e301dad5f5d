// Finds phrases by their spelling, one syllable at a time.

import ./phrases { Phrase }
import ./spelling { is_syllable_from }

// The phrases are sorted by spelling, so the list serves as a trie and needs no index beside it.
// Phrases that are spelled alike stay in the order in which they came.
pub type Lexicon { pub readonly phrases: List<Phrase> }
  claim is_in_order(@phrases)

spec fn is_in_order(list: [Phrase]) -> Bool { list.sorted((a, b) => a.spelling < b.spelling) }

pub fn Lexicon.new(take unsorted: List<Phrase>) -> Lexicon {
  var sorted = unsorted
  sorted.sort_by(phrase => phrase.spelling[..])
  Lexicon { phrases: sorted }
}

pub spec fn Lexicon.has(self, text: [u8]) -> Bool {
  any phrase in @phrases { phrase.text.bytes == text }
}

pub fn Lexicon.spelled(self, spelling: Str) -> [Phrase] {
  from self

  rest = @phrases[@phrases.partition_point(phrase => phrase.spelling < spelling)..]
  rest[..leading_count(rest, phrase => phrase.spelling == spelling)]
}

// Counts one choice of a phrase, which is added if it's new. Returns whether that was its first.
pub fn Lexicon.count_choice(edit self, take phrase: Phrase) -> Bool {
  claim every other: List<u8> {
    if @has(other) { (old self).has(other) or other == (old phrase).text.bytes }
  }

  var at = @phrases.partition_point(known => known.spelling < phrase.spelling)
  while at < @phrases.size and @phrases[at].spelling == phrase.spelling {
    if @phrases[at].text == phrase.text {
      // A file may give the largest count there is. That phrase just stays on top.
      @phrases[at].times_chosen = @phrases[at].times_chosen.saturating_add(1)
      return @phrases[at].times_chosen == 1
    }

    at += 1
  }

  phrase.times_chosen = 1
  @phrases.insert(at, phrase)
  true
}

// Removes the phrases with this text, however they're spelled. Returns whether there were any.
pub fn Lexicon.remove(edit self, text: [u8]) -> Bool {
  if not @phrases.any(phrase => phrase.text.bytes == text) { return false }
  @phrases.retain(phrase => phrase.text.bytes != text)
  true
}

// The phrases whose spellings begin with `prefix`.
pub type Branch { phrases: [Phrase], pub readonly prefix: [u8] }
  claim is_in_order(@phrases)
  claim every phrase in @phrases { phrase.spelling.bytes.starts_with(@prefix) }

// Whether this branch has one syllable more than `parent`, which begins with these letters.
pub spec fn Branch.is_child_of(self, parent: Branch, letters: [u8]) -> Bool {
  parent.prefix.is_prefix_of(@prefix) and is_syllable_from(letters, @prefix[parent.prefix.size..])
}

pub fn Lexicon.root(self) -> Branch { Branch { phrases: @phrases, prefix: "" } }

// Returns the phrases that have no syllables beyond the prefix.
pub fn Branch.finished(self) -> [Phrase] {
  claim every phrase in result { phrase.spelling.bytes == @prefix }

  count = leading_count(@phrases, phrase => phrase.spelling.size == @prefix.size)
  prove every at in 0..count { @phrases[at].spelling.bytes == @prefix } by {
    prove @phrases[count - 1].spelling.bytes == @prefix
    prefix_sorts_first(@prefix, @phrases[at].spelling)
  }

  @phrases[..count]
}

// Returns the branch whose next syllable is exactly this one.
pub fn Branch.child(self, syllable: Str) -> Branch? {
  from self
  claim if result is some(child) and not syllable.has(' ') { child.is_child_of(self, syllable) }

  prefix = concat([@prefix, syllable, " "])
  first_child(starting_with(@phrases, prefix), @prefix.size)
}

// Returns a branch for each next syllable that begins with these letters.
pub fn Branch.children(self, letters: Str) -> List<Branch> {
  from self
  proved require not letters.is_empty()
  claim if not letters.has(' ') {
    every child in result { child.is_child_of(self, letters) }
  }

  var children = List<Branch>(), rest = starting_with(@phrases, concat([@prefix, letters]))
  while first_child(rest, @prefix.size) is some(child) {
    decreases rest.size

    rest = rest[child.phrases.size..]
    children.push(child)
  }

  children
}

// Returns the first phrase's branch, down to the syllable that begins at `offset` in its spelling.
fn first_child(sorted: [Phrase], offset: Size) -> Branch? {
  proved require is_in_order(sorted)
  proved require every phrase in sorted { offset < phrase.spelling.size }
  claim if result is some(child) { 1 <= child.phrases.size <= sorted.size }

  spelling = (try sorted.first()).spelling.bytes
  space = spelling[offset..].find(' ') else panic("each syllable has a space after it")
  prefix = spelling[..offset + space + 1]
  others = leading_count(sorted[1..], phrase => phrase.spelling.bytes.starts_with(prefix))
  proof prefix_sorts_first(prefix, spelling)
  proof run_has_prefix(sorted[..1 + others], prefix)
  Branch { phrases: sorted[..1 + others], prefix }
}

fn starting_with(sorted: [Phrase], prefix: [u8]) -> [Phrase] {
  from sorted
  proved require is_in_order(sorted)
  claim is_in_order(result)
  claim every phrase in result { phrase.spelling.bytes.starts_with(prefix) }

  rest = sorted[sorted.partition_point(phrase => phrase.spelling.bytes < prefix)..]
  run = rest[..leading_count(rest, phrase => phrase.spelling.bytes.starts_with(prefix))]

  // The searches only tested the ends of the run.
  proof run_has_prefix(run, prefix)
  run
}

// Gives the same answer as `partition_point`. Most runs are short, so searching outward from the
// front reads far fewer phrases, each of which is likely to be a cache miss.
fn leading_count(sorted: [Phrase], belongs: fn(Phrase) -> Bool) -> Size {
  claim result <= sorted.size
  claim result == 0 or belongs(sorted[result - 1])

  var bound = 1
  while bound < sorted.size and belongs(sorted[bound]) {
    decreases sorted.size - bound

    bound *= 2
  }

  sorted.first_items(bound).partition_point(belongs)
}

proof fn prefix_sorts_first(prefix: [u8], longer: [u8]) {
  require prefix.is_prefix_of(longer)
  claim not longer.less(prefix)
}

// Whatever sorts between a prefix and a spelling that has it has that prefix too.
proof fn run_has_prefix(run: [Phrase], prefix: [u8]) {
  require is_in_order(run)
  require run.is_empty()
    or (not run[0].spelling.bytes.less(prefix)
      and run[run.size - 1].spelling.bytes.starts_with(prefix))
  claim every phrase in run { phrase.spelling.bytes.starts_with(prefix) }
}
