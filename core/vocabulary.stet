// All that the engine knows of the language: the caller's dictionary, and the user's preferences.

import ./lexicon { Lexicon }
import ./line { Selection, forms, have_chosen }
import ./phrases { BadLine, Phrase, is_terminated }
import ./syllables { Syllabary }

pub type Vocabulary {
  pub readonly syllabary: Syllabary,
  pub readonly dictionary: Lexicon,
  pub readonly learned: Lexicon,
  // The dictionary's weights, over all of its lines.
  pub readonly weights: Total,
  // The learned counts. A phrase whose count is 0 is left out, since it ranks as never chosen.
  choices: Total,
}
  claim @choices.phrase_count == @learned.phrases.count(phrase => phrase.times_chosen > 0)

// What some phrases' weights or counts are a share of. Each phrase counts for 1 more than its own
// number, so that one with no weight has a chance, and so `phrase_count` is part of the whole.
pub data Total { sum: F64, phrase_count: Size }

fn Total.share(self, number: Int, unseen: F64 = 0.0) -> F64 {
  (F64(number) + 1.0) / (@sum + F64(@phrase_count) + unseen)
}

fn total_weights(dictionary: [Phrase]) -> Total {
  Total { sum: dictionary.sum(phrase => F64(phrase.weight)), phrase_count: dictionary.size }
}

fn total_choices(learned: [Phrase]) -> Total {
  var total = Total { sum: 0.0, phrase_count: 0 }
  for phrase in learned {
    total.sum += F64(phrase.times_chosen)
    if phrase.times_chosen > 0 { total.phrase_count += 1 }
  }

  total
}

// Learned phrases are weighed as if this many other words had been chosen too, so that a new user's
// first few choices don't take over every sentence.
const unseen_choices = 500.0

// Anything longer is a sentence, which is unlikely to be typed again and shouldn't be saved whole.
const max_coined_syllables = 8

pub fn Vocabulary.new(dictionary_file: [u8]) -> Vocabulary fails BadLine {
  all = phrases.parse(dictionary_file, :dictionary)
  syllabary = Syllabary.new(all)
  dictionary = Lexicon.new(all)
  weights = total_weights(dictionary.phrases)
  Vocabulary {
    syllabary,
    dictionary,
    learned: Lexicon.new([]),
    weights,
    choices: total_choices([]),
  }
}

// How likely a phrase is to be the next word, by the user's choices if it has any.
pub fn Vocabulary.likelihood(self, phrase: Phrase) -> F64 {
  if phrase.times_chosen > 0 {
    @choices.share(phrase.times_chosen, unseen_choices)
  } else {
    @weights.share(phrase.weight)
  }
}

// Learns from a committed line. One that took several selections, as a name does, also becomes a
// phrase of its own, which counts as chosen when the last of them was made.
pub fn Vocabulary.learn(edit self, selections: [Selection]) {
  claim adds_only_choices(old @learned, @learned, selections)

  for at, selection in selections {
    invariant adds_only_choices(old @learned, @learned, selections)

    for word in selection.words {
      invariant adds_only_choices(old @learned, @learned, selections)

      prove forms(selections[..at], selection.words, word.text)
      if not selection.forgotten.has(word.text.bytes) { @count_choice(word.text, word.spelling) }
    }
  }

  words = selections.flat_map(selection => selection.words)
  text = words.map(word => word.text).join("")
  spelling = words.map(word => word.spelling).join("")
  if selections.size > 1
      and spelling.words().count() <= max_coined_syllables
      and not selections[selections.size - 1].forgotten.has(text.bytes) {
    proof texts_join(words)
    spec last = selections.size - 1
    prove forms(selections[..last], selections[last].words, text)
    @count_choice(text, spelling)
  }
}

fn Vocabulary.count_choice(edit self, text: Str, spelling: Str) {
  require is_terminated(spelling)

  var phrase = Phrase { text, spelling }
  for entry in @dictionary.spelled(spelling) {
    if entry.text == text { weigh(edit phrase, entry) }
  }

  @choices.sum += 1.0
  if @learned.count_choice(phrase) { @choices.phrase_count += 1 }
}

// A dictionary may have several entries for a phrase, and then the largest weight counts.
fn weigh(edit learned: Phrase, entry: Phrase) { learned.weight = max(learned.weight, entry.weight) }

spec fn adds_only_choices(before: Lexicon, after: Lexicon, selections: [Selection]) -> Bool {
  every text: List<u8> {
    if after.has(text) { before.has(text) or have_chosen(selections, text) }
  }
}

proof fn texts_join(words: [Phrase]) {
  claim words.map(word => word.text).join("") == words.flat_map(word => word.text.bytes)

  if not words.is_empty() { texts_join(words[..words.size - 1]) }
}

// Returns whether the text had been learned.
pub fn Vocabulary.forget(edit self, text: [u8]) -> Bool {
  if not @learned.remove(text) { return false }

  // Subtracting wouldn't do, since a huge count rounds the small ones out of the sum.
  @choices = total_choices(@learned.phrases)
  true
}

pub fn Vocabulary.save_learned(self) -> Text { phrases.format_learned(@learned.phrases) }

pub fn Vocabulary.load_learned(edit self, file: [u8]) fails BadLine {
  var loaded = add_up_repeats(phrases.parse(file, :learned))
  add_dictionary_weights(edit loaded, @dictionary)
  @learned = Lexicon.new(loaded.values())
  @choices = total_choices(@learned.phrases)
}

// Files that were joined may each have counted the same phrase.
fn add_up_repeats(all: [Phrase]) -> Map<(Text, Text), Phrase> {
  var merged = Map<(Text, Text), Phrase>()
  for phrase in all {
    edit kept =
      merged.get_or_insert((phrase.text, phrase.spelling), Phrase { ..phrase, times_chosen: 0 })
    kept.times_chosen = kept.times_chosen.saturating_add(phrase.times_chosen)
  }

  merged
}

// Each spelling is looked up once, or files with many homophones would take quadratic time.
fn add_dictionary_weights(edit learned: Map<(Text, Text), Phrase>, dictionary: Lexicon) {
  var spellings = Set<Text>()
  for _, phrase in learned { spellings.add(phrase.spelling) }
  for spelling in spellings {
    for entry in dictionary.spelled(spelling) {
      if edit learned.get((entry.text, entry.spelling)) is some(phrase) {
        weigh(edit phrase, entry)
      }
    }
  }
}
