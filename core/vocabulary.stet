// All that the engine knows of the language: the caller's dictionary, and the user's preferences.

import ./lexicon { Lexicon }
import ./line { Selection, forms, have_chosen }
import ./phrases { BadLine, Phrase, is_terminated }
import ./syllables { Syllabary }

pub type Vocabulary {
  pub readonly syllabary: Syllabary,
  pub readonly dictionary: Lexicon,
  pub readonly learned: Lexicon,
}

// Anything longer is a sentence, which is unlikely to be typed again and shouldn't be saved whole.
const max_coined_syllables = 8

pub fn Vocabulary.new(dictionary_file: [u8]) -> Vocabulary fails BadLine {
  all = phrases.parse(dictionary_file)
  syllabary = Syllabary.new(all)
  Vocabulary { syllabary, dictionary: Lexicon.new(all), learned: Lexicon.new([]) }
}

// Learns from a committed line. One that took several selections, as a name does, also becomes a
// phrase of its own, which counts as chosen when the last of them was made.
pub fn Vocabulary.learn(edit self, selections: [Selection]) {
  claim adds_only_choices(old @learned, @learned, selections)

  for at, selection in selections {
    invariant adds_only_choices(old @learned, @learned, selections)

    for word in selection.words {
      invariant adds_only_choices(old @learned, @learned, selections)

      prove forms(selections[..at], selection.words, word.text)
      if not selection.forgotten.has(word.text.bytes) { @count_use(word.text, word.spelling) }
    }
  }

  words = selections.flat_map(selection => selection.words)
  text = words.map(word => word.text).join("")
  spelling = words.map(word => word.spelling).join("")
  if selections.size > 1
      and spelling.words().count() <= max_coined_syllables
      and not selections[selections.size - 1].forgotten.has(text.bytes) {
    proof texts_join(words)
    spec last = selections.size - 1
    prove forms(selections[..last], selections[last].words, text)
    @count_use(text, spelling)
  }
}

fn Vocabulary.count_use(edit self, text: Str, spelling: Str) {
  require is_terminated(spelling)

  @learned.count_use(text, spelling, @dictionary.weight_of(text, spelling))
}

spec fn adds_only_choices(before: Lexicon, after: Lexicon, selections: [Selection]) -> Bool {
  every text: List<u8> {
    if after.has(text) { before.has(text) or have_chosen(selections, text) }
  }
}

proof fn texts_join(words: [Phrase]) {
  claim words.map(word => word.text).join("") == words.flat_map(word => word.text.bytes)

  if not words.is_empty() { texts_join(words[..words.size - 1]) }
}

// Returns whether the text had been learned.
pub fn Vocabulary.forget(edit self, text: [u8]) -> Bool { @learned.remove(text) }

pub fn Vocabulary.save_learned(self) -> Text { phrases.format(@learned.phrases) }

pub fn Vocabulary.load_learned(edit self, file: [u8]) fails BadLine {
  var totals = add_up_repeats(phrases.parse(file))
  add_dictionary_weights(edit totals, @dictionary)
  @learned = Lexicon.new(totals.values())
}

// Files that were joined may each have counted the same phrase.
fn add_up_repeats(all: [Phrase]) -> Map<(Text, Text), Phrase> {
  var totals = Map<(Text, Text), Phrase>()
  for phrase in all {
    edit total =
      totals.get_or_insert((phrase.text, phrase.spelling), Phrase { ..phrase, weight: 0 })
    total.weight = total.weight.saturating_add(phrase.weight)
  }

  totals
}

// Each spelling is looked up once, or files with many homophones would take quadratic time.
fn add_dictionary_weights(edit learned: Map<(Text, Text), Phrase>, dictionary: Lexicon) {
  var spellings = Set<Text>()
  for _, phrase in learned { spellings.add(phrase.spelling) }
  for spelling in spellings {
    for entry in dictionary.spelled(spelling) {
      if edit learned.get((entry.text, entry.spelling)) is some(phrase) {
        phrase.dictionary_weight = max(phrase.dictionary_weight, entry.weight)
      }
    }
  }
}
