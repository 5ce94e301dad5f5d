// All that the engine knows of the language: the caller's dictionary, and the user's preferences.

import ./lexicon { Lexicon }
import ./line { Selection }
import ./phrases { BadLine, Phrase }
import ./syllables { Syllabary }

pub type Vocabulary {
  pub readonly syllabary: Syllabary,
  pub readonly dictionary: Lexicon,
  pub readonly learned: Lexicon,
}

// Anything longer is a sentence, which is unlikely to be typed again and shouldn't be saved whole.
const max_coined_syllables = 8

pub fn Vocabulary.new(dictionary_file: [u8]) -> Vocabulary fails BadLine {
  all = phrases.parse(dictionary_file)
  syllabary = Syllabary.new(all)
  Vocabulary { syllabary, dictionary: Lexicon.new(all), learned: Lexicon.new([]) }
}

// Learns from a committed line. One that took several selections, as a name does, also becomes a
// phrase of its own, which counts as chosen when the last of them was made.
pub fn Vocabulary.learn(edit self, selections: [Selection]) {
  for selection in selections {
    for word in selection.words {
      if not selection.forgotten.has(word.text.bytes) {
        @learned.count_use(word.text, word.spelling)
      }
    }
  }

  words = selections.flat_map(selection => selection.words)
  text = words.map(word => word.text).join("")
  spelling = words.map(word => word.spelling).join("")
  if selections.size > 1
      and spelling.words().count() <= max_coined_syllables
      and not selections[selections.size - 1].forgotten.has(text.bytes) {
    @learned.count_use(text, spelling)
  }
}

// Returns whether the text had been learned.
pub fn Vocabulary.forget(edit self, text: [u8]) -> Bool { @learned.remove(text) }

pub fn Vocabulary.save_learned(self) -> Text { phrases.format(@learned.phrases) }

pub fn Vocabulary.load_learned(edit self, file: [u8]) fails BadLine {
  @learned = Lexicon.new(add_up_repeats(phrases.parse(file)))
}

// Files that were joined may each have counted the same phrase.
fn add_up_repeats(all: [Phrase]) -> List<Phrase> {
  var totals = Map<(Text, Text), Phrase>()
  for phrase in all {
    edit total =
      totals.get_or_insert((phrase.text, phrase.spelling), Phrase { ..phrase, weight: 0 })
    total.weight = total.weight.saturating_add(phrase.weight)
  }

  totals.values()
}
