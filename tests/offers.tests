// Checks what's offered and learned over generated dictionaries, from only what a daemon can see.

import pinyin { Engine, Instructions, Key, KeyEvent }
import ../core/phrases { parse }
import ../core/words { Character, Syllable, line_of, pinyin_of, syllables_of, text_of }
import ./desktop { press }

// These tests keep to five syllables, so that phrases are often spelled alike.
const close_syllables: List<Syllable> = [:a, :an, :na, :nan, :n]

type CloseCharacter = Character where close_syllables.has(it.syllable)
type CloseWord = List<CloseCharacter> where 1 <= it.size <= 3

// There are few of these, so that they often tie.
table Amount | number: Int {
  zero       | 0
  one        | 1
  some_more  | 40
  many       | 9000
}

// A phrase with its line in the dictionary, the learned file, both or neither.
data Entry { word: CloseWord, weight: Amount?, count: Amount? }

fn letters_of(text: Str) -> Text { syllables_of(text).join("") }

fn file_of(entries: [Entry], amount_of: fn(Entry) -> Amount?) -> Text {
  entries
    .filter_map(entry => amount_of(entry).map(amount => line_of(entry.word, amount.number)))
    .join("")
}

// Whatever the entries are, the dictionary has each syllable, and "de" to begin a sentence with.
fn engine_with(entries: [Entry]) -> Engine {
  dictionary = "de1\tde\nall\t{close_syllables.map(syllable => syllable.name).join(" de ")}\n"
    + file_of(entries, entry => entry.weight)
  var engine = Engine.new(dictionary, 9)
  engine.load_learned(file_of(entries, entry => entry.count))
  _ = engine.focus(:text)
  engine
}

fn is_known(entries: [Entry], text: Str) -> Bool {
  entries.any(
    entry => text_of(entry.word) == text and (entry.weight is not none or entry.count is not none)
  )
}

// How often the text was chosen, and its weight in the dictionary.
fn standing(entries: [Entry], text: Str) -> (Int, Int) {
  own = entries.filter(entry => text_of(entry.word) == text)
  (
    own.sum(entry => entry.count?.number else 0),
    own.map(entry => entry.weight?.number else 0).max() else 0,
  )
}

// Returns the candidates on all the pages.
fn offered(engine: Engine, letters: Str) -> List<Text> {
  var typist = copy engine, candidates = List<Text>()
  for c in letters.bytes { _ = press(edit typist, :character(c)) }

  var answer = typist.click(0)
  while answer.show is some(view) {
    candidates.extend(view.candidates)
    answer = press(edit typist, if view.has_next_page { :page_down } else { :escape })
  }

  candidates
}

test "exact phrases are all offered, by how often they were chosen and then by weight" (
  entries: List<Entry>,
) {
  engine = engine_with(entries)
  for entry in entries {
    letters = pinyin_of(entry.word)
    exact = offered(engine, letters)
      .filter(text => letters_of(text) == letters and is_known(entries, text))
    expect exact.has(text_of(entry.word)) == is_known(entries, text_of(entry.word))
    expect exact.map(text => standing(entries, text)).reversed().is_sorted()
  }
}

test "a sentence takes the commoner of two homophones with the same count" (count: Amount?) {
  entries = [false, true].map(is_second => Entry {
    word: [Character { syllable: :an, is_second }],
    weight: each(Amount.all),
    count,
  })

  taken = offered(engine_with(entries), "dean")[0].trim_prefix("de1")
  expect standing(entries, taken) == max(standing(entries, "an1"), standing(entries, "an2"))
}

test "a count of 0 for each of the dictionary's phrases changes nothing that's offered" (
  entries: List<Entry>,
  line: List<CloseWord>,
) {
  zeros = entries
    .filter(entry => entry.weight is not none)
    .map(entry => Entry { word: entry.word, weight: none, count: :zero })
    .reversed()
  letters = line.first_items(3).map(word => pinyin_of(word)).join("")
  expect offered(engine_with(entries + zeros), letters) == offered(engine_with(entries), letters)
}

test "choices rank the same before and after a restart" (
  entries: List<Entry>,
  picks: List<(CloseWord, u8)>,
) {
  var engine = engine_with(entries)
  for (word, pick) in picks {
    for c in pinyin_of(word).bytes { _ = press(edit engine, :character(c)) }
    for _ in 0..word.size { _ = engine.click(pick % 3 + 1) }
    _ = press(edit engine, :enter)
  }

  var restarted = engine_with(entries)
  restarted.load_learned(engine.save_learned())
  for letters in ["a", "n", "nn", "anan", "denana"] {
    expect offered(engine, letters) == offered(restarted, letters)
  }
}

// Returns each text in a save, with its count.
fn counts(engine: Engine) -> Map<Text, Int> {
  Map.of(parse(engine.save_learned(), :learned), phrase => (phrase.text, phrase.times_chosen))
}

test "choosing a phrase's text counts once for it, and for nothing else" (
  entry: Entry,
  others: List<Entry>,
) {
  // Its characters are common, so they're often likelier as a sentence than it is.
  parts = entry.word.map(c => Entry { word: [c], weight: :many, count: none })
  entries = [entry] + parts + others
  engine = engine_with(entries)
  in_full = pinyin_of(entry.word)
  for size in 1..=in_full.size {
    for at, text in offered(engine, in_full[..size]).first_items(9) {
      if not is_known(entries, text) { continue }
      var typist = copy engine, expected = counts(engine)
      for c in in_full[..size].bytes { _ = press(edit typist, :character(c)) }
      _ = typist.click(at + 1)
      _ = press(edit typist, :enter)
      expected.increment(text)
      expect counts(typist) == expected
    }
  }
}

// Inside a longer line, n is an initial.
type WholeWord = CloseWord where it.all(c => c.syllable is not :n)
type Row = List<WholeWord> where 2 <= it.size <= 4

test "a line of the dictionary's words is never led by a sentence that changes a syllable" (
  row: Row,
  others: List<Entry>,
  has_apostrophes: Bool,
) {
  // The row's words are as rare as can be, and every syllable has a character to guess at.
  rivals = close_syllables.map(syllable => Entry {
    word: [Character { syllable, is_second: true }],
    weight: each(Amount.zero, :many),
    count: none,
  })

  entries = row.map(word => Entry { word, weight: :zero, count: none }) + rivals + others

  syllables = row.flat_map(word => word).map(c => c.syllable.name)
  first = offered(engine_with(entries), syllables.join(if has_apostrophes { "'" } else { "" }))[0]
  expect is_known(entries, first) or letters_of(first) == syllables.join("")
}
