// Checks what's offered and learned over generated dictionaries, from only what a daemon can see.

import pinyin { Engine, Instructions, Key, KeyEvent }
import ../core/phrases { parse }
import ./desktop { press }

// Some of these begin with others, and most runs of them can be split in several ways.
type Syllable = a | an | na | nan | n

// Each syllable has two characters, so that there's a choice to make.
data Character { syllable: Syllable, is_second: Bool }

type Word = List<Character> where 1 <= it.size <= 3

// There are few of these, so that they often tie.
table Amount | number: Int {
  zero       | 0
  one        | 1
  some_more  | 40
  many       | 9000
}

// A phrase with its line in the dictionary, the learned file, both or neither.
data Entry { word: Word, weight: Amount?, count: Amount? }

// A text is its own pinyin, as in "na1an2", so that a test can see how the letters were read.
fn text_of(word: [Character]) -> Text {
  word.map(c => "{c.syllable.name}{if c.is_second { 2 } else { 1 }}").join("")
}

fn letters_of(text: Str) -> Text { text.replace("1", "").replace("2", "") }

fn line_of(word: Word, amount: Amount?) -> Text {
  number = amount?.number else return ""
  "{text_of(word)}\t{word.map(c => c.syllable.name).join(" ")}\t{number}\n"
}

// Whatever the entries are, the dictionary has each syllable, and "de" to begin a sentence with.
fn engine_with(entries: [Entry]) -> Engine {
  dictionary = "de1\tde\nall\t{Syllable.all.map(syllable => syllable.name).join(" de ")}\n"
    + entries.map(entry => line_of(entry.word, entry.weight)).join("")
  var engine = Engine.new(dictionary, 9)
  engine.load_learned(entries.map(entry => line_of(entry.word, entry.count)).join(""))
  _ = engine.focus(:text)
  engine
}

fn is_known(entries: [Entry], text: Str) -> Bool {
  entries.any(
    entry => text_of(entry.word) == text and (entry.weight is not none or entry.count is not none)
  )
}

// How often the text was chosen, and its weight in the dictionary.
fn standing(entries: [Entry], text: Str) -> (Int, Int) {
  own = entries.filter(entry => text_of(entry.word) == text)
  (
    own.sum(entry => entry.count?.number else 0),
    own.map(entry => entry.weight?.number else 0).max() else 0,
  )
}

// Returns the candidates on all the pages.
fn offered(engine: Engine, letters: Str) -> List<Text> {
  var typist = copy engine, candidates = List<Text>()
  for c in letters.bytes { _ = press(edit typist, :character(c)) }

  var answer = typist.click(0)
  while answer.show is some(view) {
    candidates.extend(view.candidates)
    answer = press(edit typist, if view.has_next_page { :page_down } else { :escape })
  }

  candidates
}

test "exact phrases are all offered, by how often they were chosen and then by weight" (
  entries: List<Entry>,
) {
  engine = engine_with(entries)
  for entry in entries {
    letters = letters_of(text_of(entry.word))
    exact = offered(engine, letters)
      .filter(text => letters_of(text) == letters and is_known(entries, text))
    expect exact.has(text_of(entry.word)) == is_known(entries, text_of(entry.word))
    expect exact.map(text => standing(entries, text)).reversed().is_sorted()
  }
}

test "a sentence takes the commoner of two homophones with the same count" (count: Amount?) {
  entries = [false, true].map(is_second => Entry {
    word: [Character { syllable: :an, is_second }],
    weight: each(Amount.all),
    count,
  })

  taken = offered(engine_with(entries), "dean")[0].trim_prefix("de1")
  expect standing(entries, taken) == max(standing(entries, "an1"), standing(entries, "an2"))
}

test "a count of 0 for each of the dictionary's phrases changes nothing that's offered" (
  entries: List<Entry>,
  line: List<Word>,
) {
  zeros = entries
    .filter(entry => entry.weight is not none)
    .map(entry => Entry { word: entry.word, weight: none, count: :zero })
    .reversed()
  letters = line.first_items(3).map(word => letters_of(text_of(word))).join("")
  expect offered(engine_with(entries + zeros), letters) == offered(engine_with(entries), letters)
}

test "choices rank the same before and after a restart" (
  entries: List<Entry>,
  picks: List<(Word, u8)>,
) {
  var engine = engine_with(entries)
  for (word, pick) in picks {
    for c in letters_of(text_of(word)).bytes { _ = press(edit engine, :character(c)) }
    for _ in 0..word.size { _ = engine.click(pick % 3 + 1) }
    _ = press(edit engine, :enter)
  }

  var restarted = engine_with(entries)
  restarted.load_learned(engine.save_learned())
  for letters in ["a", "n", "nn", "anan", "denana"] {
    expect offered(engine, letters) == offered(restarted, letters)
  }
}

// Returns each text in a save, with its count.
fn counts(engine: Engine) -> Map<Text, Int> {
  Map.of(parse(engine.save_learned()), phrase => (phrase.text, phrase.weight))
}

test "choosing a phrase's text counts once for it, and for nothing else" (
  entry: Entry,
  others: List<Entry>,
) {
  // Its characters are common, so they're often likelier as a sentence than it is.
  parts = entry.word.map(c => Entry { word: [c], weight: :many, count: none })
  entries = [entry] + parts + others
  engine = engine_with(entries)
  in_full = letters_of(text_of(entry.word))
  for size in 1..=in_full.size {
    for at, text in offered(engine, in_full[..size]).first_items(9) {
      if not is_known(entries, text) { continue }
      var typist = copy engine, expected = counts(engine)
      for c in in_full[..size].bytes { _ = press(edit typist, :character(c)) }
      _ = typist.click(at + 1)
      _ = press(edit typist, :enter)
      expected.increment(text)
      expect counts(typist) == expected
    }
  }
}

// Inside a longer line, n is an initial.
type WholeWord = Word where it.all(c => c.syllable is not :n)
type Row = List<WholeWord> where 2 <= it.size <= 4

test "a line of the dictionary's words is never led by a sentence that changes a syllable" (
  row: Row,
  others: List<Entry>,
  has_apostrophes: Bool,
) {
  // The row's words are as rare as can be, and every syllable has a character to guess at.
  rivals = Syllable.all.map(syllable => Entry {
    word: [Character { syllable, is_second: true }],
    weight: each(Amount.zero, :many),
    count: none,
  })

  entries = row.map(word => Entry { word, weight: :zero, count: none }) + rivals + others

  syllables = row.flat_map(word => word).map(c => c.syllable.name)
  first = offered(engine_with(entries), syllables.join(if has_apostrophes { "'" } else { "" }))[0]
  expect is_known(entries, first) or letters_of(first) == syllables.join("")
}
