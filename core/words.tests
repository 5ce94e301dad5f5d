// Words for generated dictionaries.

// Some of these begin with others, and most runs of them can be split in several ways.
pub type Syllable = a | an | na | nan | n | ng | xi | xia | xian

// Each syllable has two characters, so that there's a choice to make.
pub data Character { syllable: Syllable, is_second: Bool = false }

pub type Word = List<Character> where 1 <= it.size <= 3

// A text is its own pinyin, as in "na1an2", so that a test can see how the letters were read.
pub fn text_of(word: [Character]) -> Text {
  word.map(c => "{c.syllable.name}{if c.is_second { 2 } else { 1 }}").join("")
}

pub fn syllables_of(text: Str) -> List<Text> {
  text.replace("1", " ").replace("2", " ").words().map(syllable => Text(syllable))
}

pub fn pinyin_of(word: [Character], separator: Str = "") -> Text {
  word.map(c => c.syllable.name).join(separator)
}

// Returns the word's line in a dictionary or a learned file.
pub fn line_of(word: [Character], number: Int) -> Text {
  "{text_of(word)}\t{pinyin_of(word, " ")}\t{number}\n"
}
