// Phrases, and the files that list them. The dictionary and the learned phrases share one format.

import ./umlauts { standard_form }

pub type Weight = Int where it >= 0
pub type Count = Int where it >= 0

pub data Phrase {
  text: Text,
  // Each syllable has a space after it, as in "ni hao ". So spellings can be joined as they are,
  // and those that begin with the same syllables sort together.
  spelling: Text,
  // How common the dictionary says it is, or 0 if the dictionary lacks it.
  weight: Weight = 0,
  // How often the user has chosen it. Only a learned phrase has more than 0.
  times_chosen: Count = 0,
} where is_terminated(spelling)

// What settles which of two phrases is preferred, if they fit the letters equally well. The fields
// are compared in order, and the greater wins.
pub data Standing { times_chosen: Count, weight: Weight }

Standing is Ordered

pub fn Phrase.standing(self) -> Standing {
  Standing { times_chosen: @times_chosen, weight: @weight }
}

// Whether a spelling's last syllable has its space.
pub fn is_terminated(spelling: Str) -> Bool {
  spelling.is_empty() or spelling[spelling.size - 1] == ' '
}

// The number on a line is a weight in a dictionary, and a count of choices in a learned file.
pub type FileKind = dictionary | learned

pub type Fault = not_utf8 | wrong_columns | bad_pinyin | bad_weight | zero_byte

// The first line of a file that couldn't be read. Lines are numbered from 1.
pub data BadLine { number: Int, fault: Fault }

// Pinyin's longest syllables are zhuang, chuang and shuang.
pub const max_syllable_size = 6

const separators = ascii_set(" '")
const byte_order_mark = "\u{feff}"

// Reads lines of a phrase, its pinyin and an optional number, with tabs between them.
pub fn parse(file: [u8], kind: FileKind) -> List<Phrase> fails BadLine {
  // C would take a zero byte for the end of the text.
  claim if succeeds {
    every phrase in result { not phrase.text.has(0) }
  }

  var phrases = List<Phrase>()
  for index, bytes in file.split('\n').list() {
    number = index + 1
    text = bytes.utf8() else fail BadLine { number, fault: :not_utf8 }

    // Files that were joined may each have brought a mark.
    unmarked = text.replace(byte_order_mark, "")
    line = unmarked.trim()
    if line.has(0) { fail BadLine { number, fault: :zero_byte } }

    // If CR alone ends a file's lines, a comment would hide all the rest.
    is_comment = line.starts_with("#")
    if is_comment and line.has('\r') { fail BadLine { number, fault: :wrong_columns } }
    if line.is_empty() or is_comment { continue }
    phrases.push(parse_line(line, kind) catch fault { fail BadLine { number, fault } })
  }

  phrases
}

fn parse_line(line: Str, kind: FileKind) -> Phrase fails Fault {
  columns = line.split('\t').list()
  if not 2 <= columns.size <= 3 { fail :wrong_columns }
  spelling = parse_spelling(columns[1]) else fail :bad_pinyin
  number = if columns.size == 2 { 0 } else { columns[2].trim().to_int() else fail :bad_weight }
  if number < 0 { fail :bad_weight }

  text = columns[0].trim()
  match kind {
    :dictionary => Phrase { text, spelling, weight: number }
    :learned => Phrase { text, spelling, times_chosen: number }
  }
}

fn parse_spelling(pinyin: Str) -> Text? {
  claim if result is some(parsed) { is_terminated(parsed) }

  var spelling = ""
  plain = pinyin.replace("ü", "v").lower_ascii()
  for syllable in plain.split_in(separators) {
    if syllable.is_empty() { continue }
    if syllable.size > max_syllable_size or not syllable.bytes.all(c => c is 'a'..='z') {
      return none
    }

    spelling.add("{standard_form(syllable)} ")
  }

  if spelling.is_empty() { none } else { spelling }
}

// Writes a learned file, which `parse` reads back.
pub fn format_learned(phrases: [Phrase]) -> Text {
  var file = "# phrase, pinyin, weight\n"
  for phrase in phrases {
    file.add("{phrase.text}\t{phrase.spelling.trim()}\t{phrase.times_chosen}\n")
  }

  file
}
