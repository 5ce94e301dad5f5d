// Tests `rank`, and through it the searches in readings.stet and sentences.stet.

import ./samples { ascii, sample_dictionary }
import ./words { Character, Syllable, Word, line_of, pinyin_of, syllables_of, text_of }

fn ranked(typed: Str, learned: Str = "", dictionary: [u8] = sample_dictionary) -> List<Candidate> {
  var known = Vocabulary.new(dictionary)
  known.load_learned(learned)
  rank(known.syllabary.split(ascii(typed)), known)
}

fn first_four(typed: Str, learned: Str) -> Text {
  ranked(typed, learned).first_items(4).map(candidate => candidate.text).join(" ")
}

fn best(typed: Str, learned: Str) -> Text { ranked(typed, learned)[0].text }

fn listed(typed: Str, dictionary: Str) -> Text {
  ranked(typed, "", dictionary).map(candidate => candidate.text).join(" ")
}

// ---- Readings ----

test "a candidate knows which letters it stands for" {
  candidates = ranked("'xi''an")
  expect candidates[0].ends == [3, 7] and candidates[0].covered == 7
  expect candidates[1].ends == [3] and candidates[1].covered == 5
}

test "a phrase that can be read in a trillion ways is found at once" {
  expect ranked("n".repeat(60), "", "嗯\t{"nn ".repeat(44)}")[0].covered == 60
}

type Typed = whole(Syllable) | initial(Syllable) | apostrophe

fn Typed.letters(self) -> Str {
  match self {
    :whole(syllable) => syllable.name
    :initial(syllable) => syllable.name[..1]
    :apostrophe => "'"
  }
}

fn dictionary_of(words: [Word]) -> Text { words.map(word => line_of(word, 0)).join("") }

test "a candidate's syllables match the letters, and none spans an apostrophe" (
  words: List<Word>,
  keys: List<Typed>,
) {
  typed = keys.map(key => key.letters()).join("")
  for candidate in ranked(typed, "", dictionary_of(words)) {
    syllables = syllables_of(candidate.text)
    expect syllables.size == candidate.ends.size

    var start = 0
    for index, end in candidate.ends {
      letters = typed[start..end].trim_chars("'")
      expect not letters.is_empty() and syllables[index].starts_with(letters)
      start = end
    }

    expect typed[start..candidate.covered].trim_chars("'").is_empty()
  }
}

test "each phrase is offered when it's typed in full" (words: List<Word>, has_apostrophes: Bool) {
  for word in words {
    typed = pinyin_of(word, if has_apostrophes { "'" } else { "" })
    candidates = ranked(typed, "", dictionary_of(words))
    expect candidates.count(candidate => candidate.text == text_of(word)) == 1
    expect candidates.any(
      candidate => candidate.text == text_of(word) and candidate.covered == typed.size
    )
  }
}

test "a syllable is offered from its first letter on, however it's spelled" {
  spellings =
    each("lue lve lüe", "nue nve nüe", "lv lü", "nv nü", "xue", "luo", "zhuang").words().list()
  rivals = each("", "路\tlu\n怒\tnu\n")
  for in_file in spellings {
    for typed in spellings.filter(form => form.is_ascii()) {
      for size in 1..=typed.size {
        candidates = ranked(typed[..size], "", "{rivals}字\t{in_file}")
        expect candidates.any(candidate => candidate.text == "字" and candidate.covered == size)
      }
    }
  }
}

// ---- The order of phrases ----

test first_four {
  "", ""                                => ""
  "v", ""                               => ""
  "nihao", ""                           => "你好 你 尼 泥"
  "shijian", ""                         => "时间 事件 实践 是"
  "fangan", ""                          => "方案 反感 放 方"
  "xian", ""                            => "先 现 线 西安"
  "xi'an", ""                           => "西安 西 洗 喜"
  "fan'gan", ""                         => "反感 饭 反"
  "celue", ""                           => "策略 策"
  "celu", ""                            => "策略 策"
  "zg", ""                              => "中国 这个 在 这"
  "zhrmghg", ""                         => "中华人民共和国 这 中 种"
  "xi", ""                              => "西 洗 喜 想"
  "xi'", ""                             => "西 洗 喜"
  "shi", "诗\tshi\t1\n石\tshi\t2"       => "石 诗 是 时"
  "nihao", "倪浩\tni hao\t1\n泥\tni\t9" => "倪浩 你好 泥 你"
  "xi", "想\txiang\t99"                 => "西 洗 喜 想"
}

test "a guess at the first syllable comes after an exact spelling" {
  expect listed("ahao", "爱好\tai hao\t100\n阿浩\ta hao") == "阿浩 爱好"
}

test "lu is a guess at lüe, but isn't lü" {
  dictionary = "略\tlue\t100\n绿\tlv\t100\n路\tlu"
  expect listed("lu", dictionary) == "路 略"
  expect listed("lu'", dictionary) == "路"
}

// No real syllables were found that do this. Here nn'na'na is a guess, and n'n'nana isn't.
test "a phrase isn't ranked as a guess if another split reads it without one" {
  expect ranked("nnnana", "", "甲\tnnan na nana\n乙\tna\t100")[0].text == "甲"
}

// ---- Sentences ----

test best {
  "woaibeijingtiananmen", ""   => "我爱北京天安门"
  "jintiantianqihenhao", ""    => "今天天气很好"
  "woquxian", ""               => "我去先"
  "woquxi'an", ""              => "我去西安"
  "woquxian", "西安\txi an\t3" => "我去西安"
  "wxhzg", ""                  => "我喜欢中国"
  "niha", ""                   => "你好"
  "woaivni", ""                => "我爱"
}

test "a very long line is offered a sentence at a time" {
  expect best("wo".repeat(500), "") == "我".repeat(32)
}

type Ending = List<Syllable> where 1 <= it.size <= 4

test "a sentence's words don't depend on how far along the line they are" (
  words: List<(Word, u8)>,
  ending: Ending,
) {
  // Single syllables are common, so a longer word is often the worse reading.
  var dictionary = "de1\tde\n"
  for syllable in Syllable.all { dictionary.add(line_of([Character { syllable }], 1000)) }
  for (word, weight) in words { dictionary.add(line_of(word, weight)) }

  letters = ending.map(syllable => syllable.name).join("")
  early = ranked("de" + letters, "", dictionary)[0].text.replace("de1", "")
  for count in 24..32 {
    late = ranked("de".repeat(count) + letters, "", dictionary)[0]
    expect early.starts_with(late.text.replace("de1", ""))
    expect late.covered >= min(64, 2 * count + letters.size)
  }
}

test "two equally likely sentences are settled the same way all along the line" {
  dictionary = "的\tde\n吗\tma\t9\n妈妈\tma ma\t20"
  count = each(1..30)
  expect ranked("de".repeat(count) + "mamama", "", dictionary)[0].text
    == "的".repeat(count) + "吗妈妈"
}

test "a dictionary without weights still lets preferences shape a sentence" {
  dictionary = "他\tta\n她\tta\n" + "好\thao\n".repeat(1000)
  expect ranked("tahao", "", dictionary)[0].text == "他好"
  expect ranked("tahao", "她\tta\t1", dictionary)[0].text == "她好"
}

test "one choice of a rare word doesn't take over a sentence" {
  expect best("woshiren", "诗\tshi\t1") == "我是人"
}

// ---- Which candidate leads ----

test "a sentence comes before its first words" {
  expect first_four("nihaoma", "") == "你好吗 你好 你 尼"
  sentence = ranked("ni'haoma'")[0]
  expect sentence.words.map(word => word.text) == ["你好", "吗"]
  expect sentence.ends == [2, 6, 8] and sentence.covered == 9
}

test "a sentence gives way to a rare phrase that covers as much, unless that's a guess" {
  dictionary = "你\tni\t100\n号\thao\t100\n哈\tha\t100\n你好\tni hao"
  expect listed("nihao", dictionary) == "你好 你"
  expect listed("niha", dictionary) == "你哈 你好 你"
}

test "a guessed phrase comes first if it reaches further than a sentence may" {
  dictionary = "我\two\t999999\n哈\tha\t9999\n长\t{"wo ".repeat(32)}hao"
  expect ranked("wo".repeat(32) + "ha", "", dictionary)[0].text == "长"
}

test "a sentence and a phrase with the same text are listed once" {
  expect listed("niha", "你\tni\t100\n好\thao\t100\n你好\tni hao\n哈哈\tha ha") == "你好 你"
}

test "a line of whole syllables is read as it was typed, however long it is" {
  count = each(0..45)
  dictionary = "的\tde\n饿\te\n而\ter\t9000"
  expected = "的".repeat(min(count, 32)) + "饿".repeat((64 - 2 * count).clamp(0, 20))
  expect ranked("de".repeat(count) + "e".repeat(20), "", dictionary)[0].text == expected
}
