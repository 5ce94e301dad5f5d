fn selection(words: Str) -> Selection {
  Selection { text: "", words: phrases.parse(words, :dictionary), letters: [], depths: [] }
}

fn learned_from(selections: [Selection]) -> Text {
  var vocabulary = Vocabulary.new("")
  vocabulary.learn(selections)
  vocabulary.save_learned().lines()[1..].join(", ").replace("\t", " ")
}

test "a sentence teaches its words, and several selections teach a new phrase too" {
  expect learned_from([]) == ""
  expect learned_from([selection("你\tni\n好\thao")]) == "好 hao 1, 你 ni 1"
  expect learned_from([selection("倪\tni"), selection("浩\thao")])
    == "浩 hao 1, 倪 ni 1, 倪浩 ni hao 1"
}

test "a line of more than eight syllables isn't kept whole" {
  expect learned_from(List.filled(8, selection("啊\ta")))
    == "啊 a 8, 啊啊啊啊啊啊啊啊 a a a a a a a a 1"
  expect learned_from(List.filled(9, selection("啊\ta"))) == "啊 a 9"
}

test "loading replaces what was learned, unless the file is bad" {
  var vocabulary = Vocabulary.new("")
  vocabulary.learn([selection("倪\tni")])
  saved = vocabulary.save_learned()

  expect vocabulary.load_learned("浩\thao\n浩") fails BadLine { number: 2, .. }
  expect vocabulary.save_learned() == saved

  vocabulary.load_learned("")
  expect vocabulary.learned.phrases.is_empty()

  vocabulary.load_learned(saved)
  expect vocabulary.save_learned() == saved
}

table Chosen | line: Str {
  you        | "你\tni"
  mud        | "泥\tni"
  ground     | "地\tdi"
  particle   | "地\tde"
}

fn Vocabulary.choose_each(edit self, choices: [Chosen]) {
  for chosen in choices { @learn([selection(chosen.line)]) }
}

test "the total counts each choice, and each phrase that was chosen" (choices: List<Chosen>) {
  var vocabulary = Vocabulary.new("")
  vocabulary.load_learned("泥\tni\t0")
  vocabulary.choose_each(choices)
  expect vocabulary.choices == Total { sum: F64(choices.size), phrase_count: Set.of(choices).size }
}

test "forgetting a phrase leaves the others' total, whatever its count was" {
  var vocabulary = Vocabulary.new("")
  vocabulary.load_learned("西\txi\t{each(0, 1, Int.max_value())}\n洗\txi\t3")
  expect vocabulary.forget("西")
  expect vocabulary.learned.phrases == [Phrase { text: "洗", spelling: "xi ", times_chosen: 3 }]
  expect vocabulary.choices == Total { sum: 3.0, phrase_count: 1 }
}

test "each choice is counted once, however many machines' files are joined" (
  machines: List<List<Chosen>>,
  later: List<Chosen>,
) {
  var alone = Vocabulary.new(""), files = ""
  for choices in machines {
    var machine = Vocabulary.new("")
    machine.choose_each(choices)
    files.add(machine.save_learned())
    alone.choose_each(choices)
  }

  var joined = Vocabulary.new("")
  joined.load_learned(files)
  joined.choose_each(later)
  alone.choose_each(later)
  expect joined.save_learned().lines().sorted() == alone.save_learned().lines().sorted()
}
