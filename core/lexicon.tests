// Some of these begin with others, which is where a search by prefix could go wrong.
type Syllable = xi | xia | xian | an
type Name = a | b
data Sample { name: Name, first: Syllable, second: Syllable? }

fn Sample.phrase(self) -> Phrase {
  ending = @second.map(syllable => "{syllable.name} ") else ""
  Phrase { text: @name.name, spelling: "{@first.name} {ending}", weight: 1 }
}

test "a child has the phrases that a plain search finds" (samples: List<Sample>, next: Syllable) {
  all = samples.map(sample => sample.phrase())
  lexicon = Lexicon.new(all)
  child = lexicon.root().child(next.name)
  expect (child is not none) == samples.any(sample => sample.first == next)
  if child is some(branch) {
    expect branch.phrases.size == samples.count(sample => sample.first == next)
    expect branch.finished() == all.filter(phrase => phrase.spelling == "{next.name} ")
  }
}

test "there's one child for each syllable that the letters begin" (samples: List<Sample>) {
  lexicon = Lexicon.new(samples.map(sample => sample.phrase()))
  found = lexicon.root().children("x").map(child => child.prefix.utf8_lossy())
  present = [Syllable.xi, :xia, :xian].filter(next => samples.any(sample => sample.first == next))
  expect found == present.map(syllable => "{syllable.name} ")
}

test "each use is counted once, and the order is kept" (samples: List<Sample>) {
  used = samples.map(sample => sample.phrase())
  var lexicon = Lexicon.new([])
  for phrase in used { lexicon.count_use(phrase.text, phrase.spelling, 0) }

  expect lexicon.phrases.map(phrase => phrase.spelling).is_sorted()
  expect lexicon.phrases.sum(phrase => phrase.weight) == used.size
  expect lexicon.total_weight == F64(used.size)
  for kept in lexicon.phrases {
    expect kept.weight == used.count(phrase => phrase == Phrase { ..kept, weight: 1 })
  }
}

test "the largest weight doesn't overflow" {
  var lexicon = Lexicon.new([Phrase { text: "西", spelling: "xi ", weight: Int.max_value() }])
  lexicon.count_use("西", "xi ", 0)
  expect lexicon.phrases[0].weight == Int.max_value()
}

test "removing a phrase leaves the others' total, whatever its weight was" {
  kept = Phrase { text: "洗", spelling: "xi ", weight: 3 }
  weight = each(0, 1, Int.max_value())
  var lexicon = Lexicon.new([Phrase { text: "西", spelling: "xi ", weight }, kept])
  expect lexicon.remove("西")
  expect lexicon.phrases == [kept] and lexicon.total_weight == 3.0
}
