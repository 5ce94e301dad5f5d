// Some of these begin with others, which is where a search by prefix could go wrong.
type Syllable = xi | xia | xian | an
type Name = a | b
data Sample { name: Name, first: Syllable, second: Syllable? }

fn Sample.phrase(self) -> Phrase {
  ending = @second.map(syllable => "{syllable.name} ") else ""
  Phrase { text: @name.name, spelling: "{@first.name} {ending}" }
}

test "a child has the phrases that a plain search finds" (samples: List<Sample>, next: Syllable) {
  all = samples.map(sample => sample.phrase())
  lexicon = Lexicon.new(all)
  child = lexicon.root().child(next.name)
  expect (child is not none) == samples.any(sample => sample.first == next)
  if child is some(branch) {
    expect branch.phrases.size == samples.count(sample => sample.first == next)
    expect branch.finished() == all.filter(phrase => phrase.spelling == "{next.name} ")
  }
}

test "there's one child for each syllable that the letters begin" (samples: List<Sample>) {
  lexicon = Lexicon.new(samples.map(sample => sample.phrase()))
  found = lexicon.root().children("x").map(child => child.prefix.utf8_lossy())
  present = [Syllable.xi, :xia, :xian].filter(next => samples.any(sample => sample.first == next))
  expect found == present.map(syllable => "{syllable.name} ")
}

test "each use is counted once, and the order is kept" (samples: List<Sample>) {
  used = samples.map(sample => sample.phrase())
  var lexicon = Lexicon.new([])
  for phrase in used { _ = lexicon.count_choice(phrase) }

  expect lexicon.phrases.map(phrase => phrase.spelling).is_sorted()
  expect lexicon.phrases.sum(phrase => phrase.times_chosen) == used.size
  for kept in lexicon.phrases {
    expect kept.times_chosen == used.count(phrase => phrase == Phrase { ..kept, times_chosen: 0 })
  }
}

test "the largest count doesn't overflow" {
  phrase = Phrase { text: "西", spelling: "xi " }
  var lexicon = Lexicon.new([Phrase { ..phrase, times_chosen: Int.max_value() }])
  expect not lexicon.count_choice(phrase)
  expect lexicon.phrases[0].times_chosen == Int.max_value()
}
