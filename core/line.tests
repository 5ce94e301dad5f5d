import ./samples { ascii }

fn line_of(typed: Str) -> Line { Line { open: ascii(typed), cursor: typed.size } }

fn candidate(text: Str, covered: Size) -> Candidate {
  Candidate { text, words: [], ends: [], covered }
}

fn Line.picture(self) -> Text {
  "{@selected_text()}{Text.of(@open[..@cursor])}|{Text.of(@open[@cursor..])}"
}

fn after_edits(changes: [Edit]) -> Text {
  var line = line_of("xi'an")
  line.select(candidate("西", 3))
  for change in changes { line.apply(change) }
  line.picture()
}

test after_edits {
  [:right, :delete]                      => "西an|"
  [:left, :insert('i')]                  => "西ai|n"
  [:left, :backspace]                    => "西|n"
  [:home, :left, :delete, :end]          => "西n|"
  [:backspace]                           => "xi'an|"
  [:backspace, :backspace]               => "xi'a|"
  [:backspace, :home, :backspace]        => "|xi'an"
  [:insert('g'), :backspace]             => "西an|"
  [:insert('g'), :backspace, :backspace] => "xi'an|"
  [:insert('g'), :home, :backspace]      => "xi'ang|"
  [:home, :delete, :delete, :backspace]  => "xi'|"
}

test "any number of selections can be undone, one at a time" (typed: List<Ascii>, sizes: List<u8>) {
  var line = Line { open: typed }, history = List<List<Ascii>>()
  for size in sizes {
    if size > line.open.size { continue }
    history.push(line.open)
    line.select(candidate("字", size))
  }

  for open in reverse history {
    line.apply(:backspace)
    expect line.open == open
  }

  expect line.open == typed and line.selections.is_empty()
}
