import ./samples { ascii }

fn line_of(typed: Str) -> Line {
  Line { open: ascii(typed), cursor: typed.size, depths: List.filled(typed.size, 0) }
}

fn candidate(text: Str, covered: Size) -> Candidate {
  Candidate { text, words: [], ends: [], covered }
}

fn Line.picture(self) -> Text {
  "{@selected_text()}{Text.of(@open[..@cursor])}|{Text.of(@open[@cursor..])}"
}

fn after_edits(changes: [Edit]) -> Text {
  var line = line_of("xi'an")
  line.select(candidate("西", 3))
  for change in changes { line.apply(change) }
  line.picture()
}

test after_edits {
  [:right, :delete]                      => "西an|"
  [:left, :insert('i')]                  => "西ai|n"
  [:left, :backspace]                    => "西|n"
  [:home, :left, :delete, :end]          => "西n|"
  [:backspace]                           => "xi'an|"
  [:backspace, :backspace]               => "xi'a|"
  [:backspace, :home, :backspace]        => "|xi'an"
  [:insert('g'), :backspace]             => "西an|"
  [:insert('g'), :backspace, :backspace] => "xi'an|"
  [:insert('g'), :home, :backspace]      => "xi'ang|"
  [:home, :delete, :delete, :backspace]  => "xi'|"
}

test "Backspace erases an added letter, even if the line is no longer than it was" {
  expect after_edits([:left, :delete, :insert('i'), :backspace]) == "西a|"
  expect after_edits([:left, :delete, :insert('i'), :backspace, :backspace]) == "xi'a|"
}

test "Backspace erases back to a letter that was added in the middle" {
  expect after_edits([:left, :insert('i'), :end, :backspace, :backspace]) == "西a|"
  expect after_edits([:left, :insert('i'), :backspace, :end, :backspace]) == "xi'an|"
}

test "any number of selections can be undone, one at a time" (typed: List<Ascii>, sizes: List<u8>) {
  var line = Line { open: typed, depths: List.filled(typed.size, 0) }
  var history = List<List<Ascii>>()
  for size in sizes {
    if size > line.open.size { continue }
    history.push(line.open)
    line.select(candidate("字", size))
  }

  for open in reverse history {
    line.apply(:backspace)
    expect line.open == open
  }

  expect line.open == typed and line.selections.is_empty()
}

// The rule for Backspace in README.md, by the time at which each thing was done.
data TimedLetter { letter: Ascii, time: Int }
data TimedSelection { letters: List<TimedLetter>, time: Int }

type Model { selections: List<TimedSelection> = [], open: List<TimedLetter> = [], cursor: Int = 0 }

fn Model.select(edit self, count: Size, time: Int) {
  rest = @open.split_off(count)
  @selections.push(TimedSelection { letters: replace(edit @open, rest), time })
  @cursor = @open.size
}

fn Model.backspace(edit self) {
  if @selections.last() is some(latest)
      and (@cursor == 0
        or (@cursor == @open.size and @open.all(typed => typed.time < latest.time))) {
    @open = latest.letters + @open
    @cursor = @open.size
    _ = @selections.pop()
  } else if @cursor > 0 {
    @cursor -= 1
    _ = @open.remove(@cursor)
  }
}

fn Model.apply(edit self, change: Edit, time: Int) {
  match change {
    :insert(letter) => {
      @open.insert(@cursor, TimedLetter { letter, time })
      @cursor += 1
    }
    :backspace => @backspace()
    :delete => if @cursor < @open.size { _ = @open.remove(@cursor) }
    :left => @cursor = max(@cursor - 1, 0)
    :right => @cursor = min(@cursor + 1, @open.size)
    :home => @cursor = 0
    :end => @cursor = @open.size
  }
}

type Covered = Int where 1 <= it <= 3
type Step = change(Edit) | select(Covered)

fn expect_as_modeled(steps: [Step]) {
  var line = line_of("abcd")
  var model = Model { open: line.open.map(letter => TimedLetter { letter, time: -1 }), cursor: 4 }
  for time, step in steps {
    match step {
      :select(count) => if count <= line.open.size {
        line.select(candidate("字", count))
        model.select(count, time)
      }
      :change(change) => {
        line.apply(change)
        model.apply(change, time)
      }
    }

    expect line.open == model.open.map(typed => typed.letter)
    expect line.cursor == model.cursor and line.selections.size == model.selections.size
  }
}

test "any edits and selections agree with the model" (steps: List<Step>) {
  expect_as_modeled(steps)
}

// Generated steps seldom edit between two selections and then undo both.
test "every run of six steps agrees with the model, and so does backing out of it" {
  choices: List<Step> = [
    :select(1),
    :change(:backspace),
    :change(:insert('x')),
    :change(:left),
    :change(:delete),
  ]
  way_out = List.filled(6, Step.change(:backspace))
  for run in 0..choices.size.pow(6) {
    steps = List.filled_by(6, place => choices[run / choices.size.pow(place) % choices.size])
    expect_as_modeled(steps + [Step.change(:end)] + way_out)
  }
}
