import ./samples { ascii, sample_dictionary }

// Returns the finished text, or else the line with its selected part in brackets.
fn outcome(typed: Str, commands: [Command]) -> Text {
  vocabulary = Vocabulary.new(sample_dictionary)
  var composition = Composition.new(Line.new(), vocabulary, 5)
  for letter in ascii(typed) { _ = composition.run(:change(:insert(letter)), vocabulary) }
  for command in commands {
    if composition.run(command, vocabulary) is some(line) {
      expect composition.view() is none
      return "finished {line.text()}"
    }
  }

  view = composition.view() else return "hidden"
  var line = copy view.line
  line.insert(view.cursor, "|")
  line.insert(view.selected_size, "]")
  "[{line}"
}

test outcome {
  "", []                                         => "hidden"
  "nihao", []                                    => "[]ni hao|"
  "xi''an'", []                                  => "[]xi''an'|"
  "vnihao", []                                   => "[]v ni hao|"
  "fangan", []                                   => "[]fang an|"
  "fangan", [:move(:next)]                       => "[]fan gan|"
  "fangan", [:move(:next), :change(:left)]       => "[]fan ga|n"
  "nih", [:change(:left)]                        => "[]ni| h"
  "nihaoma", [:choose(3)]                        => "[你]hao ma|"
  "nihaoma", [:choose(3), :change(:home)]        => "[你]|hao ma"
  "n'hma", [:choose(2), :change(:backspace)]     => "[]n'h ma|"
  "nihao", [:choose(0), :choose(6), :choose(-1)] => "[]ni hao|"
  "nihao", [:choose(2), :cancel]                 => "hidden"
  "nihao", [:accept]                             => "finished 你好"
  "nihao'", [:accept]                            => "finished 你好"
  "fangan", [:move(:next), :accept]              => "finished 反感"
  "shi", [:move(:next_page), :choose(2)]         => "finished 式"
  "nihao", [:choose(3), :choose(2)]              => "finished 尼号"
  "nihao", [:choose(2), :finish]                 => "finished 你hao"
  "xi'an", [:finish]                             => "finished xi'an"
  "niv", [:accept]                               => "[你]v|"
  "niv", [:accept, :accept]                      => "finished 你v"
  "niv", [:accept_and_finish]                    => "finished 你v"
}
