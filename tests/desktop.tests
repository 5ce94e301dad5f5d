// Helpers for the tests that drive a whole engine, from only what a daemon can see.

import pinyin { Engine, Field, Instructions, Key, KeyEvent, Mode, Stroke, View }
import ../core/phrases
import ../core/samples { sample_dictionary }

// A daemon and an application, which do as the engine says.
pub data Desktop {
  engine: Engine,
  document: Text = "",
  window: View? = none,
  indicator: Mode = :chinese,
}

pub fn Desktop.new(dictionary: [u8] = sample_dictionary) -> Desktop {
  var desktop = Desktop { engine: Engine.new(dictionary, 5) }
  desktop.focus(:text)
  desktop
}

pub fn Desktop.follow(edit self, instructions: Instructions) {
  @document.add(instructions.commit)
  @window = instructions.show
  @indicator = instructions.mode
}

pub fn Desktop.focus(edit self, field: Field) { @follow(@engine.focus(field)) }

pub fn Desktop.ask_for(edit self, mode: Mode) { @follow(@engine.set_mode(mode)) }

pub fn Desktop.forget(edit self, text: [u8]) -> Bool {
  answer = @engine.forget(text)
  @follow(answer.instructions)
  answer.was_learned
}

// Returns whether the key was passed through.
pub fn Desktop.send(
  edit self,
  key: Key,
  stroke: Stroke = :press,
  is_shortcut: Bool = false,
  code: u32 = 0,
) -> ignorable Bool {
  instructions = @engine.key(KeyEvent { code, key, stroke, is_shortcut })
  @follow(instructions)
  if instructions.pass_through
      and not is_shortcut
      and stroke is not :release
      and key is :character(point)
      and Char.of(point) is some(c) {
    @document.push_char(c)
  }

  instructions.pass_through
}

pub const left_shift: u32 = 42
pub const right_shift: u32 = 54

pub fn Desktop.shift(edit self, stroke: Stroke, is_shortcut: Bool = false, code: u32 = left_shift) {
  expect @send(:shift, stroke, is_shortcut, code)
}

// Presses and releases each key, where ⇧ is Shift.
pub fn Desktop.write(edit self, typed: Str) {
  for c in typed.chars {
    for stroke in [Stroke.press, :release] {
      if c == '⇧' { @shift(stroke) } else { @send(:character(u32(Int(c))), stroke) }
    }
  }
}

pub fn Desktop.choose(edit self, text: Str) {
  at = (@window else panic("no window")).candidates.find(text) else panic("not on the page")
  @follow(@engine.click(at + 1))
}

pub fn Desktop.page(self) -> Text { @window.map(view => view.candidates.join(" ")) else "hidden" }

// Types some letters, and returns their first page before it drops them.
pub fn Desktop.page_for(edit self, letters: Str) -> Text {
  @write(letters)
  page = @page()
  @send(:escape)
  page
}

pub fn Desktop.first_for(edit self, letters: Str) -> Text { @page_for(letters).cut(' ').0 }

// Returns each phrase in a save, with its count.
pub fn Desktop.saved(self) -> List<Text> {
  phrases.parse(@engine.save_learned(), :learned)
    .map(phrase => "{phrase.text} {phrase.times_chosen}")
}

// Returns what the application has after these keys, with the sample dictionary.
pub fn written(typed: Str) -> Text {
  var desktop = Desktop.new()
  desktop.write(typed)
  desktop.document
}

// Presses a key, for a test that reads the instructions itself.
pub fn press(edit engine: Engine, key: Key) -> Instructions {
  engine.key(KeyEvent { code: 0, key, stroke: :press, is_shortcut: false })
}
