// Switching between Chinese and English.

import pinyin { Field, Mode, Stroke }
import ./desktop { Desktop, right_shift }

// ---- Asking for a mode ----

test "asking for English commits the line as Enter does, and asking for Chinese leaves it" {
  var desktop = Desktop.new()
  desktop.write("xi'an2")
  shown = try desktop.window
  expect shown.line == "西an"

  desktop.ask_for(:chinese)
  expect desktop.window == shown and desktop.document == "" and desktop.indicator is :chinese

  desktop.ask_for(:english)
  expect desktop.window is none and desktop.document == "西an" and desktop.indicator is :english
  expect desktop.saved() == ["西 1"]
}

test "English can be asked for in any field, and lasts until Chinese is" {
  var desktop = Desktop.new()
  desktop.focus(each(Field.all))
  desktop.ask_for(:english)
  expect desktop.indicator is :english

  desktop.focus(:text)
  expect desktop.indicator is :english
  desktop.write("ni1, hao")
  desktop.follow(desktop.engine.click(1))
  expect desktop.window is none and desktop.indicator is :english and desktop.saved().is_empty()

  desktop.ask_for(:chinese)
  desktop.write("ni1")
  expect desktop.document == "ni1, hao你" and desktop.indicator is :chinese
}

// ---- Tapping Shift ----

test "a tap of Shift commits the line and switches modes, as it comes up" {
  var desktop = Desktop.new()
  desktop.write("hello")
  shown = try desktop.window
  desktop.shift(:press)
  expect desktop.window == shown and desktop.document == "" and desktop.indicator is :chinese

  desktop.shift(:release)
  expect desktop.window is none and desktop.document == "hello" and desktop.indicator is :english

  desktop.write(" world,")
  desktop.focus(:text)
  desktop.write(" world,⇧.")
  expect desktop.document == "hello world, world,。" and desktop.indicator is :chinese
  expect desktop.saved().is_empty()
}

table Interruption       | spoils_a_tap: Bool {
  press                  | true
  shortcut               | true
  repeat                 | true
  other_shift            | true
  other_shifts_repeat    | true
  click                  | true
  focus                  | true
  there_and_back         | true
  release                | false
  other_shifts_release   | false
  own_repeat             | false
  own_repeat_as_shortcut | false
  same_mode              | false
}

test "what happens while Shift is down may spoil its tap" {
  (mode, other_mode) = each((Mode.chinese, Mode.english), (Mode.english, Mode.chinese))
  interruption = each(Interruption.all)
  var desktop = Desktop.new()
  desktop.ask_for(mode)
  desktop.shift(:press)
  match interruption {
    :press => desktop.write("A")
    :shortcut => desktop.send(:other, is_shortcut: true)
    :repeat => desktop.send(:left, :repeat)
    :other_shift => desktop.shift(:press, code: right_shift)
    :other_shifts_repeat => desktop.shift(:repeat, code: right_shift)
    :click => desktop.follow(desktop.engine.click(0))
    :focus => desktop.focus(:text)
    :there_and_back => for next in [other_mode, mode] { desktop.ask_for(next) }
    :release => desktop.send(:left, :release)
    :other_shifts_release => desktop.shift(:release, code: right_shift)
    :own_repeat => desktop.shift(:repeat)
    :own_repeat_as_shortcut => desktop.shift(:repeat, is_shortcut: true)
    :same_mode => desktop.ask_for(mode)
  }

  desktop.shift(:repeat)  // This mustn't mend a tap that was spoiled.
  expect desktop.indicator == mode
  desktop.shift(:release)
  expect desktop.indicator == if interruption.spoils_a_tap { mode } else { other_mode }
}

test "Shift isn't tapped if it goes down or comes up as a shortcut" {
  shortcut = each(Stroke.press, :release)
  var desktop = Desktop.new()
  for stroke in [Stroke.press, :release] { desktop.shift(stroke, is_shortcut: stroke == shortcut) }
  expect desktop.indicator is :chinese

  desktop.shift(:release)
  expect desktop.indicator is :chinese
}

// ---- Keys that are down across a switch ----

test "a key that's down across a switch isn't left stuck" {
  var desktop = Desktop.new()
  desktop.send(:character('n'))
  desktop.shift(:press)
  expect not desktop.send(:character('n'), :release)
  desktop.shift(:release)
  expect desktop.document == "n" and desktop.indicator is :english

  desktop.write("⇧")
  expect not desktop.send(:character('n'))
  desktop.write("⇧")
  expect desktop.send(:character('n'), :repeat) and desktop.send(:character('n'), :release)
  expect desktop.document == "nnn"

  desktop.shift(:press, is_shortcut: true)
  desktop.shift(:release)
  expect desktop.indicator is :english
}

test "a release is consumed in English if its press was in Chinese" {
  var desktop = Desktop.new()
  desktop.send(:character('n'))
  desktop.write("⇧")
  expect not desktop.send(:character('n'), :release) and desktop.document == "n"
}
