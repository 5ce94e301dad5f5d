// Chinese punctuation marks.

import pinyin { Key, Stroke }
import ./desktop { Desktop, written }

// ---- Marks ----

test "each key has its mark in Chinese, and other punctuation stays as it is" {
  expect written(`,.?!:;\()<>[]^_$`) == "，。？！：；、（）《》【】……——￥"
  expect written(`⇧,.?!:;\()<>[]^_$`) == `,.?!:;\()<>[]^_$`
  expect written(`~@#%&*-=+{}|/A`) == `~@#%&*-=+{}|/A`
  expect written("ni@ni/") == "你@你/"
}

test "a mark is consumed, is committed with its line, and isn't learned" {
  var desktop = Desktop.new()
  desktop.write("nihao")
  expect not desktop.send(:character(',')) and desktop.document == "你好，"
  expect not desktop.send(:character(','), :release)

  for c in "shijie !^@".bytes { expect desktop.send(:character(c)) == (c == '@') }
  expect desktop.document == "你好，世界！……@"
  expect desktop.saved() == ["你好 1", "世界 1"]
}

test "each repeat gives a mark, and a shortcut gives none" {
  var desktop = Desktop.new()
  desktop.write("ni")
  expect desktop.send(:character('.'), is_shortcut: true) and desktop.document == ""
  for stroke in [Stroke.press, :repeat, :repeat, :release] {
    expect not desktop.send(:character('.'), stroke)
  }

  expect desktop.document == "你。。。"
}

fn punctuated(typed: Str, pressed: [Key]) -> Text {
  var desktop = Desktop.new()
  desktop.write(typed)
  for key in pressed { desktop.send(key) }
  desktop.write(",")
  expect desktop.window is none
  desktop.document
}

test punctuated {
  "shi", [:down]             => "时，"
  "shi", [:page_down, :down] => "式，"
  "shi", [:down, :home]      => "时，"
  "xi'an", [:down]           => "西an，"
  "nihao3", [:down]          => "尼号，"
  "niv1", []                 => "你v，"
}

// ---- Quotes ----

test "quotes open and close by turns, and open again when the focus moves" {
  var desktop = Desktop.new()
  desktop.write(`"nihao""'xi'an '"`)
  expect desktop.document == "“你好”“‘西安’”"

  desktop.document = ""
  desktop.write(`"'`)
  desktop.focus(:text)
  desktop.write(`"'`)
  expect desktop.document == "“‘“‘"
}

test "a quote that passes through doesn't take a turn" {
  expect written(`"'⇧"'⇧"'`) == `“‘"'”’`

  var desktop = Desktop.new()
  for c in `"'`.bytes { expect desktop.send(:character(c), is_shortcut: true) }
  desktop.write(`"'`)
  expect desktop.document == "“‘"
}

// ---- Numbers ----

test "all of a number passes through, even with Shift in it" {
  var desktop = Desktop.new()
  for c in "3.14 1,000 3".bytes { expect desktop.send(:character(c)) }
  desktop.shift(:press)
  desktop.write(":")
  desktop.shift(:release)
  desktop.write("30")
  expect desktop.document == "3.14 1,000 3:30" and desktop.indicator is :chinese
}

test "only a point, a comma or a colon goes on with a number, and only straight after a digit" {
  expect written("3..") == "3.。"
  expect written("3 .") == "3 。"
  expect written("3;9?") == "3；9？"
  expect written("ni1.") == "你。"
  expect written("ni0.") == "你。"
  expect written("3⇧⇧.") == "3。"
  expect written(`"⇧mp3⇧."`) == "“mp3。”"
}

test "a shortcut or a move of the focus ends a number" {
  var desktop = Desktop.new()
  desktop.write("1")
  desktop.send(:character('5'), is_shortcut: true)
  desktop.write(".2")
  desktop.focus(:text)
  desktop.write(".")
  expect desktop.document == "1。2。"
}

test "a release, a click and asking for the current mode don't end a number" {
  var desktop = Desktop.new()
  desktop.write("3")
  desktop.send(:left, :release)
  desktop.follow(desktop.engine.click(1))
  desktop.ask_for(:chinese)
  expect desktop.send(:character('.'))

  // The application saw the key go down, so it sees it come up.
  expect not desktop.send(:character('.'), :repeat) and desktop.send(:character('.'), :release)
  expect desktop.document == "3.。"
}
