import ./core/samples { sample_dictionary }
import ./tests/desktop { Desktop, right_shift, written }

test written {
  "nihao"           => ""
  "nihao "          => "你好"
  "nihao  1"        => "你好 1"
  "nihao,shijie!"   => "你好，世界！"
  "nihao，"         => "你好，"
  "celu,"           => "策略，"
  "woaiC"           => "我爱C"
  "xi'an1"          => "西安"
  "nihao32"         => "尼号"
  "nihao09 "        => "你好"
  "shi==-1"         => "使"
  "1 + 2 = 3 - 'A'" => "1 + 2 = 3 - ‘A’"
}

fn punctuated(typed: Str, pressed: [Key]) -> Text {
  var desktop = Desktop.new()
  desktop.write(typed)
  for key in pressed { desktop.send(key) }
  desktop.write(",")
  expect desktop.window is none
  desktop.document
}

test punctuated {
  "shi", [:down]             => "时，"
  "shi", [:page_down, :down] => "式，"
  "shi", [:down, :home]      => "时，"
  "xi'an", [:down]           => "西an，"
  "nihao3", [:down]          => "尼号，"
  "niv1", []                 => "你v，"
}

test "editing keys are the application's, except while there's a line" {
  key = each(
    Key.enter, :escape, :backspace, :delete, :left, :right, :home, :end, :up, :down, :page_up,
    :page_down,
  )
  var desktop = Desktop.new()
  expect desktop.send(key)
  desktop.write("ni")
  expect not desktop.send(key)
  expect desktop.document == if key is :enter { "ni" } else { "" }
  expect (desktop.window is none) == (key is :enter | :escape)
}

fn after_keys(pressed: [Key]) -> Text {
  var desktop = Desktop.new()
  desktop.write("shi")
  for key in pressed { desktop.send(key) }
  view = desktop.window else return "hidden"
  "{view.line} {view.cursor} {view.candidates[view.highlighted - 1]}"
}

test after_keys {
  [:left, :delete]                   => "sh 2 是"
  [:backspace]                       => "sh 2 是"
  [:home, :right]                    => "shi 1 是"
  [:home, :end]                      => "shi 3 是"
  [:down, :down, :up]                => "shi 3 时"
  [:page_down, :page_down, :page_up] => "shi 3 使"
}

test "shortcuts and unknown keys pass through, and leave the line alone" {
  var desktop = Desktop.new()
  desktop.write("ni")
  before = desktop.window
  expect desktop.send(:character('s'), is_shortcut: true)
  expect desktop.send(:other) and desktop.send(:character('\t'))
  expect desktop.window == before
}

test "a release goes where its press went, whatever has happened since" {
  var desktop = Desktop.new()
  expect desktop.send(:character(' '), code: 1)
  expect not desktop.send(:character('n'), code: 2)
  expect desktop.send(:character(' '), :release, code: 1)
  expect not desktop.send(:escape, code: 3)
  expect not desktop.send(:character('N'), :release, code: 2)
  expect desktop.send(:character('x'), :release, code: 4)
}

test "a consumed release doesn't act again" {
  key = each(
    Key.delete,
    :backspace,
    :left,
    :right,
    :up,
    :down,
    :page_down,
    :character('a'),
    :character('\''),
    :character('2'),
  )
  var desktop = Desktop.new()
  desktop.write("shishishi")
  for setup in [Key.left, :left, :left, :down, :down] { desktop.send(setup) }

  expect not desktop.send(key)
  pressed = desktop.window
  expect not desktop.send(key, :release)
  expect desktop.window == pressed and desktop.document == ""
}

test "a key that changes sides as it repeats isn't left stuck down" {
  var desktop = Desktop.new()
  expect desktop.send(:character('n'), is_shortcut: true)
  expect not desktop.send(:character('n'), :repeat)
  expect desktop.send(:character('n'), :release)

  expect not desktop.send(:backspace)
  expect desktop.send(:backspace, :repeat)
  expect desktop.send(:backspace, :release)
}

test "an apostrophe that's put in later breaks a syllable, even one that was learned" {
  var desktop = Desktop.new()
  desktop.write("xian1xian")
  for _ in 0..2 { desktop.send(:left) }
  desktop.write("'")
  expect (try desktop.window).candidates == ["西安", "西", "洗", "喜"]

  desktop.send(:backspace)
  expect (try desktop.window).candidates[0] == "先"
}

test "a click chooses as a digit does" {
  var desktop = Desktop.new()
  desktop.write("fangan")
  for number in [Int.min_value(), 0, 6, 2, 1] { desktop.follow(desktop.engine.click(number)) }
  expect desktop.document == "反感" and desktop.window is none
}

test "pages are as long as the daemon asked, and the last one says so" {
  page_size = each(1..=9)
  var desktop = Desktop { engine: Engine.new(sample_dictionary, page_size) }
  desktop.focus(:text)
  desktop.write("shi'")

  all = "是 时 事 十 市 使 式 试 石 师 诗 史".words().list()
  pages = all.chunks(page_size).list()
  for index, page in pages {
    view = try desktop.window
    expect view.candidates.join(" ") == page.join(" ")
    expect view.has_previous_page == (index > 0) and view.has_next_page == (index < pages.size - 1)
    desktop.send(:page_down)
  }
}

test "a bad page size or dictionary is refused" {
  expect Engine.new(sample_dictionary, each(-1, 0, 10)) fails :page_size
  expect Engine.new("你\tni\n好", 5) fails :dictionary(BadLine { number: 2, .. })
}

test "a password field gets its keys as typed, and teaches nothing" {
  var desktop = Desktop.new()
  before = desktop.engine.save_learned()
  desktop.write("nihao3")
  desktop.focus(:password)
  expect desktop.window is none

  desktop.follow(desktop.engine.click(1))
  desktop.write("shi3 ni")
  expect desktop.document == "shi3 ni" and desktop.window is none

  desktop.focus(:text)
  expect desktop.window is none and desktop.engine.save_learned() == before
}

test "loading preferences doesn't leave a password field" {
  var desktop = Desktop.new()
  desktop.focus(:password)
  desktop.engine.load_learned("诗\tshi\t9")
  loaded = desktop.engine.save_learned()
  desktop.write("shi2")
  expect desktop.document == "shi2" and desktop.engine.save_learned() == loaded
}

test "a new engine doesn't assume that it's in a text field" {
  var desktop = Desktop { engine: Engine.new(sample_dictionary, 5) }
  desktop.write("ni ")
  expect desktop.document == "ni "
}

test "asking for English commits the line as Enter does, and asking for Chinese leaves it" {
  var desktop = Desktop.new()
  desktop.write("xi'an2")
  shown = try desktop.window
  expect shown.line == "西an"

  desktop.ask_for(:chinese)
  expect desktop.window == shown and desktop.document == "" and desktop.indicator is :chinese

  desktop.ask_for(:english)
  expect desktop.window is none and desktop.document == "西an" and desktop.indicator is :english
  expect desktop.saved() == ["西 1"]
}

test "English can be asked for in any field, and lasts until Chinese is" {
  var desktop = Desktop.new()
  desktop.focus(each(Field.all))
  desktop.ask_for(:english)
  expect desktop.indicator is :english

  desktop.focus(:text)
  expect desktop.indicator is :english
  desktop.write("ni1, hao")
  desktop.follow(desktop.engine.click(1))
  expect desktop.window is none and desktop.indicator is :english and desktop.saved().is_empty()

  desktop.ask_for(:chinese)
  desktop.write("ni1")
  expect desktop.document == "ni1, hao你" and desktop.indicator is :chinese
}

test "a tap of Shift commits the line and switches modes, as it comes up" {
  var desktop = Desktop.new()
  desktop.write("hello")
  shown = try desktop.window
  desktop.shift(:press)
  expect desktop.window == shown and desktop.document == "" and desktop.indicator is :chinese

  desktop.shift(:release)
  expect desktop.window is none and desktop.document == "hello" and desktop.indicator is :english

  desktop.write(" world,")
  desktop.focus(:text)
  desktop.write(" world,⇧.")
  expect desktop.document == "hello world, world,。" and desktop.indicator is :chinese
  expect desktop.saved().is_empty()
}

table Interruption       | spoils_a_tap: Bool {
  press                  | true
  shortcut               | true
  repeat                 | true
  other_shift            | true
  other_shifts_repeat    | true
  click                  | true
  focus                  | true
  there_and_back         | true
  release                | false
  other_shifts_release   | false
  own_repeat             | false
  own_repeat_as_shortcut | false
  same_mode              | false
}

test "what happens while Shift is down may spoil its tap" {
  (mode, other_mode) = each((Mode.chinese, Mode.english), (Mode.english, Mode.chinese))
  interruption = each(Interruption.all)
  var desktop = Desktop.new()
  desktop.ask_for(mode)
  desktop.shift(:press)
  match interruption {
    :press => desktop.write("A")
    :shortcut => desktop.send(:other, is_shortcut: true)
    :repeat => desktop.send(:left, :repeat)
    :other_shift => desktop.shift(:press, code: right_shift)
    :other_shifts_repeat => desktop.shift(:repeat, code: right_shift)
    :click => desktop.follow(desktop.engine.click(0))
    :focus => desktop.focus(:text)
    :there_and_back => for next in [other_mode, mode] { desktop.ask_for(next) }
    :release => desktop.send(:left, :release)
    :other_shifts_release => desktop.shift(:release, code: right_shift)
    :own_repeat => desktop.shift(:repeat)
    :own_repeat_as_shortcut => desktop.shift(:repeat, is_shortcut: true)
    :same_mode => desktop.ask_for(mode)
  }

  desktop.shift(:repeat)  // This mustn't mend a tap that was spoiled.
  expect desktop.indicator == mode
  desktop.shift(:release)
  expect desktop.indicator == if interruption.spoils_a_tap { mode } else { other_mode }
}

test "Shift isn't tapped if it goes down or comes up as a shortcut" {
  shortcut = each(Stroke.press, :release)
  var desktop = Desktop.new()
  for stroke in [Stroke.press, :release] { desktop.shift(stroke, is_shortcut: stroke == shortcut) }
  expect desktop.indicator is :chinese

  desktop.shift(:release)
  expect desktop.indicator is :chinese
}

test "a key that's down across a switch isn't left stuck" {
  var desktop = Desktop.new()
  desktop.send(:character('n'))
  desktop.shift(:press)
  expect not desktop.send(:character('n'), :release)
  desktop.shift(:release)
  expect desktop.document == "n" and desktop.indicator is :english

  desktop.write("⇧")
  expect not desktop.send(:character('n'))
  desktop.write("⇧")
  expect desktop.send(:character('n'), :repeat) and desktop.send(:character('n'), :release)
  expect desktop.document == "nnn"

  desktop.shift(:press, is_shortcut: true)
  desktop.shift(:release)
  expect desktop.indicator is :english
}

test "a release is consumed in English if its press was in Chinese" {
  var desktop = Desktop.new()
  desktop.send(:character('n'))
  desktop.write("⇧")
  expect not desktop.send(:character('n'), :release) and desktop.document == "n"
}

test "a mark is consumed, is committed with its line, and isn't learned" {
  var desktop = Desktop.new()
  desktop.write("nihao")
  expect not desktop.send(:character(',')) and desktop.document == "你好，"
  expect not desktop.send(:character(','), :release)

  for c in "shijie !^@".bytes { expect desktop.send(:character(c)) == (c == '@') }
  expect desktop.document == "你好，世界！……@"
  expect desktop.saved() == ["你好 1", "世界 1"]
}

test "each key has its mark in Chinese, and other punctuation stays as it is" {
  expect written(`,.?!:;\()<>[]^_$`) == "，。？！：；、（）《》【】……——￥"
  expect written(`⇧,.?!:;\()<>[]^_$`) == `,.?!:;\()<>[]^_$`
  expect written(`~@#%&*-=+{}|/A`) == `~@#%&*-=+{}|/A`
  expect written("ni@ni/") == "你@你/"
}

test "each repeat gives a mark, and a shortcut gives none" {
  var desktop = Desktop.new()
  desktop.write("ni")
  expect desktop.send(:character('.'), is_shortcut: true) and desktop.document == ""
  for stroke in [Stroke.press, :repeat, :repeat, :release] {
    expect not desktop.send(:character('.'), stroke)
  }

  expect desktop.document == "你。。。"
}

test "quotes open and close by turns, and open again when the focus moves" {
  var desktop = Desktop.new()
  desktop.write(`"nihao""'xi'an '"`)
  expect desktop.document == "“你好”“‘西安’”"

  desktop.document = ""
  desktop.write(`"'`)
  desktop.focus(:text)
  desktop.write(`"'`)
  expect desktop.document == "“‘“‘"
}

test "a quote that passes through doesn't take a turn" {
  expect written(`"'⇧"'⇧"'`) == `“‘"'”’`

  var desktop = Desktop.new()
  for c in `"'`.bytes { expect desktop.send(:character(c), is_shortcut: true) }
  desktop.write(`"'`)
  expect desktop.document == "“‘"
}

test "all of a number passes through, even with Shift in it" {
  var desktop = Desktop.new()
  for c in "3.14 1,000 3".bytes { expect desktop.send(:character(c)) }
  desktop.shift(:press)
  desktop.write(":")
  desktop.shift(:release)
  desktop.write("30")
  expect desktop.document == "3.14 1,000 3:30" and desktop.indicator is :chinese
}

test "only a point, a comma or a colon goes on with a number, and only straight after a digit" {
  expect written("3..") == "3.。"
  expect written("3 .") == "3 。"
  expect written("3;9?") == "3；9？"
  expect written("ni1.") == "你。"
  expect written("ni0.") == "你。"
  expect written("3⇧⇧.") == "3。"
  expect written(`"⇧mp3⇧."`) == "“mp3。”"
}

test "a shortcut or a move of the focus ends a number" {
  var desktop = Desktop.new()
  desktop.write("1")
  desktop.send(:character('5'), is_shortcut: true)
  desktop.write(".2")
  desktop.focus(:text)
  desktop.write(".")
  expect desktop.document == "1。2。"
}

test "a release, a click and asking for the current mode don't end a number" {
  var desktop = Desktop.new()
  desktop.write("3")
  desktop.send(:left, :release)
  desktop.follow(desktop.engine.click(1))
  desktop.ask_for(:chinese)
  expect desktop.send(:character('.'))

  // The application saw the key go down, so it sees it come up.
  expect not desktop.send(:character('.'), :repeat) and desktop.send(:character('.'), :release)
  expect desktop.document == "3.。"
}

test "a password field has no marks and no taps" {
  var desktop = Desktop.new()
  desktop.focus(:password)
  desktop.write(`a,"5⇧`)
  expect desktop.document == `a,"5` and desktop.indicator is :chinese

  desktop.focus(:text)
  desktop.write(`."`)
  expect desktop.document == `a,"5。“`

  desktop.focus(each(Field.all))
  desktop.shift(:press)
  desktop.focus(:text)
  desktop.shift(:release)
  expect desktop.indicator is :chinese
}
