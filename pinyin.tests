// Setting up an engine, typing a line and choosing from it. The other subjects have a file each in
// tests/.

import ./core/samples { sample_dictionary }
import ./tests/desktop { Desktop, written }

// ---- Setting up ----

test "a bad page size or dictionary is refused" {
  expect Engine.new(sample_dictionary, each(-1, 0, 10)) fails :page_size
  expect Engine.new("你\tni\n好", 5) fails :dictionary(BadLine { number: 2, .. })
}

test "a new engine doesn't assume that it's in a text field" {
  var desktop = Desktop { engine: Engine.new(sample_dictionary, 5) }
  desktop.write("ni ")
  expect desktop.document == "ni "
}

// ---- Typing and editing ----

test written {
  "nihao"           => ""
  "nihao "          => "你好"
  "nihao  1"        => "你好 1"
  "nihao,shijie!"   => "你好，世界！"
  "nihao，"         => "你好，"
  "celu,"           => "策略，"
  "woaiC"           => "我爱C"
  "xi'an1"          => "西安"
  "nihao32"         => "尼号"
  "nihao09 "        => "你好"
  "shi==-1"         => "使"
  "1 + 2 = 3 - 'A'" => "1 + 2 = 3 - ‘A’"
}

test "editing keys are the application's, except while there's a line" {
  key = each(
    Key.enter, :escape, :backspace, :delete, :left, :right, :home, :end, :up, :down, :page_up,
    :page_down,
  )
  var desktop = Desktop.new()
  expect desktop.send(key)
  desktop.write("ni")
  expect not desktop.send(key)
  expect desktop.document == if key is :enter { "ni" } else { "" }
  expect (desktop.window is none) == (key is :enter | :escape)
}

fn after_keys(pressed: [Key]) -> Text {
  var desktop = Desktop.new()
  desktop.write("shi")
  for key in pressed { desktop.send(key) }
  view = desktop.window else return "hidden"
  "{view.line} {view.cursor} {view.candidates[view.highlighted - 1]}"
}

test after_keys {
  [:left, :delete]                   => "sh 2 是"
  [:backspace]                       => "sh 2 是"
  [:home, :right]                    => "shi 1 是"
  [:home, :end]                      => "shi 3 是"
  [:down, :down, :up]                => "shi 3 时"
  [:page_down, :page_down, :page_up] => "shi 3 使"
}

test "an apostrophe that's put in later breaks a syllable, even one that was learned" {
  var desktop = Desktop.new()
  desktop.write("xian1xian")
  for _ in 0..2 { desktop.send(:left) }
  desktop.write("'")
  expect (try desktop.window).candidates == ["西安", "西", "洗", "喜"]

  desktop.send(:backspace)
  expect (try desktop.window).candidates[0] == "先"
}

// ---- Choosing ----

test "a click chooses as a digit does" {
  var desktop = Desktop.new()
  desktop.write("fangan")
  for number in [Int.min_value(), 0, 6, 2, 1] { desktop.follow(desktop.engine.click(number)) }
  expect desktop.document == "反感" and desktop.window is none
}

test "pages are as long as the daemon asked, and the last one says so" {
  page_size = each(1..=9)
  var desktop = Desktop { engine: Engine.new(sample_dictionary, page_size) }
  desktop.focus(:text)
  desktop.write("shi'")

  all = "是 时 事 十 市 使 式 试 石 师 诗 史".words().list()
  pages = all.chunks(page_size).list()
  for index, page in pages {
    view = try desktop.window
    expect view.candidates.join(" ") == page.join(" ")
    expect view.has_previous_page == (index > 0) and view.has_next_page == (index < pages.size - 1)
    desktop.send(:page_down)
  }
}

// ---- Who gets each key ----

test "shortcuts and unknown keys pass through, and leave the line alone" {
  var desktop = Desktop.new()
  desktop.write("ni")
  before = desktop.window
  expect desktop.send(:character('s'), is_shortcut: true)
  expect desktop.send(:other) and desktop.send(:character('\t'))
  expect desktop.window == before
}

test "a release goes where its press went, whatever has happened since" {
  var desktop = Desktop.new()
  expect desktop.send(:character(' '), code: 1)
  expect not desktop.send(:character('n'), code: 2)
  expect desktop.send(:character(' '), :release, code: 1)
  expect not desktop.send(:escape, code: 3)
  expect not desktop.send(:character('N'), :release, code: 2)
  expect desktop.send(:character('x'), :release, code: 4)
}

test "a consumed release doesn't act again" {
  key = each(
    Key.delete,
    :backspace,
    :left,
    :right,
    :up,
    :down,
    :page_down,
    :character('a'),
    :character('\''),
    :character('2'),
  )
  var desktop = Desktop.new()
  desktop.write("shishishi")
  for setup in [Key.left, :left, :left, :down, :down] { desktop.send(setup) }

  expect not desktop.send(key)
  pressed = desktop.window
  expect not desktop.send(key, :release)
  expect desktop.window == pressed and desktop.document == ""
}

test "a key that changes sides as it repeats isn't left stuck down" {
  var desktop = Desktop.new()
  expect desktop.send(:character('n'), is_shortcut: true)
  expect not desktop.send(:character('n'), :repeat)
  expect desktop.send(:character('n'), :release)

  expect not desktop.send(:backspace)
  expect desktop.send(:backspace, :repeat)
  expect desktop.send(:backspace, :release)
}

test "a held Enter commits the line once, and then goes to the application" {
  var desktop = Desktop.new()
  desktop.write("ni")
  expect not desktop.send(:enter) and desktop.document == "ni"
  expect desktop.send(:enter, :repeat) and desktop.send(:enter, :release)
  expect desktop.document == "ni"
}

// ---- Password fields ----

test "a password field gets its keys as typed, and teaches nothing" {
  var desktop = Desktop.new()
  before = desktop.engine.save_learned()
  desktop.write("nihao3")
  desktop.focus(:password)
  expect desktop.window is none

  desktop.follow(desktop.engine.click(1))
  desktop.write("shi3 ni")
  expect desktop.document == "shi3 ni" and desktop.window is none

  desktop.focus(:text)
  expect desktop.window is none and desktop.engine.save_learned() == before
}

test "a password field has no marks and no taps" {
  var desktop = Desktop.new()
  desktop.focus(:password)
  desktop.write(`a,"5⇧`)
  expect desktop.document == `a,"5` and desktop.indicator is :chinese

  desktop.focus(:text)
  desktop.write(`."`)
  expect desktop.document == `a,"5。“`

  desktop.focus(each(Field.all))
  desktop.shift(:press)
  desktop.focus(:text)
  desktop.shift(:release)
  expect desktop.indicator is :chinese
}

test "loading preferences doesn't leave a password field" {
  var desktop = Desktop.new()
  desktop.focus(:password)
  desktop.engine.load_learned("诗\tshi\t9")
  loaded = desktop.engine.save_learned()
  desktop.write("shi2")
  expect desktop.document == "shi2" and desktop.engine.save_learned() == loaded
}
