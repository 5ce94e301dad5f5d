// Forgetting a learned phrase.

import pinyin { Field, Key }
import ./desktop { Desktop }

// ---- What is forgotten ----

test "a forgotten phrase is no longer saved or offered, and its parts are" {
  var desktop = Desktop.new()
  desktop.write("nihao32nihao")
  expect desktop.document == "尼号" and desktop.page() == "尼号 你好 尼 你 泥"

  desktop.send(:escape)
  expect desktop.forget("尼号")
  expect desktop.saved() == ["号 1", "尼 1"]
  desktop.write("nihao")
  expect desktop.page() == "你好 尼 你 泥 拟"
}

test "forgetting a part keeps the longer phrase, and can only be done once" {
  var desktop = Desktop.new()
  desktop.write("nihao32")
  expect desktop.forget("尼")
  expect not desktop.forget("尼")
  expect desktop.saved() == ["号 1", "尼号 1"]
  desktop.write("nihao")
  expect desktop.page() == "尼号 你好 你 尼 泥"
}

test "there's nothing to forget for text that wasn't learned" {
  var desktop = Desktop.new()
  desktop.write("shi2")
  for text in ["你好", "", "时 ", "时\u{0}", "shi"] { expect not desktop.forget(text) }
  expect not desktop.forget([0xff])
  expect not desktop.forget("时".bytes[..2])
  expect desktop.saved() == ["时 1"]
  desktop.write("nihao ")
  expect desktop.document == "时你好"
}

test "a phrase that was loaded is forgotten under every pinyin" {
  var desktop = Desktop.new()
  desktop.engine.load_learned("地\tde\t3\n地\tdi\t2\n时\tshi\t4\n")
  expect desktop.forget("地")
  expect desktop.saved() == ["时 4"]
}

test "choosing a forgotten phrase teaches it afresh" {
  var desktop = Desktop.new()
  desktop.write("shi2shi1shi1")
  expect desktop.forget("时")
  desktop.write("shi")
  expect desktop.page() == "是 时 事 十 市"
  desktop.write("2")
  expect desktop.document == "时时时时" and desktop.saved() == ["时 1"]
}

test "a forgotten name leads as a sentence until its parts are forgotten too" {
  var desktop = Desktop.new()
  desktop.write("an'gan42")
  expect desktop.document == "案感"
  expect desktop.forget("案感")
  expect desktop.first_for("an'gan") == "案感"

  expect desktop.forget("案") and desktop.forget("感")
  expect desktop.first_for("an'gan") == "按干"
  expect desktop.saved().is_empty()
}

// ---- What is left alone ----

test "forgetting works in English and a password field, and keeps the mode and a quote's turn" {
  var desktop = Desktop.new()
  desktop.write(`nihao32"`)
  expect desktop.forget("尼号")
  desktop.write(`"`)

  desktop.ask_for(:english)
  desktop.focus(each(Field.password, :no_field))
  expect desktop.forget("尼")
  expect desktop.saved() == ["号 1"] and desktop.window is none and desktop.indicator is :english
  desktop.focus(:text)
  expect desktop.document == "尼号“”" and desktop.indicator is :english
}

test "forgetting doesn't end a number or spoil a tap" {
  var desktop = Desktop.new()
  desktop.write("nihao323")
  expect desktop.forget("尼")
  desktop.write(".")
  desktop.shift(:press)
  expect desktop.forget("号")
  desktop.shift(:release)
  expect desktop.document == "尼号3." and desktop.indicator is :english
}

// ---- Forgetting during a line ----

test "a phrase that's on the screen goes at once, and a digit takes what's shown in its place" {
  var desktop = Desktop.new()
  desktop.write("nihao32nihao")
  for key in [Key.left, :page_down] { desktop.send(key) }
  expect desktop.forget("尼号")

  view = try desktop.window
  expect view.line == "ni hao" and view.cursor == 5 and view.highlighted == 1
  expect desktop.page() == "你好 尼 你 泥 拟"
  desktop.write("1")
  expect desktop.document == "尼号你好" and desktop.saved() == ["号 1", "尼 1", "你好 1"]
}

test "forgetting keeps the page and the highlight if the list doesn't change" {
  var desktop = Desktop.new()
  desktop.write("nihao32shi=")
  desktop.send(:down)
  shown = try desktop.window
  expect desktop.forget("尼号") and desktop.window == shown
  expect not desktop.forget("式") and desktop.window == shown
}

test "a sentence with a forgotten phrase's text only teaches its own words" {
  var desktop = Desktop.new()
  desktop.engine.load_learned("我爱\two ai\t9")
  desktop.write("woai")
  shown = try desktop.window
  expect desktop.forget("我爱") and desktop.window == shown
  desktop.write(" ")
  expect desktop.document == "我爱" and desktop.saved() == ["爱 1", "我 1"]
}

test "a selection from before a phrase was forgotten is committed, but doesn't teach it again" {
  var desktop = Desktop.new()
  desktop.write("nihao32nihao3")
  expect desktop.forget("尼")
  expect (try desktop.window).line == "尼hao"
  if each(true, false) { desktop.send(:enter) } else { desktop.write("⇧") }
  expect desktop.document == "尼号尼hao" and desktop.saved() == ["号 1", "尼号 1"]
}

test "a line with a forgotten selection still teaches its other phrases" {
  var desktop = Desktop.new()
  desktop.write("nihao32nihao3")
  expect desktop.forget("尼")
  desktop.write(each("1", " ", ","))
  expect desktop.document.starts_with("尼号尼号") and desktop.saved() == ["号 2", "尼号 2"]
}

test "a sentence that was selected teaches its words, apart from one that's forgotten since" {
  var desktop = Desktop.new()
  desktop.write("wo1woaiv ")
  expect desktop.forget("我")
  desktop.send(:enter)
  expect desktop.document == "我我爱v" and desktop.saved() == ["爱 1"]
}

// After 尼号 is learned, this types some letters, takes each step and presses Enter. A step forgets
// a phrase (-), undoes a selection (<) or chooses a candidate.
fn saved_after(letters: Str, steps: Str) -> Text {
  var desktop = Desktop.new()
  desktop.write("nihao32{letters}")
  for step in steps.words() {
    if step.strip_prefix("-") is some(text) {
      _ = desktop.forget(text)
    } else if step == "<" {
      desktop.send(:backspace)
    } else {
      desktop.choose(step)
    }
  }

  desktop.send(:enter)
  desktop.saved().join(", ")
}

test saved_after {
  "nihaoma", "尼 号 -尼号"         => "号 2, 尼 2"
  "nihaoma", "尼 号 -尼 -号 -尼号" => ""
  "nihaomav", "尼 号 吗 -尼号 <"   => "号 2, 尼 2"
  "nihaomav", "尼 号 -尼号 吗 <"   => "号 2, 尼 2"
  "nihaoma", "尼 号 -尼号 吗"      => "号 2, 吗 1, 尼 2, 尼号吗 1"
  "nihaoma", "尼 号 -尼号 < 号"    => "号 2, 尼 2, 尼号 1"
  "nihao", "尼 -尼号 号"           => "号 2, 尼 2, 尼号 1"
  "nihao", "尼 -尼 < 尼"           => "号 1, 尼 1, 尼号 1"
  "nini", "尼 -尼 尼"              => "号 1, 尼 1, 尼号 1, 尼尼 1"
  "nihao", "你 -你"                => "号 1, 尼 1, 你 1, 尼号 1"
}
