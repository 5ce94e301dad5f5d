// What a commit teaches, and how that is saved and loaded.

import pinyin { BadLine, Engine, Key }
import ./desktop { Desktop }

// ---- What is learned ----

test "punctuation teaches what it commits, even if letters are left" {
  var desktop = Desktop.new()
  desktop.write(each("shi", "shiv"))
  desktop.send(:down)
  desktop.write(",shi ")
  expect desktop.document.ends_with("，时")
}

test "a name that was put together once is offered whole, even by its initials after a restart" {
  var desktop = Desktop.new()
  desktop.write("nihao=33nihao ")
  expect desktop.document == "倪豪倪豪"

  var restarted = Desktop.new()
  restarted.engine.load_learned(desktop.engine.save_learned())
  restarted.write("nh ")
  expect restarted.document == "倪豪"
}

test "a selection that's undone or canceled teaches nothing" {
  var desktop = Desktop.new()
  before = desktop.engine.save_learned()
  desktop.write("nihao3")
  desktop.send(each(Key.backspace, :escape))
  desktop.send(:enter)
  expect desktop.engine.save_learned() == before
}

test "a phrase that's chosen before it's finished counts, however often its parts were chosen" {
  var desktop = Desktop.new()
  desktop.write("ni1hao1".repeat(40) + "nihao32")
  expect desktop.document.ends_with("尼号")
  for _ in 0..50 {
    desktop.write("niha")
    desktop.choose("你好")
  }

  expect desktop.saved() == ["好 40", "号 1", "你 40", "尼 1", "尼号 1", "你好 50"]
  expect desktop.first_for("nihao") == "你好"
}

test "a rare phrase with common parts is learned whole, and can be forgotten" {
  var desktop = Desktop.new("你\tni\t100\n好\thao\t100\n你好\tni hao\t0\n哈哈\tha ha\t0")
  desktop.write("niha1")
  expect desktop.document == "你好" and desktop.saved() == ["你好 1"]
  expect desktop.forget("你好")
}

// ---- Learned files ----

test "a choice still counts if the learned file has its phrase twice" {
  var desktop = Desktop.new()
  desktop.engine.load_learned("时\tshi\t52\n事\tshi\t1\n事\tshi\t50\n")
  desktop.write("shi2shi2shi ")
  expect desktop.document == "事事事"
}

test "loading preferences doesn't reorder a page that's on the screen" {
  var desktop = Desktop.new()
  desktop.write("shi")
  desktop.engine.load_learned("诗\tshi\t9")
  desktop.write("1shi1")
  expect desktop.document == "是诗"
}

test "a learned file that a crash filled with zeros is refused" {
  var desktop = Desktop.new()
  damaged = "啊\ta\t1\n\u{0}\u{0}好\thao\t9\n"
  expect desktop.engine.load_learned(damaged) fails BadLine { number: 2, fault: :zero_byte }

  desktop.write("hao ")
  expect desktop.document == "好"
}

test "a file with CR alone for line ends is refused, even if it begins with a comment" {
  file = "# mine\r尼号\tni hao\t1\r"
  expect Engine.new(file, 5) fails :dictionary(BadLine { number: 1, .. })

  var desktop = Desktop.new()
  desktop.write("shi2")
  expect desktop.engine.load_learned(file) fails BadLine { number: 1, .. }
  expect desktop.saved() == ["时 1"]

  desktop.engine.load_learned(file.replace("\r", "\r\n"))
  expect desktop.saved() == ["尼号 1"]
}
