// Which candidates a user is offered, and in what order.

import ../core/samples { sample_dictionary }
import ./desktop { Desktop, written }

// ---- Counts and weights ----

test "what's chosen most comes first" {
  expect written("shi3shi ") == "事事"
  expect written("shi3shi shi2shi ") == "事事是事"
}

test "phrases that were chosen equally often go by dictionary weight, also after a restart" {
  var desktop = Desktop.new()
  desktop.write("shi5shi2")
  expect desktop.document == "市是" and desktop.page_for("shi") == "是 市 时 事 十"

  var restarted = Desktop.new()
  restarted.engine.load_learned(desktop.engine.save_learned())
  expect restarted.page_for("shi") == "是 市 时 事 十"
  restarted.write("shi2")
  expect restarted.first_for("shi") == "市"
}

test "weight settles equal counts across pinyin, and is 0 for a phrase that the dictionary lacks" {
  var desktop = Desktop.new()
  desktop.write("xian1xi1")
  expect desktop.page_for("x") == "先 西 想 下 学"

  desktop = Desktop.new()
  desktop.write("nihao32nihao2")
  expect desktop.document == "尼号你好" and desktop.page_for("nihao") == "你好 尼号 尼 你 泥"
}

test "a learned count of 0 ranks as never chosen, and is still saved" {
  var desktop = Desktop.new()
  desktop.engine.load_learned("史\tshi\t0\n案\tan\t0\n")
  expect desktop.page_for("shi") == "是 时 事 十 市"
  expect desktop.first_for("woan") == "我按"
  expect desktop.saved() == ["案 0", "史 0"]
}

test "a sentence takes the commoner of two words that were chosen equally often" {
  var desktop = Desktop.new()
  desktop.engine.load_learned("案\tan\t2\n按\tan\t2\n")
  expect desktop.first_for("woan") == "我按"
}

// ---- Sentences and guesses ----

test "a line that's too long for one sentence is converted as a shorter one would be" {
  opening = "jintiantianqihenhaowohenxiangqubeijingtiananmenchifan"
  expect written("womenxianzaijian ") == "我们现在见"
  expect written("{opening}womenxianzaijian  ") == written("{opening} ") + "我们现在见"
}

test "a sentence keeps a syllable that's typed in full, however common a longer one is" {
  var desktop = Desktop.new("我\two\t40000\n饿\te\t100\n而\ter\t9000\n了\tle\t30000")
  desktop.write("woele,wo'e'le,woerle,")
  expect desktop.document == "我饿了，我饿了，我而了，"
}

test "a sentence keeps a syllable that's typed in full, however often a longer one was chosen" {
  expect written("hao1".repeat(17) + "haha,") == "好".repeat(17) + "哈哈，"
}

test "a single phrase still leads by a guess, even once its parts are likelier than it is" {
  var desktop = Desktop.new()
  expect desktop.page_for("niha") == "你好 你 尼 泥 拟"
  desktop.write("ni1hao1".repeat(40))
  expect desktop.page_for("niha") == "你好 你 尼 泥 拟"
}

test "a line keeps its guesses only if no sentence can be made of whole syllables" {
  var desktop = Desktop.new()
  expect desktop.first_for("wmzg") == "我们中国"
  expect desktop.first_for("wxihua") == "我喜欢"
  expect desktop.first_for("woxihuan") == "我喜欢"
  expect desktop.first_for("woxihua") == "我西话"

  // There's no character for ha by itself.
  expect Desktop.new("我\two\n好\thao\n哈哈\tha ha").first_for("wowoha") == "我我好"
}

// ---- Exact phrases ----

test "a phrase with a syllable that has no vowel leads when it's typed in full, and is learned" {
  var desktop = Desktop.new("姐儿们\tjie r men\t900\n鸡\tji\t5\n二\ter\t5\n门\tmen\t5")
  desktop.write("jiermen")
  expect desktop.page() == "姐儿们 鸡" and (try desktop.window).line == "jie r men"
  desktop.write(" jiermen ")
  expect desktop.document == "姐儿们姐儿们" and desktop.saved() == ["姐儿们 2"]
}

test "a syllable with no vowel ranks as any other, and is still an initial" {
  var desktop = Desktop.new(concat([sample_dictionary, "嗯\tn\t5000\n嗯啊\tn a\t50\n那\tna\t9000"]))
  expect desktop.page_for("na") == "那 嗯啊"
  expect desktop.first_for("nh") == "你好"
  expect desktop.page_for("xian") == "先 现 线 西安 想"
  expect desktop.page_for("n") == "你 能 那 年 嗯"

  desktop.write("na2")
  expect desktop.page_for("na") == "嗯啊 那"
}
