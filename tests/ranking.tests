// Which candidates a user is offered, and in what order.

import ../core/samples { sample_dictionary }
import ./desktop { Desktop, written }

// ---- Counts and weights ----

test "what's chosen most comes first" {
  expect written("shi3shi ") == "事事"
  expect written("shi3shi shi2shi ") == "事事是事"
}

test "phrases that were chosen equally often go by dictionary weight, also after a restart" {
  var desktop = Desktop.new()
  desktop.write("shi5shi2")
  expect desktop.document == "市是" and desktop.page_for("shi") == "是 市 时 事 十"

  var restarted = Desktop.new()
  restarted.engine.load_learned(desktop.engine.save_learned())
  expect restarted.page_for("shi") == "是 市 时 事 十"
  restarted.write("shi2")
  expect restarted.first_for("shi") == "市"
}

test "weight settles equal counts across pinyin, and is 0 for a phrase that the dictionary lacks" {
  var desktop = Desktop.new()
  desktop.write("xian1xi1")
  expect desktop.page_for("x") == "先 西 想 下 学"

  desktop = Desktop.new()
  desktop.write("nihao32nihao2")
  expect desktop.document == "尼号你好" and desktop.page_for("nihao") == "你好 尼号 尼 你 泥"
}

test "a learned count of 0 ranks as never chosen, and is still saved" {
  var desktop = Desktop.new()
  desktop.engine.load_learned("史\tshi\t0\n案\tan\t0\n")
  expect desktop.page_for("shi") == "是 时 事 十 市"
  expect desktop.first_for("woan") == "我按"
  expect desktop.saved() == ["案 0", "史 0"]
}

test "a sentence takes the commoner of two words that were chosen equally often" {
  var desktop = Desktop.new()
  desktop.engine.load_learned("案\tan\t2\n按\tan\t2\n")
  expect desktop.first_for("woan") == "我按"
}

test "a phrase that the dictionary has twice is learned with its larger weight" {
  var desktop = Desktop.new("市\tshi\t900\n是\tshi\t500\n市\tshi\t100")
  desktop.write("shi1shi2")
  expect desktop.document == "市是" and desktop.page_for("shi") == "市 是"

  desktop.engine.load_learned(desktop.engine.save_learned())
  expect desktop.page_for("shi") == "市 是"
}

test "a phrase that's loaded with a count of 0 moves up once it's chosen, and can be forgotten" {
  var desktop = Desktop.new()
  desktop.engine.load_learned("史\tshi\t0\n诗\tshi\t0")
  desktop.write("shi==2")
  expect desktop.document == "史" and desktop.page_for("shi") == "史 是 时 事 十"
  expect desktop.forget("诗")
  expect desktop.saved() == ["史 1"]
}

// ---- Sentences and guesses ----

test "a line that's too long for one sentence is converted as a shorter one would be" {
  opening = "jintiantianqihenhaowohenxiangqubeijingtiananmenchifan"
  expect written("womenxianzaijian ") == "我们现在见"
  expect written("{opening}womenxianzaijian  ") == written("{opening} ") + "我们现在见"
}

test "a sentence keeps a syllable that's typed in full, however common a longer one is" {
  var desktop = Desktop.new("我\two\t40000\n饿\te\t100\n而\ter\t9000\n了\tle\t30000")
  desktop.write("woele,wo'e'le,woerle,")
  expect desktop.document == "我饿了，我饿了，我而了，"
}

test "a sentence keeps a syllable that's typed in full, however often a longer one was chosen" {
  expect written("hao1".repeat(17) + "haha,") == "好".repeat(17) + "哈哈，"
}

test "a single phrase still leads by a guess, even once its parts are likelier than it is" {
  var desktop = Desktop.new()
  expect desktop.page_for("niha") == "你好 你 尼 泥 拟"
  desktop.write("ni1hao1".repeat(40))
  expect desktop.page_for("niha") == "你好 你 尼 泥 拟"
}

test "a line keeps its guesses only if no sentence can be made of whole syllables" {
  var desktop = Desktop.new()
  expect desktop.first_for("wmzg") == "我们中国"
  expect desktop.first_for("wxihua") == "我喜欢"
  expect desktop.first_for("woxihuan") == "我喜欢"
  expect desktop.first_for("woxihua") == "我西话"

  // There's no character for ha by itself.
  expect Desktop.new("我\two\n好\thao\n哈哈\tha ha").first_for("wowoha") == "我我好"
}

test "a line's guesses go once the letters that are left are whole syllables" {
  var desktop = Desktop.new("我\two\t40000\n饿\te\t100\n而\ter\t9000\n了\tle\t30000")
  desktop.write("wele")
  expect desktop.page() == "我而了 我"
  desktop.write("2")
  expect desktop.page() == "饿了 饿 而"
  desktop.write(" ")
  expect desktop.document == "我饿了"
}

// ---- Exact phrases ----

test "a phrase with a syllable that has no vowel leads when it's typed in full, and is learned" {
  var desktop = Desktop.new("姐儿们\tjie r men\t900\n鸡\tji\t5\n二\ter\t5\n门\tmen\t5")
  desktop.write("jiermen")
  expect desktop.page() == "姐儿们 鸡" and (try desktop.window).line == "jie r men"
  desktop.write(" jiermen ")
  expect desktop.document == "姐儿们姐儿们" and desktop.saved() == ["姐儿们 2"]
}

test "a syllable with no vowel ranks as any other, and is still an initial" {
  var desktop = Desktop.new(concat([sample_dictionary, "嗯\tn\t5000\n嗯啊\tn a\t50\n那\tna\t9000"]))
  expect desktop.page_for("na") == "那 嗯啊"
  expect desktop.first_for("nh") == "你好"
  expect desktop.page_for("xian") == "先 现 线 西安 想"
  expect desktop.page_for("n") == "你 能 那 年 嗯"

  desktop.write("na2")
  expect desktop.page_for("na") == "嗯啊 那"
}

test "inside a longer line, a phrase with no vowel is found once its letters are all that's left" {
  var desktop = Desktop.new("姐儿们\tjie r men\t900\n鸡\tji\t5\n二\ter\t5\n门\tmen\t5")
  desktop.write("menjiermen")
  expect desktop.page() == "门鸡二门 门"
  desktop.write("2")
  expect desktop.page() == "姐儿们 鸡"
  desktop.write(" ")
  expect desktop.document == "门姐儿们" and desktop.saved() == ["姐儿们 1", "门 1", "门姐儿们 1"]
  expect desktop.first_for("menjiermen") == "门姐儿们"
}

test "a learned phrase leads when it's typed in full, though the dictionary lacks its syllables" {
  var desktop = Desktop.new()
  desktop.engine.load_learned("赵云\tzhao yun\t1")
  expect desktop.first_for("zhaoyun") == "赵云"
  expect desktop.first_for("zhao'yun") == "赵云"
  desktop.write("zhaoyun ")
  expect desktop.document == "赵云" and desktop.saved() == ["赵云 2"]
}
