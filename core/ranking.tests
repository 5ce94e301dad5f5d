import ./phrases { parse }
import ./samples { ascii, sample_dictionary }
import ./syllables { Syllabary }

fn ranked(typed: Str, learned: Str = "", dictionary: [u8] = sample_dictionary) -> List<Candidate> {
  all = parse(dictionary)
  rank(Syllabary.new(all).split(ascii(typed)), Lexicon.new(all), Lexicon.new(parse(learned)))
}

fn first_four(typed: Str, learned: Str) -> Text {
  ranked(typed, learned).first_items(4).map(candidate => candidate.text).join(" ")
}

test first_four {
  "", ""                                => ""
  "v", ""                               => ""
  "nihao", ""                           => "你好 你 尼 泥"
  "shijian", ""                         => "时间 事件 实践 是"
  "fangan", ""                          => "方案 反感 放 方"
  "xian", ""                            => "先 现 线 西安"
  "xi'an", ""                           => "西安 西 洗 喜"
  "fan'gan", ""                         => "反感 饭 反"
  "celue", ""                           => "策略 策"
  "zg", ""                              => "中国 这个 在 这"
  "zhrmghg", ""                         => "中华人民共和国 这 中 种"
  "xi", ""                              => "西 洗 喜 想"
  "xi'", ""                             => "西 洗 喜"
  "shi", "诗\tshi\t1\n石\tshi\t2"       => "石 诗 是 时"
  "nihao", "倪浩\tni hao\t1\n泥\tni\t9" => "倪浩 你好 泥 你"
  "xi", "想\txiang\t99"                 => "西 洗 喜 想"
}

test "a candidate knows which letters it stands for" {
  candidates = ranked("'xi''an")
  expect candidates[0].ends == [3, 7] and candidates[0].covered == 7
  expect candidates[1].ends == [3] and candidates[1].covered == 5
}

test "a phrase that can be read in a trillion ways is found at once" {
  expect ranked("n".repeat(60), "", "嗯\t{"nn ".repeat(44)}")[0].covered == 60
}
