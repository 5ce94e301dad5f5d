fn parse_dictionary(file: [u8]) -> List<Phrase> fails BadLine { parse(file, :dictionary) }

test "a file may have a byte order mark, comments, blank lines and either kind of line end" {
  expect parse_dictionary("\u{feff}# greetings\r\n\r\n你好\tni hao\t50\r\n西安\tXi'an") == [
    Phrase { text: "你好", spelling: "ni hao ", weight: 50 },
    Phrase { text: "西安", spelling: "xi an ", weight: 0 },
  ]
}

test "the byte order mark of a file that was joined on isn't part of its first phrase" {
  expect parse_dictionary("你\tni\n\u{feff}好\thao\n")[1].text == "好"
}

test "spaces around a column are left out" {
  expect parse_dictionary(" 你 \t ni \t 5 ") == [Phrase { text: "你", spelling: "ni ", weight: 5 }]
}

test "a learned file's numbers are counts, and not weights" {
  expect parse("你\tni\t5", :learned) == [Phrase { text: "你", spelling: "ni ", times_chosen: 5 }]
}

test parse_spelling {
  "lü  se"  => some("lv se ")
  "ce lue"  => some("ce lve ")
  "nüe"     => some("nve ")
  "nue"     => some("nve ")
  "zhuang"  => some("zhuang ")
  "beijing" => none
  "ni3"     => none
  "nǐ"      => none
  "'"       => none
}

test "a bad line is reported by its number" {
  expect parse_dictionary("你\tni\n\n好 hao 1") fails BadLine { number: 3, fault: :wrong_columns }
  expect parse_dictionary("你\tni\t1\t2") fails BadLine { number: 1, fault: :wrong_columns }
  expect parse_dictionary("你\t\t1") fails BadLine { number: 1, fault: :bad_pinyin }
  expect parse_dictionary(['\n', 0xff, '\t', 'a']) fails BadLine { number: 2, fault: :not_utf8 }

  weight = each("-1", "1.5", "many", "9223372036854775808")
  expect parse_dictionary("你\tni\t{weight}") fails BadLine { number: 1, fault: :bad_weight }
}

test "whatever was read is written so that it reads back" (text: Text, count: Count) {
  phrases = parse("\n{text}\tni'hao\t{count}", :learned) catch _ { return }
  expect parse(format_learned(phrases), :learned) == phrases
}

table Row  | line: Str {
  phrase   | "你\tni\t5\n"
  indented | " 好\thao\r\n"
  comment  | "# 好\thao\n"
  blank    | "\n"
}

data SampleFile { has_mark: Bool, rows: List<Row> }

fn SampleFile.contents(self) -> Text {
  (if @has_mark { "\u{feff}" } else { "" }) + @rows.map(row => row.line).join("")
}

test "files that are joined have the phrases that each has alone" (files: List<SampleFile>) {
  expect parse_dictionary(files.map(file => file.contents()).join(""))
    == files.flat_map(file => parse_dictionary(file.contents()))
}

table LineEnd | text: Str {
  lf          | "\n"
  cr_lf       | "\r\n"
  padded      | "\r \t\r\n"
  cr          | "\r"
}

test "whatever its line ends, a file gives all of its phrases or is refused" (
  rows: List<(Row, LineEnd)>,
) {
  file = rows.map(((row, end)) => "{row.line.trim()}{end.text}").join("")
  phrases = parse_dictionary(file) catch _ {
    expect rows.any(((_, end)) => end is :cr)
    return
  }

  expect phrases == rows.flat_map(((row, _)) => parse_dictionary(row.line))
}
