import ./samples { ascii }

fn split(typed: Str) -> Splits {
  spelling = "a an eng fan fang gan ha hai hao ke ken lve n neng ni shang si xi xia xian zhong "
  Syllabary.new([Phrase { text: "all", spelling, weight: 0 }]).split(ascii(typed))
}

fn Splits.readings(self, start: Size) -> List<Text> {
  if start == @typed.size { return [""] }
  @pieces[start].flat_map(piece => @readings(piece.next).map(rest => "{piece.letters} {rest}"))
}

fn all_splits(typed: Str) -> Text {
  splits = split(typed)
  splits.readings(skip_apostrophes(splits.typed, 0)).join("/ ").trim()
}

test all_splits {
  ""          => ""
  "nihao"     => "ni hao"
  "fangan"    => "fan gan / fang an"
  "xian"      => "xi an / xian"
  "xi'an"     => "xi an"
  "''xi''an'" => "xi an"
  "xia'n"     => "xi a n / xia n"
  "nh"        => "n h"
  "sh"        => "s h / sh"
  "s'h"       => "s h"
  "nizhon"    => "ni zhon"
  "zhon'ni"   => "zhon ni"
  "lue"       => "lve"
  "nivhao"    => "ni v hao"
}

fn first_pieces(typed: Str) -> Text {
  syllabary =
    Syllabary.new([Phrase { text: "all", spelling: "de deng gu ni o tong zhong ", weight: 0 }])
  syllabary.split(ascii(typed)).pieces[0].map(piece => piece.letters).join(" ")
}

test "a letter that begins no syllable is as bad as three initials" {
  expect first_pieces("dengu") == "de"
  expect first_pieces("tongu") == "t"
  expect first_pieces("zhongu") == "zh zhong"
}

fn likely_ends(typed: Str) -> List<Size> { split(typed).likely_ends(0) }

test likely_ends {
  "xian"    => [4]
  "keneng"  => [2, 6]
  "ken'eng" => [3, 7]
  "'v"      => [2]
}

type Character = x | i | a | n | apostrophe

test "no piece holds an apostrophe, and each letter starts one" (characters: List<Character>) {
  typed = characters.map(c => if c is :apostrophe { "'" } else { c.name }).join("")
  for start, pieces in split(typed).pieces {
    expect pieces.is_empty() == (characters[start] is :apostrophe)
    expect pieces.all(piece => piece.letters == typed[start..piece.end])
    expect pieces.all(piece => not piece.letters.has('\''))
  }
}
