// Decides which Chinese punctuation mark a key types.

import ./keys { KeyEvent }

// What a mark depends on, of the keys that came before it.
pub type Marks {
  pub readonly is_in_double_quotes: Bool = false,
  pub readonly is_in_single_quotes: Bool = false,
}

pub fn Marks.new() -> Marks { Marks {} }

// Returns the mark that a press or a repeat types in Chinese, if any. A quote uses up its turn.
pub fn Marks.write(edit self, event: KeyEvent, is_composing: Bool) -> Text? {
  if event.is_shortcut { return none }
  :character(c) = event.key else return none
  match c {
    '"' => {
      @is_in_double_quotes = not @is_in_double_quotes
      if @is_in_double_quotes { "“" } else { "”" }
    }
    '\'' if not is_composing => {
      @is_in_single_quotes = not @is_in_single_quotes
      if @is_in_single_quotes { "‘" } else { "’" }
    }
    else => fixed_mark(c)
  }
}

table fixed_mark(character: u32) -> Str? {
  ','  => "，"
  '.'  => "。"
  '?'  => "？"
  '!'  => "！"
  ':'  => "："
  ';'  => "；"
  '\\' => "、"
  '('  => "（"
  ')'  => "）"
  '<'  => "《"
  '>'  => "》"
  '['  => "【"
  ']'  => "】"
  '^'  => "……"
  '_'  => "——"
  '$'  => "￥"
  else => none
}
