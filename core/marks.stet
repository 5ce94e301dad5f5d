// Decides which Chinese punctuation mark a key types.

import ./keys { KeyEvent }

// Returns the mark that a press or a repeat types in Chinese, if any.
pub fn typed_by(event: KeyEvent) -> Text? {
  if event.is_shortcut { return none }
  :character(c) = event.key else return none
  fixed_mark(c)
}

table fixed_mark(character: u32) -> Str? {
  ','  => "，"
  '.'  => "。"
  '?'  => "？"
  '!'  => "！"
  ':'  => "："
  ';'  => "；"
  '\\' => "、"
  '('  => "（"
  ')'  => "）"
  '<'  => "《"
  '>'  => "》"
  '['  => "【"
  ']'  => "】"
  '^'  => "……"
  '_'  => "——"
  '$'  => "￥"
  else => none
}
