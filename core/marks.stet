// Decides which Chinese punctuation mark a key types.

import ./keys { KeyEvent }

// What a mark depends on, of the keys that came before it.
pub type Marks {
  pub readonly is_in_double_quotes: Bool = false,
  pub readonly is_in_single_quotes: Bool = false,
  // Whether the last key, apart from Shift, typed a digit in the application.
  pub readonly is_in_number: Bool = false,
}

pub fn Marks.new() -> Marks { Marks {} }

// Returns the mark that a press or a repeat types in Chinese, if any. A quote uses up its turn.
pub fn Marks.write(edit self, event: KeyEvent, is_composing: Bool) -> Text? {
  if event.is_shortcut { return none }
  :character(c) = event.key else return none
  match c {
    '.' | ',' | ':' if @is_in_number => none
    '"' => {
      @is_in_double_quotes = not @is_in_double_quotes
      if @is_in_double_quotes { "“" } else { "”" }
    }
    '\'' if not is_composing => {
      @is_in_single_quotes = not @is_in_single_quotes
      if @is_in_single_quotes { "‘" } else { "’" }
    }
    else => fixed_mark(c)
  }
}

// Call this for each event, once it's known who gets it.
pub fn Marks.record(edit self, event: KeyEvent, was_passed: Bool) {
  if event.stroke is :release or event.key is :shift { return }
  @is_in_number = was_passed and not event.is_shortcut and event.key is :character('0'..='9')
}

pub fn Marks.end_number(edit self) { @is_in_number = false }

table fixed_mark(character: u32) -> Str? {
  ','  => "，"
  '.'  => "。"
  '?'  => "？"
  '!'  => "！"
  ':'  => "："
  ';'  => "；"
  '\\' => "、"
  '('  => "（"
  ')'  => "）"
  '<'  => "《"
  '>'  => "》"
  '['  => "【"
  ']'  => "】"
  '^'  => "……"
  '_'  => "——"
  '$'  => "￥"
  else => none
}
