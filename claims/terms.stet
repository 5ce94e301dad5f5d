// The terms that the engine's claims use. None of this runs, and it's kept apart from the code that
// it checks, so that one slip can't change both.

part of pinyin

spec fn edit_by(key: Key) -> Edit? {
  match key {
    :character(c) if c is 'a'..='z' | '\'' => :insert(Ascii(c))
    :backspace => :backspace
    :delete => :delete
    :left => :left
    :right => :right
    :home => :home
    :end => :end
    else => none
  }
}

spec fn is_browsing(key: Key) -> Bool {
  key is :up | :down | :page_up | :page_down | :character('-' | '=')
}

// Any printable character that has no job in a line, which includes the capitals.
spec fn is_punctuation(key: Key) -> Bool {
  key is :character(c) and c > ' ' and c is not 'a'..='z' | '0'..='9' | '\'' | '-' | '=' | 0x7f
}

// The mark that a key types in Chinese, or "" if it has none.
spec fn Engine.mark_for(self, key: Key) -> Str {
  :character(c) = key else return ""
  match c {
    '.' | ',' | ':' if @marks.is_in_number => ""
    '\'' if not @composition.line.is_empty() => ""
    '\'' => if @marks.is_in_single_quotes { "’" } else { "‘" }
    '"' => if @marks.is_in_double_quotes { "”" } else { "“" }
    ',' => "，"
    '.' => "。"
    '?' => "？"
    '!' => "！"
    ':' => "："
    ';' => "；"
    '\\' => "、"
    '(' => "（"
    ')' => "）"
    '<' => "《"
    '>' => "》"
    '[' => "【"
    ']' => "】"
    '^' => "……"
    '_' => "——"
    '$' => "￥"
    else => ""
  }
}

// Whether the text has been learned, or committing the line as it stands could teach it.
spec fn Engine.remembers(self, text: [u8]) -> Bool {
  @vocabulary.learned.has(text) or have_chosen(@composition.line.selections, text)
}

spec fn Engine.is_chosen_by(self, key: Key, text: [u8]) -> Bool {
  :character(c) = key else return false
  if c is '1'..='9' { return @composition.offers_at(c - '0', text) }
  (c == ' ' or is_punctuation(key)) and @composition.offers_highlighted(text)
}

// No tap, quotation or number is under way.
spec fn Engine.has_no_history(self) -> Bool {
  @shift_tap.code is none
    and not (@marks.is_in_double_quotes or @marks.is_in_single_quotes or @marks.is_in_number)
}

// The mode has changed, and any line was committed as it stood. That ends a tap or a number, but
// not a quotation.
spec fn has_switched(before: Engine, after: Engine, answer: Instructions) -> Bool {
  line = before.composition.line
  after.mode != before.mode
    and answer.commit.bytes == line.selected_bytes() + line.open
    and after.composition.line.is_empty()
    and (if line.is_empty() { has_done_nothing(before, after, answer) })
    and after.shift_tap.code is none
    and not after.marks.is_in_number
    and after.marks.is_in_double_quotes == before.marks.is_in_double_quotes
    and after.marks.is_in_single_quotes == before.marks.is_in_single_quotes
}

spec fn just_hides(answer: Instructions) -> Bool {
  answer.commit == "" and answer.show is none and not answer.pass_through
}

// If `shown` had a candidate at this number, it now follows what was selected there, either in the
// committed text or on the line.
spec fn has_taken(answer: Instructions, shown: View, number: Int) -> Bool {
  chosen = shown.candidates.get(number - 1) else return true
  if answer.pass_through { return false }
  expected = shown.selected() + chosen.bytes
  match answer.show {
    some(view) => answer.commit == "" and view.selected() == expected
    none => answer.commit.bytes == expected
  }
}

// The line, the candidates and what was learned are as they were, and nothing is committed.
spec fn has_done_nothing(before: Engine, after: Engine, answer: Instructions) -> Bool {
  identical(after.composition, before.composition)
    and identical(after.vocabulary, before.vocabulary)
    and answer.commit == ""
}

// If an event made a partial selection, the line kept its letters, and nothing else has happened.
spec fn selects_reversibly(before: Engine, after: Engine, answer: Instructions) -> Bool {
  if after.composition.line.selections.size > before.composition.line.selections.size {
    after.composition.line.has_just_selected_from(before.composition.line)
      and answer.commit == ""
      and identical(after.vocabulary, before.vocabulary)
  }
}

// Whether the text is some phrases, then the rest of the letters, if any, and then the mark. The
// phrases' pinyin may be made up, so any text will do before the mark. The apostrophe rule, and
// that a commit leaves no letter behind, are in the claims on `Composition` and `Composition.run`.
spec fn ends_with_rest_and_mark(text: [u8], typed: [Ascii], mark: Str) -> Bool {
  any done: Line {
    done.typed() == typed
      and done.is_spelled_as_typed()
      and text == done.selected_bytes() + done.open + mark.bytes
  }
}
