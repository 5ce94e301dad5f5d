// The line that's being composed: the candidates selected so far, and then the open letters.

import ./candidates { Candidate }
import ./phrases { Phrase }
import ./spelling { stands_for }

// A candidate that was chosen for the start of the open letters.
pub data Selection {
  text: Text,
  words: List<Phrase>,
  // What it replaced. The phrase's own spelling would lose abbreviations and apostrophes.
  letters: List<Ascii>,
  // Those letters' depths, for when it's undone.
  depths: List<Size>,
  // The phrases that were forgotten after it was made, which it mustn't teach again.
  forgotten: List<List<u8>> = [],
} where depths.size == letters.size

// Whether choosing these words is choosing the text. It's one of them, or they complete it.
pub spec fn forms(earlier: [Selection], words: [Phrase], text: [u8]) -> Bool {
  (any word in words { word.text.bytes == text })
    or text == (words_of(earlier) + words).flat_map(word => word.text.bytes)
}

spec fn words_of(selections: [Selection]) -> [Phrase] {
  selections.flat_map(selection => selection.words)
}

// Whether one of the selections chose the text, and it hasn't been forgotten since.
pub spec fn have_chosen(selections: [Selection], text: [u8]) -> Bool {
  any at in 0..selections.size {
    forms(selections[..at], selections[at].words, text) and not selections[at].forgotten.has(text)
  }
}

// The cursor is a position in the open letters.
pub type Line {
  pub readonly selections: List<Selection> = [],
  pub readonly open: List<Ascii> = [],
  pub readonly cursor: Size = 0,
  // For each open letter, how many of the selections were made before it was typed. A count of the
  // added letters wouldn't do, since the user can add and erase them anywhere.
  depths: List<Size> = [],
} where cursor <= open.size and depths.size == open.size
  claim every depth in @depths { depth <= @selections.size }

pub type Edit = insert(Ascii) | backspace | delete | left | right | home | end

pub fn Line.new() -> Line { Line {} }

pub fn Line.is_empty(self) -> Bool { @selections.is_empty() and @open.is_empty() }

// Everything that was typed and not erased, whether or not it has been selected.
pub spec fn Line.typed(self) -> [Ascii] {
  @selections.flat_map(selection => selection.letters) + @open
}

pub spec fn Line.selected_bytes(self) -> [u8] {
  @selections.flat_map(selection => selection.text.bytes)
}

// Whether each selection is spelled by the letters that it replaced.
pub spec fn Line.is_spelled_as_typed(self) -> Bool {
  every selection in @selections {
    stands_for(selection.text, selection.words, selection.letters)
  }
}

pub fn Line.selected_text(self) -> Text {
  claim result.bytes == @selected_bytes()

  var text = ""
  for selection in @selections { text.add(selection.text) }
  text
}

// Returns what committing the line as it stands would send to the application.
pub fn Line.text(self) -> Text {
  claim result.bytes == @selected_bytes() + @open

  @selected_text() + Text.of(@open)
}

pub fn Line.apply(edit self, change: Edit) {
  claim @is_edit_of(old self, change)

  match change {
    :insert(letter) => {
      @open.insert(@cursor, letter)
      @depths.insert(@cursor, @selections.size)
      @cursor += 1
    }
    :backspace => if @backspace_undoes() {
      @undo()
    } else if @cursor > 0 {
      @cursor -= 1
      @erase_at_cursor()
    }
    :delete => if @cursor < @open.size { @erase_at_cursor() }
    :left => if @cursor > 0 { @cursor -= 1 }
    :right => if @cursor < @open.size { @cursor += 1 }
    :home => @cursor = 0
    :end => @cursor = @open.size
  }
}

fn Line.erase_at_cursor(edit self) {
  require @cursor < @open.size

  _ = @open.remove(@cursor)
  _ = @depths.remove(@cursor)
}

// Whether this is `before` with the edit made exactly once.
pub spec fn Line.is_edit_of(self, before: Line, change: Edit) -> Bool {
  at = before.cursor
  match change {
    :insert(letter) => @has_inserted(before, letter)
    :backspace if before.is_ready_to_undo() => @is_undo_of(before) and @cursor == @open.size
    :backspace => if at > 0 { @has_erased(before, at - 1) } else { self == before }
    :delete => if at < before.open.size { @has_erased(before, at) } else { self == before }
    :left => @has_moved(before, max(at - 1, 0))
    :right => @has_moved(before, min(at + 1, before.open.size))
    :home => @has_moved(before, 0)
    :end => @has_moved(before, before.open.size)
  }
}

// **Undo.** The rule in README.md: Backspace undoes right after the selected text, and at the end
// of the line once no letter is left that was added since the last selection.
spec fn Line.is_ready_to_undo(self) -> Bool {
  not @selections.is_empty()
    and (@cursor == 0 or (@cursor == @open.size and @has_no_added_letter()))
}

spec fn Line.has_no_added_letter(self) -> Bool {
  every depth in @depths { depth < @selections.size }
}

spec fn Line.has_inserted(self, before: Line, letter: Ascii) -> Bool {
  at = before.cursor
  @selections == before.selections
    and @open == before.open[..at] + [letter] + before.open[at..]
    and @depths == before.depths[..at] + [@selections.size] + before.depths[at..]
    and @cursor == at + 1
}

spec fn Line.has_erased(self, before: Line, at: Int) -> Bool {
  0 <= at < before.open.size
    and @selections == before.selections
    and @open == before.open.without(at)
    and @depths == before.depths.without(at)
    and @cursor == at
}

spec fn Line.has_moved(self, before: Line, to: Int) -> Bool {
  @selections == before.selections
    and @open == before.open
    and @depths == before.depths
    and @cursor == to
}

// Whether this is `before` with one more selection, and no edit since.
pub spec fn Line.has_just_selected_from(self, before: Line) -> Bool {
  before.is_undo_of(self) and @cursor == @open.size and @has_no_added_letter()
}

// Whether this is `before` with its last selection turned back into letters.
pub spec fn Line.is_undo_of(self, before: Line) -> Bool {
  latest = before.selections.last() else return false
  @selections == before.selections[..before.selections.size - 1]
    and @open == latest.letters + before.open
    and every at, depth in latest.depths + before.depths {
      @depths[at] == min(depth, @selections.size)
    }
}

pub fn Line.select(edit self, candidate: Candidate) {
  require candidate.covered <= @open.size

  // **Undo.** Selecting loses no letter, and leaves the line ready for Backspace to undo it.
  claim @has_just_selected_from(old self)
  claim @typed() == (old self).typed()
  claim @selected_bytes() == (old self).selected_bytes() + candidate.text.bytes

  letters = copy @open[..candidate.covered]
  rest = copy @open[candidate.covered..]
  @selections.push(Selection {
    text: candidate.text,
    words: candidate.words,
    letters,
    depths: copy @depths[..candidate.covered],
  })

  (@cursor, @open, @depths) = (rest.size, rest, copy @depths[candidate.covered..])
}

pub fn Line.forget(edit self, text: [u8]) {
  claim @has_forgotten(old self, text)
  claim every other: List<u8> {
    have_chosen(@selections, other) == (other != text and have_chosen(old @selections, other))
  }

  for edit selection in @selections { selection.forgotten.push(copy text) }
  prove every at in 0..@selections.size {
    words_of(@selections[..at]) == words_of((old @selections)[..at])
  }
}

// Whether this is `before`, except that none of its selections can teach the text.
pub spec fn Line.has_forgotten(self, before: Line, text: [u8]) -> Bool {
  @open == before.open
    and @depths == before.depths
    and @cursor == before.cursor
    and @selections.size == before.selections.size
    and every at, selection in @selections {
      selection == Selection { ..before.selections[at], forgotten: selection.forgotten }
        and selection.forgotten == before.selections[at].forgotten + [text]
    }
}

// Backspace takes back the latest step, so it erases the letters that were added after a selection
// before it undoes that. It also undoes one that's right behind the cursor.
fn Line.backspace_undoes(self) -> Bool {
  if @selections.is_empty() { return false }
  @cursor == 0 or (@cursor == @open.size and not @depths.has(@selections.size))
}

fn Line.undo(edit self) {
  // **Undo.** Whatever was edited since the selection, its letters come back as they were typed.
  claim @typed() == (old self).typed()

  latest = @selections.pop() else return
  depths: List<Size> = (latest.depths + @depths).map(depth => min(depth, @selections.size))
  (@open, @depths) = (latest.letters + @open, depths)
  @cursor = @open.size
}
