// A line with its candidates: what the user can do to them, and how they look.

import ./candidates { Candidate }
import ./line { Edit, Line, forms, have_chosen }
import ./menu { Menu, Move, PageSize }
import ./ranking
import ./syllables { Splits }
import ./vocabulary { Vocabulary }

// The menu is only ranked when the line changes or a phrase is forgotten, and is then shown again.
// Showing and choosing both read it as it stands, so nothing can reorder it between the two.
pub type Composition { pub readonly line: Line, splits: Splits, menu: Menu }
  // **Apostrophe.** The candidates are for the letters as they are now, whatever has been edited,
  // and each selection is spelled by the letters that it replaced.
  claim every candidate in @menu.candidates { candidate.reads(@line.open, 0) }
  claim @line.is_spelled_as_typed()
  // `forget` ranks these again.
  claim @splits.typed == @line.open

pub type Command =
  | change(Edit)
  | move(Move)
  // Selects the candidate with this number, if there is one.
  | choose(Int)
  // Selects the highlighted candidate, or finishes the line if there are none.
  | accept
  // Selects the highlighted candidate, and finishes the line even if letters are left.
  | accept_and_finish
  | finish
  | cancel

// What the daemon draws.
pub data View {
  // What's been selected, and then the open letters, with a space between syllables that have no
  // apostrophe between them.
  line: Text,
  // How many bytes at the start of the line have been selected.
  selected_size: Size,
  // The cursor's position in the line, in bytes.
  cursor: Size,
  // This page's candidates. The first is number 1.
  candidates: List<Text>,
  // The number that Space would choose, or 0 if there are no candidates.
  highlighted: Int,
  has_previous_page: Bool,
  has_next_page: Bool,
}

pub spec fn View.selected(self) -> [u8] { @line.bytes.first_items(@selected_size) }

pub spec fn View.highlighted_text(self) -> [u8] {
  if @candidates.get(@highlighted - 1) is some(text) { text.bytes } else { [] }
}

// Each candidate has a digit, and if there are any, one of them is highlighted.
pub spec fn View.can_be_chosen_from(self) -> Bool {
  if @candidates.is_empty() {
    @highlighted == 0
  } else {
    1 <= @highlighted <= @candidates.size <= 9
  }
}

// Whether each text could stand for the first letters, under some pinyin. That may be made up, so
// this only rules out candidates with no letters. The apostrophe rule is in the claims on
// `Composition`, whose candidates have their own pinyin, and `view` claims to show just those.
pub spec fn View.offers_nothing_without(self, letters: [Ascii]) -> Bool {
  every text in @candidates {
    any candidate: Candidate { candidate.text == text and candidate.reads(letters, 0) }
  }
}

pub fn Composition.new(
  take line: Line,
  vocabulary: Vocabulary,
  page_size: PageSize,
) -> Composition {
  proved require line.is_spelled_as_typed()

  splits = vocabulary.syllabary.split(line.open)
  candidates = ranking.rank(splits, vocabulary)
  Composition { line, splits, menu: Menu.new(candidates, page_size) }
}

// If the command finishes the line, this returns it and starts an empty one.
pub fn Composition.run(edit self, command: Command, vocabulary: Vocabulary) -> Line? {
  claim if @line.selections.size > (old @line).selections.size {
    result is none and @line.has_just_selected_from(old @line)
  }

  claim if command is :change(change) { result is none and @line.is_edit_of(old @line, change) }

  claim if result is not none { @line.is_empty() }

  // **Apostrophe.** A finished line has all of its letters, and they spell what was selected.
  claim if result is some(done) {
    done.typed() == (old @line).typed() and done.is_spelled_as_typed()
  }

  claim if (old self).chosen_by(command) is some(text) {
    match result {
      some(done) =>
        done.open.is_empty() and done.selected_bytes() == (old @line).selected_bytes() + text
      none => @line.selected_bytes() == (old @line).selected_bytes() + text and not @line.is_empty()
    }
  }

  claim if command is :accept_and_finish {
    result is some(done)
      and done.selected_bytes()
        == (old @line).selected_bytes() + ((old self).chosen_by(:accept) else [])
      and done.open == (old self).after_highlighted()
  }

  claim every text: List<u8> {
    if have_chosen((result else @line).selections, text) {
      have_chosen((old @line).selections, text) or match command {
        :choose(number) => (old self).offers_at(number, text)
        :accept | :accept_and_finish => (old self).offers_highlighted(text)
        else => false
      }
    }
  }

  var line = copy @line
  highlighted = @menu.numbered(@menu.highlighted_number())
  is_finished = match command {
    :move(direction) => {
      @menu.move(direction)
      return none
    }
    :change(change) => {
      line.apply(change)
      false
    }
    :choose(number) => {
      line.select(try @menu.numbered(number))
      line.open.is_empty()
    }
    :accept | :accept_and_finish => {
      if highlighted is some(candidate) { line.select(candidate) }
      line.open.is_empty() or highlighted is none or command is :accept_and_finish
    }
    :finish => true
    :cancel => {
      line = Line.new()
      false
    }
  }

  finished: Line? = if is_finished { replace(edit line, Line.new()) } else { none }
  if line.open == @line.open {
    @line = line  // Moving the cursor keeps the page and the highlight.
  } else {
    self = Composition.new(line, vocabulary, @menu.page_size)
  }

  finished
}

// Call this once the vocabulary has forgotten a phrase. The splits stay, since they only depend on
// the letters and the dictionary.
pub fn Composition.forget(edit self, text: [u8], vocabulary: Vocabulary) {
  @line.forget(text)
  @menu.refill(ranking.rank(@splits, vocabulary))
}

spec fn Composition.chosen_by(self, command: Command) -> [u8]? {
  number = match command {
    :choose(given) => given
    :accept => @menu.highlighted_number()
    else => return none
  }

  if 1 <= number <= @menu.page().size { @menu.page()[number - 1].text.bytes } else { none }
}

// Whether taking the candidate at this number would be choosing the text.
pub spec fn Composition.offers_at(self, number: Int, text: [u8]) -> Bool {
  @menu.page().get(number - 1) is some(candidate) and forms(@line.selections, candidate.words, text)
}

pub spec fn Composition.offers_highlighted(self, text: [u8]) -> Bool {
  @offers_at(@menu.highlighted_number(), text)
}

// The open letters that the highlighted candidate doesn't stand for.
pub spec fn Composition.after_highlighted(self) -> [Ascii] {
  candidate = @menu.page().get(@menu.highlighted_number() - 1) else return @line.open
  @line.open[candidate.covered..]
}

// Returns none if there's nothing to show.
pub fn Composition.view(self) -> View? {
  claim (result is none) == @line.is_empty()
  claim if result is some(view) { view.selected() == @line.selected_bytes() }
  claim if result is some(view) {
    view.selected_size <= view.cursor <= view.line.size
      and without_spaces(view.line.bytes[view.selected_size..]) == without_spaces(@line.open)
  }

  claim if result is some(view) {
    view.highlighted == @menu.highlighted_number()
      and view.candidates.size == @menu.page().size
      and every index, text in view.candidates { text == @menu.page()[index].text }
  }

  claim if result is some(view) { view.can_be_chosen_from() }
  claim if result is some(view) { view.offers_nothing_without(@line.open) }

  if @line.is_empty() { return none }

  selected = @line.selected_text()
  ends = Set.of(@syllable_ends())
  var line = copy selected, cursor = selected.size
  for at, letter in @line.open {
    invariant selected.size <= cursor <= line.size
    invariant without_spaces(line.bytes[selected.size..]) == without_spaces(@line.open[..at])

    if ends.has(at) and letter != '\'' { line.push(' ') }
    line.push(letter)
    if at < @line.cursor { cursor = line.size }
  }

  View {
    line,
    selected_size: selected.size,
    cursor,
    candidates: @menu.page().map(candidate => candidate.text),
    highlighted: @menu.highlighted_number(),
    has_previous_page: @menu.has_previous_page(),
    has_next_page: @menu.has_next_page(),
  }
}

spec fn without_spaces(text: [u8]) -> [u8] { text.filter(c => c != ' ') }

// The letters are split as the highlighted candidate reads them.
fn Composition.syllable_ends(self) -> List<Size> {
  candidate = @menu.numbered(@menu.highlighted_number()) else return @splits.likely_ends(0)
  candidate.ends + @splits.likely_ends(candidate.covered)
}
