// Turns keystrokes into a line of pinyin, ranked Chinese candidates and committed text. The daemon
// keeps the keyboard and the windows: it reports each event, and follows the instructions it gets.

pub module

part claims/key, claims/scenarios, claims/terms

// A panic would end the daemon, and leave the whole desktop without a keyboard.
must not panic

import ./core/composition { Command, Composition }
import ./core/keys { HiddenKeys, ShiftTap }
import ./core/line { Edit, Line, have_chosen }
import ./core/marks { Marks }
import ./core/menu { PageSize }
import ./core/phrases
import ./core/vocabulary { Vocabulary }

pub type BadLine = phrases.BadLine
pub type Fault = phrases.Fault
pub type Key = keys.Key
pub type KeyEvent = keys.KeyEvent
pub type Stroke = keys.Stroke
pub type View = composition.View

// What the daemon has to do, in this order.
pub data Instructions {
  // Text to insert in the application, unless it's empty.
  commit: Text,
  // What the window now shows, or none to hide it.
  show: View?,
  // Whether to send the key on to the application. If not, the engine has consumed it.
  pass_through: Bool,
  // The mode that the engine is now in, for the daemon's indicator.
  mode: Mode,
}

pub data Forgetting {
  // Whether there was anything to forget.
  was_learned: Bool,
  // The candidates may have changed, so the daemon has to follow these.
  instructions: Instructions,
}

// In English, every press and repeat passes through.
pub type Mode = chinese | english

pub type BadSetup = page_size | dictionary(BadLine)

// What has the keyboard's focus. Outside a text field, every key passes through.
pub type Field = no_field | text | password

pub type Engine {
  vocabulary: Vocabulary,
  composition: Composition,
  hidden_keys: HiddenKeys,
  field: Field,
  mode: Mode,
  shift_tap: ShiftTap,
  marks: Marks,
}
  // **English.** There's only ever a line in Chinese, in a text field.
  claim if @mode is :english or @field is not :text { @composition.line.is_empty() }

  // **Passwords.** Only `focus` leaves a password field, and no event there teaches anything.
  // These two are proved, though the C header lists any `every method` claim as not proved. So each
  // method states its own share too, and these are here for methods that are added later.
  claim every pub method except [focus] { @field == old @field }
  claim every pub method except [load_learned, forget] {
    if old @field is :password { identical(@vocabulary, old @vocabulary) }
  }

  // **Forgotten.** Only a file or a choice brings a phrase back. `key` and `click` say which
  // choices.
  claim every pub method except [load_learned, key, click] {
    every text: List<u8> {
      if @remembers(text) { (old self).remembers(text) }
    }
  }

// Makes an engine from the contents of a dictionary file, which it doesn't need afterward. A page
// shows from 1 to 9 candidates. It composes nothing until it's told that a text field has the
// focus.
export fn Engine.new(dictionary: [u8], page_size: Int) -> Engine fails BadSetup {
  // **Passwords.** The focus may be in a password field already.
  claim if succeeds { result.field is :no_field and result.view() is none }

  // **One owner.** The application has seen any key that's down.
  claim if succeeds {
    every code: u32 { not result.hidden_keys.has(code) }
  }

  claim if succeeds { result.mode is :chinese and result.has_no_history() }

  size = PageSize.of(page_size) else fail :page_size
  known = Vocabulary.new(dictionary) catch bad_line { fail :dictionary(bad_line) }
  empty = Composition.new(Line.new(), known, size)
  Engine {
    vocabulary: known,
    composition: empty,
    hidden_keys: HiddenKeys.new(),
    field: :no_field,
    mode: :chinese,
    shift_tap: ShiftTap.new(),
    marks: Marks.new(),
  }
}

// Call this whenever the focus moves or the field changes its kind. An unfinished line is dropped,
// since committing it could put it in the wrong field.
export fn Engine.focus(edit self, field: Field) -> Instructions {
  // **Passwords.** Moving the focus teaches nothing.
  claim @field == field and identical(@vocabulary, old @vocabulary)
  claim just_hides(result) and @view() is none
  claim every code: u32 { not @hidden_keys.has(code) }
  claim @mode == old @mode and result.mode == @mode and @has_no_history()

  @field = field
  _ = @composition.run(:cancel, @vocabulary)
  @shift_tap.spoil()
  @marks = Marks.new()

  // The new window may have been told which keys are down, so it has to see them come up.
  @hidden_keys = HiddenKeys.new()
  @instructions()
}

// Call this to ask for a mode, in any field. Switching to English commits an unfinished line as
// Enter does, and asking for the current mode changes nothing.
export fn Engine.set_mode(edit self, mode: Mode) -> Instructions {
  claim @mode == mode and result.mode == mode and not result.pass_through
  claim result.show == @view()

  // **Switching.** The line is committed once, and each release still goes where it would have.
  claim if mode == old @mode {
    identical(self, old self) and result.commit == ""
  } else {
    has_switched(old self, self, result)
  }

  claim identical(@hidden_keys, old @hidden_keys)

  // This only gives a commit's shape. `Composition` claims the apostrophe rule.
  claim if result.commit != "" {
    ends_with_rest_and_mark(result.commit, (old @composition.line).typed(), "")
  }

  // **Passwords.**
  claim @field == old @field
  claim if @field is not :text {
    just_hides(result) and identical(@vocabulary, old @vocabulary)
  }

  commit = if mode == @mode { "" } else { @switch_mode() }
  @instructions(commit)
}

// Call this once for each press, repeat and release of a key. Its claims are spelled out in
// claims/key.stet.
export fn Engine.key(edit self, event: KeyEvent) -> Instructions {
  // **Passwords.** The key leaves no trace at all.
  claim @field == old @field
    and KeyCall.new(old self, event, self, result).leaves_no_trace_outside_text()

  // **English.** The application gets every key, and nothing is shown, committed or learned.
  claim KeyCall.new(old self, event, self, result).passes_english_through()

  // **Switching.** A tap of Shift switches modes, and no other key does.
  claim KeyCall.new(old self, event, self, result).switches_by_taps()

  // **One owner.** No key is lost or typed twice.
  claim KeyCall.new(old self, event, self, result).has_one_owner()

  // **Releases.** One is only consumed if the key's press was, and all of its repeats.
  claim KeyCall.new(old self, event, self, result).pairs_releases()

  // **Editing.** Each key does its own job to the line, once.
  claim KeyCall.new(old self, event, self, result).edits_the_line()

  // **What I see.** A digit, Space and Enter take what was on the screen.
  claim KeyCall.new(old self, event, self, result).follows_the_screen()

  // **One mark.** Punctuation either gives its mark or passes through.
  claim KeyCall.new(old self, event, self, result).gives_one_mark()

  // **Forgotten.** A phrase only comes back by a key that chooses it.
  claim KeyCall.new(old self, event, self, result).teaches_only_its_choice()

  // **Undo.**
  claim selects_reversibly(old self, self, result)

  // These only give an answer's shape. `Composition` claims the apostrophe rule.
  claim if result.show is some(view) { view.offers_nothing_without(@composition.line.open) }
  claim if result.commit != "" {
    ends_with_rest_and_mark(
      result.commit,
      (old @composition.line).typed(),
      KeyCall.new(old self, event, self, result).mark(),
    )
  }

  if @field is not :text { return @instructions(pass_through: true) }

  is_tap = @shift_tap.record(event)
  (commit, pass_through) = if event.stroke is :release {
    (if is_tap { @switch_mode() } else { "" }, not @hidden_keys.has(event.code))
  } else if @mode is :chinese {
    @type_in_chinese(event)
  } else {
    ("", true)
  }

  @hidden_keys.record(event, pass_through)
  @marks.record(event, pass_through)
  @instructions(commit, pass_through)
}

// Call this when the user clicks the candidate at a number. It does what that digit key does, and
// ignores a number that isn't on the page. Any click spoils a tap of Shift.
export fn Engine.click(edit self, number: Int) -> Instructions {
  // **Passwords.**
  claim @field == old @field
  claim if old @field is not :text { identical(self, old self) and just_hides(result) }

  // **One owner.** A click doesn't change who gets a key's release.
  claim identical(@hidden_keys, old @hidden_keys)

  // **Switching.** It spoils a tap, and leaves the mode and the marks alone.
  claim if @field is :text { @shift_tap.code is none }
  claim @mode == old @mode and result.mode == @mode and @marks == old @marks

  // **English.**
  claim if @mode is :english {
    just_hides(result) and has_done_nothing(old self, self, result)
  }

  // **What I see.**
  claim if @field is :text { result.show == @view() }
  claim if result.show is some(view) { view.can_be_chosen_from() }
  claim if @field is :text and (old self).view() is some(shown) { has_taken(result, shown, number) }
  claim if (old self).view() is some(shown) and not 1 <= number <= shown.candidates.size {
    has_done_nothing(old self, self, result)
  }

  // **Undo.**
  claim selects_reversibly(old self, self, result)

  // These only give an answer's shape. `Composition` claims the apostrophe rule.
  claim if result.show is some(view) { view.offers_nothing_without(@composition.line.open) }
  claim if result.commit != "" {
    ends_with_rest_and_mark(result.commit, (old @composition.line).typed(), "")
  }

  // **Forgotten.** A phrase only comes back by a click that chooses it.
  claim every text: List<u8> {
    if @remembers(text) and not (old self).remembers(text) {
      (old @composition).offers_at(number, text)
    }
  }

  if @field is not :text { return @instructions() }
  @shift_tap.spoil()
  commit = @run(:choose(number))
  @instructions(commit)
}

// Returns what the engine has learned, as the contents of a file for the daemon to keep.
export fn Engine.save_learned(self) -> Text { @vocabulary.save_learned() }

// Replaces what the engine has learned, so an empty file makes it forget. A bad one changes
// nothing.
export fn Engine.load_learned(edit self, file: [u8]) fails BadLine {
  // **What I see.** The page that's on the screen keeps its order.
  claim @view() == (old self).view()

  // **Passwords.** A password field is still one afterward.
  claim @field == old @field

  // **One owner.** No letter is lost, and each release still goes where it would have.
  claim identical(@composition, old @composition) and identical(@hidden_keys, old @hidden_keys)

  claim @mode == old @mode and @shift_tap == old @shift_tap and @marks == old @marks
  claim if fails { identical(self, old self) }

  @vocabulary.load_learned(file)
}

// Forgets all that was learned for exactly this text, in any field and either mode. That takes
// effect at once, so an unfinished line's candidates are ranked again.
export fn Engine.forget(edit self, text: [u8]) -> Forgetting {
  claim result.was_learned == (old @vocabulary.learned).has(text)

  // **Forgotten.**
  claim if result.was_learned { not @remembers(text) } else { identical(self, old self) }

  // **Only that phrase.** The others keep their pinyin, their counts and their order.
  claim @vocabulary.learned.phrases
    == (old @vocabulary.learned.phrases).filter(phrase => phrase.text.bytes != text)
  claim identical(@vocabulary.dictionary, old @vocabulary.dictionary)
    and identical(@vocabulary.weights, old @vocabulary.weights)
    and identical(@vocabulary.syllabary, old @vocabulary.syllabary)

  // **What I see.** The daemon is given the page that the next choice is made from.
  claim result.instructions.show == @view()
  claim if result.instructions.show is some(view) {
    view.can_be_chosen_from() and view.offers_nothing_without(@composition.line.open)
  }

  // **Passwords.**
  claim @field == old @field
  claim if @field is not :text or @mode is :english { just_hides(result.instructions) }

  // **One owner.** No letter is lost, and each release still goes where it would have.
  claim if result.was_learned { @composition.line.has_forgotten(old @composition.line, text) }
  claim identical(@hidden_keys, old @hidden_keys)

  claim result.instructions.commit == "" and not result.instructions.pass_through
  claim @mode == old @mode and result.instructions.mode == @mode
  claim @shift_tap == old @shift_tap and @marks == old @marks

  was_learned = @vocabulary.forget(text)
  if was_learned { @composition.forget(text, @vocabulary) }
  Forgetting { was_learned, instructions: @instructions() }
}

fn Engine.view(self) -> View? { @composition.view() }

fn Engine.instructions(self, take commit: Text = "", pass_through: Bool = false) -> Instructions {
  Instructions { commit, show: @view(), pass_through, mode: @mode }
}

// Acts on a press or a repeat. Returns the text to commit, and whether the key passes through.
fn Engine.type_in_chinese(edit self, event: KeyEvent) -> (Text, Bool) {
  proved require @field is :text and @mode is :chinese

  is_composing = not @composition.line.is_empty()
  command = keys.command_for(event, is_composing)
  commit = if command is some(given) { @run(given) } else { "" }
  match @marks.write(event, is_composing) {
    some(mark) => (commit + mark, false)
    none => (commit, keys.passes_through(command))
  }
}

// Returns the text to commit.
fn Engine.switch_mode(edit self) -> Text {
  commit = if @composition.line.is_empty() { "" } else { @run(:finish) }
  @mode = if @mode is :chinese { :english } else { :chinese }
  @shift_tap.spoil()
  @marks.end_number()
  commit
}

// Returns the text to commit. Only that teaches anything, and not what was undone or canceled.
fn Engine.run(edit self, command: Command) -> Text {
  proved require if command is :change(_) { @field is :text and @mode is :chinese }

  finished = @composition.run(command, @vocabulary) else return ""
  @vocabulary.learn(finished.selections)
  finished.text()
}
