// What `Engine.key` promises, under the headings of its claims. None of this runs.

part of pinyin

// One call of `Engine.key`.
spec data KeyCall { before: Engine, event: KeyEvent, after: Engine, answer: Instructions }

spec fn KeyCall.new(
  before: Engine,
  event: KeyEvent,
  after: Engine,
  answer: Instructions,
) -> KeyCall {
  KeyCall { before, event, after, answer }
}

// A press or a repeat in Chinese, in a text field, that isn't a shortcut.
spec fn KeyCall.is_typing(self) -> Bool {
  @before.field is :text
    and @before.mode is :chinese
    and @event.stroke is not :release
    and not @event.is_shortcut
}

spec fn KeyCall.ends_a_tap(self) -> Bool {
  @before.field is :text
    and @event.stroke is :release
    and not @event.is_shortcut
    and @before.shift_tap.code == @event.code
}

// The mark that it should type, or "" if it has none.
spec fn KeyCall.mark(self) -> Str {
  if @is_typing() { @before.mark_for(@event.key) } else { "" }
}

spec fn KeyCall.had_a_line(self) -> Bool { not @before.composition.line.is_empty() }

spec fn KeyCall.does_nothing(self) -> Bool { has_done_nothing(@before, @after, @answer) }

// The key is consumed, and nothing is committed or learned.
spec fn KeyCall.stays_in_the_line(self) -> Bool {
  not @answer.pass_through
    and @answer.commit == ""
    and identical(@after.vocabulary, @before.vocabulary)
}

// ---- Passwords and English ----

spec fn KeyCall.leaves_no_trace_outside_text(self) -> Bool {
  if @before.field is not :text {
    identical(@after, @before)
      and @answer.pass_through
      and @answer.commit == ""
      and @answer.show is none
  }
}

spec fn KeyCall.passes_english_through(self) -> Bool {
  if @before.mode is :english {
    (@answer.pass_through or @event.stroke is :release) and @answer.show is none and @does_nothing()
  }
}

// ---- Switching ----

spec fn KeyCall.switches_by_taps(self) -> Bool { @changes_mode_just_on_a_tap() and @tracks_a_tap() }

spec fn KeyCall.changes_mode_just_on_a_tap(self) -> Bool {
  @answer.mode == @after.mode
    and if @ends_a_tap() {
      has_switched(@before, @after, @answer)
    } else {
      @after.mode == @before.mode
    }
}

// A tap begins with a plain press of Shift, and only outlasts its repeats and other releases.
spec fn KeyCall.tracks_a_tap(self) -> Bool {
  if @after.field is :text {
    every code: u32 {
      (@after.shift_tap.code == code) == match @event.stroke {
        :press => @event.code == code and @event.key is :shift and not @event.is_shortcut
        :repeat => @before.shift_tap.code == code and @event.code == code and @event.key is :shift
        :release => @before.shift_tap.code == code and @event.code != code
      }
    }
  }
}

// ---- One owner ----

spec fn KeyCall.has_one_owner(self) -> Bool {
  @consumes_only_its_own_keys()
    and @passes_without_editing()
    and @acts_on_one_side()
    and @commits_once()
}

// With no line, only a letter or a mark is taken from the application, and a shortcut never is. Nor
// is Shift, or a key that has no meaning here, such as Tab.
spec fn KeyCall.consumes_only_its_own_keys(self) -> Bool {
  if @event.stroke is not :release and not @answer.pass_through {
    @is_typing()
      and (@had_a_line() or @event.key is :character('a'..='z') or @mark() != "")
      and @event.key is not :shift | :other | :character(0..=0x1f | 0x7f)
  }
}

// A key that the application gets may finish the line, but doesn't edit it.
spec fn KeyCall.passes_without_editing(self) -> Bool {
  line = @after.composition.line
  if @answer.pass_through {
    (line == @before.composition.line and @answer.commit == "")
      or ((@is_typing() or @ends_a_tap()) and line.is_empty())
  }
}

// Only punctuation and a tap of Shift act on both sides.
spec fn KeyCall.acts_on_one_side(self) -> Bool {
  may_act_on_both = @ends_a_tap() or (@is_typing() and is_punctuation(@event.key))
  if @answer.pass_through and not may_act_on_both { @does_nothing() }
}

// What's committed doesn't stay in the line to be committed again.
spec fn KeyCall.commits_once(self) -> Bool {
  if @answer.commit != "" { @after.composition.line.is_empty() }
}

// ---- Releases ----

spec fn KeyCall.pairs_releases(self) -> Bool {
  @releases_quietly() and @consumes_only_hidden_releases() and @tracks_hidden_keys()
}

// Only a tap of Shift acts as it comes up, whoever gets the release.
spec fn KeyCall.releases_quietly(self) -> Bool {
  if @event.stroke is :release and not @ends_a_tap() { @does_nothing() }
}

spec fn KeyCall.consumes_only_hidden_releases(self) -> Bool {
  if @after.field is :text and @event.stroke is :release {
    @answer.pass_through == not @before.hidden_keys.has(@event.code)
  }
}

// A key is hidden if its press was consumed, and all of its repeats.
spec fn KeyCall.tracks_hidden_keys(self) -> Bool {
  if @after.field is :text {
    every code: u32 {
      @after.hidden_keys.has(code)
        == if code != @event.code {
          @before.hidden_keys.has(code)
        } else {
          not @answer.pass_through
            and (@event.stroke is :press
              or (@event.stroke is :repeat and @before.hidden_keys.has(code)))
        }
    }
  }
}

// ---- Editing ----

spec fn KeyCall.edits_the_line(self) -> Bool {
  @inserts_a_letter() and @edits_once() and @browses() and @cancels()
}

// A letter goes into the line once, and the application doesn't get it.
spec fn KeyCall.inserts_a_letter(self) -> Bool {
  line = @before.composition.line
  if @is_typing() and @event.key is :character(c) and c is 'a'..='z' {
    not @answer.pass_through
      and @answer.commit == ""
      and @after.composition.line.open
        == line.open[..line.cursor] + [Ascii(c)] + line.open[line.cursor..]
  }
}

// With a line, each editing key makes its own edit once, and does nothing else. That includes
// whether Backspace erases or undoes.
spec fn KeyCall.edits_once(self) -> Bool {
  if @is_typing() and @had_a_line() and edit_by(@event.key) is some(change) {
    @after.composition.line.is_edit_of(@before.composition.line, change) and @stays_in_the_line()
  }
}

// Looking through the candidates keeps the line.
spec fn KeyCall.browses(self) -> Bool {
  if @is_typing() and @had_a_line() and is_browsing(@event.key) {
    @after.composition.line == @before.composition.line and @stays_in_the_line()
  }
}

// Escape drops the line.
spec fn KeyCall.cancels(self) -> Bool {
  if @is_typing() and @had_a_line() and @event.key is :escape {
    @answer.show is none and @stays_in_the_line()
  }
}

// ---- What I see ----

spec fn KeyCall.follows_the_screen(self) -> Bool {
  @shows_the_current_page() and @takes_what_was_shown() and @finishes_as_shown()
}

spec fn KeyCall.shows_the_current_page(self) -> Bool {
  (if @after.field is :text { @answer.show == @after.view() })
    and (if @answer.show is some(view) { view.can_be_chosen_from() })
}

// A digit takes the candidate at its number, and Space takes the highlighted one. A digit with no
// candidate is consumed, and does nothing.
spec fn KeyCall.takes_what_was_shown(self) -> Bool {
  if @is_typing() and @event.key is :character(c) and @before.view() is some(shown) {
    (if c is '1'..='9' { has_taken(@answer, shown, c - '0') })
      and (if c == ' ' { has_taken(@answer, shown, shown.highlighted) })
      and (if c is '0'..='9' and shown.candidates.get(c - '1') is none {
        not @answer.pass_through and @does_nothing()
      })
  }
}

// Enter commits the line as it stands, and so does Space if there are no candidates.
spec fn KeyCall.finishes_as_shown(self) -> Bool {
  if @is_typing()
      and @before.view() is some(shown)
      and (@event.key is :enter
        or (@event.key is :character(' ') and shown.candidates.is_empty())) {
    not @answer.pass_through
      and @answer.show is none
      and @answer.commit.bytes == shown.selected() + @before.composition.line.open
  }
}

// ---- One mark ----

spec fn KeyCall.gives_one_mark(self) -> Bool {
  @punctuates_a_line() and @punctuates_alone() and @tracks_quotes() and @tracks_a_number()
}

// Punctuation commits the highlighted candidate in place of its letters. Then it either adds its
// mark or passes through.
spec fn KeyCall.punctuates_a_line(self) -> Bool {
  if @is_typing() and is_punctuation(@event.key) and @before.view() is some(shown) {
    @answer.pass_through == (@mark() == "")
      and @answer.show is none
      and @answer.commit.bytes
        == shown.selected()
          + shown.highlighted_text()
          + @before.composition.after_highlighted()
          + @mark().bytes
  }
}

// With no line, a mark is committed by itself, and teaches nothing. The application never gets both
// a key and its mark.
spec fn KeyCall.punctuates_alone(self) -> Bool {
  if @had_a_line() { return true }
  if @mark() == "" { return not @answer.pass_through or @answer.commit == "" }
  not @answer.pass_through
    and @answer.show is none
    and @answer.commit == @mark()
    and identical(@after.vocabulary, @before.vocabulary)
}

// Only a quote that's committed takes a turn.
spec fn KeyCall.tracks_quotes(self) -> Bool {
  (was, now) = (@before.marks, @after.marks)
  (now.is_in_double_quotes != was.is_in_double_quotes) == (@mark() is "“" | "”")
    and (now.is_in_single_quotes != was.is_in_single_quotes) == (@mark() is "‘" | "’")
}

// A number goes on from a digit that the application got, until the next key apart from Shift.
spec fn KeyCall.tracks_a_number(self) -> Bool {
  if @after.field is :text and not @ends_a_tap() {
    @after.marks.is_in_number
      == if @event.stroke is :release or @event.key is :shift {
        @before.marks.is_in_number
      } else {
        @event.key is :character('0'..='9') and @answer.pass_through and not @event.is_shortcut
      }
  }
}

// ---- Forgotten ----

spec fn KeyCall.teaches_only_its_choice(self) -> Bool {
  every text: List<u8> {
    if @after.remembers(text) and not @before.remembers(text) {
      @is_typing() and @before.is_chosen_by(@event.key, text)
    }
  }
}
