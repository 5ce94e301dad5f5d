// Checks the rules in NOTES.md over generated sessions, from only what a daemon can see.

import pinyin { Engine, Field, Instructions, Key, KeyEvent, Mode, Stroke, View }
import ../core/samples { sample_dictionary }
import ./desktop { press }

type Letters = ni | hao | xi | an | fang | shi | zh | g | v
type Number = Int where 0 <= it <= 9
type PageSize = Int where 1 <= it <= 9

type Step =
  | write(Letters)
  | apostrophe
  | digit(Number)
  | click(Number)
  | space
  | turn_page
  | press(Key)

fn engine_in(field: Field, page_size: PageSize = 5) -> Engine {
  var engine = Engine.new(sample_dictionary, page_size)
  _ = engine.focus(field)
  engine
}

// Returns the answer to the step's last event.
fn perform(edit engine: Engine, step: Step) -> Instructions {
  match step {
    :write(letters) => {
      typed = letters.name.bytes
      for c in typed[..typed.size - 1] { _ = press(edit engine, :character(c)) }
      press(edit engine, :character(typed[typed.size - 1]))
    }
    :apostrophe => press(edit engine, :character('\''))
    :digit(number) => press(edit engine, :character(u32(number) + '0'))
    :click(number) => engine.click(number)
    :space => press(edit engine, :character(' '))
    :turn_page => press(edit engine, :page_down)
    :press(key) => press(edit engine, key)
  }
}

// Picks a saved phrase. The file's heading stands for text that wasn't learned.
fn learned_text(engine: Engine, number: Number) -> Text {
  saved = engine.save_learned()
  lines = saved.lines()
  lines[number % lines.size].cut('\t').0
}

fn selected(view: View) -> Str { view.line[..view.selected_size] }
fn open_letters(view: View) -> Text { view.line[view.selected_size..].replace(" ", "") }

fn displayed_choice(view: View, step: Step) -> Text? {
  match step {
    :digit(number) | :click(number) => view.candidates.get(number - 1)
    :space => view.candidates.get(view.highlighted - 1)
    else => none
  }
}

test "a choice takes what was displayed, and Backspace undoes a partial one" (
  steps: List<(Number?, Step)>,
  page_size: PageSize,
) {
  var engine = engine_in(:text, page_size), window: View? = none
  for (to_forget, step) in steps {
    if to_forget is some(number) {
      window = engine.forget(learned_text(engine, number)).instructions.show
    }

    answer = perform(edit engine, step)
    if window is some(before) and displayed_choice(before, step) is some(chosen) {
      expect not answer.pass_through
      if answer.show is some(after) {
        expect answer.commit == "" and selected(after) == selected(before) + chosen

        var branch = copy engine
        undone = try press(edit branch, :backspace).show
        expect selected(undone) == selected(before) and open_letters(undone) == open_letters(before)
      } else {
        expect answer.commit == selected(before) + chosen
      }
    }

    window = answer.show
  }
}

test "a visit to a password field makes no difference afterward" (
  before: List<Step>,
  secret: List<Step>,
  after: List<Step>,
) {
  var visitor = engine_in(:text)
  for step in before { _ = perform(edit visitor, step) }
  var other = copy visitor

  _ = visitor.focus(:password)
  for step in secret {
    expect perform(edit visitor, step) == Instructions {
      commit: "",
      show: none,
      pass_through: step is not :click(_),
      mode: :chinese,
    }
  }

  expect visitor.focus(:text) == other.focus(:text)
  for step in after {
    expect perform(edit visitor, step) == perform(edit other, step)
  }

  expect visitor.save_learned() == other.save_learned()
}

test "switching to English commits and teaches what Enter does, and nothing after that" (
  before: List<Step>,
  after: List<Step>,
  is_by_tap: Bool,
) {
  var engine = engine_in(:text)
  for step in before { _ = perform(edit engine, step) }
  var other = copy engine

  switched = if is_by_tap {
    _ = press(edit engine, :shift)
    engine.key(KeyEvent { code: 0, key: :shift, stroke: :release, is_shortcut: false })
  } else {
    engine.set_mode(:english)
  }

  commit = press(edit other, :enter).commit
  expect switched == Instructions { commit, show: none, pass_through: is_by_tap, mode: :english }
  for step in after {
    expect perform(edit engine, step) == Instructions {
      commit: "",
      show: none,
      pass_through: step is not :click(_),
      mode: :english,
    }
  }

  expect engine.save_learned() == other.save_learned()
}

test "a mark commits and teaches what other punctuation does" (steps: List<Step>) {
  var engine = engine_in(:text)
  for step in steps { _ = perform(edit engine, step) }
  var other = copy engine

  expect press(edit engine, :character('!')).commit
    == press(edit other, :character('@')).commit + "！"
  expect engine.save_learned() == other.save_learned()
}

test "forgetting a phrase is like loading a file with its lines taken out" (
  before: List<Step>,
  number: Number,
  after: List<Step>,
) {
  var engine = engine_in(:text)
  engine.load_learned("尼\tni\t3\n尼\txi\t2\n尼号\tni hao\t900\n时\tshi\t0")
  for step in before + [Step.press(:enter)] { _ = perform(edit engine, step) }

  text = learned_text(engine, number)
  saved = engine.save_learned()
  kept = saved.lines().filter(line => not line.starts_with("{text}\t"))
  var other = copy engine
  other.load_learned(kept.join("\n"))

  expect engine.forget(text).was_learned == (kept.size < saved.lines().size)
  for step in after {
    expect perform(edit engine, step) == perform(edit other, step)
  }

  expect engine.save_learned() == other.save_learned()
}

test "forgetting in the middle of a line leaves what forgetting after it would" (
  choices: List<(Letters, Number)>,
  number: Number,
) {
  // The stray v keeps the line open. It's typed twice, so that its selections have been learned.
  line = choices.map(choice => Step.write(choice.0))
    + [Step.write(:v)]
    + choices.map(choice => Step.click(choice.1 % 3 + 1))
  var engine = engine_in(:text)
  for step in line + [Step.press(:enter)] + line { _ = perform(edit engine, step) }

  text = learned_text(engine, number)
  var other = copy engine
  was_learned = engine.forget(text).was_learned
  expect press(edit engine, :enter) == press(edit other, :enter)
  expect other.forget(text).was_learned == was_learned
  expect engine.save_learned() == other.save_learned()
}

table Printable | byte: Ascii {
  letter        | 'n'
  vowel         | 'i'
  apostrophe    | '\''
  comma         | ','
  at_sign       | '@'
  capital       | 'N'
}

test "with nothing to convert, each character reaches the application once, in order" (
  typed: List<Printable>,
) {
  var engine = Engine.new("", 5), document = ""
  _ = engine.focus(:text)
  for c in typed {
    answer = press(edit engine, :character(c.byte))
    document.add(answer.commit)
    if answer.pass_through { document.push(c.byte) }
  }

  document.add(press(edit engine, :enter).commit)
  expect document == with_marks(typed)
}

fn with_marks(typed: [Printable]) -> Text {
  var text = "", is_in_line = false, quotes = 0
  for c in typed {
    if c is not :apostrophe { is_in_line = c is :letter | :vowel }
    match c {
      :comma => text.add("，")
      :apostrophe if not is_in_line => {
        text.add(if quotes % 2 == 0 { "‘" } else { "’" })
        quotes += 1
      }
      else => text.push(c.byte)
    }
  }

  text
}

table Button | key: Key {
  n          | :character('n')
  space      | :character(' ')
  comma      | :character(',')
  backspace  | :backspace
  shift      | :shift
}

// Holding a key that's already down repeats it.
type Motion = hold(Button) | hold_with_control(Button) | lift(Button) | focus(Field) | ask_for(Mode)

test "the application sees a key come up if it saw it down" (motions: List<Motion>) {
  var engine = engine_in(:text), down = Set<Button>(), seen_down = Set<Button>(), has_moved = false
  for motion in motions {
    match motion {
      :hold(button) | :hold_with_control(button) => {
        stroke: Stroke = if down.add(button) { :press } else { :repeat }
        is_shortcut = motion is :hold_with_control(_)
        event = KeyEvent { code: u32(Int(button)), key: button.key, stroke, is_shortcut }
        if engine.key(event).pass_through { seen_down.add(button) }
      }
      :lift(button) => if down.swap_remove(button) {
        event = KeyEvent {
          code: u32(Int(button)),
          key: button.key,
          stroke: :release,
          is_shortcut: false,
        }

        was_passed = engine.key(event).pass_through
        if seen_down.swap_remove(button) {
          expect was_passed
        } else if not has_moved {
          expect not was_passed
        }
      }
      :focus(field) => {
        _ = engine.focus(field)
        has_moved = true
      }
      :ask_for(mode) => _ = engine.set_mode(mode)
    }
  }
}
