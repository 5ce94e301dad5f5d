// Rules that take several calls to state. Each function makes the real calls, and is proved for
// every engine. The daemon never calls them.

part of pinyin

pub type Choice = by_key(KeyEvent) | by_click(Int)

// **Undo.** Whenever a choice makes a partial selection, Backspace brings back the letters and the
// selections from before it, and neither step commits or teaches anything.
pub fn backspace_undoes_a_choice(edit engine: Engine, choice: Choice) -> ProofOnly<Bool> {
  claim result

  before = copy engine.composition.line
  chosen = match choice {
    :by_key(event) => engine.key(event)
    :by_click(number) => engine.click(number)
  }

  is_partial = engine.composition.line.selections.size > before.selections.size
  undone = engine.key(press_of(:backspace))
  after = engine.composition.line
  proof_only(
    if is_partial {
      after.open == before.open
        and after.selections == before.selections
        and chosen.commit == ""
        and undone.commit == ""
        and not undone.pass_through
        and identical(engine.vocabulary, old engine.vocabulary)
    }
  )
}

// **Undo.** Whatever was selected and edited before, Backspace after a letter erases just that
// letter, and never costs the user a selection.
pub fn backspace_erases_a_new_letter(edit engine: Engine, letter: u32) -> Bool {
  require letter is 'a'..='z'
  claim result

  before = copy engine.composition.line
  _ = engine.key(press_of(:character(letter)))
  _ = engine.key(press_of(:backspace))
  engine.composition.line == before
}

// **Switching.** Holding Shift to type another key never switches, whichever comes up first.
pub fn shift_with_a_key_keeps_the_mode(
  edit engine: Engine,
  shift_code: u32,
  typed: KeyEvent,
  lifts_shift_first: Bool,
) -> Bool {
  require typed.key is not :shift and typed.stroke is not :release
  claim result

  before = engine.mode
  shift = KeyEvent { ..press_of(:shift), code: shift_code }
  (first, second) = if lifts_shift_first { (shift, typed) } else { (typed, shift) }
  engine.key(shift).mode == before
    and engine.key(typed).mode == before
    and engine.key(KeyEvent { ..first, stroke: :release }).mode == before
    and engine.key(KeyEvent { ..second, stroke: :release }).mode == before
}

// Numbers survive: if the application got a digit, it gets the separator after it, and no mark.
pub fn separator_follows_its_digit(edit engine: Engine, digit: u32, separator: u32) -> Bool {
  require digit is '0'..='9' and separator is '.' | ',' | ':'
  claim result

  first = engine.key(press_of(:character(digit)))
  second = engine.key(press_of(:character(separator)))
  not first.pass_through or (second.pass_through and second.commit == "")
}

fn press_of(key: Key) -> KeyEvent {
  KeyEvent { code: 0, key, stroke: :press, is_shortcut: false }
}
