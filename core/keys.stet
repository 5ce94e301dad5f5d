// Decides what each key does, and which keys belong to the application.

import ./composition { Command }

pub type Key =
  // A key with no meaning here, such as Control, Tab or F5.
  | other
  // The Unicode code point that the key types, after Shift and Caps Lock. Space is one too.
  | character(u32)
  | enter
  | escape
  | backspace
  | delete
  | left
  | right
  | home
  | end
  | up
  | down
  | page_up
  | page_down
  // Either Shift key. Their codes tell them apart.
  | shift

// A key that's held down is pressed once, may repeat, and is then released.
pub type Stroke = press | repeat | release

pub data KeyEvent {
  // Any number that identifies the physical key, such as its scan code. It pairs a release with
  // its press, which `key` can't do if Shift changes between them.
  code: u32,
  key: Key,
  stroke: Stroke,
  // Whether Control, Alt or Super is down.
  is_shortcut: Bool,
}

// Returns what a press or a repeat does to the line, if anything.
pub fn command_for(event: KeyEvent, is_composing: Bool) -> Command? {
  if event.is_shortcut { return none }
  if event.key is :character(c) and c is 'a'..='z' { return :change(:insert(Ascii(c))) }
  if is_composing { command_while_composing(event.key) } else { none }
}

fn command_while_composing(key: Key) -> Command? {
  match key {
    :character('\'') => :change(:insert('\''))
    :character(' ') => :accept
    :character(c) if c is '0'..='9' => :choose(Int(c - '0'))
    :character('-') | :page_up => :move(:previous_page)
    :character('=') | :page_down => :move(:next_page)
    :character(0..=0x1f | 0x7f) | :other | :shift => none
    :character(_) => :accept_and_finish
    :enter => :finish
    :escape => :cancel
    :backspace => :change(:backspace)
    :delete => :change(:delete)
    :left => :change(:left)
    :right => :change(:right)
    :home => :change(:home)
    :end => :change(:end)
    :up => :move(:previous)
    :down => :move(:next)
  }
}

// Punctuation finishes the line, but unless it has a mark, it's the application that types it.
pub fn passes_through(command: Command?) -> Bool {
  command is none or command == :accept_and_finish
}

// The keys that are down without the application knowing. Only their releases are consumed.
pub type HiddenKeys { codes: Set<u32> }

pub fn HiddenKeys.new() -> HiddenKeys { HiddenKeys { codes: Set() } }

pub fn HiddenKeys.has(self, code: u32) -> Bool { @codes.has(code) }

// A key can change sides as it repeats, as Backspace does once the line is empty. If the
// application has seen it down at all, it has to see it come up.
pub fn HiddenKeys.record(edit self, event: KeyEvent, was_passed: Bool) {
  if was_passed or event.stroke is :release {
    @codes.swap_remove(event.code)
  } else if event.stroke is :press {
    @codes.add(event.code)
  }
}

// Watches for a tap of Shift. `code` is the Shift key that would make one if it came up now.
pub type ShiftTap { pub readonly code: u32? }

pub fn ShiftTap.new() -> ShiftTap { ShiftTap { code: none } }

pub fn ShiftTap.spoil(edit self) { @code = none }

// Returns whether the event completes a tap.
pub fn ShiftTap.record(edit self, event: KeyEvent) -> Bool {
  is_same_key = @code == event.code
  match event.stroke {
    :press => @code = if event.key is :shift and not event.is_shortcut { event.code } else { none }
    :repeat => if not (is_same_key and event.key is :shift) { @spoil() }
    :release => if is_same_key {
      @code = none
      return not event.is_shortcut
    }
  }

  false
}
