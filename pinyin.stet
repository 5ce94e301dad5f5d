// Turns keystrokes into a line of pinyin, ranked Chinese candidates and committed text.

pub module

import ./core/phrases

pub type Fault = phrases.Fault

pub type BadLine = phrases.BadLine
