// Says which letters may stand for which syllables. It's only for claims, and none of it runs.

import ./phrases { Phrase, is_syllable_from }

// Whether the text is just these words, and the letters spell them.
pub spec fn stands_for(text: [u8], words: [Phrase], letters: [u8]) -> Bool {
  text == words.flat_map(word => word.text.bytes)
    and spells(letters, words.flat_map(word => word.spelling.bytes))
}

// Whether the letters can be cut into one run for each syllable of the spelling, in order, with
// nothing left over but apostrophes.
pub spec fn spells(letters: [u8], spelling: [u8]) -> Bool {
  decreases letters.size

  last = letters.last() else return spelling.is_empty()
  if last == '\'' { return spells(letters[..letters.size - 1], spelling) }
  any start in 0..letters.size {
    any cut in 0..spelling.size {
      spells(letters[..start], spelling[..cut]) and spells_one(letters[start..], spelling[cut..])
    }
  }
}

pub spec fn spells_one(run: [u8], syllable: [u8]) -> Bool {
  not run.is_empty() and not run.has('\'') and is_syllable_from(with_v(run), syllable)
}

pub spec fn with_v(run: [u8]) -> [u8] {
  if run == "lue" { "lve" } else if run == "nue" { "nve" } else { run }
}

// **Apostrophe.** What's before one spells some whole syllables, and what's after it spells the
// rest.
pub proof fn an_apostrophe_forces_a_break(before: [u8], after: [u8], spelling: [u8]) {
  require spells(before + ['\''] + after, spelling)
  claim has_break(before, after, spelling)
  decreases after.size

  letters = before + ['\''] + after
  if after.is_empty() {
    prove letters[..letters.size - 1] == before
    name_the_break(before, after, spelling, spelling.size)
  } else if after[after.size - 1] == '\'' {
    shorter = after[..after.size - 1]
    prove letters[..letters.size - 1] == before + ['\''] + shorter
    an_apostrophe_forces_a_break(before, shorter, spelling)
  } else {
    prove every start in 0..letters.size {
      every cut in 0..spelling.size {
        if spells(letters[..start], spelling[..cut])
            and spells_one(letters[start..], spelling[cut..]) {
          has_break(before, after, spelling)
        }
      }
    } by {
      prove if start <= before.size { letters[start..][before.size - start] == '\'' }
      prove start > before.size
      spec shorter = after[..start - before.size - 1]
      prove letters[..start] == before + ['\''] + shorter
      an_apostrophe_forces_a_break(before, shorter, spelling[..cut])
      keep_the_break(before, shorter, spelling[..cut], letters[start..], spelling[cut..])
      prove shorter + letters[start..] == after and spelling[..cut] + spelling[cut..] == spelling
    }
  }
}

// **Apostrophe.** The case that users know: xi'an is never 先.
pub proof fn xi_an_is_never_one_syllable() {
  claim not spells("xi'an", "xian ")

  prove every cut in 0..5 { not "xian "[..cut].has(' ') }

  if spells("xi'an", "xian ") { an_apostrophe_forces_a_break("xi", "an", "xian ") }
}

pub spec fn has_break(before: [u8], after: [u8], spelling: [u8]) -> Bool {
  any cut in 0..=spelling.size {
    spells(before, spelling[..cut]) and spells(after, spelling[cut..])
  }
}

proof fn name_the_break(before: [u8], after: [u8], spelling: [u8], cut: Int) {
  require 0 <= cut <= spelling.size, spells(before, spelling[..cut]), spells(after, spelling[cut..])
  claim has_break(before, after, spelling)
}

proof fn keep_the_break(before: [u8], after: [u8], spelling: [u8], run: [u8], syllable: [u8]) {
  require has_break(before, after, spelling), spells_one(run, syllable)
  claim has_break(before, after + run, spelling + syllable)

  longer = spelling + syllable
  prove every cut in 0..=spelling.size {
    if spells(before, spelling[..cut]) and spells(after, spelling[cut..]) {
      has_break(before, after + run, longer)
    }
  } by {
    add_syllable(after, spelling[cut..], run, syllable)
    prove longer[..cut] == spelling[..cut] and longer[cut..] == spelling[cut..] + syllable
    name_the_break(before, after + run, longer, cut)
  }
}

pub proof fn add_syllable(letters: [u8], spelling: [u8], run: [u8], syllable: [u8]) {
  require spells(letters, spelling), spells_one(run, syllable)
  claim spells(letters + run, spelling + syllable)

  prove (letters + run)[..letters.size] == letters and (letters + run)[letters.size..] == run
  prove (spelling + syllable)[..spelling.size] == spelling
    and (spelling + syllable)[spelling.size..] == syllable
}

pub proof fn add_apostrophes(letters: [u8], spelling: [u8], apostrophes: [u8]) {
  require spells(letters, spelling), every c in apostrophes { c == '\'' }
  claim spells(letters + apostrophes, spelling)

  if not apostrophes.is_empty() {
    add_apostrophes(letters, spelling, apostrophes[..apostrophes.size - 1])
  }
}

pub proof fn add_word(letters: [u8], spelling: [u8], more: [u8], word: [u8]) {
  require spells(letters, spelling), spells(more, word)
  claim spells(letters + more, spelling + word)
  decreases more.size

  last = more.last() else return
  if last == '\'' {
    add_word(letters, spelling, more[..more.size - 1], word)
  } else {
    prove every start in 0..more.size {
      every cut in 0..word.size {
        if spells(more[..start], word[..cut]) and spells_one(more[start..], word[cut..]) {
          spells(letters + more, spelling + word)
        }
      }
    } by {
      add_word(letters, spelling, more[..start], word[..cut])
      add_syllable(letters + more[..start], spelling + word[..cut], more[start..], word[cut..])
      prove letters + more[..start] + more[start..] == letters + more
      prove spelling + word[..cut] + word[cut..] == spelling + word
    }
  }
}
