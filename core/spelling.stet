// Says which letters may stand for which syllables. It's only for claims, and none of it runs.

import ./phrases { Phrase }

// Whether the text is just these words, and the letters spell them.
pub spec fn stands_for(text: [u8], words: [Phrase], letters: [u8]) -> Bool {
  text == words.flat_map(word => word.text.bytes)
    and spells(letters, words.flat_map(word => word.spelling.bytes))
}

// Whether the letters can be cut into one run for each syllable of the spelling, in order, with
// nothing left over but apostrophes.
pub spec fn spells(letters: [u8], spelling: [u8]) -> Bool {
  decreases letters.size

  last = letters.last() else return spelling.is_empty()
  if last == '\'' { return spells(letters[..letters.size - 1], spelling) }
  any start in 0..letters.size {
    any cut in 0..spelling.size {
      spells(letters[..start], spelling[..cut]) and spells_one(letters[start..], spelling[cut..])
    }
  }
}

// A run of letters may be just the start of its syllable, as an initial is.
pub spec fn spells_one(run: [u8], syllable: [u8]) -> Bool {
  not run.is_empty() and not run.has('\'') and is_syllable_from(with_v(run), syllable)
}

// Whether this is the spelling of a single syllable, and one that begins with these letters. It may
// be typed with a u, if it's lüe or nüe.
pub spec fn is_syllable_from(letters: [u8], spelling: [u8]) -> Bool {
  (letters.is_prefix_of(spelling)
      or (letters == "lu" and spelling.starts_with("lve"))
      or (letters == "nu" and spelling.starts_with("nve")))
    and spelling.find(' ') == spelling.size - 1
}

// The rule that `standard_form` has to follow.
pub spec fn with_v(run: [u8]) -> [u8] {
  if run == "lue" { "lve" } else if run == "nue" { "nve" } else { run }
}

// **Apostrophe.** What's before one spells some whole syllables, and what's after it spells the
// rest.
pub proof fn an_apostrophe_forces_a_break(before: [u8], after: [u8], spelling: [u8]) {
  require spells(before + ['\''] + after, spelling)
  claim has_break(before, after, spelling)
  decreases after.size

  if after.is_empty() { return }

  // Take off the last apostrophe or syllable. A syllable has no apostrophe, so it's all in `after`.
  letters = before + ['\''] + after
  if after[after.size - 1] == '\'' {
    shorter = after[..after.size - 1]
    an_apostrophe_forces_a_break(before, shorter, spelling)
  } else {
    prove every start in 0..letters.size {
      every cut in 0..spelling.size {
        if spells(letters[..start], spelling[..cut])
            and spells_one(letters[start..], spelling[cut..]) {
          has_break(before, after, spelling)
        }
      }
    } by {
      spec shorter = after[..start - before.size - 1]
      an_apostrophe_forces_a_break(before, shorter, spelling[..cut])
      keep_the_break(before, shorter, spelling[..cut], letters[start..], spelling[cut..])
    }
  }
}

// **Apostrophe.** The case that users know: xi'an is never 先.
pub proof fn xi_an_is_never_one_syllable() { claim not spells("xi'an", "xian ") }

pub spec fn has_break(before: [u8], after: [u8], spelling: [u8]) -> Bool {
  any cut in 0..=spelling.size {
    spells(before, spelling[..cut]) and spells(after, spelling[cut..])
  }
}

proof fn keep_the_break(before: [u8], after: [u8], spelling: [u8], run: [u8], syllable: [u8]) {
  require has_break(before, after, spelling), spells_one(run, syllable)
  claim has_break(before, after + run, spelling + syllable)

  longer = spelling + syllable
  prove every cut in 0..=spelling.size {
    if spells(before, spelling[..cut]) and spells(after, spelling[cut..]) {
      has_break(before, after + run, longer)
    }
  } by {
    add_syllable(after, spelling[cut..], run, syllable)
  }
}

proof fn add_syllable(letters: [u8], spelling: [u8], run: [u8], syllable: [u8]) {
  require spells(letters, spelling), spells_one(run, syllable)
  claim spells(letters + run, spelling + syllable)

  prove (letters + run)[..letters.size] == letters and (letters + run)[letters.size..] == run
  prove (spelling + syllable)[..spelling.size] == spelling
    and (spelling + syllable)[spelling.size..] == syllable
}

// Two words in a row are spelled by their letters in a row.
pub proof fn add_word(letters: [u8], spelling: [u8], more: [u8], word: [u8]) {
  require spells(letters, spelling), spells(more, word)
  claim spells(letters + more, spelling + word)
  decreases more.size

  last = more.last() else return
  if last == '\'' {
    add_word(letters, spelling, more[..more.size - 1], word)
  } else {
    prove every start in 0..more.size {
      every cut in 0..word.size {
        if spells(more[..start], word[..cut]) and spells_one(more[start..], word[cut..]) {
          spells(letters + more, spelling + word)
        }
      }
    } by {
      add_word(letters, spelling, more[..start], word[..cut])
      add_syllable(letters + more[..start], spelling + word[..cut], more[start..], word[cut..])
    }
  }
}
