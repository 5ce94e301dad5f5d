// Typists and dictionaries write lüe and nüe with either a u or a v. The engine keeps the v.

// Returns a syllable as the engine spells it.
pub fn standard_form(syllable: Str) -> Str {
  match syllable {
    "lue" => "lve"
    "nue" => "nve"
    else => syllable
  }
}

// Returns the syllable that these letters begin as it's typed, but not in its standard form.
pub fn respelled_completion(letters: Str) -> Str? {
  match letters {
    "lu" => "lve"
    "nu" => "nve"
    else => none
  }
}
