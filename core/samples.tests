// Helpers that several modules' tests share.

pub fn ascii(text: Str) -> List<Ascii> { text.bytes.map(c => Ascii(c)) }

pub const sample_dictionary: [u8] = embed "../data/sample.dict"
