// Why each candidate is spelled by the letters that it covers.

part of ranking

spec fn Offer.reads(self, typed: [Ascii], start: Int) -> Bool {
  @reading.is_found_at(typed, start) and @phrase.spelling.bytes == @reading.branch.prefix
}

proof fn reads_leading_apostrophes(candidate: Candidate, typed: [Ascii], first: Int) {
  require candidate.reads(typed, first), every at in 0..first { typed[at] == '\'' }
  claim candidate.reads(typed, 0)

  add_word(
    typed[..first],
    [],
    typed[first..candidate.covered],
    candidate.words.flat_map(word => word.spelling.bytes),
  )
}
