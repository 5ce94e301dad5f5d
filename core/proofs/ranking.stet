// Why each candidate is spelled by the letters that it covers.

part of ranking

spec fn Offer.reads(self, typed: [Ascii], start: Int) -> Bool {
  @reading.is_found_at(typed, start) and @phrase.spelling.bytes == @reading.branch.prefix
}

// Each step reads its own letters. Those that end by `limit` start at `first` or at another's end.
spec fn leads_back(best: Map<Int, Step>, typed: [Ascii], first: Int, limit: Int) -> Bool {
  every end, step in best {
    step.word.covered == end
      and step.word.reads(typed, step.start)
      and (end > limit or step.start == first or best.has(step.start))
  }
}

spec fn row_stands_for(row: [Candidate], letters: [u8]) -> Bool {
  stands_for(row.flat_map(word => word.text.bytes), row.flat_map(word => word.words), letters)
}

proof fn reads_leading_apostrophes(candidate: Candidate, typed: [Ascii], first: Int) {
  require candidate.reads(typed, first), every at in 0..first { typed[at] == '\'' }
  claim candidate.reads(typed, 0)

  add_word(
    typed[..first],
    [],
    typed[first..candidate.covered],
    candidate.words.flat_map(word => word.spelling.bytes),
  )
}

proof fn row_reads_one_more_word(
  first: Candidate,
  row: [Candidate],
  typed: [Ascii],
  start: Int,
  end: Int,
) {
  require first.reads(typed, start), first.covered <= end <= typed.size
  require row_stands_for(row, typed[first.covered..end])
  claim row_stands_for([first] + row, typed[start..end])

  add_word(
    typed[start..first.covered],
    first.words.flat_map(word => word.spelling.bytes),
    typed[first.covered..end],
    row.flat_map(word => word.words).flat_map(word => word.spelling.bytes),
  )
}

proof fn texts_join(row: [Candidate]) {
  claim row.map(word => word.text).join("") == row.flat_map(word => word.text.bytes)

  if not row.is_empty() { texts_join(row[..row.size - 1]) }
}
