fn menu_of(count: Size, page_size: PageSize) -> Menu {
  Menu.new(
    List.filled_by(count, i => Candidate { text: "c{i}", words: [], ends: [], covered: 0 }),
    page_size,
  )
}

fn after_moves(moves: [Move]) -> Text {
  var menu = menu_of(5, 2)
  for direction in moves { menu.move(direction) }
  "{menu.page().map(candidate => candidate.text).join(" ")} at {menu.highlighted_number()}"
}

test after_moves {
  [:previous, :previous_page]                 => "c0 c1 at 1"
  [:next]                                     => "c0 c1 at 2"
  [:next, :next]                              => "c2 c3 at 1"
  [:next, :next_page]                         => "c2 c3 at 1"
  [:next_page, :previous]                     => "c0 c1 at 2"
  [:next_page, :next, :previous_page]         => "c0 c1 at 1"
  [:next_page, :next_page, :next_page, :next] => "c4 at 1"
}

test "paging shows each candidate once, at a number that chooses it" (count: u8, size: PageSize) {
  var menu = menu_of(count, size), seen = List<Candidate>()
  loop {
    expect menu.has_previous_page() == not seen.is_empty()
    for index, candidate in menu.page() { expect menu.numbered(index + 1) == candidate }
    expect menu.numbered(0) is none and menu.numbered(menu.page().size + 1) is none
    seen.extend(menu.page())
    if not menu.has_next_page() { break }
    menu.move(:next_page)
  }

  expect seen == menu.candidates
}
