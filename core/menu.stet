// The candidates, shown a page at a time and numbered from 1 on each page.

import ./candidates { Candidate }

// The digit keys 1 to 9 choose from a page.
pub type PageSize = Int where 1 <= it <= 9

pub type Menu {
  pub readonly candidates: List<Candidate>,
  pub readonly page_size: PageSize,
  highlighted: Size,
} where highlighted == 0 or highlighted < candidates.size

pub type Move = previous | next | previous_page | next_page

pub fn Menu.new(take candidates: List<Candidate>, page_size: PageSize) -> Menu {
  Menu { candidates, page_size, highlighted: 0 }
}

// The highlight goes back to the first candidate, unless the list looks just as it did.
pub fn Menu.refill(edit self, take candidates: List<Candidate>) {
  looks_the_same = candidates.map(each => each.text) == @candidates.map(each => each.text)
  (@highlighted, @candidates) = (if looks_the_same { @highlighted } else { 0 }, candidates)
}

pub fn Menu.page(self) -> [Candidate] { @candidates[@page_start()..].first_items(@page_size) }

pub fn Menu.numbered(self, number: Int) -> read Candidate? {
  if number < 1 { none } else { @page().get(number - 1) }
}

// Returns 0 if there are no candidates.
pub fn Menu.highlighted_number(self) -> Int {
  if @candidates.is_empty() { 0 } else { @highlighted - @page_start() + 1 }
}

pub fn Menu.has_previous_page(self) -> Bool { @page_start() > 0 }
pub fn Menu.has_next_page(self) -> Bool { @page_start() + @page_size < @candidates.size }

// Moves the highlight, unless that would take it past either end.
pub fn Menu.move(edit self, direction: Move) {
  target = match direction {
    :previous => @highlighted - 1
    :next => @highlighted + 1
    :previous_page => @page_start() - @page_size
    :next_page => @page_start() + @page_size
  }

  if 0 <= target < @candidates.size { @highlighted = target }
}

fn Menu.page_start(self) -> Size {
  claim result <= @highlighted

  @highlighted - @highlighted % @page_size
}
