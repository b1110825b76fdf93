// Steps that the page tests share. They mostly play the first stroll, whose answer is this:
//
//   minute   0 1 2 3 4 5 6 7 8 9      The fern niche is at 3, and the lantern niche at 5.
//   Red      0 1 2 3 3 3 4 5 6 7      Red stands aside for Yellow, and then for Blue.
//   Blue     7 7 6 5 4 3 3 2 1 0      Blue takes over the niche as Red leaves it.
//   Yellow   7 6 5 4 3 2 1 0 0 0
import test_tabs { BrowserTab, becomes_true, css, open_tab, wait }
import ./crossing { Crossing }
import ./plain { walks_of }

// Gives the worker time to make the puzzle.
pub fn await_puzzle(tab: BrowserTab) {
  expect becomes_true(20s, () => tab.count(css("#grid")) == 1)
}

pub fn open_game(address: Str = "/") -> BrowserTab {
  tab = open_tab(address)
  await_puzzle(tab)
  tab
}

pub fn square(minute: Int, place: Int) -> Text { css("#cell-{minute}-{place}") }

pub fn put(tab: BrowserTab, color: Str, cells: [(Int, Int)]) {
  tab.click(color)
  for (minute, place) in cells { tab.click(square(minute, place)) }
}

// Presses on the first cell and moves through the rest, without letting go.
pub fn drag_through(tab: BrowserTab, cells: [(Int, Int)]) {
  for at, (minute, place) in cells {
    tab.hover(css("#cell-{minute}-{place} .middle"))
    if at == 0 { tab.pointer_down() }
  }
}

pub fn solve(tab: BrowserTab) {
  put(tab, "Red", [(3, 3), (5, 3)])
  put(tab, "Blue", [(1, 7), (5, 3), (6, 3)])
  put(tab, "Yellow", [(7, 0)])
}

// Fills in the whole grid, as if another tab had saved it.
pub fn save_answer(tab: BrowserTab, key: Str, answer: Crossing) {
  var hats = List<Text>()
  for hiker, walk in walks_of(answer) {
    for minute, place in walk {
      hats.push("\{\"hiker\":{hiker},\"minute\":{minute},\"place\":{place}}")
    }
  }

  tab.store(:local, key, "[{hats.join(",")}]")
  wait(1s)
}

pub fn message(tab: BrowserTab) -> Text { tab.texts(css(".message")).join("") }

// The places in which the grid shows a hat, minute by minute, with a dot for each gap.
pub fn row_of(tab: BrowserTab, color: Str) -> Text {
  var places = ""
  for minute in 0..=9 {
    shown = [0, 1, 2, 3, 4, 5, 6, 7].filter(place => {
      tab.count(css("#cell-{minute}-{place} .token .hat-{color}")) == 1
    })

    places.add(if shown.is_empty() { "." } else { shown.map(place => "{place}").join("+") })
  }

  places
}

// Opens an entry under "Meetings", and returns a selector for it.
pub fn open_list(tab: BrowserTab, title: Str) -> Text {
  id = tab.attribute(css(".entry", showing: title), "id") else panic("an entry has an id")
  tab.click(css("#{id} .opener[aria-expanded=false]"))
  "#{id}"
}

// The ways that are listed in an entry, as in "9:04 fern, Red". `which` narrows them by a selector.
pub fn ways_in(tab: BrowserTab, entry: Str, which: Str = "") -> List<Text> {
  tab.texts(css("{entry} .way{which} .name")).map(name => name.replace(" aside", ""))
}

// The cells in which the grid shows a hat faintly, as (minute, place).
pub fn faint_cells(tab: BrowserTab, color: Str) -> List<(Int, Int)> {
  var cells = List<(Int, Int)>()
  for minute in 0..=9 {
    for place in 0..=7 {
      if tab.count(css("#cell-{minute}-{place} .faint .hat-{color}")) > 0 {
        cells.push((minute, place))
      }
    }
  }

  cells
}
