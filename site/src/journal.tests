// Links, what's saved, and two tabs at once.
import test_tabs { css, wait }
import ./level { Level }
import ./playing {
  await_puzzle, drag_through, message, open_game, open_list, put, row_of, save_answer, solve,
  square, ways_in,
}
import ./progress { last_number }
import ./puzzle { Puzzle }
import ./wording { say }

with test_tabs

test "a link opens its own puzzle, and a broken link opens the latest" {
  tab = open_game(address: "/?level=stroll&number=2")
  expect tab.count(css(".minute")) == 11 and tab.is_visible("No. 2")
  tab.visit(each("/", "/?level=alps", "/?level=stroll&number=0", "/?level=stroll&number=x"))
  await_puzzle(tab)
  expect tab.address() == "/?level=stroll&number=2"
}

test "each puzzle keeps its own marks, through a reload too" {
  tab = open_game()
  expect tab.is_disabled("Previous number")
  put(tab, "Red", [(3, 3)])
  tab.click("Next number")
  await_puzzle(tab)
  expect tab.is_visible("No. 2") and tab.count(css(".marked")) == 0 and tab.is_disabled("Undo")
  tab.back()
  tab.reload()
  await_puzzle(tab)
  expect row_of(tab, "red") == "0123.....7"
}

test "a solved puzzle is ticked, and its level then leads to the next" {
  tab = open_game()
  expect tab.count(css(".current .solved")) == 0
  solve(tab)
  expect tab.count(css(".current .solved")) == 1
  expect tab.attribute("Next puzzle", "href") == "/?level=stroll&number=2"
  tab.reload()
  await_puzzle(tab)
  expect tab.is_visible("Watch again")
  tab.click("Scramble")
  expect tab.address() == "/?level=scramble&number=1" and tab.count(css(".current .solved")) == 0
  await_puzzle(tab)
  expect tab.count(css(".hiker")) == 4
  tab.click("Stroll")
  expect tab.address() == "/?level=stroll&number=2"
}

test "two tabs share their marks, and Undo in one can't erase the other's" {
  (first, second) = (open_game(), open_game())
  put(first, "Red", [(3, 3)])
  put(second, "Blue", [(2, 5)])
  wait(1s)
  for tab in [first, second] {
    expect row_of(tab, "red") == "0123.....7" and row_of(tab, "blue") == "765......0"
  }

  expect first.is_disabled("Undo")
}

test "a reload in the middle of a drag keeps the marks from before it" {
  tab = open_game()
  put(tab, "Red", [(5, 3)])
  drag_through(tab, [(3, 3), (4, 4)])
  expect row_of(tab, "red") == "01234....7"
  tab.reload()
  await_puzzle(tab)
  expect row_of(tab, "red") == "0....34567"
}

test "nothing is saved until it's done, so another tab keeps its marks and its Undo" {
  set_time_limit(60s)
  (idle, busy) = (open_game(), open_game())
  put(idle, "Red", [(5, 3)])
  wait(1s)
  before = busy.stored(:local, "marks/stroll/1")
  cells: List<(Int, Int)> = each([(1, 1), (2, 2)], [(3, 3), (4, 4)], [(8, 6), (7, 6), (6, 6)])
  always(
    () => busy.stored(:local, "marks/stroll/1") == before,
    () => {
      busy.click("Hint")
      busy.click("Show me")
      drag_through(busy, cells)
      busy.press("escape")
      busy.pointer_up()
      drag_through(busy, cells)
      wait(1s)
    },
  )

  expect row_of(idle, "red") == "0....34567" and not idle.is_disabled("Undo")
  busy.pointer_up()
  wait(1s)
  expect row_of(idle, "red") == row_of(busy, "red") and row_of(idle, "red") != "0....34567"
}

test "saved marks that make no sense are left out" {
  tab = open_game()
  marks = [
    `{"hiker":9,"minute":1,"place":1}`,
    `{"hiker":0,"minute":-5,"place":9007199254740991}`,
    `{"hiker":0,"minute":3,"place":3}`,
    `{"hiker":0,"minute":4,"place":2}`,
  ]
  tab.store(:local, "marks/stroll/1", "[{marks.join(",")}]")
  tab.reload()
  await_puzzle(tab)
  expect row_of(tab, "red") == "0...234567"
}

test "hats that were saved before there were lists open, and narrow them" {
  tab = open_game()
  hats = `[{"hiker":0,"minute":3,"place":3},{"hiker":0,"minute":5,"place":3}]`
  tab.store(:local, "marks/stroll/1", hats)
  tab.reload()
  await_puzzle(tab)
  expect tab.count(css(".marked")) == 2
    and tab.count(css("#cell-3-3 .marked, #cell-5-3 .marked")) == 2
  expect ways_in(tab, open_list(tab, "Red with Yellow")) == ["9:04 fern, Red", "9:05 fern, Red"]
  expect tab.count(css(".struck")) == 0 and tab.stored(:local, "marks/stroll/1") == hats
}

test "a strike is kept while hats hide its way, through a reload too" {
  tab = open_game()
  entry = open_list(tab, "Red with Yellow")
  tab.click("Strike 9:05 fern, Red aside for Yellow")
  tab.click("Strike 9:05 fern, Yellow aside for Red")
  put(tab, "Red", [(4, 2)])
  expect ways_in(tab, entry) == ["9:05 fern, Yellow"] and tab.count(css(".struck")) == 1
  expect tab.count(css("{entry} .impossible")) == 1
  tab.reload()
  await_puzzle(tab)
  tab.click(square(4, 2))
  expect ways_in(tab, open_list(tab, "Red with Yellow")).size == 3
  expect ways_in(tab, entry, which: ".struck") == ["9:05 fern, Red", "9:05 fern, Yellow"]
  expect tab.count(css(".impossible")) == 0
  tab.click("Rub out Yellow")
  expect tab.count(css(".struck")) == 0
  tab.click("Undo")
  expect tab.count(css(".struck")) == 2
}

test "two tabs share their strikes, and a step that changes hats and strikes arrives whole" {
  (first, second) = (open_game(), open_game())
  entries = [first, second].map(tab => open_list(tab, "Red with Yellow"))
  first.click("Strike 9:05 fern, Red aside for Yellow")
  put(second, "Red", [(1, 1)])
  second.click("Strike 9:05 fern, Yellow aside for Red")
  wait(1s)
  expect first.is_disabled("Undo")
  for (step, struck, row) in [("Start over", 0, "0........7"), ("Undo", 2, "01.......7")] {
    second.click(step)
    wait(1s)
    for at, tab in [first, second] {
      expect ways_in(tab, entries[at], which: ".struck").size == struck
        and row_of(tab, "red") == row
    }
  }
}

test "saved strikes that make no sense are left out, and each puzzle has its own" {
  tab = open_game()
  strikes = [
    `{"minute":4,"place":3,"aside":9,"passer":0}`,
    `{"minute":4,"place":3,"aside":1,"passer":2}`,
    `{"minute":4,"place":2,"aside":0,"passer":1}`,
    `{"minute":-9007199254740991,"place":3,"aside":0,"passer":1}`,
    `{"minute":5,"place":3,"aside":0,"passer":2}`,
    `{"minute":5,"place":3,"aside":0,"passer":2}`,
  ]
  tab.store(:local, "strikes/stroll/1", "[{strikes.join(",")}]")
  tab.reload()
  await_puzzle(tab)
  expect tab.texts(css(".opener small")) == ["3 ways", "3 ways, 1 struck"]
  expect tab.stored(:local, "strikes/stroll/1") == "[{strikes[4]}]"
  tab.click("Next number")
  await_puzzle(tab)
  expect tab.is_disabled("Start over")
}

// The page runs as JavaScript, and puzzle.tests pins the puzzles that native code makes.
test "a link opens the published puzzle, and marks that were saved for it still solve it" {
  set_time_limit(60s)
  (level, word) = each((Level.stroll, "stroll"), (:scramble, "scramble"), (:vertigo, "vertigo"))
  number = each(1, last_number)
  puzzle = Puzzle(level, number)
  trail = puzzle.answer.trail
  tab = open_game(address: "/?level={word}&number={number}")
  expect tab.texts(css(".choose strong")) == trail.hikers.map(hiker => copy hiker.color.label)
  expect tab.texts(css(".party q")) == puzzle.remarks.map(remark => say(trail, remark))
  save_answer(tab, "marks/{word}/{number}", puzzle.answer)
  expect message(tab) == "Everyone is across, and every remark is true."
}
