// The lists of ways to meet, and looking at, striking and marking a way.
import test_tabs { css }
import ../playing { faint_cells, open_game, open_list, put, row_of, solve, square, ways_in }

with test_tabs

test "every two oncoming hikers have an entry, which opens to list their ways in order" {
  tab = open_game()
  expect tab.texts(css(".opener")) == ["Red with Blue 3 ways", "Red with Yellow 3 ways"]
  expect tab.count(css(".way")) == 0
  entry = open_list(tab, "Red with Yellow")
  expect ways_in(tab, entry) == ["9:04 fern, Red", "9:05 fern, Red", "9:05 fern, Yellow"]
  tab.click(css("{entry} .opener"))
  expect tab.count(css(".way")) == 0
}

test "ways in one minute go from the west, with the eastbound hiker aside first" {
  tab = open_game(address: "/?level=stroll&number=2")
  expect ways_in(tab, open_list(tab, "Blue with Yellow")) == [
    "9:04 lantern, Yellow", "9:05 fern, Blue", "9:05 lantern, Blue", "9:05 lantern, Yellow",
    "9:06 lantern, Blue", "9:06 lantern, Yellow",
  ]
}

test "once the grid shows a meeting, its entry just says how they met" {
  tab = open_game()
  entry = open_list(tab, "Red with Yellow")
  put(tab, "Red", [(3, 3), (4, 3)])
  put(tab, "Yellow", [(4, 3)])
  expect tab.texts(css(entry)) == ["At 9:04, Red stood in the fern niche while Yellow edged past."]
}

test "marking a way puts in its four hats, as one step for Undo" {
  tab = open_game()
  entry = open_list(tab, "Red with Yellow")
  tab.click("Mark 9:04 fern, Red aside for Yellow")
  expect tab.count(css(".marked")) == 4
  expect tab.count(css("#cell-3-3 .marked .hat-red, #cell-4-3 .marked .hat-red")) == 2
  expect tab.count(css("#cell-3-4 .marked .hat-yellow, #cell-4-3 .marked .hat-yellow")) == 2
  expect tab.texts(css(entry)) == ["At 9:04, Red stood in the fern niche while Yellow edged past."]
  expect ways_in(tab, open_list(tab, "Red with Blue")) == ["9:04 fern, Red", "9:05 fern, Red"]
  tab.click("Undo")
  expect tab.count(css(".marked")) == 0 and tab.is_disabled("Undo")
}

test "a strike changes no hat, dot or tick, and Start over lifts it" {
  tab = open_game()
  entry = open_list(tab, "Red with Yellow")
  for way in ["9:05 fern, Red aside for Yellow", "9:05 fern, Yellow aside for Red"] {
    tab.click("Strike {way}")
  }

  expect tab.texts(css("{entry} .opener")) == ["Red with Yellow 3 ways, 2 struck"]
  expect row_of(tab, "red") == "0........7" and tab.count(css(".square.dotted")) == 22
  expect tab.count(css(".party .verdict-maybe")) == 6
  tab.click("Bring back 9:05 fern, Red aside for Yellow")
  expect ways_in(tab, entry, which: ".struck") == ["9:05 fern, Yellow"]
  expect tab.is_visible("Rub out Red") and not tab.is_visible("Rub out Blue")
  tab.click("Start over")
  expect tab.count(css(".struck")) == 0 and tab.is_disabled("Start over")
}

test "an entry warns, even while it's closed, if strikes or hats leave no way" {
  tab = open_game()
  entry = open_list(tab, "Red with Yellow")
  for row in 1..=3 {
    expect tab.count(css(".impossible")) == 0
    tab.click(css("{entry} .way:nth-child({row}) button", text: "Strike"))
  }

  tab.click(css("{entry} .opener"))
  expect tab.texts(css(".impossible")) == ["Red and Yellow can't meet: your marks leave no way."]
  tab.click("Start over")
  put(tab, "Red", [(4, 2)])
  put(tab, "Blue", [(7, 0)])
  expect tab.texts(css(".impossible")) == ["Red and Blue can't meet: your marks leave no way."]
}

test "the right hats solve the puzzle, even if the true way is struck" {
  tab = open_game()
  _ = open_list(tab, "Red with Yellow")
  for minute in [4, 5] { tab.click("Strike 9:0{minute} fern, Red aside for Yellow") }
  solve(tab)
  expect tab.count(css(".grid.solved")) == 1 and tab.is_visible("Stop")
  expect tab.count(css(".met")) == 2 and tab.count(css(".impossible")) == 0
}

test "the keys strike, bring back and mark, once however long they're held" {
  tab = open_game()
  key = each("enter", "space")
  entry = open_list(tab, "Red with Yellow")
  tab.press("tab")
  tab.key_down(key)
  tab.key_repeat(key)
  tab.key_up(key)
  expect ways_in(tab, entry, which: ".struck") == ["9:04 fern, Red"]
  tab.press(key)
  expect tab.count(css(".struck")) == 0
  tab.press(key)
  tab.press("tab")
  tab.press(key)
  expect row_of(tab, "red") == "01233....7" and tab.is_focused(css(entry))

  // Marking lifted the strike, so it's gone when the hats are.
  tab.click(square(3, 3))
  expect ways_in(tab, entry) == ["9:04 fern, Red"] and tab.count(css(".struck")) == 0
}

test "pointing at a way or focusing it shows its four hats faintly, and the latest wins" {
  tab = open_game()
  _ = open_list(tab, "Red with Yellow")
  expect tab.count(css(".faint")) == 0
  tab.hover(css(".way:nth-child(1) .name"))
  expect faint_cells(tab, "red") == [(3, 3), (4, 3)]
    and faint_cells(tab, "yellow") == [(3, 4), (4, 3)]
  expect row_of(tab, "red") == "0........7" and tab.is_disabled("Undo")
  tab.focus("Mark 9:05 fern, Yellow aside for Red")
  expect faint_cells(tab, "red") == [(4, 2), (5, 3)]
    and faint_cells(tab, "yellow") == [(4, 3), (5, 3)]
  tab.hover(css(".way:nth-child(2) .name"))
  expect faint_cells(tab, "red") == [(4, 3), (5, 3)]
  tab.hover(css("h1"))
  expect faint_cells(tab, "red") == [(4, 2), (5, 3)]
  tab.focus(css("#grid"))
  expect tab.count(css(".faint")) == 0
}

test "a hat that's in the grid isn't shown twice, and a way that has gone isn't shown at all" {
  tab = open_game()
  put(tab, "Red", [(3, 3)])
  _ = open_list(tab, "Red with Yellow")
  tab.focus("Mark 9:04 fern, Red aside for Yellow")
  expect faint_cells(tab, "red") == [(4, 3)] and tab.count(css(".faint")) == 3
  tab.press("enter")
  tab.press("ctrl+z")
  expect tab.count(css(".way")) == 2 and tab.count(css(".faint")) == 0
}
