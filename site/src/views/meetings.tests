import test_tabs { css }
import ../playing { await_puzzle, open_game, open_list, put, ways_in }

with test_tabs

test "every two oncoming hikers have an entry, which opens to list their ways in order" {
  tab = open_game()
  expect tab.texts(css(".opener")) == ["Red with Blue 3 ways", "Red with Yellow 3 ways"]
  expect tab.count(css(".way")) == 0
  entry = open_list(tab, "Red with Yellow")
  expect ways_in(tab, entry) == ["9:04 fern, Red", "9:05 fern, Red", "9:05 fern, Yellow"]
  tab.click(css("{entry} .opener"))
  expect tab.count(css(".way")) == 0
}

test "ways in one minute go from the west, with the eastbound hiker aside first" {
  tab = open_game(address: "/?level=stroll&number=2")
  expect ways_in(tab, open_list(tab, "Blue with Yellow")) == [
    "9:04 lantern, Yellow", "9:05 fern, Blue", "9:05 lantern, Blue", "9:05 lantern, Yellow",
    "9:06 lantern, Blue", "9:06 lantern, Yellow",
  ]
}

test "once the grid shows a meeting, its entry just says how they met" {
  tab = open_game()
  entry = open_list(tab, "Red with Yellow")
  put(tab, "Red", [(3, 3), (4, 3)])
  put(tab, "Yellow", [(4, 3)])
  expect tab.texts(css(entry)) == ["At 9:04, Red stood in the fern niche while Yellow edged past."]
}

test "hats that were saved before there were lists open, and narrow them" {
  tab = open_game()
  saved = `[{"hiker":0,"minute":3,"place":3},{"hiker":0,"minute":5,"place":3}]`
  tab.store(:local, "marks/stroll/1", saved)
  tab.reload()
  await_puzzle(tab)
  expect tab.count(css(".marked")) == 2
    and tab.count(css("#cell-3-3 .marked, #cell-5-3 .marked")) == 2
  expect ways_in(tab, open_list(tab, "Red with Yellow")) == ["9:04 fern, Red", "9:05 fern, Red"]
}
