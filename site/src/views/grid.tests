// Putting hats in the grid by presses, drags and keys, and what it then shows.
import test_tabs { css }
import ../playing { drag_through, message, open_game, put, row_of, solve, square }

with test_tabs

test "a mark fills in what follows from it, and narrows the dots" {
  tab = open_game()
  expect tab.count(css(".square.dotted")) == 22
  put(tab, "Red", [(3, 3)])
  expect row_of(tab, "red") == "0123.....7"
  expect tab.count(css(".square.dotted")) == 13
  expect tab.count(css(".token.marked")) == 1
  expect tab.attribute(css(".tracks .hat-red"), "d") == "M5 5L15 15M15 15L25 25M25 25L35 35"
  expect message(tab) == "Red has 5 minutes left to account for."
  tab.click(square(3, 3))
  expect row_of(tab, "red") == "0........7"
}

test "a hat that's taken out stays filled in, if the other hats leave no other route" {
  tab = open_game()
  put(tab, "Red", [(1, 1), (3, 3), (1, 1)])
  expect message(tab) == "That hat stays, since Red has no other way through the rest of the marks."
  expect tab.count(css("#cell-1-1 .token:not(.marked) .hat-red")) == 1
  tab.click("Undo")
  expect tab.count(css("#cell-1-1 .marked .hat-red")) == 1
}

test "the message counts down to a hiker's last minute, and then asks for another hiker" {
  tab = open_game()
  put(tab, "Red", [(3, 3), (4, 3), (6, 4)])
  expect message(tab) == "Red has 1 minute left to account for."
  tab.click(square(5, 3))
  expect message(tab) == "Red is all the way across. Choose another hiker."
}

test "the right marks solve it, and show who stood in the niche" {
  tab = open_game()
  solve(tab)
  expect message(tab) == "Everyone is across, and every remark is true."
  expect row_of(tab, "red") == "0123334567"
  expect row_of(tab, "blue") == "7765433210"
  expect row_of(tab, "yellow") == "7654321000"
  expect tab.count(css(".verdict-yes")) == 6
  expect tab.attribute(square(5, 3), "aria-label")
    == "9:05, the fern niche: Red standing aside, Blue"
  expect tab.count(css(".token.aside")) == 3 and tab.count(css("#cell-6-3 .aside .hat-blue")) == 1
}

test "hikers who walk through each other are pointed out" {
  tab = open_game()
  put(tab, "Red", [(4, 4)])
  put(tab, "Yellow", [(4, 3)])
  expect message(tab)
    == "At 9:04, Red and Yellow walk through each other. They can only pass at a niche."
  expect tab.count(css(".faulty")) == 2
    and tab.count(css("#cell-4-3.faulty, #cell-4-4.faulty")) == 2
  tab.click("Undo")
  expect tab.count(css(".faulty")) == 0
}

test "two can't wait in one niche" {
  tab = open_game()
  put(tab, "Red", [(4, 3), (5, 3)])
  put(tab, "Blue", [(4, 3), (5, 3)])
  expect tab.count(css("#cell-5-3.faulty")) == 1
}

test "a cell that's given or out of reach takes no mark" {
  tab = open_game()
  tab.click(square(0, 0))
  expect message(tab) == "Red has to be at the west end at 9:00, so that's filled in already."
  tab.click(square(1, 6))
  expect message(tab) == "Red can't be on plank 6 at 9:01: that's more than a step a minute."
  expect tab.is_disabled("Undo")
}

test "the arrow keys stay in the grid, and the space bar marks" {
  tab = open_game()
  tab.focus(css("#grid"))
  for key in ["up", "left", "down", "down", "right", "right", "space"] { tab.press(key) }
  expect tab.attribute(css("#grid"), "aria-activedescendant") == "cell-2-2"
  expect row_of(tab, "red") == "012......7"
}

test "a drag draws a route, and one Undo takes it all back" {
  tab = open_game()
  drag_through(tab, [(0, 0), (1, 1), (2, 1), (3, 2)])
  tab.pointer_up()
  tab.hover(css("#cell-4-3 .middle"))
  expect row_of(tab, "red") == "0112.....7"
  tab.click("Undo")
  expect row_of(tab, "red") == "0........7" and tab.is_disabled("Undo")
}

test "a drag that's let go outside the grid is kept, and stops there" {
  tab = open_game()
  drag_through(tab, [(1, 1), (2, 2)])
  tab.hover(css("h1"))
  tab.pointer_up()
  tab.hover(css("#cell-3-2 .middle"))
  expect row_of(tab, "red") == "012......7"
  expect not tab.is_disabled("Undo")
}

test "a drag that comes back to its start leaves one hat, which a click then removes" {
  tab = open_game()
  drag_through(tab, [(2, 1), (3, 2), (2, 1)])
  tab.pointer_up()
  expect row_of(tab, "red") == "0.1......7"
  tab.click(square(2, 1))
  expect row_of(tab, "red") == "0........7"
}

test "Escape abandons a drag" {
  tab = open_game()
  drag_through(tab, [(1, 1), (2, 2)])
  tab.press("escape")
  tab.pointer_up()
  expect row_of(tab, "red") == "0........7" and tab.is_disabled("Undo")
}

test "an abandoned drag that's let go where it began leaves the hat there" {
  tab = open_game()
  put(tab, "Red", [(2, 1)])
  drag_through(tab, [(2, 1), (3, 2), (2, 1)])
  tab.press("escape")
  tab.pointer_up()
  expect row_of(tab, "red") == "0.1......7"
}

test "whatever key cuts a press short, letting go changes nothing, and the next press counts" {
  set_time_limit(2m)
  key = each("escape", "2", "h", "ctrl+z")
  cells: List<(Int, Int)> = each([(2, 2)], [(2, 2), (3, 2)], [(2, 2), (3, 2), (2, 2)])
  tab = open_game()
  put(tab, "Blue", [(1, 6)])
  tab.click("Red")
  drag_through(tab, cells)
  tab.press(key)
  before = (tab.stored(:local, "marks/stroll/1"), message(tab))
  tab.pointer_up()
  expect (tab.stored(:local, "marks/stroll/1"), message(tab)) == before
  tab.press("1")
  tab.tap(square(3, 3))
  expect row_of(tab, "red") == "0123.....7"
}

test "a finger that scrolls the page leaves no mark, and a tap does" {
  tab = open_game()
  tab.finger_down(square(2, 1), 10.0, 10.0)
  tab.cancel_touch()
  expect row_of(tab, "red") == "0........7"
  tab.tap(square(2, 1))
  expect row_of(tab, "red") == "0.1......7"
}
