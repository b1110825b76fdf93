import test_tabs { css }
import ./playing { message, open_game, put, row_of, solve, square }

with test_tabs

test "the first screen has the remarks, and everyone at the two ends" {
  tab = open_game()
  expect tab.texts(css(".hiker.hat-red q")) == ["I met the blue hat second.", "I waited twice."]
  expect tab.count(css(".party q")) == 6
  expect tab.texts(css(".choose small")) == ["east →", "← west", "← west"]
  expect tab.texts(css(".headings > div"))[1..]
    == ["west", "1", "2", "fern", "4", "lantern", "6", "east"]
  expect row_of(tab, "red") == "0........7"
  expect row_of(tab, "blue") == "7........0"
  expect tab.is_disabled("Undo") and tab.is_disabled("Start over")
}

test "a mark fills in what follows from it, and narrows the dots" {
  tab = open_game()
  expect tab.count(css(".square.dotted")) == 22
  put(tab, "Red", [(3, 3)])
  expect row_of(tab, "red") == "0123.....7"
  expect tab.count(css(".square.dotted")) == 13
  expect tab.count(css(".token.marked")) == 1
  expect tab.attribute(css(".tracks .hat-red"), "d") == "M5 5L15 15M15 15L25 25M25 25L35 35"
  expect message(tab) == "Red has 5 minutes left to account for."
  tab.click(square(3, 3))
  expect row_of(tab, "red") == "0........7"
}

test "a hat that's taken out stays filled in, if the other hats leave no other route" {
  tab = open_game()
  put(tab, "Red", [(1, 1), (3, 3), (1, 1)])
  expect message(tab) == "That hat stays, since Red has no other way through the rest of the marks."
  expect tab.count(css("#cell-1-1 .token:not(.marked) .hat-red")) == 1
  tab.click("Undo")
  expect tab.count(css("#cell-1-1 .marked .hat-red")) == 1
}

test "the message counts down to a hiker's last minute, and then asks for another hiker" {
  tab = open_game()
  put(tab, "Red", [(3, 3), (4, 3), (6, 4)])
  expect message(tab) == "Red has 1 minute left to account for."
  tab.click(square(5, 3))
  expect message(tab) == "Red is all the way across. Choose another hiker."
}

test "the right marks solve it, and show who stood in the niche" {
  tab = open_game()
  solve(tab)
  expect message(tab) == "Everyone is across, and every remark is true."
  expect row_of(tab, "red") == "0123334567"
  expect row_of(tab, "blue") == "7765433210"
  expect row_of(tab, "yellow") == "7654321000"
  expect tab.count(css(".verdict-yes")) == 6
  expect tab.attribute(square(5, 3), "aria-label")
    == "9:05, the fern niche: Red standing aside, Blue"
  expect tab.count(css(".token.aside")) == 3 and tab.count(css("#cell-6-3 .aside .hat-blue")) == 1
}

test "hikers who walk through each other are pointed out" {
  tab = open_game()
  put(tab, "Red", [(4, 4)])
  put(tab, "Yellow", [(4, 3)])
  expect message(tab)
    == "At 9:04, Red and Yellow walk through each other. They can only pass at a niche."
  expect tab.count(css(".faulty")) == 2
    and tab.count(css("#cell-4-3.faulty, #cell-4-4.faulty")) == 2
  tab.click("Undo")
  expect tab.count(css(".faulty")) == 0
}

test "two can't wait in one niche" {
  tab = open_game()
  put(tab, "Red", [(4, 3), (5, 3)])
  put(tab, "Blue", [(4, 3), (5, 3)])
  expect tab.count(css("#cell-5-3.faulty")) == 1
}

test "a remark that the marks rule out is crossed" {
  tab = open_game()
  put(tab, "Yellow", [(1, 6), (2, 6)])
  expect tab.texts(css(".hat-yellow .verdict-no q")) == ["Once I'd set off, I never waited."]
  expect message(tab)
    == "Yellow said “Once I'd set off, I never waited.” These marks rule that out."
}

test "a cell that's given or out of reach takes no mark" {
  tab = open_game()
  tab.click(square(0, 0))
  expect message(tab) == "Red has to be at the west end at 9:00, so that's filled in already."
  tab.click(square(1, 6))
  expect message(tab) == "Red can't be on plank 6 at 9:01: that's more than a step a minute."
  expect tab.is_disabled("Undo")
}

test "rubbing out a hiker and starting over can both be undone" {
  tab = open_game()
  put(tab, "Red", [(3, 3)])
  put(tab, "Blue", [(2, 5)])
  tab.click("Rub out Red")
  expect row_of(tab, "red") == "0........7" and row_of(tab, "blue") == "765......0"
  tab.click("Start over")
  expect row_of(tab, "blue") == "7........0"
  tab.click("Undo")
  tab.click("Undo")
  expect row_of(tab, "red") == "0123.....7"
  tab.click("Redo")
  expect row_of(tab, "red") == "0........7" and row_of(tab, "blue") == "765......0"
}

test "the arrow keys stay in the grid, and the space bar marks" {
  tab = open_game()
  tab.focus(css("#grid"))
  for key in ["up", "left", "down", "down", "right", "right", "space"] { tab.press(key) }
  expect tab.attribute(css("#grid"), "aria-activedescendant") == "cell-2-2"
  expect row_of(tab, "red") == "012......7"
}

test "the picture shows the minute under the pointer, with each hiker over their column" {
  tab = open_game()
  expect tab.count(css(".figure")) == 3
  put(tab, "Red", [(3, 3), (5, 3)])
  tab.hover(square(2, 0))
  expect tab.texts(css(".clock text")) == ["9:02"] and tab.count(css(".figure")) == 1

  expect tab.count(css(".somewhere")) == 2

  // The columns are 92 wide and start at 64, so plank 2 is at 294 and the fern niche at 386.
  expect tab.attribute(css(".figure.hat-red"), "transform") == "translate(294 140) scale(1 1)"
  expect tab.attribute(css(".somewhere.hat-blue > path"), "d") == "M754 0 H570"
  tab.hover(square(4, 0))
  expect tab.attribute(css(".figure.mood-hiding"), "transform")
    == "translate(386 88) scale(0.8 0.8)"
}

test "clicking at random never breaks the page" {
  set_time_limit(4m)
  tab = open_game()
  tab.set_frame_rate(4)
  tab.run_random_steps(40)
}
