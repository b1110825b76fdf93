// The page as a whole.
import test_tabs { css }
import ./playing { open_game, row_of }

with test_tabs

test "the first screen has the remarks, and everyone at the two ends" {
  tab = open_game()
  expect tab.texts(css(".hiker.hat-red q")) == ["I met the blue hat second.", "I waited twice."]
  expect tab.count(css(".party q")) == 6
  expect tab.texts(css(".choose small")) == ["east →", "← west", "← west"]
  expect tab.texts(css(".headings > div"))[1..]
    == ["west", "1", "2", "fern", "4", "lantern", "6", "east"]
  expect row_of(tab, "red") == "0........7"
  expect row_of(tab, "blue") == "7........0"
  expect tab.is_disabled("Undo") and tab.is_disabled("Start over")
}

test "clicking at random never breaks the page" {
  set_time_limit(4m)
  tab = open_game()
  tab.set_frame_rate(4)
  tab.run_random_steps(40)
}
