// The page as a whole.
import test_tabs { css }
import ./playing { message, open_game, open_list, put, row_of, ways_in }

with test_tabs

test "the first screen has the remarks, and everyone at the two ends" {
  tab = open_game()
  expect tab.texts(css(".hiker.hat-red q")) == ["I met the blue hat second.", "I waited twice."]
  expect tab.count(css(".party q")) == 6
  expect tab.texts(css(".choose small")) == ["east →", "← west", "← west"]
  expect tab.texts(css(".headings > div"))[1..]
    == ["west", "1", "2", "fern", "4", "lantern", "6", "east"]
  expect row_of(tab, "red") == "0........7"
  expect row_of(tab, "blue") == "7........0"
  expect tab.is_disabled("Undo") and tab.is_disabled("Start over")
}

test "README.md's example goes as shown" {
  tab = open_game()
  expect tab.texts(css(".hiker.hat-blue q")).has("I waited once in the fern niche.")
  expect tab.texts(css(".hiker.hat-yellow q")).has("Once I'd set off, I never waited.")
  (with_blue, _) = (open_list(tab, "Red with Blue"), open_list(tab, "Red with Yellow"))
  expect Set.of(ways_in(tab, ".entry").map(way => way.first_bytes(4))) == Set.of(["9:04", "9:05"])
  tab.click("Mark 9:04 fern, Red aside for Yellow")
  expect ways_in(tab, with_blue) == ["9:04 fern, Red", "9:05 fern, Red"]
  tab.click("Mark 9:05 fern, Red aside for Blue")
  expect row_of(tab, "red") == "0123334567"
  put(tab, "Yellow", [(7, 0)])
  expect row_of(tab, "yellow") == "7654321000"
  put(tab, "Blue", [(6, 3), (1, 7)])
  expect message(tab) == "Everyone is across, and every remark is true." and tab.is_visible("Stop")
}

test "clicking at random never breaks the page" {
  set_time_limit(4m)
  tab = open_game()
  tab.set_frame_rate(4)
  tab.run_random_steps(40)
}
