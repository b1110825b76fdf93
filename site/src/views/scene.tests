// The picture over the grid, while it stands still.
import test_tabs { css }
import ../playing { open_game, put, square }
import ../screens { box_of }

with test_tabs

test "the picture shows the minute under the pointer, with each hiker over their column" {
  tab = open_game()
  expect tab.count(css(".figure")) == 3
  put(tab, "Red", [(3, 3), (5, 3)])
  tab.hover(square(2, 0))
  expect tab.texts(css(".clock text")) == ["9:02"] and tab.count(css(".figure")) == 1

  expect tab.count(css(".somewhere")) == 2

  // The columns are 92 wide and start at 64, so plank 2 is at 294 and the fern niche at 386.
  expect tab.attribute(css(".figure.hat-red"), "transform") == "translate(294 140) scale(1 1)"
  expect tab.attribute(css(".somewhere.hat-blue > path"), "d") == "M754 0 H570"
  tab.hover(square(4, 0))
  expect tab.attribute(css(".figure.mood-hiding"), "transform")
    == "translate(386 88) scale(0.8 0.8)"
}

test "a passer leaves most of the hiker in the niche in sight" {
  set_time_limit(60s)
  tab = open_game()
  put(tab, "Red", [(3, 3), (4, 3)])
  put(tab, "Yellow", [(4, 3)])
  (aside, passer) = (box_of(tab, ".mood-hiding"), box_of(tab, ".mood-walking"))
  expect passer.overlaps(aside) and passer.y > aside.y + aside.height * 2.0 / 3.0
}
