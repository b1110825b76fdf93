import test_tabs { css, wait }
import ../playing { drag_through, message, open_game, put, row_of, square }
import ../screens { Screen, box_of, is_in_sight, open_on, phone_on_its_side, small_phone }

with test_tabs

test "a drag draws a route, and one Undo takes it all back" {
  tab = open_game()
  drag_through(tab, [(0, 0), (1, 1), (2, 1), (3, 2)])
  tab.pointer_up()
  tab.hover(css("#cell-4-3 .middle"))
  expect row_of(tab, "red") == "0112.....7"
  tab.click("Undo")
  expect row_of(tab, "red") == "0........7" and tab.is_disabled("Undo")
}

test "a drag that's let go outside the grid is kept, and stops there" {
  tab = open_game()
  drag_through(tab, [(1, 1), (2, 2)])
  tab.hover(css("h1"))
  tab.pointer_up()
  tab.hover(css("#cell-3-2 .middle"))
  expect row_of(tab, "red") == "012......7"
  expect not tab.is_disabled("Undo")
}

test "a drag that comes back to its start leaves one hat, which a click then removes" {
  tab = open_game()
  drag_through(tab, [(2, 1), (3, 2), (2, 1)])
  tab.pointer_up()
  expect row_of(tab, "red") == "0.1......7"
  tab.click(square(2, 1))
  expect row_of(tab, "red") == "0........7"
}

test "Escape abandons a drag" {
  tab = open_game()
  drag_through(tab, [(1, 1), (2, 2)])
  tab.press("escape")
  tab.pointer_up()
  expect row_of(tab, "red") == "0........7" and tab.is_disabled("Undo")
}

test "an abandoned drag that's let go where it began leaves the hat there" {
  tab = open_game()
  put(tab, "Red", [(2, 1)])
  drag_through(tab, [(2, 1), (3, 2), (2, 1)])
  tab.press("escape")
  tab.pointer_up()
  expect row_of(tab, "red") == "0.1......7"
}

test "whatever key cuts a press short, letting go changes nothing, and the next press counts" {
  set_time_limit(2m)
  key = each("escape", "2", "h", "ctrl+z")
  cells: List<(Int, Int)> = each([(2, 2)], [(2, 2), (3, 2)], [(2, 2), (3, 2), (2, 2)])
  tab = open_game()
  put(tab, "Blue", [(1, 6)])
  tab.click("Red")
  drag_through(tab, cells)
  tab.press(key)
  before = (tab.stored(:local, "marks/stroll/1"), message(tab))
  tab.pointer_up()
  expect (tab.stored(:local, "marks/stroll/1"), message(tab)) == before
  tab.press("1")
  tab.tap(square(3, 3))
  expect row_of(tab, "red") == "0123.....7"
}

test "a finger that scrolls the page leaves no mark, and a tap does" {
  tab = open_game()
  tab.finger_down(square(2, 1), 10.0, 10.0)
  tab.cancel_touch()
  expect row_of(tab, "red") == "0........7"
  tab.tap(square(2, 1))
  expect row_of(tab, "red") == "0.1......7"
}

test "in a narrow window, the arrows don't take the cursor behind the dock" {
  tab = open_on(Screen { width: 800, height: 700 }, "/?level=vertigo&number=1")
  tab.focus(css("#grid"))
  for _ in 0..12 { tab.press("down") }
  expect not box_of(tab, ".cursor").overlaps(box_of(tab, ".dock"))
}

test "in any window, the cursor goes where the arrows say and stays in sight" {
  set_time_limit(2m)
  screen = each(
    Screen { width: 1280, height: 340 },
    Screen { width: 800, height: 700 },
    Screen { ..phone_on_its_side, is_touched: false },
    Screen { ..small_phone, is_touched: false },
  )

  // The first hiker has four remarks, which makes the dock tall.
  tab = open_on(screen, "/?level=vertigo&number=62")
  last_minute = tab.count(css(".minute")) - 1

  // The mouse is left lying on the grid, which scrolls under it.
  tab.hover(square(0, 4))
  tab.focus(css("#grid"))
  for step in 1..=2 * last_minute {
    tab.press(if step <= last_minute { "down" } else { "up" })
    wait(50ms)
    minute = min(step, 2 * last_minute - step)
    expect tab.attribute(css("#grid"), "aria-activedescendant") == "cell-{minute}-4"
    expect is_in_sight(tab, screen, box_of(tab, ".cursor"), slack: 1.0)
  }
}
