// What acts on the whole game: Undo, Start over, the shortcuts and How to play.
import test_tabs { css, open_tab }
import ../playing { await_puzzle, message, open_game, put, row_of }

with test_tabs

test "rubbing out a hiker and starting over can both be undone" {
  tab = open_game()
  put(tab, "Red", [(3, 3)])
  put(tab, "Blue", [(2, 5)])
  tab.click("Rub out Red")
  expect row_of(tab, "red") == "0........7" and row_of(tab, "blue") == "765......0"
  tab.click("Start over")
  expect row_of(tab, "blue") == "7........0"
  tab.click("Undo")
  tab.click("Undo")
  expect row_of(tab, "red") == "0123.....7"
  tab.click("Redo")
  expect row_of(tab, "red") == "0........7" and row_of(tab, "blue") == "765......0"
}

test "the shortcuts work before anything has the focus" {
  tab = open_game()
  tab.press("3")
  expect tab.texts(css(".hiker.chosen strong")) == ["Yellow"]
  tab.press("4")
  expect tab.texts(css(".hiker.chosen strong")) == ["Yellow"]
  for _ in 0..3 { tab.press("h") }
  expect row_of(tab, "red") == "01233....7"
  tab.press("ctrl+z")
  expect row_of(tab, "red") == "0........7"
  tab.press("ctrl+shift+z")
  expect row_of(tab, "red") == "01233....7"
}

test "holding H down gives the nudge, and nothing more" {
  tab = open_game()
  tab.key_down("h")
  for _ in 0..25 { tab.key_repeat("h") }
  tab.key_up("h")
  expect row_of(tab, "red") == "0........7" and tab.is_visible("Show me")
}

test "a held key that hints or marks does just what one press does" {
  set_time_limit(60s)
  (target, key) = each(
    ("#grid", "h"),
    ("button.hint", "enter"),
    ("button.hint", "space"),
    ("#grid", "enter"),
    ("#grid", "space"),
  )

  (pressed, held) = (open_game(), open_tab("/", browser: "other"))
  await_puzzle(held)
  for tab in [pressed, held] {
    for arrow in ["down", "down", "right"] { tab.press_in(css("#grid"), arrow) }
    tab.focus(css(target))
  }

  pressed.press(key)
  held.key_down(key)
  for _ in 0..each(1, 2) { held.key_repeat(key) }
  held.key_up(key)
  expect held.screen() == pressed.screen()
  for tab in [pressed, held] { tab.press("ctrl+z") }
  expect held.screen() == pressed.screen()
}

test "a held arrow or Undo goes on repeating" {
  tab = open_game()
  put(tab, "Red", [(1, 1), (2, 2), (3, 3)])
  tab.key_down("down")
  tab.key_repeat("down")
  tab.key_up("down")
  expect tab.attribute(css("#grid"), "aria-activedescendant") == "cell-5-3"
  tab.key_down("ctrl")
  tab.key_down("z")
  tab.key_repeat("z")
  expect row_of(tab, "red") == "01.......7"
}

test "the guide opens and closes, and keeps the shortcuts from the grid behind it" {
  tab = open_game()
  tab.click("How to play")
  expect tab.has_text(css("dialog"), "Nobody ever steps backward.")
  expect tab.has_text(css("dialog"), "Strike out those that can't be right")
  expect tab.has_text(css("dialog"), "always uses the earliest meeting that your marks can settle")
  expect tab.has_text(css("dialog"), "gets the hint if your marks settle it and nothing earlier")
  expect tab.has_text(css("dialog"), "Hint takes one hiker at a time")
  expect tab.has_text(css("dialog"), "a strike counts only in its own list")
  tab.press("2")
  tab.click("Back to the walkway")
  expect tab.count(css("dialog")) == 0 and tab.texts(css(".hiker.chosen strong")) == ["Red"]
}

test "? opens the guide and Escape closes it, and the shortcuts then work with no click" {
  tab = open_game()
  tab.press("?")
  expect tab.texts(css("dialog h2")) == ["How to play"]
  tab.press("escape")
  expect tab.count(css("dialog")) == 0
  tab.press("h")
  expect message(tab).starts_with("The earliest meeting") and tab.is_visible("Show me")
}

test "the shortcuts work straight after going to another puzzle" {
  tab = open_game()
  tab.click("Next number")
  await_puzzle(tab)
  tab.press("h")
  expect tab.is_visible("Show me")
}
