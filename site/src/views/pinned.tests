// An open list's title and remarks, which stay in sight above its ways.
import test_tabs { BoundingBox, BrowserTab, css, wait }
import ../playing { open_game, open_list, put }
import ../screens {
  Screen, bottom, box_of, is_in_sight_in_papers, laptop, open_on, phone, phone_on_its_side,
}

with test_tabs

test "an open list has just its two hikers' remarks, judged and highlighted like the others" {
  tab = open_game()
  expect tab.count(css(".entry q")) == 0
  entry = open_list(tab, "Red with Yellow")
  expect tab.texts(css("{entry} dt")) == ["Red", "Yellow"]
  expect tab.texts(css("{entry} dd:nth-of-type(1) q"))
    == ["I met the blue hat second.", "I waited twice."]
  expect tab.texts(css("{entry} dd:nth-of-type(2) q")) == tab.texts(css(".hiker.hat-yellow q"))
  tab.click("Hint")
  expect tab.texts(css("{entry} .cited q")) == ["I met the blue hat second."]
  put(tab, "Yellow", [(1, 6), (2, 6)])
  crossed = tab.texts(css("{entry} .verdict-no q"))
  expect crossed == ["I met the blue hat second.", "Once I'd set off, I never waited."]
  expect crossed == tab.texts(css(".party .verdict-no q"))
}

const vertigo_3 = "/?level=vertigo&number=3"

// Green and Yellow have eleven remarks, which is the most that were found in 6,500 puzzles.
const talkative = "/?level=scramble&number=248"

// The head is in sight, and the way is in sight below it.
fn is_clear(tab: BrowserTab, screen: Screen, way: Str) -> Bool {
  (head, row) = (box_of(tab, ".pinned"), tab.bounding_box(css(way)))
  [head, row].all(box => is_in_sight_in_papers(tab, screen, box)) and bottom(head) <= row.y + 1.0
}

test "at a list's last way, its title and all its remarks are in sight, with room to work" {
  set_time_limit(2m)
  screen = each(laptop, phone)
  (address, title, remarks) =
    each((vertigo_3, "Yellow with Purple", 3), (talkative, "Green with Yellow", 11))
  tab = open_on(screen, address)
  _ = open_list(tab, title)
  tab.hover(css(".way:last-child"))
  expect tab.texts(css(".pinned .title")) == [title] and tab.count(css(".pinned q")) == remarks
  head = box_of(tab, ".pinned")
  for box in tab.bounding_boxes(css(".pinned .title, .pinned q")) {
    expect head.y <= box.y and bottom(box) <= bottom(head)
  }

  expect is_clear(tab, screen, ".way:last-child")
  row_height = box_of(tab, ".way:last-child").height
  six_rows = BoundingBox { ..head, y: bottom(head), height: 6.0 * row_height }
  expect is_in_sight_in_papers(tab, screen, six_rows)
  expect not tab.overflows_horizontally(css("html"))
}

test "the keyboard can strike each of 19 ways and bring it back, and none is ever covered" {
  set_time_limit(4m)
  screen = each(laptop, phone)
  tab = open_on(screen, vertigo_3)
  _ = open_list(tab, "Yellow with Purple")
  for row in 1..=19 {
    tab.press("tab")
    expect is_clear(tab, screen, ".way:nth-child({row}):focus-within")
    for key in ["enter", "tab"] { tab.press(key) }
  }

  expect tab.count(css(".struck")) == 19
  for row in reverse 1..=19 {
    expect is_clear(tab, screen, ".way:nth-child({row}):focus-within")
    for key in ["shift+tab", "enter", "shift+tab"] { tab.press(key) }
  }

  expect tab.count(css(".struck")) == 0
}

test "nor is one covered by the tallest head, even where that has to scroll" {
  set_time_limit(4m)
  screen = each(laptop, phone, phone_on_its_side)
  tab = open_on(screen, talkative)
  _ = open_list(tab, "Green with Yellow")
  tab.focus(css(".way:last-child button", text: "Mark"))
  for row in reverse 1..=14 {
    expect is_clear(tab, screen, ".way:nth-child({row}):focus-within")
    for _ in 0..2 { tab.press("shift+tab") }
  }
}

test "Show me leaves its way clear of the head, even from further down the list" {
  set_time_limit(2m)
  tab = open_on(laptop, vertigo_3)
  _ = open_list(tab, "Blue with Green")
  tab.click("Hint")
  tab.hover(css(".way:last-child .name"))
  tab.click("Show me")
  wait(100ms)
  expect is_clear(tab, laptop, ".picked")
}

test "a list that's closed from partway down keeps its title in sight" {
  set_time_limit(2m)
  screen = each(laptop, phone)
  tab = open_on(screen, vertigo_3)
  _ = open_list(tab, "Blue with Green")
  entry = open_list(tab, "Yellow with Purple")
  tab.hover(css("{entry} .way:last-child .name"))
  tab.click(css("{entry} .opener"))
  wait(100ms)
  expect tab.count(css("{entry} .way")) == 0
  expect is_in_sight_in_papers(tab, screen, box_of(tab, "{entry} .opener"))
}
