// Whatever depends on the window's size: what fits in it, and what stays in sight.
import test_tabs { BoundingBox, BrowserTab, css, wait }
import ../level { Level }
import ../playing { message, open_game, open_list, row_of, save_answer, square }
import ../puzzle { Puzzle }
import ../screens {
  Screen, bottom, box_of, is_in_sight, is_in_sight_in_papers, laptop, long_phone_on_its_side,
  open_on, phone, phone_on_its_side, small_phone,
}

with test_tabs

const vertigo_3 = "/?level=vertigo&number=3"

// Green and Yellow have eleven remarks, which is the most that were found in 6,500 puzzles.
const talkative = "/?level=scramble&number=248"

// What fits.

test "the layout and a hint's scrolling both change between 896 and 897 pixels" {
  set_time_limit(2m)
  (width, is_narrow) = each((896, true), (897, false))
  screen = Screen { width, height: 800 }
  tab = open_on(screen, "/")
  for label in ["Hint", "Show me"] { tab.click(label) }
  wait(100ms)
  (grid, words) = (box_of(tab, "#grid"), box_of(tab, ".message"))
  way = box_of(tab, ".picked")
  expect tab.is_visible(css(".dock")) == is_narrow and is_in_sight(tab, screen, words)
  if is_narrow {
    expect words.y >= bottom(grid) and way.y >= 800.0
  } else {
    expect words.x >= grid.x + grid.width and is_in_sight(tab, screen, way)
  }
}

test "on a phone, the chosen hiker's remarks stay in sight and nothing spills sideways" {
  tab = open_game()
  expect not tab.is_visible(css(".dock"))
  tab.resize(phone.width, phone.height)
  expect tab.is_visible(css(".dock"))
  tab.click("Choose Blue")
  expect tab.texts(css(".dock q"))
    == ["I waited once in the fern niche.", "I met the red hat at the fern niche."]
  tab.click(square(2, 5))
  expect row_of(tab, "blue") == "765......0"
  expect not tab.overflows_horizontally(css("html"))
}

test "the bigger buttons of a touch screen fit a phone that's 360 wide" {
  expect not open_on(phone, "/").overflows_horizontally(css("html"))
}

test "nothing spills off any phone, at any stage of a puzzle" {
  set_time_limit(2m)
  tab = open_on(Screen { ..phone, width: each(320, 360, 390) }, "/?level=vertigo&number=999999")
  page = css("html")
  expect not tab.overflows_horizontally(page)
  for label in ["Hint", "Show me", "Mark it"] {
    tab.tap(label)
    expect not tab.overflows_horizontally(page)
  }

  save_answer(tab, "marks/vertigo/999999", Puzzle(:vertigo, 999_999).answer)
  expect tab.is_visible("Next puzzle") and not tab.overflows_horizontally(page)
  tab.tap("How to play")
  expect not tab.overflows_horizontally(css("dialog"))
}

test "on a phone, a finger can look at and strike every way of a long list" {
  set_time_limit(4m)
  tab = open_on(phone, vertigo_3)
  tab.tap(css("#entry-1-4 .opener"))
  tab.tap(css(".way:first-child .name"))
  expect tab.count(css(".faint")) == 4
  for row in 1..=19 {
    // Each row scrolls to where the last one was, and a tap there at once would be a double press.
    wait(1s)
    tab.tap(css(".way:nth-child({row}) button", text: "Strike"))
  }

  expect tab.count(css(".struck")) == 19 and tab.count(css(".impossible")) == 1
  expect not tab.overflows_horizontally(css("html"))
}

// The cursor.

test "in a narrow window, the arrows don't take the cursor behind the dock" {
  tab = open_on(Screen { width: 800, height: 700 }, "/?level=vertigo&number=1")
  tab.focus(css("#grid"))
  for _ in 0..12 { tab.press("down") }
  expect not box_of(tab, ".cursor").overlaps(box_of(tab, ".dock"))
}

test "in any window, the cursor goes where the arrows say and stays in sight" {
  set_time_limit(2m)
  screen = each(
    Screen { width: 1280, height: 340 },
    Screen { width: 800, height: 700 },
    Screen { ..phone_on_its_side, is_touched: false },
    Screen { ..small_phone, is_touched: false },
  )

  // The first hiker has four remarks, which makes the dock tall.
  tab = open_on(screen, "/?level=vertigo&number=62")
  last_minute = tab.count(css(".minute")) - 1

  // The mouse is left lying on the grid, which scrolls under it.
  tab.hover(square(0, 4))
  tab.focus(css("#grid"))
  for step in 1..=2 * last_minute {
    tab.press(if step <= last_minute { "down" } else { "up" })
    wait(50ms)
    minute = min(step, 2 * last_minute - step)
    expect tab.attribute(css("#grid"), "aria-activedescendant") == "cell-{minute}-4"
    expect is_in_sight(tab, screen, box_of(tab, ".cursor"), slack: 1.0)
  }
}

// Hints.

test "on a phone, a hint's words and its button come into sight" {
  set_time_limit(2m)
  tab = open_on(phone, vertigo_3)
  uses_keys = each(false, true)
  expect not is_in_sight(tab, phone, box_of(tab, ".message"))
  for label in ["Hint", "Show me"] {
    if uses_keys { tab.press("h") } else { tab.tap(label) }
    wait(100ms)
    expect is_in_sight(tab, phone, box_of(tab, ".message"))
      and is_in_sight(tab, phone, box_of(tab, "button.hint"))
  }

  expect tab.count(css(".reason")) == 18 and not tab.overflows_horizontally(css("html"))
}

test "beside the grid, Show me brings its list into sight, and the grid and the button stay put" {
  set_time_limit(2m)
  screen = Screen { width: 1280, height: 720 }
  tab = open_on(screen, vertigo_3)
  before = tab.bounding_boxes(css("#grid, button.hint"))
  for label in ["Hint", "Show me"] { tab.click(label) }
  wait(100ms)
  expect is_in_sight(tab, screen, box_of(tab, ".message"))
    and is_in_sight(tab, screen, box_of(tab, ".picked"))
  expect is_in_sight(tab, screen, box_of(tab, ".way:nth-child(6)"))
  tab.hover(css(".way:last-child .name"))
  expect tab.bounding_boxes(css("#grid, button.hint")) == before

  // The next nudge is about the remarks, which the list had pushed out of sight.
  for label in ["Mark it", "Hint"] { tab.click(label) }
  wait(100ms)
  (papers, party) = (box_of(tab, ".papers"), box_of(tab, ".party"))
  expect papers.y <= party.y and bottom(party) <= bottom(papers)
}

// An open list's head, which has its title and remarks.

// The head is in sight, and the way is in sight below it.
fn is_clear(tab: BrowserTab, screen: Screen, way: Str) -> Bool {
  (head, row) = (box_of(tab, ".pinned"), tab.bounding_box(css(way)))
  [head, row].all(box => is_in_sight_in_papers(tab, screen, box)) and bottom(head) <= row.y + 1.0
}

test "at a list's last way, its title and all its remarks are in sight, with room to work" {
  set_time_limit(2m)
  screen = each(laptop, phone)
  (address, title, remarks) =
    each((vertigo_3, "Yellow with Purple", 3), (talkative, "Green with Yellow", 11))
  tab = open_on(screen, address)
  _ = open_list(tab, title)
  tab.hover(css(".way:last-child"))
  expect tab.texts(css(".pinned .title")) == [title] and tab.count(css(".pinned q")) == remarks
  head = box_of(tab, ".pinned")
  for box in tab.bounding_boxes(css(".pinned .title, .pinned q")) {
    expect head.y <= box.y and bottom(box) <= bottom(head)
  }

  expect is_clear(tab, screen, ".way:last-child")
  row_height = box_of(tab, ".way:last-child").height
  six_rows = BoundingBox { ..head, y: bottom(head), height: 6.0 * row_height }
  expect is_in_sight_in_papers(tab, screen, six_rows)
  expect not tab.overflows_horizontally(css("html"))
}

test "the keyboard can strike each of 19 ways and bring it back, and none is ever covered" {
  set_time_limit(4m)
  screen = each(laptop, phone)
  tab = open_on(screen, vertigo_3)
  _ = open_list(tab, "Yellow with Purple")
  for row in 1..=19 {
    tab.press("tab")
    expect is_clear(tab, screen, ".way:nth-child({row}):focus-within")
    for key in ["enter", "tab"] { tab.press(key) }
  }

  expect tab.count(css(".struck")) == 19
  for row in reverse 1..=19 {
    expect is_clear(tab, screen, ".way:nth-child({row}):focus-within")
    for key in ["shift+tab", "enter", "shift+tab"] { tab.press(key) }
  }

  expect tab.count(css(".struck")) == 0
}

test "nor is one covered by the tallest head, even where that has to scroll" {
  set_time_limit(4m)
  screen = each(laptop, phone, phone_on_its_side)
  tab = open_on(screen, talkative)
  _ = open_list(tab, "Green with Yellow")
  tab.focus(css(".way:last-child button", text: "Mark"))
  for row in reverse 1..=14 {
    expect is_clear(tab, screen, ".way:nth-child({row}):focus-within")
    for _ in 0..2 { tab.press("shift+tab") }
  }
}

test "Show me leaves its way clear of the head, even from further down the list" {
  set_time_limit(2m)
  tab = open_on(laptop, vertigo_3)
  _ = open_list(tab, "Blue with Green")
  tab.click("Hint")
  tab.hover(css(".way:last-child .name"))
  tab.click("Show me")
  wait(100ms)
  expect is_clear(tab, laptop, ".picked")
}

test "a list that's closed from partway down keeps its title in sight" {
  set_time_limit(2m)
  screen = each(laptop, phone)
  tab = open_on(screen, vertigo_3)
  _ = open_list(tab, "Blue with Green")
  entry = open_list(tab, "Yellow with Purple")
  tab.hover(css("{entry} .way:last-child .name"))
  tab.click(css("{entry} .opener"))
  wait(100ms)
  expect tab.count(css("{entry} .way")) == 0
  expect is_in_sight_in_papers(tab, screen, box_of(tab, "{entry} .opener"))
}

// Warnings.

// Where the message's words are shown.
fn places_of_message(tab: BrowserTab) -> List<BoundingBox> {
  tab.bounding_boxes(css("main p", text: message(tab)))
}

fn check_tap(tab: BrowserTab, screen: Screen, minute: Int, place: Int) {
  (grid, cell) = (box_of(tab, "#grid"), tab.bounding_box(square(minute, place)))

  // It aims at the row, since a step that aims at a cell first scrolls the cell's margin into view.
  row = css(".minute:has(#cell-{minute}-{place})")
  tab.finger_down(row, cell.x - grid.x + cell.width / 2.0, cell.height / 2.0)
  tab.finger_up()
  wait(50ms)
  expect tab.count(css(".message.tone-worried")) == 1 and box_of(tab, "#grid") == grid
  places = places_of_message(tab)
  expect places.count(box => is_in_sight(tab, screen, box)) == 1
  expect not places.any(box => box.overlaps(cell))
}

test "on a phone, a refusal, rubbed-out hats and a ruled-out remark are told in sight" {
  set_time_limit(2m)
  (address, cells, words): (Text, List<(Int, Int)>, Text) = each(
    ("/", [(1, 5)], "Red can't be at the lantern niche at 9:01: that's more than a step a minute."),
    (
      "/",
      [(1, 1), (2, 2), (3, 3), (2, 0)],
      "That rubbed out 2 other marks, since nobody runs or steps backward.",
    ),
    ("/", [(5, 5)], "Red said “I met the blue hat second.” These marks rule that out."),
    (
      vertigo_3,
      [(10, 0)],
      "Yellow can't be at the west end at 9:10: they'd never get across in time.",
    ),
  )

  tab = open_on(phone, address)
  for at, (minute, place) in cells {
    if at < cells.size - 1 {
      tab.tap(square(minute, place))
    } else {
      check_tap(tab, phone, minute, place)
    }
  }

  expect message(tab) == words and box_of(tab, "h1").y > 0.0
  for control in tab.bounding_boxes(css(".masthead > *, #grid, .dock, .tools")) {
    expect not places_of_message(tab).any(box => box.overlaps(control))
  }
}

test "a warning stays in sight when another hiker's remarks push the message out of the window" {
  set_time_limit(2m)
  tab = open_on(phone, vertigo_3)
  tab.tap(square(5, 5))
  words = message(tab)
  own = box_of(tab, ".message")
  tab.scroll_by(css("main"), 0.0, bottom(own) - 635.0)
  wait(500ms)
  expect places_of_message(tab).size == 1
  tab.press("5")
  wait(50ms)
  expect message(tab) == words and not is_in_sight(tab, phone, box_of(tab, ".message"), slack: 1.0)
  expect places_of_message(tab).count(box => is_in_sight(tab, phone, box)) == 1
  tab.press("ctrl+z")
  expect tab.texts(css("main p", text: words)) == []
}

test "in any window, however it's scrolled, a tap on any row is answered in sight" {
  set_time_limit(4m)
  screen = each(phone, small_phone, phone_on_its_side, long_phone_on_its_side)

  // The first hiker has four remarks, which makes the dock tall.
  tab = open_on(screen, "/?level=vertigo&number=62")
  var tapped = Set<Int>()
  for _ in 0..8 {
    rows = tab.bounding_boxes(css(".minute"))
    in_sight = List
      .filled_by(rows.size, at => at)
      .filter(at => is_in_sight(tab, screen, rows[at], slack: 1.0))
    for at, minute in in_sight {
      // Only the rows near the window's edges could be covered.
      if 3 <= at < in_sight.size - 2 { continue }

      // Choosing the hiker clears the last message. They can't be across early, or at home late.
      tab.press("1")
      check_tap(tab, screen, minute, if minute < 7 { 9 } else { 0 })
      tapped.add(minute)
    }

    tab.scroll_by(css("main"), 0.0, 75.0)
    wait(500ms)
  }

  expect tapped.has(0) and tapped.has(tab.count(css(".minute")) - 1)
}

test "on a phone, a warning about a way that's marked is in sight, and covers no way that has the focus" {
  set_time_limit(2m)
  tab = open_on(phone, vertigo_3)
  _ = open_list(tab, "Blue with Red")
  tab.tap("Mark 9:08 bell, Red aside for Blue")
  wait(50ms)
  expect message(tab).ends_with("These marks rule that out.")
  expect places_of_message(tab).count(box => is_in_sight(tab, phone, box)) == 1

  _ = open_list(tab, "Yellow with Purple")
  for _ in 0..2 * tab.count(css(".way")) {
    tab.press("tab")
    wait(50ms)
    covered = tab.bounding_boxes(css(".pinned, .way:focus-within"))
    expect not places_of_message(tab).any(box => covered.any(other => box.overlaps(other)))
  }

  tab.scroll_by(css(".way:focus-within"), 0.0, 5000.0)
  wait(500ms)
  last = box_of(tab, ".primer button")
  expect is_in_sight(tab, phone, last) and not places_of_message(tab).any(box => box.overlaps(last))
}

// The playback.

fn check_playback(tab: BrowserTab, screen: Screen) {
  (picture, caption) = (box_of(tab, "#scene"), box_of(tab, ".story"))
  stop = tab.bounding_box("Stop")
  for box in [picture, caption, stop] { expect is_in_sight(tab, screen, box) }
  expect not picture.overlaps(caption) and not picture.overlaps(stop)
}

test "on a phone, Vertigo 3 plays back with its picture, its caption and Stop in sight" {
  set_time_limit(3m)
  tab = open_on(phone, vertigo_3)
  tab.set_frame_rate(4)
  while tab.count(css("button.hint")) == 1 { tab.tap(css("button.hint")) }
  for _ in 0..13 {
    wait(1400ms)
    check_playback(tab, phone)
  }

  tab.tap("Stop")
  expect tab.is_visible("Watch again")
}

test "in any window, each level plays back with its picture, its caption and Stop in sight" {
  set_time_limit(4m)
  screen = each(phone, small_phone, phone_on_its_side, long_phone_on_its_side)
  level = each(Level.stroll, Level.scramble, Level.vertigo)
  tab = open_on(screen, "/?level={level.name}&number=3")
  tab.set_frame_rate(4)
  save_answer(tab, "marks/{level.name}/3", Puzzle(level, 3).answer)
  tab.tap("Watch again")
  for _ in 0..3 {
    wait(2800ms)
    check_playback(tab, screen)
  }
}
