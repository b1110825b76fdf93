// What the page says about a tap, and the playback, in a window that's too small for everything.
import test_tabs { BoundingBox, BrowserTab, css, wait }
import ../level { Level }
import ../playing { message, open_list, save_answer, square }
import ../puzzle { Puzzle }
import ../screens {
  Screen, bottom, box_of, is_in_sight, long_phone_on_its_side, open_on, phone, phone_on_its_side,
  small_phone,
}

with test_tabs

const vertigo_3 = "/?level=vertigo&number=3"

// Where the message's words are shown.
fn places_of_message(tab: BrowserTab) -> List<BoundingBox> {
  tab.bounding_boxes(css("main p", text: message(tab)))
}

fn check_tap(tab: BrowserTab, screen: Screen, minute: Int, place: Int) {
  (grid, cell) = (box_of(tab, "#grid"), tab.bounding_box(square(minute, place)))

  // It aims at the row, since a step that aims at a cell first scrolls the cell's margin into view.
  row = css(".minute:has(#cell-{minute}-{place})")
  tab.finger_down(row, cell.x - grid.x + cell.width / 2.0, cell.height / 2.0)
  tab.finger_up()
  wait(50ms)
  expect tab.count(css(".message.tone-worried")) == 1 and box_of(tab, "#grid") == grid
  places = places_of_message(tab)
  expect places.count(box => is_in_sight(tab, screen, box)) == 1
  expect not places.any(box => box.overlaps(cell))
}

test "on a phone, a refusal, rubbed-out hats and a ruled-out remark are told in sight" {
  set_time_limit(2m)
  (address, cells, words): (Text, List<(Int, Int)>, Text) = each(
    ("/", [(1, 5)], "Red can't be at the lantern niche at 9:01: that's more than a step a minute."),
    (
      "/",
      [(1, 1), (2, 2), (3, 3), (2, 0)],
      "That rubbed out 2 other marks, since nobody runs or steps backward.",
    ),
    ("/", [(5, 5)], "Red said “I met the blue hat second.” These marks rule that out."),
    (
      vertigo_3,
      [(10, 0)],
      "Yellow can't be at the west end at 9:10: they'd never get across in time.",
    ),
  )

  tab = open_on(phone, address)
  for at, (minute, place) in cells {
    if at < cells.size - 1 {
      tab.tap(square(minute, place))
    } else {
      check_tap(tab, phone, minute, place)
    }
  }

  expect message(tab) == words and box_of(tab, "h1").y > 0.0
  for control in tab.bounding_boxes(css(".masthead > *, #grid, .dock, .tools")) {
    expect not places_of_message(tab).any(box => box.overlaps(control))
  }
}

test "a warning stays in sight when another hiker's remarks push the message out of the window" {
  set_time_limit(2m)
  tab = open_on(phone, vertigo_3)
  tab.tap(square(5, 5))
  words = message(tab)
  own = box_of(tab, ".message")
  tab.scroll_by(css("main"), 0.0, bottom(own) - 635.0)
  wait(500ms)
  expect places_of_message(tab).size == 1
  tab.press("5")
  wait(50ms)
  expect message(tab) == words and not is_in_sight(tab, phone, box_of(tab, ".message"), slack: 1.0)
  expect places_of_message(tab).count(box => is_in_sight(tab, phone, box)) == 1
  tab.press("ctrl+z")
  expect tab.texts(css("main p", text: words)) == []
}

test "in any window, however it's scrolled, a tap on any row is answered in sight" {
  set_time_limit(4m)
  screen = each(phone, small_phone, phone_on_its_side, long_phone_on_its_side)

  // The first hiker has four remarks, which makes the dock tall.
  tab = open_on(screen, "/?level=vertigo&number=62")
  var tapped = Set<Int>()
  for _ in 0..8 {
    rows = tab.bounding_boxes(css(".minute"))
    in_sight = List
      .filled_by(rows.size, at => at)
      .filter(at => is_in_sight(tab, screen, rows[at], slack: 1.0))
    for at, minute in in_sight {
      // Only the rows near the window's edges could be covered.
      if 3 <= at < in_sight.size - 2 { continue }

      // Choosing the hiker clears the last message. They can't be across early, or at home late.
      tab.press("1")
      check_tap(tab, screen, minute, if minute < 7 { 9 } else { 0 })
      tapped.add(minute)
    }

    tab.scroll_by(css("main"), 0.0, 75.0)
    wait(500ms)
  }

  expect tapped.has(0) and tapped.has(tab.count(css(".minute")) - 1)
}

test "on a phone, a warning about a way that's marked is in sight, and covers no way that has the focus" {
  set_time_limit(2m)
  tab = open_on(phone, vertigo_3)
  _ = open_list(tab, "Blue with Red")
  tab.tap("Mark 9:08 bell, Red aside for Blue")
  wait(50ms)
  expect message(tab).ends_with("These marks rule that out.")
  expect places_of_message(tab).count(box => is_in_sight(tab, phone, box)) == 1

  _ = open_list(tab, "Yellow with Purple")
  for _ in 0..2 * tab.count(css(".way")) {
    tab.press("tab")
    wait(50ms)
    covered = tab.bounding_boxes(css(".pinned, .way:focus-within"))
    expect not places_of_message(tab).any(box => covered.any(other => box.overlaps(other)))
  }

  tab.scroll_by(css(".way:focus-within"), 0.0, 5000.0)
  wait(500ms)
  last = box_of(tab, ".primer button")
  expect is_in_sight(tab, phone, last) and not places_of_message(tab).any(box => box.overlaps(last))
}

fn check_playback(tab: BrowserTab, screen: Screen) {
  (picture, caption) = (box_of(tab, "#scene"), box_of(tab, ".story"))
  stop = tab.bounding_box("Stop")
  for box in [picture, caption, stop] { expect is_in_sight(tab, screen, box) }
  expect not picture.overlaps(caption) and not picture.overlaps(stop)
}

test "on a phone, Vertigo 3 plays back with its picture, its caption and Stop in sight" {
  set_time_limit(3m)
  tab = open_on(phone, vertigo_3)
  tab.set_frame_rate(4)
  while tab.count(css("button.hint")) == 1 { tab.tap(css("button.hint")) }
  for _ in 0..13 {
    wait(1400ms)
    check_playback(tab, phone)
  }

  tab.tap("Stop")
  expect tab.is_visible("Watch again")
}

test "in any window, each level plays back with its picture, its caption and Stop in sight" {
  set_time_limit(4m)
  screen = each(phone, small_phone, phone_on_its_side, long_phone_on_its_side)
  level = each(Level.stroll, Level.scramble, Level.vertigo)
  tab = open_on(screen, "/?level={level.name}&number=3")
  tab.set_frame_rate(4)
  save_answer(tab, "marks/{level.name}/3", Puzzle(level, 3).answer)
  tab.tap("Watch again")
  for _ in 0..3 {
    wait(2800ms)
    check_playback(tab, screen)
  }
}

test "the layout and a hint's scrolling both change between 896 and 897 pixels" {
  set_time_limit(2m)
  (width, is_narrow) = each((896, true), (897, false))
  screen = Screen { width, height: 800 }
  tab = open_on(screen, "/")
  for label in ["Hint", "Show me"] { tab.click(label) }
  wait(100ms)
  (grid, words) = (box_of(tab, "#grid"), box_of(tab, ".message"))
  way = box_of(tab, ".picked")
  expect tab.is_visible(css(".dock")) == is_narrow and is_in_sight(tab, screen, words)
  if is_narrow {
    expect words.y >= bottom(grid) and way.y >= 800.0
  } else {
    expect words.x >= grid.x + grid.width and is_in_sight(tab, screen, way)
  }
}
