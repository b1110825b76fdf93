// What the page says about a tap, and the playback, in a window that's too small for everything.
import test_tabs { BoundingBox, BrowserTab, css, wait }
import ../playing { message, open_on_phone, square }

with test_tabs

const vertigo_3 = "/?level=vertigo&number=3"

// It's wholly in the window, and not behind the dock.
fn is_in_sight(tab: BrowserTab, box: BoundingBox, window_height: Int) -> Bool {
  is_covered = tab.is_visible(css(".dock")) and box.overlaps(tab.bounding_box(css(".dock")))
  0.0 <= box.y and box.y + box.height <= F64(window_height) + 1.0 and not is_covered
}

// Where the message's words are shown.
fn places_of_message(tab: BrowserTab) -> List<BoundingBox> {
  tab.bounding_boxes(css("main p", text: message(tab)))
}

fn check_tap(tab: BrowserTab, cell: Str, window_height: Int) {
  grid = tab.bounding_box(css("#grid"))
  tab.tap(cell)
  wait(50ms)
  expect tab.count(css(".message.tone-worried")) == 1 and tab.bounding_box(css("#grid")) == grid
  places = places_of_message(tab)
  expect places.count(box => is_in_sight(tab, box, window_height)) == 1
  expect not places.any(box => box.overlaps(tab.bounding_box(cell)))
}

test "on a phone, a refusal, rubbed-out hats and a ruled-out remark are told in sight" {
  set_time_limit(2m)
  (address, cells, words): (Text, List<(Int, Int)>, Text) = each(
    ("/", [(1, 5)], "Red can't be at the lantern niche at 9:01: that's more than a step a minute."),
    (
      "/",
      [(1, 1), (2, 2), (3, 3), (2, 0)],
      "That rubbed out 2 other marks, since nobody runs or steps backward.",
    ),
    ("/", [(5, 5)], "Red said “I met the blue hat second.” These marks rule that out."),
    (
      vertigo_3,
      [(10, 0)],
      "Yellow can't be at the west end at 9:10: they'd never get across in time.",
    ),
  )

  tab = open_on_phone(address, 360)
  for at, (minute, place) in cells {
    cell = square(minute, place)
    if at < cells.size - 1 { tab.tap(cell) } else { check_tap(tab, cell, 640) }
  }

  expect message(tab) == words and tab.bounding_box(css("h1")).y > 0.0
}

fn check_playback(tab: BrowserTab, window_height: Int) {
  (picture, caption) = (tab.bounding_box(css("#scene")), tab.bounding_box(css(".story")))
  stop = tab.bounding_box("Stop")
  for box in [picture, caption, stop] { expect is_in_sight(tab, box, window_height) }
  expect not picture.overlaps(caption) and not picture.overlaps(stop)
}

test "on a phone, Vertigo 3 plays back with its picture, its caption and Stop in sight" {
  set_time_limit(3m)
  tab = open_on_phone(vertigo_3, 360)
  tab.set_frame_rate(4)
  while tab.count(css("button.hint")) == 1 { tab.tap(css("button.hint")) }
  for _ in 0..13 {
    wait(1400ms)
    check_playback(tab, 640)
  }

  tab.tap("Stop")
  expect tab.is_visible("Watch again")
}
