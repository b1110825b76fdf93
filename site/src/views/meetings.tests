import test_tabs { css, wait }
import ../playing {
  await_puzzle, faint_cells, message, open_game, open_list, put, row_of, solve, square, ways_in,
}
import ../screens { Screen, bottom, box_of, is_in_sight, open_on, phone }

with test_tabs

test "every two oncoming hikers have an entry, which opens to list their ways in order" {
  tab = open_game()
  expect tab.texts(css(".opener")) == ["Red with Blue 3 ways", "Red with Yellow 3 ways"]
  expect tab.count(css(".way")) == 0
  entry = open_list(tab, "Red with Yellow")
  expect ways_in(tab, entry) == ["9:04 fern, Red", "9:05 fern, Red", "9:05 fern, Yellow"]
  tab.click(css("{entry} .opener"))
  expect tab.count(css(".way")) == 0
}

test "ways in one minute go from the west, with the eastbound hiker aside first" {
  tab = open_game(address: "/?level=stroll&number=2")
  expect ways_in(tab, open_list(tab, "Blue with Yellow")) == [
    "9:04 lantern, Yellow", "9:05 fern, Blue", "9:05 lantern, Blue", "9:05 lantern, Yellow",
    "9:06 lantern, Blue", "9:06 lantern, Yellow",
  ]
}

test "once the grid shows a meeting, its entry just says how they met" {
  tab = open_game()
  entry = open_list(tab, "Red with Yellow")
  put(tab, "Red", [(3, 3), (4, 3)])
  put(tab, "Yellow", [(4, 3)])
  expect tab.texts(css(entry)) == ["At 9:04, Red stood in the fern niche while Yellow edged past."]
}

test "hats that were saved before there were lists open, and narrow them" {
  tab = open_game()
  saved = `[{"hiker":0,"minute":3,"place":3},{"hiker":0,"minute":5,"place":3}]`
  tab.store(:local, "marks/stroll/1", saved)
  tab.reload()
  await_puzzle(tab)
  expect tab.count(css(".marked")) == 2
    and tab.count(css("#cell-3-3 .marked, #cell-5-3 .marked")) == 2
  expect ways_in(tab, open_list(tab, "Red with Yellow")) == ["9:04 fern, Red", "9:05 fern, Red"]
  expect tab.count(css(".struck")) == 0 and tab.stored(:local, "marks/stroll/1") == saved
}

test "marking a way puts in its four hats, as one step for Undo" {
  tab = open_game()
  entry = open_list(tab, "Red with Yellow")
  tab.click("Mark 9:04 fern, Red aside for Yellow")
  expect tab.count(css(".marked")) == 4
  expect tab.count(css("#cell-3-3 .marked .hat-red, #cell-4-3 .marked .hat-red")) == 2
  expect tab.count(css("#cell-3-4 .marked .hat-yellow, #cell-4-3 .marked .hat-yellow")) == 2
  expect tab.texts(css(entry)) == ["At 9:04, Red stood in the fern niche while Yellow edged past."]
  expect ways_in(tab, open_list(tab, "Red with Blue")) == ["9:04 fern, Red", "9:05 fern, Red"]
  tab.click("Undo")
  expect tab.count(css(".marked")) == 0 and tab.is_disabled("Undo")
}

test "a strike changes no hat, dot or tick, and Start over lifts it" {
  tab = open_game()
  entry = open_list(tab, "Red with Yellow")
  for way in ["9:05 fern, Red aside for Yellow", "9:05 fern, Yellow aside for Red"] {
    tab.click("Strike {way}")
  }

  expect tab.texts(css("{entry} .opener")) == ["Red with Yellow 3 ways, 2 struck"]
  expect row_of(tab, "red") == "0........7" and tab.count(css(".square.dotted")) == 22
  expect tab.count(css(".party .verdict-maybe")) == 6
  tab.click("Bring back 9:05 fern, Red aside for Yellow")
  expect ways_in(tab, entry, which: ".struck") == ["9:05 fern, Yellow"]
  expect tab.is_visible("Rub out Red") and not tab.is_visible("Rub out Blue")
  tab.click("Start over")
  expect tab.count(css(".struck")) == 0 and tab.is_disabled("Start over")
}

test "an entry warns, even while it's closed, if strikes or hats leave no way" {
  tab = open_game()
  entry = open_list(tab, "Red with Yellow")
  for row in 1..=3 {
    expect tab.count(css(".impossible")) == 0
    tab.click(css("{entry} .way:nth-child({row}) button", text: "Strike"))
  }

  tab.click(css("{entry} .opener"))
  expect tab.texts(css(".impossible")) == ["Red and Yellow can't meet: your marks leave no way."]
  tab.click("Start over")
  put(tab, "Red", [(4, 2)])
  put(tab, "Blue", [(7, 0)])
  expect tab.texts(css(".impossible")) == ["Red and Blue can't meet: your marks leave no way."]
}

test "the right hats solve the puzzle, even if the true way is struck" {
  tab = open_game()
  _ = open_list(tab, "Red with Yellow")
  for minute in [4, 5] { tab.click("Strike 9:0{minute} fern, Red aside for Yellow") }
  solve(tab)
  expect tab.count(css(".grid.solved")) == 1 and tab.is_visible("Stop")
  expect tab.count(css(".met")) == 2 and tab.count(css(".impossible")) == 0
}

test "the keys strike, bring back and mark, once however long they're held" {
  tab = open_game()
  key = each("enter", "space")
  entry = open_list(tab, "Red with Yellow")
  tab.press("tab")
  tab.key_down(key)
  tab.key_repeat(key)
  tab.key_up(key)
  expect ways_in(tab, entry, which: ".struck") == ["9:04 fern, Red"]
  tab.press(key)
  expect tab.count(css(".struck")) == 0
  tab.press(key)
  tab.press("tab")
  tab.press(key)
  expect row_of(tab, "red") == "01233....7" and tab.is_focused(css(entry))

  // Marking lifted the strike, so it's gone when the hats are.
  tab.click(square(3, 3))
  expect ways_in(tab, entry) == ["9:04 fern, Red"] and tab.count(css(".struck")) == 0
}

test "pointing at a way or focusing it shows its four hats faintly, and the latest wins" {
  tab = open_game()
  _ = open_list(tab, "Red with Yellow")
  expect tab.count(css(".faint")) == 0
  tab.hover(css(".way:nth-child(1) .name"))
  expect faint_cells(tab, "red") == [(3, 3), (4, 3)]
    and faint_cells(tab, "yellow") == [(3, 4), (4, 3)]
  expect row_of(tab, "red") == "0........7" and tab.is_disabled("Undo")
  tab.focus("Mark 9:05 fern, Yellow aside for Red")
  expect faint_cells(tab, "red") == [(4, 2), (5, 3)]
    and faint_cells(tab, "yellow") == [(4, 3), (5, 3)]
  tab.hover(css(".way:nth-child(2) .name"))
  expect faint_cells(tab, "red") == [(4, 3), (5, 3)]
  tab.hover(css("h1"))
  expect faint_cells(tab, "red") == [(4, 2), (5, 3)]
  tab.focus(css("#grid"))
  expect tab.count(css(".faint")) == 0
}

test "a hat that's in the grid isn't shown twice, and a way that has gone isn't shown at all" {
  tab = open_game()
  put(tab, "Red", [(3, 3)])
  _ = open_list(tab, "Red with Yellow")
  tab.focus("Mark 9:04 fern, Red aside for Yellow")
  expect faint_cells(tab, "red") == [(4, 3)] and tab.count(css(".faint")) == 3
  tab.press("enter")
  tab.press("ctrl+z")
  expect tab.count(css(".way")) == 2 and tab.count(css(".faint")) == 0
}

test "a strike can settle an earlier meeting, until it's undone" {
  tab = open_game(address: "/?level=stroll&number=2")
  tab.click("Hint")
  expect message(tab).contains("between Blue and Red.")
  tab.click("Show me")
  expect ways_in(tab, ".entry", which: ".picked")[0].starts_with("9:06")
  entry = open_list(tab, "Blue with Yellow")
  counts = (tab.count(css(".token")), tab.count(css(".square.dotted")))
  tab.click("Strike 9:06 lantern, Yellow aside for Blue")
  expect (tab.count(css(".token")), tab.count(css(".square.dotted"))) == counts
  tab.click("Hint")
  expect message(tab).contains("between Blue and Yellow.")
  tab.click("Show me")
  expect ways_in(tab, entry, which: ".picked") == ["9:05 lantern, Yellow"]
  tab.click("Undo")
  tab.click("Hint")
  expect message(tab).contains("between Blue and Red.")
}

test "a strike on the true way is pointed out in its list, and rubbed out alone" {
  tab = open_game()
  entry = open_list(tab, "Red with Yellow")
  for minute in [4, 5] { tab.click("Strike 9:0{minute} fern, Red aside for Yellow") }
  tab.click(css("{entry} .opener"))
  tab.click("Hint")
  expect message(tab) == "Your marks can't settle a meeting, because one of them is wrong."
  expect tab.count(css(".way")) == 0
  tab.click("Show me")
  expect message(tab)
    == "The strike on “9:04 fern, Red aside” is wrong. That's how Red and Yellow met."
  expect ways_in(tab, entry, which: ".picked.struck") == ["9:04 fern, Red"]
  tab.click("Rub it out")
  expect ways_in(tab, entry, which: ".struck") == ["9:05 fern, Red"]
  expect tab.count(css(".picked, .marked")) == 0
}

test "Show me opens the list, and gives each other way a reason without striking it" {
  tab = open_game()
  tab.click("Hint")
  expect tab.count(css(".way")) == 0
  tab.click("Show me")
  expect tab.texts(css("[aria-expanded=true] .title")) == ["Red with Yellow"]
  expect ways_in(tab, ".entry", which: ".picked") == ["9:04 fern, Red"]
  expect ways_in(tab, ".entry", which: ":has(.reason)") == ["9:05 fern, Red", "9:05 fern, Yellow"]
  expect tab.texts(css(".reason"))
    == List.filled(2, "Doesn't suit Red, who said “I met the blue hat second.”")
  expect tab.count(css(".struck, .marked")) == 0 and tab.is_disabled("Undo")
  for label in ["Mark it", "Hint", "Show me"] { tab.click(label) }
  expect tab.texts(css("[aria-expanded=true] .title")) == ["Red with Blue"]
  expect ways_in(tab, ".entry", which: ".picked") == ["9:05 fern, Red"]
  expect ways_in(tab, ".entry", which: ":has(.reason)") == ["9:04 fern, Red"]
  expect tab.texts(css(".reason")) == ["Doesn't suit Blue, because Yellow is in the way."]
  tab.click("Strike 9:04 fern, Red aside for Blue")
  for label in ["Hint", "Show me"] { tab.click(label) }
  expect message(tab).starts_with("No other way is left for Red and Blue to meet.")
  expect tab.count(css(".reason")) == 0
}

test "in Vertigo 3, a hint rules out 18 ways, and one strike settles another pair sooner" {
  set_time_limit(60s)
  tab = open_game(address: "/?level=vertigo&number=3")
  expect tab.texts(css(".opener small")) == List.filled(6, "19 ways")
  for label in ["Hint", "Show me"] { tab.click(label) }
  expect tab.texts(css("[aria-expanded=true] .title")) == ["Blue with Green"]
  expect ways_in(tab, ".entry", which: ".picked") == ["9:06 fern, Blue"]
  expect tab.count(css(".way")) == 19 and tab.count(css(".way:not(.picked) .reason")) == 18
  entry = open_list(tab, "Yellow with Green")
  expect tab.count(css("{entry} .reason")) == 0
  tab.click("Strike 9:06 fern, Yellow aside for Green")
  for label in ["Hint", "Show me"] { tab.click(label) }
  expect ways_in(tab, entry, which: ".picked") == ["9:05 lantern, Yellow"]
  expect tab.count(css(".reason")) == 17
}

test "the grid shows the hint's hats or another way's, whichever was asked for last" {
  tab = open_game()
  _ = open_list(tab, "Red with Yellow")
  tab.focus("Strike 9:05 fern, Yellow aside for Red")
  for _ in 0..2 { tab.press("h") }
  expect faint_cells(tab, "red") == [(3, 3), (4, 3)] and tab.count(css(".hinted")) == 3
  tab.hover(css(".way:nth-child(2) .name"))
  expect faint_cells(tab, "red") == [(4, 3), (5, 3)] and tab.count(css(".hinted")) == 0
  tab.hover(css(".picked .name"))
  expect faint_cells(tab, "red") == [(3, 3), (4, 3)] and tab.count(css(".hinted")) == 3
}

test "on a phone, a hint's words and its button come into sight" {
  set_time_limit(2m)
  tab = open_on(phone, "/?level=vertigo&number=3")
  uses_keys = each(false, true)
  expect not is_in_sight(tab, phone, box_of(tab, ".message"))
  for label in ["Hint", "Show me"] {
    if uses_keys { tab.press("h") } else { tab.tap(label) }
    wait(100ms)
    expect is_in_sight(tab, phone, box_of(tab, ".message"))
      and is_in_sight(tab, phone, box_of(tab, "button.hint"))
  }

  expect tab.count(css(".reason")) == 18 and not tab.overflows_horizontally(css("html"))
}

test "beside the grid, Show me brings its list into sight, and the grid and the button stay put" {
  set_time_limit(2m)
  screen = Screen { width: 1280, height: 720 }
  tab = open_on(screen, "/?level=vertigo&number=3")
  before = tab.bounding_boxes(css("#grid, button.hint"))
  for label in ["Hint", "Show me"] { tab.click(label) }
  wait(100ms)
  expect is_in_sight(tab, screen, box_of(tab, ".message"))
    and is_in_sight(tab, screen, box_of(tab, ".picked"))
  expect is_in_sight(tab, screen, box_of(tab, ".way:nth-child(6)"))
  tab.hover(css(".way:last-child .name"))
  expect tab.bounding_boxes(css("#grid, button.hint")) == before

  // The next nudge is about the remarks, which the list had pushed out of sight.
  for label in ["Mark it", "Hint"] { tab.click(label) }
  wait(100ms)
  (papers, party) = (box_of(tab, ".papers"), box_of(tab, ".party"))
  expect papers.y <= party.y and bottom(party) <= bottom(papers)
}

test "on a phone, a finger can look at and strike every way of a long list" {
  set_time_limit(4m)
  tab = open_on(phone, "/?level=vertigo&number=3")
  tab.tap(css("#entry-1-4 .opener"))
  tab.tap(css(".way:first-child .name"))
  expect tab.count(css(".faint")) == 4
  for row in 1..=19 {
    // Each row scrolls to where the last one was, and a tap there at once would be a double press.
    wait(1s)
    tab.tap(css(".way:nth-child({row}) button", text: "Strike"))
  }

  expect tab.count(css(".struck")) == 19 and tab.count(css(".impossible")) == 1
  expect not tab.overflows_horizontally(css("html"))
}
