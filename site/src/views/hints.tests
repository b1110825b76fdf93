// All that Hint says and does on the page.
import test_tabs { BrowserTab, css }
import ../advice { advise }
import ../hint_wording { nudge, reasoning }
import ../marks { Hat, Marks }
import ../playing {
  await_puzzle, faint_cells, message, open_game, open_list, put, row_of, solve, ways_in,
}
import ../puzzle { Puzzle }
import ../wording { say }

with test_tabs

// The three presses.

test "a hint nudges, then explains, and only then marks the meeting" {
  tab = open_game()
  tab.click("Hint")
  expect message(tab)
    == "The earliest meeting that you can settle now is between Red and Yellow. Use the highlighted remark."
  expect tab.texts(css(".cited q")) == ["I met the blue hat second."]
  expect tab.count(css(".hinted")) == 0
  tab.click("Show me")
  expect message(tab).ends_with("At 9:04, Red stood in the fern niche while Yellow edged past.")
  expect tab.count(css(".hinted")) == 3 and tab.count(css("#cell-4-3.hinted")) == 1
  expect faint_cells(tab, "red") == [(3, 3), (4, 3)]
    and faint_cells(tab, "yellow") == [(3, 4), (4, 3)]
  expect row_of(tab, "red") == "0........7"
  tab.click("Mark it")
  expect row_of(tab, "red") == "01233....7" and row_of(tab, "yellow") == "76543....0"
  expect tab.count(css(".cited, .hinted, .faint")) == 0
  tab.click("Undo")
  expect row_of(tab, "red") == "0........7" and tab.is_visible("Hint")
}

test "a hint goes when the marks change, and the next one builds on them" {
  tab = open_game()
  tab.click("Hint")
  put(tab, "Red", [(3, 3), (4, 3)])
  put(tab, "Yellow", [(4, 3)])
  expect tab.count(css(".cited")) == 0
  tab.click("Hint")
  expect message(tab)
    .starts_with("The earliest meeting that you can settle now is between Red and Blue.")
}

test "hints alone finish the puzzle" {
  tab = open_game()
  for _ in 0..30 {
    if tab.count(css("button.hint")) == 1 { tab.click(css("button.hint")) }
  }

  expect row_of(tab, "blue") == "7765433210" and tab.count(css(".grid.solved")) == 1
}

test "with four hikers, the page says, highlights and marks just what's advised" {
  set_time_limit(60s)
  puzzle = Puzzle(:scramble, 1)
  trail = puzzle.answer.trail
  tab = open_game(address: "/?level=scramble&number=1")
  put(tab, "Red", [(11, 1)])
  var marks = Marks.of(trail, [Hat { hiker: 3, minute: 11, place: 1 }])
  while advise(puzzle, marks) is some(:hint(hint)) {
    tab.click("Hint")
    expect message(tab) == nudge(trail, :hint(hint))
    expect tab.texts(css(".party .cited q")) == hint.remarks.map(remark => say(trail, remark))
    tab.click("Show me")
    expect message(tab) == reasoning(trail, :hint(hint))
    expect tab.count(css(".hinted")) == Set.of(hint.hats.map(it => (it.minute, it.place))).size
    for hat in hint.hats {
      color = trail.hikers[hat.hiker].color.name
      cell = "#cell-{hat.minute}-{hat.place}.hinted"
      expect tab.count(css("{cell} .faint .hat-{color}, {cell} .meant .hat-{color}")) == 1
      marks.add(hat)
    }

    tab.click("Mark it")
    expect tab.count(css(".token.marked")) == marks.hats.size
    for hat in marks.hats {
      color = trail.hikers[hat.hiker].color.name
      expect tab.count(css("#cell-{hat.minute}-{hat.place} .marked .hat-{color}")) == 1
    }
  }

  expect tab.count(css(".grid.solved")) == 1 and tab.count(css("#cell-11-1 .marked")) == 1
}

test "once every meeting is in, a hint fills a gap before one" {
  tab = open_game(address: "/?level=stroll&number=2")
  for _ in 0..3 {
    for label in ["Hint", "Show me", "Mark it"] { tab.click(label) }
  }

  tab.click("Hint")
  expect message(tab)
    == "Every meeting is in. See how Yellow got to the one at 9:05. Use the highlighted remarks."
  tab.click("Show me")
  expect message(tab)
    == "Yellow can only have been at the lantern niche at 9:03. From anywhere else, no route fits."
}

test "Show me opens the list, and gives each other way a reason without striking it" {
  tab = open_game()
  tab.click("Hint")
  expect tab.count(css(".way")) == 0
  tab.click("Show me")
  expect tab.texts(css("[aria-expanded=true] .title")) == ["Red with Yellow"]
  expect ways_in(tab, ".entry", which: ".picked") == ["9:04 fern, Red"]
  expect ways_in(tab, ".entry", which: ":has(.reason)") == ["9:05 fern, Red", "9:05 fern, Yellow"]
  expect tab.texts(css(".reason"))
    == List.filled(2, "Doesn't suit Red, who said “I met the blue hat second.”")
  expect tab.count(css(".struck, .marked")) == 0 and tab.is_disabled("Undo")
  for label in ["Mark it", "Hint", "Show me"] { tab.click(label) }
  expect tab.texts(css("[aria-expanded=true] .title")) == ["Red with Blue"]
  expect ways_in(tab, ".entry", which: ".picked") == ["9:05 fern, Red"]
  expect ways_in(tab, ".entry", which: ":has(.reason)") == ["9:04 fern, Red"]
  expect tab.texts(css(".reason")) == ["Doesn't suit Blue, because Yellow is in the way."]
  tab.click("Strike 9:04 fern, Red aside for Blue")
  for label in ["Hint", "Show me"] { tab.click(label) }
  expect message(tab).starts_with("No other way is left for Red and Blue to meet.")
  expect tab.count(css(".reason")) == 0
}

test "in Vertigo 3, a hint rules out 18 ways, and one strike settles another pair sooner" {
  set_time_limit(60s)
  tab = open_game(address: "/?level=vertigo&number=3")
  expect tab.texts(css(".opener small")) == List.filled(6, "19 ways")
  for label in ["Hint", "Show me"] { tab.click(label) }
  expect tab.texts(css("[aria-expanded=true] .title")) == ["Blue with Green"]
  expect ways_in(tab, ".entry", which: ".picked") == ["9:06 fern, Blue"]
  expect tab.count(css(".way")) == 19 and tab.count(css(".way:not(.picked) .reason")) == 18
  entry = open_list(tab, "Yellow with Green")
  expect tab.count(css("{entry} .reason")) == 0
  tab.click("Strike 9:06 fern, Yellow aside for Green")
  for label in ["Hint", "Show me"] { tab.click(label) }
  expect ways_in(tab, entry, which: ".picked") == ["9:05 lantern, Yellow"]
  expect tab.count(css(".reason")) == 17
}

test "a strike can settle an earlier meeting, until it's undone" {
  tab = open_game(address: "/?level=stroll&number=2")
  tab.click("Hint")
  expect message(tab).contains("between Blue and Red.")
  tab.click("Show me")
  expect ways_in(tab, ".entry", which: ".picked")[0].starts_with("9:06")
  entry = open_list(tab, "Blue with Yellow")
  counts = (tab.count(css(".token")), tab.count(css(".square.dotted")))
  tab.click("Strike 9:06 lantern, Yellow aside for Blue")
  expect (tab.count(css(".token")), tab.count(css(".square.dotted"))) == counts
  tab.click("Hint")
  expect message(tab).contains("between Blue and Yellow.")
  tab.click("Show me")
  expect ways_in(tab, entry, which: ".picked") == ["9:05 lantern, Yellow"]
  tab.click("Undo")
  tab.click("Hint")
  expect message(tab).contains("between Blue and Red.")
}

test "the grid shows the hint's hats or another way's, whichever was asked for last" {
  tab = open_game()
  _ = open_list(tab, "Red with Yellow")
  tab.focus("Strike 9:05 fern, Yellow aside for Red")
  for _ in 0..2 { tab.press("h") }
  expect faint_cells(tab, "red") == [(3, 3), (4, 3)] and tab.count(css(".hinted")) == 3
  tab.hover(css(".way:nth-child(2) .name"))
  expect faint_cells(tab, "red") == [(4, 3), (5, 3)] and tab.count(css(".hinted")) == 0
  tab.hover(css(".picked .name"))
  expect faint_cells(tab, "red") == [(3, 3), (4, 3)] and tab.count(css(".hinted")) == 3
}

// Which meeting a hint is about, once lists are open.

// From here, Green with Blue and Red with Yellow are both settled at 9:06. With no list open, the
// hint is about Green and Blue.
fn scramble_with_one_meeting() -> BrowserTab {
  tab = open_game(address: "/?level=scramble&number=3")
  _ = open_list(tab, "Red with Blue")
  tab.click("Mark 9:05 lantern, Red aside for Blue")
  tab
}

fn open_titles(tab: BrowserTab) -> List<Text> { tab.texts(css("[aria-expanded=true] .title")) }

const about_red_and_yellow = "Your marks can settle the meeting between Red and Yellow."

const earliest_is_green_and_blue =
  "The earliest meeting that you can settle now is between Green and Blue."

test "the open list wins a tie, and gets the same three presses as any other" {
  tab = scramble_with_one_meeting()
  entry = open_list(tab, "Red with Yellow")
  tab.click("Hint")
  expect message(tab) == "{about_red_and_yellow} Use the highlighted remarks."
  expect tab.texts(css(".party .cited q"))
    == ["I was across before the green hat.", "I waited twice in the lantern niche."]
  expect tab.count(css(".picked, .reason")) == 0
  tab.click("Show me")
  expect open_titles(tab) == ["Red with Yellow"]
  expect ways_in(tab, entry, which: ".picked") == ["9:06 lantern, Red"]
  expect tab.count(css(".way")) == 3 and tab.count(css(".way:not(.picked) .reason")) == 2
  tab.click("Mark it")
  expect tab.texts(css(entry))
    == ["At 9:06, Red stood in the lantern niche while Yellow edged past."]
  tab.click("Hint")
  expect message(tab).starts_with(earliest_is_green_and_blue) and not message(tab).contains("ways")
}

fn settled_too(pair: Str, instead: Str) -> Text {
  "{pair} can be settled too, but another meeting comes first. "
    + "The earliest meeting that you can settle now is between {instead}."
}

test "an earlier meeting comes before the open list, whose turn is next" {
  tab = open_game()
  entry = open_list(tab, "Red with Blue")
  tab.click("Hint")
  expect message(tab)
    == "{settled_too("Red and Blue", "Red and Yellow")} Use the highlighted remark."
  tab.click("Show me")
  expect open_titles(tab) == ["Red with Blue", "Red with Yellow"]
  expect ways_in(tab, "#entry-0-2", which: ".picked") == ["9:04 fern, Red"]
  for label in ["Mark it", "Hint"] { tab.click(label) }
  expect tab.texts(css(".met")) == ["At 9:04, Red stood in the fern niche while Yellow edged past."]
  expect message(tab).starts_with("Your marks can settle the meeting between Red and Blue.")
  tab.click("Show me")
  expect ways_in(tab, entry, which: ".picked") == ["9:05 fern, Red"]
}

test "a list that has to wait for an earlier meeting has no way given away" {
  set_time_limit(60s)
  (title, pair) = each(("Blue with Red", "Blue and Red"), ("Yellow with Red", "Yellow and Red"))
  tab = open_game(address: "/?level=vertigo&number=3")
  entry = open_list(tab, title)
  tab.click("Hint")
  expect message(tab).starts_with(settled_too(pair, "Blue and Green"))
  tab.click("Show me")
  expect Set.of(open_titles(tab)) == Set.of([title, "Blue with Green"])
  expect ways_in(tab, ".entry", which: ".picked") == ["9:06 fern, Blue"]
  expect tab.count(css(".reason")) == 18 and tab.count(css("{entry} :is(.reason, .picked)")) == 0
}

test "of two open lists, the hint is about the one that was opened last" {
  tab = scramble_with_one_meeting()
  (first, last, pair) = each(
    ("Green with Blue", "Red with Yellow", "Red and Yellow"),
    ("Red with Yellow", "Green with Blue", "Green and Blue"),
  )

  for title in [first, last] { _ = open_list(tab, title) }
  tab.click("Hint")
  expect message(tab).starts_with("Your marks can settle the meeting between {pair}.")
}

test "a list that has been closed, or whose meeting is in the grid, is passed over" {
  tab = scramble_with_one_meeting()
  _ = open_list(tab, "Red with Yellow")
  entry = open_list(tab, "Green with Blue")
  tab.click(each(css("{entry} .opener"), "Mark 9:06 fern, Green aside for Blue"))
  tab.click("Hint")
  expect message(tab).starts_with(about_red_and_yellow)
}

test "after a reload no list is open, and the hint is the earliest" {
  tab = scramble_with_one_meeting()
  _ = open_list(tab, "Red with Yellow")
  tab.reload()
  await_puzzle(tab)
  tab.click("Hint")
  expect open_titles(tab) == [] and message(tab).starts_with(earliest_is_green_and_blue)
}

fn counted(pair: Str, ways: Int, instead: Str) -> Text {
  "For {pair}, taking one hiker at a time, {ways} ways still suit them both. "
    + "The earliest meeting that you can settle now is between {instead}."
}

test "a list that isn't settled has its ways counted, until strikes settle it" {
  tab = open_game(address: "/?level=stroll&number=2")
  entry = open_list(tab, "Blue with Yellow")
  tab.click("Hint")
  words = message(tab)
  expect words.starts_with(counted("Blue and Yellow", 2, "Blue and Red"))

  // This way never suited them, so it wasn't one of the two.
  tab.click("Strike 9:04 lantern, Yellow aside for Blue")
  tab.click("Hint")
  expect message(tab) == words and tab.count(css(".picked, .reason, .hinted")) == 0
  tab.click("Strike 9:06 lantern, Yellow aside for Blue")
  tab.click("Hint")
  expect message(tab).starts_with("Your marks can settle the meeting between Blue and Yellow.")
  tab.click("Show me")
  expect ways_in(tab, entry, which: ".picked") == ["9:05 lantern, Yellow"]
}

test "after a count, Show me and Mark it follow the earliest meeting, and give no way of the list away" {
  set_time_limit(60s)
  tab = open_game(address: "/?level=vertigo&number=3")
  entry = open_list(tab, "Yellow with Purple")
  tab.click("Hint")
  expect message(tab).starts_with(counted("Yellow and Purple", 9, "Blue and Green"))
  tab.click("Strike 9:05 lantern, Yellow aside for Purple")
  tab.click("Hint")
  words = message(tab)
  expect words.starts_with(counted("Yellow and Purple", 8, "Blue and Green"))
  tab.click(css("{entry} .opener"))
  expect message(tab) == words
  tab.click(css("{entry} .opener"))
  tab.click("Show me")
  expect open_titles(tab) == ["Yellow with Purple", "Blue with Green"]
  expect ways_in(tab, ".entry", which: ".picked") == ["9:06 fern, Blue"]
  expect tab.count(css(".reason")) == 18 and tab.count(css("{entry} .reason")) == 0
  tab.click("Mark it")
  expect tab.texts(css(".met")) == ["At 9:06, Blue stood in the fern niche while Green edged past."]
}

test "Hint says how far it looked, where the two hikers' routes together would settle their list" {
  tab = open_game(address: "/?level=stroll&number=205")
  _ = open_list(tab, "Red with Blue")
  tab.click("Hint")
  expect message(tab).starts_with(counted("Red and Blue", 2, "Red and Yellow"))
  expect not message(tab).contains("can't")
}

test "Hint says how far it looked, where the strikes in another list would settle this one" {
  tab = open_game(address: "/?level=scramble&number=3")
  entry = open_list(tab, "Red with Blue")
  for at, way in ways_in(tab, entry) {
    if way == "9:05 lantern, Red" { continue }
    tab.click(css("{entry} .way:nth-child({at + 1}) button", text: "Strike"))
  }

  expect tab.count(css(".struck")) == 6
  _ = open_list(tab, "Red with Yellow")
  tab.click("Hint")
  expect message(tab).starts_with(counted("Red and Yellow", 4, "Red and Blue"))
  expect not message(tab).contains("can't")
}

// Wrong marks.

test "a wrong mark is pointed out, and the right ones are kept" {
  tab = open_game()
  put(tab, "Red", [(1, 1), (4, 2)])
  tab.click("Hint")
  expect message(tab) == "Your marks can't settle a meeting, because one of them is wrong."
  tab.click("Show me")
  expect message(tab) == "Red wasn't on plank 2 at 9:04."
    and tab.count(css("#cell-4-2.hinted .meant .hat-red")) == 1
  tab.click("Rub it out")
  expect row_of(tab, "red") == "01.......7"
}

test "a hiker's later wrong hats are counted, and rubbed out with the first" {
  tab = open_game()
  put(tab, "Red", [(1, 0), (2, 1), (3, 2), (5, 3)])
  for label in ["Hint", "Show me"] { tab.click(label) }
  expect message(tab) == "Red wasn't at the west end at 9:01. 2 later marks are wrong too."
  tab.click("Rub it out")
  expect tab.count(css(".marked")) == 1 and tab.count(css("#cell-5-3 .marked .hat-red")) == 1
}

test "a strike on the true way is pointed out in its list, and rubbed out alone" {
  tab = open_game()
  entry = open_list(tab, "Red with Yellow")
  for minute in [4, 5] { tab.click("Strike 9:0{minute} fern, Red aside for Yellow") }
  tab.click(css("{entry} .opener"))
  tab.click("Hint")
  expect message(tab) == "Your marks can't settle a meeting, because one of them is wrong."
  expect tab.count(css(".way")) == 0
  tab.click("Show me")
  expect message(tab)
    == "The strike on “9:04 fern, Red aside” is wrong. That's how Red and Yellow met."
  expect ways_in(tab, entry, which: ".picked.struck") == ["9:04 fern, Red"]
  tab.click("Rub it out")
  expect ways_in(tab, entry, which: ".struck") == ["9:05 fern, Red"]
  expect tab.count(css(".picked, .marked")) == 0
}

test "a wrong strike is pointed out in place of a count" {
  tab = open_game(address: "/?level=stroll&number=2")
  entry = open_list(tab, "Blue with Red")
  tab.click("Strike 9:06 lantern, Blue aside for Red")
  _ = open_list(tab, "Blue with Yellow")
  tab.click("Hint")
  expect message(tab) == "Your marks can't settle a meeting, because one of them is wrong."
  tab.click("Show me")
  expect message(tab)
    == "The strike on “9:06 lantern, Blue aside” is wrong. That's how Blue and Red met."
  expect ways_in(tab, entry, which: ".picked.struck") == ["9:06 lantern, Blue"]

  // Blue with Red was open already, so Blue with Yellow is still the one that was opened last.
  for label in ["Rub it out", "Hint"] { tab.click(label) }
  expect message(tab).starts_with(counted("Blue and Yellow", 2, "Blue and Red"))
}

// When a hint stays, goes and comes back.

test "opening a list doesn't change the hint that's showing" {
  tab = scramble_with_one_meeting()
  tab.click("Hint")
  words = message(tab)
  expect words.starts_with(earliest_is_green_and_blue)
  _ = open_list(tab, "Red with Yellow")
  expect message(tab) == words
  tab.click("Show me")
  expect Set.of(open_titles(tab)) == Set.of(["Red with Yellow", "Green with Blue"])
  expect ways_in(tab, ".entry", which: ".picked") == ["9:06 fern, Green"]

  // Show me opened Green with Blue, which makes it the list that's being worked on.
  for label in ["Mark it", "Undo", "Hint"] { tab.click(label) }
  expect message(tab).starts_with("Your marks can settle the meeting between Green and Blue.")
}

test "closing a list doesn't change the hint that's showing" {
  tab = scramble_with_one_meeting()
  entry = open_list(tab, "Red with Yellow")
  tab.click("Hint")
  words = message(tab)
  tab.click(css("{entry} .opener"))
  expect message(tab) == words
  tab.click("Show me")
  expect ways_in(tab, entry, which: ".picked") == ["9:06 lantern, Red"]
  shown = message(tab)
  tab.click(css("{entry} .opener"))
  expect message(tab) == shown
  tab.click("Mark it")
  expect tab.count(css("{entry} .met")) == 1
}

test "a refused press hides a hint's words only until a hiker is chosen" {
  tab = open_game()
  _ = open_list(tab, "Red with Blue")
  tab.click("Hint")
  words = message(tab)
  put(tab, "Red", [(1, 6)])
  expect message(tab) == "Red can't be on plank 6 at 9:01: that's more than a step a minute."
  expect tab.is_visible("Show me")
  tab.click("Blue")
  expect message(tab) == words and words.starts_with(settled_too("Red and Blue", "Red and Yellow"))
}

test "Undo brings back a hint that has gone, while the player stays with its list" {
  tab = scramble_with_one_meeting()
  if each(false, true) { _ = open_list(tab, "Green with Blue") }
  for label in ["Hint", "Show me"] { tab.click(label) }
  words = message(tab)
  tab.click("Strike 9:06 fern, Green aside for Blue")
  expect tab.is_visible("Hint")
  tab.click("Undo")
  expect message(tab) == words and tab.is_visible("Mark it")
}

test "a hint that has gone stays gone, once the player has turned to another list" {
  tab = scramble_with_one_meeting()
  tab.click("Hint")
  entry = open_list(tab, "Red with Yellow")
  for verb in ["Strike", "Bring back"] { tab.click("{verb} 9:07 lantern, Red aside for Yellow") }
  tab.click("Hint")
  expect message(tab).starts_with(about_red_and_yellow)

  tab.click("Strike 9:07 lantern, Red aside for Yellow")
  tab.click(css("{entry} .opener"))
  for label in ["Undo", "Hint"] { tab.click(label) }
  expect message(tab).starts_with(earliest_is_green_and_blue)
}

test "Start over shows no hint until one is asked for, and that starts from its first press" {
  tab = open_game()
  opening = message(tab)
  for label in ["Hint", "Show me"] { tab.click(label) }
  if each(false, true) { solve(tab) } else { put(tab, "Red", [(3, 3)]) }
  for label in ["Start over", "Red"] { tab.click(label) }
  expect message(tab) == opening and tab.is_visible("Hint")
  expect tab.count(css(".cited, .reason, .picked, .hinted, .faint")) == 0
  tab.click("Hint")
  expect tab.is_visible("Show me") and tab.count(css(".party .cited")) == 1
  expect tab.count(css(".reason, .picked, .hinted")) == 0
}

test "Undo in place of Start over brings the hint back" {
  tab = open_game()
  for label in ["Hint", "Show me"] { tab.click(label) }
  words = message(tab)
  put(tab, "Red", [(3, 3)])
  tab.click("Undo")
  expect message(tab) == words and tab.is_visible("Mark it") and tab.count(css(".reason")) == 2
}
