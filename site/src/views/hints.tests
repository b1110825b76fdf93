// Which meeting Hint talks about once lists are open, and when a hint comes back.
import test_tabs { BrowserTab, css }
import ../playing { await_puzzle, message, open_game, open_list, put, solve, ways_in }

with test_tabs

// From here, Green with Blue and Red with Yellow are both settled at 9:06. With no list open, the
// hint is about Green and Blue.
fn scramble_with_one_meeting() -> BrowserTab {
  tab = open_game(address: "/?level=scramble&number=3")
  _ = open_list(tab, "Red with Blue")
  tab.click("Mark 9:05 lantern, Red aside for Blue")
  tab
}

fn open_titles(tab: BrowserTab) -> List<Text> { tab.texts(css("[aria-expanded=true] .title")) }

const about_red_and_yellow = "Your marks can settle the meeting between Red and Yellow."

const earliest_is_green_and_blue =
  "The earliest meeting that you can settle now is between Green and Blue."

test "the open list wins a tie, and gets the same three presses as any other" {
  tab = scramble_with_one_meeting()
  entry = open_list(tab, "Red with Yellow")
  tab.click("Hint")
  expect message(tab) == "{about_red_and_yellow} Use the highlighted remarks."
  expect tab.texts(css(".party .cited q"))
    == ["I was across before the green hat.", "I waited twice in the lantern niche."]
  expect tab.count(css(".picked, .reason")) == 0
  tab.click("Show me")
  expect open_titles(tab) == ["Red with Yellow"]
  expect ways_in(tab, entry, which: ".picked") == ["9:06 lantern, Red"]
  expect tab.count(css(".way")) == 3 and tab.count(css(".way:not(.picked) .reason")) == 2
  tab.click("Mark it")
  expect tab.texts(css(entry))
    == ["At 9:06, Red stood in the lantern niche while Yellow edged past."]
  tab.click("Hint")
  expect message(tab).starts_with(earliest_is_green_and_blue) and not message(tab).contains("ways")
}

fn settled_too(pair: Str, instead: Str) -> Text {
  "{pair} can be settled too, but another meeting comes first. "
    + "The earliest meeting that you can settle now is between {instead}."
}

test "an earlier meeting comes before the open list, whose turn is next" {
  tab = open_game()
  entry = open_list(tab, "Red with Blue")
  tab.click("Hint")
  expect message(tab)
    == "{settled_too("Red and Blue", "Red and Yellow")} Use the highlighted remark."
  tab.click("Show me")
  expect open_titles(tab) == ["Red with Blue", "Red with Yellow"]
  expect ways_in(tab, "#entry-0-2", which: ".picked") == ["9:04 fern, Red"]
  for label in ["Mark it", "Hint"] { tab.click(label) }
  expect tab.texts(css(".met")) == ["At 9:04, Red stood in the fern niche while Yellow edged past."]
  expect message(tab).starts_with("Your marks can settle the meeting between Red and Blue.")
  tab.click("Show me")
  expect ways_in(tab, entry, which: ".picked") == ["9:05 fern, Red"]
}

test "a list that has to wait for an earlier meeting has no way given away" {
  set_time_limit(60s)
  (title, pair) = each(("Blue with Red", "Blue and Red"), ("Yellow with Red", "Yellow and Red"))
  tab = open_game(address: "/?level=vertigo&number=3")
  entry = open_list(tab, title)
  tab.click("Hint")
  expect message(tab).starts_with(settled_too(pair, "Blue and Green"))
  tab.click("Show me")
  expect Set.of(open_titles(tab)) == Set.of([title, "Blue with Green"])
  expect ways_in(tab, ".entry", which: ".picked") == ["9:06 fern, Blue"]
  expect tab.count(css(".reason")) == 18 and tab.count(css("{entry} :is(.reason, .picked)")) == 0
}

test "of two open lists, the hint is about the one that was opened last" {
  tab = scramble_with_one_meeting()
  (first, last, pair) = each(
    ("Green with Blue", "Red with Yellow", "Red and Yellow"),
    ("Red with Yellow", "Green with Blue", "Green and Blue"),
  )

  for title in [first, last] { _ = open_list(tab, title) }
  tab.click("Hint")
  expect message(tab).starts_with("Your marks can settle the meeting between {pair}.")
}

test "a list that has been closed, or whose meeting is in the grid, is passed over" {
  tab = scramble_with_one_meeting()
  _ = open_list(tab, "Red with Yellow")
  entry = open_list(tab, "Green with Blue")
  tab.click(each(css("{entry} .opener"), "Mark 9:06 fern, Green aside for Blue"))
  tab.click("Hint")
  expect message(tab).starts_with(about_red_and_yellow)
}

test "opening a list doesn't change the hint that's showing" {
  tab = scramble_with_one_meeting()
  tab.click("Hint")
  words = message(tab)
  expect words.starts_with(earliest_is_green_and_blue)
  _ = open_list(tab, "Red with Yellow")
  expect message(tab) == words
  tab.click("Show me")
  expect Set.of(open_titles(tab)) == Set.of(["Red with Yellow", "Green with Blue"])
  expect ways_in(tab, ".entry", which: ".picked") == ["9:06 fern, Green"]

  // Show me opened Green with Blue, which makes it the list that's being worked on.
  for label in ["Mark it", "Undo", "Hint"] { tab.click(label) }
  expect message(tab).starts_with("Your marks can settle the meeting between Green and Blue.")
}

test "closing a list doesn't change the hint that's showing" {
  tab = scramble_with_one_meeting()
  entry = open_list(tab, "Red with Yellow")
  tab.click("Hint")
  words = message(tab)
  tab.click(css("{entry} .opener"))
  expect message(tab) == words
  tab.click("Show me")
  expect ways_in(tab, entry, which: ".picked") == ["9:06 lantern, Red"]
  shown = message(tab)
  tab.click(css("{entry} .opener"))
  expect message(tab) == shown
  tab.click("Mark it")
  expect tab.count(css("{entry} .met")) == 1
}

test "a refused press hides a hint's words only until a hiker is chosen" {
  tab = open_game()
  _ = open_list(tab, "Red with Blue")
  tab.click("Hint")
  words = message(tab)
  put(tab, "Red", [(1, 6)])
  expect message(tab) == "Red can't be on plank 6 at 9:01: that's more than a step a minute."
  expect tab.is_visible("Show me")
  tab.click("Blue")
  expect message(tab) == words and words.starts_with(settled_too("Red and Blue", "Red and Yellow"))
}

test "after a reload no list is open, and the hint is the earliest" {
  tab = scramble_with_one_meeting()
  _ = open_list(tab, "Red with Yellow")
  tab.reload()
  await_puzzle(tab)
  tab.click("Hint")
  expect open_titles(tab) == [] and message(tab).starts_with(earliest_is_green_and_blue)
}

fn counted(pair: Str, ways: Int, instead: Str) -> Text {
  "For {pair}, taking one hiker at a time, {ways} ways still suit them both. "
    + "The earliest meeting that you can settle now is between {instead}."
}

test "a list that isn't settled has its ways counted, until strikes settle it" {
  tab = open_game(address: "/?level=stroll&number=2")
  entry = open_list(tab, "Blue with Yellow")
  tab.click("Hint")
  words = message(tab)
  expect words.starts_with(counted("Blue and Yellow", 2, "Blue and Red"))

  // This way never suited them, so it wasn't one of the two.
  tab.click("Strike 9:04 lantern, Yellow aside for Blue")
  tab.click("Hint")
  expect message(tab) == words and tab.count(css(".picked, .reason, .hinted")) == 0
  tab.click("Strike 9:06 lantern, Yellow aside for Blue")
  tab.click("Hint")
  expect message(tab).starts_with("Your marks can settle the meeting between Blue and Yellow.")
  tab.click("Show me")
  expect ways_in(tab, entry, which: ".picked") == ["9:05 lantern, Yellow"]
}

test "after a count, Show me and Mark it follow the earliest meeting, and give no way of the list away" {
  set_time_limit(60s)
  tab = open_game(address: "/?level=vertigo&number=3")
  entry = open_list(tab, "Yellow with Purple")
  tab.click("Hint")
  expect message(tab).starts_with(counted("Yellow and Purple", 9, "Blue and Green"))
  tab.click("Strike 9:05 lantern, Yellow aside for Purple")
  tab.click("Hint")
  words = message(tab)
  expect words.starts_with(counted("Yellow and Purple", 8, "Blue and Green"))
  tab.click(css("{entry} .opener"))
  expect message(tab) == words
  tab.click(css("{entry} .opener"))
  tab.click("Show me")
  expect open_titles(tab) == ["Yellow with Purple", "Blue with Green"]
  expect ways_in(tab, ".entry", which: ".picked") == ["9:06 fern, Blue"]
  expect tab.count(css(".reason")) == 18 and tab.count(css("{entry} .reason")) == 0
  tab.click("Mark it")
  expect tab.texts(css(".met")) == ["At 9:06, Blue stood in the fern niche while Green edged past."]
}

test "Hint says how far it looked, where the two hikers' routes together would settle their list" {
  tab = open_game(address: "/?level=stroll&number=205")
  _ = open_list(tab, "Red with Blue")
  tab.click("Hint")
  expect message(tab).starts_with(counted("Red and Blue", 2, "Red and Yellow"))
  expect not message(tab).contains("can't")
}

test "Hint says how far it looked, where the strikes in another list would settle this one" {
  tab = open_game(address: "/?level=scramble&number=3")
  entry = open_list(tab, "Red with Blue")
  for at, way in ways_in(tab, entry) {
    if way == "9:05 lantern, Red" { continue }
    tab.click(css("{entry} .way:nth-child({at + 1}) button", text: "Strike"))
  }

  expect tab.count(css(".struck")) == 6
  _ = open_list(tab, "Red with Yellow")
  tab.click("Hint")
  expect message(tab).starts_with(counted("Red and Yellow", 4, "Red and Blue"))
  expect not message(tab).contains("can't")
}

test "a wrong strike is pointed out in place of a count" {
  tab = open_game(address: "/?level=stroll&number=2")
  entry = open_list(tab, "Blue with Red")
  tab.click("Strike 9:06 lantern, Blue aside for Red")
  _ = open_list(tab, "Blue with Yellow")
  tab.click("Hint")
  expect message(tab) == "Your marks can't settle a meeting, because one of them is wrong."
  tab.click("Show me")
  expect message(tab)
    == "The strike on “9:06 lantern, Blue aside” is wrong. That's how Blue and Red met."
  expect ways_in(tab, entry, which: ".picked.struck") == ["9:06 lantern, Blue"]

  // Blue with Red was open already, so Blue with Yellow is still the one that was opened last.
  for label in ["Rub it out", "Hint"] { tab.click(label) }
  expect message(tab).starts_with(counted("Blue and Yellow", 2, "Blue and Red"))
}

test "Undo brings back a hint that has gone, while the player stays with its list" {
  tab = scramble_with_one_meeting()
  if each(false, true) { _ = open_list(tab, "Green with Blue") }
  for label in ["Hint", "Show me"] { tab.click(label) }
  words = message(tab)
  tab.click("Strike 9:06 fern, Green aside for Blue")
  expect tab.is_visible("Hint")
  tab.click("Undo")
  expect message(tab) == words and tab.is_visible("Mark it")
}

test "a hint that has gone stays gone, once the player has turned to another list" {
  tab = scramble_with_one_meeting()
  tab.click("Hint")
  entry = open_list(tab, "Red with Yellow")
  for verb in ["Strike", "Bring back"] { tab.click("{verb} 9:07 lantern, Red aside for Yellow") }
  tab.click("Hint")
  expect message(tab).starts_with(about_red_and_yellow)

  tab.click("Strike 9:07 lantern, Red aside for Yellow")
  tab.click(css("{entry} .opener"))
  for label in ["Undo", "Hint"] { tab.click(label) }
  expect message(tab).starts_with(earliest_is_green_and_blue)
}

test "Start over shows no hint until one is asked for, and that starts from its first press" {
  tab = open_game()
  opening = message(tab)
  for label in ["Hint", "Show me"] { tab.click(label) }
  if each(false, true) { solve(tab) } else { put(tab, "Red", [(3, 3)]) }
  for label in ["Start over", "Red"] { tab.click(label) }
  expect message(tab) == opening and tab.is_visible("Hint")
  expect tab.count(css(".cited, .reason, .picked, .hinted, .faint")) == 0
  tab.click("Hint")
  expect tab.is_visible("Show me") and tab.count(css(".party .cited")) == 1
  expect tab.count(css(".reason, .picked, .hinted")) == 0
}

test "Undo in place of Start over brings the hint back" {
  tab = open_game()
  for label in ["Hint", "Show me"] { tab.click(label) }
  words = message(tab)
  put(tab, "Red", [(3, 3)])
  tab.click("Undo")
  expect message(tab) == words and tab.is_visible("Mark it") and tab.count(css(".reason")) == 2
}
