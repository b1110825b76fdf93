import test_tabs { css, open_tab, wait }
import ../advice { advise }
import ../hint_wording { nudge, reasoning }
import ../marks { Hat, Marks }
import ../plain { walks_of }
import ../playing {
  await_puzzle, faint_cells, message, open_game, put, row_of, save_answer, solve, square,
}
import ../puzzle { Puzzle }
import ../screens { Screen, box_of, open_on, phone }
import ../wording { clock, say }

with test_tabs

test "a hint nudges, then explains, and only then marks the meeting" {
  tab = open_game()
  tab.click("Hint")
  expect message(tab)
    == "The earliest meeting that you can settle now is between Red and Yellow. Use the highlighted remark."
  expect tab.texts(css(".cited q")) == ["I met the blue hat second."]
  expect tab.count(css(".hinted")) == 0
  tab.click("Show me")
  expect message(tab).ends_with("At 9:04, Red stood in the fern niche while Yellow edged past.")
  expect tab.count(css(".hinted")) == 3 and tab.count(css("#cell-4-3.hinted")) == 1
  expect faint_cells(tab, "red") == [(3, 3), (4, 3)]
    and faint_cells(tab, "yellow") == [(3, 4), (4, 3)]
  expect row_of(tab, "red") == "0........7"
  tab.click("Mark it")
  expect row_of(tab, "red") == "01233....7" and row_of(tab, "yellow") == "76543....0"
  expect tab.count(css(".cited, .hinted, .faint")) == 0
  tab.click("Undo")
  expect row_of(tab, "red") == "0........7" and tab.is_visible("Hint")
}

test "a hint goes when the marks change, and the next one builds on them" {
  tab = open_game()
  tab.click("Hint")
  put(tab, "Red", [(3, 3), (4, 3)])
  put(tab, "Yellow", [(4, 3)])
  expect tab.count(css(".cited")) == 0
  tab.click("Hint")
  expect message(tab)
    .starts_with("The earliest meeting that you can settle now is between Red and Blue.")
}

test "a wrong mark is pointed out, and the right ones are kept" {
  tab = open_game()
  put(tab, "Red", [(1, 1), (4, 2)])
  tab.click("Hint")
  expect message(tab) == "Your marks can't settle a meeting, because one of them is wrong."
  tab.click("Show me")
  expect message(tab) == "Red wasn't on plank 2 at 9:04."
    and tab.count(css("#cell-4-2.hinted .meant .hat-red")) == 1
  tab.click("Rub it out")
  expect row_of(tab, "red") == "01.......7"
}

test "a hiker's later wrong hats are counted, and rubbed out with the first" {
  tab = open_game()
  put(tab, "Red", [(1, 0), (2, 1), (3, 2), (5, 3)])
  for label in ["Hint", "Show me"] { tab.click(label) }
  expect message(tab) == "Red wasn't at the west end at 9:01. 2 later marks are wrong too."
  tab.click("Rub it out")
  expect tab.count(css(".marked")) == 1 and tab.count(css("#cell-5-3 .marked .hat-red")) == 1
}

test "once every meeting is in, a hint fills a gap before one" {
  tab = open_game(address: "/?level=stroll&number=2")
  for _ in 0..3 {
    for label in ["Hint", "Show me", "Mark it"] { tab.click(label) }
  }

  tab.click("Hint")
  expect message(tab)
    == "Every meeting is in. See how Yellow got to the one at 9:05. Use the highlighted remarks."
  tab.click("Show me")
  expect message(tab)
    == "Yellow can only have been at the lantern niche at 9:03. From anywhere else, no route fits."
}

test "hints alone finish the puzzle" {
  tab = open_game()
  for _ in 0..30 {
    if tab.count(css("button.hint")) == 1 { tab.click(css("button.hint")) }
  }

  expect row_of(tab, "blue") == "7765433210" and tab.count(css(".grid.solved")) == 1
}

test "with four hikers, the page says, highlights and marks just what's advised" {
  set_time_limit(60s)
  puzzle = Puzzle(:scramble, 1)
  trail = puzzle.answer.trail
  tab = open_game(address: "/?level=scramble&number=1")
  put(tab, "Red", [(11, 1)])
  var marks = Marks.of(trail, [Hat { hiker: 3, minute: 11, place: 1 }])
  while advise(puzzle, marks) is some(:hint(hint)) {
    tab.click("Hint")
    expect message(tab) == nudge(trail, :hint(hint))
    expect tab.texts(css(".party .cited q")) == hint.remarks.map(remark => say(trail, remark))
    tab.click("Show me")
    expect message(tab) == reasoning(trail, :hint(hint))
    expect tab.count(css(".hinted")) == Set.of(hint.hats.map(it => (it.minute, it.place))).size
    for hat in hint.hats {
      color = trail.hikers[hat.hiker].color.name
      cell = "#cell-{hat.minute}-{hat.place}.hinted"
      expect tab.count(css("{cell} .faint .hat-{color}, {cell} .meant .hat-{color}")) == 1
      marks.add(hat)
    }

    tab.click("Mark it")
    expect tab.count(css(".token.marked")) == marks.hats.size
    for hat in marks.hats {
      color = trail.hikers[hat.hiker].color.name
      expect tab.count(css("#cell-{hat.minute}-{hat.place} .marked .hat-{color}")) == 1
    }
  }

  expect tab.count(css(".grid.solved")) == 1 and tab.count(css("#cell-11-1 .marked")) == 1
}

test "the finished grid plays back, and ends with everyone across" {
  tab = open_game()
  tab.set_frame_rate(10)
  solve(tab)
  wait(5s)
  expect tab.texts(css(".clock text")) == ["9:04"] and tab.texts(css(".now .time")) == ["9:04"]
  expect tab.texts(css(".story"))
    == ["At 9:04, Red stood in the fern niche while Yellow edged past."]
  expect tab.texts(css(".bubble")) == ["Careful!"] and tab.count(css(".hat-red.mood-hiding")) == 1
  wait(9s)
  expect tab.texts(css(".clock text")) == ["9:09"] and tab.count(css(".mood-resting")) == 3
  expect tab.attribute(css(".figure.hat-red"), "transform") == "translate(754 140) scale(1 1)"
  tab.click("Watch again")
  wait(1s)
  tab.click("Stop")
  wait(5s)
  expect tab.texts(css(".clock text")) == ["9:01"]
}

test "the clock and the caption wait for Yellow to get past before they turn to Blue" {
  tab = open_game()
  tab.set_frame_rate(10)
  solve(tab)

  // A minute takes 1.4 seconds, so these are 9:04 and a quarter, and 9:04 and three quarters.
  for (pause, now, passer) in [(6s, "9:04", "Yellow"), (700ms, "9:05", "Blue")] {
    wait(pause)
    expect tab.texts(css(".clock text")) == [now] and tab.texts(css(".now .time")) == [now]
    expect tab.texts(css(".story"))
      == ["At {now}, Red stood in the fern niche while {passer} edged past."]
  }
}

test "a caption tells of a quiet minute, a hiker who huddles, and one who's overtaken" {
  (number, minute, caption) = each(
    (1, 3, "At 9:03, the planks creaked."),
    (1, 6, "At 9:06, Blue huddled in the fern niche."),
    (12, 3, "At 9:03, Blue made room in the lantern niche."),
  )

  tab = open_game(address: "/?level=stroll&number={number}")
  save_answer(tab, "marks/stroll/{number}", Puzzle(:stroll, number).answer)
  tab.hover(square(minute, 0))
  expect tab.texts(css(".story")) == [caption]
}

test "five hikers play back, each over their own column at each minute" {
  set_time_limit(60s)
  answer = Puzzle(:vertigo, 1).answer
  tab = open_game(address: "/?level=vertigo&number=1")
  save_answer(tab, "marks/vertigo/1", answer)
  tab.set_frame_rate(20)
  tab.click("Watch again")
  for minute in 1..=answer.trail.last_minute {
    // A minute takes 1.4 seconds, and everyone has come to rest a little before it ends.
    wait(if minute == 1 { 1320ms } else { 1400ms })
    expect tab.texts(css(".clock text")) == [clock(minute)]
    for hiker, walk in walks_of(answer) {
      place = walk[minute]
      if place == 0 or place == 9 { continue }

      // The ten columns are 73.6 wide and start at 64, and a niche is 52 above the planks.
      x = (64.0 + 73.6 * (F64(place) + 0.5)).round()
      y = if [2, 5, 6].has(place) and walk[minute - 1] == place { 88 } else { 140 }
      figure = css(".figure.hat-{answer.trail.hikers[hiker].color.name}")
      expect (tab.attribute(figure, "transform") else "").starts_with("translate({x} {y})")
    }
  }
}

test "a passer leaves most of the hiker in the niche in sight" {
  set_time_limit(60s)
  tab = open_game()
  put(tab, "Red", [(3, 3), (4, 3)])
  put(tab, "Yellow", [(4, 3)])
  (aside, passer) = (box_of(tab, ".mood-hiding"), box_of(tab, ".mood-walking"))
  expect passer.overlaps(aside) and passer.y > aside.y + aside.height * 2.0 / 3.0
}

test "a solved grid can't be marked, and Undo stops the playback" {
  tab = open_game()
  tab.set_frame_rate(10)
  solve(tab)
  tab.click(square(2, 6))
  expect row_of(tab, "yellow") == "7654321000" and tab.is_visible("Stop")
  tab.click("Undo")
  wait(5s)
  expect not tab.is_visible("Stop") and tab.texts(css(".clock text")) == ["9:02"]
}

test "the shortcuts work before anything has the focus" {
  tab = open_game()
  tab.press("3")
  expect tab.texts(css(".hiker.chosen strong")) == ["Yellow"]
  tab.press("4")
  expect tab.texts(css(".hiker.chosen strong")) == ["Yellow"]
  for _ in 0..3 { tab.press("h") }
  expect row_of(tab, "red") == "01233....7"
  tab.press("ctrl+z")
  expect row_of(tab, "red") == "0........7"
  tab.press("ctrl+shift+z")
  expect row_of(tab, "red") == "01233....7"
}

test "holding H down gives the nudge, and nothing more" {
  tab = open_game()
  tab.key_down("h")
  for _ in 0..25 { tab.key_repeat("h") }
  tab.key_up("h")
  expect row_of(tab, "red") == "0........7" and tab.is_visible("Show me")
}

test "a held key that hints or marks does just what one press does" {
  set_time_limit(60s)
  (target, key) = each(
    ("#grid", "h"),
    ("button.hint", "enter"),
    ("button.hint", "space"),
    ("#grid", "enter"),
    ("#grid", "space"),
  )

  (pressed, held) = (open_game(), open_tab("/", browser: "other"))
  await_puzzle(held)
  for tab in [pressed, held] {
    for arrow in ["down", "down", "right"] { tab.press_in(css("#grid"), arrow) }
    tab.focus(css(target))
  }

  pressed.press(key)
  held.key_down(key)
  for _ in 0..each(1, 2) { held.key_repeat(key) }
  held.key_up(key)
  expect held.screen() == pressed.screen()
  for tab in [pressed, held] { tab.press("ctrl+z") }
  expect held.screen() == pressed.screen()
}

test "a held arrow or Undo goes on repeating" {
  tab = open_game()
  put(tab, "Red", [(1, 1), (2, 2), (3, 3)])
  tab.key_down("down")
  tab.key_repeat("down")
  tab.key_up("down")
  expect tab.attribute(css("#grid"), "aria-activedescendant") == "cell-5-3"
  tab.key_down("ctrl")
  tab.key_down("z")
  tab.key_repeat("z")
  expect row_of(tab, "red") == "01.......7"
}

test "the guide opens and closes, and keeps the shortcuts from the grid behind it" {
  tab = open_game()
  tab.click("How to play")
  expect tab.has_text(css("dialog"), "Nobody ever steps backward.")
  expect tab.has_text(css("dialog"), "Strike out those that can't be right")
  expect tab.has_text(css("dialog"), "always uses the earliest meeting that your marks can settle")
  expect tab.has_text(css("dialog"), "gets the hint if your marks settle it and nothing earlier")
  expect tab.has_text(css("dialog"), "Hint takes one hiker at a time")
  expect tab.has_text(css("dialog"), "a strike counts only in its own list")
  tab.press("2")
  tab.click("Back to the walkway")
  expect tab.count(css("dialog")) == 0 and tab.texts(css(".hiker.chosen strong")) == ["Red"]
}

test "? opens the guide and Escape closes it, and the shortcuts then work with no click" {
  tab = open_game()
  tab.press("?")
  expect tab.texts(css("dialog h2")) == ["How to play"]
  tab.press("escape")
  expect tab.count(css("dialog")) == 0
  tab.press("h")
  expect message(tab).starts_with("The earliest meeting") and tab.is_visible("Show me")
}

test "the shortcuts work straight after going to another puzzle" {
  tab = open_game()
  tab.click("Next number")
  await_puzzle(tab)
  tab.press("h")
  expect tab.is_visible("Show me")
}

test "on a phone, the chosen hiker's remarks stay in sight and nothing spills sideways" {
  tab = open_game()
  expect not tab.is_visible(css(".dock"))
  tab.resize(phone.width, phone.height)
  expect tab.is_visible(css(".dock"))
  tab.click("Choose Blue")
  expect tab.texts(css(".dock q"))
    == ["I waited once in the fern niche.", "I met the red hat at the fern niche."]
  tab.click(square(2, 5))
  expect row_of(tab, "blue") == "765......0"
  expect not tab.overflows_horizontally(css("html"))
}

test "the bigger buttons of a touch screen fit a phone that's 360 wide" {
  expect not open_on(phone, "/").overflows_horizontally(css("html"))
}

test "nothing spills off any phone, at any stage of a puzzle" {
  set_time_limit(2m)
  tab = open_on(Screen { ..phone, width: each(320, 360, 390) }, "/?level=vertigo&number=999999")
  page = css("html")
  expect not tab.overflows_horizontally(page)
  for label in ["Hint", "Show me", "Mark it"] {
    tab.tap(label)
    expect not tab.overflows_horizontally(page)
  }

  save_answer(tab, "marks/vertigo/999999", Puzzle(:vertigo, 999_999).answer)
  expect tab.is_visible("Next puzzle") and not tab.overflows_horizontally(page)
  tab.tap("How to play")
  expect not tab.overflows_horizontally(css("dialog"))
}
