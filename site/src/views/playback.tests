// Playing a finished crossing back.
import test_tabs { css, wait }
import ../plain { walks_of }
import ../playing { open_game, row_of, save_answer, solve, square }
import ../puzzle { Puzzle }
import ../wording { clock }

with test_tabs

test "the finished grid plays back, and ends with everyone across" {
  tab = open_game()
  tab.set_frame_rate(10)
  solve(tab)
  wait(5s)
  expect tab.texts(css(".clock text")) == ["9:04"] and tab.texts(css(".now .time")) == ["9:04"]
  expect tab.texts(css(".story"))
    == ["At 9:04, Red stood in the fern niche while Yellow edged past."]
  expect tab.texts(css(".bubble")) == ["Careful!"] and tab.count(css(".hat-red.mood-hiding")) == 1
  wait(9s)
  expect tab.texts(css(".clock text")) == ["9:09"] and tab.count(css(".mood-resting")) == 3
  expect tab.attribute(css(".figure.hat-red"), "transform") == "translate(754 140) scale(1 1)"
  tab.click("Watch again")
  wait(1s)
  tab.click("Stop")
  wait(5s)
  expect tab.texts(css(".clock text")) == ["9:01"]
}

test "the clock and the caption wait for Yellow to get past before they turn to Blue" {
  tab = open_game()
  tab.set_frame_rate(10)
  solve(tab)

  // A minute takes 1.4 seconds, so these are 9:04 and a quarter, and 9:04 and three quarters.
  for (pause, now, passer) in [(6s, "9:04", "Yellow"), (700ms, "9:05", "Blue")] {
    wait(pause)
    expect tab.texts(css(".clock text")) == [now] and tab.texts(css(".now .time")) == [now]
    expect tab.texts(css(".story"))
      == ["At {now}, Red stood in the fern niche while {passer} edged past."]
  }
}

test "a caption tells of a quiet minute, a hiker who huddles, and one who's overtaken" {
  (number, minute, caption) = each(
    (1, 3, "At 9:03, the planks creaked."),
    (1, 6, "At 9:06, Blue huddled in the fern niche."),
    (12, 3, "At 9:03, Blue made room in the lantern niche."),
  )

  tab = open_game(address: "/?level=stroll&number={number}")
  save_answer(tab, "marks/stroll/{number}", Puzzle(:stroll, number).answer)
  tab.hover(square(minute, 0))
  expect tab.texts(css(".story")) == [caption]
}

test "five hikers play back, each over their own column at each minute" {
  set_time_limit(60s)
  answer = Puzzle(:vertigo, 1).answer
  tab = open_game(address: "/?level=vertigo&number=1")
  save_answer(tab, "marks/vertigo/1", answer)
  tab.set_frame_rate(20)
  tab.click("Watch again")
  for minute in 1..=answer.trail.last_minute {
    // A minute takes 1.4 seconds, and everyone has come to rest a little before it ends.
    wait(if minute == 1 { 1320ms } else { 1400ms })
    expect tab.texts(css(".clock text")) == [clock(minute)]
    for hiker, walk in walks_of(answer) {
      place = walk[minute]
      if place == 0 or place == 9 { continue }

      // The ten columns are 73.6 wide and start at 64, and a niche is 52 above the planks.
      x = (64.0 + 73.6 * (F64(place) + 0.5)).round()
      y = if [2, 5, 6].has(place) and walk[minute - 1] == place { 88 } else { 140 }
      figure = css(".figure.hat-{answer.trail.hikers[hiker].color.name}")
      expect (tab.attribute(figure, "transform") else "").starts_with("translate({x} {y})")
    }
  }
}

test "a solved grid can't be marked, and Undo stops the playback" {
  tab = open_game()
  tab.set_frame_rate(10)
  solve(tab)
  tab.click(square(2, 6))
  expect row_of(tab, "yellow") == "7654321000" and tab.is_visible("Stop")
  tab.click("Undo")
  wait(5s)
  expect not tab.is_visible("Stop") and tab.texts(css(".clock text")) == ["9:02"]
}
