// The hikers' remarks, and how they're judged and highlighted wherever they're shown.
import test_tabs { css }
import ../playing { message, open_game, open_list, put }
import ../screens { Screen, open_on, phone }

with test_tabs

test "a remark that the marks rule out is crossed" {
  tab = open_game()
  put(tab, "Yellow", [(1, 6), (2, 6)])
  expect tab.texts(css(".hat-yellow .verdict-no q")) == ["Once I'd set off, I never waited."]
  expect message(tab)
    == "Yellow said “Once I'd set off, I never waited.” These marks rule that out."
}

test "an open list has just its two hikers' remarks, judged and highlighted like the others" {
  tab = open_game()
  expect tab.count(css(".entry q")) == 0
  entry = open_list(tab, "Red with Yellow")
  expect tab.texts(css("{entry} dt")) == ["Red", "Yellow"]
  expect tab.texts(css("{entry} dd:nth-of-type(1) q"))
    == ["I met the blue hat second.", "I waited twice."]
  expect tab.texts(css("{entry} dd:nth-of-type(2) q")) == tab.texts(css(".hiker.hat-yellow q"))
  tab.click("Hint")
  expect tab.texts(css("{entry} .cited q")) == ["I met the blue hat second."]
  put(tab, "Yellow", [(1, 6), (2, 6)])
  crossed = tab.texts(css("{entry} .verdict-no q"))
  expect crossed == ["I met the blue hat second.", "Once I'd set off, I never waited."]
  expect crossed == tab.texts(css(".party .verdict-no q"))
}

test "a screen reader is told which remark is highlighted, until the hint is marked" {
  tab = open_game()
  told = css(".party .remark", showing: "Highlighted")
  expect tab.count(told) == 0
  for label in ["Hint", "Show me"] {
    tab.click(label)
    expect tab.texts(told) == ["Highlighted: I met the blue hat second."]
  }

  tab.click("Mark it")
  expect tab.count(told) == 0
}

test "wherever remarks are shown, a screen reader is told of just those that are highlighted" {
  set_time_limit(2m)
  tab = open_on(
    Screen { ..phone, is_touched: false },
    "/?level={each("stroll", "scramble")}&number=3",
  )
  var places = Set<Text>()

  // Each press of Hint is looked at with each hiker in the dock.
  for key in "h1234".repeat(6).chars {
    tab.press("{key}")
    for place in [".party", ".dock", ".pair-quotes"] {
      told = tab.texts(css("{place} .remark", showing: "Highlighted"))
      expect told == tab.texts(css("{place} .cited q")).map(words => "Highlighted: {words}")
      if not told.is_empty() { places.add(place) }
    }
  }

  expect places.size == 3
}
