import test_tabs { css }
import ../playing { open_game }
import ../screens { Screen, open_on, phone }

with test_tabs

test "a screen reader is told which remark is highlighted, until the hint is marked" {
  tab = open_game()
  told = css(".party .remark", showing: "Highlighted")
  expect tab.count(told) == 0
  for label in ["Hint", "Show me"] {
    tab.click(label)
    expect tab.texts(told) == ["Highlighted: I met the blue hat second."]
  }

  tab.click("Mark it")
  expect tab.count(told) == 0
}

test "wherever remarks are shown, a screen reader is told of just those that are highlighted" {
  set_time_limit(2m)
  tab = open_on(
    Screen { ..phone, is_touched: false },
    "/?level={each("stroll", "scramble")}&number=3",
  )
  var places = Set<Text>()

  // Each press of Hint is looked at with each hiker in the dock.
  for key in "h1234".repeat(6).chars {
    tab.press("{key}")
    for place in [".party", ".dock", ".pair-quotes"] {
      told = tab.texts(css("{place} .remark", showing: "Highlighted"))
      expect told == tab.texts(css("{place} .cited q")).map(words => "Highlighted: {words}")
      if not told.is_empty() { places.add(place) }
    }
  }

  expect places.size == 3
}
