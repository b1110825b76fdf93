import test_tabs { css }
import ../playing { open_game }

with test_tabs

test "a screen reader is told which remark is highlighted, until the hint is marked" {
  tab = open_game()
  told = css(".party .remark", showing: "Highlighted")
  expect tab.count(told) == 0
  for label in ["Hint", "Show me"] {
    tab.click(label)
    expect tab.texts(told) == ["Highlighted: I met the blue hat second."]
  }

  tab.click("Mark it")
  expect tab.count(told) == 0
}
