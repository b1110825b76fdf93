fn stroll(number: Number) -> PuzzleId { PuzzleId { level: :stroll, number } }

test "the next puzzle skips those that are solved, in that level alone" {
  progress = Progress { solved: [stroll(2), stroll(1), PuzzleId { level: :vertigo, number: 3 }] }
  expect progress.first_unsolved(stroll(1)) == stroll(3)
  expect progress.first_unsolved(stroll(5)) == stroll(5)
}

test "the numbers stop at both ends" {
  expect stroll(1).plus(-1) is none and stroll(last_number).plus(1) is none
  progress = Progress { solved: [stroll(last_number)] }
  expect progress.first_unsolved(stroll(last_number)) == stroll(last_number)
}
