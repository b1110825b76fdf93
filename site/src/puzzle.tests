import ./plain { all_answers }

test "a plain search finds the puzzle's answer and no other" {
  set_time_limit(40s)
  (level, count) = each((Level.stroll, 40), (Level.scramble, 8), (Level.vertigo, 2))
  for number in 1..=count {
    puzzle = Puzzle(level, number)
    expect all_answers(puzzle.answer.trail, puzzle.remarks) == [puzzle.answer]
  }
}

test "a puzzle has its level's size, and everyone has their say" {
  level = each(Level.all)
  puzzle = Puzzle(level, each(1..=5))
  trail = puzzle.answer.trail
  expect trail.hikers.size == level.hikers and trail.niches.size == level.niches
  expect Set.of(trail.hikers.map(hiker => hiker.hat)).size == level.hikers
  for hiker in trail.everyone() {
    expect not trail.oncoming(hiker).is_empty()
    expect puzzle.remarks.count(remark => remark.speaker == hiker) >= level.chatter
  }
}

test "a number always gives the same puzzle, and the next gives another" {
  expect Puzzle(:scramble, 7) == Puzzle(:scramble, 7)
  expect Puzzle(:scramble, 7) != Puzzle(:scramble, 8)
}
