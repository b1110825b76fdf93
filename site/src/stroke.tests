import ./samples { hat, red, sample_trail }

fn drag(before: [Hat], cells: [(Int, Int)]) -> List<(Int, Int)> {
  var stroke = Stroke(Marks.of(sample_trail, before), hat(red, cells[0].0, cells[0].1))
  for (minute, place) in cells[1..] { stroke.reach(hat(red, minute, place)) }
  stroke.marks().hats.map(drawn => (drawn.minute, drawn.place)).sorted()
}

test "a drag marks each cell on its way, downward or upward" {
  expect drag([], [(1, 1), (2, 2), (3, 2)]) == [(1, 1), (2, 2), (3, 2)]
  expect drag([], [(3, 2), (2, 2), (1, 1)]) == [(1, 1), (2, 2), (3, 2)]
}

test "a press that goes nowhere marks nothing" { expect drag([], [(2, 1), (2, 1), (2, 2)]) == [] }

test "a drag can't go backward from where it began" {
  expect drag([], [(2, 2), (3, 1), (4, 2)]) == [(2, 2), (4, 2)]
}

test "dragging back takes the path back, and restores what it had rubbed out" {
  expect drag([hat(red, 4, 4)], [(1, 1), (2, 2), (3, 2)]) == [(1, 1), (2, 2), (3, 2)]
  expect drag([hat(red, 4, 4)], [(1, 1), (2, 2), (3, 2), (2, 2)]) == [(1, 1), (2, 2), (4, 4)]
}

test "a slip that the drag goes on to correct rubs nothing out" {
  expect drag([hat(red, 5, 2)], [(1, 1), (2, 2), (3, 3), (4, 2)])
    == [(1, 1), (2, 2), (4, 2), (5, 2)]
}
