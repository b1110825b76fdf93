import ./samples { blue, mark, red, sample_trail }

test "a mark that the hiker couldn't reach, or couldn't finish from, is refused" {
  var marks = Marks(sample_trail)
  expect not marks.add(mark(red, 2, 3))
  expect not marks.add(mark(red, 7, 3))
  expect not marks.add(mark(blue, 1, 1))
  expect not marks.add(mark(9, 1, 1))
  expect marks.all == []
}

test "a new mark rubs out just those that would need a step backward or a run" {
  var marks = Marks.of(sample_trail, [mark(red, 1, 1), mark(red, 3, 3), mark(blue, 3, 2)])
  marks.add(mark(red, 4, 2))
  expect marks.all == [mark(red, 1, 1), mark(blue, 3, 2), mark(red, 4, 2)]
  marks.add(mark(red, 5, 4))
  expect marks.all == [mark(red, 1, 1), mark(blue, 3, 2), mark(red, 5, 4)]
}

test "a mark that's made twice is removed at once" {
  var marks = Marks.of(sample_trail, [mark(red, 1, 1), mark(red, 1, 1)])
  expect marks.all.size == 1
  marks.remove(mark(red, 1, 1))
  expect marks.all == []
}
