import ./samples { blue, hat, red, sample_trail }

test "a hat that the hiker couldn't reach, or couldn't finish from, is refused" {
  var marks = Marks(sample_trail)
  expect not marks.add(hat(red, 2, 3))
  expect not marks.add(hat(red, 7, 3))
  expect not marks.add(hat(blue, 1, 1))
  expect not marks.add(hat(9, 1, 1))
  expect marks.hats == []
}

test "a new hat rubs out just those that would need a step backward or a run" {
  var marks = Marks.of(sample_trail, [hat(red, 1, 1), hat(red, 3, 3), hat(blue, 3, 2)])
  marks.add(hat(red, 4, 2))
  expect marks.hats == [hat(red, 1, 1), hat(blue, 3, 2), hat(red, 4, 2)]
  marks.add(hat(red, 5, 4))
  expect marks.hats == [hat(red, 1, 1), hat(blue, 3, 2), hat(red, 5, 4)]
}

test "a hat that's added twice is removed at once" {
  var marks = Marks.of(sample_trail, [hat(red, 1, 1), hat(red, 1, 1)])
  expect marks.hats.size == 1
  marks.remove(hat(red, 1, 1))
  expect marks.hats == []
}
