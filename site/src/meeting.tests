import ./samples { blue, hat, red, sample_crossing, sketch_of, yellow }

test "the sample's meetings are found, earliest first" {
  expect all_drawn(Sketch.complete(sample_crossing())) == [
    Meeting { minute: 3, place: 2, aside: red, passer: blue },
    Meeting { minute: 4, place: 3, aside: yellow, passer: red },
  ]
}

test "a meeting isn't in the grid until it's clear who stood aside" {
  together = [hat(red, 3, 2), hat(blue, 3, 2)]
  expect drawn(sketch_of(together), Pair(red, blue)) is none
  expect drawn(sketch_of(together + [hat(red, 2, 2)]), Pair(red, blue)) is not none
}

test "two hikers who never wait have no way to meet" {
  expect minute_met(sketch_of([hat(red, 5, 5), hat(blue, 5, 0)]), Pair(red, blue)) is none
}
