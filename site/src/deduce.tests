import random
import ./plain { all_crossings, is_true, walks_of }
import ./remark { all_remarks }
import ./samples {
  blue, mark, red, sample_crossing, sample_remarks, sample_trail, sketch_of, yellow,
}

test "Blue never stopped, so Red must have stood aside at the first niche" {
  expect settle(sketch_of([]), sample_remarks, red, blue)
    == Meeting { minute: 3, place: 2, aside: red, passer: blue }
}

test "with no remarks, nothing is settled" {
  expect settle(sketch_of([]), [], red, blue) is none
  expect locate(sketch_of([]), [], yellow, 1) is none
}

test "a mark can settle what the remarks alone don't" {
  expect settle(sketch_of([mark(blue, 5, 0)]), [], red, blue) is not none
}

test "the sample's remarks lead all the way to its crossing" {
  var sketch = sketch_of([])
  advance(edit sketch, sample_remarks)
  expect sketch.crossing() == sample_crossing()
}

test "whatever is deduced holds in every crossing that the remarks allow" {
  var rng = random.new(each(0..40))
  crossings = all_crossings(sample_trail).map(walks_of)
  chosen = crossings[rng.below(crossings.size)]
  truths = sample_trail.everyone()
    .flat_map(hiker => all_remarks(sample_trail, hiker))
    .filter(remark => is_true(remark, sample_trail, chosen))
  remarks = rng.sample(truths, 2 + rng.below(6))

  var sketch = sketch_of([])
  advance(edit sketch, remarks)
  for walks in crossings {
    if not remarks.all(remark => is_true(remark, sample_trail, walks)) { continue }
    for hiker, walk in walks {
      for minute, place in walk { expect sketch.is_at(hiker, minute, place) != :no }
    }
  }
}
