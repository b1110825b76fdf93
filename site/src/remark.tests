import random
import ./plain { all_crossings, is_true, walks_of }
import ./samples { blue, mark, red, sample_crossing, sample_trail, sketch_of, yellow }

test "these are all the true things that Yellow can say, apart from where they were seen" {
  sketch = Sketch.complete(sample_crossing())
  said = all_remarks(sample_trail, yellow).filter(remark => remark.verdict(sketch) == :yes)
  expect said.map(remark => remark.fact).filter(fact => fact is not :seen(_, _)) == [
    :sheltered(3, 1), :waited(2), :set_off(2), :arrived(8), :froze(1),
    :stood_aside_for(red), :met_at(red, 3), :met_nth(red, 1),
  ]
}

test "Red met Blue first and Yellow second" {
  sketch = Sketch.complete(sample_crossing())
  expect Remark { speaker: red, fact: :met_nth(blue, 1) }.verdict(sketch) == :yes
  expect Remark { speaker: red, fact: :met_nth(yellow, 2) }.verdict(sketch) == :yes
  expect Remark { speaker: red, fact: :met_nth(yellow, 1) }.verdict(sketch) == :no
}

test "a remark is judged as soon as the marks decide it" {
  once = Remark { speaker: red, fact: :waited(1) }
  expect once.verdict(sketch_of([mark(red, 1, 1)])) == :maybe
  expect once.verdict(sketch_of([mark(red, 1, 1), mark(red, 3, 1)])) == :no
  expect once.verdict(sketch_of([mark(red, 1, 1), mark(red, 5, 4), mark(red, 6, 5)])) == :yes
}

test "in every crossing of the sample trail, a verdict agrees with the plain reading" {
  remarks = sample_trail.everyone().flat_map(hiker => all_remarks(sample_trail, hiker))
  var rng = random.new(1)
  for crossing in all_crossings(sample_trail) {
    walks = walks_of(crossing)
    full = Sketch.complete(crossing)
    partial = sketch_of(List.filled_by(rng.below(12), _ => {
      (hiker, minute) = (rng.below(3), rng.below(9))
      mark(hiker, minute, walks[hiker][minute])
    }))

    for remark in remarks {
      truth = Verdict.of(is_true(remark, sample_trail, walks))
      expect remark.verdict(full) == truth
      expect remark.verdict(partial) != opposite(truth)
    }
  }
}
