import random
import ./level { Level }
import ./marks { Marks }
import ./plain { all_crossings, is_true, walks_of }
import ./puzzle { Puzzle }
import ./samples {
  blue, invented, hat, red, right_hats, sample_crossing, sample_trail, sketch_of, yellow,
}

test "these are all the true things that Yellow can say, apart from where they were seen" {
  sketch = Sketch.complete(sample_crossing())
  said = all_remarks(sample_trail, yellow).filter(remark => remark.verdict(sketch) == :yes)
  expect said.map(remark => remark.fact).filter(fact => fact is not :seen(_, _)) == [
    :sheltered(3, 1), :waited(2), :set_off(2), :arrived(8), :froze(1),
    :stood_aside_for(red), :met_at(red, 3), :met_nth(red, 1),
  ]
}

test "Red met Blue first and Yellow second" {
  sketch = Sketch.complete(sample_crossing())
  expect Remark { speaker: red, fact: :met_nth(blue, 1) }.verdict(sketch) == :yes
  expect Remark { speaker: red, fact: :met_nth(yellow, 2) }.verdict(sketch) == :yes
  expect Remark { speaker: red, fact: :met_nth(yellow, 1) }.verdict(sketch) == :no
}

test "a remark is judged as soon as the marks decide it" {
  once = Remark { speaker: red, fact: :waited(1) }
  expect once.verdict(sketch_of([hat(red, 1, 1)])) == :maybe
  expect once.verdict(sketch_of([hat(red, 1, 1), hat(red, 3, 1)])) == :no
  expect once.verdict(sketch_of([hat(red, 1, 1), hat(red, 5, 4), hat(red, 6, 5)])) == :yes
}

test "in every crossing of the sample trail, a verdict agrees with the plain reading" {
  remarks = sample_trail.everyone().flat_map(hiker => all_remarks(sample_trail, hiker))
  var rng = random.new(1)
  for crossing in all_crossings(sample_trail) {
    walks = walks_of(crossing)
    full = Sketch.complete(crossing)
    partial = sketch_of(List.filled_by(rng.below(12), _ => {
      (hiker, minute) = (rng.below(3), rng.below(9))
      hat(hiker, minute, walks[hiker][minute])
    }))

    for remark in remarks {
      truth = Verdict.of(is_true(remark, sample_trail, walks))
      expect remark.verdict(full) == truth
      expect remark.verdict(partial) != opposite(truth)
    }
  }
}

// In the first Vertigo, Green meets Yellow at 9:06, Purple at 9:07 and Blue at 9:09.
test "of three oncoming hikers, each is met in just one turn" {
  (green, yellow_hat, purple, blue_hat) = (0, 2, 3, 4)
  sketch = Sketch.complete(Puzzle(:vertigo, 1).answer)
  said = all_remarks(sketch.trail, green).filter(remark => remark.verdict(sketch) == :yes)
  expect said.map(remark => remark.fact).filter(fact => fact is :met_nth(_, _))
    == [:met_nth(yellow_hat, 1), :met_nth(purple, 2), :met_nth(blue_hat, 3)]
}

test "in crossings of each level, a verdict agrees with the plain reading" {
  set_time_limit(60s)
  level = each(Level.all)
  var rng = random.new(1)
  var ranks = Set<Int>()
  for crossing in invented(level, 150) {
    trail = crossing.trail
    walks = walks_of(crossing)
    full = Sketch.complete(crossing)
    partials = [8, 25, 60].map(most => {
      Sketch.of(Marks.of(trail, right_hats(crossing, most, edit rng)))
    })

    for remark in trail.everyone().flat_map(hiker => all_remarks(trail, hiker)) {
      truth = Verdict.of(is_true(remark, trail, walks))
      expect remark.verdict(full) == truth
      for partial in partials { expect remark.verdict(partial) != opposite(truth) }
      if remark.fact is :met_nth(_, rank) and truth == :yes { ranks.add(rank) }
    }
  }

  expect ranks.size == if level == :vertigo { 3 } else { 2 }
}
