import random
import ./level { Level }
import ./marks { Marks }
import ./plain { all_crossings, is_true, walks_of }
import ./plain_reasoning { Walks }
import ./puzzle { Puzzle }
import ./remark { all_remarks }
import ./samples {
  blue, hat, red, right_hats, sample_crossing, sample_remarks, sample_trail, sketch_of, yellow,
}

fn settle(sketch: Sketch, remarks: [Remark], pair: Pair) -> Meeting? {
  Evidence { sketch, remarks, struck: [] }.settle(pair)
}

test "Blue never stopped, so Red must have stood aside at the first niche" {
  expect settle(sketch_of([]), sample_remarks, Pair(red, blue))
    == Meeting { minute: 3, place: 2, aside: red, passer: blue }
}

test "with no remarks, nothing is settled" {
  expect settle(sketch_of([]), [], Pair(red, blue)) is none
  expect locate(sketch_of([]), [], yellow, 1) is none
}

test "a hat can settle what the remarks alone don't" {
  expect settle(sketch_of([hat(blue, 5, 0)]), [], Pair(red, blue)) is not none
}

test "the sample's remarks lead all the way to its crossing" {
  var sketch = sketch_of([])
  advance(edit sketch, sample_remarks)
  expect sketch.crossing() == sample_crossing()
}

test "whatever is deduced holds in every crossing that the remarks allow" {
  var rng = random.new(each(0..40))
  crossings = all_crossings(sample_trail).map(walks_of)
  chosen = crossings[rng.below(crossings.size)]
  truths = sample_trail.everyone()
    .flat_map(hiker => all_remarks(sample_trail, hiker))
    .filter(remark => is_true(remark, sample_trail, chosen))
  remarks = rng.sample(truths, 2 + rng.below(6))

  var sketch = sketch_of([])
  advance(edit sketch, remarks)
  for walks in crossings {
    if not remarks.all(remark => is_true(remark, sample_trail, walks)) { continue }
    for hiker, walk in walks {
      for minute, place in walk { expect sketch.is_at(hiker, minute, place) != :no }
    }
  }
}

test "just the meetings and places that the plain reasoning settles are settled" {
  set_time_limit(120s)
  (level, count) = each((Level.stroll, 80), (Level.scramble, 30), (Level.vertigo, 14))
  var outcomes = Set<(Pair, Bool)>()
  for number in 1..=count {
    puzzle = Puzzle(level, number)
    trail = puzzle.answer.trail
    var rng = random.new(number)

    // Hints also ask what can be settled without some of the remarks.
    for remarks in [puzzle.remarks, puzzle.remarks.filter(_ => rng.chance(0.6))] {
      hats = right_hats(puzzle.answer, 12, edit rng)
      (sketch, walks) = (Sketch.of(Marks.of(trail, hats)), Walks(trail, hats))
      for pair in trail.oncoming_pairs() {
        settled = settle(sketch, remarks, pair)
        expect settled == walks.settle(remarks, pair)
        outcomes.add((pair, settled is none))
      }

      for hiker in trail.everyone() {
        minute = rng.choice(sketch.gaps(hiker)) else continue
        expect locate(sketch, remarks, hiker, minute) == walks.locate(remarks, hiker, minute)
      }
    }
  }

  // There were enough puzzles to see each two oncoming hikers both settled and not.
  for (pair, is_unsettled) in outcomes { expect outcomes.has((pair, not is_unsettled)) }
}
