import random
import ./level { Level }
import ./marks { Marks }
import ./meeting { all_drawn, missing_pairs, ways_to_meet }
import ./plain_reasoning { Walks, is_enough }
import ./puzzle { Puzzle }
import ./samples { blue, hat, red, right_hats, sample_remarks, sample_trail, sketch_of, yellow }

test "a reason quotes just the remark that rules a way out" {
  way = Meeting { minute: 4, place: 2, aside: red, passer: blue }
  arrived = Remark { speaker: blue, fact: :arrived(5) }
  expect reason_against(sketch_of([]), [sample_remarks[0], arrived], way)
    == Reason { way, hiker: blue, remarks: [arrived], obstacles: [] }
}

test "a reason quotes no remark if someone is in the way" {
  sketch = sketch_of(Meeting { minute: 3, place: 2, aside: red, passer: blue }.hats(sample_trail))
  way = Meeting { minute: 3, place: 2, aside: red, passer: yellow }
  expect reason_against(sketch, sample_remarks, way)
    == Reason { way, hiker: yellow, remarks: [], obstacles: [:in_the_way(blue)] }
}

test "a remark about who was met third doesn't hide that someone else can't be met" {
  puzzle = Puzzle(:vertigo, 25)
  hats = [hat(0, 5, 4), hat(0, 7, 5), hat(0, 8, 6), hat(1, 4, 2), hat(2, 3, 2), hat(3, 4, 6)]
  sketch = Sketch.of(Marks.of(puzzle.answer.trail, hats))
  way = Meeting { minute: 8, place: 4, aside: 3, passer: 2 }
  reason = reason_against(sketch, puzzle.remarks, way) else panic("they didn't meet there")
  expect reason.remarks.has(Remark { speaker: 3, fact: :met_nth(1, 3) })
  expect reason.obstacles == [:out_of_reach(0)]
}

test "by the plain reasoning, each reason is enough by itself, and the true way has none" {
  set_time_limit(120s)
  (level, count) = each((Level.stroll, 60), (Level.scramble, 16), (Level.vertigo, 5))
  var kinds = Set<(Bool, Bool)>()
  for number in 1..=count {
    puzzle = Puzzle(level, number)
    trail = puzzle.answer.trail
    var rng = random.new(number)
    hats = right_hats(puzzle.answer, 8, edit rng)
    (sketch, walks) = (Sketch.of(Marks.of(trail, hats)), Walks(trail, hats))
    truths = all_drawn(Sketch.complete(puzzle.answer))
    for pair in missing_pairs(sketch) {
      ways = ways_to_meet(sketch, pair)
      expect ways.count(way => truths.has(way)) == 1
      for way in ways {
        supposed = walks.through(walks.cells_of(way))
        reason = reason_against(sketch, puzzle.remarks, way) else {
          expect supposed.suit(puzzle.remarks, pair.one)
            and supposed.suit(puzzle.remarks, pair.other)
          continue
        }

        expect reason.way == way and pair.has(reason.hiker) and not truths.has(way)
        expect is_enough(reason, supposed)
        for spare in reason.remarks {
          expect supposed.suit(reason.remarks.filter(it => it != spare), reason.hiker)
        }

        // Nobody is named needlessly. None of these is the rare kind that Vertigo 25 has above,
        // where the plain reasoning would let the remark stand in for the obstacle.
        for spare in reason.obstacles {
          fewer = reason.obstacles.filter(it => it != spare)
          expect not is_enough(Reason { ..reason, obstacles: fewer }, supposed)
          kinds.add((spare is :in_the_way(_), reason.remarks.is_empty()))
        }
      }
    }
  }

  // Each kind of obstacle came up, with remarks and without.
  expect kinds.size == 4
}
