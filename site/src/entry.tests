import random
import ./level { Level }
import ./plain_reasoning { Walks }
import ./samples { blue, invented, hat, red, sample_trail, sketch_of, yellow }
import ./trail { Hiker }

test "an entry lists nothing once the grid shows its meeting" {
  meeting = Meeting { minute: 3, place: 2, aside: red, passer: blue }
  [met, missing] = entries(sketch_of(meeting.hats(sample_trail))) else panic("there are two pairs")
  expect met == Entry { pair: Pair(red, blue), met: meeting, ways: [] }
  expect missing.pair == Pair(red, yellow) and missing.met is none and not missing.ways.is_empty()
}

test "the order doesn't depend on how the trail lists its niches and hikers" {
  hikers: List<Hiker> = [
    Hiker { color: :red, heading: :west },
    Hiker { color: :blue, heading: :east },
  ]
  trail = Trail { ..sample_trail, niches: [3, 2], hikers }
  ways = entries(Sketch.blank(trail))[0].ways.filter(way => way.minute == 4)
  expect ways.map(way => (way.place, way.aside)) == [(2, 1), (2, 0), (3, 1), (3, 0)]
}

test "with any hats, right or wrong, the lists are those that the plain reasoning finds" {
  set_time_limit(60s)
  var rng = random.new(1)
  for crossing in invented(each(Level.all), 20) {
    trail = crossing.trail
    var marks = Marks(trail)
    for _ in 0..rng.below(20) {
      (hiker, minute) = (rng.below(trail.hikers.size), rng.below(trail.last_minute))
      marks.add(hat(hiker, minute, rng.below(trail.far_end())))
    }

    (listed, walks) = (entries(Sketch.of(marks)), Walks(trail, marks.hats))
    expect listed.map(entry => entry.pair) == trail.oncoming_pairs()
    missing = listed.filter(entry => entry.met is none)
    expect missing.map(entry => entry.pair) == walks.missing_pairs()
    for entry in missing { expect entry.ways == walks.ways_to_meet(entry.pair) }
  }
}
