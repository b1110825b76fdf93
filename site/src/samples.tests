// A small crossing, worked out by hand, that many of the tests share.
//
//   minute   0 1 2 3 4 5 6 7 8      There are four planks, with niches at 2 and 3.
//   Red      0 1 2 2 3 4 5 5 5      Red stands aside for Blue at minute 3.
//   Blue     5 4 3 2 1 0 0 0 0      Yellow stands aside for Red at minute 4.
//   Yellow   5 5 4 3 3 2 1 1 0      Yellow also waits on plank 1.
import random { Rng }
import ./advice { Advice, advise }
import ./crossing { Crossing }
import ./invent { invent_crossing }
import ./level { Level }
import ./marks { Hat, Marks }
import ./meeting { Meeting }
import ./puzzle { Puzzle }
import ./remark { Remark }
import ./sketch { Sketch }
import ./trail { Hiker, Route, Trail }

pub const red = 0
pub const blue = 1
pub const yellow = 2

pub const sample_trail = Trail {
  planks: 4,
  niches: [2, 3],
  last_minute: 8,
  hikers: [
    Hiker { color: :red, heading: :east },
    Hiker { color: :blue, heading: :west },
    Hiker { color: :yellow, heading: :west },
  ],
}

pub const sample_routes: List<Route> = [
  [0, 1, 2, 2, 3, 4, 5, 5, 5],
  [0, 1, 2, 3, 4, 5, 5, 5, 5],
  [0, 0, 1, 2, 2, 3, 4, 4, 5],
]

// Only the sample crossing makes all of these true.
pub const sample_remarks: List<Remark> = [
  Remark { speaker: red, fact: :waited(1) },
  Remark { speaker: red, fact: :set_off(1) },
  Remark { speaker: red, fact: :met_nth(yellow, 2) },
  Remark { speaker: blue, fact: :arrived(5) },
  Remark { speaker: yellow, fact: :froze(1) },
  Remark { speaker: yellow, fact: :set_off(2) },
]

pub fn sample_crossing() -> Crossing {
  Crossing.of(sample_trail, sample_routes) else panic("the sample is lawful")
}

pub fn hat(hiker: Int, minute: Int, place: Int) -> Hat { Hat { hiker, minute, place } }

pub fn sketch_of(hats: [Hat]) -> Sketch { Sketch.of(Marks.of(sample_trail, hats)) }

// Every route along a trail, found by trying each choice of the minutes in which to step.
pub fn all_routes(trail: Trail) -> List<Route> {
  var routes = List<Route>()
  for choice in 0..(1 << trail.last_minute) {
    var route: Route = [0]
    for minute in 0..trail.last_minute { route.push(route[minute] + ((choice >> minute) & 1)) }
    if route[trail.last_minute] == trail.planks + 1 { routes.push(route) }
  }

  routes
}

// Up to `most` hats that are right, in cells chosen at random.
pub fn right_hats(crossing: Crossing, most: Int, edit rng: Rng) -> List<Hat> {
  trail = crossing.trail
  List.filled_by(rng.below(most + 1), _ => {
    (hiker, minute) = (rng.below(trail.hikers.size), rng.below(trail.last_minute + 1))
    hat(hiker, minute, crossing.place(hiker, minute))
  })
}

// Crossings of each level's size, with two or three hikers who come the other way.
pub fn invented(level: Level, count: Int) -> List<Crossing> {
  var rng = random.new(1)
  List.filled_by(count, _ => invent_crossing(level, edit rng))
}

pub const first_meeting = Meeting { minute: 3, place: 2, aside: red, passer: blue }
pub const second_meeting = Meeting { minute: 4, place: 3, aside: yellow, passer: red }

pub fn sample_puzzle() -> Puzzle {
  Puzzle { answer: sample_crossing(), remarks: sample_remarks }
}

pub fn advice_for(hats: [Hat], struck: [Meeting] = []) -> Advice? {
  advise(sample_puzzle(), Marks.of(sample_trail, hats, struck: struck))
}
