// A small crossing, worked out by hand, that many of the tests share.
//
//   minute   0 1 2 3 4 5 6 7 8      There are four planks, with niches at 2 and 3.
//   Red      0 1 2 2 3 4 5 5 5      Red stands aside for Blue at minute 3.
//   Blue     5 4 3 2 1 0 0 0 0      Yellow stands aside for Red at minute 4.
//   Yellow   5 5 4 3 3 2 1 1 0      Yellow also waits on plank 1.
import ./trail { Hiker, Route, Trail }

pub const red = 0
pub const blue = 1
pub const yellow = 2

pub const sample_trail = Trail {
  planks: 4,
  niches: [2, 3],
  last_minute: 8,
  hikers: [
    Hiker { hat: :red, heading: :east },
    Hiker { hat: :blue, heading: :west },
    Hiker { hat: :yellow, heading: :west },
  ],
}

pub const sample_routes: List<Route> = [
  [0, 1, 2, 2, 3, 4, 5, 5, 5],
  [0, 1, 2, 3, 4, 5, 5, 5, 5],
  [0, 0, 1, 2, 2, 3, 4, 4, 5],
]
