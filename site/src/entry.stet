// What the page lists under "Meetings", for each two oncoming hikers.
import ./meeting { Meeting, drawn, options }
import ./sketch { Sketch }
import ./trail { Trail }

// `met` is their meeting, once the grid shows it. Until then, `ways` are those that their own hats
// leave room for.
pub data Entry { pair: (Int, Int), met: Meeting?, ways: List<Meeting> }

pub fn entries(sketch: Sketch) -> List<Entry> {
  sketch.trail.opposed_pairs().map(pair => entry_for(sketch, pair))
}

fn entry_for(sketch: Sketch, pair: (Int, Int)) -> Entry {
  if drawn(sketch, pair.0, pair.1) is some(met) { return Entry { pair, met, ways: [] } }
  ways = options(sketch, pair.0, pair.1).sorted_by(way => order_of(sketch.trail, way))
  Entry { pair, met: none, ways }
}

// Ways go by minute, then from the west, then with the eastbound hiker aside first.
pub fn order_of(trail: Trail, way: Meeting) -> (Int, Int, Bool) {
  (way.minute, way.place, trail.hikers[way.aside].heading == :west)
}

// The meeting isn't in the grid, and no unstruck way is left for it.
pub fn Entry.is_impossible(self, struck: [Meeting]) -> Bool {
  @met is none and @ways.all(way => struck.has(way))
}
