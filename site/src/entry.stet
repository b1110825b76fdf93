// What the page lists under "Meetings", for each two oncoming hikers.
import ./crossing { Crossing }
import ./marks { Marks }
import ./meeting { Meeting, drawn, have_yet_to_meet, is_way_for, missing_pairs, ways_to_meet }
import ./promises { a_crossing_can_be_marked }
import ./sketch { Sketch }
import ./trail { Trail }

// `met` is their meeting, once the grid shows it. Until then, `ways` are those that their own hats
// leave room for.
pub data Entry { pair: (Int, Int), met: Meeting?, ways: List<Meeting> }

spec fn Entry.is_right_for(self, sketch: Sketch) -> Bool {
  (one, other) = @pair
  if @met is some(met) {
    return met.is_between(one, other) and met.is_shown_by(sketch) and @ways.is_empty()
  }

  have_yet_to_meet(sketch, one, other)
    and every way: Meeting { @ways.has(way) == is_way_for(sketch, one, other, way) }
}

pub fn entries(sketch: Sketch) -> List<Entry> {
  claim every pair: (Int, Int) {
    result.any(entry => entry.pair == pair)
      == (pair.0 < pair.1 and sketch.trail.has_oncoming(pair.0, pair.1))
  }

  claim if sketch.is_whole() {
    every entry in result { entry.is_right_for(sketch) }
  }

  sketch.trail.oncoming_pairs().map(pair => entry_for(sketch, pair))
}

fn entry_for(sketch: Sketch, pair: (Int, Int)) -> Entry {
  claim result.pair == pair
  claim if sketch.is_whole() and sketch.trail.has_oncoming(pair.0, pair.1) {
    result.is_right_for(sketch)
  }

  if drawn(sketch, pair.0, pair.1) is some(met) { return Entry { pair, met, ways: [] } }
  ways = ways_to_meet(sketch, pair.0, pair.1).sorted_by(way => order_of(sketch.trail, way))
  Entry { pair, met: none, ways }
}

// Ways go by minute, then from the west, then with the eastbound hiker aside first.
fn order_of(trail: Trail, way: Meeting) -> (Int, Int, Bool) {
  (way.minute, way.place, trail.hikers[way.aside].heading == :west)
}

// The meeting isn't in the grid, and no unstruck way is left for it.
pub fn Entry.is_impossible(self, struck: [Meeting]) -> Bool {
  @met is none and @ways.all(way => struck.has(way))
}

// The two have a list, whose meeting is missing from the grid.
pub spec fn is_missing(sketch: Sketch, pair: (Int, Int)) -> Bool {
  pair.0 < pair.1
    and sketch.trail.has_oncoming(pair.0, pair.1)
    and have_yet_to_meet(sketch, pair.0, pair.1)
}

// The list that the player is working on. `open_lists` has those that are open, with the latest
// last.
pub fn worked_on(sketch: Sketch, open_lists: [(Int, Int)]) -> (Int, Int)? {
  claim if sketch.is_whole() {
    (result is none) == every pair in open_lists { not is_missing(sketch, pair) }
  }

  claim if sketch.is_whole() and result is some(pair) {
    is_missing(sketch, pair) and any at in 0..open_lists.size {
      open_lists[at] == pair
        and every later in at + 1..open_lists.size { not is_missing(sketch, open_lists[later]) }
    }
  }

  missing = missing_pairs(sketch)
  open_lists.last_where(pair => missing.has(pair))
}

// Right hats never hide how a missing meeting really went.
pub proof fn the_true_way_is_listed(answer: Crossing, marks: Marks, entry: Entry, way: Meeting) {
  require marks.trail == answer.trail and every hat in marks.hats { answer.goes_through(hat) }
  require entries(Sketch.of(marks)).has(entry) and entry.met is none
  require way.is_between(entry.pair.0, entry.pair.1) and way.happens_in(answer)
  claim entry.ways.has(way)

  prove every cell in way.cells(answer.trail) { marks.leave_room_for(cell) } by {
    a_crossing_can_be_marked(answer, cell, cell)
    prove every hat in marks.hats { hat.fits(cell, answer.trail) } by {
      a_crossing_can_be_marked(answer, hat, cell)
    }
  }
}
