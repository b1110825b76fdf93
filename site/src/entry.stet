// What the page lists under "Meetings", for each two oncoming hikers.
import ./crossing { Crossing }
import ./marks { Marks }
import ./meeting { Meeting, drawn, is_missing, is_way_for, missing_pairs, ways_to_meet }
import ./promises { a_crossing_can_be_marked }
import ./sketch { Sketch }
import ./trail { Pair, Trail }

// `met` is their meeting, once the grid shows it. Until then, `ways` are those that their own hats
// leave room for.
pub data Entry { pair: Pair, met: Meeting?, ways: List<Meeting> }

spec fn Entry.is_right_for(self, sketch: Sketch) -> Bool {
  if @met is some(met) {
    return met.pair() == @pair and met.is_shown_by(sketch) and @ways.is_empty()
  }

  is_missing(sketch, @pair)
    and every way: Meeting { @ways.has(way) == is_way_for(sketch, @pair, way) }
}

pub fn entries(sketch: Sketch) -> List<Entry> {
  claim every pair: Pair {
    result.any(entry => entry.pair == pair) == pair.meets_on(sketch.trail)
  }

  claim if sketch.is_whole() {
    every entry in result { entry.is_right_for(sketch) }
  }

  sketch.trail.oncoming_pairs().map(pair => entry_for(sketch, pair))
}

fn entry_for(sketch: Sketch, pair: Pair) -> Entry {
  claim result.pair == pair
  claim if sketch.is_whole() and pair.meets_on(sketch.trail) { result.is_right_for(sketch) }

  if drawn(sketch, pair) is some(met) { return Entry { pair, met, ways: [] } }
  ways = ways_to_meet(sketch, pair).sorted_by(way => order_of(sketch.trail, way))
  Entry { pair, met: none, ways }
}

// Ways go by minute, then from the west, then with the eastbound hiker aside first.
fn order_of(trail: Trail, way: Meeting) -> (Int, Int, Bool) {
  (way.minute, way.place, trail.hikers[way.aside].heading == :west)
}

// The meeting isn't in the grid, and no unstruck way is left for it.
pub fn Entry.is_impossible(self, struck: [Meeting]) -> Bool {
  @met is none and @ways.all(way => struck.has(way))
}

// The list that the player is working on. `open_lists` has those that are open, with the latest
// last.
pub fn worked_on(sketch: Sketch, open_lists: [Pair]) -> Pair? {
  claim if sketch.is_whole() {
    (result is none) == every pair in open_lists { not is_missing(sketch, pair) }
  }

  claim if sketch.is_whole() and result is some(pair) {
    is_missing(sketch, pair) and any at in 0..open_lists.size {
      open_lists[at] == pair
        and every later in at + 1..open_lists.size { not is_missing(sketch, open_lists[later]) }
    }
  }

  missing = missing_pairs(sketch)
  open_lists.last_where(pair => missing.has(pair))
}

// Right hats never hide how a missing meeting really went.
pub proof fn the_true_way_is_listed(answer: Crossing, marks: Marks, entry: Entry, way: Meeting) {
  require marks.trail == answer.trail and every hat in marks.hats { answer.goes_through(hat) }
  require entries(Sketch.of(marks)).has(entry) and entry.met is none
  require way.pair() == entry.pair and way.happens_in(answer)
  claim entry.ways.has(way)

  prove every cell in way.cells(answer.trail) { marks.leave_room_for(cell) } by {
    a_crossing_can_be_marked(answer, cell, cell)
    prove every hat in marks.hats { hat.fits(cell, answer.trail) } by {
      a_crossing_can_be_marked(answer, hat, cell)
    }
  }
}
