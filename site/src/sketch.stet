// All that some hats say about where each hiker could have been.
import ./crossing { Clash, Crossing, Move, clash }
import ./marks { Hat, Marks }
import ./promises
import ./trail { Pair, Route, Trail }
import ./verdict { Bounds, Verdict, both }

// The two extreme routes through a hiker's hats. Every other route lies between them.
pub data Reach { slowest: Route, fastest: Route }

pub data Sketch { trail: Trail, reaches: List<Reach> }

// A rule that's broken however the rest of the grid is filled in.
pub data Fault { clash: Clash, one: Hat, other: Hat }

// There's a reach for each hiker, which covers each minute.
pub spec fn Sketch.is_whole(self) -> Bool {
  @reaches.size == @trail.hikers.size and every reach in @reaches {
    reach.slowest.size == @trail.last_minute + 1 and reach.fastest.size == @trail.last_minute + 1
  }
}

// Whether a cell is in the grid, and between its hiker's two extreme routes.
pub spec fn Sketch.allows(self, cell: Hat) -> Bool {
  if not (0 <= cell.hiker < @reaches.size and 0 <= cell.minute <= @trail.last_minute) {
    return false
  }

  reach = @reaches[cell.hiker]
  steps = if @trail.hikers[cell.hiker].heading == :east {
    cell.place
  } else {
    @trail.planks + 1 - cell.place
  }

  reach.slowest[cell.minute] <= steps <= reach.fastest[cell.minute]
}

// Whether the grid has the hiker's hat in a cell, as the only place that's left for that minute.
pub spec fn Sketch.shows(self, cell: Hat) -> Bool {
  @allows(cell)
    and @reaches[cell.hiker].slowest[cell.minute] == @reaches[cell.hiker].fastest[cell.minute]
}

pub fn Sketch.blank(trail: Trail) -> Sketch {
  claim result.trail == trail and result.is_whole()
  claim every cell: Hat { result.allows(cell) == cell.is_within_reach(trail) }

  reach = Reach {
    slowest: trail.minutes().map(minute => max(0, trail.far_end() - (trail.last_minute - minute))),
    fastest: trail.minutes().map(minute => min(minute, trail.far_end())),
  }

  Sketch { trail, reaches: List.filled(trail.hikers.size, reach) }
}

pub fn Sketch.of(marks: Marks) -> Sketch {
  claim result.trail == marks.trail and result.is_whole()
  claim every cell: Hat { result.allows(cell) == marks.leave_room_for(cell) }

  var sketch = Sketch.blank(marks.trail)
  for at, hat in marks.hats {
    invariant every cell: Hat {
      sketch.allows(cell)
        == (cell.is_within_reach(marks.trail)
          and every done in marks.hats[..at] { done.fits(cell, marks.trail) })
    }

    sketch.pin(hat)
  }

  sketch
}

pub fn Sketch.complete(crossing: Crossing) -> Sketch {
  reaches = crossing.routes.map(route => Reach { slowest: route, fastest: route })
  Sketch { trail: crossing.trail, reaches }
}

// Narrows the reach to the routes that have taken `steps` at `minute`.
pub fn Reach.pin(edit self, minute: Int, steps: Int) {
  claim @slowest.size == old @slowest.size and @fastest.size == old @fastest.size
  claim every at, slow in old @slowest { @slowest[at] == max(slow, steps - max(0, minute - at)) }
  claim every at, fast in old @fastest { @fastest[at] == min(fast, steps + max(0, at - minute)) }

  for at, edit slow in @slowest { slow = max(slow, steps - max(0, minute - at)) }
  for at, edit fast in @fastest { fast = min(fast, steps + max(0, at - minute)) }
}

pub fn Sketch.pin(edit self, hat: Hat) {
  require @verdict(hat) != :no

  steps = @trail.steps_to(hat.hiker, hat.place)
  @reaches[hat.hiker].pin(hat.minute, steps)
}

pub fn Sketch.is_at(self, hiker: Int, minute: Int, place: Int) -> Verdict {
  reach = @reaches[hiker]
  steps = Bounds { least: reach.slowest[minute], most: reach.fastest[minute] }
  steps.equals(@trail.steps_to(hiker, place))
}

pub fn Sketch.waits_at(self, hiker: Int, minute: Int, place: Int) -> Verdict {
  both(@is_at(hiker, minute - 1, place), @is_at(hiker, minute, place))
}

pub fn Sketch.verdict(self, hat: Hat) -> Verdict { @is_at(hat.hiker, hat.minute, hat.place) }

// Where a hiker was, if the hats leave only one place.
pub fn Sketch.place(self, hiker: Int, minute: Int) -> Int? {
  reach = @reaches[hiker]
  if reach.slowest[minute] != reach.fastest[minute] { return none }
  @trail.place_after(hiker, reach.slowest[minute])
}

pub fn Sketch.move(self, hiker: Int, minute: Int) -> Move? {
  Move { to: try @place(hiker, minute), from: @place(hiker, max(minute - 1, 0)) }
}

// The minutes at which a hiker's place isn't known yet.
pub fn Sketch.gaps(self, hiker: Int) -> List<Int> {
  @trail.minutes().filter(minute => @place(hiker, minute) is none)
}

pub fn Sketch.first_gap(self, hiker: Int) -> Int? {
  for minute in 0..=@trail.last_minute {
    if @place(hiker, minute) is none { return minute }
  }

  none
}

pub fn Sketch.fault(self, pair: Pair, minute: Int) -> Fault? {
  moves = (try @move(pair.one, minute), try @move(pair.other, minute))
  Fault {
    clash: try clash(@trail, moves.0, moves.1, @trail.are_oncoming(pair)),
    one: Hat { hiker: pair.one, minute, place: moves.0.to },
    other: Hat { hiker: pair.other, minute, place: moves.1.to },
  }
}

// Every fault, earliest first.
pub fn Sketch.faults(self) -> List<Fault> {
  pairs = @trail.pairs()
  @trail.minutes().flat_map(minute => pairs.filter_map(pair => @fault(pair, minute)))
}

// The crossing that's been drawn, if the grid is full and no rule is broken.
pub fn Sketch.crossing(self) -> Crossing? {
  if @reaches.any(reach => reach.slowest != reach.fastest) { return none }
  Crossing.of(@trail, @reaches.map(reach => reach.slowest))
}

// A sketch that allows just one crossing's cells is that crossing, filled in.
pub proof fn only_cells_make_it_complete(sketch: Sketch, crossing: Crossing) {
  require sketch.trail == crossing.trail and sketch.is_whole()
  require every cell: Hat { sketch.allows(cell) == crossing.goes_through(cell) }
  claim sketch == Sketch.complete(crossing)

  prove every hiker, reach in sketch.reaches {
    every minute, steps in crossing.routes[hiker] {
      reach.slowest[minute] == steps and reach.fastest[minute] == steps
    }
  } by {
    spec place = crossing.place(hiker, minute)
    prove sketch.allows(Hat { hiker, minute, place })
    prove not sketch.allows(Hat { hiker, minute, place: place - 1 })
    prove not sketch.allows(Hat { hiker, minute, place: place + 1 })
  }
}
