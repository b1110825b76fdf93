// What the player has written: hats in the grid, and strikes through ways to meet.
import json { Json }
import ./meeting { Meeting }
import ./trail { Trail }

// A hiker's hat, in one cell of the grid.
pub data Hat { hiker: Int, minute: Int, place: Int }
pub Hat is Json

// Whether the hiker has time to get to the hat, and then to get across.
pub fn Hat.is_within_reach(self, trail: Trail) -> Bool {
  if not (0 <= @hiker < trail.hikers.size and 0 <= @minute <= trail.last_minute) { return false }
  if not (0 <= @place <= trail.far_end()) { return false }
  steps = trail.steps_to(@hiker, @place)
  steps <= @minute and trail.far_end() - steps <= trail.last_minute - @minute
}

// Whether a hiker could get from one hat to the other without running or stepping backward.
pub fn Hat.fits(self, other: Hat, trail: Trail) -> Bool {
  if @hiker != other.hiker { return true }
  steps = trail.steps_to(@hiker, other.place) - trail.steps_to(@hiker, @place)
  minutes = other.minute - @minute
  0 <= steps <= minutes or minutes <= steps <= 0
}

// No set of marks has anyone stepping backward, so that mistake can't be made.
pub type Marks {
  pub readonly trail: Trail,
  pub readonly hats: List<Hat>,
  // The ways to meet that are struck out, including any that the hats now hide.
  pub readonly struck: List<Meeting> = [],
}
  claim every way in @struck { way.is_on(@trail) }
  claim every hat in @hats { hat.is_within_reach(@trail) }
  claim every one in @hats {
    every other in @hats { one.fits(other, @trail) }
  }

pub fn Marks.new(trail: Trail) -> Marks { Marks { trail, hats: [] } }

pub fn Marks.is_empty(self) -> Bool { @hats.is_empty() and @struck.is_empty() }

pub fn Marks.mention(self, hiker: Int) -> Bool {
  @hats.any(hat => hat.hiker == hiker) or @struck.any(way => way.involves(hiker))
}

// Whether a hat could be added without rubbing any out.
pub spec fn Marks.leave_room_for(self, cell: Hat) -> Bool {
  cell.is_within_reach(@trail) and every hat in @hats { hat.fits(cell, @trail) }
}

// The newest hat wins, and rubs out those that it can't be joined to. Returns false if the hiker
// could never be there.
pub fn Marks.add(edit self, hat: Hat) -> ignorable Bool {
  claim result == hat.is_within_reach(@trail) and @trail == old @trail
  claim @struck == old @struck
  claim if result { @hats.has(hat) } else { identical(self, old self) }
  claim every kept in old @hats {
    if result and kept.fits(hat, @trail) { @hats.has(kept) }
  }

  claim every present in @hats { present == hat or (old @hats).has(present) }

  if not hat.is_within_reach(@trail) { return false }
  @hats = @hats.filter(kept => kept.fits(hat, @trail))
  if not @hats.has(hat) { @hats.push(hat) }
  true
}

pub fn Marks.remove(edit self, hat: Hat) {
  claim @hats == (old @hats).filter(kept => kept != hat) and @trail == old @trail
  claim @struck == old @struck

  @hats.retain(kept => kept != hat)
}

pub fn Marks.strike(edit self, way: Meeting) {
  claim @hats == old @hats and @trail == old @trail
  claim every other: Meeting {
    @struck.has(other) == ((old @struck).has(other) or (other == way and way.is_on(@trail)))
  }

  if way.makes_sense_on(@trail) and not @struck.has(way) { @struck.push(way) }
}

pub fn Marks.bring_back(edit self, way: Meeting) {
  claim @hats == old @hats and @trail == old @trail
  claim @struck == (old @struck).filter(kept => kept != way)

  @struck.retain(kept => kept != way)
}

// Puts in the four hats of a way to meet, and lifts any strike on it.
pub fn Marks.add_meeting(edit self, way: Meeting) {
  spec is_listed = every cell in way.cells(old @trail) { (old self).leave_room_for(cell) }
  claim @trail == old @trail and @struck == (old @struck).filter(kept => kept != way)
  claim if way.is_on(@trail) and is_listed {
    every hat: Hat {
      @hats.has(hat) == ((old @hats).has(hat) or way.cells(@trail).has(hat))
    }
  }

  for hat in way.hats(@trail) { @add(hat) }
  @bring_back(way)
}

// The marks without a hiker's hats, or the strikes on any meeting of theirs.
pub fn Marks.without(self, hiker: Int) -> Marks {
  claim every hat: Hat {
    result.hats.has(hat) == (@hats.has(hat) and hat.hiker != hiker)
  }

  claim every way: Meeting {
    result.struck.has(way) == (@struck.has(way) and way.aside != hiker and way.passer != hiker)
  }

  Marks {
    trail: @trail,
    hats: @hats.filter(hat => hat.hiker != hiker),
    struck: @struck.filter(way => not way.involves(hiker)),
  }
}

// Adds the hats in order, and leaves out any that can't be added.
pub fn Marks.of(trail: Trail, hats: [Hat], struck: [Meeting] = []) -> Marks {
  spec belong_together = every one in hats {
    one.is_within_reach(trail) and every other in hats { one.fits(other, trail) }
  }

  claim result.trail == trail and every hat in result.hats { hats.has(hat) }
  claim if belong_together {
    every hat in hats { result.hats.has(hat) }
  }

  claim every way: Meeting {
    result.struck.has(way) == (struck.has(way) and way.is_on(trail))
  }

  var added = Marks(trail)
  for way in struck { added.strike(way) }
  for at, hat in hats {
    invariant if belong_together {
      every done in hats[..at] { added.hats.has(done) }
    }

    added.add(hat)
  }

  added
}

pub proof fn hats_never_go_backward(marks: Marks, early: Hat, late: Hat) {
  require marks.hats.has(early) and marks.hats.has(late)
  require early.hiker == late.hiker and early.minute <= late.minute
  claim match marks.trail.hikers[early.hiker].heading {
    :east => early.place <= late.place
    :west => early.place >= late.place
  }
}
