// What the player has written: hats in the grid, and strikes through ways to meet.
import json { Json }
import ./meeting { Meeting }
import ./trail { Trail }

pub data Mark { hiker: Int, minute: Int, place: Int }
pub Mark is Json

// Whether the hiker has time to get to the mark, and then to get across.
pub fn Mark.is_within_reach(self, trail: Trail) -> Bool {
  if not (0 <= @hiker < trail.hikers.size and 0 <= @minute <= trail.last_minute) { return false }
  if not (0 <= @place <= trail.far_end()) { return false }
  steps = trail.steps_to(@hiker, @place)
  steps <= @minute and trail.far_end() - steps <= trail.last_minute - @minute
}

// Whether a hiker could get from one mark to the other without running or stepping backward.
pub fn Mark.fits(self, other: Mark, trail: Trail) -> Bool {
  if @hiker != other.hiker { return true }
  steps = trail.steps_to(@hiker, other.place) - trail.steps_to(@hiker, @place)
  minutes = other.minute - @minute
  0 <= steps <= minutes or minutes <= steps <= 0
}

// No set of marks has anyone stepping backward, so that mistake can't be made.
pub type Marks {
  pub readonly trail: Trail,
  // All the hats.
  pub readonly all: List<Mark>,
  // The ways to meet that are struck out, including any that the hats now hide.
  pub readonly struck: List<Meeting> = [],
}
  claim every way in @struck { way.is_on(@trail) }
  claim every mark in @all { mark.is_within_reach(@trail) }
  claim every one in @all {
    every other in @all { one.fits(other, @trail) }
  }

pub fn Marks.new(trail: Trail) -> Marks { Marks { trail, all: [] } }

pub fn Marks.is_empty(self) -> Bool { @all.is_empty() and @struck.is_empty() }

pub fn Marks.mention(self, hiker: Int) -> Bool {
  @all.any(mark => mark.hiker == hiker) or @struck.any(way => way.involves(hiker))
}

// Whether a mark could be added without rubbing any out.
pub spec fn Marks.leave_room_for(self, cell: Mark) -> Bool {
  cell.is_within_reach(@trail) and every mark in @all { mark.fits(cell, @trail) }
}

// The newest mark wins, and rubs out those that it can't be joined to. Returns false if the hiker
// could never be there.
pub fn Marks.add(edit self, mark: Mark) -> ignorable Bool {
  claim result == mark.is_within_reach(@trail) and @trail == old @trail
  claim @struck == old @struck
  claim if result { @all.has(mark) } else { identical(self, old self) }
  claim every kept in old @all {
    if result and kept.fits(mark, @trail) { @all.has(kept) }
  }

  claim every present in @all { present == mark or (old @all).has(present) }

  if not mark.is_within_reach(@trail) { return false }
  @all = @all.filter(kept => kept.fits(mark, @trail))
  if not @all.has(mark) { @all.push(mark) }
  true
}

pub fn Marks.remove(edit self, mark: Mark) {
  claim @all == (old @all).filter(kept => kept != mark) and @trail == old @trail
  claim @struck == old @struck

  @all.retain(kept => kept != mark)
}

pub fn Marks.strike(edit self, way: Meeting) {
  claim @all == old @all and @trail == old @trail
  claim every other: Meeting {
    @struck.has(other) == ((old @struck).has(other) or (other == way and way.is_on(@trail)))
  }

  if way.makes_sense_on(@trail) and not @struck.has(way) { @struck.push(way) }
}

pub fn Marks.bring_back(edit self, way: Meeting) {
  claim @all == old @all and @trail == old @trail
  claim @struck == (old @struck).filter(kept => kept != way)

  @struck.retain(kept => kept != way)
}

// Puts in the four hats of a way to meet, and lifts any strike on it.
pub fn Marks.add_meeting(edit self, way: Meeting) {
  spec is_listed = every cell in way.cells(old @trail) { (old self).leave_room_for(cell) }
  claim @trail == old @trail and @struck == (old @struck).filter(kept => kept != way)
  claim if way.is_on(@trail) and is_listed {
    every mark: Mark {
      @all.has(mark) == ((old @all).has(mark) or way.cells(@trail).has(mark))
    }
  }

  for mark in way.marks(@trail) { @add(mark) }
  @bring_back(way)
}

// The marks without a hiker's hats, or the strikes on any meeting of theirs.
pub fn Marks.without(self, hiker: Int) -> Marks {
  claim every mark: Mark {
    result.all.has(mark) == (@all.has(mark) and mark.hiker != hiker)
  }

  claim every way: Meeting {
    result.struck.has(way) == (@struck.has(way) and way.aside != hiker and way.passer != hiker)
  }

  Marks {
    trail: @trail,
    all: @all.filter(mark => mark.hiker != hiker),
    struck: @struck.filter(way => not way.involves(hiker)),
  }
}

// Adds the marks in order, and leaves out any that can't be added.
pub fn Marks.of(trail: Trail, marks: [Mark], struck: [Meeting] = []) -> Marks {
  spec belong_together = every one in marks {
    one.is_within_reach(trail) and every other in marks { one.fits(other, trail) }
  }

  claim result.trail == trail and every mark in result.all { marks.has(mark) }
  claim if belong_together {
    every mark in marks { result.all.has(mark) }
  }

  claim every way: Meeting {
    result.struck.has(way) == (struck.has(way) and way.is_on(trail))
  }

  var added = Marks(trail)
  for way in struck { added.strike(way) }
  for at, mark in marks {
    invariant if belong_together {
      every done in marks[..at] { added.all.has(done) }
    }

    added.add(mark)
  }

  added
}

pub proof fn marks_never_go_backward(marks: Marks, early: Mark, late: Mark) {
  require marks.all.has(early) and marks.all.has(late)
  require early.hiker == late.hiker and early.minute <= late.minute
  claim match marks.trail.hikers[early.hiker].heading {
    :east => early.place <= late.place
    :west => early.place >= late.place
  }
}
