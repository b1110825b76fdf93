// Two hikers who head opposite ways meet exactly once, with one of them in a niche.
import ./marks { Mark }
import ./sketch { Sketch }
import ./trail { Trail }
import ./verdict { Bounds, Verdict, both, either }

pub data Meeting { minute: Int, place: Int, aside: Int, passer: Int }

pub fn Meeting.involves(self, hiker: Int) -> Bool { hiker == @aside or hiker == @passer }

// Where the passer was a minute earlier.
fn Meeting.approach(self, trail: Trail) -> Int {
  trail.place_after(@passer, trail.steps_to(@passer, @place) - 1)
}

// What the meeting looks like in the grid: one hiker waits, and the other walks up.
pub fn Meeting.marks(self, trail: Trail) -> List<Mark> {
  [
    Mark { hiker: @aside, minute: @minute - 1, place: @place },
    Mark { hiker: @aside, minute: @minute, place: @place },
    Mark { hiker: @passer, minute: @minute - 1, place: @approach(trail) },
    Mark { hiker: @passer, minute: @minute, place: @place },
  ]
}

pub fn Meeting.verdict(self, sketch: Sketch) -> Verdict {
  both(
    sketch.waits_at(@aside, @minute, @place),
    both(
      sketch.is_at(@passer, @minute - 1, @approach(sketch.trail)),
      sketch.is_at(@passer, @minute, @place),
    ),
  )
}

// Opposed hikers are level with each other when their steps add up to the whole way across.
fn could_be_level(sketch: Sketch, one: Int, other: Int, minute: Int) -> Bool {
  a = sketch.reaches[one]
  b = sketch.reaches[other]
  a.slowest[minute] + b.slowest[minute]
    <= sketch.trail.far_end()
    <= a.fastest[minute] + b.fastest[minute]
}

// The ways in which a sketch still lets two opposed hikers meet, earliest first.
pub fn options(sketch: Sketch, one: Int, other: Int) -> List<Meeting> {
  var found = List<Meeting>()
  for minute in 1..=sketch.trail.last_minute {
    if not could_be_level(sketch, one, other, minute) { continue }
    for place in sketch.trail.niches {
      if sketch.is_at(one, minute, place) == :no { continue }
      if sketch.is_at(other, minute, place) == :no { continue }
      for (aside, passer) in [(one, other), (other, one)] {
        meeting = Meeting { minute, place, aside, passer }
        if meeting.verdict(sketch) != :no { found.push(meeting) }
      }
    }
  }

  found
}

// Whether two hikers met in a way that fits a description.
pub fn met(sketch: Sketch, one: Int, other: Int, fits: fn(Meeting) -> Bool) -> Verdict {
  var verdict = Verdict.no
  for meeting in options(sketch, one, other) {
    if fits(meeting) { verdict = either(verdict, meeting.verdict(sketch)) }
  }

  verdict
}

// When two hikers met, or none if the sketch leaves them no way to.
pub fn minute_met(sketch: Sketch, one: Int, other: Int) -> Bounds? {
  meetings = options(sketch, one, other)
  Bounds { least: (try meetings.first()).minute, most: (try meetings.last()).minute }
}

// The meeting of two hikers, if it's already in the grid.
pub fn drawn(sketch: Sketch, one: Int, other: Int) -> Meeting? {
  options(sketch, one, other).first_where(meeting => meeting.verdict(sketch) == :yes)
}

// All the meetings that are in the grid, earliest first.
pub fn all_drawn(sketch: Sketch) -> List<Meeting> {
  meetings = sketch.trail.opposed_pairs().filter_map(pair => drawn(sketch, pair.0, pair.1))
  meetings.sorted_by(meeting => (meeting.minute, meeting.place))
}

// The opposed hikers whose meeting isn't in the grid yet.
pub fn open_pairs(sketch: Sketch) -> List<(Int, Int)> {
  sketch.trail.opposed_pairs().filter(pair => drawn(sketch, pair.0, pair.1) is none)
}
