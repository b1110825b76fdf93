// Two hikers who head opposite ways meet exactly once, with one of them in a niche.
import json { Json }
import ./crossing { Crossing }
import ./marks { Hat }
import ./sketch { Sketch }
import ./trail { Pair, Trail }
import ./verdict { Bounds, Verdict, both, either }

// One that may or may not have happened is called a way to meet.
pub data Meeting { minute: Int, place: Int, aside: Int, passer: Int }
pub Meeting is Json

pub fn Meeting.involves(self, hiker: Int) -> Bool { hiker == @aside or hiker == @passer }

pub fn Meeting.pair(self) -> Pair { Pair(@aside, @passer) }

// The hikers are oncoming, and the place is a niche.
pub spec fn Meeting.is_on(self, trail: Trail) -> Bool {
  trail.has_oncoming(@aside, @passer)
    and 1 <= @minute <= trail.last_minute
    and trail.has_niche(@place)
}

// A meeting that was saved in the browser may make no sense.
pub fn Meeting.makes_sense_on(self, trail: Trail) -> Bool {
  claim result == @is_on(trail)

  trail.oncoming_pairs().has(@pair())
    and 1 <= @minute <= trail.last_minute
    and trail.has_niche(@place)
}

// The one who stands aside was there a minute before, when the passer was a place short of it.
pub spec fn Meeting.cells(self, trail: Trail) -> [Hat] {
  if not @is_on(trail) { return [] }
  short = if trail.hikers[@passer].heading == :east { @place - 1 } else { @place + 1 }
  [
    Hat { hiker: @aside, minute: @minute - 1, place: @place },
    Hat { hiker: @aside, minute: @minute, place: @place },
    Hat { hiker: @passer, minute: @minute - 1, place: short },
    Hat { hiker: @passer, minute: @minute, place: @place },
  ]
}

pub spec fn Meeting.is_allowed_by(self, sketch: Sketch) -> Bool {
  @is_on(sketch.trail) and every cell in @cells(sketch.trail) { sketch.allows(cell) }
}

pub spec fn Meeting.is_shown_by(self, sketch: Sketch) -> Bool {
  @is_on(sketch.trail) and every cell in @cells(sketch.trail) { sketch.shows(cell) }
}

pub spec fn Meeting.happens_in(self, crossing: Crossing) -> Bool {
  @is_on(crossing.trail) and every cell in @cells(crossing.trail) { crossing.goes_through(cell) }
}

// The two have a meeting, and the grid doesn't show it.
pub spec fn is_missing(sketch: Sketch, pair: Pair) -> Bool {
  pair.meets_on(sketch.trail)
    and every meeting: Meeting { not (meeting.pair() == pair and meeting.is_shown_by(sketch)) }
}

// Where the passer was a minute earlier.
fn Meeting.approach(self, trail: Trail) -> Int {
  trail.place_after(@passer, trail.steps_to(@passer, @place) - 1)
}

// What the meeting looks like in the grid: one hiker waits, and the other walks up.
pub fn Meeting.hats(self, trail: Trail) -> List<Hat> {
  claim if @is_on(trail) { result == @cells(trail) }

  [
    Hat { hiker: @aside, minute: @minute - 1, place: @place },
    Hat { hiker: @aside, minute: @minute, place: @place },
    Hat { hiker: @passer, minute: @minute - 1, place: @approach(trail) },
    Hat { hiker: @passer, minute: @minute, place: @place },
  ]
}

pub fn Meeting.verdict(self, sketch: Sketch) -> Verdict {
  claim if sketch.is_whole() and @is_on(sketch.trail) {
    (result != :no) == @is_allowed_by(sketch) and (result == :yes) == @is_shown_by(sketch)
  }

  both(
    sketch.waits_at(@aside, @minute, @place),
    both(
      sketch.is_at(@passer, @minute - 1, @approach(sketch.trail)),
      sketch.is_at(@passer, @minute, @place),
    ),
  )
}

// Oncoming hikers are level with each other when their steps add up to the whole way across.
fn could_be_level(sketch: Sketch, pair: Pair, minute: Int) -> Bool {
  a = sketch.reaches[pair.one]
  b = sketch.reaches[pair.other]
  a.slowest[minute] + b.slowest[minute]
    <= sketch.trail.far_end()
    <= a.fastest[minute] + b.fastest[minute]
}

pub spec fn is_way_for(sketch: Sketch, pair: Pair, way: Meeting) -> Bool {
  way.pair() == pair and way.is_allowed_by(sketch)
}

// The ways in which a sketch still lets two oncoming hikers meet, earliest first.
pub fn ways_to_meet(sketch: Sketch, pair: Pair) -> List<Meeting> {
  spec is_sensible = sketch.is_whole() and pair.meets_on(sketch.trail)
  claim if is_sensible {
    every meeting: Meeting { result.has(meeting) == is_way_for(sketch, pair, meeting) }
  }

  var found = List<Meeting>()
  for minute in 1..sketch.trail.last_minute + 1 {
    invariant if is_sensible {
      every way: Meeting {
        found.has(way) == (is_way_for(sketch, pair, way) and way.minute < minute)
      }
    }

    if not could_be_level(sketch, pair, minute) { continue }
    for at, place in sketch.trail.niches {
      invariant if is_sensible {
        every way: Meeting {
          is_done = way.minute < minute
            or (way.minute == minute and sketch.trail.niches[..at].has(way.place))
          found.has(way) == (is_way_for(sketch, pair, way) and is_done)
        }
      }

      if sketch.is_at(pair.one, minute, place) == :no { continue }
      if sketch.is_at(pair.other, minute, place) == :no { continue }
      one_aside = Meeting { minute, place, aside: pair.one, passer: pair.other }
      other_aside = Meeting { minute, place, aside: pair.other, passer: pair.one }
      if one_aside.verdict(sketch) != :no { found.push(one_aside) }
      if other_aside.verdict(sketch) != :no { found.push(other_aside) }
    }
  }

  found
}

// Whether two hikers met in a way that fits a description.
pub fn met(sketch: Sketch, pair: Pair, fits: fn(Meeting) -> Bool) -> Verdict {
  spec is_sensible = sketch.is_whole() and pair.meets_on(sketch.trail)
  claim if is_sensible {
    (result != :no) == any way: Meeting { is_way_for(sketch, pair, way) and fits(way) }
  }

  claim if is_sensible {
    (result == :yes) == any way: Meeting {
      is_way_for(sketch, pair, way) and fits(way) and way.is_shown_by(sketch)
    }
  }

  var verdict = Verdict.no
  ways = ways_to_meet(sketch, pair)
  prove every way in ways {
    if is_sensible { is_way_for(sketch, pair, way) }
  }

  for at, meeting in ways {
    invariant if is_sensible {
      (verdict != :no) == (any way in ways[..at] { fits(way) })
        and (verdict == :yes) == (any way in ways[..at] { fits(way) and way.is_shown_by(sketch) })
    }

    if fits(meeting) { verdict = either(verdict, meeting.verdict(sketch)) }
  }

  verdict
}

// The bounds are the minutes of two of the ways to meet, and are only none if there's no way.
pub spec fn spans_the_ways(bounds: Bounds?, sketch: Sketch, pair: Pair) -> Bool {
  if not (sketch.is_whole() and pair.meets_on(sketch.trail)) { return true }
  known = bounds else return every way: Meeting { not is_way_for(sketch, pair, way) }
  can_meet_in(sketch, pair, known.least) and can_meet_in(sketch, pair, known.most)
}

spec fn can_meet_in(sketch: Sketch, pair: Pair, minute: Int) -> Bool {
  any way: Meeting { is_way_for(sketch, pair, way) and way.minute == minute }
}

// When two hikers met, or none if the sketch leaves them no way to.
pub fn minute_met(sketch: Sketch, pair: Pair) -> Bounds? {
  claim spans_the_ways(result, sketch, pair)

  ways = ways_to_meet(sketch, pair)
  Bounds { least: (try ways.first()).minute, most: (try ways.last()).minute }
}

// The meeting of two hikers, if it's already in the grid.
pub fn drawn(sketch: Sketch, pair: Pair) -> Meeting? {
  claim if sketch.is_whole() and pair.meets_on(sketch.trail) {
    (result is none) == is_missing(sketch, pair)
      and if result is some(met) { met.pair() == pair and met.is_shown_by(sketch) }
  }

  ways_to_meet(sketch, pair).first_where(meeting => meeting.verdict(sketch) == :yes)
}

// All the meetings that are in the grid, earliest first.
pub fn all_drawn(sketch: Sketch) -> List<Meeting> {
  meetings = sketch.trail.oncoming_pairs().filter_map(pair => drawn(sketch, pair))
  meetings.sorted_by(meeting => (meeting.minute, meeting.place))
}

// The oncoming hikers whose meeting isn't in the grid yet.
pub fn missing_pairs(sketch: Sketch) -> List<Pair> {
  claim if sketch.is_whole() {
    every pair: Pair { result.has(pair) == is_missing(sketch, pair) }
  }

  sketch.trail.oncoming_pairs().filter(pair => drawn(sketch, pair) is none)
}
