// Why two hikers can't have met in some way.
import ./deduce { Obstacle, could_attend, fewest }
import ./meeting { Meeting }
import ./remark { Remark }
import ./sketch { Sketch }
import ./trail { Trail }

// Each route that would take the hiker through the way breaks one of the remarks, or is spoiled by
// one of the obstacles.
pub data Reason { way: Meeting, hiker: Int, remarks: List<Remark>, obstacles: List<Obstacle> }

// The search finds the hiker no route, even if it only heeds what the reason quotes and names.
pub spec fn Reason.is_enough(self, sketch: Sketch) -> Bool {
  @way.involves(@hiker)
    and not could_attend(sketch, @remarks, @hiker, @way)
    and are_enough(sketch, @remarks, @hiker, @way, @obstacles)
}

fn are_enough(
  sketch: Sketch,
  remarks: [Remark],
  hiker: Int,
  way: Meeting,
  named: [Obstacle],
) -> Bool {
  claim if identical(named, obstacles_to(sketch.trail, hiker)) {
    result == not could_attend(sketch, remarks, hiker, way)
  }

  waived = obstacles_to(sketch.trail, hiker).filter(obstacle => not named.has(obstacle))
  not could_attend(sketch, remarks, hiker, way, waived: waived)
}

// The shortest reason that the remarks give, and of two as short, the one in the hiker's own words.
// It's none if the way suits both hikers.
pub fn reason_against(sketch: Sketch, remarks: [Remark], way: Meeting) -> Reason? {
  claim (result is none)
    == (could_attend(sketch, remarks, way.aside, way)
      and could_attend(sketch, remarks, way.passer, way))
  claim if result is some(reason) {
    reason.way == way
      and reason.is_enough(sketch)
      and every quoted in reason.remarks { remarks.has(quoted) }
  }

  reasons = [way.aside, way.passer].filter_map(hiker => reason_for(sketch, remarks, way, hiker))
  reasons.min_by(reason => {
    hearsay = reason.remarks.count(remark => remark.speaker != reason.hiker)
    (reason.remarks.size, reason.obstacles.size, hearsay)
  })
}

// The remarks are pared down first, so that none is quoted where the rules would do.
fn reason_for(sketch: Sketch, remarks: [Remark], way: Meeting, hiker: Int) -> Reason? {
  proved require way.involves(hiker)
  claim (result is none) == could_attend(sketch, remarks, hiker, way)
  claim if result is some(reason) {
    reason.way == way
      and reason.is_enough(sketch)
      and every quoted in reason.remarks { remarks.has(quoted) }
  }

  possible = obstacles_to(sketch.trail, hiker)
  if not are_enough(sketch, remarks, hiker, way, possible) { return none }
  quoted = fewest(remarks, kept => are_enough(sketch, kept, hiker, way, possible))
  obstacles = fewest(possible, kept => are_enough(sketch, quoted, hiker, way, kept))
  Reason { way, hiker, remarks: quoted, obstacles }
}

// Someone who's in the way can be seen in the grid, so those obstacles are the last to be dropped.
fn obstacles_to(trail: Trail, hiker: Int) -> List<Obstacle> {
  claim every other in 0..trail.hikers.size {
    result.has(:in_the_way(other)) == (other != hiker)
      and result.has(:out_of_reach(other)) == trail.has_oncoming(hiker, other)
  }

  others = trail.everyone().filter(other => other != hiker)
  trail.oncoming(hiker).map(other => Obstacle.out_of_reach(other))
    + others.map(other => Obstacle.in_the_way(other))
}
