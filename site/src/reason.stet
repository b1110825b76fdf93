// Why two hikers can't have met in some way.
import ./deduce { Obstacle, could_attend, fewest }
import ./meeting { Meeting }
import ./remark { Remark }
import ./sketch { Sketch }
import ./trail { Trail }

// Each route that would take the hiker through the way breaks one of the remarks, or is spoiled by
// one of the obstacles.
pub data Reason { way: Meeting, hiker: Int, remarks: List<Remark>, obstacles: List<Obstacle> }

// The shortest reason that the remarks give, and of two as short, the one in the hiker's own words.
// It's none if the way suits both hikers.
pub fn reason_against(sketch: Sketch, remarks: [Remark], way: Meeting) -> Reason? {
  reasons = [way.aside, way.passer].filter_map(hiker => reason_for(sketch, remarks, way, hiker))
  reasons.min_by(reason => {
    hearsay = reason.remarks.count(remark => remark.speaker != reason.hiker)
    (reason.remarks.size, reason.obstacles.size, hearsay)
  })
}

// The remarks are pared down first, so that none is quoted where the rules would do.
fn reason_for(sketch: Sketch, remarks: [Remark], way: Meeting, hiker: Int) -> Reason? {
  if could_attend(sketch, remarks, hiker, way) { return none }
  relevant = remarks.filter(remark => remark.concerns(sketch, hiker))
  quoted = fewest(relevant, kept => not could_attend(sketch, kept, hiker, way))
  possible = obstacles_to(sketch.trail, hiker)
  obstacles = fewest(possible, kept => {
    not could_attend(sketch, quoted, hiker, way, waived: possible.filter(it => not kept.has(it)))
  })

  Reason { way, hiker, remarks: quoted, obstacles }
}

// Someone who's in the way can be seen in the grid, so those obstacles are the last to be dropped.
fn obstacles_to(trail: Trail, hiker: Int) -> List<Obstacle> {
  others = trail.everyone().filter(other => other != hiker)
  trail.oncoming(hiker).map(other => Obstacle.out_of_reach(other))
    + others.map(other => Obstacle.in_the_way(other))
}
