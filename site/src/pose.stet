// How each hiker looks at any moment, including those between the minutes.
import ./sketch { Sketch }
import ./trail { Pair, Trail }

pub type Mood = resting | walking | hiding | frozen

// `x` is in places from the west end, and `depth` goes from 0 on the planks to 1 in a niche.
pub data Pose { hiker: Int, x: F64, depth: F64, mood: Mood }

// How far apart hikers stand when they share an end, in places.
const elbow_room = 0.3

// Everyone whose place is known, with those in the niches first so that they're drawn behind.
pub fn poses(sketch: Sketch, time: F64) -> List<Pose> {
  known = sketch.trail.everyone().filter_map(hiker => pose_at(sketch, hiker, time))
  known.sorted_by(pose => pose.mood != :hiding)
}

// The minute that the picture is nearest to, which is the one that the clock and the words are for.
pub fn minute_at(trail: Trail, time: F64) -> Int {
  time.round().to_int_clamped(0, trail.last_minute)
}

fn pose_at(sketch: Sketch, hiker: Int, time: F64) -> Pose? {
  // A time of 2.1 is early in the move that ends at minute 3.
  minute = time.ceil().to_int_clamped(0, sketch.trail.last_minute)
  to = try still_pose(sketch, hiker, minute)
  progress = time - F64(minute - 1)
  if progress >= 1.0 { return to }
  from = try still_pose(sketch, hiker, minute - 1)

  // Ducking into a niche is done early in the minute, before anyone comes by.

  Pose {
    hiker,
    x: blend(from.x, to.x, progress * 1.15),
    depth: blend(from.depth, to.depth, progress * 2.2),
    mood: if from.x != to.x { :walking } else { to.mood },
  }
}

// Eases from one number to another as `progress` goes from 0 to 1.
fn blend(from: F64, to: F64, progress: F64) -> F64 {
  if progress >= 1.0 { return to }  // The sum below can overshoot by a rounding error.
  t = max(progress, 0.0)
  from + (to - from) * t * t * (3.0 - 2.0 * t)
}

fn still_pose(sketch: Sketch, hiker: Int, minute: Int) -> Pose? {
  trail = sketch.trail
  step = try sketch.move(hiker, minute)
  x = F64(step.to)
  if not trail.is_plank(step.to) {
    Pose { hiker, x: x + offset_at_end(trail, hiker), depth: 0.0, mood: :resting }
  } else if step.is_in_niche(trail) {
    Pose { hiker, x, depth: 1.0, mood: :hiding }
  } else {
    Pose { hiker, x, depth: 0.0, mood: if step.from == step.to { :frozen } else { :walking } }
  }
}

fn offset_at_end(trail: Trail, hiker: Int) -> F64 {
  party = trail.everyone().filter(other => not trail.are_oncoming(Pair(hiker, other)))
  elbow_room * (F64(party.count(other => other < hiker)) - F64(party.size - 1) / 2.0)
}
