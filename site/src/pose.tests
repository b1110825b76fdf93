import ./level { Level }
import ./plain { walks_of }
import ./samples { blue, invented, hat, red, sample_crossing, sketch_of, yellow }

fn pose_of(hiker: Int, time: F64) -> Pose {
  pose_at(Sketch.complete(sample_crossing()), hiker, time) else panic("the grid is full")
}

test "on the minute, each hiker is just where the grid says" {
  expect pose_of(red, 3.0) == Pose { hiker: red, x: 2.0, depth: 1.0, mood: :hiding }
  expect pose_of(blue, 3.0) == Pose { hiker: blue, x: 2.0, depth: 0.0, mood: :walking }
  expect pose_of(yellow, 7.0) == Pose { hiker: yellow, x: 1.0, depth: 0.0, mood: :frozen }
}

test "hikers who share an end stand apart" {
  expect pose_of(red, 0.0).x == 0.0
  expect pose_of(blue, 0.0).x == 4.85 and pose_of(yellow, 0.0).x == 5.15
}

test "a hiker is all the way into the niche before the other is near" {
  expect pose_of(red, 2.5).depth == 1.0 and pose_of(blue, 2.5).x > 2.3
}

test "nobody drifts backward between the minutes" {
  for tick in 0..160 {
    (now, next) = (F64(tick) / 20.0, F64(tick + 1) / 20.0)
    expect pose_of(red, next).x >= pose_of(red, now).x
    expect pose_of(yellow, next).x <= pose_of(yellow, now).x
  }
}

test "a hiker whose place is open isn't shown" {
  expect poses(sketch_of([hat(blue, 2, 3)]), 2.0).map(pose => pose.hiker) == [blue]
}

fn everyone_at(sketch: Sketch, time: F64) -> List<Pose> {
  poses(sketch, time).sorted_by(pose => pose.hiker)
}

test "in crossings of each level, everyone is where the grid says on each minute" {
  for crossing in invented(each(Level.all), 60) {
    trail = crossing.trail
    sketch = Sketch.complete(crossing)
    for minute in trail.minutes() {
      shown = everyone_at(sketch, F64(minute))
      expect shown.map(pose => pose.hiker) == trail.everyone()
      for hiker, walk in walks_of(crossing) {
        (pose, place) = (shown[hiker], walk[minute])
        if place == 0 or place == trail.planks + 1 {
          expect pose.mood == :resting and pose.depth == 0.0 and (pose.x - F64(place)).abs() < 0.5
          expect shown.all(other => other.hiker == hiker or (other.x - pose.x).abs() > 0.29)
        } else if walk[minute - 1] != place {
          expect pose == Pose { hiker, x: F64(place), depth: 0.0, mood: :walking }
        } else if trail.niches.has(place) {
          expect pose == Pose { hiker, x: F64(place), depth: 1.0, mood: :hiding }
        } else {
          expect pose == Pose { hiker, x: F64(place), depth: 0.0, mood: :frozen }
        }
      }

      // Whoever is in a niche is drawn first, and so behind.
      drawn = poses(sketch, F64(minute))
      expect drawn[..drawn.count(pose => pose.mood == :hiding)].all(pose => pose.mood == :hiding)
    }
  }
}

test "in crossings of each level, nobody goes backward, jumps or bumps between the minutes" {
  set_time_limit(60s)
  for crossing in invented(each(Level.all), 60) {
    trail = crossing.trail
    sketch = Sketch.complete(crossing)

    // The playback's last frame comes a little after the last minute.
    for tick in 0..trail.last_minute * 20 + 4 {
      now = everyone_at(sketch, F64(tick) / 20.0)
      next = everyone_at(sketch, F64(tick + 1) / 20.0)
      for hiker, who in trail.hikers {
        eastward = next[hiker].x - now[hiker].x
        forward = if who.heading == :east { eastward } else { -eastward }
        expect 0.0 <= forward < 0.12 and (next[hiker].depth - now[hiker].depth).abs() < 0.17
      }

      for Pair { one, other } in trail.pairs() {
        (a, b) = (now[one], now[other])
        distance = (a.x - b.x).abs()
        if distance > 0.35 or not (1.0 <= a.x <= F64(trail.planks)) { continue }

        // As two close in, one is right inside the niche. As they part, that one is stepping out,
        // and the other may be stepping in.
        if (next[one].x - next[other].x).abs() < distance {
          expect min(a.depth, b.depth) == 0.0 and max(a.depth, b.depth) == 1.0
        } else {
          expect 0.4 < a.depth + b.depth < 1.01
        }
      }
    }
  }
}

test "in crossings of each level, the clock is never far ahead of the picture, or far behind" {
  for crossing in invented(each(Level.all), 10) {
    sketch = Sketch.complete(crossing)
    for tick in 0..crossing.trail.last_minute * 20 + 4 {
      time = F64(tick) / 20.0
      on_the_minute = everyone_at(sketch, F64(minute_at(crossing.trail, time)))
      for hiker, pose in everyone_at(sketch, time) {
        // The longest step is 1.3 places, from the back of those who wait at an end.
        expect (pose.x - on_the_minute[hiker].x).abs() < 0.6 * 1.3
      }
    }
  }
}
