import ./samples { blue, mark, red, sample_crossing, sketch_of, yellow }

fn pose_of(hiker: Int, time: F64) -> Pose {
  pose_at(Sketch.complete(sample_crossing()), hiker, time) else panic("the grid is full")
}

test "on the minute, each hiker is just where the grid says" {
  expect pose_of(red, 3.0) == Pose { hiker: red, x: 2.0, depth: 1.0, mood: :hiding }
  expect pose_of(blue, 3.0) == Pose { hiker: blue, x: 2.0, depth: 0.0, mood: :walking }
  expect pose_of(yellow, 7.0) == Pose { hiker: yellow, x: 1.0, depth: 0.0, mood: :frozen }
}

test "hikers who share an end stand apart" {
  expect pose_of(red, 0.0).x == 0.0
  expect pose_of(blue, 0.0).x == 4.85 and pose_of(yellow, 0.0).x == 5.15
}

test "a hiker is all the way into the niche before the other is near" {
  expect pose_of(red, 2.5).depth == 1.0 and pose_of(blue, 2.5).x > 2.3
}

test "nobody drifts backward between the minutes" {
  for tick in 0..160 {
    (now, next) = (F64(tick) / 20.0, F64(tick + 1) / 20.0)
    expect pose_of(red, next).x >= pose_of(red, now).x
    expect pose_of(yellow, next).x <= pose_of(yellow, now).x
  }
}

test "a hiker whose place is open isn't shown" {
  expect poses(sketch_of([mark(blue, 2, 3)]), 2.0).map(pose => pose.hiker) == [blue]
}
