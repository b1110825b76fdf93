import ./samples { blue, red, sample_routes, sample_trail, yellow }

fn clash_of(one: (Int?, Int), other: (Int?, Int), are_oncoming: Bool = true) -> Clash? {
  moves = (Move { from: one.0, to: one.1 }, Move { from: other.0, to: other.1 })
  clash(sample_trail, moves.0, moves.1, are_oncoming)
}

test "each way of breaking the rules has its own name" {
  expect clash_of((2, 3), (3, 2)) == :head_on
  expect clash_of((0, 1), (1, 0)) == :head_on
  expect clash_of((0, 0), (1, 0)) == :at_an_end
  expect clash_of((1, 1), (2, 1)) == :no_room
  expect clash_of((2, 2), (2, 2)) == :niche_full
  expect clash_of((1, 2), (3, 2)) == :nobody_aside
}

test "hikers may pass at a niche, follow each other, and share the end that they start from" {
  expect clash_of((2, 2), (3, 2)) is none
  expect clash_of((1, 2), (2, 3), are_oncoming: false) is none
  expect clash_of((0, 0), (0, 0), are_oncoming: false) is none
}

test "a niche gets the benefit of the doubt, and a bare plank doesn't" {
  expect clash_of((none, 2), (3, 2)) is none
  expect clash_of((none, 1), (none, 1)) == :no_room
}

test "the sample is a crossing, with the right people in the niches" {
  crossing = Crossing.of(sample_trail, sample_routes) else panic("the sample is lawful")
  expect sample_trail.minutes().map(minute => crossing.place(yellow, minute))
    == [5, 5, 4, 3, 3, 2, 1, 1, 0]
  expect sample_trail.minutes().filter(minute => crossing.is_in_niche(red, minute)) == [3]
  expect sample_trail.minutes().filter(minute => crossing.is_in_niche(blue, minute)) == []
  expect sample_trail.minutes().filter(minute => crossing.is_in_niche(yellow, minute)) == [4]
}

test "a route that breaks a rule isn't part of any crossing" {
  wrong_routes: List<Route> = [
    [0, 1, 2, 3, 4, 5, 5, 5, 5],  // It walks through Blue.
    [0, 1, 2, 2, 3, 4, 3, 4, 5],  // It steps backward.
    [0, 1, 2, 2, 3, 5, 5, 5, 5],  // It jumps a plank.
    [0, 1, 2, 2, 3, 4, 4, 4, 4],  // It never arrives.
    [0, 1, 2, 2, 3, 4, 5],
  ]
  for route in wrong_routes {
    expect Crossing.of(sample_trail, [route, sample_routes[blue], sample_routes[yellow]]) is none
  }
}

test "one hiker may overtake another who is in a niche" {
  trail = Trail { ..sample_trail, hikers: sample_trail.hikers[1..] }
  slow: Route = [0, 1, 2, 2, 2, 3, 4, 5, 5]
  quick: Route = [0, 0, 1, 2, 3, 4, 5, 5, 5]
  expect Crossing.of(trail, [slow, quick]) is not none
  expect Crossing.of(Trail { ..trail, niches: [2] }, [slow, quick]) is none
}
