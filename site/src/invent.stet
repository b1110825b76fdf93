// Makes up a walkway, and a lawful crossing of it.
import random { Rng }
import ./crossing { Crossing }
import ./deduce { holds_up }
import ./level { Level }
import ./sketch { Sketch }
import ./trail { Color, Heading, Hiker, Trail }

pub fn invent_crossing(level: Level, edit rng: Rng) -> Crossing {
  // The first hikers often leave no way through for the last, and then it's quickest to start over.
  loop {
    trail = invent_trail(level, edit rng)
    var sketch = Sketch.blank(trail)
    order = rng.sample(trail.everyone(), level.hikers)
    if order.all(hiker => wander(edit sketch, hiker, edit rng)) {
      return without_idle_minutes(sketch.crossing() else panic("each route was checked"))
    }
  }
}

fn invent_trail(level: Level, edit rng: Rng) -> Trail {
  eastbound = (level.hikers + rng.below(2)) / 2
  var hikers = List<Hiker>()
  for at, color in rng.sample(Color.all[..level.hikers], level.hikers) {
    hikers.push(Hiker { color, heading: if at < eastbound { Heading.east } else { :west } })
  }

  Trail {
    planks: level.planks,
    niches: invent_niches(level, edit rng),
    last_minute: level.planks + 1 + level.slack,
    hikers,
  }
}

// The niches aren't all in one clump, or on the outermost planks, where hardly anyone could meet.
fn invent_niches(level: Level, edit rng: Rng) -> List<Int> {
  inner_planks = List.filled_by(level.planks - 2, at => at + 2)
  loop {
    niches = rng.sample(inner_planks, level.niches).sorted()
    if niches[level.niches - 1] - niches[0] >= level.niches { return niches }
  }
}

// Gives a hiker a random route that gets along with those so far. Returns false if there's none.
fn wander(edit sketch: Sketch, hiker: Int, edit rng: Rng) -> Bool {
  if not holds_up(sketch, [], hiker) { return false }
  minute = sketch.first_gap(hiker) else return true
  reach = copy sketch.reaches[hiker]
  steps = reach.slowest[minute]
  would_wait = rng.chance(urge_to_wait(sketch.trail, hiker, steps))
  for choice in if would_wait { [steps, steps + 1] } else { [steps + 1, steps] } {
    sketch.reaches[hiker].pin(minute, choice)
    if wander(edit sketch, hiker, edit rng) { return true }
    sketch.reaches[hiker] = reach
  }

  false
}

// Nobody likes to linger on a bare plank.
fn urge_to_wait(trail: Trail, hiker: Int, steps: Int) -> F64 {
  if steps == 0 {
    0.3
  } else if trail.has_niche(trail.place_after(hiker, steps)) {
    0.3
  } else {
    0.06
  }
}

// Ends the crossing when the last hiker arrives.
fn without_idle_minutes(crossing: Crossing) -> Crossing {
  far_end = crossing.trail.far_end()
  arrivals = crossing.routes.map(route => route.count(steps => steps < far_end))
  last_minute = arrivals.max() else panic("every level has hikers")
  routes: List<List<Int>> = crossing.routes.map(route => route[..last_minute + 1])
  Crossing.of(Trail { ..crossing.trail, last_minute }, routes) else panic("nobody moved after that")
}
