// What each remark means, in terms of where everyone was. None of this runs, and it's kept apart
// from remark.stet, whose judging is proved to agree with it.
import ./crossing { Crossing }
import ./promises { are_together }
import ./remark { Remark }
import ./trail { Trail }

// The remark is about hikers, minutes and planks that there are, and only oncoming hikers meet.
pub spec fn makes_sense(remark: Remark, trail: Trail) -> Bool {
  0 <= remark.speaker < trail.hikers.size and match remark.fact {
    :set_off_before(other) | :arrived_before(other) => 0 <= other < trail.hikers.size
    :froze(place) | :sheltered(place, _) => 1 <= place <= trail.planks
    :seen(minute, place) => 0 <= minute <= trail.last_minute and 1 <= place <= trail.planks
    :met_nth(other, _) | :met_at(other, _) | :stood_aside_for(other) =>
      trail.has_oncoming(remark.speaker, other)
    else => true
  }
}

pub spec fn is_true_of(remark: Remark, crossing: Crossing) -> Bool {
  if not makes_sense(remark, crossing.trail) { return false }
  me = remark.speaker
  trail = crossing.trail
  far_end = trail.planks + 1
  match remark.fact {
    :waited(times) => times_waited(crossing, me, 1, trail.planks) == times
    :set_off(minute) => takes_step(crossing, me, 1, minute)
    :arrived(minute) => takes_step(crossing, me, far_end, minute)
    :set_off_before(other) => gets_there_first(crossing, me, other, 1)
    :arrived_before(other) => gets_there_first(crossing, me, other, far_end)
    :froze(place) => times_waited(crossing, me, place, place) > 0
    :sheltered(place, times) => times_waited(crossing, me, place, place) == times
    :never_froze => every place in 1..=trail.planks {
      trail.niches.has(place) or times_waited(crossing, me, place, place) == 0
    }
    :never_in_niche => every place in trail.niches { times_waited(crossing, me, place, place) == 0 }
    :seen(minute, place) => crossing.place(me, minute) == place
    :met_nth(other, rank) => turn_among(crossing, me, other, trail.oncoming(me)) == rank
    :met_at(other, place) => any minute in 0..=trail.last_minute {
      are_together(crossing, me, other, minute) and crossing.place(me, minute) == place
    }
    :stood_aside_for(other) => any minute in 0..=trail.last_minute {
      are_together(crossing, me, other, minute) and crossing.is_in_niche(me, minute)
    }
  }
}

// The minutes that a hiker spent still, at the places from `west` to `east`.
pub spec fn times_waited(crossing: Crossing, hiker: Int, west: Int, east: Int) -> Int {
  range_list(1, crossing.trail.last_minute + 1)
    .count(minute => is_still(crossing, hiker, west, east, minute))
}

pub spec fn is_still(crossing: Crossing, hiker: Int, west: Int, east: Int, minute: Int) -> Bool {
  route = crossing.routes[hiker]
  if not (1 <= minute < route.size) { return false }
  place = if crossing.trail.hikers[hiker].heading == :east {
    route[minute]
  } else {
    crossing.trail.planks + 1 - route[minute]
  }

  route[minute - 1] == route[minute] and west <= place <= east
}

pub spec fn takes_step(crossing: Crossing, hiker: Int, step: Int, minute: Int) -> Bool {
  route = crossing.routes[hiker]
  1 <= minute < route.size and route[minute - 1] == step - 1 and route[minute] == step
}

pub spec fn gets_there_first(crossing: Crossing, one: Int, other: Int, steps: Int) -> Bool {
  (ahead, behind) = (crossing.routes[one], crossing.routes[other])
  any minute in 0..min(ahead.size, behind.size) { behind[minute] < steps <= ahead[minute] }
}

pub spec fn turn_among(crossing: Crossing, me: Int, other: Int, rivals: [Int]) -> Int {
  1 + rivals.count(rival => met_before(crossing, me, rival, other))
}

// When `me` met `other`, the oncoming `rival` was already behind them.
spec fn met_before(crossing: Crossing, me: Int, rival: Int, other: Int) -> Bool {
  crossing.trail.has_oncoming(me, rival) and any late in 0..=crossing.trail.last_minute {
    are_together(crossing, me, other, late)
      and any early in 0..late { are_together(crossing, me, rival, early) }
  }
}
