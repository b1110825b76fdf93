// What the brief says must always be true, proved of every Crossing. None of this runs.
import ./crossing { Crossing, Move, clash }
import ./marks { Hat }
import ./trail { Route, Trail }

spec fn has_hiker(crossing: Crossing, hiker: Int) -> Bool { 0 <= hiker < crossing.routes.size }

spec fn has_minute(crossing: Crossing, minute: Int) -> Bool {
  0 <= minute <= crossing.trail.last_minute
}

// The two are at the same niche, and just one of them is in it.
spec fn pass_at(crossing: Crossing, one: Int, other: Int, minute: Int) -> Bool {
  place = crossing.place(one, minute)
  place == crossing.place(other, minute)
    and crossing.trail.niches.has(place)
    and crossing.is_in_niche(one, minute) != crossing.is_in_niche(other, minute)
}

pub proof fn nobody_steps_backward(crossing: Crossing, hiker: Int, early: Int, late: Int) {
  require has_hiker(crossing, hiker) and 0 <= early <= late <= crossing.trail.last_minute
  claim {
    eastward = crossing.place(hiker, late) - crossing.place(hiker, early)
    forward = if crossing.trail.hikers[hiker].heading == :east { eastward } else { -eastward }
    0 <= forward <= late - early
  }

  if early < late { nobody_steps_backward(crossing, hiker, early, late - 1) }
}

pub proof fn everyone_gets_across(crossing: Crossing, hiker: Int) {
  require has_hiker(crossing, hiker)

  spec ends = (crossing.place(hiker, 0), crossing.place(hiker, crossing.trail.last_minute))
  spec east_end = crossing.trail.planks + 1
  claim ends
    == if crossing.trail.hikers[hiker].heading == :east { (0, east_end) } else { (east_end, 0) }
}

// Two hikers at one place on the walkway are never both in its niche, or both on its plank.
pub proof fn a_niche_holds_one_person(crossing: Crossing, one: Int, other: Int, minute: Int) {
  require has_hiker(crossing, one) and has_hiker(crossing, other) and one != other
  require has_minute(crossing, minute)
  require crossing.place(one, minute) == crossing.place(other, minute)
  claim not (crossing.is_in_niche(one, minute) and crossing.is_in_niche(other, minute))
  claim if crossing.trail.is_plank(crossing.place(one, minute)) {
    pass_at(crossing, one, other, minute)
  }
}

// If one hiker is west of another and later east of them, whichever ways they're heading, then in
// between one of them stood in a niche while the other went by.
pub proof fn passing_takes_a_niche(
  crossing: Crossing,
  one: Int,
  other: Int,
  early: Int,
  late: Int,
) {
  require has_hiker(crossing, one) and has_hiker(crossing, other)
  require 0 <= early < late <= crossing.trail.last_minute
  require crossing.place(one, early) < crossing.place(other, early)
  require crossing.place(one, late) > crossing.place(other, late)
  claim any minute in early..late { pass_at(crossing, one, other, minute) }

  next = early + 1
  if crossing.place(one, next) < crossing.place(other, next) {
    passing_takes_a_niche(crossing, one, other, next, late)
  } else {
    last = crossing.trail.last_minute
    nobody_steps_backward(crossing, one, 0, early)
    nobody_steps_backward(crossing, other, 0, early)
    nobody_steps_backward(crossing, one, next, late)
    nobody_steps_backward(crossing, other, next, late)

    // Neither has gone past an end.
    nobody_steps_backward(crossing, one, late, last)
    nobody_steps_backward(crossing, other, late, last)
    prove pass_at(crossing, one, other, next)
  }
}

pub spec fn are_together(crossing: Crossing, one: Int, other: Int, minute: Int) -> Bool {
  has_minute(crossing, minute) and crossing.place(one, minute) == crossing.place(other, minute)
}

pub proof fn oncoming_hikers_meet_at_a_niche(crossing: Crossing, one: Int, other: Int) {
  require crossing.trail.has_oncoming(one, other)
  claim any minute in 0..crossing.trail.last_minute { pass_at(crossing, one, other, minute) }

  if crossing.trail.hikers[one].heading == :east {
    passing_takes_a_niche(crossing, one, other, 0, crossing.trail.last_minute)
  } else {
    passing_takes_a_niche(crossing, other, one, 0, crossing.trail.last_minute)
  }
}

pub proof fn oncoming_hikers_meet_only_once(
  crossing: Crossing,
  one: Int,
  other: Int,
  early: Int,
  late: Int,
) {
  require crossing.trail.has_oncoming(one, other)
  require early < late and are_together(crossing, one, other, early)
  claim not are_together(crossing, one, other, late)

  if has_minute(crossing, late) {
    // They can't both stay, and after that they only get further apart.
    prove not are_together(crossing, one, other, early + 1)
    nobody_steps_backward(crossing, one, early + 1, late)
    nobody_steps_backward(crossing, other, early + 1, late)
  }
}

// Rules that refused everything would keep the promises above, so this says what they must allow.
pub proof fn a_proper_pass_is_allowed(trail: Trail, niche: Int, beside: Int, are_oncoming: Bool) {
  require trail.has_niche(niche) and beside != niche

  spec aside = Move { from: niche, to: niche }
  spec passer = Move { from: beside, to: niche }
  claim clash(trail, aside, passer, are_oncoming) is none
  claim clash(trail, passer, aside, are_oncoming) is none
}

// README.md's rules for two hikers in one minute, worded without `clash`.
spec fn leave_each_other_room(
  trail: Trail,
  routes: [Route],
  one: Int,
  other: Int,
  minute: Int,
) -> Bool {
  (one_was, one_is) =
    (trail.place_after(one, routes[one][minute - 1]), trail.place_after(one, routes[one][minute]))
  (other_was, other_is) = (
    trail.place_after(other, routes[other][minute - 1]),
    trail.place_after(other, routes[other][minute]),
  )
  if one_is != other_is {
    not (one_is == other_was and other_is == one_was)
  } else if 1 <= one_is <= trail.planks {
    trail.niches.has(one_is) and (one_was == one_is) != (other_was == other_is)
  } else {
    trail.hikers[one].heading == trail.hikers[other].heading
  }
}

pub proof fn whatever_keeps_the_rules_is_accepted(trail: Trail, routes: [Route]) {
  require routes.size == trail.hikers.size
  require every route in routes {
    route.size == trail.last_minute + 1
      and route[0] == 0
      and route[trail.last_minute] == trail.planks + 1
      and every minute in 1..route.size {
        route[minute] == route[minute - 1] or route[minute] == route[minute - 1] + 1
      }
  }

  require every one in 0..routes.size {
    every other in 0..routes.size {
      every minute in 1..=trail.last_minute {
        one == other or leave_each_other_room(trail, routes, one, other, minute)
      }
    }
  }

  claim Crossing.of(trail, routes) is not none
}

// Nor is the player ever stopped from marking a crossing, or made to rub out part of it.
pub proof fn a_crossing_can_be_marked(crossing: Crossing, one: Hat, other: Hat) {
  require crossing.goes_through(one) and crossing.goes_through(other)
  claim one.is_within_reach(crossing.trail) and one.fits(other, crossing.trail)

  nobody_steps_backward(crossing, one.hiker, 0, one.minute)
  nobody_steps_backward(crossing, one.hiker, one.minute, crossing.trail.last_minute)
  nobody_steps_backward(
    crossing,
    one.hiker,
    min(one.minute, other.minute),
    max(one.minute, other.minute),
  )
}
