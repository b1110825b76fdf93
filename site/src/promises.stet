// What the brief says must always be true, proved of every Crossing. None of this runs.
import ./crossing { Crossing, Move, clash }
import ./trail { Trail }

spec fn has_hiker(crossing: Crossing, hiker: Int) -> Bool { 0 <= hiker < crossing.routes.size }

spec fn has_minute(crossing: Crossing, minute: Int) -> Bool {
  0 <= minute <= crossing.trail.last_minute
}

// The two are at the same niche, and just one of them is in it.
spec fn pass_at(crossing: Crossing, one: Int, other: Int, minute: Int) -> Bool {
  place = crossing.place(one, minute)
  place == crossing.place(other, minute)
    and crossing.trail.niches.has(place)
    and crossing.is_in_niche(one, minute) != crossing.is_in_niche(other, minute)
}

pub proof fn nobody_steps_backward(crossing: Crossing, hiker: Int, early: Int, late: Int) {
  require has_hiker(crossing, hiker) and 0 <= early <= late <= crossing.trail.last_minute
  claim {
    eastward = crossing.place(hiker, late) - crossing.place(hiker, early)
    forward = if crossing.trail.hikers[hiker].heading == :east { eastward } else { -eastward }
    0 <= forward <= late - early
  }

  if early < late { nobody_steps_backward(crossing, hiker, early, late - 1) }
}

// Two hikers at one place on the walkway are never both in its niche, or both on its plank.
pub proof fn a_niche_holds_one_person(crossing: Crossing, one: Int, other: Int, minute: Int) {
  require has_hiker(crossing, one) and has_hiker(crossing, other) and one != other
  require has_minute(crossing, minute)
  require crossing.place(one, minute) == crossing.place(other, minute)
  claim not (crossing.is_in_niche(one, minute) and crossing.is_in_niche(other, minute))
  claim if crossing.trail.is_plank(crossing.place(one, minute)) {
    pass_at(crossing, one, other, minute)
  }
}

// If one hiker is west of another and later east of them, whichever ways they're heading, then in
// between one of them stood in a niche while the other went by.
pub proof fn passing_takes_a_niche(
  crossing: Crossing,
  one: Int,
  other: Int,
  early: Int,
  late: Int,
) {
  require has_hiker(crossing, one) and has_hiker(crossing, other)
  require 0 <= early < late <= crossing.trail.last_minute
  require crossing.place(one, early) < crossing.place(other, early)
  require crossing.place(one, late) > crossing.place(other, late)
  claim any minute in early..late { pass_at(crossing, one, other, minute) }

  next = early + 1
  if crossing.place(one, next) < crossing.place(other, next) {
    passing_takes_a_niche(crossing, one, other, next, late)
  } else {
    last = crossing.trail.last_minute
    nobody_steps_backward(crossing, one, 0, early)
    nobody_steps_backward(crossing, other, 0, early)
    nobody_steps_backward(crossing, one, next, late)
    nobody_steps_backward(crossing, other, next, late)
    nobody_steps_backward(crossing, one, late, last)
    nobody_steps_backward(crossing, other, late, last)
    prove pass_at(crossing, one, other, next)
  }
}

// Rules that refused everything would keep the promises above, so this says what they must allow.
pub proof fn a_proper_pass_is_allowed(trail: Trail, niche: Int, beside: Int, are_opposed: Bool) {
  require trail.has_niche(niche) and beside != niche

  spec aside = Move { from: niche, to: niche }
  spec passer = Move { from: beside, to: niche }
  claim clash(trail, aside, passer, are_opposed) is none
  claim clash(trail, passer, aside, are_opposed) is none
}
