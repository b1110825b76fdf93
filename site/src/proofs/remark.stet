// Proves that a full grid judges each remark by what it means.
part of remark

// A hiker takes their nth step in this minute.
spec fn minute_of_step(crossing: Crossing, hiker: Int, step: Int) -> Int {
  minute_after(Sketch.complete(crossing), hiker, step).least
}

proof fn steps_are_timed(crossing: Crossing, hiker: Int, step: Int) {
  require 0 <= hiker < crossing.routes.size and 1 <= step <= crossing.trail.planks + 1

  spec when = minute_after(Sketch.complete(crossing), hiker, step)
  claim when.least == when.most and takes_step(crossing, hiker, step, when.least)
  claim every minute, steps in crossing.routes[hiker] { (steps < step) == (minute < when.least) }
}

proof fn waits_are_counted(crossing: Crossing, hiker: Int, west: Int, east: Int) {
  require 0 <= hiker < crossing.routes.size
    and 1 <= west <= east + 1
    and east <= crossing.trail.planks

  spec is_eastbound = crossing.trail.hikers[hiker].heading == :east
  spec first = if is_eastbound { west } else { crossing.trail.planks + 1 - east }
  spec last = first + east - west + 1
  spec counted = waits_between(Sketch.complete(crossing), hiker, first, last)
  claim counted.least == counted.most and counted.least == times_waited(crossing, hiker, west, east)

  steps_are_timed(crossing, hiker, first)
  steps_are_timed(crossing, hiker, last)
  spec (from, to) = (minute_of_step(crossing, hiker, first), minute_of_step(crossing, hiker, last))
  waits_so_far(crossing, hiker, west, east, first, last, from, to, crossing.trail.last_minute)
}

// Of the minutes from `from` until `to`, those that weren't spent on a step were spent still.
proof fn waits_so_far(
  crossing: Crossing,
  hiker: Int,
  west: Int,
  east: Int,
  first: Int,
  last: Int,
  from: Int,
  to: Int,
  now: Int,
) {
  require 0 <= hiker < crossing.routes.size and 0 <= now <= crossing.trail.last_minute
  require first
    == if crossing.trail.hikers[hiker].heading == :east {
      west
    } else {
      crossing.trail.planks + 1 - east
    }

  require last == first + east - west + 1 and 1 <= first <= last and 1 <= from <= to
  require every minute, steps in crossing.routes[hiker] {
    (steps < first) == (minute < from) and (steps < last) == (minute < to)
  }

  claim range_list(1, now + 1).count(minute => is_still(crossing, hiker, west, east, minute))
    == (min(max(now, from), to) - from)
      - (min(max(crossing.routes[hiker][now], first), last) - first)

  if now > 0 {
    waits_so_far(crossing, hiker, west, east, first, last, from, to, now - 1)
  }
}

spec fn minute_together(crossing: Crossing, one: Int, other: Int) -> Int {
  range_list(0, crossing.trail.last_minute + 1)
      .first_where(minute => are_together(crossing, one, other, minute))
    else 0
}

proof fn together_just_once(crossing: Crossing, one: Int, other: Int) {
  require crossing.trail.has_oncoming(one, other)

  spec when = minute_together(crossing, one, other)
  claim 1 <= when <= crossing.trail.last_minute
  claim every minute in 0..=crossing.trail.last_minute {
    are_together(crossing, one, other, minute) == (minute == when)
  }

  claim crossing.trail.has_niche(crossing.place(one, when))
  claim crossing.is_in_niche(one, when) != crossing.is_in_niche(other, when)

  promises.oncoming_hikers_meet_at_a_niche(crossing, one, other)
  prove every minute in 0..=crossing.trail.last_minute {
    range_list(0, crossing.trail.last_minute + 1)[minute] == minute
  }

  prove are_together(crossing, one, other, when)
  prove every minute in 0..=crossing.trail.last_minute {
    if minute != when { not are_together(crossing, one, other, minute) }
  } by {
    if are_together(crossing, one, other, minute) {
      promises.oncoming_hikers_meet_only_once(
        crossing,
        one,
        other,
        min(minute, when),
        max(minute, when),
      )
    }
  }
}

// A full grid leaves two oncoming hikers one way to meet, which is how they did.
proof fn one_way_is_left(crossing: Crossing, one: Int, other: Int) {
  require crossing.trail.has_oncoming(one, other)

  spec sketch = Sketch.complete(crossing)
  spec when = minute_together(crossing, one, other)
  claim sketch.is_whole() and any way: Meeting { is_way_for(sketch, Pair(one, other), way) }
  claim every way: Meeting {
    if is_way_for(sketch, Pair(one, other), way) {
      way.minute == when
        and way.place == crossing.place(one, when)
        and (way.aside == one) == crossing.is_in_niche(one, when)
        and way.is_shown_by(sketch)
    }
  }

  together_just_once(crossing, one, other)
  spec (aside, passer) = if crossing.is_in_niche(one, when) { (one, other) } else { (other, one) }
  spec actual = Meeting { minute: when, place: crossing.place(one, when), aside, passer }
  promises.nobody_steps_backward(crossing, passer, when - 1, when)
  prove is_way_for(sketch, Pair(one, other), actual)
  prove every way: Meeting {
    if is_way_for(sketch, Pair(one, other), way) { way == actual and way.is_shown_by(sketch) }
  } by {
    prove every cell in way.cells(crossing.trail) {
      crossing.goes_through(cell) and sketch.shows(cell)
    }

    prove are_together(crossing, one, other, way.minute)
  }
}

// If the grid is full, the bounds are just the minute at which the two met.
spec fn is_their_minute(bounds: Bounds?, sketch: Sketch, one: Int, other: Int) -> Bool {
  every crossing: Crossing {
    if sketch == Sketch.complete(crossing) and sketch.trail.has_oncoming(one, other) {
      when = minute_together(crossing, one, other)
      bounds is some(known) and known.least == when and known.most == when
    }
  }
}

proof fn meeting_is_timed(bounds: Bounds?, sketch: Sketch, one: Int, other: Int) {
  require spans_the_ways(bounds, sketch, Pair(one, other))
  claim is_their_minute(bounds, sketch, one, other)

  prove every crossing: Crossing {
    if sketch == Sketch.complete(crossing) and sketch.trail.has_oncoming(one, other) {
      when = minute_together(crossing, one, other)
      bounds is some(known) and known.least == when and known.most == when
    }
  } by {
    one_way_is_left(crossing, one, other)
  }
}

// If the grid is full, the rank is just the turn in which `other` was met among the rivals.
spec fn is_their_turn(rank: Bounds?, sketch: Sketch, me: Int, other: Int, rivals: [Int]) -> Bool {
  every crossing: Crossing {
    if sketch == Sketch.complete(crossing) and sketch.trail.has_oncoming(me, other) {
      turn = turn_among(crossing, me, other, rivals)
      rank is some(known) and known.least == turn and known.most == turn
    }
  }
}

proof fn count_one_more(rank: Bounds, sketch: Sketch, me: Int, other: Int, rivals: [Int], at: Int) {
  require 0 <= at < rivals.size and sketch.trail.has_oncoming(me, rivals[at])
  require is_their_turn(rank, sketch, me, other, rivals[..at])
  claim every crossing: Crossing {
    if sketch == Sketch.complete(crossing) and sketch.trail.has_oncoming(me, other) {
      is_earlier = minute_together(crossing, me, rivals[at]) < minute_together(crossing, me, other)
      rank.least == rank.most
        and turn_among(crossing, me, other, rivals[..at + 1])
          == rank.least + if is_earlier { 1 } else { 0 }
    }
  } by {
    together_just_once(crossing, me, rivals[at])
    together_just_once(crossing, me, other)
  }
}

spec fn is_judged_rightly(remark: Remark, crossing: Crossing, verdict: Verdict) -> Bool {
  verdict == if is_true_of(remark, crossing) { :yes } else { :no }
}

proof fn times_are_judged(remark: Remark, crossing: Crossing) {
  require makes_sense(remark, crossing.trail)
  require remark.fact is :set_off(_)
    | :arrived(_)
    | :set_off_before(_)
    | :arrived_before(_)
    | :seen(_, _)
  claim if remark.verdict(Sketch.complete(crossing)) returns verdict {
    is_judged_rightly(remark, crossing, verdict)
  }

  spec step = if remark.fact is :set_off(_) | :set_off_before(_) {
    1
  } else {
    crossing.trail.planks + 1
  }

  steps_are_timed(crossing, remark.speaker, step)
  if remark.fact is :set_off_before(other) | :arrived_before(other) {
    steps_are_timed(crossing, other, step)
  }
}

proof fn waits_are_judged(remark: Remark, crossing: Crossing) {
  require makes_sense(remark, crossing.trail)
  require remark.fact is :waited(_) | :froze(_) | :sheltered(_, _) | :never_froze | :never_in_niche
  claim if remark.verdict(Sketch.complete(crossing)) returns verdict {
    is_judged_rightly(remark, crossing, verdict)
  }

  // The waits are counted rightly over the whole walkway, and at each place.
  waits_are_counted(crossing, remark.speaker, 1, crossing.trail.planks)
  prove every place in 1..=crossing.trail.planks {
    counted = waits_at(Sketch.complete(crossing), remark.speaker, place)
    counted.least == counted.most
      and counted.least == times_waited(crossing, remark.speaker, place, place)
  } by {
    waits_are_counted(crossing, remark.speaker, place, place)
  }
}

proof fn turns_are_judged(remark: Remark, crossing: Crossing) {
  require makes_sense(remark, crossing.trail) and remark.fact is :met_nth(_, _)
  claim if remark.verdict(Sketch.complete(crossing)) returns verdict {
    is_judged_rightly(remark, crossing, verdict)
  }
}

proof fn meetings_are_judged(remark: Remark, crossing: Crossing, other: Int) {
  require makes_sense(remark, crossing.trail)
  require remark.fact is :met_at(named, _) | :stood_aside_for(named) and named == other
  claim if remark.verdict(Sketch.complete(crossing)) returns verdict {
    is_judged_rightly(remark, crossing, verdict)
  }

  together_just_once(crossing, remark.speaker, other)
  one_way_is_left(crossing, remark.speaker, other)
  spec when = minute_together(crossing, remark.speaker, other)
  prove are_together(crossing, remark.speaker, other, when)
  if remark.fact is :met_at(_, place) {
    prove is_true_of(remark, crossing) == (crossing.place(remark.speaker, when) == place)
    prove if remark.verdict(Sketch.complete(crossing)) returns verdict {
      verdict == Verdict.of(crossing.place(remark.speaker, when) == place)
    }
  } else {
    prove is_true_of(remark, crossing) == crossing.is_in_niche(remark.speaker, when)
    prove if remark.verdict(Sketch.complete(crossing)) returns verdict {
      verdict == Verdict.of(crossing.is_in_niche(remark.speaker, when))
    }
  }
}

pub proof fn a_full_grid_judges_rightly(remark: Remark, crossing: Crossing) {
  require makes_sense(remark, crossing.trail)
  claim if remark.verdict(Sketch.complete(crossing)) returns verdict {
    verdict == if is_true_of(remark, crossing) { :yes } else { :no }
  }

  match remark.fact {
    :met_nth(_, _) => turns_are_judged(remark, crossing)
    :met_at(other, _) | :stood_aside_for(other) => meetings_are_judged(remark, crossing, other)
    :waited(_) | :froze(_) | :sheltered(_, _) | :never_froze | :never_in_niche =>
      waits_are_judged(remark, crossing)
    else => times_are_judged(remark, crossing)
  }
}

spec fn all_make_sense(facts: [Fact], speaker: Int, trail: Trail) -> Bool {
  every fact in facts { makes_sense(Remark { speaker, fact }, trail) }
}
