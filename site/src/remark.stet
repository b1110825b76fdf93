// What the hikers say afterward, and whether a grid bears it out.
import ./crossing { Crossing }
import ./meeting { Meeting, is_way_for, met, minute_met, spans_the_ways }
import ./promises { are_together }
import ./sketch { Sketch }
import ./trail { Pair, Trail }
import ./truth { is_still, is_true_of, makes_sense, takes_step, times_waited, turn_among }
import ./verdict { Bounds, Verdict, both, opposite }

part proofs/remark

pub type Fact =
  | waited(times: Int)
  | set_off(minute: Int)
  | arrived(minute: Int)
  | set_off_before(other: Int)
  | arrived_before(other: Int)
  | froze(place: Int)
  | sheltered(place: Int, times: Int)
  | never_froze
  | never_in_niche
  | seen(minute: Int, place: Int)
  | met_nth(other: Int, rank: Int)
  | met_at(other: Int, place: Int)
  | stood_aside_for(other: Int)

pub data Remark { speaker: Int, fact: Fact }

// It's `no` only if every way to finish the grid makes the remark false, and `yes` only if every
// lawful way makes it true. For a full grid it's never `maybe`.
pub fn Remark.verdict(self, sketch: Sketch) -> Verdict {
  me = @speaker
  trail = sketch.trail
  match @fact {
    :waited(times) => waits(sketch, me).equals(times)
    :set_off(minute) => start(sketch, me).equals(minute)
    :arrived(minute) => finish(sketch, me).equals(minute)
    :set_off_before(other) => start(sketch, me).is_below(start(sketch, other))
    :arrived_before(other) => finish(sketch, me).is_below(finish(sketch, other))
    :froze(place) => opposite(never_waited(sketch, me, [place]))
    :sheltered(place, times) => waits_at(sketch, me, place).equals(times)
    :never_froze => never_waited(sketch, me, trail.bare_planks())
    :never_in_niche => never_waited(sketch, me, trail.niches)
    :seen(minute, place) => sketch.is_at(me, minute, place)
    :met_nth(other, rank) => rank_met(sketch, me, other)?.equals(rank) else :no
    :met_at(other, place) => met(sketch, Pair(me, other), meeting => meeting.place == place)
    :stood_aside_for(other) => met(sketch, Pair(me, other), meeting => meeting.aside == me)
  }
}

pub fn Remark.is_about_meeting(self) -> Bool {
  @fact is :met_nth(_, _) | :met_at(_, _) | :stood_aside_for(_)
}

// Whether a hiker's route has any bearing on the remark.
pub fn Remark.concerns(self, sketch: Sketch, hiker: Int) -> Bool {
  hiker == @speaker or match @fact {
    :set_off_before(other) | :arrived_before(other) => hiker == other
    :met_at(other, _) | :stood_aside_for(other) => hiker == other
    :met_nth(_, _) => sketch.trail.are_oncoming(Pair(@speaker, hiker))
    else => false
  }
}

// The first minute by which a hiker had taken so many steps.
fn minute_after(sketch: Sketch, hiker: Int, steps: Int) -> Bounds {
  reach = sketch.reaches[hiker]
  Bounds {
    least: reach.fastest.partition_point(taken => taken < steps),
    most: reach.slowest.partition_point(taken => taken < steps),
  }
}

fn start(sketch: Sketch, hiker: Int) -> Bounds { minute_after(sketch, hiker, 1) }

fn finish(sketch: Sketch, hiker: Int) -> Bounds {
  minute_after(sketch, hiker, sketch.trail.far_end())
}

// How often a hiker waited from their `first` step until their `last`. Each minute between the two
// that wasn't spent on a step is a wait.
fn waits_between(sketch: Sketch, hiker: Int, first: Int, last: Int) -> Bounds {
  (from, to) = (minute_after(sketch, hiker, first), minute_after(sketch, hiker, last))
  steps = last - first
  Bounds { least: max(0, to.least - from.most - steps), most: to.most - from.least - steps }
}

fn waits(sketch: Sketch, hiker: Int) -> Bounds {
  waits_between(sketch, hiker, 1, sketch.trail.far_end())
}

fn waits_at(sketch: Sketch, hiker: Int, place: Int) -> Bounds {
  steps = sketch.trail.steps_to(hiker, place)
  waits_between(sketch, hiker, steps, steps + 1)
}

fn never_waited(sketch: Sketch, hiker: Int, places: [Int]) -> Verdict {
  claim (result == :yes)
    == every place in places { waits_at(sketch, hiker, place).equals(0) == :yes }
  claim (result == :no) == any place in places { waits_at(sketch, hiker, place).equals(0) == :no }

  var verdict = Verdict.yes
  for place in places {
    verdict = both(verdict, waits_at(sketch, hiker, place).equals(0))
  }

  verdict
}

// This is `minute_met`, with what's proved of it in a full grid.
fn when_met(sketch: Sketch, me: Int, other: Int) -> Bounds? {
  claim is_their_minute(result, sketch, me, other)

  bounds = minute_met(sketch, Pair(me, other))
  proof meeting_is_timed(bounds, sketch, me, other)
  bounds
}

// Whether `other` was the first, second or third oncoming hiker that `me` met.
fn rank_met(sketch: Sketch, me: Int, other: Int) -> Bounds? {
  claim if sketch.trail.has_oncoming(me, other) {
    is_their_turn(result, sketch, me, other, sketch.trail.oncoming(me))
  }

  minute = try when_met(sketch, me, other)
  var rank = Bounds { least: 1, most: 1 }
  rivals = sketch.trail.oncoming(me)
  for at, rival in rivals {
    // In a full grid, the rank is exact among the rivals so far.
    invariant is_their_turn(rank, sketch, me, other, rivals[..at])

    proof count_one_more(rank, sketch, me, other, rivals, at)
    if rival == other { continue }
    was_earlier = (try when_met(sketch, me, rival)).is_below(minute)
    if was_earlier == :yes { rank.least += 1 }
    if was_earlier != :no { rank.most += 1 }
  }

  rank
}

// Everything that a hiker could say about a crossing on this trail, whether true or not.
pub fn all_remarks(trail: Trail, speaker: Int) -> List<Remark> {
  require 0 <= speaker < trail.hikers.size
  claim every remark in result { makes_sense(remark, trail) }

  var facts: List<Fact> = [:never_froze, :never_in_niche]
  for minute in trail.minutes() {
    facts.extend([:waited(minute), :set_off(minute), :arrived(minute)])
    facts.extend(List.filled_by(trail.planks, at => Fact.seen(minute, at + 1)))
    if minute > 0 {
      facts.extend(trail.niches.map(place => Fact.sheltered(place, minute)))
    }
  }

  facts.extend(trail.bare_planks().map(place => Fact.froze(place)))
  for other in trail.everyone() {
    if other != speaker {
      facts.extend([:set_off_before(other), :arrived_before(other)])
    }
  }

  oncoming = trail.oncoming(speaker)
  for other in oncoming {
    invariant all_make_sense(facts, speaker, trail)

    facts.push(:stood_aside_for(other))
    facts.extend(trail.niches.map(place => Fact.met_at(other, place)))
    facts.extend(List.filled_by(oncoming.size, at => Fact.met_nth(other, at + 1)))
  }

  facts.map(fact => Remark { speaker, fact })
}
