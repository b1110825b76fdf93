// The reasoning that a player is expected to manage.
//
// It thinks about one hiker at a time: is there a route for them that keeps the rules and the
// remarks, given the hats of everyone else? It never searches two routes together, so what it
// settles, a person can too.
import ./marks { Hat }
import ./meeting { Meeting, missing_pairs, ways_to_meet }
import ./remark { Remark }
import ./sketch { Sketch }
import ./trail { Pair }

// What another hiker can do to spoil a route: have a hat that it breaks a rule with, or be left
// with no way to meet.
pub type Obstacle = in_the_way(other: Int) | out_of_reach(other: Int)

// False if a rule or a remark is already bound to fail for this hiker. Obstacles can be `waived`,
// to find out which of them matter.
pub fn holds_up(sketch: Sketch, remarks: [Remark], hiker: Int, waived: [Obstacle] = []) -> Bool {
  if remarks.any(
    remark => remark.verdict(sketch) == :no and not leans_on(waived, remark, sketch, hiker)
  ) {
    return false
  }

  for other in 0..sketch.reaches.size {
    if other == hiker { continue }
    pair = Pair(hiker, other)
    if not waived.has(:in_the_way(other)) and collide(sketch, pair) { return false }
    if not waived.has(:out_of_reach(other)) and miss(sketch, pair) { return false }
  }

  true
}

fn collide(sketch: Sketch, pair: Pair) -> Bool {
  any minute in 1..=sketch.trail.last_minute { sketch.fault(pair, minute) is not none }
}

fn miss(sketch: Sketch, pair: Pair) -> Bool {
  sketch.trail.are_oncoming(pair) and ways_to_meet(sketch, pair).is_empty()
}

// "I met the blue hat second" is also judged false if the speaker can't meet Green. It's then the
// obstacle that spoils the route, so the remark is waived along with it.
fn leans_on(waived: [Obstacle], remark: Remark, sketch: Sketch, hiker: Int) -> Bool {
  :met_nth(named, _) = remark.fact else return false
  waived.any(obstacle => {
    :out_of_reach(other) = obstacle else return false
    pair = Pair(hiker, other)
    pair.has(remark.speaker) and not pair.has(named) and miss(sketch, pair)
  })
}

// Tries both choices at the hiker's first gap, and leaves the sketch as it found it.
fn has_route(edit sketch: Sketch, remarks: [Remark], hiker: Int, waived: [Obstacle]) -> Bool {
  if not holds_up(sketch, remarks, hiker, waived: waived) { return false }
  minute = sketch.first_gap(hiker) else return true
  reach = copy sketch.reaches[hiker]
  for steps in reach.slowest[minute]..=reach.fastest[minute] {
    sketch.reaches[hiker].pin(minute, steps)
    is_found = has_route(edit sketch, remarks, hiker, waived)
    sketch.reaches[hiker] = reach
    if is_found { return true }
  }

  false
}

// Whether the hiker would still have a route, if these hats were added.
fn could_suppose(
  sketch: Sketch,
  remarks: [Remark],
  hiker: Int,
  hats: [Hat],
  waived: [Obstacle] = [],
) -> Bool {
  var supposed = copy sketch
  for hat in hats { supposed.pin(hat) }

  // Remarks about meetings take the longest to judge, so the others get the first chance to fail.
  relevant = remarks.filter(remark => remark.concerns(sketch, hiker))
  has_route(edit supposed, relevant.sorted_by(remark => remark.is_about_meeting()), hiker, waived)
}

pub fn could_attend(
  sketch: Sketch,
  remarks: [Remark],
  hiker: Int,
  meeting: Meeting,
  waived: [Obstacle] = [],
) -> Bool {
  could_suppose(sketch, remarks, hiker, meeting.hats(sketch.trail), waived: waived)
}

fn only_one<T: Copy + Equal>(items: [T], fits: fn(T) -> Bool) -> T? {
  at = try items.find_where(fits)
  if items[at + 1..].any(item => item != items[at] and fits(item)) { none } else { items[at] }
}

pub spec fn suits_both(sketch: Sketch, remarks: [Remark], meeting: Meeting) -> Bool {
  meeting.is_allowed_by(sketch)
    and could_attend(sketch, remarks, meeting.aside, meeting)
    and could_attend(sketch, remarks, meeting.passer, meeting)
}

// All that a meeting is settled from: the hats, the remarks and the strikes. The answer isn't here.
pub data Evidence { sketch: read Sketch, remarks: [Remark], struck: [Meeting] }

pub fn Evidence.going_by(self, remarks: [Remark]) -> Evidence { Evidence { ..self, remarks } }

// The way isn't struck, and suits both hikers. A strike only takes its own way away, and has no
// bearing on what suits a hiker.
pub spec fn Evidence.leaves(self, way: Meeting) -> Bool {
  not @struck.has(way) and suits_both(@sketch, @remarks, way)
}

// It's the only way that's left for its two hikers.
pub spec fn Evidence.settles(self, meeting: Meeting) -> Bool {
  @leaves(meeting) and every rival: Meeting {
    if rival.pair() == meeting.pair() and @leaves(rival) { rival == meeting }
  }
}

// The way has to be one that the hats leave room for.
fn Evidence.rules_out(self, way: Meeting) -> Bool {
  pair = way.pair()
  @struck.has(way)
    or not could_attend(@sketch, @remarks, pair.one, way)
    or not could_attend(@sketch, @remarks, pair.other, way)
}

// How two hikers met, if just one way is left. It stops looking once it has found a second.
pub fn Evidence.settle(self, pair: Pair) -> Meeting? {
  claim if @sketch.is_whole() and pair.meets_on(@sketch.trail) {
    every meeting: Meeting {
      (result == meeting) == (meeting.pair() == pair and @settles(meeting))
    }
  }

  only_one(ways_to_meet(@sketch, pair), way => not @rules_out(way))
}

pub fn Evidence.ways_left(self, pair: Pair) -> Set<Meeting> {
  claim if @sketch.is_whole() and pair.meets_on(@sketch.trail) {
    every way: Meeting { result.has(way) == (way.pair() == pair and @leaves(way)) }
  }

  Set.of(ways_to_meet(@sketch, pair).filter(way => not @rules_out(way)))
}

// Where a hiker was at some minute, if just one place leaves them a route.
pub fn locate(sketch: Sketch, remarks: [Remark], hiker: Int, minute: Int) -> Hat? {
  claim if result is some(hat) {
    hat.hiker == hiker and hat.minute == minute and if sketch.is_whole() { sketch.allows(hat) }
  }

  hats = sketch.trail.places().map(place => Hat { hiker, minute, place })
  only_one(hats, hat => sketch.verdict(hat) != :no and could_suppose(sketch, remarks, hiker, [hat]))
}

// Settles meetings for as long as it can. Once they're all in, it fills the gaps between them.
pub fn advance(edit sketch: Sketch, remarks: [Remark]) {
  while settle_some(edit sketch, remarks) {}
  if missing_pairs(sketch).is_empty() {
    while locate_some(edit sketch, remarks) {}
  }
}

fn settle_some(edit sketch: Sketch, remarks: [Remark]) -> Bool {
  var has_settled = false
  for pair in missing_pairs(sketch) {
    settled = Evidence { sketch, remarks, struck: [] }.settle(pair) else continue
    for hat in settled.hats(sketch.trail) { sketch.pin(hat) }
    has_settled = true
  }

  has_settled
}

fn locate_some(edit sketch: Sketch, remarks: [Remark]) -> Bool {
  var has_located = false
  for hiker in sketch.trail.everyone() {
    for minute in sketch.gaps(hiker) {
      sketch.pin(locate(sketch, remarks, hiker, minute) else continue)
      has_located = true
    }
  }

  has_located
}

// Drops items one by one, for as long as the rest are enough.
pub fn fewest<T: Copy + Equal>(items: [T], are_enough: fn([T]) -> Bool) -> List<T> {
  claim every item in result { items.has(item) }
  claim identical(result, items) or are_enough(result)

  var kept: List<T> = items
  for item in items {
    others = kept.filter(other => other != item)
    if are_enough(others) { kept = others }
  }

  kept
}
