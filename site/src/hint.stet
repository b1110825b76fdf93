// Chooses what to tell a player who's stuck. A hint is worked out from their marks and the remarks,
// and never read off the answer.
import ./deduce { Evidence, fewest, locate }
import ./entry { worked_on }
import ./marks { Hat, Marks }
import ./meeting { Meeting, all_drawn, drawn, is_missing, is_way_for, missing_pairs, ways_to_meet }
import ./puzzle { Puzzle }
import ./reason { Reason, reason_against }
import ./remark { Remark }
import ./sketch { Sketch }
import ./trail { Pair }

pub type Insight =
  // There's a reason against every other unstruck way for the two to meet.
  | how_they_met(reasons: List<Reason>)
  // Every meeting is in the grid, and a gap in this hiker's route to or from one can be filled.
  | gap_before(hiker: Int)
  | gap_after(hiker: Int)

// A hint is always about one of the earliest meetings. This says how it stands to the list that's
// being worked on.
pub type Choice =
  | no_list
  // It's that list's meeting, and the marks settle nothing earlier.
  | worked_on
  // The marks settle that list too, but at a later minute.
  | ahead_of(pair: Pair)
  // That list has several ways that suit both hikers.
  | in_place_of(pair: Pair, ways_left: Int)

// `hats` are what the hint adds to the grid, and `remarks` are the ones that it rests on.
pub data Hint {
  meeting: Meeting,
  insight: Insight,
  hats: List<Hat>,
  remarks: List<Remark>,
  choice: Choice = :no_list,
}

// A wrong mark could settle a meeting that never happened, so it's pointed out in place of a hint,
// along with the same hiker's other wrong hats. A wrong strike is pointed out alone.
pub type Advice = hint(Hint) | wrong_hats(List<Hat>) | wrong_strike(Meeting)

// The hats that the advice would add, or rub out.
pub fn Advice.hats(self) -> List<Hat> {
  match self {
    :hint(hint) => hint.hats
    :wrong_hats(hats) => hats
    :wrong_strike(_) => []
  }
}

// The way that the advice picks out of a list.
pub fn Advice.way(self) -> Meeting? {
  match self {
    :hint(hint) if hint.insight is :how_they_met(_) => hint.meeting
    :wrong_strike(way) => way
    else => none
  }
}

pub fn Advice.reasons(self) -> List<Reason> {
  if self is :hint(hint) and hint.insight is :how_they_met(reasons) { reasons } else { [] }
}

// The hats can all be added without rubbing any out.
spec fn can_join(marks: Marks, added: [Hat]) -> Bool {
  every one in added {
    marks.leave_room_for(one) and every other in added { one.fits(other, marks.trail) }
  }
}

// Whether a hat should be in the grid once the advice has been followed.
pub spec fn Advice.leaves(self, before: Marks, hat: Hat) -> Bool {
  match self {
    :hint(hint) => before.hats.has(hat) or hint.hats.has(hat)
    :wrong_hats(wrong) => before.hats.has(hat) and not wrong.has(hat)
    :wrong_strike(_) => before.hats.has(hat)
  }
}

pub fn Advice.applied_to(self, before: Marks) -> Marks {
  spec does_fit = if self is :hint(hint) { can_join(before, hint.hats) }
  claim result.trail == before.trail
  claim if does_fit {
    every hat: Hat { result.hats.has(hat) == @leaves(before, hat) }
  }

  claim every way: Meeting {
    result.struck.has(way) == (before.struck.has(way) and self != :wrong_strike(way))
  }

  var marks = copy before
  listed = @hats()
  for at, hat in listed {
    invariant if does_fit {
      every other: Hat {
        marks.hats.has(other)
          == if listed[..at].has(other) { self is :hint(_) } else { before.hats.has(other) }
      }
    }

    if self is :wrong_hats(_) { marks.remove(hat) } else { marks.add(hat) }
  }

  if self is :wrong_strike(way) { marks.bring_back(way) }
  marks
}

// The meeting is missing from the grid, and the marks settle it.
pub spec fn is_ripe(evidence: Evidence, meeting: Meeting) -> Bool {
  evidence.settles(meeting) and is_missing(evidence.sketch, meeting.pair())
}

// The brief's rule: if the marks settle any missing meeting, this is one of the earliest.
pub spec fn is_earliest(evidence: Evidence, meeting: Meeting) -> Bool {
  every other: Meeting {
    if is_ripe(evidence, other) {
      is_ripe(evidence, meeting) and meeting.minute <= other.minute
    }
  }
}

spec fn can_settle(evidence: Evidence, pair: Pair) -> Bool {
  any meeting: Meeting { meeting.pair() == pair and evidence.settles(meeting) }
}

// Just the other unstruck ways have reasons, each of which is enough and only quotes the evidence.
spec fn answer_the_rest(reasons: [Reason], evidence: Evidence, meeting: Meeting) -> Bool {
  are_sound = every reason in reasons {
    reason.is_enough(evidence.sketch)
      and every quoted in reason.remarks { evidence.remarks.has(quoted) }
  }

  are_sound and every way: Meeting {
    reasons.any(reason => reason.way == way)
      == (is_way_for(evidence.sketch, meeting.pair(), way)
        and way != meeting
        and not evidence.struck.has(way))
  }
}

// The remarks that the hint highlights are the puzzle's, and are enough to reach its hats.
pub spec fn Hint.is_justified(self, evidence: Evidence) -> Bool {
  sketch = evidence.sketch
  is_reached = match @insight {
    :how_they_met(reasons) => {
      evidence.going_by(@remarks).settles(@meeting)
        and @hats == @meeting.cells(sketch.trail)
        and answer_the_rest(reasons, evidence.going_by(@remarks), @meeting)
    }
    :gap_before(hiker) | :gap_after(hiker) => {
      @hats is [hat] and sketch.allows(hat) and locate(sketch, @remarks, hiker, hat.minute) == hat
    }
  }

  is_reached and every remark in @remarks { evidence.remarks.has(remark) }
}

// Unless the list that's being worked on gets the hint, it's the one for when no list is open.
pub proof fn other_lists_change_only_the_choice(evidence: Evidence, open_lists: [Pair]) {
  require evidence.sketch.is_whole()
  claim if hint_for(evidence, open_lists) returns given and hint_for(evidence, []) returns plain {
    given?.choice == :worked_on or plain == given.map(hint => Hint { ..hint, choice: :no_list })
  }
}

pub spec fn evidence_in(puzzle: Puzzle, marks: Marks) -> Evidence {
  Evidence { sketch: Sketch.of(marks), remarks: puzzle.remarks, struck: marks.struck }
}

// `open_lists` has the lists that are open, with the latest last. It's none only when the grid is
// finished.
pub fn advise(puzzle: Puzzle, marks: Marks, open_lists: [Pair] = []) -> Advice? {
  spec evidence = evidence_in(puzzle, marks)
  spec has_wrong_hat = marks.hats.any(hat => is_wrong(puzzle, hat))
  claim (result is some(:wrong_hats(_))) == has_wrong_hat
  claim if not has_wrong_hat {
    result == match first_wrong_strike(puzzle, marks) {
      some(way) => Advice.wrong_strike(way)
      none => hint_for(evidence, open_lists).map(hint => Advice.hint(hint))
    }
  }

  // Only the player's own wrong hats are ever pointed out.
  claim if result is some(:wrong_hats(wrong)) {
    not wrong.is_empty() and every hat in wrong { marks.hats.has(hat) and is_wrong(puzzle, hat) }
  }

  claim if result is some(:hint(hint)) { can_join(marks, hint.hats) }
  claim if result is some(:hint(hint)) { hint.is_justified(evidence) }
  claim if result is some(:hint(hint)) { is_earliest(evidence, hint.meeting) }

  wrong = marks.hats.filter(hat => is_wrong(puzzle, hat))
  if wrong.min_by(hat => hat.minute) is some(first) {
    return :wrong_hats(wrong.filter(hat => hat.hiker == first.hiker).sorted_by(hat => hat.minute))
  }

  if first_wrong_strike(puzzle, marks) is some(way) { return :wrong_strike(way) }
  sketch = Sketch.of(marks)
  :hint(
    try hint_for(Evidence { sketch, remarks: puzzle.remarks, struck: marks.struck }, open_lists)
  )
}

// Once the grid shows a meeting, its strikes count for nothing.
spec fn is_wrongly_struck(puzzle: Puzzle, marks: Marks, way: Meeting) -> Bool {
  marks.struck.has(way)
    and way.happens_in(puzzle.answer)
    and is_missing(Sketch.of(marks), way.pair())
}

fn first_wrong_strike(puzzle: Puzzle, marks: Marks) -> Meeting? {
  spec is_sensible = marks.trail == puzzle.answer.trail
  claim if is_sensible and result is some(first) { is_wrongly_struck(puzzle, marks, first) }
  claim every way in marks.struck {
    if is_sensible and is_wrongly_struck(puzzle, marks, way) {
      result is some(first) and first.minute <= way.minute
    }
  }

  sketch = Sketch.of(marks)
  wrong = marks.struck.filter(way => {
    way.hats(marks.trail).all(hat => puzzle.answer.place(hat.hiker, hat.minute) == hat.place)
      and drawn(sketch, way.pair()) is none
  })

  wrong.min_by(way => (way.minute, way.place))
}

fn is_wrong(puzzle: Puzzle, hat: Hat) -> Bool {
  claim if hat.is_within_reach(puzzle.answer.trail) {
    result == not puzzle.answer.goes_through(hat)
  }

  puzzle.answer.place(hat.hiker, hat.minute) != hat.place
}

// `open_lists` has the latest to be opened last.
pub fn hint_for(evidence: Evidence, open_lists: [Pair]) -> Hint? {
  proved require evidence.sketch.is_whole()
  spec current = worked_on(evidence.sketch, open_lists)

  // Whichever lists are open, there's a hint if any meeting can be settled, and it's the earliest.
  claim every meeting: Meeting {
    if is_ripe(evidence, meeting) { result is not none }
  }

  claim if result is some(hint) {
    hint.is_justified(evidence) and is_earliest(evidence, hint.meeting)
  }

  // While a meeting is missing from the grid, a hint only ever gives one that's been settled.
  claim if result is some(hint) and not missing_pairs(evidence.sketch).is_empty() {
    is_ripe(evidence, hint.meeting) and hint.insight is :how_they_met(_)
  }

  claim if result is some(hint) { (hint.choice == :no_list) == (current is none) }

  // If the marks settle the list that's being worked on, it gets the hint or is told why not.
  claim every own: Meeting {
    if current == own.pair() and evidence.settles(own) {
      result is some(hint)
        and if is_earliest(evidence, own) {
          hint.meeting == own and hint.choice == :worked_on
        } else {
          hint.choice == :ahead_of(own.pair())
        }
    }
  }

  // If they don't settle it, the hint counts that list's ways.
  claim if result is some(hint) and current is some(pair) and not can_settle(evidence, pair) {
    hint.choice is :in_place_of(named, _) and named == pair
  }

  // A player is never put off a meeting that they could settle, or told a wrong count.
  claim if result?.choice is some(:in_place_of(pair, count)) {
    ways = evidence.ways_left(pair)
    not can_settle(evidence, pair) and count == ways.size and every way: Meeting {
      ways.has(way) == (way.pair() == pair and evidence.leaves(way))
    }
  }

  if missing_pairs(evidence.sketch).is_empty() { return gap_hint(evidence) }
  first = try earliest_settled(evidence)
  (meeting, choice) = choose(evidence, first, worked_on(evidence.sketch, open_lists))
  Hint { ..hint_about(evidence, meeting), choice }
}

fn earliest_settled(evidence: Evidence) -> Meeting? {
  proved require evidence.sketch.is_whole()
  claim match result {
    some(first) => is_ripe(evidence, first) and is_earliest(evidence, first)
    none => every meeting: Meeting { not is_ripe(evidence, meeting) }
  }

  pairs = missing_pairs(evidence.sketch)
  settled = pairs.filter_map(pair => evidence.settle(pair))
  prove every meeting in settled { is_ripe(evidence, meeting) }
  prove every meeting: Meeting {
    if is_ripe(evidence, meeting) { settled.has(meeting) }
  } by {
    prove pairs.has(meeting.pair())
    prove evidence.settle(meeting.pair()) == meeting
  }

  settled.min_by(meeting => meeting.minute)
}

// The list that's being worked on wins a tie with the first meeting that's settled.
fn choose(evidence: Evidence, first: Meeting, current: Pair?) -> (Meeting, Choice) {
  pair = current else return (first, :no_list)
  match evidence.settle(pair) {
    some(own) if own.minute <= first.minute => (own, :worked_on)
    some(_) => (first, :ahead_of(pair))
    none => (first, :in_place_of(pair, evidence.ways_left(pair).size))
  }
}

fn hint_about(evidence: Evidence, meeting: Meeting) -> Hint {
  proved require evidence.sketch.is_whole() and evidence.settles(meeting)
  claim result.meeting == meeting and result.insight is :how_they_met(_)
  claim result.is_justified(evidence)

  needed =
    fewest(evidence.remarks, kept => evidence.going_by(kept).settle(meeting.pair()) == meeting)
  insight = Insight.how_they_met(explain(evidence.going_by(needed), meeting))
  Hint { meeting, insight, hats: meeting.hats(evidence.sketch.trail), remarks: needed }
}

// A reason against each of the other ways that aren't struck.
fn explain(evidence: Evidence, meeting: Meeting) -> List<Reason> {
  proved require evidence.sketch.is_whole() and evidence.settles(meeting)
  claim answer_the_rest(result, evidence, meeting)

  ways = ways_to_meet(evidence.sketch, meeting.pair())
  ways.filter(way => way != meeting and not evidence.struck.has(way)).map(way => {
    reason_against(evidence.sketch, evidence.remarks, way)
      else panic("just one way suits them both")
  })
}

// The earliest meeting that has a gap before it, or after it if it's the hiker's last, which the
// marks can fill. Of the hats that would help, it gives the one that fills the most.
fn gap_hint(evidence: Evidence) -> Hint? {
  proved require evidence.sketch.is_whole()
  claim if result is some(hint) {
    hint.insight is :gap_before(_) | :gap_after(_)
      and hint.choice == :no_list
      and hint.is_justified(evidence)
  }

  Evidence { sketch, remarks, .. } = evidence
  meetings = all_drawn(sketch)
  for meeting in meetings {
    for hiker in [meeting.aside, meeting.passer] {
      is_last = meetings.last_where(other => other.involves(hiker)) == meeting
      gaps = sketch.gaps(hiker).filter(minute => minute < meeting.minute or is_last)
      forced = gaps.filter_map(minute => locate(sketch, remarks, hiker, minute))
      hat = forced.min_by(it => gaps_left_by(sketch, it)) else continue
      return Hint {
        meeting,
        insight: if hat.minute < meeting.minute { :gap_before(hiker) } else { :gap_after(hiker) },
        hats: [hat],
        remarks: fewest(remarks, kept => locate(sketch, kept, hiker, hat.minute) == hat),
      }
    }
  }

  none
}

fn gaps_left_by(sketch: Sketch, hat: Hat) -> Int {
  var supposed = copy sketch
  supposed.pin(hat)
  supposed.gaps(hat.hiker).size
}
