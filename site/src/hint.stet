// Chooses what to tell a player who's stuck. A hint is worked out from their marks and the remarks,
// and never read off the answer.
import ./deduce { fewest, is_settled, locate, settle, suits_both, ways_left }
import ./entry { worked_on }
import ./marks { Hat, Marks }
import ./meeting { Meeting, all_drawn, drawn, is_missing, is_way_for, missing_pairs, ways_to_meet }
import ./puzzle { Puzzle }
import ./reason { Reason, reason_against }
import ./remark { Remark }
import ./sketch { Sketch }
import ./trail { Pair }

pub type Insight =
  // There's a reason against every other unstruck way for the two to meet.
  | how_they_met(reasons: List<Reason>)
  // Every meeting is in the grid, and a gap in this hiker's route to or from one can be filled.
  | gap_before(hiker: Int)
  | gap_after(hiker: Int)

// Why a hint is about its meeting, and not another.
pub type Choice =
  | earliest
  // It's the list that's being worked on, and the marks settle nothing earlier.
  | worked_on
  // The marks settle the list that's being worked on too, but at a later minute.
  | ahead_of(pair: Pair)
  // The list that's being worked on has several ways that suit both hikers.
  | in_place_of(pair: Pair, ways_left: Int)

// `hats` are what the hint adds to the grid, and `remarks` are the ones that it rests on.
pub data Hint {
  meeting: Meeting,
  insight: Insight,
  hats: List<Hat>,
  remarks: List<Remark>,
  choice: Choice = :earliest,
}

// A wrong mark could settle a meeting that never happened, so it's pointed out in place of a hint,
// along with the same hiker's other wrong hats. A wrong strike is pointed out alone.
pub type Advice = hint(Hint) | wrong_hats(List<Hat>) | wrong_strike(Meeting)

// The hats that the advice would add, or rub out.
pub fn Advice.hats(self) -> List<Hat> {
  match self {
    :hint(hint) => hint.hats
    :wrong_hats(hats) => hats
    :wrong_strike(_) => []
  }
}

// The way that the advice picks out of a list.
pub fn Advice.way(self) -> Meeting? {
  match self {
    :hint(hint) if hint.insight is :how_they_met(_) => hint.meeting
    :wrong_strike(way) => way
    else => none
  }
}

pub fn Advice.reasons(self) -> List<Reason> {
  if self is :hint(hint) and hint.insight is :how_they_met(reasons) { reasons } else { [] }
}

// The hats can all be added without rubbing any out.
spec fn can_join(marks: Marks, added: [Hat]) -> Bool {
  every one in added {
    marks.leave_room_for(one) and every other in added { one.fits(other, marks.trail) }
  }
}

// Whether a hat should be in the grid once the advice has been followed.
pub spec fn Advice.leaves(self, before: Marks, hat: Hat) -> Bool {
  match self {
    :hint(hint) => before.hats.has(hat) or hint.hats.has(hat)
    :wrong_hats(wrong) => before.hats.has(hat) and not wrong.has(hat)
    :wrong_strike(_) => before.hats.has(hat)
  }
}

pub fn Advice.applied_to(self, before: Marks) -> Marks {
  spec does_fit = if self is :hint(hint) { can_join(before, hint.hats) }
  claim result.trail == before.trail
  claim if does_fit {
    every hat: Hat { result.hats.has(hat) == @leaves(before, hat) }
  }

  claim every way: Meeting {
    result.struck.has(way) == (before.struck.has(way) and self != :wrong_strike(way))
  }

  var marks = copy before
  listed = @hats()
  for at, hat in listed {
    invariant if does_fit {
      every other: Hat {
        marks.hats.has(other)
          == if listed[..at].has(other) { self is :hint(_) } else { before.hats.has(other) }
      }
    }

    if self is :wrong_hats(_) { marks.remove(hat) } else { marks.add(hat) }
  }

  if self is :wrong_strike(way) { marks.bring_back(way) }
  marks
}

// The meeting isn't in the grid yet, and the marks settle it.
pub spec fn is_ripe(
  sketch: Sketch,
  remarks: [Remark],
  struck: [Meeting],
  meeting: Meeting,
) -> Bool {
  is_settled(sketch, remarks, struck, meeting) and is_missing(sketch, meeting.pair())
}

// Just the other unstruck ways have reasons, each of which is enough and only quotes these remarks.
spec fn answer_the_rest(
  reasons: [Reason],
  sketch: Sketch,
  remarks: [Remark],
  struck: [Meeting],
  meeting: Meeting,
) -> Bool {
  are_sound = every reason in reasons {
    reason.is_enough(sketch) and every quoted in reason.remarks { remarks.has(quoted) }
  }

  are_sound and every way: Meeting {
    reasons.any(reason => reason.way == way)
      == (is_way_for(sketch, meeting.pair(), way) and way != meeting and not struck.has(way))
  }
}

// The hint's own remarks are enough to reach the hats that it gives.
pub spec fn Hint.is_justified(self, sketch: Sketch, struck: [Meeting]) -> Bool {
  match @insight {
    :how_they_met(reasons) => {
      is_settled(sketch, @remarks, struck, @meeting)
        and @hats == @meeting.cells(sketch.trail)
        and answer_the_rest(reasons, sketch, @remarks, struck, @meeting)
    }
    :gap_before(hiker) | :gap_after(hiker) => {
      @hats is [hat] and sketch.allows(hat) and locate(sketch, @remarks, hiker, hat.minute) == hat
    }
  }
}

// What holds of every hint, whichever lists are open.
spec fn Hint.is_sound(self, sketch: Sketch, remarks: [Remark], struck: [Meeting]) -> Bool {
  // While a meeting is missing from the grid, a hint only ever gives one that's been settled.
  is_in_turn = if not missing_pairs(sketch).is_empty() {
    is_ripe(sketch, remarks, struck, @meeting) and @insight is :how_they_met(_)
  }

  // The remarks that it highlights are the puzzle's, and no others are needed.
  is_in_turn and @is_justified(sketch, struck) and every remark in @remarks { remarks.has(remark) }
}

// The brief's rule: of the missing meetings that the marks settle, the hint uses one of the
// earliest.
pub spec fn Hint.is_earliest(self, sketch: Sketch, remarks: [Remark], struck: [Meeting]) -> Bool {
  every other: Meeting {
    if is_ripe(sketch, remarks, struck, other) {
      is_ripe(sketch, remarks, struck, @meeting) and @meeting.minute <= other.minute
    }
  }
}

spec fn is_preceded(
  sketch: Sketch,
  remarks: [Remark],
  struck: [Meeting],
  meeting: Meeting,
) -> Bool {
  any other: Meeting {
    is_ripe(sketch, remarks, struck, other) and other.minute < meeting.minute
  }
}

spec fn can_settle(sketch: Sketch, remarks: [Remark], struck: [Meeting], pair: Pair) -> Bool {
  any meeting: Meeting {
    meeting.pair() == pair and is_settled(sketch, remarks, struck, meeting)
  }
}

// `open_lists` has the lists that are open, with the latest last. It's none only when the grid is
// finished.
pub fn advise(puzzle: Puzzle, marks: Marks, open_lists: [Pair] = []) -> Advice? {
  spec sketch = Sketch.of(marks)
  spec has_wrong_hat = marks.hats.any(hat => is_wrong(puzzle, hat))
  claim (result is some(:wrong_hats(_))) == has_wrong_hat
  claim if not has_wrong_hat {
    result == match first_wrong_strike(puzzle, marks) {
      some(way) => Advice.wrong_strike(way)
      none =>
        hint_for(sketch, puzzle.remarks, marks.struck, open_lists).map(hint => Advice.hint(hint))
    }
  }

  // Only the player's own wrong hats are ever pointed out.
  claim if result is some(:wrong_hats(wrong)) {
    not wrong.is_empty() and every hat in wrong { marks.hats.has(hat) and is_wrong(puzzle, hat) }
  }

  claim if result is some(:hint(hint)) { can_join(marks, hint.hats) }
  claim if result is some(:hint(hint)) { hint.is_justified(sketch, marks.struck) }
  claim if result is some(:hint(hint)) { hint.is_earliest(sketch, puzzle.remarks, marks.struck) }

  wrong = marks.hats.filter(hat => is_wrong(puzzle, hat))
  if wrong.min_by(hat => hat.minute) is some(first) {
    return :wrong_hats(wrong.filter(hat => hat.hiker == first.hiker).sorted_by(hat => hat.minute))
  }

  if first_wrong_strike(puzzle, marks) is some(way) { return :wrong_strike(way) }
  :hint(try hint_for(Sketch.of(marks), puzzle.remarks, marks.struck, open_lists))
}

// Once the grid shows a meeting, its strikes count for nothing.
spec fn is_wrongly_struck(puzzle: Puzzle, marks: Marks, way: Meeting) -> Bool {
  marks.struck.has(way)
    and way.happens_in(puzzle.answer)
    and is_missing(Sketch.of(marks), way.pair())
}

fn first_wrong_strike(puzzle: Puzzle, marks: Marks) -> Meeting? {
  spec is_sensible = marks.trail == puzzle.answer.trail
  claim if is_sensible and result is some(first) { is_wrongly_struck(puzzle, marks, first) }
  claim every way in marks.struck {
    if is_sensible and is_wrongly_struck(puzzle, marks, way) {
      result is some(first) and first.minute <= way.minute
    }
  }

  sketch = Sketch.of(marks)
  wrong = marks.struck.filter(way => {
    way.hats(marks.trail).all(hat => puzzle.answer.place(hat.hiker, hat.minute) == hat.place)
      and drawn(sketch, way.pair()) is none
  })

  wrong.min_by(way => (way.minute, way.place))
}

fn is_wrong(puzzle: Puzzle, hat: Hat) -> Bool {
  claim if hat.is_within_reach(puzzle.answer.trail) {
    result == not puzzle.answer.goes_through(hat)
  }

  puzzle.answer.place(hat.hiker, hat.minute) != hat.place
}

fn hint_for(sketch: Sketch, remarks: [Remark], struck: [Meeting], open_lists: [Pair]) -> Hint? {
  proved require sketch.is_whole()
  spec current = worked_on(sketch, open_lists)
  spec earliest = earliest_hint(sketch, remarks, struck)

  // With no list being worked on, the hint is the earliest.
  claim if current is none { result == earliest }

  // If the marks settle that list's meeting, the hint is about it, unless they settle an earlier
  // one. Then it says so of that list, and is the earliest in every other way.
  claim every meeting: Meeting {
    if current == meeting.pair() and is_settled(sketch, remarks, struck, meeting) {
      result is some(hint)
        and if is_preceded(sketch, remarks, struck, meeting) {
          earliest == Hint { ..hint, choice: :earliest }
            and hint.choice == :ahead_of(meeting.pair())
        } else {
          hint.meeting == meeting and hint.choice == :worked_on
        }
    }
  }

  // If they don't settle it, the hint counts that list's ways, and is otherwise the earliest.
  claim if current is some(pair) and not can_settle(sketch, remarks, struck, pair) {
    if result is some(hint) {
      earliest == Hint { ..hint, choice: :earliest }
        and hint.choice is :in_place_of(named, _)
        and named == pair
    } else {
      earliest is none
    }
  }

  // A player is never put off a meeting that they could settle, or told a wrong count.
  claim if result?.choice is some(:in_place_of(pair, count)) {
    ways = ways_left(sketch, remarks, pair, struck)
    not can_settle(sketch, remarks, struck, pair) and count == ways.size and every way: Meeting {
      ways.has(way)
        == (way.pair() == pair and not struck.has(way) and suits_both(sketch, remarks, way))
    }
  }

  // Whichever lists are open, there's a hint if any meeting can be settled.
  claim every meeting: Meeting {
    if is_ripe(sketch, remarks, struck, meeting) { result is not none }
  }

  claim if result is some(hint) {
    hint.is_sound(sketch, remarks, struck) and hint.is_earliest(sketch, remarks, struck)
  }

  pair = worked_on(sketch, open_lists) else return earliest_hint(sketch, remarks, struck)
  first = try earliest_settled(sketch, remarks, struck)
  (meeting, choice) = match settle(sketch, remarks, pair, struck: struck) {
    some(own) if own.minute <= first.minute => (own, Choice.worked_on)
    some(_) => (first, Choice.ahead_of(pair))
    none => (first, Choice.in_place_of(pair, ways_left(sketch, remarks, pair, struck).size))
  }

  Hint { ..hint_about(sketch, remarks, struck, meeting), choice }
}

fn earliest_hint(sketch: Sketch, remarks: [Remark], struck: [Meeting]) -> Hint? {
  proved require sketch.is_whole()

  // If a meeting can be settled, the hint is about that one or an earlier one.
  claim every meeting: Meeting {
    if is_ripe(sketch, remarks, struck, meeting) {
      result is some(hint) and hint.meeting.minute <= meeting.minute
    }
  }

  claim if result is some(hint) {
    hint.is_sound(sketch, remarks, struck) and hint.choice == :earliest
  }

  if missing_pairs(sketch).is_empty() {
    prove every meeting: Meeting { not is_ripe(sketch, remarks, struck, meeting) } by {
      prove not missing_pairs(sketch).has(meeting.pair())
    }

    return loose_end(sketch, remarks)
  }

  hint_about(sketch, remarks, struck, try earliest_settled(sketch, remarks, struck))
}

fn hint_about(sketch: Sketch, remarks: [Remark], struck: [Meeting], meeting: Meeting) -> Hint {
  proved require sketch.is_whole() and is_settled(sketch, remarks, struck, meeting)
  claim result.meeting == meeting
    and result.insight is :how_they_met(_)
    and result.choice == :earliest
  claim result.is_justified(sketch, struck)
    and every remark in result.remarks { remarks.has(remark) }

  needed = fewest(remarks, kept => settle(sketch, kept, meeting.pair(), struck: struck) == meeting)
  insight = Insight.how_they_met(explain(sketch, needed, struck, meeting))
  Hint { meeting, insight, hats: meeting.hats(sketch.trail), remarks: needed }
}

fn earliest_settled(sketch: Sketch, remarks: [Remark], struck: [Meeting]) -> Meeting? {
  proved require sketch.is_whole()
  claim if result is some(earliest) { is_ripe(sketch, remarks, struck, earliest) }
  claim every meeting: Meeting {
    if is_ripe(sketch, remarks, struck, meeting) {
      result is some(earliest) and earliest.minute <= meeting.minute
    }
  }

  pairs = missing_pairs(sketch)
  settled = pairs.filter_map(pair => settle(sketch, remarks, pair, struck: struck))
  prove every meeting in settled { is_ripe(sketch, remarks, struck, meeting) }
  prove every meeting: Meeting {
    if is_ripe(sketch, remarks, struck, meeting) { settled.has(meeting) }
  } by {
    spec pair = meeting.pair()
    prove pairs.has(pair)
    prove settle(sketch, remarks, pair, struck: struck) == meeting
  }

  settled.min_by(meeting => meeting.minute)
}

// A reason against each of the other ways that aren't struck.
fn explain(sketch: Sketch, remarks: [Remark], struck: [Meeting], meeting: Meeting) -> List<Reason> {
  proved require sketch.is_whole() and is_settled(sketch, remarks, struck, meeting)
  claim answer_the_rest(result, sketch, remarks, struck, meeting)

  ways = ways_to_meet(sketch, meeting.pair())
  ways.filter(way => way != meeting and not struck.has(way)).map(way => {
    reason_against(sketch, remarks, way) else panic("just one way suits them both")
  })
}

// The earliest meeting that has a gap before it, or after it if it's the hiker's last, which the
// marks can fill. Of the hats that would help, it gives the one that fills the most.
fn loose_end(sketch: Sketch, remarks: [Remark]) -> Hint? {
  proved require sketch.is_whole()
  claim if result is some(hint) {
    hint.insight is :gap_before(_) | :gap_after(_)
      and hint.choice == :earliest
      and hint.is_justified(sketch, [])
      and every remark in hint.remarks { remarks.has(remark) }
  }

  meetings = all_drawn(sketch)
  for meeting in meetings {
    for hiker in [meeting.aside, meeting.passer] {
      is_last = meetings.last_where(other => other.involves(hiker)) == meeting
      gaps = sketch.gaps(hiker).filter(minute => minute < meeting.minute or is_last)
      forced = gaps.filter_map(minute => locate(sketch, remarks, hiker, minute))
      hat = forced.min_by(it => gaps_left_by(sketch, it)) else continue
      return Hint {
        meeting,
        insight: if hat.minute < meeting.minute { :gap_before(hiker) } else { :gap_after(hiker) },
        hats: [hat],
        remarks: fewest(remarks, kept => locate(sketch, kept, hiker, hat.minute) == hat),
      }
    }
  }

  none
}

fn gaps_left_by(sketch: Sketch, hat: Hat) -> Int {
  var supposed = copy sketch
  supposed.pin(hat)
  supposed.gaps(hat.hiker).size
}
