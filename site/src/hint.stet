// Chooses what to tell a player who's stuck. A hint is worked out from their marks and the remarks,
// and never read off the answer.
import ./deduce { fewest, is_settled, locate, settle, suits_both, ways_left }
import ./entry { worked_on }
import ./marks { Mark, Marks }
import ./meeting {
  Meeting, all_drawn, drawn, have_yet_to_meet, is_way_for, missing_pairs, ways_to_meet,
}
import ./puzzle { Puzzle }
import ./reason { Reason, reason_against }
import ./remark { Remark }
import ./sketch { Sketch }

pub type Insight =
  // There's a reason against every other unstruck way for the two to meet.
  | how_they_met(reasons: List<Reason>)
  // Every meeting is in the grid, and a gap in this hiker's route to or from one can be filled.
  | gap_before(hiker: Int)
  | gap_after(hiker: Int)

// Why a hint is about its meeting, and not another.
pub type Choice =
  | earliest
  // It's the list that's being worked on, and the marks settle nothing earlier.
  | worked_on
  // The marks settle the list that's being worked on too, but at a later minute.
  | ahead_of(pair: (Int, Int))
  // The list that's being worked on has several ways that suit both hikers.
  | in_place_of(pair: (Int, Int), ways_left: Int)

// `marks` are what the hint adds to the grid, and `remarks` are the ones that it rests on.
pub data Hint {
  meeting: Meeting,
  insight: Insight,
  marks: List<Mark>,
  remarks: List<Remark>,
  choice: Choice = :earliest,
}

// A wrong mark could settle a meeting that never happened, so it's pointed out in place of a hint,
// along with the same hiker's other wrong hats. A wrong strike is pointed out alone.
pub type Advice = hint(Hint) | mistake(List<Mark>) | wrong_strike(Meeting)

// The hats that the advice would add, or rub out.
pub fn Advice.marks(self) -> List<Mark> {
  match self {
    :hint(hint) => hint.marks
    :mistake(marks) => marks
    :wrong_strike(_) => []
  }
}

// The way that the advice picks out of a list.
pub fn Advice.way(self) -> Meeting? {
  match self {
    :hint(hint) if hint.insight is :how_they_met(_) => hint.meeting
    :wrong_strike(way) => way
    else => none
  }
}

pub fn Advice.reasons(self) -> List<Reason> {
  if self is :hint(hint) and hint.insight is :how_they_met(reasons) { reasons } else { [] }
}

// The marks can all be added without rubbing any out.
spec fn can_join(marks: Marks, added: [Mark]) -> Bool {
  every one in added {
    marks.leave_room_for(one) and every other in added { one.fits(other, marks.trail) }
  }
}

// Whether a mark should be in the grid once the advice has been followed.
pub spec fn Advice.leaves(self, before: Marks, mark: Mark) -> Bool {
  match self {
    :hint(hint) => before.all.has(mark) or hint.marks.has(mark)
    :mistake(wrong) => before.all.has(mark) and not wrong.has(mark)
    :wrong_strike(_) => before.all.has(mark)
  }
}

pub fn Advice.applied_to(self, before: Marks) -> Marks {
  spec does_fit = if self is :hint(hint) { can_join(before, hint.marks) }
  claim result.trail == before.trail
  claim if does_fit {
    every mark: Mark { result.all.has(mark) == @leaves(before, mark) }
  }

  claim every way: Meeting {
    result.struck.has(way) == (before.struck.has(way) and self != :wrong_strike(way))
  }

  var marks = copy before
  listed = @marks()
  for at, mark in listed {
    invariant if does_fit {
      every other: Mark {
        marks.all.has(other)
          == if listed[..at].has(other) { self is :hint(_) } else { before.all.has(other) }
      }
    }

    if self is :mistake(_) { marks.remove(mark) } else { marks.add(mark) }
  }

  if self is :wrong_strike(way) { marks.bring_back(way) }
  marks
}

// The meeting isn't in the grid yet, and the marks settle it.
pub spec fn is_ripe(
  sketch: Sketch,
  remarks: [Remark],
  struck: [Meeting],
  meeting: Meeting,
) -> Bool {
  is_settled(sketch, remarks, struck, meeting)
    and have_yet_to_meet(sketch, meeting.aside, meeting.passer)
}

// Just the other unstruck ways have reasons, each of which is enough and only quotes these remarks.
spec fn answer_the_rest(
  reasons: [Reason],
  sketch: Sketch,
  remarks: [Remark],
  struck: [Meeting],
  meeting: Meeting,
) -> Bool {
  are_sound = every reason in reasons {
    reason.is_enough(sketch) and every quoted in reason.remarks { remarks.has(quoted) }
  }

  are_sound and every way: Meeting {
    reasons.any(reason => reason.way == way)
      == (is_way_for(sketch, meeting.aside, meeting.passer, way)
        and way != meeting
        and not struck.has(way))
  }
}

// The hint's own remarks are enough to reach the marks that it gives.
pub spec fn Hint.is_justified(self, sketch: Sketch, struck: [Meeting]) -> Bool {
  match @insight {
    :how_they_met(reasons) => {
      is_settled(sketch, @remarks, struck, @meeting)
        and @marks == @meeting.cells(sketch.trail)
        and answer_the_rest(reasons, sketch, @remarks, struck, @meeting)
    }
    :gap_before(hiker) | :gap_after(hiker) => {
      @marks is [mark]
        and sketch.allows(mark)
        and locate(sketch, @remarks, hiker, mark.minute) == mark
    }
  }
}

// What holds of every hint, whichever lists are open.
spec fn Hint.is_sound(self, sketch: Sketch, remarks: [Remark], struck: [Meeting]) -> Bool {
  // While a meeting is missing from the grid, a hint only ever gives one that's been settled.
  is_in_turn = if not missing_pairs(sketch).is_empty() {
    is_ripe(sketch, remarks, struck, @meeting) and @insight is :how_they_met(_)
  }

  // The remarks that it highlights are the puzzle's, and no others are needed.
  is_in_turn and @is_justified(sketch, struck) and every remark in @remarks { remarks.has(remark) }
}

// The brief's rule: of the missing meetings that the marks settle, the hint uses one of the
// earliest.
pub spec fn Hint.is_earliest(self, sketch: Sketch, remarks: [Remark], struck: [Meeting]) -> Bool {
  every other: Meeting {
    if is_ripe(sketch, remarks, struck, other) {
      is_ripe(sketch, remarks, struck, @meeting) and @meeting.minute <= other.minute
    }
  }
}

spec fn is_preceded(
  sketch: Sketch,
  remarks: [Remark],
  struck: [Meeting],
  meeting: Meeting,
) -> Bool {
  any other: Meeting {
    is_ripe(sketch, remarks, struck, other) and other.minute < meeting.minute
  }
}

spec fn can_settle(sketch: Sketch, remarks: [Remark], struck: [Meeting], pair: (Int, Int)) -> Bool {
  any meeting: Meeting {
    meeting.pair() == pair and is_settled(sketch, remarks, struck, meeting)
  }
}

// `open_lists` has the lists that are open, with the latest last. It's none only when the grid is
// finished.
pub fn advise(puzzle: Puzzle, marks: Marks, open_lists: [(Int, Int)] = []) -> Advice? {
  spec sketch = Sketch.of(marks)
  spec has_mistake = marks.all.any(mark => is_wrong(puzzle, mark))
  claim (result is some(:mistake(_))) == has_mistake
  claim if not has_mistake {
    result == match first_wrong_strike(puzzle, marks) {
      some(way) => Advice.wrong_strike(way)
      none =>
        hint_for(sketch, puzzle.remarks, marks.struck, open_lists).map(hint => Advice.hint(hint))
    }
  }

  // Only the player's own wrong marks are ever called mistakes.
  claim if result is some(:mistake(wrong)) {
    not wrong.is_empty() and every mark in wrong { marks.all.has(mark) and is_wrong(puzzle, mark) }
  }

  claim if result is some(:hint(hint)) { can_join(marks, hint.marks) }
  claim if result is some(:hint(hint)) { hint.is_justified(sketch, marks.struck) }
  claim if result is some(:hint(hint)) { hint.is_earliest(sketch, puzzle.remarks, marks.struck) }

  wrong = marks.all.filter(mark => is_wrong(puzzle, mark))
  if wrong.min_by(mark => mark.minute) is some(first) {
    return :mistake(wrong.filter(mark => mark.hiker == first.hiker).sorted_by(mark => mark.minute))
  }

  if first_wrong_strike(puzzle, marks) is some(way) { return :wrong_strike(way) }
  :hint(try hint_for(Sketch.of(marks), puzzle.remarks, marks.struck, open_lists))
}

// Once the grid shows a meeting, its strikes count for nothing.
spec fn is_wrongly_struck(puzzle: Puzzle, marks: Marks, way: Meeting) -> Bool {
  marks.struck.has(way)
    and way.happens_in(puzzle.answer)
    and have_yet_to_meet(Sketch.of(marks), way.aside, way.passer)
}

fn first_wrong_strike(puzzle: Puzzle, marks: Marks) -> Meeting? {
  spec is_sensible = marks.trail == puzzle.answer.trail
  claim if is_sensible and result is some(first) { is_wrongly_struck(puzzle, marks, first) }
  claim every way in marks.struck {
    if is_sensible and is_wrongly_struck(puzzle, marks, way) {
      result is some(first) and first.minute <= way.minute
    }
  }

  sketch = Sketch.of(marks)
  wrong = marks.struck.filter(way => {
    way.marks(marks.trail).all(mark => puzzle.answer.place(mark.hiker, mark.minute) == mark.place)
      and drawn(sketch, way.aside, way.passer) is none
  })

  wrong.min_by(way => (way.minute, way.place))
}

fn is_wrong(puzzle: Puzzle, mark: Mark) -> Bool {
  claim if mark.is_within_reach(puzzle.answer.trail) {
    result == not puzzle.answer.goes_through(mark)
  }

  puzzle.answer.place(mark.hiker, mark.minute) != mark.place
}

fn hint_for(
  sketch: Sketch,
  remarks: [Remark],
  struck: [Meeting],
  open_lists: [(Int, Int)],
) -> Hint? {
  proved require sketch.is_whole()
  spec current = worked_on(sketch, open_lists)
  spec earliest = earliest_hint(sketch, remarks, struck)

  // With no list being worked on, the hint is the earliest.
  claim if current is none { result == earliest }

  // If the marks settle that list's meeting, the hint is about it, unless they settle an earlier
  // one. Then it says so of that list, and is the earliest in every other way.
  claim every meeting: Meeting {
    if current == meeting.pair() and is_settled(sketch, remarks, struck, meeting) {
      result is some(hint)
        and if is_preceded(sketch, remarks, struck, meeting) {
          earliest == Hint { ..hint, choice: :earliest }
            and hint.choice == :ahead_of(meeting.pair())
        } else {
          hint.meeting == meeting and hint.choice == :worked_on
        }
    }
  }

  // If they don't settle it, the hint counts that list's ways, and is otherwise the earliest.
  claim if current is some(pair) and not can_settle(sketch, remarks, struck, pair) {
    if result is some(hint) {
      earliest == Hint { ..hint, choice: :earliest }
        and hint.choice is :in_place_of(named, _)
        and named == pair
    } else {
      earliest is none
    }
  }

  // A player is never put off a meeting that they could settle, or told a wrong count.
  claim if result?.choice is some(:in_place_of(pair, count)) {
    ways = ways_left(sketch, remarks, pair.0, pair.1, struck)
    not can_settle(sketch, remarks, struck, pair) and count == ways.size and every way: Meeting {
      ways.has(way)
        == (way.pair() == pair and not struck.has(way) and suits_both(sketch, remarks, way))
    }
  }

  // Whichever lists are open, there's a hint if any meeting can be settled.
  claim every meeting: Meeting {
    if is_ripe(sketch, remarks, struck, meeting) { result is not none }
  }

  claim if result is some(hint) {
    hint.is_sound(sketch, remarks, struck) and hint.is_earliest(sketch, remarks, struck)
  }

  pair = worked_on(sketch, open_lists) else return earliest_hint(sketch, remarks, struck)
  first = try earliest_settled(sketch, remarks, struck)
  (meeting, choice) = match settle(sketch, remarks, pair.0, pair.1, struck: struck) {
    some(own) if own.minute <= first.minute => (own, Choice.worked_on)
    some(_) => (first, Choice.ahead_of(pair))
    none =>
      (first, Choice.in_place_of(pair, ways_left(sketch, remarks, pair.0, pair.1, struck).size))
  }

  Hint { ..hint_about(sketch, remarks, struck, meeting), choice }
}

fn earliest_hint(sketch: Sketch, remarks: [Remark], struck: [Meeting]) -> Hint? {
  proved require sketch.is_whole()

  // If a meeting can be settled, the hint is about that one or an earlier one.
  claim every meeting: Meeting {
    if is_ripe(sketch, remarks, struck, meeting) {
      result is some(hint) and hint.meeting.minute <= meeting.minute
    }
  }

  claim if result is some(hint) {
    hint.is_sound(sketch, remarks, struck) and hint.choice == :earliest
  }

  if missing_pairs(sketch).is_empty() {
    prove every meeting: Meeting { not is_ripe(sketch, remarks, struck, meeting) } by {
      prove not missing_pairs(sketch)
        .has((min(meeting.aside, meeting.passer), max(meeting.aside, meeting.passer)))
    }

    return loose_end(sketch, remarks)
  }

  hint_about(sketch, remarks, struck, try earliest_settled(sketch, remarks, struck))
}

fn hint_about(sketch: Sketch, remarks: [Remark], struck: [Meeting], meeting: Meeting) -> Hint {
  proved require sketch.is_whole() and is_settled(sketch, remarks, struck, meeting)
  claim result.meeting == meeting
    and result.insight is :how_they_met(_)
    and result.choice == :earliest
  claim result.is_justified(sketch, struck)
    and every remark in result.remarks { remarks.has(remark) }

  needed = fewest(
    remarks,
    kept => settle(sketch, kept, meeting.aside, meeting.passer, struck: struck) == meeting,
  )
  insight = Insight.how_they_met(explain(sketch, needed, struck, meeting))
  Hint { meeting, insight, marks: meeting.marks(sketch.trail), remarks: needed }
}

fn earliest_settled(sketch: Sketch, remarks: [Remark], struck: [Meeting]) -> Meeting? {
  proved require sketch.is_whole()
  claim if result is some(earliest) { is_ripe(sketch, remarks, struck, earliest) }
  claim every meeting: Meeting {
    if is_ripe(sketch, remarks, struck, meeting) {
      result is some(earliest) and earliest.minute <= meeting.minute
    }
  }

  pairs = missing_pairs(sketch)
  settled = pairs.filter_map(pair => settle(sketch, remarks, pair.0, pair.1, struck: struck))
  prove every meeting in settled { is_ripe(sketch, remarks, struck, meeting) }
  prove every meeting: Meeting {
    if is_ripe(sketch, remarks, struck, meeting) { settled.has(meeting) }
  } by {
    spec pair = (min(meeting.aside, meeting.passer), max(meeting.aside, meeting.passer))
    prove pairs.has(pair)
    prove settle(sketch, remarks, pair.0, pair.1, struck: struck) == meeting
  }

  settled.min_by(meeting => meeting.minute)
}

// A reason against each of the other ways that aren't struck.
fn explain(sketch: Sketch, remarks: [Remark], struck: [Meeting], meeting: Meeting) -> List<Reason> {
  proved require sketch.is_whole() and is_settled(sketch, remarks, struck, meeting)
  claim answer_the_rest(result, sketch, remarks, struck, meeting)

  ways = ways_to_meet(sketch, meeting.aside, meeting.passer)
  ways.filter(way => way != meeting and not struck.has(way)).map(way => {
    reason_against(sketch, remarks, way) else panic("just one way suits them both")
  })
}

// The earliest meeting that has a gap before it, or after it if it's the hiker's last, which the
// marks can fill. Of the marks that would help, it gives the one that fills the most.
fn loose_end(sketch: Sketch, remarks: [Remark]) -> Hint? {
  proved require sketch.is_whole()
  claim if result is some(hint) {
    hint.insight is :gap_before(_) | :gap_after(_)
      and hint.choice == :earliest
      and hint.is_justified(sketch, [])
      and every remark in hint.remarks { remarks.has(remark) }
  }

  meetings = all_drawn(sketch)
  for meeting in meetings {
    for hiker in [meeting.aside, meeting.passer] {
      is_last = meetings.last_where(other => other.involves(hiker)) == meeting
      gaps = sketch.gaps(hiker).filter(minute => minute < meeting.minute or is_last)
      forced = gaps.filter_map(minute => locate(sketch, remarks, hiker, minute))
      mark = forced.min_by(it => gaps_left_by(sketch, it)) else continue
      return Hint {
        meeting,
        insight: if mark.minute < meeting.minute { :gap_before(hiker) } else { :gap_after(hiker) },
        marks: [mark],
        remarks: fewest(remarks, kept => locate(sketch, kept, hiker, mark.minute) == mark),
      }
    }
  }

  none
}

fn gaps_left_by(sketch: Sketch, mark: Mark) -> Int {
  var supposed = copy sketch
  supposed.pin(mark)
  supposed.gaps(mark.hiker).size
}
