// What to tell a player who's stuck, and what following it does to their marks.
import ./deduce { Evidence }
import ./hint { Hint, hint_for, is_earliest }
import ./marks { Hat, Marks }
import ./meeting { Meeting }
import ./mistake { first_wrong_hats, first_wrong_strike, is_wrong }
import ./puzzle { Puzzle }
import ./reason { Reason }
import ./sketch { Sketch }
import ./trail { Pair }

// A wrong mark could settle a meeting that never happened, so it's pointed out in place of a hint.
pub type Advice = hint(Hint) | wrong_hats(List<Hat>) | wrong_strike(Meeting)

// `open_lists` has the lists that are open, with the latest last. It's none only when the grid is
// finished.
pub fn advise(puzzle: Puzzle, marks: Marks, open_lists: [Pair] = []) -> Advice? {
  spec given = evidence_in(puzzle, marks)
  spec has_wrong_hat = marks.hats.any(hat => is_wrong(puzzle, hat))
  claim (result is some(:wrong_hats(_))) == has_wrong_hat
  claim if not has_wrong_hat {
    result == match first_wrong_strike(puzzle, marks) {
      some(way) => Advice.wrong_strike(way)
      none => hint_for(given, open_lists).map(hint => Advice.hint(hint))
    }
  }

  // Only the player's own wrong hats are ever pointed out.
  claim if result is some(:wrong_hats(wrong)) {
    not wrong.is_empty() and every hat in wrong { marks.hats.has(hat) and is_wrong(puzzle, hat) }
  }

  claim if result is some(:hint(hint)) { can_join(marks, hint.hats) }
  claim if result is some(:hint(hint)) { hint.is_justified(given) }
  claim if result is some(:hint(hint)) { is_earliest(given, hint.meeting) }

  if first_wrong_hats(puzzle, marks) is some(hats) { return :wrong_hats(hats) }
  if first_wrong_strike(puzzle, marks) is some(way) { return :wrong_strike(way) }
  sketch = Sketch.of(marks)
  evidence = Evidence { sketch, remarks: puzzle.remarks, struck: marks.struck }
  :hint(try hint_for(evidence, open_lists))
}

// The hats that the advice would add, or rub out.
pub fn Advice.hats(self) -> List<Hat> {
  match self {
    :hint(hint) => hint.hats
    :wrong_hats(hats) => hats
    :wrong_strike(_) => []
  }
}

// The way that the advice picks out of a list.
pub fn Advice.way(self) -> Meeting? {
  match self {
    :hint(hint) if hint.insight is :how_they_met(_) => hint.meeting
    :wrong_strike(way) => way
    else => none
  }
}

pub fn Advice.reasons(self) -> List<Reason> {
  if self is :hint(hint) and hint.insight is :how_they_met(reasons) { reasons } else { [] }
}

pub fn Advice.applied_to(self, before: Marks) -> Marks {
  spec does_fit = if self is :hint(hint) { can_join(before, hint.hats) }
  claim result.trail == before.trail
  claim if does_fit {
    every hat: Hat { result.hats.has(hat) == @leaves(before, hat) }
  }

  claim every way: Meeting {
    result.struck.has(way) == (before.struck.has(way) and self != :wrong_strike(way))
  }

  var marks = copy before
  listed = @hats()
  for at, hat in listed {
    invariant if does_fit {
      every other: Hat {
        marks.hats.has(other)
          == if listed[..at].has(other) { self is :hint(_) } else { before.hats.has(other) }
      }
    }

    if self is :wrong_hats(_) { marks.remove(hat) } else { marks.add(hat) }
  }

  if self is :wrong_strike(way) { marks.bring_back(way) }
  marks
}

pub spec fn evidence_in(puzzle: Puzzle, marks: Marks) -> Evidence {
  Evidence { sketch: Sketch.of(marks), remarks: puzzle.remarks, struck: marks.struck }
}

// The hats can all be added without rubbing any out.
spec fn can_join(marks: Marks, added: [Hat]) -> Bool {
  every one in added {
    marks.leave_room_for(one) and every other in added { one.fits(other, marks.trail) }
  }
}

// Whether a hat should be in the grid once the advice has been followed.
pub spec fn Advice.leaves(self, before: Marks, hat: Hat) -> Bool {
  match self {
    :hint(hint) => before.hats.has(hat) or hint.hats.has(hat)
    :wrong_hats(wrong) => before.hats.has(hat) and not wrong.has(hat)
    :wrong_strike(_) => before.hats.has(hat)
  }
}
