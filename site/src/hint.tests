import random
import ./level { Level }
import ./samples { blue, mark, red, sample_crossing, sample_remarks, sample_trail, yellow }

fn advice_for(marks: [Mark]) -> Advice? {
  advise(
    Puzzle { answer: sample_crossing(), remarks: sample_remarks },
    Marks.of(sample_trail, marks),
  )
}

fn hint_after(marks: [Mark]) -> Hint {
  some(:hint(hint)) = advice_for(marks) else panic("there should be a hint")
  hint
}

const first_meeting = Meeting { minute: 3, place: 2, aside: red, passer: blue }
const second_meeting = Meeting { minute: 4, place: 3, aside: yellow, passer: red }

test "the first hint is the first meeting, and rests on one remark" {
  hint = hint_after([])
  expect hint.meeting == first_meeting
  expect hint.remarks == [Remark { speaker: blue, fact: :arrived(5) }]
  expect hint.marks == [mark(red, 2, 2), mark(red, 3, 2), mark(blue, 2, 3), mark(blue, 3, 2)]
}

test "of two meetings that can be settled, the earlier is given" {
  marks = [mark(yellow, 3, 3), mark(red, 4, 3)]
  sketch = Sketch.of(Marks.of(sample_trail, marks))
  expect settle(sketch, sample_remarks, red, yellow) == second_meeting
  expect hint_after(marks).meeting == first_meeting
}

test "the reasoning is given from the side of the hiker who has the fewest ways" {
  hint = hint_after([])
  expect hint.insight == :how_they_met(blue, [first_meeting])
}

test "a meeting that's in the grid is passed over" {
  expect hint_after(first_meeting.marks(sample_trail)).meeting == second_meeting
}

test "once the meetings are in, a hint fills the way on from one" {
  hint = hint_after(first_meeting.marks(sample_trail) + second_meeting.marks(sample_trail))
  expect hint.meeting == first_meeting and hint.insight == :way_on(blue)
  expect hint.marks == [mark(blue, 5, 0)]
}

test "the earliest wrong mark is pointed out in place of a hint" {
  marks = [mark(yellow, 7, 0), mark(blue, 4, 3), mark(red, 1, 1), mark(blue, 2, 4)]
  expect advice_for(marks) == :mistake([mark(blue, 2, 4), mark(blue, 4, 3)])
}

test "from any right marks, the hints are true and lead to the answer" {
  set_time_limit(60s)
  (level, count) = each((Level.stroll, 30), (Level.scramble, 8), (Level.vertigo, 2))
  for number in 1..=count {
    puzzle = Puzzle(level, number)
    trail = puzzle.answer.trail
    var rng = random.new(number)
    var marks = Marks(trail)
    for _ in 0..rng.below(6) {
      (hiker, minute) = (rng.below(trail.hikers.size), rng.below(trail.last_minute))
      marks.add(mark(hiker, minute, puzzle.answer.place(hiker, minute)))
    }

    while advise(puzzle, marks) is some(advice) {
      :hint(hint) = advice else panic("a hint gave a wrong mark")
      expect all_drawn(Sketch.complete(puzzle.answer)).has(hint.meeting)
      before = Sketch.of(marks)
      for added in hint.marks { marks.add(added) }
      expect Sketch.of(marks) != before
    }

    expect Sketch.of(marks).crossing() == puzzle.answer
  }
}
