// Finds the player's wrong marks. This is the only use that Hint makes of the answer.
import ./marks { Hat, Marks }
import ./meeting { Meeting, drawn, is_missing }
import ./puzzle { Puzzle }
import ./sketch { Sketch }

pub fn is_wrong(puzzle: Puzzle, hat: Hat) -> Bool {
  claim if hat.is_within_reach(puzzle.answer.trail) {
    result == not puzzle.answer.goes_through(hat)
  }

  puzzle.answer.place(hat.hiker, hat.minute) != hat.place
}

// The earliest wrong hat and the same hiker's other wrong hats, in order.
pub fn first_wrong_hats(puzzle: Puzzle, marks: Marks) -> List<Hat>? {
  wrong = marks.hats.filter(hat => is_wrong(puzzle, hat))
  first = try wrong.min_by(hat => hat.minute)
  wrong.filter(hat => hat.hiker == first.hiker).sorted_by(hat => hat.minute)
}

// Once the grid shows a meeting, its strikes count for nothing.
spec fn is_wrongly_struck(puzzle: Puzzle, marks: Marks, way: Meeting) -> Bool {
  marks.struck.has(way)
    and way.happens_in(puzzle.answer)
    and is_missing(Sketch.of(marks), way.pair())
}

pub fn first_wrong_strike(puzzle: Puzzle, marks: Marks) -> Meeting? {
  spec is_sensible = marks.trail == puzzle.answer.trail
  claim if is_sensible and result is some(first) { is_wrongly_struck(puzzle, marks, first) }
  claim every way in marks.struck {
    if is_sensible and is_wrongly_struck(puzzle, marks, way) {
      result is some(first) and first.minute <= way.minute
    }
  }

  sketch = Sketch.of(marks)
  wrong = marks.struck.filter(way => {
    way.hats(marks.trail).all(hat => puzzle.answer.place(hat.hiker, hat.minute) == hat.place)
      and drawn(sketch, way.pair()) is none
  })

  wrong.min_by(way => (way.minute, way.place))
}
