// One player's go at one puzzle, and what each thing that they do changes.
import extra/undo
import ./advice { Advice, advise, evidence_in }
import ./crossing { Crossing }
import ./help { Adviser, Help }
import ./hint { is_earliest }
import ./marks { Hat, Marks }
import ./meeting { Meeting }
import ./puzzle { Puzzle }
import ./remark { Remark, a_full_grid_judges_rightly }
import ./sketch { Sketch, only_cells_make_it_complete }
import ./stroke { Stroke }
import ./trail { Pair, Trail }
import ./truth { is_true_of, makes_sense }

pub data Cell { minute: Int, place: Int }

// Why the last thing that the player did had no effect, or had more than they'd expect.
pub type Notice =
  | too_soon(Hat)
  | too_late(Hat)
  // Every route has the hat, even in an empty grid.
  | given(Hat)
  | rubbed_out(others: Int)
  // The hat was taken out, but it follows from the rest.
  | stays(Hat)

pub type Session {
  pub readonly puzzle: Puzzle,
  pub readonly marks: Marks,
  // The hiker whose hat is being placed.
  pub readonly hiker: Int = 0,
  // The cell that the keys act on, whose minute is also the one in the picture.
  pub readonly cursor: Cell = Cell { minute: 0, place: 0 },
  pub readonly notice: Notice? = none,
  history: undo.History<Marks>,
  stroke: Stroke? = none,
  adviser: Adviser = Adviser(),
}
  claim @adviser.is_about(@puzzle)

pub fn Session.new(puzzle: Puzzle, hats: [Hat] = [], struck: [Meeting] = []) -> Session {
  Session {
    puzzle,
    marks: Marks.of(puzzle.answer.trail, hats, struck: struck),
    history: undo.History<Marks>.new(),
  }
}

pub fn Session.trail(self) -> read Trail { @marks.trail }

// The marks without any drag that's under way, which may yet be abandoned.
pub fn Session.finished_marks(self) -> Marks { @stroke?.before else @marks }

// For each hiker and minute, the marks leave room for their place in the crossing, and no other.
spec fn spell_out(marks: Marks, crossing: Crossing) -> Bool {
  crossing.trail == marks.trail
    and every cell: Hat { marks.leave_room_for(cell) == crossing.goes_through(cell) }
}

// The crossing in the grid, once it keeps every rule and bears out every remark.
pub fn Session.solution(self) -> Crossing? {
  claim if result is some(crossing) {
    every remark in @puzzle.remarks { remark.verdict(Sketch.complete(crossing)) == :yes }
  }

  // That holds by what each remark means, and not just by how it's judged.
  claim if result is some(crossing) {
    every remark in @puzzle.remarks {
      if makes_sense(remark, crossing.trail) { is_true_of(remark, crossing) }
    }
  }

  // It's the crossing that the player marked.
  claim if result is some(crossing) {
    spell_out(@marks, crossing)
      and every hat in @marks.hats { crossing.place(hat.hiker, hat.minute) == hat.place }
  }

  // No right answer is turned down.
  claim every crossing: Crossing {
    if spell_out(@marks, crossing)
        and every remark in @puzzle.remarks { is_true_of(remark, crossing) } {
      result == crossing
    }
  }

  sketch = Sketch.of(@marks)
  prove every crossing: Crossing {
    if spell_out(@marks, crossing) { sketch == Sketch.complete(crossing) }
  } by {
    only_cells_make_it_complete(sketch, crossing)
  }

  prove every crossing: Crossing {
    every remark in @puzzle.remarks {
      if makes_sense(remark, crossing.trail)
          and remark.verdict(Sketch.complete(crossing)) returns verdict {
        (verdict == :yes) == is_true_of(remark, crossing)
      }
    }
  } by {
    a_full_grid_judges_rightly(remark, crossing)
  }

  if @puzzle.remarks.all(remark => remark.verdict(sketch) == :yes) {
    sketch.crossing()
  } else {
    none
  }
}

// A drag that passes through the answer hasn't solved anything until it's let go there.
pub fn Session.is_solved(self) -> Bool {
  claim if @stroke is none { result == (@solution() is not none) } else { not result }

  @stroke is none and @solution() is not none
}

pub fn Session.choose(edit self, hiker: Int) {
  @cancel_stroke()
  @hiker = hiker
  @notice = none
}

pub fn Session.point_at(edit self, cell: Cell) { @cursor = cell }

pub fn Session.move_cursor(edit self, minutes: Int, places: Int) {
  @cursor = Cell {
    minute: (@cursor.minute + minutes).clamp(0, @trail().last_minute),
    place: (@cursor.place + places).clamp(0, @trail().far_end()),
  }
}

fn Session.hat_at(self, cell: Cell) -> Hat {
  Hat { hiker: @hiker, minute: cell.minute, place: cell.place }
}

// Makes a change to the marks, as one step for Undo.
fn Session.commit(edit self, marks: Marks) {
  @notice = none
  if marks == @marks { return }
  @history.record(replace(edit @marks, marks))
}

// Puts the chosen hat in a cell, or takes it out. A solved grid is left alone.
pub fn Session.toggle(edit self, cell: Cell) {
  @cancel_stroke()
  @cursor = cell
  if @is_solved() { return }
  hat = @hat_at(cell)
  if not hat.is_within_reach(@trail()) {
    is_too_soon = @trail().steps_to(hat.hiker, hat.place) > hat.minute
    @notice = if is_too_soon { :too_soon(hat) } else { :too_late(hat) }
  } else if Sketch.blank(@trail()).verdict(hat) == :yes {
    @notice = :given(hat)
  } else if @marks.hats.has(hat) {
    @rub_out(hat)
  } else {
    @write(hat)
  }
}

fn Session.write(edit self, hat: Hat) {
  var marks = copy @marks
  marks.add(hat)
  lost = @marks.hats.count(kept => kept.minute != hat.minute and not marks.hats.has(kept))
  @commit(marks)
  if lost > 0 { @notice = :rubbed_out(lost) }
}

fn Session.rub_out(edit self, hat: Hat) {
  var marks = copy @marks
  marks.remove(hat)
  @commit(marks)
  if Sketch.of(marks).verdict(hat) == :yes { @notice = :stays(hat) }
}

// Returns false if no drag can start from the cell.
pub fn Session.begin_stroke(edit self, cell: Cell) -> ignorable Bool {
  @cancel_stroke()
  hat = @hat_at(cell)
  if hat.is_within_reach(@trail()) and not @is_solved() { @stroke = Stroke(@marks, hat) }
  @stroke is not none
}

pub fn Session.extend_stroke(edit self, cell: Cell) {
  var stroke = @stroke.take() else return
  stroke.reach(@hat_at(cell))
  @marks = stroke.marks()
  @stroke = stroke
}

// Keeps the whole drag as one step for Undo. Returns true if it was only a click, which means that
// it never moved and wasn't abandoned.
pub fn Session.end_stroke(edit self) -> ignorable Bool {
  stroke = @stroke.take() else return false
  if not stroke.has_moved() { return true }
  @marks = stroke.before
  @commit(stroke.marks())
  false
}

pub fn Session.cancel_stroke(edit self) {
  if @stroke.take() is some(stroke) { @marks = stroke.before }
}

// Strikes a way out, or brings it back.
pub fn Session.toggle_strike(edit self, way: Meeting) {
  spec before = old (@stroke?.before else @marks)
  claim @marks.hats == before.hats
  claim if way.is_on(before.trail) {
    every other: Meeting {
      (@marks.struck.has(other) != before.struck.has(other)) == (other == way)
    }
  }

  @cancel_stroke()
  var marks = copy @marks
  if marks.struck.has(way) { marks.bring_back(way) } else { marks.strike(way) }
  @commit(marks)
}

pub fn Session.mark_way(edit self, way: Meeting) {
  @cancel_stroke()
  var marks = copy @marks
  marks.add_meeting(way)
  @commit(marks)
  @cursor = Cell { minute: way.minute, place: way.place }
}

pub fn Session.clear_hiker(edit self, hiker: Int) {
  @cancel_stroke()
  @commit(@marks.without(hiker))
}

pub fn Session.start_over(edit self) {
  claim @marks.is_empty() and @help() is none and @notice is none

  @cancel_stroke()
  @commit(Marks(@trail()))
  @adviser.start_over()
}

pub fn Session.can_undo(self) -> Bool { @history.can_undo() }

pub fn Session.can_redo(self) -> Bool { @history.can_redo() }

pub fn Session.undo(edit self) {
  @cancel_stroke()
  @notice = none
  @history.undo(edit @marks)
}

pub fn Session.redo(edit self) {
  @cancel_stroke()
  @notice = none
  @history.redo(edit @marks)
}

// The help that's showing. help.stet says when it shows, goes and comes back.
pub fn Session.help(self) -> Help? {
  claim if result is some(help) {
    help.marks == @marks and advise(@puzzle, @marks, open_lists: help.open_lists) == help.advice
  }

  claim if @adviser.asked is some(help) and help.marks == @marks { result == help }

  // The page takes every hint from here, so none skips an earlier meeting, whichever lists are
  // open.
  claim if result?.advice is some(:hint(hint)) {
    is_earliest(evidence_in(@puzzle, @marks), hint.meeting)
  }

  @adviser.showing(@marks)
}

// The advice, once "Show me" has been pressed.
pub fn Session.revealed(self) -> Advice? {
  if @help() is some(help) and help.is_revealed { help.advice } else { none }
}

// The remarks to highlight, which are all that it takes to reach the hint that's shown.
pub fn Session.cited(self) -> List<Remark> {
  claim if @help()?.advice is some(:hint(hint)) {
    result == hint.remarks and hint.is_justified(evidence_in(@puzzle, @marks))
  } else {
    result.is_empty()
  }

  if @help()?.advice is some(:hint(hint)) { hint.remarks } else { [] }
}

// One press of the button for hints. `open_lists` has the latest to be opened last.
pub fn Session.ask_for_help(edit self, open_lists: [Pair]) {
  // A drag that's under way is dropped first.
  spec before = old (@stroke?.before else @marks)
  spec showing = if old @adviser.asked?.marks == before { old @adviser.asked } else { none }
  spec was_nudged = showing is not none
  spec was_shown = showing?.is_revealed else false

  // Only the lists that were open at the first press count.
  spec heeded = showing?.open_lists else open_lists
  spec expected = advise(old @puzzle, before, open_lists: heeded)
  claim @puzzle == old @puzzle and @notice is none

  claim if not was_shown {
    @marks == before
      and @help() == expected.map(it => Help {
        advice: it,
        marks: before,
        open_lists: heeded,
        is_revealed: was_nudged,
      })
  }

  // "Mark it" adds the hint's hats and keeps the player's own. "Rub it out" takes just the
  // wrong marks.
  claim if was_shown {
    expected is some(given)
      and every hat: Hat { @marks.hats.has(hat) == given.leaves(before, hat) }
      and every way: Meeting {
        @marks.struck.has(way) == (before.struck.has(way) and given != :wrong_strike(way))
      }
  }

  @cancel_stroke()
  @notice = none
  advice = @adviser.press(@puzzle, @marks, open_lists) else return
  @commit(advice.applied_to(@marks))
  if advice.hats().last() is some(hat) { @cursor = Cell { minute: hat.minute, place: hat.place } }
}

// The page calls this whenever the finished marks or the open lists change.
pub fn Session.follow_lists(edit self, open_lists: [Pair]) {
  claim @marks == old @marks and @help() == old @help()

  // A drag may yet be abandoned, so help has only gone if it shows neither with it nor without.
  if @help() is none { @adviser.follow_lists(@finished_marks(), open_lists) }
}
