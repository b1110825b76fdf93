// A route that's being drawn by dragging through the grid.
import ./marks { Mark, Marks }

// `before` is what the grid held when the drag began, and `path` is what's drawn over it.
pub type Stroke { pub readonly before: Marks, start: Mark, path: List<Mark> = [] }

pub fn Stroke.new(before: Marks, start: Mark) -> Stroke { Stroke { before, start } }

// Until the pointer leaves its first cell, a press is only a click.
pub fn Stroke.has_moved(self) -> Bool { not @path.is_empty() }

// Extends the path to a cell, or takes it back to there. A cell that the hiker couldn't get to from
// the start is ignored, so a wobble does no harm.
pub fn Stroke.reach(edit self, mark: Mark) {
  trail = @before.trail
  if not mark.is_within_reach(trail) or not mark.fits(@start, trail) { return }
  if mark == @start and not @has_moved() { return }
  (early, late) = (min(@start.minute, mark.minute), max(@start.minute, mark.minute))
  @path.retain(kept => early < kept.minute < late)
  @path.push(mark)
}

pub fn Stroke.marks(self) -> Marks {
  // A drag only rubs out marks that can't be joined to those it leaves.
  claim every kept in @before.all { result.all.has(kept) or not result.leave_room_for(kept) }

  var marks = copy @before
  if not @has_moved() { return marks }

  // The route is settled first, so that a cell which it later gave up rubs nothing out.
  route = Marks.of(@before.trail, [@start] + @path)
  for at, mark in route.all {
    invariant every drawn in route.all[..at] { marks.all.has(drawn) }
    invariant every kept in @before.all {
      marks.all.has(kept) or any drawn in route.all[..at] { not kept.fits(drawn, marks.trail) }
    }

    marks.add(mark)
  }

  marks
}
