// A route that's being drawn by dragging through the grid.
import ./marks { Hat, Marks }

// `before` is what the grid held when the drag began, and `path` is what's drawn over it.
pub type Stroke { pub readonly before: Marks, start: Hat, path: List<Hat> = [] }

pub fn Stroke.new(before: Marks, start: Hat) -> Stroke { Stroke { before, start } }

// Until the pointer leaves its first cell, a press is only a click.
pub fn Stroke.has_moved(self) -> Bool { not @path.is_empty() }

// Extends the path to a cell, or takes it back to there. A cell that the hiker couldn't get to from
// the start is ignored, so a wobble does no harm.
pub fn Stroke.reach(edit self, hat: Hat) {
  trail = @before.trail
  if not hat.is_within_reach(trail) or not hat.fits(@start, trail) { return }
  if hat == @start and not @has_moved() { return }
  (early, late) = (min(@start.minute, hat.minute), max(@start.minute, hat.minute))
  @path.retain(kept => early < kept.minute < late)
  @path.push(hat)
}

pub fn Stroke.marks(self) -> Marks {
  // A drag only rubs out hats that can't be joined to those it leaves.
  claim every kept in @before.hats { result.hats.has(kept) or not result.leave_room_for(kept) }

  var marks = copy @before
  if not @has_moved() { return marks }

  // The route is settled first, so that a cell which it later gave up rubs nothing out.
  route = Marks.of(@before.trail, [@start] + @path)
  for at, hat in route.hats {
    invariant every drawn in route.hats[..at] { marks.hats.has(drawn) }
    invariant every kept in @before.hats {
      marks.hats.has(kept) or any drawn in route.hats[..at] { not kept.fits(drawn, marks.trail) }
    }

    marks.add(hat)
  }

  marks
}
