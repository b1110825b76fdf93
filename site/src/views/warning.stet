// A copy of a warning, which floats in the window while the message itself is out of sight.
import ../session { Cell, Session }
import ../warning_place { Span, warning_top }
import ./grid { cell_id }
import ./layout { Landmark, span_of }
import ./prose { Prose }

// A screen reader hears the message itself, so the copy is hidden from it.
pub view Warning(text: Str, session: Session, ...p) {
  var top: Int? = none

  // The chosen hiker's remarks set the dock's height, and so where the message is.
  task follow_window {
    restart on text, session.cursor, session.hiker

    await next_draw()
    loop {
      @top = place_in_window(session.cursor)
      await Window.wait_for(["scroll", "resize"])
    }
  }

  <p
    id={Landmark.warning.id}
    class="copy"
    class.shown={@top is not none}
    style.top="{@top else 0}px"
    aria-hidden="true"
    ...
  >
    <Prose text={text}/>
  </p>
}

// Only an unsolved game has warnings, so there's a dock to measure.
fn place_in_window(cursor: Cell) -> Int? {
  (_, window_height) = Window.size()
  message = span_of(Landmark.message.id)
  if 0 <= message.top and message.bottom <= window_height { return none }
  (board, dock) = (span_of(Landmark.board.id), span_of(Landmark.dock.id))
  own = span_of(Landmark.warning.id)
  height = Size(own.bottom - own.top)

  // Past the grid, the top of the window belongs to an open list's remarks.
  if board.bottom <= 0 { return window_height - height }

  // Beside the grid, the dock isn't displayed.
  floor = if dock.top < dock.bottom { dock.top } else { window_height }
  warning_top(height, Span { top: max(board.top, 0), bottom: floor }, span_of(cell_id(cursor)))
}
