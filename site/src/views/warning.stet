// A copy of a warning, which floats in the window while the message itself is out of sight.
import page
import ../session { Session }
import ../warning_place { Span, warning_top }
import ./prose { Prose }

// A screen reader hears the message itself, so the copy is hidden from it.
pub view Warning(text: Str, session: Session) {
  var top: Int? = none

  // The chosen hiker's remarks set the dock's height, and so where the message is.
  task follow_window {
    restart on text, session.cursor, session.hiker

    await next_draw()
    loop {
      @top = place_in_window()
      await Window.wait_for(["scroll", "resize"])
    }
  }

  <p
    id="warning"
    class="copy"
    class.shown={@top is not none}
    style.top="{@top else 0}px"
    aria-hidden="true"
  >
    <Prose text={text}/>
  </p>
}

fn place_in_window() -> Int? {
  (_, window_height) = Window.size()
  message = span_of("#message")
  if 0 <= message.top and message.bottom <= window_height { return none }
  (board, dock, own) = (span_of(".board"), span_of(".dock"), span_of("#warning"))
  height = Size(own.bottom - own.top)

  // Past the grid, the top of the window belongs to an open list's remarks.
  if board.bottom <= 0 { return window_height - height }

  // Beside the grid, the dock isn't displayed.
  floor = if dock.top < dock.bottom { dock.top } else { window_height }
  warning_top(height, Span { top: max(board.top, 0), bottom: floor }, span_of("#grid .cursor"))
}

fn span_of(selector: Str) -> Span {
  box = page.rect(selector) else panic("an unsolved game has {selector}")
  Span { top: box.y.floor().to_int_clamped(), bottom: (box.y + box.height).ceil().to_int_clamped() }
}
