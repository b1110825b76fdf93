// What the page's code knows of the layout, in order to keep things in sight. The layout itself is
// all in game.css.
import page
import ../meeting { Meeting }
import ../warning_place { Span }
import ./meetings

// This has to be the query in game.css. A test in layout.tests fails if they differ by a pixel.
const narrow_window = "(max-width: 56rem)"

// The elements that are measured or scrolled to. Each gets its id from here, so a view's classes
// can change freely, but the element has to keep its id.
pub table Landmark | id: HtmlName {
  board            | "board"
  scene            | "scene"
  dock             | "dock"
  message          | "message"
  warning          | "warning"
  party            | "party"
}

// Shows a hint's words, and the way that it picks out, or else the remarks that it highlights.
pub fn scroll_to_hint(picked: Meeting?) {
  // Only beside the grid can the papers scroll without taking the words and the button with them.
  if not Window.matches_media(narrow_window) {
    if picked is some(way) {
      meetings.scroll_to(way)
    } else {
      Window.scroll_into_view(Landmark.party.id)
    }
  }

  Window.scroll_into_view(Landmark.message.id)
}

pub fn span_of(id: HtmlName) -> Span {
  box = page.rect(page.id_selector(id)) else panic("nothing on the page has the id {id}")
  Span { top: box.y.floor().to_int_clamped(), bottom: (box.y + box.height).ceil().to_int_clamped() }
}
