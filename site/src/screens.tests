// The windows that page tests open, and what counts as being in sight in one.
import test_tabs { BoundingBox, BrowserTab, css, open_blank_tab }
import ./playing { await_puzzle }

pub data Screen { width: Int, height: Int, is_touched: Bool = false }

pub const laptop = Screen { width: 1366, height: 650 }
pub const phone = Screen { width: 360, height: 640, is_touched: true }
pub const small_phone = Screen { width: 320, height: 568, is_touched: true }
pub const phone_on_its_side = Screen { width: 640, height: 360, is_touched: true }

// This one is wide enough to have the message beside the grid.
pub const long_phone_on_its_side = Screen { width: 915, height: 412, is_touched: true }

pub fn open_on(screen: Screen, address: Str) -> BrowserTab {
  tab = open_blank_tab()
  if screen.is_touched { tab.add_touch_screen() }
  tab.resize(screen.width, screen.height)
  tab.visit(address)
  await_puzzle(tab)
  tab
}

pub fn box_of(tab: BrowserTab, selector: Str) -> BoundingBox { tab.bounding_box(css(selector)) }

pub fn bottom(box: BoundingBox) -> F64 { box.y + box.height }

// It's wholly in the window, and not behind the dock. The page scrolls by whole pixels, so whatever
// was scrolled just to an edge may need a pixel of `slack`.
pub fn is_in_sight(tab: BrowserTab, screen: Screen, box: BoundingBox, slack: F64 = 0.0) -> Bool {
  is_covered = tab.is_visible(css(".dock")) and box.overlaps(box_of(tab, ".dock"))
  -slack <= box.y and bottom(box) <= F64(screen.height) + slack and not is_covered
}

// The same, for something among the papers, which can also be scrolled out of those.
pub fn is_in_sight_in_papers(tab: BrowserTab, screen: Screen, box: BoundingBox) -> Bool {
  papers = box_of(tab, ".papers")
  is_in_sight(tab, screen, box, slack: 1.0)
    and papers.y - 1.0 <= box.y
    and bottom(box) <= bottom(papers) + 1.0
}
