// Where a warning is put over the grid, in pixels from the top of the window.

pub data Span { top: Int, bottom: Int }

// It goes at the top of the room, or at the bottom if the cell that was pressed is in the way.
pub fn warning_top(height: Size, room: Span, cell: Span) -> Int {
  claim result + height <= cell.top or cell.bottom <= result
  claim if room.bottom - room.top >= 2 * height + (cell.bottom - cell.top)
      and cell.top <= cell.bottom {
    room.top <= result and result + height <= room.bottom
  }

  is_clear = room.top + height <= cell.top or cell.bottom <= room.top
  if is_clear { room.top } else { max(room.bottom - height, cell.bottom) }
}
