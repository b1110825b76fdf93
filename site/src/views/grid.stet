// The grid of places against minutes, where the player puts the hats.
import ../marks { Hat }
import ../meeting { Meeting }
import ../session { Cell, Session }
import ../sketch { Fault, Sketch }
import ../trail { Trail }
import ../wording { clock, name, ornament_at, place_name }
import ./art { HatIcon, OrnamentIcon }

pub view Grid(edit session: Session, sketch: Sketch, now: Int, previewed: Meeting?) {
  // The browser sends a click for any press that's let go in its first cell, even if it was a drag
  // in between, or was abandoned.
  var began_stroke = false
  var was_click = true
  live trail = sketch.trail
  live faults = sketch.faults()

  // A hint makes room while the player looks at another way, so that their hats aren't mixed up.
  live advice = @session.revealed()
  live hinted: List<Hat> = if previewed is none or previewed == @advice?.way() {
    @advice?.hats() else []
  } else {
    []
  }

  live supposed: List<Hat> = previewed?.hats(@trail) else @hinted

  // A drag may be let go outside the grid.
  task finish_drag {
    loop {
      await Window.wait_for(["mouseup"])
      @session.end_stroke()
    }
  }

  task abandon_drag {
    loop {
      await Window.wait_for(["pointercancel", "blur"])
      @session.cancel_stroke()
    }
  }

  // The cursor follows a mouse that moves, and not a still one that the page scrolls under. A
  // handler for pointermove would hold a drag in its first cell.
  fn hover(cell: Cell) {
    if cell != @session.cursor { @session.point_at(cell) }
  }

  fn press(key: KeyEvent) {
    if key.ctrl or key.meta or key.alt { return }
    match key.key {
      "ArrowUp" => @session.move_cursor(-1, 0)
      "ArrowDown" => @session.move_cursor(1, 0)
      "ArrowLeft" => @session.move_cursor(0, -1)
      "ArrowRight" => @session.move_cursor(0, 1)
      " " | "Enter" => if not key.repeat { @session.toggle(copy @session.cursor) }
      "Escape" => @session.cancel_stroke()
      else => return
    }

    key.prevent_default()
    Window.scroll_into_view(cell_id(@session.cursor))
  }

  <div
    id="grid"
    class="grid hat-{@trail.hikers[@session.hiker].color.name}"
    class.solved={@session.is_solved()}
    role="grid"
    aria-label="Places against minutes"
    tabindex="0"
    aria-activedescendant={cell_id(@session.cursor)}
    on.keydown={press(event)}
  >
    <Headings trail={@trail}/>
    <div class="minutes" role="rowgroup">
      <Tracks sketch={sketch} chosen={@session.hiker}/>
      for minute in @trail.minutes() {
        <div class="minute" class.now={minute == now} role="row">
          <div class="time" role="rowheader">{clock(minute)}</div>
          for place in @trail.places() {
            cell = Cell { minute, place }
            <Square
              cell={cell}
              session={@session}
              sketch={sketch}
              hinted={hikers_of(@hinted, cell)}
              supposed={hikers_of(@supposed, cell)}
              is_faulty={@faults.any(fault => is_part_of(cell, fault))}
              on.mousemove={hover(cell)}
              on.pointerdown={
                @began_stroke =
                  event.button == 0 and not event.touch and @session.begin_stroke(cell)
              }
              on.cross={@session.extend_stroke(cell)}
              on.pointerup={@was_click = @session.end_stroke() or not @began_stroke}
              on.click={if @was_click { @session.toggle(cell) }}
            />
          }
        </div>
      }
    </div>
  </div>
}

pub fn cell_id(cell: Cell) -> HtmlName { "cell-{cell.minute}-{cell.place}" }

fn is_part_of(cell: Cell, fault: Fault) -> Bool {
  cell.minute == fault.one.minute and [fault.one.place, fault.other.place].has(cell.place)
}

view Headings(trail: Trail) {
  <div class="headings" role="row">
    <div class="time" role="columnheader"><span class="sr-only">"Time"</span></div>
    for place in trail.places() {
      <div
        role="columnheader"
        aria-label={place_name(trail, place)}
        class.niche={trail.has_niche(place)}
      >
        if ornament_at(trail, place) is some(ornament) {
          <OrnamentIcon ornament={ornament}/>
          <span class="wide-only">{ornament.name}</span>
        } else if trail.is_plank(place) {
          "{place}"
        } else if place == 0 {
          "west"
        } else {
          "east"
        }
      </div>
    }
  </div>
}

fn hikers_in(cell: Cell, sketch: Sketch) -> List<Int> {
  sketch.trail.everyone().filter(hiker => sketch.place(hiker, cell.minute) == cell.place)
}

fn hikers_of(hats: [Hat], cell: Cell) -> List<Int> {
  hats.filter(hat => Cell { minute: hat.minute, place: hat.place } == cell).map(it => it.hiker)
}

fn is_aside(sketch: Sketch, hiker: Int, minute: Int) -> Bool {
  sketch.move(hiker, minute)?.is_in_niche(sketch.trail) else false
}

fn describe(cell: Cell, sketch: Sketch) -> Text {
  label = "{clock(cell.minute)}, {place_name(sketch.trail, cell.place)}"
  present = hikers_in(cell, sketch).map(hiker => {
    name(sketch.trail, hiker)
      + if is_aside(sketch, hiker, cell.minute) { " standing aside" } else { "" }
  })

  if present.is_empty() { label } else { "{label}: {present.join(", ")}" }
}

// The hats of the `supposed` hikers are drawn faintly, unless the cell has them already.
view Square(
  cell: Cell,
  session: Session,
  sketch: Sketch,
  hinted: [Int],
  supposed: [Int],
  is_faulty: Bool,
  on.cross,
  ...div,
) {
  <div
    id={cell_id(cell)}
    class="square"
    class.ground={not sketch.trail.is_plank(cell.place)}
    class.niche={sketch.trail.has_niche(cell.place)}
    class.dotted={sketch.is_at(session.hiker, cell.minute, cell.place) == :maybe}
    class.cursor={cell == session.cursor}
    class.hinted={not hinted.is_empty()}
    class.faulty={is_faulty}
    role="gridcell"
    aria-label={describe(cell, sketch)}
    ...
  >
    // A diagonal drag clips the corners of other cells, so only the middle of a cell counts.
    <span class="middle" on.pointerenter={on.cross()}></span>
    for hiker in hikers_in(cell, sketch) {
      <span
        class="token"
        class.marked={session.marks.hats.has(Hat { hiker, minute: cell.minute, place: cell.place })}
        class.meant={hinted.has(hiker)}
        class.aside={is_aside(sketch, hiker, cell.minute)}
      >
        <HatIcon color={sketch.trail.hikers[hiker].color}/>
      </span>
    }
    for hiker in supposed if sketch.place(hiker, cell.minute) != cell.place {
      <span class="faint"><HatIcon color={sketch.trail.hikers[hiker].color}/></span>
    }
  </div>
}

// A line through each hiker's known places, in which a cell is ten units square.
fn track(sketch: Sketch, hiker: Int) -> Text {
  var path = ""
  for minute in 1..=sketch.trail.last_minute {
    step = sketch.move(hiker, minute) else continue
    from = step.from else continue
    path.add("M{from * 10 + 5} {minute * 10 - 5}L{step.to * 10 + 5} {minute * 10 + 5}")
  }

  path
}

view Tracks(sketch: Sketch, chosen: Int) {
  <svg
    class="tracks"
    viewBox="0 0 {(sketch.trail.planks + 2) * 10} {(sketch.trail.last_minute + 1) * 10}"
    preserveAspectRatio="none"
    aria-hidden="true"
  >
    for hiker, who in sketch.trail.hikers key hiker {
      <path class="hat-{who.color.name}" class.chosen={hiker == chosen} d={track(sketch, hiker)}/>
    }
  </svg>
}
