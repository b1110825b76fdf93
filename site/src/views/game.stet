// One puzzle, with everything that's needed to play it.
import icons { Icon }
import ./scene { Scene }
import ../puzzle { Puzzle }
import ../session { Help, Session }
import ../sketch { Sketch }
import ../status { status_of }
import ./grid { Grid }
import ./party { Party, Prose }

pub view Game(puzzle: Puzzle) {
  var session = Session(puzzle)
  live sketch = Sketch.of(@session.marks)
  live status = status_of(@session)

  <main class="game" style.--rows={@sketch.trail.last_minute + 1}>
    <section class="board" aria-label="The walkway">
      <Scene sketch={@sketch} time={F64(@session.cursor.minute)}/>
      <Grid session={edit @session} sketch={@sketch}/>
    </section>
    <div class="desk">
      <p class="message tone-{@status.tone.name}" role="status"><Prose text={@status.text}/></p>
      <Tools session={edit @session}/>
      <Party session={edit @session} sketch={@sketch}/>
    </div>
  </main>
}

fn next_help(help: Help?) -> Str {
  some(given) = help else return "Hint"
  if not given.is_revealed {
    "Show me"
  } else if given.advice is :hint(_) {
    "Mark it"
  } else {
    "Rub it out"
  }
}

view Tools(edit session: Session) {
  <div class="tools">
    if not @session.is_solved() {
      <button class="primary hint" on.click={@session.ask_for_help()}>
        <Icon name={icons.lightbulb}/>{next_help(@session.help())}
      </button>
    }
    <button class="ghost" disabled={not @session.can_undo()} on.click={@session.undo()}>
      <Icon name={icons.undo_2}/>"Undo"
    </button>
    <button
      class="ghost icon"
      aria-label="Redo"
      title="Redo"
      disabled={not @session.can_redo()}
      on.click={@session.redo()}
    >
      <Icon name={icons.redo_2}/>
    </button>
    <button class="ghost" disabled={@session.marks.all.is_empty()} on.click={@session.start_over()}>
      "Start over"
    </button>
  </div>
}
