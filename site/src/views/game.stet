// One puzzle, with everything that's needed to play it.
import icons { Icon }
import storage
import widgets/shortcuts
import ./scene { Scene }
import ../commands { Command, commands_for }
import ../journal { address }
import ../marks { Mark }
import ../pose { minute_at }
import ../progress { PuzzleId }
import ../puzzle { Puzzle }
import ../session { Cell, Help, Session }
import ../sketch { Sketch }
import ../status { status_of }
import ../story { narrate }
import ./grid { Grid }
import ./guide { HowToPlay, Rules }
import ./party { Party, Prose }

// How long a minute of the crossing lasts on the screen.
const ms_a_minute = 1400.0

pub view Game(id: PuzzleId, puzzle: Puzzle) {
  // Another tab's marks replace these, history and all, so that Undo can't erase its work.
  live saved =
    storage.slot("marks/{id.level.name}/{id.number}", List<Mark>(), on.outside_change: reload())
  var session = Session(puzzle, marks: @saved.value)
  live sketch = Sketch.of(@session.marks)
  live status = status_of(@session)
  live solution = if @session.is_solved() { @session.solution() } else { none }

  // While the crossing plays back, this is how far it has got, in minutes.
  var playhead: F64? = none
  live time = @playhead else F64(@session.cursor.minute)
  live minute = minute_at(@sketch.trail, @time)

  fn reload() { @session = Session(puzzle, marks: @saved.value) }

  task save {
    restart on @session.marks

    if @session.marks.all != @saved.value { @saved.set(@session.marks.all) }
  }

  fn watch() {
    @playhead = 0.0
    Window.scroll_into_view("scene")
  }

  fn stop_watching() {
    @session.point_at(Cell { ..@session.cursor, minute: @minute })
    @playhead = none
  }

  task celebrate {
    restart on @solution

    @playhead = none
    if @solution is none { return }
    journal.note_solved(id)

    // A grid that was already solved when it was opened waits to be asked.
    if @session.can_undo() { watch() }
  }

  task play_back {
    run while @playhead is not none

    var last_frame = await Window.next_frame()
    while @time < F64(@sketch.trail.last_minute) {
      now = await Window.next_frame()

      // A hidden tab gets no frames, so a long gap counts for little.
      @playhead = @time + min(now - last_frame, 250.0) / ms_a_minute
      last_frame = now
    }

    stop_watching()
  }

  var is_explaining = false
  var listener = shortcuts.Listener()
  live commands = commands_for(puzzle.answer.trail)

  fn run(command: Command) {
    match command {
      :choose(hiker) => @session.choose(hiker)
      :hint => @session.ask_for_help()
      :undo => @session.undo()
      :redo => @session.redo()
      :explain => @is_explaining = true
    }
  }

  <main
    class="game"
    tabindex="-1"
    autofocus
    style.--rows={@sketch.trail.last_minute + 1}
    on.keydown={if @listener.press(event, @commands) is some(command) { run(command) }}
  >
    <section class="board" aria-label="The walkway">
      <Scene sketch={@sketch} time={@time} solution={@solution}/>
      <Grid session={edit @session} sketch={@sketch} now={@minute}/>
    </section>
    <div class="desk">
      <p class="message tone-{@status.tone.name}" role="status"><Prose text={@status.text}/></p>
      if @solution is some(crossing) {
        <div class="playback">
          if @playhead is none {
            <button on.click={watch()}><Icon name={icons.play}/>"Watch again"</button>
          } else {
            <button on.click={stop_watching()}><Icon name={icons.square}/>"Stop"</button>
          }
          <p class="story"><Prose text={narrate(crossing, @minute)}/></p>
        </div>
      }
      <Tools id={id} session={edit @session}/>
      <Party session={edit @session} sketch={@sketch}/>
      <section class="primer" aria-label="The rules">
        <Rules/>
        <button class="link" on.click={run(:explain)}>"How to play"</button>
      </section>
    </div>
    if @is_explaining {
      <HowToPlay trail={@sketch.trail} on.close={@is_explaining = false}/>
    }
  </main>
}

fn next_help(help: Help?) -> Str {
  some(given) = help else return "Hint"
  if not given.is_revealed {
    "Show me"
  } else if given.advice is :hint(_) {
    "Mark it"
  } else {
    "Rub it out"
  }
}

view Tools(id: PuzzleId, edit session: Session) {
  <div class="tools">
    if @session.is_solved() {
      <a class="button primary onward" href={address(journal.progress.first_unsolved(id))}>
        "Next puzzle"<Icon name={icons.arrow_right}/>
      </a>
    } else {
      <button class="primary hint" on.click={@session.ask_for_help()}>
        <Icon name={icons.lightbulb}/>{next_help(@session.help())}
      </button>
    }
    <button class="ghost" disabled={not @session.can_undo()} on.click={@session.undo()}>
      <Icon name={icons.undo_2}/>"Undo"
    </button>
    <button
      class="ghost icon"
      aria-label="Redo"
      title="Redo"
      disabled={not @session.can_redo()}
      on.click={@session.redo()}
    >
      <Icon name={icons.redo_2}/>
    </button>
    <button class="ghost" disabled={@session.marks.all.is_empty()} on.click={@session.start_over()}>
      "Start over"
    </button>
  </div>
}
