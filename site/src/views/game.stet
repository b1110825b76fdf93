// One puzzle, with everything that's needed to play it.
import storage
import widgets/shortcuts
import ../commands { Command, commands_for }
import ../journal
import ../marks { Hat }
import ../meeting { Meeting }
import ../pose { minute_at }
import ../progress { PuzzleId }
import ../puzzle { Puzzle }
import ../session { Cell, Session }
import ../sketch { Sketch }
import ../status { status_of }
import ./grid { Grid }
import ./guide { HowToPlay, Rules }
import ./layout { Landmark, scroll_to_hint }
import ./meetings { Meetings }
import ./party { Dock, Party }
import ./playback { Playback }
import ./prose { Prose }
import ./scene { Scene }
import ./tools { Tools }
import ./warning { Warning }

pub view Game(id: PuzzleId, puzzle: Puzzle) {
  // Another tab's marks replace these, history and all, so that Undo can't erase its work.
  live hats =
    storage.slot("marks/{id.level.name}/{id.number}", List<Hat>(), on.outside_change: reload())
  live strikes = storage.slot(
    "strikes/{id.level.name}/{id.number}",
    List<Meeting>(),
    on.outside_change: reload(),
  )
  var session = Session(puzzle, hats: @hats.value, struck: @strikes.value)
  live sketch = Sketch.of(@session.marks)
  live status = status_of(@session)
  live solution = if @session.is_solved() { @session.solution() } else { none }
  live lists = meetings.lists(@sketch)

  live player = playback.player(puzzle.answer.trail.last_minute, on.stop: rest_at(value))
  live time = @player.time else F64(@session.cursor.minute)
  live minute = minute_at(@sketch.trail, @time)

  fn reload() {
    @session = Session(puzzle, hats: @hats.value, struck: @strikes.value)
  }

  live finished = @session.finished_marks()

  task save {
    restart on @finished

    if @finished.hats != @hats.value { @hats.set(@finished.hats) }
    if @finished.struck != @strikes.value { @strikes.set(@finished.struck) }
  }

  // The picture stays where the playing stopped, unless that was to go back to marking.
  fn rest_at(reached: F64) {
    if @solution is none { return }
    @session.point_at(Cell { ..@session.cursor, minute: minute_at(puzzle.answer.trail, reached) })
  }

  task celebrate {
    restart on @solution

    if @solution is none { return @player.stop() }
    journal.note_solved(id)

    // A grid that was already solved when it was opened waits to be asked.
    if @session.can_undo() { @player.start() }
  }

  var is_explaining = false
  var listener = shortcuts.Listener()
  live commands = commands_for(puzzle.answer.trail)

  fn ask_for_help() {
    @session.ask_for_help(@lists.open)
    if @session.help() is none { return }
    picked = @session.revealed()?.way()
    if picked is some(way) { @lists.open_for(way) }
    scroll_to_hint(picked)
  }

  task follow_lists {
    restart on @finished, @lists.open

    @session.follow_lists(@lists.open)
  }

  fn run(command: Command) {
    match command {
      :choose(hiker) => @session.choose(hiker)
      :hint => ask_for_help()
      :undo => @session.undo()
      :redo => @session.redo()
      :explain => @is_explaining = true
    }
  }

  // A key that's held asks for one hint, or it would soon give the whole puzzle away.
  fn press(key: KeyEvent) {
    command = @listener.press(key, @commands) else return
    if not (key.repeat and command == :hint) { run(command) }
  }

  <main
    class="game"
    class.warned={@status.tone == :worried}
    tabindex="-1"
    autofocus
    style.--rows={@sketch.trail.last_minute + 1}
    style.--quotes={puzzle.remarks.count(remark => remark.speaker == @session.hiker)}
    on.keydown={press(event)}
  >
    <section id={Landmark.board.id} class="board" aria-label="The walkway">
      <Scene sketch={@sketch} time={@time} solution={@solution}/>
      <Grid session={edit @session} sketch={@sketch} now={@minute} previewed={@lists.previewed}/>
    </section>
    if @solution is none {
      <Dock class="dock bar" session={edit @session} sketch={@sketch}/>
    }
    if @status.tone == :worried {
      <Warning class="overlay" text={@status.text} session={@session}/>
    }
    <div class="desk">
      <Tools id={id} session={edit @session} on.hint={ask_for_help()}/>
      <p id={Landmark.message.id} class="message tone-{@status.tone.name}" role="status">
        <Prose text={@status.text}/>
      </p>
      if @solution is some(crossing) {
        <Playback class="player bar" player={@player} crossing={crossing} minute={@minute}/>
      }
      <div class="papers">
        <Party session={edit @session} sketch={@sketch}/>
        <Meetings session={edit @session} lists={@lists} sketch={@sketch}/>
        <section class="primer" aria-label="The rules">
          <Rules/>
          <button class="link" on.click={run(:explain)}>"How to play"</button>
        </section>
      </div>
    </div>
    if @is_explaining {
      <HowToPlay trail={@sketch.trail} on.close={@is_explaining = false}/>
    }
  </main>
}
