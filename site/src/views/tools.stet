// The row of buttons that act on the whole grid.
import icons { Icon }
import ../help { Help }
import ../journal { address }
import ../progress { PuzzleId }
import ../session { Session }

fn next_help(help: Help?) -> Str {
  some(given) = help else return "Hint"
  if not given.is_revealed {
    "Show me"
  } else if given.advice is :hint(_) {
    "Mark it"
  } else {
    "Rub it out"
  }
}

pub view Tools(id: PuzzleId, edit session: Session, on.hint) {
  <div class="tools">
    if @session.is_solved() {
      <a class="button primary onward" href={address(journal.progress.first_unsolved(id))}>
        "Next puzzle"<Icon name={icons.arrow_right}/>
      </a>
    } else {
      <button class="hint" on.click={on.hint()}>
        <Icon name={icons.lightbulb}/>{next_help(@session.help())}
      </button>
    }
    <button class="ghost" disabled={not @session.can_undo()} on.click={@session.undo()}>
      <Icon name={icons.undo_2}/>"Undo"
    </button>
    <button
      class="ghost icon"
      aria-label="Redo"
      title="Redo"
      disabled={not @session.can_redo()}
      on.click={@session.redo()}
    >
      <Icon name={icons.redo_2}/>
    </button>
    <button class="ghost" disabled={@session.marks.is_empty()} on.click={@session.start_over()}>
      "Start over"
    </button>
  </div>
}
