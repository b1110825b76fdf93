// Finds out from the address which puzzle is wanted, makes it, and shows it.
import router
import worker
import ./journal { address }
import ./level { Level }
import ./progress { Number, PuzzleId }
import ./puzzle { Puzzle }
import ./views/game { Game }
import ./views/masthead { Masthead }

live requested = puzzle_named(router.query("level") else "", router.query("number") else "1")

fn puzzle_named(level: Str, number: Str) -> PuzzleId? {
  PuzzleId { level: try Level.from_name(level), number: try Number.of(try number.to_int()) }
}

// An address that names no puzzle leads to the one that was open last.
task follow_address {
  restart on @requested

  match @requested {
    some(id) => journal.note_opened(id)
    none => router.replace(address(journal.progress.latest))
  }
}

view Page() {
  if @requested is some(id) {
    <Masthead id={id}/>
    <Maker key="{id.level.name} {id.number}" id={id}/>
  }
}

// The largest puzzles take a second or so to make, so a worker does that if there is one.
view Maker(id: PuzzleId) {
  var puzzle: Puzzle? = none

  task make {
    (level, number) = (id.level, id.number)
    @puzzle = await worker.run(() => Puzzle(level, number)) else Puzzle(level, number)
  }

  if @puzzle is some(made) {
    <Game id={id} puzzle={made}/>
  } else {
    <main class="making" role="status">"Asking the hikers what happened…"</main>
  }
}
