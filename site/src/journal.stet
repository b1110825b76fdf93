// The player's progress, as the browser keeps it, and the address of each puzzle.
import storage
import ./progress { Progress, PuzzleId }

live saved = storage.slot("progress", Progress {})

pub live progress = @saved.value

pub fn note_opened(id: PuzzleId) { @saved.change(it => it.latest = id) }

pub fn note_solved(id: PuzzleId) { @saved.change(it => it.note_solved(id)) }

pub fn address(id: PuzzleId) -> Href { "/?level={id.level.name}&number={id.number}" }
