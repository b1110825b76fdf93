// Which puzzles have been solved, and which was open last.
import json { Json }
import ./level { Level }

pub const last_number = 999_999

pub type Number = Int where 1 <= it <= last_number

pub data PuzzleId { level: Level, number: Number }
pub PuzzleId is Json

pub data Progress {
  solved: List<PuzzleId> = [],
  latest: PuzzleId = PuzzleId { level: :stroll, number: 1 },
}

pub Progress is Json

// The puzzle that's `count` further on in the same level, if there is one.
pub fn PuzzleId.plus(self, count: Int) -> PuzzleId? {
  PuzzleId { level: @level, number: try Number.of(@number + count) }
}

pub fn Progress.note_solved(edit self, id: PuzzleId) {
  if not @solved.has(id) { @solved.push(id) }
}

// The first puzzle from `start` onward that hasn't been solved, or else the last of its level.
pub fn Progress.first_unsolved(self, start: PuzzleId) -> PuzzleId {
  var id = start
  while @solved.has(id) { id = id.plus(1) else break }
  id
}
