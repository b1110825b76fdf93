import codec
import sha256
import ./plain { all_answers, walks_of }
import ./progress { last_number }

test "a plain search finds the puzzle's answer and no other" {
  set_time_limit(120s)
  (level, count) = each((Level.stroll, 200), (Level.scramble, 40), (Level.vertigo, 10))
  for number in 1..=count {
    puzzle = Puzzle(level, number)
    expect all_answers(puzzle.answer.trail, puzzle.remarks) == [puzzle.answer]
  }
}

test "a puzzle has its level's size, and everyone has their say" {
  level = each(Level.all)
  puzzle = Puzzle(level, each(1..=5))
  trail = puzzle.answer.trail
  expect trail.hikers.size == level.hikers and trail.niches.size == level.niches
  expect Set.of(trail.hikers.map(hiker => hiker.color)).size == level.hikers
  for hiker in trail.everyone() {
    expect not trail.oncoming(hiker).is_empty()
    expect puzzle.remarks.count(remark => remark.speaker == hiker) >= level.chatter
  }
}

test "a number always gives the same puzzle, and the next gives another" {
  expect Puzzle(:scramble, 7) == Puzzle(:scramble, 7)
  expect Puzzle(:scramble, 7) != Puzzle(:scramble, 8)
}

// All that a link or a saved mark relies on, which includes the order of the hikers. It's spelled
// out here, so that rewording the page or renaming a case changes nothing below.
fn written_out(puzzle: Puzzle) -> Text {
  trail = puzzle.answer.trail
  var lines: List<Text> = ["{trail.planks} planks, niches at {spaced(trail.niches)}"]
  for hiker, walk in walks_of(puzzle.answer) {
    lines.push("{trail.hikers[hiker].color.label}: {spaced(walk)}")
  }

  for remark in puzzle.remarks { lines.push("{remark.speaker} {spelled(remark.fact)}") }
  lines.join("\n")
}

fn spaced(numbers: [Int]) -> Text { numbers.map(number => "{number}").join(" ") }

fn spelled(fact: Fact) -> Text {
  match fact {
    :waited(times) => "waited {times}"
    :set_off(minute) => "set off in minute {minute}"
    :arrived(minute) => "arrived in minute {minute}"
    :set_off_before(other) => "set off before {other}"
    :arrived_before(other) => "arrived before {other}"
    :froze(place) => "froze at {place}"
    :sheltered(place, times) => "sheltered at {place} for {times}"
    :never_froze => "never froze"
    :never_in_niche => "never sheltered"
    :seen(minute, place) => "was at {place} in minute {minute}"
    :met_nth(other, rank) => "met {other} in turn {rank}"
    :met_at(other, place) => "met {other} at {place}"
    :stood_aside_for(other) => "stood aside for {other}"
  }
}

fn fingerprint(level: Level, numbers: [Int]) -> Text {
  puzzles = numbers.map(number => written_out(Puzzle(level, number)))
  codec.hex(sha256.sha256(puzzles.join("\n\n"))[..8])
}

// The first numbers, and some that need more than 8 or 16 bits.
fn first_and_far(count: Int) -> List<Int> {
  List.filled_by(count, at => at + 1) + [257, 65_537, last_number]
}

// Players hold links to these puzzles, and marks for them. So if either of the next two tests
// fails, undo the change that caused it, and don't paste in the new values.
test "the first puzzle of each level is the one that was published" {
  expect written_out(Puzzle(:stroll, 1)) == """
    6 planks, niches at 3 5
    Red: 0 1 2 3 3 3 4 5 6 7
    Blue: 7 7 6 5 4 3 3 2 1 0
    Yellow: 7 6 5 4 3 2 1 0 0 0
    0 met 1 in turn 2
    0 waited 2
    1 sheltered at 3 for 1
    1 met 0 at 3
    2 waited 0
    2 met 0 at 3
    """

  expect written_out(Puzzle(:scramble, 1)) == """
    7 planks, niches at 2 4 5
    Green: 0 0 1 2 3 4 5 5 6 7 8 8 8
    Yellow: 0 1 2 2 2 3 4 4 4 5 6 7 8
    Blue: 8 7 6 5 4 4 4 3 2 1 1 0 0
    Red: 8 8 7 6 5 5 5 4 3 2 2 1 0
    0 waited 1
    0 never froze
    1 sheltered at 2 for 2
    1 sheltered at 4 for 2
    2 sheltered at 4 for 2
    2 froze at 1
    3 sheltered at 2 for 1
    3 waited 3
    3 never froze
    """

  expect written_out(Puzzle(:vertigo, 1)) == """
    8 planks, niches at 2 5 6
    Green: 0 0 1 2 3 4 5 6 6 7 8 9 9 9 9
    Red: 0 1 2 2 2 3 4 5 5 5 5 6 7 8 9
    Yellow: 9 9 8 7 6 5 5 5 4 3 2 1 0 0 0
    Purple: 9 8 7 6 6 6 6 6 5 4 3 2 1 0 0
    Blue: 9 9 9 8 7 7 7 7 6 5 4 3 2 1 0
    0 waited 1
    0 met 4 in turn 3
    0 met 3 in turn 2
    1 set off before 0
    1 sheltered at 5 for 3
    2 met 0 at 5
    3 set off in minute 1
    3 stood aside for 0
    4 was at 7 in minute 4
    """
}

test "the later puzzles are the ones that were published" {
  set_time_limit(60s)
  (level, count, published) = each(
    (Level.stroll, 200, "1ac9083f9a37007a"),
    (Level.scramble, 50, "ae9b886a0e502e4a"),
    (Level.vertigo, 15, "45f53bf12b28c8c1"),
  )

  expect fingerprint(level, first_and_far(count)) == published
}
