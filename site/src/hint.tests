import random { Rng }
import ./advice { advise }
import ./crossing { Crossing }
import ./hint_wording { nudge, reasoning }
import ./level { Level }
import ./marks { Marks }
import ./meeting { all_drawn }
import ./plain_reasoning { Walks, is_enough }
import ./puzzle { Puzzle }
import ./samples {
  advice_for, blue, first_meeting, hat, red, right_hats, sample_remarks, sample_trail,
  second_meeting, yellow,
}
import ./trail { Trail }
import ./sketch { Sketch }

fn hint_after(hats: [Hat]) -> Hint {
  some(:hint(hint)) = advice_for(hats) else panic("there should be a hint")
  hint
}

test "the first hint is the first meeting, and rests on one remark" {
  hint = hint_after([])
  expect hint.meeting == first_meeting
  expect hint.remarks == [Remark { speaker: blue, fact: :arrived(5) }]
  expect hint.hats == [hat(red, 2, 2), hat(red, 3, 2), hat(blue, 2, 3), hat(blue, 3, 2)]
}

test "of two meetings that can be settled, the earlier is given" {
  hats = [hat(yellow, 3, 3), hat(red, 4, 3)]
  sketch = Sketch.of(Marks.of(sample_trail, hats))
  evidence = Evidence { sketch, remarks: sample_remarks, struck: [] }
  expect evidence.settle(Pair(red, yellow)) == second_meeting
  expect hint_after(hats).meeting == first_meeting
}

test "each other way gets a reason, unless it's struck" {
  others =
    ways_to_meet(Sketch.blank(sample_trail), Pair(red, blue)).filter(way => way != first_meeting)
  for struck in 0..others.size {
    advice = advice_for([], struck: others[..struck]) else panic("there should be a hint")
    expect advice.reasons().map(reason => reason.way) == others[struck..]
    expect advice.reasons().all(reason => reason.hiker == blue)
  }

  some(:hint(hint)) = advice_for([], struck: others) else panic("there should be a hint")
  expect hint.meeting == first_meeting and hint.insight == :how_they_met([]) and hint.remarks == []
}

test "a meeting that's in the grid is passed over" {
  expect hint_after(first_meeting.hats(sample_trail)).meeting == second_meeting
}

test "once the meetings are in, a hint fills the way on from one" {
  hint = hint_after(first_meeting.hats(sample_trail) + second_meeting.hats(sample_trail))
  expect hint.meeting == first_meeting and hint.insight == :gap_after(blue)
  expect hint.hats == [hat(blue, 5, 0)]
}

fn check_meeting_hint(hint: Hint, walks: Walks, remarks: [Remark], struck: [Meeting]) {
  settled = walks.missing_pairs().filter_map(pair => walks.settle(remarks, pair, struck: struck))
  expect settled.has(hint.meeting) and settled.all(other => hint.meeting.minute <= other.minute)
  expect hint.hats == walks.cells_of(hint.meeting)

  pair = hint.meeting.pair()
  expect walks.settle(hint.remarks, pair, struck: struck) == hint.meeting
  for spare in hint.remarks {
    others = hint.remarks.filter(remark => remark != spare)
    expect walks.settle(others, pair, struck: struck) is none
  }

  :how_they_met(reasons) = hint.insight else panic("a meeting is missing")
  expect reasons.map(reason => reason.way)
    == walks.ways_to_meet(pair).filter(way => way != hint.meeting and not struck.has(way))
  expect Set.of(reasons.flat_map(reason => reason.remarks)) == Set.of(hint.remarks)
  for reason in reasons {
    supposed = walks.through(walks.cells_of(reason.way))
    expect pair.has(reason.hiker) and is_enough(reason, supposed)
    for spare in reason.remarks {
      expect supposed.suit(reason.remarks.filter(remark => remark != spare), reason.hiker)
    }
  }
}

fn check_gap_hint(hint: Hint, walks: Walks, puzzle: Puzzle) {
  [added] = hint.hats else panic("a gap takes one hat")
  expect walks.place(added.hiker, added.minute) is none
  expect walks.locate(hint.remarks, added.hiker, added.minute) == added
  for spare in hint.remarks {
    others = hint.remarks.filter(remark => remark != spare)
    expect walks.locate(others, added.hiker, added.minute) is none
  }

  meetings = all_drawn(Sketch.complete(puzzle.answer))
  expect hint.meeting == meeting_by(meetings, added.hiker, added.minute)
  is_before = added.minute < hint.meeting.minute
  expect hint.insight == if is_before { :gap_before(added.hiker) } else { :gap_after(added.hiker) }
  for hiker in walks.trail.everyone() {
    for minute in walks.trail.minutes().filter(it => walks.place(hiker, it) is none) {
      is_earlier = meeting_by(meetings, hiker, minute).minute < hint.meeting.minute
      expect not is_earlier or walks.locate(puzzle.remarks, hiker, minute) is none
    }
  }
}

// The meeting that a hiker is on the way to, or else their last.
fn meeting_by(meetings: [Meeting], hiker: Int, minute: Int) -> Meeting {
  own = meetings.filter(meeting => meeting.aside == hiker or meeting.passer == hiker)
  own.first_where(meeting => minute < meeting.minute) else own[own.size - 1]
}

// Checks a hint against README.md's words on the list that's being worked on.
fn check_choice(hint: Hint, walks: Walks, puzzle: Puzzle, marks: Marks, open_lists: [Pair]) {
  some(:hint(with_none_open)) = advise(puzzle, marks) else panic("there should be a hint")
  expect with_none_open.choice == :no_list
  missing = walks.missing_pairs()
  pair = open_lists.reversed().first_where(it => missing.has(it)) else {
    expect hint == with_none_open
    return
  }

  suitable = walks.suitable(puzzle.remarks, pair, marks.struck)
  if suitable.size == 1 and with_none_open.meeting.minute < suitable[0].minute {
    expect hint == Hint { ..with_none_open, choice: :ahead_of(pair) }
  } else if suitable.size == 1 {
    expect hint.meeting == suitable[0] and hint.choice == :worked_on
  } else {
    expect suitable.size >= 2
    expect hint == Hint { ..with_none_open, choice: :in_place_of(pair, suitable.size) }
  }
}

// A puzzle has one answer, so a player who reasons further than Hint can settle any meeting from
// right marks. Hint may only say what its own reasoning leaves, and has to say that it's that.
fn check_words(hint: Hint, trail: Trail) {
  first = nudge(trail, :hint(hint))
  for words in [first, reasoning(trail, :hint(hint))] {
    expect not ["can't", "cannot", "impossible"].any(denial => words.contains(denial))
  }

  expect first.contains(" ways ") == (hint.choice is :in_place_of(_, _))
  if hint.choice is :in_place_of(_, count) {
    expect first.contains("taking one hiker at a time, {count} ways")
  }
}

// Each way that the hikers didn't meet is struck with this chance.
fn right_strikes(answer: Crossing, chance: F64, edit rng: Rng) -> List<Meeting> {
  truths = all_drawn(Sketch.complete(answer))
  blank = Sketch.blank(answer.trail)
  ways = answer.trail.oncoming_pairs().flat_map(pair => ways_to_meet(blank, pair))
  ways.filter(way => not truths.has(way) and rng.chance(chance))
}

// Plays a puzzle to the end by hints, and checks each one. Before each, every list is open with the
// chance `openness`. Returns the hints' choices.
fn play_by_hints(puzzle: Puzzle, start: Marks, openness: F64, edit rng: Rng) -> List<Choice> {
  trail = start.trail
  truths = all_drawn(Sketch.complete(puzzle.answer))
  var marks = copy start, walks = Walks(trail, start.hats), choices = List<Choice>()
  loop {
    var open_lists = trail.oncoming_pairs().filter(_ => rng.chance(openness))
    rng.shuffle(edit open_lists)
    advice = advise(puzzle, marks, open_lists: open_lists) else break
    :hint(hint) = advice else panic("a hint gave a wrong mark")
    expect truths.has(hint.meeting) and hint.remarks.all(remark => puzzle.remarks.has(remark))
    if walks.missing_pairs().is_empty() {
      check_gap_hint(hint, walks, puzzle)
    } else {
      check_meeting_hint(hint, walks, puzzle.remarks, start.struck)
    }

    check_choice(hint, walks, puzzle, marks, open_lists)
    check_words(hint, trail)
    choices.push(hint.choice)

    before = Sketch.of(marks)
    marks = advice.applied_to(marks)
    walks = walks.through(hint.hats)
    expect Sketch.of(marks) != before
  }

  expect Sketch.of(marks).crossing() == puzzle.answer and walks.of.all(left => left.size == 1)
  choices
}

test "from any right marks and open lists, hints are true, the earliest and lead to the answer" {
  set_time_limit(120s)
  (level, count) = each((Level.stroll, 60), (Level.scramble, 16), (Level.vertigo, 5))
  has_strikes = each(false, true)

  // Fewer hats leave more lists to open.
  (most_hats, openness) = each((8, 0.0), (4, 0.7))
  var choices = List<Choice>()
  for number in 1..=count {
    puzzle = Puzzle(level, number)
    var rng = random.new(number)
    hats = right_hats(puzzle.answer, most_hats, edit rng)
    chance = if has_strikes { rng.float() } else { 0.0 }
    struck = right_strikes(puzzle.answer, chance, edit rng)
    start = Marks.of(puzzle.answer.trail, hats, struck: struck)
    choices.extend(play_by_hints(puzzle, start, openness, edit rng))
  }

  expect choices.has(:no_list)
  if openness > 0.0 {
    expect choices.has(:worked_on)
    expect choices.any(choice => choice is :in_place_of(_, _))
    expect choices.any(choice => choice is :ahead_of(_))
  }
}
