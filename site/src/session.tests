import ./entry { entries }
import ./samples { blue, hat, red, sample_crossing, sample_puzzle, yellow }
import ./wording { describe_notice }

fn sample_session(hats: [Hat] = []) -> Session { Session(sample_puzzle(), hats: hats) }

fn cell(minute: Int, place: Int) -> Cell { Cell { minute, place } }

fn words_of_notice(session: Session) -> Text? {
  describe_notice(session.trail(), try session.notice)
}

// All of the sample's answer, but for where Yellow was at minute 7.
const nearly_done: List<Hat> = [
  hat(red, 2, 2), hat(red, 3, 2), hat(red, 6, 5), hat(blue, 5, 0),
  hat(yellow, 1, 5), hat(yellow, 3, 3), hat(yellow, 4, 3), hat(yellow, 6, 1),
]

test "a second press takes the hat out again" {
  var session = sample_session()
  session.toggle(cell(3, 2))
  expect session.marks.hats == [hat(red, 3, 2)]
  session.toggle(cell(3, 2))
  expect session.marks.hats == [] and session.notice is none
}

test "a cell that's out of reach is refused, with the reason" {
  var session = sample_session()
  session.toggle(cell(1, 4))
  expect words_of_notice(session)
    == "Red can't be on plank 4 at 9:01: that's more than a step a minute."
  session.toggle(cell(7, 1))
  expect words_of_notice(session)
    == "Red can't be on plank 1 at 9:07: they'd never get across in time."
  expect not session.can_undo()
}

test "a step backward rubs out the older hat, says so, and can be undone" {
  var session = sample_session(hats: [hat(red, 3, 3)])
  session.toggle(cell(4, 2))
  expect session.marks.hats == [hat(red, 4, 2)]
  expect words_of_notice(session)
    == "That rubbed out 1 other mark, since nobody runs or steps backward."
  session.undo()
  expect session.marks.hats == [hat(red, 3, 3)] and session.notice is none
  session.redo()
  expect session.marks.hats == [hat(red, 4, 2)]
}

test "a lawful grid isn't solved until it suits the remarks, and is then left alone" {
  var session = sample_session(hats: nearly_done)
  session.choose(yellow)
  session.toggle(cell(7, 0))
  expect Sketch.of(session.marks).crossing() is not none and not session.is_solved()
  session.toggle(cell(7, 1))
  expect session.solution() == sample_crossing()
  session.toggle(cell(7, 0))
  expect session.is_solved()
}

test "clearing one hiker leaves the others" {
  var session = sample_session(hats: nearly_done)
  session.clear_hiker(yellow)
  expect session.marks.hats == nearly_done[..4]
}

const blue_passes = Meeting { minute: 3, place: 2, aside: red, passer: blue }
const yellow_passes = Meeting { minute: 5, place: 2, aside: red, passer: yellow }

test "clearing a hiker lifts the strikes on their meetings, whoever stood aside" {
  (hiker, left): (Int, List<Meeting>) =
    each((red, []), (blue, [yellow_passes]), (yellow, [blue_passes]))
  var session = sample_session()
  for way in [blue_passes, yellow_passes] { session.toggle_strike(way) }
  session.clear_hiker(hiker)
  expect session.marks.struck == left
}

test "marking a way lifts its own strike, and a drag lifts none" {
  var session = sample_session()
  for way in [blue_passes, yellow_passes] { session.toggle_strike(way) }
  session.mark_way(blue_passes)
  expect session.marks.hats == [hat(red, 2, 2), hat(red, 3, 2), hat(blue, 2, 3), hat(blue, 3, 2)]
  session.begin_stroke(cell(4, 3))
  session.extend_stroke(cell(5, 4))
  session.end_stroke()
  expect session.marks.hats.size == 6 and session.marks.struck == [yellow_passes]
}

type Hiker = Int where 0 <= it <= 2
type Minute = Int where 0 <= it <= 8
type Place = Int where 0 <= it <= 5
type Row = Int where 0 <= it <= 25

type Step =
  | choose(Hiker)
  | toggle(Minute, Place)
  | drag(from: (Minute, Place), to: (Minute, Place), is_let_go: Bool)
  | toggle_strike(Row)
  | mark_way(Row)
  | clear(Hiker)
  | start_over
  | ask(open_lists: List<(Hiker, Hiker)>)
  | take_advice(open_lists: List<(Hiker, Hiker)>)
  | undo
  | redo

// The way in one row of the lists, counting round and round.
fn listed_way(session: Session, row: Row) -> Meeting? {
  ways = entries(Sketch.of(session.finished_marks())).flat_map(entry => entry.ways)
  if ways.is_empty() { none } else { ways[row % ways.size] }
}

fn pairs_of(open_lists: [(Hiker, Hiker)]) -> List<Pair> {
  open_lists.map(pair => Pair(pair.0, pair.1))
}

fn take_step(edit session: Session, step: Step) {
  match step {
    :choose(hiker) => session.choose(hiker)
    :toggle(minute, place) => session.toggle(cell(minute, place))
    :drag(from, to, is_let_go) => {
      session.begin_stroke(cell(from.0, from.1))
      session.extend_stroke(cell(to.0, to.1))
      if is_let_go { session.end_stroke() }
    }
    :toggle_strike(row) => match listed_way(session, row) {
      some(way) => session.toggle_strike(way)
      none => session.cancel_stroke()
    }
    :mark_way(row) => match listed_way(session, row) {
      some(way) => session.mark_way(way)
      none => session.cancel_stroke()
    }
    :clear(hiker) => session.clear_hiker(hiker)
    :start_over => session.start_over()
    :ask(open_lists) => session.ask_for_help(pairs_of(open_lists))
    :take_advice(open_lists) => for _ in 0..3 { session.ask_for_help(pairs_of(open_lists)) }
    :undo => session.undo()
    :redo => session.redo()
  }
}

test "whatever the player does, each change is one step for Undo, and hints can finish the grid" (
  steps: List<Step>,
  open_lists: List<(Hiker, Hiker)>,
) {
  var session = sample_session()
  var versions: List<Marks> = [session.marks], at = 0
  for step in steps {
    take_step(edit session, step)
    match step {
      :undo => at = max(at - 1, 0)
      :redo => at = min(at + 1, versions.size - 1)
      :drag(_, _, false) => continue
      else => if session.marks != versions[at] {
        expect step is not :choose(_)
        at += 1
        versions = versions[..at] + [session.marks]
      }
    }

    expect session.marks == versions[at]
    expect session.can_undo() == (at > 0) and session.can_redo() == (at < versions.size - 1)
  }

  for _ in 0..60 { session.ask_for_help(pairs_of(open_lists)) }
  expect session.is_solved() and session.solution() == sample_crossing()
}

test "whatever the player does, a hint shows just with the marks that it was asked for since Start over" (
  steps: List<Step>,
) {
  var session = sample_session()
  var asked_with: Marks? = none

  // The last steps go back through every version of the marks.
  for step in [Step.ask([])] + steps + List.filled(steps.size * 3, Step.undo) {
    take_step(edit session, step)
    match step {
      :ask(_) | :take_advice(_) => asked_with = session.help()?.marks
      :start_over => asked_with = none
      else => {}
    }

    expect (session.help() is not none) == (asked_with == session.marks)
  }
}
