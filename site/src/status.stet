// The one thing that the player most needs to hear about their grid.
import ./hint_wording { nudge, reasoning }
import ./session { Session }
import ./sketch { Sketch }
import ./wording { describe_fault, describe_notice, name, say }

pub type Tone = calm | helpful | worried | glad

pub data Status { tone: Tone, text: Text }

pub fn status_of(session: Session) -> Status {
  // Advice is what's said, unless the grid is solved or the last press needs explaining.
  claim if not session.is_solved() and session.notice is none and session.help() is some(help) {
    trail = session.marks.trail
    result.text
      == if help.is_revealed { reasoning(trail, help.advice) } else { nudge(trail, help.advice) }
  }

  claim (result.tone == :glad) == session.is_solved()

  if session.is_solved() {
    return Status { tone: :glad, text: "Everyone is across, and every remark is true." }
  }

  if session.notice is some(notice) {
    return Status { tone: :worried, text: describe_notice(session.trail(), notice) }
  }

  if session.help() is some(help) {
    trail = session.trail()
    text = if help.is_revealed { reasoning(trail, help.advice) } else { nudge(trail, help.advice) }
    return Status { tone: :helpful, text }
  }

  if trouble(session) is some(text) { return Status { tone: :worried, text } }
  Status { tone: :calm, text: next_step(session) }
}

fn trouble(session: Session) -> Text? {
  sketch = Sketch.of(session.marks)
  trail = sketch.trail
  if sketch.faults().first() is some(fault) { return describe_fault(trail, fault) }

  // A slip is easiest to see from what the chosen hiker said.
  broken = session.puzzle.remarks.filter(remark => remark.verdict(sketch) == :no)
  remark = try broken.min_by(remark => remark.speaker != session.hiker)
  "{name(trail, remark.speaker)} said “{say(trail, remark)}” These marks rule that out."
}

fn next_step(session: Session) -> Text {
  sketch = Sketch.of(session.marks)
  who = name(sketch.trail, session.hiker)
  gaps = sketch.gaps(session.hiker).size
  if session.marks.hats.is_empty() {
    "How did they get past each other? Work it out from their remarks, and mark the grid. The dots show where {who} could have been."
  } else if gaps == 0 {
    "{who} is all the way across. Choose another hiker."
  } else {
    "{who} has {gaps.with_noun("minute", "minutes")} left to account for."
  }
}
