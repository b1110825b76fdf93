// Turns a level and a number into a puzzle, which is the same for everyone.
import random { Rng }
import ./crossing { Crossing }
import ./deduce { advance }
import ./invent { invent_crossing }
import ./level { Level }
import ./remark { Fact, Remark, a_full_grid_judges_rightly, all_remarks }
import ./sketch { Sketch }
import ./truth { is_true_of, makes_sense }

pub data Puzzle { answer: Crossing, remarks: List<Remark> }

pub fn Puzzle.new(level: Level, number: Int) -> Puzzle {
  claim every remark in result.remarks { is_true_of(remark, result.answer) }

  var rng = random.stream(number, Int(level))
  answer = invent_crossing(level, edit rng)
  truths = shuffled_truths(answer, edit rng)
  needed = without_spares(answer, enough_to_solve(answer, truths))
  remarks = with_chatter(needed, truths, level.chatter)
  Puzzle { answer, remarks: remarks.sorted_by(remark => remark.speaker) }
}

// How much fun a kind of remark is to work with, which sets how often it's chosen.
table charm(fact: Fact) -> F64 {
  :waited(_)          => 8.0
  :met_nth(_, _)      => 4.0
  :stood_aside_for(_) => 2.0
  :froze(_)           => 4.0
  :met_at(_, _)       => 1.5
  :never_in_niche     => 2.0
  :seen(_, _)         => 0.03
  else                => 1.0
}

// All that's true and doesn't go without saying, in a random order with the more charming remarks
// toward the front.
fn shuffled_truths(answer: Crossing, edit rng: Rng) -> List<Remark> {
  claim every remark in result { is_true_of(remark, answer) }

  full = Sketch.complete(answer)
  blank = Sketch.blank(answer.trail)
  remarks = answer.trail.everyone().flat_map(hiker => all_remarks(answer.trail, hiker))
  prove every remark in remarks { makes_sense(remark, answer.trail) }
  truths = remarks.filter(remark => remark.verdict(full) == :yes and remark.verdict(blank) != :yes)
  prove every remark in truths { is_true_of(remark, answer) } by {
    a_full_grid_judges_rightly(remark, answer)
  }

  var drawn = List<(F64, Remark)>()
  for remark in truths {
    invariant every draw in drawn { truths.has(draw.1) }

    drawn.push((rng.float() / charm(remark.fact), remark))
  }

  shuffled = drawn.sorted_by(draw => draw.0).map(draw => draw.1)
  prove every remark in shuffled { truths.has(remark) }
  shuffled
}

// Takes the next remark that tells something new whenever the reasoning is stuck. Among the truths
// is every hiker's place at every minute, so the grid does get filled.
fn enough_to_solve(answer: Crossing, truths: [Remark]) -> List<Remark> {
  claim every remark in result { truths.has(remark) }

  var sketch = Sketch.blank(answer.trail)
  var chosen = List<Remark>()
  for remark in truths {
    if remark.verdict(sketch) == :yes { continue }
    chosen.push(remark)
    advance(edit sketch, chosen)
  }

  chosen
}

// Drops each remark that the puzzle can be solved without, starting with the dullest.
fn without_spares(answer: Crossing, remarks: [Remark]) -> List<Remark> {
  claim every remark in result { remarks.has(remark) }

  var kept: List<Remark> = remarks
  for remark in remarks.reversed() {
    others = kept.filter(other => other != remark)
    var sketch = Sketch.blank(answer.trail)
    advance(edit sketch, others)
    if sketch.crossing() is not none { kept = others }
  }

  kept
}

// Gives the quieter hikers something more to say, of a different sort from what they've said.
fn with_chatter(needed: [Remark], truths: [Remark], least: Int) -> List<Remark> {
  claim every remark in result { needed.has(remark) or truths.has(remark) }

  var remarks: List<Remark> = needed
  for remark in truths {
    said = remarks.filter(other => other.speaker == remark.speaker)
    is_fresh = said.all(other => other.is_about_meeting() != remark.is_about_meeting())
    if said.size < least and is_fresh { remarks.push(remark) }
  }

  remarks
}
