// Chooses the meeting that a hint is about. A hint is worked out from the player's marks and the
// remarks, and never read off the answer.
import ./deduce { Evidence, fewest, locate }
import ./entry { worked_on }
import ./gap { gap_hint }
import ./marks { Hat }
import ./meeting { Meeting, is_missing, is_way_for, missing_pairs, ways_to_meet }
import ./reason { Reason, reason_against }
import ./remark { Remark }
import ./trail { Pair }

part proofs/hint

pub type Insight =
  // There's a reason against every other unstruck way for the two to meet.
  | how_they_met(reasons: List<Reason>)
  // Every meeting is in the grid, and a gap in this hiker's route to or from one can be filled.
  | gap_before(hiker: Int)
  | gap_after(hiker: Int)

// A hint is always about one of the earliest meetings. This says how it stands to the list that's
// being worked on.
pub type Choice =
  | no_list
  // It's that list's meeting, and the marks settle nothing earlier.
  | worked_on
  // The marks settle that list too, but at a later minute.
  | ahead_of(pair: Pair)
  // That list has several ways that suit both hikers.
  | in_place_of(pair: Pair, ways_left: Int)

// `hats` are what the hint adds to the grid, and `remarks` are the ones that it rests on.
pub data Hint {
  meeting: Meeting,
  insight: Insight,
  hats: List<Hat>,
  remarks: List<Remark>,
  choice: Choice = :no_list,
}

// `open_lists` has the latest to be opened last.
pub fn hint_for(evidence: Evidence, open_lists: [Pair]) -> Hint? {
  proved require evidence.sketch.is_whole()
  spec current = worked_on(evidence.sketch, open_lists)

  // Whichever lists are open, there's a hint if any meeting can be settled, and it's the earliest.
  claim every meeting: Meeting {
    if is_ripe(evidence, meeting) { result is not none }
  }

  claim if result is some(hint) {
    hint.is_justified(evidence) and is_earliest(evidence, hint.meeting)
  }

  // While a meeting is missing from the grid, a hint only ever gives one that's been settled.
  claim if result is some(hint) and not missing_pairs(evidence.sketch).is_empty() {
    is_ripe(evidence, hint.meeting) and hint.insight is :how_they_met(_)
  }

  claim if result is some(hint) { (hint.choice == :no_list) == (current is none) }

  // If the marks settle the list that's being worked on, it gets the hint or is told why not.
  claim every own: Meeting {
    if current == own.pair() and evidence.settles(own) {
      result is some(hint)
        and if is_earliest(evidence, own) {
          hint.meeting == own and hint.choice == :worked_on
        } else {
          hint.choice == :ahead_of(own.pair())
        }
    }
  }

  // If they don't settle it, the hint counts that list's ways.
  claim if result is some(hint) and current is some(pair) and not can_settle(evidence, pair) {
    hint.choice is :in_place_of(named, _) and named == pair
  }

  // A player is never put off a meeting that they could settle, or told a wrong count.
  claim if result?.choice is some(:in_place_of(pair, count)) {
    ways = evidence.ways_left(pair)
    not can_settle(evidence, pair) and count == ways.size and every way: Meeting {
      ways.has(way) == (way.pair() == pair and evidence.leaves(way))
    }
  }

  if missing_pairs(evidence.sketch).is_empty() { return gap_hint(evidence) }
  first = try earliest_settled(evidence)
  (meeting, choice) = choose(evidence, first, worked_on(evidence.sketch, open_lists))
  Hint { ..hint_about(evidence, meeting), choice }
}

fn earliest_settled(evidence: Evidence) -> Meeting? {
  proved require evidence.sketch.is_whole()
  claim match result {
    some(first) => is_ripe(evidence, first) and is_earliest(evidence, first)
    none => every meeting: Meeting { not is_ripe(evidence, meeting) }
  }

  pairs = missing_pairs(evidence.sketch)
  settled = pairs.filter_map(pair => evidence.settle(pair))
  prove every meeting in settled { is_ripe(evidence, meeting) }
  prove every meeting: Meeting {
    if is_ripe(evidence, meeting) { settled.has(meeting) }
  } by {
    prove pairs.has(meeting.pair())
    prove evidence.settle(meeting.pair()) == meeting
  }

  settled.min_by(meeting => meeting.minute)
}

// The list that's being worked on wins a tie with the first meeting that's settled.
fn choose(evidence: Evidence, first: Meeting, current: Pair?) -> (Meeting, Choice) {
  pair = current else return (first, :no_list)
  match evidence.settle(pair) {
    some(own) if own.minute <= first.minute => (own, :worked_on)
    some(_) => (first, :ahead_of(pair))
    none => (first, :in_place_of(pair, evidence.ways_left(pair).size))
  }
}

fn hint_about(evidence: Evidence, meeting: Meeting) -> Hint {
  proved require evidence.sketch.is_whole() and evidence.settles(meeting)
  claim result.meeting == meeting and result.insight is :how_they_met(_)
  claim result.is_justified(evidence)

  needed =
    fewest(evidence.remarks, kept => evidence.going_by(kept).settle(meeting.pair()) == meeting)
  insight = Insight.how_they_met(explain(evidence.going_by(needed), meeting))
  Hint { meeting, insight, hats: meeting.hats(evidence.sketch.trail), remarks: needed }
}

// A reason against each of the other ways that aren't struck.
fn explain(evidence: Evidence, meeting: Meeting) -> List<Reason> {
  proved require evidence.sketch.is_whole() and evidence.settles(meeting)
  claim answer_the_rest(result, evidence, meeting)

  ways = ways_to_meet(evidence.sketch, meeting.pair())
  ways.filter(way => way != meeting and not evidence.struck.has(way)).map(way => {
    reason_against(evidence.sketch, evidence.remarks, way)
      else panic("just one way suits them both")
  })
}
