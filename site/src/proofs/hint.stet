// What's claimed of a hint. None of this runs, and it's kept apart from the code that it judges.
part of hint

// The meeting is missing from the grid, and the marks settle it.
pub spec fn is_ripe(evidence: Evidence, meeting: Meeting) -> Bool {
  evidence.settles(meeting) and is_missing(evidence.sketch, meeting.pair())
}

// The brief's rule: if the marks settle any missing meeting, this is one of the earliest.
pub spec fn is_earliest(evidence: Evidence, meeting: Meeting) -> Bool {
  every other: Meeting {
    if is_ripe(evidence, other) {
      is_ripe(evidence, meeting) and meeting.minute <= other.minute
    }
  }
}

spec fn can_settle(evidence: Evidence, pair: Pair) -> Bool {
  any meeting: Meeting { meeting.pair() == pair and evidence.settles(meeting) }
}

// Just the other unstruck ways have reasons, each of which is enough and only quotes the evidence.
spec fn answer_the_rest(reasons: [Reason], evidence: Evidence, meeting: Meeting) -> Bool {
  are_sound = every reason in reasons {
    reason.is_enough(evidence.sketch)
      and every quoted in reason.remarks { evidence.remarks.has(quoted) }
  }

  are_sound and every way: Meeting {
    reasons.any(reason => reason.way == way)
      == (is_way_for(evidence.sketch, meeting.pair(), way)
        and way != meeting
        and not evidence.struck.has(way))
  }
}

// The remarks that the hint highlights are the puzzle's, and are enough to reach its hats.
pub spec fn Hint.is_justified(self, evidence: Evidence) -> Bool {
  opaque

  sketch = evidence.sketch
  is_reached = match @insight {
    :how_they_met(reasons) => {
      evidence.going_by(@remarks).settles(@meeting)
        and @hats == @meeting.cells(sketch.trail)
        and answer_the_rest(reasons, evidence.going_by(@remarks), @meeting)
    }
    :gap_before(hiker) | :gap_after(hiker) => {
      @hats is [hat] and sketch.allows(hat) and locate(sketch, @remarks, hiker, hat.minute) == hat
    }
  }

  is_reached and every remark in @remarks { evidence.remarks.has(remark) }
}

// Unless the list that's being worked on gets the hint, it's the one for when no list is open.
pub proof fn other_lists_change_only_the_choice(evidence: Evidence, open_lists: [Pair]) {
  require evidence.sketch.is_whole()
  claim if hint_for(evidence, open_lists) returns given and hint_for(evidence, []) returns plain {
    given?.choice == :worked_on or plain == given.map(hint => Hint { ..hint, choice: :no_list })
  }
}
