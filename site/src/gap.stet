// The hint for when every meeting is in the grid, but there are still gaps between them.
import ./deduce { Evidence, fewest, locate }
import ./hint { Hint }
import ./marks { Hat }
import ./meeting { all_drawn }
import ./sketch { Sketch }

// The earliest meeting that has a gap before it, or after it if it's the hiker's last, which the
// marks can fill. Of the hats that would help, it gives the one that fills the most.
pub fn gap_hint(evidence: Evidence) -> Hint? {
  proved require evidence.sketch.is_whole()
  claim if result is some(hint) {
    hint.insight is :gap_before(_) | :gap_after(_)
      and hint.choice == :no_list
      and hint.is_justified(evidence)
  }

  Evidence { sketch, remarks, .. } = evidence
  meetings = all_drawn(sketch)
  for meeting in meetings {
    for hiker in [meeting.aside, meeting.passer] {
      is_last = meetings.last_where(other => other.involves(hiker)) == meeting
      gaps = sketch.gaps(hiker).filter(minute => minute < meeting.minute or is_last)
      forced = gaps.filter_map(minute => locate(sketch, remarks, hiker, minute))
      hat = forced.min_by(it => gaps_left_by(sketch, it)) else continue
      return Hint {
        meeting,
        insight: if hat.minute < meeting.minute { :gap_before(hiker) } else { :gap_after(hiker) },
        hats: [hat],
        remarks: fewest(remarks, kept => locate(sketch, kept, hiker, hat.minute) == hat),
      }
    }
  }

  none
}

fn gaps_left_by(sketch: Sketch, hat: Hat) -> Int {
  var supposed = copy sketch
  supposed.pin(hat)
  supposed.gaps(hat.hiker).size
}
