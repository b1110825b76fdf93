import ./hint { Hint, Insight }
import ./remark { Remark }
import ./samples { blue, hat, red, sample_remarks, sample_trail, yellow }

fn way(minute: Int, place: Int, aside: Int) -> Meeting {
  Meeting { minute, place, aside, passer: red + blue - aside }
}

fn hint_with(meeting: Meeting, ruled_out: Size) -> Advice {
  reason = Reason { way: way(5, 2, red), hiker: red, remarks: [], obstacles: [] }
  insight = Insight.how_they_met(List.filled(ruled_out, reason))
  :hint(Hint { meeting, insight, hats: [], remarks: [] })
}

test "a nudge doesn't give away who stood aside" {
  expect nudge(sample_trail, hint_with(way(4, 3, each(red, blue)), 1))
    == "The earliest meeting that you can settle now is between Red and Blue. The rules are all that it takes."
}

test "the other ways are counted, and the hint says so if there are none" {
  (ruled_out, argument): (Size, Text) = each(
    (0, "No other way is left for Red and Blue to meet."),
    (1, "One way suits both Red and Blue, and their list below rules out the other."),
    (5, "One way suits both Red and Blue, and their list below rules out the other 5."),
  )

  expect reasoning(sample_trail, hint_with(way(3, 2, red), ruled_out))
    == "{argument} At 9:03, Red stood in the fern niche while Blue edged past."
}

fn words_for(remarks: [Remark], obstacles: [Obstacle]) -> Text {
  describe_reason(sample_trail, Reason { way: way(3, 2, red), hiker: red, remarks, obstacles })
}

test "a reason names its hiker, each remark's speaker and each obstacle" {
  expect words_for([sample_remarks[0], sample_remarks[3]], [])
    == "Doesn't suit Red, who said “I waited once.” Blue said “I reached solid ground at 9:05.”"
  expect words_for(sample_remarks[4..], [])
    == "Doesn't suit Red. Yellow said “I looked down on plank 1, and waited.” and “I stepped onto my first plank at 9:02.”"
  expect words_for([], [:out_of_reach(yellow)])
    == "Doesn't suit Red, because Yellow is impossible to meet."
  expect words_for([], [:out_of_reach(yellow), :in_the_way(blue)])
    == "Doesn't suit Red, because on any route, Yellow is impossible to meet or Blue is in the way."
  expect words_for([sample_remarks[0]], [:in_the_way(yellow)])
    == "Doesn't suit Red, who said “I waited once.” On any route that fits, Yellow is in the way."
}

expect reasoning(sample_trail, :wrong_hats([hat(blue, 2, 4), hat(blue, 3, 4)]))
  == "Blue wasn't on plank 4 at 9:02. 1 later mark is wrong too."

test "a hint about the way on from a meeting names the meeting, and then the place" {
  hint = Hint {
    meeting: way(3, 2, red),
    insight: :gap_after(blue),
    hats: [hat(blue, 5, 0)],
    remarks: [],
  }

  expect nudge(sample_trail, :hint(hint))
    == "Every meeting is in. See how Blue went on from the one at 9:03. The rules are all that it takes."
  expect reasoning(sample_trail, :hint(hint))
    == "Blue can only have been at the west end at 9:05. From anywhere else, no route fits."
}
