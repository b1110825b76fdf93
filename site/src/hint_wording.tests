import ./hint { Hint }
import ./samples { blue, mark, red, sample_trail }

fn way(minute: Int, place: Int, aside: Int) -> Meeting {
  Meeting { minute, place, aside, passer: red + blue - aside }
}

fn hint_with(witness: Int, ways: List<Meeting>) -> Advice {
  :hint(Hint { meeting: ways[0], insight: :how_they_met(witness, ways), marks: [], remarks: [] })
}

test "a nudge doesn't give away who stood aside" {
  expect nudge(sample_trail, hint_with(red, [way(4, 3, each(red, blue))]))
    == "The earliest meeting that you can settle now is between Red and Blue. The rules are all that it takes."
}

test "a few ways to meet are listed, from the witness's side" {
  ways: List<Meeting> = [way(3, 2, red), way(4, 2, red), way(4, 3, blue)]
  expect reasoning(sample_trail, hint_with(red, ways))
    == "Red can only meet Blue from inside the fern niche at 9:03 or 9:04, or while passing the lantern niche at 9:04, and just one of those works for Blue. At 9:03, Red stood in the fern niche while Blue edged past."
}

test "many ways to meet are counted" {
  ways = List.filled_by(5, at => way(3 + at, 2, red))
  expect reasoning(sample_trail, hint_with(blue, ways))
    .starts_with("Blue has 5 ways to meet Red, and")
}

expect reasoning(sample_trail, :mistake([mark(blue, 2, 4), mark(blue, 3, 4)]))
  == "Blue wasn't on plank 4 at 9:02. 1 later mark is wrong too."

test "a hint about the way on from a meeting names the meeting, and then the place" {
  hint = Hint {
    meeting: way(3, 2, red),
    insight: :way_on(blue),
    marks: [mark(blue, 5, 0)],
    remarks: [],
  }

  expect nudge(sample_trail, :hint(hint))
    == "Every meeting is in. See how Blue went on from the one at 9:03. The rules are all that it takes."
  expect reasoning(sample_trail, :hint(hint))
    == "Blue can only have been at the west end at 9:05. From anywhere else, no route fits."
}
