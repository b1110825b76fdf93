import ./samples { blue, red, sample_crossing, sample_trail, yellow }

test "the sample's story is told minute by minute" {
  expect sample_trail.minutes().map(minute => narrate(sample_crossing(), minute)) == [
    "At 9:00, nobody wanted to go first.",
    "At 9:01, Red tried the first plank.",
    "At 9:02, Yellow tried the first plank.",
    "At 9:03, Red stood in the fern niche while Blue edged past.",
    "At 9:04, Yellow stood in the lantern niche while Red edged past.",
    "At 9:05, Blue reached solid ground.",
    "At 9:06, Red reached solid ground.",
    "At 9:07, Yellow looked down from plank 1, and froze.",
    "At 9:08, Yellow reached solid ground.",
  ]
}

test "hikers speak when they make room, freeze or arrive" {
  crossing = sample_crossing()
  expect exclamation(crossing, red, 3) == "After you" and exclamation(crossing, blue, 3) is none
  expect exclamation(crossing, yellow, 7) == "Eep!"
  expect exclamation(crossing, blue, 5) == "Phew!" and exclamation(crossing, blue, 6) is none
}
