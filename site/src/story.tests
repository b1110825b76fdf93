import ./level { Level }
import ./plain { walks_of }
import ./samples { blue, invented, red, sample_crossing, sample_trail, yellow }

test "the sample's story is told minute by minute" {
  expect sample_trail.minutes().map(minute => narrate(sample_crossing(), minute)) == [
    "At 9:00, nobody wanted to go first.",
    "At 9:01, Red tried the first plank.",
    "At 9:02, Yellow tried the first plank.",
    "At 9:03, Red stood in the fern niche while Blue edged past.",
    "At 9:04, Yellow stood in the lantern niche while Red edged past.",
    "At 9:05, Blue reached solid ground.",
    "At 9:06, Red reached solid ground.",
    "At 9:07, Yellow looked down from plank 1, and froze.",
    "At 9:08, Yellow reached solid ground.",
  ]
}

test "hikers speak when they make room, freeze or arrive" {
  crossing = sample_crossing()
  expect exclamation(crossing, red, 3) == "After you" and exclamation(crossing, blue, 3) is none
  expect exclamation(crossing, yellow, 7) == "Eep!"
  expect exclamation(crossing, blue, 5) == "Phew!" and exclamation(crossing, blue, 6) is none
}

test "in crossings of each level, a minute with a meeting is told as one that happened" {
  for crossing in invented(each(Level.all), 40) {
    trail = crossing.trail
    walks = walks_of(crossing)
    for minute in 1..=trail.last_minute {
      var true_stories = List<Text>()
      for aside, walk in walks {
        place = walk[minute]
        is_in_niche = trail.niches.has(place) and walk[minute - 1] == place
        passers = trail.everyone().filter(it => it != aside and walks[it][minute] == place)
        is_polite = courtesies.any(words => exclamation(crossing, aside, minute) == words)
        expect is_polite == (is_in_niche and not passers.is_empty())
        for passer in passers.filter(it => is_in_niche and walks[it][0] != walk[0]) {
          true_stories.push(
            "At {clock(minute)}, {name(trail, aside)} stood in {place_name(trail, place)} while {name(trail, passer)} edged past."
          )
        }
      }

      story = narrate(crossing, minute)
      expect if true_stories.is_empty() {
        not story.contains("edged")
      } else {
        true_stories.has(story)
      }
    }
  }
}
