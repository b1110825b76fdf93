import ./crossing { Clash }
import ./level { Level }
import ./remark { Fact, all_remarks }
import ./samples { blue, invented, hat, red, sample_trail, yellow }

fn said(fact: Fact) -> Text { say(sample_trail, Remark { speaker: red, fact }) }

test "each kind of remark says what it means" {
  expect said(:waited(0)) == "Once I'd set off, I never waited."
  expect said(:waited(2)) == "I waited twice."
  expect said(:waited(3)) == "I waited three times."
  expect said(:waited(4)) == "I waited four times."
  expect said(:waited(5)) == "I waited five times."
  expect said(:set_off(2)) == "I stepped onto my first plank at 9:02."
  expect said(:arrived(11)) == "I reached solid ground at 9:11."
  expect said(:set_off_before(blue)) == "I set off before the blue hat."
  expect said(:arrived_before(yellow)) == "I was across before the yellow hat."
  expect said(:froze(4)) == "I looked down on plank 4, and waited."
  expect said(:sheltered(3, 1)) == "I waited once in the lantern niche."
  expect said(:never_froze) == "I never waited on a bare plank."
  expect said(:never_in_niche) == "I never stood in a niche."
  expect said(:seen(3, 1)) == "At 9:03 I was on plank 1."
  expect said(:met_nth(yellow, 1)) == "I met the yellow hat first."
  expect said(:met_nth(yellow, 2)) == "I met the yellow hat second."
  expect said(:met_nth(yellow, 3)) == "I met the yellow hat third."
  expect said(:met_at(blue, 2)) == "I met the blue hat at the fern niche."
  expect said(:stood_aside_for(blue)) == "I stood aside for the blue hat."
}

test "no two things that a hiker could say have the same words" {
  for crossing in invented(each(Level.all), 10) {
    trail = crossing.trail
    for hiker in trail.everyone() {
      remarks = all_remarks(trail, hiker)
      expect Set.of(remarks.map(remark => say(trail, remark))).size == remarks.size
    }
  }
}

fn fault_at(place: Int, clash: Clash) -> Text {
  fault = Fault { clash, one: hat(red, 5, place), other: hat(yellow, 5, place) }
  describe_fault(sample_trail, fault)
}

test "a fault names who, where and when" {
  expect fault_at(5, :at_an_end)
    == "At 9:05, Red and Yellow meet at the east end. They can only pass at a niche."
  expect fault_at(1, :no_room)
    == "At 9:05, Red and Yellow are both on plank 1, which has room for one."
  expect fault_at(2, :niche_full)
    == "At 9:05, Red and Yellow both wait in the fern niche, which holds one person."
  expect fault_at(3, :nobody_aside)
    == "At 9:05, Red and Yellow reach the lantern niche together. One has to be there a minute earlier, to stand aside."
}

expect listed(["a"], "or") == "a"
expect listed(["a", "b", "c"], "or") == "a, b or c"
