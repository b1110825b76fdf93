// What's said while a finished crossing plays back.
import ./crossing { Crossing }
import ./meeting { all_drawn }
import ./sketch { Sketch }
import ./wording { clock, describe_meeting, name, place_name }

type Event = lets_by | freezes | hides | arrives | sets_off

fn event_for(crossing: Crossing, hiker: Int, minute: Int) -> Event? {
  if minute == 0 { return none }
  trail = crossing.trail
  (before, place) = (crossing.place(hiker, minute - 1), crossing.place(hiker, minute))
  if crossing.is_in_niche(hiker, minute) {
    has_company = trail.everyone().count(other => crossing.place(other, minute) == place) > 1
    return if has_company { :lets_by } else { :hides }
  }

  match (trail.is_plank(before), trail.is_plank(place)) {
    (false, true) => :sets_off
    (true, false) => :arrives
    (true, true) if before == place => :freezes
    else => none
  }
}

const courtesies: List<Text> = ["After you", "Careful!", "Breathe in"]
const gasps: List<Text> = ["Eep!", "So high…", "Gulp."]

// What's in a hiker's speech bubble.
pub fn exclamation(crossing: Crossing, hiker: Int, minute: Int) -> Text? {
  match try event_for(crossing, hiker, minute) {
    :lets_by => courtesies[(minute + hiker) % courtesies.size]
    :freezes => gasps[(minute + hiker) % gasps.size]
    :arrives => "Phew!"
    :hides | :sets_off => none
  }
}

// One sentence about the most exciting thing that happened in a minute.
pub fn narrate(crossing: Crossing, minute: Int) -> Text {
  trail = crossing.trail
  if all_drawn(Sketch.complete(crossing)).first_where(met => met.minute == minute) is some(met) {
    return describe_meeting(trail, met)
  }

  events =
    trail.everyone().filter_map(hiker => event_for(crossing, hiker, minute).map(it => (hiker, it)))
  (hiker, event) = events.min_by(it => Int(it.1)) else {
    return "At {clock(minute)}, {if minute == 0 { "nobody wanted to go first" } else { "the planks creaked" }}."
  }

  place = place_name(trail, crossing.place(hiker, minute))
  deed = match event {
    :lets_by => "made room in {place}"
    :freezes => "looked down from {place}, and froze"
    :hides => "huddled in {place}"
    :arrives => "reached solid ground"
    :sets_off => "tried the first plank"
  }

  "At {clock(minute)}, {name(trail, hiker)} {deed}."
}
