// Puts times, places, meetings, remarks, faults and notices into words.
import ./marks { Hat }
import ./meeting { Meeting }
import ./remark { Remark }
import ./session { Notice }
import ./sketch { Fault }
import ./trail { Pair, Trail }

// Each niche is known by what hangs over it, from west to east.
pub type Ornament = fern | lantern | bell

pub fn ornament_at(trail: Trail, place: Int) -> Ornament? {
  Ornament.all[try trail.niches.find(place)]
}

pub fn clock(minute: Int) -> Text { "9:{minute.zero_pad(2)}" }

pub fn name(trail: Trail, hiker: Int) -> Text { trail.hikers[hiker].color.label }

fn hat_name(trail: Trail, hiker: Int) -> Text { "the {trail.hikers[hiker].color.name} hat" }

pub fn place_name(trail: Trail, place: Int) -> Text {
  if ornament_at(trail, place) is some(ornament) { return "the {ornament.name} niche" }
  if trail.is_plank(place) {
    "plank {place}"
  } else if place == 0 {
    "the west end"
  } else {
    "the east end"
  }
}

pub fn at_place(trail: Trail, place: Int) -> Text {
  is_bare = trail.is_plank(place) and not trail.has_niche(place)
  "{if is_bare { "on" } else { "at" }} {place_name(trail, place)}"
}

pub fn where_and_when(trail: Trail, hat: Hat) -> Text {
  "{at_place(trail, hat.place)} at {clock(hat.minute)}"
}

pub fn pair_name(trail: Trail, pair: Pair, link: Str) -> Text {
  "{name(trail, pair.one)} {link} {name(trail, pair.other)}"
}

pub fn way_name(trail: Trail, way: Meeting) -> Text {
  ornament = ornament_at(trail, way.place) else panic("hikers only meet at a niche")
  "{clock(way.minute)} {ornament.name}, {name(trail, way.aside)} aside"
}

pub fn describe_meeting(trail: Trail, meeting: Meeting) -> Text {
  (aside, passer) = (name(trail, meeting.aside), name(trail, meeting.passer))
  "At {clock(meeting.minute)}, {aside} stood in {place_name(trail, meeting.place)} while {passer} edged past."
}

// Joins phrases as in "a, b or c".
pub fn listed(phrases: [Text], last_word: Str) -> Text {
  if phrases.size < 2 { return phrases.join("") }
  "{phrases[..phrases.size - 1].join(", ")} {last_word} {phrases[phrases.size - 1]}"
}

table how_often(times: Int) -> Text {
  1    => "once"
  2    => "twice"
  3    => "three times"
  4    => "four times"
  5    => "five times"
  else => "{times} times"
}

table ordinal(rank: Int) -> Str {
  1    => "first"
  2    => "second"
  else => "third"
}

pub fn say(trail: Trail, remark: Remark) -> Text {
  match remark.fact {
    :waited(0) => "Once I'd set off, I never waited."
    :waited(times) => "I waited {how_often(times)}."
    :set_off(minute) => "I stepped onto my first plank at {clock(minute)}."
    :arrived(minute) => "I reached solid ground at {clock(minute)}."
    :set_off_before(other) => "I set off before {hat_name(trail, other)}."
    :arrived_before(other) => "I was across before {hat_name(trail, other)}."
    :froze(place) => "I looked down on plank {place}, and waited."
    :sheltered(place, times) => "I waited {how_often(times)} in {place_name(trail, place)}."
    :never_froze => "I never waited on a bare plank."
    :never_in_niche => "I never stood in a niche."
    :seen(minute, place) => "At {clock(minute)} I was {at_place(trail, place)}."
    :met_nth(other, rank) => "I met {hat_name(trail, other)} {ordinal(rank)}."
    :met_at(other, place) => "I met {hat_name(trail, other)} {at_place(trail, place)}."
    :stood_aside_for(other) => "I stood aside for {hat_name(trail, other)}."
  }
}

pub fn describe_fault(trail: Trail, fault: Fault) -> Text {
  both = "At {clock(fault.one.minute)}, {name(trail, fault.one.hiker)} and {name(trail, fault.other.hiker)}"
  place = place_name(trail, fault.one.place)
  match fault.clash {
    :head_on => "{both} walk through each other. They can only pass at a niche."
    :at_an_end => "{both} meet at {place}. They can only pass at a niche."
    :no_room => "{both} are both on {place}, which has room for one."
    :niche_full => "{both} both wait in {place}, which holds one person."
    :nobody_aside =>
      "{both} reach {place} together. One has to be there a minute earlier, to stand aside."
  }
}

pub fn describe_notice(trail: Trail, notice: Notice) -> Text {
  match notice {
    :too_soon(hat) => "{cannot_be(trail, hat)}: that's more than a step a minute."
    :too_late(hat) => "{cannot_be(trail, hat)}: they'd never get across in time."
    :given(hat) => "{name(trail, hat.hiker)} has to be {where_and_when(trail, hat)}, so that's filled in already."
    :rubbed_out(others) => "That rubbed out {others.with_noun("other mark", "other marks")}, since nobody runs or steps backward."
    :stays(hat) => "That hat stays, since {name(trail, hat.hiker)} has no other way through the rest of the marks."
  }
}

fn cannot_be(trail: Trail, hat: Hat) -> Text {
  "{name(trail, hat.hiker)} can't be {where_and_when(trail, hat)}"
}
