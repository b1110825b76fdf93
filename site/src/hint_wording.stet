// Puts advice into words: first a nudge that gives nothing away, and then the reasoning.
import ./hint { Advice }
import ./marks { Mark }
import ./meeting { Meeting }
import ./trail { Trail }
import ./wording { clock, listed, name, ornament_at, place_name, where_and_when }

// A longer list of ways to meet is only counted.
const most_ways_listed = 4

pub fn nudge(trail: Trail, advice: Advice) -> Text {
  :hint(hint) =
    advice else return "Your marks can't settle a meeting, because one of them is wrong."
  prompt = match hint.insight {
    :how_they_met(_, _) => {
      pair = pair_name(trail, hint.meeting.pair(), "and")
      "The earliest meeting that you can settle now is between {pair}."
    }
    :way_there(hiker) => "Every meeting is in. See how {name(trail, hiker)} got to the one at {clock(hint.meeting.minute)}."
    :way_on(hiker) => "Every meeting is in. See how {name(trail, hiker)} went on from the one at {clock(hint.meeting.minute)}."
  }

  "{prompt} {what_it_takes(hint.remarks.size)}"
}

table what_it_takes(remarks: Int) -> Str {
  0    => "The rules are all that it takes."
  1    => "Use the highlighted remark."
  else => "Use the highlighted remarks."
}

pub fn reasoning(trail: Trail, advice: Advice) -> Text {
  match advice {
    :mistake(marks) => correction(trail, marks)
    :wrong_strike(way) => {
      "The strike on “{way_name(trail, way)}” is wrong. That's how {pair_name(trail, way.pair(), "and")} met."
    }
    :hint(hint) => match hint.insight {
      :how_they_met(witness, ways) => {
        "{argument(trail, hint.meeting, witness, ways)} {describe_meeting(trail, hint.meeting)}"
      }
      :way_there(hiker) | :way_on(hiker) => {
        "{name(trail, hiker)} can only have been {where_and_when(trail, hint.marks[0])}. From anywhere else, no route fits."
      }
    }
  }
}

fn correction(trail: Trail, marks: [Mark]) -> Text {
  first = "{name(trail, marks[0].hiker)} wasn't {where_and_when(trail, marks[0])}."
  later = marks.size - 1
  if later == 0 {
    first
  } else {
    "{first} {later.with_noun("later mark is", "later marks are")} wrong too."
  }
}

pub fn describe_meeting(trail: Trail, meeting: Meeting) -> Text {
  (aside, passer) = (name(trail, meeting.aside), name(trail, meeting.passer))
  "At {clock(meeting.minute)}, {aside} stood in {place_name(trail, meeting.place)} while {passer} edged past."
}

pub fn pair_name(trail: Trail, pair: (Int, Int), link: Str) -> Text {
  "{name(trail, pair.0)} {link} {name(trail, pair.1)}"
}

pub fn way_name(trail: Trail, way: Meeting) -> Text {
  ornament = ornament_at(trail, way.place) else panic("hikers only meet at a niche")
  "{clock(way.minute)} {ornament.name}, {name(trail, way.aside)} aside"
}

fn argument(trail: Trail, meeting: Meeting, witness: Int, ways: [Meeting]) -> Text {
  who = name(trail, witness)
  other = name(trail, if witness == meeting.aside { meeting.passer } else { meeting.aside })
  if ways.size == 1 { return "{who} has only one way to meet {other}." }
  choices = if ways.size > most_ways_listed {
    "has {ways.size} ways to meet {other}"
  } else {
    "can only meet {other} {list_ways(trail, witness, ways)}"
  }

  "{who} {choices}, and just one of those works for {other}."
}

// Ways that differ only in their time share a phrase, as in "in the fern niche at 9:03 or 9:04".
fn list_ways(trail: Trail, witness: Int, ways: [Meeting]) -> Text {
  var times = Map<Text, List<Text>>()
  for way in ways {
    role = if way.aside == witness { "from inside" } else { "while passing" }
    times.get_or_insert("{role} {place_name(trail, way.place)}", []).push(clock(way.minute))
  }

  times.map((spot, clocks) => "{spot} at {listed(clocks, "or")}").join(", or ")
}
