// Puts advice into words: first a nudge that gives nothing away, and then the reasoning.
import ./advice { Advice }
import ./deduce { Obstacle }
import ./marks { Hat }
import ./meeting { Meeting }
import ./reason { Reason }
import ./trail { Pair, Trail }
import ./wording { clock, describe_meeting, listed, name, pair_name, say, way_name, where_and_when }

pub fn nudge(trail: Trail, advice: Advice) -> Text {
  :hint(hint) =
    advice else return "Your marks can't settle a meeting, because one of them is wrong."
  prompt = match hint.insight {
    :how_they_met(_) => {
      pair = pair_name(trail, hint.meeting.pair(), "and")
      earliest = "The earliest meeting that you can settle now is between {pair}."
      match hint.choice {
        :no_list => earliest
        :worked_on => "Your marks can settle the meeting between {pair}."
        :ahead_of(worked_on) => "{settled_too(trail, worked_on)} {earliest}"
        :in_place_of(worked_on, ways) => "{count_of_ways(trail, worked_on, ways)} {earliest}"
      }
    }
    :gap_before(hiker) => "Every meeting is in. See how {name(trail, hiker)} got to the one at {clock(hint.meeting.minute)}."
    :gap_after(hiker) => "Every meeting is in. See how {name(trail, hiker)} went on from the one at {clock(hint.meeting.minute)}."
  }

  "{prompt} {what_it_takes(hint.remarks.size)}"
}

fn settled_too(trail: Trail, pair: Pair) -> Text {
  "{pair_name(trail, pair, "and")} can be settled too, but another meeting comes first."
}

// A player who reasons further may get it down to one, so this only says how far Hint looked. Right
// marks always leave the true way, so there are at least two.
fn count_of_ways(trail: Trail, pair: Pair, ways: Int) -> Text {
  "For {pair_name(trail, pair, "and")}, taking one hiker at a time, {ways} ways still suit them both."
}

table what_it_takes(remarks: Int) -> Str {
  0    => "The rules are all that it takes."
  1    => "Use the highlighted remark."
  else => "Use the highlighted remarks."
}

pub fn reasoning(trail: Trail, advice: Advice) -> Text {
  match advice {
    :wrong_hats(hats) => correction(trail, hats)
    :wrong_strike(way) => {
      "The strike on “{way_name(trail, way)}” is wrong. That's how {pair_name(trail, way.pair(), "and")} met."
    }
    :hint(hint) => match hint.insight {
      :how_they_met(reasons) => {
        "{argument(trail, hint.meeting, reasons.size)} {describe_meeting(trail, hint.meeting)}"
      }
      :gap_before(hiker) | :gap_after(hiker) => {
        "{name(trail, hiker)} can only have been {where_and_when(trail, hint.hats[0])}. From anywhere else, no route fits."
      }
    }
  }
}

fn correction(trail: Trail, hats: [Hat]) -> Text {
  first = "{name(trail, hats[0].hiker)} wasn't {where_and_when(trail, hats[0])}."
  later = hats.size - 1
  if later == 0 {
    first
  } else {
    "{first} {later.with_noun("later mark is", "later marks are")} wrong too."
  }
}

fn argument(trail: Trail, meeting: Meeting, ruled_out: Int) -> Text {
  pair = pair_name(trail, meeting.pair(), "and")
  if ruled_out == 0 { return "No other way is left for {pair} to meet." }
  others = if ruled_out == 1 { "the other" } else { "the other {ruled_out}" }
  "One way suits both {pair}, and their list below rules out {others}."
}

pub fn describe_reason(trail: Trail, reason: Reason) -> Text {
  opening = "Doesn't suit {name(trail, reason.hiker)}"
  obstacles = listed(reason.obstacles.map(obstacle => describe_obstacle(trail, obstacle)), "or")
  if reason.remarks.is_empty() {
    return "{opening}, because {if reason.obstacles.size > 1 { "on any route, " } else { "" }}{obstacles}."
  }

  var words = opening
    + if quotes(trail, reason, reason.hiker) is some(own) { ", who said {own}" } else { "." }
  for other in trail.everyone().filter(other => other != reason.hiker) {
    said = quotes(trail, reason, other) else continue
    words.add(" {name(trail, other)} said {said}")
  }

  if reason.obstacles.is_empty() { words } else { "{words} On any route that fits, {obstacles}." }
}

fn quotes(trail: Trail, reason: Reason, speaker: Int) -> Text? {
  said = reason.remarks.filter(remark => remark.speaker == speaker)
  if said.is_empty() { none } else { listed(said.map(remark => "“{say(trail, remark)}”"), "and") }
}

fn describe_obstacle(trail: Trail, obstacle: Obstacle) -> Text {
  match obstacle {
    :in_the_way(other) => "{name(trail, other)} is in the way"
    :out_of_reach(other) => "{name(trail, other)} is impossible to meet"
  }
}
