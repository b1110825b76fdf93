// The rules of the walkway, and a crossing that keeps them.
import ./marks { Hat }
import ./trail { Pair, Route, Trail }

// Where a hiker is, and where they were a minute before, if that's known.
pub data Move { from: Int?, to: Int }

// The ways in which two hikers can break the rules.
pub type Clash = head_on | at_an_end | no_room | niche_full | nobody_aside

// Whoever waits at a niche stands in it, which leaves the plank free.
pub fn Move.is_in_niche(self, trail: Trail) -> Bool { @from == @to and trail.has_niche(@to) }

// The rule that two hikers break in one minute. A rule that depends on where one of them came from
// isn't counted as broken until that's known.
pub fn clash(trail: Trail, one: Move, other: Move, are_oncoming: Bool) -> Clash? {
  if one.to != other.to {
    return if one.from == other.to and other.from == one.to { :head_on } else { none }
  }

  if not trail.is_plank(one.to) {
    return if are_oncoming { :at_an_end } else { none }
  }

  if not trail.has_niche(one.to) { return :no_room }
  if one.from is none or other.from is none { return none }
  match (one.is_in_niche(trail), other.is_in_niche(trail)) {
    (true, true) => :niche_full
    (false, false) => :nobody_aside
    else => none
  }
}

fn move_at(trail: Trail, routes: [Route], hiker: Int, minute: Int) -> Move {
  Move {
    from: trail.place_after(hiker, routes[hiker][max(minute - 1, 0)]),
    to: trail.place_after(hiker, routes[hiker][minute]),
  }
}

fn get_along(trail: Trail, routes: [Route], one: Int, other: Int, minute: Int) -> Bool {
  moves = (move_at(trail, routes, one, minute), move_at(trail, routes, other, minute))
  one == other or clash(trail, moves.0, moves.1, trail.are_oncoming(Pair(one, other))) is none
}

fn is_lawful(trail: Trail, routes: [Route]) -> Bool {
  if routes.size != trail.hikers.size or not routes.all(route => trail.is_route(route)) {
    return false
  }

  every one in 0..routes.size {
    every other in 0..routes.size {
      every minute in 0..=trail.last_minute { get_along(trail, routes, one, other, minute) }
    }
  }
}

// Everyone's route, with no rule broken. Only a Crossing counts as an answer, or is played back.
pub type Crossing { pub readonly trail: Trail, pub readonly routes: List<Route> }
  claim is_lawful(@trail, @routes)

pub fn Crossing.of(trail: Trail, routes: [Route]) -> Crossing? {
  claim (result is not none) == is_lawful(trail, routes)
  claim if result is some(crossing) { crossing.trail == trail and crossing.routes == routes }

  if is_lawful(trail, routes) { Crossing { trail, routes } } else { none }
}

pub fn Crossing.place(self, hiker: Int, minute: Int) -> Int {
  @trail.place_after(hiker, @routes[hiker][minute])
}

pub spec fn Crossing.goes_through(self, cell: Hat) -> Bool {
  0 <= cell.hiker < @routes.size
    and 0 <= cell.minute <= @trail.last_minute
    and @place(cell.hiker, cell.minute) == cell.place
}

pub fn Crossing.is_in_niche(self, hiker: Int, minute: Int) -> Bool {
  spec place = @place(hiker, minute)
  claim result == (@trail.has_niche(place) and place == @place(hiker, max(minute - 1, 0)))

  move_at(@trail, @routes, hiker, minute).is_in_niche(@trail)
}
