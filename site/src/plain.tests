// A slow and obvious reading of the puzzle, to check the real one against. It knows nothing of
// sketches or verdicts, and works on whole crossings.
import ./crossing { Crossing }
import ./remark { Remark }
import ./samples { all_routes }
import ./trail { Route, Trail }

// A hiker's place at each minute.
pub type Walk = List<Int>

fn is_on_walkway(trail: Trail, place: Int) -> Bool { place != 0 and place != trail.planks + 1 }

fn places_waited(trail: Trail, walk: [Int]) -> List<Int> {
  var places = List<Int>()
  for minute in 1..walk.size {
    if walk[minute] == walk[minute - 1] and is_on_walkway(trail, walk[minute]) {
      places.push(walk[minute])
    }
  }

  places
}

fn set_off(walk: [Int]) -> Int { walk.count(place => place == walk[0]) }

fn arrived(walk: [Int]) -> Int { walk.count(place => place != walk[walk.size - 1]) }

pub fn minute_together(one: [Int], other: [Int]) -> Int {
  for minute in 0..one.size {
    if one[minute] == other[minute] { return minute }
  }

  panic("oncoming hikers always meet")
}

pub fn walks_of(crossing: Crossing) -> List<Walk> {
  trail = crossing.trail
  trail.everyone().map(hiker => trail.minutes().map(minute => crossing.place(hiker, minute)))
}

pub fn all_walks(trail: Trail, hiker: Int) -> List<Walk> {
  is_eastbound = trail.hikers[hiker].heading == :east
  all_routes(trail).map(route => {
    route.map(steps => if is_eastbound { steps } else { trail.planks + 1 - steps })
  })
}

pub fn is_true(remark: Remark, trail: Trail, walks: [Walk]) -> Bool {
  mine = walks[remark.speaker]
  waited = places_waited(trail, mine)
  match remark.fact {
    :waited(times) => waited.size == times
    :set_off(minute) => set_off(mine) == minute
    :arrived(minute) => arrived(mine) == minute
    :set_off_before(other) => set_off(mine) < set_off(walks[other])
    :arrived_before(other) => arrived(mine) < arrived(walks[other])
    :froze(place) => waited.has(place)
    :sheltered(place, times) => waited.count(at => at == place) == times
    :never_froze => waited.all(place => trail.niches.has(place))
    :never_in_niche => not waited.any(place => trail.niches.has(place))
    :seen(minute, place) => mine[minute] == place
    :met_at(other, place) => mine[minute_together(mine, walks[other])] == place
    :stood_aside_for(other) => {
      minute = minute_together(mine, walks[other])
      mine[minute - 1] == mine[minute]
    }
    :met_nth(other, rank) => {
      oncoming = walks.filter(walk => walk[0] != mine[0])
      oncoming.sorted_by(walk => minute_together(mine, walk))[rank - 1] == walks[other]
    }
  }
}

fn mentioned(remark: Remark, trail: Trail) -> List<Int> {
  others: List<Int> = match remark.fact {
    :set_off_before(other) | :arrived_before(other) | :stood_aside_for(other) => [other]
    :met_at(other, _) => [other]
    :met_nth(_, _) => trail.oncoming(remark.speaker)
    else => []
  }

  others + [remark.speaker]
}

// Whether the routes of the `placed` hikers keep the rules, and the remarks that are just about
// them.
fn agree(trail: Trail, remarks: [Remark], routes: [Route], placed: [Int]) -> Bool {
  party = Trail { ..trail, hikers: placed.map(hiker => trail.hikers[hiker]) }
  if Crossing.of(party, placed.map(hiker => routes[hiker])) is none { return false }
  walks = trail.everyone().map(hiker => routes[hiker].map(steps => trail.place_after(hiker, steps)))
  remarks.all(remark => {
    not mentioned(remark, trail).all(hiker => placed.has(hiker)) or is_true(remark, trail, walks)
  })
}

fn with_route(routes: [Route], hiker: Int, route: Route) -> List<Route> {
  var changed: List<Route> = routes
  changed[hiker] = route
  changed
}

// Tries each route of the hiker who has the fewest left, and drops what that rules out for the
// rest.
fn search(
  trail: Trail,
  remarks: [Remark],
  routes: [Route],
  placed: [Int],
  choices: [(Int, List<Route>)],
) -> List<Crossing> {
  left = choices.map(((hiker, candidates)) => {
    (
      hiker,
      candidates.filter(route => {
        agree(trail, remarks, with_route(routes, hiker, route), placed + [hiker])
      }),
    )
  })

  (hiker, candidates) = left.min_by(choice => choice.1.size)
    else return [Crossing.of(trail, routes) else panic("these routes agree")]
  rest = left.filter(choice => choice.0 != hiker)
  candidates.flat_map(route => {
    search(trail, remarks, with_route(routes, hiker, route), placed + [hiker], rest)
  })
}

// Every lawful crossing of which the remarks are true.
pub fn all_answers(trail: Trail, remarks: [Remark]) -> List<Crossing> {
  routes = all_routes(trail)
  stand_ins = List.filled(trail.hikers.size, routes[0])
  search(trail, remarks, stand_ins, [], trail.everyone().map(hiker => (hiker, routes)))
}

pub fn all_crossings(trail: Trail) -> List<Crossing> { all_answers(trail, []) }
