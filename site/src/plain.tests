// A slow and obvious reading of the puzzle, to check the real one against. It knows nothing of
// sketches or verdicts, and works on whole crossings.
import ./crossing { Crossing }
import ./remark { Remark }
import ./samples { all_routes }
import ./trail { Route, Trail }

// A hiker's place at each minute.
pub type Walk = List<Int>

fn is_on_walkway(trail: Trail, place: Int) -> Bool { place != 0 and place != trail.planks + 1 }

fn places_waited(trail: Trail, walk: [Int]) -> List<Int> {
  var places = List<Int>()
  for minute in 1..walk.size {
    if walk[minute] == walk[minute - 1] and is_on_walkway(trail, walk[minute]) {
      places.push(walk[minute])
    }
  }

  places
}

fn set_off(walk: [Int]) -> Int { walk.count(place => place == walk[0]) }

fn arrived(walk: [Int]) -> Int { walk.count(place => place != walk[walk.size - 1]) }

pub fn minute_together(one: [Int], other: [Int]) -> Int {
  for minute in 0..one.size {
    if one[minute] == other[minute] { return minute }
  }

  panic("opposed hikers always meet")
}

pub fn walks_of(crossing: Crossing) -> List<Walk> {
  trail = crossing.trail
  trail.everyone().map(hiker => trail.minutes().map(minute => crossing.place(hiker, minute)))
}

pub fn is_true(remark: Remark, trail: Trail, walks: [Walk]) -> Bool {
  mine = walks[remark.speaker]
  waited = places_waited(trail, mine)
  match remark.fact {
    :waited(times) => waited.size == times
    :set_off(minute) => set_off(mine) == minute
    :arrived(minute) => arrived(mine) == minute
    :set_off_before(other) => set_off(mine) < set_off(walks[other])
    :arrived_before(other) => arrived(mine) < arrived(walks[other])
    :froze(place) => waited.has(place)
    :never_froze => waited.all(place => trail.niches.has(place))
    :never_in_niche => not waited.any(place => trail.niches.has(place))
    :seen(minute, place) => mine[minute] == place
    :met_at(other, place) => mine[minute_together(mine, walks[other])] == place
    :stood_aside_for(other) => {
      minute = minute_together(mine, walks[other])
      mine[minute - 1] == mine[minute]
    }
    :met_nth(other, rank) => {
      oncoming = walks.filter(walk => walk[0] != mine[0])
      oncoming.sorted_by(walk => minute_together(mine, walk))[rank - 1] == walks[other]
    }
  }
}

// Every lawful crossing in which each hiker takes one of their given routes.
pub fn crossings_from(trail: Trail, choices: [List<Route>]) -> List<Crossing> {
  var partial: List<List<Route>> = [[]]
  for hiker, routes in choices {
    so_far = Trail { ..trail, hikers: trail.hikers[..hiker + 1] }
    partial = partial.flat_map(chosen => {
      routes.map(route => chosen + [route]).filter(all => Crossing.of(so_far, all) is not none)
    })
  }

  partial.filter_map(routes => Crossing.of(trail, routes))
}

pub fn all_crossings(trail: Trail) -> List<Crossing> {
  crossings_from(trail, List.filled(trail.hikers.size, all_routes(trail)))
}
