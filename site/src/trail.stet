// The walkway, and who is on it.
//
// Places are numbered from the west. Place 0 and the far end are solid ground, and the places
// between them are planks. A hiker is known by their position in `hikers`.

// The color of a hiker's hat, which is also their name.
pub table Color | label: Str {
  red           | "Red"
  blue          | "Blue"
  yellow        | "Yellow"
  green         | "Green"
  purple        | "Purple"
}

pub type Heading = east | west

pub data Hiker { color: Color, heading: Heading }

pub data Trail { planks: Size, niches: List<Int>, last_minute: Size, hikers: List<Hiker> }
  where niches.all(place => 1 <= place <= planks)

// Two hikers, in the order that the trail has them, so that it doesn't matter which is named first.
pub data Pair { one: Int, other: Int } where one <= other

pub fn Pair.new(one: Int, other: Int) -> Pair {
  claim (result.one == one and result.other == other)
    or (result.one == other and result.other == one)

  Pair { one: min(one, other), other: max(one, other) }
}

pub fn Pair.has(self, hiker: Int) -> Bool { hiker == @one or hiker == @other }

// The two are oncoming hikers on the trail, so they have a meeting.
pub spec fn Pair.meets_on(self, trail: Trail) -> Bool { trail.has_oncoming(@one, @other) }

// How many steps a hiker has taken, by each minute from 0 to the last.
pub type Route = List<Int>

// The place at the east end, which is also how many steps it takes to cross.
pub fn Trail.far_end(self) -> Int { @planks + 1 }

pub fn Trail.minutes(self) -> List<Int> { List.filled_by(@last_minute + 1, minute => minute) }

pub fn Trail.everyone(self) -> List<Int> { List.filled_by(@hikers.size, hiker => hiker) }

// Each two hikers, once.
pub fn Trail.pairs(self) -> List<Pair> {
  claim every pair: Pair {
    result.has(pair) == (0 <= pair.one < pair.other < @hikers.size)
  }

  var pairs = List<Pair>()
  for one in 0..@hikers.size {
    for other in one + 1..@hikers.size {
      invariant every pair: Pair {
        pairs.has(pair)
          == (0 <= pair.one < pair.other < @hikers.size
            and (pair.one < one or (pair.one == one and pair.other < other)))
      }

      pairs.push(Pair { one, other })
    }
  }

  pairs
}

pub fn Trail.is_plank(self, place: Int) -> Bool { 1 <= place <= @planks }

pub fn Trail.has_niche(self, place: Int) -> Bool { @is_plank(place) and @niches.has(place) }

pub fn Trail.places(self) -> List<Int> { List.filled_by(@planks + 2, place => place) }

pub fn Trail.bare_planks(self) -> List<Int> {
  claim every place: Int {
    result.has(place) == (1 <= place <= @planks and not @niches.has(place))
  }

  @places().filter(place => @is_plank(place) and not @has_niche(place))
}

pub fn Trail.are_oncoming(self, pair: Pair) -> Bool {
  @hikers[pair.one].heading != @hikers[pair.other].heading
}

// The two are hikers on this trail, who head opposite ways.
pub spec fn Trail.has_oncoming(self, one: Int, other: Int) -> Bool {
  0 <= one < @hikers.size
    and 0 <= other < @hikers.size
    and @hikers[one].heading != @hikers[other].heading
}

pub fn Trail.oncoming_pairs(self) -> List<Pair> { @pairs().filter(pair => @are_oncoming(pair)) }

pub fn Trail.oncoming(self, hiker: Int) -> List<Int> {
  claim result == range_list(0, @hikers.size).filter(other => @has_oncoming(hiker, other))

  prove @everyone() == range_list(0, @hikers.size)
  @everyone().filter(other => @are_oncoming(Pair(hiker, other)))
}

// Where a hiker is after so many steps.
pub fn Trail.place_after(self, hiker: Int, steps: Int) -> Int {
  if @hikers[hiker].heading == :east { steps } else { @far_end() - steps }
}

// How many steps take a hiker to a place.
pub fn Trail.steps_to(self, hiker: Int, place: Int) -> Int {
  claim @place_after(hiker, result) == place

  if @hikers[hiker].heading == :east { place } else { @far_end() - place }
}

// A route goes all the way across, and in each minute it takes one step forward or waits.
pub fn Trail.is_route(self, route: [Int]) -> Bool {
  if route.size != @last_minute + 1 { return false }
  if route[0] != 0 or route[@last_minute] != @far_end() { return false }
  every minute in 1..route.size { 0 <= route[minute] - route[minute - 1] <= 1 }
}
