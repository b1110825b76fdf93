// README.md's words on what marks can settle, done the slow way, to check deduce and hint against.
// It lists every walk that each hiker's hats allow, and knows nothing of sketches or verdicts.
import ./marks { Hat }
import ./meeting { Meeting }
import ./plain { Walk, all_walks, is_true, minute_together }
import ./reason { Reason }
import ./remark { Remark }
import ./trail { Pair, Trail }

// For each hiker, the walks that go through their hats.
pub data Walks { trail: Trail, of: List<List<Walk>> }

pub fn Walks.new(trail: Trail, hats: [Hat]) -> Walks {
  Walks { trail, of: trail.everyone().map(hiker => all_walks(trail, hiker)) }.through(hats)
}

pub fn Walks.through(self, hats: [Hat]) -> Walks {
  of = @trail.everyone().map(hiker => {
    @of[hiker].filter(walk => {
      hats.all(hat => hat.hiker != hiker or walk[hat.minute] == hat.place)
    })
  })

  Walks { trail: @trail, of }
}

// Where a hiker was, if all their walks agree.
pub fn Walks.place(self, hiker: Int, minute: Int) -> Int? {
  place = @of[hiker][0][minute]
  if @of[hiker].all(walk => walk[minute] == place) { place } else { none }
}

fn Walks.are_oncoming(self, one: Int, other: Int) -> Bool { @of[one][0][0] != @of[other][0][0] }

// The four cells of a meeting. The passer came from the side that they started on.
pub fn Walks.cells_of(self, meeting: Meeting) -> List<Hat> {
  Meeting { minute, place, aside, passer } = meeting
  approach = if @of[passer][0][0] == 0 { place - 1 } else { place + 1 }
  [
    Hat { hiker: aside, minute: minute - 1, place },
    Hat { hiker: aside, minute, place },
    Hat { hiker: passer, minute: minute - 1, place: approach },
    Hat { hiker: passer, minute, place },
  ]
}

// Every place, minute and choice of who stood aside that the two hikers have walks for.
pub fn Walks.ways_to_meet(self, pair: Pair) -> List<Meeting> {
  Pair { one, other } = pair
  fewer = if @of[one].size < @of[other].size { one } else { other }
  var ways = List<Meeting>()
  for minute in 1..=@trail.last_minute {
    for place in @trail.niches {
      if not @of[fewer].any(walk => walk[minute] == place) { continue }
      for (aside, passer) in [(one, other), (other, one)] {
        waits = @of[aside].any(walk => walk[minute] == place and walk[minute - 1] == place)
        if waits and @of[passer].any(walk => walk[minute] == place and walk[minute - 1] != place) {
          ways.push(Meeting { minute, place, aside, passer })
        }
      }
    }
  }

  ways
}

// Whether a walk breaks a rule with another hiker, in the cells that the grid shows for them.
fn runs_into(trail: Trail, walk: [Int], shown: [Int?]) -> Bool {
  is_oncoming = shown[0] != walk[0]
  any minute in 1..walk.size {
    (before, place) = (walk[minute - 1], walk[minute])
    if shown[minute] != place {
      shown[minute] == before and shown[minute - 1] == place
    } else if trail.niches.has(place) {
      shown[minute - 1] is some(came_from) and (came_from == place) == (before == place)
    } else {
      is_oncoming or 1 <= place <= trail.planks
    }
  }
}

// Whether the speaker could have met `other` in that turn, going by the earliest and the latest
// minute at which each of their meetings could be.
fn Walks.could_be_nth(self, speaker: Int, other: Int, rank: Int) -> Bool {
  oncoming = @trail.everyone().filter(hiker => @are_oncoming(speaker, hiker))
  minutes = Map.of(oncoming, it => (it, @ways_to_meet(Pair(speaker, it)).map(way => way.minute)))
  if minutes.any((_, list) => list.is_empty()) { return false }
  own = minutes.get(other) else panic("only oncoming hikers meet")
  rivals = oncoming.filter(hiker => hiker != other).filter_map(hiker => minutes.get(hiker))
  must_be_before = rivals.count(list => list.all(theirs => own.all(ours => theirs < ours)))
  could_be_before = rivals.count(list => list.any(theirs => own.any(ours => theirs < ours)))
  must_be_before < rank <= could_be_before + 1
}

// Whether a remark could be true, as far as it has to do with a hiker who is down to one walk.
fn Walks.allow(self, remark: Remark, hiker: Int) -> Bool {
  me = remark.speaker
  match remark.fact {
    :met_nth(other, rank) => {
      (hiker != me and not @are_oncoming(hiker, me)) or @could_be_nth(me, other, rank)
    }
    :met_at(other, place) => {
      not [me, other].has(hiker) or @ways_to_meet(Pair(me, other)).any(way => way.place == place)
    }
    :stood_aside_for(other) => {
      not [me, other].has(hiker) or @ways_to_meet(Pair(me, other)).any(way => way.aside == me)
    }
    :set_off_before(other) | :arrived_before(other) => {
      not [me, other].has(hiker) or @could_be_true(remark, other)
    }
    else => hiker != me or @could_be_true(remark, me)
  }
}

fn Walks.could_be_true(self, remark: Remark, other: Int) -> Bool {
  var walks = @of.map(choices => choices[0])
  for mine in @of[remark.speaker] {
    for theirs in @of[other] {
      walks[remark.speaker] = mine
      walks[other] = theirs
      if is_true(remark, @trail, walks) { return true }
    }
  }

  false
}

// Whether one hiker, considered alone, has a walk that suits the remarks and everyone's hats.
pub fn Walks.suit(self, remarks: [Remark], hiker: Int) -> Bool {
  if @of[hiker].is_empty() { return false }
  others = @trail.everyone().filter(other => other != hiker)
  @have_one_for(hiker, remarks, others, others.filter(other => @are_oncoming(hiker, other)))
}

// The same, but the walk only has to keep clear of some hikers, and leave a way to meet some.
pub fn Walks.have_one_for(
  self,
  hiker: Int,
  remarks: [Remark],
  in_the_way: [Int],
  to_meet: [Int],
) -> Bool {
  grid = in_the_way.map(other => @trail.minutes().map(minute => @place(other, minute)))
  var supposed = copy self
  for walk in @of[hiker] {
    supposed.of[hiker] = [walk]
    if grid.any(shown => runs_into(@trail, walk, shown)) { continue }
    if not remarks.all(remark => supposed.allow(remark, hiker)) { continue }
    if to_meet.all(other => not supposed.ways_to_meet(Pair(hiker, other)).is_empty()) {
      return true
    }
  }

  false
}

// Whether a reason leaves its hiker none of these walks, going by just what it quotes and names.
pub fn is_enough(reason: Reason, walks: Walks) -> Bool {
  in_the_way = walks.trail.everyone().filter(it => reason.obstacles.has(:in_the_way(it)))
  to_meet = walks.trail.everyone().filter(it => reason.obstacles.has(:out_of_reach(it)))
  not walks.have_one_for(reason.hiker, reason.remarks, in_the_way, to_meet)
}

// The unstruck ways that suit both hikers.
pub fn Walks.suitable(self, remarks: [Remark], pair: Pair, struck: [Meeting]) -> List<Meeting> {
  @ways_to_meet(pair).filter(way => not struck.has(way)).filter(way => {
    supposed = @through(@cells_of(way))
    supposed.suit(remarks, pair.one) and supposed.suit(remarks, pair.other)
  })
}

pub fn Walks.settle(self, remarks: [Remark], pair: Pair, struck: [Meeting] = []) -> Meeting? {
  suitable = @suitable(remarks, pair, struck)
  if suitable.size == 1 { suitable[0] } else { none }
}

pub fn Walks.locate(self, remarks: [Remark], hiker: Int, minute: Int) -> Hat? {
  suitable = @trail.places()
    .map(place => Hat { hiker, minute, place })
    .filter(hat => @through([hat]).suit(remarks, hiker))
  if suitable.size == 1 { suitable[0] } else { none }
}

// The oncoming hikers whose meeting the grid doesn't show in full.
pub fn Walks.missing_pairs(self) -> List<Pair> {
  var missing = List<Pair>()
  for one in 0..@of.size {
    for other in one + 1..@of.size {
      pair = Pair { one, other }
      is_shown = @ways_to_meet(pair).any(way => {
        @cells_of(way).all(cell => @place(cell.hiker, cell.minute) == cell.place)
      })

      if @are_oncoming(one, other) and not is_shown { missing.push(pair) }
    }
  }

  missing
}
