import ./samples { all_routes, blue, hat, red, sample_crossing, sample_trail, sketch_of, yellow }

type Hiker = Int where 0 <= it <= 2
type Minute = Int where 0 <= it <= 8
type Place = Int where 0 <= it <= 5

test "a sketch allows just the cells on routes through the hats" (
  tries: List<(Hiker, Minute, Place)>,
  hiker: Hiker,
) {
  marks = Marks.of(sample_trail, tries.map(t => hat(t.0, t.1, t.2)))
  own = marks.hats.filter(it => it.hiker == hiker)
  routes = all_routes(sample_trail)
    .map(route => route.map(steps => if hiker == red { steps } else { 5 - steps }))
    .filter(places => own.all(it => places[it.minute] == it.place))
  sketch = Sketch.of(marks)
  for minute in 0..=8 {
    for place in 0..=5 {
      through = routes.count(places => places[minute] == place)
      expect (sketch.is_at(hiker, minute, place) == :no) == (through == 0)
      expect (sketch.is_at(hiker, minute, place) == :yes) == (through == routes.size)
    }
  }
}

test "the minutes between two hats are filled in when there's only one way" {
  expect sketch_of([hat(red, 2, 2)]).gaps(red) == [3, 4, 5, 6, 7]
  expect sketch_of([hat(red, 2, 2), hat(red, 5, 5)]).gaps(red) == []
}

test "faults are listed earliest first" {
  sketch = sketch_of([hat(red, 5, 5), hat(blue, 5, 0), hat(yellow, 4, 4)])
  expect sketch.faults() == [
    Fault { clash: :head_on, one: hat(red, 3, 3), other: hat(blue, 3, 2) },
    Fault { clash: :no_room, one: hat(red, 4, 4), other: hat(yellow, 4, 4) },
  ]
}

test "only a full and lawful grid is a crossing" {
  expect Sketch.complete(sample_crossing()).crossing() == sample_crossing()
  expect Sketch.complete(sample_crossing()).faults() == []
  expect sketch_of([]).crossing() is none
  expect sketch_of([hat(red, 5, 5), hat(blue, 5, 0), hat(yellow, 3, 5)]).crossing() is none
}
