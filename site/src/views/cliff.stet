// The scenery: the sky, the rock and the walkway. Each plank is over its column of the grid.
import ../trail { Trail }
import ../wording { ornament_at }
import ./art { OrnamentShape }

pub const width = 800.0
pub const deck = 140.0

// How much higher the floor of a niche is than the planks, so that a passer only hides the legs of
// whoever is in it.
pub const niche_rise = 52.0

// The part of the width that the grid gives to its times.
const gutter = 64.0

fn column(trail: Trail) -> F64 { (width - gutter) / F64(trail.planks + 2) }

pub fn x_of(trail: Trail, place: F64) -> F64 { gutter + (place + 0.5) * column(trail) }

pub view Cliff(trail: Trail) {
  live west = x_of(trail, 0.5)
  live east = x_of(trail, F64(trail.planks) + 0.5)

  <Sky/>
  <Rock west={@west} east={@east}/>
  for place in trail.niches { <Niche trail={trail} place={place}/> }
  for place in 1..=trail.planks { <Plank trail={trail} place={place}/> }
  <g transform="translate({@west} {deck})"><Ledge/><Pine/></g>
  <g transform="translate({@east} {deck}) scale(-1 1)"><Ledge/></g>
  <Mist/>
}

view Sky() {
  <defs>
    <linearGradient id="sky" x2="0" y2="1">
      <stop offset="0" class="sky-top"/>
      <stop offset="1" class="sky-low"/>
    </linearGradient>
    <linearGradient id="haze" x2="0" y2="1">
      <stop offset="0" class="haze" stop-opacity="0"/>
      <stop offset="1" class="haze" stop-opacity="0.9"/>
    </linearGradient>
  </defs>
  <rect width={width} height="200" fill="url(#sky)"/>
  <circle class="sun" cx="772" cy="36" r="15"/>
  <path
    class="far"
    d="M0 96 L34 58 L56 80 L92 40 L170 120 L690 120 L738 62 L762 88 L782 70 L800 90 V200 H0 Z"
  />
  <path
    class="near"
    d="M0 122 L44 92 L84 118 L120 96 L200 150 L680 150 L750 100 L800 126 V200 H0 Z"
  />
}

view Rock(west: F64, east: F64) {
  <path
    class="rock"
    d="M{west + 22.0} 0 l-12 26 l4 22 l-16 30 l3 34 l-13 88 H{east + 12.0} l-12 -84 l2 -40 l-14 -24 l2 -28 l-12 -24 Z"
  />
  <path
    class="rock-shade"
    d="M{east - 22.0} 0 l12 24 l-2 28 l14 24 l-2 40 l12 84 h-52 l16 -70 l-14 -48 l4 -40 l-16 -42 Z"
  />
  <path
    class="rock-light"
    d="M{west + 22.0} 0 l-12 26 l4 22 l-16 30 l3 34 l-13 88 h22 l6 -80 l16 -52 l-4 -34 l20 -34 Z"
  />
  <g transform="translate({west + 30.0} 0) scale({(east - west - 60.0) / 500.0} 1)">
    <path
      class="stratum"
      d="M8 16 l70 -5 l60 9 l90 -8 l110 10 l70 -9 l84 5 v9 l-88 -3 l-66 8 l-112 -11 l-86 8 l-64 -9 l-70 6 Z"
    />
    <path
      class="stratum"
      d="M-8 166 l90 -6 l80 8 l120 -7 l100 8 l120 -6 v12 l-118 5 l-104 -8 l-116 6 l-84 -7 l-90 5 Z"
    />
    <path
      class="crack"
      d="M44 36 l8 14 l-5 12 l7 10 M150 0 l-6 14 l6 16 l-9 12 M262 30 l7 12 l-4 14 M372 0 l6 18 l-7 12 l4 12 M462 40 l-8 14 l5 16 M10 84 h34 l12 5 M210 52 h26 M420 86 l16 -4 h30"
    />
  </g>
}

view Niche(trail: Trail, place: Int) {
  <g transform="translate({x_of(trail, F64(place))} {deck})">
    <path class="niche-rim" d="M-28 0 V-88 C-28 -124 28 -124 28 -88 V0 Z"/>
    <path class="niche" d="M-23 0 V-88 C-23 -118 23 -118 23 -88 V0 Z"/>
    <path class="niche-step" d="M-23 0 V{-niche_rise} H23 V0 Z"/>
    <path class="crack" d="M-22 -13 H22 M-22 -26 H22 M-22 -39 H22"/>
    if ornament_at(trail, place) is some(ornament) {
      <g transform="translate(0 -139) scale(1.2)">
        if ornament == :lantern { <circle class="glow" cy="12" r="15"/> }
        <OrnamentShape ornament={ornament}/>
      </g>
    }
  </g>
}

// No plank is quite level, and each has a length of chain to hold on to.
view Plank(trail: Trail, place: Int) {
  live half = column(trail) / 2.0

  <g transform="translate({x_of(trail, F64(place))} {deck})">
    if not trail.has_niche(place) {
      <path class="chain" d="M{-@half} -32 Q0 -18 {@half} -32"/>
      <circle class="bolt" cx={-@half} cy="-32" r="2.2"/>
      <circle class="bolt" cx={@half} cy="-32" r="2.2"/>
    }
    <rect class="shadow" x={-@half} y="6" width={@half * 2.0} height="9"/>
    <path class="strut" d="M{10.0 - @half} 6 L0 34 L{@half - 10.0} 6"/>
    <rect
      class="plank"
      x={2.0 - @half}
      width={@half * 2.0 - 4.0}
      height="7"
      rx="1.5"
      transform="rotate({F64(place * 7 % 5 - 2) * 0.6})"
    />
  </g>
}

// The ground at one end, which stops at the origin.
view Ledge() {
  <path class="ledge" d="M-170 0 H0 l-3 18 l-12 14 l-4 28 H-170 Z"/>
  <path
    class="grass"
    d="M-170 -1 H1 q2 8 -6 9 q-10 5 -20 0 q-14 6 -28 0 q-16 6 -32 0 q-18 6 -36 0 q-24 6 -49 0 Z"
  />
}

view Pine() {
  <g transform="translate(-118 0)">
    <path class="strut" d="M0 0 V-20"/>
    <path class="pine" d="M0 -84 L13 -58 H7 L18 -36 H10 L22 -14 H-22 L-10 -36 H-18 L-7 -58 H-13 Z"/>
  </g>
}

view Mist() {
  <rect y="152" width={width} height="48" fill="url(#haze)"/>
  <g class="clouds">
    for tile in 0..2 {
      <path
        transform="translate({F64(tile) * width} 0)"
        d="M0 200 v-8 q24 -16 52 -4 q26 -20 62 -4 q30 -8 50 6 q36 -10 70 2 q20 -22 56 -12 q30 -14 56 6 q34 -4 52 8 q40 -12 76 -2 q24 -22 60 -10 q34 -10 56 8 q40 -8 68 4 q26 -18 62 -8 q44 -8 80 6 v8 Z"
      />
    }
  </g>
}
