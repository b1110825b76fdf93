// The picture over the grid, which shows the walkway at one moment.
import ../crossing { Crossing }
import ../pose { Pose, minute_at, poses }
import ../sketch { Sketch }
import ../story { exclamation }
import ../trail { Hiker, Trail }
import ../wording { clock }
import ./art { HatShape }
import ./cliff { Cliff }
import ./layout { Landmark }

pub view Scene(sketch: Sketch, time: F64, solution: Crossing?) {
  live minute = minute_at(sketch.trail, time)
  live now = clock(@minute)

  <svg
    id={Landmark.scene.id}
    class="scene"
    viewBox="0 0 {cliff.width} 200"
    role="img"
    aria-label="The walkway at {@now}"
  >
    <Cliff trail={sketch.trail}/>
    for pose in poses(sketch, time) key pose.hiker { <Figure trail={sketch.trail} pose={pose}/> }
    for hiker in sketch.trail.everyone() if sketch.place(hiker, @minute) is none {
      <Somewhere sketch={sketch} hiker={hiker} minute={@minute}/>
    }
    if solution is some(crossing) {
      for pose in poses(sketch, time) key pose.hiker {
        words = exclamation(crossing, pose.hiker, @minute) else continue
        <Bubble key={@minute} trail={sketch.trail} pose={pose} words={words}/>
      }
    }
    <g class="clock">
      <rect x="10" y="10" width="66" height="28" rx="14"/>
      <text x="43" y="30">{@now}</text>
    </g>
  </svg>
}

// Under the planks, a line shows the stretch that a missing hiker is somewhere on.
view Somewhere(sketch: Sketch, hiker: Int, minute: Int) {
  live trail = sketch.trail
  live color = @trail.hikers[hiker].color
  live from =
    cliff.x_of(@trail, F64(@trail.place_after(hiker, sketch.reaches[hiker].slowest[minute])))
  live to =
    cliff.x_of(@trail, F64(@trail.place_after(hiker, sketch.reaches[hiker].fastest[minute])))

  <g class="somewhere hat-{@color.name}" transform="translate(0 {160 + hiker * 8})">
    <path d="M{@from} 0 H{@to}"/>
    <g transform="translate({@to} 3) scale(0.7)"><HatShape color={@color}/></g>
  </g>
}

view Bubble(trail: Trail, pose: Pose, words: Str) {
  live half = F64(words.char_count()) * 3.8 + 9.0
  live x = min(cliff.x_of(trail, pose.x), cliff.width - @half - 2.0)

  <g transform="translate({@x.round()} {(cliff.deck - 68.0 - pose.depth * 40.0).round()})">
    <g class="bubble">
      <rect x={-@half} y="-28" width={@half * 2.0} height="23" rx="11"/>
      <path d="M-5 -6 L0 1 L5 -6 Z"/>
      <text y="-11.5">{words}</text>
    </g>
  </g>
}

view Figure(trail: Trail, pose: Pose) {
  live who = trail.hikers[pose.hiker]
  live x = cliff.x_of(trail, pose.x).round()
  live y = (cliff.deck - pose.depth * cliff.niche_rise).round()
  live size = 1.0 - pose.depth * 0.2

  <g
    class="figure hat-{@who.color.name} mood-{pose.mood.name}"
    transform="translate({@x} {@y}) scale({if @who.heading == :east { @size } else { -@size }} {@size})"
  >
    <Body who={@who} pose={pose}/>
  </g>
}

// A hiker who faces east, with their feet at the origin.
view Body(who: Hiker, pose: Pose) {
  // The legs swing with the distance that's been walked, so they stop when the hiker does.
  live stride = if pose.mood == :walking { (pose.x * 12.566).cos() * 6.0 } else { 3.0 }

  <g class="body">
    <path class="legs" d="M0 -18 L{-@stride} -2 h3 M0 -18 L{@stride} -2 h3"/>
    <rect class="pack" x="-16" y="-38" width="11" height="18" rx="4"/>
    <rect class="coat" x="-8" y="-39" width="16" height="24" rx="7"/>
    <path
      class="arm"
      d={match pose.mood {
        :walking => "M0 -33 L7 -28 L14 -30"
        :frozen => "M0 -33 L9 -31 L8 -41"
        :hiding | :resting => "M0 -33 L1 -22"
      }}
    />
    <circle class="face" cy="-46" r="9"/>
    <Face pose={pose}/>
    <g transform="translate(0 -51) scale(0.92)"><HatShape color={who.color}/></g>
  </g>
}

view Face(pose: Pose) {
  <circle class="ink" cx="1.5" cy="-46" r="1.2"/>
  <circle class="ink" cx="6" cy="-46" r="1.2"/>
  match pose.mood {
    :resting => <path class="mouth" d="M1 -42 q2.5 2.5 5 0"/>
    :walking => <path class="mouth" d="M1.5 -41 h4"/>
    :hiding => <path class="mouth" d="M0.5 -41 l2 -1 l2 1 l2 -1"/>
    :frozen => {
      <circle class="ink" cx="3.5" cy="-41" r="1.8"/>
      <path class="sweat" d="M15 -54 q4 6 0 7 q-4 -1 0 -7 Z"/>
    }
  }
}
