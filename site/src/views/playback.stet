// Plays a finished crossing back.
import icons { Icon }
import ../crossing { Crossing }
import ../story { narrate }
import ./layout { Landmark }
import ./prose { Prose }

// How long a minute of the crossing lasts on the screen.
const ms_a_minute = 1400.0

// `on.stop` is told the time at which the playing ended.
pub helper player(last_minute: Int, on.stop: F64) {
  // How far it has got, in minutes, for as long as it's playing.
  pub var time: F64? = none

  pub fn start() {
    @time = 0.0
    Window.scroll_into_view(Landmark.scene.id)
  }

  pub fn stop() {
    if @time.take() is some(reached) { on.stop(reached) }
  }

  task advance {
    run while @time is not none

    var last_frame = await Window.next_frame()
    loop {
      now = await Window.next_frame()
      before = @time else return
      if before >= F64(last_minute) { break }

      // A hidden tab gets no frames, so a long gap counts for little.
      @time = before + min(now - last_frame, 250.0) / ms_a_minute
      last_frame = now
    }

    stop()
  }
}

pub view Playback(player: player, crossing: Crossing, minute: Int, ...div) {
  <div class="playback" ...>
    <button on.click={if player.time is none { player.start() } else { player.stop() }}>
      if player.time is none {
        <Icon name={icons.play}/>"Watch again"
      } else {
        <Icon name={icons.square}/>"Stop"
      }
    </button>
    <p class="story"><Prose text={narrate(crossing, minute)}/></p>
  </div>
}
