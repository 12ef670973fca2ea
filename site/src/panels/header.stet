// The bar along the top, with the clock and its controls.
import icons { Icon }
import ../rules/script { lecture_ends }
import ../session { Speed }
import ../words

pub view Header() {
  <header class="top">
    <h1><Icon name={icons.puzzle}/><span>"Breakout Rooms " <em>"Falling Apart"</em></span></h1>
    <p class="clock" role="timer">
      <strong>{words.clock(session.scene.now)}</strong>
      <span>" of {words.clock(lecture_ends)}"</span>
    </p>
    if session.phase == :running { <ClockControls/> }
  </header>
}

view ClockControls() {
  <button class="pause" class.primary={session.is_paused} on.click={session.toggle_pause()}>
    <Icon name={if session.is_paused { icons.play } else { icons.pause }}/>
    if session.is_paused { "Resume" } else { "Pause" }
  </button>
  <div class="segmented" role="group" aria-label="Speed">
    for speed in Speed.all {
      <button aria-pressed={speed == session.speed} on.click={session.set_speed(speed)}>
        "{speed.times}×"
      </button>
    }
  </div>
  <button class.primary={session.scene.tally.of(:working) == 0} on.click={session.call_back()}>
    <Icon name={icons.megaphone}/>"Call everyone back"
  </button>
}
